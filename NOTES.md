# Notes

## Open questions
- **Where do measurements come from?** The spec doesn't say. The program follows a CSV file that the gauge adds to, with a weight and a diameter for each tumbler.
- **What is a tray?** Trays are taken to be numbered in the order that they're filled, and to hold glass from every mold. A sample is one tumbler from each mold, out of one tray. Not every tray is sampled.
- **What is a good sample?** A mold wears for a while before it crosses a limit, so being inside the limits isn't enough. A good sample also mustn't lie on the fault's side of the center line. That errs toward rechecking a few trays too many.

## Rules that must always hold
1. My limits don't move until I approve a new baseline.
2. A shift in all the molds is reported once, against the furnace, and no mold is blamed for it.
3. One worn mold is reported against that mold, and can't make the furnace look bad.
4. No outlier, long run or steady climb passes without a signal.
5. The recheck list has every tray since the last good sample, including trays that nobody sampled and trays made after I saved it.
6. What the screen says I approved, acknowledged, swapped or saved is still there after a restart or a power cut.
