# Notes

## Open questions
- **Should a saved range follow a signal that has joined an earlier one?** An old logbook can have two signals that the 24-sample rule makes one, and a correction can join two as well. For now the earlier one's range follows the whole signal, if it's saved. The later one's stays as it was, even if it runs onward, until it's taken off.
- **Should a baseline that corrects a mistaken one judge the past again?** For now it doesn't, so that it can't erase a signal. But an outlier in or before the first baseline's period is then never reported, and a run that spans an approval can be missed.
- **Should a signal outlive its measurements?** For now only a saved range does. If the gauge starts a new file, a signal that nobody has seen is gone, and a saved range that runs onward never ends. Signals could be kept in the logbook.
- **Should a swap, or taking a range off the list, be possible to undo?** For now neither is, and Delete doesn't ask. A swap that's recorded while the latest tray is mistyped keeps that number, so it has to be recorded again after the correction.
- **Should a baseline be allowed while a mold is out of use?** For now it needs all twelve. Otherwise that mold would need limits from somewhere else when it's back.
- **Who's to blame if six or more molds shift together, but not all?** For now it's the furnace, and the molds that differ from most of the others. With six, that's all twelve, and with more it's the sound ones. It could be the furnace alone.
- **Should a sample of just three molds be judged differently?** Each mold is then set against the mean of the other two, so half of one mold's wear shows on both of theirs, and all three can be reported. Setting each against the middle of the three would stop that, but would hide some of the wear. For now they're all reported, which errs toward rechecking too much. It can't happen with four molds or more.
- **Where do measurements come from?** The spec doesn't say. The program follows a CSV file that the gauge adds to, with a weight and a diameter for each tumbler.
- **What is a tray?** Trays are taken to be numbered in the order that they're filled, and to hold glass from every mold. A sample is one tumbler from each mold, out of one tray. Not every tray is sampled.
- **What is a good sample?** A mold wears for a while before it crosses a limit, so being inside the limits isn't enough. A good sample also mustn't lie on the fault's side of the center line. That errs toward rechecking a few trays too many.

## Rules that must always hold
1. My limits don't move until I approve a new baseline.
2. A shift in all the molds is reported once, against the furnace, and no mold is blamed for it.
3. One worn mold is reported against that mold, and can't make the furnace look worse than the other molds do.
4. No outlier, long run or steady climb passes without a signal.
5. The recheck list has every tray since the last good sample, including trays that nobody sampled and trays made after I saved it.
6. What the screen says I approved, acknowledged, swapped or saved is still there after a restart or a power cut.
7. An acknowledgment covers only what the signal had shown when I gave it, before and after a restart.
8. A lasting shift that shows again within 24 samples, with no swap between, is one signal, and its range has every tray between.
9. A saved range leaves the list only when I confirm it, and old records still open with all their trays.

## Other rules
- A line is read once its line break is written. A sample is judged when all twelve molds have a line, or the next tray begins. If that tray's first line is for a mold that the sample lacks, it takes one more line, in case the tray was mistyped.
- A line that's malformed, late, repeats a mold or stands alone in the middle of another tray is skipped and listed, and so is a sample of under three molds. Amounts are rounded to thousandths.
- A mistyped tray can still get correct lines skipped, if it's on several lines in a row, or if a sample's last line has the next sample's tray. They're listed until the file is corrected.
- A file that's corrected is judged again, against the same limits. That takes up to 5 seconds if its size and time haven't changed. Signals go with their measurements. If tray numbers start over, use a new records folder.
- A saved range keeps its trays and reasons when lines are corrected or removed. One that runs onward ends when its signal does, but never before an end that it has had or a tray that showed its pattern. To narrow a range after a correction, take it off and save it again.
- A baseline needs 10 tumblers from every mold, and some variation between molds in each measure. One with outliers or under 25 samples gets a warning, but can be approved.
- The molds share one sigma. The furnace's is at least a third of it.
- The first baseline judges every sample after its period. A later one judges those that arrive after it's approved, and ends no signal by itself.
- A range goes back no further than the end of the baseline's period. If a baseline with an earlier period replaces it, an open signal's range goes further back when a pattern next shows.
- A new mold is held to the old one's limits. Runs and climbs start afresh after a swap or a new baseline.
- A swap counts from after the latest tray that the gauge has begun. If a pattern shows after that, the signal needs its quiet samples, or another swap.
- Going to a signal that has got worse turns the chart to a measure that did.
- An acknowledgment in an old logbook covers just what the signal showed at the tray that raised it. The first start that finds the signal, and can save, writes that in the logbook, so that a later correction of that tray can make it NEW. Earlier versions can't read a logbook that this one has saved.
- If someone edits or removes recheck.csv while the program runs, it's put back within a second, so make notes in a copy.
- Delete asks before it takes a range off the recheck list, naming the mold and trays. Only y removes it, and n or Escape goes back to the list. An open signal's range is refused, even if it opened again during the question.
- A decision that can't be saved is refused. In case it reached the disk anyway, the logbook is written again without it as soon as the disk allows. If the program stops before then, it may be there at the next start.
- Only one screen can use a records folder at a time.
- Without logbook.json, it won't start if recheck.csv is there but can't be read.
- It won't start if the measurements are the records folder's own recheck.csv.
