# Notes

## Open questions
- **Should a saved range follow a signal that has joined an earlier one?** An old logbook can have two signals that the 24-sample rule makes one, and a correction can join two, or raise one at an earlier tray. For now a range follows only the signal with its own signal tray. So the later one's stays as it was, even if it runs onward, until it's taken off, and the earlier one has to be saved if it wasn't.
- **Should it start if the logbook is an older copy, which lacks some of recheck.csv's ranges?** For now it does, and those rows are lost. It could refuse, but the files look the same after an edit by hand, or a power cut during a removal.

## Rules that must always hold
1. My limits don't move until I approve a new baseline.
2. A shift in all the molds is reported once, against the furnace, and no mold is blamed for it.
3. One worn mold is reported against that mold, and can't make the furnace look worse than the other molds do.
4. No outlier, long run or steady climb passes without a signal.
5. The recheck list has every tray since the last good sample, including trays that nobody sampled and trays made after I saved it.
6. What the screen says I approved, acknowledged, swapped or saved is still there after a restart or a power cut.
7. An acknowledgment covers only what the signal had shown when I gave it, before and after a restart.
8. A lasting shift that shows again within 24 samples, with no swap between, is one signal, and its range has every tray between.
9. A saved range leaves the list only when I confirm it, and old records still open with all their trays.

## Other rules
- Trays are numbered in the order that they're filled, and hold glass from every mold. A sample is one tumbler from each mold, out of one tray. Not every tray is sampled.
- A line is read once its line break is written. A sample is judged when all twelve molds have a line, or the next tray begins. If that tray's first line is for a mold that the sample lacks, it takes one more line, in case the tray was mistyped.
- A line that's malformed, late, repeats a mold or stands alone in the middle of another tray is skipped and listed, and so is a sample of under three molds. Amounts are rounded to thousandths.
- A mistyped tray can still get correct lines skipped, if it's on several lines in a row, or if a sample's last line has the next sample's tray. They're listed until the file is corrected.
- A file that's corrected is judged again, against the same limits. That takes up to 5 seconds if its size and time haven't changed. If tray numbers start over, use a new records folder.
- A saved range keeps its trays and reasons when lines are corrected or removed. One that runs onward ends when its signal does, but never before an end that it has had or a tray that showed its pattern. To narrow a range after a correction, take it off and save it again.
- A baseline needs 10 tumblers from each of the twelve molds, even one that's out of use, and some variation between molds in each measure. One with outliers or under 25 samples gets a warning, but can be approved.
- The molds share one sigma. The furnace's is at least a third of it.
- The first baseline judges every sample after its period. A later one judges those that arrive after it's approved, and ends no signal by itself. It never judges the past again, even if it corrects a mistaken one. So an outlier in or before the first baseline's period is never reported, and a run that spans an approval can be missed.
- A range goes back no further than the end of the baseline's period. If a baseline with an earlier period replaces it, an open signal's range goes further back when a pattern next shows.
- A new mold is held to the old one's limits. Runs and climbs start afresh after a swap or a new baseline.
- A swap counts from after the latest tray that the gauge has begun. If a pattern shows after that, the signal needs its quiet samples, or another swap.
- A swap or a confirmed removal can't be undone. A swap that's recorded while the latest tray is mistyped keeps that number, so record it again after the correction.
- Going to a signal that has got worse turns the chart to a measure that did.
- An acknowledgment in an old logbook covers just what the signal showed at the tray that raised it. The first start that finds the signal, and can save, writes that in the logbook, so that a later correction of that tray can make it NEW. Earlier versions can't read a logbook that this one has saved.
- A row of recheck.csv whose reason names both measures has all its cells in quotes.
- If someone edits or removes recheck.csv while the program runs, it's put back within a second, so make notes in a copy.
- Delete asks before it takes a range off the recheck list, naming the mold and trays. Only y removes it, and n or Escape goes back to the list. An open signal's range is refused, even if it opened again during the question.
- A decision that can't be saved is refused. In case it reached the disk anyway, the logbook is written again without it as soon as the disk allows. If the program stops before then, it may be there at the next start.
- Only one screen can use a records folder at a time.
- Without logbook.json, it won't start if recheck.csv is there but can't be read.
- It won't start if the measurements are the records folder's own recheck.csv.
