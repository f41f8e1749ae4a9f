# Notes

## Open questions
- **Which line is the stray when two trays overlap?** If tray 270 lacks mold 12, and the lines then go `280,1`, `270,12`, `280,2`, each of the first two stands alone in the middle of the other's tray. For now `280,1` is skipped, since `270,12` completes its sample.

## Rules that must always hold
1. My limits don't move until I approve a new baseline.
2. A shift in all the molds is reported once, against the furnace, and no mold is blamed for it.
3. One worn mold is reported against that mold, and can't make the furnace look worse than the other molds do.
4. No outlier, long run or steady climb passes without a signal.
5. The recheck list has every tray since the last good sample, including trays that nobody sampled and trays made after I saved it.
6. What the screen says I approved, acknowledged, swapped or saved is still there after a restart or a power cut.
7. An acknowledgment covers only what the signal had shown when I gave it, before and after a restart.
8. A lasting shift that shows again within 24 samples, with no swap between, is one signal, and its range has every tray between.
9. A saved range leaves the list only when I confirm it, and old records still open with all their trays.
10. A mold's own baseline changes nothing already judged, and moves no other chart's limits or usual amounts, nor restarts its runs, before and after a restart.
11. A shift shared by all the molds during the period makes no difference to a mold's own baseline.
12. A mold with an open signal never gets its own baseline, unless it has been swapped since its present period began.
13. A late swap is recorded after just the tray that its question named, and is still there after a restart.
14. A late swap changes no other mold's signals, nor the furnace's.
15. A mold that's left out of the furnace's point has no part in it, and a shift in all the molds still moves that point by just that amount.
16. A late swap never erases a signal, before or after a restart.
17. No screen writes over a decision that another has called saved.

## Other rules
- Trays are numbered in the order that they're filled, and hold glass from every mold. A sample is one tumbler from each mold, out of one tray. Not every tray is sampled.
- A line is read once its line break is written. A sample is judged when all twelve molds have a line, or else one line after the next tray begins, in case that line was a stray. A line that's malformed, or repeats one of the sample's molds, doesn't count as that one line.
- A line that's malformed, late, repeats a mold or stands alone in the middle of another tray is skipped and listed, and so is a sample of under three molds. Amounts are rounded to thousandths.
- A mistyped tray can still get correct lines skipped, if it's on several lines in a row, or if a sample's last line has the next sample's tray. They're listed until the file is corrected.
- A file that's corrected is judged again, against the same limits. That takes up to 5 seconds if its size and time haven't changed. If tray numbers start over, use a new records folder.
- A saved range keeps its trays and reasons when lines are corrected or removed, or a late swap is recorded. One that runs onward ends when its signal does, but never before an end that it has had or a tray that showed its pattern. To narrow a range after a correction, take it off and save it again.
- A whole baseline needs 10 tumblers from each of the twelve molds, even one that's out of use, and some variation between molds in each measure. One with outliers or under 25 samples gets a warning, but can be approved.
- A whole baseline replaces every mold's own. Its panel warns of each mold that has an open signal, or whose last recorded swap came after the period's first tray. No other warning hides that one, and it can still be approved.
- A mold's own period starts as the latest 25 samples up to the cursor that hold it and come after its last recorded swap. If there are none, `o` is refused at once. An end that's put on a sample without the mold moves inward to one that has it.
- A mold's own usual amount is the mean, over the period, of its amount less the median of the other molds' deviations from their usual amounts now in force, leaving out the new ones as README.md says. Each median is rounded down to thousandths, as on the charts, and the mean's halves are rounded up. Its center line becomes zero, and its sigma and the distance to its limits stay.
- An own baseline is refused for the furnace, before the first baseline, with under 10 of the mold's tumblers, with one from before its last recorded swap, by rule 12, or if a usual amount wouldn't be from 0.001 to 1000000. The file is checked again at Enter, and figures that have changed have to be looked at again. Under 25 tumblers, or one outside the proposed limits, gets a warning. That count and the preview set the mold against all the others, as its chart will, so they can show it outside while most molds are new. A sample with no other new mold never causes the warning that too many are, however few molds it has.
- An own baseline judges the samples that arrive afterward, and lasts, even through a swap, until another for that mold or a whole one. Its approval counts as a swap for that mold's runs, climbs and signals, even once a whole baseline has replaced it, but never for rule 12.
- The molds share one sigma. The furnace's is at least a third of it. A whole baseline's limits come from all of its period's tumblers, even those that the furnace's point would leave out.
- The first baseline judges every sample after its period. A later one judges those that arrive after it's approved, and ends no signal by itself. It never judges the past again, even if it corrects a mistaken one. So an outlier in or before the first baseline's period is never reported, and a run that spans an approval can be missed.
- A range goes back no further than the end of the baseline's period, which is the mold's own if it has one. If a baseline with an earlier period replaces it, an open signal's range goes further back when a pattern next shows. After a mold's own baseline too, an open range may still go further back, and never starts later.
- A new mold is held to the old one's limits, until its own baseline or a whole one is approved. Runs and climbs start afresh after a swap or a new baseline.
- With the cursor on the latest sample, a swap counts from after the latest tray that the gauge has begun when `y` is pressed. On an earlier one it's a *late* swap, and counts from after that sample's tray, even if the mold has no tumbler there or the file changes during the question. If a pattern shows after a swap, the signal needs its quiet samples, or another swap.
- A late swap is refused at `s`, with no question, if the mold's last recorded swap is after that tray or a later one.
- After a late swap, the mold's samples are judged again as if it had been recorded on time, except that the patterns which had raised a signal still count at that tray. Each of its signals with a pattern after the swap, and before any later approval of its own baseline, is NEW, even one that was acknowledged or has ended. No baseline changes, even if the swap is inside its period. The cursor stays where it was.
- A run or climb that a late swap cut counts only while the file still shows it. It's a pattern after no swap, not even an earlier one. An outlier at the same tray isn't cut, so it's a pattern after the swap.
- A late swap keeps the signals that are there when `y` is pressed, so not one whose lines are out of the file just then. A late swap in an old logbook keeps none.
- A swap or a confirmed removal can't be undone. A swap that's recorded while the latest tray is mistyped keeps that number, so record it again after the correction, with the cursor on the latest sample.
- Going to a signal that has got worse turns the chart to a measure that did.
- An acknowledgment in an old logbook covers just what the signal showed at the tray that raised it. The first start that finds the signal, and can save, writes that in the logbook, so that a later correction of that tray can make it NEW. Earlier versions can't read a logbook that this one has saved.
- A row of recheck.csv whose reason names both measures has all its cells in quotes.
- If someone edits or removes recheck.csv while the program runs, it's put back within a second, so make notes in a copy.
- Delete asks before it takes a range off the recheck list, naming the mold and trays. Only y removes it, and n or Escape goes back to the list. An open signal's range is refused, even if it opened again during the question.
- A decision that can't be saved is refused. In case it reached the disk anyway, the logbook is written again without it as soon as the disk allows. If the program stops before then, it may be there at the next start.
- Only one screen can use a records folder at a time. One whose folder was moved or replaced saves again if that same folder is put back.
- A logbook.json that's copied in under a running screen is written over at the next save, unless it has an approval, a swap, an acknowledgment or a range that the screen lacks. So is one that's damaged or missing.
- Without logbook.json, it won't start if recheck.csv is there but can't be read.
- It won't start if the measurements are the records folder's own recheck.csv.
