# Notes

## Open questions
There are none.

## Rules that must always hold
1. My limits don't move until I approve a new baseline.
2. A shift in all the molds is reported once, against the furnace, whose point it moves by just that amount. No mold is blamed for it, and it makes no difference to a mold's own baseline.
3. One worn mold is reported against that mold, and can't make the furnace look worse than the other molds do. A mold that's left out of the furnace's point has no part in it.
4. No outlier, long run or steady climb passes without a signal.
5. The recheck list has every tray since the last good sample, including trays that nobody sampled and trays made after I saved it.
6. What the screen says I approved, acknowledged, swapped or saved is still there after a restart or a power cut, and no other screen writes over it.
7. An acknowledgment covers only what the signal had shown when I gave it, before and after a restart.
8. A lasting shift that shows again within 24 samples, with no swap between, is one signal, and its range has every tray between.
9. A saved range leaves the list only when I confirm it, and old records still open with all their trays.
10. A mold's own baseline changes nothing that's already on the charts, and moves no other chart's limits or usual amounts, nor restarts its runs, before and after a restart.
11. A mold with an open signal never gets its own baseline, unless it has been swapped since its present period began.
12. A late swap is recorded after just the tray that its question named. It changes no other mold's signals, nor the furnace's, and never erases a signal, before or after a restart.

## Other rules

### The gauge's file
- A line is read once its line break is written, and its amounts are rounded to thousandths.
- A sample is judged when all twelve molds have a line, or else one line after the next tray begins, in case that line was a stray. A line that's malformed, or repeats one of the sample's molds, doesn't count as that one line.
- A line that's malformed, late, repeats a mold or stands alone in the middle of another tray is skipped and listed, and so is a sample of under three molds.
- When two trays overlap, the line that comes too soon is the stray. If tray 270 lacks mold 12, and the lines go `280,1`, `270,12`, `280,2`, only `280,1` is skipped.
- A mistyped tray can get correct lines skipped, if it's on several lines in a row, or if a sample's last line has the next sample's tray. They're listed until the file is corrected.
- A file that's corrected is judged again, against the same limits. That takes up to 5 seconds if its size and time haven't changed. If tray numbers start over, use a new records folder.

### Whole baselines
- A whole baseline needs 10 tumblers from each of the twelve molds, even one that's out of use, and some variation between molds in each measure.
- One with outliers or under 25 samples gets a warning. No warning hides the one about open signals and swaps, and none stops the approval.
- Its limits come from all of its period's tumblers. The molds share one sigma, and the furnace's is at least a third of it.
- The first baseline judges every sample after its period, so an outlier in or before that period is never reported.
- A later one judges the trays after the last one in the file when it's approved, even if it corrects a mistaken one, and ends no signal by itself. So it judges the past again only if the file was cut short just then, and the same goes for a mold's own.
- Runs and climbs start afresh after a new baseline or a swap, so one that spans an approval can be missed.

### Own baselines
- An own period starts as the latest 25 samples up to the cursor that hold the mold and come after its last recorded swap. If there are none, `o` is refused at once. An end that's put on a sample without the mold moves inward to one that has it.
- An own usual amount is the mean, over the period, of the mold's amount less the median of the other molds' deviations from the usual amounts that would judge the next sample. Each median is rounded down to thousandths, as on the charts, and the mean's halves are rounded up. The mold's center line becomes zero, and it keeps its sigma.
- An own baseline is refused for the furnace, before the first baseline, or if a usual amount wouldn't be from 0.001 to 1000000.
- Figures that have changed by the time that Enter is pressed have to be looked at again. Only for an own baseline is the file checked again at that key.
- Under 25 tumblers, or one outside the proposed limits, gets a warning. That count and the preview set the mold against all the others, as its chart will, so they can show it outside while most molds are new.
- A sample with no other new mold never causes the warning that too many are, however few molds it has.
- An own baseline lasts through a swap. Its approval counts as a swap for the mold's runs, climbs and signals even once a whole baseline has replaced it, but never for rule 11.

### Swaps
- With the cursor on the latest sample, a swap counts from after the latest tray that the gauge has begun when `y` is pressed. If that tray is mistyped, the swap keeps its number, so record it again after the correction.
- A late swap counts from after the cursor's tray, even if the mold has no tumbler there or the file changes during the question. One that's out of order is refused at `s`, with no question.
- If a pattern shows after a swap, the signal needs its quiet samples, or another swap.
- After a late swap, each of the mold's signals with a pattern after it, and before any later approval of its own baseline, is NEW, even one that was acknowledged or has ended. But a late swap at the very tray of such an approval doesn't make an acknowledged signal NEW, since the approval already counted as a swap there.
- A run or climb that a late swap cut counts only while the file still shows it. It's a pattern after no swap, not even an earlier one. An outlier at the same tray isn't cut, so it's a pattern after the swap.
- A late swap keeps the signals that are there when `y` is pressed, so not one whose lines are out of the file just then. A late swap in an old logbook keeps none.
- No key undoes a swap or a confirmed removal. But a swap stops counting if another is then recorded for that mold at an earlier tray.

### Signals and their ranges
- A range goes back no further than the end of the baseline's period, which is the mold's own if it has one. If a baseline with an earlier period replaces that, an open signal's range goes further back when a pattern next shows. New points never move its start later.
- The range of a signal that a swap ended stops just before the good sample. Any other stops just before the first good one among the first 8 of the quiet samples that ended it, or before the eighth if none is good.
- A saved range keeps its trays and reasons when lines are corrected or removed, or a late swap is recorded. One that runs onward ends when its signal does, but never before an end that it has had or a tray that showed its pattern. To narrow a range after a correction, take it off and save it again.
- Delete asks before it takes a range off the recheck list, naming the mold and trays. Only y removes it, and n or Escape goes back to the list. An open signal's range is refused, even if it opened again during the question.
- Going to a signal that has got worse turns the chart to a measure that did.

### The records
- An acknowledgment in an old logbook covers just what the signal showed at the tray that raised it. The first start that finds the signal, and can save, writes that in the logbook, so that a later correction of that tray can make it NEW. Earlier versions can't read a logbook that this one has saved.
- A row of recheck.csv whose reason names both measures has all its cells in quotes.
- If someone edits or removes recheck.csv while the program runs, it's put back within a second, so make notes in a copy.
- A decision that can't be saved is refused. In case it reached the disk anyway, the logbook is written again without it as soon as the disk allows. If the program stops before then, it may be there at the next start.
- Only one screen can use a records folder at a time. One whose folder was moved or replaced saves again if that same folder is put back.
- A logbook.json that's copied in under a running screen is written over at the next save, unless it has an approval, a swap, an acknowledgment or a range that the screen lacks. So is one that's damaged or missing.
- The program won't start if the measurements are the records folder's own recheck.csv, or if logbook.json is missing and recheck.csv is there but can't be read.
