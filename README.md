# moldwatch

Live control charts for twelve glass molds and their furnace, in a terminal. It tells one worn mold from a change in all the glass, and keeps the list of trays to recheck.

```
Glass Mold Control Charts  tray 1268 · baseline 1012–1108                 1 NEW
╭ Recent diameter ────────╮╭ Mold 7: diameter in mm, against the others ───────╮
│ Furnace ▄▅▃▄▄▄▄▃▅▄ NEW  ││                                          ⢀▲▲▲▲▲▲▲▲│
│ Mold 1  ▄▄▄▃▄▄▄▂▅▃      ││                                        ⢠▲▲        │
│ Mold 2  ▄▄▂▄▃▃▅▄▄▅      ││                                       ⢀▲          │
│ Mold 3  ▃▃▄▄▃▃▅▃▄▃      ││ +0.132 ────────────────────────────⢀⢄⢠▲───────────│
│ Mold 4  ▆▄▃▄▅▄▃▄▄▃      ││         ⢀⢦  ⡀ ⡀  ⡀     ⡀          ⡠⠊⠈⠃            │
│ Mold 5  ▃▅▅▄▅▃▅▄▅▅      ││  0.000 ⠑⠊┄⠱⡰⠙⠜⠈⠒⠊⠘⣄⠤⠔⠉⠉⠈⠒⠑⠔⠱⡰⢣⢠⠋⠱⡰⠁┄┄┄┄┄┄┄┄┄┄┄┄┄┄┄│
│ Mold 6  ▅▄▅▄▄▅▄▆▃▆      ││                               ⠃  ⠁                │
│›Mold 7  ▲▲▲▲▲▲▲▲▲▲ open ││ -0.132 ───────────────────────────────────────────│
```

## Try it
In a terminal of at least 80 by 24:

    stet build
    tmp/main example/shift.csv tmp/records

Press **Page Up** to go back to the quiet start of the shift, **b** to propose it as the baseline, and **Enter** to approve it. Two signals appear: the furnace ran heavy for a while, and mold 7 is wearing. Press **n** to go to mold 7's, **a** to acknowledge it, **r** to save its trays, and **s** then **y** to record a swap. **?** explains the keys and symbols, and **q** quits.

## Files
The first argument is the CSV file that the gauge adds to, with a line for each tumbler. It's checked twice a second. The lines for one tray make a *sample*, and tray numbers have to rise. Other columns are ignored. Leave both amounts blank for a mold that's out of use, or its sample waits for the next tray's second line.

    tray,mold,weight_g,diameter_mm
    1000,1,310.4,78.02

The second is a folder for the records. `logbook.json` has the inspectors' decisions, and `recheck.csv` is written from it:

    mold,first_tray,last_tray,signal_tray,reason
    7,1205,onward,1224,"diameter over limit, running high"

If `logbook.json` is missing, and `recheck.csv` has anything but its header and blank lines, the program won't start, since that may be the last copy. Put the logbook back, or move the list away.

If the folder is moved or replaced under a running screen, as by a restore, that screen says so, refuses every decision and writes nothing there. The same goes for a `logbook.json` that's copied in with decisions that the screen lacks, though it only says so when it has something to save. Quit and start again.

Signals go with their measurements. **Before the gauge's file is archived, deal with the NEW signals and save their ranges.** Only saved ranges are left afterward, and one that still runs onward stays so until it's taken off the list.

## How it judges
Each tumbler is set against its mold's *usual amount*, which is its mean in the baseline, unless it has a baseline of its own. A mold's chart plots how far its deviation is from the median of the other molds'. The furnace's chart plots the median of a sample's deviations. On each measure, that leaves out the molds whose own points are past a limit there, if at least three, and more than half of the sample's molds, are left. Otherwise it uses them all.

| Pattern | On the weight or the diameter |
|-|-|
| Outlier | A point past a limit. That's 3 sigma for the furnace, and 4 for a mold, since there are 24 mold charts to raise false alarms. |
| Run | 9 points in a row, each over half a sigma to the same side. |
| Climb or fall | 8 points in a row that keep rising, or keep falling. |

A pattern opens a signal, and further patterns on that mold, or on the furnace, join it. Its trays start just after the last *good* sample before the pattern, which is one inside its limits and not on the fault's side of the center line. They run onward until the signal ends. A saved range is kept up to date.

A signal ends at one good sample after a swap, or else after enough *quiet* samples, which are those since its last pattern. If it has shown only outliers, all in one sample, that takes 8, which have to average no more than half a sigma toward each of its faults. Any other takes 24, and both those 24 and the first 8 of them have to.

A signal is NEW until it's acknowledged. On each measure and side (weight or diameter, high or low), it has reached the highest of these *degrees* that it has shown:
1. a run, climb or fall
2. an outlier
3. an outlier more than twice as far from the center line as its limit.

It's NEW again when any measure and side has a higher degree than when it was last acknowledged, or has its first, and at the first pattern after each swap of its mold. It's still one signal with one range, and stays NEW until it's acknowledged again, even once it has ended.

## A swap that you hear of late
With the cursor on the latest sample, **s** records a swap as of now. For an earlier one, choose the mold, move the cursor to the last sample before the swap with **←**, and press **s**. The question names the mold and the tray. **y** records it, and **n** or **Escape** doesn't. It's refused if the mold's last recorded swap is after that same tray or a later one. Going to a signal that has ended moves the cursor too, so press **End** first if you mean now.

It counts as if you'd recorded it at that tray, for the S mark, **o**, **b** and the mold's signals, which are worked out again. So a signal may end, be NEW again or become two. If a signal whose saved range runs onward is split, the later ones are saved for you.

No signal goes. One that was raised by a run or climb across the swap stays, with the same signal tray. That *cut* pattern isn't one after the swap: it undoes no acknowledgment, and the first good sample after the signal tray ends the signal, unless a pattern comes first.

## A new mold
A new mold is held to the old one's weight and diameter until you approve its *own baseline*. Record the swap with **s**. Once the mold has 10 tumblers, or better 25, choose it and press **End** and **o**. The charts preview it, and the panel has the old and new usual amounts. **[** and **]** move the period's ends to the cursor, **Enter** approves it and **Escape** cancels.

The new amounts allow for what the other molds did in the same samples, so a shift in the furnace doesn't get into them. That leaves out any that's new too: one that was swapped before the sample, and since the period that it's now judged by began. If under three others would be left, the sample uses them all, and the panel's title warns that too many molds are new. You can still approve, but **b** is then the better way.

The limits stay as far apart as they were. It's refused if the period starts before the mold's last swap. It's also refused if the mold has an open signal, and hasn't been swapped since the period that it's now judged by began, since that would approve wear.

It judges the samples that arrive afterward, and for that mold's signals the approval counts as a swap. The header and the ═ mark give the chosen mold's period. It lasts until you approve another for that mold, or a whole baseline with **b**. That one takes every mold as it is, so its panel names those that have an open signal or were swapped after its first tray.

## Limits
- Chance can still split a small shift into several signals, with trays between that aren't listed. On simulated noise, a shift of 1.5 sigma that lasted 300 samples was split in 3 runs of 200.
- Smaller wear, which leaves a mold's points inside its limits, can still get the furnace reported. So can many worn molds, since none is then left out of the furnace's point.
- Sound molds may be blamed when six to eleven molds shift together. The furnace is reported, and so are the molds that differ from most of the others. With six, that's all twelve, and with more it's the sound ones.
- Sound molds may also be blamed in a sample of three, since half of one mold's wear shows on both of the others' charts.
- A saved range follows only the signal with its own signal tray. If a correction or an old logbook makes two signals one, or raises one at an earlier tray, the later one's range stays as it was, even if it runs onward, until it's taken off. Save the earlier signal's range if it isn't on the list.
- A saved range also stays as it was if an earlier version recorded a late swap that cut the run or climb which raised its signal. If the signal is now raised at a later tray, save that one's range before you take the old one off.
- A range that an earlier version saved for the furnace stays as it was, if its signal came only from worn molds and is no longer raised. You can then take it off.
- If another screen has only taken ranges off, and its `logbook.json` is copied over a running screen's own, that looks like an older logbook, so the ranges come back.
- An older logbook wins over `recheck.csv`, which loses the rows that the logbook lacks. **Copy the list before you put an older logbook back.**

## What's proved
These go by the rules' numbers in NOTES.md. None of them rules out a crash.

1. **Limits.** A baseline, whole or own, is only approved after Enter is pressed. Nothing that the gauge writes, and no other decision, changes the approvals. Each point has the limits that were approved for its tray. A baseline that replaces another applies to all later trays, and changes no point or signal that's already there. A whole one replaces every mold's own. Working out limits from a period is only tested.
2. **A shared shift.** Shifting every mold by the same amount moves the furnace's point by just that amount, and no mold's point at all. No second signal is raised on a chart while one is open, though a small shift that looks quiet for long enough can be reported again. Shifts that differ from mold to mold are only tested.
3. **One worn mold.** Its wear shows in full on its own chart. In each sample, the furnace's point stays between the lowest and highest of the sound molds. If the sample has four molds or more, no sound mold looks further off than the sound ones are apart. With three it can. **It isn't proved that only the worn mold is reported,** since smaller wear still moves the furnace's point a little.
4. **Patterns.** Trays rise, whatever the file holds. Once there's a baseline, each sample that's been read is put once on the furnace's chart and on each of its molds'. Every outlier, run, climb and fall is then put in a signal, if all of its points come after its baseline took over and after the mold's last swap or own approval. A signal lists no pattern that didn't show. The charts depend only on the samples and the logbook, so following the gauge gives the same signals as judging those samples all at once. Noticing that the file has changed, and turning its lines into the right samples, are only tested.
5. **Trays to recheck.**
   - Each time a pattern shows, its signal's range goes back to just after the last good sample before it, or to the end of the baseline's period, whole or own, if that's later. It goes no further, and new points never move its start later.
   - The range has no end while the signal is open. A signal ends exactly when it has had its 8 or 24 quiet samples, or its mold has been swapped since its last pattern and has then had a good sample. After a swap, its range stops just before that good sample. Otherwise it stops just before the first good one among the first 8 quiet samples, or before the eighth if none is good.
   - A saved range stays on the list until it's taken off, and its start never moves later or its last tray earlier, whatever happens to the gauge's file. At the start, and each time that the file is checked, it takes in all the trays of its signal, if that's still there, and `recheck.csv` is brought up to date. If a save fails, there's an error for the screen to show instead. The text that's saved has a row for each range, with its mold and trays.
   - That an open signal's range can't be taken off is only tested, and so are the list's header and reasons, and that a late swap takes no tray off the list that's still in doubt.
6. **Decisions.** None takes effect until the logbook is safely on disk, in a form that reads back the same. No later decision takes an approval, a swap or an acknowledgment out of the logbook. But a swap stops counting, in all of these rules, if another is then recorded for that mold at an earlier tray, as can happen while the gauge's file is cut short. Loading the logbook at a start, surviving a power cut or a failing disk, and undoing a save that failed halfway are only tested.
7. **Acknowledgments.** A signal keeps the highest degree that it has shown on each measure and side, and which swaps were followed by a pattern. An acknowledgment covers just those, as they stood, and no other signal. Once acknowledged, a signal is NEW again exactly when it has shown more than its last acknowledgment covers. While the program runs, nothing that the gauge writes, and no other decision, adds an acknowledgment. That a signal is NEW until it's first acknowledged is only tested, and so are the acknowledgments in an old logbook.
8. **A lasting shift.** Unless its mold is swapped, a signal that has shown a run, a climb, a fall or outliers in several samples stays open until 24 samples have passed without a pattern. A pattern before then joins it, and its range has no gap.
9. **Taking a range off.** That only happens after y is pressed. That the question names the range which goes, that old records open with their trays, and that it won't start with a list but no logbook are only tested.
10. **A mold's own baseline.** It gives that mold its new usual amounts and a center line of zero for all later trays, with the same sigma and distance to its limits, and counts as a swap for it in 5, 7 and 8. It changes no point or signal that's already there, and no other chart's limits, usual amounts, period or start of runs. That it lasts until it's replaced is only tested.
11. **Its figures.** However far all the molds shift together in each sample of the period, its usual amounts come out the same. That they're the right amounts, from at least 10 tumblers, and the ones that were on the screen is only tested.
12. **Wear.** A mold with an open signal only gets its own baseline if it has a swap after the first tray of its present period. The new period always starts after its last recorded swap. That it's allowed in the other cases is only tested.
13. **A late swap.** Answering yes either saves just one swap, for the question's mold and tray, or is refused and changes no swap or signal. A yes is refused as out of order exactly when the mold's last recorded swap is after that tray or a later one. These are only tested: that **s** refuses such a swap before it asks, that the question shows the cursor's tray and keeps it while samples arrive, and that the signals are those of a swap recorded on time, apart from a cut one.
14. **The other charts.** A late swap changes no point or signal of another mold, or of the furnace.
15. **The furnace's point.** It's worked out from just the molds whose own points are inside their limits, if those are at least three and more than half, and otherwise from them all. 2 and 3 hold either way.
16. **No signal is erased.** After a late swap, its mold has every signal that it had, with the same signal tray. The saved logbook gives those signals again from the same samples. In 4, 5, 7 and 8, a cut pattern that's kept counts as a pattern, but not as one since the swap.
17. **Two screens.** Neither record is written without a check of the logbook that's there. That the checks and the lock keep out a second screen, and that a replaced folder is never written in, are only tested.

The screen is only tested: what it shows, that it keeps checking the file, and that only the inspector's keys acknowledge a signal or record a swap. On simulated noise with a baseline of 25 samples, there's a false signal about once in 70 samples.
