# moldwatch

moldwatch is a terminal program for the inspectors at a glassworks, where one furnace feeds twelve molds. It follows the weights and diameters that a gauge writes to a file, and draws a control chart for each mold and for the furnace. When a chart shows a change, it raises a *signal*, which says whether one mold is worn or all the glass has changed, and which trays of tumblers need to be checked again.

## Try it
Run these commands from the project's folder, in a terminal of at least 80 by 24:

    stet build
    tmp/main example/shift.csv tmp/records

1. Press **Page Up** to go back to the quiet start of the shift, **b** to propose it as the *baseline*, and **Enter** to approve it. The baseline is the period that the limits are set from, and they stay fixed until you approve another.
2. Two signals appear, since the furnace ran heavy for a while and mold 7 is wearing. Press **n** to go to mold 7's, and **a** to acknowledge it. The top of the screen then looks like this:

```
Glass Mold Control Charts  tray 1268 · baseline 1012–1108                 1 NEW
╭ Recent diameter ────────╮╭ Mold 7: diameter in mm, against the others ───────╮
│ Furnace ▄▄▂▄▄▄▄▃▅▃ NEW  ││                                          ⢀▲▲▲▲▲▲▲▲│
│ Mold 1  ▄▄▄▃▄▄▄▂▅▃      ││                                        ⢠▲▲        │
│ Mold 2  ▄▄▂▄▃▃▅▄▄▅      ││                                       ⢀▲          │
│ Mold 3  ▃▃▄▄▃▃▅▃▄▃      ││ +0.132 ────────────────────────────⢀⢄⢠▲───────────│
│ Mold 4  ▆▄▃▄▅▄▃▄▄▃      ││         ⢀⢦  ⡀ ⡀  ⡀     ⡀          ⡠⠊⠈⠃            │
│ Mold 5  ▃▅▅▄▅▃▅▄▅▅      ││  0.000 ⠑⠊┄⠱⡰⠙⠜⠈⠒⠊⠘⣄⠤⠔⠉⠉⠈⠒⠑⠔⠱⡰⢣⢠⠋⠱⡰⠁┄┄┄┄┄┄┄┄┄┄┄┄┄┄┄│
│ Mold 6  ▅▄▅▄▄▅▄▆▃▆      ││                               ⠃  ⠁                │
│›Mold 7  ▲▲▲▲▲▲▲▲▲▲ open ││ -0.132 ───────────────────────────────────────────│
```

3. Press **r** to save its trays to the recheck list, which is `tmp/records/recheck.csv`.
4. Press **s** and then **y** to record that you've swapped the mold.

**?** explains the keys and symbols, and **q** quits. Your decisions are kept for the next start, so remove `tmp/records` to try it afresh.

## Files
The first argument is the CSV file that the gauge adds to, with a line for each tumbler. It's checked twice a second, and any other columns are ignored. Trays are numbered in the order that they're filled, so their numbers have to rise, and each holds glass from every mold. A *sample* is one tumbler from each mold, out of one tray. Not every tray is sampled. Leave both amounts blank for a mold that's out of use, or its sample waits for the next tray's second line.

    tray,mold,weight_g,diameter_mm
    1000,1,310.4,78.02

The second is a folder for the records. `logbook.json` has the inspectors' decisions, and `recheck.csv` is written from it:

    mold,first_tray,last_tray,signal_tray,reason
    7,1205,onward,1224,"diameter over limit, running high"

If `logbook.json` is missing, and `recheck.csv` has anything but its header and blank lines, the program won't start, since that may be the last copy. Put the logbook back, or move the list away.

If the folder is moved or replaced under a running screen, as by a restore, that screen says so, refuses every decision and writes nothing there. The same goes for a `logbook.json` that's copied in with decisions that the screen lacks, though it only says so when it has something to save. Quit and start again.

Signals go with their measurements. **Before the gauge's file is archived, deal with the NEW signals and save their ranges.** Only saved ranges are left afterward, and one that still runs onward stays so until it's taken off the list.

## How it judges
Each tumbler is set against its mold's *usual amount*, which is its mean in the baseline, unless it has a baseline of its own. Its *deviation* is how far it is from that. A mold's chart plots how far its deviation is from the median of the other molds'. The furnace's chart plots the median of a sample's deviations. On each measure, that leaves out the molds whose own points are past a limit there, if at least three, and more than half of the sample's molds, are left. Otherwise it uses them all. A chart's *sigma* is how much its points usually vary, as worked out from the baseline.

| Pattern | On the weight or the diameter |
|-|-|
| Outlier | A point past a limit. That's 3 sigma for the furnace, and 4 for a mold, since there are 24 mold charts to raise false alarms. |
| Run | 9 points in a row, each over half a sigma to the same side. |
| Climb or fall | 8 points in a row that keep rising, or keep falling. |

A pattern opens a signal, and further patterns on that mold, or on the furnace, join it. Its trays start just after the last *good* sample before the pattern, which is one inside its limits and not on the fault's side of the center line. They run onward until the signal ends. A saved range is kept up to date.

A signal ends at one good sample after a swap, or else after enough *quiet* samples, which are those since its last pattern. If it has shown only outliers, all in one sample, that takes 8, which have to average no more than half a sigma toward each of its faults. Any other takes 24, and both those 24 and the first 8 of them have to.

A signal is NEW until it's acknowledged. On each measure and side (weight or diameter, high or low), it has reached the highest of these *degrees* that it has shown:
1. a run, climb or fall
2. an outlier
3. an outlier more than twice as far from the center line as its limit.

It's NEW again when any measure and side has a higher degree than when it was last acknowledged, or has its first, and at the first pattern after each swap of its mold. It's still one signal with one range, and stays NEW until it's acknowledged again, even once it has ended.

## A swap that you hear of late
With the cursor on the latest sample, **s** records a swap as of now. For an earlier one, choose the mold, move the cursor to the last sample before the swap with **←**, and press **s**. The question names the mold and the tray. **y** records it, and **n** or **Escape** doesn't. It's refused if the mold's last recorded swap is after that same tray or a later one. Going to a signal that has ended moves the cursor too, so press **End** first if you mean now.

It counts as if you'd recorded it at that tray, for the S mark, **o**, **b** and the mold's signals, which are worked out again. So a signal may end, be NEW again or become two. If a signal whose saved range runs onward is split, the later ones are saved for you.

No signal goes. One that was raised by a run or climb across the swap stays, with the same signal tray. That *cut* pattern isn't one after the swap: it undoes no acknowledgment, and the first good sample after the signal tray ends the signal, unless a pattern comes first.

## A new mold
A new mold is held to the old one's weight and diameter until you approve its *own baseline*. Record the swap with **s**. Once the mold has 10 tumblers, or better 25, choose it and press **End** and **o**. The charts preview it, and the panel has the old and new usual amounts. **[** and **]** move the period's ends to the cursor, **Enter** approves it and **Escape** cancels.

The new amounts allow for what the other molds did in the same samples, so a shift in the furnace doesn't get into them. That leaves out any that's new too: one that was swapped before the sample, and since the period that it's now judged by began. If under three others would be left, the sample uses them all, and the panel's title warns that too many molds are new. You can still approve, but **b** is then the better way.

The limits stay as far apart as they were. It's refused if the period starts before the mold's last swap. It's also refused if the mold has an open signal, and hasn't been swapped since the period that it's now judged by began, since that would approve wear.

It judges the samples that arrive afterward, and for that mold's signals the approval counts as a swap. The header and the ═ mark give the chosen mold's period. It lasts until you approve another for that mold, or a whole baseline with **b**. That one takes every mold as it is, so its panel names those that have an open signal or were swapped after its first tray.

## Limits
A change can be missed, or its trays left off the list:
- While the gauge's file is cut short, a swap can cancel one at a later tray, and a new baseline can erase a past signal.
- A correction that splits a saved signal doesn't save the later part.
- A small shift's range can start long after the shift did. Chance can also split it into several signals, with trays between that aren't listed. On simulated noise, a shift of 1.5 sigma that lasted 300 samples was split in 3 runs of 200.
- Nothing warns of a gauge that stops.
- A bare quote in an ignored column gets its line skipped.
- An older logbook wins over `recheck.csv`, which loses the rows that the logbook lacks. **Copy the list before you put an older logbook back.**

A fault can be approved as normal:
- An old swap lets **o** approve much later wear.
- **b** doesn't warn of an open signal on the furnace, or of a climb in its period.

Sound glass can be blamed:
- On simulated noise with a baseline of 25 samples, there's a false signal about once in 70 samples.
- Smaller wear, which leaves a mold's points inside its limits, can get the furnace reported. So can many worn molds, since none is then left out of the furnace's point.
- When six to eleven molds shift together, the furnace is reported, and so are the molds that differ from most of the others. With six, that's all twelve, and with more it's the sound ones.
- In a sample of three, half of one mold's wear shows on both of the others' charts.

A range can stay on the list for too long:
- A retired mold's open range can't be taken off.
- A saved range follows only the signal with its own signal tray. If a correction or an old logbook makes two signals one, or raises one at an earlier tray, the later one's range stays as it was, even if it runs onward, until it's taken off. Save the earlier signal's range if it isn't on the list.
- A saved range also stays as it was if an earlier version recorded a late swap that cut the run or climb which raised its signal. If the signal is now raised at a later tray, save that one's range before you take the old one off.
- A range that an earlier version saved for the furnace stays as it was, if its signal came only from worn molds and is no longer raised. You can then take it off.
- If another screen has only taken ranges off, and its `logbook.json` is copied over a running screen's own, that looks like an older logbook, so the ranges come back.

## What's proved, and what's only tested
`stet prove` proves the following for every input, though it doesn't rule out a crash.

- **Limits stay fixed.** They change only after you press Enter to approve a baseline. One that replaces another changes no point or signal that's on the charts at the time.
- **A shared shift goes to the furnace.** Shifting every mold by the same amount moves the furnace's point by just that amount. It moves no mold's point, and makes no difference to a mold's own baseline.
- **Wear goes to its mold.** It shows in full on that mold's chart. If only one mold is worn, the furnace's point stays between the lowest and highest of the sound ones.
- **Patterns raise signals.** Each outlier, run, climb and fall that a baseline judges is put in a signal, unless it spans a swap or an approval. The same samples and logbook always give the same signals, however they arrived.
- **A signal covers its trays.** Its range goes back to just after the last good sample, or to the end of the baseline's period if that's later. It runs onward until the signal ends, which happens just as "How it judges" says.
- **A saved range stays.** Its start never moves later, or its last tray earlier, and it leaves the list only after you press y. Each check of the gauge's file widens it to its signal's trays, if that's still there, and gives it a row in `recheck.csv`, or else leaves an error for the screen to show.
- **An acknowledgment covers only what the signal had shown.** The signal is NEW again exactly when it has shown more.
- **An own baseline is for one mold.** It moves no other chart's limits. A mold with an open signal gets one only if it has been swapped since the period that it's judged by began.
- **A late swap erases no signal,** and changes no other mold's chart, nor the furnace's.
- **Decisions are saved first.** None takes effect until the logbook is safely on disk in the records folder, in a form that reads back the same.

The rest is only tested, by `stet test --scripts`. That includes:
- noticing that the gauge's file has changed, and turning its lines into the right samples
- working out the right limits and usual amounts from a period
- that a worn mold is the only one reported, which isn't always so, as the limits above say
- that an open signal's range can't be taken off, and that a late swap takes no doubtful tray off the list
- loading the records, old ones too, surviving a power cut or a failing disk, and keeping out a second screen
- all that the screen shows, and that only your keys acknowledge a signal or record a swap.
