# moldwatch

Live control charts for twelve glass molds and their furnace, in a terminal. It tells one worn mold from a change in all the glass, and keeps the list of trays to recheck.

```
Glass Mold Control Charts  tray 1268 · baseline 1012–1108                 1 NEW
╭ Recent diameter ────────╮╭ Mold 7: diameter in mm, against the others ───────╮
│ Furnace ▄▅▃▄▄▄▄▃▅▄ NEW  ││                                          ⢀▲▲▲▲▲▲▲▲│
│ Mold 1  ▄▄▄▃▄▄▄▂▅▃      ││                                        ⢠▲▲        │
│ Mold 2  ▄▄▂▄▃▃▅▄▄▅      ││                                       ⢀▲          │
│ Mold 3  ▃▃▄▄▃▃▅▃▄▃      ││ +0.132 ────────────────────────────⢀⢄⢠▲───────────│
│ Mold 4  ▆▄▃▄▅▄▃▄▄▃      ││         ⢀⢦  ⡀ ⡀  ⡀     ⡀          ⡠⠊⠈⠃            │
│ Mold 5  ▃▅▅▄▅▃▅▄▅▅      ││  0.000 ⠑⠊┄⠱⡰⠙⠜⠈⠒⠊⠘⣄⠤⠔⠉⠉⠈⠒⠑⠔⠱⡰⢣⢠⠋⠱⡰⠁┄┄┄┄┄┄┄┄┄┄┄┄┄┄┄│
│ Mold 6  ▅▄▅▄▄▅▄▆▃▆      ││                               ⠃  ⠁                │
│›Mold 7  ▲▲▲▲▲▲▲▲▲▲ open ││ -0.132 ───────────────────────────────────────────│
```

## Try it
In a terminal of at least 80 by 24:

    stet build
    tmp/main example/shift.csv tmp/records

Press **Page Up** to go back to the quiet start of the shift, **b** to propose it as the baseline, and **Enter** to approve it. Two signals appear: the furnace ran heavy for a while, and mold 7 is wearing. Press **n** to go to mold 7's, **a** to acknowledge it, **r** to save its trays, and **s** then **y** to record a swap. **?** explains the keys and symbols, and **q** quits.

## Files
The first argument is the CSV file that the gauge adds to, with a line for each tumbler. It's checked twice a second. The lines for one tray make a *sample*, and tray numbers have to rise. Other columns are ignored. Leave both amounts blank for a mold that's out of use.

    tray,mold,weight_g,diameter_mm
    1000,1,310.4,78.02

The second is a folder for the records. `logbook.json` has the inspectors' decisions, and `recheck.csv` is written from it:

    mold,first_tray,last_tray,signal_tray,reason
    7,1205,onward,1224,"diameter over limit, running high"

## How it judges
Each tumbler is set against its own mold's mean in the baseline. The furnace's chart plots the median of a sample's deviations. A mold's chart plots how far it is from the median of the other molds.

| Pattern | On the weight or the diameter |
|-|-|
| Outlier | A point past a limit. That's 3 sigma for the furnace, and 4 for a mold, since there are 24 mold charts to raise false alarms. |
| Run | 9 points in a row, each over half a sigma to the same side. |
| Climb or fall | 8 points in a row that keep rising, or keep falling. |

A pattern opens a signal, and further patterns on that mold, or on the furnace, join it. Its trays start just after the last *good* sample before the pattern, which is one inside its limits and not on the fault's side of the center line. They run onward until the signal ends. That takes one good sample after a swap, or else 8 quiet samples that average no more than half a sigma toward the fault. A saved range is kept up to date.

## What's proved
- Shifting every mold by the same amount changes no mold's comparison with the others, and moves the furnace's figure by just that amount. One mold's wear shows in full in its own comparison, and can't take the furnace's figure outside the range of the other molds.
- Among the recent points that a chart considers, every outlier, run, climb and fall is in its open signal, and no signal opens without one. No second signal is raised on a chart while one is open.
- When a signal first reports a pattern, its trays go back to that pattern's last good sample, or to the baseline's period. New points never move that start later. The range has no end while the signal is open, and never ends before the last sample that showed a pattern.
- Acknowledging, swapping, and saving or removing a range leave the approved baselines alone. A baseline that replaces another applies to all later trays, and changes the limits of no earlier one. Saving a range changes no other.

The rest is only tested: reading the file, working out limits and points, choosing the recent points, deciding when a signal ends, keeping saved ranges up to date, the screen, and surviving a full disk or a power cut. On simulated noise with a baseline of 25 samples, there's a false signal about once in 70 samples.
