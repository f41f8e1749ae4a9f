# Reviews

## 2027-01-08, at bb86cfa
I ran the built program in a terminal, and saw no panic. I tried:
- Late swaps as in the ticket, out of order, with stray keys and samples during the question, and across a restart.
- 40 random shifts of noisy samples, with swaps, both kinds of baseline and restarts. Every signal's trays matched a separate model of the rules, given the program's limits, and no late swap took a doubtful tray off the list.
- Files that were cut short, doubled, replaced, removed or reached by a link, odd amounts and line endings, 18-digit trays, a damaged logbook, a second screen, and sizes from 1 by 1 up.
- A year of samples with 600 swaps and own baselines, where a start or a late swap takes 2 s. Three such years take 12 s.

I didn't try a power cut or a failing disk, or measure how often chance splits a small shift.

In the cases below, sample n is from tray 10n. Mold m weighs 300 + 0.5m + w grams and measures 80 + w/10 mm, where w is 0.1, −0.1, 0.2 or −0.2 as (n + m) mod 4 is 0, 1, 2 or 3. Trays 10–240 are approved as the baseline.

### Bugs, worst first
1. **Worn molds get a steady furnace reported.** Since fixed.
   - Input: mold 6 is out of use from 250 (blank amounts), and mold 7 is 1.5 g heavy from 280. The file ends at 500.
   - Right: one signal, for mold 7. The other ten haven't changed, and SPEC.md's first line is to tell one worn mold from a change in all the glass. Without the wear there's no signal.
   - Seen: also `NEW Furnace, all molds 261 onward`, which `r` saves as `all,261,onward,350,weight running high`. With all twelve in use, and 6 and 7 both 1.5 g heavy from 280, it's `all,271,onward,360,weight running high`. README.md's limits only tell of six molds or more.
   - It happens on random noise too (normal, 0.2 g). With a baseline of 25 samples, and then 100 samples with the worn molds 1.5 g heavy, the furnace had a weight signal in this many runs of 200:

     | Worn molds | 0 | 1 | 2 | 3 | 5 |
     |-|-|-|-|-|-|
     | All twelve in use | 40 | 84 | 158 | 199 | 200 |
     | One out of use | 68 | 118 | | | |

2. **A swap recorded while the file is cut short cancels a swap at a later tray.**
   - Input: mold 7 is 1.5 g heavy at 280–300. At 400, save and acknowledge its signal, and record its swap after 300. The row is `7,261,319,280,weight over limit`. Cut the file back to tray 260, press End, `s` and `y`, and put the whole file back.
   - Right: the swap after 300 still counts, since by NOTES.md a swap can't be undone. So the signal still ends at 319, and an own baseline can't take in the old mold's tumblers.
   - Seen: a swap after 260 is recorded with no warning. Both S marks show, but the signal is open again and its row is `7,261,onward,280,weight over limit`. After a restart it's still open. `o` then proposes 270–400, and Enter approves 303.821 g for a mold that weighs 303.5 g.

3. **A late swap at the tray of an own baseline's approval doesn't make the signal NEW.**
   - Input: at 540, approve mold 7's own baseline. Mold 7 is 3 g heavy from 550. At 600, acknowledge its signal, and then record its swap after 540.
   - Right: the signal is NEW, since it has a pattern after the swap. NOTES.md says so even of one that was acknowledged.
   - Seen: the swap is recorded, and the signal stays `open`. A swap after 550 does make it NEW.

### For the owner to decide
README.md or NOTES.md allows each of these. I saw each, and each could hurt.

**Bad trays can go unlisted.**
- A late swap can erase a NEW signal without saying so. Mold 7 is 0.5 g heavy at 280–360, and at 400 its signal is `261 onward`. After a swap after 340 there's no signal, and so no range to save. Since fixed.
- A correction can split a saved signal, and unlike a late swap, it doesn't save the later part. Mold 7 is 1.5 g heavy at 280, 290, 450 and from 600, and is saved at 620 as `261 onward`. Once 450 is corrected, the only row is 261–620, though the mold is still heavy. The later signal is NEW.
- Starting with an older logbook empties recheck.csv of the rows that it lacks, with no warning or copy.
- A signal that wasn't saved goes when the gauge's file is archived.
- A run across an approval is missed. Mold 7 is 0.5 g heavy at 280–410, which raises no signal if the same baseline is approved again at 340.
- Correcting a first baseline doesn't judge the past. Mold 7 is 3 g heavy at 280–300. Approve 360–600 first, and then 10–240, and there's no signal.
- Nothing warns of a gauge that stops, or of a mold that has had no line for 65 samples. If the gauge stops after 11 molds, a tumbler among them that's 9 g heavy isn't reported.
- Three lines with 2500 for 250 get every later line skipped, until they're corrected. There is a warning.

**A fault can be approved as normal.**
- An old swap excuses later wear. Mold 7 is swapped after 300, is sound until 1690, and is 1.5 g heavy from 1700. At 2000, `o` approves 304.988 g with no warning, though its signal is open.
- `b` doesn't warn of an open signal on the furnace. With every mold 2 g heavy from 280, it proposes 360–600 with no warning.

**The list can have too much, or the wrong mold.**
- If a late swap cuts a saved signal's run, its row can run onward for good. Mold 7 is 0.5 g heavy at 280–450, and at 450 it's saved and then swapped after 300. At 800 the screen has 261–459, unsaved, and the row is still `7,261,onward,350,weight running high`. Since fixed.
- After the file is archived at 5000, an outlier at 5010 has the range `241 onward`, though the archived samples were good.
- A swap doesn't end a signal that was both over and under its limits, since only a point just on the center line is then good. With +1.5 g at 280, −1.5 g at 290 and a swap after 300, it's still open at 500.
- When eleven molds shift, the sound one is blamed. In a sample of three, one worn mold gets all three blamed.
- A swap recorded while the latest line has 4100 for 410 keeps that tray. After the correction, that mold's late swaps are refused because of it.

## 2027-01-08, a second review, at 2365bb3
I ran the built program in a terminal, looking where the review above didn't. Its bugs are still open, and I use its figures. I tried:
- A late swap with an error or a kill at each sync of its save, and a full disk at each rename. The swap and its rows were always kept or lost together, and none that the screen called recorded was lost. I didn't cut real power.
- Several molds replaced at once, stray lines, notes in another column, byte-order marks, folders and links replaced while in use, and odd arguments.
- 48 runs of 2400 random keys, while the file grew, was cut or lost lines. There was no panic, and the records always opened again.
- A noisy year with 2060 signals. It starts in 1.5 s and takes under 200 MB, and keys take under 10 ms with 1200 ranges saved.
- Small shifts and coarse gauges on random noise (normal, 0.2 g). README.md's figures are fair: a shift of 1.5 sigma was split in 4 runs of 200, and there was a false signal once in 94 samples.

### Bugs, worst first
1. **Molds that are replaced together get wrong own baselines, and the furnace is then reported for good.** Since fixed.
   - Input: swap molds 1–4 after 300. Each is 3 g heavier from 310. At 540, approve their own baselines in turn with `o` and Enter. The file ends at 2000.
   - Right: 303.5, 304, 304.5 and 305 g, which is what they weigh, and no open signal, since the furnace never changed. That's what I get if they're replaced one at a time, 24 samples apart.
   - Seen: 303.400, 303.900, 304.400 and 304.950 g, with no warning about the other new molds. At 2000, and after a restart, the furnace's row is `all,301,onward,390,weight running high`. NOTES.md's formula does give those amounts, but nothing tells of this result. Unlike bug 1 above, it lasts after every mold has been dealt with.
   - With molds 1–8, mold 1 is approved at 300.675 g. The furnace, mold 2 and the sound molds 9–12 are still open at 2000.
   - On random noise, with five molds replaced, the 100 samples after the approvals raised a furnace weight signal in 52 runs of 100. It's 22 if the new molds weigh the same as the old.

2. **Once the records folder has been replaced, a second screen can use it, and decisions are lost.** Since fixed.
   - Input: mold 7 is 1.5 g heavy at 280–300. At 400, with a screen running, put a copy in the folder's place, as a restore would: `mv rec rec.old; cp -a rec.old rec`. Start a second screen on `rec`, and press `n`, `r`, `s` and `y`. On the first, press `n` and `a`. Stop both, and start again.
   - Right: one of the screens is refused. NOTES.md allows only one on a folder, and by rule 6 whatever a screen calls saved is there after a restart.
   - Seen: both run, and neither warns. The second shows the range as saved and says "swap recorded after tray 400", but recheck.csv loses the row at once. After the restart, the swap and the range are both gone.

3. **One stray line in the middle of a tray gets the rest of that tray skipped.** Since fixed.
   - Input: mold 7 is 9 g heavy at 280, and the file ends at 300. Between that tray's lines for molds 5 and 6, add `2800,5,302.4,79.99`.
   - Right: one skipped line, and a signal for mold 7. NOTES.md says that a line which "stands alone in the middle of another tray is skipped", and this is neither of its two cases where a mistyped tray costs correct lines.
   - Seen: no signal, and a warning of 8 skipped lines. It's the same with `290,1,300.7,80.02`, a tumbler from the next tray that's measured too soon.

### For the owner to decide
README.md or NOTES.md allows each of these, or doesn't rule it out. I saw each.

**Bad trays can go unlisted.**
- A small shift's range often starts long after it did. With mold 7 off by one sigma for 300 samples, a median of 76 of them were in no range. In 200 runs, 27 were split and 15 had no signal.
- A note in an ignored column can hide its tumbler. If the 9 g outlier's note is `chip 1/4" from rim`, or is quoted and has a line break, it's listed as skipped and raises no signal. A blank diameter does the same.
- A baseline that's approved while the file is cut short judges the past again. Mold 7 is 0.5 g heavy at 280–400, and at 800 its signal is NEW, for 261–419. Cut the file to 340, approve 10–240 again and put the file back, and the signal has gone for good.
- A start that goes to an ended NEW signal leaves all of "Recent weight" at that tray until the cursor is moved. Mine showed trays up to 280, while mold 7 was 5 g heavy at 1010–1050. The new signal is listed, but `r` saves the old one.

**A fault can be approved as normal.**
- `b` doesn't warn of a climb in its period. If every mold gains 0.1 g a sample through 10–250, it proposes furnace limits of ±2.21 g.

**The list can have too much.**
- A mold that's retired with an open signal stays on the list. Mold 7 is 1.5 g heavy at 280–300, and then out of use. At 1000 its range still runs onward and can't be taken off, and no period since 300 can be a whole baseline.
- A coarse gauge raises more false signals: one in 51 samples if it reads to 0.5 g, and one in 26 if it reads to 1 g.
