// Giving a mold its own baseline.
import system { FakeDisk }
import ../sample { Sample }
import ../works {
  add_lines, add_samples, all_molds, heavy, lines_of, off_by, steady, write_samples,
}
import ./driver { Screen, down, end, escape, has_row, home, left, listed, right, up }

with Fs, Disk, FileInfo, FileControl = FakeDisk.new()

// Mold 7 is chosen, and was swapped after tray 300.
fn after_the_swap() -> Screen {
  var screen = Screen.watching(steady(1, 30))
  _ = screen.press(down.repeat(7) + "sy")
  screen
}

// Samples in which mold 7 is 3 g heavier than the old one, and these molds are over as well.
fn replaced_seven(first: Int, last: Int, molds: [Int] = [], weight: Int = 0) -> List<Sample> {
  var samples = off_by(first, last, molds, weight)
  for edit taken in samples { taken.tumblers[6].amounts.weight += 3000 }
  samples
}

fn replaced_seven_at_540() -> Screen {
  var screen = after_the_swap()
  _ = screen.receive(replaced_seven(31, 54))
  screen
}

const replaced_seven_row = "7,301,559,310,weight over limit, running high"

test "o previews a new mold's own baseline, and Escape changes nothing" {
  var screen = replaced_seven_at_540()
  (before, log) = (screen.press(end), screen.state.desk.log)
  text = screen.press("o")
  expect text.contains("Mold 7: its own baseline") and text.contains("Trays 310–540, 24 tumblers.")
  expect has_row(text, ["weight 303.500 → 306.500 g", "diameter 80.000 → 80.000 mm"])
  expect text.contains("This period has fewer than 25 tumblers.")
  expect text.contains("Tray 540: 306.40 g, -0.200 (limit ±1.04)") and text.contains("─S!═══")
  expect screen.press(up).contains("═══───")
  expect screen.press(down + escape) == before and screen.state.desk.log == log
}

test "a new mold's own baseline judges what comes afterward, before and after a restart" {
  var screen = replaced_seven_at_540()
  expect screen.press("nro" + escape + "o\r").contains("Mold 7: its own baseline is approved")
  expect screen.receive(replaced_seven(55, 55)).contains("Tray 550: 306.70 g, +0.300 (limit ±1.04)")
  expect listed().starts_with("7,301,onward,")
  expect screen.receive(replaced_seven(56, 56)).contains("Tray 560: 306.30 g, -0.300 (limit ±1.04)")
  expect listed().starts_with("7,301,559,")

  _ = screen.receive(replaced_seven(57, 100))
  if each(true, false) { screen = Screen.started() }
  expect listed() == "7,301,559,310,weight over limit, running high"
  text = screen.press(end + left.repeat(46))
  expect text.contains("Signal 1 of 1") and text.contains("Tray 540: 306.40 g, +2.80")
  expect text.contains("Mold 7  ▲▲▲▲▲▲▲▲▲▲")
  expect text.contains("baseline 310–540") and text.contains("═▒─")
  expect screen.press(up).contains("baseline 10–240") and not screen.text().contains("═")
}

test "an own baseline needs a mold, a whole baseline and tumblers since the swap" {
  var screen = Screen.of(steady(1, 20))
  expect screen.press("o").contains("Only a mold has its own baseline.")
  expect screen.press(down + "o").contains("needs a whole one first")
  expect screen.press("b\rsyo").contains("the period has 0.") and screen.state.mode is :watching
}

test "an own period needs 10 tumblers, and none from before the swap" {
  var screen = after_the_swap()
  _ = screen.receive(replaced_seven(31, 39))
  expect screen.press("o\r").count("needs 10 tumblers from this mold, and the period has 9.") == 2
  _ = screen.receive(replaced_seven(40, 40))
  expect screen.press(escape + "o").contains("Trays 310–400")
    and screen.text().contains("306.500 g")
  text = screen.press(left.repeat(10) + "[\r")
  expect text.contains("Trays 300–400") and text.count("this mold's swap after tray 300.") == 2
  expect screen.state.desk.log.own_approvals.is_empty()
}

test "an own period leaves out the samples that lack its mold" {
  var screen = after_the_swap(), samples = replaced_seven(31, 56)
  samples[4].tumblers.remove(6)
  _ = screen.receive(samples[..10])
  expect screen.press("o\r").contains("the period has 9.")
  _ = screen.receive(samples[10..11])
  text = screen.press(escape + "o")
  expect text.contains("Trays 310–410") and has_row(text, ["→ 306.490 g", "→ 79.999 mm"])
  expect screen.press(left.repeat(6) + "[").contains("Trays 360–410")
  _ = screen.receive(samples[11..])
  expect screen.press(escape + "o").contains("Trays 310–340, 4 tumblers.")
  expect screen.press(end + escape + "o").contains("Trays 310–560, 25 tumblers.")
}

test "an own period doesn't vouch for the trays after its mold's last tumbler" {
  var screen = Screen.watching(steady(1, 29)), samples = steady(30, 45)
  samples[15].tumblers.remove(6)
  add_lines(lines_of(samples) + "450,7,,\n")
  _ = screen.wait()
  expect screen.press(down.repeat(7) + "o]\r").contains("tray 450 · baseline 200–440")
  screen.save_all_after(heavy(46, 46, [7]))
  expect listed() == "7,441,onward,460,weight over limit"
}

test "after a late swap, o uses the tumblers since its tray" {
  var screen = Screen.watching(steady(1, 30) + replaced_seven(31, 54))
  expect screen.press(down.repeat(7) + left.repeat(24) + "sy").contains("End, then o.")
  text = screen.press(end + "o")
  expect text.contains("Trays 310–540, 24 tumblers.") and text.contains("→ 306.500 g")
  expect screen.press("\r").contains("its own baseline is approved")
  screen.save_all_after(replaced_seven(55, 100))
  expect listed() == replaced_seven_row
}

test "own figures that changed while they were on the screen aren't approved unseen" {
  var screen = replaced_seven_at_540()
  _ = screen.press("o")
  write_samples(steady(1, 30) + replaced_seven(31, 53) + replaced_seven(54, 54, [7], 2400))
  expect screen.wait().contains("→ 306.500 g")
  text = screen.press("\r")
  expect text.contains("have changed") and screen.state.desk.log.own_approvals.is_empty()
  expect text.contains("→ 306.600 g")
    and text.contains("25 tumblers, and 1 tumbler outside its limits.")
  expect screen.press(up + "\r").contains("Mold 7: its own baseline is approved")
  expect screen.state.desk.log.last_approved_own(7)?.baseline.usual.weight == 306_600
}

test "a signal that opens while an own baseline is on the screen refuses it" {
  var screen = Screen.watching(steady(1, 54))
  text = screen.press(down.repeat(6) + "o")
  expect text.contains("Trays 300–540") and has_row(text, ["→ 303.008 g", "→ 80.001 mm"])
  expect not text.contains("This period has")
  _ = screen.press("\r" + down + down + "o")

  add_samples(off_by(55, 55, [6, 8], 0, diameter: 500))
  if each(true, false) { expect screen.wait().contains("has an open signal") }
  expect screen.press("\r").count("has an open signal") == 2
  expect screen.state.desk.log.own_approvals.size == 1
  _ = screen.press(escape + "nrnr")
  expect listed() == "6,541,onward,550,diameter over limit|8,531,onward,550,diameter over limit"
}

test "wear can't be approved as a mold's own baseline, until the mold is swapped" {
  var screen = replaced_seven_at_540()
  _ = screen.press("nro\r")
  screen.save_all_after(replaced_seven(55, 59) + replaced_seven(60, 80, [7], 2000))
  expect listed().starts_with("{replaced_seven_row}|7,581,onward,600,weight over limit")
  for keys in ["o", "o{left.repeat(20)}[", "{left.repeat(26)}o", "o{home}[", "o["] {
    expect screen.press(end + keys + "\r").count("has an open signal, and no swap since") == 2
    _ = screen.press(escape)
  }

  _ = screen.press("sy")
  _ = screen.receive(replaced_seven(81, 90, [7], 2000))
  expect screen.press(end + "o").contains("306.500 → 308.500 g")
  expect screen.press("\r").contains("baseline 810–900")
}

test "a period that's started before the swap, where the mold was out of use, lets no wear by" {
  var screen = Screen.watching(steady(1, 29))
  add_lines("300,1,300.3,80\n300,2,301.1,80\n300,3,301.5,80\n")
  _ = screen.wait()
  expect screen.press(down.repeat(7) + "sy").contains("swap recorded after tray 300")
  _ = screen.receive(replaced_seven(31, 54))
  expect screen.press("o{left.repeat(24)}[\r").contains("baseline 310–540")
  _ = screen.receive(replaced_seven(55, 80, [7], 2000))
  expect screen.press("o\r").count("has an open signal") == 2
}

test "a furnace that was heavy during the period doesn't change a mold's own baseline" {
  var screen = after_the_swap()
  screen.save_all_after(replaced_seven(31, 39))
  _ = screen.receive(replaced_seven(40, 54, all_molds, 2000))
  expect screen.press("o").contains("→ 306.500 g") and screen.press("\r").contains("is approved")
  screen.save_all_after(replaced_seven(55, 100))
  expect listed() == "{replaced_seven_row}|all,391,549,400,weight over limit, running high"
}

test "another mold's run goes on through an own baseline's approval" {
  var screen = after_the_swap()
  screen.save_all_after(replaced_seven(31, 49) + replaced_seven(50, 54, [3], 600))
  expect screen.press("o\r").contains("baseline 310–540")
  screen.save_all_after(replaced_seven(55, 57, [3], 600))
  expect listed() == "{replaced_seven_row}|3,481,onward,570,weight running high"
}

test "a pattern straight after an own baseline makes its signal NEW, and needs quiet samples" {
  var screen = replaced_seven_at_540()
  expect not screen.press("naro\r").contains("NEW")
  expect screen.receive(replaced_seven(55, 55, [7], 1500)).contains(" 1 NEW")
  screen.save_all_after(replaced_seven(56, 78))
  expect listed() == "7,301,onward,310,weight over limit, running high"
  screen.save_all_after(replaced_seven(79, 79))
  expect listed() == replaced_seven_row
}

test "a whole baseline warns of open signals and swaps, and replaces a mold's own" {
  var screen = replaced_seven_at_540()
  _ = screen.press("nro\r")
  screen.save_all_after(replaced_seven(55, 59) + replaced_seven(60, 60, [3], 1500))
  expect screen.press(end + "b").contains("Trays 360–600")
    and screen.text().contains("swap: mold 3.")
  expect screen.press(left.repeat(29) + "[").contains("swap: mold 3.")
  expect screen.press(left + "[").contains("swap: molds 3, 7.")
  text = screen.press("{home}[{right.repeat(23)}]")
  expect text.contains("Trays 10–240") and text.contains("swap: molds 3, 7.")
  expect screen.press("\r").contains("baseline 10–240") and screen.state.source == :mold(7)

  screen.save_all_after(replaced_seven(61, 61))
  expect listed().ends_with("|7,601,onward,610,weight over limit")
}

test "it says so if the tray numbers go back behind a mold's own baseline" {
  var screen = replaced_seven_at_540()
  _ = screen.press("o\r")
  write_samples(steady(1, 30))
  expect screen.wait()
    .contains("Mold 7's baseline judges trays after 540, but the file ends at 300.")
}

test "of two baselines that are ahead of the file, the warning names the whole one" {
  var screen = Screen.watching(steady(1, 54))
  _ = screen.press(down.repeat(7) + "o\r")
  write_samples(steady(1, 30))
  expect screen.wait()
    .contains("Mold 7's baseline judges trays after 540, but the file ends at 300.")

  write_samples(steady(1, 20))
  text = screen.wait()
  expect text.contains("The baseline judges trays after 240, but the file ends at 200.")
  expect text.count("judges trays") == 1

  write_samples(steady(1, 54))
  expect not screen.wait().contains("judges trays")
}

test "while the file is cut short, o goes by the baseline that would judge its next sample" {
  var screen = replaced_seven_at_540()
  _ = screen.press("o\r")
  _ = screen.receive(replaced_seven(55, 56))
  expect screen.press("o").contains("Usual weight 306.500 →")
  _ = screen.press(escape)

  write_samples(steady(1, 30) + replaced_seven(31, 50))
  expect screen.wait().contains("baseline 310–540")
  text = screen.press("o")
  expect text.contains("Trays 310–500, 20 tumblers.") and text.contains("303.500 → 306.500 g")
}
