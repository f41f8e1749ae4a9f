// Acknowledging a signal, and what makes it NEW again.
import system { FakeDisk }
import ../works { all_molds, heavy, off_by, steady, write_samples }
import ./driver { Screen, has_row, listed, up }

with Fs, Disk, FileInfo, FileControl = FakeDisk.new()

test "n turns to a new signal, and acknowledging it leaves it open" {
  var screen = Screen.watching(steady(1, 22), period: 20)
  expect has_row(screen.receive(heavy(23, 23, [7])), ["Mold 7", "▲ NEW"])
  expect screen.press("a").contains("No signal is selected")
  expect screen.press("mn").contains("Mold 7: weight in g, against the others")
  expect has_row(screen.press("a"), ["›open", "Mold 7 only", "221 onward"])
  expect not screen.receive(heavy(24, 40, [7])).contains("NEW")
  expect screen.press("a").contains("already acknowledged")
  expect screen.press("n").contains("no new signals")
}

test "a signal that arrives just before a key isn't acknowledged by it" {
  var screen = Screen.watching(steady(1, 22), period: 20)
  _ = screen.receive(heavy(23, 23, [7]))
  _ = screen.press("n")
  _ = screen.receive(heavy(24, 24, [3]))
  text = screen.press("a")
  expect has_row(text, ["open", "Mold 7 only"]) and has_row(text, ["NEW", "Mold 3 only"])
}

test "a signal that ended unseen still has to be acknowledged" {
  var screen = Screen.watching(steady(1, 22), period: 20)
  expect has_row(screen.receive(heavy(23, 23, [7]) + steady(24, 40)), ["NEW", "221–239"])
  expect has_row(screen.press("na"), ["ended", "221–239"]) and screen.text().contains("Tray 230:")
}

test "an acknowledged signal is NEW again when another measure goes out" {
  var screen = Screen.watching(steady(1, 29))
  _ = screen.receive(off_by(30, 30, [7], 1500))
  expect not screen.press("na").contains("NEW")
  text = screen.receive(steady(31, 32) + off_by(33, 33, [7], 0, diameter: 5000))
  expect text.contains(" 1 NEW") and has_row(text, ["›Mold 7 ", "NEW"])
  expect has_row(screen.press(up + "n"), ["›NEW", "Mold 7 only"])
  expect screen.press("r").contains("Mold 7: diameter in mm")
  expect listed() == "7,281,onward,300,weight over limit; diameter over limit"

  screen = Screen.started()
  expect screen.text().contains(" 1 NEW") and not screen.press("a").contains("NEW")
  screen = Screen.started()
  expect not screen.text().contains("NEW")
}

test "an acknowledged signal is NEW again at each higher degree" {
  var screen = Screen.watching(steady(1, 29))
  expect screen.receive(off_by(30, 38, all_molds, 150)).contains(" 1 NEW")
  _ = screen.press("a")
  expect not screen.receive(off_by(39, 39, all_molds, 150)).contains("NEW")
  expect screen.receive(off_by(40, 40, all_molds, 400)).contains(" 1 NEW")
  _ = screen.press("a")
  expect not screen.receive(off_by(41, 41, all_molds, 522)).contains("NEW")
  expect screen.receive(off_by(42, 42, all_molds, 523)).contains(" 1 NEW")
  expect screen.press("r").contains("Signal 1 of 1")
  expect listed() == "all,291,onward,380,weight running high, over limit"
}

test "an acknowledged signal isn't NEW again for a pattern that's no worse" {
  var screen = Screen.watching(steady(1, 29))
  _ = screen.receive(off_by(30, 30, all_molds, 400))
  _ = screen.press("a")
  for number in 31..=40 {
    text = screen.receive(off_by(number, number, all_molds, 400))
    expect not text.contains("NEW") and text.contains("running high") == (number >= 38)
  }
}

test "an acknowledged signal is NEW again at the first pattern after each swap" {
  var screen = Screen.watching(steady(1, 29))
  _ = screen.receive(off_by(30, 30, [7], 1500))
  _ = screen.press("na")
  _ = screen.receive(off_by(31, 31, [7], 1500))
  for number in [32, 35] {
    expect not screen.press("sy").contains("NEW")
    expect screen.receive(off_by(number, number, [7], 1500)).contains(" 1 NEW")
    _ = screen.press("a")
    expect not screen.receive(off_by(number + 1, number + 2, [7], 1500)).contains("NEW")
  }
}

test "a signal that has ended is NEW again if a correction makes it worse" {
  var screen = Screen.watching(steady(1, 29))
  _ = screen.receive(off_by(30, 30, [7], 1500) + steady(31, 38))
  expect has_row(screen.press("na"), ["ended", "281–319"])

  write_samples(steady(1, 29) + heavy(30, 30, [7]) + steady(31, 38))
  if each(true, false) { screen = Screen.started() }
  expect has_row(screen.wait(), ["NEW", "281–319"])
  expect has_row(screen.press("a"), ["ended", "281–319"])
}
