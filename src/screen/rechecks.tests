// The recheck list, and taking a range off it.
import system { FakeDisk }
import ../works { all_molds, heavy, off_by, steady, write_samples }
import ./driver { Screen, delete, down, escape, has_row, listed }

with Fs, Disk, FileInfo, FileControl = FakeDisk.new()

test "a saved range is listed, and can be taken off once its signal has ended" {
  var screen = Screen.watching(steady(1, 22), period: 20)
  expect screen.press("r").contains("No signal is selected")
  _ = screen.receive(heavy(23, 23, all_molds))
  expect screen.press("r").contains("✓221 onward")
  expect has_row(screen.press("l" + delete), ["all  221 onward", "weight over limit"])
  expect screen.text().contains("has to stay")

  expect screen.receive(steady(24, 31)).contains("all  221–239")
  expect not screen.press(delete + "y").contains("all  221")
  expect not screen.press(escape).contains("✓")
}

// The recheck list is open, and has the furnace's trays 291–309.
fn listing_a_range() -> Screen {
  var screen = Screen.watching(steady(1, 29))
  _ = screen.receive(off_by(30, 30, all_molds, 400) + steady(31, 38))
  _ = screen.press("rl")
  screen
}

test "Delete asks first, and only y takes the range off" {
  var screen = listing_a_range()
  text = screen.press(delete + delete + "\r ")
  expect listed() == "all,291,309,300,weight over limit"
  expect text.contains("For all molds, take trays 291–309 off the list?")
  expect screen.press(each(escape, "n")).contains("all  291–309")
  expect screen.press("y").contains("all  291–309")

  expect screen.press(delete + "y").contains("Trays to recheck") and listed() == ""
  screen = Screen.started()
  expect not screen.press("l").contains("all  291") and listed() == ""
}

test "the question is about the selected range, and goes back to it" {
  var screen = listing_a_range()
  _ = screen.press(escape + "a")
  _ = screen.receive(heavy(39, 39, [7]) + steady(40, 47))
  question = "For mold 7, take trays 381–399 off the list?"
  expect screen.press("nrl" + down + delete).contains(question)
  expect screen.press("n" + delete).contains(question)
  _ = screen.press("y")
  expect listed() == "all,291,309,300,weight over limit"
}

test "a range stays if its signal opens again before the answer" {
  var screen = listing_a_range()
  _ = screen.press(delete)
  write_samples(steady(1, 29) + off_by(30, 38, all_molds, 400))
  expect screen.wait().contains("take trays 291 onward off")
  expect screen.press("y").contains("has to stay") and listed().starts_with("all,291,onward,")
}

// The open recheck list, which has the trays from `start` + 201 to `start` + 219.
fn list_numbered_from(start: Int) -> Text {
  var samples = steady(1, 20) + heavy(21, 21, [7]) + steady(22, 29)
  for edit taken in samples { taken.tray += start }
  var screen = Screen.watching(samples, period: 20)
  screen.press("nrl")
}

test "the recheck list shows both ends of a range whose trays start with a date" {
  expect list_numbered_from(202701080000).contains(" 7    202701080201–202701080219 weight")
}

test "the recheck list shows both ends of a range, however long its trays' numbers are" {
  start = Int(10).pow(each(3..18))
  expect list_numbered_from(start).contains(" 7    {start + 201}–{start + 219} ")
}
