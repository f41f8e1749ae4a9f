// Following the gauge's file, and the lines in it that are skipped.
import io
import system { FakeDisk }
import ../works { add_lines, heavy, lines_of, off_by, steady, write_samples }
import ./driver { Screen, down, escape, has_row, left, listed, up }

with Fs, Disk, FileInfo, FileControl = FakeDisk.new()

test "the heading follows the gauge" {
  var screen = Screen.of([])
  expect screen.text().contains("no samples yet")
  expect screen.receive(steady(1, 2)).contains("tray 20")
  add_lines("30,1,300,80\n")
  expect screen.wait().contains("tray 20 · next 1/12")
}

test "skipped lines and a missing file are shown until they're put right" {
  var screen = Screen.of(steady(1, 1))
  add_lines("20,13,300,80\n20,1,heavy,80\n")
  expect screen.wait().contains("2 skipped (press e). Line 15: the weight")
  expect screen.press("e").contains("Line 14: the mold isn't a number from 1 to 12")
  expect not screen.press(escape).contains("Line 14")

  io.remove("gauge.csv")
  expect screen.wait().contains("Not following the gauge")
  write_samples([])
  expect not screen.wait().contains("Not following") and not screen.text().contains("skipped")
}

test "a mistyped tray in another mold's line neither hides a worn mold nor blames a sound one" {
  (worn, trays) = each((7, "221 onward"), (2, "211 onward"))
  var screen = Screen.watching(steady(1, 22), period: 20)
  lines = lines_of(heavy(23, 23, [worn]) + steady(24, 24))
  add_lines(lines.replace("230,4,", "2300,4,"))
  text = screen.wait()
  expect text.contains(" 1 NEW") and has_row(text, ["Mold {worn} only", trays])
  expect text.contains("1 skipped")
}

test "a stray line for a mold that's already measured doesn't hide a heavy tumbler" {
  stray = each("2800,5,302.4,79.99", "290,1,300.7,80.02")
  lines = lines_of(off_by(28, 28, [7], 9000) + steady(29, 30)).replace("280,6,", "{stray}\n280,6,")
  var screen = Screen.watching(steady(1, 27))
  is_live = each(true, false)
  for line in lines.lines() {
    add_lines("{line}\n")
    if is_live { _ = screen.wait() }
  }

  if not is_live { screen = Screen.started() }
  expect screen.press("nr").contains("1 skipped (press e). Line 331:")
  expect listed() == "7,261,onward,280,weight over limit"
}

test "when two trays overlap, only the line that came too soon is skipped" {
  var screen = Screen.watching(steady(1, 26))
  var lines = lines_of(steady(27, 30)).lines().map(line => "{line}\n")
  lines.swap(11, 12)
  add_lines(lines.join(""))
  if each(true, false) { screen = Screen.started() }
  expect screen.wait().contains("1 skipped (press e). Line 325:")
    and screen.text().contains("Signals: 0")
  expect screen.press(down + left + left).contains("Tray 280: not measured")
  expect screen.press(up + up + left).contains("Tray 270: 305.80 g")
}
