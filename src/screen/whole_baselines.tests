// Choosing and approving a whole baseline.
import system { FakeDisk }
import ../works { add_lines, heavy, steady, write_samples }
import ./driver { Screen, down, end, escape, home, left }

with Fs, Disk, FileInfo, FileControl = FakeDisk.new()

test "the last 25 samples are proposed, and nothing is approved until Enter" {
  var screen = Screen.of(steady(1, 30))
  expect screen.press("b").contains("Trays 60–300, 25 samples.")
  expect screen.text().contains("limit ±")
  expect not screen.press(escape).contains("limit ±") and screen.state.desk.log.approvals.is_empty()
  expect screen.press("b\r").contains("baseline 60–300")
  expect screen.text().contains("Baseline approved") and not screen.press("m").contains("approved")
}

test "[ and ] move the ends of the period" {
  var screen = Screen.of(steady(1, 29) + heavy(30, 30, [7]))
  expect screen.press("b").contains("has 1 sample outside its own limits")
  expect screen.press(left + "]").contains("Fewer than 25 samples")
  expect screen.press(home + "[").contains("Trays 10–290, 29 samples.")
  expect screen.press(end + "[\r").contains("mold 1 has 1.")
  expect screen.state.desk.log.approvals.is_empty()
}

test "a period that changed while it was on the screen isn't approved unseen" {
  var screen = Screen.of(steady(1, 20))
  _ = screen.press("b")
  write_samples(steady(1, 15))
  _ = screen.wait()
  expect screen.press("\r").contains("have changed") and screen.state.desk.log.approvals.is_empty()
  expect screen.press("\r").contains("baseline 10–150")
}

test "limits stay fixed, whatever arrives" {
  var screen = Screen.of(steady(1, 20))
  expect screen.press("b\r" + down).contains("Tray 200: 300.40 g, -0.200 (limit ±1.05)")
  expect screen.receive(heavy(21, 80, [1])).contains("Tray 800: 305.40 g, +4.80 (limit ±1.05)")
}

test "it says so if the tray numbers go back behind the baseline" {
  var screen = Screen.watching(steady(1, 20), period: 20)
  write_samples(steady(1, 2))
  expect screen.wait().contains("judges trays after 200, but the file ends at 20.")
}

test "a whole baseline warns of a signal that opens while it's on the screen" {
  var screen = Screen.watching(steady(1, 22), period: 20)
  expect not screen.press("b").contains("Open signal")
  expect screen.receive(heavy(23, 23, [5])).contains("Open signal or recent swap: mold 5.")
}

test "a whole baseline's warning goes by a late swap's tray" {
  var screen = Screen.watching(steady(1, 54))
  text = screen.press(down.repeat(6) + left.repeat(24) + "sy{end}b")
  expect text.contains("Trays 300–540") and text.contains("recent swap: mold 6.")
  moved = screen.press(left.repeat(23) + "[")
  expect moved.contains("Trays 310–540") and not moved.contains("recent swap")
}

test "no other warning hides a whole baseline's, even if it names every mold" {
  var screen = Screen.watching(steady(1, 22), period: 20)
  _ = screen.press("{down}sy".repeat(12))
  add_lines("230,13,300,80\n")
  _ = screen.wait()
  (keys, objection) = each(("b", "Fewer than 25 samples"), ("b[\r", "│A baseline needs 10"))
  text = screen.press(keys)
  expect text.contains("Open signal or recent swap: molds 1, 2, 3, 4, 5, 6, 7, 8, 9, 10, 11, 12.")
  expect text.contains(objection) and text.contains("1 skipped") and text.contains("›Mold 12")
}
