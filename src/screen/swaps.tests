// Recording a swap, on time or late.
import system { FakeDisk }
import ../sample { Sample }
import ../works { add_lines, heavy, off_by, steady, write_samples }
import ./driver { Screen, down, end, escape, has_row, left, listed, right, up }

with Fs, Disk, FileInfo, FileControl = FakeDisk.new()

// Each swap's mold and tray.
fn Screen.swaps(self) -> Text {
  @state.desk.log.swaps.map(swapped => "{swapped.mold} after {swapped.after_tray}").join(", ")
}

// Whether the S mark is just above the cursor's arrow.
fn is_cursor_on_swap(text: Str) -> Bool {
  rows = text.lines().map(line => line.char_list())
  row = rows.find_where(cells => cells.has('↑')) else return false
  rows[row].find('↑') is some(column) and rows[row - 1][column] == 'S'
}

// At tray 400, mold 7 is chosen, and the cursor is on 300, the last of its three heavy samples.
fn pointing_at_tray_300() -> Screen {
  var screen = Screen.watching(steady(1, 27) + off_by(28, 30, [7], 1500) + steady(31, 40))
  _ = screen.press(down.repeat(7) + left.repeat(10))
  screen
}

test "a swap needs a mold, a sample and a yes" {
  var screen = Screen.of([])
  expect screen.press("s").contains("Choose the mold")
  expect screen.press(down + "sy").contains("There are no samples yet")
  _ = screen.receive(steady(1, 1))
  expect screen.press("s").contains("Has mold 1 been replaced?")
  expect not screen.press("n").contains("replaced") and screen.state.desk.log.swaps.is_empty()
}

test "a swap ends only that mold's signal, at its next good sample" {
  var screen = Screen.watching(steady(1, 22), period: 20)
  _ = screen.receive(heavy(23, 25, [3, 7]))
  expect screen.press("nsy").contains("Mold 3: swap recorded after tray 250.")
  text = screen.receive(steady(26, 26))
  expect has_row(text, ["Mold 3 only", "221–259"]) and has_row(text, ["Mold 7 only", "221 onward"])
  expect text.contains("═──!▒S─") and text.contains("limit ±1.05")
}

test "a late swap is marked at its tray and ends the signal, before and after a restart" {
  var screen = pointing_at_tray_300()
  expect has_row(screen.text(), ["Mold 7 only", "261 onward"])
  expect screen.press("s").contains("Was mold 7 replaced after tray 300?")
  expect screen.press("y").contains("Mold 7: swap recorded after tray 300.")
  _ = screen.press("r")

  if each(true, false) { screen = Screen.started() }
  text = screen.text()
  expect text.contains("Tray 300:") and is_cursor_on_swap(text)
  expect has_row(text, ["Mold 7 only", "✓261–319"])
  expect listed() == "7,261,319,280,weight over limit"
}

test "only y records a late swap, and new samples don't move its tray" {
  var screen = pointing_at_tray_300()
  expect screen.press(up + "s\r").contains("Was mold 6 replaced after tray 300?")
  expect not screen.press(each("n", escape)).contains("replaced") and screen.swaps() == ""

  _ = screen.press("s")
  expect screen.receive(steady(41, 41)).contains("Was mold 6 replaced after tray 300?")
  expect screen.press(left + down + "y").contains("Mold 6: swap recorded after tray 300.")
  expect screen.press(end + "s").contains("Has mold 6 been replaced?")
  _ = screen.press("y")
  expect screen.swaps() == "6 after 300, 6 after 410"
}

test "a late swap keeps the tray in its question, even if the file loses that sample" {
  var screen = pointing_at_tray_300()
  _ = screen.press("s")
  samples = each(steady(1, 29) + steady(31, 40), steady(1, 29), List<Sample>())
  write_samples(samples)
  expect screen.wait().contains("after tray 300?")
  _ = screen.press("y")
  expect Screen.started().swaps() == "7 after 300"
}

test "a late swap's sample needn't hold its mold" {
  var screen = Screen.watching(steady(1, 29)), samples = steady(30, 32)
  samples[0].tumblers.remove(6)
  _ = screen.receive(samples)
  text = screen.press(down.repeat(7) + left + left + "sy")
  expect text.contains("Tray 300: not measured") and is_cursor_on_swap(text)
}

test "a cursor that a correction leaves on the latest sample records a swap as of now" {
  var screen = pointing_at_tray_300()
  write_samples(steady(1, each(29, 30)))
  add_lines("310,1,300,80\n")
  _ = screen.wait()
  expect screen.press("s").contains("Has mold 7 been replaced?")
  expect screen.press("y").contains("swap recorded after tray 310.")
}

test "a late swap that's out of order is refused, saying why" {
  var screen = pointing_at_tray_300()
  _ = screen.press("sy")
  for key in [left, right] {
    text = screen.press(key + "s")
    expect text.contains("already has a swap after tray 300.") and not text.contains("replaced")
    _ = screen.press("y")
  }

  _ = screen.press("{left}{up}sy{right}{right}{down}sy")
  expect screen.swaps() == "7 after 300, 6 after 290, 7 after 310"
}

test "a late swap's question, notice and refusal fit, even if trays start with a date" {
  var samples = steady(1, 3)
  for edit taken in samples { taken.tray += 202701080000 }
  var screen = Screen.of(samples)
  expect screen.press(up + left + "s").contains("Was mold 12 replaced after tray 202701080020?")
  expect has_row(screen.press("y"), ["after tray 202701080020.", "End, then o."])
  expect screen.press("s").contains("already has a swap after tray 202701080020.")
}

test "a pattern after a late swap makes the same signal NEW again" {
  var screen = Screen.watching(steady(1, 27) + off_by(28, 34, [7], 1500))
  expect not screen.press("na").contains("NEW")
  expect screen.press(left.repeat(4) + "syr").contains(" 1 NEW")
  expect listed() == "7,261,onward,280,weight over limit"

  screen = Screen.started()
  expect screen.text().contains(" 1 NEW") and not screen.press("a").contains("NEW")
}

test "if a late swap cuts the selected signal's run, r still saves that signal" {
  var screen = Screen.watching(steady(1, 29))
  _ = screen.receive(off_by(30, 40, [7], 600))
  _ = screen.press("n" + left.repeat(9) + "syr")
  expect listed() == "7,281,onward,370,weight running high"
}

test "a signal stays, and ends at a good sample, if a late swap cuts the run that raised it" {
  var screen = Screen.watching(steady(1, 27))
  _ = screen.receive(off_by(28, 36, [7], 500) + steady(37, 40))
  (keys, status) = each(("n", "›NEW"), ("nr", "›NEW"), ("na", "›ended"))
  expect screen.press(keys + left.repeat(6) + "sy").contains("swap recorded after tray 340.")
  if each(true, false) { screen = Screen.started() }
  expect has_row(screen.press("\tr"), [status, "Mold 7 only", "261–379"])
  expect listed() == "7,261,379,350,weight running high"
}

test "a cut run that goes on makes its signal NEW again, and its saved range ends" {
  var screen = Screen.watching(steady(1, 27))
  _ = screen.receive(off_by(28, 45, [7], 500))
  expect not screen.press("nra").contains("NEW")
  expect screen.press(left.repeat(15) + "sy").contains(" 1 NEW")
  if each(true, false) { screen = Screen.started() }
  expect screen.receive(steady(46, 80)).contains("Signal 1 of 1")
  expect listed() == "7,261,459,350,weight running high"
}

test "a signal stays if a late swap cuts the climb that raised it" {
  var screen = Screen.watching(steady(1, 27)), samples = steady(28, 40)
  for at in 0..8 {
    for edit tumbler in samples[at].tumblers {
      tumbler.amounts.weight = 300_000 + 500 * tumbler.mold
    }

    samples[at].tumblers[6].amounts.weight += 100 * at - 400
  }

  expect has_row(screen.receive(samples), ["Mold 7 only", "weight climbing"])
  _ = screen.press("n" + left.repeat(9) + "syr")
  expect listed() == "7,261,359,350,weight climbing"
}
