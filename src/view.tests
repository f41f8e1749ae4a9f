// These tests press keys and read the screen, with no terminal.
import io
import system { FakeDisk }
import ./records { Records }
import ./screen/driver {
  Screen, delete, down, end, escape, has_row, home, left, listed, page_up, right, up,
}
import ./station { Station }
import ./works { add_lines, all_molds, heavy, lines_of, off_by, steady, write_samples }

with Fs, Disk, FileInfo, FileControl = FakeDisk.new()

test "the heading follows the gauge" {
  var screen = Screen.of([])
  expect screen.text().contains("no samples yet")
  expect screen.receive(steady(1, 2)).contains("tray 20")
  add_lines("30,1,300,80\n")
  expect screen.wait().contains("tray 20 · next 1/12")
}

test "Up and Down go round the furnace and the molds" {
  var screen = Screen.of([])
  expect screen.press(down).contains("›Mold 1 ")
  expect screen.press(up + up).contains("›Mold 12")
}

test "skipped lines and a missing file are shown until they're put right" {
  var screen = Screen.of(steady(1, 1))
  add_lines("20,13,300,80\n20,1,heavy,80\n")
  expect screen.wait().contains("2 skipped (press e). Line 15: the weight")
  expect screen.press("e").contains("Line 14: the mold isn't a number from 1 to 12")
  expect not screen.press(escape).contains("Line 14")

  io.remove("gauge.csv")
  expect screen.wait().contains("Not following the gauge")
  write_samples([])
  expect not screen.wait().contains("Not following") and not screen.text().contains("skipped")
}

test "the chart shows the chosen mold and measure" {
  var screen = Screen.of(steady(1, 20))
  expect screen.text().contains("Tray 200: 303.25 g")
  expect screen.press(down).contains("Tray 200: 300.40 g")
  expect screen.press("m").contains("Mold 1: diameter in mm")
  expect screen.text().contains("Tray 200: 79.99 mm")
}

test "the cursor stays where it was put, and follows the gauge from the end" {
  var screen = Screen.of(steady(1, 100))
  expect screen.press(left + left).contains("Tray 980:")
  expect screen.receive(steady(101, 101)).contains("Tray 980:")
  expect screen.press(home + left + right).contains("↑ 20 ")
  expect screen.press(end + left + right).contains("1010 ↑")
  expect screen.receive(steady(102, 102)).contains("Tray 1020:")
}

test "a mistyped tray in another mold's line neither hides a worn mold nor blames a sound one" {
  (worn, trays) = each((7, "221 onward"), (2, "211 onward"))
  var screen = Screen.watching(steady(1, 22), period: 20)
  lines = lines_of(heavy(23, 23, [worn]) + steady(24, 24))
  add_lines(lines.replace("230,4,", "2300,4,"))
  text = screen.wait()
  expect text.contains(" 1 NEW") and has_row(text, ["Mold {worn} only", trays])
  expect text.contains("1 skipped")
}

test "a saved range is listed, and can be taken off once its signal has ended" {
  var screen = Screen.watching(steady(1, 22), period: 20)
  expect screen.press("r").contains("No signal is selected")
  _ = screen.receive(heavy(23, 23, all_molds))
  expect screen.press("r").contains("✓221 onward")
  expect has_row(screen.press("l" + delete), ["all  221 onward", "weight over limit"])
  expect screen.text().contains("has to stay")

  expect screen.receive(steady(24, 31)).contains("all  221–239")
  expect not screen.press(delete + "y").contains("all  221")
  expect not screen.press(escape).contains("✓")
}

// The recheck list is open, and has the furnace's trays 291–309.
fn listing_a_range() -> Screen {
  var screen = Screen.watching(steady(1, 29))
  _ = screen.receive(off_by(30, 30, all_molds, 400) + steady(31, 38))
  _ = screen.press("rl")
  screen
}

test "Delete asks first, and only y takes the range off" {
  var screen = listing_a_range()
  text = screen.press(delete + delete + "\r ")
  expect listed() == "all,291,309,300,weight over limit"
  expect text.contains("For all molds, take trays 291–309 off the list?")
  expect screen.press(each(escape, "n")).contains("all  291–309")
  expect screen.press("y").contains("all  291–309")

  expect screen.press(delete + "y").contains("Trays to recheck") and listed() == ""
  screen = Screen.started()
  expect not screen.press("l").contains("all  291") and listed() == ""
}

test "the question is about the selected range, and goes back to it" {
  var screen = listing_a_range()
  _ = screen.press(escape + "a")
  _ = screen.receive(heavy(39, 39, [7]) + steady(40, 47))
  question = "For mold 7, take trays 381–399 off the list?"
  expect screen.press("nrl" + down + delete).contains(question)
  expect screen.press("n" + delete).contains(question)
  _ = screen.press("y")
  expect listed() == "all,291,309,300,weight over limit"
}

test "a range stays if its signal opens again before the answer" {
  var screen = listing_a_range()
  _ = screen.press(delete)
  write_samples(steady(1, 29) + off_by(30, 38, all_molds, 400))
  expect screen.wait().contains("take trays 291 onward off")
  expect screen.press("y").contains("has to stay") and listed().starts_with("all,291,onward,")
}

// The open recheck list, which has the trays from `start` + 201 to `start` + 219.
fn list_numbered_from(start: Int) -> Text {
  var samples = steady(1, 20) + heavy(21, 21, [7]) + steady(22, 29)
  for edit taken in samples { taken.tray += start }
  var screen = Screen.watching(samples, period: 20)
  screen.press("nrl")
}

test "the recheck list shows both ends of a range whose trays start with a date" {
  expect list_numbered_from(202701080000).contains(" 7    202701080201–202701080219 weight")
}

test "the recheck list shows both ends of a range, however long its trays' numbers are" {
  start = Int(10).pow(each(3..18))
  expect list_numbered_from(start).contains(" 7    {start + 201}–{start + 219} ")
}

test "a stray line for a mold that's already measured doesn't hide a heavy tumbler" {
  stray = each("2800,5,302.4,79.99", "290,1,300.7,80.02")
  lines = lines_of(off_by(28, 28, [7], 9000) + steady(29, 30)).replace("280,6,", "{stray}\n280,6,")
  var screen = Screen.watching(steady(1, 27))
  is_live = each(true, false)
  for line in lines.lines() {
    add_lines("{line}\n")
    if is_live { _ = screen.wait() }
  }

  if not is_live { screen = Screen.started() }
  expect screen.press("nr").contains("1 skipped (press e). Line 331:")
  expect listed() == "7,261,onward,280,weight over limit"
}

test "on a full disk, no decision is shown as made" {
  (keys, notice) = each(
    ("a", "Not acknowledged"),
    ("r", "Not saved"),
    ("sy", "Not recorded"),
    ("{left}sy", "Not recorded"),
    ("b\r", "Not approved"),
    ("{up}o\r", "Not approved"),
  )
  var screen = Screen.watching(steady(1, 22), period: 20)
  _ = screen.receive(heavy(23, 23, [7]))
  before = screen.state.desk.log
  Fs.free_bytes = 0
  expect screen.press("n" + keys).contains(notice) and screen.state.desk.log == before
}

test "the keys fit on one line, and ? explains the rest" {
  var screen = Screen.watching(steady(1, 22), period: 20)
  expect has_row(screen.text(), ["n next", "? help", "q quit"])
  expect screen.press("?").contains("the last sample before a swap")
  expect not screen.press("q").contains("Keys and symbols") and not screen.session.has_quit()
}

test "the help and the notice after a swap tell of o, and fit the screen" {
  var screen = Screen.watching(steady(1, 22), period: 20)
  expect screen.press(up + "sy").contains("after tray 220. Press o for its own baseline.")
  text = screen.press("?")
  expect has_row(text, ["o  ", "own baseline, once it has 10 tumblers"])
  expect text.contains("Keys and symbols") and text.contains("close") and not text.contains("…")
}

test "the help tells of a late swap" {
  var screen = Screen.watching(steady(1, 22), period: 20)
  text = screen.press("?")
  expect has_row(text, ["← s ", "record a swap late, after the tray that the cursor is on"])
  expect text.contains("back to normal.") and text.contains("close")
}

test "a screen of any size can be drawn" {
  var screen = Screen.watching(steady(1, 22), period: 20)
  _ = screen.receive(heavy(23, 30, [7]))
  _ = screen.press("nr" + each("", "b", "o", "s", "{left}s", "l", "e", "?"))
  for columns in [0, 1, 29, 37, 38, 80, 109, 250] {
    for rows in [0, 1, 10, 13, 14, 24, 70] {
      screen.session.resize((columns, rows))
      expect screen.text().contains("Control Charts") or columns < 80 or rows < 24
    }
  }
}

type Happening = key(u8) | steady_sample | worn_sample | shifted_sample | file_cut(u8)

test "whatever happens, only Enter moves the limits, and the records match the screen" (
  happenings: [Happening; 30],
) {
  set_time_limit(120s)
  var screen = Screen.watching(steady(1, 22), period: 20)
  for index, happening in happenings {
    number = 23 + index
    approved = screen.state.desk.log.approvals
    own = screen.state.desk.log.own_approvals
    var is_approval = false, is_own_approval = false
    match happening {
      :key(choice) => {
        events = screen.session.active_events()
        event = events[choice % events.size]
        is_approval = screen.state.mode is :choosing_baseline(_) and event is :key(:enter, _)
        is_own_approval = screen.state.mode is :choosing_own(_) and event is :key(:enter, _)
        screen.session.send_event(event)
        _ = screen.text()
      }
      :steady_sample => _ = screen.receive(steady(number, number))
      :worn_sample => _ = screen.receive(heavy(number, number, [1]))
      :shifted_sample => _ = screen.receive(heavy(number, number, all_molds))
      :file_cut(kept) => {
        contents = io.read("gauge.csv")
        io.save("gauge.csv", contents[..contents.size * kept / 255])
        _ = screen.wait()
      }
    }

    expect is_approval or screen.state.desk.log.approvals == approved
    expect is_own_approval or screen.state.desk.log.own_approvals == own
  }

  desk = screen.state.desk
  restarted = Station.open("gauge.csv", Records.open("records"))
  expect restarted.log == desk.log and restarted.charts.signals() == desk.charts.signals()
}

const example: [u8] = embed "../example/shift.csv"

test "the example goes as README.md says" {
  var screen = Screen.of([])
  io.save("gauge.csv", example)
  _ = screen.wait()
  text = screen.press("{page_up}b\r")
  expect text.contains(" 2 NEW") and has_row(text, ["Furnace, all molds", "1133 onward"])
  expect has_row(screen.press("narsy"), ["›open", "Mold 7 only", "✓1205 onward"])
  expect io.read_text("records/recheck.csv")
    .ends_with("\n7,1205,onward,1224,\"diameter over limit, running high\"\n")
}
