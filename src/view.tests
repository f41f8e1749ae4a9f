// Moving around the screen, and what holds of it as a whole. The other subjects are in screen/.
import io
import system { FakeDisk }
import ./records { Records }
import ./screen/driver {
  Screen, down, end, has_row, home, left, listed, page_down, page_up, right, up,
}
import ./station { Station }
import ./works { all_molds, heavy, off_by, steady }

with Fs, Disk, FileInfo, FileControl = FakeDisk.new()

test "Up and Down go round the furnace and the molds" {
  var screen = Screen.of([])
  expect screen.press(down).contains("›Mold 1 ")
  expect screen.press(up + up).contains("›Mold 12")
}

test "the chart shows the chosen mold and measure" {
  var screen = Screen.of(steady(1, 20))
  expect screen.text().contains("Tray 200: 303.25 g")
  expect screen.press(down).contains("Tray 200: 300.40 g")
  expect screen.press("m").contains("Mold 1: diameter in mm")
  expect screen.text().contains("Tray 200: 79.99 mm")
}

test "the cursor stays where it was put, and follows the gauge from the end" {
  var screen = Screen.of(steady(1, 100))
  expect screen.press(left + left).contains("Tray 980:")
  expect screen.receive(steady(101, 101)).contains("Tray 980:")
  expect screen.press(home + left + right).contains("↑ 20 ")
  expect screen.press(end + left + right).contains("1010 ↑")
  expect screen.receive(steady(102, 102)).contains("Tray 1020:")
}

test "Page Up and Page Down move 40 samples, and the last page follows the gauge again" {
  var screen = Screen.watching(steady(1, 100))
  expect screen.press(page_up + page_up).contains("Tray 200:")
  expect screen.press(page_down).contains("Tray 600:")
  expect screen.receive(steady(101, 101)).contains("Tray 600:")
  expect screen.press(page_down + page_down).contains("Tray 1010:")
  expect screen.receive(steady(102, 102)).contains("Tray 1020:")
}

test "on a full disk, no decision is shown as made" {
  (keys, notice) = each(
    ("a", "Not acknowledged"),
    ("r", "Not saved"),
    ("sy", "Not recorded"),
    ("{left}sy", "Not recorded"),
    ("b\r", "Not approved"),
    ("{up}o\r", "Not approved"),
  )
  var screen = Screen.watching(steady(1, 22), period: 20)
  _ = screen.receive(heavy(23, 23, [7]))
  before = screen.state.desk.log
  Fs.free_bytes = 0
  expect screen.press("n" + keys).contains(notice) and screen.state.desk.log == before
}

test "while the records folder is moved away, the screen says so and saves nothing" {
  var screen = Screen.watching(steady(1, 27) + off_by(28, 30, [7], 1500) + steady(31, 40))
  io.rename("records", "away")
  expect screen.wait()
    .contains("Quit and start again: the records folder has been replaced or moved.")
  expect screen.press("nr").contains("Not saved: the records folder has been replaced or moved")
  expect not io.exists("records")

  io.rename("away", "records")
  expect not screen.wait().contains("Quit and start again")
  _ = screen.press("r")
  expect listed() == "7,261,onward,280,weight over limit"
}

test "the keys fit on one line, and ? explains the rest" {
  var screen = Screen.watching(steady(1, 22), period: 20)
  expect has_row(screen.text(), ["n next", "? help", "q quit"])
  expect screen.press("?").contains("the last sample before a swap")
  expect not screen.press("q").contains("Keys and symbols") and not screen.session.has_quit()
}

test "the help and the notice after a swap tell of o, and fit the screen" {
  var screen = Screen.watching(steady(1, 22), period: 20)
  expect screen.press(up + "sy").contains("after tray 220. Press o for its own baseline.")
  text = screen.press("?")
  expect has_row(text, ["o  ", "own baseline, once it has 10 tumblers"])
  expect text.contains("Keys and symbols") and text.contains("close") and not text.contains("…")
}

test "the help tells of a late swap" {
  var screen = Screen.watching(steady(1, 22), period: 20)
  text = screen.press("?")
  expect has_row(text, ["← s ", "record a swap late, after the tray that the cursor is on"])
  expect text.contains("back to normal.") and text.contains("close")
}

test "a screen of any size can be drawn" {
  var screen = Screen.watching(steady(1, 22), period: 20)
  _ = screen.receive(heavy(23, 30, [7]))
  _ = screen.press("nr" + each("", "b", "o", "s", "{left}s", "l", "e", "?"))
  for columns in [0, 1, 29, 37, 38, 80, 109, 250] {
    for rows in [0, 1, 10, 13, 14, 24, 70] {
      screen.session.resize((columns, rows))
      expect screen.text().contains("Control Charts") or columns < 80 or rows < 24
    }
  }
}

type Happening = key(u8) | steady_sample | worn_sample | shifted_sample | file_cut(u8)

test "whatever happens, only Enter moves the limits, and the records match the screen" (
  happenings: [Happening; 30],
) {
  set_time_limit(120s)
  var screen = Screen.watching(steady(1, 22), period: 20)
  for index, happening in happenings {
    number = 23 + index
    approved = screen.state.desk.log.approvals
    own = screen.state.desk.log.own_approvals
    var is_approval = false, is_own_approval = false
    match happening {
      :key(choice) => {
        events = screen.session.active_events()
        event = events[choice % events.size]
        if screen.state.mode is :choosing_baseline(shown) and event is :key(:enter, _) {
          is_approval = shown.kind is :whole
          is_own_approval = shown.kind is :own(_)
        }

        screen.session.send_event(event)
        _ = screen.text()
      }
      :steady_sample => _ = screen.receive(steady(number, number))
      :worn_sample => _ = screen.receive(heavy(number, number, [1]))
      :shifted_sample => _ = screen.receive(heavy(number, number, all_molds))
      :file_cut(kept) => {
        contents = io.read("gauge.csv")
        io.save("gauge.csv", contents[..contents.size * kept / 255])
        _ = screen.wait()
      }
    }

    expect is_approval or screen.state.desk.log.approvals == approved
    expect is_own_approval or screen.state.desk.log.own_approvals == own
  }

  desk = screen.state.desk
  restarted = Station.open("gauge.csv", Records.open("records"))
  expect restarted.log == desk.log and restarted.charts.signals() == desk.charts.signals()
}

const example: [u8] = embed "../example/shift.csv"
const readme: [u8] = embed "../README.md"

test "the example goes as README.md says" {
  var screen = Screen.of([])
  io.save("gauge.csv", example)
  _ = screen.wait()
  text = screen.press("{page_up}b\r")
  expect text.contains(" 2 NEW") and has_row(text, ["Furnace, all molds", "1133 onward"])
  for line in screen.press("na").lines()[..10] { expect readme.contains(line) }
  expect has_row(screen.press("rsy"), ["›open", "Mold 7 only", "✓1205 onward"])
  expect io.read_text("records/recheck.csv")
    .ends_with("\n7,1205,onward,1224,\"diameter over limit, running high\"\n")
}
