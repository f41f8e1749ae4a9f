// Presses keys and reads the screen, with no terminal. A test that uses it provides a FakeDisk.
import csv
import io
import extra/term_ui as ui
import ../app { App }
import ../records { Records }
import ../sample { Sample }
import ../station { Station }
import ../view
import ../works { add_samples, write_samples }

pub const up = "\x1b[A"
pub const down = "\x1b[B"
pub const right = "\x1b[C"
pub const left = "\x1b[D"
pub const home = "\x1b[H"
pub const end = "\x1b[F"
pub const delete = "\x1b[3~"
pub const page_up = "\x1b[5~"
pub const page_down = "\x1b[6~"
pub const escape = "\x1b"

pub data Screen { state: App, session: ui.Session }

// Starts on the files as they are, as a restart does.
pub fn Screen.started() -> Screen {
  Screen {
    state: App.new(Station.open("gauge.csv", Records.open("records"))),
    session: ui.Session.new((80, 24)),
  }
}

pub fn Screen.of(samples: [Sample]) -> Screen {
  io.make_folders("records")
  write_samples(samples)
  Screen.started()
}

// The first `period` of these samples are approved as the baseline, and then the rest arrive. With
// 24 steady ones, the weight's limits are 0.261 g for the furnace and 1.040 g for a mold.
pub fn Screen.watching(samples: [Sample], period: Size = 24) -> Screen {
  var screen = Screen.of(samples[..period])
  _ = screen.press("b\r")
  _ = screen.receive(samples[period..])
  screen
}

pub fn Screen.text(edit self) -> Text {
  @session.render((edit provider) => with ui.View = edit provider { view.show(edit @state) }).text()
}

pub fn Screen.press(edit self, keys: Str) -> Text {
  _ = @text()
  @session.send_keys(keys, uses_alt: false)
  @text()
}

// Waits for the gauge's file to be checked, which is twice a second.
pub fn Screen.wait(edit self) -> Text {
  _ = @text()
  @session.advance(500ms)
  @text()
}

pub fn Screen.receive(edit self, samples: [Sample]) -> Text {
  add_samples(samples)
  @wait()
}

// Receives the samples, and saves the range of every signal.
pub fn Screen.save_all_after(edit self, samples: [Sample]) {
  _ = @receive(samples)
  _ = @press("\tr".repeat(@state.desk.charts.signals().size))
}

// Whether one line has all of these words.
pub fn has_row(text: Str, words: [Str]) -> Bool {
  text.lines().any(line => words.all(word => line.contains(word)))
}

// The rows of recheck.csv below its header, without any quotes around their cells.
pub fn listed() -> Text {
  csv.rows(io.read_text("records/recheck.csv"), ',')[1..].map(row => row.join(",")).join("|")
}
