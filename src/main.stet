// moldwatch MEASUREMENTS RECORDS
//
// Shows live control charts for a dozen glass molds and their furnace.
import cli
import io
import json
import screen_io { ScreenIo }
import terminal
import extra/term_ui as ui
import ./app { App }
import ./logbook
import ./records { ListWithoutLogbook, Records }
import ./station { ListIsInput, Station }
import ./view

// A baseline, whole or own, is only ever approved by the inspector's pressing Enter.
claim never uses logbook.Logbook.approve except [App.approve_baseline]
claim never uses logbook.Logbook.approve_own except [App.approve_baseline]

claim before App.approve_baseline(_) {
  last ui.is_pressed(key: pressed) returned true and pressed is :enter
}

// A saved range is only ever taken off the list by the inspector's answering y.
claim never uses logbook.Logbook.remove_recheck except [App.remove_recheck]

claim before App.remove_recheck(_, _) {
  last ui.is_pressed(key: pressed) returned true and pressed is :char('y')
}

// Files are only written through the folder that this screen has locked.
claim never uses files except [files.read, Records.open, Records.lock, Records.write]

// Charts the tumblers from twelve molds, and tells a worn mold from a change in the furnace.
data Options {
  measurements: cli.File,  // the CSV file that the gauge adds to
  records: cli.File,       // a folder for the inspectors' records, which is made if it's missing
}

Options is cli.Cli { measurements as "MEASUREMENTS", records as "RECORDS" }

// How long the program has to finish after a signal such as SIGTERM.
const time_to_stop = 5s

type Failure { message: LogLine }

// Two screens on one folder would overwrite each other's decisions.
fn lock_records(path: Path) -> (Records, io.Lock) {
  {
    folder = Records.open(path)
    lock = folder.lock()
    (folder, lock)
  } catch e {
    if e.reason is :busy {
      fail Failure { message: "another screen is using those records" }
    }

    fail Failure { message: "can't use the records folder: {e}" }
  }
}

// The state is too large to copy for each key, and a panic loses nothing, since each decision is
// saved as it's made.
fn run_on_screen(edit state: App) -> ui.Ending {
  (ending, received) = terminal.full_screen(time_to_stop, screen => with ScreenIo = screen.io() {
    options = ui.Options { uses_mouse: false, uses_alt: false }
    ui.run_without_undo(options, (edit provider) => with ui.View = edit provider {
      view.show(edit state)
    })
  }) catch e {
    fail Failure { message: "can't use the terminal: {e}" }
  }

  // If a signal stopped the program, it exits by that signal once main has returned.
  if received is some(signal) { Signals.exit_with_signal(signal) }
  ending
}

fn run(options: Options) -> ui.Ending {
  (folder, _lock) = lock_records(options.records.path())
  desk = Station.open(options.measurements.path(), folder) catch e {
    match e {
      io.Error(reason) => fail Failure { message: "{reason}" }
      json.Error(reason) => fail Failure { message: "logbook.json is damaged: {reason}" }
      ListIsInput(_) => fail Failure { message: "recheck.csv would overwrite the measurements" }
      ListWithoutLogbook(_) => fail Failure {
        message: "the recheck list has no logbook. Put logbook.json back, or move recheck.csv away",
      }
    }
  }

  var state = App.new(desk)
  run_on_screen(edit state)
}

fn main() -> u8 {
  options = cli.read<Options>("moldwatch") catch e { return cli.report(e) }
  ending = run(options) catch failure { return io.report(1, "moldwatch: {failure.message}") }
  match ending {
    :quit => 0
    :interrupted => 130  // as a shell reports Ctrl-C
  }
}
