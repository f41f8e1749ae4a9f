// These tests run the real main on a simulated machine.
import sim
import tasks
import extra/tui
import server/scenarios {
  HostProcess, becomes_true, read_file, run_command, start_command, write_file,
}
import ./sample { Sample }
import ./works { file_of, off_by, sample_with, steady }

const arguments = "gauge.csv records"

// The machine has a disk of its own, which `works.write_samples` can't reach.
fn put_on_machine(samples: [Sample]) { write_file("gauge.csv", file_of(samples)) }

fn on_machine(scene: fn()) {
  scenarios.run(main, autostart: false, () => {
    put_on_machine(steady(1, 20))
    scene()
  })
}

fn screen(process: HostProcess) -> Text {
  var pane = tui.Pane.new(80, 24, 0)
  _ = pane.push(process.terminal_output().bytes)
  pane.frame(0).text()
}

// Types the keys, and waits for the screen to show the text.
fn press(process: HostProcess, keys: Str, expected: Str) {
  process.type_text(keys)
  expect becomes_true(2s, () => screen(process).contains(expected))
}

fn started() -> HostProcess {
  process = start_command(arguments, has_terminal: true)
  press(process, "", "Mold 12")
  process
}

test "the screen follows the file, until q or Ctrl-C" with scenarios {
  (key, exit_code) = each(("q", 0), ("\x03", 130))
  on_machine(() => {
    process = started()
    put_on_machine(steady(1, 21))
    press(process, "", "tray 210")
    process.type_text(key)
    expect process.wait_for_exit(1s) == exit_code
  })
}

test "SIGTERM during a question keeps what was decided, and records no answer" with scenarios {
  on_machine(() => {
    before = with_new_signal()
    press(before, "nras", "Has mold 7 been replaced?")
    before.signal(:term)
    expect before.wait_for_exit(1s) == 128 + 15

    after = started()
    press(after, "\x1b[B".repeat(7), "✓261 onward")
    expect not screen(after).contains("NEW")
    saved = read_file("records/logbook.json") else panic("a baseline was approved")
    expect json.decode_saved<logbook.Logbook>(saved).swaps.is_empty()
  })
}

test "a second screen can't use the same records until the first has quit" with scenarios {
  on_machine(() => {
    first = started()
    second = run_command(arguments)
    expect second.exit_code == 1 and second.stderr.contains("another screen")

    first.type_text("q")
    expect first.wait_for_exit(1s) == 0
    _ = started()
  })
}

fn move_folder(from: Path, to: Path) {
  scenarios.main_host().edit_disk((edit disk) => with Fs, Disk, FileInfo, FileControl = edit disk {
    expect Fs.rename(:path(from), :path(to)) is :done
  })
}

const record_files = ["logbook.json", "recheck.csv"]

fn copy_records(from: Str, to: Str) {
  for name in record_files {
    write_file("{to}/{name}", read_file("{from}/{name}") else panic("it was saved"))
  }
}

// A screen at tray 400, where mold 7 was heavy at trays 280 to 300.
fn with_new_signal() -> HostProcess {
  put_on_machine(steady(1, 24))
  process = started()
  press(process, "b\r", "Baseline approved")
  put_on_machine(steady(1, 27) + off_by(28, 30, [7], 1500) + steady(31, 40))
  press(process, "", "1 NEW")
  process
}

test "a screen whose records folder was replaced is refused, and says why" with scenarios {
  on_machine(() => {
    first = with_new_signal()
    move_folder("records", "old")
    copy_records("old", "records")
    second = started()
    press(second, "nrsy", "swap recorded after tray 400")
    press(first, "na", "Not acknowledged: the records folder has been replaced")
    for process in [first, second] {
      process.type_text("q")
      expect process.wait_for_exit(1s) == 0
    }

    third = started()
    press(third, "", "✓261 onward")
    press(third, "\x1b[Ds", "already has a swap after tray 400.")
  })
}

table Decision | keys: Str {
  acknowledge  | "na"
  save         | "nr"
  swap         | "nsy"
  late_swap    | "n\x1b[Dsy"
  approve      | "b\r"
  approve_own  | "\x1b[Bo\r"
}

fn records_in(folder: Str) -> List<Text?> { record_files.map(name => read_file("{folder}/{name}")) }

fn decide_and_quit(process: HostProcess, decision: Decision) {
  process.type_text(decision.keys)
  _ = tasks.sleep(600ms)
  process.type_text("q")
  expect process.wait_for_exit(1s) == 0
}

// Makes the decision on another screen, in a copy of the records, and returns what that saved.
fn decide_in_a_copy(decision: Decision) -> List<Text?> {
  copy_records("records", "copy")
  second = start_command("gauge.csv copy", has_terminal: true)
  press(second, "", "Mold 12")
  decide_and_quit(second, decision)
  expect records_in("copy") != records_in("records")
  records_in("copy")
}

test "no decision writes over another screen's, even if just the files are restored"
    with scenarios {
  run_as_written()
  set_time_limit(120s)
  on_machine(() => {
    first = with_new_signal()
    saved = decide_in_a_copy(each(Decision.all))
    if each(true, false) { move_folder("records", "old") }
    copy_records("copy", "records")
    decide_and_quit(first, each(Decision.all))
    expect records_in("records") == saved
  })
}

test "nothing is written in a folder that's put in place at any step of a save" with scenarios {
  run_as_written()
  set_time_limit(120s)
  on_machine(() => {
    first = with_new_signal()
    saved = decide_in_a_copy(:swap)
    step = each(1..=120)
    (_, restore) = sim.pause_at_file_operation(
      step,
      1m,
      () => decide_and_quit(first, :save),
      _ => {
        move_folder("records", "old")
        move_folder("copy", "records")
      },
    )

    // The last step is past the end, so none is left out.
    expect step < 120 or restore is none
    expect restore is none or records_in("records") == saved
  })
}

test "it says why it can't start" with scenarios {
  on_machine(() => {
    expect run_command("gauge.csv").exit_code == 2
    expect run_command(arguments).stderr.contains("can't use the terminal")
    expect run_command("typo.csv records").stderr
      == "moldwatch: \"typo.csv\": no such file or folder\n"

    write_file("records/logbook.json", "shopping list")
    damaged = run_command(arguments)
    expect damaged.exit_code == 1 and damaged.stderr.contains("logbook.json is damaged")
    expect read_file("records/logbook.json") == "shopping list"
  })
}

test "it won't start if the recheck list would overwrite the measurements" with scenarios {
  name = each("records/recheck.csv", "./records/../records/recheck.csv")
  on_machine(() => {
    measured = file_of(steady(1, 2))
    write_file("records/recheck.csv", measured)
    refused = run_command("{name} records")
    expect read_file("records/recheck.csv") == measured
    expect refused.exit_code == 1 and refused.stderr.contains("would overwrite")
  })
}

test "it won't start without the logbook, if the recheck list has a range" with scenarios {
  on_machine(() => {
    put_on_machine(steady(1, 24))
    before = started()
    press(before, "b\r", "Baseline approved")
    put_on_machine(steady(1, 29) + [sample_with(30, _ => 400)] + steady(31, 38))
    press(before, "", "1 NEW")
    press(before, "r", "on the recheck list")
    before.type_text("q")
    expect before.wait_for_exit(1s) == 0

    saved = read_file("records/logbook.json") else panic("a baseline was approved")
    listed = read_file("records/recheck.csv")
    scenarios.remove_file("records/logbook.json")
    refused = run_command(arguments)
    expect read_file("records/recheck.csv") == listed and read_file("records/logbook.json") is none
    expect refused.exit_code == 1
    expect refused.stderr.contains("Put logbook.json back, or move recheck.csv away")

    write_file("records/logbook.json", saved)
    press(started(), "l", "all  291–309")
    expect read_file("records/recheck.csv") == listed
  })
}

test "every kind of decision survives a power cut" with scenarios {
  on_machine(() => {
    worn = steady(1, 20) + [sample_with(21, mold => if mold == 7 { 5000 } else { 0 })]
    before = started()
    press(before, "b\r", "Baseline approved")
    put_on_machine(worn)
    press(before, "", "1 NEW")
    press(before, "na", "is acknowledged")
    press(before, "r", "on the recheck list")
    press(before, "sy", "swap recorded")
    press(before, "\x1b[Ao\r", "Mold 6: its own baseline is approved")
    press(before, "\x1b[A\x1b[Dsy", "Mold 5: swap recorded after tray 200.")
    scenarios.power_loss()

    put_on_machine(worn + steady(22, 22))
    after = started()
    press(after, "", "ended Mold 7 only        ✓201–219")
    press(after, "\x1b[B".repeat(6), "baseline 10–210")
    press(after, "\x1b[A\x1b[Hs", "already has a swap after tray 200.")
    expect read_file("records/recheck.csv")
      == "mold,first_tray,last_tray,signal_tray,reason\n7,201,219,210,weight over limit\n"
  })
}
