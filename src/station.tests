import csv
import file_details
import json
import system { FakeDisk }
import tasks
import ./sample { Measure, Sample }
import ./works {
  add_lines, add_samples, file_of, lines_of, off_by, sample_with, steady, write_samples,
}

with Fs, Disk, FileInfo, FileControl = FakeDisk.new()

fn reopened() -> Station { Station.open("gauge.csv", Records.open("records")) }

// Twenty steady samples, approved as the baseline.
fn with_baseline() -> Station {
  io.make_folders("records")
  write_samples(steady(1, 20))
  var desk = reopened()
  desk.approve(Baseline.of(desk.gauge.samples))
  desk
}

fn heavy_seven(number: Int) -> Sample {
  sample_with(number, mold => if mold == 7 { 5000 } else { 0 })
}

test "new lines are judged as they arrive, and the same after a restart" {
  var desk = with_baseline()
  for taken in steady(21, 22) + [heavy_seven(23)] {
    add_samples([taken])
    desk.refresh()
    desk.refresh()
  }

  expect desk.gauge.samples.size == 23 and desk.gauge.skipped.is_empty()
  expect desk.charts.signals().size == 1 and reopened().charts.signals() == desk.charts.signals()
}

test "a corrected file is judged again, against the same limits" {
  var desk = with_baseline()
  approved = desk.log
  add_samples([heavy_seven(21)])
  desk.refresh()

  var corrected = steady(1, 22)
  corrected[4] = heavy_seven(5)
  write_samples(corrected)
  desk.refresh()
  expect desk.gauge.samples == corrected and desk.charts.signals().is_empty()
  expect desk.log == approved and reopened().log == approved
}

// As when a file is written twice in one tick of the disk's clock, which is 2 s on FAT.
fn rewrite_with_same_stat(contents: [u8]) {
  stat = io.stat("gauge.csv")
  Fs.files["gauge.csv"] = contents
  expect io.stat("gauge.csv") == stat
}

test "a correction that keeps the file's size and time is judged within 5 seconds" {
  var desk = with_baseline()
  add_samples(steady(21, 21))
  desk.refresh()

  rewrite_with_same_stat(file_of(steady(1, 20) + [heavy_seven(21)]))
  _ = tasks.sleep(5s)
  desk.refresh()
  expect desk.charts.signals().size == 1
}

test "5 seconds after any edits in place, the samples are those that a restart would read" (
  edits: [(u16, u8); 2],
) {
  var desk = with_baseline(), contents = io.read("gauge.csv")
  for (position, byte) in edits {
    contents[position % contents.size] = byte
    rewrite_with_same_stat(contents)
    for _ in 0..10 {
      _ = tasks.sleep(500ms)
      desk.refresh()
    }

    expect desk.gauge == reopened().gauge
  }
}

test "the charts stay while the file is missing" {
  var desk = with_baseline()
  io.remove("gauge.csv")
  desk.refresh()
  expect desk.read_error is not none and desk.gauge.samples.size == 20

  write_samples(steady(1, 21))
  desk.refresh()
  expect desk.read_error is none and desk.gauge.samples.size == 21
}

test "a baseline that can't be saved doesn't take effect" {
  var desk = with_baseline()
  Fs.free_bytes = 0
  expect desk.approve(Baseline.of(steady(1, 12))) fails SaveError.disk(io.Error {
    reason: :full,
    ..,
  })

  expect desk.log.approvals.size == 1 and reopened().log == desk.log
}

test "a damaged logbook is refused" {
  _ = with_baseline()
  saved = io.read_text("records/logbook.json")
  io.save("records/logbook.json", saved.replace(`"sigma": 88`, each(`"sigma": 0`, `"sgima": 88`)))
  expect reopened() fails json.Error { .. }
}

table Line | text: Str                            | is_data: Bool {
  header   | "mold,first_tray,last_tray,signal_tray,reason" | false
  empty    | ""                                   | false
  spaces   | " \t"                                | false
  range    | "7,201,onward,210,weight over limit" | true
  note     | "mold,first_tray,last_tray,signal_tray,reason,see tray 7" | true
}

type Lines = List<Line> where it.size <= 4

test "without a logbook, it starts just if the recheck list has nothing to lose" (
  lines: Lines,
  is_from_spreadsheet: Bool,
) {
  (mark, ending) = if is_from_spreadsheet { ("\u{feff}", "\r\n") } else { ("", "\n") }
  contents = mark + lines.map(line => line.text).join(ending)
  io.make_folders("records")
  io.save("records/recheck.csv", contents)
  write_samples([])

  var has_started = true
  _ = reopened() catch _ { has_started = false }
  expect has_started != lines.any(line => line.is_data)
  expect has_started or io.read_text("records/recheck.csv") == contents
  expect not io.exists("records/logbook.json")
}

test "without a logbook, a recheck list that can't be read is left alone" {
  io.make_folders("records")
  write_samples([])
  io.save("records/recheck.csv", [0xff, 0xfe, '7', 0])
  expect reopened() fails records.ListWithoutLogbook {}

  Fs.denied = ["records/recheck.csv"]
  expect reopened() fails io.Error { reason: :denied, .. }
  expect Fs.files.get("records/recheck.csv") == [0xff, 0xfe, '7', 0]
}

test "a sample that was begun before a swap is from the old mold" {
  var desk = with_baseline()
  (first_line, some(rest)) = lines_of(steady(22, 22)).cut('\n') else panic("there are 12 lines")
  add_lines("{lines_of([heavy_seven(21)])}{first_line}\n")
  desk.refresh()
  expect desk.record_swap(7) == 220

  add_lines(rest)
  desk.refresh()
  expect desk.charts.signals()[0].trays.text() == "201 onward"

  add_samples(steady(24, 24))
  desk.refresh()
  expect desk.charts.signals()[0].trays.text() == "201–239"
  expect reopened().charts.signals() == desk.charts.signals()
}

// Mold 7's own baseline, from these steady samples.
fn steady_own(first: Int, last: Int) -> OwnBaseline {
  Baseline.of(steady(1, 20)).own_from(steady(first, last), 7, [])
}

test "a mold with an open signal gets its own baseline only after a swap, and from after it" {
  var desk = with_baseline()
  add_samples(off_by(21, 30, [7], 5000))
  desk.refresh()
  expect desk.approve_own(steady_own(each(1, 21), 30)) fails :open_signal

  _ = desk.record_swap(7)
  add_samples(off_by(31, 40, [7], 5000))
  desk.refresh()
  expect desk.approve_own(steady_own(30, 40)) fails :before_swap(300)
  desk.approve_own(steady_own(31, 40))
  expect desk.approve_own(steady_own(31, 40)) fails :open_signal
  expect desk.log.own_approvals.size == 1 and reopened().log == desk.log
}

test "a swap straight after a period's first tray counts as one since that period began" {
  (first, refusal) = each((20, none), (21, some(Refusal.open_signal)))
  var desk = with_baseline()
  _ = desk.record_swap(7)
  add_samples(steady(21, 32) + [heavy_seven(33)])
  desk.refresh()
  desk.approve(Baseline.of(steady(first, 32)))
  expect desk.own_refusal(7, 210) == refusal
}

// The lines of recheck.csv below its header, just as they're written.
fn list_lines() -> Text { io.read_text("records/recheck.csv").lines()[1..].join("|") }

fn with_saved_range() -> Station {
  var desk = with_baseline()
  add_samples([heavy_seven(21)])
  desk.refresh()
  desk.save_recheck(desk.charts.signals()[0])
  desk
}

test "a saved range takes in the trays that are made after it was saved" {
  var desk = with_saved_range()
  desk.save_recheck(desk.charts.signals()[0])
  expect list_lines() == "7,201,onward,210,weight over limit"

  add_samples([heavy_seven(22), heavy_seven(23)] + steady(24, 47))
  if each(true, false) { desk.refresh() } else { _ = reopened() }
  expect list_lines() == "7,201,239,210,weight over limit"
}

test "a saved range outlives its measurements" {
  _ = with_saved_range()
  write_samples(steady(30, 50))
  expect reopened().charts.signals().is_empty()
  expect list_lines() == "7,201,onward,210,weight over limit"
}

test "a saved range keeps its trays and its reason when older lines are archived" {
  var samples = steady(21, 27) + [heavy_seven(28)] + steady(29, 55)
  for edit taken in samples[..11] { taken.tumblers[6].amounts.diameter += 60 }
  var desk = with_baseline()
  add_samples(samples)
  desk.refresh()
  desk.save_recheck(desk.charts.signals()[0])
  saved = list_lines()
  expect saved == `"7","201","319","280","weight over limit; diameter running high"`

  // What's left is too short to show the run.
  write_samples(samples[4..])
  if each(true, false) { desk.refresh() } else { _ = reopened() }
  expect list_lines() == saved
}

test "a saved range keeps a spoiled tray whose lines were lost from the file's end" {
  var desk = with_saved_range()
  add_samples(steady(22, 26) + [heavy_seven(27)])
  desk.refresh()

  write_samples(steady(1, 20) + [heavy_seven(21)] + steady(22, 23))
  desk.refresh()
  add_samples(steady(28, 40))
  desk.refresh()
  expect list_lines() == "7,201,270,210,weight over limit"
}

test "recheck.csv is put back if it's removed, or an older copy is saved over it" {
  var desk = with_saved_range()
  if each(true, false) {
    io.remove("records/recheck.csv")
  } else {
    io.save("records/recheck.csv", recheck_csv.text_of(Logbook.new()))
  }

  if each(true, false) { desk.refresh() } else { desk.save_recheck(desk.charts.signals()[0]) }
  expect list_lines() == "7,201,onward,210,weight over limit"
}

test "the recheck list catches up when the disk has room again" {
  var desk = with_saved_range()
  add_samples(steady(22, 29))
  Fs.free_bytes = 0
  desk.refresh()
  expect desk.recheck_error is not none and list_lines().contains("onward")

  Fs.free_bytes = 1 << 20
  desk.refresh()
  expect desk.recheck_error is none and list_lines() == "7,201,219,210,weight over limit"
}

test "a power cut during a save loses nothing that was confirmed" {
  var desk = with_baseline()
  add_samples([heavy_seven(21)])
  desk.refresh()

  Disk.power_loss_after = each(0..14)
  var is_confirmed = true
  desk.save_recheck(desk.charts.signals()[0]) catch _ { is_confirmed = false }
  Disk.restart(each(0..10))

  expect reopened().log.approvals == desk.log.approvals
  expect not is_confirmed or list_lines() == "7,201,onward,210,weight over limit"
}

test "a screen saves again once its own folder is put back" {
  var desk = with_saved_range()
  io.rename("records", "away")
  desk.refresh()
  expect desk.recheck_error is some(:replaced) and not io.exists("records")
  expect desk.record_swap(7) fails :replaced

  io.rename("away", "records")
  desk.refresh()
  _ = desk.record_swap(7)
  expect desk.recheck_error is none and reopened().log.swaps.size == 1
}

test "a logbook that's older, damaged or missing is written again at the next decision" {
  var desk = with_baseline()
  older = io.read_text("records/logbook.json")
  _ = desk.record_swap(6)
  match each(some(older), some("shopping list"), none) {
    some(text) => io.save("records/logbook.json", text)
    none => io.remove("records/logbook.json")
  }

  _ = desk.record_swap(7)
  expect reopened().log.swaps.size == 2
}

test "a record may be a link to another file in its folder" {
  name: Str = each("logbook.json", "recheck.csv")
  _ = with_baseline()
  io.rename("records/{name}", "records/linked")
  file_details.make_symlink("linked", "records/{name}")
  add_samples([heavy_seven(21)])
  var desk = reopened()
  desk.save_recheck(desk.charts.signals()[0])
  expect io.read_text("records/linked").contains("weight over limit")
}

test "a late swap ends its mold's signal and saved range at once, and no other's" {
  var desk = with_baseline()
  add_samples(off_by(21, 23, [3, 7], 5000) + steady(24, 30))
  desk.refresh()
  for signal in desk.charts.signals() { desk.save_recheck(signal) }

  desk.record_late_swap(7, 230)
  expect list_lines() == "3,201,onward,210,weight over limit|7,201,239,210,weight over limit"
  expect reopened().log == desk.log and reopened().charts.signals() == desk.charts.signals()
}

test "a late swap has to come after its own mold's last swap" {
  var desk = with_baseline()
  desk.record_late_swap(7, 100)
  expect desk.record_late_swap(7, each(90, 100)) fails OutOfOrder { last_swap: 100 }
  desk.record_late_swap(6, 90)
  desk.record_late_swap(7, 110)
  expect reopened().log.swaps.map(swapped => swapped.after_tray) == [100, 90, 110]
}

test "a late swap that can't be saved ends no signal" {
  var desk = with_saved_range()
  add_samples(steady(22, 23))
  desk.refresh()
  Fs.free_bytes = 0
  expect desk.record_late_swap(7, 210) fails SaveError.disk(io.Error { reason: :full, .. })
  expect desk.has_open_signal(7) and list_lines() == "7,201,onward,210,weight over limit"
}

test "a signal and its saved range stay through two late swaps that cut its run" {
  var desk = with_baseline()
  add_samples(off_by(21, 32, [7], 600))
  desk.refresh()
  desk.save_recheck(desk.charts.signals()[0])

  desk.record_late_swap(7, 230)
  expect desk.charts.signals().map(signal => signal.id.raised_at) == [290]
  desk.record_late_swap(7, 260)
  expect desk.has_open_signal(7) and list_lines() == "7,201,onward,290,weight running high"

  add_samples(steady(33, 34))
  desk.refresh()
  expect list_lines() == "7,201,339,290,weight running high"
}

test "a cut run counts only while the file shows it" {
  var desk = with_baseline()
  samples = steady(1, 20) + off_by(21, 29, [7], 600)
  write_samples(samples)
  desk.refresh()
  desk.record_late_swap(7, 250)

  write_samples(steady(1, 29))
  expect reopened().charts.signals().is_empty()
  write_samples(samples)
  expect reopened().charts.signals().map(signal => signal.id.raised_at) == [290]
}

test "an outlier at the end of a cut run is a pattern after the swap" {
  var desk = with_baseline()
  add_samples(off_by(21, 28, [7], 600) + [heavy_seven(29)] + steady(30, 52))
  desk.refresh()
  desk.acknowledge(desk.charts.signals()[0])
  desk.record_late_swap(7, 250)
  desk.save_recheck(desk.charts.signals()[0])
  expect list_lines() == `7,201,onward,290,"weight over limit, running high"`
  expect desk.is_new(desk.charts.signals()[0])
}

test "a late swap that splits a saved signal leaves the new mold's bad trays on the list" {
  var desk = with_saved_range()
  add_samples(steady(22, 24) + [heavy_seven(25)])
  desk.refresh()
  desk.acknowledge(desk.charts.signals()[0])
  desk.record_late_swap(7, 210)

  add_samples([heavy_seven(26)])
  if each(true, false) { desk.refresh() } else { desk = reopened() }
  expect list_lines() == "7,201,250,210,weight over limit|7,241,onward,250,weight over limit"
  expect desk.charts.signals().map(signal => desk.is_new(signal)) == [true, false]
}

test "a power cut during a late swap takes no bad tray off the list" {
  var desk = with_saved_range()
  add_samples(steady(22, 24) + [heavy_seven(25)])
  desk.refresh()
  Disk.power_loss_after = each(0..14)
  desk.record_late_swap(7, 210) catch _ {}
  Disk.restart(each(0..4))

  add_samples([heavy_seven(26)])
  _ = reopened()
  expect is_listed_for_seven(260)
}

test "a late swap saves no signal that wasn't part of a saved one" {
  var desk = with_saved_range()
  add_samples(steady(22, 30) + [heavy_seven(31)] + steady(32, 34) + [heavy_seven(35)])
  desk.refresh()
  desk.record_late_swap(7, 310)
  expect desk.charts.signals().size == 3 and list_lines() == "7,201,219,210,weight over limit"
}

type Decision = approve | approve_own | acknowledge | swap | late_swap | save | remove

// Makes the decision about the newest signal, and returns whether it was confirmed.
fn Station.try_to(edit self, decision: Decision) -> Bool {
  signal = @charts.signals().first() else return false
  {
    match decision {
      :approve => @approve(Baseline.of(steady(1, 12)))
      :approve_own => @approve_own(steady_own(1, 12))
      :acknowledge => @acknowledge(signal)
      :swap => _ = @record_swap(7)
      :late_swap => @record_late_swap(7, 210)
      :save => @save_recheck(signal)
      :remove => @remove_recheck(signal.id)
    }
  } catch _ {
    return false
  }

  true
}

// A station with one ended signal, where this decision would change the logbook.
fn ready_for(decision: Decision) -> Station {
  var desk = with_baseline()
  add_samples([heavy_seven(21)] + steady(22, 29))
  desk.refresh()
  if decision is :remove { desk.save_recheck(desk.charts.signals()[0]) }
  desk
}

test "a power cut during any decision loses nothing that was confirmed" {
  decision = each(Decision.all)
  var desk = ready_for(decision)
  Disk.power_loss_after = each(0..8)
  is_confirmed = desk.try_to(decision)
  Disk.restart(each(0..4))

  restarted = reopened()
  expect not is_confirmed or restarted.log == desk.log
  expect restarted.log.approvals[0] == desk.log.approvals[0]
}

test "a decision that was refused doesn't take effect after a restart" {
  decision = each(Decision.all)
  var desk = ready_for(decision)
  before = desk.log
  Fs.failing_changes = [each(0..8)]
  is_confirmed = desk.try_to(decision)
  Fs.failing_changes = []

  expect is_confirmed == (desk.log != before)
  expect reopened().log == desk.log
}

test "if the disk goes on failing, a refused decision is undone once it works again" {
  var desk = ready_for(:approve)
  Fs.syncs_before_failure = each(0..2)
  expect not desk.try_to(:approve)
  desk.refresh()

  Fs.syncs_before_failure = none
  desk.refresh()
  Disk.restart(each(0..4))
  expect reopened().log == desk.log
}

// Whether someone who follows recheck.csv would recheck this tray for mold 7.
fn is_listed_for_seven(tray: Int) -> Bool {
  csv.rows(io.read_text("records/recheck.csv"), ',').any(row => {
    row[0] == "7"
      and row[1].to_int() is some(first)
      and first <= tray
      and (row[2] == "onward" or (row[2].to_int() is some(last) and tray <= last))
  })
}

type Repeats = Int where 1 <= it <= 9

type Event =
  | sound(Repeats)
  | long_calm
  | spoiled
  | unmeasured
  | swap
  | late_swap(back: Repeats)
  | new_baseline
  | own_baseline
  | power_cut

test "if each signal is saved once, every tray that a mold may have spoiled is listed" (
  events: [Event; 10],
) {
  set_time_limit(120s)
  var desk = with_baseline(), spoiled_trays = List<Int>()
  for event in events {
    next = desk.gauge.samples.size + 1
    match event {
      :sound(repeats) => add_samples(steady(next, next + repeats - 1))
      :long_calm => add_samples(steady(next, next + 23))
      :spoiled => {
        add_samples([heavy_seven(next)])
        spoiled_trays.push(10 * next)
      }
      :unmeasured => {
        var taken = sample_with(next, _ => 0)
        taken.tumblers.remove(6)
        add_lines("{lines_of([taken])}{taken.tray},7,,\n")
      }
      :swap => _ = desk.record_swap(7)
      :late_swap(back) => desk.record_late_swap(7, 10 * (next - 1 - back)) catch OutOfOrder(_) {}
      :new_baseline => desk.approve(Baseline.of(steady(1, 12)))
      :own_baseline => {
        in_force = desk.log.baseline_for(10 * next) else panic("one was approved")
        desk.approve_own(
          in_force.own_from(desk.gauge.samples.last_items(12), 7, [])
        ) catch Refusal(_) {}
      }
      :power_cut => {
        Disk.restart(0)
        desk = reopened()
      }
    }

    desk.refresh()
    for signal in desk.charts.signals() {
      if not desk.log.rechecks.has(signal.id) { desk.save_recheck(signal) }
    }
  }

  // Nobody knows about the trays between a spoiled one and the mold's samples on either side.
  measured = desk.gauge.samples.filter(taken => taken.amount(7, :weight) is not none)
  for tray in spoiled_trays {
    from =
      measured.last_where(taken => taken.tray < tray)?.tray else panic("the baseline came first")
    until = measured.first_where(taken => taken.tray > tray)?.tray else (tray + 20)
    for suspect in from + 1..until { expect is_listed_for_seven(suspect) }
  }
}

// A pattern on mold 7's chart, in a slow model from the rules' words.
data Sighting { tray: Int, measure: Measure, sign: Int, degree: Int, length: Int }

// The patterns that end at this tray. Those in `kept` count even across a swap.
fn Station.sightings_at(self, tray: Int, kept: [Sighting]) -> List<Sighting> {
  since = @charts.chart_of(:mold(7)).points.filter(point => 200 < point.tray <= tray).reversed()
  var found = List<Sighting>()
  for measure in Measure.all {
    limits = since[0].positions.get(measure)
    for sign in [1, -1] {
      leans = since.map(other => sign * other.positions.get(measure).offset)
      is_run = leans.size >= 9 and leans[..9].all(lean => 2 * lean > limits.sigma)
      is_trend = leans.size >= 8 and every at in 0..7 { leans[at] > leans[at + 1] }
      outlier = Sighting { tray, measure, sign, degree: 2, length: 1 }
      if is_run { found.push(Sighting { ..outlier, degree: 1, length: 9 }) }
      if is_trend { found.push(Sighting { ..outlier, degree: 1, length: 8 }) }
      if leans[0] > limits.reach { found.push(outlier) }
      if leans[0] > 2 * limits.reach { found.push(Sighting { ..outlier, degree: 3 }) }
    }
  }

  found.filter(seen => kept.has(seen) or not @is_cut(seen))
}

fn Station.is_cut(self, seen: Sighting) -> Bool {
  @log.swaps.any(swapped => seen.tray - 10 * seen.length < swapped.after_tray < seen.tray)
}

// Each degree that a signal of mold 7 has reached or passed, and each swap that it has outlasted.
fn Station.shown_by(self, signal: Signal, kept: [Sighting]) -> Set<Text> {
  var shown = Set<Text>()
  for tray in signal.id.raised_at..=signal.last_seen_at by 10 {
    swap = @log.swaps.last_where(swapped => swapped.after_tray < tray)?.after_tray
    for seen in @sightings_at(tray, kept) {
      for degree in 1..=seen.degree { shown.add("{seen.measure} {seen.sign} {degree}") }
      if swap is some(after_tray) and not @is_cut(seen) { shown.add("swap {after_tray}") }
    }
  }

  shown
}

// In milligrams, or in tenths of a micrometer.
table Excess | amount: Int {
  sound      | 0
  slight     | 600
  over       | 1500
  far_over   | 5000
  shy        | -600
  under      | -1500
  far_under  | -5000
}

// Twenty steady samples, and then some for each of mold 7's weights in turn.
fn samples_of(spells: [(Excess, Repeats)]) -> List<Sample> {
  var samples = steady(1, 20)
  for (weight, repeats) in spells {
    samples.append(off_by(samples.size + 1, samples.size + repeats, [7], weight.amount))
  }

  samples
}

test "a late swap takes no tray off the list that's still in doubt" (
  spells: [(Excess, Repeats); 6],
  choice: u8,
) {
  var desk = with_baseline()
  samples = samples_of(spells)
  write_samples(samples)
  desk.refresh()
  for signal in desk.charts.signals() { desk.save_recheck(signal) }
  trays = List.filled_by(2 * samples.size + 3, at => 5 * at)
  were_listed = trays.filter(tray => is_listed_for_seven(tray))

  desk.record_late_swap(7, samples[20 + choice % (samples.size - 20)].tray)
  for signal in desk.charts.chart_of(:mold(7)).signals() {
    for tray in were_listed {
      expect not signal.trays.has(tray) or is_listed_for_seven(tray)
    }
  }
}

test "no late swap erases a signal or what raised it, before or after a restart" (
  spells: [(Excess, Repeats); 6],
  gaps: [Repeats; 4],
) {
  set_time_limit(120s)
  var desk = with_baseline(), after_tray = 200
  write_samples(samples_of(spells.flat_map(spell => List.filled(2, spell))))
  desk.refresh()
  for gap in gaps {
    before = desk.charts.signals()
    after_tray += 10 * gap
    desk.record_late_swap(7, after_tray)
    for signal in before {
      expect desk.charts.signal(signal.id)?.reached_at_first.degrees
        == signal.reached_at_first.degrees
    }
  }

  expect reopened().charts.signals() == desk.charts.signals()
}

type Recorded = on_time | late | not_yet

// Mold 7 is swapped after `swap_at` samples, and a baseline is approved halfway through the rest.
fn signals_with_swap(samples: [Sample], swap_at: Size, recorded: Recorded) -> List<Signal> {
  io.remove_tree("records")
  var desk = with_baseline()
  write_samples(samples[..swap_at])
  desk.refresh()
  if recorded is :on_time { _ = desk.record_swap(7) }

  write_samples(samples[..(swap_at + samples.size) / 2])
  desk.refresh()
  desk.approve(Baseline.of(steady(1, 12)))
  write_samples(samples)
  desk.refresh()
  if recorded is :late { desk.record_late_swap(7, 10 * swap_at) }
  desk.charts.signals()
}

test "a late swap gives the signals of one recorded on time, apart from one whose run it cuts" (
  spells: [(Excess, Repeats); 6],
  choice: u8,
) {
  samples = samples_of(spells)
  swap_at = 20 + choice % (samples.size - 20)
  var late = signals_with_swap(samples, swap_at, :late)
  var timely = signals_with_swap(samples, swap_at, :on_time)
  for was in signals_with_swap(samples, swap_at, :not_yet) {
    since_swap = was.id.raised_at / 10 - swap_at
    is_cut = was.raised_by.any(finding => 0 < since_swap < finding.pattern.samples)
    if was.id.source != :mold(7) or not is_cut { continue }

    // The cut signal stays, and takes in the patterns that show while it's open.
    kept = late.remove(late.find_where(signal => signal.id == was.id) else panic("it was erased"))
    timely.retain(signal => {
      not (signal.id.source == :mold(7)
        and kept.id.raised_at <= signal.id.raised_at
        and signal.last_seen_at <= kept.last_seen_at
        and signal.findings.all(finding => kept.findings.has(finding)))
    })
  }

  expect late == timely
}

type Turn =
  | measure(Excess, Excess, Repeats)
  | correct(back: Repeats, Excess)
  | swap
  | late_swap(back: Repeats)

data Watch { turn: Turn, is_stopped: Bool, is_acknowledged: Bool }

test "a signal is NEW just when it has shown more than at its last acknowledgment" (
  watches: [Watch; 8],
) {
  set_time_limit(120s)
  var desk = with_baseline(), samples = steady(1, 29), seen = Map<SignalId, Set<Text>>()
  var kept = List<Sighting>()
  for watch in watches {
    match watch.turn {
      :measure(weight, diameter, repeats) => {
        next = samples.size + 1
        samples.append(off_by(next, next + repeats - 1, [7], weight.amount, diameter.amount / 10))
      }
      :correct(back, weight) => {
        at = samples.size - back
        samples[at] = off_by(at + 1, at + 1, [7], weight.amount)[0]
      }
      :swap => _ = desk.record_swap(7)
      :late_swap(back) => {
        signals = desk.charts.chart_of(:mold(7)).signals()
        raising = signals.flat_map(signal => desk.sightings_at(signal.id.raised_at, kept))
        {
          desk.record_late_swap(7, 10 * (samples.size - back))
          kept.extend(raising)
        } catch OutOfOrder(_) {}
      }
    }

    write_samples(samples)
    if watch.is_stopped { desk = reopened() } else { desk.refresh() }
    for signal in desk.charts.chart_of(:mold(7)).signals() {
      shown = desk.shown_by(signal, kept)
      expect desk.is_new(signal)
        != (seen.get(signal.id) is some(covered) and covered.has_all(shown))
      if watch.is_acknowledged and desk.is_new(signal) {
        desk.acknowledge(signal)
        seen[signal.id] = shown
      }
    }
  }
}
