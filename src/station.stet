// Follows the gauge's file, and keeps the inspectors' records on disk.
import io
import ./baseline { Baseline, OwnBaseline, Refusal }
import ./chart { Signal, SignalId }
import ./feed { Feed }
import ./logbook { Acknowledgment, Logbook, Period, Swap }
import ./monitor { Monitor }
import ./recheck_csv
import ./records { Records, SaveError }
import ./sample { Mold, Source, Tray, mold_count }

// A file can change and keep its size and time, so it's read this often even if it looks the same.
const reread_interval = 5s

data Look { stat: io.Stat?, time: MonotonicTime }

pub type Station {
  measurements: Path,
  records: Records,
  pub readonly gauge: Feed = Feed.new(),
  pub readonly log: Logbook,
  pub readonly charts: Monitor,
  // Why the measurements couldn't be read at the last try.
  pub readonly read_error: io.Error? = none,
  // Why the recheck list couldn't be brought up to date at the last try.
  pub readonly recheck_error: SaveError? = none,
  // The lines that `gauge` has read, to tell a file that has grown from one that was corrected.
  lines_read: List<u8> = [],
  last_read: Look? = none,
  // What recheck.csv held when it was last read or written.
  exported: Text? = none,
  // Whether logbook.json may hold a decision that was refused.
  is_logbook_in_doubt: Bool = false,
}
  // The charts depend only on the samples and the logbook, and not on when each was read or
  // decided, so a restart gives the same signals.
  claim @charts.has_judged(@gauge.samples, @log)
  // Nothing that the gauge writes, and no other decision, can move the limits.
  claim every method except [approve, adopt] { @log.approvals == old @log.approvals }
  claim every method except [approve_own, adopt] { @log.own_approvals == old @log.own_approvals }
  // A saved range stays on the list, and keeps its trays, until the inspector takes it off.
  claim every method except [remove_recheck, adopt] { @log.lists_all_of(old @log) }
  // Nothing that the gauge writes, and no other decision, adds to what has been acknowledged.
  claim every pub method except [acknowledge] { @log.acknowledgments == old @log.acknowledgments }
  // No change to the logbook takes effect unless it has been saved, in the station's own folder.
  claim every method { @records.has_folder_of(old @records) }
  claim every pub method { identical(@log, old @log) or @has_saved(@log) }

spec fn Station.has_saved(self, log: Logbook) -> Bool {
  any Records.save_logbook(used, saved) returned _ {
    used.has_folder_of(@records) and identical(saved, log)
  }
}

pub data NoSamples {}

// A late swap has to come after the mold's last recorded one.
pub data OutOfOrder { last_swap: Tray }

pub fn OutOfOrder.message(self) -> Text {
  "Not recorded: this mold already has a swap after tray {@last_swap}."
}

// The measurements are in the file that the recheck list is written to.
pub data ListIsInput {}

pub fn Station.open(take measurements: Path, take folder: Records) -> Station {
  claim if succeeds { result.is_list_current_or_flagged() }

  if folder.is_list(measurements) { fail ListIsInput {} }

  log = folder.load_logbook()
  charts = Monitor.of([], log)
  var opened = Station { measurements, records: folder, log, charts }
  opened.read_measurements()
  opened.pin_old_acknowledgments()
  opened.update_rechecks()
  opened
}

// Catches up with the gauge. A failure is kept for the screen, and the next call tries again.
pub fn Station.refresh(edit self) {
  claim @is_list_current_or_flagged() and Station.export_rechecks called

  @restore_logbook()
  @read_error = none
  @read_measurements() catch e { @read_error = e }
  @update_rechecks()
}

fn Station.read_measurements(edit self) {
  now = Look { stat: io.stat(@measurements), time: Clock.monotonic() }
  if now.stat is not none
      and @last_read is some(last)
      and now.stat == last.stat
      and now.time - last.time < reread_interval {
    return
  }

  contents = io.read(@measurements)
  @last_read = now
  if not contents.starts_with(@lines_read) {
    @lines_read.clear()
    @gauge = Feed.new()
    @charts = Monitor.of([], @log)
  }

  unread = contents[@lines_read.size..]
  known = @gauge.samples.size
  used = @gauge.add_lines(unread)
  @lines_read.extend(unread[..used])
  @charts.catch_up(@gauge.samples, known, @log)
}

pub fn Station.approve(edit self, approved: Baseline) {
  claim if fails { @log.approvals == old @log.approvals }
  claim if succeeds {
    every tray: Tray {
      tray < sample.tray_after(@gauge.samples) or @log.approval_for(tray)?.baseline == approved
    }
  }

  // Replacing a baseline changes no point or signal that's already on a chart.
  claim (old @log.approvals).is_empty()
    or every source: Source { @charts.chart_of(source) == (old @charts).chart_of(source) }

  latest = @gauge.latest_tray() else panic("a baseline is made from the gauge's samples")
  changed = @saved_with((edit log) => log.approve(approved, latest, Clock.now()))
  prove if not @log.approvals.is_empty() { @charts.has_judged(@gauge.samples, changed) } by {
    @charts.still_stands(@gauge.samples, @log, changed)
  }

  @log = changed
  @charts = Monitor.of(@gauge.samples, @log)
}

// The molds whose wear or swap a whole baseline might take as normal, if it started at `first`.
pub fn Station.doubtful_molds(self, first: Tray) -> List<Mold> {
  var molds = List<Mold>()
  for mold in 1..=mold_count {
    if @has_open_signal(mold) or @log.is_swapped_after(mold, first) { molds.push(mold) }
  }

  molds
}

fn Station.has_open_signal(self, mold: Mold) -> Bool {
  @charts.chart_of(:mold(mold)).open is not none
}

// An own baseline amends what would judge the file's next sample. While the file is cut short, that
// can be older than what was approved last, which is what the screen's heading shows.
pub fn Station.baseline_for_next_sample(self) -> Baseline? { @log.baseline_for(@gauge.next_tray()) }

fn Station.period_for_next_sample(self, mold: Mold) -> Period? {
  @log.period_for(:mold(mold), @gauge.next_tray())
}

// Why the mold can't now have its own baseline from a period that starts at `first`, whatever its
// figures are.
pub fn Station.own_refusal(self, mold: Mold, first: Tray) -> Refusal? {
  present = @period_for_next_sample(mold) else return :no_baseline
  if @has_open_signal(mold) and not @log.is_swapped_after(mold, present.first) {
    return :open_signal
  }

  swapped_after = try @log.last_swap(mold)
  if first <= swapped_after { :before_swap(swapped_after) } else { none }
}

pub fn Station.approve_own(edit self, approved: OwnBaseline) {
  spec chosen = Source.mold(approved.mold)
  claim if fails { @log.own_approvals == old @log.own_approvals }
  claim if succeeds {
    @log.own_approvals.last() is some(own)
      and own.baseline == approved
      and own.watched_after == @gauge.latest_tray()
  }

  // It changes nothing that has been judged, and no other chart's limits, usual amounts or runs.
  claim @charts == old @charts
  claim if succeeds {
    every tray: Tray {
      every source: Source {
        source == chosen or @log.charts_alike(source, tray, old @log)
      }
    }
  }

  // A mold with an open signal has been swapped since its present period began.
  claim if succeeds and @charts.chart_of(chosen).open is not none {
    (old @log).period_for(chosen, @gauge.next_tray()) is some(present)
      and any swapped in @log.swaps {
        swapped.mold == approved.mold and swapped.after_tray >= present.first
      }
  }

  // One swap can't excuse wear later on, since the new period starts after it.
  claim if succeeds
      and @log.swaps.last_where(swapped => swapped.mold == approved.mold) is some(last) {
    last.after_tray < approved.first_tray
  }

  if @own_refusal(approved.mold, approved.first_tray) is some(reason) { fail reason }

  latest = @gauge.latest_tray() else panic("a baseline is made from the gauge's samples")
  @adopt(@saved_with((edit log) => log.approve_own(approved, latest, Clock.now())))
}

pub fn Station.is_new(self, signal: Signal) -> Bool {
  claim result != (@log.last_acknowledged(signal) is some(shown) and shown.covers(signal.reached))

  signal.reached.is_worse_than(@log.last_acknowledged(signal) else return true)
}

pub fn Station.acknowledge(edit self, signal: Signal) {
  // Whatever becomes of the signal, this covers just what it has shown so far, and no other signal.
  claim if succeeds {
    every later: Signal {
      if later.id == signal.id {
        @log.last_acknowledged(later) == signal.reached
      } else {
        @log.last_acknowledged(later) == (old @log).last_acknowledged(later)
      }
    }
  }

  given = Acknowledgment { time: Clock.now(), shown: signal.reached }
  @adopt(@saved_with((edit log) => log.acknowledge(signal.id, given)))
}

// They count even if this can't be saved, so a failure is just left to the next start.
fn Station.pin_old_acknowledgments(edit self) {
  var pinned = @log
  pinned.pin_old_acknowledgments(@charts.signals())
  if pinned == @log { return }

  @records.save_logbook(pinned) catch _ { return }
  @adopt(pinned)
}

// Returns the last tray that's known to be from the old mold, which includes one that's still
// being measured. No sample after it has been judged, so the charts stand.
pub fn Station.record_swap(edit self, mold: Mold) -> Tray {
  claim if succeeds {
    @log.swaps.last() is some(swapped) and swapped.mold == mold and swapped.after_tray == result
  }

  after_tray = @gauge.latest_tray_begun() else fail NoSamples {}
  @adopt(@saved_with((edit log) => log.record_swap(Swap { time: Clock.now(), mold, after_tray })))
  after_tray
}

pub fn Station.late_swap_refusal(self, mold: Mold, after_tray: Tray) -> OutOfOrder? {
  last_swap = try @log.last_swap(mold)
  if last_swap >= after_tray { OutOfOrder { last_swap } } else { none }
}

// The samples since that tray were taken for the old mold's, so they're judged again.
pub fn Station.record_late_swap(edit self, mold: Mold, after_tray: Tray) {
  claim if fails { @log.swaps == old @log.swaps and @charts == old @charts }
  claim if succeeds {
    @log.adds_swap_to(old @log, mold, after_tray) and @is_list_current_or_flagged()
  }

  // Apart from a failed save, it's refused just when it's out of order.
  claim (fails OutOfOrder)
    == ((old @log.swaps).last_where(swapped => swapped.mold == mold) is some(last)
      and last.after_tray >= after_tray)

  // It changes no other mold's signals, nor the furnace's.
  claim every source: Source {
    source == :mold(mold) or @charts.chart_of(source) == (old @charts).chart_of(source)
  }

  // It erases none of that mold's.
  spec was = (old @charts).chart_of(:mold(mold))
  claim every id: SignalId {
    not was.has_id(id) or @charts.chart_of(:mold(mold)).has_id(id)
  }

  if @late_swap_refusal(mold, after_tray) is some(reason) { fail reason }

  var changed = @log
  changed.keep_signals(@charts.chart_of(:mold(mold)), after_tray)
  changed.record_swap(Swap { time: Clock.now(), mold, after_tray })
  charts = Monitor.of(@gauge.samples, changed)
  spec judged_by = changed

  // These are saved with the swap, or a power cut in between could take trays off the list.
  changed.save_split_signals(charts.chart_of(:mold(mold)).signals())

  proof monitor.late_swap_keeps_signals(
    mold, after_tray, @gauge.samples, @log, judged_by, @charts, charts,
  )
  proof charts.still_stands(@gauge.samples, judged_by, changed)

  @save(changed)
  @log = changed
  @charts = charts
  @update_rechecks()
}

pub fn Station.save_recheck(edit self, signal: Signal) {
  claim if succeeds {
    @log.rechecks.has(signal.id) and @is_list_current_or_flagged()
  }

  @adopt(@saved_with((edit log) => log.save_recheck(signal)))
  @update_rechecks()
}

pub fn Station.remove_recheck(edit self, signal: SignalId) {
  claim if succeeds { @is_list_current_or_flagged() }

  @adopt(@saved_with((edit log) => log.remove_recheck(signal)))
  @update_rechecks()
}

// Every saved range has its signal's trays, and recheck.csv has been written from those ranges, or
// else there's an error for the screen to show.
spec fn Station.is_list_current_or_flagged(self) -> Bool {
  @recheck_error is not none
    or (@do_ranges_follow_signals() and @exported == recheck_csv.text_of(@log))
}

spec fn Station.do_ranges_follow_signals(self) -> Bool {
  every signal: Signal {
    if @charts.has_signal(signal) and @log.rechecks.get(signal.id) is some(saved) {
      saved.follows(signal)
    }
  }
}

// A saved range follows its signal, and recheck.csv follows the logbook. A failure is kept for the
// screen, and the next call tries again.
fn Station.update_rechecks(edit self) {
  claim @log.swaps == old @log.swaps and @log.acknowledgments == old @log.acknowledgments
  claim identical(@log, old @log) or @has_saved(@log)
  claim @is_list_current_or_flagged()
  claim @recheck_error is none or Records.save_logbook failed _ or Records.save_list failed _

  @recheck_error = none
  @follow_saved_signals() catch e { @recheck_error = e }
  @export_rechecks() catch e { @recheck_error = e }
}

fn Station.follow_saved_signals(edit self) {
  claim if succeeds { @do_ranges_follow_signals() }

  changed = @charts.signals().filter(signal => {
    @log.rechecks.get(signal.id) is some(saved) and saved != saved.widened_by(signal)
  })

  // Every range that's out of date is among these, and saving one can't overwrite another.
  proof @charts.ids_are_unique()
  prove every signal in changed { @charts.has_signal(signal) }
  prove every signal: Signal {
    if @charts.has_signal(signal) and @log.rechecks.get(signal.id) is some(saved) {
      saved.follows(signal) or changed.has(signal)
    }
  }

  if changed.is_empty() { return }
  @adopt(@saved_with((edit log) => log.save_rechecks(changed)))
}

fn Station.export_rechecks(edit self) {
  claim if succeeds { @exported == recheck_csv.text_of(@log) }

  claim if @exported is some(text) {
    any Records.save_list(used, listed) returned _ {
      used.has_folder_of(@records) and listed == text
    }
  }

  // A save that fails may or may not have replaced the file.
  @exported = none
  listed = recheck_csv.text_of(@log)
  @records.save_list(listed)
  @exported = listed
}

// Returns the logbook with this decision in it, once that's on disk.
fn Station.saved_with(edit self, decision: fn(edit Logbook)) -> Logbook {
  var changed = @log
  decision(edit changed)
  @save(changed)
  changed
}

fn Station.save(edit self, changed: Logbook) {
  claim if succeeds { @has_saved(changed) }

  @records.save_logbook(changed) catch e {
    @is_logbook_in_doubt = true
    @restore_logbook()
    fail e
  }
}

// A save can fail after it has replaced the file, and its decision mustn't then take effect at the
// next start. The inspector has been told of that failure, so this one is just tried again later.
fn Station.restore_logbook(edit self) {
  if not @is_logbook_in_doubt { return }
  @records.save_logbook(@log) catch _ { return }
  @is_logbook_in_doubt = false
}

// Puts a decision into effect without judging the samples again. Its callers prove the claims that
// Station makes of every method.
fn Station.adopt(edit self, take changed: Logbook) {
  proved require every taken in @gauge.samples { @log.agrees_on(taken.tray, changed) }

  proof @charts.still_stands(@gauge.samples, @log, changed)
  @log = changed
}
