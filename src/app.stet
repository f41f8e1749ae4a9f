// What the inspector is looking at, and what they can do. This knows nothing of keys or layout.
import ./baseline { Baseline, Refusal }
import ./chart { Signal, SignalId }
import ./proposal { OwnProposal, Proposal }
import ./records { SaveError }
import ./sample { Measure, Mold, Sample, Source, Tray, source_count }
import ./station { NoSamples, OutOfOrder, Station }

const no_samples = "There are no samples yet."
const no_signal = "No signal is selected. Tab selects one."
const no_mold = "Choose the mold with ↑ and ↓ first."
const still_open = "That range has to stay, since its signal is still open."
const period_changed = "This period's measurements have changed. Look again before you approve it."

pub type Mode =
  | watching
  | choosing_baseline(Proposal)
  | choosing_own(OwnProposal)
  | confirming_swap(Mold)
  | confirming_late_swap(mold: Mold, after_tray: Tray)
  | listing_rechecks(row: Size)
  | confirming_removal(id: SignalId, row: Size)
  | listing_skipped
  | showing_help

pub type Notice = done(Text) | refused(Text)

pub data App {
  desk: Station,
  mode: Mode = :watching,
  source: Source = :furnace,
  measure: Measure = :weight,
  // The tray under the cursor, or none to follow the latest.
  cursor: Tray? = none,
  // One of `source`'s signals. It goes by id, so that a new signal can't slip in under a key.
  selected: SignalId? = none,
  // How the last action went.
  notice: Notice? = none,
}

pub fn App.new(take desk: Station) -> App {
  var state = App { desk }
  if state.next_new_signal() is some(signal) { state.select(signal) }
  state
}

pub fn App.refresh(edit self) {
  @desk.refresh()
  if @selected_signal() is none { @select_source(@source) }
}

pub fn App.samples(self) -> [Sample] { @desk.gauge.samples }

// The baseline that a tray is drawn against. A proposal is only drawn, and judges nothing.
pub fn App.baseline_for(self, tray: Tray) -> Baseline? {
  if @mode is :choosing_own(OwnProposal { outcome: :usable(_, limits, _), .. }) { return limits }
  :choosing_baseline(proposed) = @mode else return @desk.log.baseline_for(tray)
  if proposed.outcome is :usable(limits, _) { limits } else { none }
}

pub fn App.is_in_baseline(self, source: Source, tray: Tray) -> Bool {
  if @mode is :choosing_baseline(proposed) { return proposed.first <= tray <= proposed.last }
  if @mode is :choosing_own(proposed) and source == :mold(proposed.mold) {
    return proposed.first <= tray <= proposed.last
  }

  @desk.log.latest_period(source) is some(period) and period.first <= tray <= period.last
}

pub fn App.has_limits(self) -> Bool { @baseline_for(0) is not none }

// The index of the sample under the cursor, if there are any.
pub fn App.cursor_index(self) -> Size? {
  last = try Size.of(@samples().size - 1)
  tray = @cursor else return last
  min(@samples().partition_point(taken => taken.tray < tray), last)
}

pub fn App.step_cursor(edit self, steps: Int) {
  from = @cursor_index() else return
  to = max(from + steps, 0)
  @cursor = if to < @samples().size - 1 { @samples()[to].tray } else { none }
}

pub fn App.step_source(edit self, steps: Int) {
  @select_source(Source.at((@source.index() + steps).floor_mod(source_count)))
}

// Selects the source's latest signal too, preferring one that's new.
fn App.select_source(edit self, source: Source) {
  signals = @desk.charts.chart_of(source).signals()
  @source = source
  @selected = (signals.last_where(signal => @desk.is_new(signal)) else signals.last())?.id
}

pub fn App.switch_measure(edit self) {
  @measure = if @measure is :weight { :diameter } else { :weight }
}

pub fn App.selected_signal(self) -> Signal? { @desk.charts.signal(try @selected) }

pub fn App.step_signal(edit self, steps: Int) {
  signals = @desk.charts.signals()
  if signals.is_empty() { return }
  at = signals.find_where(signal => signal.id == @selected) else return @select(signals[0])
  @select(signals[(at + steps).floor_mod(signals.size)])
}

pub fn App.show_new_signal(edit self) {
  @select(@next_new_signal() else return @refuse("There are no new signals."))
}

// The first new signal below the selected one in the list, or else from the top.
fn App.next_new_signal(self) -> Signal? {
  signals = @desk.charts.signals().filter(signal => @desk.is_new(signal))
  at = signals.find_where(signal => signal.id == @selected) else return signals.first()
  signals[(at + 1) % signals.size]
}

// Turns the chart to where the signal shows, or where it has got worse.
fn App.select(edit self, signal: Signal) {
  worse = if @desk.log.last_acknowledged(signal) is some(shown) {
    signal.reached.worse_measure(shown)
  } else {
    none
  }

  @selected = signal.id
  @source = signal.id.source
  @measure = worse else signal.findings[0].measure
  @cursor = if signal.trays.last is none { none } else { signal.last_seen_at }
}

pub fn App.acknowledge(edit self) {
  signal = @selected_signal() else return @refuse(no_signal)
  if not @desk.is_new(signal) { return @refuse("That signal is already acknowledged.") }

  @desk.acknowledge(signal) catch e { return @refuse("Not acknowledged: {e}") }
  @notice = :done("{@source.title()}: the signal from tray {signal.id.raised_at} is acknowledged.")
}

pub fn App.save_recheck(edit self) {
  signal = @selected_signal() else return @refuse(no_signal)
  @desk.save_recheck(signal) catch e { return @refuse("Not saved: {e}") }
  @notice = :done("{@source.title()}: trays {signal.trays.text()} are on the recheck list.")
}

fn App.is_open(self, id: SignalId) -> Bool { @desk.charts.chart_of(id.source).open?.id == id }

// `row` is the range's place in the list, to go back to.
pub fn App.ask_about_removal(edit self, id: SignalId, row: Size) {
  if @is_open(id) { return @refuse(still_open) }
  @mode = :confirming_removal(id, row)
}

pub fn App.remove_recheck(edit self, id: SignalId) {
  // A correction can open the signal again while the question is on the screen.
  if @is_open(id) { return @refuse(still_open) }

  @desk.remove_recheck(id) catch e { return @refuse("Not removed: {e}") }
  @notice = :done("{id.source.title()}: the signal from tray {id.raised_at} is off the list.")
}

pub fn App.ask_about_swap(edit self) {
  :mold(mold) = @source else return @refuse(no_mold)
  if @cursor_index() is some(cursor) and cursor < @samples().size - 1 {
    after_tray = @samples()[cursor].tray
    if @desk.late_swap_refusal(mold, after_tray) is some(reason) {
      return @refuse(reason.message())
    }

    @mode = :confirming_late_swap(mold, after_tray)
  } else {
    @mode = :confirming_swap(mold)
  }
}

pub fn App.record_swap(edit self, mold: Mold) {
  @mode = :watching
  tray = @desk.record_swap(mold) catch e {
    return match e {
      NoSamples(_) => @refuse(no_samples)
      SaveError(reason) => @refuse("Not recorded: {reason}")
    }
  }

  @notice = :done("Mold {mold}: swap recorded after tray {tray}. Press o for its own baseline.")
}

pub fn App.record_late_swap(edit self) {
  // It records the swap that was asked about and says so, or records none and says that.
  claim if old @mode is :confirming_late_swap(mold, tray) {
    if @notice is some(:done(_)) {
      @desk.log.adds_swap_to(old @desk.log, mold, tray)
    } else {
      @notice is some(:refused(_)) and @desk.log.swaps == old @desk.log.swaps
    }
  }

  :confirming_late_swap(mold, tray) = @mode else return
  @mode = :watching
  @desk.record_late_swap(mold, tray) catch e {
    return match e {
      OutOfOrder(reason) => @refuse(reason.message())
      SaveError(reason) => @refuse("Not recorded: {reason}")
    }
  }

  @notice = :done("Mold {mold}: swap recorded after tray {tray}. Its own baseline: End, then o.")
}

// Starts with the samples that lead up to the cursor.
pub fn App.choose_baseline(edit self) {
  cursor = @cursor_index() else return @refuse(no_samples)
  period = @samples()[..cursor + 1].last_items(proposal.advised_samples)
  @propose(period[0].tray, @samples()[cursor].tray)
}

// Starts with the mold's samples that lead up to the cursor, since its last swap.
pub fn App.choose_own(edit self) {
  :mold(mold) = @source else return @refuse("Only a mold has its own baseline. {no_mold}")
  if not @has_limits() { return @refuse(Refusal.no_baseline.message()) }
  cursor = @cursor_index() else return @refuse(no_samples)

  var trays = sample.trays_holding(@samples()[..cursor + 1], mold)
  if @desk.log.last_swap(mold) is some(swapped_after) { trays.retain(tray => tray > swapped_after) }
  last = trays.last() else return @refuse(Refusal.too_short(0).message())
  @propose_own(mold, trays.last_items(proposal.advised_samples)[0], last)
}

pub type PeriodEnd = first | last

// Moves one end of the proposed period to the cursor, pushing the other along if they'd cross.
pub fn App.move_period_end(edit self, end: PeriodEnd) {
  (first, last) = match @mode {
    :choosing_baseline(shown) => (shown.first, shown.last)
    :choosing_own(shown) => (shown.first, shown.last)
    else => return
  }

  tray = @samples()[@cursor_index() else return].tray
  (from, to) = match end {
    :first => (tray, max(tray, last))
    :last => (min(first, tray), tray)
  }

  if @mode is :choosing_own(shown) {
    @propose_own(shown.mold, from, to)
  } else {
    @propose(from, to)
  }
}

fn App.propose(edit self, first: Tray, last: Tray) {
  @mode = :choosing_baseline(Proposal.of(@samples(), first, last))
}

pub fn App.approve_baseline(edit self) {
  :choosing_baseline(shown) = @mode else return
  if Proposal.of(@samples(), shown.first, shown.last) != shown {
    @propose(shown.first, shown.last)
    return @refuse(period_changed)
  }

  limits = match shown.outcome {
    :usable(limits, _) => limits
    :unusable(reason) => return @refuse(reason.message())
  }

  @desk.approve(limits) catch e { return @refuse("Not approved: {e}") }
  @mode = :watching
  @cursor = none
  @notice = :done("Baseline approved. These limits stay until you approve another.")
}

fn App.propose_own(edit self, mold: Mold, first: Tray, last: Tray) {
  in_force = @desk.log.baseline_for(@desk.gauge.next_tray()) else panic("no approval is ever lost")
  new_molds = @desk.log.new_molds()
  @mode = :choosing_own(OwnProposal.of(@samples(), in_force, new_molds, mold, first, last))
}

pub fn App.approve_own(edit self) {
  :choosing_own(shown) = @mode else return
  @refresh()
  @propose_own(shown.mold, shown.first, shown.last)
  if @desk.own_refusal(shown.mold, shown.first) is some(reason) { return @refuse(reason.message()) }
  if @mode != :choosing_own(shown) { return @refuse(period_changed) }

  own = match shown.outcome {
    :usable(own, _, _) => own
    :unusable(reason) => return @refuse(reason.message())
  }

  @desk.approve_own(own) catch e {
    return match e {
      Refusal(reason) => @refuse(reason.message())
      SaveError(reason) => @refuse("Not approved: {reason}")
    }
  }

  @mode = :watching
  @cursor = none
  @notice =
    :done("Mold {own.mold}: its own baseline is approved. It stays until you approve another.")
}

fn App.refuse(edit self, take reason: Text) { @notice = :refused(reason) }
