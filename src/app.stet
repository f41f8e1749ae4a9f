// What the inspector is looking at, and what they can do. This knows nothing of keys or layout.
import ./baseline { Baseline, Refusal }
import ./chart { Signal, SignalId }
import ./proposal { Figures, Proposal }
import ./records { SaveError }
import ./sample { Measure, Mold, Sample, Source, Tray, source_count }
import ./station { NoSamples, OutOfOrder, Station }

const no_samples = "There are no samples yet."
const no_signal = "No signal is selected. Tab selects one."
const no_mold = "Choose the mold with ↑ and ↓ first."
const still_open = "That range has to stay, since its signal is still open."
const period_changed = "This period's measurements have changed. Look again before you approve it."

pub type Mode =
  | watching
  | choosing_baseline(Proposal)
  | confirming_swap(mold: Mold, timing: SwapTiming)
  | listing_rechecks(row: Size)
  | confirming_removal(id: SignalId, row: Size)
  | listing_skipped
  | showing_help

// A late swap's tray is fixed when it's asked about, but `now` goes by the gauge at the answer.
pub type SwapTiming = now | late(after_tray: Tray)

pub type Notice = done(Text) | refused(Text)

pub data App {
  desk: Station,
  mode: Mode = :watching,
  source: Source = :furnace,
  measure: Measure = :weight,
  // The tray under the cursor, or none to follow the latest.
  cursor: Tray? = none,
  // One of `source`'s signals. It goes by id, so that a new signal can't slip in under a key.
  selected: SignalId? = none,
  // How the last action went.
  notice: Notice? = none,
}

pub fn App.new(take desk: Station) -> App {
  var state = App { desk }
  if state.next_new_signal() is some(signal) { state.select(signal) }
  state
}

pub fn App.refresh(edit self) {
  @desk.refresh()
  if @selected_signal() is none { @select_source(@source) }
}

pub fn App.samples(self) -> [Sample] { @desk.gauge.samples }

// The proposal that the charts are drawn against, which judges nothing. An unusable whole one
// leaves them without limits, but an unusable own one leaves them as they are, since it only amends
// those.
fn App.preview(self) -> read Proposal? {
  :choosing_baseline(shown) = @mode else return none
  if shown.kind is :whole or shown.outcome is :usable(_) { shown } else { none }
}

// The baseline that a tray is drawn against.
pub fn App.baseline_for(self, tray: Tray) -> Baseline? {
  shown = @preview() else return @desk.log.baseline_for(tray)
  shown.figures()?.limits
}

pub fn App.has_limits(self) -> Bool {
  shown = @preview() else return not @desk.log.approvals.is_empty()
  shown.outcome is :usable(_)
}

pub fn App.is_in_baseline(self, source: Source, tray: Tray) -> Bool {
  if @mode is :choosing_baseline(shown) and shown.applies_to(source) {
    return shown.first <= tray <= shown.last
  }

  @desk.log.last_approved_period(source) is some(period) and period.first <= tray <= period.last
}

// The index of the sample under the cursor, if there are any.
pub fn App.cursor_index(self) -> Size? {
  last = try Size.of(@samples().size - 1)
  tray = @cursor else return last
  min(@samples().partition_point(taken => taken.tray < tray), last)
}

pub fn App.step_cursor(edit self, steps: Int) {
  from = @cursor_index() else return
  to = max(from + steps, 0)
  @cursor = if to < @samples().size - 1 { @samples()[to].tray } else { none }
}

pub fn App.step_source(edit self, steps: Int) {
  @select_source(Source.at((@source.index() + steps).floor_mod(source_count)))
}

// Selects the source's latest signal too, preferring one that's new.
fn App.select_source(edit self, source: Source) {
  signals = @desk.charts.chart_of(source).signals()
  @source = source
  @selected = (signals.last_where(signal => @desk.is_new(signal)) else signals.last())?.id
}

pub fn App.switch_measure(edit self) {
  @measure = if @measure is :weight { :diameter } else { :weight }
}

pub fn App.selected_signal(self) -> Signal? { @desk.charts.signal(try @selected) }

pub fn App.step_signal(edit self, steps: Int) {
  signals = @desk.charts.signals()
  if signals.is_empty() { return }
  at = signals.find_where(signal => signal.id == @selected) else return @select(signals[0])
  @select(signals[(at + steps).floor_mod(signals.size)])
}

pub fn App.show_new_signal(edit self) {
  @select(@next_new_signal() else return @refuse("There are no new signals."))
}

// The first new signal below the selected one in the list, or else from the top.
fn App.next_new_signal(self) -> Signal? {
  signals = @desk.charts.signals().filter(signal => @desk.is_new(signal))
  at = signals.find_where(signal => signal.id == @selected) else return signals.first()
  signals[(at + 1) % signals.size]
}

// Turns the chart to where the signal shows, or where it has got worse.
fn App.select(edit self, signal: Signal) {
  worse = if @desk.log.last_acknowledged(signal) is some(shown) {
    signal.reached.worse_measure(shown)
  } else {
    none
  }

  @selected = signal.id
  @source = signal.id.source
  @measure = worse else signal.findings[0].measure
  @cursor = if signal.trays.last is none { none } else { signal.last_seen_at }
}

pub fn App.acknowledge(edit self) {
  signal = @selected_signal() else return @refuse(no_signal)
  if not @desk.is_new(signal) { return @refuse("That signal is already acknowledged.") }

  @desk.acknowledge(signal) catch e { return @refuse("Not acknowledged: {e}") }
  @notice = :done("{@source.title()}: the signal from tray {signal.id.raised_at} is acknowledged.")
}

pub fn App.save_recheck(edit self) {
  signal = @selected_signal() else return @refuse(no_signal)
  @desk.save_recheck(signal) catch e { return @refuse("Not saved: {e}") }
  @notice = :done("{@source.title()}: trays {signal.trays.text()} are on the recheck list.")
}

fn App.is_open(self, id: SignalId) -> Bool { @desk.charts.chart_of(id.source).open?.id == id }

// `row` is the range's place in the list, to go back to.
pub fn App.ask_about_removal(edit self, id: SignalId, row: Size) {
  if @is_open(id) { return @refuse(still_open) }
  @mode = :confirming_removal(id, row)
}

pub fn App.remove_recheck(edit self, id: SignalId) {
  // A correction can open the signal again while the question is on the screen.
  if @is_open(id) { return @refuse(still_open) }

  @desk.remove_recheck(id) catch e { return @refuse("Not removed: {e}") }
  @notice = :done("{id.source.title()}: the signal from tray {id.raised_at} is off the list.")
}

pub fn App.ask_about_swap(edit self) {
  :mold(mold) = @source else return @refuse(no_mold)
  if @cursor_index() is some(cursor) and cursor < @samples().size - 1 {
    after_tray = @samples()[cursor].tray
    if @desk.late_swap_refusal(mold, after_tray) is some(reason) {
      return @refuse(reason.message())
    }

    @mode = :confirming_swap(mold, :late(after_tray))
  } else {
    @mode = :confirming_swap(mold, :now)
  }
}

pub fn App.record_swap(edit self) {
  // It records the late swap that was asked about and says so, or records none and says that.
  claim if old @mode is :confirming_swap(mold, :late(tray)) {
    if @notice is some(:done(_)) {
      @desk.log.adds_swap_to(old @desk.log, mold, tray)
    } else {
      @notice is some(:refused(_)) and @desk.log.swaps == old @desk.log.swaps
    }
  }

  :confirming_swap(mold, timing) = @mode else return
  @mode = :watching
  (tray, next_step) = {
    match timing {
      :now => (@desk.record_swap(mold), "Press o for its own baseline.")
      :late(after_tray) => {
        @desk.record_late_swap(mold, after_tray)
        (after_tray, "Its own baseline: End, then o.")
      }
    }
  } catch e {
    return match e {
      NoSamples(_) => @refuse(no_samples)
      OutOfOrder(reason) => @refuse(reason.message())
      SaveError(reason) => @refuse("Not recorded: {reason}")
    }
  }

  @notice = :done("Mold {mold}: swap recorded after tray {tray}. {next_step}")
}

// Starts with the samples that lead up to the cursor.
pub fn App.choose_baseline(edit self) {
  cursor = @cursor_index() else return @refuse(no_samples)
  period = @samples()[..cursor + 1].last_items(proposal.advised_samples)
  @mode = :choosing_baseline(Proposal.whole(@samples(), period[0].tray, @samples()[cursor].tray))
}

// Starts with the mold's samples that lead up to the cursor, since its last swap.
pub fn App.choose_own(edit self) {
  :mold(mold) = @source else return @refuse("Only a mold has its own baseline. {no_mold}")
  if not @has_limits() { return @refuse(Refusal.no_baseline.message()) }
  cursor = @cursor_index() else return @refuse(no_samples)

  var trays = sample.trays_holding(@samples()[..cursor + 1], mold)
  if @desk.log.last_swap(mold) is some(swapped_after) { trays.retain(tray => tray > swapped_after) }
  last = trays.last() else return @refuse(Refusal.too_short(0).message())
  first = trays.last_items(proposal.advised_samples)[0]
  @mode = :choosing_baseline(@own_proposal(mold, first, last))
}

fn App.own_proposal(self, mold: Mold, first: Tray, last: Tray) -> Proposal {
  in_force = @desk.baseline_for_next_sample() else panic("no approval is ever lost")
  Proposal.own(@samples(), in_force, @desk.log.replaced_molds(), mold, first, last)
}

// Works out the same kind of baseline from these trays, as the samples now are.
fn App.propose_again(edit self, shown: Proposal, first: Tray, last: Tray) {
  @mode = :choosing_baseline(match shown.kind {
    :whole => Proposal.whole(@samples(), first, last)
    :own(details) => @own_proposal(details.mold, first, last)
  })
}

pub type PeriodEnd = first | last

// Moves one end of the proposed period to the cursor, pushing the other along if they'd cross.
pub fn App.move_period_end(edit self, end: PeriodEnd) {
  :choosing_baseline(shown) = @mode else return
  tray = @samples()[@cursor_index() else return].tray
  match end {
    :first => @propose_again(shown, tray, max(tray, shown.last))
    :last => @propose_again(shown, min(shown.first, tray), tray)
  }
}

// Why the proposal can't be approved just now, whatever its figures are. Open signals and swaps can
// refuse an own baseline, but a whole one only gets a warning of them.
pub fn App.refusal_of(self, shown: Proposal) -> Refusal? {
  match shown.kind {
    :whole => none
    :own(details) => @desk.own_refusal(details.mold, shown.first)
  }
}

pub fn App.approve_baseline(edit self) {
  :choosing_baseline(shown) = copy @mode else return

  // Only an own baseline checks the file again, since a signal that has just opened refuses it.
  if shown.kind is :own(_) { @refresh() }

  @propose_again(shown, shown.first, shown.last)
  if @refusal_of(shown) is some(reason) { return @refuse(reason.message()) }
  if @mode != :choosing_baseline(shown) { return @refuse(period_changed) }

  match shown.outcome {
    :usable(figures) => @approve(figures)
    :unusable(reason) => @refuse(reason)
  }
}

fn App.approve(edit self, figures: Figures) {
  {
    if figures.own is some(own) {
      @desk.approve_own(own)
      @notice =
        :done("Mold {own.mold}: its own baseline is approved. It stays until you approve another.")
    } else {
      @desk.approve(figures.limits)
      @notice = :done("Baseline approved. These limits stay until you approve another.")
    }
  } catch e {
    return match e {
      Refusal(reason) => @refuse(reason.message())
      SaveError(reason) => @refuse("Not approved: {reason}")
    }
  }

  @mode = :watching
  @cursor = none
}

fn App.refuse(edit self, take reason: Text) { @notice = :refused(reason) }
