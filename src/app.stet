// What the inspector is looking at, and what they can do. This knows nothing of keys or layout.
import ./baseline { Baseline }
import ./proposal { Proposal }
import ./sample { Measure, Sample, Source, Tray, source_count }
import ./station { Station }

pub type Mode = watching | choosing_baseline(Proposal) | listing_skipped

pub type Notice = done(Text) | refused(Text)

pub data App {
  desk: Station,
  mode: Mode = :watching,
  source: Source = :furnace,
  measure: Measure = :weight,
  // The tray under the cursor, or none to follow the latest.
  cursor: Tray? = none,
  // How the last action went.
  notice: Notice? = none,
}

pub fn App.new(take desk: Station) -> App { App { desk } }

pub fn App.samples(self) -> [Sample] { @desk.gauge.samples }

// The baseline that a tray is drawn against. A proposal is only drawn, and judges nothing.
pub fn App.baseline_for(self, tray: Tray) -> Baseline? {
  :choosing_baseline(proposed) = @mode else return @desk.log.approval_for(tray)?.baseline
  if proposed.outcome is :usable(limits, _) { limits } else { none }
}

pub fn App.is_in_baseline(self, tray: Tray) -> Bool {
  if @mode is :choosing_baseline(proposed) { return proposed.first <= tray <= proposed.last }
  @desk.log.approvals.last()?.baseline is some(limits)
    and limits.first_tray <= tray <= limits.last_tray
}

pub fn App.has_limits(self) -> Bool { @baseline_for(0) is not none }

// The index of the sample under the cursor, if there are any.
pub fn App.cursor_index(self) -> Size? {
  last = try Size.of(@samples().size - 1)
  tray = @cursor else return last
  min(@samples().partition_point(taken => taken.tray < tray), last)
}

pub fn App.step_cursor(edit self, steps: Int) {
  from = @cursor_index() else return
  to = max(from + steps, 0)
  @cursor = if to < @samples().size - 1 { @samples()[to].tray } else { none }
}

pub fn App.step_source(edit self, steps: Int) {
  @source = Source.at((@source.index() + steps).floor_mod(source_count))
}

pub fn App.switch_measure(edit self) {
  @measure = if @measure is :weight { :diameter } else { :weight }
}

// Starts with the samples that lead up to the cursor.
pub fn App.choose_baseline(edit self) {
  cursor = @cursor_index() else return @refuse("There are no samples yet.")
  period = @samples()[..cursor + 1].last_items(proposal.advised_samples)
  @propose(period[0].tray, @samples()[cursor].tray)
}

pub type PeriodEnd = first | last

// Moves one end of the proposed period to the cursor, pushing the other along if they'd cross.
pub fn App.move_period_end(edit self, end: PeriodEnd) {
  :choosing_baseline(Proposal { first, last, .. }) = @mode else return
  tray = @samples()[@cursor_index() else return].tray
  match end {
    :first => @propose(tray, max(tray, last))
    :last => @propose(min(first, tray), tray)
  }
}

fn App.propose(edit self, first: Tray, last: Tray) {
  @mode = :choosing_baseline(Proposal.of(@samples(), first, last))
}

pub fn App.approve_baseline(edit self) {
  :choosing_baseline(shown) = @mode else return
  if Proposal.of(@samples(), shown.first, shown.last) != shown {
    @propose(shown.first, shown.last)
    return @refuse("This period's measurements have changed. Look again before you approve it.")
  }

  limits = match shown.outcome {
    :usable(limits, _) => limits
    :unusable(reason) => return @refuse(reason.message())
  }

  @desk.approve(limits) catch e { return @refuse("Not approved: {e}") }
  @mode = :watching
  @cursor = none
  @notice = :done("Baseline approved. These limits stay until you approve another.")
}

fn App.refuse(edit self, take reason: Text) { @notice = :refused(reason) }
