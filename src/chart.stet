// One source's points and signals. A problem is one signal for as long as it lasts, however many
// samples, patterns and measures show it.
part rejudging_step

import ./baseline { Point }
import ./rules { Finding }
import ./sample { Measure, Source, Tray }
import ./severity { Severity }

// It takes this many quiet samples to end a signal, so that a shift that hovers around a limit
// isn't reported over and over.
const settling_samples = 8

// A small shift often looks quiet for that long by chance, so a signal that has lasted takes more.
const lasting_settling_samples = 24

// Both ends are included. With no `last`, it takes in every tray from `first` on.
pub data TrayRange { first: Tray, last: Tray? }

pub fn TrayRange.has(self, tray: Tray) -> Bool {
  @first <= tray and (if @last is some(last) { tray <= last } else { true })
}

pub fn TrayRange.text(self) -> Text {
  if @last is some(last) { "{@first}–{last}" } else { "{@first} onward" }
}

pub data SignalId { source: Source, raised_at: Tray }

// A look back for the last good sample before a pattern, which stops at the baseline's period.
pub data Search { finding: Finding, approved_through: Tray }

pub data Signal {
  id: SignalId,
  findings: List<Finding>,
  reached: Severity,
  // What it showed at the tray that raised it.
  raised_by: List<Finding>,
  reached_at_first: Severity,
  // The latest tray whose sample showed a pattern.
  last_seen_at: Tray,
  // The same, leaving out the patterns that a late swap has cut.
  last_uncut_at: Tray? = none,
  trays: TrayRange,
  // The searches that `trays` already allows for. Making them again for each sample of a long fault
  // would take quadratic time.
  searches: List<Search> = [],
}

// The last tray that's in doubt whatever later samples show.
pub fn Signal.suspect_through(self) -> Tray { @trays.last else @last_seen_at }

// What the inspector's decisions mean for one point.
pub data Context {
  // The last tray of the baseline's period, or of the mold's own.
  approved_through: Tray,
  // The baseline judges the trays after this one.
  watched_after: Tray,
  // The last tray before the mold's latest *renewal*, which is a swap or the approval of its own
  // baseline. A chart treats the two alike.
  renewed_after: Tray? = none,
  // The patterns that had raised a signal at this tray when a late swap was recorded. If they still
  // show, they count even though the swap cuts them.
  kept: List<Finding> = [],
}

// Whether the pattern that these points end with began before the renewal.
fn Context.cuts(self, points: [Point], finding: Finding) -> Bool {
  require points.size >= finding.pattern.samples

  @renewed_after is some(tray) and points[points.size - finding.pattern.samples].tray <= tray
}

pub type Chart {
  pub readonly source: Source,
  pub readonly points: List<Point> = [],
  pub readonly ended: List<Signal> = [],
  pub readonly open: Signal? = none,
}
  claim rules.is_in_tray_order(@points)
  // No two signals have the same id, so a decision about one can't be taken for another's.
  claim every signal in @ended { is_raised_on(signal, @source, @points) }
  claim every later in 0..@ended.size {
    every earlier in 0..later { @ended[earlier].id != @ended[later].id }
  }
  claim if @open is some(signal) {
    is_raised_on(signal, @source, @points) and every other in @ended { other.id != signal.id }
  }
  claim if @open is some(signal) {
    @points.last() is some(latest)
      and (signal.last_uncut_at else 0) <= signal.last_seen_at <= latest.tray
  }
  // While a problem lasts, its range takes in every new tray.
  claim if @open is some(signal) { signal.trays.last is none }
  // Repeating a search couldn't take the range any further back.
  claim if @open is some(signal) {
    every search in signal.searches { reaches_back(signal.trays.first, @points, search) }
  }

pub fn Chart.new(source: Source) -> Chart { Chart { source } }

// The oldest comes first.
pub fn Chart.signals(self) -> List<Signal> {
  claim every signal: Signal { result.has(signal) == @has_signal(signal) }

  if @open is some(signal) { @ended + [signal] } else { @ended }
}

pub spec fn Chart.has_signal(self, signal: Signal) -> Bool { @open == signal or @ended.has(signal) }

pub spec fn Chart.ends_before(self, tray: Int) -> Bool {
  every point in @points { point.tray < tray }
}

// Adds the source's next point, which may raise, continue or end a signal.
pub fn Chart.add(edit self, point: Point, context: Context) {
  proved require @ends_before(point.tray)

  claim @points == old @points + [point] and @source == old @source

  // Every pattern is reported.
  claim every finding: Finding {
    if shows(@points, finding, context) {
      @open is some(signal) and signal.findings.has(finding) and signal.last_seen_at == point.tray
    }
  }

  // Each time that a pattern shows, the range goes back to the last good sample before it.
  claim every finding: Finding {
    if shows(@points, finding, context) and @open is some(signal) {
      search = Search { finding, approved_through: context.approved_through }
      reaches_back(signal.trays.first, @points, search)
    }
  }

  // So it has every tray that's after both the previous sample and the baseline's period.
  claim every tray: Tray {
    if not is_quiet(@points, context)
        and tray > context.approved_through
        and (old self).ends_before(tray) {
      @open is some(signal) and signal.trays.has(tray)
    }
  }

  // It goes no further back than some pattern takes it.
  claim if @open is some(signal) {
    signal.trays.first == ((old @open)?.trays.first else point.tray) or any finding: Finding {
      shows(@points, finding, context)
        and signal.trays.first == finding.last_good_tray(@points, context.approved_through) + 1
    }
  }

  // Nothing is reported without a pattern.
  claim if old @open is none {
    @ended == old @ended
      and if @open is some(signal) {
        not is_quiet(@points, context)
          and signal.id == SignalId { source: @source, raised_at: point.tray }
          and signal.reached_at_first == signal.reached
          and every finding: Finding {
            signal.raised_by.has(finding) == shows(@points, finding, context)
          }
      }
  }

  claim if @open is some(signal) {
    every finding in signal.findings {
      shows(@points, finding, context)
        or (old @open is some(before) and before.findings.has(finding))
    }
  }

  // On each measure and side, it has reached the highest degree that it has shown.
  claim if @open is some(signal) {
    every measure: Measure {
      every side: rules.Side {
        before = (old @open)?.reached.degree(measure, side) else 0
        signal.reached.degree(measure, side)
          == max(before, degree_shown(@points, measure, side, context))
      }
    }
  }

  // A renewal has failed once a pattern shows after it, and one that it cut doesn't count.
  claim if @open is some(signal) {
    signal.last_uncut_at
      == if has_uncut_pattern(@points, context) { point.tray } else { (old @open)?.last_uncut_at }
  }

  claim if @open is some(signal) {
    every tray: Tray {
      signal.reached.failed_renewals.has(tray)
        == ((old @open is some(before) and before.reached.failed_renewals.has(tray))
          or (context.renewed_after == tray and has_uncut_pattern(@points, context)))
    }
  }

  // An open signal goes on or ends. It's never raised again, and it keeps its earliest trays.
  claim if old @open is some(before) {
    if @open is some(signal) {
      @ended == old @ended
        and continues(signal, before)
        and (signal == before or not is_quiet(@points, context))
    } else {
      @ended.last() is some(signal)
        and @ended == old @ended + [signal]
        and continues(signal, before)
        and signal.reached == before.reached
        and signal.trays.last is some(last)
        and last >= before.last_seen_at
    }
  }

  // A lull can't split a shift. Unless its mold is renewed, a signal whose patterns have spanned
  // more than one sample stays open until 24 samples have gone by without one.
  claim if old @open is some(before) and not is_blip(before) and @open is none {
    (context.renewed_after is some(tray) and tray >= (before.last_uncut_at else 0))
      or (@points.size >= 24 and @points[@points.size - 24].tray > before.last_seen_at)
  }

  // It ends when the chart has recovered, and no sooner.
  claim if old @open is some(before) {
    (@open is none)
      == (is_quiet(@points, context)
        and (is_cured_by_renewal(before, point, context) or has_settled(before, @points)))
  }

  // Its range then stops just before the sample that showed the recovery.
  claim if old @open is some(before) and @open is none {
    @ended.last()?.trays.last is some(last)
      and if is_cured_by_renewal(before, point, context) {
        last + 1 == point.tray
      } else {
        is_first_settled(last + 1, before, @points)
      }
  }

  @points.push(point)
  found = patterns_shown(@points, context)
  if found.is_empty() { return @end_if_recovered(point, context) }

  prove shows(@points, found[0], context)
  is_uncut = found.any(finding => not context.cuts(@points, finding))
  var reached = @open?.reached else Severity.new()
  reached.add(found, point, if is_uncut { context.renewed_after } else { none })

  var signal = @open.take() else Signal {
    id: SignalId { source: @source, raised_at: point.tray },
    findings: [],
    reached,
    raised_by: found,
    reached_at_first: reached,
    last_seen_at: point.tray,
    trays: TrayRange { first: point.tray, last: none },
  }

  signal.reached = reached
  signal.last_seen_at = point.tray
  if is_uncut { signal.last_uncut_at = point.tray }
  signal.add_findings(found, @points, context.approved_through)
  @open = signal
}

// What `add` makes of this chart, in a form that claims can call.
pub fn Chart.with_point(self, point: Point, context: Context) -> Chart? {
  if @points.last() is some(last) and last.tray >= point.tray { return none }

  var next = copy self
  next.add(point, context)
  next
}

fn Signal.add_findings(edit self, found: [Finding], points: [Point], approved_through: Tray) {
  require every finding in found { points.size >= finding.pattern.samples }
  proved require rules.is_in_tray_order(points)
  proved require every search in @searches { reaches_back(@trays.first, points, search) }

  claim continues(self, old self) and @reached == old @reached
  claim @trays.last == old @trays.last and @last_seen_at == old @last_seen_at
  claim @last_uncut_at == old @last_uncut_at
  claim every finding: Finding {
    @findings.has(finding) == ((old @findings).has(finding) or found.has(finding))
  }

  claim every finding in found { @searches.has(Search { finding, approved_through }) }
  claim every search in @searches { reaches_back(@trays.first, points, search) }
  claim @trays.first == old @trays.first or any finding in found {
    @trays.first == finding.last_good_tray(points, approved_through) + 1
  }

  for finding in found {
    search = Search { finding, approved_through }
    @findings.push_unique(finding)
    if @searches.has(search) { continue }

    @trays.first = min(@trays.first, finding.last_good_tray(points, approved_through) + 1)
    @searches.push(search)
  }
}

spec fn is_raised_on(signal: Signal, source: Source, points: [Point]) -> Bool {
  signal.id.source == source
    and points.last() is some(latest)
    and signal.id.raised_at <= latest.tray
}

spec fn continues(signal: Signal, before: Signal) -> Bool {
  signal.id == before.id
    and signal.raised_by == before.raised_by
    and signal.reached_at_first == before.reached_at_first
    and signal.trays.first <= before.trays.first
    and every finding in before.findings { signal.findings.has(finding) }
}

fn patterns_shown(points: [Point], context: Context) -> List<Finding> {
  proved require rules.is_in_tray_order(points)

  claim every finding: Finding { result.has(finding) == shows(points, finding, context) }

  // Patterns start afresh with new limits or a renewal.
  watched = points_after(points.last_items(rules.longest_pattern), context.watched_after)
  rules.findings(watched)
    .filter(finding => not context.cuts(points, finding) or context.kept.has(finding))
}

fn points_after(points: [Point], tray: Tray) -> [Point] {
  points[(points.find_where(point => point.tray > tray) else points.size)..]
}

fn Chart.end_if_recovered(edit self, latest: Point, context: Context) {
  signal = @open else return
  recovered_at = signal.recovery_by_renewal(latest, context)
    else signal.recovery_by_settling(@points)
    else return

  trays = TrayRange { first: signal.trays.first, last: recovered_at - 1 }
  @ended.push(Signal { ..signal, trays })
  @open = none
}

// A renewal explains a recovery, so one good sample is enough. The renewal alone isn't, since after
// a swap, glass from the mold that came out may still be on its way to the gauge.
fn Signal.recovery_by_renewal(self, latest: Point, context: Context) -> Tray? {
  renewed_after = try context.renewed_after
  has_failed = @last_uncut_at is some(tray) and tray > renewed_after
  if renewed_after < latest.tray and not has_failed and @is_good(latest) {
    latest.tray
  } else {
    none
  }
}

// If the latest points are quiet and average out near the center line, returns the tray of the
// first good one among the earliest eight, or failing that of the eighth.
fn Signal.recovery_by_settling(self, points: [Point]) -> Tray? {
  proved require rules.is_in_tray_order(points)

  claim (result is not none) == has_settled(self, points)
  claim if result is some(tray) {
    tray > @last_seen_at and is_first_settled(tray, self, points)
  }

  needed = if @has_lasted() { lasting_settling_samples } else { settling_samples }
  quiet = points_after(points.last_items(needed), @last_seen_at)
  if quiet.size < needed { return none }

  earliest = quiet[..settling_samples]
  if @leans_in(quiet) or @leans_in(earliest) { return none }

  earliest[earliest.find_where(point => @is_good(point)) else (earliest.size - 1)].tray
}

fn Signal.has_lasted(self) -> Bool {
  @last_seen_at != @id.raised_at or @findings.any(finding => finding.pattern is not :outlier)
}

// Whether the points average over half a sigma toward any of its faults.
fn Signal.leans_in(self, points: [Point]) -> Bool {
  claim result != averages_out(self, points)

  for finding in @findings {
    lean = points.sum(point => finding.lean(point))
    sigmas = points.sum(point => Int(point.positions.get(finding.measure).sigma))
    if 2 * lean > sigmas { return true }
  }

  false
}

fn Signal.is_good(self, point: Point) -> Bool { @findings.all(finding => finding.is_good(point)) }

// The rules as README.md and NOTES.md word them, for the claims.

// The chart ends with this pattern, and all of its points have the same limits. They come after
// the latest renewal too, unless the pattern raised a signal before a late swap was recorded.
spec fn shows(points: [Point], finding: Finding, context: Context) -> Bool {
  begins_after(points, finding, context.watched_after)
    and (context.kept.has(finding) or begins_after(points, finding, context.renewed_after))
}

spec fn begins_after(points: [Point], finding: Finding, start: Tray?) -> Bool {
  rules.ends_with(points, finding)
    and if start is some(tray) { points[points.size - finding.pattern.samples].tray > tray }
}

spec fn has_uncut_pattern(points: [Point], context: Context) -> Bool {
  any finding: Finding {
    shows(points, finding, context) and begins_after(points, finding, context.renewed_after)
  }
}

spec fn Context.fresh_after(self) -> Tray {
  if @renewed_after is some(tray) { max(tray, @watched_after) } else { @watched_after }
}

// The highest degree among the patterns that the chart ends with, on one measure and side.
spec fn degree_shown(points: [Point], measure: Measure, side: rules.Side, context: Context) -> Int {
  if shows(points, Finding { pattern: :outlier, measure, side }, context) {
    latest = points[points.size - 1]
    if rules.toward(side, latest, measure) > 2 * latest.positions.get(measure).reach {
      3
    } else {
      2
    }
  } else if shows(points, Finding { pattern: :run, measure, side }, context)
      or shows(points, Finding { pattern: :trend, measure, side }, context) {
    1
  } else {
    0
  }
}

spec fn is_quiet(points: [Point], context: Context) -> Bool {
  every finding: Finding { not shows(points, finding, context) }
}

pub proof fn outlier_is_not_quiet(points: [Point], latest: Point, context: Context) {
  require points.last() == latest

  claim if latest.is_outside() and latest.tray > context.fresh_after() {
    not is_quiet(points, context)
  }

  measure: Measure = if latest.positions.weight.is_outside() { :weight } else { :diameter }
  side: rules.Side = if latest.positions.get(measure).offset > 0 { :high } else { :low }
  prove if latest.is_outside() and latest.tray > context.fresh_after() {
    shows(points, Finding { pattern: :outlier, measure, side }, context)
  }
}

// A range that starts at `first` leaves out no tray since the baseline's period, or since a good
// sample that comes before the pattern.
spec fn reaches_back(first: Tray, points: [Point], search: Search) -> Bool {
  first <= search.approved_through + 1
    or any at in 0..points.size - search.finding.pattern.samples {
      first <= points[at].tray + 1 and rules.is_good_sample(points[at], search.finding)
    }
}

spec fn is_clear_of(signal: Signal, point: Point) -> Bool {
  every finding in signal.findings { rules.is_good_sample(point, finding) }
}

// It has shown only outliers, all in one sample.
spec fn is_blip(signal: Signal) -> Bool {
  signal.last_seen_at == signal.id.raised_at
    and every finding in signal.findings { finding.pattern is :outlier }
}

// This is a good sample from a mold that was renewed after the signal's last uncut pattern.
spec fn is_cured_by_renewal(signal: Signal, point: Point, context: Context) -> Bool {
  context.renewed_after is some(tray)
    and (signal.last_uncut_at else 0) <= tray < point.tray
    and is_clear_of(signal, point)
}

spec fn quiet_samples_for(signal: Signal) -> Int {
  if is_blip(signal) { 8 } else { 24 }
}

// The latest 8 or 24 samples all come after the signal's last pattern, and both they and the first
// 8 of them average no more than half a sigma toward each of its faults.
spec fn has_settled(signal: Signal, points: [Point]) -> Bool {
  if points.size < quiet_samples_for(signal) { return false }
  quiet = points[points.size - quiet_samples_for(signal)..]
  quiet[0].tray > signal.last_seen_at
    and averages_out(signal, quiet)
    and averages_out(signal, quiet[..8])
}

spec fn averages_out(signal: Signal, points: [Point]) -> Bool {
  every fault in signal.findings {
    2 * points.sum(point => rules.toward(fault.side, point, fault.measure))
      <= points.sum(point => Int(point.positions.get(fault.measure).sigma))
  }
}

// Of those first 8, this is the tray of the first good one, or else of the eighth.
spec fn is_first_settled(tray: Int, signal: Signal, points: [Point]) -> Bool {
  if points.size < quiet_samples_for(signal) { return false }
  quiet = points[points.size - quiet_samples_for(signal)..]
  any at in 0..8 {
    quiet[at].tray == tray
      and (is_clear_of(signal, quiet[at]) or at == 7)
      and every earlier in 0..at { not is_clear_of(signal, quiet[earlier]) }
  }
}
