// The charts of the furnace and of every mold.
import ./baseline { Baseline }
import ./chart { Chart, Context, Signal, SignalId }
import ./logbook { Logbook }
import ./sample { Mold, Sample, Source, Tray, source_count }

pub type Monitor { charts: List<Chart> } where charts.size == source_count
  claim every index, plotted in @charts { plotted.source.index() == index }

pub fn Monitor.of(samples: [Sample], log: Logbook) -> Monitor {
  proved require sample.is_in_tray_order(samples)

  claim result.has_judged(samples, log)

  charts = List.filled_by(source_count, index => Chart.new(Source.at(index)))
  var watching = Monitor { charts }
  watching.catch_up(samples, 0, log)
  watching
}

pub fn Monitor.chart_of(self, source: Source) -> read Chart { @charts[source.index()] }

spec fn Monitor.ends_before(self, tray: Int) -> Bool {
  every plotted in @charts { plotted.ends_before(tray) }
}

// Judges the samples that come after the first `known`.
pub fn Monitor.catch_up(edit self, samples: [Sample], known: Size, log: Logbook) {
  proved require sample.is_in_tray_order(samples)
  proved require known <= samples.size and @has_judged(samples[..known], log)

  claim @has_judged(samples, log)

  for at in known..samples.size { @add(samples[at], log) }
}

fn Monitor.add(edit self, taken: Sample, log: Logbook) {
  proved require @ends_before(taken.tray)

  claim @ends_before(taken.tray + 1)
  claim every source: Source {
    judged((old self).chart_of(source), taken, log) == @chart_of(source)
  }

  limits = log.baseline_for(taken.tray) else return
  for edit plotted in @charts { judge(edit plotted, taken, limits, log) }
}

fn judge(edit plotted: Chart, taken: Sample, limits: Baseline, log: Logbook) {
  proved require plotted.ends_before(taken.tray), log.baseline_for(taken.tray) == limits

  claim plotted.ends_before(taken.tray + 1) and plotted.source == old plotted.source
  claim judged(old plotted, taken, log) == plotted

  // No renewal or earlier signal lets glass that's outside its limits get by. There's a range that
  // has its tray, the unsampled ones before it, and all that come after.
  claim every tray: Tray {
    if limits.point(taken, plotted.source) is some(point)
        and point.is_outside()
        and log.approval_for(taken.tray) is some(approval)
        and taken.tray > approval.watched_after
        and log.period_for(plotted.source, taken.tray) is some(period)
        and tray > period.last
        and (old plotted).ends_before(tray) {
      plotted.open is some(signal) and signal.trays.has(tray)
    }
  }

  point = limits.point(taken, plotted.source) else return
  approval = log.approval_for(taken.tray) else panic("the limits were approved")
  period = log.period_for(plotted.source, taken.tray) else panic("the limits were approved")
  context = Context {
    approved_through: period.last,
    watched_after: approval.watched_after,
    renewed_after: log.renewal_before(plotted.source, taken.tray),
    kept: log.kept_at(plotted.source, taken.tray),
  }

  plotted.add(point, context)
  prove (old plotted).with_point(point, context) == plotted
  proof chart.outlier_is_not_quiet(plotted.points, point, context)
}

// The newest comes first.
pub fn Monitor.signals(self) -> List<Signal> {
  claim every signal: Signal { result.has(signal) == @has_signal(signal) }

  var signals = @charts.flat_map(plotted => plotted.signals())
  signals.sort_by_int(signal => -signal.id.raised_at)
  signals
}

pub spec fn Monitor.has_signal(self, signal: Signal) -> Bool {
  @chart_of(signal.id.source).has_signal(signal)
}

pub proof fn Monitor.ids_are_unique(self) {
  claim every one: Signal {
    every other: Signal {
      if @has_signal(one) and @has_signal(other) and one.id == other.id { one == other }
    }
  }
}

pub fn Monitor.signal(self, id: SignalId) -> read Signal? {
  plotted = @chart_of(id.source)
  if plotted.open is some(signal) and signal.id == id { return signal }
  plotted.ended.last_where(signal => signal.id == id)
}

// A chart after one more sample, which is judged against the limits approved for its tray. It's
// none if the sample is out of order.
spec fn judged(plotted: Chart, taken: Sample, log: Logbook) -> Chart? {
  if log.approval_for(taken.tray) is none { return plotted }
  point = log.baseline_for(taken.tray)?.point(taken, plotted.source) else return plotted
  plotted.with_point(point, try context_at(plotted.source, taken.tray, log))
}

spec fn context_at(source: Source, tray: Tray, log: Logbook) -> Context? {
  Context {
    approved_through: (try log.period_for(source, tray)).last,
    watched_after: (try log.approval_for(tray)).watched_after,
    renewed_after: log.renewal_before(source, tray),
    kept: log.kept_at(source, tray),
  }
}

// A source's chart after all of these samples.
spec fn replayed(source: Source, samples: [Sample], log: Logbook) -> Chart? {
  claim if result is some(plotted) { plotted.source == source }

  latest = samples.last() else return Chart.new(source)
  judged(try replayed(source, samples[..samples.size - 1], log), latest, log)
}

// Every chart has judged each of these samples once, in order, and no others.
pub spec fn Monitor.has_judged(self, samples: [Sample], log: Logbook) -> Bool {
  @ends_before(sample.tray_after(samples))
    and every source: Source { replayed(source, samples, log) == @chart_of(source) }
}

// Charts still stand after a decision that changes no judged tray's limits or mold.
pub proof fn Monitor.still_stands(self, samples: [Sample], before: Logbook, after: Logbook) {
  require @has_judged(samples, before)
  require every taken in samples { before.agrees_on(taken.tray, after) }

  claim @has_judged(samples, after)

  prove every source: Source {
    replayed(source, samples, before) == replayed(source, samples, after)
  } by {
    replays_agree(source, samples, before, after)
  }
}

proof fn replays_agree(source: Source, samples: [Sample], before: Logbook, after: Logbook) {
  require every taken in samples { before.agrees_on(taken.tray, after) }

  claim replayed(source, samples, before) == replayed(source, samples, after)

  latest = samples.last() else return
  replays_agree(source, samples[..samples.size - 1], before, after)
  before.gives_same_limits(latest.tray, after)
}

// A chart is the same whatever swaps the other molds have had.
pub proof fn ignores_other_swaps(
  source: Source,
  samples: [Sample],
  before: Logbook,
  after: Logbook,
) {
  require after.approvals == before.approvals, after.own_approvals == before.own_approvals
  require every tray: Tray {
    before.swap_before(source, tray) == after.swap_before(source, tray)
      and before.kept_at(source, tray) == after.kept_at(source, tray)
  }

  claim replayed(source, samples, before) == replayed(source, samples, after)

  latest = samples.last() else return
  ignores_other_swaps(source, samples[..samples.size - 1], before, after)

  // Besides the kept patterns, these four are all that `judged` reads from a logbook.
  prove before.approval_for(latest.tray) == after.approval_for(latest.tray)
  prove before.baseline_for(latest.tray) == after.baseline_for(latest.tray)
  prove before.period_for(source, latest.tray) == after.period_for(source, latest.tray)
  prove before.renewal_before(source, latest.tray) == after.renewal_before(source, latest.tray)
}

// After a late swap, a mold's chart has every signal that it had.
pub proof fn late_swap_erases_no_signal(
  mold: Mold,
  after_tray: Tray,
  samples: [Sample],
  before: Logbook,
  after: Logbook,
  was: Chart,
  now: Chart,
) {
  require sample.is_in_tray_order(samples)
  require replayed(:mold(mold), samples, before) == was,
    replayed(:mold(mold), samples, after) == now
  require after.approvals == before.approvals, after.own_approvals == before.own_approvals
  require after.adds_swap_to(before, mold, after_tray),
    not before.is_swapped_after(mold, after_tray)
  require after.keeps_patterns_of(was, before, after_tray)

  claim every id: SignalId { not was.has_id(id) or now.has_id(id) }

  replay_keeps_signals(:mold(mold), samples, before, after, was, now)
}

spec fn is_late_at(tray: Tray, before: Logbook, after: Logbook, was: Chart) -> Bool {
  earlier = context_at(was.source, tray, before) else return true
  later = context_at(was.source, tray, after) else return true
  later.is_late_form_of(earlier, was, tray)
}

proof fn replay_keeps_signals(
  source: Source,
  samples: [Sample],
  before: Logbook,
  after: Logbook,
  was: Chart,
  now: Chart,
) {
  require sample.is_in_tray_order(samples)
  require replayed(source, samples, before) == was, replayed(source, samples, after) == now
  require after.approvals == before.approvals, after.own_approvals == before.own_approvals
  require every taken in samples { is_late_at(taken.tray, before, after, was) }

  claim now.keeps_signals_of(was)

  latest = samples.last() else return
  rest = samples[..samples.size - 1]
  was_shorter = replayed(source, rest, before) else return
  now_shorter = replayed(source, rest, after) else return
  prove before.baseline_for(latest.tray) == after.baseline_for(latest.tray)
  point = before.baseline_for(latest.tray)?.point(latest, source) else {
    replay_keeps_signals(source, rest, before, after, was_shorter, now_shorter)
    return
  }

  earlier = context_at(source, latest.tray, before) else return
  later = context_at(source, latest.tray, after) else return
  chart.raises_only_at_its_tray(was_shorter, point, earlier, was)
  prove every taken in rest { is_late_at(taken.tray, before, after, was_shorter) } by {
    prove taken.tray != point.tray and is_late_at(taken.tray, before, after, was)
  }

  replay_keeps_signals(source, rest, before, after, was_shorter, now_shorter)
  chart.next_point_keeps_signals(point, was_shorter, now_shorter, earlier, later, was, now)
}
