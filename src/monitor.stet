// The charts of the furnace and of every mold.
part rejudging, replay

import ./baseline { Baseline }
import ./chart { Chart, Context, Signal, SignalId }
import ./logbook { Logbook }
import ./sample { Mold, Sample, Source, Tray, source_count }

pub type Monitor { charts: List<Chart> } where charts.size == source_count
  claim every index, plotted in @charts { plotted.source.index() == index }

pub fn Monitor.of(samples: [Sample], log: Logbook) -> Monitor {
  proved require sample.is_in_tray_order(samples)

  claim result.has_judged(samples, log)

  charts = List.filled_by(source_count, index => Chart.new(Source.at(index)))
  var watching = Monitor { charts }
  watching.catch_up(samples, 0, log)
  watching
}

pub fn Monitor.chart_of(self, source: Source) -> read Chart { @charts[source.index()] }

// Judges the samples that come after the first `known`.
pub fn Monitor.catch_up(edit self, samples: [Sample], known: Size, log: Logbook) {
  proved require sample.is_in_tray_order(samples)
  proved require known <= samples.size and @has_judged(samples[..known], log)

  claim @has_judged(samples, log)

  for at in known..samples.size { @add(samples[at], log) }
}

fn Monitor.add(edit self, taken: Sample, log: Logbook) {
  proved require @ends_before(taken.tray)

  claim @ends_before(taken.tray + 1)
  claim every source: Source {
    judged((old self).chart_of(source), taken, log) == @chart_of(source)
  }

  limits = log.baseline_for(taken.tray) else return
  for edit plotted in @charts { judge(edit plotted, taken, limits, log) }
}

fn judge(edit plotted: Chart, taken: Sample, limits: Baseline, log: Logbook) {
  proved require plotted.ends_before(taken.tray), log.baseline_for(taken.tray) == limits

  claim plotted.ends_before(taken.tray + 1) and plotted.source == old plotted.source
  claim judged(old plotted, taken, log) == plotted

  // No renewal or earlier signal lets glass that's outside its limits get by. There's a range that
  // has its tray, the unsampled ones before it, and all that come after.
  claim every tray: Tray {
    if limits.point(taken, plotted.source) is some(point)
        and point.is_outside()
        and log.approval_for(taken.tray) is some(approval)
        and taken.tray > approval.watched_after
        and log.period_for(plotted.source, taken.tray) is some(period)
        and tray > period.last
        and (old plotted).ends_before(tray) {
      plotted.open is some(signal) and signal.trays.has(tray)
    }
  }

  point = limits.point(taken, plotted.source) else return
  approval = log.approval_for(taken.tray) else panic("the limits were approved")
  period = log.period_for(plotted.source, taken.tray) else panic("the limits were approved")
  context = Context {
    approved_through: period.last,
    watched_after: approval.watched_after,
    renewed_after: log.renewal_before(plotted.source, taken.tray),
    kept: log.kept_at(plotted.source, taken.tray),
  }

  plotted.add(point, context)
  prove (old plotted).with_point(point, context) == plotted
  proof chart.outlier_is_not_quiet(plotted.points, point, context)
}

// The newest comes first.
pub fn Monitor.signals(self) -> List<Signal> {
  claim every signal: Signal { result.has(signal) == @has_signal(signal) }

  var signals = @charts.flat_map(plotted => plotted.signals())
  signals.sort_by_int(signal => -signal.id.raised_at)
  signals
}

pub spec fn Monitor.has_signal(self, signal: Signal) -> Bool {
  @chart_of(signal.id.source).has_signal(signal)
}

pub proof fn Monitor.ids_are_unique(self) {
  claim every one: Signal {
    every other: Signal {
      if @has_signal(one) and @has_signal(other) and one.id == other.id { one == other }
    }
  }
}

pub fn Monitor.signal(self, id: SignalId) -> read Signal? {
  plotted = @chart_of(id.source)
  if plotted.open is some(signal) and signal.id == id { return signal }
  plotted.ended.last_where(signal => signal.id == id)
}
