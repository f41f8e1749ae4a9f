// The charts of the furnace and of every mold.
import ./chart { Chart, Context, Signal, SignalId }
import ./logbook { Approval, Logbook }
import ./sample { Sample, Source, source_count }

pub type Monitor { charts: List<Chart> } where charts.size == source_count
  claim every index, plotted in @charts { plotted.source.index() == index }

pub fn Monitor.of(samples: [Sample], log: Logbook) -> Monitor {
  proved require sample.is_in_tray_order(samples)

  claim result.ends_before(sample.tray_after(samples))

  charts = List.filled_by(source_count, index => Chart.new(Source.at(index)))
  var watching = Monitor { charts }
  for at, taken in samples {
    invariant watching.ends_before(sample.tray_after(samples[..at]))

    watching.add(taken, log)
  }

  watching
}

pub fn Monitor.chart_of(self, source: Source) -> read Chart { @charts[source.index()] }

pub spec fn Monitor.ends_before(self, tray: Int) -> Bool {
  every plotted in @charts { plotted.ends_before(tray) }
}

pub fn Monitor.add(edit self, taken: Sample, log: Logbook) {
  proved require @ends_before(taken.tray)

  claim @ends_before(taken.tray + 1)
  claim every source: Source {
    judged((old self).chart_of(source), taken, log) == @chart_of(source)
  }

  approval = log.approval_for(taken.tray) else return
  for edit plotted in @charts { judge(edit plotted, taken, approval, log) }
}

fn judge(edit plotted: Chart, taken: Sample, approval: Approval, log: Logbook) {
  proved require plotted.ends_before(taken.tray), log.approval_for(taken.tray) == approval

  claim plotted.ends_before(taken.tray + 1) and plotted.source == old plotted.source
  claim judged(old plotted, taken, log) == plotted

  point = approval.baseline.point(taken, plotted.source) else return
  context = Context {
    approved_through: approval.baseline.last_tray,
    watched_after: approval.watched_after,
    swapped_after: log.swap_before(plotted.source, taken.tray),
  }

  plotted.add(point, context)
}

// The newest comes first.
pub fn Monitor.signals(self) -> List<Signal> {
  var signals = @charts.flat_map(plotted => plotted.signals())
  signals.sort_by_int(signal => -signal.id.raised_at)
  signals
}

pub fn Monitor.signal(self, id: SignalId) -> read Signal? {
  plotted = @chart_of(id.source)
  if plotted.open is some(signal) and signal.id == id { return signal }
  plotted.ended.last_where(signal => signal.id == id)
}

// A chart after one more sample, which is judged against the limits approved for its tray. It's
// none if the sample is out of order.
spec fn judged(plotted: Chart, taken: Sample, log: Logbook) -> Chart? {
  approval = log.approval_for(taken.tray) else return plotted
  point = approval.baseline.point(taken, plotted.source) else return plotted
  plotted.with_point(point, Context {
    approved_through: approval.baseline.last_tray,
    watched_after: approval.watched_after,
    swapped_after: log.swap_before(plotted.source, taken.tray),
  })
}
