// What the charts should be, for the claims: each sample judged in turn, against the logbook.
part of monitor

// Every chart has judged each of these samples once, in order, and no others.
pub spec fn Monitor.has_judged(self, samples: [Sample], log: Logbook) -> Bool {
  @ends_before(sample.tray_after(samples))
    and every source: Source { replayed(source, samples, log) == @chart_of(source) }
}

spec fn Monitor.ends_before(self, tray: Int) -> Bool {
  every plotted in @charts { plotted.ends_before(tray) }
}

// A source's chart after all of these samples.
spec fn replayed(source: Source, samples: [Sample], log: Logbook) -> Chart? {
  claim if result is some(plotted) { plotted.source == source }

  latest = samples.last() else return Chart.new(source)
  judged(try replayed(source, samples[..samples.size - 1], log), latest, log)
}

// A chart after one more sample, which is judged against the limits approved for its tray. It's
// none if the sample is out of order.
spec fn judged(plotted: Chart, taken: Sample, log: Logbook) -> Chart? {
  if log.approval_for(taken.tray) is none { return plotted }
  point = log.baseline_for(taken.tray)?.point(taken, plotted.source) else return plotted
  plotted.with_point(point, try context_at(plotted.source, taken.tray, log))
}

spec fn context_at(source: Source, tray: Tray, log: Logbook) -> Context? {
  Context {
    approved_through: (try log.period_for(source, tray)).last,
    watched_after: (try log.approval_for(tray)).watched_after,
    renewed_after: log.renewal_before(source, tray),
    kept: log.kept_at(source, tray),
  }
}

// Charts still stand after a decision that changes no judged tray's limits or mold.
pub proof fn Monitor.still_stands(self, samples: [Sample], before: Logbook, after: Logbook) {
  require @has_judged(samples, before)
  require every taken in samples { before.agrees_on(taken.tray, after) }

  claim @has_judged(samples, after)

  prove every source: Source {
    replayed(source, samples, before) == replayed(source, samples, after)
  } by {
    replays_agree(source, samples, before, after)
  }
}

proof fn replays_agree(source: Source, samples: [Sample], before: Logbook, after: Logbook) {
  require every taken in samples { before.agrees_on(taken.tray, after) }

  claim replayed(source, samples, before) == replayed(source, samples, after)

  latest = samples.last() else return
  replays_agree(source, samples[..samples.size - 1], before, after)
  before.gives_same_limits(latest.tray, after)
}
