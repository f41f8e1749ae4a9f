// Chooses what a chart shows for each sample.
import ./app { App }
import ./plot { Column, Mark }
import ./sample { Measure, Sample, Source, Tray }

pub fn columns(state: App, source: Source, samples: [Sample]) -> List<Column> {
  samples.map(taken => column(state, source, taken))
}

pub fn column(state: App, source: Source, taken: Sample) -> Column {
  tray = taken.tray
  mark = mark_for(state, tray)
  limits = state.baseline_for(tray)
    else return Column { tray, value: measured(taken, source, state.measure), reach: none, mark }

  Column {
    tray,
    value: limits.point(taken, source)?.positions.get(state.measure).offset,
    reach: limits.normals.get(state.measure).limits[source.index()].reach,
    mark,
  }
}

fn mark_for(state: App, tray: Tray) -> Mark {
  if state.is_in_baseline(tray) { :baseline } else { :blank }
}

// A mold's amount as the gauge gave it, or for the furnace, the mean of all of them.
pub fn measured(taken: Sample, source: Source, measure: Measure) -> Int? {
  if source is :mold(mold) { return taken.amount(mold, measure) }
  taken.tumblers.sum(tumbler => Int(tumbler.amounts.get(measure))) / taken.tumblers.size
}
