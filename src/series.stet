// Chooses what a chart shows for each sample.
import ./app { App }
import ./chart { Signal }
import ./plot { Column, Mark }
import ./sample { Measure, Sample, Source, Tray }

pub fn columns(state: App, source: Source, samples: [Sample]) -> List<Column> {
  signals = state.desk.charts.chart_of(source).signals()
  samples.map(taken => {
    Column { ..column(state, source, taken), mark: mark_for(state, source, signals, taken.tray) }
  })
}

pub fn column(state: App, source: Source, taken: Sample) -> Column {
  tray = taken.tray
  limits = state.baseline_for(tray)
    else return Column { tray, value: measured(taken, source, state.measure), reach: none }

  Column {
    tray,
    value: limits.point(taken, source)?.positions.get(state.measure).offset,
    reach: limits.normals.get(state.measure).limits[source.index()].reach,
  }
}

fn mark_for(state: App, source: Source, signals: [Signal], tray: Tray) -> Mark {
  swaps = state.desk.log.swaps
  if swaps.any(swapped => swapped.after_tray == tray and source == :mold(swapped.mold)) {
    return :swap
  }

  if signals.any(signal => signal.id.raised_at == tray) { return :signal }
  if state.is_in_baseline(source, tray) { return :baseline }
  if signals.any(signal => signal.trays.has(tray)) { :suspect } else { :blank }
}

// A mold's amount as the gauge gave it, or for the furnace, the mean of all of them.
pub fn measured(taken: Sample, source: Source, measure: Measure) -> Int? {
  if source is :mold(mold) { return taken.amount(mold, measure) }
  taken.tumblers.sum(tumbler => Int(tumbler.amounts.get(measure))) / taken.tumblers.size
}
