// What's normal for each mold and for the furnace, worked out from a period of samples.
part blame, own

import ./compare
import ./sample {
  Amount, Measure, Mold, PerMeasure, Sample, Source, Tray, mold_count, source_count,
}

// With fewer tumblers from a mold, its center line is too uncertain to judge a run by.
pub const fewest_tumblers = 10

const furnace_limit_sigmas = 3

// There are 24 mold charts, so at the usual 3 sigma one of them would raise a false alarm about
// every 15 samples.
const mold_limit_sigmas = 4

// These hold whatever Amounts can give, and keep arithmetic on a saved baseline in range.
type Center = Int where -10_000_000_000 <= it <= 10_000_000_000
type Spread = Int where 1 <= it <= 100_000_000_000

// A chart's limits are `reach` either side of its center line.
pub data Limits { center: Center, sigma: Spread, reach: Spread }

// `usual` has each mold's mean amount, from mold 1, and `limits` goes by `Source.index`.
pub data Normal { usual: [Amount; mold_count], limits: [Limits; source_count] }

pub data Baseline { first_tray: Tray, last_tray: Tray, normals: PerMeasure<Normal> }

// Where a sample falls on one chart. `offset` is its distance above the center line.
pub data Position { offset: Int, sigma: Spread, reach: Spread }

// One sample on both of a source's charts.
pub data Point { tray: Tray, positions: PerMeasure<Position> }

pub type Unusable = too_few(mold: Mold, count: Size) | no_variation(Measure)

pub fn Unusable.message(self) -> Text {
  match self {
    :too_few(mold, count) =>
      "A baseline needs {fewest_tumblers} tumblers from each mold, and mold {mold} has {count}."
    :no_variation(measure) => "The {measure.name} doesn't vary between tumblers in this period."
  }
}

pub fn Position.is_outside(self) -> Bool { @offset > @reach or @offset < -@reach }

pub fn Point.is_outside(self) -> Bool {
  @positions.weight.is_outside() or @positions.diameter.is_outside()
}

pub fn Baseline.of(period: [Sample]) -> Baseline {
  normals = PerMeasure { weight: normal(period, :weight), diameter: normal(period, :diameter) }
  Baseline { first_tray: period[0].tray, last_tray: period[period.size - 1].tray, normals }
}

pub fn Baseline.point(self, taken: Sample, source: Source) -> Point? {
  claim never panics

  // There's a point unless the sample lacks this mold, or has too few molds to compare.
  claim (result is not none)
    == (taken.tumblers.size >= 3
      and if source is :mold(mold) {
        any tumbler in taken.tumblers { tumbler.mold == mold }
      })

  // It has the baseline's limits, whatever the sample holds.
  claim if result is some(point) {
    point.tray == taken.tray and every measure: Measure {
      position = point.positions.get(measure)
      limits = @normals.get(measure).limits[source.index()]
      position.sigma == limits.sigma and position.reach == limits.reach
    }
  }

  weight = try @position(taken, source, :weight)
  diameter = try @position(taken, source, :diameter)
  Point { tray: taken.tray, positions: PerMeasure { weight, diameter } }
}

fn Baseline.position(self, taken: Sample, source: Source, measure: Measure) -> Position? {
  approved = @normals.get(measure)
  Limits { center, sigma, reach } = approved.limits[source.index()]
  plotted = if source is :furnace {
    change(approved.usual, approved.furnace_sample(taken, measure), source, measure)
  } else {
    change(approved.usual, taken, source, measure)
  }

  Position { offset: (try plotted) - center, sigma, reach }
}

// The tumblers that the furnace's point comes from. Worn molds pull even a median to their side, by
// enough to make a run. But if half of the molds are off, there's no telling which are sound.
fn Normal.furnace_sample(self, taken: Sample, measure: Measure) -> Sample {
  rest = taken.without(@molds_outside(taken, measure))
  left = rest.tumblers.size
  if left >= compare.fewest_molds and 2 * left > taken.tumblers.size { rest } else { taken }
}

fn Normal.molds_outside(self, taken: Sample, measure: Measure) -> List<Mold> {
  claim never panics
  claim every mold: Mold { result.has(mold) == @is_past_a_limit(taken, mold, measure) }

  if taken.tumblers.size < compare.fewest_molds { return [] }

  deviations = deviations_of(@usual, taken, measure)
  plotted = compare.own_changes(deviations)
  var molds = List<Mold>()
  for mold in 1..mold_count + 1 {
    invariant every other: Mold {
      molds.has(other) == (other < mold and @is_past_a_limit(taken, other, measure))
    }

    at = taken.tumblers.find_where(tumbler => tumbler.mold == mold) else continue
    proof compare.own_changes_agree(deviations, at)
    Limits { center, reach, .. } = @limits[mold]
    if plotted[at] > center + reach or plotted[at] < center - reach { molds.push(mold) }
  }

  molds
}

spec fn Normal.is_past_a_limit(self, taken: Sample, mold: Mold, measure: Measure) -> Bool {
  change(@usual, taken, :mold(mold), measure) is some(plotted)
    and (plotted - @limits[mold].center).abs() > @limits[mold].reach
}

// How far a source is from its usual amounts, going by all of these tumblers.
fn change(usual: [Amount; mold_count], taken: Sample, source: Source, measure: Measure) -> Int? {
  claim never panics

  if taken.tumblers.size < compare.fewest_molds { return none }

  deviations = deviations_of(usual, taken, measure)
  :mold(mold) = source else return compare.shared_change(deviations)
  compare.own_change(deviations, try taken.tumblers.find_where(tumbler => tumbler.mold == mold))
}

fn changes(
  usual: [Amount; mold_count],
  period: [Sample],
  source: Source,
  measure: Measure,
) -> List<Int> {
  period.filter_map(taken => change(usual, taken, source, measure))
}

fn deviations_of(usual: [Amount; mold_count], taken: Sample, measure: Measure) -> List<Int> {
  taken.tumblers.map(tumbler => tumbler.amounts.get(measure) - usual[tumbler.mold - 1])
}

fn normal(period: [Sample], measure: Measure) -> Normal {
  comparable = period.filter(taken => taken.tumblers.size >= compare.fewest_molds)
  usual = usual_amounts(comparable, measure)
  series =
    List.filled_by(source_count, index => changes(usual, comparable, Source.at(index), measure))

  // The molds share one sigma, which is a far steadier estimate than one for each would be.
  mold_sigma = pooled_sigma(series[1..])
  if mold_sigma == 0 { fail Unusable.no_variation(measure) }

  // The median of a dozen molds wanders by about a third of their sigma even if the furnace is
  // perfectly steady, so any less than that was luck.
  furnace_sigma = max(pooled_sigma(series[..1]), mold_sigma.ceil_div(3))

  var limits = [limits_for(series[0], furnace_sigma, furnace_limit_sigmas); source_count]
  for mold in 1..=mold_count {
    limits[mold] = limits_for(series[mold], mold_sigma, mold_limit_sigmas)
  }

  Normal { usual, limits }
}

fn usual_amounts(period: [Sample], measure: Measure) -> [Amount; mold_count] {
  var usual: [Amount; mold_count] = [1; mold_count]
  for mold in 1..=mold_count {
    amounts: List<Int> = period.filter_map(taken => taken.amount(mold, measure))
    if amounts.size < fewest_tumblers { fail Unusable.too_few(mold, amounts.size) }
    usual[mold - 1] = mean(amounts)
  }

  usual
}

fn limits_for(values: [Int], sigma: Int, sigmas: Int) -> Limits {
  Limits { center: mean(values), sigma, reach: sigma * sigmas }
}

// Rounds to the nearest whole number.
fn mean(values: [Int]) -> Int { (2 * values.sum() + values.size).floor_div(2 * values.size) }

// The standard deviation of several series, each about its own mean.
fn pooled_sigma(series: [List<Int>]) -> Int {
  var squares = 0.0
  for values in series {
    center = F64(values.sum()) / F64(values.size)
    for value in values { squares += (F64(value) - center).powi(2) }
  }

  degrees_of_freedom = series.sum(values => values.size - 1)
  (squares / F64(degrees_of_freedom)).sqrt().round().to_int() else panic("amounts are bounded")
}
