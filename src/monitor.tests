import random
import ./baseline { Baseline }
import ./rules
import ./sample { PerMeasure, Tumbler }
import ./works { point_at, sample_with, steady }

fn approving(period: [Sample]) -> Logbook {
  var log = Logbook.new()
  log.approve(Baseline.of(period), period[period.size - 1].tray, Moment.epoch())
  log
}

// Sixty samples, where `extra` gives the weight added to a sample's mold.
fn day_with(extra: fn(Int, Int) -> Int) -> List<Sample> {
  List.filled_by(60, index => sample_with(index + 1, mold => extra(index + 1, mold)))
}

fn report(samples: [Sample], log: Logbook) -> List<Text> {
  Monitor.of(samples, log).signals().map(signal => {
    "{signal.id.source.title()}, {signal.trays.text()}: {rules.describe(signal.findings)}"
  })
}

fn report_of(samples: [Sample]) -> List<Text> { report(samples, approving(steady(1, 20))) }

test "nothing is reported on a steady day, or without a baseline" {
  expect report_of(steady(1, 60)).is_empty()
  expect report(day_with((number, _) => 1000 * number), Logbook.new()).is_empty()
}

test "a shift in every mold is one signal, against the furnace" {
  samples = day_with((number, _) => if number > 30 { 5000 } else { 0 })
  expect report_of(samples) == ["Furnace, 301 onward: weight over limit, running high"]
}

test "a mold that wears is the only one reported" {
  samples = day_with((number, mold) => if mold == 7 { 700 * max(number - 30, 0) } else { 0 })

  // The climb's first point is tray 300, and the mold leaned high in tray 290.
  expect report_of(samples) == ["Mold 7, 281 onward: weight over limit, climbing, running high"]
}

// The case of three molds is one of the limits in README.md.
test "with molds out of use, a worn one is reported alone unless only three are left" {
  in_use = each(3..=12)
  var worn = sample_with(21, mold => if mold == 2 { 5000 } else { 0 })
  worn.tumblers.truncate(in_use)
  blamed =
    Monitor.of([worn], approving(steady(1, 20))).signals().map(signal => signal.id.source.title())
  expect blamed.join(", ") == if in_use == 3 { "Mold 1, Mold 2, Mold 3" } else { "Mold 2" }
}

test "a worn mold is still found during a shift in the furnace" {
  samples = day_with((number, mold) => {
    (if number > 30 { 5000 } else { 0 }) - (if mold == 4 and number > 40 { 5000 } else { 0 })
  })

  expect report_of(samples) == [
    "Mold 4, 401 onward: weight under limit, running low",
    "Furnace, 301 onward: weight over limit, running high",
  ]
}

test "a sample that lacks a mold isn't a good sample of it" {
  var samples = day_with((number, mold) => if mold == 7 and number == 33 { 5000 } else { 0 })
  expect report_of(samples) == ["Mold 7, 321–339: weight over limit"]
  for index in [31, 33] { samples[index].tumblers.remove(6) }
  expect report_of(samples) == ["Mold 7, 301–359: weight over limit"]
}

test "a new baseline makes a shift normal from then on, and keeps its signal" {
  samples = steady(1, 30) + List.filled_by(39, index => sample_with(31 + index, _ => 5000))
  var log = approving(samples[..20])
  log.approve(Baseline.of(samples[30..42]), 450, Moment.epoch())
  expect report(samples, log) == ["Furnace, 301–459: weight over limit, running high"]
}

test "replacing a mistaken baseline puts the trays that it vouched for back in doubt" {
  samples = day_with((number, mold) => {
    if mold != 7 or number <= 34 { 0 } else if number <= 40 { 500 } else { 5000 }
  })

  // Mold 7 has leaned high since tray 350, and this baseline vouches for it through tray 400.
  var log = approving(samples[..20])
  log.approve(Baseline.of(samples[20..40]), 400, Moment.epoch())
  expect report(samples[..42], log) == ["Mold 7, 401 onward: weight over limit"]

  log.approve(Baseline.of(samples[..20]), 410, Moment.epoch())
  expect report(samples[..42], log) == ["Mold 7, 341 onward: weight over limit"]
}

// Nearly normal, with this standard deviation.
fn noise(edit rng: random.Rng, sigma: Int) -> Int {
  var total = 0
  for _ in 0..12 { total += rng.below(sigma + 1) }
  total - 6 * sigma
}

fn noisy_samples(seed: u64, count: Size) -> List<Sample> {
  var rng = random.new(seed), samples = List<Sample>()
  for number in 1..=count {
    furnace_weight = 300_000 + noise(edit rng, 300)
    tumblers = List.filled_by(12, index => {
      weight = furnace_weight + 400 * index + noise(edit rng, 500)
      diameter = 80_000 + noise(edit rng, 50)
      Tumbler { mold: index + 1, amounts: PerMeasure { weight, diameter } }
    })

    samples.push(Sample { tray: 10 * number, tumblers })
  }

  samples
}

test "amid noise, a shared shift has one signal and changes no mold's" (seed: u64, is_up: Bool) {
  var samples = noisy_samples(seed, 50)
  log = approving(samples[..25])
  before = Monitor.of(samples, log).signals().filter(signal => signal.id.source is :mold(_))
  for edit taken in samples[35..] {
    for edit tumbler in taken.tumblers {
      tumbler.amounts.weight += if is_up { 6000 } else { -6000 }
    }
  }

  after = Monitor.of(samples, log)
  expect after.signals().filter(signal => signal.id.source is :mold(_)) == before
  expect after.chart_of(:furnace).open is some(signal)
    and signal.id.raised_at <= 360
    and signal.trays.first <= 351
}

test "amid noise, a damaged mold's range has every tray that it spoiled" (
  seed: u64,
  mold: sample.Mold,
) {
  var samples = noisy_samples(seed, 55)
  for edit taken in samples[35..40] { taken.tumblers[mold - 1].amounts.diameter += 700 }
  signals = Monitor.of(samples, approving(samples[..25])).chart_of(:mold(mold)).signals()
  expect signals.any(signal => signal.trays.has(351) and signal.trays.has(409))
}

table Condition | weight: Int | diameter: Int {
  sound         | 0           | 0
  near_limit    | 2000        | -200
  heavy         | 9000        | 0
  light         | -9000       | 0
  wide          | 0           | 900
  out_of_use    | 0           | 0
}

test "amid noise, the furnace's point is the median of the molds that are inside their limits" (
  seed: u64,
  conditions: [Condition; 12],
) {
  samples = noisy_samples(seed, 13)
  approved = Baseline.of(samples[..12])
  var taken = copy samples[12]
  for at, condition in conditions {
    taken.tumblers[at].amounts.weight += condition.weight
    taken.tumblers[at].amounts.diameter += condition.diameter
  }

  taken.tumblers.retain(tumbler => conditions[tumbler.mold - 1] is not :out_of_use)
  if taken.tumblers.size < 3 { return }

  for measure in sample.Measure.all {
    normal = approved.normals.get(measure)
    var used = taken.tumblers.filter(tumbler => {
      approved.point(taken, :mold(tumbler.mold))?.positions.get(measure) is some(position)
        and position.offset.abs() <= position.reach
    })

    if used.size < 3 or 2 * used.size <= taken.tumblers.size { used = taken.tumblers }
    deviations =
      used.map(tumbler => tumbler.amounts.get(measure) - normal.usual[tumbler.mold - 1]).sorted()
    median = (deviations[(used.size - 1) / 2] + deviations[used.size / 2]).floor_div(2)
    expect approved.point(taken, :furnace)?.positions.get(measure).offset
      == median - normal.limits[0].center
  }
}

test "amid noise, a lasting shift of 1.5 sigma is seldom reported twice" {
  set_time_limit(120s)
  var splits = 0
  for seed in 0..200 {
    var rng = random.new(u64(seed)), plotted = Chart.new(:furnace)
    for number in 1..=300 {
      plotted.add(point_at(number, 15 + noise(edit rng, 10)), Context {
        approved_through: 0,
        watched_after: 0,
      })
    }

    if plotted.signals().size > 1 { splits += 1 }
  }

  expect splits <= 4
}

test "noise alone raises a signal in fewer than one sample in 50" {
  var alarms = 0
  for seed in 0..40 {
    samples = noisy_samples(u64(seed), 125)
    alarms += Monitor.of(samples, approving(samples[..25])).signals().size
  }

  expect alarms < 40 * 100 / 50
}

// Mold 7 is swapped after tray 300, and its own baseline is approved at tray 500.
fn approving_seven(period: [Sample]) -> Logbook {
  var log = approving(steady(1, 20))
  log.record_swap(logbook.Swap { time: Moment.epoch(), mold: 7, after_tray: 300 })
  log.approve_own(Baseline.of(steady(1, 20)).own_from(period, 7, []), 500, Moment.epoch())
  log
}

// The weight that the new mold 7 adds.
fn replaced_excess(number: Int, mold: Int) -> Int {
  if mold == 7 and number > 30 { 3000 } else { 0 }
}

test "a mold's own baseline ends its signal at a good sample, and lasts through another swap" {
  samples = day_with(replaced_excess)
  var log = approving_seven(samples[30..50])
  log.record_swap(logbook.Swap { time: Moment.epoch(), mold: 7, after_tray: 550 })
  expect report(samples, log) == ["Mold 7, 301–519: weight over limit, running high"]
}

test "every chart takes a mold's deviations from its own amounts" {
  (samples, source) = (day_with(replaced_excess), Source.at(each(0..source_count)))
  amended = Monitor.of(samples, approving_seven(samples[30..50]))
  unswapped = Monitor.of(steady(1, 60), approving(steady(1, 20)))
  expect amended.chart_of(source).points[50..] == unswapped.chart_of(source).points[50..]
}

test "only that mold's runs start afresh, and its range stops at the end of its own period" {
  samples = day_with((number, mold) => {
    replaced_excess(number, mold) + if mold is 3 | 7 and number > 46 { 600 } else { 0 }
  })

  log = approving_seven(day_with(replaced_excess)[30..48])
  signals = Monitor.of(samples, log).signals()
  expect signals.map(signal => (signal.id.raised_at, signal.trays.first))
    == [(550, 461), (310, 301)]
  expect Monitor.of(samples[..58], log).chart_of(:mold(7)).open?.last_seen_at == 500
  expect Monitor.of(samples[..59], log).chart_of(:mold(7)).open?.last_seen_at == 590

  // Without the samples that raised its first signal, it has no open range to keep.
  expect report(samples[50..], log).has("Mold 7, 481 onward: weight running high")
}

test "a whole baseline replaces an own one only if it's approved later, even at the same tray" {
  (samples, whole) = (day_with(replaced_excess), Baseline.of(steady(1, 20)))
  var log = approving_seven(samples[30..50])
  log.approve(whole, 500, Moment.epoch())
  expect report(samples, log) == ["Mold 7, 301 onward: weight over limit, running high"]

  log.approve_own(whole.own_from(samples[30..50], 7, []), 500, Moment.epoch())
  expect report(samples, log) == ["Mold 7, 301–519: weight over limit, running high"]
}

test "replacing an own baseline doesn't make the swap before it count again" {
  samples =
    day_with((number, mold) => replaced_excess(number, mold) * if number > 54 { 2 } else { 1 })
  var log = approving_seven(samples[30..50])
  log.approve(Baseline.of(steady(1, 20)), 570, Moment.epoch())
  expect Monitor.of(samples, log).chart_of(:mold(7)).open?.reached.failed_renewals == [500]
}

// A slow model of one weight chart's figures, from the rules' words.
data Model { usual: List<Int>, centers: List<Int> }

fn Model.of(whole: Baseline) -> Model {
  normal = whole.normals.weight
  Model {
    usual: normal.usual.map(amount => Int(amount)),
    centers: normal.limits[1..].map(limits => Int(limits.center)),
  }
}

// A mold's weight, less the median of the other eleven molds' deviations.
fn Model.corrected(self, taken: Sample, mold: Int) -> Int {
  others = taken.tumblers.filter(other => other.mold != mold)
  deviations = others.map(other => other.amounts.weight - @usual[other.mold - 1])
  taken.tumblers[mold - 1].amounts.weight - deviations.sorted()[5]
}

type FewMolds = Int where 1 <= it <= 3
type Step = measure | swap(FewMolds) | own(FewMolds) | whole

test "amid noise, each point has the usual amounts that had been approved when it arrived" (
  seed: u64,
  steps: [Step; 24],
) {
  (samples, time) = (noisy_samples(seed, 36), Moment.epoch())
  var log = approving(samples[..12]), model = Model.of(Baseline.of(samples[..12]))
  var known = 12, expected = List<List<Int>>()
  for step in steps {
    (period, latest) = (samples[known - 12..known], 10 * known)
    match step {
      :measure => {
        expected.push(List.filled_by(12, at => {
          model.corrected(samples[known], at + 1) - model.usual[at] - model.centers[at]
        }))

        known += 1
      }
      :swap(mold) => log.record_swap(logbook.Swap { time, mold, after_tray: latest })
      :own(mold) => {
        in_force = log.baseline_for(latest + 1) else panic("one was approved")
        log.approve_own(in_force.own_from(period, mold, []), latest, time)
        model.usual[mold - 1] = (period.sum(taken => model.corrected(taken, mold)) + 6) / 12
        model.centers[mold - 1] = 0
      }
      :whole => {
        log.approve(Baseline.of(period), latest, time)
        model = Model.of(Baseline.of(period))
      }
    }
  }

  charts = Monitor.of(samples[..known], log)
  for mold in 1..=12 {
    offsets = charts.chart_of(:mold(mold)).points[12..].map(point => point.positions.weight.offset)
    expect offsets == expected.map(row => row[mold - 1])
  }
}
