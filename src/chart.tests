import ./works { point_at }

const from_the_start = Context { approved_through: 0, watched_after: 0 }

fn Chart.add_weights(edit self, weights: [Int], context: Context = from_the_start) {
  for weight in weights { @add(point_at(@points.size + 1, weight), context) }
}

fn chart_of(weights: [Int]) -> Chart {
  var plotted = Chart.new(:mold(3))
  plotted.add_weights(weights)
  plotted
}

fn Chart.ranges(self) -> Text { @signals().map(signal => signal.trays.text()).join(", ") }

test "a signal's range starts with the unsampled trays after the last good sample" {
  expect chart_of([1, -1, 2, -2]).ranges() == ""
  expect chart_of([1, -1, 40]).ranges() == "21 onward"
  expect chart_of([1, -1, 40]).open?.id == SignalId { source: :mold(3), raised_at: 30 }
}

test "a shift that hovers around a limit is one signal" {
  var plotted = chart_of([0])
  for _ in 0..20 {
    plotted.add_weights([35, 20, 25, 10, -1, 20, 25, 28, 20, 3, 25])
  }

  expect plotted.ranges() == "11 onward"
}

test "eight quiet samples end a signal, just before the first good one" {
  var plotted = chart_of([0, 40, 12, -1, 1, -1, 1, -1, 1])
  expect plotted.ranges() == "11 onward"
  plotted.add_weights([-1])
  expect plotted.ranges() == "11–39"
  plotted.add_weights([-40])
  expect plotted.ranges() == "11–39, 91 onward"
}

test "quiet samples have to average no more than half a sigma toward the fault" {
  expect chart_of([0, 40, 5, 5, 5, 5, 5, 5, 5, 6]).ranges() == "11 onward"
  expect chart_of([0, 40, 5, 5, 5, 5, 5, 5, 5, 5]).ranges() == "11–99"
}

test "outliers on both measures in one sample end after eight quiet samples too" {
  var plotted = chart_of([0])
  plotted.add(point_at(2, 40, diameter: -70), from_the_start)
  plotted.add_weights([0; 8])
  expect plotted.ranges() == "11–29"
}

test "a run or a climb takes 24 quiet samples to end, even if it showed only once" {
  var plotted = chart_of(each([0, 8, 8, 8, 8, 8, 8, 8, 8, 8], [0, 0, 0, 1, 2, 3, 4, 5, 6, 40]))
  plotted.add_weights([0; 23])
  expect plotted.open is not none
  plotted.add_weights([0])
  expect plotted.signals().map(signal => signal.trays.last) == [109]
}

// Two outliers, and then eight quiet samples at each level. A sample on the center line ends each
// eight if it's needed to break a run.
fn ranges_after(levels: [Int]) -> Text {
  var plotted = chart_of([0, 40, 40])
  for level in levels {
    plotted.add_weights([level; 7])
    plotted.add_weights([if level.abs() > 5 { 0 } else { level }])
  }

  plotted.ranges()
}

test "all 24 samples, and the first 8 of them, have to average no more than half a sigma" {
  expect ranges_after([5, 5, 5]) == "11–109"
  expect ranges_after([5, 5, 6]) == "11 onward"
  expect ranges_after([6, -5, -5]) == "11 onward"
  expect ranges_after([0, 20, 20, 0]) == "11 onward"
}

test "the range stops within the first 8 of the 24, once those have settled" {
  expect ranges_after([1, 0, 0]) == "11–109"
  expect ranges_after([0, 1, 1]) == "11–39"
  expect ranges_after([20, 20, 0, 0, 0]) == "11–189"
}

test "a second measure joins the signal, and can take its range further back" {
  var plotted = chart_of([0])
  for number in 2..=10 {
    plotted.add(point_at(number, if number == 9 { 40 } else { 0 }, diameter: 8), from_the_start)
    if number == 9 { expect plotted.ranges() == "81 onward" }
  }

  expect plotted.ranges() == "11 onward"
  expect rules.describe(plotted.signals()[0].findings) == "weight over limit; diameter running high"
}

test "after a swap, the first good sample ends the signal" {
  var plotted = chart_of([0, 40, 45])
  swapped = Context { ..from_the_start, renewed_after: 30 }
  plotted.add_weights([28], swapped)
  expect plotted.ranges() == "11 onward"
  plotted.add_weights([-2], swapped)
  expect plotted.ranges() == "11–49"
}

test "a swap that didn't help doesn't end the signal early" {
  var plotted = chart_of([0, 40, 45])
  plotted.add_weights([44, -2], Context { ..from_the_start, renewed_after: 30 })
  expect plotted.ranges() == "11 onward"
}

test "a run starts afresh with a new mold or new limits" {
  context = each(
    Context { ..from_the_start, renewed_after: 80 },
    Context { ..from_the_start, watched_after: 80 },
  )
  var plotted = chart_of([8; 8])
  plotted.add_weights([8; 8], context)
  expect plotted.ranges() == ""
  plotted.add_weights([8], context)
  expect plotted.ranges() == "1 onward"
}

table Level | offset: Int {
  far_low   | -40
  low       | -12
  center    | 0
  high      | 12
  far_high  | 40
}

type Repeats = Int where 1 <= it <= 10
type Step = hold(weight: Level, diameter: Level, Repeats) | rest | long_rest | swap

test "every tray between an outlier's neighbors is in some signal's range" (steps: List<Step>) {
  var plotted = Chart.new(:mold(3)), context = from_the_start
  for step in steps {
    match step {
      :hold(weight, diameter, repeats) => for _ in 0..repeats {
        plotted.add(point_at(plotted.points.size + 1, weight.offset, diameter.offset), context)
      }
      :rest => plotted.add_weights([0; 8], context)
      :long_rest => plotted.add_weights([0; 24], context)
      :swap => context.renewed_after = 10 * plotted.points.size
    }
  }

  signals = plotted.signals()
  for point in plotted.points {
    if not point.is_outside() { continue }
    expect signals.any(
      signal => signal.trays.has(point.tray - 9) and signal.trays.has(point.tray + 9)
    )
  }
}
