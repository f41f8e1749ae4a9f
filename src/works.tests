// A made-up glassworks for the tests. Sample n comes from tray 10 n.
import io
import ./baseline { Point, Position }
import ./sample { PerMeasure, Sample, Tumbler }

// Each mold goes through these in turn, from a place of its own. They alternate, so they never make
// a run or a climb, and every sample has them all, so the furnace is perfectly steady.
const wobbles = [100, -100, 200, -200]

// `extra` gives each mold's added weight, in milligrams.
pub fn sample_with(number: Int, extra: fn(Int) -> Int) -> Sample {
  tumblers = List.filled_by(12, index => {
    mold = index + 1
    wobble = wobbles[(number + mold) % wobbles.size]
    weight = 300_000 + 500 * mold + wobble + extra(mold)
    Tumbler { mold, amounts: PerMeasure { weight, diameter: 80_000 + wobble / 10 } }
  })

  Sample { tray: 10 * number, tumblers }
}

pub fn steady(first: Int, last: Int) -> List<Sample> {
  List.filled_by(last - first + 1, index => sample_with(first + index, _ => 0))
}

pub const all_molds = [1, 2, 3, 4, 5, 6, 7, 8, 9, 10, 11, 12]

// Samples in which these molds are over by this many milligrams and micrometers.
pub fn off_by(first: Int, last: Int, molds: [Int], weight: Int, diameter: Int = 0) -> List<Sample> {
  var samples = steady(first, last)
  for edit taken in samples {
    for mold in molds {
      taken.tumblers[mold - 1].amounts.weight += weight
      taken.tumblers[mold - 1].amounts.diameter += diameter
    }
  }

  samples
}

// Samples in which these molds are 5 g over, which is far past any limit.
pub fn heavy(first: Int, last: Int, molds: [Int]) -> List<Sample> {
  off_by(first, last, molds, 5000)
}

// A point on charts whose sigma is 10 and whose limits are at 30.
pub fn point_at(number: Int, weight: Int, diameter: Int = 0) -> Point {
  positions = PerMeasure {
    weight: Position { offset: weight, sigma: 10, reach: 30 },
    diameter: Position { offset: diameter, sigma: 10, reach: 30 },
  }

  Point { tray: 10 * number, positions }
}

pub const header = "tray,mold,weight_g,diameter_mm\n"

// The lines that the gauge would write for these samples.
pub fn lines_of(samples: [Sample]) -> Text {
  var lines = ""
  for taken in samples {
    for tumbler in taken.tumblers {
      PerMeasure { weight, diameter } = tumbler.amounts
      lines.add("{taken.tray},{tumbler.mold},{decimal(weight)},{decimal(diameter)}\n")
    }
  }

  lines
}

fn decimal(thousandths: Int) -> Text { "{thousandths / 1000}.{(thousandths % 1000).zero_pad(3)}" }

// The whole of a gauge's file.
pub fn file_of(samples: [Sample]) -> Text { header + lines_of(samples) }

pub fn write_samples(samples: [Sample]) { io.save("gauge.csv", file_of(samples)) }

pub fn add_samples(samples: [Sample]) { add_lines(lines_of(samples)) }

pub fn add_lines(lines: Str) { io.append_lines("gauge.csv", lines) }
