// How bad a signal has been so far, which is what an acknowledgment covers.
import ./baseline { Point, Position }
import ./rules { Finding, Side }
import ./sample { Measure, PerMeasure, Tray }

// 0 is no pattern, 1 a run or a trend, 2 an outlier, and 3 one that's over twice as far from the
// center line as its limit.
pub type Degree = Int where 0 <= it <= 3

pub data Degrees { high: Degree, low: Degree }

pub data Severity {
  degrees: PerMeasure<Degrees>,
  // The swaps that put in a mold which then showed a pattern, each by the last tray before it.
  // The approval of the mold's own baseline counts as one.
  failed_swaps: List<Tray>,
}

pub fn Severity.new() -> Severity {
  sound = Degrees { high: 0, low: 0 }
  Severity { degrees: PerMeasure { weight: sound, diameter: sound }, failed_swaps: [] }
}

pub fn Severity.degree(self, measure: Measure, side: Side) -> Degree {
  if side is :high { @degrees.get(measure).high } else { @degrees.get(measure).low }
}

// Takes in the patterns that end at `latest`. If one of them is all from a mold that a swap put in,
// that was after `swapped_after`.
pub fn Severity.add(edit self, found: [Finding], latest: Point, swapped_after: Tray?) {
  require not found.is_empty()

  // Each degree becomes the highest of what it was and those of its patterns.
  claim every finding in found {
    @degree(finding.measure, finding.side) >= degree_of(finding, latest)
  }

  claim every measure: Measure {
    every side: Side {
      (was, now) = ((old self).degree(measure, side), @degree(measure, side))
      now == was
        or (now > was and any finding in found {
          finding.measure == measure and finding.side == side and degree_of(finding, latest) == now
        })
    }
  }

  claim every tray: Tray {
    @failed_swaps.has(tray) == ((old @failed_swaps).has(tray) or swapped_after == tray)
  }

  for finding in found {
    edit sides = if finding.measure is :weight { @degrees.weight } else { @degrees.diameter }
    edit reached = if finding.side is :high { sides.high } else { sides.low }
    reached = max(reached, degree_of(finding, latest))
  }

  if swapped_after is some(tray) { @failed_swaps.push_unique(tray) }
}

fn degree_of(finding: Finding, latest: Point) -> Degree {
  Position { offset, reach, .. } = latest.positions.get(finding.measure)
  match finding.pattern {
    :run | :trend => 1
    :outlier => if offset > 2 * reach or offset < -2 * reach { 3 } else { 2 }
  }
}

// A measure that has a higher degree on either side than it had.
pub fn Severity.worse_measure(self, earlier: Severity) -> Measure? {
  Measure.all.first_where(measure => {
    Side.all.any(side => @degree(measure, side) > earlier.degree(measure, side))
  })
}

pub fn Severity.is_worse_than(self, earlier: Severity) -> Bool {
  @worse_measure(earlier) is not none
    or @failed_swaps.any(tray => not earlier.failed_swaps.has(tray))
}

// The rule as README.md words it, for the claims.
pub spec fn Severity.covers(self, now: Severity) -> Bool {
  (every tray in now.failed_swaps { @failed_swaps.has(tray) }) and every measure: Measure {
    every side: Side { now.degree(measure, side) <= @degree(measure, side) }
  }
}
