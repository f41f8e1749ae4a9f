// How bad a signal has been so far, which is what an acknowledgment covers.
import json { Json }
import ./baseline { Point, Position }
import ./rules { Finding, Side }
import ./sample { Measure, PerMeasure, Tray }

// 0 is no pattern, 1 a run or a trend, 2 an outlier, and 3 one that's over twice as far from the
// center line as its limit.
pub type Degree = Int where 0 <= it <= 3

pub data Degrees { high: Degree, low: Degree }

pub data Severity {
  degrees: PerMeasure<Degrees>,
  // The renewals that a pattern has followed, each by the last tray before it. A renewal is a swap,
  // or the approval of the mold's own baseline.
  failed_renewals: List<Tray>,
}

pub Severity is Json { failed_renewals as "failed_swaps" }

pub fn Severity.new() -> Severity {
  sound = Degrees { high: 0, low: 0 }
  Severity { degrees: PerMeasure { weight: sound, diameter: sound }, failed_renewals: [] }
}

pub fn Severity.degree(self, measure: Measure, side: Side) -> Degree {
  if side is :high { @degrees.get(measure).high } else { @degrees.get(measure).low }
}

// Takes in the patterns that end at `latest`. If one of them comes wholly after a renewal, that
// renewal was after `renewed_after`.
pub fn Severity.add(edit self, found: [Finding], latest: Point, renewed_after: Tray?) {
  require not found.is_empty()

  // Each degree becomes the highest of what it was and those of its patterns.
  claim every finding in found {
    @degree(finding.measure, finding.side) >= degree_of(finding, latest)
  }

  claim every measure: Measure {
    every side: Side {
      (was, now) = ((old self).degree(measure, side), @degree(measure, side))
      now == was
        or (now > was and any finding in found {
          finding.measure == measure and finding.side == side and degree_of(finding, latest) == now
        })
    }
  }

  claim every tray: Tray {
    @failed_renewals.has(tray) == ((old @failed_renewals).has(tray) or renewed_after == tray)
  }

  for finding in found {
    edit sides = if finding.measure is :weight { @degrees.weight } else { @degrees.diameter }
    edit reached = if finding.side is :high { sides.high } else { sides.low }
    reached = max(reached, degree_of(finding, latest))
  }

  if renewed_after is some(tray) { @failed_renewals.push_unique(tray) }
}

fn degree_of(finding: Finding, latest: Point) -> Degree {
  Position { offset, reach, .. } = latest.positions.get(finding.measure)
  match finding.pattern {
    :run | :trend => 1
    :outlier => if offset > 2 * reach or offset < -2 * reach { 3 } else { 2 }
  }
}

// A measure that has a higher degree on either side than it had.
pub fn Severity.worse_measure(self, earlier: Severity) -> Measure? {
  Measure.all.first_where(measure => {
    Side.all.any(side => @degree(measure, side) > earlier.degree(measure, side))
  })
}

pub fn Severity.is_worse_than(self, earlier: Severity) -> Bool {
  @worse_measure(earlier) is not none
    or @failed_renewals.any(tray => not earlier.failed_renewals.has(tray))
}

// The rule as README.md words it, for the claims.
pub spec fn Severity.covers(self, now: Severity) -> Bool {
  (every tray in now.failed_renewals { @failed_renewals.has(tray) }) and every measure: Measure {
    every side: Side { now.degree(measure, side) <= @degree(measure, side) }
  }
}
