// The patterns that show a change on a chart, and how far back the change may go.
import ./baseline { Point }
import ./sample { Measure, Tray }

pub table Pattern | samples: Size {
  outlier         | 1
  run             | 9
  trend           | 8
}

pub const longest_pattern = Pattern.run.samples

pub type Side = high | low

pub data Finding { pattern: Pattern, measure: Measure, side: Side }

table wording(pattern: Pattern, side: Side) -> Str {
  :outlier | :high => "over limit"
  :outlier | :low  => "under limit"
  :run     | :high => "running high"
  :run     | :low  => "running low"
  :trend   | :high => "climbing"
  :trend   | :low  => "falling"
}

// For example, "weight climbing, over limit; diameter running high".
pub fn describe(found: [Finding]) -> Text {
  var clauses = List<Text>()
  for measure, group in found.group_by(finding => finding.measure) {
    words = group.map(finding => wording(finding.pattern, finding.side)).join(", ")
    clauses.push("{measure.name} {words}")
  }

  clauses.join("; ")
}

// Reads back what `describe` wrote. The logbook has saved such texts, so their words can't change.
pub fn described_in(text: Str) -> List<Finding> {
  var found = List<Finding>()
  for clause in text.split_text("; ") {
    (name, some(phrases)) = clause.cut(' ') else continue
    measure = Measure.from_name(name) else continue
    for phrase in phrases.split_text(", ") {
      for pattern in Pattern.all {
        for side in Side.all {
          if wording(pattern, side) == phrase { found.push(Finding { pattern, measure, side }) }
        }
      }
    }
  }

  found
}

// How far a point is from the center line toward this finding's side.
pub fn Finding.lean(self, point: Point) -> Int {
  offset = point.positions.get(@measure).offset
  if @side is :high { offset } else { -offset }
}

// A *good* sample is inside all of its limits, and doesn't even lean toward this fault.
pub fn Finding.is_good(self, point: Point) -> Bool {
  claim result == is_good_sample(point, self)

  not point.is_outside() and @lean(point) <= 0
}

// Returns each pattern that ends at the last of these points.
pub fn findings(points: [Point]) -> List<Finding> {
  claim every finding: Finding { result.has(finding) == ends_with(points, finding) }

  var found = List<Finding>()
  for measure in Measure.all {
    for pattern in Pattern.all {
      for side in Side.all {
        finding = Finding { pattern, measure, side }
        if finding.is_shown_by(points) { found.push(finding) }
      }
    }
  }

  found
}

fn Finding.is_shown_by(self, points: [Point]) -> Bool {
  claim result == ends_with(points, self)

  if points.size < @pattern.samples { return false }

  start = points.size - @pattern.samples
  for at in start..points.size {
    position = points[at].positions.get(@measure)
    lean = @lean(points[at])
    fits = match @pattern {
      :outlier => lean > position.reach
      // The center line is an estimate, so a point that's barely past it doesn't count.
      :run => lean > position.sigma / 2
      :trend => at == start or lean > @lean(points[at - 1])
    }

    if not fits { return false }
  }

  true
}

// Returns the tray of the last good sample before the pattern that these points end with. The
// search stops at `approved_through`, since the inspector vouched for that tray.
pub fn Finding.last_good_tray(self, points: [Point], approved_through: Tray) -> Tray {
  require points.size >= @pattern.samples
  proved require is_in_tray_order(points)

  spec before = points[..points.size - @pattern.samples]
  claim result >= approved_through
  claim result == approved_through
    or any point in before { point.tray == result and is_good_sample(point, self) }

  claim every point in before { point.tray <= result or not is_good_sample(point, self) }

  earlier = points[..points.size - @pattern.samples]
  at = earlier.find_last_where(point => point.tray <= approved_through or @is_good(point))
    else return approved_through
  max(earlier[at].tray, approved_through)
}

// The rules as README.md words them, for the claims.

pub spec fn ends_with(points: [Point], finding: Finding) -> Bool {
  Finding { pattern, measure, side } = finding
  end = points.size
  match pattern {
    :outlier => end >= 1
      and toward(side, points[end - 1], measure) > points[end - 1].positions.get(measure).reach
    :run => end >= 9 and every at in end - 9..end {
      2 * toward(side, points[at], measure) > points[at].positions.get(measure).sigma
    }
    :trend => end >= 8 and every at in end - 7..end {
      toward(side, points[at], measure) > toward(side, points[at - 1], measure)
    }
  }
}

pub spec fn is_good_sample(point: Point, fault: Finding) -> Bool {
  toward(fault.side, point, fault.measure) <= 0 and every measure: Measure {
    point.positions.get(measure).offset.abs() <= point.positions.get(measure).reach
  }
}

pub spec fn is_in_tray_order(points: [Point]) -> Bool {
  every later in 0..points.size {
    every earlier in 0..later { points[earlier].tray < points[later].tray }
  }
}

pub spec fn toward(side: Side, point: Point, measure: Measure) -> Int {
  position = if measure is :weight { point.positions.weight } else { point.positions.diameter }
  if side is :high { position.offset } else { -position.offset }
}
