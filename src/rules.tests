import ./works { point_at }

fn points_of(weights: [Int]) -> List<Point> {
  List.filled_by(weights.size, index => point_at(index + 1, weights[index]))
}

fn found_in(weights: [Int]) -> Text { describe(findings(points_of(weights))) }

fn last_good(weights: [Int], approved_through: Tray = 0) -> Tray {
  points = points_of(weights)
  findings(points)[0].last_good_tray(points, approved_through)
}

test "an outlier is past a limit, and not on it" {
  expect found_in([]) == "" and found_in([30]) == "" and found_in([-30]) == ""
  expect found_in([31]) == "weight over limit"
  expect found_in([-31]) == "weight under limit"
  expect describe(findings([point_at(1, 31, -31)])) == "weight over limit; diameter under limit"
}

test "a run is nine in a row, over half a sigma to one side" {
  expect found_in([6; 9]) == "weight running high"
  expect found_in([-6; 9]) == "weight running low"
  expect found_in([6; 8]) == ""

  var weights = [6; 9]
  weights[each(0..9)] = each(5, -6)
  expect found_in(weights) == ""
}

test "a trend is eight in a row, and a tie breaks it" {
  expect found_in([-4, -3, -2, -1, 0, 1, 2, 3]) == "weight climbing"
  expect found_in([4, 3, 2, 1, 0, -1, -2, -31]) == "weight under limit, falling"
  expect found_in([-3, -2, -1, 0, 1, 2, 3]) == ""
  expect found_in([-4, -3, -2, -1, 0, 0, 1, 2, 3]) == ""
}

test "a description reads back as its findings" (found: List<Finding>) {
  read_back = described_in(describe(found))
  expect Set.of(read_back) == Set.of(found) and describe(read_back) == describe(found)
}

test "the last good sample comes before the drift that led to an outlier" {
  expect last_good([3, -2, 40]) == 20
  expect last_good([3, 0, 12, 9, 25, 40]) == 20
  expect last_good([3, 2, -12, -9, -40]) == 20
}

test "the last good sample comes before the whole of a run or a trend" {
  expect last_good([-1, -1, 6, 6, 6, 6, 6, 6, 6, 6, 6]) == 20
  expect last_good([-1, -1, -9, -8, -7, -6, -5, -4, -3, -2]) == 20
}

test "a sample outside any limit isn't good" {
  expect last_good([0, -40, 40]) == 10

  points = [point_at(1, 0), point_at(2, -5, diameter: 40), point_at(3, 40)]
  expect findings(points)[0].last_good_tray(points, 0) == 10
}

test "the search stops at the approved period" {
  expect last_good([-1, 2, 2, 2, 40], approved_through: 30) == 30
  expect last_good([40], approved_through: 5) == 5
}
