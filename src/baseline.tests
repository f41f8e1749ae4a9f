import ./works { sample_with, steady }

fn weight_offset(taken: Sample, source: Source) -> Int? {
  Baseline.of(steady(1, 20)).point(taken, source)?.positions.weight.offset
}

test "a baseline has each mold's mean, and limits at 3 sigma for the furnace and 4 for a mold" {
  approved = Baseline.of(steady(1, 20))
  Normal { usual, limits } = approved.normals.weight
  expect (approved.first_tray, approved.last_tray) == (10, 200)
  expect usual[0] == 300_500 and usual[11] == 306_000

  // A mold is 200 or 300 from the others' median, and the root of 10 (200² + 300²) / 19 is 262.
  expect limits[each(1..=12)] == Limits { center: 0, sigma: 262, reach: 1048 }
  expect limits[0] == Limits { center: 0, sigma: 88, reach: 264 }
  expect approved.normals.diameter.limits[1] == Limits { center: 0, sigma: 26, reach: 104 }
}

test "a furnace that wanders during the period widens its own limits, and not the molds'" {
  period = List.filled_by(20, number => sample_with(number, _ => 2000 * (number % 2)))
  limits = Baseline.of(period).normals.weight.limits
  expect limits[0].sigma == 1026 and limits[5].sigma == 262
}

test "a sample's change is split between the furnace and a mold" {
  taken = sample_with(21, mold => if mold == 5 { 8000 } else { 3000 })
  expect weight_offset(taken, :furnace) == 3000
  expect weight_offset(taken, :mold(5)) == 5300
  expect weight_offset(taken, :mold(6)) == -300
}

test "leaving out the heaviest molds doesn't make the furnace look light" {
  var taken = sample_with(21, _ => 0)
  taken.tumblers.truncate(4)
  expect weight_offset(taken, :furnace) == 0
  expect weight_offset(taken, :mold(5)) is none

  taken.tumblers.truncate(2)
  expect weight_offset(taken, each(Source.furnace, Source.mold(1))) is none
}

test "a period that's too short, lacks a mold or doesn't vary is refused" {
  expect Baseline.of([]) fails :too_few(1, 0)
  expect Baseline.of(steady(1, 9)) fails :too_few(1, 9)

  var period = steady(1, 10)
  expect Baseline.of(period).last_tray == 100
  period[3].tumblers.remove(6)
  expect Baseline.of(period) fails :too_few(7, 9)

  period = steady(1, 10)
  for edit taken in period {
    for edit tumbler in taken.tumblers { tumbler.amounts.diameter = 80_000 }
  }

  expect Baseline.of(period) fails :no_variation(:diameter)
}

test "the smallest and largest amounts don't overflow" (is_huge: [Bool; 120]) {
  var period = steady(1, 11)
  for index, huge in is_huge {
    period[index / 12].tumblers[index % 12].amounts.weight = if huge { 1_000_000_000 } else { 1 }
  }

  expect Baseline.of(period).point(period[0], :mold(1)) is not none
}
