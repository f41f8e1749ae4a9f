import ./works { off_by, sample_with, steady }

fn weight_offset(taken: Sample, source: Source) -> Int? {
  Baseline.of(steady(1, 20)).point(taken, source)?.positions.weight.offset
}

test "a baseline has each mold's mean, and limits at 3 sigma for the furnace and 4 for a mold" {
  approved = Baseline.of(steady(1, 20))
  Normal { usual, limits } = approved.normals.weight
  expect (approved.first_tray, approved.last_tray) == (10, 200)
  expect usual[0] == 300_500 and usual[11] == 306_000

  // A mold is 200 or 300 from the others' median, and the root of 10 (200² + 300²) / 19 is 262.
  expect limits[each(1..=12)] == Limits { center: 0, sigma: 262, reach: 1048 }
  expect limits[0] == Limits { center: 0, sigma: 88, reach: 264 }
  expect approved.normals.diameter.limits[1] == Limits { center: 0, sigma: 26, reach: 104 }
}

test "a furnace that wanders during the period widens its own limits, and not the molds'" {
  period = List.filled_by(20, number => sample_with(number, _ => 2000 * (number % 2)))
  limits = Baseline.of(period).normals.weight.limits
  expect limits[0].sigma == 1026 and limits[5].sigma == 262
}

test "a sample's change is split between the furnace and a mold" {
  taken = sample_with(21, mold => if mold == 5 { 8000 } else { 3000 })

  // Mold 5 is past its limit, and the median of the other eleven's noise is -100.
  expect weight_offset(taken, :furnace) == 2900
  expect weight_offset(taken, :mold(5)) == 5300
  expect weight_offset(taken, :mold(6)) == -300
}

test "leaving out the heaviest molds doesn't make the furnace look light" {
  var taken = sample_with(21, _ => 0)
  taken.tumblers.truncate(4)
  expect weight_offset(taken, :furnace) == 0
  expect weight_offset(taken, :mold(5)) is none

  taken.tumblers.truncate(2)
  expect weight_offset(taken, each(Source.furnace, Source.mold(1))) is none
}

test "molds are left out of the furnace's point only if three, and more than half, are left" {
  (deviations, offset) = each(
    (copy [0, 10, 30, 9000][..], 10),
    ([0, 10, 1500], 10),
    ([-9000, 0, 10, 30, 50, 9000, 9000], 20),
    ([-9000, 0, 10, 30, 9000, 9000], 20),
  )
  var taken = sample_with(21, _ => 0)
  taken.tumblers.truncate(deviations.size)
  for at, deviation in deviations {
    taken.tumblers[at].amounts.weight = 300_500 + 500 * at + deviation
  }

  expect weight_offset(taken, :furnace) == offset
}

test "a period that's too short, lacks a mold or doesn't vary is refused" {
  expect Baseline.of([]) fails :too_few(1, 0)
  expect Baseline.of(steady(1, 9)) fails :too_few(1, 9)

  var period = steady(1, 10)
  expect Baseline.of(period).last_tray == 100
  period[3].tumblers.remove(6)
  expect Baseline.of(period) fails :too_few(7, 9)

  period = steady(1, 10)
  for edit taken in period {
    for edit tumbler in taken.tumblers { tumbler.amounts.diameter = 80_000 }
  }

  expect Baseline.of(period) fails :no_variation(:diameter)
}

test "the smallest and largest amounts don't overflow" (is_huge: [Bool; 120]) {
  var period = steady(1, 11)
  for index, huge in is_huge {
    period[index / 12].tumblers[index % 12].amounts.weight = if huge { 1_000_000_000 } else { 1 }
  }

  expect Baseline.of(period).point(period[0], :mold(1)) is not none
}

fn own_of_seven(period: [Sample]) -> OwnBaseline {
  Baseline.of(steady(1, 24)).own_from(period, 7, [])
}

test "a mold's own baseline has its new amounts, whatever the furnace did" (shifts: [i16; 24]) {
  var period = off_by(31, 54, [7], 3000)
  for at, shift in shifts {
    for edit tumbler in period[at].tumblers {
      tumbler.amounts.weight += shift
      tumbler.amounts.diameter -= shift
    }
  }

  usual = PerMeasure<Amount> { weight: 306_500, diameter: 80_000 }
  expect own_of_seven(period) == OwnBaseline { mold: 7, first_tray: 310, last_tray: 540, usual }
}

test "halves of a thousandth are rounded up in a mold's own amounts" {
  (extra, usual) = each((5, 303_500), (6, 303_501), (-6, 303_500), (-7, 303_499))
  expect own_of_seven(off_by(31, 31, [7], extra) + steady(32, 42)).usual.weight == usual
}

test "only the samples that hold a mold count toward its own period" {
  var period = steady(30, 42)
  for at in [0, 5, 12] { period[at].tumblers.remove(6) }
  own = own_of_seven(period)
  expect (own.first_tray, own.last_tray) == (310, 410)
  expect own_of_seven(period[2..]) fails :too_short(9)
  expect own_of_seven([]) fails :too_short(0)
}

test "too many molds are new only in a sample that holds both this mold and a new one" {
  var period = steady(31, 31)
  period[0].tumblers.truncate(3)
  (mold, replaced, after_tray, warns) = each(
    (1, 2, 300, true),
    (1, 2, 310, false),
    (1, 1, 300, false),
    (1, 4, 300, false),
    (4, 2, 300, false),
  )
  expect has_too_many_replaced(period, mold, [ReplacedMold { mold: replaced, after_tray }]) == warns
}

test "an own amount that no tumbler could have is refused" {
  period = List.filled_by(10, at => sample_with(at, mold => if mold == 7 { 0 } else { 400_000 }))
  expect own_of_seven(period) fails :out_of_range(:weight)
}

test "an own baseline moves just its mold's usual amounts, and puts its center line at zero" {
  var amended = Baseline.of(steady(1, 24)), expected = copy amended
  amended.normals.weight.limits[7].center = 12
  amended.normals.diameter.limits[7].center = -2
  amended.amend(amended.own_from(off_by(31, 54, [7], 3000, diameter: -200), 7, []))

  expected.normals.weight.usual[6] = 306_500
  expected.normals.diameter.usual[6] = 79_800
  expect amended == expected
}
