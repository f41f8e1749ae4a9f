// Proofs about which chart a change shows on. They're about `Baseline.point`, which is where the
// charts get their points, and about a mold's own baseline.
part of baseline

// A shift in all of the molds goes whole to the furnace's chart, and moves no mold's point.
pub proof fn shared_shift_moves_only_the_furnace(
  approved: Baseline,
  before: Sample,
  after: Sample,
  measure: Measure,
  shift: Int,
  source: Source,
) {
  require has_same_molds(before, after)
  require every at in 0..before.tumblers.size { gain(before, after, at, measure) == shift }

  claim if approved.point(before, source) is some(was) {
    approved.point(after, source) is some(now)
      and rise(was, now, measure) == if source is :furnace { shift } else { 0 }
  }

  figures = approved.normals.get(measure)
  shared_shift_moves_a_change(figures.usual, before, after, measure, shift, source)
  if source is not :furnace { return }

  // The same molds are left out of the furnace's point, and the rest have all shifted.
  (were_out, are_out) =
    (figures.molds_outside(before, measure), figures.molds_outside(after, measure))
  prove every mold: Mold { were_out.has(mold) == are_out.has(mold) } by {
    shared_shift_moves_a_change(figures.usual, before, after, measure, shift, :mold(mold))
  }

  the_rest_shift_too(before, after, were_out, are_out, measure, shift)
  shared_shift_moves_a_change(
    figures.usual,
    before.without(were_out),
    after.without(are_out),
    measure,
    shift,
    source,
  )
}

proof fn shared_shift_moves_a_change(
  usual: [Amount; mold_count],
  before: Sample,
  after: Sample,
  measure: Measure,
  shift: Int,
  source: Source,
) {
  require is_shifted(before, after, measure, shift)

  claim if change(usual, before, source, measure) is some(was) {
    change(usual, after, source, measure) is some(now)
      and now - was == if source is :furnace { shift } else { 0 }
  } else {
    change(usual, after, source, measure) is none
  }

  if before.tumblers.size < compare.fewest_molds { return }
  (from, to) = (deviations_of(usual, before, measure), deviations_of(usual, after, measure))
  compare.shared_shift_blames_no_mold(from, to, shift, index_in(before, source))
}

proof fn the_rest_shift_too(
  before: Sample,
  after: Sample,
  were_out: [Mold],
  are_out: [Mold],
  measure: Measure,
  shift: Int,
) {
  require is_shifted(before, after, measure, shift)
  require every mold: Mold { were_out.has(mold) == are_out.has(mold) }
  decreases before.tumblers.size

  claim is_shifted(before.without(were_out), after.without(are_out), measure, shift)

  if before.tumblers.is_empty() { return }
  last = before.tumblers.size - 1
  the_rest_shift_too(
    Sample { ..before, tumblers: before.tumblers[..last] },
    Sample { ..after, tumblers: after.tumblers[..last] },
    were_out,
    are_out,
    measure,
    shift,
  )
}

// The furnace's point is the median of just the molds whose own points are inside their limits, if
// those are at least three and more than half. Otherwise it's the median of them all.
pub proof fn molds_past_a_limit_have_no_part_in_the_furnace(
  approved: Baseline,
  taken: Sample,
  measure: Measure,
  past: [Mold],
) {
  require every mold: Mold {
    past.has(mold)
      == (approved.point(taken, :mold(mold)) is some(point)
        and point.positions.get(measure).offset.abs() > point.positions.get(measure).reach)
  }

  claim if approved.point(taken, :furnace) is some(point) {
    figures = approved.normals.get(measure)
    left = taken.tumblers.filter(tumbler => not past.has(tumbler.mold))
    used = if left.size >= 3 and 2 * left.size > taken.tumblers.size {
      left
    } else {
      taken.tumblers
    }

    figures.limits[0].center + point.positions.get(measure).offset == compare.shared_change(
      deviations_of(figures.usual, Sample { ..taken, tumblers: used }, measure)
    )
  }

  found = approved.normals.get(measure).molds_outside(taken, measure)
  prove every mold: Mold { past.has(mold) == found.has(mold) }
}

// However far all of the molds shift together in each sample of a period, a mold's own usual amount
// comes out the same.
pub proof fn shared_shifts_leave_an_own_amount(
  approved: Baseline,
  before: [Sample],
  after: [Sample],
  measure: Measure,
  shifts: [Int],
  mold: Mold,
  replaced_molds: [ReplacedMold],
) {
  require before.size == after.size == shifts.size
  require every index, shift in shifts {
    before[index].tray == after[index].tray
      and is_shifted(before[index], after[index], measure, shift)
  }

  claim approved.own_amount(after, mold, replaced_molds, measure)
    == approved.own_amount(before, mold, replaced_molds, measure)

  usual = approved.normals.get(measure).usual
  prove every index in 0..shifts.size {
    change_among_unreplaced(usual, after[index], mold, replaced_molds, measure)
      == change_among_unreplaced(usual, before[index], mold, replaced_molds, measure)
  } by {
    shared_shift_leaves_a_change_among_unreplaced(
      usual,
      before[index],
      after[index],
      measure,
      shifts[index],
      mold,
      replaced_molds,
    )
  }

  filter_maps_agree(
    before,
    after,
    taken => change_among_unreplaced(usual, taken, mold, replaced_molds, measure),
  )
}

proof fn shared_shift_leaves_a_change_among_unreplaced(
  usual: [Amount; mold_count],
  before: Sample,
  after: Sample,
  measure: Measure,
  shift: Int,
  mold: Mold,
  replaced_molds: [ReplacedMold],
) {
  require before.tray == after.tray, is_shifted(before, after, measure, shift)

  claim change_among_unreplaced(usual, after, mold, replaced_molds, measure)
    == change_among_unreplaced(usual, before, mold, replaced_molds, measure)

  out = replaced_others(before.tray, mold, replaced_molds)
  the_rest_shift_too(before, after, out, out, measure, shift)
  shared_shift_moves_a_change(usual, before, after, measure, shift, :mold(mold))
  (from, to) = (before.without(out), after.without(out))
  shared_shift_moves_a_change(usual, from, to, measure, shift, :mold(mold))
}

proof fn filter_maps_agree(before: [Sample], after: [Sample], value_of: fn(Sample) -> Int?) {
  require before.size == after.size
  require every at in 0..before.size { value_of(before[at]) == value_of(after[at]) }

  claim before.filter_map(value_of) == after.filter_map(value_of)

  if before.is_empty() { return }
  filter_maps_agree(before[..before.size - 1], after[..after.size - 1], value_of)
}

// A shift in one mold goes whole to that mold's chart.
pub proof fn wear_moves_its_own_point(
  approved: Baseline,
  before: Sample,
  after: Sample,
  measure: Measure,
  wear: Int,
  worn: Mold,
) {
  require has_same_molds(before, after), before.has_no_mold_twice()
  require every at, tumbler in before.tumblers {
    gain(before, after, at, measure) == if tumbler.mold == worn { wear } else { 0 }
  }

  claim if approved.point(before, :mold(worn)) is some(was) {
    approved.point(after, :mold(worn)) is some(now) and rise(was, now, measure) == wear
  }

  if before.tumblers.size < compare.fewest_molds { return }
  index = before.tumblers.find_where(tumbler => tumbler.mold == worn) else return
  usual = approved.normals.get(measure).usual
  (from, to) = (deviations_of(usual, before, measure), deviations_of(usual, after, measure))
  compare.wear_goes_to_its_mold(from, to, wear, index)
}

// If all the molds but one are from `low` to `high` above their usual amounts, then so is the
// furnace, however bad that one is. With four molds or more, none of the rest looks further from
// the others than they are apart.
pub proof fn wear_stays_off_the_other_charts(
  approved: Baseline,
  taken: Sample,
  measure: Measure,
  worn: Mold,
  low: Int,
  high: Int,
  source: Source,
) {
  require taken.has_no_mold_twice()
  require every tumbler in taken.tumblers {
    usual = approved.normals.get(measure).usual[tumbler.mold - 1]
    tumbler.mold == worn or low <= tumbler.amounts.get(measure) - usual <= high
  }

  claim if approved.point(taken, source) is some(point) {
    center = approved.normals.get(measure).limits[source.index()].center
    plotted = center + point.positions.get(measure).offset
    match source {
      :furnace => low <= plotted <= high
      :mold(mold) => mold == worn or taken.tumblers.size < 4 or plotted.abs() <= high - low
    }
  }

  if taken.tumblers.size < compare.fewest_molds { return }
  figures = approved.normals.get(measure)
  used = if source is :furnace { figures.furnace_sample(taken, measure) } else { taken }
  prove used.has_no_mold_twice()
  prove every tumbler in used.tumblers { taken.tumblers.has(tumbler) }
  deviations = deviations_of(figures.usual, used, measure)
  (worn_at, source_at) = (index_in(used, :mold(worn)), index_in(used, source))
  compare.one_mold_cannot_blame_the_furnace(deviations, worn_at, low, high)
  if deviations.size >= 4 and source_at != worn_at {
    compare.one_mold_cannot_blame_another(deviations, worn_at, source_at, low, high)
  }
}

// Where a mold's tumbler is. If there isn't one, any index will do for these proofs.
spec fn index_in(taken: Sample, source: Source) -> Int {
  :mold(mold) = source else return 0
  taken.tumblers.find_where(tumbler => tumbler.mold == mold) else 0
}

spec fn has_same_molds(before: Sample, after: Sample) -> Bool {
  before.tumblers.size == after.tumblers.size
    and every at, tumbler in before.tumblers { tumbler.mold == after.tumblers[at].mold }
}

spec fn is_shifted(before: Sample, after: Sample, measure: Measure, shift: Int) -> Bool {
  has_same_molds(before, after)
    and every at in 0..before.tumblers.size { gain(before, after, at, measure) == shift }
}

spec fn gain(before: Sample, after: Sample, at: Int, measure: Measure) -> Int? {
  (try after.tumblers.get(at)).amounts.get(measure)
    - (try before.tumblers.get(at)).amounts.get(measure)
}

spec fn rise(was: Point, now: Point, measure: Measure) -> Int {
  now.positions.get(measure).offset - was.positions.get(measure).offset
}
