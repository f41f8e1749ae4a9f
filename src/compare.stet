// Splits a change into the part that all molds share and the part that belongs to one of them.
//
// These functions take the *deviations* of tumblers that were made at the same time, which are how
// far each is from its own mold's usual amount. They use medians, because a mean would pass a
// twelfth of one mold's fault on to the furnace and to every other mold.

// If two molds disagree, it takes a third to say which one changed.
pub const fewest_molds = 3

// The change in all of the glass.
pub fn shared_change(deviations: [Int]) -> Int {
  require deviations.size >= fewest_molds

  median(deviations)
}

// How far one mold is from the others.
pub fn own_change(deviations: [Int], index: Size) -> Int {
  require deviations.size >= fewest_molds, index < deviations.size

  deviations[index] - median(without(deviations, index))
}

// Every mold's `own_change`, for the cost of one sort.
pub fn own_changes(deviations: [Int]) -> List<Int> {
  require deviations.size >= fewest_molds

  ordered = deviations.sorted()
  (lower, upper) = ((ordered.size - 2) / 2, (ordered.size - 1) / 2)
  deviations.map(own => {
    own - (other_at(ordered, own, lower) + other_at(ordered, own, upper)).floor_div(2)
  })
}

// The value that would be at this index, if `own` were taken out.
fn other_at(ordered: [Int], own: Int, index: Size) -> Int {
  require index + 1 < ordered.size

  if ordered[index] < own { ordered[index] } else { ordered[index + 1] }
}

fn without(values: [Int], index: Size) -> List<Int> {
  require index < values.size

  values[..index] + values[index + 1..]
}

fn median(values: [Int]) -> Int {
  require values.size > 0

  ordered = values.sorted()
  (ordered[(values.size - 1) / 2] + ordered[values.size / 2]).floor_div(2)
}

pub proof fn own_changes_agree(deviations: [Int], index: Size) {
  require deviations.size >= fewest_molds, index < deviations.size

  claim own_changes(deviations)[index] == own_change(deviations, index)

  spec ordered = deviations.sorted()
  at = ordered.find(deviations[index]) else return
  permutation_sorted(without(deviations, index).sorted(), without(ordered, at), (a, b) => a < b)
  prove every other in 0..ordered.size - 1 {
    without(ordered, at)[other] == other_at(ordered, deviations[index], other)
  }
}

// A shift in all of the molds goes whole to the furnace's chart, and none of it to a mold's.
pub proof fn shared_shift_blames_no_mold(before: [Int], after: [Int], shift: Int, index: Size) {
  require before.size >= fewest_molds, index < before.size
  require after == before.map(deviation => deviation + shift)

  claim shared_change(after) == shared_change(before) + shift
  claim own_change(after, index) == own_change(before, index)

  sorting_keeps_a_shift(before, after, shift)
  sorting_keeps_a_shift(without(before, index), without(after, index), shift)
}

proof fn sorting_keeps_a_shift(before: [Int], after: [Int], shift: Int) {
  require after == before.map(value => value + shift)

  claim after.sorted() == before.sorted().map(value => value + shift)

  spec moved = before.sorted().map(value => value + shift)
  permutation_sorted(after.sorted(), moved, (a, b) => a < b)
}

// A shift in one mold goes whole to that mold's chart.
pub proof fn wear_goes_to_its_mold(before: [Int], after: [Int], wear: Int, worn: Size) {
  require before.size >= fewest_molds, worn < before.size
  require after == before.with_item_at(worn, before[worn] + wear)

  claim own_change(after, worn) == own_change(before, worn) + wear
}

// However bad one mold is, the furnace looks no worse than some other mold.
pub proof fn one_mold_cannot_blame_the_furnace(deviations: [Int], worn: Size, low: Int, high: Int) {
  require deviations.size >= fewest_molds, worn < deviations.size
  require every index, deviation in deviations { index == worn or low <= deviation <= high }

  claim low <= shared_change(deviations) <= high
}

// However bad one mold is, the others look no further apart than they are. That takes a fourth
// mold, since the median of two is their mean.
pub proof fn one_mold_cannot_blame_another(
  deviations: [Int],
  worn: Size,
  sound: Size,
  low: Int,
  high: Int,
) {
  require deviations.size >= 4, worn < deviations.size, sound < deviations.size, sound != worn
  require every index, deviation in deviations { index == worn or low <= deviation <= high }

  claim own_change(deviations, sound).abs() <= high - low
}
