test "the shared change is the middle one, or halfway between the middle two" {
  expect shared_change([9, -4, 2]) == 2
  expect shared_change([10, 0, 2, 6]) == 4
  expect shared_change([-1, -1, -2, -2]) == -2
}

test "a mold is compared with the others, and not with itself" {
  expect own_change([10, 0, 2], 0) == 9
  expect own_change([10, 0, 2, 6], 3) == 4
}

test "up to five worn molds are told from a shift in the furnace" {
  worn = each(1..=5)
  deviations = List.filled_by(12, index => if index < worn { 5700 } else { 700 })
  expect shared_change(deviations) == 700
  for index in 0..12 {
    expect own_change(deviations, index) == if index < worn { 5000 } else { 0 }
  }
}
