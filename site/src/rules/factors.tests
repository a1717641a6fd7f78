import ./samples { factors_of }

test "the grid has each combination once, in order" {
  expect all_combinations(factors_of([2, 1, 2]))
    == [[10, 20, 30], [10, 20, 31], [11, 20, 30], [11, 20, 31]]
}

test "each pair is listed once, and never joins two settings of one factor" {
  expect all_pairs(factors_of([2, 1, 1])) == [(10, 20), (11, 20), (10, 30), (11, 30), (20, 30)]
  expect all_pairs(factors_of([3])).is_empty()
}
