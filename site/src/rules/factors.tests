// Makes factors with these numbers of settings. The first has the ids 10, 11 and so on, and the
// second has 20, 21 and so on.
pub fn factors_of(sizes: [Int]) -> List<Factor> {
  List.filled_by(sizes.size, at => {
    first = (at + 1) * 10
    settings = List.filled_by(sizes[at], n => Setting { id: first + n, name: "S{first + n}" })
    Factor { id: at + 1, name: "F{at + 1}", settings }
  })
}

test "the grid has each combination once, in order" {
  expect all_combinations(factors_of([2, 1, 2]))
    == [[10, 20, 30], [10, 20, 31], [11, 20, 30], [11, 20, 31]]
}

test "each pair is listed once, and never joins two settings of one factor" {
  expect all_pairs(factors_of([2, 1, 1])) == [(10, 20), (11, 20), (10, 30), (11, 30), (20, 30)]
  expect all_pairs(factors_of([3])).is_empty()
}
