import ./samples { factors_of, forbid }

test "a pair that was run stays counted once a clause rules it out" {
  factors = factors_of([2, 2])
  clauses = [forbid(1, [[10]], [20]), forbid(2, [[11]], [21])]
  coverage = Coverage(factors, Plan(factors, clauses, [[10, 20]], [], []))
  expect coverage.run == [(10, 20)]
  expect coverage.remaining == [(10, 21), (11, 20)]
  expect coverage.ruled_out == [(10, 20), (11, 21)]
  expect coverage.goal() == 3
}

test "the two factors with the most pairs left set the fewest trials" {
  factors = factors_of([3, 2, 4])
  plan = Plan(factors, [forbid(1, [[10]], [30, 31])], [[12, 20, 33]], [], [])
  expect Coverage(factors, plan).fewest_trials(factors) == 3 * 4 - 2 - 1
}

test "any two of up to six factors can set the fewest trials" {
  for count in 2..=6 {
    for later in 0..count {
      for earlier in 0..later {
        var sizes = List.filled(count, 2)
        (sizes[earlier], sizes[later]) = (3, 4)
        factors = factors_of(sizes)
        expect Coverage(factors, Plan(factors, [], [], [], [])).fewest_trials(factors) == 12
      }
    }
  }
}

test "a pair is new only in the first trial that has it" {
  expect new_pair_counts([[10, 20, 30], [10, 20, 31], [30, 10], [11, 21, 31]]) == [3, 2, 0, 3]
}
