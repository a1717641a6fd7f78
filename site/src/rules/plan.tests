import ./samples { factors_of, forbid }

test "suggestions that already cover everything are kept as they are" {
  suggested: List<Combination> = [[11, 21, 30], [10, 20, 30], [10, 21, 31], [11, 20, 31]]
  expect Plan(factors_of([2, 2, 2]), [], [], [], suggested).proposed == suggested
}

test "a suggestion that breaks a clause or isn't in the grid is replaced" {
  plan = Plan(
    factors_of([2, 2]),
    [forbid(1, [[10]], [20])],
    [],
    [],
    [[10, 20], [11], [11, 99], [11, 21]],
  )
  expect plan.proposed == [[11, 21], [10, 21], [11, 20]]
}

test "a completed trial covers its pairs even if a clause now forbids it" {
  plan =
    Plan(factors_of([1, 1, 2]), [forbid(1, [], [30])], [[10, 20, 30], [10, 31], [20, 31]], [], [])
  expect plan.permitted == [[10, 20, 31]]
  expect plan.proposed.is_empty()
}

test "no trial is added for a running trial's pairs" {
  plan = Plan(factors_of([2, 2]), [], [[10, 20]], [[11, 21]], [])
  expect plan.proposed == [[10, 21], [11, 20]] and plan.completed == [[10, 20]]
}

test "nothing is proposed when there are no pairs to cover" {
  expect Plan([], [], [], [], []).proposed.is_empty()
  expect Plan(factors_of([3]), [], [], [], []).proposed.is_empty()
  expect Plan(factors_of([1, 2]), [forbid(1, [], [10])], [], [], []).proposed.is_empty()
}

test "a skipped trial is added only for a pair that nothing else could cover" {
  skipped: List<Combination> = [[10, 20, 30]]
  plan = Plan(factors_of([2, 2, 2]), [], [], [], [], skipped: skipped)
  expect plan.permitted.size == 8 and not plan.proposed.has([10, 20, 30])
  expect Plan(factors_of([1, 1, 2]), [], [], [], [], skipped: skipped).proposed
    == [[10, 20, 31], [10, 20, 30]]
  expect Plan(factors_of([1, 1, 2]), [], [[10, 30], [20, 30]], [], [], skipped: skipped).proposed
    == [[10, 20, 31]]
}
