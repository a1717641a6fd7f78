import ./samples { factors_of, forbid, need }

test "a forbidding clause removes just the combinations that meet both of its sides" {
  expect permitted_combinations(factors_of([2, 3]), [forbid(1, [[10]], [21, 22])])
    == [[10, 20], [11, 20], [11, 21], [11, 22]]
}

test "a requiring clause works in one direction" {
  expect permitted_combinations(factors_of([2, 2]), [need(1, [[10]], [21])])
    == [[10, 21], [11, 20], [11, 21]]
}

test "a clause applies only if all of its conditions are met" {
  clause = forbid(1, [[10, 11], [20]], [30])
  expect clause.is_broken_by([11, 20, 30])
  expect not clause.is_broken_by([11, 21, 30])
  expect not clause.is_broken_by([12, 20, 30])
}

test "a clause with no condition applies to every trial" {
  expect permitted_combinations(factors_of([2, 1]), [forbid(1, [], [10])]) == [[11, 20]]
}

test "a clause that's switched off permits everything" {
  expect not Clause { ..forbid(1, [], [10]), is_on: false }.is_broken_by([10, 20])
}
