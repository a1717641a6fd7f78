import ./factors { all_combinations }
import ./samples { Sketch, clauses_of, factors_of, forbid, need, one_of }

fn blamed(sizes: [Int], clauses: [Clause], ids: [Id]) -> (List<Int>, Bool) {
  factors = factors_of(sizes)
  found = blame(factors, all_combinations(factors), clauses, ids)
  (found.clauses.map(clause => clause.number), found.is_direct)
}

test "a clause about just the pair's two factors rules it out directly" {
  clauses = [forbid(1, [[10]], [20]), need(2, [[11]], [31]), forbid(3, [], [22])]
  expect blamed([2, 3, 2], clauses, [10, 20]) == ([1], true)
  expect blamed([2, 3, 2], clauses, [11, 30]) == ([2], true)
  expect blamed([2, 3, 2], clauses, [22, 31]) == ([3], true)
}

test "two clauses can rule a pair out through a third factor, and a bystander isn't blamed" {
  clauses = [need(1, [[10]], [32]), forbid(2, [[20]], [40]), forbid(3, [[20]], [32])]
  expect blamed([2, 2, 3, 2], clauses, [10, 20]) == ([1, 3], false)
  expect dead_ends(factors_of([2, 2, 3, 2]), clauses, [10, 20]) == [
    DeadEnd { choices: [one_of([30, 31])], clause: 1 },
    DeadEnd { choices: [one_of([32])], clause: 3 },
  ]
}

test "settings that can be finished have no dead ends to list" {
  expect dead_ends(factors_of([2, 2, 3]), [need(1, [[10]], [32])], [10, 20]) is none
}

test "a contradiction is blamed on the clauses that make it" {
  clauses = [need(1, [], [10]), forbid(2, [[11]], [20]), forbid(3, [[10]], [20, 21])]
  expect blamed([2, 2], clauses, []) == ([1, 3], false)
}

test "the dead ends are true, and leave no way out" (sketches: List<Sketch>) {
  set_time_limit(120s)
  (factors, clauses) = (factors_of([3, 3, 3, 3]), clauses_of(sketches))
  grid = all_combinations(factors)
  candidates = grid.filter(ids => ids.has(10) and ids.has(31))
  if candidates.any(ids => is_permitted(clauses, ids)) { return }

  ends = dead_ends(factors, blame(factors, grid, clauses, [10, 31]).clauses, [10, 31])
    else panic("there is a way out")
  for ids in candidates {
    reached = ends.filter(end => end.choices.all(choice => choice.is_met_by(ids)))
    expect not reached.is_empty()
    expect reached.all(end => clauses[end.clause - 1].is_broken_by(ids))
  }
}
