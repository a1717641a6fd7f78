import ./batches { planned_batches }
import ./clauses { permitted_combinations }
import ./factors { all_combinations }
import ./plan { Plan }
import ./samples { Sketch, clauses_of, factors_of }
import ./study { Trial }

test "the list is as short as it can be for grids whose best is known" {
  expect short_list(all_combinations(factors_of([2, 2, 2])), [], []).size == 4
  expect short_list(all_combinations(factors_of([3, 3, 3, 3])), [], []).size == 9
  expect short_list(all_combinations(factors_of([4, 4, 4, 4])), [], []).size == 16
}

test "a list that can't be bettered is left alone" {
  current: List<Combination> = [[11, 21, 31], [10, 20, 31], [10, 21, 30], [11, 20, 30]]
  expect short_list(all_combinations(factors_of([2, 2, 2])), [], current) == current
}

test "pairs that have been run aren't planned again" {
  expect short_list(all_combinations(factors_of([2, 2])), [[10, 20], [11, 21]], [])
    == [[10, 21], [11, 20]]
}

test "the search leaves nothing for the plan to add, and no trial to spare" (
  sketches: List<Sketch>,
) {
  set_time_limit(120s)
  (factors, clauses) = (factors_of([3, 3, 3, 3]), clauses_of(sketches))
  completed: List<Combination> = [[10, 21, 32, 40]]
  found = short_list(permitted_combinations(factors, clauses), completed, [[11, 21, 31, 41]])
  expect Plan(factors, clauses, completed, [], found).proposed == found
  for trial in found {
    others = completed + found.filter(other => other != trial)
    expect trial.any(a => trial.any(b => not others.any(other => other.has(a) and other.has(b))))
  }
}

// Returns the number of batches, and then of trials.
fn cost_of(list: [Combination], factors: [Factor], reactor: Reactor) -> (Int, Int) {
  trials = List.filled_by(list.size, at => Trial { number: at + 1, settings: list[at] })
  (planned_batches(factors, reactor, trials).size, list.size)
}

test "a list takes more trials if that saves batches" {
  set_time_limit(2m)
  (factors, reactor) = (factors_of([3; 5]), Reactor { vials: 4, shared: [2, 3, 4] })
  grid = all_combinations(factors)
  plain = short_list(grid, [], [])
  expect cost_of(plain, factors, reactor) == (11, 11)

  // Two shared factors have nine pairs, and each takes a batch.
  found = short_list(grid, [], plain, factors: factors, reactor: reactor)
  expect cost_of(found, factors, reactor).0 == 9 and found.size > 11
}

type Few = Int where 2 <= it <= 6

test "a list for a reactor is complete, is no worse than one that ignores it, and is final" (
  sketches: [Sketch; 3],
  vials: Few,
  shares: [Bool; 4],
) {
  set_time_limit(3m)
  (factors, clauses) = (factors_of([3, 3, 3, 3]), clauses_of(sketches))
  reactor = Reactor { vials, shared: [1, 2, 3, 4].filter(id => shares[id - 1]) }
  permitted = permitted_combinations(factors, clauses)
  found = short_list(permitted, [], [], factors: factors, reactor: reactor)
  expect Plan(factors, clauses, [], [], found).proposed == found
  expect cost_of(found, factors, reactor)
    <= cost_of(short_list(permitted, [], []), factors, reactor)
  expect short_list(permitted, [], found, factors: factors, reactor: reactor) == found
}
