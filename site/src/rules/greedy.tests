import ./clauses { permitted_combinations }
import ./factors { all_combinations }
import ./plan { Plan }
import ./samples { Sketch, clauses_of, factors_of }

test "the list is as short as it can be for grids whose best is known" {
  expect short_list(all_combinations(factors_of([2, 2, 2])), [], []).size == 4
  expect short_list(all_combinations(factors_of([3, 3, 3, 3])), [], []).size == 9
  expect short_list(all_combinations(factors_of([4, 4, 4, 4])), [], []).size == 16
}

test "a list that can't be bettered is left alone" {
  current: List<Combination> = [[11, 21, 31], [10, 20, 31], [10, 21, 30], [11, 20, 30]]
  expect short_list(all_combinations(factors_of([2, 2, 2])), [], current) == current
}

test "pairs that have been run aren't planned again" {
  expect short_list(all_combinations(factors_of([2, 2])), [[10, 20], [11, 21]], [])
    == [[10, 21], [11, 20]]
}

test "the search leaves nothing for the plan to add, and no trial to spare" (
  sketches: List<Sketch>,
) {
  set_time_limit(120s)
  (factors, clauses) = (factors_of([3, 3, 3, 3]), clauses_of(sketches))
  completed: List<Combination> = [[10, 21, 32, 40]]
  found = short_list(permitted_combinations(factors, clauses), completed, [[11, 21, 31, 41]])
  expect Plan(factors, clauses, completed, found).proposed == found
  for trial in found {
    others = completed + found.filter(other => other != trial)
    expect trial.any(a => trial.any(b => not others.any(other => other.has(a) and other.has(b))))
  }
}
