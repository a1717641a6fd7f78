import ./factors { all_combinations }
import ./samples { Sketch, clauses_of, factors_of }

test "picking a clause's settings, or opening it again, gives a clause that forbids the same trials" (
  sketch: Sketch,
) {
  (factors, clause) = (factors_of([3, 3, 3, 3]), clauses_of([sketch])[0])
  var picked = ClauseDraft { kind: clause.kind }
  for side in clause.when {
    for id in side.settings { picked.toggle_when(factors[side.factor - 1], id) }
  }

  for id in clause.then.settings { picked.toggle_then(factors[clause.then.factor - 1], id) }
  for draft in [picked, ClauseDraft.of_clause(clause)] {
    saved = draft.clause(factors, 1) else panic("the draft is unfinished")
    expect all_combinations(factors).all(ids => saved.is_broken_by(ids) == clause.is_broken_by(ids))
  }
}
