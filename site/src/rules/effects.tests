import ./changes { changed }
import ./coverage { Coverage }
import ./standings { standings }
import ./samples { Sketch, clauses_of, factors_of }
import ./study { Study }

test "the forecast is what the map shows once the clause is saved" (
  sketches: [Sketch; 4],
  is_new: Bool,
) {
  set_time_limit(120s)
  (factors, clauses) = (factors_of([3, 3, 3, 3]), clauses_of(sketches))
  study = Study { title: "Sample", factors, clauses: clauses[..3] }
  clause = Clause { ..clauses[3], number: if is_new { 4 } else { 2 } }
  next = changed(study, if is_new { :add_clause(clause) } else { :replace_clause(clause) })
  possible = Coverage(factors, study.plan()).remaining
  standing_of = standings(factors, next.clauses, Coverage(factors, next.plan()))
  expect forecast(factors, study.clauses, clause) == Forecast {
    permitted: next.plan().permitted.size,
    lost_directly: possible.filter(pair => standing_of[pair] == :direct),
    lost_indirectly: possible.filter(pair => standing_of[pair] == :indirect),
  }
}
