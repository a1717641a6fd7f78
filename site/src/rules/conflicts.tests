import ./samples { Sketch, clauses_of, factors_of }

type Place = Int where 0 <= it < 12

test "a clause is refused just if a setting in it has been renamed unseen" (
  sketches: [Sketch; 2],
  place: Place,
  is_new: Bool,
) {
  set_time_limit(120s)
  clauses = clauses_of(sketches)
  seen = Study {
    title: "Sample",
    factors: factors_of([3, 3, 3, 3]),
    clauses: clauses[..1],
    has_reopened: true,
  }

  var newest = copy seen
  newest.factors[place / 3].settings[place % 3].name = "Renamed"
  renamed = newest.factors[place / 3].settings[place % 3].id
  clause = Clause { ..clauses[1], number: 1 }
  change: Change = if is_new { :add_clause(clause) } else { :replace_clause(clause) }
  if clause.then.settings.has(renamed) or clause.when.any(side => side.settings.has(renamed)) {
    expect changed_as_seen(newest, change, seen) fails Problem { .. }
  } else {
    expect changed_as_seen(newest, change, seen) == changed(newest, change)
  }
}
