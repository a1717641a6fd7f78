// Explains why some settings can't be in any trial together. They're usually a pair, but one
// setting can be ruled out alone. To explain clauses that permit no trial at all, pass no settings.
import ./clauses { Clause, Condition, is_permitted }
import ./factors { Combination, Factor, Id }

// It's direct if one clause says so outright, without any other factor coming into it.
pub data Blame { clauses: List<Clause>, is_direct: Bool }

// `grid` has every combination, permitted or not.
pub fn blame(factors: [Factor], grid: [Combination], clauses: [Clause], ids: [Id]) -> Blame {
  if direct_clause(factors, clauses, ids) is some(clause) {
    return Blame { clauses: [clause], is_direct: true }
  }

  candidates = grid.filter(combination => ids.all(id => combination.has(id)))
  Blame { clauses: needed_clauses(clauses, candidates), is_direct: false }
}

// Returns a clause that these settings break however the other factors are set.
pub fn direct_clause(factors: [Factor], clauses: [Clause], ids: [Id]) -> Clause? {
  clauses.first_where(clause => clause.rejects(factors, ids))
}

// Leaves out each clause in turn, and keeps it only if a candidate would then get through.
fn needed_clauses(clauses: [Clause], candidates: [Combination]) -> List<Clause> {
  claim every clause in result { clauses.has(clause) }

  // They're enough.
  claim every ids in candidates { is_permitted(clauses, ids) or not is_permitted(result, ids) }

  // None is blamed for nothing.
  claim every clause in result {
    any ids in candidates { breaks_only(ids, clause, result) }
  }

  var needed = List<Clause>()
  for at, clause in clauses {
    invariant every ids in candidates {
      is_permitted(clauses, ids)
        or not is_permitted(needed, ids)
        or not is_permitted(clauses[at..], ids)
    }

    invariant every kept in needed {
      any ids in candidates {
        breaks_only(ids, kept, needed) and is_permitted(clauses[at..], ids)
      }
    }

    later = clauses[at + 1..]
    if candidates.any(
      ids => clause.is_broken_by(ids) and is_permitted(needed, ids) and is_permitted(later, ids)
    ) {
      needed.push(clause)
    }
  }

  needed
}

spec fn breaks_only(ids: [Id], clause: Clause, among: [Clause]) -> Bool {
  clause.is_broken_by(ids)
    and every other in among { other == clause or not other.is_broken_by(ids) }
}

// A way to go on from some settings, and the number of the clause that it runs into.
pub data DeadEnd { choices: List<Condition>, clause: Int }

// Goes through the ways to finish a trial that has these settings, which the clauses must rule out.
pub fn dead_ends(factors: [Factor], clauses: [Clause], ids: [Id]) -> List<DeadEnd> {
  if direct_clause(factors, clauses, ids) is some(clause) {
    return [DeadEnd { choices: [], clause: clause.number }]
  }

  factor = most_telling_factor(factors, clauses, ids)
  var settings_by_outcome = Map<List<DeadEnd>, List<Id>>()
  for setting in factor.settings {
    outcome = dead_ends(factors, clauses, ids + [setting.id])
    settings_by_outcome.get_or_insert(outcome, []).push(setting.id)
  }

  var ends = List<DeadEnd>()
  for outcome, settings in settings_by_outcome {
    choice = Condition { factor: factor.id, settings }
    for end in outcome {
      // A choice that the clause doesn't look at would only get in the reader's way.
      matters = clauses.any(clause => clause.number == end.clause and clause.is_about(factor.id))
      longer = if matters { DeadEnd { ..end, choices: [copy choice] + end.choices } } else { end }
      if not ends.has(longer) { ends.push(longer) }
    }
  }

  ends
}

// The factor that leaves the fewest settings open makes for the shortest explanation.
fn most_telling_factor(factors: [Factor], clauses: [Clause], ids: [Id]) -> Factor {
  open = factors.filter(
    factor => not factor.is_set_by(ids) and clauses.any(clause => clause.is_about(factor.id))
  )
  open.min_by(
    factor => factor.settings.count(
      setting => direct_clause(factors, clauses, ids + [setting.id]) is none
    )
  ) else panic("the clauses permit these settings")
}
