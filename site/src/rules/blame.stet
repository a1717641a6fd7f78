// Explains why some settings can't be in any trial together. They're usually a pair, but one
// setting can be ruled out alone. To explain clauses that permit no trial at all, pass no settings.
import ./clauses { Clause, Condition, are_about, is_among, is_permitted }
import ./factors {
  Combination, Factor, Id, are_well_formed, finishes, is_combination, is_partial_trial,
}

part proofs/blame

// What the claims here take for granted. The checks on a study see to the first two.
pub spec fn is_fair_question(factors: [Factor], clauses: [Clause], ids: [Id]) -> Bool {
  are_well_formed(factors) and are_about(clauses, factors) and is_partial_trial(factors, ids)
}

// No trial that has these settings is permitted.
pub spec fn is_ruled_out(factors: [Factor], clauses: [Clause], ids: [Id]) -> Bool {
  every trial: Combination {
    if finishes(trial, factors, ids) { not is_permitted(clauses, trial) }
  }
}

// One clause forbids all of those trials, and mentions no factor that the settings leave open.
pub spec fn is_ruled_out_directly(factors: [Factor], clauses: [Clause], ids: [Id]) -> Bool {
  any clause in clauses {
    is_settled(clause, factors, ids) and forbids_all(clause, factors, ids)
  }
}

pub spec fn is_settled(clause: Clause, factors: [Factor], ids: [Id]) -> Bool {
  every factor in factors {
    if mentions(clause, factor) { factor.is_set_by(ids) }
  }
}

pub spec fn mentions(clause: Clause, factor: Factor) -> Bool {
  clause.then.factor == factor.id or any side in clause.when { side.factor == factor.id }
}

pub spec fn forbids_all(clause: Clause, factors: [Factor], ids: [Id]) -> Bool {
  every trial: Combination {
    if finishes(trial, factors, ids) { clause.is_broken_by(trial) }
  }
}

// It's direct if one clause says so outright, without any other factor coming into it.
pub data Blame { clauses: List<Clause>, is_direct: Bool }

// `grid` has every combination, permitted or not.
pub fn blame(factors: [Factor], grid: [Combination], clauses: [Clause], ids: [Id]) -> Blame {
  spec is_owed = is_fair_question(factors, clauses, ids)
    and is_ruled_out(factors, clauses, ids)
    and every trial: Combination { grid.has(trial) == is_combination(factors, trial) }
  claim every clause in result.clauses { clauses.has(clause) }
  claim if is_owed {
    result.is_direct == is_ruled_out_directly(factors, clauses, ids)
  }

  // They're enough.
  claim if is_owed { is_ruled_out(factors, result.clauses, ids) }

  // None is blamed for nothing.
  claim if is_owed {
    every clause in result.clauses {
      any trial: Combination {
        finishes(trial, factors, ids) and breaks_only(trial, clause, result.clauses)
      }
    }
  }

  if direct_clause(factors, clauses, ids) is some(clause) {
    prove if is_owed {
      any trial: Combination { finishes(trial, factors, ids) }
    } by {
      can_be_finished(factors, ids)
    }

    return Blame { clauses: [clause], is_direct: true }
  }

  candidates = grid.filter(combination => ids.all(id => combination.has(id)))
  Blame { clauses: needed_clauses(clauses, candidates), is_direct: false }
}

// Returns a clause that these settings break however the other factors are set.
pub fn direct_clause(factors: [Factor], clauses: [Clause], ids: [Id]) -> Clause? {
  claim if result is some(clause) { clauses.has(clause) }
  claim if is_fair_question(factors, clauses, ids) {
    match result {
      some(clause) => is_settled(clause, factors, ids) and forbids_all(clause, factors, ids)
      none => not is_ruled_out_directly(factors, clauses, ids)
    }
  }

  prove every clause in clauses {
    if is_fair_question(factors, clauses, ids) {
      clause.rejects(factors, ids)
        == (is_settled(clause, factors, ids) and forbids_all(clause, factors, ids))
    }
  } by {
    rejects_just_outright(factors, clauses, clause, ids)
  }

  clauses.first_where(clause => clause.rejects(factors, ids))
}

// Leaves out each clause in turn, and keeps it only if a candidate would then get through.
fn needed_clauses(clauses: [Clause], candidates: [Combination]) -> List<Clause> {
  claim every clause in result { clauses.has(clause) }

  // They're enough.
  claim every ids in candidates { is_permitted(clauses, ids) or not is_permitted(result, ids) }

  // None is blamed for nothing.
  claim every clause in result {
    any ids in candidates { breaks_only(ids, clause, result) }
  }

  var needed = List<Clause>()
  for at, clause in clauses {
    invariant every ids in candidates {
      is_permitted(clauses, ids)
        or not is_permitted(needed, ids)
        or not is_permitted(clauses[at..], ids)
    }

    invariant every kept in needed {
      any ids in candidates {
        breaks_only(ids, kept, needed) and is_permitted(clauses[at..], ids)
      }
    }

    later = clauses[at + 1..]
    if candidates.any(
      ids => clause.is_broken_by(ids) and is_permitted(needed, ids) and is_permitted(later, ids)
    ) {
      needed.push(clause)
    }
  }

  needed
}

pub spec fn breaks_only(ids: [Id], clause: Clause, among: [Clause]) -> Bool {
  clause.is_broken_by(ids)
    and every other in among { other == clause or not other.is_broken_by(ids) }
}

// A way to go on from some settings, and the number of the clause that it runs into.
pub data DeadEnd { choices: List<Condition>, clause: Int }

// Goes through the ways to finish a trial that has these settings, which the clauses must rule out.
pub fn dead_ends(factors: [Factor], clauses: [Clause], ids: [Id]) -> List<DeadEnd> {
  if direct_clause(factors, clauses, ids) is some(clause) {
    return [DeadEnd { choices: [], clause: clause.number }]
  }

  factor = most_telling_factor(factors, clauses, ids)
  var settings_by_outcome = Map<List<DeadEnd>, List<Id>>()
  for setting in factor.settings {
    outcome = dead_ends(factors, clauses, ids + [setting.id])
    settings_by_outcome.get_or_insert(outcome, []).push(setting.id)
  }

  var ends = List<DeadEnd>()
  for outcome, settings in settings_by_outcome {
    choice = Condition { factor: factor.id, settings }
    for end in outcome {
      // A choice that the clause doesn't look at would only get in the reader's way.
      matters = clauses.any(clause => clause.number == end.clause and clause.is_about(factor.id))
      longer = if matters { DeadEnd { ..end, choices: [copy choice] + end.choices } } else { end }
      if not ends.has(longer) { ends.push(longer) }
    }
  }

  ends
}

// The factor that leaves the fewest settings open makes for the shortest explanation.
fn most_telling_factor(factors: [Factor], clauses: [Clause], ids: [Id]) -> Factor {
  open = factors.filter(
    factor => not factor.is_set_by(ids) and clauses.any(clause => clause.is_about(factor.id))
  )
  open.min_by(
    factor => factor.settings.count(
      setting => direct_clause(factors, clauses, ids + [setting.id]) is none
    )
  ) else panic("the clauses permit these settings")
}
