// Explains why some settings can't be in any trial together. They're usually a pair, but one
// setting can be ruled out alone. To explain clauses that permit no trial at all, pass no settings.
import ./clauses { Clause, Condition, are_about, is_among, is_permitted }
import ./factors {
  Combination, Factor, Id, are_well_formed, finishes, is_combination, is_partial_trial,
}

part proofs/blame

// What the claims here take for granted. The checks on a study see to all but the last.
pub spec fn is_fair_question(factors: [Factor], clauses: [Clause], ids: [Id]) -> Bool {
  are_well_formed(factors)
    and are_about(clauses, factors)
    and (every a in clauses {
      every b in clauses { a.number != b.number or a == b }
    })
    and is_partial_trial(factors, ids)
}

// No trial that has these settings is permitted.
pub spec fn is_ruled_out(factors: [Factor], clauses: [Clause], ids: [Id]) -> Bool {
  every trial: Combination {
    if finishes(trial, factors, ids) { not is_permitted(clauses, trial) }
  }
}

// One clause forbids all of those trials, and mentions no factor that the settings leave open.
pub spec fn is_ruled_out_directly(factors: [Factor], clauses: [Clause], ids: [Id]) -> Bool {
  any clause in clauses {
    is_settled(clause, factors, ids) and forbids_all(clause, factors, ids)
  }
}

pub spec fn is_settled(clause: Clause, factors: [Factor], ids: [Id]) -> Bool {
  every factor in factors {
    if mentions(clause, factor) { factor.is_set_by(ids) }
  }
}

pub spec fn mentions(clause: Clause, factor: Factor) -> Bool {
  clause.then.factor == factor.id or any side in clause.when { side.factor == factor.id }
}

pub spec fn forbids_all(clause: Clause, factors: [Factor], ids: [Id]) -> Bool {
  every trial: Combination {
    if finishes(trial, factors, ids) { clause.is_broken_by(trial) }
  }
}

// It's direct if one clause says so outright, without any other factor coming into it.
pub data Blame { clauses: List<Clause>, is_direct: Bool }

// `grid` has every combination, permitted or not.
pub fn blame(factors: [Factor], grid: [Combination], clauses: [Clause], ids: [Id]) -> Blame {
  spec is_owed = is_fair_question(factors, clauses, ids)
    and is_ruled_out(factors, clauses, ids)
    and every trial: Combination { grid.has(trial) == is_combination(factors, trial) }
  claim every clause in result.clauses { clauses.has(clause) }
  claim if is_owed {
    result.is_direct == is_ruled_out_directly(factors, clauses, ids)
  }

  // They're enough.
  claim if is_owed { is_ruled_out(factors, result.clauses, ids) }

  // None is blamed for nothing.
  claim if is_owed {
    every clause in result.clauses {
      any trial: Combination {
        finishes(trial, factors, ids) and breaks_only(trial, clause, result.clauses)
      }
    }
  }

  if direct_clause(factors, clauses, ids) is some(clause) {
    prove if is_owed {
      any trial: Combination { finishes(trial, factors, ids) }
    } by {
      can_be_finished(factors, ids)
    }

    return Blame { clauses: [clause], is_direct: true }
  }

  candidates = grid.filter(combination => ids.all(id => combination.has(id)))
  Blame { clauses: needed_clauses(clauses, candidates), is_direct: false }
}

// Returns a clause that these settings break however the other factors are set.
pub fn direct_clause(factors: [Factor], clauses: [Clause], ids: [Id]) -> Clause? {
  claim if result is some(clause) { clauses.has(clause) }
  claim if is_fair_question(factors, clauses, ids) {
    match result {
      some(clause) => is_settled(clause, factors, ids) and forbids_all(clause, factors, ids)
      none => not is_ruled_out_directly(factors, clauses, ids)
    }
  }

  prove every clause in clauses {
    if is_fair_question(factors, clauses, ids) {
      clause.rejects(factors, ids)
        == (is_settled(clause, factors, ids) and forbids_all(clause, factors, ids))
    }
  } by {
    rejects_just_outright(factors, clauses, clause, ids)
  }

  clauses.first_where(clause => clause.rejects(factors, ids))
}

// Leaves out each clause in turn, and keeps it only if a candidate would then get through.
fn needed_clauses(clauses: [Clause], candidates: [Combination]) -> List<Clause> {
  claim every clause in result { clauses.has(clause) }

  // They're enough.
  claim every ids in candidates { is_permitted(clauses, ids) or not is_permitted(result, ids) }

  // None is blamed for nothing.
  claim every clause in result {
    any ids in candidates { breaks_only(ids, clause, result) }
  }

  var needed = List<Clause>()
  for at, clause in clauses {
    invariant every ids in candidates {
      is_permitted(clauses, ids)
        or not is_permitted(needed, ids)
        or not is_permitted(clauses[at..], ids)
    }

    invariant every kept in needed {
      any ids in candidates {
        breaks_only(ids, kept, needed) and is_permitted(clauses[at..], ids)
      }
    }

    later = clauses[at + 1..]
    if candidates.any(
      ids => clause.is_broken_by(ids) and is_permitted(needed, ids) and is_permitted(later, ids)
    ) {
      needed.push(clause)
    }
  }

  needed
}

pub spec fn breaks_only(ids: [Id], clause: Clause, among: [Clause]) -> Bool {
  clause.is_broken_by(ids)
    and every other in among { other == clause or not other.is_broken_by(ids) }
}

// A way to go on from some settings, and the number of the clause that it runs into.
pub data DeadEnd { choices: List<Condition>, clause: Int }

pub spec fn DeadEnd.is_reached_by(self, trial: [Id]) -> Bool {
  every choice in @choices { choice.is_met_by(trial) }
}

// Its clause is broken by every trial that makes its choices, and has those of the settings that
// the clause looks at.
pub spec fn DeadEnd.is_true(self, factors: [Factor], clauses: [Clause], ids: [Id]) -> Bool {
  (any clause in clauses { clause.number == @clause }) and every clause in clauses {
    every trial: Combination {
      if clause.number == @clause
          and @is_reached_by(trial)
          and looks_alike(clause, factors, ids, trial) {
        clause.is_broken_by(trial)
      }
    }
  }
}

pub spec fn looks_alike(clause: Clause, factors: [Factor], ids: [Id], trial: [Id]) -> Bool {
  is_combination(factors, trial) and every factor in factors {
    every id in ids {
      if mentions(clause, factor) and factor.has(id) { trial.has(id) }
    }
  }
}

// Goes through the ways to finish a trial that has these settings. Returns none if one of them
// gets past the clauses.
pub fn dead_ends(factors: [Factor], clauses: [Clause], ids: [Id]) -> List<DeadEnd>? {
  spec is_fair = is_fair_question(factors, clauses, ids)
  claim if is_fair and is_ruled_out(factors, clauses, ids) { result is not none }

  // Each case is true, and no trial is left out of them.
  claim if is_fair and result is some(found) {
    every end in found { end.is_true(factors, clauses, ids) }
  }

  claim if is_fair and result is some(found) { leave_no_way_out(found, factors, ids) }
  claim never panics except ["deep recursion"]
  claim terminates
  decreases factors.count(factor => not factor.is_set_by(ids))

  if direct_clause(factors, clauses, ids) is some(clause) {
    prove if is_fair {
      DeadEnd { choices: [], clause: clause.number }.is_true(factors, clauses, ids)
    } by {
      outright_end_is_true(factors, clauses, clause, ids)
    }

    return [DeadEnd { choices: [], clause: clause.number }]
  }

  factor = most_telling_factor(factors, clauses, ids) else {
    prove if is_fair { not is_ruled_out(factors, clauses, ids) } by {
      gets_through(factors, clauses, ids)
    }

    return none
  }

  var settings_by_outcome = Map<List<DeadEnd>, List<Id>>()
  for at, setting in factor.settings {
    invariant if is_fair {
      are_outcomes(settings_by_outcome, factors, clauses, ids, factor)
    }

    invariant every done in factor.settings[..at] {
      any _, settings in settings_by_outcome { settings.has(done.id) }
    }

    further = ids + [setting.id]
    proof leaves_fewer_open(factors, factor, ids, further)
    prove if is_fair { is_fair_question(factors, clauses, further) }
    prove if is_ruled_out(factors, clauses, ids) { is_ruled_out(factors, clauses, further) }
    outcome = try dead_ends(factors, clauses, further)
    settings_by_outcome.get_or_insert(outcome, []).push(setting.id)
  }

  ends = joined(settings_by_outcome, factor, clauses)
  prove if is_fair {
    leave_no_way_out(ends, factors, ids)
      and every end in ends { end.is_true(factors, clauses, ids) }
  } by {
    joined_ends_hold(ends, settings_by_outcome, factors, clauses, ids, factor)
  }

  ends
}

pub spec fn leave_no_way_out(ends: [DeadEnd], factors: [Factor], ids: [Id]) -> Bool {
  every trial: Combination {
    if finishes(trial, factors, ids) {
      any end in ends { end.is_reached_by(trial) }
    }
  }
}

// Puts the choice of this factor's settings in front of each dead end that they lead to.
fn joined(
  settings_by_outcome: Map<List<DeadEnd>, List<Id>>,
  factor: Factor,
  clauses: [Clause],
) -> List<DeadEnd> {
  claim every longer in result { comes_from(longer, settings_by_outcome, factor, clauses) }
  claim every outcome, settings in settings_by_outcome {
    are_continued(outcome, result, settings, factor, clauses)
  }

  var ends = List<DeadEnd>()
  for outcome, settings in settings_by_outcome {
    for at, end in outcome {
      invariant every longer in ends { comes_from(longer, settings_by_outcome, factor, clauses) }
      invariant are_continued(outcome[..at], ends, settings, factor, clauses)

      longer = end.after(settings, factor, clauses)
      if not ends.has(longer) { ends.push(longer) }
    }
  }

  ends
}

fn DeadEnd.after(self, settings: List<Id>, factor: Factor, clauses: [Clause]) -> DeadEnd {
  claim continues(result, self, settings, factor, clauses)

  // A choice that the clause doesn't look at would only get in the reader's way.
  matters = clauses.any(clause => clause.number == @clause and clause.is_about(factor.id))
  if not matters { return self }
  DeadEnd { ..self, choices: [Condition { factor: factor.id, settings }] + @choices }
}

// The factor that leaves the fewest settings open makes for the shortest explanation.
fn most_telling_factor(factors: [Factor], clauses: [Clause], ids: [Id]) -> Factor? {
  claim match result {
    some(factor) => factors.has(factor) and not factor.is_set_by(ids)
    none => every clause in clauses { is_settled(clause, factors, ids) }
  }

  open = factors.filter(
    factor => not factor.is_set_by(ids) and clauses.any(clause => clause.is_about(factor.id))
  )
  open.min_by(
    factor => factor.settings.count(
      setting => direct_clause(factors, clauses, ids + [setting.id]) is none
    )
  )
}
