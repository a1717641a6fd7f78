// The lemmas behind blame.stet's claims.
part of blame

// Each factor that's still open can take its first setting.
proof fn can_be_finished(factors: [Factor], ids: [Id]) {
  require are_well_formed(factors), is_partial_trial(factors, ids)
  claim any trial: Combination { finishes(trial, factors, ids) }

  trial = factors.map(
    factor => (factor.settings.first_where(setting => ids.has(setting.id))
      else factor.settings[0]).id
  )
  prove is_combination(factors, trial)
  prove every at, factor in factors {
    every id in ids {
      if factor.has(id) { trial[at] == id }
    }
  }

  prove finishes(trial, factors, ids)
}

// Once a condition's factor is set, the rest of the trial makes no difference to it.
proof fn side_is_decided(factors: [Factor], side: Condition, ids: [Id], trial: [Id]) {
  require are_well_formed(factors), is_among(side, factors), is_combination(factors, trial)
  require every factor in factors {
    if factor.id == side.factor {
      factor.is_set_by(ids) and every id in ids { not factor.has(id) or trial.has(id) }
    }
  }

  claim side.is_met_by(trial) == side.is_met_by(ids)
}

proof fn clause_is_decided(
  factors: [Factor],
  clauses: [Clause],
  clause: Clause,
  ids: [Id],
  trial: [Id],
) {
  require is_fair_question(factors, clauses, ids), clauses.has(clause)
  require is_settled(clause, factors, ids), looks_alike(clause, factors, ids, trial)
  claim clause.is_broken_by(trial) == clause.is_broken_by(ids)

  side_is_decided(factors, clause.then, ids, trial)
  prove every side in clause.when { side.is_met_by(trial) == side.is_met_by(ids) }
}

proof fn rejects_just_outright(factors: [Factor], clauses: [Clause], clause: Clause, ids: [Id]) {
  require is_fair_question(factors, clauses, ids), clauses.has(clause)
  claim clause.rejects(factors, ids)
    == (is_settled(clause, factors, ids) and forbids_all(clause, factors, ids))

  can_be_finished(factors, ids)
  if is_settled(clause, factors, ids) {
    prove every trial: Combination {
      if finishes(trial, factors, ids) { clause.is_broken_by(trial) == clause.is_broken_by(ids) }
    } by {
      clause_is_decided(factors, clauses, clause, ids, trial)
    }
  }
}

proof fn outright_end_is_true(factors: [Factor], clauses: [Clause], clause: Clause, ids: [Id]) {
  require is_fair_question(factors, clauses, ids), clauses.has(clause)
  require is_settled(clause, factors, ids), forbids_all(clause, factors, ids)
  claim every trial: Combination {
    if looks_alike(clause, factors, ids, trial) { clause.is_broken_by(trial) }
  }

  rejects_just_outright(factors, clauses, clause, ids)
  prove every trial: Combination {
    if looks_alike(clause, factors, ids, trial) { clause.is_broken_by(trial) }
  } by {
    clause_is_decided(factors, clauses, clause, ids, trial)
  }
}

// If no clause forbids the settings outright, and none mentions another factor, any way of
// finishing the trial is permitted.
proof fn gets_through(factors: [Factor], clauses: [Clause], ids: [Id]) {
  require is_fair_question(factors, clauses, ids), not is_ruled_out_directly(factors, clauses, ids)
  require every clause in clauses { is_settled(clause, factors, ids) }
  claim not is_ruled_out(factors, clauses, ids)

  can_be_finished(factors, ids)
  prove every clause in clauses {
    every trial: Combination {
      if finishes(trial, factors, ids) { clause.is_broken_by(trial) == clause.is_broken_by(ids) }
    }
  } by {
    clause_is_decided(factors, clauses, clause, ids, trial)
  }
}

proof fn leaves_fewer_open(factors: [Factor], factor: Factor, ids: [Id], further: [Id]) {
  require factors.has(factor), not factor.is_set_by(ids), factor.is_set_by(further)
  require every id in ids { further.has(id) }
  claim factors.count(other => not other.is_set_by(further))
    < factors.count(other => not other.is_set_by(ids))
}

// Each list of dead ends is the whole truth about adding any one of its settings to `ids`.
spec fn are_outcomes(
  settings_by_outcome: Map<List<DeadEnd>, List<Id>>,
  factors: [Factor],
  clauses: [Clause],
  ids: [Id],
  factor: Factor,
) -> Bool {
  every outcome, settings in settings_by_outcome {
    settings.size > 0 and every id in settings {
      factor.has(id) and is_outcome(outcome, factors, clauses, ids + [id])
    }
  }
}

spec fn is_outcome(ends: [DeadEnd], factors: [Factor], clauses: [Clause], ids: [Id]) -> Bool {
  opaque
  leave_no_way_out(ends, factors, ids) and every end in ends { end.is_true(factors, clauses, ids) }
}

spec fn continues(
  longer: DeadEnd,
  end: DeadEnd,
  settings: [Id],
  factor: Factor,
  clauses: [Clause],
) -> Bool {
  opaque
  matters = any clause in clauses { clause.number == end.clause and mentions(clause, factor) }
  longer.clause == end.clause and every trial: Combination {
    longer.is_reached_by(trial)
      == (end.is_reached_by(trial) and (not matters or any id in settings { trial.has(id) }))
  }
}

spec fn comes_from(
  longer: DeadEnd,
  settings_by_outcome: Map<List<DeadEnd>, List<Id>>,
  factor: Factor,
  clauses: [Clause],
) -> Bool {
  any outcome, settings in settings_by_outcome {
    any end in outcome { continues(longer, end, settings, factor, clauses) }
  }
}

spec fn are_continued(
  outcome: [DeadEnd],
  ends: [DeadEnd],
  settings: [Id],
  factor: Factor,
  clauses: [Clause],
) -> Bool {
  every end in outcome {
    any longer in ends { continues(longer, end, settings, factor, clauses) }
  }
}

proof fn joined_ends_hold(
  ends: [DeadEnd],
  settings_by_outcome: Map<List<DeadEnd>, List<Id>>,
  factors: [Factor],
  clauses: [Clause],
  ids: [Id],
  factor: Factor,
) {
  require is_fair_question(factors, clauses, ids), factors.has(factor)
  require are_outcomes(settings_by_outcome, factors, clauses, ids, factor)
  require every setting in factor.settings {
    any _, settings in settings_by_outcome { settings.has(setting.id) }
  }

  require every longer in ends { comes_from(longer, settings_by_outcome, factor, clauses) }
  require every outcome, settings in settings_by_outcome {
    are_continued(outcome, ends, settings, factor, clauses)
  }

  claim every end in ends { end.is_true(factors, clauses, ids) }
  claim leave_no_way_out(ends, factors, ids)

  prove every outcome, settings in settings_by_outcome {
    every end in outcome {
      every longer in ends {
        if continues(longer, end, settings, factor, clauses) {
          longer.is_true(factors, clauses, ids)
        }
      }
    }
  } by {
    stays_true(longer, end, settings, factors, clauses, ids, factor)
  }

  prove every outcome, settings in settings_by_outcome {
    every id in settings { leave_no_way_out(ends, factors, ids + [id]) }
  } by {
    stays_shut(outcome, ends, settings, factors, clauses, ids, id, factor)
  }

  // Any trial has one of this factor's settings, so it runs into one of that setting's dead ends.
  prove every trial: Combination {
    if finishes(trial, factors, ids) {
      any setting in factor.settings { finishes(trial, factors, ids + [setting.id]) }
    }
  }
}

proof fn stays_true(
  longer: DeadEnd,
  end: DeadEnd,
  settings: [Id],
  factors: [Factor],
  clauses: [Clause],
  ids: [Id],
  factor: Factor,
) {
  require are_well_formed(factors), factors.has(factor), settings.size > 0
  require continues(longer, end, settings, factor, clauses)
  require every id in settings { factor.has(id) and end.is_true(factors, clauses, ids + [id]) }
  claim longer.is_true(factors, clauses, ids)

  prove end.is_true(factors, clauses, ids + [settings[0]])
  prove every clause in clauses {
    every trial: Combination {
      every id in settings {
        if looks_alike(clause, factors, ids, trial)
            and (trial.has(id) or not mentions(clause, factor)) {
          looks_alike(clause, factors, ids + [id], trial)
        }
      }
    }
  }
}

proof fn stays_shut(
  outcome: [DeadEnd],
  ends: [DeadEnd],
  settings: [Id],
  factors: [Factor],
  clauses: [Clause],
  ids: [Id],
  id: Id,
  factor: Factor,
) {
  require settings.has(id), leave_no_way_out(outcome, factors, ids + [id])
  require are_continued(outcome, ends, settings, factor, clauses)
  claim leave_no_way_out(ends, factors, ids + [id])
}
