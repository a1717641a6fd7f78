// The lemmas behind blame.stet's claims.
part of blame

// Each factor that's still open can take its first setting.
proof fn can_be_finished(factors: [Factor], ids: [Id]) {
  require are_well_formed(factors), is_partial_trial(factors, ids)
  claim any trial: Combination { finishes(trial, factors, ids) }

  trial = factors.map(
    factor => (factor.settings.first_where(setting => ids.has(setting.id))
      else factor.settings[0]).id
  )
  prove is_combination(factors, trial)
  prove every at, factor in factors {
    every id in ids {
      if factor.has(id) { trial[at] == id }
    }
  }

  prove finishes(trial, factors, ids)
}

// Once a condition's factor is set, the rest of the trial makes no difference to it.
proof fn side_is_decided(factors: [Factor], side: Condition, ids: [Id], trial: [Id]) {
  require are_well_formed(factors), is_among(side, factors), finishes(trial, factors, ids)
  require every factor in factors {
    if factor.id == side.factor { factor.is_set_by(ids) }
  }

  claim side.is_met_by(trial) == side.is_met_by(ids)

  prove every at, factor in factors {
    every id in trial {
      if factor.has(id) { trial[at] == id }
    }
  }
}

proof fn clause_is_decided(
  factors: [Factor],
  clauses: [Clause],
  clause: Clause,
  ids: [Id],
  trial: [Id],
) {
  require is_fair_question(factors, clauses, ids), clauses.has(clause)
  require is_settled(clause, factors, ids), finishes(trial, factors, ids)
  claim clause.is_broken_by(trial) == clause.is_broken_by(ids)

  side_is_decided(factors, clause.then, ids, trial)
  prove every side in clause.when { side.is_met_by(trial) == side.is_met_by(ids) } by {
    side_is_decided(factors, side, ids, trial)
  }
}

proof fn rejects_just_outright(factors: [Factor], clauses: [Clause], clause: Clause, ids: [Id]) {
  require is_fair_question(factors, clauses, ids), clauses.has(clause)
  claim clause.rejects(factors, ids)
    == (is_settled(clause, factors, ids) and forbids_all(clause, factors, ids))

  can_be_finished(factors, ids)
  prove if clause.rejects(factors, ids) { is_settled(clause, factors, ids) }
  if is_settled(clause, factors, ids) {
    prove every trial: Combination {
      if finishes(trial, factors, ids) { clause.is_broken_by(trial) == clause.is_broken_by(ids) }
    } by {
      clause_is_decided(factors, clauses, clause, ids, trial)
    }
  }
}
