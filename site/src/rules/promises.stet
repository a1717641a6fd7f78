// What the page's figures mean for a whole study. Each promise joins the claims of several files,
// and is about the same calls that state.stet makes. Nothing here runs.
import ./batches { batches_for, can_run_together }
import ./blame { blame, dead_ends, is_fair_question, is_ruled_out, is_ruled_out_directly }
import ./changes { Change, changed }
import ./checks { is_well_formed, listed_trials_are_not_started, skipped_trials_are_nowhere_else }
import ./clauses { is_permitted }
import ./coverage { Coverage }
import ./factors {
  Combination, Id, Pair, all_combinations, has_no_repeats, is_combination, is_pair,
  is_partial_trial,
}
import ./standings { Standing, indirect_pairs, standings }
import ./plan { has_every_pair, has_pair, is_needed }
import ./study { Study, Trial, has_label, settings_of }

fn coverage_of(study: Study) -> Coverage { Coverage(study.factors, study.plan()) }

// Every two settings of a completed trial are in the count of pairs covered.
pub proof fn completed_trials_are_counted(study: Study) {
  require is_well_formed(study)
  claim if coverage_of(study) returns coverage {
    every trial in study.completed {
      every a in trial.settings {
        every b in trial.settings { a == b or has_either_way(coverage.run, (a, b)) }
      }
    }
  }
}

// A pair that counted before an edit counts after it, so the count never falls, unless the edit
// marks a trial as not run.
pub proof fn edits_keep_pairs_counted(study: Study, change: Change) {
  require is_well_formed(study), change is not :reopen(_)
  claim if changed(study, change) returns next
      and coverage_of(study) returns before
      and coverage_of(next) returns after {
    (every pair in before.run { has_either_way(after.run, pair) })
      and after.run.size >= before.run.size
  }

  if changed(study, change) returns next
      and coverage_of(study) returns before
      and coverage_of(next) returns after {
    completed_trials_are_counted(next)
    prove every pair in before.run { pair.0 != pair.1 }
    prove every pair in before.run {
      any trial in study.completed { trial.settings.has(pair.0) and trial.settings.has(pair.1) }
    }

    prove every pair in before.run {
      any trial in next.completed { trial.settings.has(pair.0) and trial.settings.has(pair.1) }
    }

    are_no_fewer(before.run, after.run)
  }
}

// Once work has begun, each trial to run that an edit leaves permitted is still shown, under the
// same number, unless the edit is to skip it or to choose the shorter list.
pub proof fn permitted_trials_stay(study: Study, change: Change) {
  require is_well_formed(study), change != :shorten
  claim if changed(study, change) returns next
      and next.has_begun()
      and study.plan() returns plan
      and study.numbered(plan.proposed) returns before
      and next.plan() returns next_plan
      and next.numbered(next_plan.proposed) returns after {
    every trial in before {
      if is_combination(next.factors, trial.settings)
          and is_permitted(next.clauses, trial.settings) {
        has_label(next.completed, trial)
          or has_label(next.running, trial)
          or has_label(after, trial)
          or (change is :skip(skipped)
            and skipped.number == trial.number
            and skipped.settings == trial.settings)
      }
    }
  }

  if changed(study, change) returns next { listed_trials_are_shown(next) }
}

proof fn listed_trials_are_shown(study: Study) {
  require is_well_formed(study)
  claim if study.plan() returns plan and study.numbered(plan.proposed) returns shown {
    every trial in study.listed {
      if is_combination(study.factors, trial.settings)
          and is_permitted(study.clauses, trial.settings) {
        has_label(shown, trial)
      }
    }
  }

  prove study.listed.all_distinct(trial => trial.settings)
  prove every trial in study.listed { study.known_number(trial.settings) == trial.number }

  if study.plan() returns plan and study.numbered(plan.proposed) returns shown {
    prove every trial in study.listed {
      if is_combination(study.factors, trial.settings)
          and is_permitted(study.clauses, trial.settings) {
        plan.proposed.has(trial.settings)
      }
    }

    prove every ids in plan.proposed {
      any trial in shown { trial.settings == ids }
    }
  }
}

// With a reactor, the planned batches share out the trials to run, and each batch can be run.
pub proof fn trials_are_in_one_batch_each(study: Study) {
  claim if study.reactor is some(reactor)
      and study.plan() returns plan
      and study.numbered(plan.proposed) returns to_run
      and batches_for(study, to_run) returns batches {
    is_permutation(batches.flat_map(batch => batch), to_run)
      and every batch in batches { can_run_together(study.factors, reactor, batch) }
  }
}

// The team is never told to run what's already in the reactor, or has been run.
pub proof fn started_trials_are_not_proposed(study: Study) {
  require is_well_formed(study)
  claim if study.plan() returns plan {
    every trial in study.completed + study.running { not plan.proposed.has(trial.settings) }
  }

  listed_trials_are_not_started(study)
}

// Nor is it told to run what it has skipped, unless a pair would have no trial otherwise.
pub proof fn skipped_trials_are_not_proposed(study: Study) {
  require is_well_formed(study)
  claim if study.plan() returns plan {
    every trial in study.skipped {
      not plan.proposed.has(trial.settings)
        or is_needed(
          trial.settings,
          plan.completed + plan.running,
          plan.permitted,
          settings_of(study.skipped),
        )
    }
  }

  skipped_trials_are_nowhere_else(study)
}

// No edit but Restore shows a skipped trial as one to run, under any number, without its mark.
pub proof fn skipped_trials_come_back_marked(study: Study, change: Change) {
  require is_well_formed(study)
  claim if study.plan() returns plan
      and changed(study, change) returns next
      and next.plan() returns next_plan
      and next.numbered(next_plan.proposed) returns to_run {
    every skipped in study.still_skipped(plan.proposed) {
      every trial in to_run {
        trial.settings != skipped.settings or next.is_marked(trial) or change == :restore(skipped)
      }
    }
  }

  if changed(study, change) returns next {
    started_trials_are_not_proposed(next)
    prove next.listed.all_distinct(trial => trial.settings)
    prove every trial in next.listed { next.known_number(trial.settings) == trial.number }
  }
}

// Skipping or restoring a trial leaves the completed and running trials as they were, and the
// factors and clauses too, which alone say what's permitted and what's ruled out.
pub proof fn skips_change_nothing_else(study: Study, change: Change) {
  require change is :skip(_) | :restore(_)
  claim if changed(study, change) returns next {
    next.completed == study.completed
      and next.running == study.running
      and next.factors == study.factors
      and next.clauses == study.clauses
  }
}

// No edit loses track of a vial. A running trial stays just as it is, unless it's ticked or its
// batch is finished. It's then completed in that batch, unless the team says that it failed.
pub proof fn running_trials_stay(study: Study, change: Change) {
  claim if changed(study, change) returns next {
    every trial in study.running {
      next.running.has(trial) or match change {
        :complete(settings) =>
          settings == trial.settings and next.completed.has(Trial { ..trial, result: "" })
        :finish_batch(batch, failed) =>
          trial.batch == batch and (failed.has(trial.number) or next.completed.has(trial))
        else => false
      }
    }
  }
}

// Any list that would finish the study has at least as many trials as the page says.
pub proof fn no_list_is_shorter(study: Study, trials: List<Combination>) {
  require is_well_formed(study), every trial in trials { is_combination(study.factors, trial) }
  require every ids: Combination {
    if is_combination(study.factors, ids) and is_permitted(study.clauses, ids) {
      has_every_pair(
        study.completed.map(trial => trial.settings) + study.running.map(trial => trial.settings),
        trials,
        ids,
      )
    }
  }

  claim if coverage_of(study) returns coverage {
    trials.size >= coverage.fewest_trials(study.factors)
  }

  if study.plan() returns plan and coverage_of(study) returns coverage {
    prove every pair in coverage.unstarted {
      pair.0 != pair.1
        and has_pair(plan.permitted, pair.0, pair.1)
        and not has_pair(plan.completed, pair.0, pair.1)
        and not has_pair(plan.running, pair.0, pair.1)
    }

    prove every pair in coverage.unstarted {
      not has_pair(plan.completed + plan.running, pair.0, pair.1)
    }

    prove every ids in plan.permitted { has_every_pair(plan.completed + plan.running, trials, ids) }
    prove every pair in coverage.unstarted { has_pair(trials, pair.0, pair.1) }
  }
}

// A pair is among the findings just when it's ruled out indirectly. The map shows it so too, unless
// it has been run.
pub proof fn indirect_pairs_are_revealed(study: Study, pair: Pair) {
  require is_well_formed(study), is_pair(study.factors, pair)

  spec is_indirect = is_ruled_out(study.factors, study.clauses, [pair.0, pair.1])
    and not is_ruled_out_directly(study.factors, study.clauses, [pair.0, pair.1])
  claim if coverage_of(study) returns coverage
      and indirect_pairs(study.factors, study.clauses, coverage) returns listed {
    listed.has(pair) == is_indirect
  }

  claim if coverage_of(study) returns coverage
      and standings(study.factors, study.clauses, coverage) returns standing_of {
    (standing_of.get(pair) == Standing.indirect) == (is_indirect and not coverage.run.has(pair))
  }

  // So blame's claims apply to it.
  claim is_fair_question(study.factors, study.clauses, [pair.0, pair.1])

  prove is_fair_question(study.factors, study.clauses, [pair.0, pair.1])
  prove if study.plan() returns plan {
    has_pair(plan.permitted, pair.0, pair.1)
      == not is_ruled_out(study.factors, study.clauses, [pair.0, pair.1])
  }
}

// The page explains a pair, one setting or none, when no permitted trial has them. It then always
// has clauses to blame and cases to list, so the panic in explanation.stet isn't reached.
pub proof fn exclusions_are_explained(study: Study, ids: List<Id>) {
  require is_well_formed(study), is_partial_trial(study.factors, ids)
  require is_ruled_out(study.factors, study.clauses, ids)
  claim if all_combinations(study.factors) returns grid
      and blame(study.factors, grid, study.clauses, ids) returns blamed
      and dead_ends(study.factors, blamed.clauses, ids) returns ends {
    is_ruled_out(study.factors, blamed.clauses, ids) and ends is not none
  }
}

spec fn has_either_way(pairs: [Pair], pair: Pair) -> Bool {
  pairs.has(pair) or pairs.has((pair.1, pair.0))
}

proof fn are_no_fewer(before: [Pair], after: [Pair]) {
  require has_no_repeats(before), every pair in before { has_either_way(after, pair) }
  claim after.size >= before.size

  pigeonhole(before, pair => if after.has(pair) { pair } else { (pair.1, pair.0) }, after)
}
