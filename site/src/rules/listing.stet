// Which trials are on the list after an edit. These are only suggestions, and `Plan.new` has the
// last word on them.
import ./changes { Change }
import ./checks { is_well_formed, skipped_trials_are_nowhere_else }
import ./clauses { is_permitted, permitted_combinations }
import ./factors { Combination, Factor, Id, is_combination }
import ./greedy { gap_fillers, short_list }
import ./plan { Plan, is_needed, pair_outside, pairs_in, without }
import ./reactor { Reactor }
import ./study { Study, Trial, carries_marks, has_label, settings_of }

type ListKind =
  | fresh    // It's searched for anew, and numbered from 1.
  | shorter  // It's the one that was offered, and trials that stay keep their numbers.
  | mended   // Every permitted trial stays, and others are added for the missing pairs.

// Gives a study its list, once `change` has been applied to it. `plan` and `reactor` are those that
// it had before.
pub fn update_list(edit study: Study, change: Change, plan: Plan, reactor: Reactor?) {
  proved require is_well_formed(study)

  claim study == Study {
    ..old study,
    listed: study.listed,
    skipped: study.skipped,
    was_skipped: study.was_skipped,
    numbers_used: study.numbers_used,
  }

  // Once work has begun, the numbers are fixed, and a permitted trial stays unless the team asks.
  claim if study.has_begun() {
    every label: Trial {
      if (old study).reserves(label) { study.reserves(label) }
    }
  }

  claim if study.has_begun() and change != :shorten {
    every trial in (old study).listed {
      if is_combination(study.factors, trial.settings)
          and is_permitted(study.clauses, trial.settings) {
        has_label(study.listed, trial)
      }
    }
  }

  // A skip that still fits the factors gives way only for a pair, and leaves a mark.
  claim every trial in study.skipped {
    (old study).skipped.has(trial) and is_combination(study.factors, trial.settings)
  }

  claim every trial in (old study).skipped {
    study.skipped.has(trial)
      or not is_combination(study.factors, trial.settings)
      or is_needed(
        trial.settings,
        (study.completed + study.running).map(started => started.settings),
        permitted_combinations(study.factors, study.clauses),
        settings_of((old study).skipped),
      )
  }

  claim carries_marks(old study, study)

  // No skipped trial is listed too, so keeping the listed ones ends no skip.
  proof skipped_trials_are_nowhere_else(study)

  permitted = permitted_combinations(study.factors, study.clauses)
  is_outdated = permitted != plan.permitted or study.reactor != reactor
  proposed = match kind_of_list(study, change, is_outdated) {
    :fresh => {
      found = fresh_list(study, permitted)
      study.listed.clear()
      study.numbers_used = 0
      found
    }
    :shorter => shorter_list(study.factors, study.reactor, plan, study.skipped)
    :mended => mended_list(study, permitted)
  }

  study.adopt_list(proposed)
}

// Once work has begun there may be labeled vials on the bench, so the list is only mended, unless
// the team asks. Until then, it's made afresh if it was found for another grid or reactor.
fn kind_of_list(study: Study, change: Change, is_outdated: Bool) -> ListKind {
  if study.has_begun() {
    return if change is :shorten { :shorter } else { :mended }
  }

  if change is :shorten or is_outdated { :fresh } else { :mended }
}

// Before work begins, no trial has been started or skipped.
fn fresh_list(study: Study, permitted: [Combination]) -> List<Combination> {
  current = settings_of(study.listed)
  short_list(permitted, [], current, factors: study.factors, reactor: study.reactor)
}

// The list that the page offers, and that the team gets if it accepts. `skipped` has the skips that
// the plan works around, so none of them has to give way.
pub fn shorter_list(
  factors: [Factor],
  reactor: Reactor?,
  plan: Plan,
  skipped: [Trial],
) -> List<Combination> {
  claim every trial in skipped { not result.has(trial.settings) }

  candidates = without(plan.permitted, settings_of(skipped))
  started = plan.completed + plan.running
  short_list(candidates, started, plan.proposed, factors: factors, reactor: reactor)
}

// A trial may have a labeled vial, so it stays even if others have all of its pairs.
fn mended_list(study: Study, permitted: [Combination]) -> List<Combination> {
  claim every trial in study.listed {
    if permitted.has(trial.settings) { result.has(trial.settings) }
  }

  claim every trial in study.skipped {
    not result.has(trial.settings)
      or settings_of(study.listed).has(trial.settings)
      or is_needed(
        trial.settings,
        (study.completed + study.running).map(started => started.settings),
        permitted,
        settings_of(study.skipped),
      )
  }

  started = settings_of(study.completed + study.running)
  kept = settings_of(study.listed).filter(trial => permitted.has(trial))
  candidates = candidates_among(permitted, started, settings_of(study.skipped))
  kept + gap_fillers(candidates, started + kept)
}

// Returns the trials that a mended list may add. Every possible pair has to be in a trial, so if a
// clause or another edit has left some to skipped trials alone, enough of those are let back in.
fn candidates_among(
  permitted: [Combination],
  started: [List<Id>],
  skipped: [Combination],
) -> List<Combination> {
  claim every trial in result {
    not skipped.has(trial) or is_needed(trial, started, permitted, skipped)
  }

  if skipped.is_empty() { return permitted }
  wanted = without(permitted, skipped)
  pairs = pairs_in(started + wanted)
  needed = permitted.filter(trial => skipped.has(trial) and pair_outside(pairs, trial) is not none)
  if needed.is_empty() { wanted } else { wanted + gap_fillers(needed, started + wanted) }
}
