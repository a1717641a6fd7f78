// Every way that a study can be edited. listing.stet has what then becomes of its trial list.
import ./batches { batches_for }
import ./checks { Problem, check_study, is_well_formed, skipped_trials_are_nowhere_else }
import ./clauses { Clause, is_permitted, permitted_combinations }
import ./factors { Combination, Factor, Id, is_combination }
import ./listing { update_list }
import ./plan { is_needed, pair_outside, pairs_in, was_needed_before, without }
import ./reactor { Reactor }
import ./study { Study, Trial, agree_with, carries_marks, has_label, settings_of }

part change_specs, proofs/changes

pub type Change =
  | retitle(Text)
  | add_factor(Factor)
  | replace_factor(Factor)
  | remove_factor(Id)
  | add_clause(Clause)
  | replace_clause(Clause)
  | remove_clause(number: Int)
  | complete(Combination)
  | note_result(number: Int, result: Text)
  | reopen(number: Int)
  | shorten
  | issue_sheet
  | set_reactor(Reactor?)
  | start_batch(List<Trial>)
  | finish_batch(batch: Int, failed: List<Int>)
  | skip(Trial)
  | restore(Trial)

// Returns the study with the change made, or fails with a sentence that says why it can't be.
// change_specs.stet spells out the claims, subject by subject in the same order.
pub fn changed(study: Study, change: Change) -> Study fails Problem {
  spec to_run = study.numbered(study.plan().proposed)
  spec skipped = study.still_skipped(study.plan().proposed)
  claim if succeeds { is_well_formed(result) }

  // The title, the clauses, the factors and the reactor are the ones that the team entered.
  claim if succeeds { edits_title(study.title, result.title, change) }
  claim if succeeds { edits_clauses(study.clauses, result.clauses, change) }
  claim if succeeds { edits_factors(study.factors, result.factors, change) }
  claim if succeeds { edits_reactor(study.reactor, result.reactor, change) }

  // Completed trials are just those that the team says it has run, each with its result.
  claim if succeeds { keeps_completed(study.completed, result.completed, change) }
  claim if succeeds { keeps_results(study.completed, result.completed, change) }
  claim if succeeds {
    records(study.completed, result.completed, study.running, change)
  }

  claim if succeeds { has_completed_settings(result) }

  // A batch starts only as it's planned, under a new name, and none of its vials is lost.
  claim if succeeds and change is :start_batch(trials) { batches_for(study, to_run).has(trials) }
  claim if succeeds { counts_batches(study, result, change) }
  claim if succeeds { edits_running(study, result, change) }
  claim if succeeds and is_well_formed(study) { relists_failed(study.running, result, change) }

  // Once work has begun, each trial keeps its number, and no other trial is ever given it.
  claim if succeeds {
    result.has_sheet == (study.has_sheet or change == :issue_sheet)
  }

  claim if succeeds { begins_work(study, result) }
  claim if succeeds and result.has_begun() { keeps_reserved(study, result) }
  claim if succeeds and result.has_begun() and is_well_formed(study) {
    reserves_each(result, study.completed + study.running + to_run)
  }

  claim if succeeds and is_well_formed(study) { reserves_each(result, study.skipped) }
  claim if succeeds and result.has_begun() and change != :shorten and is_well_formed(study) {
    keeps_permitted(to_run, result)
  }

  claim if succeeds { numbers_ticked(to_run, study, result, change) }
  claim if succeeds and is_well_formed(study) { numbers_recorded(skipped, study, result, change) }

  // A trial is skipped only when the team asks, and stays so unless a pair can't do without it.
  claim if succeeds and change is :skip(trial) { to_run.has(trial) and result.skipped.has(trial) }
  claim if succeeds { adds_no_other_skip(study.skipped, result, change) }
  claim if succeeds { skips_no_other_trial(to_run, result, change) }
  claim if succeeds and is_well_formed(study) { relists_restored(result, change) }
  claim if succeeds and is_well_formed(study) {
    every trial in skipped {
      if gives_way(trial, result, change) {
        is_needed(
          trial.settings,
          (result.completed + result.running).map(started => started.settings),
          permitted_combinations(result.factors, result.clauses),
          settings_of(study.skipped),
        )
      }
    }
  }

  // A skip that gives way leaves the "Was skipped" mark, while its trial is to run or running.
  claim if succeeds and is_well_formed(study) { marks_comebacks(skipped, result, change) }
  claim if succeeds { keeps_marks(study.running + to_run, study, result) }
  claim if succeeds and is_well_formed(study) { has_no_other_marks(study, result, change) }

  // An edit starts from the list that was shown, makes its change, and then updates the list.
  plan = study.plan()
  var next = as_shown(study, plan.proposed)
  spec shown = next
  apply(edit next, change)
  check_study(next)
  proof {
    work_has_begun(next)
    ticked_trial_was_not_running(shown, next, change)
    new_skip_forces_no_comeback(study.skipped, next, change)
  }

  update_list(edit next, change, plan, study.reactor)

  // The new list is saved too, and a study that fails this check couldn't be opened again.
  check_study(next)
  next
}

// Returns the study with the list that the page shows as its saved one. The two can differ if the
// study came from a file that was edited by hand.
fn as_shown(study: Study, proposed: [Combination]) -> Study {
  claim result == Study {
    ..study,
    listed: study.numbered(proposed),
    skipped: study.still_skipped(proposed),
    was_skipped: result.was_skipped,
    numbers_used: result.numbers_used,
  }

  // Numbers.
  claim keeps_reserved(study, result)
  claim if is_well_formed(study) {
    every trial in result.listed { agree_with(result.listed, trial) }
  }

  claim if is_well_formed(study) {
    reserves_each(result, study.completed + study.running + result.listed + study.skipped)
  }

  // Skips and marks.
  claim every trial in result.listed { proposed.has(trial.settings) }
  claim every trial in result.skipped {
    study.skipped.has(trial)
      and is_combination(study.factors, trial.settings)
      and not proposed.has(trial.settings)
  }

  claim if is_well_formed(study) {
    every trial in result.skipped {
      result.known_number(trial.settings) == trial.number
        and not study.running.any(ran => ran.settings == trial.settings)
    }
  }

  claim every trial in study.running + result.listed {
    if study.is_marked(trial) { result.was_skipped.has(trial.number) }
  }

  claim if is_well_formed(study) { carries_marks(study, result) }

  // A skipped trial's settings and number belong to no other trial.
  proof if is_well_formed(study) { skipped_trials_are_nowhere_else(study) }

  var shown = copy study
  shown.adopt_list(proposed)
  shown
}

// Makes the change itself, and leaves it to `update_list` to put the list right.
fn apply(edit study: Study, change: Change) {
  spec before = old study

  // What the team enters.
  claim if succeeds { edits_title(before.title, study.title, change) }
  claim if succeeds { edits_clauses(before.clauses, study.clauses, change) }
  claim if succeeds { edits_factors(before.factors, study.factors, change) }
  claim if succeeds { edits_reactor(before.reactor, study.reactor, change) }

  // Completed trials.
  claim keeps_completed(before.completed, study.completed, change)
  claim if succeeds {
    records(before.completed, study.completed, before.running, change)
  }

  // Batches.
  claim if succeeds and change is :start_batch(trials) {
    batches_for(before, before.listed).has(trials)
  }

  claim if succeeds { edits_running(before, study, change) }
  claim if succeeds and change is :finish_batch(batch, failed) {
    every trial in before.running {
      if trial.batch == batch and failed.has(trial.number) { study.listed.has(trial) }
    }
  }

  // Numbers.
  claim if succeeds {
    study.has_sheet == (before.has_sheet or change == :issue_sheet)
  }

  claim if succeeds and before.has_begun() { study.has_begun() }
  claim if succeeds {
    every label: Trial {
      if before.reserves(label) { study.reserves(label) }
    }
  }

  claim if succeeds and (every trial in before.listed { agree_with(before.listed, trial) }) {
    every trial in before.listed { study.has_labeled(trial) }
  }

  claim if succeeds and change is :complete(settings) {
    if before.running.any(trial => trial.settings == settings) {
      study.listed == before.listed
    } else if before.known_number(settings) is some(number) {
      study.completed[before.completed.size].number == number
    }
  }

  // Skips and marks.
  claim if succeeds { edits_skipped(before, study, change) }
  claim if succeeds {
    every trial in study.skipped { before.skipped.has(trial) or change == :skip(trial) }
  }

  claim if succeeds and change is :skip(trial) {
    not is_needed(
      trial.settings,
      (study.completed + study.running).map(started => started.settings),
      permitted_combinations(study.factors, study.clauses),
      settings_of(study.skipped),
    )
  }

  claim study.was_skipped == before.was_skipped

  match change {
    :retitle(title) => study.title = title
    :add_factor(factor) => study.factors.push(factor)
    :replace_factor(factor) => {
      at = study.factors.find_where(other => other.id == factor.id) else fail gone("factor")
      study.factors[at] = factor
    }
    :remove_factor(id) => {
      study.factors.retain(factor => factor.id != id)
      if edit study.reactor is some(reactor) { reactor.shared.retain(other => other != id) }
    }
    :add_clause(clause) =>
      study.clauses.push(Clause { ..clause, number: study.next_clause_number() })
    :replace_clause(clause) => {
      at = study.clauses.find_where(other => other.number == clause.number) else fail gone("clause")
      study.clauses[at] = clause
    }
    :remove_clause(number) => study.clauses.retain(clause => clause.number != number)
    :complete(settings) => complete(edit study, settings)
    :note_result(number, text) => {
      at = study.completed.find_where(trial => trial.number == number) else fail gone("trial")
      study.completed[at].result = text
    }
    :reopen(number) => reopen(edit study, number)
    :shorten => {}
    :issue_sheet => study.has_sheet = true
    :set_reactor(reactor) => study.reactor = reactor
    :start_batch(trials) => start_batch(edit study, trials)
    :finish_batch(batch, failed) => finish_batch(edit study, batch, failed)
    :skip(trial) => skip(edit study, trial)
    :restore(trial) => restore(edit study, trial)
  }
}

fn gone(noun: Str) -> Problem { Problem { message: "That {noun} is no longer there." } }

// Any trial can be recorded, even one that breaks a clause, since it has already happened.
fn complete(edit study: Study, settings: Combination) {
  if study.completed.first_where(trial => trial.settings.sorted() == settings.sorted())
      is some(same) {
    fail Problem { message: "That's already recorded as trial {same.number}." }
  }

  if study.running.first_where(trial => trial.settings == settings) is some(ran) {
    study.completed.push(Trial { number: ran.number, settings, batch: ran.batch })
    study.running = study.running.filter(trial => trial != ran)
    return
  }

  number = study.known_number(settings) else (study.last_trial_number() + 1)
  done = Trial { number, settings }
  study.completed.push(done)
  study.listed.retain(trial => not is_same_trial(trial, done))
  study.skipped.retain(trial => not is_same_trial(trial, done))
}

fn is_same_trial(a: Trial, b: Trial) -> Bool { a.number == b.number and a.settings == b.settings }

fn start_batch(edit study: Study, trials: [Trial]) {
  if not batches_for(study, study.listed).has(trials) { fail gone("batch") }
  batch = study.batches_started + 1
  study.batches_started = batch
  study.running.append(trials.map(trial => Trial { ..trial, batch }))
  study.listed.retain(trial => not trials.has(trial))
}

// A failed trial goes back to the list, where `update_list` decides whether it can stay.
fn finish_batch(edit study: Study, batch: Int, failed: [Int]) {
  if not study.running.any(trial => trial.batch == batch) { fail gone("batch") }
  study.completed.append(
    study.running.filter(trial => trial.batch == batch and not failed.has(trial.number))
  )
  study.listed.append(
    study.running.filter(trial => trial.batch == batch and failed.has(trial.number))
  )
  study.running.retain(trial => trial.batch != batch)
  study.listed.sort_by(trial => trial.number)
}

fn reopen(edit study: Study, number: Int) {
  trial =
    copy (study.completed.first_where(other => other.number == number) else fail gone("trial"))
  study.completed.retain(other => other.number != number)
  study.has_reopened = true
  study.listed.push(trial)
  study.listed.sort_by(other => other.number)
}

fn skip(edit study: Study, trial: Trial) {
  if not study.listed.has(trial) { fail Problem { message: why_not_listed(study, trial) } }

  // Every possible pair has to be in a trial, and that outranks a skip.
  permitted = permitted_combinations(study.factors, study.clauses)
  wanted = without(permitted, settings_of(study.skipped + [trial]))
  pairs = pairs_in(settings_of(study.completed + study.running) + wanted)
  if pair_outside(pairs, trial.settings) is some((a, b)) {
    names = study.factors
      .filter_map(factor => factor.full_name(try factor.name_in([a, b]), study.factors))
      .join(" + ")
    fail Problem {
      message: "Trial {trial.number} can't be skipped, since it's the only trial left that can cover {names}. To leave that pair out, forbid it with a clause.",
    }
  }

  study.has_skipped = true
  study.listed.retain(other => other != trial)
  study.skipped.push(trial)
}

fn why_not_listed(study: Study, trial: Trial) -> Text {
  started = (study.completed + study.running).first_where(other => is_same_trial(other, trial))
    else return "Trial {trial.number} has changed, so it wasn't skipped. Take another look at it first."
  if study.running.has(started) and started.batch is some(batch) {
    return "Trial {trial.number} is running in B{batch}, so it can't be skipped."
  }

  "Trial {trial.number} is completed, so it can't be skipped."
}

// As with a failed trial, `update_list` decides whether it can stay on the list.
fn restore(edit study: Study, trial: Trial) {
  if not study.skipped.has(trial) {
    fail Problem { message: "Trial {trial.number} is no longer skipped." }
  }

  study.skipped.retain(other => other != trial)
  study.listed.push(trial)
  study.listed.sort_by(other => other.number)
}
