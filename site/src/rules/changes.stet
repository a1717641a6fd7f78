// Every way that a study can be edited, and what each does to its trial list.
import ./batches { batches_for }
import ./change_specs {
  adds_no_other_skip, begins_work, counts_batches, edits_clauses, edits_factors, edits_reactor,
  edits_running, edits_skipped, edits_title, gives_way, has_completed_settings, has_no_other_marks,
  keeps_completed, keeps_marks, keeps_permitted, keeps_reserved, keeps_results, marks_comebacks,
  numbers_recorded, numbers_ticked, records, relists_failed, relists_restored, reserves_each,
  skips_no_other_trial,
}
import ./checks {
  Problem, check_study, is_in_a_batch, is_well_formed, listed_trials_are_not_started,
  skipped_trials_are_nowhere_else,
}
import ./clauses { Clause, is_permitted, permitted_combinations }
import ./factors { Combination, Factor, Id, is_combination }
import ./listing { update_list }
import ./plan { is_needed, pair_outside, pairs_in, was_needed_before, without }
import ./reactor { Reactor }
import ./study { Study, Trial, agree_with, has_label, settings_of }

pub type Change =
  | retitle(Text)
  | add_factor(Factor)
  | replace_factor(Factor)
  | remove_factor(Id)
  | add_clause(Clause)
  | replace_clause(Clause)
  | remove_clause(number: Int)
  | complete(Combination)
  | note_result(number: Int, result: Text)
  | reopen(number: Int)
  | shorten
  | issue_sheet
  | set_reactor(Reactor?)
  | start_batch(List<Trial>)
  | finish_batch(batch: Int, failed: List<Int>)
  | skip(Trial)
  | restore(Trial)

// Returns the study with the change made, or fails with a sentence that says why it can't be.
// change_specs.stet spells out the claims, subject by subject in the same order.
pub fn changed(study: Study, change: Change) -> Study fails Problem {
  spec to_run = study.numbered(study.plan().proposed)
  spec skipped = study.still_skipped(study.plan().proposed)
  claim if succeeds { is_well_formed(result) }

  // The title, the clauses, the factors and the reactor are the ones that the team entered.
  claim if succeeds { edits_title(study.title, result.title, change) }
  claim if succeeds { edits_clauses(study.clauses, result.clauses, change) }
  claim if succeeds { edits_factors(study.factors, result.factors, change) }
  claim if succeeds { edits_reactor(study.reactor, result.reactor, change) }

  // Completed trials are just those that the team says it has run, each with its result.
  claim if succeeds { keeps_completed(study.completed, result.completed, change) }
  claim if succeeds { keeps_results(study.completed, result.completed, change) }
  claim if succeeds {
    records(study.completed, result.completed, study.running, change)
  }

  claim if succeeds { has_completed_settings(result) }

  // A batch starts only as it's planned, under a new name, and none of its vials is lost.
  claim if succeeds and change is :start_batch(trials) { batches_for(study, to_run).has(trials) }
  claim if succeeds { counts_batches(study, result, change) }
  claim if succeeds { edits_running(study, result, change) }
  claim if succeeds and is_well_formed(study) { relists_failed(study.running, result, change) }

  // Once work has begun, each trial keeps its number, and no other trial is ever given it.
  claim if succeeds {
    result.has_sheet == (study.has_sheet or change == :issue_sheet)
  }

  claim if succeeds { begins_work(study, result) }
  claim if succeeds and result.has_begun() { keeps_reserved(study, result) }
  claim if succeeds and result.has_begun() and is_well_formed(study) {
    reserves_each(result, study.completed + study.running + to_run)
  }

  claim if succeeds and is_well_formed(study) { reserves_each(result, study.skipped) }
  claim if succeeds and result.has_begun() and change != :shorten and is_well_formed(study) {
    keeps_permitted(to_run, result)
  }

  claim if succeeds { numbers_ticked(to_run, study, result, change) }
  claim if succeeds and is_well_formed(study) { numbers_recorded(skipped, study, result, change) }

  // A trial is skipped only when the team asks, and stays so unless a pair can't do without it.
  claim if succeeds and change is :skip(trial) { to_run.has(trial) and result.skipped.has(trial) }
  claim if succeeds { adds_no_other_skip(study.skipped, result, change) }
  claim if succeeds { skips_no_other_trial(to_run, result, change) }
  claim if succeeds and is_well_formed(study) { relists_restored(result, change) }
  claim if succeeds and is_well_formed(study) {
    every trial in skipped {
      if gives_way(trial, result, change) {
        is_needed(
          trial.settings,
          (result.completed + result.running).map(started => started.settings),
          permitted_combinations(result.factors, result.clauses),
          settings_of(study.skipped),
        )
      }
    }
  }

  // A skip that gives way leaves the "Was skipped" mark, while its trial is to run or running.
  claim if succeeds and is_well_formed(study) { marks_comebacks(skipped, result, change) }
  claim if succeeds { keeps_marks(study.running + to_run, study, result) }
  claim if succeeds and is_well_formed(study) { has_no_other_marks(study, result, change) }

  before = study.plan()
  var next = copy study
  next.adopt_list(before.proposed)
  spec shown = next.listed
  prove if is_well_formed(study) {
    every trial in shown { agree_with(shown, trial) }
  }

  proof if is_well_formed(study) { skipped_trials_are_nowhere_else(study) }
  spec marks = next.was_skipped
  prove every trial in study.running + shown {
    if study.is_marked(trial) { marks.has(trial.number) }
  }

  spec set_aside = next.skipped
  prove set_aside == study.still_skipped(before.proposed)
  prove if is_well_formed(study) {
    every trial in study.completed + study.running + shown + study.skipped { next.reserves(trial) }
  }

  prove if is_well_formed(study) {
    every trial in set_aside {
      next.known_number(trial.settings) == trial.number
        and not study.running.any(ran => ran.settings == trial.settings)
    }
  } by {
    if is_well_formed(study) {
      skipped_trials_are_nowhere_else(study)
      prove study.skipped.all_distinct(trial => trial.settings)
      prove every trial in set_aside {
        every other in shown { other.settings != trial.settings }
      }
    }
  }

  apply(edit next, change)
  prove if change is :start_batch(trials) { batches_for(study, shown).has(trials) }
  prove every trial in shown { before.proposed.has(trial.settings) }
  prove every trial in set_aside { not before.proposed.has(trial.settings) }
  prove every trial in next.skipped { set_aside.has(trial) or change == :skip(trial) }
  prove every trial in next.skipped { study.skipped.has(trial) or change == :skip(trial) }
  check_study(next)
  proof skipped_trials_are_nowhere_else(next)
  prove if change is :skip(trial) {
    next.skipped.has(trial) and is_combination(next.factors, trial.settings)
  }

  prove if change is :restore(trial) {
    next.listed.has(trial)
      and is_combination(next.factors, trial.settings)
      and not next.skipped.has(trial)
  }

  prove every trial in next.skipped { not settings_of(next.listed).has(trial.settings) }
  prove if is_well_formed(study) {
    every trial in study.completed + study.running + shown + study.skipped { next.reserves(trial) }
  }

  prove if is_well_formed(study) {
    every trial in shown { next.has_labeled(trial) }
  }

  prove if next.running.size > 0 { is_in_a_batch(next.running[0], next) }
  prove if study.has_begun() or next.running.size > 0 { next.has_begun() }

  // A running trial is never listed too, so ticking a listed one doesn't complete that.
  prove if change is :complete(settings) {
    next.completed[study.completed.size].settings == settings
      and every trial in next.listed { trial.settings != settings }
  } by {
    if change is :complete(_) { listed_trials_are_not_started(next) }
  }

  prove if change is :complete(settings)
      and shown.first_where(trial => trial.settings == settings) is some(ticked) {
    next.completed[study.completed.size].number == ticked.number
  }

  prove if change is :finish_batch(batch, failed) {
    every trial in study.running {
      if trial.batch == batch and failed.has(trial.number) { next.listed.has(trial) }
    }
  }

  prove next.listed.all_distinct(trial => trial.settings)
  spec applied = next
  prove applied.has_skips_apart()
  update_list(edit next, change, before, study.reactor)
  prove if change is :skip(trial) { next.skipped.has(trial) }

  // A skip gives way only for a pair, and that's never the doing of a newer skip.
  spec started = (next.completed + next.running).map(trial => trial.settings)
  spec permitted = permitted_combinations(next.factors, next.clauses)
  prove every trial in set_aside {
    applied.skipped.has(trial) or change == :restore(trial) or change == :complete(trial.settings)
  }

  prove if change is :skip(trial) {
    not is_needed(trial.settings, started, permitted, settings_of(applied.skipped))
  }

  prove every trial in applied.skipped {
    settings_of(study.skipped).has(trial.settings) or change == :skip(trial)
  }

  prove every other in settings_of(applied.skipped) {
    settings_of(study.skipped).has(other)
      or not is_needed(other, started, permitted, settings_of(applied.skipped))
  }

  prove every trial in applied.skipped {
    next.skipped.has(trial)
      or not is_combination(next.factors, trial.settings)
      or is_needed(trial.settings, started, permitted, settings_of(study.skipped))
  } by {
    was_needed_before(
      trial.settings,
      started,
      permitted,
      settings_of(applied.skipped),
      settings_of(study.skipped),
    )
  }

  // The new list is saved too, and a study that fails this check couldn't be opened again.
  check_study(next)
  next
}

// Makes the change itself, and leaves it to `update_list` to put the list right.
fn apply(edit study: Study, change: Change) {
  spec before = old study

  // What the team enters.
  claim if succeeds { edits_title(before.title, study.title, change) }
  claim if succeeds { edits_clauses(before.clauses, study.clauses, change) }
  claim if succeeds { edits_factors(before.factors, study.factors, change) }
  claim if succeeds { edits_reactor(before.reactor, study.reactor, change) }

  // Completed trials.
  claim keeps_completed(before.completed, study.completed, change)
  claim if succeeds {
    records(before.completed, study.completed, before.running, change)
  }

  // Batches.
  claim if succeeds and change is :start_batch(trials) {
    batches_for(before, before.listed).has(trials)
  }

  claim if succeeds { edits_running(before, study, change) }
  claim if succeeds and change is :finish_batch(batch, failed) {
    every trial in before.running {
      if trial.batch == batch and failed.has(trial.number) { study.listed.has(trial) }
    }
  }

  // Numbers.
  claim if succeeds {
    study.has_sheet == (before.has_sheet or change == :issue_sheet)
  }

  claim if succeeds and before.has_begun() { study.has_begun() }
  claim if succeeds { keeps_reserved(before, study) }
  claim if succeeds and (every trial in before.listed { agree_with(before.listed, trial) }) {
    every trial in before.listed { study.has_labeled(trial) }
  }

  claim if succeeds and change is :complete(settings) {
    if before.running.any(trial => trial.settings == settings) {
      study.listed == before.listed
    } else if before.known_number(settings) is some(number) {
      study.completed[before.completed.size].number == number
    }
  }

  // Skips and marks.
  claim if succeeds { edits_skipped(before, study, change) }
  claim if succeeds and change is :skip(trial) {
    not is_needed(
      trial.settings,
      (study.completed + study.running).map(started => started.settings),
      permitted_combinations(study.factors, study.clauses),
      settings_of(study.skipped),
    )
  }

  claim study.was_skipped == before.was_skipped

  match change {
    :retitle(title) => study.title = title
    :add_factor(factor) => study.factors.push(factor)
    :replace_factor(factor) => {
      at = study.factors.find_where(other => other.id == factor.id) else fail gone("factor")
      study.factors[at] = factor
    }
    :remove_factor(id) => {
      study.factors.retain(factor => factor.id != id)
      if edit study.reactor is some(reactor) { reactor.shared.retain(other => other != id) }
    }
    :add_clause(clause) =>
      study.clauses.push(Clause { ..clause, number: study.next_clause_number() })
    :replace_clause(clause) => {
      at = study.clauses.find_where(other => other.number == clause.number) else fail gone("clause")
      study.clauses[at] = clause
    }
    :remove_clause(number) => study.clauses.retain(clause => clause.number != number)
    :complete(settings) => complete(edit study, settings)
    :note_result(number, text) => {
      at = study.completed.find_where(trial => trial.number == number) else fail gone("trial")
      study.completed[at].result = text
    }
    :reopen(number) => reopen(edit study, number)
    :shorten => {}
    :issue_sheet => study.has_sheet = true
    :set_reactor(reactor) => study.reactor = reactor
    :start_batch(trials) => start_batch(edit study, trials)
    :finish_batch(batch, failed) => finish_batch(edit study, batch, failed)
    :skip(trial) => skip(edit study, trial)
    :restore(trial) => restore(edit study, trial)
  }
}

fn gone(noun: Str) -> Problem { Problem { message: "That {noun} is no longer there." } }

// Any trial can be recorded, even one that breaks a clause, since it has already happened.
fn complete(edit study: Study, settings: Combination) {
  if study.completed.first_where(trial => trial.settings.sorted() == settings.sorted())
      is some(same) {
    fail Problem { message: "That's already recorded as trial {same.number}." }
  }

  if study.running.first_where(trial => trial.settings == settings) is some(ran) {
    study.completed.push(Trial { number: ran.number, settings, batch: ran.batch })
    study.running = study.running.filter(trial => trial != ran)
    return
  }

  number = study.known_number(settings) else (study.last_trial_number() + 1)
  done = Trial { number, settings }
  study.completed.push(done)
  study.listed.retain(trial => not is_same_trial(trial, done))
  study.skipped.retain(trial => not is_same_trial(trial, done))
}

fn is_same_trial(a: Trial, b: Trial) -> Bool { a.number == b.number and a.settings == b.settings }

fn start_batch(edit study: Study, trials: [Trial]) {
  if not batches_for(study, study.listed).has(trials) { fail gone("batch") }
  batch = study.batches_started + 1
  study.batches_started = batch
  study.running.append(trials.map(trial => Trial { ..trial, batch }))
  study.listed.retain(trial => not trials.has(trial))
}

// A failed trial goes back to the list, where `update_list` decides whether it can stay.
fn finish_batch(edit study: Study, batch: Int, failed: [Int]) {
  if not study.running.any(trial => trial.batch == batch) { fail gone("batch") }
  study.completed.append(
    study.running.filter(trial => trial.batch == batch and not failed.has(trial.number))
  )
  study.listed.append(
    study.running.filter(trial => trial.batch == batch and failed.has(trial.number))
  )
  study.running.retain(trial => trial.batch != batch)
  study.listed.sort_by(trial => trial.number)
}

fn reopen(edit study: Study, number: Int) {
  trial =
    copy (study.completed.first_where(other => other.number == number) else fail gone("trial"))
  study.completed.retain(other => other.number != number)
  study.has_reopened = true
  study.listed.push(trial)
  study.listed.sort_by(other => other.number)
}

fn skip(edit study: Study, trial: Trial) {
  if not study.listed.has(trial) { fail Problem { message: why_not_listed(study, trial) } }

  // Every possible pair has to be in a trial, and that outranks a skip.
  permitted = permitted_combinations(study.factors, study.clauses)
  wanted = without(permitted, settings_of(study.skipped + [trial]))
  pairs = pairs_in(settings_of(study.completed + study.running) + wanted)
  if pair_outside(pairs, trial.settings) is some((a, b)) {
    names = study.factors
      .filter_map(factor => factor.label(try factor.name_in([a, b]), study.factors))
      .join(" + ")
    fail Problem {
      message: "Trial {trial.number} can't be skipped, since it's the only trial left that can cover {names}. To leave that pair out, forbid it with a clause.",
    }
  }

  study.has_skipped = true
  study.listed.retain(other => other != trial)
  study.skipped.push(trial)
}

fn why_not_listed(study: Study, trial: Trial) -> Text {
  started = (study.completed + study.running).first_where(other => is_same_trial(other, trial))
    else return "Trial {trial.number} has changed, so it wasn't skipped. Take another look at it first."
  if study.running.has(started) and started.batch is some(batch) {
    return "Trial {trial.number} is running in B{batch}, so it can't be skipped."
  }

  "Trial {trial.number} is completed, so it can't be skipped."
}

// As with a failed trial, `update_list` decides whether it can stay on the list.
fn restore(edit study: Study, trial: Trial) {
  if not study.skipped.has(trial) {
    fail Problem { message: "Trial {trial.number} is no longer skipped." }
  }

  study.skipped.retain(other => other != trial)
  study.listed.push(trial)
  study.listed.sort_by(other => other.number)
}
