// Every way that a study can be edited, and what each does to its trial list.
import ./batches { batches_for }
import ./checks {
  Problem, check_study, is_in_a_batch, is_well_formed, listed_trials_are_not_started,
  skipped_trials_are_nowhere_else,
}
import ./clauses { Clause, is_permitted, permitted_combinations }
import ./factors { Combination, Factor, Id, is_combination }
import ./listing { update_list }
import ./plan { is_needed, pair_outside, pairs_in, was_needed_before, without }
import ./reactor { Reactor }
import ./study { Study, Trial, agree_with, has_label, settings_of }

pub type Change =
  | retitle(Text)
  | add_factor(Factor)
  | replace_factor(Factor)
  | remove_factor(Id)
  | add_clause(Clause)
  | replace_clause(Clause)
  | remove_clause(number: Int)
  | complete(Combination)
  | note_result(number: Int, result: Text)
  | reopen(number: Int)
  | shorten
  | issue_sheet
  | set_reactor(Reactor?)
  | start_batch(List<Trial>)
  | finish_batch(batch: Int, failed: List<Int>)
  | skip(Trial)
  | restore(Trial)

// Returns the study with the change made, or fails with a sentence that says why it can't be.
pub fn changed(study: Study, change: Change) -> Study fails Problem {
  // A completed trial stays completed, unless this change says that it wasn't run after all.
  claim if succeeds { keeps_completed(study.completed, result.completed, change) }

  // Its result stays too, unless this change is about that very trial.
  claim if succeeds { keeps_results(study.completed, result.completed, change) }

  // What the team says it has run is recorded, and nothing else is.
  claim if succeeds {
    records(study.completed, result.completed, study.running, change)
  }

  // A running trial keeps its number, settings and batch, unless this change completes it or
  // finishes its batch.
  claim if succeeds { edits_running(study, result, change) }

  // A batch starts only as it's planned, and under a name that no other has had.
  claim if succeeds and change is :start_batch(trials) {
    batches_for(study, study.numbered(study.plan().proposed)).has(trials)
  }

  claim if succeeds {
    result.batches_started == study.batches_started + if change is :start_batch(_) { 1 } else { 0 }
  }

  // A completed trial's settings stay in the study too, so its pairs are still there to be counted.
  claim if succeeds {
    every trial in result.completed {
      every id in trial.settings {
        any factor in result.factors { factor.has(id) }
      }
    }
  }

  // A trial that's ticked is recorded under the number that it was shown with.
  claim if succeeds and change is :complete(settings) {
    if study.numbered(study.plan().proposed).first_where(trial => trial.settings == settings)
        is some(shown) {
      result.completed[study.completed.size].number == shown.number
    }
  }

  // So is one that was skipped.
  claim if succeeds and change is :complete(settings) and is_well_formed(study) {
    every trial in study.still_skipped(study.plan().proposed) {
      if trial.settings == settings {
        result.completed[study.completed.size].number == trial.number
      }
    }
  }

  // Only a trial to run is skipped, and only when the team asks.
  claim if succeeds and change is :skip(trial) {
    study.numbered(study.plan().proposed).has(trial) and result.skipped.has(trial)
  }

  claim if succeeds {
    every trial in result.skipped {
      (study.skipped.has(trial) or change == :skip(trial))
        and is_combination(result.factors, trial.settings)
    }
  }

  // It stays skipped until it's restored, recorded or no longer fits, or a pair can't do without
  // it.
  claim if succeeds and is_well_formed(study) {
    every trial in study.still_skipped(study.plan().proposed) {
      result.skipped.has(trial)
        or change == :restore(trial)
        or change == :complete(trial.settings)
        or not is_combination(result.factors, trial.settings)
        or is_needed(
          trial.settings,
          (result.completed + result.running).map(started => started.settings),
          permitted_combinations(result.factors, result.clauses),
          settings_of(study.skipped),
        )
    }
  }

  // If it has to go back, it's listed under its number, and marked.
  claim if succeeds and is_well_formed(study) {
    every trial in study.still_skipped(study.plan().proposed) {
      result.skipped.has(trial)
        or change == :restore(trial)
        or change == :complete(trial.settings)
        or not is_combination(result.factors, trial.settings)
        or (has_label(result.listed, trial) and result.was_skipped.has(trial.number))
    }
  }

  // The mark lasts for as long as the trial is to run or running.
  claim if succeeds {
    every trial in study.running + study.numbered(study.plan().proposed) {
      if study.is_marked(trial) and has_label(result.running + result.listed, trial) {
        result.was_skipped.has(trial.number)
      }
    }
  }

  // It lasts no longer, and no other trial gets one.
  claim if succeeds and is_well_formed(study) {
    every number in result.was_skipped {
      (any trial in result.running + result.listed { trial.number == number })
        and (study.was_skipped.has(number)
          or any trial in study.skipped { trial.number == number and change != :restore(trial) })
    }
  }

  // A restored trial is back on the list under its number, if it's still permitted.
  claim if succeeds and change is :restore(trial) and is_well_formed(study) {
    not result.skipped.has(trial)
      and if is_permitted(result.clauses, trial.settings) { has_label(result.listed, trial) }
  }

  // The title, the clauses, the factors and the reactor are the ones that the team entered.
  claim if succeeds {
    result.title == if change is :retitle(title) { title } else { study.title }
  }

  claim if succeeds { edits_clauses(study.clauses, result.clauses, change) }
  claim if succeeds { edits_factors(study.factors, result.factors, change) }
  claim if succeeds { edits_reactor(study.reactor, result.reactor, change) }

  // Work begins with the first sheet, batch, completed trial or skip, and no edit takes that back.
  claim if succeeds {
    result.has_sheet == (study.has_sheet or change == :issue_sheet)
  }

  claim if succeeds
      and (study.has_begun()
        or result.completed.size > 0
        or result.running.size > 0
        or result.skipped.size > 0) {
    result.has_begun()
  }

  // From then on, the number of each trial that has been shown is kept for that trial alone.
  claim if succeeds and result.has_begun() {
    every label: Trial {
      if study.reserves(label) { result.reserves(label) }
    }
  }

  claim if succeeds and result.has_begun() and is_well_formed(study) {
    every shown in study.completed + study.running + study.numbered(study.plan().proposed) {
      result.reserves(shown)
    }
  }

  claim if succeeds and is_well_formed(study) {
    every skipped in study.skipped { result.reserves(skipped) }
  }

  // And one that's still permitted stays under its number, unless the team chose a shorter list.
  claim if succeeds and result.has_begun() and change != :shorten and is_well_formed(study) {
    every shown in study.numbered(study.plan().proposed) {
      if is_combination(result.factors, shown.settings)
          and is_permitted(result.clauses, shown.settings) {
        result.has_labeled(shown)
      }
    }
  }

  // It's among the skipped trials only if this change skips it.
  claim if succeeds {
    every shown in study.numbered(study.plan().proposed) {
      every trial in result.skipped { trial.settings != shown.settings or change == :skip(trial) }
    }
  }

  // A trial whose vial failed stays under its number too.
  claim if succeeds and change is :finish_batch(batch, failed) {
    every trial in study.running {
      if trial.batch == batch
          and failed.has(trial.number)
          and is_combination(result.factors, trial.settings)
          and is_permitted(result.clauses, trial.settings)
          and is_well_formed(study) {
        has_label(result.listed, trial)
      }
    }
  }

  claim if succeeds { is_well_formed(result) }

  before = study.plan()
  var next = copy study
  next.adopt_list(before.proposed)
  spec shown = next.listed
  prove if is_well_formed(study) {
    every trial in shown { agree_with(shown, trial) }
  }

  proof if is_well_formed(study) { skipped_trials_are_nowhere_else(study) }
  spec marks = next.was_skipped
  prove every trial in study.running + shown {
    if study.is_marked(trial) { marks.has(trial.number) }
  }

  spec set_aside = next.skipped
  prove set_aside == study.still_skipped(before.proposed)
  prove if is_well_formed(study) {
    every trial in study.completed + study.running + shown + study.skipped { next.reserves(trial) }
  }

  prove if is_well_formed(study) {
    every trial in set_aside {
      next.known_number(trial.settings) == trial.number
        and not study.running.any(ran => ran.settings == trial.settings)
    }
  } by {
    if is_well_formed(study) {
      skipped_trials_are_nowhere_else(study)
      prove study.skipped.all_distinct(trial => trial.settings)
      prove every trial in set_aside {
        every other in shown { other.settings != trial.settings }
      }
    }
  }

  apply(edit next, change)
  prove if change is :start_batch(trials) { batches_for(study, shown).has(trials) }
  prove every trial in shown { before.proposed.has(trial.settings) }
  prove every trial in set_aside { not before.proposed.has(trial.settings) }
  prove every trial in next.skipped { set_aside.has(trial) or change == :skip(trial) }
  prove every trial in next.skipped { study.skipped.has(trial) or change == :skip(trial) }
  check_study(next)
  proof skipped_trials_are_nowhere_else(next)
  prove if change is :skip(trial) {
    next.skipped.has(trial) and is_combination(next.factors, trial.settings)
  }

  prove if change is :restore(trial) {
    next.listed.has(trial)
      and is_combination(next.factors, trial.settings)
      and not next.skipped.has(trial)
  }

  prove every trial in next.skipped { not settings_of(next.listed).has(trial.settings) }
  prove if is_well_formed(study) {
    every trial in study.completed + study.running + shown + study.skipped { next.reserves(trial) }
  }

  prove if is_well_formed(study) {
    every trial in shown { next.has_labeled(trial) }
  }

  prove if next.running.size > 0 { is_in_a_batch(next.running[0], next) }
  prove if study.has_begun() or next.running.size > 0 { next.has_begun() }

  // A running trial is never listed too, so ticking a listed one doesn't complete that.
  prove if change is :complete(settings) {
    next.completed[study.completed.size].settings == settings
      and every trial in next.listed { trial.settings != settings }
  } by {
    if change is :complete(_) { listed_trials_are_not_started(next) }
  }

  prove if change is :complete(settings)
      and shown.first_where(trial => trial.settings == settings) is some(ticked) {
    next.completed[study.completed.size].number == ticked.number
  }

  prove if change is :finish_batch(batch, failed) {
    every trial in study.running {
      if trial.batch == batch and failed.has(trial.number) { next.listed.has(trial) }
    }
  }

  prove next.listed.all_distinct(trial => trial.settings)
  spec applied = next
  prove applied.has_skips_apart()
  update_list(edit next, change, before, study.reactor)
  prove if change is :skip(trial) { next.skipped.has(trial) }

  // A skip gives way only for a pair, and that's never the doing of a newer skip.
  spec started = (next.completed + next.running).map(trial => trial.settings)
  spec permitted = permitted_combinations(next.factors, next.clauses)
  prove every trial in set_aside {
    applied.skipped.has(trial) or change == :restore(trial) or change == :complete(trial.settings)
  }

  prove if change is :skip(trial) {
    not is_needed(trial.settings, started, permitted, settings_of(applied.skipped))
  }

  prove every trial in applied.skipped {
    settings_of(study.skipped).has(trial.settings) or change == :skip(trial)
  }

  prove every other in settings_of(applied.skipped) {
    settings_of(study.skipped).has(other)
      or not is_needed(other, started, permitted, settings_of(applied.skipped))
  }

  prove every trial in applied.skipped {
    next.skipped.has(trial)
      or not is_combination(next.factors, trial.settings)
      or is_needed(trial.settings, started, permitted, settings_of(study.skipped))
  } by {
    was_needed_before(
      trial.settings,
      started,
      permitted,
      settings_of(applied.skipped),
      settings_of(study.skipped),
    )
  }

  // The new list is saved too, and a study that fails this check couldn't be opened again.
  check_study(next)
  next
}

spec fn keeps_completed(before: [Trial], after: [Trial], change: Change) -> Bool {
  every trial in before {
    change == :reopen(trial.number) or any kept in after {
      kept.number == trial.number and kept.settings == trial.settings and kept.batch == trial.batch
    }
  }
}

spec fn keeps_results(before: [Trial], after: [Trial], change: Change) -> Bool {
  every trial in before {
    after.has(trial) or match change {
      :reopen(number) | :note_result(number, _) => number == trial.number
      else => false
    }
  }
}

spec fn records(before: [Trial], after: [Trial], running: [Trial], change: Change) -> Bool {
  match change {
    :complete(settings) => after.size == before.size + 1
      and after[..before.size] == before
      and after[before.size].settings == settings
      and after[before.size].result == ""
      and if running.first_where(trial => trial.settings == settings) is some(ran) {
        after[before.size].number == ran.number and after[before.size].batch == ran.batch
      } else {
        after[before.size].batch is none
      }
    :finish_batch(batch, failed) => after
      == before + running.filter(trial => trial.batch == batch and not failed.has(trial.number))
    :note_result(number, text) => after.size == before.size and any at in 0..before.size {
      before[at].number == number
        and after[at] == Trial { ..before[at], result: text }
        and after == before.with_item_at(at, after[at])
    }
    :reopen(number) => after == before.filter(trial => trial.number != number)
    else => after == before
  }
}

spec fn edits_running(before: Study, after: Study, change: Change) -> Bool {
  match change {
    :start_batch(trials) => after.running
      == before.running + trials.map(trial => Trial { ..trial, batch: after.batches_started })
    :complete(settings)
      if before.running.first_where(trial => trial.settings == settings) is some(ran) =>
        after.running == before.running.filter(trial => trial != ran)
    :finish_batch(batch, _) => after.running == before.running.filter(trial => trial.batch != batch)
    else => after.running == before.running
  }
}

spec fn edits_skipped(before: Study, after: Study, change: Change) -> Bool {
  match change {
    :skip(trial) => before.listed.has(trial) and after.skipped == before.skipped + [trial]
    :restore(trial) => before.skipped.has(trial)
      and after.listed.has(trial)
      and after.skipped == before.skipped.filter(other => other != trial)
    :complete(settings) => (every trial in after.skipped { before.skipped.has(trial) })
      and every trial in before.skipped { after.skipped.has(trial) or trial.settings == settings }
    else => after.skipped == before.skipped
  }
}

spec fn edits_clauses(before: [Clause], after: [Clause], change: Change) -> Bool {
  match change {
    :add_clause(clause) => after.size == before.size + 1
      and after == before + [Clause { ..clause, number: after[before.size].number }]
    :replace_clause(clause) => any at, other in before {
      other.number == clause.number and after == before.with_item_at(at, clause)
    }
    :remove_clause(number) => after == before.filter(clause => clause.number != number)
    else => after == before
  }
}

spec fn edits_factors(before: [Factor], after: [Factor], change: Change) -> Bool {
  match change {
    :add_factor(factor) => after == before + [factor]
    :replace_factor(factor) => any at, other in before {
      other.id == factor.id and after == before.with_item_at(at, factor)
    }
    :remove_factor(id) => after == before.filter(factor => factor.id != id)
    else => after == before
  }
}

spec fn edits_reactor(before: Reactor?, after: Reactor?, change: Change) -> Bool {
  match (change, before) {
    (:set_reactor(reactor), _) => after == reactor
    (:remove_factor(factor), some(had)) => after is some(has)
      and has.vials == had.vials
      and has.shared == had.shared.filter(id => id != factor)
    else => after == before
  }
}

fn apply(edit study: Study, change: Change) {
  claim if succeeds { edits_clauses((old study).clauses, study.clauses, change) }
  claim if succeeds { edits_factors((old study).factors, study.factors, change) }
  claim if succeeds { edits_reactor((old study).reactor, study.reactor, change) }
  claim if succeeds { edits_running(old study, study, change) }
  claim if succeeds {
    study.title == if change is :retitle(title) { title } else { (old study).title }
  }

  claim if succeeds and change is :complete(settings) {
    if (old study).running.any(trial => trial.settings == settings) {
      study.listed == (old study).listed
    } else if (old study).known_number(settings) is some(number) {
      study.completed[(old study).completed.size].number == number
    }
  }

  claim if succeeds and change is :finish_batch(batch, failed) {
    every trial in (old study).running {
      if trial.batch == batch and failed.has(trial.number) { study.listed.has(trial) }
    }
  }

  claim if succeeds and change is :start_batch(trials) {
    batches_for(old study, (old study).listed).has(trials)
  }

  claim if succeeds { edits_skipped(old study, study, change) }
  claim study.was_skipped == (old study).was_skipped
  claim if succeeds and change is :skip(trial) {
    not is_needed(
      trial.settings,
      (study.completed + study.running).map(started => started.settings),
      permitted_combinations(study.factors, study.clauses),
      settings_of(study.skipped),
    )
  }

  claim if succeeds {
    study.has_sheet == ((old study).has_sheet or change == :issue_sheet)
  }

  claim if succeeds and (old study).has_begun() { study.has_begun() }
  claim keeps_completed((old study).completed, study.completed, change)
  claim if succeeds {
    records((old study).completed, study.completed, (old study).running, change)
  }

  claim if succeeds {
    every label: Trial {
      if (old study).reserves(label) { study.reserves(label) }
    }
  }

  claim if succeeds
      and (every trial in (old study).listed { agree_with((old study).listed, trial) }) {
    every trial in (old study).listed { study.has_labeled(trial) }
  }

  match change {
    :retitle(title) => study.title = title
    :add_factor(factor) => study.factors.push(factor)
    :replace_factor(factor) => {
      at = study.factors.find_where(other => other.id == factor.id) else fail gone("factor")
      study.factors[at] = factor
    }
    :remove_factor(id) => {
      study.factors.retain(factor => factor.id != id)
      if edit study.reactor is some(reactor) { reactor.shared.retain(other => other != id) }
    }
    :add_clause(clause) =>
      study.clauses.push(Clause { ..clause, number: study.next_clause_number() })
    :replace_clause(clause) => {
      at = study.clauses.find_where(other => other.number == clause.number) else fail gone("clause")
      study.clauses[at] = clause
    }
    :remove_clause(number) => study.clauses.retain(clause => clause.number != number)
    :complete(settings) => complete(edit study, settings)
    :note_result(number, text) => {
      at = study.completed.find_where(trial => trial.number == number) else fail gone("trial")
      study.completed[at].result = text
    }
    :reopen(number) => reopen(edit study, number)
    :shorten => {}
    :issue_sheet => study.has_sheet = true
    :set_reactor(reactor) => study.reactor = reactor
    :start_batch(trials) => start_batch(edit study, trials)
    :finish_batch(batch, failed) => finish_batch(edit study, batch, failed)
    :skip(trial) => skip(edit study, trial)
    :restore(trial) => restore(edit study, trial)
  }
}

fn gone(noun: Str) -> Problem { Problem { message: "That {noun} is no longer there." } }

// Any trial can be recorded, even one that breaks a clause, since it has already happened.
fn complete(edit study: Study, settings: Combination) {
  if study.completed.first_where(trial => trial.settings.sorted() == settings.sorted())
      is some(same) {
    fail Problem { message: "That's already recorded as trial {same.number}." }
  }

  if study.running.first_where(trial => trial.settings == settings) is some(ran) {
    study.completed.push(Trial { number: ran.number, settings, batch: ran.batch })
    study.running = study.running.filter(trial => trial != ran)
    return
  }

  number = study.known_number(settings) else (study.last_trial_number() + 1)
  done = Trial { number, settings }
  study.completed.push(done)
  study.listed.retain(trial => not is_same_trial(trial, done))
  study.skipped.retain(trial => not is_same_trial(trial, done))
}

fn is_same_trial(a: Trial, b: Trial) -> Bool { a.number == b.number and a.settings == b.settings }

fn start_batch(edit study: Study, trials: [Trial]) {
  if not batches_for(study, study.listed).has(trials) { fail gone("batch") }
  batch = study.batches_started + 1
  study.batches_started = batch
  study.running.append(trials.map(trial => Trial { ..trial, batch }))
  study.listed.retain(trial => not trials.has(trial))
}

// A failed trial goes back to the list, where `update_list` decides whether it can stay.
fn finish_batch(edit study: Study, batch: Int, failed: [Int]) {
  if not study.running.any(trial => trial.batch == batch) { fail gone("batch") }
  study.completed.append(
    study.running.filter(trial => trial.batch == batch and not failed.has(trial.number))
  )
  study.listed.append(
    study.running.filter(trial => trial.batch == batch and failed.has(trial.number))
  )
  study.running.retain(trial => trial.batch != batch)
  study.listed.sort_by(trial => trial.number)
}

fn reopen(edit study: Study, number: Int) {
  trial =
    copy (study.completed.first_where(other => other.number == number) else fail gone("trial"))
  study.completed.retain(other => other.number != number)
  study.has_reopened = true
  study.listed.push(trial)
  study.listed.sort_by(other => other.number)
}

fn skip(edit study: Study, trial: Trial) {
  if not study.listed.has(trial) { fail Problem { message: why_not_listed(study, trial) } }

  // Every possible pair has to be in a trial, and that outranks a skip.
  permitted = permitted_combinations(study.factors, study.clauses)
  wanted = without(permitted, settings_of(study.skipped + [trial]))
  pairs = pairs_in(settings_of(study.completed + study.running) + wanted)
  if pair_outside(pairs, trial.settings) is some((a, b)) {
    names = study.factors
      .filter_map(factor => factor.label(try factor.name_in([a, b]), study.factors))
      .join(" + ")
    fail Problem {
      message: "Trial {trial.number} can't be skipped, since it's the only trial left that can cover {names}. To leave that pair out, forbid it with a clause.",
    }
  }

  study.has_skipped = true
  study.listed.retain(other => other != trial)
  study.skipped.push(trial)
}

fn why_not_listed(study: Study, trial: Trial) -> Text {
  started = (study.completed + study.running).first_where(other => is_same_trial(other, trial))
    else return "Trial {trial.number} has changed, so it wasn't skipped. Take another look at it first."
  if study.running.has(started) and started.batch is some(batch) {
    return "Trial {trial.number} is running in B{batch}, so it can't be skipped."
  }

  "Trial {trial.number} is completed, so it can't be skipped."
}

// As with a failed trial, `update_list` decides whether it can stay on the list.
fn restore(edit study: Study, trial: Trial) {
  if not study.skipped.has(trial) {
    fail Problem { message: "Trial {trial.number} is no longer skipped." }
  }

  study.skipped.retain(other => other != trial)
  study.listed.push(trial)
  study.listed.sort_by(other => other.number)
}
