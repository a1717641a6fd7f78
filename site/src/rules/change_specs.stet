// What each claim on `changed` says in full. Nothing here runs. Some of it looks like the code that
// it checks, but has to stay apart from that code, or one slip would change both.
part of changes

// ## What the team enters

spec fn edits_title(before: Text, after: Text, change: Change) -> Bool {
  after == if change is :retitle(title) { title } else { before }
}

spec fn edits_clauses(before: [Clause], after: [Clause], change: Change) -> Bool {
  match change {
    :add_clause(clause) => after.size == before.size + 1
      and after == before + [Clause { ..clause, number: after[before.size].number }]
    :replace_clause(clause) => any at, other in before {
      other.number == clause.number and after == before.with_item_at(at, clause)
    }
    :remove_clause(number) => after == before.filter(clause => clause.number != number)
    else => after == before
  }
}

spec fn edits_factors(before: [Factor], after: [Factor], change: Change) -> Bool {
  match change {
    :add_factor(factor) => after == before + [factor]
    :replace_factor(factor) => any at, other in before {
      other.id == factor.id and after == before.with_item_at(at, factor)
    }
    :remove_factor(id) => after == before.filter(factor => factor.id != id)
    else => after == before
  }
}

spec fn edits_reactor(before: Reactor?, after: Reactor?, change: Change) -> Bool {
  match (change, before) {
    (:set_reactor(reactor), _) => after == reactor
    (:remove_factor(factor), some(had)) => after is some(has)
      and has.vials == had.vials
      and has.shared == had.shared.filter(id => id != factor)
    else => after == before
  }
}

// ## Completed trials

// A completed trial stays completed, unless this change says that it wasn't run after all.
spec fn keeps_completed(before: [Trial], after: [Trial], change: Change) -> Bool {
  every trial in before {
    change == :reopen(trial.number) or any kept in after {
      kept.number == trial.number and kept.settings == trial.settings and kept.batch == trial.batch
    }
  }
}

// Its result stays too, unless this change is about that very trial.
spec fn keeps_results(before: [Trial], after: [Trial], change: Change) -> Bool {
  every trial in before {
    after.has(trial) or match change {
      :reopen(number) | :note_result(number, _) => number == trial.number
      else => false
    }
  }
}

// What the team says it has run is recorded, and nothing else is.
spec fn records(before: [Trial], after: [Trial], running: [Trial], change: Change) -> Bool {
  match change {
    :complete(settings) => after.size == before.size + 1
      and after[..before.size] == before
      and after[before.size].settings == settings
      and after[before.size].result == ""
      and if running.first_where(trial => trial.settings == settings) is some(ran) {
        after[before.size].number == ran.number and after[before.size].batch == ran.batch
      } else {
        after[before.size].batch is none
      }
    :finish_batch(batch, failed) => after
      == before + running.filter(trial => trial.batch == batch and not failed.has(trial.number))
    :note_result(number, text) => after.size == before.size and any at in 0..before.size {
      before[at].number == number
        and after[at] == Trial { ..before[at], result: text }
        and after == before.with_item_at(at, after[at])
    }
    :reopen(number) => after == before.filter(trial => trial.number != number)
    else => after == before
  }
}

// A completed trial's settings stay in the study, so its pairs are still there to be counted.
spec fn has_completed_settings(after: Study) -> Bool {
  every trial in after.completed {
    every id in trial.settings {
      any factor in after.factors { factor.has(id) }
    }
  }
}

// ## Batches

// A batch is named by this count, so no two have the same name.
spec fn counts_batches(before: Study, after: Study, change: Change) -> Bool {
  after.batches_started == before.batches_started + if change is :start_batch(_) { 1 } else { 0 }
}

// A running trial keeps its number, settings and batch, unless this change completes it or finishes
// its batch.
spec fn edits_running(before: Study, after: Study, change: Change) -> Bool {
  match change {
    :start_batch(trials) => after.running
      == before.running + trials.map(trial => Trial { ..trial, batch: after.batches_started })
    :complete(settings)
      if before.running.first_where(trial => trial.settings == settings) is some(ran) =>
        after.running == before.running.filter(trial => trial != ran)
    :finish_batch(batch, _) => after.running == before.running.filter(trial => trial.batch != batch)
    else => after.running == before.running
  }
}

// A trial whose vial failed is listed under its number, if it's still permitted.
spec fn relists_failed(running: [Trial], after: Study, change: Change) -> Bool {
  if change is :finish_batch(batch, failed) {
    every trial in running {
      if trial.batch == batch and failed.has(trial.number) and may_be_run(trial, after) {
        has_label(after.listed, trial)
      }
    }
  }
}

spec fn may_be_run(trial: Trial, study: Study) -> Bool {
  is_combination(study.factors, trial.settings) and is_permitted(study.clauses, trial.settings)
}

// ## Numbers

// Work begins with the first sheet, batch, completed trial or skip, and no edit takes that back.
spec fn begins_work(before: Study, after: Study) -> Bool {
  if before.has_begun()
      or after.completed.size > 0
      or after.running.size > 0
      or after.skipped.size > 0 {
    after.has_begun()
  }
}

// A number that was kept for one trial still is, even if that trial has left the list.
spec fn keeps_reserved(before: Study, after: Study) -> Bool {
  every label: Trial {
    if before.reserves(label) { after.reserves(label) }
  }
}

// The number of each of these trials is kept for that trial alone.
spec fn reserves_each(after: Study, trials: [Trial]) -> Bool {
  every trial in trials { after.reserves(trial) }
}

// A trial to run that's still permitted stays in the study under its number.
spec fn keeps_permitted(to_run: [Trial], after: Study) -> Bool {
  every trial in to_run {
    if may_be_run(trial, after) { after.has_labeled(trial) }
  }
}

// A trial that's ticked is recorded under the number that it was shown with.
spec fn numbers_ticked(to_run: [Trial], before: Study, after: Study, change: Change) -> Bool {
  if change is :complete(settings)
      and to_run.first_where(trial => trial.settings == settings) is some(ticked) {
    after.completed.size > before.completed.size
      and after.completed[before.completed.size].number == ticked.number
  }
}

// A skipped trial that's recorded is completed under its number.
spec fn numbers_recorded(skipped: [Trial], before: Study, after: Study, change: Change) -> Bool {
  every trial in skipped {
    if change == :complete(trial.settings) {
      after.completed.size > before.completed.size
        and after.completed[before.completed.size].number == trial.number
    }
  }
}

// ## Skips

// What a change does to the skips by itself, before the list is updated.
spec fn edits_skipped(before: Study, after: Study, change: Change) -> Bool {
  match change {
    :skip(trial) => before.listed.has(trial) and after.skipped == before.skipped + [trial]
    :restore(trial) => before.skipped.has(trial)
      and after.listed.has(trial)
      and after.skipped == before.skipped.filter(other => other != trial)
    :complete(settings) => (every trial in after.skipped { before.skipped.has(trial) })
      and every trial in before.skipped { after.skipped.has(trial) or trial.settings == settings }
    else => after.skipped == before.skipped
  }
}

// Each skip was there before or is the one that was asked for, and its trial fits the factors.
spec fn adds_no_other_skip(skipped: [Trial], after: Study, change: Change) -> Bool {
  every trial in after.skipped {
    (skipped.has(trial) or change == :skip(trial)) and is_combination(after.factors, trial.settings)
  }
}

// A trial that was to run is among the skipped ones only if this change skips it.
spec fn skips_no_other_trial(to_run: [Trial], after: Study, change: Change) -> Bool {
  every shown in to_run {
    every trial in after.skipped { trial.settings != shown.settings or change == :skip(trial) }
  }
}

// A restored trial is no longer skipped, and is listed under its number if it's still permitted.
spec fn relists_restored(after: Study, change: Change) -> Bool {
  if change is :restore(trial) {
    not after.skipped.has(trial)
      and if is_permitted(after.clauses, trial.settings) { has_label(after.listed, trial) }
  }
}

// Whether a skip has ended, though its trial wasn't restored or recorded, and fits the factors.
spec fn gives_way(trial: Trial, after: Study, change: Change) -> Bool {
  not after.skipped.has(trial)
    and change != :restore(trial)
    and change != :complete(trial.settings)
    and is_combination(after.factors, trial.settings)
}

// ## The "Was skipped" mark

// A trial whose skip gives way is listed under its number, and marked.
spec fn marks_comebacks(skipped: [Trial], after: Study, change: Change) -> Bool {
  every trial in skipped {
    if gives_way(trial, after, change) {
      has_label(after.listed, trial) and after.was_skipped.has(trial.number)
    }
  }
}

// Each of these trials that was marked still is, if it's still to run or running.
spec fn keeps_marks(trials: [Trial], before: Study, after: Study) -> Bool {
  every trial in trials {
    if before.is_marked(trial) and has_label(after.running + after.listed, trial) {
      after.was_skipped.has(trial.number)
    }
  }
}

// A mark lasts no longer than that, and only a skipped trial that wasn't restored gets a new one.
spec fn has_no_other_marks(before: Study, after: Study, change: Change) -> Bool {
  every number in after.was_skipped {
    (any trial in after.running + after.listed { trial.number == number })
      and (before.was_skipped.has(number)
        or any trial in before.skipped { trial.number == number and change != :restore(trial) })
  }
}
