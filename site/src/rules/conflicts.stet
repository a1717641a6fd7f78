// An edit is chosen by looking at one version of a study, and made to the newest. The two differ if
// another tab has saved in between, and then a number or an id may stand for something else.
import ./batches { batches_for, trials_in }
import ./changes { Change, changed }
import ./checks { Problem }
import ./clauses { Clause }
import ./factors { Factor, Id }
import ./losses { renames }
import ./study { Study }

// Makes the change to `newest`, unless it would touch something that isn't as it was in `seen`.
pub fn changed_as_seen(newest: Study, change: Change, seen: Study) -> Study fails Problem {
  // So all that's claimed of `changed` holds here, and a tab that's up to date is refused no more.
  claim if succeeds and changed(newest, change) returns next { result == next }
  claim if seen == newest and changed(newest, change) returns _ { succeeds }

  // Nothing is lost or altered that the person hasn't seen.
  claim if succeeds {
    (seen.title == newest.title or result.title == newest.title)
      and (every factor in newest.factors {
        seen.factors.has(factor) or result.factors.has(factor)
      })
      and (every clause in newest.clauses {
        seen.clauses.has(clause) or result.clauses.has(clause)
      })
      and every trial in newest.completed {
        seen.completed.has(trial) or result.completed.has(trial)
      }
  }

  claim if succeeds and change is :set_reactor(_) { newest.reactor == seen.reactor }

  // A trial that's recorded, altered or taken back has the settings that they took it to have.
  claim if succeeds {
    every trial in newest.completed + result.completed {
      (newest.completed.has(trial) and result.completed.has(trial))
        or are_named_alike(trial.settings, newest, seen)
    }
  }

  // So does each trial in a batch that's started.
  claim if succeeds and change is :start_batch(trials) {
    every trial in trials { are_named_alike(trial.settings, newest, seen) }
  }

  // And one that's skipped or restored.
  claim if succeeds and change is :skip(trial) | :restore(trial) {
    are_named_alike(trial.settings, newest, seen)
  }

  // A batch is finished only with the trials that they were asked about.
  claim if succeeds and change is :finish_batch(batch, _) {
    newest.running.filter(trial => trial.batch == batch)
      == seen.running.filter(trial => trial.batch == batch)
  }

  // A rename alters no more trials than they were told of.
  claim if succeeds and change is :replace_factor(factor) {
    renames(newest, factor) == renames(seen, factor)
  }

  match change {
    :retitle(_) => if newest.title != seen.title { fail overtaken("the title") }
    :replace_factor(Factor { id, .. }) | :remove_factor(id) => {
      if newest.factors.any(factor => factor.id == id and not seen.factors.has(factor)) {
        fail Problem { message: "Another tab has changed this factor. Cancel, and open it again." }
      }
    }
    :replace_clause(Clause { number, .. }) | :remove_clause(number) => {
      if newest.clauses.any(clause => clause.number == number and not seen.clauses.has(clause)) {
        fail overtaken("C{number}")
      }
    }
    :note_result(number, _) | :reopen(number) => {
      if newest.completed.any(trial => trial.number == number and not seen.completed.has(trial)) {
        fail overtaken("trial {number}")
      }
    }
    :set_reactor(_) => if newest.reactor != seen.reactor {
      fail Problem { message: "Another tab has changed the reactor. Cancel, and open it again." }
    }
    :start_batch(trials) => if newest != seen
        and not batches_for(newest, newest.numbered(newest.plan().proposed)).has(trials) {
      fail Problem {
        message: "Another tab has changed that batch, so it wasn't started. Take another look at it first.",
      }
    }
    :finish_batch(batch, _) => if trials_in(batch, newest.running)
        != trials_in(batch, seen.running) {
      fail Problem {
        message: "Another tab has changed B{batch}. Cancel, and take another look at it.",
      }
    }
    :add_factor(_)
      | :add_clause(_)
      | :complete(_)
      | :shorten
      | :issue_sheet
      | :skip(_)
      | :restore(_) => {}
  }

  if not means_the_same(change, newest, seen) { fail overtaken("one of its settings") }
  if change is :replace_factor(factor) and renames(newest, factor) != renames(seen, factor) {
    fail Problem {
      message: "Another tab has changed the trials that this renames. Save again to go on.",
    }
  }

  changed(newest, change)
}

fn overtaken(what: Str) -> Problem {
  Problem { message: "Another tab has changed {what}. Take another look at it first." }
}

// Another study may use the same ids for different settings.
fn means_the_same(change: Change, newest: Study, seen: Study) -> Bool {
  match change {
    :complete(settings) => are_named_alike(settings, newest, seen)
    :skip(trial) | :restore(trial) => are_named_alike(trial.settings, newest, seen)
    :note_result(number, _) | :reopen(number) => newest.completed.all(
      trial => trial.number != number or are_named_alike(trial.settings, newest, seen)
    )
    :add_clause(clause) | :replace_clause(clause) =>
      clause.conditions().all(side => are_named_alike(side.settings, newest, seen))
    :start_batch(trials) => trials.all(trial => are_named_alike(trial.settings, newest, seen))
    :finish_batch(batch, _) => newest.running.all(
      trial => trial.batch != batch or are_named_alike(trial.settings, newest, seen)
    )
    :set_reactor(some(reactor)) => newest.factors.all(factor => {
      not reactor.shared.has(factor.id)
        or seen.factors.any(other => other.id == factor.id and other.name == factor.name)
    })
    else => true
  }
}

fn are_named_alike(ids: [Id], newest: Study, seen: Study) -> Bool {
  newest.factors.all(factor => factor.settings.all(setting => {
    not ids.has(setting.id)
      or seen.factors.any(other => other.name == factor.name and other.settings.has(setting))
  }))
}
