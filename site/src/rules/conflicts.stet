// An edit is chosen by looking at one version of a study, and made to the newest. The two differ if
// another tab has saved in between, and then a number or an id may stand for something else.
import ./changes { Change, changed }
import ./checks { Problem }
import ./factors { Id }
import ./study { Study }

// Makes the change to `newest`, unless it would touch something that isn't as it was in `seen`.
pub fn changed_as_seen(newest: Study, change: Change, seen: Study) -> Study fails Problem {
  // So all that's claimed of `changed` holds here, and a tab that's up to date is refused no more.
  claim if succeeds and changed(newest, change) returns next { result == next }
  claim if seen == newest and changed(newest, change) returns _ { succeeds }

  // Nothing is lost or altered that the person hasn't seen.
  claim if succeeds {
    (seen.title == newest.title or result.title == newest.title)
      and (every factor in newest.factors {
        seen.factors.has(factor) or result.factors.has(factor)
      })
      and (every clause in newest.clauses {
        seen.clauses.has(clause) or result.clauses.has(clause)
      })
      and every trial in newest.completed {
        seen.completed.has(trial) or result.completed.has(trial)
      }
  }

  // A trial that's recorded, altered or taken back has the settings that they took it to have.
  claim if succeeds {
    every trial in newest.completed + result.completed {
      (newest.completed.has(trial) and result.completed.has(trial))
        or are_named_alike(trial.settings, newest, seen)
    }
  }

  changed(newest, change)
}

fn are_named_alike(ids: [Id], newest: Study, seen: Study) -> Bool {
  newest.factors.all(factor => factor.settings.all(setting => {
    not ids.has(setting.id)
      or seen.factors.any(other => other.name == factor.name and other.settings.has(setting))
  }))
}
