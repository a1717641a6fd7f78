// What a step would cost in work that has been done, so that the page can say so first.
import unicode
import ./factors { Factor, Id }
import ./study { Study, Trial }

pub data Losses { trials: Int, results: Int, running: Int = 0 }

// Counts the completed trials, the results and the running trials that `incoming` lacks.
pub fn losses(study: Study, incoming: Study) -> Losses {
  // No trial's number and no result goes without being mentioned.
  claim every trial in study.completed {
    result.trials > 0 or any kept in incoming.completed { kept.number == trial.number }
  }

  claim every trial in study.completed {
    result.results > 0 or unicode.trim(trial.result).is_empty() or any kept in incoming.completed {
      kept.number == trial.number and kept.result == trial.result
    }
  }

  claim every trial in study.running {
    result.running > 0
      or any kept in incoming.completed + incoming.running { kept.number == trial.number }
  }

  started = incoming.completed + incoming.running
  noted = study.completed.filter(trial => not unicode.trim(trial.result).is_empty())
  Losses {
    trials: study.completed.count(
      trial => not incoming.completed.any(kept => is_copy(kept, incoming, trial, study))
    ),
    results: noted.count(
      trial => not incoming.completed.any(
        kept => is_copy(kept, incoming, trial, study) and kept.result == trial.result
      )
    ),
    running: study.running.count(
      trial => not started.any(kept => is_copy(kept, incoming, trial, study))
    ),
  }
}

// Two studies may give one id to different settings, or different ids to one, so names decide.
fn is_copy(kept: Trial, incoming: Study, trial: Trial, study: Study) -> Bool {
  if kept.number != trial.number { return false }
  (theirs, ours) = (names_in(kept, incoming.factors), names_in(trial, study.factors))

  // Low heat with High pressure has the same names as High heat with Low pressure.
  theirs.values().sorted() == ours.values().sorted()
    and ours.all((factor, setting) => not theirs.has(factor) or theirs.get(factor) == setting)
}

// The names of a trial's settings, by the names of their factors.
fn names_in(trial: Trial, factors: [Factor]) -> Map<Text, Text> {
  var names = Map<Text, Text>()
  for factor in factors {
    if factor.name_in(trial.settings) is some(name) { names[factor.name] = name }
  }

  names
}

// The numbers count the trials that use the setting. Those to run or skipped count once there has
// been a sheet.
pub data Rename { from: Text, to: Text, completed: Int, running: Int, to_run: Int, skipped: Int }

// Lists the settings that have been run, are running or may be on a sheet, and that `edited` gives
// another name.
pub fn renames(study: Study, edited: Factor) -> List<Rename> {
  claim result.is_empty() == every factor in study.factors {
    every setting in factor.settings {
      every renamed in edited.settings {
        renamed.id != setting.id
          or renamed.name == setting.name
          or ((every trial in study.completed { not trial.settings.has(setting.id) })
            and (every trial in study.running { not trial.settings.has(setting.id) })
            and (every trial in study.listed {
              not (study.has_sheet and trial.settings.has(setting.id))
            })
            and every trial in study.skipped {
              not (study.has_sheet and trial.settings.has(setting.id))
            })
      }
    }
  }

  var found = List<Rename>()
  for factor in study.factors {
    for setting in factor.settings {
      renamed = edited.settings.first_where(
        other => other.id == setting.id and other.name != setting.name
      ) else continue
      completed = uses_of(setting.id, study.completed)
      running = uses_of(setting.id, study.running)
      to_run = if study.has_sheet { uses_of(setting.id, study.listed) } else { 0 }
      skipped = if study.has_sheet { uses_of(setting.id, study.skipped) } else { 0 }
      if completed > 0 or running > 0 or to_run > 0 or skipped > 0 {
        found.push(Rename {
          from: setting.name,
          to: renamed.name,
          completed,
          running,
          to_run,
          skipped,
        })
      }
    }
  }

  found
}

fn uses_of(setting: Id, trials: [Trial]) -> Int {
  trials.count(trial => trial.settings.has(setting))
}
