// All that a team has entered, as it's saved in the browser or in a file.
import json { Json }
import ./clauses { Clause, is_permitted }
import ./factors { Combination, Factor, Id, is_combination, is_in_grid }
import ./plan { Plan, has_every_pair }
import ./reactor { Reactor }

// A trial that was run before a factor was added has no setting for that factor. `batch` is 1
// for a trial that's running in B1, or was completed in it.
pub data Trial { key number: Int, settings: List<Id>, result: Text = "", batch: Int? = none }

// `listed` remembers the trials to run and their numbers. It's only shown by way of `plan`.
// `numbers_used` keeps the number of a trial that was dropped from going to a different one.
// `has_reopened` remembers that work began, even if every trial has since been marked as not run.
// `has_sheet` remembers that the list has been downloaded or printed.
// `skipped` has the trials that the team would rather not run. It's only shown by way of
// `still_skipped`, and `has_skipped` remembers that work began, even if they've all been restored.
// `was_skipped` has the numbers of the listed and running trials whose skips had to give way. It's
// only shown by way of `is_marked`.
pub data Study {
  title: Text,
  factors: List<Factor>,
  clauses: List<Clause> = [],
  completed: List<Trial> = [],
  listed: List<Trial> = [],
  numbers_used: Int = 0,
  has_reopened: Bool = false,
  has_sheet: Bool = false,
  reactor: Reactor? = none,
  running: List<Trial> = [],
  batches_started: Int = 0,
  skipped: List<Trial> = [],
  has_skipped: Bool = false,
  was_skipped: List<Int> = [],
}

pub Study is Json

pub fn Study.blank() -> Study { Study { title: "Untitled study", factors: [] } }

// Whether the numbers are fixed, since there has been a sheet, a batch, a completed trial or a
// skip.
pub fn Study.has_begun(self) -> Bool {
  @has_sheet or @has_reopened or @has_skipped or @batches_started > 0 or not @completed.is_empty()
}

pub fn Study.plan(self) -> Plan {
  claim result.completed == @completed.map(trial => trial.settings)
  claim result.running == @running.map(trial => trial.settings)
  claim every trial in result.proposed {
    is_combination(@factors, trial) and every clause in @clauses { not clause.is_broken_by(trial) }
  }

  claim every ids: Combination {
    if is_combination(@factors, ids) and is_permitted(@clauses, ids) {
      has_every_pair(result.completed + result.running, result.proposed, ids)
    }
  }

  Plan(
    @factors,
    @clauses,
    settings_of(@completed),
    settings_of(@running),
    settings_of(@listed),
    skipped: settings_of(@skipped),
  )
}

// A skip ends when its trial no longer fits the factors, or the plan can't do without it.
pub fn Study.still_skipped(self, proposed: [Combination]) -> List<Trial> {
  @skipped.filter(
    trial => is_in_grid(@factors, trial.settings) and not proposed.has(trial.settings)
  )
}

// Whether a trial that's to run or running is marked "Was skipped". In a file that was edited by
// hand, it may still be among the skipped trials.
pub fn Study.is_marked(self, trial: Trial) -> Bool {
  @was_skipped.has(trial.number) or @skipped.any(other => other.settings == trial.settings)
}

pub fn settings_of(trials: [Trial]) -> List<List<Id>> { trials.map(trial => trial.settings) }

// A label is what's written on a vial, which is a trial's number and settings. This says whether
// one is safe: its number isn't free for a new trial to take, and no other trial has it.
pub spec fn Study.reserves(self, label: Trial) -> Bool {
  @has_used(label.number)
    and agree_with(@completed, label)
    and agree_with(@running, label)
    and agree_with(@listed, label)
    and agree_with(@skipped, label)
}

pub spec fn Study.has_used(self, number: Int) -> Bool {
  number <= @numbers_used
    or any trial in @completed + @running + @listed + @skipped { number <= trial.number }
}

pub spec fn agree_with(trials: [Trial], label: Trial) -> Bool {
  every trial in trials {
    trial.number != label.number or trial.settings == label.settings
  }
}

pub spec fn has_label(trials: [Trial], label: Trial) -> Bool {
  any trial in trials {
    trial.number == label.number and trial.settings == label.settings
  }
}

// Whether the study has this trial under this number, at any stage.
pub spec fn Study.has_labeled(self, label: Trial) -> Bool {
  has_label(@completed, label)
    or has_label(@running, label)
    or has_label(@listed, label)
    or has_label(@skipped, label)
}

// Whether no other trial that's skipped, listed or running has a skipped trial's settings.
pub spec fn Study.has_skips_apart(self) -> Bool {
  @skipped.all_distinct(trial => trial.settings) and every trial in @skipped {
    (every other in @running { other.settings != trial.settings })
      and every other in @listed { other.settings != trial.settings }
  }
}

// Whether a new list marks just the trials that were marked, and those whose skips it ended.
pub spec fn carries_marks(before: Study, after: Study) -> Bool {
  (every trial in before.skipped {
    after.skipped.has(trial)
      or not is_combination(after.factors, trial.settings)
      or (has_label(after.listed, trial) and after.was_skipped.has(trial.number))
  })
    and (every trial in after.running + after.listed {
      if before.was_skipped.has(trial.number) { after.was_skipped.has(trial.number) }
    })
    and every number in after.was_skipped {
      (any trial in after.running + after.listed { trial.number == number })
        and (before.was_skipped.has(number) or any trial in before.skipped {
          trial.number == number and not after.skipped.has(trial)
        })
    }
}

// A trial that's listed or skipped keeps its number, and any other gets a new one.
pub fn Study.numbered(self, proposed: [Combination]) -> List<Trial> {
  claim result.map(trial => trial.settings) == proposed
  claim every label: Trial {
    if @reserves(label) { agree_with(result, label) }
  }

  claim if (@completed + @running + @listed + @skipped).all_distinct(trial => trial.number) {
    every trial in result {
      agree_with(result, trial)
        and agree_with(@completed, trial)
        and agree_with(@running, trial)
        and agree_with(@skipped, trial)
    }
  }

  claim every trial in result {
    if @known_number(trial.settings) is some(number) { trial.number == number }
  }

  var last = @last_trial_number()
  var trials = List<Trial>()
  for settings in proposed {
    invariant every trial in trials {
      trial.number <= last
        and (trial.number > @last_trial_number()
          or has_label(@listed, trial)
          or has_label(@skipped, trial))
    }

    known = @known_number(settings)
    if known is none { last += 1 }
    trials.push(Trial { number: known else last, settings })
  }

  trials
}

// Makes a plan's proposed trials the saved list, and numbers any that are new. A skip ends if its
// trial is proposed or no longer fits the factors. One that's proposed gets the "Was skipped" mark,
// and the marks of trials that are neither listed nor running are dropped.
pub fn Study.adopt_list(edit self, proposed: [Combination]) {
  claim self == Study {
    ..old self,
    listed: (old self).numbered(proposed),
    skipped: (old self).still_skipped(proposed),
    was_skipped: @was_skipped,
    numbers_used: @numbers_used,
  }

  claim every trial in @running + @listed {
    if (old self).is_marked(trial) { @was_skipped.has(trial.number) }
  }

  claim if (old self).has_skips_apart() { carries_marks(old self, self) }
  claim if (old self).listed.all_distinct(trial => trial.settings) {
    every trial in (old self).listed {
      if proposed.has(trial.settings) { has_label(@listed, trial) }
    }
  }

  claim every label: Trial {
    if (old self).reserves(label) { @reserves(label) }
  }

  claim every trial in @completed + @running + @listed + @skipped { trial.number <= @numbers_used }

  // A skipped trial is found by its settings, so it keeps its number if it's proposed.
  prove if @has_skips_apart() {
    every trial in @skipped { @known_number(trial.settings) == trial.number }
  }

  // A file that was edited by hand may list a number above its `numbers_used`.
  last = @last_trial_number()
  @listed = @numbered(proposed)
  prove every ids in proposed {
    any trial in @listed { trial.settings == ids }
  }

  @was_skipped = (@running + @listed).filter(trial => @is_marked(trial)).map(trial => trial.number)
  @skipped = @still_skipped(proposed)
  @numbers_used = max(last, @last_trial_number())
}

// Returns the number of the listed or skipped trial that has these settings.
pub fn Study.known_number(self, settings: [Id]) -> Int? {
  if @listed.first_where(trial => trial.settings == settings) is some(listed) {
    return listed.number
  }

  (try @skipped.first_where(trial => trial.settings == settings)).number
}

pub fn Study.last_trial_number(self) -> Int {
  claim result >= @numbers_used
  claim every trial in @completed + @running + @listed + @skipped { trial.number <= result }

  max(
    @numbers_used,
    (@completed + @running + @listed + @skipped).map(trial => trial.number).max() else 0,
  )
}

// Returns this version of a study as undo or redo brings it back. The numbers that were given out
// in the version that it replaces may be on vials, so they stay used.
pub fn Study.in_place_of(self, replaced: Study) -> Study {
  claim result == Study {
    ..self,
    listed: result.listed,
    skipped: result.skipped,
    was_skipped: result.was_skipped,
    numbers_used: result.numbers_used,
  }

  claim result.skipped == @skipped or result.skipped == @still_skipped(@plan().proposed)
  claim every trial in result.running + result.listed {
    if @is_marked(trial) { result.is_marked(trial) }
  }

  claim every label: Trial {
    if @reserves(label) { result.reserves(label) }
  }

  claim if replaced.has_begun() {
    every number: Int {
      if number > 0 and replaced.has_used(number) { result.has_used(number) }
    }
  }

  last = replaced.last_trial_number()
  if not replaced.has_begun() or last <= @last_trial_number() { return self }

  // Trials that were shown without being saved keep the numbers that they were shown with.
  var version = copy self
  version.adopt_list(@plan().proposed)
  version.numbers_used = max(version.numbers_used, last)
  version
}

// Counts the completed trials that would be lost if `other` took this study's place.
pub fn Study.completed_missing_from(self, other: Study) -> Int {
  claim (result > 0) == any trial in @completed {
    every kept in other.completed {
      kept.number != trial.number or kept.settings != trial.settings
    }
  }

  @completed.count(trial => {
    not other.completed.any(kept => kept.number == trial.number and kept.settings == trial.settings)
  })
}

pub fn Study.next_clause_number(self) -> Int {
  (@clauses.map(clause => clause.number).max() else 0) + 1
}

// Lists what refers to any of these settings, such as "C1" and "2 completed trials".
pub fn Study.users_of(self, ids: [Id]) -> List<Text> {
  var users = @clauses
    .filter(clause => clause.conditions().any(side => side.is_met_by(ids)))
    .map(clause => "C{clause.number}")
  completed = @completed.count(trial => trial.settings.any(id => ids.has(id)))
  if completed > 0 {
    users.push(completed.with_noun("completed trial", "completed trials"))
  }

  running = @running.count(trial => trial.settings.any(id => ids.has(id)))
  if running > 0 {
    users.push(running.with_noun("running trial", "running trials"))
  }

  users
}
