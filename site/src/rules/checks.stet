// What makes a study well formed. Every edit, and every study that's read, has to pass this.
import json
import unicode
import ./clauses { Clause, Condition, are_about, is_among }
import ./factors { Factor, Id, are_disjoint, are_well_formed, is_partial_trial }
import ./study { Study, Trial }

// The page goes through the whole grid at each edit, and draws every pair.
pub const most_factors = 6
pub const most_settings = 10
const most_combinations = 5000

// High enough that random ids hardly ever meet, and low enough that counting on can't overflow.
pub const highest_number = 1_000_000_000

pub data Problem { message: Text }

// What the other proofs rely on.
pub spec fn is_well_formed(study: Study) -> Bool {
  are_well_formed(study.factors)
    and are_about(study.clauses, study.factors)
    and study.clauses.all_distinct(clause => clause.number)
    and (study.completed + study.running + study.listed + study.skipped).all_distinct(
      trial => trial.number
    )
    and (study.completed + study.running + study.listed + study.skipped).all_distinct(
      trial => trial.settings.sorted()
    )
    and (study.skipped.is_empty() or study.has_skipped)
    and (every trial in study.completed { is_partial_trial(study.factors, trial.settings) })
    and every trial in study.running {
      is_partial_trial(study.factors, trial.settings) and is_in_a_batch(trial, study)
    }
}

pub proof fn listed_trials_are_not_started(study: Study) {
  require is_well_formed(study)
  claim every trial in study.listed {
    (every done in study.completed { done.settings != trial.settings })
      and every running in study.running { running.settings != trial.settings }
  }
}

pub proof fn skipped_trials_are_nowhere_else(study: Study) {
  require is_well_formed(study)
  claim every trial in study.skipped {
    every other in study.completed + study.running + study.listed {
      other.settings != trial.settings and other.number != trial.number
    }
  }

  claim study.has_skips_apart()
}

pub fn read_study(text: Str) -> Study fails Problem {
  claim if succeeds { is_well_formed(result) }

  // Nothing is dropped or mended to make it so.
  claim if succeeds {
    json.try_decode<Study>(text) is some(written)
      and result == Study {
        ..written,
        completed: result.completed,
        running: result.running,
        listed: result.listed,
        skipped: result.skipped,
      }
      and are_reordered(result.completed, written.completed)
      and are_reordered(result.running, written.running)
      and are_reordered(result.listed, written.listed)
      and are_reordered(result.skipped, written.skipped)
  }

  var study = json.try_decode<Study>(text)
    else fail Problem { message: "It isn't a study that this page saved." }
  study.completed = in_factor_order(study.completed, study.factors)
  study.running = in_factor_order(study.running, study.factors)
  study.listed = in_factor_order(study.listed, study.factors)
  study.skipped = in_factor_order(study.skipped, study.factors)
  check_study(study)
  study
}

// A file may have a trial's settings in any order. With just one order, trials compare as lists.
fn in_factor_order(trials: [Trial], factors: [Factor]) -> List<Trial> {
  claim are_reordered(result, trials)

  trials.map(trial => Trial {
    ..trial,
    settings: trial.settings.sorted_by(
      id => factors.find_where(factor => factor.has(id)) else factors.size
    ),
  })
}

// Whether these are the same trials, apart from the order of the settings in each.
spec fn are_reordered(trials: [Trial], written: [Trial]) -> Bool {
  trials.size == written.size and every at, trial in trials {
    trial.number == written[at].number
      and trial.result == written[at].result
      and trial.batch == written[at].batch
      and is_permutation(trial.settings, written[at].settings)
  }
}

pub fn check_study(study: Study) fails Problem {
  claim if succeeds { is_well_formed(study) }
  claim if succeeds {
    every trial in study.completed {
      every id in trial.settings {
        any factor in study.factors { factor.has(id) }
      }
    }
  }

  insist(not unicode.trim(study.title).is_empty(), "The study needs a title.")
  check_factors(study.factors)
  if study.reactor is some(reactor) {
    insist(
      reactor.shared.all(id => study.factors.any(factor => factor.id == id)),
      "The reactor shares a factor that isn't in the study.",
    )
  }

  check_numbers(study.clauses.map(clause => clause.number))
  for clause in study.clauses { check_clause(clause, study.factors) }
  check_numbers(
    (study.completed + study.running + study.listed + study.skipped).map(trial => trial.number)
  )
  if study.numbers_used != 0 { check_numbers([study.numbers_used]) }
  if study.batches_started != 0 { check_numbers([study.batches_started]) }
  insist(
    study.running.all(trial => is_in_a_batch(trial, study))
      and study.completed.all(trial => trial.batch is none or is_in_a_batch(trial, study)),
    "A trial is in a batch that was never started.",
  )
  insist(
    study.skipped.all(trial => study.has_skipped and trial.batch is none)
      and (study.has_skipped or study.was_skipped.is_empty()),
    "Its skipped trials are damaged.",
  )
  insist(
    are_distinct(
      (study.completed + study.running + study.listed + study.skipped).map(
        trial => trial.settings.sorted()
      )
    ),
    "A trial is listed twice.",
  )
  insist(
    study.completed.all(trial => fits(trial.settings, study.factors)),
    "A completed trial uses a setting that wouldn't be in the study.",
  )
  insist(
    study.running.all(trial => fits(trial.settings, study.factors)),
    "A running trial uses a setting that wouldn't be in the study.",
  )
}

pub fn is_in_a_batch(trial: Trial, study: Study) -> Bool {
  trial.batch is some(batch) and 1 <= batch <= study.batches_started
}

fn check_factors(factors: [Factor]) {
  claim if succeeds { are_well_formed(factors) }

  insist(factors.size <= most_factors, "A study can have up to {most_factors} factors.")
  var combinations = 1
  for at, factor in factors {
    invariant every earlier in factors[..at] { earlier.settings.size > 0 }

    insist(not factor.settings.is_empty(), "A factor needs at least one setting.")
    insist(
      factor.settings.size <= most_settings,
      "A factor can have up to {most_settings} settings.",
    )
    check_names(factor.settings.map(setting => setting.name), "setting")
    combinations *= factor.settings.size
  }

  check_names(factors.map(factor => factor.name), "factor")
  check_numbers(factors.map(factor => factor.id))
  check_numbers(factors.flat_map(factor => factor.settings).map(setting => setting.id))
  proof ids_are_apart(factors)
  insist(
    combinations <= most_combinations,
    "That makes {combinations.with_commas()} combinations, and the most is {most_combinations.with_commas()}.",
  )
}

// If no id is repeated in the whole study, none is within a factor or between two.
proof fn ids_are_apart(factors: [Factor]) {
  require factors.flat_map(factor => factor.settings).all_distinct(setting => setting.id)
  claim are_disjoint(factors)
  claim every factor in factors { factor.settings.all_distinct(setting => setting.id) }

  last = factors.last() else return
  earlier = factors[..factors.size - 1]
  before = earlier.flat_map(factor => factor.settings)
  all = factors.flat_map(factor => factor.settings)
  prove all == before + last.settings
  prove every at, setting in before { all[at] == setting }
  prove every at, setting in last.settings { all[before.size + at] == setting }
  ids_are_apart(earlier)
  prove last.settings.all_distinct(setting => setting.id)
  prove every setting in before { not last.has(setting.id) }
  prove every factor in earlier {
    every setting in factor.settings { before.has(setting) }
  }
}

// Case matters to a chemist, for whom Co is a metal and CO is a gas.
fn check_names(names: [Text], noun: Str) {
  trimmed: List<Text> = names.map(name => unicode.trim(name))
  for at, name in trimmed {
    insist(not name.is_empty(), "Every {noun} needs a name.")
    insist(not trimmed[..at].has(name), "There are two {noun}s called “{name}”.")
  }
}

fn check_numbers(numbers: [Int]) {
  insist(
    are_distinct(numbers) and numbers.all(number => 1 <= number <= highest_number),
    "Its numbering is damaged.",
  )
}

fn check_clause(clause: Clause, factors: [Factor]) {
  claim if succeeds {
    is_among(clause.then, factors) and every side in clause.when { is_among(side, factors) }
  }

  conditions = clause.conditions()
  insist(are_distinct(conditions.map(side => side.factor)), "A clause names a factor twice.")
  insist(
    conditions.all(side => is_known(side, factors)),
    "C{clause.number} names a setting that wouldn't be in the study.",
  )
}

fn is_known(condition: Condition, factors: [Factor]) -> Bool {
  factor = factors.first_where(other => other.id == condition.factor) else return false
  not condition.settings.is_empty() and condition.settings.all(id => factor.has(id))
}

// Whether each of these is a setting, and no two are from one factor.
fn fits(ids: [Id], factors: [Factor]) -> Bool {
  claim if result { is_partial_trial(factors, ids) }

  ids.all(id => factors.any(factor => factor.has(id)))
    and factors.all(factor => ids.count(id => factor.has(id)) <= 1)
}

fn are_distinct<T: Key + Copy + Owned>(items: [T]) -> Bool { Set.of(items).size == items.size }

fn insist(holds: Bool, message: Str) {
  if not holds { fail Problem { message } }
}
