// The trial list that the page shows. A search or a saved file only suggests trials, and this file
// has the last word on them, so the list keeps its rules wherever the suggestions came from.
import ./clauses { Clause, is_permitted, permitted_combinations }
import ./factors { Combination, Factor, Id, Pair, is_combination }

pub type Plan {
  pub readonly permitted: List<Combination>,
  pub readonly completed: List<List<Id>>,
  pub readonly running: List<List<Id>>,
  pub readonly proposed: List<Combination>,
}

pub fn Plan.new(
  factors: [Factor],
  clauses: [Clause],
  completed: [List<Id>],
  running: [List<Id>],
  suggested: [Combination],
  skipped: [Combination] = [],
) -> Plan {
  // No proposed trial breaks a clause.
  claim every trial in result.proposed {
    is_combination(factors, trial) and every clause in clauses { not clause.is_broken_by(trial) }
  }

  // Every pair of settings in any permitted combination is in a trial.
  claim every ids: Combination {
    if is_combination(factors, ids) and is_permitted(clauses, ids) {
      has_every_pair(result.completed + result.running, result.proposed, ids)
    }
  }

  // No suggestion is dropped if it's permitted.
  claim every trial in suggested {
    if is_combination(factors, trial) and is_permitted(clauses, trial) {
      result.proposed.has(trial)
    }
  }

  // No trial is added that has already been started.
  claim every trial in result.proposed {
    suggested.has(trial) or not (completed.has(trial) or running.has(trial))
  }

  // A skipped trial is added only for a pair that nothing else could cover.
  claim every trial in result.proposed {
    suggested.has(trial)
      or not skipped.has(trial)
      or is_needed(trial, completed + running, result.permitted, skipped)
  }

  // No completed or running trial is dropped, whatever the clauses say of it now.
  claim result.completed == completed and result.running == running
  claim every ids: Combination {
    result.permitted.has(ids) == (is_combination(factors, ids) and is_permitted(clauses, ids))
  }

  claim terminates

  permitted = permitted_combinations(factors, clauses)
  accepted = suggested.filter(trial => permitted.has(trial))
  started = completed + running
  around_skips = topped_up(accepted, started, without(permitted, skipped))
  proposed = topped_up(around_skips, started, permitted.filter(trial => skipped.has(trial)))
  prove every ids in permitted {
    skipped.has(ids) or has_every_pair(started, around_skips, ids)
  }

  prove every a: Id {
    every b: Id {
      if has_pair(around_skips, a, b) { has_pair(proposed, a, b) }
    }
  }

  prove every trial in proposed {
    around_skips.has(trial) or is_needed(trial, started, permitted, skipped)
  }

  Plan { permitted, completed, running, proposed }
}

pub fn without(trials: [Combination], skipped: [Combination]) -> List<Combination> {
  trials.filter(trial => not skipped.has(trial))
}

// Whether a trial has a pair that no started trial has, nor any permitted one that isn't skipped.
pub spec fn is_needed(
  trial: [Id],
  started: [List<Id>],
  permitted: [Combination],
  skipped: [Combination],
) -> Bool {
  any a in trial {
    any b in trial {
      a != b
        and not has_pair(started, a, b)
        and every other in permitted { skipped.has(other) or not (other.has(a) and other.has(b)) }
    }
  }
}

// Skipping trials that aren't needed makes no other trial needed.
pub proof fn was_needed_before(
  trial: [Id],
  started: [List<Id>],
  permitted: [Combination],
  skipped: [Combination],
  skipped_before: [Combination],
) {
  require every other in skipped {
    skipped_before.has(other) or not is_needed(other, started, permitted, skipped)
  }

  claim if is_needed(trial, started, permitted, skipped) {
    is_needed(trial, started, permitted, skipped_before)
  }
}

// Returns one of a trial's pairs that isn't among these.
pub fn pair_outside(pairs: Set<Pair>, trial: [Id]) -> Pair? {
  claim (result is none) == every a in trial {
    every b in trial { a == b or pairs.has((a, b)) }
  }

  for a in trial {
    for b in trial {
      if a != b and not pairs.has((a, b)) { return (a, b) }
    }
  }

  none
}

pub spec fn has_pair(trials: [List<Id>], a: Id, b: Id) -> Bool {
  any trial in trials { trial.has(a) and trial.has(b) }
}

pub spec fn has_every_pair(started: [List<Id>], proposed: [Combination], ids: [Id]) -> Bool {
  every a in ids {
    every b in ids {
      a == b or has_pair(started, a, b) or has_pair(proposed, a, b)
    }
  }
}

// Adds each permitted combination that has a pair which no trial has yet.
fn topped_up(
  accepted: [Combination],
  started: [List<Id>],
  permitted: [Combination],
) -> List<Combination> {
  claim every trial in result { accepted.has(trial) or permitted.has(trial) }
  claim every trial in result { accepted.has(trial) or not started.has(trial) }
  claim every trial in result {
    accepted.has(trial) or not has_every_pair(started, accepted, trial)
  }

  claim every trial in accepted { result.has(trial) }
  claim every ids in permitted { has_every_pair(started, result, ids) }

  run = pairs_in(started)
  var proposed: List<Combination> = accepted
  var planned = pairs_in(accepted)
  for at, ids in permitted {
    invariant every a: Id {
      every b: Id { planned.has((a, b)) == has_pair(proposed, a, b) }
    }

    invariant every earlier in permitted[..at] { has_every_pair(started, proposed, earlier) }

    if ids.all(a => ids.all(b => a == b or planned.has((a, b)) or run.has((a, b)))) { continue }
    proposed.push(ids)
    add_pairs(edit planned, ids)
  }

  proposed
}

// Returns every two settings that some trial has together, in both orders.
pub fn pairs_in(trials: [List<Id>]) -> Set<(Id, Id)> {
  claim every a: Id {
    every b: Id { result.has((a, b)) == has_pair(trials, a, b) }
  }

  var pairs = Set<(Id, Id)>()
  for trial in trials { add_pairs(edit pairs, trial) }
  pairs
}

fn add_pairs(edit pairs: Set<(Id, Id)>, trial: [Id]) {
  claim every a: Id {
    every b: Id {
      pairs.has((a, b)) == ((old pairs).has((a, b)) or (trial.has(a) and trial.has(b)))
    }
  }

  for i, first in trial {
    invariant every a: Id {
      every b: Id {
        pairs.has((a, b)) == ((old pairs).has((a, b)) or (trial[..i].has(a) and trial.has(b)))
      }
    }

    spec before = pairs
    for j, second in trial {
      invariant every a: Id {
        every b: Id {
          pairs.has((a, b)) == (before.has((a, b)) or (a == first and trial[..j].has(b)))
        }
      }

      pairs.add((first, second))
    }
  }
}
