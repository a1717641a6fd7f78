// Sorts the pairs by whether they've been run, are still to run, or can't be run.
import ./factors {
  Combination, Factor, Id, Pair, all_pairs, are_well_formed, has_no_repeats, is_combination,
  is_pair,
}
import ./plan { Plan, has_pair, pairs_in }

// A pair that was run before a clause ruled it out is in both `run` and `ruled_out`. `unstarted`
// has those of `remaining` that aren't in a running trial.
pub type Coverage {
  pub readonly run: List<Pair>,
  pub readonly remaining: List<Pair>,
  pub readonly unstarted: List<Pair>,
  pub readonly ruled_out: List<Pair>,
}
  claim every pair in @remaining { not @run.has(pair) and not @ruled_out.has(pair) }

pub fn Coverage.new(factors: [Factor], plan: Plan) -> Coverage {
  // The clauses have no say in what counts as run.
  claim result.run == all_pairs(factors).filter(pair => has_pair(plan.completed, pair.0, pair.1))
  claim result.remaining == all_pairs(factors).filter(
    pair => has_pair(plan.permitted, pair.0, pair.1)
      and not has_pair(plan.completed, pair.0, pair.1)
  )
  claim result.unstarted
    == result.remaining.filter(pair => not has_pair(plan.running, pair.0, pair.1))
  claim result.ruled_out
    == all_pairs(factors).filter(pair => not has_pair(plan.permitted, pair.0, pair.1))

  // Nothing is counted that isn't a pair, and no pair is counted twice.
  claim every pair: Pair {
    result.run.has(pair) == (is_pair(factors, pair) and has_pair(plan.completed, pair.0, pair.1))
  }

  claim every pair: Pair {
    result.ruled_out.has(pair)
      == (is_pair(factors, pair) and not has_pair(plan.permitted, pair.0, pair.1))
  }

  claim if are_well_formed(factors) {
    has_no_repeats(result.run)
      and has_no_repeats(result.remaining)
      and has_no_repeats(result.unstarted)
      and has_no_repeats(result.ruled_out)
  }

  // The goal is the number of pairs that have been run or can be.
  claim result.goal() == all_pairs(factors).count(
    pair => has_pair(plan.completed, pair.0, pair.1) or has_pair(plan.permitted, pair.0, pair.1)
  )

  pairs = all_pairs(factors)
  run = pairs_in(plan.completed)
  possible = pairs_in(plan.permitted)
  running = pairs_in(plan.running)
  remaining = pairs.filter(pair => possible.has(pair) and not run.has(pair))
  Coverage {
    run: pairs.filter(pair => run.has(pair)),
    remaining,
    unstarted: remaining.filter(pair => not running.has(pair)),
    ruled_out: pairs.filter(pair => not possible.has(pair)),
  }
}

// How many pairs will have been run when the whole list is done.
pub fn Coverage.goal(self) -> Int { @run.size + @remaining.size }

// A trial has just one pair for any two factors, so no list can be shorter than this.
pub fn Coverage.fewest_trials(self, factors: [Factor]) -> Int {
  claim if are_well_formed(factors) and has_no_repeats(@unstarted) {
    every trials: List<Combination> {
      if covers(trials, factors, @unstarted) { trials.size >= result }
    }
  }

  // Zero would meet that, so the bound is also the most pairs that any two factors have left.
  claim every later in 0..factors.size {
    every earlier in 0..later {
      result >= between(@unstarted, factors[earlier], factors[later]).size
    }
  }

  var fewest = 0
  for later, second in factors {
    for earlier, first in factors[..later] {
      prove every trials: List<Combination> {
        if are_well_formed(factors)
            and has_no_repeats(@unstarted)
            and covers(trials, factors, @unstarted) {
          trials.size >= between(@unstarted, first, second).size
        }
      } by {
        takes_a_trial_each(trials, factors, @unstarted, earlier, later)
      }

      fewest = max(fewest, @unstarted.count(((a, b)) => first.has(a) and second.has(b)))
    }
  }

  fewest
}

// Whether these are whole trials, permitted or not, that have all of the pairs among them.
pub spec fn covers(trials: [Combination], factors: [Factor], pairs: [Pair]) -> Bool {
  (every trial in trials { is_combination(factors, trial) })
    and every pair in pairs { has_pair(trials, pair.0, pair.1) }
}

spec fn between(pairs: [Pair], first: Factor, second: Factor) -> [Pair] {
  pairs.filter(pair => first.has(pair.0) and second.has(pair.1))
}

proof fn takes_a_trial_each(
  trials: [Combination],
  factors: [Factor],
  pairs: [Pair],
  earlier: Int,
  later: Int,
) {
  require are_well_formed(factors), has_no_repeats(pairs), covers(trials, factors, pairs)
  require 0 <= earlier < later < factors.size
  claim trials.size >= between(pairs, factors[earlier], factors[later]).size

  block = between(pairs, factors[earlier], factors[later])
  tried = trials.map(trial => (trial[earlier], trial[later]))
  prove every pair in block {
    every trial in trials {
      if trial.has(pair.0) and trial.has(pair.1) { (trial[earlier], trial[later]) == pair }
    }
  }

  pigeonhole(block, pair => pair, tried)
}

// Returns how many pairs each trial has that none before it does.
pub fn new_pair_counts(trials: [List<Id>]) -> List<Int> {
  var seen = Set<(Id, Id)>(), counts = List<Int>()
  for trial in trials {
    before = seen.size
    for later, b in trial {
      for a in trial[..later] { seen.add((min(a, b), max(a, b))) }
    }

    counts.push(seen.size - before)
  }

  counts
}
