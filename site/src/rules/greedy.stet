// Looks for a short trial list. Plan vets whatever it suggests, so all that's proved here is that
// it picks from the trials that it's given.
import random
import ./factors { Combination, Factor, Id, Pair }
import ./plan { pairs_in }
import ./reactor { Reactor }

// A small grid gets many attempts and a large one few, so that an edit takes about as long in both.
const combinations_to_try = 30_000
const most_attempts = 120

// Returns the list with the fewest batches that it finds, and then the fewest trials. The first
// attempt builds on the `current` list and wins any tie, so that a team's list changes no more than
// it has to, unless that saves them something. The `started` trials are completed or running.
pub fn short_list(
  permitted: [Combination],
  started: [List<Id>],
  current: [Combination],
  factors: [Factor] = [],
  reactor: Reactor? = none,
) -> List<Combination> {
  claim every trial in result { permitted.has(trial) }

  search = Search(permitted, started, factors, reactor)
  var order = List.filled_by(permitted.size, at => at)
  var best = search.attempt(current.filter_map(trial => permitted.find(trial)), order)

  // The seed is fixed, so that the same study always gets the same list.
  var rng = random.new(1)
  for round in 0..min(most_attempts, combinations_to_try / max(permitted.size, 1)) {
    rng.shuffle(edit order)

    // An attempt with no bonus is always made, so a list never takes more batches than the one that
    // ignores the reactor. A small bonus suits some grids, and a larger one others.
    bonuses: List<Int> = if search.groups > 1 {
      [0, if round % 2 == 0 { 1 } else { 3 }]
    } else {
      [0]
    }

    for bonus in bonuses {
      picks = search.attempt([], order, bonus: bonus)
      if search.cost(picks) < search.cost(best) { best = picks }
    }
  }

  best.map(at => permitted[at])
}

// Returns trials for the pairs that none of the `others` has.
pub fn gap_fillers(permitted: [Combination], others: [List<Id>]) -> List<Combination> {
  claim every trial in result { permitted.has(trial) }

  order = List.filled_by(permitted.size, at => at)
  Search(permitted, others, [], none).attempt([], order).map(at => permitted[at])
}

// A candidate is a position in the permitted grid, and the pairs still to cover are numbered
// from 0. So are the groups of candidates that can share a batch. With no reactor, each trial is a
// batch of its own.
type Search {
  vials: Int,
  pairs_of: List<List<Int>> = [],
  candidates_with: List<List<Int>> = [],
  group_of: List<Int> = [],
  groups: Int = 0,
}

fn Search.new(
  permitted: [Combination],
  started: [List<Id>],
  factors: [Factor],
  reactor: Reactor?,
) -> Search {
  run = pairs_in(started)
  var search = Search { vials: reactor?.vials else 1 }
  var numbers = Map<Pair, Int>(), groups = Map<List<Id>, Int>()
  for candidate, ids in permitted {
    search.group_of.push(
      groups.get_or_insert(reactor?.shared_in(factors, ids) else [], search.groups)
    )
    search.groups = groups.size
    var pairs = List<Int>()
    for later, b in ids {
      for a in ids[..later] {
        if run.has((a, b)) { continue }
        next = numbers.size
        number = numbers.get_or_insert((a, b), next)
        if number == next { search.candidates_with.push([]) }
        search.candidates_with[number].push(candidate)
        pairs.push(number)
      }
    }

    search.pairs_of.push(pairs)
  }

  search
}

// After the `first` picks, keeps taking the candidate that adds the most pairs. `order` breaks
// ties. One that would fill an empty vial gets the `bonus`, which is in halves of a pair.
fn Search.attempt(self, first: [Int], order: [Int], bonus: Int = 0) -> List<Int> {
  var gains: List<Int> = @pairs_of.map(pairs => pairs.size)
  var times_covered = List.filled(@candidates_with.size, 0)
  var picks = List<Int>(), empty_vials = List.filled(@groups, 0)
  loop {
    pick = first.get(picks.size) else @best_candidate(gains, order, empty_vials, bonus) else break
    picks.push(pick)
    group = @group_of[pick]
    empty_vials[group] = (empty_vials[group] - 1).floor_mod(@vials)
    for pair in @pairs_of[pick] {
      times_covered[pair] += 1
      if times_covered[pair] > 1 { continue }
      for candidate in @candidates_with[pair] { gains[candidate] -= 1 }
    }
  }

  @without_spares(picks, times_covered)
}

fn Search.best_candidate(self, gains: [Int], order: [Int], empty_vials: [Int], bonus: Int) -> Int? {
  best = try order.max_by(candidate => {
    gain = gains[candidate]
    earns_bonus = bonus > 0 and gain > 0 and empty_vials[@group_of[candidate]] > 0
    2 * gain + if earns_bonus { bonus } else { 0 }
  })

  if gains[best] > 0 { best } else { none }
}

// Returns the number of batches, and then of trials.
fn Search.cost(self, picks: [Int]) -> (Int, Int) {
  var sizes = List.filled(@groups, 0)
  for pick in picks { sizes[@group_of[pick]] += 1 }
  (sizes.sum(size => size.ceil_div(@vials)), picks.size)
}

// Later picks can cover all that an early one did, and then it isn't worth running.
fn Search.without_spares(self, picks: [Int], take times_covered: List<Int>) -> List<Int> {
  var needed = List<Int>()
  for pick in picks {
    if @pairs_of[pick].any(pair => times_covered[pair] == 1) {
      needed.push(pick)
    } else {
      for pair in @pairs_of[pick] { times_covered[pair] -= 1 }
    }
  }

  needed
}
