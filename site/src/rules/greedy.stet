// Looks for a short trial list. Nothing here is proved, since Plan vets whatever it suggests.
import random
import ./factors { Combination, Id, Pair }
import ./plan { pairs_in }

// A small grid gets many attempts and a large one few, so that an edit takes about as long in both.
const combinations_to_try = 30_000
const most_attempts = 120

// Returns the shortest list that it finds. The first attempt builds on the `current` list and wins
// any tie, so that a team's list changes no more than it has to, unless that saves them a trial.
pub fn short_list(
  permitted: [Combination],
  completed: [List<Id>],
  current: [Combination],
) -> List<Combination> {
  search = Search(permitted, completed)
  var order = List.filled_by(permitted.size, at => at)
  var best = search.attempt(current.filter_map(trial => permitted.find(trial)), order)

  // The seed is fixed, so that the same study always gets the same list.
  var rng = random.new(1)
  for _ in 0..min(most_attempts, combinations_to_try / max(permitted.size, 1)) {
    rng.shuffle(edit order)
    picks = search.attempt([], order)
    if picks.size < best.size { best = picks }
  }

  best.map(at => permitted[at])
}

// Returns trials for the pairs that none of the `others` has.
pub fn gap_fillers(permitted: [Combination], others: [List<Id>]) -> List<Combination> {
  order = List.filled_by(permitted.size, at => at)
  Search(permitted, others).attempt([], order).map(at => permitted[at])
}

// A candidate is a position in the permitted grid, and the pairs still to cover are numbered
// from 0.
type Search { pairs_of: List<List<Int>> = [], candidates_with: List<List<Int>> = [] }

fn Search.new(permitted: [Combination], completed: [List<Id>]) -> Search {
  run = pairs_in(completed)
  var search = Search {}, numbers = Map<Pair, Int>()
  for candidate, ids in permitted {
    var pairs = List<Int>()
    for later, b in ids {
      for a in ids[..later] {
        if run.has((a, b)) { continue }
        next = numbers.size
        number = numbers.get_or_insert((a, b), next)
        if number == next { search.candidates_with.push([]) }
        search.candidates_with[number].push(candidate)
        pairs.push(number)
      }
    }

    search.pairs_of.push(pairs)
  }

  search
}

// After the `first` picks, keeps taking the candidate that adds the most pairs. `order` breaks
// ties.
fn Search.attempt(self, first: [Int], order: [Int]) -> List<Int> {
  var gains: List<Int> = @pairs_of.map(pairs => pairs.size)
  var times_covered = List.filled(@candidates_with.size, 0)
  var picks = List<Int>()
  loop {
    pick = first.get(picks.size) else best_candidate(gains, order) else break
    picks.push(pick)
    for pair in @pairs_of[pick] {
      times_covered[pair] += 1
      if times_covered[pair] > 1 { continue }
      for candidate in @candidates_with[pair] { gains[candidate] -= 1 }
    }
  }

  @without_spares(picks, times_covered)
}

fn best_candidate(gains: [Int], order: [Int]) -> Int? {
  best = try order.max_by(candidate => gains[candidate])
  if gains[best] > 0 { best } else { none }
}

// Later picks can cover all that an early one did, and then it isn't worth running.
fn Search.without_spares(self, picks: [Int], take times_covered: List<Int>) -> List<Int> {
  var needed = List<Int>()
  for pick in picks {
    if @pairs_of[pick].any(pair => times_covered[pair] == 1) {
      needed.push(pick)
    } else {
      for pair in @pairs_of[pick] { times_covered[pair] -= 1 }
    }
  }

  needed
}
