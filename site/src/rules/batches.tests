import random
import ./factors { all_combinations }
import ./samples { factors_of }

type Few = Int where 2 <= it <= 5

// Goes through the shared factors' settings one by one, as a person would by hand.
fn grouped_by_hand(shared: [Factor], vials: Int, trials: [Trial]) -> List<List<Int>> {
  var batches = List<List<Int>>()
  for ids in all_combinations(shared) {
    alike = trials.filter(trial => ids.all(id => trial.settings.has(id)))
    for numbers in alike.map(trial => trial.number).sorted().chunks(vials) {
      batches.push(numbers.list())
    }
  }

  batches
}

test "batches go in the team's order, and fill in number order" (
  vials: Few,
  shares: [Bool; 3],
  count: u8,
  seed: u32,
) {
  var rng = random.new(seed), factors = factors_of([3, 2, 3])
  rng.shuffle(edit factors)
  for edit factor in factors { rng.shuffle(edit factor.settings) }
  var grid = all_combinations(factors)
  rng.shuffle(edit grid)
  var trials = List.filled_by(count % 19, at => Trial { number: at + 1, settings: grid[at] })
  rng.shuffle(edit trials)
  shared = factors.filter(factor => shares[factor.id - 1])
  reactor = Reactor { vials, shared: shared.map(factor => factor.id).reversed() }
  expect planned_batches(factors, reactor, trials).map(batch => batch.map(trial => trial.number))
    == grouped_by_hand(shared, vials, trials)
}
