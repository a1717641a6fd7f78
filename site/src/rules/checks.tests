import random
import ./changes { changed }
import ./factors { all_combinations }
import ./reactor { Reactor }
import ./samples { factors_of, forbid }

fn sample() -> Study {
  Study {
    title: "Sample",
    factors: factors_of([2, 2]),
    clauses: [forbid(1, [[10]], [20])],
    completed: [Trial { number: 1, settings: [11, 21], result: "62%" }],
  }
}

fn problem_after(damage: fn(edit Study)) -> Text {
  var study = sample()
  damage(edit study)
  _ = read_study(json.encode(study)) catch problem { return problem.message }
  "none"
}

test "a saved study reads back the same" { expect read_study(json.encode(sample())) == sample() }

test "a file from before has_reopened was saved still opens, with its work begun" {
  study = read_study(
    `{"title": "Old", "factors": [{"id": 1, "name": "Metal", "settings": [{"id": 1, "name": "Pd"}]}],`
      + `"completed": [{"number": 1, "settings": [1], "result": "62%"}], "numbers_used": 1}`
  )
  expect study.has_begun() and study.completed[0].result == "62%"
  expect study.skipped.is_empty() and study.was_skipped.is_empty()
}

test "a reactor has to be one that the page could have saved" {
  expect problem_after(it => it.reactor = Reactor { vials: 4, shared: [2] }) == "none"
  expect problem_after(it => it.reactor = Reactor { vials: 4, shared: [3] })
    == "The reactor shares a factor that isn't in the study."
  text = json.encode(Study { ..sample(), reactor: Reactor { vials: 96 } })
  expect read_study(text.replace("96", each("0", "1", "97", "4.5"))) fails Problem { .. }
}

fn start(edit study: Study, number: Int, settings: List<Id>, batch: Int?) {
  study.batches_started = 1
  study.running.push(Trial { number, settings, batch })
}

test "a running trial is checked as a completed one is, and has to be in a batch" {
  expect problem_after(it => start(edit it, 2, [21, 10], 1)) == "none"
  expect problem_after(it => start(edit it, 1, [10, 21], 1)) == "Its numbering is damaged."
  expect problem_after(it => start(edit it, 2, [21, 11], 1)) == "A trial is listed twice."
  expect problem_after(it => start(edit it, 2, [10, 22], 1))
    == "A running trial uses a setting that wouldn't be in the study."
  unstarted = "A trial is in a batch that was never started."
  for batch in [none, some(0), some(2)] {
    expect problem_after(it => start(edit it, 2, [10, 21], batch)) == unstarted
  }

  expect problem_after(it => it.completed[0].batch = 1) == unstarted
  expect problem_after(it => it.batches_started = Int.max_value()) == "Its numbering is damaged."
}

fn skip(edit study: Study, number: Int, settings: List<Id>, batch: Int? = none) {
  study.has_skipped = true
  study.skipped.push(Trial { number, settings, batch })
}

test "a skipped trial has a number and settings of its own, and no batch" {
  expect problem_after(it => skip(edit it, 2, [10, 21])) == "none"
  expect problem_after(it => skip(edit it, 1, [10, 21])) == "Its numbering is damaged."
  expect problem_after(it => skip(edit it, 2, [21, 11])) == "A trial is listed twice."
  expect problem_after(it => skip(edit it, 2, [10, 21], batch: 1))
    == "Its skipped trials are damaged."
  expect problem_after(it => it.skipped = [Trial { number: 2, settings: [10, 21] }])
    == "Its skipped trials are damaged."
  expect problem_after(it => it.was_skipped = [2]) == "Its skipped trials are damaged."
  var study = sample()
  skip(edit study, 2, [21, 10])
  expect read_study(json.encode(study)).skipped[0].settings == [10, 21]
}

test "other JSON isn't taken for an empty study" {
  expect read_study(`{"title": "A shopping list"}`) fails Problem { .. }
}

test "names have to be there, and to differ" {
  expect problem_after(it => it.title = " ") == "The study needs a title."
  expect problem_after(it => it.factors[0].name = "\u{a0}") == "Every factor needs a name."
  expect problem_after(it => it.factors[0].name = "F2") == "There are two factors called “F2”."
  expect problem_after(it => it.factors[0].settings[0].name = "S11 ")
    == "There are two settings called “S11”."
  expect problem_after(it => it.factors[0].settings[0].name = "s11") == "none"
}

test "the grid has to stay small" {
  expect problem_after(it => it.factors = factors_of([10, 10, 10, 5])) == "none"
  expect problem_after(it => it.factors = factors_of([10, 10, 10, 6]))
    == "That makes 6,000 combinations, and the most is 5,000."
  expect problem_after(it => it.factors = factors_of([2, 11]))
    == "A factor can have up to 10 settings."
  expect problem_after(it => it.factors = factors_of([2; 7])) == "A study can have up to 6 factors."
  expect problem_after(it => it.factors = factors_of([2, 2, 0]))
    == "A factor needs at least one setting."
}

test "clauses and completed trials have to name real settings" {
  unknown = "C1 names a setting that wouldn't be in the study."
  expect problem_after(it => it.clauses[0].then.settings = [11]) == unknown
  expect problem_after(it => it.clauses[0].then.settings = []) == unknown
  expect problem_after(it => it.clauses[0] = forbid(1, [[10]], [11]))
    == "A clause names a factor twice."
  lost = "A completed trial uses a setting that wouldn't be in the study."
  expect problem_after(it => it.completed[0].settings = [12, 21]) == lost
  expect problem_after(it => it.completed[0].settings = [10, 11]) == lost
}

test "nothing can be numbered or listed twice" {
  damaged = "Its numbering is damaged."
  expect problem_after(it => it.factors[1].settings[0].id = 10) == damaged
  expect problem_after(it => it.clauses[0].number = Int.max_value()) == damaged
  expect problem_after(it => it.listed = [Trial { number: 1, settings: [10, 21] }]) == damaged
  expect problem_after(it => it.listed = [Trial { number: 2, settings: [11, 21] }])
    == "A trial is listed twice."
}

// Four trials are enough to repeat one fairly often, in a grid of eight.
test "the order of a trial's settings in a file makes no difference" (
  picks: [u8; 4],
  completed: u8,
  seed: u32,
) {
  // The ids fall from one factor to the next, as random ones may.
  factors = factors_of([2, 2, 2]).reversed()
  grid = all_combinations(factors)
  trials = List.filled_by(4, at => Trial { number: at + 1, settings: grid[picks[at] % 8] })
  split = Int(completed % 5)
  tidy = Study { title: "Sample", factors, completed: trials[..split], listed: trials[split..] }
  var shuffled = copy tidy, rng = random.new(seed)
  for edit trial in shuffled.completed { rng.shuffle(edit trial.settings) }
  for edit trial in shuffled.listed { rng.shuffle(edit trial.settings) }

  if Set.of(picks.map(pick => pick % 8)).size < 4 {
    expect read_study(json.encode(shuffled)) fails Problem { message: "A trial is listed twice." }
    return
  }

  study = read_study(json.encode(shuffled))
  expect study.numbered(study.plan().proposed) == tidy.numbered(tidy.plan().proposed)
  expect study.completed_missing_from(tidy) == 0
  for trial in tidy.completed {
    expect changed(study, :complete(trial.settings)) fails Problem {
      message: "That's already recorded as trial {trial.number}.",
    }
  }
}
