import ./coverage { Coverage }
import ./samples { Sketch, clauses_of, factors_of, forbid }

fn started(sizes: [Int]) -> Study {
  changed(Study { title: "Sample", factors: factors_of(sizes) }, :shorten)
}

fn numbers(trials: [Trial]) -> List<Int> { trials.map(trial => trial.number) }

fn pairs_run(study: Study) -> Int { Coverage(study.factors, study.plan()).run.size }

test "before any trial is run, a new clause gets a list that's numbered from 1" {
  study = changed(started([2, 2]), :add_clause(forbid(7, [[10]], [20])))
  expect numbers(study.listed) == [1, 2, 3]
  expect study.clauses[0].number == 1
}

test "completing a trial and reopening it leaves the others as they were" {
  study = started([3, 3, 3])
  done = changed(study, :complete(study.listed[4].settings))
  expect done.completed == [study.listed[4]]
  expect done.listed == study.listed[..4] + study.listed[5..]
  expect changed(done, :reopen(5)) == Study { ..study, has_reopened: true }
}

test "once work has begun, trials keep their numbers, and a number isn't used again" {
  var study = changed(started([2, 2]), :complete([10, 20]))
  study = changed(study, :add_clause(forbid(1, [[11]], [21])))
  expect numbers(study.listed) == [2, 3]
  expect numbers(changed(study, :remove_clause(1)).listed) == [2, 3, 5]
}

test "marking the only completed trial as not run doesn't free the numbers" {
  var study = changed(changed(started([2, 2]), :complete([10, 20])), :reopen(1))
  study = changed(study, :add_clause(forbid(1, [[10]], [20])))
  expect numbers(study.listed) == [2, 3, 4]
  expect numbers(changed(study, :shorten).listed) == [2, 3, 4]
}

test "a result outlasts the edits that aren't about its trial" {
  var study = changed(changed(started([2, 2]), :complete([10, 21])), :note_result(2, "62%"))
  changes: List<Change> = [
    :add_clause(forbid(1, [[10]], [21])),
    :replace_clause(forbid(1, [], [10])),
    :remove_clause(1),
    :complete([11, 21]),
    :note_result(4, "tar"),
    :reopen(4),
    :add_factor(factors_of([2, 2, 2])[2]),
    :replace_factor(factors_of([3])[0]),
    :remove_factor(3),
    :retitle("Renamed"),
    :shorten,
  ]
  for change in changes {
    study = changed(study, change)
    expect study.completed[0] == Trial { number: 2, settings: [10, 21], result: "62%" }
  }
}

test "a trial can't be recorded twice, in either order" {
  study = changed(started([2, 2]), :complete([10, 21]))
  expect changed(study, :complete(each([10, 21], [21, 10]))) fails Problem {
    message: "That's already recorded as trial 2.",
  }
}

test "a completed trial outlasts a new factor, and its own factors can't be removed" {
  study = changed(started([2, 2]), :complete([10, 21]))
  wider = changed(study, :add_factor(factors_of([2, 2, 2])[2]))
  expect pairs_run(wider) == 1
  expect wider.listed.all(trial => trial.settings.size == 3)
  expect changed(wider, :remove_factor(1)) fails Problem { .. }
  expect changed(wider, :replace_factor(factors_of([2, 1])[1])) fails Problem { .. }
  expect changed(wider, :remove_factor(3)).listed.size == 3
}

test "something that another tab has removed can't be edited" {
  expect changed(started([2, 2]), :replace_clause(forbid(1, [], [10]))) fails Problem {
    message: "That clause is no longer there.",
  }

  expect changed(started([2, 2]), :replace_factor(factors_of([2, 2, 2])[2])) fails Problem {
    message: "That factor is no longer there.",
  }

  for change in [Change.note_result(1, "62%"), :reopen(1)] {
    expect changed(started([2, 2]), change) fails Problem {
      message: "That trial is no longer there.",
    }
  }
}

test "an edit is refused if its new trials' numbers would make the study unreadable" {
  study = Study { ..changed(started([2, 2]), :complete([10, 20])), numbers_used: 1_000_000_000 }
  expect check_study(study) succeeds
  expect changed(study, :replace_factor(factors_of([3])[0])) fails Problem {
    message: "Its numbering is damaged.",
  }
}

test "only a planned batch can be started, and only a running one finished" {
  study = changed(started([2, 2]), :set_reactor(Reactor { vials: 2, shared: [1] }))
  [a, b, c, _] = study.listed else panic("there are four trials")
  unplanned: List<List<Trial>> = [[], [a], [a, c], [a, b, c], [a, Trial { ..b, number: 9 }]]
  expect changed(study, :start_batch(each(unplanned))) fails Problem {
    message: "That batch is no longer there.",
  }

  running = changed(study, :start_batch([a, b]))
  expect numbers(running.running) == [1, 2] and numbers(running.listed) == [3, 4]
  expect changed(running, :start_batch([a, b])) fails Problem { .. }
  expect changed(running, :finish_batch(2, [])) fails Problem { .. }
  expect changed(running, :replace_factor(factors_of([2, 1])[1])) fails Problem { .. }
}

const awkward = Trial { number: 7, settings: [10, 20, 30] }

fn with_skips(sizes: [Int], skipped: List<Trial>) -> Study {
  changed(
    Study { title: "Sample", factors: factors_of(sizes), skipped, has_skipped: true },
    :shorten,
  )
}

test "the list is planned around a skipped trial, which keeps its number if it's recorded" {
  study = with_skips([2, 2, 2], [awkward])
  expect study.skipped == [awkward] and not settings_of(study.listed).has(awkward.settings)
  expect numbers(study.listed).all(number => number > 7)
  done = changed(study, :complete(awkward.settings))
  expect done.completed == [awkward] and done.skipped.is_empty() and done.listed == study.listed
}

test "a skip outlasts a clause that forbids its trial, but not the trial's settings" {
  study = with_skips([2, 2, 2], [awkward])
  expect changed(study, :add_clause(forbid(1, [[10]], [20]))).skipped == [awkward]
  var narrower = copy study.factors[0]
  narrower.settings.remove(0)
  for change in [
    Change.add_factor(factors_of([2; 4])[3]),
    :remove_factor(3),
    :replace_factor(narrower),
  ] {
    expect changed(study, change).skipped.is_empty()
  }
}

test "a skipped trial comes back under its number if a clause leaves a pair to it alone" {
  study = changed(with_skips([2, 2, 2], [awkward]), :add_clause(forbid(1, [[10], [20]], [31])))
  expect study.skipped.is_empty() and study.listed.has(awkward) and study.was_skipped == [7]
}

test "a trial loses its “Was skipped” mark for good when it's completed or dropped" {
  study = changed(with_skips([2, 2, 2], [awkward]), :add_clause(forbid(1, [[10], [20]], [31])))
  expect changed(study, :shorten).was_skipped == [7]
  (there, back) = each(
    (Change.complete(awkward.settings), Change.reopen(7)),
    (Change.add_clause(forbid(2, [[10]], [20])), Change.remove_clause(2)),
  )
  without_mark = changed(study, there)
  expect without_mark.was_skipped == [] and changed(without_mark, back).was_skipped == []
}

test "if a clause leaves a pair to two skipped trials, only one comes back" {
  other = Trial { number: 8, settings: [10, 20, 31] }
  study =
    changed(with_skips([2, 2, 3], [awkward, other]), :add_clause(forbid(1, [[10], [20]], [32])))
  expect study.skipped == [other] and study.listed.has(awkward)
}

test "a skipped trial that a pair needs comes back marked, even in a file that was edited by hand" {
  study = Study {
    title: "Sample",
    factors: factors_of([1, 1, 1]),
    skipped: [awkward],
    has_skipped: true,
  }

  proposed = study.plan().proposed
  expect study.numbered(proposed) == [awkward] and study.still_skipped(proposed).is_empty()
  expect study.is_marked(awkward) and changed(study, :issue_sheet).was_skipped == [7]
}

test "only a trial to run can be skipped, and only a skipped one restored" {
  var study = changed(started([2, 2, 2]), :set_reactor(Reactor { vials: 2 }))
  [a, b, c, d] = copy study.listed else panic("there are four trials")
  for change in [Change.start_batch([a, b]), :complete(b.settings), :skip(c)] {
    study = changed(study, change)
  }

  expect study.skipped == [c]
  expect changed(study, :skip(a)) fails Problem {
    message: "Trial 1 is running in B1, so it can't be skipped.",
  }

  expect changed(study, :skip(b)) fails Problem {
    message: "Trial 2 is completed, so it can't be skipped.",
  }

  expect changed(study, :skip(each(c, Trial { ..d, number: 3 }))) fails Problem {
    message: "Trial 3 has changed, so it wasn't skipped. Take another look at it first.",
  }

  expect changed(study, :restore(d)) fails Problem { message: "Trial 4 is no longer skipped." }
}

test "a skip is refused if it would leave a pair with no trial" {
  study = started([2, 2])
  expect changed(study, :skip(study.listed[1])) fails Problem {
    message: "Trial 2 can't be skipped, since it's the only trial left that can cover S10 + S21. To leave that pair out, forbid it with a clause.",
  }
}

test "a skipped trial comes back if the vial that had its pair fails" {
  vial = Trial { number: 1, settings: [10, 20, 31], batch: 1 }
  study = Study {
    ..with_skips([2, 2, 2], [awkward]),
    clauses: [forbid(1, [[10], [20]], [31])],
    listed: [],
    running: [vial],
    batches_started: 1,
  }

  expect changed(study, :finish_batch(1, [])).skipped == [awkward]
  expect changed(study, :finish_batch(1, [1])).listed.has(awkward)
  expect changed(study, :finish_batch(1, [1])).was_skipped == [7]
}

type Step = add(Sketch) | remove(u8) | run(u8) | shorten

test "the count of pairs run never falls, and the saved list is the one shown" (steps: [Step; 6]) {
  set_time_limit(120s)
  var study = Study { title: "Sample", factors: factors_of([3, 3, 3, 3]) }
  study = changed(study, :complete([10, 20, 30, 40]))
  for step in steps {
    change: Change = match step {
      :add(sketch) => :add_clause(clauses_of([sketch])[0])
      :remove(n) => :remove_clause(n % 3 + 1)
      :run(n) => :complete((study.listed.get(n % 8) else continue).settings)
      :shorten => :shorten
    }

    next = changed(study, change)
    expect pairs_run(next) >= pairs_run(study)
    expect next.plan().proposed == settings_of(next.listed)
    study = next
  }
}
