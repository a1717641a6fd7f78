import ./samples { factors_of }

fn sample() -> Study {
  Study {
    title: "Sample",
    factors: factors_of([2, 2]),
    completed: [
      Trial { number: 1, settings: [10, 20], result: "71%" },
      Trial { number: 2, settings: [10, 21], result: " \u{a0}" },
      Trial { number: 3, settings: [11, 21] },
    ],
  }
}

// Returns the trials and the results that the sample would lose to an altered copy of itself.
fn lost_after(alter: fn(edit Study)) -> (Int, Int) {
  var incoming = sample()
  alter(edit incoming)
  lost = losses(sample(), incoming)
  (lost.trials, lost.results)
}

test "a trial is lost unless a completed one has its number and its settings' names" {
  expect lost_after(it => it = Study.blank()) == (3, 1)
  expect lost_after(it => it.listed = replace(edit it.completed, [])) == (3, 1)
  expect lost_after(it => it.completed[0].number = 4) == (1, 1)
  expect lost_after(it => it.completed[2].settings = [11]) == (1, 0)
  expect lost_after(it => it.factors[0].settings[0].name = "Co") == (2, 1)
}

test "a result is lost unless its trial has the same text, or it's blank" {
  expect lost_after(it => it.completed[0].result = "71% ") == (0, 1)
  expect lost_after(it => it.completed[0].result = "") == (0, 1)
  expect lost_after(it => it.completed[1].result = "tar") == (0, 0)
  expect lost_after(it => it.completed[2].result = replace(edit it.completed[0].result, ""))
    == (0, 1)
}

test "other ids, another order, a renamed factor and further work lose nothing" {
  expect lost_after(it => it.factors.reverse()) == (0, 0)
  expect lost_after(it => it.factors[0].name = "Metal") == (0, 0)
  expect lost_after(it => it.completed.insert(0, Trial { number: 4, settings: [11, 20] })) == (0, 0)
  expect lost_after(it => {
    it.factors[0].settings[1].id = 5
    it.completed[2].settings = [21, 5]
  }) == (0, 0)
}

test "two factors whose settings have the same names aren't mixed up" {
  var study = sample()
  study.factors[1].settings[0].name = "S10"
  study.factors[1].settings[1].name = "S11"
  var incoming = copy study
  incoming.completed[1].settings = [11, 20]
  expect losses(study, incoming) == Losses { trials: 1, results: 0 }
}

test "a running trial is lost unless it's running or completed in the incoming study" {
  var study = sample()
  study.running = [Trial { number: 4, settings: [11, 20], batch: 1 }]
  expect losses(study, study) == Losses { trials: 0, results: 0, running: 0 }
  expect losses(study, Study { ..sample(), listed: study.running }).running == 1
  expect losses(study, Study { ..sample(), completed: study.running }).running == 0
  var renamed = copy study
  renamed.factors[0].settings[1].name = "Co"
  expect losses(study, renamed).running == 1

  // A completed trial that would go back to running is lost too.
  expect losses(sample(), Study { ..sample(), completed: [], running: sample().completed }).trials
    == 3
}
