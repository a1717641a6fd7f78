import json
import test_tabs { css, open_tab }
import ../helpers/acting { click_each, enter, fill_in_trial, open_file, sort_by }
import ../helpers/reading { figures, labels_shown, numbers_shown, pairs_among, trials_shown }
import ../helpers/storing { open_with_study, store_study }
import ../helpers/studies { study_of }
import ../rules/samples { factors_of, forbid }
import ../rules/study { Study, Trial }

with test_tabs

// The example's six clauses, written out again without any of the page's code.
fn is_allowed(trial: [Text]) -> Bool {
  [metal, support, temperature, solvent] = trial else return false
  is_hot = temperature is "140 °C" | "180 °C"
  is_protic = solvent is "Water" | "Ethanol"
  if support == "Resin" and (is_hot or is_protic) { return false }
  if is_hot and (solvent == "THF" or (support == "Alumina" and solvent == "Water")) { return false }
  (metal != "Ni" or is_hot) and (metal != "Ru" or is_protic)
}

test "the example's trials break no clause, and have all 83 possible pairs" {
  tab = open_tab("/")
  trials = trials_shown(tab)
  expect trials.all(trial => is_allowed(trial))
  expect pairs_among(trials).size == 83
  expect figures(tab) == ["256", "126", "{trials.size}", "0 of 83"]
  expect tab.texts(css(".verdict"))
    == ["{trials.size} trials cover the 83 pairs still to run. Any list needs at least 14."]
  for at, gain in tab.texts(css(".gain")) {
    expect gain == "+{pairs_among(trials[..at + 1]).size - pairs_among(trials[..at]).size}"
  }
}

test "trials can be ticked in any order without the list moving, and last through a reload" {
  tab = open_tab("/")
  trials = trials_shown(tab)
  tab.click("Trial 12 completed")
  tab.click("Trial 3 completed")
  enter(tab, "Result of trial 12", "71% yield")
  tab.reload()
  expect trials_shown(tab) == trials
  expect figures(tab)[2..]
    == ["{trials.size - 2}", "{pairs_among([trials[2], trials[11]]).size} of 83"]
  expect tab.is_checked("Trial 3 completed") and not tab.is_checked("Trial 1 completed")
  expect tab.value("Result of trial 12") == "71% yield"
}

test "a stray click doesn't drop a completed trial" {
  tab = open_tab("/")
  tab.click("Trial 2 completed")
  tab.click("Trial 2 completed")
  tab.click("Cancel")
  expect tab.is_checked("Trial 2 completed") and figures(tab)[3] == "6 of 83"
  expect tab.count(css(`progress[value="6"][max="83"]`)) == 1
  tab.click("Trial 2 completed")
  tab.click("Mark as not run")
  expect not tab.is_checked("Trial 2 completed") and figures(tab)[3] == "0 of 83"
}

test "running every trial covers every pair" {
  tab = open_tab("/")
  for number in 1..=trials_shown(tab).size { tab.click("Trial {number} completed") }
  expect figures(tab)[2..] == ["0", "83 of 83"]
  expect tab.is_visible("All done. Every possible pair has been run.")
}

test "once work has begun, a permitted trial stays even if others have its pairs" {
  tab = open_tab("/")
  labels = labels_shown(tab)
  click_each(tab, ["Trial 1 completed", "Apply C6", "Apply C6"])
  expect labels_shown(tab) == labels and labels.size == 19
  expect labels[16] == "17 Ru Alumina 60 °C Ethanol"
  fill_in_trial(tab, ["Pt", "Carbon", "140 °C", "Water"])
  tab.click("Record it")
  expect labels_shown(tab)[..19] == labels and tab.texts(css(".gain"))[17] == "+0"
  expect figures(tab)[2..] == ["18", "11 of 83"]
  tab.click("Use the shorter list")
  expect not numbers_shown(tab).has(18)
}

test "trials that remain once every pair has been run are called optional" {
  tab = open_tab("/")
  for settings in [["Pt", "Carbon", "140 °C", "Water"], ["Ru", "Carbon", "60 °C", "Ethanol"]] {
    fill_in_trial(tab, settings)
    tab.click("Record it")
  }

  for number in 1..=16 { tab.click("Trial {number} completed") }
  expect not tab.screen().contains("optional")
  tab.click("Trial 19 completed")
  expect figures(tab)[2..] == ["2", "83 of 83"]
  expect tab.is_visible("Every possible pair has been run. The 2 remaining trials are optional.")
  tab.click("Trial 17 completed")
  expect tab.is_visible("Every possible pair has been run. The 1 remaining trial is optional.")
}

test "the list sorts by new pairs, and by result with blanks last either way" {
  tab = open_tab("/")
  sort_by(tab, "New pairs")
  expect numbers_shown(tab) == [18, 15, 16, 17, 19, 13, 14, 12, 10, 11, 1, 2, 3, 4, 5, 6, 7, 8, 9]
  for (trial, result) in [(3, "tar"), (5, "9% yield"), (7, "71% yield")] {
    tab.click("Trial {trial} completed")
    enter(tab, "Result of trial {trial}", result)
  }

  sort_by(tab, "Result")
  expect numbers_shown(tab)[..5] == [5, 7, 3, 1, 2]
  sort_by(tab, "Result")
  expect numbers_shown(tab)[..5] == [3, 7, 5, 1, 2]
}

test "the last factor that a study can have gets a column that sorts" {
  fixed: List<List<Text>> = List.filled_by(5, at => ["F{at + 1}", "S{at + 1}"])
  study = study_of(fixed + [["Pressure", "5 bar", "20 bar", "100 bar"]])
  listed = List.filled_by(3, at => Trial {
    number: at + 1,
    settings: [10, 20, 30, 40, 50, [62, 60, 61][at]],
  })

  tab = open_tab("/")
  expect tab.is_visible("Add factor")
  open_file(tab, json.encode(Study { ..study, listed }))
  expect trials_shown(tab, factors: 6).map(trial => trial[5]) == ["100 bar", "5 bar", "20 bar"]
  expect numbers_shown(tab) == [1, 2, 3] and not tab.is_visible("Add factor")
  sort_by(tab, "Pressure")
  expect numbers_shown(tab) == [2, 3, 1]
  sort_by(tab, "Pressure")
  expect numbers_shown(tab) == [1, 3, 2]
}

test "sorting by temperature goes from cool to hot" {
  tab = open_tab("/")
  sort_by(tab, "Temperature")
  degrees = trials_shown(tab).filter_map(trial => trial[2].cut(' ').0.to_int())
  expect degrees.first() == 60 and degrees == degrees.sorted()
}

test "a factor's column sorts in the team's order, and ties go by trial number" {
  var factors = factors_of([2, 3])
  for at, name in ["-78 °C", "-20 °C", "0 °C"] { factors[1].settings[at].name = name }
  factors[1].settings[0].id = 99
  study = Study {
    title: "Cold",
    factors,
    completed: [
      Trial { number: 7, settings: [10, 21] },
      Trial { number: 8, settings: [11] },
      Trial { number: 1, settings: [10] },
    ],
    listed: [
      Trial { number: 6, settings: [10, 99] },
      Trial { number: 2, settings: [10, 22] },
      Trial { number: 3, settings: [11, 21] },
      Trial { number: 4, settings: [11, 99] },
      Trial { number: 5, settings: [11, 22] },
    ],
  }

  tab = open_with_study(study)
  sort_by(tab, "F2")
  expect numbers_shown(tab) == [4, 6, 3, 7, 2, 5, 1, 8]
  sort_by(tab, "F2")
  expect numbers_shown(tab) == [1, 8, 2, 5, 3, 7, 4, 6]
}

test "a saved list that breaks a clause isn't shown" {
  tab = open_tab("/")
  study = Study {
    title: "Edited by hand",
    factors: factors_of([2, 1]),
    clauses: [forbid(1, [[10]], [20])],
    listed: [Trial { number: 1, settings: [10, 20] }],
  }

  store_study(tab, study)
  expect trials_shown(tab, factors: 2) == [["S11", "S20"]]
}
