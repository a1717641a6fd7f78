// When a shorter list is offered, what it's said to save, and what taking it does.
import json
import test_tabs { css, open_tab }
import ../helpers/acting { click_each, fill_in_trial, fix_list, open_file, set_reactor }
import ../helpers/reading {
  figures, numbers_shown, pairs_among, planned_shown, skipped_shown, trials_shown,
}
import ../helpers/storing { store_study }
import ../helpers/studies { study_of }
import ../rules/changes { changed }
import ../rules/factors { all_combinations }
import ../rules/samples { factors_of }
import ../rules/study { Study, Trial }

with test_tabs

fn offer(saving: Str) -> Text {
  "A fresh list would save {saving}, but those still to run would change."
}

test "once work has begun, a shorter list is offered and not imposed" {
  tab = open_tab("/")
  expect not tab.is_visible("Use the shorter list")
  click_each(tab, ["Trial 1 completed", "Apply C1", "Apply C2", "Apply C3", "Apply C5", "Apply C6"])
  (before, offered) = (trials_shown(tab), tab.texts(css(".offer span")))
  tab.click("Use the shorter list")
  after = trials_shown(tab)
  expect after.size < before.size and after[0] == before[0]
  expect offered == [offer("{before.size - after.size} trials")]
  expect pairs_among(after).size == 96 and figures(tab)[3] == "6 of 96"
  expect not tab.is_visible("Use the shorter list")
}

test "once work has begun, a list with fewer batches is offered" {
  tab = open_tab("/")
  fix_list(tab)
  expect tab.is_visible(offer("1 batch with the same number of trials"))
  tab.click("Use the shorter list")
  expect planned_shown(tab).size == 6 and numbers_shown(tab).size == 19
  expect pairs_among(trials_shown(tab)).size == 83 and not tab.is_visible("Use the shorter list")
}

// This leaves trial 18 with no pair of its own.
test "the offer gives the difference in batches and in trials" {
  tab = open_tab("/")
  fill_in_trial(tab, ["Pt", "Carbon", "140 °C", "Water"])
  tab.click("Record it")
  (vials, saving, batches) =
    each(("8", "1 trial with the same number of batches", 3), ("6", "1 batch and 1 trial", 3))
  set_reactor(tab, vials, [])
  expect tab.is_visible(offer(saving))
  tab.click("Use the shorter list")
  expect planned_shown(tab).size == batches and numbers_shown(tab).size == 18 + 1
}

test "a list with more trials is offered if it has fewer batches, and not the other way round" {
  set_time_limit(2m)
  tab = open_tab("/")
  study = changed(Study { title: "Five", factors: factors_of([3; 5]) }, :shorten)
  store_study(tab, changed(study, :issue_sheet))
  set_reactor(tab, "4", ["F2", "F3", "F4"])
  expect planned_shown(tab).size == 11 and numbers_shown(tab).size == 11
  expect tab.is_visible(offer("2 batches and add 2 trials"))
  tab.click("Use the shorter list")
  expect planned_shown(tab).size == 9 and numbers_shown(tab).size == 13
  expect not tab.is_visible("Use the shorter list")
}

test "the shorter list leaves out skipped trials" {
  tab = open_tab("/")
  click_each(tab, ["Skip trial 15", "Skip trial 1"])
  set_reactor(tab, "4", ["Temperature"])
  tab.click("Use the shorter list")
  skipped: List<Text> = ["Ni Carbon 140 °C Toluene", "Ni Alumina 180 °C Ethanol"]
  expect not trials_shown(tab).any(trial => skipped.has(trial.join(" ")))
  expect skipped_shown(tab) == ["1 {skipped[0]}", "15 {skipped[1]}"]
  expect pairs_among(trials_shown(tab)).size == 83 and not tab.is_visible("Use the shorter list")
}

test "the offer counts only on trials that aren't skipped" {
  study =
    study_of([["Metal", "Pd", "Pt"], ["Support", "Carbon", "Alumina"], ["Solvent", "Water", "THF"]])
  grid = all_combinations(study.factors)
  listed = List.filled_by(8, at => Trial { number: at + 1, settings: grid[at] })
  tab = open_tab("/")
  open_file(tab, json.encode(Study { ..study, listed, has_sheet: true }))
  trials = trials_shown(tab, factors: 3)
  expect numbers_shown(tab) == [1, 2, 3, 4, 5, 6, 7, 8]
  expect trials[0] == ["Pd", "Carbon", "Water"] and trials[7] == ["Pt", "Alumina", "THF"]
  expect tab.is_visible(offer("4 trials"))
  tab.click("Skip trial 1")
  expect tab.is_visible(offer("3 trials"))
  tab.click("Skip trial 8")
  expect figures(tab)[2] == "6" and not tab.is_visible("Use the shorter list")
}
