import test_tabs { css, open_tab }
import ../helpers/acting { click_each, fill_in_trial, fix_list, open_file, print, set_reactor }
import ../helpers/reading { labels_shown, numbers_shown, pairs_among, planned_shown, trials_shown }
import ../helpers/storing { store_study }
import ../rules/changes { changed }
import ../rules/samples { factors_of }
import ../rules/study { Study }

with test_tabs

const fixed_batches: List<Text> = [
  "60 °C: 4 10 12 17", "60 °C: 19", "100 °C: 2 3 5 13", "100 °C: 16", "140 °C: 1 9 11 18",
  "180 °C: 6 7 8 14", "180 °C: 15",
]

test "the fixed list takes 7 batches, after a reload and in a saved file too" {
  (tab, other) = (open_tab("/"), open_tab("/", browser: "colleague"))
  labels = labels_shown(tab)
  expect not tab.is_visible(css(".batches"))
  fix_list(tab)
  expect planned_shown(tab) == fixed_batches and labels_shown(tab) == labels
  expect tab.texts(css(".tally")) == ["7 planned batches."]
  expect tab.is_visible("in 7 planned batches") and tab.is_visible("0 completed")
  expect tab.texts(css(".fill")) == [4, 1, 4, 1, 4, 4, 1].map(full => "{full} of 4 vials")
  expect tab.texts(css(".batch:nth-child(2) .vials .tag")) == ["Pd", "Titania", "THF"]
  tab.reload()
  click_each(tab, ["Study", "Save to a file"])
  open_file(other, tab.downloads()[1].body)
  expect planned_shown(tab) == fixed_batches and planned_shown(other) == fixed_batches
}

test "another reactor only regroups the fixed list" {
  tab = open_tab("/")
  fix_list(tab)
  labels = labels_shown(tab)
  set_reactor(tab, "6", ["Temperature"])
  expect planned_shown(tab).size == 4
  set_reactor(tab, "4", ["Temperature", "Solvent"])
  expect planned_shown(tab).size == 14 and planned_shown(tab)[0] == "60 °C Water: 4"
  set_reactor(tab, "8", [])
  expect planned_shown(tab) == [": 1 2 3 4 5 6 7 8", ": 9 10 11 12 13 14 15 16", ": 17 18 19"]
  expect labels_shown(tab) == labels
}

test "the batches are on paper too" {
  set_time_limit(2m)
  tab = open_tab("/")
  fix_list(tab)
  print(tab)
  expect planned_shown(tab) == fixed_batches and tab.count(css(".fill")) == 7
  expect tab.is_visible("7 planned batches.")
  expect not tab.overflows_horizontally(css("html, .panel, .batch"))
}

test "before work begins, a reactor gets a fresh list with fewer batches" {
  tab = open_tab("/")
  set_reactor(tab, "4", ["Temperature"])
  numbers = numbers_shown(tab)
  expect numbers == List.filled_by(numbers.size, at => at + 1)
  expect pairs_among(trials_shown(tab)).size == 83 and planned_shown(tab).size == 6
  expect not tab.is_visible("Use the shorter list")
}

fn offer(saving: Str) -> Text {
  "A fresh list would save {saving}, but those still to run would change."
}

test "after that, a list with fewer batches is offered" {
  tab = open_tab("/")
  fix_list(tab)
  expect tab.is_visible(offer("1 batch with the same number of trials"))
  tab.click("Use the shorter list")
  expect planned_shown(tab).size == 6 and numbers_shown(tab).size == 19
  expect pairs_among(trials_shown(tab)).size == 83 and not tab.is_visible("Use the shorter list")
}

// This leaves trial 18 with no pair of its own.
test "the offer gives the difference in batches and in trials" {
  tab = open_tab("/")
  fill_in_trial(tab, ["Pt", "Carbon", "140 °C", "Water"])
  tab.click("Record it")
  (vials, saving, batches) =
    each(("8", "1 trial with the same number of batches", 3), ("6", "1 batch and 1 trial", 3))
  set_reactor(tab, vials, [])
  expect tab.is_visible(offer(saving))
  tab.click("Use the shorter list")
  expect planned_shown(tab).size == batches and numbers_shown(tab).size == 18 + 1
}

test "a list with more trials is offered if it has fewer batches, and not the other way round" {
  set_time_limit(2m)
  tab = open_tab("/")
  study = changed(Study { title: "Five", factors: factors_of([3; 5]) }, :shorten)
  store_study(tab, changed(study, :issue_sheet))
  set_reactor(tab, "4", ["F2", "F3", "F4"])
  expect planned_shown(tab).size == 11 and numbers_shown(tab).size == 11
  expect tab.is_visible(offer("2 batches and add 2 trials"))
  tab.click("Use the shorter list")
  expect planned_shown(tab).size == 9 and numbers_shown(tab).size == 13
  expect not tab.is_visible("Use the shorter list")
}
