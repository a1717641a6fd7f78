import test_tabs { css, open_tab }
import ../helpers/acting { fix_list, open_file, print, save_file, set_reactor }
import ../helpers/reading { labels_shown, numbers_shown, pairs_among, planned_shown, trials_shown }

with test_tabs

const fixed_batches: List<Text> = [
  "60 °C: 4 10 12 17", "60 °C: 19", "100 °C: 2 3 5 13", "100 °C: 16", "140 °C: 1 9 11 18",
  "180 °C: 6 7 8 14", "180 °C: 15",
]

test "the fixed list takes 7 batches, after a reload and in a saved file too" {
  (tab, other) = (open_tab("/"), open_tab("/", browser: "colleague"))
  labels = labels_shown(tab)
  expect not tab.is_visible(css(".batches"))
  fix_list(tab)
  expect planned_shown(tab) == fixed_batches and labels_shown(tab) == labels
  expect tab.texts(css(".tally")) == ["7 planned batches."]
  expect tab.is_visible("in 7 planned batches") and tab.is_visible("0 completed")
  expect tab.texts(css(".fill")) == [4, 1, 4, 1, 4, 4, 1].map(full => "{full} of 4 vials")
  expect tab.texts(css(".batch:nth-child(2) .vials .tag")) == ["Pd", "Titania", "THF"]
  tab.reload()
  open_file(other, save_file(tab))
  expect planned_shown(tab) == fixed_batches and planned_shown(other) == fixed_batches
}

test "another reactor only regroups the fixed list" {
  tab = open_tab("/")
  fix_list(tab)
  labels = labels_shown(tab)
  set_reactor(tab, "6", ["Temperature"])
  expect planned_shown(tab).size == 4
  set_reactor(tab, "4", ["Temperature", "Solvent"])
  expect planned_shown(tab).size == 14 and planned_shown(tab)[0] == "60 °C Water: 4"
  set_reactor(tab, "8", [])
  expect planned_shown(tab) == [": 1 2 3 4 5 6 7 8", ": 9 10 11 12 13 14 15 16", ": 17 18 19"]
  expect labels_shown(tab) == labels
}

test "the planned batches are printed, and fit the paper" {
  set_time_limit(2m)
  tab = open_tab("/")
  fix_list(tab)
  print(tab)
  expect planned_shown(tab) == fixed_batches and tab.count(css(".fill")) == 7
  expect tab.is_visible("7 planned batches.")
  expect not tab.overflows_horizontally(css("html, .panel, .batch"))
}

test "before work begins, a reactor gets a fresh list with fewer batches" {
  tab = open_tab("/")
  set_reactor(tab, "4", ["Temperature"])
  numbers = numbers_shown(tab)
  expect numbers == List.filled_by(numbers.size, at => at + 1)
  expect pairs_among(trials_shown(tab)).size == 83 and planned_shown(tab).size == 6
  expect not tab.is_visible("Use the shorter list")
}
