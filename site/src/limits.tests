// The largest grid that a study may have.
import test_tabs { BrowserTab, css }
import ./helpers/acting { add_factor, click_each, set_reactor }
import ./helpers/reading { figures, labels_shown, pairs_among, skipped_shown, trials_shown }
import ./helpers/storing { open_with_study }
import ./rules/samples { factors_of }
import ./rules/study { Study }

with test_tabs

fn open_largest() -> BrowserTab {
  open_with_study(Study { title: "Large", factors: factors_of([10, 10, 10, 5]) })
}

test "the largest grid gets a list with every pair, and can't be made larger" {
  set_time_limit(120s)
  tab = open_largest()
  tab.click("Use the shorter list")
  trials = trials_shown(tab)
  expect pairs_among(trials).size == 3 * 100 + 3 * 50 and trials.size <= 120
  add_factor(tab, "Base", ["KOH", "None"])
  expect tab.is_visible("That makes 10,000 combinations, and the most is 5,000.")
}

test "the largest grid can be run in the largest reactor, or the smallest" {
  set_time_limit(3m)
  tab = open_largest()
  (vials, shared, batches) = each(("96", "F4", 5), ("2", "F1", 60))
  set_reactor(tab, vials, [shared])
  expect pairs_among(trials_shown(tab)).size == 450 and tab.count(css(".is-planned")) <= batches
  click_each(tab, ["Start planned batch 1", "Finish B1", "Finish batch"])
  expect not figures(tab)[3].starts_with("0 ")
}

test "a trial can be skipped and restored in the largest grid" {
  set_time_limit(3m)
  tab = open_largest()
  click_each(tab, ["Skip trial 1", "Use the shorter list"])
  expect skipped_shown(tab) == ["1 S10 S20 S30 S40"] and pairs_among(trials_shown(tab)).size == 450
  tab.click("Restore trial 1")
  expect labels_shown(tab)[0] == "1 S10 S20 S30 S40"
}
