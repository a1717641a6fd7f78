import test_tabs { css, open_tab }
import ../helpers/acting { click_each, fill_in_trial }
import ../helpers/reading { figures }

with test_tabs

test "a trial that broke clauses is recorded, counted and flagged" {
  tab = open_tab("/")
  fill_in_trial(tab, ["Ni", "Resin", "180 °C", "THF"])
  expect tab.is_visible("This breaks C1, C3. If it was run anyway, it still counts.")
  tab.click("Record it")
  expect tab.is_visible("Recorded as trial 20.") and tab.is_checked("Trial 20 completed")
  expect figures(tab)[3] == "6 of {83 + 4}"
  expect tab.texts(css(".trials .badge")) == ["Breaks C1, C3"]
  expect tab.is_visible("That includes 4 that the clauses now rule out.")
}

test "a trial needs every setting, and can't be recorded twice" {
  tab = open_tab("/")
  click_each(tab, [
    "Record a trial", "Metal was Pd", "Metal was Pt", "Solvent was THF", "Support was Resin",
  ])
  expect tab.is_disabled("Record it")
  click_each(tab, ["Temperature was 60 °C", "Record it"])
  fill_in_trial(tab, ["Pt", "Resin", "60 °C", "THF"])
  tab.click("Record it")
  expect tab.is_visible("That's already recorded as trial 20.")
}

test "the refusal of a trial goes when another setting is picked" {
  tab = open_tab("/")
  tab.click("Trial 1 completed")
  fill_in_trial(tab, ["Ni", "Carbon", "140 °C", "Toluene"])
  tab.click("Record it")
  expect tab.texts(css("dialog .danger")) == ["That's already recorded as trial 1."]
  tab.click("Metal was Pd")
  expect tab.texts(css("dialog .danger")) == []
}
