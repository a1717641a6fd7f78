// The page as a whole. Each subject that crosses several views has a file of tests beside this one.
import test_tabs { open_tab }
import ./helpers/acting { add_factor, click_each }
import ./helpers/reading { trials_shown }

with test_tabs

test "a study can be built from nothing" {
  tab = open_tab("/")
  click_each(tab, ["Study", "New blank study"])
  expect tab.is_disabled("Add clause")
  add_factor(tab, "Metal", ["Cu", "Fe"])
  expect tab.is_visible("A pair takes two factors")
  add_factor(tab, "Solvent", ["1,4-dioxane"])
  expect trials_shown(tab, factors: 2) == [["Cu", "1,4-dioxane"], ["Fe", "1,4-dioxane"]]
  expect tab.is_visible("2 trials cover the 2 pairs still to run. No list could be shorter.")
}
