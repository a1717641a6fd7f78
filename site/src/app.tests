// The page as a whole. Each subject that crosses several views has a file of tests beside this one.
import test_tabs { css, open_tab }
import ./helpers/acting { add_factor, click_each }
import ./helpers/reading { figures, trials_shown }

with test_tabs

test "a study can be built from nothing" {
  tab = open_tab("/")
  click_each(tab, ["Study", "New blank study"])
  expect tab.is_disabled("Add clause")
  add_factor(tab, "Metal", ["Cu", "Fe"])
  expect tab.is_visible("A pair takes two factors")
  add_factor(tab, "Solvent", ["1,4-dioxane"])
  expect trials_shown(tab, factors: 2) == [["Cu", "1,4-dioxane"], ["Fe", "1,4-dioxane"]]
  expect tab.is_visible("2 trials cover the 2 pairs still to run. No list could be shorter.")
}

test "the steps in README.md give the figures and the bench sheet that it shows" {
  tab = open_tab("/")
  click_each(tab, ["Study", "New blank study"])
  add_factor(tab, "Metal", ["Pd", "Pt", "Ni"])
  add_factor(tab, "Support", ["Carbon", "Alumina", "Resin"])
  add_factor(tab, "Temperature", ["60 °C", "140 °C"])
  expect figures(tab)[..3] == ["18", "18", "9"]
  click_each(tab, ["Add clause", "If Support is Resin", "Then Temperature 140 °C", "Save clause"])
  expect figures(tab)[1] == "15"
  click_each(tab, ["Add clause", "If Metal is Ni", "Require one of", "Then Temperature 140 °C"])
  tab.click("Save clause")
  expect figures(tab)[1] == "12"
  expect tab.is_visible("8 trials cover the 18 pairs still to run. No list could be shorter.")
  tab.click(css(".map .indirect"))
  expect tab.texts(css("#pair-notes h3")) == ["Ni + Resin"]
  expect tab.texts(css(".cases li")) == ["60 °C breaks C2", "140 °C breaks C1"]
  tab.click("Download CSV")
  expect tab.downloads()[0].text().lines() == [
    "Trial,Metal,Support,Temperature,Status,Result",
    "1,Pd,Carbon,60 °C,to run,",
    "2,Pd,Alumina,140 °C,to run,",
    "3,Pt,Carbon,140 °C,to run,",
    "4,Pt,Alumina,60 °C,to run,",
    "5,Ni,Carbon,140 °C,to run,",
    "6,Pt,Resin,60 °C,to run,",
    "7,Pd,Resin,60 °C,to run,",
    "8,Ni,Alumina,140 °C,to run,",
  ]
  tab.click("Trial 1 completed")
  expect figures(tab)[2..] == ["7", "3 of 18"] and tab.is_visible("Result of trial 1")
}
