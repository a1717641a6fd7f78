import test_tabs { css, open_tab }
import ../helpers/acting { click_each }
import ../helpers/reading { figures, trials_shown }

with test_tabs

test "a new clause shows what it will rule out, and then does" {
  tab = open_tab("/")
  tab.click("Add clause")
  expect tab.is_disabled("Save clause")
  click_each(tab, ["If Metal is Pt", "Require one of", "Then Temperature 180 °C"])
  expect tab.texts(css(".forecast p")) == [
    "If Metal is Pt, Temperature must be 180 °C",
    "Leaves 90 combinations, and rules out 3 more pairs directly.",
    "Indirectly, it also rules out Pt + Resin, Pt + THF",
  ]
  tab.type("Reason (optional)", "It's sluggish.")
  tab.click("Save clause")
  expect figures(tab)[1] == "90" and figures(tab)[3] == "0 of 78"
  expect trials_shown(tab).all(trial => trial[0] != "Pt" or trial[2] == "180 °C")
  expect tab.is_visible("It's sluggish.") and tab.is_visible("Edit C7")
}

test "a factor is on only one side of a clause, and Then takes only one factor" {
  tab = open_tab("/")
  click_each(tab, [
    "Add clause", "If Metal is Pt", "Then Solvent THF", "Then Metal Ni", "Then Metal Pd",
  ])
  expect tab.texts(css(".forecast .sentence")) == ["Metal must not be Pd or Ni"]
  tab.click("If Metal is Ru")
  expect tab.is_disabled("Save clause")
}

test "an edit that's abandoned changes nothing, and isn't there next time" {
  tab = open_tab("/")
  click_each(tab, ["Edit C1", "Then Temperature 140 °C"])
  tab.press("escape")
  expect figures(tab)[1] == "126"
  tab.click("Edit C1")
  expect tab.attribute("Then Temperature 140 °C", "aria-pressed") == "true"
}

test "a clause can be loosened or deleted" {
  tab = open_tab("/")
  click_each(tab, ["Edit C4", "Then Temperature 140 °C", "Save clause"])
  expect figures(tab)[1] == "130"
  click_each(tab, ["Edit C4", "Delete clause"])
  expect figures(tab)[1] == "134"
  expect tab.texts(css(".clauses .clause-tag")) == ["C1", "C2", "C3", "C5", "C6"]
}

test "a clause that adds nothing says so" {
  tab = open_tab("/")
  click_each(tab, ["Add clause", "If Metal is Ni", "Then Support Resin", "Save clause"])
  expect tab.texts(css(".effect")).last()
    == "Forbids 16 combinations, which other clauses already forbid"
}

test "a clause that another tab has deleted can't be saved" {
  (first, second) = (open_tab("/"), open_tab("/"))
  first.click("Edit C4")
  click_each(second, ["Edit C4", "Delete clause"])
  first.click("Save clause")
  expect first.is_visible("That clause is no longer there.")
}

test "an edited clause is forecast in place of its old self" {
  tab = open_tab("/")
  click_each(tab, ["Edit C4", "Then Temperature 140 °C"])
  expect tab.texts(css(".forecast .outcome"))
    == ["Leaves 130 combinations, and rules out 0 more pairs directly."]
}

test "opening a clause and saving it changes nothing about it" {
  tab = open_tab("/")
  tab.click("Apply C2")
  before = tab.texts(css(".clauses li"))
  click_each(tab, ["Edit C2", "Save clause"])
  expect tab.texts(css(".clauses li")) == before
}

test "a forecast names eight of the pairs that would be lost indirectly, and counts the rest" {
  tab = open_tab("/")
  click_each(tab, ["Add clause", "Require one of", "Then Solvent THF"])
  expect tab.texts(css(".forecast .outcome")) == [
    "Leaves 16 combinations, and rules out 33 more pairs directly.",
    "Indirectly, it also rules out Ru + Carbon, Ru + Alumina, Ru + Titania, Ni + Carbon, Ni + Alumina, Ni + Titania, Pd + 140 °C, Pd + 180 °C and 14 more",
  ]
}

test "a clause that's switched off is forecast as if it were on" {
  tab = open_tab("/")
  click_each(tab, ["Apply C1", "Edit C1"])
  expect tab.texts(css(".forecast .outcome")) == [
    "Leaves 126 combinations, and rules out 2 more pairs directly.",
    "Indirectly, it also rules out Ni + Resin",
    "That's once you switch the clause back on.",
  ]
}
