import test_tabs { css, open_tab }
import ../helpers/acting { click_each }
import ../helpers/reading { figures, trials_shown }

with test_tabs

test "the pairs that are ruled out indirectly are listed with their clauses" {
  tab = open_tab("/")
  expect tab.texts(css(".finding .pair")) == ["Ru + Resin", "Ni + Resin", "Ni + THF"]
  expect tab.texts(css(".finding .end")) == ["C5 C6", "C1 C2", "C2 C3"]
  click_each(tab, ["Apply C2", "Apply C5"])
  expect tab.count(css(".finding")) == 0 and tab.has_text(css(".notes"), "No surprises.")
}

test "a finding opens into its cases, and follows the clauses as they change" {
  tab = open_tab("/")
  tab.click(css(".finding .pair", text: "Ni + Resin"))
  expect tab.texts(css(".cases b")) == ["No choice of Temperature works."]
  expect tab.texts(css(".cases li")) == ["60 °C or 100 °C breaks C2", "140 °C or 180 °C breaks C1"]
  expect tab.texts(css(".is-blamed .clause-tag")) == ["C1", "C2"]
  tab.click("Apply C1")
  expect tab.is_visible("It's in 2 permitted combinations.")
  expect tab.count(css(".is-blamed")) == 0
  tab.click("Close this pair")
  expect tab.texts(css(".finding .pair")) == ["Ru + Resin", "Ni + THF"]
}

test "a possible pair points to its trials, and can be forbidden" {
  tab = open_tab("/")
  var numbers = List<Text>()
  for at, trial in trials_shown(tab) {
    if trial.has("Pd") and trial.has("Titania") { numbers.push("{at + 1}") }
  }

  tab.click("Pd + Titania")
  expect tab.texts(css(".standing")) == ["Planned. It's coming up in trials {numbers.join(", ")}."]
  expect tab.texts(css(".has-chosen")) == numbers
  click_each(tab, ["Forbid this pair", "Save clause"])
  expect tab.texts(css(".standing")) == ["Ruled out directly."]
  expect tab.texts(css(".blamed .sentence")) == ["If Metal is Pd, Support must not be Titania"]
}

test "a pair that was run is still revealed when the clauses come to rule it out" {
  tab = open_tab("/")
  tab.click("Apply C1")
  at = trials_shown(tab).find_where(trial => trial[..2] == ["Ni", "Resin"]) else panic("missing")
  click_each(tab, [
    "Trial {at + 1} completed",
    "Apply C1",
    css(".finding .pair", text: "Ni + Resin"),
  ])
  expect tab.texts(css(".standing"))
    == ["Run, but now ruled out. It was run in trial {at + 1}. It still counts as covered."]
}

test "a setting that's lost altogether is pointed out" {
  tab = open_tab("/")
  click_each(tab, ["Add clause", "Then Solvent Water", "Then Solvent Ethanol", "Save clause"])
  expect tab.texts(css(".unusable summary")) == ["No trial can use Ru"]
  expect tab.count(css(".finding")) == 6
  tab.click("Show more")
  expect tab.count(css(".finding")) == 8 + 2
}

test "clauses that contradict each other are named, and completed trials still count" {
  tab = open_tab("/")
  tab.click("Trial 1 completed")
  click_each(tab, ["Add clause", "Require one of", "Then Metal Ni", "Save clause"])
  click_each(tab, ["Add clause", "Require one of", "Then Solvent THF"])
  expect tab.is_visible("With this clause, no trial at all would be permitted.")
  tab.click("Save clause")
  expect figures(tab) == ["256", "0", "0", "6 of 6"]
  expect tab.texts(css(".blamed .clause-tag")) == ["C2", "C3", "C7", "C8"]
}

test "removing one of the chosen pair's settings closes it" {
  tab = open_tab("/")
  click_each(tab, ["Pd + Titania", "Edit Metal", "Remove setting 1", "Save factor"])
  expect tab.count(css(".finding")) == 3
}
