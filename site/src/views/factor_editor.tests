import test_tabs { BrowserTab, css, open_tab }
import ../example { example_study }
import ../helpers/acting { add_factor, click_each }
import ../helpers/reading { figures, pairs_among, trials_shown }
import ../helpers/storing { saved_text, store_study }
import ../rules/changes { changed }

with test_tabs

test "a new setting is paired with all that it can be" {
  tab = open_tab("/")
  click_each(tab, ["Edit Metal", "Add setting"])
  expect tab.is_focused("Setting 5")
  tab.type("Setting 5", " Co ")
  tab.click("Save factor")
  expect figures(tab)[..2] == ["320", "170"] and figures(tab)[3] == "0 of 95"
  expect pairs_among(trials_shown(tab)).size == 95
}

test "renaming a setting keeps its clauses and its trials" {
  tab = open_tab("/")
  trials = trials_shown(tab)
  tab.click("Edit Metal")
  tab.type("Setting 4", "Raney")
  tab.click("Save factor")
  expect tab.texts(css(".clauses .sentence"))[1].starts_with("If Metal is Raney,")
  expect trials_shown(tab) == trials.map(trial => trial.map(name => name.replace("Ni", "Raney")))
}

const advice = "A different substance should be added as a new setting."

// Returns the metals of trials 1 and 6, which are both Ni in the example.
fn metals(tab: BrowserTab) -> List<Text> { [0, 5].map(row => trials_shown(tab)[row][0]) }

test "renaming a setting that has been run asks first" {
  tab = open_tab("/")
  click_each(tab, ["Trial 1 completed", "Trial 6 completed", "Edit Metal"])
  saved = saved_text(tab)
  tab.type("Setting 4", "Co")
  tab.click("Save factor")
  expect tab.is_visible("“Ni” would become “Co” in 2 completed trials. {advice}")
  if each(true, false) { tab.click("Cancel") } else { tab.press("escape") }
  expect metals(tab) == ["Ni", "Ni"] and saved_text(tab) == saved
  expect tab.value("Setting 4") == "Co"
  click_each(tab, ["Save factor", "Rename"])
  expect metals(tab) == ["Co", "Co"] and figures(tab)[3] == "12 of 83"
  tab.click("Edit Metal")
  tab.type("Factor name", "Catalyst")
  tab.type("Setting 2", "Platinum")
  tab.click("Save factor")
  expect tab.texts(css(".factors .tag"))[..4] == ["Pd", "Platinum", "Ru", "Co"]
}

test "once there has been a sheet, renaming a setting that a trial to run uses asks too" {
  tab = open_tab("/")
  click_each(tab, ["Download CSV", "Edit Metal"])
  tab.type("Setting 4", "Co")
  tab.click("Save factor")
  expect tab.is_visible("“Ni” would become “Co” in 3 trials to run. {advice}")
  tab.click("Cancel")
  expect metals(tab) == ["Ni", "Ni"]
  click_each(tab, ["Cancel", "Trial 1 completed", "Edit Metal"])
  tab.type("Setting 4", "Co")
  tab.click("Save factor")
  expect tab.is_visible("“Ni” would become “Co” in 1 completed trial and 2 trials to run. {advice}")
  tab.click("Rename")
  expect metals(tab) == ["Co", "Co"]
}

test "a sheet doesn't hold up renaming a setting that no trial uses" {
  tab = open_tab("/")
  click_each(tab, ["Download CSV", "Add clause", "Then Metal Ni", "Save clause", "Edit Metal"])
  tab.type("Setting 4", "Co")
  tab.click("Save factor")
  expect tab.texts(css(".factors .tag"))[3] == "Co"
}

test "one question has each rename that matters, even if two names are swapped" {
  tab = open_tab("/")
  click_each(tab, ["Trial 1 completed", "Trial 2 completed", "Trial 6 completed", "Edit Metal"])
  for at, name in ["Ni", "Platinum", "Ru ", "Pd"] { tab.type("Setting {at + 1}", name) }
  tab.click("Save factor")
  expect tab.is_visible(
    "“Pd” would become “Ni” in 1 completed trial. “Ni” would become “Pd” in 2 completed trials. {advice}"
  )
}

test "a rename that would be refused isn't asked about" {
  tab = open_tab("/")
  click_each(tab, ["Trial 1 completed", "Edit Metal"])
  tab.type("Setting 4", "Pd")
  tab.click("Save factor")
  expect tab.is_visible("There are two settings called “Pd”.") and not tab.is_visible("Rename")
}

test "the question before a rename counts trials that another tab completes, up to the save" {
  tab = open_tab("/")
  tab.click("Edit Metal")
  tab.type("Setting 4", "Co")
  (example, is_heard) = (example_study(), each(true, false))
  one = changed(example, :complete(example.listed[0].settings))
  store_study(tab, one, is_heard: is_heard)
  tab.click("Save factor")
  expect tab.is_visible("“Ni” would become “Co” in 1 completed trial. {advice}")
  two = changed(one, :complete(example.listed[5].settings))
  store_study(tab, two, is_heard: is_heard)
  tab.click("Rename")
  expect tab.has_text(css("dialog .alert"), "Another tab has changed")
    and metals(tab) == ["Ni", "Ni"]
  tab.click("Save factor")
  expect tab.is_visible("“Ni” would become “Co” in 2 completed trials. {advice}")
}

test "settings can be put in another order, with no question even if they've been run" {
  tab = open_tab("/")
  if each(true, false) { tab.click("Trial 2 completed") }
  tab.click("Edit Metal")
  tab.focus(css("dialog li:first-child button:not(.ghost)"))
  for key in ["space", "down", "space"] { tab.press(key) }
  tab.click("Save factor")
  expect tab.texts(css(".factors .tag"))[..4] == ["Pt", "Pd", "Ru", "Ni"]
}

test "a completed trial still counts after a factor is added" {
  tab = open_tab("/")
  tab.click("Trial 1 completed")
  add_factor(tab, "Pressure", ["5 bar", "20 bar"])
  expect figures(tab)[..2] == ["512", "252"] and figures(tab)[3] == "6 of 115"
  expect tab.is_visible("not recorded")
  click_each(tab, ["Edit Pressure", "Delete factor"])
  expect figures(tab)[3] == "6 of 83"
}

test "what a clause or a completed trial uses can't be removed" {
  tab = open_tab("/")
  click_each(tab, ["Edit Support", "Remove setting 4"])
  expect tab.has_text(css("dialog .alert"), "Resin can't be removed, since it's used by: C1, C6.")
  click_each(tab, ["Remove setting 1", "Save factor"])
  expect figures(tab)[0] == "192"
  click_each(tab, ["Trial 1 completed", "Edit Metal", "Delete factor"])
  expect tab.has_text(css("dialog .alert"), "used by: C2, C5, 1 completed trial.")
}

test "a form with a mistake stays open, and says what's wrong" {
  tab = open_tab("/")
  add_factor(tab, "Base", ["KOH", "KOH"])
  expect tab.is_visible("There are two settings called “KOH”.")
  click_each(tab, ["Cancel", "Edit Metal"])
  tab.type("Setting 1", "")
  tab.click("Save factor")
  expect tab.is_visible("Every setting needs a name.")
  tab.click("Cancel")
  expect figures(tab)[0] == "256"
}

test "a factor that another tab has changed isn't saved over" {
  (first, second) = (open_tab("/"), open_tab("/"))
  first.click("Edit Metal")
  click_each(second, ["Edit Metal", "Remove setting 1", "Save factor"])
  first.click("Save factor")
  expect first.is_visible("Another tab has changed this factor. Cancel, and open it again.")
  expect figures(second)[0] == "192"
}

test "the refusal of a factor goes when a name is typed" {
  tab = open_tab("/")
  tab.click("Edit Metal")
  tab.type("Setting 2", "Pd")
  tab.click("Save factor")
  expect tab.texts(css("dialog .alert")) == ["There are two settings called “Pd”."]
  tab.type("Setting 2", "Rh")
  expect tab.texts(css("dialog .alert")) == []
}
