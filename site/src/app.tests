import json
import test_tabs { BrowserTab, css, open_tab }
import ./helpers/acting { add_factor, click_each, enter, open_file, set_reactor }
import ./helpers/reading {
  figures, labels_shown, numbers_shown, pairs_among, skipped_shown, trials_shown,
}
import ./helpers/storing { open_with_study, saved_text, store_study, store_text }
import ./rules/samples { factors_of, forbid }
import ./rules/study { Study, Trial }

with test_tabs

test "a study can be built from nothing" {
  tab = open_tab("/")
  click_each(tab, ["Study", "New blank study"])
  expect tab.is_disabled("Add clause")
  add_factor(tab, "Metal", ["Cu", "Fe"])
  expect tab.is_visible("A pair takes two factors")
  add_factor(tab, "Solvent", ["1,4-dioxane"])
  expect trials_shown(tab, factors: 2) == [["Cu", "1,4-dioxane"], ["Fe", "1,4-dioxane"]]
  expect tab.is_visible("2 trials cover the 2 pairs still to run. No list could be shorter.")
}

test "undo brings back the very same list, and redo the change" {
  tab = open_tab("/")
  trials = trials_shown(tab)
  tab.click("Apply C4")
  tab.press("ctrl+z")
  expect trials_shown(tab) == trials and tab.is_checked("Apply C4") and tab.is_disabled("Undo")
  tab.click("Redo")
  expect figures(tab)[1] == "134"
}

test "undo says so when it takes back a completed trial" {
  tab = open_tab("/")
  click_each(tab, ["Trial 4 completed", "Undo"])
  expect tab.is_visible("That took back 1 completed trial. Redo restores it.")
}

test "redo says so too" {
  tab = open_tab("/")
  click_each(tab, ["Trial 1 completed", "Trial 1 completed", "Mark as not run", "Undo"])
  expect tab.is_checked("Trial 1 completed") and not tab.screen().contains("took back")
  tab.click("Redo")
  expect tab.is_visible("That took back 1 completed trial. Undo restores it.")
  tab.click("Undo")
  expect figures(tab)[3] == "6 of 83"
}

test "undo says so even if it brings back as many completed trials as it takes" {
  tab = open_tab("/")
  click_each(tab, ["Trial 1 completed", "Trial 2 completed"])
  other = Study {
    title: "Other",
    factors: factors_of([2, 2]),
    completed: [Trial { number: 1, settings: [10, 20] }, Trial { number: 2, settings: [11, 21] }],
  }

  open_file(tab, json.encode(other))
  click_each(tab, ["Replace", "Undo"])
  expect tab.is_visible("That took back 2 completed trials. Redo restores them.")
}

// Each of its clauses keeps one more trial off the list.
fn begun_study() -> Study {
  Study {
    title: "Begun",
    factors: factors_of([2, 2]),
    clauses: [forbid(1, [[11]], [20]), forbid(2, [[11]], [21])],
    completed: [Trial { number: 1, settings: [10, 20] }],
  }
}

test "undo doesn't free a trial's number for a different trial" {
  tab = open_with_study(begun_study())
  tab.click("Apply C1")
  expect numbers_shown(tab) == [1, 2, 3]
  click_each(tab, ["Undo", "Redo"])
  expect numbers_shown(tab) == [1, 2, 3]
  tab.click("Undo")
  tab.reload()
  tab.click("Apply C2")
  expect numbers_shown(tab) == [1, 2, 4]
}

test "a look at another study uses up none of this one's numbers" {
  tab = open_with_study(begun_study())
  click_each(tab, ["Study", "Load the example", "Replace", "Trial 1 completed", "Undo", "Undo"])
  tab.click("Apply C2")
  expect numbers_shown(tab) == [1, 2, 3]
}

fn study_with_trial_50() -> Study {
  Study { ..begun_study(), completed: [Trial { number: 50, settings: [10, 20] }] }
}

test "nor does a look at one whose numbers are higher" {
  tab = open_tab("/")
  tab.click("Trial 1 completed")
  labels = labels_shown(tab)
  open_file(tab, json.encode(study_with_trial_50()))
  tab.click("Replace")
  detours: List<List<Str>> = [[], ["Apply C1", "Undo"], ["Undo", "Redo"]]
  click_each(tab, each(detours) + ["Undo", "Apply C6"])
  expect labels_shown(tab)[..19] == labels and numbers_shown(tab)[19] == 20
}

type Incoming = file | example | blank

// Returns the numbers of a study that's begun after it replaces the open one, and is then edited.
fn numbers_after_opening(tab: BrowserTab, incoming: Incoming, detour: [Str]) -> List<Int> {
  match incoming {
    :file => open_file(tab, json.encode(begun_study()))
    :example => click_each(tab, ["Study", "Load the example"])
    :blank => click_each(tab, ["Study", "New blank study"])
  }

  click_each(tab, ["Replace"] + detour)
  if incoming == :blank { add_factor(tab, "Metal", ["Pd"]) }
  add_factor(tab, "Base", ["KOH", "None"])
  numbers_shown(tab)
}

test "a study uses up none of the other's numbers, however it was opened" {
  set_time_limit(2m)
  (tab, undisturbed) = (open_tab("/"), open_tab("/", browser: "undisturbed"))
  for either in [tab, undisturbed] { store_study(either, study_with_trial_50()) }

  incoming = each(Incoming.all)
  expect numbers_after_opening(tab, incoming, ["Undo", "Redo"])
    == numbers_after_opening(undisturbed, incoming, [])
}

test "after a look at another study, undo still doesn't free this one's numbers" {
  tab = open_with_study(begun_study())
  click_each(tab, ["Apply C1", "Study", "Load the example", "Replace", "Undo", "Undo", "Apply C2"])
  expect numbers_shown(tab) == [1, 2, 4]
}

test "work isn't replaced without asking, and can be brought back" {
  tab = open_tab("/")
  click_each(tab, ["Trial 1 completed", "Study", "Load the example", "Cancel"])
  expect figures(tab)[3] == "6 of 83"
  click_each(tab, ["Study", "New blank study", "Replace"])
  expect tab.value("Study title") == "Untitled study"
  tab.click("Undo")
  expect figures(tab)[3] == "6 of 83"
}

test "undo can't erase a trial that another tab completed" {
  (first, second) = (open_tab("/"), open_tab("/"))
  first.click("Apply C4")
  second.click("Trial 1 completed")
  expect first.is_disabled("Undo")
}

test "nor can undo or redo erase one that this tab hasn't heard of yet" {
  tab = open_tab("/")
  click_each(tab, ["Apply C4", "Apply C3", "Undo"])
  store_study(tab, begun_study(), is_heard: false)
  theirs = saved_text(tab)
  tab.click(each("Undo", "Redo"))
  expect saved_text(tab) == theirs and tab.is_checked("Trial 1 completed")
}

test "the title can be changed, but not left blank" {
  tab = open_tab("/")
  for title in ["Coupling screen", " "] { enter(tab, "Study title", title) }

  expect tab.is_visible("The study needs a title.")
  expect tab.value("Study title") == "Coupling screen"
}

test "damaged storage is reported" {
  tab = open_tab("/")
  store_text(tab, "[1, 2")
  expect tab.has_text(css(".alert"), "couldn't be read")
}

test "the trial list fits a laptop, and the page and its dialogs fit a phone" {
  tab = open_tab("/")
  tab.resize(1280, 800)
  tab.click("Trial 1 completed")
  (field, panel) = (tab.bounding_box("Result of trial 1"), tab.bounding_box(css(".trials")))
  expect field.x + field.width < panel.x + panel.width
  solvents = tab.bounding_boxes(css(".trials td:nth-child(5) .tag"))
  expect solvents.all(box => box.x == solvents[0].x)
  tab.resize(390, 800)
  expect not tab.overflows_horizontally(css("html")) and not tab.overflows_horizontally(css(".map"))
  tab.click("Edit C4")
  expect not tab.overflows_horizontally(css("dialog"))
}

test "the largest grid gets a list with every pair, and can't be made larger" {
  set_time_limit(120s)
  study = Study { title: "Large", factors: factors_of([10, 10, 10, 5]) }
  tab = open_with_study(study)
  tab.click("Use the shorter list")
  trials = trials_shown(tab)
  expect pairs_among(trials).size == 3 * 100 + 3 * 50 and trials.size <= 120
  add_factor(tab, "Base", ["KOH", "None"])
  expect tab.is_visible("That makes 10,000 combinations, and the most is 5,000.")
}

test "the largest grid can be run in the largest reactor, or the smallest" {
  set_time_limit(3m)
  study = Study { title: "Large", factors: factors_of([10, 10, 10, 5]) }
  tab = open_with_study(study)
  (vials, shared, batches) = each(("96", "F4", 5), ("2", "F1", 60))
  set_reactor(tab, vials, [shared])
  expect pairs_among(trials_shown(tab)).size == 450 and tab.count(css(".is-planned")) <= batches
  click_each(tab, ["Start planned batch 1", "Finish B1", "Finish batch"])
  expect not figures(tab)[3].starts_with("0 ")
}

test "a trial can be skipped and restored in the largest grid" {
  set_time_limit(3m)
  study = Study { title: "Large", factors: factors_of([10, 10, 10, 5]) }
  tab = open_with_study(study)
  click_each(tab, ["Skip trial 1", "Use the shorter list"])
  expect skipped_shown(tab) == ["1 S10 S20 S30 S40"] and pairs_among(trials_shown(tab)).size == 450
  tab.click("Restore trial 1")
  expect labels_shown(tab)[0] == "1 S10 S20 S30 S40"
}

test "a saved list that breaks a clause isn't shown" {
  tab = open_tab("/")
  study = Study {
    title: "Edited by hand",
    factors: factors_of([2, 1]),
    clauses: [forbid(1, [[10]], [20])],
    listed: [Trial { number: 1, settings: [10, 20] }],
  }

  store_study(tab, study)
  expect trials_shown(tab, factors: 2) == [["S11", "S20"]]
}

test "clicking and typing at random breaks nothing" {
  set_time_limit(3m)
  open_tab("/").run_random_steps(120)
}

test "nor does it with a batch running and a trial skipped" {
  set_time_limit(3m)
  tab = open_tab("/")
  set_reactor(tab, "4", ["Temperature"])
  click_each(tab, ["Skip trial 1", "Start planned batch 1"])
  tab.run_random_steps(120)
}
