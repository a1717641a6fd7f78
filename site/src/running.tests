// A batch from its start to its finish. On the fixed list, planned batch 5 is the one at 140 °C.
import test_tabs { BrowserTab, css, open_tab }
import ./helpers/acting {
  add_factor, click_each, download_statuses, fill_in_trial, fix_list, set_reactor,
}
import ./helpers/reading {
  badges_of, figures, labels_shown, numbers_shown, pairs_among, planned_shown, running_shown,
  trials_shown,
}
import ./helpers/storing { after_unheard, after_unheard_rename, saved_text }

with test_tabs

const b1 = "B1 140 °C: 1 9 11 18"

fn open_with_b1() -> BrowserTab {
  tab = open_tab("/")
  fix_list(tab)
  tab.click("Start planned batch 5")
  tab
}

test "a started batch is running, and counts neither as to run nor as covered" {
  tab = open_with_b1()
  expect running_shown(tab) == [b1] and planned_shown(tab).size == 6
  expect figures(tab)[2..] == ["15", "0 of 83"] and numbers_shown(tab).size == 19
  expect tab.is_visible("in 6 planned batches") and tab.is_visible("4 running, 0 completed")
  expect tab.is_visible("1 batch is running. 6 planned batches.")
  expect tab.is_visible("15 trials cover the 62 pairs still to run. Any list needs at least 11.")
  expect badges_of(tab, 9) == ["Running in B1"] and not tab.is_checked("Trial 9 completed")
  expect tab.texts("Ru + 140 °C") == ["9"]
  tab.click("Ru + Alumina")
  expect tab.texts(css(".standing"))
    == ["Planned. It's running in trial 9. It's coming up in trial 17."]
}

test "several batches run at once, and each start is one undo step" {
  tab = open_with_b1()
  tab.click("Start planned batch 2")
  expect running_shown(tab) == [b1, "B2 60 °C: 19"]
  tab.click("Undo")
  expect running_shown(tab) == [b1] and planned_shown(tab)[1] == "60 °C: 19"
  for _ in 0..6 { tab.click("Start planned batch 1") }
  expect running_shown(tab).last() == "B7 180 °C: 15" and figures(tab)[2..] == ["0", "0 of 83"]
  expect tab.is_visible("Nothing is left to start. Every possible pair has been run or is running.")
}

test "starting a batch begins the work" {
  tab = open_tab("/")
  set_reactor(tab, "4", ["Temperature"])
  labels = labels_shown(tab)
  click_each(tab, ["Start planned batch 1", "Apply C1", "Apply C1"])
  set_reactor(tab, "5", ["Metal"])
  expect labels_shown(tab) == labels
}

test "a double click starts one batch" {
  set_time_limit(2m)
  tab = open_tab("/")
  tab.resize(1280, 800)
  fix_list(tab)
  tab.double_click("Start planned batch 3")
  expect running_shown(tab) == ["B1 100 °C: 2 3 5 13"]
}

test "ticking or recording a running trial completes it alone" {
  tab = open_with_b1()
  tab.click("Trial 11 completed")
  fill_in_trial(tab, ["Ru", "Alumina", "140 °C", "Ethanol"])
  tab.click("Record it")
  expect tab.is_visible("Recorded as trial 9.")
  expect running_shown(tab) == ["B1 140 °C: 1 18"] and figures(tab)[2..] == ["15", "12 of 83"]
  expect badges_of(tab, 9) == ["B1"] and badges_of(tab, 11) == ["B1"]
  click_each(tab, ["Trial 9 completed", "Mark as not run"])
  expect badges_of(tab, 9) == [] and planned_shown(tab)[4] == "140 °C: 9"
  tab.click("Trial 9 completed")
  expect badges_of(tab, 9) == [] and running_shown(tab) == ["B1 140 °C: 1 18"]
}

test "a batch that another tab has changed doesn't start" {
  tab = after_unheard("Trial 4 completed")
  tab.click("Start planned batch 1")
  expect tab.screen().contains("Another tab has changed that batch, so it wasn't started.")
  expect running_shown(tab) == [] and planned_shown(tab)[0] == "60 °C: 10 12 17 19"
}

test "two tabs can each start a batch, but not the same one" {
  tab = after_unheard("Start planned batch 5")
  is_same = each(true, false)
  tab.click("Start planned batch {if is_same { 5 } else { 7 }}")
  expect running_shown(tab).join("; ") == if is_same { b1 } else { "{b1}; B2 180 °C: 15" }
}

test "a batch doesn't start if one of its settings was renamed unseen" {
  tab = after_unheard_rename("Ni")
  tab.click("Start planned batch 5")
  expect tab.screen().contains("Another tab has changed one of its settings.")
  expect running_shown(tab) == []
}

test "finishing a batch completes the trials that didn't fail, in one undo step" {
  tab = open_with_b1()
  labels = labels_shown(tab)
  click_each(tab, ["Finish B1", "Trial 1 failed", "Trial 9 failed", "Trial 1 failed"])
  expect tab.is_visible("3 completed, 1 failed.")
  tab.click("Finish batch")
  for trial in [1, 11, 18] {
    expect tab.is_checked("Trial {trial} completed") and badges_of(tab, trial) == ["B1"]
  }

  expect figures(tab)[2..] == ["16", "15 of 83"] and labels_shown(tab) == labels
  expect running_shown(tab) == []
    and planned_shown(tab)[4] == "140 °C: 9"
    and badges_of(tab, 9) == []
  tab.click("Undo")
  expect running_shown(tab) == [b1] and figures(tab)[2..] == ["15", "0 of 83"]
  click_each(tab, ["Redo", "Start planned batch 5"])
  expect running_shown(tab) == ["B2 140 °C: 9"]
}

test "a batch's name stays used, and work stays begun, even if every vial fails" {
  tab = open_tab("/")
  set_reactor(tab, "2", [])
  labels = labels_shown(tab)
  click_each(tab, [
    "Start planned batch 1",
    "Finish B1",
    "Trial 1 failed",
    "Trial 2 failed",
    "Finish batch",
  ])
  tab.reload()
  click_each(tab, ["Apply C1", "Apply C1", "Start planned batch 1"])
  expect labels_shown(tab) == labels and running_shown(tab) == ["B2 : 1 2"]
}

fn open_with_trial_8_forbidden() -> BrowserTab {
  tab = open_tab("/")
  fix_list(tab)
  click_each(tab, [
    "Start planned batch 6",
    "Add clause",
    "If Metal is Pd",
    "Then Temperature 180 °C",
    "Save clause",
  ])
  tab
}

test "a running trial that a clause forbids keeps running, and counts once it's completed" {
  tab = open_with_trial_8_forbidden()
  expect running_shown(tab) == ["B1 180 °C: 6 7 8 14"]
  expect badges_of(tab, 8) == ["Running in B1", "Breaks C7"]
  expect numbers_shown(tab).size == 19 and figures(tab)[3] == "0 of 82"
  click_each(tab, ["Finish B1", "Finish batch"])
  expect figures(tab)[3] == "22 of 83" and badges_of(tab, 8) == ["B1", "Breaks C7"]
}

test "a failed trial that a clause forbids leaves the list, and trials are added for its pairs" {
  tab = open_with_trial_8_forbidden()
  click_each(tab, ["Finish B1", "Trial 8 failed", "Finish batch"])
  numbers = numbers_shown(tab)
  expect figures(tab)[3] == "16 of 82" and not numbers.has(8) and numbers[17..19] == [19, 20]
  added = pairs_among(trials_shown(tab)[18..])
  for (a, b) in [
    ("Pd", "Alumina"), ("Pd", "Toluene"), ("Alumina", "Toluene"), ("180 °C", "Toluene"),
  ] {
    expect added.has((a, b))
  }
}

test "a running batch outlasts the reactor and the shorter list" {
  tab = open_with_b1()
  labels = [0, 8, 10, 17].map(row => labels_shown(tab)[row])
  vials = each("2", "4")
  set_reactor(tab, vials, ["Temperature"])
  if vials == "4" or tab.is_visible("Use the shorter list") { tab.click("Use the shorter list") }
  expect running_shown(tab) == [b1]
  set_reactor(tab, "2", ["Metal"])
  expect running_shown(tab) == ["B1 : 1 9 11 18"]
  click_each(tab, ["Edit reactor", "Remove reactor"])
  tab.reload()
  expect running_shown(tab) == ["B1 : 1 9 11 18"] and tab.is_visible("1 batch is running.")
  expect labels.all(label => labels_shown(tab).has(label))
  click_each(tab, ["Finish B1", "Finish batch"])
  expect figures(tab)[3] == "21 of 83" and not tab.is_visible(css(".batches"))
}

test "a batch isn't finished if another tab has changed it since the question" {
  (tab, other) = (open_with_b1(), open_tab("/"))
  click_each(tab, ["Finish B1", "Trial 9 failed"])
  steps: List<List<Str>> = [["Trial 9 completed"], ["Finish B1", "Trial 1 failed", "Finish batch"]]
  click_each(other, each(steps))
  theirs = saved_text(other)
  tab.click("Finish batch")
  expect tab.is_visible("Another tab has changed B1. Cancel, and take another look at it.")
  expect saved_text(tab) == theirs
}

test "a batch can be finished if another tab has only worked on other batches" {
  (tab, other) = (open_with_b1(), open_tab("/"))
  tab.click("Finish B1")
  click_each(other, ["Start planned batch 2", "Trial 2 completed"])
  tab.click("Finish batch")
  expect running_shown(other) == ["B2 60 °C: 19"] and figures(other)[3] == "27 of 83"
}

test "the browser asks before a reload loses which vials failed" {
  tab = open_with_b1()
  tab.click("Finish B1")
  tab.reload()
  expect tab.browser_messages() == []
  click_each(tab, ["Finish B1", "Trial 9 failed"])
  tab.reload()
  expect tab.browser_messages() == ["Leave site?"]
}

test "a running trial's setting can't be removed, and renaming it asks" {
  tab = open_with_b1()
  click_each(tab, ["Edit Support", "Remove setting 3"])
  expect tab.has_text(
    css("dialog .alert"),
    "Titania can't be removed, since it's used by: 1 running trial.",
  )
  tab.type("Setting 3", "Silica")
  tab.click("Save factor")
  expect tab.screen()
    .contains("“Titania” would become “Silica” in 1 running trial and 5 trials to run.")
}

test "renaming a running trial's setting asks even if there has been no sheet" {
  tab = open_tab("/")
  set_reactor(tab, "2", ["Metal"])
  click_each(tab, ["Start planned batch 1", "Edit Metal"])
  tab.type("Setting 1", "Co")
  tab.click("Save factor")
  expect tab.screen().contains("“Pd” would become “Co” in 2 running trials.")
}

test "running trials outlast a new factor, though one that then fails leaves" {
  tab = open_with_b1()
  add_factor(tab, "Base", ["KOH", "None"])
  set_reactor(tab, "4", ["Temperature", "Base"])
  expect running_shown(tab) == [b1]
  expect tab.texts(css(".trials tr:has(.badge) .muted")) == List.filled(4, "not recorded")
  click_each(tab, ["Trial 11 completed", "Finish B1", "Trial 9 failed", "Finish batch"])
  expect figures(tab)[3] == "15 of 115" and not numbers_shown(tab).has(9)
  expect badges_of(tab, 11) == ["B1"]
}

test "replacing the study says how many running trials would be lost" {
  tab = open_with_b1()
  click_each(tab, ["Study", "New blank study"])
  expect tab.screen().contains("4 running trials would be lost.")
  click_each(tab, ["Cancel", "Trial 1 completed"])
  tab.type("Result of trial 1", "71%")
  click_each(tab, ["Study", "New blank study"])
  expect tab.screen().contains("1 completed trial, 3 running trials and 1 result would be lost.")
  click_each(tab, ["Replace", "Undo"])
  expect running_shown(tab) == ["B1 140 °C: 9 11 18"]
}

test "the CSV gives each trial's batch, if there's a reactor or a batch has been started" {
  tab = open_with_b1()
  var rows = download_statuses(tab)
  expect rows.size == 20 and rows[0] == "Status|Result|Batch"
  expect [9, 19, 15].map(trial => rows[trial])
    == ["running||B1", "to run||planned 2", "to run||planned 6"]
  click_each(tab, ["Trial 2 completed", "Finish B1", "Trial 9 failed", "Finish batch"])
  click_each(tab, ["Edit reactor", "Remove reactor"])
  rows = download_statuses(tab)
  expect [1, 2, 9].map(trial => rows[trial]) == ["completed||B1", "completed||", "to run||"]
}

test "the CSV has no Batch column if there's no reactor and no batch has been started" {
  tab = open_tab("/")
  fix_list(tab)
  expect download_statuses(tab)[..2] == ["Status|Result|Batch", "to run||planned 5"]
  click_each(tab, ["Edit reactor", "Remove reactor"])
  expect download_statuses(tab)[..2] == ["Status|Result", "to run|"]
}
