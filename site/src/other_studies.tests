// Opening another study in place of this one, and coming back. Each keeps its own trial numbers.
import json
import test_tabs { BrowserTab, open_tab }
import ./helpers/acting { add_factor, click_each, open_file }
import ./helpers/reading { figures, labels_shown, numbers_shown }
import ./helpers/storing { open_with_study, store_study }
import ./helpers/studies { begun_study }
import ./rules/study { Study, Trial }

with test_tabs

test "work isn't replaced without asking, and can be brought back" {
  tab = open_tab("/")
  click_each(tab, ["Trial 1 completed", "Study", "Load the example", "Cancel"])
  expect figures(tab)[3] == "6 of 83"
  click_each(tab, ["Study", "New blank study", "Replace"])
  expect tab.value("Study title") == "Untitled study"
  tab.click("Undo")
  expect figures(tab)[3] == "6 of 83"
}

test "a look at another study uses up none of this one's numbers" {
  tab = open_with_study(begun_study())
  click_each(tab, ["Study", "Load the example", "Replace", "Trial 1 completed", "Undo", "Undo"])
  tab.click("Apply C2")
  expect numbers_shown(tab) == [1, 2, 3]
}

fn study_with_trial_50() -> Study {
  Study { ..begun_study(), completed: [Trial { number: 50, settings: [10, 20] }] }
}

test "a look at a study with higher numbers uses up none of this one's" {
  tab = open_tab("/")
  tab.click("Trial 1 completed")
  labels = labels_shown(tab)
  open_file(tab, json.encode(study_with_trial_50()))
  tab.click("Replace")
  detours: List<List<Str>> = [[], ["Apply C1", "Undo"], ["Undo", "Redo"]]
  click_each(tab, each(detours) + ["Undo", "Apply C6"])
  expect labels_shown(tab)[..19] == labels and numbers_shown(tab)[19] == 20
}

type Incoming = file | example | blank

// Returns the numbers of a study that's begun after it replaces the open one, and is then edited.
fn numbers_after_opening(tab: BrowserTab, incoming: Incoming, detour: [Str]) -> List<Int> {
  match incoming {
    :file => open_file(tab, json.encode(begun_study()))
    :example => click_each(tab, ["Study", "Load the example"])
    :blank => click_each(tab, ["Study", "New blank study"])
  }

  click_each(tab, ["Replace"] + detour)
  if incoming == :blank { add_factor(tab, "Metal", ["Pd"]) }
  add_factor(tab, "Base", ["KOH", "None"])
  numbers_shown(tab)
}

test "a study takes on none of the used numbers of the one it replaced, however it was opened" {
  set_time_limit(2m)
  (tab, undisturbed) = (open_tab("/"), open_tab("/", browser: "undisturbed"))
  for either in [tab, undisturbed] { store_study(either, study_with_trial_50()) }

  incoming = each(Incoming.all)
  expect numbers_after_opening(tab, incoming, ["Undo", "Redo"])
    == numbers_after_opening(undisturbed, incoming, [])
}

test "after a look at another study, undo still doesn't free this one's numbers" {
  tab = open_with_study(begun_study())
  click_each(tab, ["Apply C1", "Study", "Load the example", "Replace", "Undo", "Undo", "Apply C2"])
  expect numbers_shown(tab) == [1, 2, 4]
}
