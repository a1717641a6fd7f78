// The page's own Undo and Redo. undo_keys.tests has the browser's undo for text.
import json
import test_tabs { open_tab }
import ./helpers/acting { click_each, open_file }
import ./helpers/reading { figures, numbers_shown, trials_shown }
import ./helpers/storing { open_with_study, saved_text, store_study }
import ./helpers/studies { begun_study }
import ./rules/samples { factors_of }
import ./rules/study { Study, Trial }

with test_tabs

test "undo brings back the very same list, and redo the change" {
  tab = open_tab("/")
  trials = trials_shown(tab)
  tab.click("Apply C4")
  tab.press("ctrl+z")
  expect trials_shown(tab) == trials and tab.is_checked("Apply C4") and tab.is_disabled("Undo")
  tab.click("Redo")
  expect figures(tab)[1] == "134"
}

test "undo says so when it takes back a completed trial" {
  tab = open_tab("/")
  click_each(tab, ["Trial 4 completed", "Undo"])
  expect tab.is_visible("That took back 1 completed trial. Redo restores it.")
}

test "redo says so when it takes back a completed trial" {
  tab = open_tab("/")
  click_each(tab, ["Trial 1 completed", "Trial 1 completed", "Mark as not run", "Undo"])
  expect tab.is_checked("Trial 1 completed") and not tab.screen().contains("took back")
  tab.click("Redo")
  expect tab.is_visible("That took back 1 completed trial. Undo restores it.")
  tab.click("Undo")
  expect figures(tab)[3] == "6 of 83"
}

test "undo says that it took back completed trials, even if it brings back as many others" {
  tab = open_tab("/")
  click_each(tab, ["Trial 1 completed", "Trial 2 completed"])
  other = Study {
    title: "Other",
    factors: factors_of([2, 2]),
    completed: [Trial { number: 1, settings: [10, 20] }, Trial { number: 2, settings: [11, 21] }],
  }

  open_file(tab, json.encode(other))
  click_each(tab, ["Replace", "Undo"])
  expect tab.is_visible("That took back 2 completed trials. Redo restores them.")
}

test "undo doesn't free a trial's number for a different trial" {
  tab = open_with_study(begun_study())
  tab.click("Apply C1")
  expect numbers_shown(tab) == [1, 2, 3]
  click_each(tab, ["Undo", "Redo"])
  expect numbers_shown(tab) == [1, 2, 3]
  tab.click("Undo")
  tab.reload()
  tab.click("Apply C2")
  expect numbers_shown(tab) == [1, 2, 4]
}

test "undo can't erase a trial that another tab completed" {
  (first, second) = (open_tab("/"), open_tab("/"))
  first.click("Apply C4")
  second.click("Trial 1 completed")
  expect first.is_disabled("Undo")
}

test "undo and redo can't erase a completed trial that this tab hasn't heard of yet" {
  tab = open_tab("/")
  click_each(tab, ["Apply C4", "Apply C3", "Undo"])
  store_study(tab, begun_study(), is_heard: false)
  theirs = saved_text(tab)
  tab.click(each("Undo", "Redo"))
  expect saved_text(tab) == theirs and tab.is_checked("Trial 1 completed")
}
