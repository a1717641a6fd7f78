// Two tabs share one saved study. Either may have a dialog open, or be frozen, while the other
// saves.
import json
import test_tabs { css, open_tab }
import ./reading { click_each, figures }
import ./rules/samples { factors_of }
import ./rules/study { Study, Trial }

with test_tabs

test "a clause isn't saved over a different one that has taken its number" {
  (first, second) = (open_tab("/"), open_tab("/"))
  first.click("Edit C6")
  click_each(second, ["Edit C6", "Delete clause", "Add clause", "Then Metal Pt", "Save clause"])
  first.click(each("Save clause", "Delete clause"))
  expect second.texts(css(".clauses .sentence")).last() == "Metal must not be Pt"
  expect first.is_visible("Another tab has changed C6. Take another look at it first.")
}

test "a yes doesn't erase a result that was noted after the question" {
  (first, second) = (open_tab("/"), open_tab("/"))
  click_each(first, ["Trial 1 completed", "Trial 1 completed"])
  second.type("Result of trial 1", "71%")
  second.press("enter")
  first.click("Mark as not run")
  expect figures(second)[3] == "6 of 83" and second.value("Result of trial 1") == "71%"
}

test "a result isn't typed over another tab's, and neither one is lost" {
  (first, second) = (open_tab("/"), open_tab("/"))
  first.click("Trial 5 completed")
  first.type("Result of trial 5", "71%")
  second.type("Result of trial 5", "tar")
  second.press("enter")
  first.press("enter")
  expect [first, second].all(tab => tab.value("Result of trial 5") == "tar")
  expect first.screen().contains("“71%” wasn't saved. Another tab has changed trial 5.")
}

// It has the example's ids, for different settings.
fn other_study() -> Study {
  completed: List<Trial> = [Trial { number: 1, settings: [11, 21, 31, 41] }]
  Study { title: "Other", factors: factors_of([4, 4, 4, 4]), completed }
}

test "a tick isn't recorded in a study that this tab hasn't heard of" {
  tab = open_tab("/")
  tab.store(:unsent, "study", json.encode(other_study()), is_heard: false)
  tab.click("Trial 3 completed")
  expect tab.value("Study title") == "Other" and figures(tab)[3] == "6 of 96"
}

test "nor is that study replaced without asking" {
  tab = open_tab("/")
  tab.store(:unsent, "study", json.encode(other_study()), is_heard: false)
  click_each(tab, ["Study", "New blank study"])
  expect tab.value("Study title") == "Other" and figures(tab)[3] == "6 of 96"
  click_each(tab, ["Study", "New blank study", "Replace"])
  expect tab.value("Study title") == "Untitled study"
}
