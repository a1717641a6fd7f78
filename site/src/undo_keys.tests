// Ctrl+Z and Ctrl+Shift+Z in fields and dialogs, where they're the browser's own undo for text.
import json
import test_tabs { BrowserTab, css, open_tab }
import ./example { example_study }
import ./reading { click_each, download_statuses, open_file }
import ./rules/changes { changed }

with test_tabs

// Measuring the page moves a test to Chromium, whose undo for text is what's being tried.
fn open_in_chromium() -> BrowserTab {
  tab = open_tab("/")
  _ = tab.bounding_box("Study title")
  tab
}

fn enter(tab: BrowserTab, field: Str, text: Str) {
  tab.type(field, text)
  tab.press("enter")
}

test "Ctrl+Z in one trial's result leaves another's alone, and the cursor stays" {
  set_time_limit(2m)
  tab = open_in_chromium()
  click_each(tab, ["Trial 1 completed", "Trial 2 completed"])
  enter(tab, "Result of trial 1", "71% yield")
  tab.click("Result of trial 2")
  for key in ["4", "ctrl+z", "ctrl+z"] { tab.press(key) }
  expect tab.value("Result of trial 2") == "" and tab.is_focused("Result of trial 2")
  enter(tab, "Result of trial 2", "55% yield")
  expect tab.value("Result of trial 1") == "71% yield"
  expect tab.value("Result of trial 2") == "55% yield"
  expect download_statuses(tab)[1..3] == ["completed|71% yield", "completed|55% yield"]
}

fn after_undo_in_dialog() -> BrowserTab {
  tab = open_in_chromium()
  tab.click("Trial 1 completed")
  enter(tab, "Result of trial 1", "71% yield")
  click_each(tab, ["Add clause", "If Metal is Pt"])
  tab.press("ctrl+z")
  tab.click("Cancel")
  expect tab.value("Result of trial 1") == "71% yield"
  tab
}

test "after Ctrl+Z in a dialog, a result follows the file that's opened" {
  set_time_limit(2m)
  tab = after_undo_in_dialog()
  ticked = changed(example_study(), :complete(example_study().listed[0].settings))
  open_file(tab, json.encode(changed(ticked, :note_result(1, "12% yield"))))
  tab.click("Replace")
  expect tab.value("Result of trial 1") == "12% yield"
  expect download_statuses(tab)[1] == "completed|12% yield"
  tab.set_printing(true)
  expect tab.texts(css(".trials .printed")) == ["12% yield"]
}

test "or it follows Undo, and can be corrected" {
  set_time_limit(2m)
  tab = after_undo_in_dialog()
  tab.click("Undo")
  expect tab.is_checked("Trial 1 completed") and tab.value("Result of trial 1") == ""
  enter(tab, "Result of trial 1", "17% yield")
  expect not tab.screen().contains("wasn't saved")
  expect download_statuses(tab)[1] == "completed|17% yield"
}

test "so does the title" {
  set_time_limit(2m)
  tab = open_in_chromium()
  enter(tab, "Study title", "Run A")
  tab.click("Add clause")
  tab.type("Reason (optional)", "x")
  for _ in 0..2 { tab.press("ctrl+z") }
  tab.click("Cancel")
  expect tab.value("Study title") == "Run A"
  tab.click("Undo")
  expect tab.value("Study title") == "Furfural hydrogenation screen"
}
