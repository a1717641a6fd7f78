// Ctrl+Z and Ctrl+Shift+Z in fields and dialogs, where they're the browser's own undo for text.
import json
import test_tabs { BrowserTab, css, open_tab }
import ./example { example_study }
import ./helpers/acting { click_each, download_statuses, enter, fix_list, open_file }
import ./helpers/storing { saved_study, store_study }
import ./rules/changes { changed }

with test_tabs

// Measuring the page moves a test to Chromium, whose undo for text is what's being tried.
fn open_in_chromium() -> BrowserTab {
  tab = open_tab("/")
  _ = tab.bounding_box("Study title")
  tab
}

test "Ctrl+Z in one trial's result leaves another's alone, and the cursor stays" {
  set_time_limit(2m)
  tab = open_in_chromium()
  click_each(tab, ["Trial 1 completed", "Trial 2 completed"])
  enter(tab, "Result of trial 1", "71% yield")
  tab.click("Result of trial 2")
  for key in ["4", "ctrl+z", "ctrl+z"] { tab.press(key) }
  expect tab.value("Result of trial 2") == "" and tab.is_focused("Result of trial 2")
  enter(tab, "Result of trial 2", "55% yield")
  expect tab.value("Result of trial 1") == "71% yield"
  expect tab.value("Result of trial 2") == "55% yield"
  expect download_statuses(tab)[1..3] == ["completed|71% yield", "completed|55% yield"]
}

fn after_undo_in_dialog() -> BrowserTab {
  tab = open_in_chromium()
  tab.click("Trial 1 completed")
  enter(tab, "Result of trial 1", "71% yield")
  click_each(tab, ["Add clause", "If Metal is Pt"])
  tab.press("ctrl+z")
  tab.click("Cancel")
  expect tab.value("Result of trial 1") == "71% yield"
  tab
}

test "after Ctrl+Z in a dialog, a result follows the file that's opened" {
  set_time_limit(2m)
  tab = after_undo_in_dialog()
  ticked = changed(example_study(), :complete(example_study().listed[0].settings))
  open_file(tab, json.encode(changed(ticked, :note_result(1, "12% yield"))))
  tab.click("Replace")
  expect tab.value("Result of trial 1") == "12% yield"
  expect download_statuses(tab)[1] == "completed|12% yield"
  tab.set_printing(true)
  expect tab.texts(css(".trials .printed")) == ["12% yield"]
}

test "after Ctrl+Z in a dialog, a result follows Undo, and can be corrected" {
  set_time_limit(2m)
  tab = after_undo_in_dialog()
  tab.click("Undo")
  expect tab.is_checked("Trial 1 completed") and tab.value("Result of trial 1") == ""
  enter(tab, "Result of trial 1", "17% yield")
  expect not tab.screen().contains("wasn't saved")
  expect download_statuses(tab)[1] == "completed|17% yield"
}

test "after Ctrl+Z in a dialog, the title follows Undo" {
  set_time_limit(2m)
  tab = open_in_chromium()
  enter(tab, "Study title", "Run A")
  tab.click("Add clause")
  tab.type("Reason (optional)", "x")
  for _ in 0..2 { tab.press("ctrl+z") }
  tab.click("Cancel")
  expect tab.value("Study title") == "Run A"
  tab.click("Undo")
  expect tab.value("Study title") == "Furfural hydrogenation screen"
}

const study_fields: List<Text> = ["Study title", "Result of trial 1", "Result of trial 2"]

fn with_every_field_typed_in() -> BrowserTab {
  tab = open_in_chromium()
  click_each(tab, ["Trial 1 completed", "Trial 2 completed"])
  for at, field in study_fields { enter(tab, field, "Text {at}") }
  tab
}

// Goes through the whole of the browser's history each way, from wherever the cursor is.
fn expect_keys_stay_put(tab: BrowserTab, fields: [Text]) {
  cursor = fields.first_where(field => tab.is_focused(field))
  others = fields.filter(field => cursor != field)
  (texts, study) = (others.map(field => tab.value(field)), saved_study(tab))
  for key in ["ctrl+z", "ctrl+shift+z", "ctrl+z", "ctrl+y"] {
    for _ in fields { tab.press(key) }
    expect fields.first_where(field => tab.is_focused(field)) == cursor
    expect others.map(field => tab.value(field)) == texts and saved_study(tab) == study
  }
}

// A field that wrongly thinks it's being typed in shows that only when the study changes.
fn expect_fields_follow_study(tab: BrowserTab) {
  tab.focus("Add clause")
  var study = saved_study(tab)
  study.title = "Theirs"
  for edit trial in study.completed { trial.result = "{trial.number}%" }
  store_study(tab, study)
  expect study_fields.map(field => tab.value(field)) == ["Theirs", "1%", "2%"]
  tab.set_printing(true)
  expect tab.texts(css(".printed")) == ["Theirs", "1%", "2%"]
}

test "in any field, undo and redo change that field's text at most" {
  set_time_limit(2m)
  tab = with_every_field_typed_in()
  field = each(study_fields)
  tab.focus(field)
  if each(true, false) {
    before = tab.value(field)
    tab.press("x")
    tab.press("ctrl+z")
    expect tab.value(field) == before
    tab.press("ctrl+shift+z")
    expect tab.value(field).replace("x", "") == before.replace("x", "")
      and tab.value(field) != before
  }

  expect_keys_stay_put(tab, study_fields)
  expect_fields_follow_study(tab)
}

test "in any dialog, the undo keys change nothing behind it, wherever the cursor is" {
  set_time_limit(3m)
  dialogs: List<(Str, List<Text>)> = [
    ("Edit Metal", ["Factor name", "Setting 1", "Setting 2"]),
    ("Add clause", ["Reason (optional)"]),
    ("Edit reactor", ["Vials"]),
    ("Record a trial", []),
    ("Finish B1", []),
    ("Trial 1 completed", []),
  ]
  (opener, fields) = each(dialogs)
  tab = with_every_field_typed_in()
  fix_list(tab)
  click_each(tab, ["Start planned batch 1", opener])
  for field in fields { tab.type(field, "8") }
  for control in fields + ["Cancel"] {
    tab.focus(control)
    expect_keys_stay_put(tab, study_fields + fields)
  }

  tab.click(css("dialog h2"))
  expect_keys_stay_put(tab, study_fields + fields)
  tab.click("Cancel")
  expect_fields_follow_study(tab)
}

test "the undo keys change nothing behind a dialog when the control that had the cursor has gone" {
  set_time_limit(2m)
  tab = with_every_field_typed_in()
  click_each(tab, ["Edit Metal", "Add setting", "Remove setting 5"])
  expect_keys_stay_put(tab, study_fields)
  for _ in 0..6 { tab.click("Add setting") }
  expect_keys_stay_put(tab, study_fields)
  tab.click("Cancel")
  expect_fields_follow_study(tab)
}

test "the cursor stays put when the latest typing was in a field that has gone" {
  set_time_limit(2m)
  tab = with_every_field_typed_in()
  tab.click("Add clause")
  tab.type("Reason (optional)", "x")
  tab.click("Cancel")
  tab.focus(each("Study title", "Result of trial 2"))
  expect_keys_stay_put(tab, study_fields)
  expect_fields_follow_study(tab)
}

// The browser takes a drag from one field to another for a single step.
test "the undo keys keep to one field after text has been dragged from one to another" {
  set_time_limit(2m)
  tab = with_every_field_typed_in()
  (from, to) = each(
    ("Result of trial 1", "Result of trial 2"),
    ("Setting 1", "Factor name"),
    ("Factor name", "Setting 1"),
  )
  is_in_dialog = not study_fields.has(from)
  if is_in_dialog { tab.click("Edit Metal") }
  tab.type(from, "Dragged")
  tab.press("ctrl+a")
  tab.point_at(from, 25.0, 12.0)
  tab.pointer_down()
  for x in [100.0, 110.0] { tab.point_at(to, x, 12.0) }
  tab.pointer_up()
  expect tab.value(from) == "" and tab.value(to).ends_with("Dragged")
  for field in [from, to] {
    tab.focus(field)
    expect_keys_stay_put(tab, [from, to])
  }

  if is_in_dialog { tab.click("Cancel") }
  expect_fields_follow_study(tab)
}
