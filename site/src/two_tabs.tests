// Two tabs share one saved study. Either may have a dialog open, or be frozen, while the other
// saves.
import json
import test_tabs { BrowserTab, css, open_tab }
import ./reading { add_factor, click_each, figures }
import ./rules/samples { factors_of, forbid }
import ./rules/study { Study, Trial }

with test_tabs

test "a clause isn't saved over a different one that has taken its number" {
  (first, second) = (open_tab("/"), open_tab("/"))
  first.click("Edit C6")
  click_each(second, ["Edit C6", "Delete clause", "Add clause", "Then Metal Pt", "Save clause"])
  first.click(each("Save clause", "Delete clause"))
  expect second.texts(css(".clauses .sentence")).last() == "Metal must not be Pt"
  expect first.is_visible("Another tab has changed C6. Take another look at it first.")
}

test "a yes doesn't erase a result that was noted after the question" {
  (first, second) = (open_tab("/"), open_tab("/"))
  click_each(first, ["Trial 1 completed", "Trial 1 completed"])
  second.type("Result of trial 1", "71%")
  second.press("enter")
  first.click("Mark as not run")
  expect figures(second)[3] == "6 of 83" and second.value("Result of trial 1") == "71%"
}

test "a result isn't typed over another tab's, and neither one is lost" {
  (first, second) = (open_tab("/"), open_tab("/"))
  first.click("Trial 5 completed")
  first.type("Result of trial 5", "71%")
  second.type("Result of trial 5", "tar")
  second.press("enter")
  first.press("enter")
  expect [first, second].all(tab => tab.value("Result of trial 5") == "tar")
  expect first.screen().contains("“71%” wasn't saved. Another tab has changed trial 5.")
}

// It has the example's ids, for different settings.
fn other_study() -> Study {
  completed: List<Trial> = [Trial { number: 1, settings: [11, 21, 31, 41] }]
  Study { title: "Other", factors: factors_of([4, 4, 4, 4]), completed }
}

test "a tick isn't recorded in a study that this tab hasn't heard of" {
  tab = open_tab("/")
  tab.store(:unsent, "study", json.encode(other_study()), is_heard: false)
  tab.click("Trial 3 completed")
  expect tab.value("Study title") == "Other" and figures(tab)[3] == "6 of 96"
}

test "nor is that study replaced without asking" {
  tab = open_tab("/")
  tab.store(:unsent, "study", json.encode(other_study()), is_heard: false)
  click_each(tab, ["Study", "New blank study"])
  expect tab.value("Study title") == "Other" and figures(tab)[3] == "6 of 96"
  click_each(tab, ["Study", "New blank study", "Replace"])
  expect tab.value("Study title") == "Untitled study"
}

// Each way to add to the study or alter it, and what it's about.
table Edit       | subject: Str {
  retitle        | "title"
  rename_setting | "factor"
  delete_factor  | "factor"
  switch_clause  | "clause"
  save_clause    | "clause"
  delete_clause  | "clause"
  note_result    | "trial"
  reopen         | "trial"
  replace        | "study"
  add_factor     | "something new"
  add_setting    | "second factor"
  add_clause     | "something new"
}

// Takes every step but the one that saves, and returns the control for that step.
fn begin(tab: BrowserTab, kind: Edit, text: Str) -> Text {
  match kind {
    :retitle => typed_in(tab, "Study title", text)
    :note_result => typed_in(tab, "Result of trial 1", text)
    :rename_setting | :delete_factor => {
      tab.click("Edit F3")
      tab.type("Setting 1", text)
      if kind == :delete_factor { "Delete factor" } else { "Save factor" }
    }
    :switch_clause => "Apply C1"
    :save_clause | :delete_clause => {
      tab.click("Edit C1")
      tab.type("Reason (optional)", text)
      if kind == :delete_clause { "Delete clause" } else { "Save clause" }
    }
    :reopen => {
      tab.click("Trial 1 completed")
      "Mark as not run"
    }
    :replace => {
      click_each(tab, ["Study", "New blank study"])
      "Replace"
    }
    :add_factor => {
      tab.click("Add factor")
      for field in ["Factor name", "Setting 1"] { tab.type(field, text) }
      "Save factor"
    }
    :add_setting => {
      click_each(tab, ["Edit F2", "Add setting"])
      tab.type("Setting 3", text)
      "Save factor"
    }
    :add_clause => {
      click_each(tab, ["Add clause", "If F1 is S10", "Then F2 S21"])
      "Save clause"
    }
  }
}

fn typed_in(tab: BrowserTab, field: Str, text: Str) -> Text {
  tab.type(field, text)
  field
}

fn finish(tab: BrowserTab, kind: Edit, control: Str) {
  if kind is :retitle | :note_result { tab.press_in(control, "enter") } else { tab.click(control) }
}

fn shared_study() -> Study {
  Study {
    title: "Shared",
    factors: factors_of([2, 2, 2]),
    clauses: [forbid(1, [[11]], [21])],
    completed: [Trial { number: 1, settings: [10, 20] }],
  }
}

// The saved study, without the list and the ids, which are the page's to choose.
fn entered(tab: BrowserTab) -> Study {
  var study = json.decode<Study>(tab.stored(:unsent, "study") else panic("nothing is saved"))
  for edit factor in study.factors {
    factor.id = 0
    for edit setting in factor.settings { setting.id = 0 }
  }

  Study { ..study, listed: [], numbers_used: 0 }
}

// The other tab has a browser of its own, so that the test decides whether its save is heard.
test "of two overlapping edits, the later is saved just if it's about something else" {
  set_time_limit(3m)
  (tab, other) = (open_tab("/"), open_tab("/", browser: "other"))
  (mine, is_heard) = (each(Edit.all), each(true, false))

  // A switch takes one step, so it overlaps only with what this tab hasn't heard of.
  if mine == :switch_clause and is_heard { return }
  for theirs in Edit.all.filter(kind => kind != :replace) {
    for either in [tab, other] { either.store(:unsent, "study", json.encode(shared_study())) }
    control = begin(tab, mine, "Mine")
    finish(other, theirs, begin(other, theirs, "Theirs"))
    their_work = entered(other)
    tab.store(:unsent, "study", other.stored(:unsent, "study"), is_heard: is_heard)

    // A trial's result field goes when the trial is marked as not run.
    if (mine, theirs, is_heard) != (:note_result, :reopen, true) { finish(tab, mine, control) }
    is_apart = mine.subject != theirs.subject or mine.subject == "something new"
    if mine != :replace and is_apart { finish(other, mine, begin(other, mine, "Mine")) }

    expect entered(tab) == entered(other)
    tab.press("escape")
    while tab.is_enabled("Undo") { tab.click("Undo") }
    expect entered(tab) == their_work
  }
}

test "two tabs can each add a factor" {
  (first, second) = (open_tab("/"), open_tab("/"))
  first.click("Add factor")
  first.type("Factor name", "Base")
  first.type("Setting 1", "KOH")
  add_factor(second, "Pressure", ["5 bar"])
  first.click("Save factor")
  expect first.texts(css("dialog .alert")) == []
  expect second.texts(css(".factors .tag"))[16..] == ["5 bar", "KOH"]
}
