// Two tabs share one saved study. Either may have a dialog open, or be frozen, while the other
// saves.
import test_tabs { css, open_tab }
import ./helpers/acting { add_factor, click_each, enter }
import ./helpers/edit_kinds { Edit, begin, entered, field_of, finish }
import ./helpers/reading { figures }
import ./helpers/storing { saved_text, store_study, store_text }
import ./helpers/studies { shared_study }
import ./rules/samples { factors_of }
import ./rules/study { Study, Trial }

with test_tabs

test "a clause isn't saved over a different one that has taken its number" {
  (first, second) = (open_tab("/"), open_tab("/"))
  first.click("Edit C6")
  click_each(second, ["Edit C6", "Delete clause", "Add clause", "Then Metal Pt", "Save clause"])
  first.click(each("Save clause", "Delete clause"))
  expect second.texts(css(".clauses .sentence")).last() == "Metal must not be Pt"
  expect first.is_visible("Another tab has changed C6. Take another look at it first.")
}

test "marking a trial as not run doesn't erase a result that was noted after the question" {
  (first, second) = (open_tab("/"), open_tab("/"))
  click_each(first, ["Trial 1 completed", "Trial 1 completed"])
  enter(second, "Result of trial 1", "71%")
  first.click("Mark as not run")
  expect figures(second)[3] == "6 of 83" and second.value("Result of trial 1") == "71%"
}

test "a result isn't typed over another tab's, and neither one is lost" {
  (first, second) = (open_tab("/"), open_tab("/"))
  first.click("Trial 5 completed")
  goes_on = each(true, false)
  first.type("Result of trial 5", if goes_on { "7" } else { "71%" })
  enter(second, "Result of trial 5", "tar")
  if goes_on { first.type("Result of trial 5", "71%") }
  first.press("enter")
  expect [first, second].all(tab => tab.value("Result of trial 5") == "tar")
  expect first.screen().contains("“71%” wasn't saved. Another tab has changed trial 5.")
}

test "typing that goes on after another tab's save doesn't overwrite it, in any field" {
  set_time_limit(3m)
  kind = each(Edit.all.filter(edit_kind => edit_kind.subject != "something new"))
  field = field_of(kind) else return
  (tab, other) = (open_tab("/"), open_tab("/"))
  store_study(tab, shared_study())
  other.reload()
  control = begin(tab, kind, "M")
  theirs = match kind {
    :delete_factor => Edit.rename_setting
    :delete_clause => :save_clause
    else => kind
  }

  finish(other, theirs, begin(other, theirs, "Theirs"))
  their_work = entered(other)
  tab.type(field, "Mine")
  finish(tab, kind, control)
  expect entered(tab) == their_work and tab.screen().contains("Another tab has changed")
}

test "typing replaces what another tab saved before the first key" {
  (tab, other) = (open_tab("/"), open_tab("/"))
  tab.click("Trial 1 completed")
  field = each("Study title", "Result of trial 1")
  tab.focus(field)
  for (typist, text) in [(other, "Theirs"), (tab, "Mine"), (other, "Theirs again")] {
    enter(typist, field, text)
    expect tab.value(field) == text and other.value(field) == text
  }
}

// It has the example's ids, for different settings.
fn other_study() -> Study {
  completed: List<Trial> = [Trial { number: 1, settings: [11, 21, 31, 41] }]
  Study { title: "Other", factors: factors_of([4, 4, 4, 4]), completed }
}

test "a tick isn't recorded in a study that this tab hasn't heard of" {
  tab = open_tab("/")
  store_study(tab, other_study(), is_heard: false)
  tab.click("Trial 3 completed")
  expect tab.value("Study title") == "Other" and figures(tab)[3] == "6 of 96"
}

test "a study that this tab hasn't heard of isn't replaced without asking" {
  tab = open_tab("/")
  store_study(tab, other_study(), is_heard: false)
  click_each(tab, ["Study", "New blank study"])
  expect tab.value("Study title") == "Other" and figures(tab)[3] == "6 of 96"
  click_each(tab, ["Study", "New blank study", "Replace"])
  expect tab.value("Study title") == "Untitled study"
}

// The other tab has a browser of its own, so that the test decides whether its save is heard.
test "of two overlapping edits, the later is saved just if it's about something else" {
  set_time_limit(3m)
  (tab, other) = (open_tab("/"), open_tab("/", browser: "other"))
  (mine, is_heard) = (each(Edit.all), each(true, false))

  // A switch takes one step, so it overlaps only with what this tab hasn't heard of.
  if mine == :switch_clause and is_heard { return }
  for theirs in Edit.all.filter(kind => kind != :replace) {
    for either in [tab, other] { store_study(either, shared_study()) }
    control = begin(tab, mine, "Mine")
    finish(other, theirs, begin(other, theirs, "Theirs"))
    their_work = entered(other)
    store_text(tab, saved_text(other), is_heard: is_heard)

    // A trial's result field goes when the trial is marked as not run.
    if (mine, theirs, is_heard) != (:note_result, :reopen, true) { finish(tab, mine, control) }
    is_apart = mine.subject != theirs.subject or mine.subject == "something new"
    if mine != :replace and is_apart { finish(other, mine, begin(other, mine, "Mine")) }

    expect entered(tab) == entered(other)
    tab.press("escape")
    while tab.is_enabled("Undo") { tab.click("Undo") }
    expect entered(tab) == their_work
  }
}

test "two tabs can each add a factor" {
  (first, second) = (open_tab("/"), open_tab("/"))
  first.click("Add factor")
  first.type("Factor name", "Base")
  first.type("Setting 1", "KOH")
  add_factor(second, "Pressure", ["5 bar"])
  first.click("Save factor")
  expect first.texts(css("dialog .alert")) == []
  expect second.texts(css(".factors .tag"))[16..] == ["5 bar", "KOH"]
}

test "two tabs can each complete a trial" {
  (first, second) = (open_tab("/"), open_tab("/"))
  first.click("Trial 1 completed")
  second.click("Trial 2 completed")
  expect first.is_checked("Trial 2 completed") and second.is_checked("Trial 1 completed")
}
