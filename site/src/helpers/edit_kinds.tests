// Helpers that make each kind of edit in two halves, so that a test can interrupt it.
import test_tabs { BrowserTab, css }
import ../rules/study { Study }
import ./acting { add_factor, click_each }
import ./storing { saved_study }

// Each way to add to the study or alter it, and what it's about.
pub table Edit   | subject: Str {
  retitle        | "title"
  rename_setting | "factor"
  delete_factor  | "factor"
  switch_clause  | "clause"
  save_clause    | "clause"
  delete_clause  | "clause"
  note_result    | "trial"
  reopen         | "trial"
  replace        | "study"
  add_factor     | "something new"
  add_setting    | "second factor"
  add_clause     | "something new"
  save_reactor   | "reactor"
}

// Takes every step but the one that saves, and returns the control for that step.
pub fn begin(tab: BrowserTab, kind: Edit, text: Str) -> Text {
  match kind {
    :retitle => typed_in(tab, "Study title", text)
    :note_result => typed_in(tab, "Result of trial 1", text)
    :rename_setting | :delete_factor => {
      tab.click("Edit F3")
      tab.type("Setting 1", text)
      if kind == :delete_factor { "Delete factor" } else { "Save factor" }
    }
    :switch_clause => "Apply C1"
    :save_clause | :delete_clause => {
      tab.click("Edit C1")
      tab.type("Reason (optional)", text)
      if kind == :delete_clause { "Delete clause" } else { "Save clause" }
    }
    :reopen => {
      tab.click("Trial 1 completed")
      "Mark as not run"
    }
    :replace => {
      click_each(tab, ["Study", "New blank study"])
      "Replace"
    }
    :add_factor => {
      tab.click("Add factor")
      for field in ["Factor name", "Setting 1"] { tab.type(field, text) }
      "Save factor"
    }
    :add_setting => {
      click_each(tab, ["Edit F2", "Add setting"])
      tab.type("Setting 3", text)
      "Save factor"
    }
    :add_clause => {
      click_each(tab, ["Add clause", "If F1 is S10", "Then F2 S21"])
      "Save clause"
    }
    :save_reactor => {
      tab.click(css(".reactor header button"))
      tab.type("Vials", "{text.size + 1}")
      "Save reactor"
    }
  }
}

// The field that `begin` types in, for an edit that takes any text.
pub fn field_of(kind: Edit) -> Text? {
  match kind {
    :retitle => "Study title"
    :note_result => "Result of trial 1"
    :rename_setting | :delete_factor | :add_factor => "Setting 1"
    :add_setting => "Setting 3"
    :save_clause | :delete_clause => "Reason (optional)"
    :switch_clause | :reopen | :replace | :add_clause | :save_reactor => none
  }
}

fn typed_in(tab: BrowserTab, field: Str, text: Str) -> Text {
  tab.type(field, text)
  field
}

pub fn finish(tab: BrowserTab, kind: Edit, control: Str) {
  if kind is :retitle | :note_result { tab.press_in(control, "enter") } else { tab.click(control) }
}

// The saved study, without the list and the ids, which are the page's to choose.
pub fn entered(tab: BrowserTab) -> Study {
  var study = saved_study(tab)
  for edit factor in study.factors {
    factor.id = 0
    for edit setting in factor.settings { setting.id = 0 }
  }

  Study { ..study, listed: [], numbers_used: 0 }
}
