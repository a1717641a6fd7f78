// Helpers that read the browser's saved study, or write it as another tab would.
import json
import test_tabs { BrowserTab, open_tab }
import ../rules/study { Study }
import ./acting { fix_list }

const key = "study"

pub fn saved_text(tab: BrowserTab) -> Text? { tab.stored(:unsent, key) }

pub fn saved_study(tab: BrowserTab) -> Study {
  json.decode<Study>(saved_text(tab) else panic("nothing is saved"))
}

// A tab that doesn't hear of the save goes on showing the study that it had.
pub fn store_text(tab: BrowserTab, text: Str?, is_heard: Bool = true) {
  tab.store(:unsent, key, text, is_heard: is_heard)
}

pub fn store_study(tab: BrowserTab, study: Study, is_heard: Bool = true) {
  store_text(tab, json.encode(study), is_heard: is_heard)
}

pub fn open_with_study(study: Study, browser: Str = "tab") -> BrowserTab {
  tab = open_tab("/", browser: browser)
  store_study(tab, study)
  tab
}

// Returns a tab that shows the fixed list, and hasn't heard that another tab has taken this step.
pub fn after_unheard(step: Str) -> BrowserTab {
  (tab, other) = (open_tab("/"), open_tab("/", browser: "other"))
  for either in [tab, other] { fix_list(either) }
  other.click(step)
  store_text(tab, saved_text(other), is_heard: false)
  tab
}

// Returns a tab that shows the fixed list, and hasn't heard that this metal is now called Co.
pub fn after_unheard_rename(metal: Str) -> BrowserTab {
  tab = open_tab("/")
  fix_list(tab)
  var theirs = saved_study(tab)
  for edit setting in theirs.factors[0].settings {
    if setting.name == metal { setting.name = "Co" }
  }

  store_study(tab, theirs, is_heard: false)
  tab
}
