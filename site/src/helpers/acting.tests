// Helpers that do what a person would do on the page.
import csv
import test_tabs { BrowserTab, css }

pub fn click_each(tab: BrowserTab, targets: [Str]) {
  for target in targets { tab.click(target) }
}

pub fn enter(tab: BrowserTab, field: Str, text: Str) {
  tab.type(field, text)
  tab.press("enter")
}

pub fn open_file(tab: BrowserTab, contents: [u8]) {
  tab.add_file("study.json", "application/json", contents)
  tab.type(css("#study-file"), "study.json")
}

pub fn add_factor(tab: BrowserTab, name: Str, settings: [Str]) {
  tab.click("Add factor")
  tab.type("Factor name", name)
  for at, setting in settings { enter(tab, "Setting {at + 1}", setting) }

  tab.click("Save factor")
}

pub fn fill_in_trial(tab: BrowserTab, settings: [Str]) {
  tab.click("Record a trial")
  for at, factor in ["Metal", "Support", "Temperature", "Solvent"] {
    tab.click("{factor} was {settings[at]}")
  }
}

pub fn set_reactor(tab: BrowserTab, vials: Str, shared: [Str]) {
  tab.click(css(".reactor header button"))
  tab.type("Vials", vials)
  for factor in tab.texts(css("dialog fieldset label")) {
    if tab.is_checked("Share {factor}") != shared.has(factor) { tab.click("Share {factor}") }
  }

  tab.click("Save reactor")
}

// The example with its numbers fixed by a sheet, and then a reactor.
pub fn fix_list(tab: BrowserTab) {
  tab.click("Download CSV")
  set_reactor(tab, "4", ["Temperature"])
}

// Each row's status, result and batch, under their headings, so that trial 1 is at 1.
pub fn download_statuses(tab: BrowserTab) -> List<Text> {
  tab.click("Download CSV")
  file = tab.downloads().last() else panic("nothing was downloaded")
  csv.rows(file.text(), ',').map(row => row[5..].join("|"))
}

// This is about the width of A4 or Letter, inside the margins.
pub fn print(tab: BrowserTab) {
  tab.resize(715, 1000)
  tab.set_printing(true)
}

// Adds the clause that if Pt and 140 °C, a trial has to have this setting, such as "Support
// Carbon".
pub fn require_of_pt_at_140(tab: BrowserTab, setting: Str) {
  click_each(tab, ["Add clause", "If Metal is Pt", "If Temperature is 140 °C"])
  click_each(tab, ["Require one of", "Then {setting}", "Save clause"])
}

// Skips the example's trial 18, and then adds two clauses that leave Pt + 140 °C to it alone.
pub fn bring_back_18(tab: BrowserTab) {
  tab.click("Skip trial 18")
  for setting in ["Support Carbon", "Solvent Toluene"] { require_of_pt_at_140(tab, setting) }
}

pub fn sort_by(tab: BrowserTab, column: Str) { tab.click(css(".trials th button", text: column)) }

// Returns the file's text.
pub fn save_file(tab: BrowserTab) -> Text {
  click_each(tab, ["Study", "Save to a file"])
  (tab.downloads().last() else panic("nothing was downloaded")).text()
}
