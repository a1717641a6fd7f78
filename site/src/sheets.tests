// Vials are labeled from a downloaded or printed sheet, so its numbers have to stay true.
import csv
import test_tabs { BrowserTab, open_tab }
import ./example { example_study }
import ./helpers/acting { add_factor, click_each, open_file, save_file }
import ./helpers/reading { labels_shown, numbers_shown, trials_shown }
import ./helpers/storing { store_study }
import ./rules/changes { changed }

with test_tabs

type Medium = download | printout

// Returns the sheet's rows, in the form that `labels_shown` gives.
fn take_sheet(tab: BrowserTab, medium: Medium) -> List<Text> {
  if medium == :download {
    tab.click("Download CSV")
    file = tab.downloads().last() else panic("nothing was downloaded")
    return csv.rows(file.text(), ',')[1..].map(row => row[..5].join(" "))
  }

  tab.set_printing(true)
  sheet = labels_shown(tab)
  tab.set_printing(false)
  sheet
}

fn expect_true_to(sheet: [Text], tab: BrowserTab) {
  for label in labels_shown(tab) {
    expect sheet.all(row => row == label or row.cut(' ').0 != label.cut(' ').0)
  }
}

test "a sheet fixes the trial numbers, through a reload" {
  set_time_limit(2m)
  tab = open_tab("/")
  sheet = take_sheet(tab, each(Medium.all))
  tab.reload()
  tab.click("Apply C1")
  highest = numbers_shown(tab).max() else 0
  tab.click("Apply C1")
  expect labels_shown(tab) == sheet and sheet.size == 19 and highest > 19
  click_each(tab, ["Add clause", "If Metal is Pd", "Then Temperature 180 °C", "Save clause"])
  expect labels_shown(tab)[..18] == sheet[..7] + sheet[8..]
  added = numbers_shown(tab)[18..]
  expect not added.is_empty() and added.all(number => number > highest)
}

test "a saved file keeps a sheet's numbers fixed" {
  (tab, other) = (open_tab("/"), open_tab("/", browser: "colleague"))
  sheet = take_sheet(tab, :download)
  open_file(other, save_file(tab))
  click_each(other, ["Apply C1", "Apply C1"])
  expect labels_shown(other) == sheet
}

test "neither undo nor redo frees a sheet's numbers, whatever came before it" {
  set_time_limit(3m)
  tab = open_tab("/")
  histories: List<List<Str>> = [
    ["Apply C4"],
    ["Apply C6", "Undo"],
    ["Apply C6", "Trial 1 completed"],
    ["Trial 1 completed", "Trial 1 completed", "Mark as not run"],
  ]
  click_each(tab, each(histories))
  sheet = take_sheet(tab, each(Medium.all))
  for key in ["ctrl+shift+z", "ctrl+z", "ctrl+z"] {
    tab.press(key)
    expect_true_to(sheet, tab)
  }

  click_each(tab, ["Apply C1", "Apply C1"])
  expect labels_shown(tab) == sheet
}

test "undo goes back past a later sheet, whose numbers stay used" {
  tab = open_tab("/")
  first = take_sheet(tab, :download)
  tab.click("Apply C6")
  second = take_sheet(tab, :download)
  tab.click("Undo")
  expect labels_shown(tab) == first and second.size > first.size and tab.is_disabled("Undo")
  tab.click("Apply C1")
  expect_true_to(second, tab)
}

test "a second printout fixes the numbers of the study that's open by then" {
  tab = open_tab("/")
  _ = take_sheet(tab, :printout)
  click_each(tab, ["Study", "Load the example", "Replace"])
  sheet = take_sheet(tab, :printout)
  click_each(tab, ["Apply C1", "Apply C1"])
  expect labels_shown(tab) == sheet
}

test "another tab can't undo or renumber its way past a sheet" {
  (first, second) = (open_tab("/"), open_tab("/"))
  first.click("Apply C6")
  sheet = take_sheet(second, :download)
  first.press("ctrl+z")
  click_each(first, ["Apply C1", "Apply C1"])
  expect labels_shown(first) == sheet
}

test "a sheet has the newest list, even if this tab hadn't heard of it" {
  tab = open_tab("/")
  stale = labels_shown(tab)
  theirs = changed(example_study(), :remove_clause(1))
  store_study(tab, theirs, is_heard: false)
  sheet = take_sheet(tab, each(Medium.all))
  tab.reload()
  expect labels_shown(tab) == sheet and sheet != stale
}

test "the spreadsheet has the trials that the page shows" {
  tab = open_tab("/")
  tab.click("Trial 2 completed")
  tab.type("Result of trial 2", "40%, with tar")
  tab.click("Download CSV")
  rows = csv.rows(tab.downloads()[0].text(), ',')
  expect rows[0] == ["Trial", "Metal", "Support", "Temperature", "Solvent", "Status", "Result"]
  expect rows[1..].map(row => row[1..5].list()) == trials_shown(tab)
  expect rows[1][5..] == ["to run", ""]
  expect rows[2][0] == "2" and rows[2][5..] == ["completed", "40%, with tar"]
}

test "the CSV writes a ratio as text, so that a spreadsheet doesn't take it for a time" {
  tab = open_tab("/")
  add_factor(tab, "Ratio", ["3:1"])
  tab.click("Trial 1 completed")
  tab.type("Result of trial 1", "95:5")
  tab.click("Download CSV")
  expect csv.rows(tab.downloads()[0].text(), ',')[1][5..] == ["'3:1", "completed", "'95:5"]
}
