import csv
import test_tabs { css, open_tab }
import ../reading { add_factor, click_each, figures, trials_shown }

with test_tabs

test "a saved file brings the whole study to another browser" {
  tab = open_tab("/")
  click_each(tab, ["Apply C4", "Trial 5 completed", "Study", "Save to a file"])
  other = open_tab("/", browser: "colleague")
  other.add_file("study.json", "application/json", tab.downloads()[0].body)
  other.type(css("#study-file"), "study.json")
  expect trials_shown(other) == trials_shown(tab) and figures(other) == figures(tab)
  expect other.is_checked("Trial 5 completed")
}

test "a file that isn't a study is refused" {
  tab = open_tab("/")
  tab.add_file("notes.json", "application/json", "[]".bytes)
  tab.type(css("#study-file"), "notes.json")
  expect tab.is_visible("That file couldn't be opened. It isn't a study that this page saved.")
  expect figures(tab)[0] == "256"
}

test "the spreadsheet has the trials that the page shows" {
  tab = open_tab("/")
  tab.click("Trial 2 completed")
  tab.type("Result of trial 2", "40%, with tar")
  tab.click("Download CSV")
  rows = csv.rows(tab.downloads()[0].text(), ',')
  expect rows[0] == ["Trial", "Metal", "Support", "Temperature", "Solvent", "Status", "Result"]
  expect rows[1..].map(row => row[1..5].list()) == trials_shown(tab)
  expect rows[1][5..] == ["to run", ""]
  expect rows[2][0] == "2" and rows[2][5..] == ["completed", "40%, with tar"]
}

test "a ratio is marked as text, so that a spreadsheet doesn't take it for a time" {
  tab = open_tab("/")
  add_factor(tab, "Ratio", ["3:1"])
  tab.click("Trial 1 completed")
  tab.type("Result of trial 1", "95:5")
  tab.click("Download CSV")
  expect csv.rows(tab.downloads()[0].text(), ',')[1][5..] == ["'3:1", "completed", "'95:5"]
}
