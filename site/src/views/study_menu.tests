import test_tabs { BrowserTab, open_tab }
import ../helpers/acting { bring_back_18, click_each, enter, fix_list, open_file, save_file }
import ../helpers/reading { badges_of, figures, running_shown, skipped_shown, trials_shown }

with test_tabs

test "a saved file brings the whole study to another browser" {
  tab = open_tab("/")
  click_each(tab, ["Apply C4", "Trial 5 completed", "Study", "Save to a file"])
  other = open_tab("/", browser: "colleague")
  open_file(other, tab.downloads()[0].body)
  expect trials_shown(other) == trials_shown(tab) and figures(other) == figures(tab)
  expect other.is_checked("Trial 5 completed")
}

// An earlier version of the page saved this, so don't make it afresh.
const earlier_file: Str = embed "../helpers/earlier_study.json"

test "a file that an earlier page saved opens with all of its work, and saves as the same text" {
  tab = open_tab("/")
  open_file(tab, earlier_file)
  expect figures(tab) == ["256", "119", "15", "6 of 83"]
  expect skipped_shown(tab) == ["8 Pd Alumina 180 °C Toluene"]
  expect badges_of(tab, 18) == ["Was skipped"] and running_shown(tab) == ["B1 180 °C: 6 7 14 15"]
  expect tab.value("Result of trial 2") == "71% yield"
  expect save_file(tab) == earlier_file
}

test "skips, a batch and a result are saved as the same text as an earlier page saved" {
  tab = open_tab("/")
  fix_list(tab)
  bring_back_18(tab)
  click_each(tab, ["Skip trial 8", "Trial 2 completed", "Trial 3 completed"])
  click_each(tab, ["Trial 3 completed", "Mark as not run"])
  enter(tab, "Result of trial 2", "71% yield")
  tab.click("Start planned batch 5")
  expect save_file(tab) == earlier_file
}

test "a file that isn't a study is refused" {
  tab = open_tab("/")
  open_file(tab, "[]")
  expect tab.is_visible("That file couldn't be opened. It isn't a study that this page saved.")
  expect figures(tab)[0] == "256"
}

const advice =
  "This browser keeps one study at a time. To keep this one too, save it to a file first."

test "opening an older copy says what would be lost" {
  tab = open_tab("/")
  click_each(tab, [
    "Trial 1 completed", "Study", "Save to a file", "Trial 2 completed", "Trial 3 completed",
  ])
  enter(tab, "Result of trial 1", "71%")
  open_file(tab, tab.downloads()[0].body)
  expect tab.is_visible("2 completed trials and 1 result would be lost. {advice}")
  tab.click("Cancel")
  expect figures(tab)[3] == "18 of 83"
  open_file(tab, tab.downloads()[0].body)
  tab.click("Replace")
  expect figures(tab)[3] == "6 of 83"
}

test "the question before a study is replaced names only the kinds of loss that there would be" {
  tab = open_tab("/")
  click_each(tab, ["Trial 1 completed", "Study", "Save to a file"])
  open_file(tab, tab.downloads()[0].body)
  expect tab.is_visible(advice)
  click_each(tab, ["Cancel", "Study", each("New blank study", "Load the example")])
  expect tab.is_visible("1 completed trial would be lost. {advice}")
  tab.click("Cancel")
  enter(tab, "Result of trial 1", "71%")
  open_file(tab, tab.downloads()[0].body)
  expect tab.is_visible("1 result would be lost. {advice}")
}

test "the question before a file is opened waits for its answer, however often one is chosen" {
  tab = open_tab("/")
  click_each(tab, ["Study", "Save to a file", "Trial 1 completed"])
  saved = tab.downloads()[0].body
  tab.reload()
  by_menu = each(false, true)
  for answer in ["Cancel", "Replace"] {
    if by_menu { click_each(tab, ["Study", "Open a file"]) }
    open_file(tab, saved)
    expect tab.is_visible("1 completed trial would be lost. {advice}")
    tab.click(answer)
  }

  expect figures(tab)[3] == "0 of 83"
}

// Pd is 1 and Carbon is 3.
fn open_with_completed(tab: BrowserTab, trials: Str) {
  metal =
    `{"id": 1, "name": "Metal", "settings": [{"id": 1, "name": "Pd"}, {"id": 2, "name": "Pt"}]}`
  support = `{"id": 2, "name": "Support", "settings": [{"id": 3, "name": "Carbon"}, {"id": 4, "name": "Resin"}]}`
  text =
    `{"title": "By hand", "factors": [` + "{metal}, {support}" + `], "completed": [` + trials + "]}"
  open_file(tab, text)
}

test "a file that has a trial twice, in two orders, is refused" {
  tab = open_tab("/")
  open_with_completed(tab, `{"number": 1, "settings": [1, 3]}, {"number": 2, "settings": [3, 1]}`)
  expect tab.is_visible("That file couldn't be opened. A trial is listed twice.")
  expect figures(tab)[0] == "256"
}

test "a trial that a file has in another order can't be recorded again" {
  tab = open_tab("/")
  open_with_completed(tab, `{"number": 1, "settings": [3, 1]}`)
  click_each(tab, ["Record a trial", "Metal was Pd", "Support was Carbon", "Record it"])
  expect tab.is_visible("That's already recorded as trial 1.")
}
