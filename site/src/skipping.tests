// Skipping a trial and restoring it, from the example.
import test_tabs { BrowserTab, css, open_tab, wait }
import ./helpers/acting {
  add_factor, bring_back_18, click_each, download_statuses, fill_in_trial, fix_list, open_file,
  require_of_pt_at_140, save_file, set_reactor,
}
import ./helpers/reading {
  badges_of, figures, labels_shown, numbers_shown, pairs_among, planned_shown, running_shown,
  skipped_shown, trials_shown,
}
import ./helpers/storing { after_unheard, after_unheard_rename }

with test_tabs

const trial_8 = "8 Pd Alumina 180 °C Toluene"
const trial_18 = "18 Pt Carbon 140 °C Toluene"

test "a skipped trial is planned around, in one undo step, and is saved with the study" {
  (tab, other) = (open_tab("/"), open_tab("/", browser: "colleague"))
  (labels, findings) = (labels_shown(tab), tab.texts(css("#pair-notes")))
  tab.click("Skip trial 18")
  after = labels_shown(tab)
  expect after[..18] == labels[..17] + [labels[18]] and after.size == 19
  expect after[18].starts_with("20 Pt ") and after[18].contains("140 °C")
  expect figures(tab) == ["256", "126", "19", "0 of 83"] and skipped_shown(tab) == [trial_18]
  expect pairs_among(trials_shown(tab)).size == 83 and tab.texts(css("#pair-notes")) == findings
  tab.click("Undo")
  expect labels_shown(tab) == labels and not tab.is_visible(css(".skipped"))
  tab.click("Redo")
  tab.reload()
  open_file(other, save_file(tab))
  for copied in [tab, other] {
    expect labels_shown(copied) == after and skipped_shown(copied) == [trial_18]
  }
}

test "a restored trial is back under its number, in one undo step, and work stays begun" {
  tab = open_tab("/")
  click_each(tab, ["Skip trial 18", "Restore trial 18"])
  labels = labels_shown(tab)
  expect numbers_shown(tab) == List.filled_by(20, at => at + 1) and labels[17] == trial_18
  expect figures(tab)[2] == "20" and skipped_shown(tab) == []
  tab.click("Undo")
  expect skipped_shown(tab) == [trial_18]
  tab.click("Redo")
  set_reactor(tab, "4", ["Temperature"])
  expect labels_shown(tab) == labels
}

test "undo and redo give no number to a different trial, once work has begun" {
  tab = open_tab("/")
  click_each(tab, ["Trial 1 completed", "Skip trial 18", "Skip trial 20", "Undo", "Undo"])
  tab.click("Skip trial 8")
  expect numbers_shown(tab)[16..19] == [18, 19, 22] and labels_shown(tab)[16] == trial_18
}

test "undoing the first skip, with no sheet, goes back to fresh lists" {
  tab = open_tab("/")
  click_each(tab, ["Skip trial 18", "Undo"])
  set_reactor(tab, "4", ["Temperature"])
  expect numbers_shown(tab) == List.filled_by(19, at => at + 1) and planned_shown(tab).size == 6
}

test "a skipped trial leaves its batch, and a running or completed one has no Skip" {
  tab = open_tab("/")
  fix_list(tab)
  tab.click("Skip trial 18")
  expect planned_shown(tab)[4] == "140 °C: 1 9 11 20"
  click_each(tab, ["Start planned batch 5", "Trial 2 completed"])
  expect numbers_shown(tab).filter(trial => not tab.is_visible("Skip trial {trial}"))
    == [1, 2, 9, 11, 20]
}

test "the CSV gives a skipped trial its status, and no batch" {
  tab = open_tab("/")
  fix_list(tab)
  click_each(tab, ["Skip trial 18", "Start planned batch 5"])
  expect download_statuses(tab)[18..] == ["skipped||", "to run||planned 2", "running||B1"]
  expect tab.downloads()[1].text().contains("\n18,Pt,Carbon,140 °C,Toluene,skipped,,")
}

test "recording a skipped trial completes it under its number" {
  tab = open_tab("/")
  tab.click("Skip trial 8")
  fill_in_trial(tab, ["Pd", "Alumina", "180 °C", "Toluene"])
  tab.click("Record it")
  expect tab.is_visible("Recorded as trial 8.") and tab.is_checked("Trial 8 completed")
  expect skipped_shown(tab) == [] and figures(tab)[3] == "6 of 83"
}

test "a skipped trial that's recorded and then marked as not run is to run, with no mark" {
  tab = open_tab("/")
  tab.click("Skip trial 8")
  fill_in_trial(tab, ["Pd", "Alumina", "180 °C", "Toluene"])
  click_each(tab, ["Record it", "Trial 8 completed", "Mark as not run"])
  expect labels_shown(tab).has(trial_8) and tab.is_visible("Skip trial 8")
  expect badges_of(tab, 8) == [] and skipped_shown(tab) == []
  tab.click("Download CSV")
  sheet = tab.downloads()[0]
  expect sheet.name == "Furfural hydrogenation screen.csv"
  expect sheet.text().lines().has("8,Pd,Alumina,180 °C,Toluene,to run,")
}

test "a skip outlasts a clause that forbids its trial, until it's restored or no longer fits" {
  tab = open_tab("/")
  click_each(tab, [
    "Skip trial 8",
    "Add clause",
    "If Metal is Pd",
    "Then Temperature 180 °C",
    "Save clause",
  ])
  expect skipped_shown(tab) == ["{trial_8} Breaks C7"]
  tab.click("Apply C7")
  expect skipped_shown(tab) == [trial_8]
  click_each(tab, ["Apply C7", "Restore trial 8"])
  expect skipped_shown(tab) == [] and not numbers_shown(tab).has(8)
  tab.click("Skip trial 18")
  expect skipped_shown(tab) == [trial_18]
  add_factor(tab, "Base", ["KOH", "None"])
  expect skipped_shown(tab) == [] and numbers_shown(tab).all(number => number > 19)
}

test "a skipped trial may be on a sheet, so renaming its setting then asks" {
  tab = open_tab("/")
  click_each(tab, ["Skip trial 1", "Add clause", "Then Metal Ni", "Save clause"])
  has_sheet = each(true, false)
  if has_sheet { tab.click("Download CSV") }
  tab.click("Edit Metal")
  tab.type("Setting 4", "Co")
  tab.click("Save factor")
  expect tab.screen().contains("“Ni” would become “Co” in 1 skipped trial.") == has_sheet
}

// Ni + Alumina needs 140 °C or 180 °C, and Ethanol or Toluene.
test "the last trial that could cover a pair can't be skipped" {
  tab = open_tab("/")
  for _ in 0..4 { tab.click("Skip trial {tab.texts("Ni + Alumina")[0]}") }

  last = tab.texts("Ni + Alumina")[0]
  expect tab.screen().contains(
    "Trial {last} can't be skipped, since it's the only trial left that can cover Ni + Alumina."
  )
  expect skipped_shown(tab).size == 3 and pairs_among(trials_shown(tab)).size == 83
}

test "if a clause leaves a pair to a skipped trial alone, it's back on the list, and the page says so" {
  tab = open_tab("/")
  notice = "Trial 18 was skipped, but is back on the list."
  click_each(tab, ["Skip trial 18", "Restore trial 18", "Skip trial 18"])
  require_of_pt_at_140(tab, "Support Carbon")
  expect skipped_shown(tab) == [trial_18] and not tab.screen().contains(notice)
  require_of_pt_at_140(tab, "Solvent Toluene")
  wait(1m)
  expect skipped_shown(tab) == [] and labels_shown(tab).has(trial_18)
  expect tab.screen().contains(notice) and pairs_among(trials_shown(tab)).size == 83
  tab.click("Undo")
  expect skipped_shown(tab) == [trial_18]
}

// The trials that say "Was skipped" in the list, and those that do in a batch.
fn marks_shown(tab: BrowserTab) -> (List<Text>, List<Text>) {
  (marks_in(tab, ".trials tbody tr"), marks_in(tab, ".batch li"))
}

fn marks_in(tab: BrowserTab, rows: Str) -> List<Text> {
  tab.texts(css(rows, showing: "Was skipped")).map(text => text.cut(' ').0)
}

test "a skipped trial that has to go back is marked, wherever the study is read" {
  set_time_limit(3m)
  tab = open_tab("/")
  fix_list(tab)
  bring_back_18(tab)
  expect figures(tab)[1..3] == ["119", "19"] and skipped_shown(tab) == []
  expect marks_shown(tab) == (["18"], ["18"]) and planned_shown(tab)[4] == "140 °C: 1 9 11 18"
  tab.click("Undo")
  expect skipped_shown(tab) == [trial_18] and marks_shown(tab) == ([], [])
  tab.click("Redo")
  expect marks_shown(tab) == (["18"], ["18"])
  tab.reload()
  colleague = open_tab("/", browser: "colleague")
  open_file(colleague, save_file(tab))
  for reader in [tab, open_tab("/"), colleague] { expect marks_shown(reader) == (["18"], ["18"]) }
  statuses = download_statuses(tab)
  expect statuses[18] == "to run (was skipped)||planned 5"
  expect statuses.count(status => status.contains("skipped")) == 1
  tab.set_printing(true)
  expect marks_shown(tab) == (["18"], ["18"])
}

test "“Was skipped” lasts through a failed vial, and goes if the trial is skipped again and restored" {
  set_time_limit(2m)
  tab = open_tab("/")
  fix_list(tab)
  bring_back_18(tab)
  tab.click("Start planned batch 5")
  expect marks_shown(tab) == (["18"], ["18"])
    and download_statuses(tab)[18] == "running (was skipped)||B1"
  click_each(tab, ["Finish B1", "Trial 18 failed", "Finish batch", "Apply C8"])
  expect marks_shown(tab) == (["18"], ["18"])
    and download_statuses(tab)[18].starts_with("to run (was skipped)|")
  tab.click("Skip trial 18")
  expect skipped_shown(tab) == [trial_18] and download_statuses(tab)[18] == "skipped||"
  tab.click("Restore trial 18")
  expect marks_shown(tab) == ([], []) and download_statuses(tab)[18].starts_with("to run|")
}

test "a marked trial that breaks a clause shows the badges that fit its stage, in each place" {
  tab = open_tab("/")
  fix_list(tab)
  bring_back_18(tab)
  tab.click("Start planned batch 5")
  click_each(tab, ["Add clause", "If Metal is Pt", "Then Support Carbon", "Save clause"])
  expect badges_of(tab, 18) == ["Running in B1", "Was skipped", "Breaks C9"]
  expect not tab.is_visible("Skip trial 18")
  expect tab.texts(css(".is-running li:last-child :is(b, .tag, .badge)"))
    == ["18", "Pt", "Carbon", "Toluene", "Was skipped", "Breaks C9"]
  tab.click("Finish B1")
  expect tab.texts(css("dialog label:last-child :is(b, .tag, .badge)")).join(" ") == trial_18
  tab.click("Finish batch")
  expect badges_of(tab, 18) == ["B1", "Breaks C9"]
  expect figures(tab) == ["256", "107", "16", "21 of 83"]
}

test "a trial that another tab has started isn't skipped" {
  tab = after_unheard("Start planned batch 5")
  tab.click("Skip trial 18")
  expect tab.screen().contains("Trial 18 is running in B1, so it can't be skipped.")
  expect skipped_shown(tab) == [] and badges_of(tab, 18) == ["Running in B1"]
}

test "a trial that another tab has skipped isn't started, and both tabs' skips are kept" {
  tab = after_unheard("Skip trial 18")
  if each(true, false) {
    tab.click("Start planned batch 5")
    expect running_shown(tab) == [] and skipped_shown(tab) == [trial_18]
  } else {
    tab.click("Skip trial 8")
    expect skipped_shown(tab) == [trial_8, trial_18]
  }
}

test "a trial isn't skipped if one of its settings was renamed unseen" {
  tab = after_unheard_rename("Pt")
  tab.click("Skip trial 18")
  expect tab.screen().contains("Another tab has changed one of its settings.")
  expect skipped_shown(tab) == []
}

test "a double click skips one trial" {
  set_time_limit(2m)
  tab = open_tab("/")
  tab.resize(1280, 800)
  tab.double_click("Skip trial 8")
  expect skipped_shown(tab) == [trial_8]
}
