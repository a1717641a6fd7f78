import test_tabs { BrowserTab, css, open_tab }
import ../example { example_study }
import ../helpers/acting { add_factor, click_each, fix_list, open_file, save_file, set_reactor }
import ../helpers/reading { labels_shown }
import ../helpers/storing { store_study }

with test_tabs

fn described(tab: BrowserTab) -> List<Text> { tab.texts(css(".reactor .description")) }

test "a reactor can be added, changed and removed, and leaves a sheet's list alone" {
  tab = open_tab("/")
  labels = labels_shown(tab)
  expect described(tab) == []
  fix_list(tab)
  expect described(tab) == ["4 vials that share Temperature."] and labels_shown(tab) == labels
  set_reactor(tab, "96", ["Solvent", "Metal"])
  expect described(tab) == ["96 vials that share Metal and Solvent."]
  set_reactor(tab, " 2 ", [])
  expect described(tab) == ["2 vials that share nothing."]
  click_each(tab, ["Edit reactor", "Remove reactor"])
  expect described(tab) == [] and labels_shown(tab) == labels
  tab.click("Undo")
  expect described(tab) == ["2 vials that share nothing."]
}

test "a reactor lasts through a reload, and goes with a saved file" {
  (tab, other) = (open_tab("/"), open_tab("/", browser: "colleague"))
  fix_list(tab)
  tab.reload()
  open_file(other, save_file(tab))
  expect [tab, other].all(either => described(either) == ["4 vials that share Temperature."])
}

test "a wrong number of vials is refused with a reason" {
  tab = open_tab("/")
  for vials in ["1", "97", "4.5", "", "four", "-4"] {
    set_reactor(tab, vials, [])
    expect tab.is_visible("A reactor has a whole number of vials, from 2 to 96.")
    tab.click("Cancel")
    expect described(tab) == []
  }
}

test "a deleted factor stops being shared" {
  tab = open_tab("/")
  add_factor(tab, "Pressure", ["5 bar"])
  set_reactor(tab, "4", ["Temperature", "Pressure"])
  click_each(tab, ["Edit Pressure", "Delete factor"])
  tab.reload()
  expect described(tab) == ["4 vials that share Temperature."]
}

test "a factor isn't shared if another tab has renamed or deleted it" {
  tab = open_tab("/")
  var theirs = example_study()
  theirs.factors[2].name = "Pressure"
  if each(true, false) {
    theirs.factors.remove(2)
    theirs.clauses.clear()
  }

  store_study(tab, theirs, is_heard: false)
  set_reactor(tab, "4", ["Temperature"])
  expect tab.count(css("dialog .alert")) == 1 and described(tab) == []
}

test "the refusal of a reactor goes when another number is typed" {
  tab = open_tab("/")
  set_reactor(tab, "1", [])
  expect tab.count(css("dialog .alert")) == 1
  tab.type("Vials", "4")
  expect tab.count(css("dialog .alert")) == 0
}
