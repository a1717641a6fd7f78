// Each trial can be read whole, whatever its names and the window's width.
import test_tabs { BrowserTab, css, open_tab, wait }
import ./helpers/acting { add_factor, click_each, fix_list, print, set_reactor }
import ./helpers/reading { skipped_shown }
import ./helpers/storing { open_with_study }
import ./rules/reactor { Reactor }
import ./rules/samples { factors_of, forbid }
import ./rules/study { Study, Trial }

with test_tabs

const result = "71% conversion, 93% selectivity, some tar on the wall"

fn rename_setting(tab: BrowserTab, factor: Str, field: Str, name: Str) {
  tab.click("Edit {factor}")
  tab.type(field, name)
  tab.click("Save factor")
}

fn open_with_long_names(width: Int) -> BrowserTab {
  tab = open_tab("/")
  tab.resize(width, 800)
  rename_setting(tab, "Support", "Setting 1", "Activated carbon (Norit SX Ultra)")
  rename_setting(tab, "Solvent", "Setting 4", "2-methyltetrahydrofuran")
  tab
}

fn expect_nothing_cut_off(tab: BrowserTab) {
  expect not tab.overflows_horizontally(
    css("html, .batch, .skipped, .trials, .trials :is(table, th, td, .tag, textarea)")
  )
  panel = tab.bounding_box(css(".trials"))
  for box in tab.bounding_boxes(css(".trials :is(th, .tick, .tag, textarea, .badge)")) {
    expect panel.x < box.x and box.x + box.width < panel.x + panel.width
  }
}

test "the trial list fits a laptop, and the page and its dialogs fit a phone" {
  tab = open_tab("/")
  tab.resize(1280, 800)
  tab.click("Trial 1 completed")
  (field, panel) = (tab.bounding_box("Result of trial 1"), tab.bounding_box(css(".trials")))
  expect field.x + field.width < panel.x + panel.width
  solvents = tab.bounding_boxes(css(".trials td:nth-child(5) .tag"))
  expect solvents.all(box => box.x == solvents[0].x)
  tab.resize(390, 800)
  expect not tab.overflows_horizontally(css("html")) and not tab.overflows_horizontally(css(".map"))
  tab.click("Edit C4")
  expect not tab.overflows_horizontally(css("dialog"))
}

test "a trial with long names shows whole, and its number stays in sight as a result is typed" {
  set_time_limit(3m)
  tab = open_with_long_names(each(1280, 390))
  tab.click("Trial 1 completed")
  if each(true, false) { set_reactor(tab, "4", ["Temperature"]) }
  tab.type("Result of trial 1", result)
  number = tab.bounding_box(css(".tick.is-done"))
  expect number.x > 0 and 0 <= number.y < 800 - number.height
  click_each(tab, ["Add clause", "Then Metal Ni", "Save clause"])
  expect tab.texts(css(".trials tr:has(.is-done) :is(.tag, .badge)"))
    == ["Ni", "Activated carbon (Norit SX Ultra)", "140 °C", "Toluene", "Breaks C7"]
  expect tab.value("Result of trial 1") == result
  expect_nothing_cut_off(tab)
  expect tab.bounding_boxes(css(".trials .tag", text: "2-methyltetrahydrofuran"))
    .all(box => box.height < 30)
}

test "a trial with the longest names shows whole, in any number of factors" {
  set_time_limit(3m)
  var factors = factors_of(List.filled(each(2, 6), 2))
  for edit factor in factors {
    factor.name = factor.name.pad_end(40, fill: 'W')
    for edit setting in factor.settings { setting.name = setting.name.pad_end(40, fill: 'W') }
  }

  study = Study {
    title: "Long",
    reactor: Reactor { vials: 96, shared: [1] },
    factors,
    clauses: List.filled_by(12, at => forbid(at + 1, [[10]], [20])),
    completed: [Trial { number: 1000, settings: [10, 20], result: "W".repeat(200) }],
  }

  tab = open_with_study(study)
  for width in [1280, 1024, 800, 390] {
    tab.resize(width, 800)
    expect_nothing_cut_off(tab)
  }

  print(tab)
  expect_nothing_cut_off(tab)
}

test "a result's field grows with its text, which stays one paragraph" {
  set_time_limit(2m)
  tab = open_tab("/")
  tab.resize(390, 800)
  tab.click("Trial 1 completed")
  line = tab.bounding_box("Result of trial 1").height
  tab.type("Result of trial 1", "{result}\n".repeat(30))
  expect tab.bounding_box("Result of trial 1").height > 15 * line
  tab.hover("Trial 2 completed")
  expect tab.bounding_box("Result of trial 1").y < 0 <= tab.bounding_box(css(".tick.is-done")).y
  tab.press("enter")
  tab.reload()
  expect tab.value("Result of trial 1") == "{result} ".repeat(30)
}

test "a phone has no columns, so it says which factor wasn't recorded" {
  tab = open_tab("/")
  tab.resize(1280, 800)
  tab.click("Trial 1 completed")
  add_factor(tab, "Base", ["KOH"])
  expect_nothing_cut_off(tab)
  expect tab.is_visible("not recorded") and not tab.is_visible("Base:")
  tab.resize(390, 800)
  expect tab.is_visible("not recorded") and tab.is_visible("Base:")
}

// The lines of one vial's settings are 5 px apart, and two vials are well over twice as far.
fn expect_set_apart(tab: BrowserTab, vial: Str) {
  settings = tab.bounding_boxes(css("{vial} .trial-label"))
  expect settings.size == 4
  for at in 1..4 {
    expect settings[at].y - (settings[at - 1].y + settings[at - 1].height) > 12
  }
}

test "each vial's settings are set apart from the next one's, on paper too" {
  set_time_limit(3m)
  (width, is_paper) = each((1280, false), (390, false), (715, true))
  tab = open_with_long_names(width)
  fix_list(tab)
  tab.set_printing(is_paper)
  expect tab.texts(css(".batch:nth-child(3) b")) == ["2", "3", "5", "13"]
  expect_set_apart(tab, ".batch:nth-child(3) li")
  tab.set_printing(false)
  click_each(tab, ["Start planned batch 3", "Finish B1"])
  wait(1s)
  expect_set_apart(tab, "dialog label")
}

test "Skip, Restore and a skipped trial need no sideways scrolling, and only the trial is printed" {
  set_time_limit(3m)
  width = each(1280, 390)
  tab = open_with_long_names(width)
  fix_list(tab)
  tab.click("Skip trial 18")
  skipped: List<Text> = ["18 Pt Activated carbon (Norit SX Ultra) 140 °C Toluene"]
  expect skipped_shown(tab) == skipped and tab.is_visible("Restore trial 18")
  buttons = tab.bounding_boxes(css(".skip, .skipped button"))
  expect buttons.size == 19 + 1 and buttons.all(box => 0 < box.x and box.x + box.width < F64(width))
  expect_nothing_cut_off(tab)
  print(tab)
  expect skipped_shown(tab) == skipped
  expect not tab.is_visible("Restore trial 18") and not tab.is_visible("Skip trial 1")
  expect_nothing_cut_off(tab)
}
