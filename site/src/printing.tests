// The page at the width of a sheet of paper. test/real_pages.py tests where the sheets break.
import test_tabs { css, open_tab }
import ./helpers/acting { add_factor, fix_list, print }
import ./helpers/storing { open_with_study, store_text }
import ./rules/samples { factors_of }
import ./rules/study { Study, Trial }

with test_tabs

test "a study with six factors prints within the paper, and its words stay whole" {
  set_time_limit(2m)
  tab = open_tab("/")
  if each(true, false) {
    fix_list(tab)
    tab.click("Start planned batch 5")
  }

  add_factor(tab, "Pressure", ["5 bar"])
  add_factor(tab, "Base", ["Triethylamine"])
  tab.click("Trial 1 completed")
  tab.type("Result of trial 1", "71% yield, 93% selectivity, some tar on the walls")
  print(tab)
  expect tab.bounding_boxes(css(".trials .tag")).all(box => box.height < 30)
  expect not tab.overflows_horizontally(css("html"))
}

// Paper can't be scrolled. The last of these has the widest map that's allowed.
test "nothing is cut off on paper, whatever the study's shape" {
  set_time_limit(2m)
  shapes: List<List<Int>> = [[2, 2], [4, 4, 4, 4], [2, 2, 2, 2, 2, 2], [1, 10, 10, 10, 5, 1]]
  (title, result) =
    ("Furfural ".repeat(8) + "screen", "71% yield, with some tar. ".repeat(4) + "Redo")
  study = Study {
    title,
    factors: factors_of(each(shapes)),
    completed: [Trial { number: 100, settings: [10, 20], result }],
  }

  tab = open_with_study(study)
  print(tab)
  expect not tab.overflows_horizontally(css("html, .panel, .map, .square, input, td"))
  expect tab.is_visible(title) and tab.is_visible(result)
}

test "each number prints beside its trial, however far the page was scrolled" {
  tab = open_tab("/")
  print(tab)
  tab.resize(715, 300)
  tab.hover("Trial 19 completed")
  metals = tab.bounding_boxes(css(".trials td:nth-child(2)"))
  expect metals[0].y < 0
  for at, number in tab.bounding_boxes(css(".trials td:first-child")) {
    expect (number.y - metals[at].y).abs() < 1
  }
}

test "the offer of an unreadable study stays off the bench sheet" {
  tab = open_tab("/")
  store_text(tab, "[1, 2")
  print(tab)
  expect not tab.is_visible(css(".unread"))
  tab.set_printing(false)
  expect tab.is_visible(css(".unread"))
}
