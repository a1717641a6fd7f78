import test_tabs { BrowserTab, css, open_tab }
import ./reading { add_factor }

with test_tabs

// This is about the width of A4 or Letter, inside the margins.
fn print(tab: BrowserTab) {
  tab.resize(715, 1000)
  tab.set_printing(true)
}

test "a study with six factors prints within the paper, and its words stay whole" {
  set_time_limit(2m)
  tab = open_tab("/")
  add_factor(tab, "Pressure", ["5 bar"])
  add_factor(tab, "Base", ["Triethylamine"])
  tab.click("Trial 1 completed")
  print(tab)
  expect tab.bounding_boxes(css(".trials .tag", text: "Triethylamine")).all(box => box.height < 30)
  expect not tab.overflows_horizontally(css("html"))
}
