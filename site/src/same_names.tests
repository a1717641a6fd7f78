// Settings that have the same name in two factors.
import test_tabs { BrowserTab, css, open_tab }
import ./reading { add_factor, click_each, numbers_shown, set_reactor, trials_shown }

with test_tabs

test "a finding, a batch, a refusal and a skipped trial say which High or Low they mean" {
  set_time_limit(2m)
  tab = open_tab("/")
  expect tab.texts(css(".finding .pair")).has("Ru + Resin")
  click_each(tab, ["Study", "New blank study"])
  for factor in ["Temperature", "Pressure", "Loading"] { add_factor(tab, factor, ["Low", "High"]) }
  click_each(tab, [
    "Add clause",
    "If Temperature is High",
    "Require one of",
    "Then Pressure High",
    "Save clause",
  ])
  click_each(tab, ["Add clause", "If Pressure is High", "Then Loading High", "Save clause"])
  set_reactor(tab, "4", ["Pressure"])
  expect tab.texts(css(".finding .pair")) == ["Temperature High + Loading High"]
  expect tab.texts(css(".batch:nth-child(2) header :is(h3, .tag)"))
    == ["Planned 2", "Pressure High"]
  expect tab.texts(css(".batch:nth-child(2) .vials .tag"))
    == ["Temperature High", "Loading Low", "Temperature Low", "Loading Low"]

  // A sentence or a column's heading names the factor already.
  expect tab.texts(css(".clauses .sentence"))[0] == "If Temperature is High, Pressure must be High"
  row = trials_shown(tab, factors: 3).find(["Low", "Low", "Low"]) else panic("it isn't listed")
  skip = "Skip trial {numbers_shown(tab)[row]}"
  tab.click(skip)
  expect tab.screen().contains("the only trial left that can cover Pressure Low + Loading Low.")
  tab.click("Download CSV")
  expect tab.downloads()[0].text().contains(",Low,Low,Low,to run,")
  click_each(tab, ["Apply C1", "Apply C2", skip])
  expect tab.texts(css(".skipped .tag")) == ["Temperature Low", "Pressure Low", "Loading Low"]
}
