// Clicks, typing and reloads at random, which fail if the page panics or hangs.
import test_tabs { open_tab }
import ./helpers/acting { click_each, set_reactor }

with test_tabs

test "clicking and typing at random breaks nothing" {
  set_time_limit(3m)
  open_tab("/").run_random_steps(120)
}

test "random steps break nothing with a batch running and a trial skipped" {
  set_time_limit(3m)
  tab = open_tab("/")
  set_reactor(tab, "4", ["Temperature"])
  click_each(tab, ["Skip trial 1", "Start planned batch 1"])
  tab.run_random_steps(120)
}
