// What happens to work in hand when the tab is reloaded or closed.
import test_tabs { open_tab }

with test_tabs

test "a result that's typed without Enter lasts through a reload" {
  tab = open_tab("/")
  tab.click("Trial 1 completed")
  tab.type("Result of trial 1", "71%")
  tab.reload()
  expect tab.value("Result of trial 1") == "71%"
}

test "the browser asks before it drops a completed trial that it couldn't store" {
  tab = open_tab("/")
  tab.set_storage_full(true)
  tab.click("Trial 1 completed")
  tab.reload()
  expect tab.browser_messages() == ["Leave site?"]
}
