import test_tabs { BrowserTab, css, open_tab }
import ./helpers/storing { store_study, store_text }
import ./helpers/studies { shared_study }

with test_tabs

const damaged = `{"title":"x`

fn open_with(key: Str, text: Str) -> BrowserTab {
  tab = open_tab("/")
  tab.store(:unsent, key, text, is_heard: false)
  tab.reload()
  tab
}

// Downloads each text that's on offer.
fn offered(tab: BrowserTab) -> List<Text> {
  before = tab.downloads().size
  for at in 0..tab.count(css(".unread")) {
    tab.click(css(".unread:nth-of-type({at + 1}) button", text: "Download the saved text"))
  }

  tab.downloads()[before..].map(file => file.text())
}

fn dismiss_first(tab: BrowserTab) {
  tab.click(css(".unread:first-of-type button", text: "Dismiss"))
}

test "damaged storage is reported" {
  tab = open_tab("/")
  store_text(tab, "[1, 2")
  expect tab.has_text(css(".alert"), "couldn't be read")
}

test "a study that can't be read is offered until it's dismissed" {
  text = each(damaged, "", " °C\r\n\"é\" ", `{"title": "", "factors": []}`)
  tab = open_with("study", text)
  expect tab.has_text(css(".alert"), "couldn't be read") and offered(tab) == [text]
  tab.click("Trial 1 completed")
  expect offered(tab) == [text]
  tab.reload()
  expect offered(tab) == [text]
  tab.click("Dismiss")
  expect offered(tab) == []
  tab.reload()
  expect offered(tab) == [] and tab.is_checked("Trial 1 completed")
}

test "an unreadable study that's dismissed, before an edit or after, doesn't come back in any tab" {
  tab = open_with("study", damaged)
  other = open_tab("/")
  expect offered(other) == [damaged]
  if each(true, false) { tab.click("Apply C1") }
  tab.click("Dismiss")
  expect offered(tab) == [] and offered(other) == []
  tab.reload()
  tab.click("Trial 1 completed")
  expect offered(tab) == [] and offered(other) == []
}

test "an unreadable study that an earlier version of the page set aside is offered" {
  expect offered(open_with("study.unread", damaged)) == [damaged]
}

test "a second unreadable study doesn't replace the first, and each is dismissed by itself" {
  tab = open_with("study", damaged)
  tab.click("Trial 1 completed")
  store_text(tab, "[1, 2", is_heard: each(true, false))
  tab.click("Apply C1")
  expect offered(tab) == [damaged, "[1, 2"]
  dismiss_first(tab)
  tab.reload()
  expect offered(tab) == ["[1, 2"]
}

test "dismissing an unreadable study doesn't erase one that this tab hasn't heard of" {
  tab = open_with("study", damaged)
  store_study(tab, shared_study(), is_heard: false)
  tab.click("Dismiss")
  tab.reload()
  expect tab.value("Study title") == "Shared" and offered(tab) == []
}

test "while the storage is full, an unreadable study is offered, and dismissing it loses no work" {
  tab = open_with("study", damaged)
  tab.set_storage_full(true)
  tab.click("Trial 1 completed")
  expect offered(tab) == [damaged]
  dismiss_first(tab)
  expect offered(tab) == [] and tab.is_checked("Trial 1 completed")
  tab.set_storage_full(false)
  tab.click("Trial 2 completed")
  tab.reload()
  expect offered(tab) == [] and tab.is_checked("Trial 1 completed")
}
