// What happens to work in hand when the tab is reloaded or closed.
import test_tabs { open_tab }
import ./helpers/acting { click_each }
import ./helpers/edit_kinds { Edit, begin, entered, finish }
import ./helpers/storing { open_with_study }
import ./helpers/studies { shared_study }

with test_tabs

test "a result that's typed without Enter lasts through a reload" {
  tab = open_tab("/")
  tab.click("Trial 1 completed")
  tab.type("Result of trial 1", "71%")
  tab.reload()
  expect tab.value("Result of trial 1") == "71%"
}

test "the browser asks before it drops a completed trial that it couldn't store" {
  tab = open_tab("/")
  tab.set_storage_full(true)
  tab.click("Trial 1 completed")
  tab.reload()
  expect tab.browser_messages() == ["Leave site?"]
}

type Stage = unfinished | unstored | saved

test "a reload asks first just if an edit isn't saved yet" {
  set_time_limit(2m)
  (kind, stage) = (each(Edit.all), each(Stage.all))

  // Nothing is entered before the last step of these.
  if stage == :unfinished and kind is :switch_clause | :reopen | :replace { return }
  (tab, undisturbed) =
    (open_with_study(shared_study()), open_with_study(shared_study(), browser: "undisturbed"))
  finish(undisturbed, kind, begin(undisturbed, kind, "Mine"))
  tab.set_storage_full(stage == :unstored)
  control = begin(tab, kind, "Mine")
  if stage != :unfinished { finish(tab, kind, control) }
  tab.reload()
  expect tab.browser_messages().has("Leave site?") == (stage != :saved)
  is_kept = stage == :saved or (stage == :unfinished and kind is :retitle | :note_result)
  expect (entered(tab) == entered(undisturbed)) == is_kept
}

test "a dialog holds up a reload only once something has been picked in it" {
  set_time_limit(2m)
  tab = open_tab("/")
  for opener in [
    "Add factor", "Edit Metal", "Add clause", "Edit C1", "Record a trial", "Add reactor",
  ] {
    tab.click(opener)
    tab.reload()
  }

  expect tab.browser_messages() == []
  click_each(tab, ["Record a trial", "Metal was Pd"])
  tab.reload()
  expect tab.browser_messages() == ["Leave site?"]
}

test "typing is saved when the tab is hidden, since a phone may then discard it" {
  tab = open_with_study(shared_study())
  tab.type("Result of trial 1", "71%")
  tab.hide()
  expect entered(tab).completed[0].result == "71%"
}

test "the browser asks if typing can't be saved on the way out" {
  (tab, other) = (open_with_study(shared_study()), open_tab("/"))
  tab.type("Result of trial 1", "71%")
  if each(true, false) {
    tab.set_storage_full(true)
  } else {
    finish(other, :note_result, begin(other, :note_result, "tar"))
  }

  tab.reload()
  expect tab.browser_messages() == ["Leave site?"]
}

test "changes that couldn't be stored add up, and are stored once there's room" {
  tab = open_tab("/")
  tab.click("Trial 1 completed")
  tab.set_storage_full(true)
  click_each(tab, ["Trial 2 completed", "Trial 3 completed"])
  tab.set_storage_full(false)
  tab.click("Trial 4 completed")
  tab.reload()
  expect entered(tab).completed.size == 4 and tab.browser_messages() == []
}
