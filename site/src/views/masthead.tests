import test_tabs { open_tab }
import ../helpers/acting { enter }

with test_tabs

test "the title can be changed, but not left blank" {
  tab = open_tab("/")
  for title in ["Coupling screen", " "] { enter(tab, "Study title", title) }

  expect tab.is_visible("The study needs a title.")
  expect tab.value("Study title") == "Coupling screen"
}
