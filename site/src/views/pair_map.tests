import test_tabs { css, open_tab }
import ../helpers/acting { click_each }
import ../helpers/reading { figures, trials_shown }

with test_tabs

test "each square names the first trial with its pair, or says how it's ruled out" {
  tab = open_tab("/")
  trials = trials_shown(tab)
  for metal in ["Pd", "Pt"] {
    for solvent in ["Water", "Ethanol", "Toluene", "THF"] {
      at = trials.find_where(trial => trial[0] == metal and trial[3] == solvent)
        else panic("missing")
      expect tab.texts("{metal} + {solvent}") == ["{at + 1}"]
    }
  }

  expect tab.texts("Resin + 180 °C") == ["×"] and tab.texts("Ni + Resin") == ["!"]
  expect ["planned", "direct", "indirect", "run"].map(kind => tab.count(css(".map .{kind}")))
    == [83, 10, 3, 0]
}

test "the squares lie under and beside their settings' names" {
  tab = open_tab("/")
  square = tab.bounding_box("Titania + 100 °C")
  expect (square.x - tab.bounding_box(css(".across span", text: "100 °C")).x).abs() < 1
  expect (square.y - tab.bounding_box(css(".down span", text: "Titania")).y).abs() < 1
}

test "a completed trial's pairs still count once a clause forbids its metal" {
  tab = open_tab("/")
  at = trials_shown(tab).find_last_where(trial => trial[0] == "Pt") else panic("missing")
  tab.click("Trial {at + 1} completed")
  expect tab.texts(css(".map .run")) == List.filled(6, "{at + 1}")
  click_each(tab, ["Add clause", "Then Metal Pt", "Save clause"])
  expect figures(tab)[3] == "6 of {83 - 12 + 3}"
  expect tab.count(css(".map .run")) == 3 and tab.count(css(".map .run_but_ruled_out")) == 3
  expect tab.screen().contains("Still possible: 71 of 96.")
}

test "the arrow keys move across blocks, and stop at the staircase's edge" {
  tab = open_tab("/")
  tab.click("Ni + THF")
  tab.press("right")
  expect tab.is_focused("Ni + 60 °C")
  for _ in 0..6 { tab.press("down") }
  expect tab.is_focused("Resin + 60 °C")
  expect tab.attribute("Resin + 60 °C", "aria-pressed") == "true"
}
