import test_tabs { css, open_tab }
import ../helpers/reading { figures }

with test_tabs

test "each clause reads as a sentence, and says how much it forbids" {
  tab = open_tab("/")
  expect tab.texts(css(".clauses .sentence")) == [
    "If Support is Resin, Temperature must not be 140 °C or 180 °C",
    "If Metal is Ni, Temperature must be 140 °C or 180 °C",
    "If Solvent is THF, Temperature must not be 140 °C or 180 °C",
    "If Support is Alumina and Solvent is Water, Temperature must not be 140 °C or 180 °C",
    "If Metal is Ru, Solvent must be Water or Ethanol",
    "If Support is Resin, Solvent must be Toluene or THF",
  ]
  expect tab.texts(css(".effect")) == [32, 32, 32, 8, 32, 32].map(n => "Forbids {n} combinations")
}

test "switching a clause off brings back what only it forbade" {
  tab = open_tab("/")
  tab.click("Apply C4")
  expect figures(tab)[1] == "134"
  expect tab.is_visible("after 5 clauses") and tab.is_visible("Switched off")
  tab.click("Apply C4")
  expect figures(tab)[1] == "126"
}
