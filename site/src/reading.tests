// Helpers for the page tests, which mostly read figures and lists back from the page.
import csv
import test_tabs { BrowserTab, css }

// The combinations, those permitted, the trials to run and the pairs covered.
pub fn figures(tab: BrowserTab) -> List<Text> { tab.texts(css(".summary .figure")) }

// The names of the settings in each row of the trial list.
pub fn trials_shown(tab: BrowserTab, factors: Int = 4) -> List<List<Text>> {
  names = tab.texts(css(".trials td .tag"))
  List.filled_by(names.size / factors, row => names[row * factors..(row + 1) * factors].list())
}

pub fn numbers_shown(tab: BrowserTab) -> List<Int> {
  tab.texts(css(".trials .tick")).map(text => text.to_int() else panic("{text} isn't a number"))
}

// Each row of the example's trial list as it would go on a vial, as in "2 Pd Resin 100 °C THF".
pub fn labels_shown(tab: BrowserTab) -> List<Text> {
  (numbers, trials) = (numbers_shown(tab), trials_shown(tab))
  List.filled_by(numbers.size, at => "{numbers[at]} {trials[at].join(" ")}")
}

pub fn pairs_among(trials: [List<Text>]) -> Set<(Text, Text)> {
  var pairs = Set<(Text, Text)>()
  for trial in trials {
    for later, b in trial {
      for a in trial[..later] { pairs.add((a, copy b)) }
    }
  }

  pairs
}

pub fn click_each(tab: BrowserTab, targets: [Str]) {
  for target in targets { tab.click(target) }
}

pub fn open_file(tab: BrowserTab, contents: [u8]) {
  tab.add_file("study.json", "application/json", contents)
  tab.type(css("#study-file"), "study.json")
}

pub fn add_factor(tab: BrowserTab, name: Str, settings: [Str]) {
  tab.click("Add factor")
  tab.type("Factor name", name)
  for at, setting in settings {
    tab.type("Setting {at + 1}", setting)
    tab.press("enter")
  }

  tab.click("Save factor")
}

pub fn fill_in_trial(tab: BrowserTab, settings: [Str]) {
  tab.click("Record a trial")
  for at, factor in ["Metal", "Support", "Temperature", "Solvent"] {
    tab.click("{factor} was {settings[at]}")
  }
}

pub fn set_reactor(tab: BrowserTab, vials: Str, shared: [Str]) {
  tab.click(css(".reactor header button"))
  tab.type("Vials", vials)
  for factor in tab.texts(css("dialog fieldset label")) {
    if tab.is_checked("Share {factor}") != shared.has(factor) { tab.click("Share {factor}") }
  }

  tab.click("Save reactor")
}

// The example with its numbers fixed by a sheet, and then a reactor.
pub fn fix_list(tab: BrowserTab) {
  tab.click("Download CSV")
  set_reactor(tab, "4", ["Temperature"])
}

// Each planned batch's shared settings and trials, as in "60 °C: 4 10 12 17".
pub fn planned_shown(tab: BrowserTab) -> List<Text> { batches_shown(tab, ".is-planned") }

pub fn running_shown(tab: BrowserTab) -> List<Text> {
  names = tab.texts(css(".is-running h3"))
  batches = batches_shown(tab, ".is-running")
  List.filled_by(names.size, at => "{names[at]} {batches[at]}")
}

// The badges in one trial's row.
pub fn badges_of(tab: BrowserTab, trial: Int) -> List<Text> {
  tab.texts(css(`.trials tr:has([aria-label="Trial ` + "{trial}" + ` completed"]) .badge`))
}

fn batches_shown(tab: BrowserTab, kind: Str) -> List<Text> {
  List.filled_by(tab.count(css(".batch{kind}")), at => {
    card = ".batch:nth-child({at + 1} of {kind})"
    shared = tab.texts(css("{card} header .tag")).join(" ")
    "{shared}: {tab.texts(css("{card} b")).join(" ")}"
  })
}

// Each skipped trial with any badge, as in "8 Pd Alumina 180 °C Toluene Breaks C7".
pub fn skipped_shown(tab: BrowserTab) -> List<Text> {
  List.filled_by(tab.count(css(".skipped li")), at => {
    tab.texts(css(".skipped li:nth-child({at + 1}) :is(b, .tag, .badge)")).join(" ")
  })
}

// Each row's status, result and batch, under their headings, so that trial 1 is at 1.
pub fn download_statuses(tab: BrowserTab) -> List<Text> {
  tab.click("Download CSV")
  file = tab.downloads().last() else panic("nothing was downloaded")
  csv.rows(file.text(), ',').map(row => row[5..].join("|"))
}
