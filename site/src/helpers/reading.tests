// Helpers that read figures and lists back from the page, and change nothing.
import test_tabs { BrowserTab, css }

// The combinations, those permitted, the trials to run and the pairs covered.
pub fn figures(tab: BrowserTab) -> List<Text> { tab.texts(css(".summary .figure")) }

// The names of the settings in each row of the trial list.
pub fn trials_shown(tab: BrowserTab, factors: Int = 4) -> List<List<Text>> {
  names = tab.texts(css(".trials td .tag"))
  List.filled_by(names.size / factors, row => names[row * factors..(row + 1) * factors].list())
}

pub fn numbers_shown(tab: BrowserTab) -> List<Int> {
  tab.texts(css(".trials .tick")).map(text => text.to_int() else panic("{text} isn't a number"))
}

// Each row of the example's trial list as it would go on a vial, as in "2 Pd Resin 100 °C THF".
pub fn labels_shown(tab: BrowserTab) -> List<Text> {
  (numbers, trials) = (numbers_shown(tab), trials_shown(tab))
  List.filled_by(numbers.size, at => "{numbers[at]} {trials[at].join(" ")}")
}

pub fn pairs_among(trials: [List<Text>]) -> Set<(Text, Text)> {
  var pairs = Set<(Text, Text)>()
  for trial in trials {
    for later, b in trial {
      for a in trial[..later] { pairs.add((a, copy b)) }
    }
  }

  pairs
}

// Each planned batch's shared settings and trials, as in "60 °C: 4 10 12 17".
pub fn planned_shown(tab: BrowserTab) -> List<Text> { batches_shown(tab, ".is-planned") }

pub fn running_shown(tab: BrowserTab) -> List<Text> {
  names = tab.texts(css(".is-running h3"))
  batches = batches_shown(tab, ".is-running")
  List.filled_by(names.size, at => "{names[at]} {batches[at]}")
}

// The badges in one trial's row.
pub fn badges_of(tab: BrowserTab, trial: Int) -> List<Text> {
  tab.texts(css(`.trials tr:has([aria-label="Trial ` + "{trial}" + ` completed"]) .badge`))
}

fn batches_shown(tab: BrowserTab, kind: Str) -> List<Text> {
  List.filled_by(tab.count(css(".batch{kind}")), at => {
    card = ".batch:nth-child({at + 1} of {kind})"
    shared = tab.texts(css("{card} header .tag")).join(" ")
    "{shared}: {tab.texts(css("{card} b")).join(" ")}"
  })
}

// Each skipped trial with any badge, as in "8 Pd Alumina 180 °C Toluene Breaks C7".
pub fn skipped_shown(tab: BrowserTab) -> List<Text> {
  List.filled_by(tab.count(css(".skipped li")), at => {
    tab.texts(css(".skipped li:nth-child({at + 1}) :is(b, .tag, .badge)")).join(" ")
  })
}
