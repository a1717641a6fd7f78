// Settings that have the same name in two factors.
import test_tabs { BrowserTab, css, open_tab }
import ./helpers/acting { add_factor, click_each, set_reactor }
import ./helpers/reading { numbers_shown, trials_shown }
import ./helpers/storing { open_with_study }
import ./rules/reactor { Reactor }
import ./rules/samples { factors_of, forbid, need }
import ./rules/study { Study }

with test_tabs

test "a finding, a batch, a refusal and a skipped trial say which High or Low they mean" {
  set_time_limit(2m)
  tab = open_tab("/")
  expect tab.texts(css(".finding .pair")).has("Ru + Resin")
  click_each(tab, ["Study", "New blank study"])
  for factor in ["Temperature", "Pressure", "Loading"] { add_factor(tab, factor, ["Low", "High"]) }
  click_each(tab, [
    "Add clause",
    "If Temperature is High",
    "Require one of",
    "Then Pressure High",
    "Save clause",
  ])
  click_each(tab, ["Add clause", "If Pressure is High", "Then Loading High", "Save clause"])
  set_reactor(tab, "4", ["Pressure"])
  expect tab.texts(css(".finding .pair")) == ["Temperature High + Loading High"]
  expect tab.texts(css(".batch:nth-child(2) header :is(h3, .tag)"))
    == ["Planned 2", "Pressure High"]
  expect tab.texts(css(".batch:nth-child(2) .vials .tag"))
    == ["Temperature High", "Loading Low", "Temperature Low", "Loading Low"]

  // A sentence or a column's heading names the factor already.
  expect tab.texts(css(".clauses .sentence"))[0] == "If Temperature is High, Pressure must be High"
  row = trials_shown(tab, factors: 3).find(["Low", "Low", "Low"]) else panic("it isn't listed")
  skip = "Skip trial {numbers_shown(tab)[row]}"
  tab.click(skip)
  expect tab.screen().contains("the only trial left that can cover Pressure Low + Loading Low.")
  tab.click("Download CSV")
  expect tab.downloads()[0].text().contains(",Low,Low,Low,to run,")
  click_each(tab, ["Apply C1", "Apply C2", skip])
  expect tab.texts(css(".skipped .tag")) == ["Temperature Low", "Pressure Low", "Loading Low"]
}

// Each naming has the full names of the settings of F1, F2 and F3.
const namings: List<List<List<Text>>> = [
  [["F1 Low", "F1 High", "F1 Top"], ["F2 Low", "F2 High"], ["F3 High", "F3 Top"]],
  [["F1 Low", "Hot", "Top"], ["F2 Low", "F2 High"], ["F3 High", "LOW"]],
]

// The parts of the page where a heading or a sentence names the factor.
const headed = ".choice, .sentence, .axis"

fn short(full: Str) -> Text { full.cut(' ').1 else full }

// Its clauses leave a finding, a setting that no trial can use, and a trial that can't be skipped.
fn study_named(naming: [List<Text>]) -> Study {
  var factors = factors_of([3, 2, 2])
  for at, names in naming {
    for place, full in names { factors[at].settings[place].name = short(full) }
  }

  clauses = [need(1, [[11, 12]], [21]), forbid(2, [[21]], [31]), need(3, [[12]], [31])].list()
  Study { title: "Sample", factors, clauses, reactor: Reactor { vials: 4, shared: [2] } }
}

// Counts the uses of a shared name that don't have a factor in front.
fn short_uses(texts: [Text], naming: [List<Text>]) -> Int {
  shared = naming.flat_map(names => names).filter(full => full.has(' '))
  var text = texts.join("|")
  for full in shared { text = text.replace(full, "") }
  Set.of(shared.map(full => short(full))).keys().sum(name => text.split_text(name).list().size - 1)
}

fn expect_told_apart(tab: BrowserTab, naming: [List<Text>], named: Str) {
  expect short_uses(tab.texts(css("main")), naming) == short_uses(tab.texts(css(named)), naming)
  for at, names in naming {
    tags = ".tag.tint-{at}"
    expect tab.texts(css("{tags}:not(:is({named}) *)")).all(text => names.has(text))
    expect tab.texts(css(":is({named}) {tags}")).all(text => names.any(full => short(full) == text))
  }
}

test "a shared name has its factor in front just where nothing else names it, all over the page" {
  set_time_limit(3m)
  naming = each(namings)
  tab = open_with_study(study_named(naming))
  named = "{headed}, .trials tbody"
  tour: List<List<Text>> = [
    [css(".unusable summary")],
    ["{naming[0][1]} + {naming[2][1]}"],
    ["Edit C1"],
    ["Cancel", "Record a trial"],
    ["Cancel", "Skip trial 1"],
    ["Apply C1", "Apply C2", "Apply C3", "Skip trial 1", "Start planned batch 1"],
    ["Finish B1"],
    ["Finish batch"],
  ]
  for steps in tour {
    for step in steps { tab.click(step) }
    expect_told_apart(tab, naming, named)
  }

  expect tab.screen().contains("can't be skipped") and tab.is_visible(css(".skipped"))

  // A phone's list has no columns, and paper's has.
  tab.resize(390, 800)
  expect_told_apart(tab, naming, headed)
  expect not tab.overflows_horizontally(css("html"))
  tab.set_printing(true)
  expect_told_apart(tab, naming, named)
}

test "the question before a rename puts the factor in front of a shared name, old or new" {
  tab = open_with_study(study_named(namings[1]))
  click_each(tab, ["Download CSV", "Edit F1"])
  tab.type("Setting 1", "Cold")
  tab.type("Setting 2", "High")
  tab.click("Save factor")
  expect tab.screen().contains("“F1 Low” would become “Cold” in")
  expect tab.screen().contains("“Hot” would become “F1 High” in")
}
