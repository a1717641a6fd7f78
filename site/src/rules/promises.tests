// Makes every kind of edit at random, in studies of up to six factors, and compares the study with
// a notebook that's kept by hand. Unlike the proofs, this shows that fair edits are accepted.
import json
import random
import ./checks { read_study }
import ./clauses { Clause }
import ./factors { Factor, Setting }
import ./reactor { Reactor }
import ./samples { factors_of, forbid, need }
import ./study { settings_of }

type Step =
  | tick
  | record
  | note
  | reopen
  | shorten
  | issue_sheet
  | retitle
  | add_clause
  | switch_clause
  | remove_clause
  | add_factor
  | remove_factor
  | add_setting
  | remove_setting
  | reorder_settings
  | undo
  | set_reactor
  | start_batch
  | finish_batch
  | tick_running
  | skip
  | restore
  | record_skipped
  | corner_skipped

type FactorCount = Int where 2 <= it <= 6

// `labels` has the settings behind each number that has been shown since work began.
data Notebook {
  completed: List<Trial> = [],
  running: List<Trial> = [],
  skipped: List<Trial> = [],
  marked: List<Int> = [],
  batches: Int = 0,
  has_begun: Bool = false,
  has_sheet: Bool = false,
  labels: Map<Int, List<Id>> = Map(),
}

test "edits agree with a notebook" (count: FactorCount, steps: [Step; 20], seed: u32) {
  set_time_limit(3m)
  var rng = random.new(seed), notebook = Notebook {}, versions = List<(Study, Notebook)>()
  var study = Study { title: "Sample", factors: factors_of(List.filled(count, 2)) }
  openings: List<List<Step>> = [
    [:add_clause, :tick],
    [:add_clause, :issue_sheet],
    [:add_clause, :set_reactor, :start_batch],
    [:set_reactor, :start_batch, :start_batch, :add_clause],
    [:skip, :skip, :add_clause, :skip],
    [:set_reactor, :skip] + List.filled(count - 2, Step.corner_skipped),
  ]
  for step in openings[seed % 6] + steps.list() {
    if step == :undo {
      (version, page) = versions.pop() else continue
      study = version.in_place_of(study)

      // Undo doesn't peel the labels off the vials, unless it goes back to before work began.
      notebook = if page.has_begun { Notebook { ..page, labels: notebook.labels } } else { page }
    } else {
      change = change_for(step, study, edit rng) else continue
      if removes_what_is_needed(study, change) {
        expect changed(study, change) fails _
        continue
      }

      next = changed(study, change)
      expect_continuity(study, next, change)
      if (notebook.has_begun or change is :complete(_) | :issue_sheet | :start_batch(_) | :skip(_))
          and change != :shorten {
        expect_mended(study, next, change)
      }

      versions.push((study, notebook))

      // Undo doesn't go back past the first sheet.
      if change == :issue_sheet and not notebook.has_sheet { versions.clear() }
      notebook.write(change, next)
      notebook.review_skips(next)
      study = next
    }

    expect study.completed == notebook.completed and study.running == notebook.running
    expect study.skipped == notebook.skipped
    expect study.was_skipped.sorted() == notebook.marked.sorted()
    for trial in study.running + to_run(study) {
      expect study.is_marked(trial) == notebook.marked.has(trial.number)
    }

    expect not notebook.skipped.any(trial => study.plan().proposed.has(trial.settings))
    expect_batches(study)
    expect read_study(json.encode(study)) == study
    expect_figures(study)
    if not notebook.has_begun { continue }
    for trial in shown(study) + study.skipped {
      expect notebook.labels.get_or_insert(trial.number, trial.settings) == trial.settings
    }
  }
}

fn Notebook.write(edit self, change: Change, next: Study) {
  match change {
    :complete(settings) => {
      unplanned = Trial { number: next.completed[@completed.size].number, settings }
      @completed.push(@running.first_where(trial => trial.settings == settings) else unplanned)
      @running.retain(trial => trial.settings != settings)
      @skipped.retain(trial => trial.settings != settings)
      @has_begun = true
    }
    :start_batch(trials) => {
      @batches += 1
      for trial in trials { @running.push(Trial { ..trial, batch: @batches }) }
      @has_begun = true
    }
    :finish_batch(batch, failed) => for trial in replace(edit @running, []) {
      if trial.batch != batch {
        @running.push(trial)
      } else if not failed.has(trial.number) {
        @completed.push(trial)
      }
    }
    :skip(trial) => {
      @skipped.push(trial)
      @has_begun = true
    }
    :restore(trial) => @skipped.retain(other => other != trial)
    :issue_sheet => (@has_begun, @has_sheet) = (true, true)
    :note_result(number, text) => for edit trial in @completed {
      if trial.number == number { trial.result = text }
    }
    :reopen(number) => @completed.retain(trial => trial.number != number)
    else => {}
  }
}

// A skip is forgotten if its trial no longer fits. One gives way only if a pair would otherwise
// have no trial, even with the others that gave way. Its trial is then marked, until it's neither
// to run nor running.
fn Notebook.review_skips(edit self, next: Study) {
  grid = all_combinations(next.factors)
  @skipped.retain(trial => grid.has(trial.settings))
  returned = @skipped.filter(trial => next.listed.has(trial))
  @skipped.retain(trial => not returned.has(trial))
  for trial in returned {
    expect costs_a_pair(Study { ..next, skipped: @skipped }, trial)
    @marked.push(trial.number)
  }

  @marked.retain(number => (next.running + next.listed).any(trial => trial.number == number))
}

// Whether fewer pairs could ever be run if this trial were skipped too.
fn costs_a_pair(study: Study, trial: Trial) -> Bool {
  open = all_combinations(study.factors)
    .filter(ids => is_permitted(study.clauses, ids) and not settings_of(study.skipped).has(ids))
  within_reach = settings_of(study.completed + study.running) + open
  pair_count(within_reach.filter(ids => ids != trial.settings)) < pair_count(within_reach)
}

fn shown(study: Study) -> List<Trial> { study.completed + study.running + to_run(study) }

fn to_run(study: Study) -> List<Trial> { study.numbered(study.plan().proposed) }

// A setting's id tells its factor.
fn expect_batches(study: Study) {
  reactor = study.reactor else return
  trials = to_run(study)
  batches = batches_for(study, trials)
  expect trials.all(trial => batches.count(batch => batch.has(trial)) == 1)
  expect batches.sum(batch => batch.size) == trials.size
  for batch in batches {
    shared = batch.map(trial => trial.settings.filter(id => reactor.shared.has(id / 10)))
    expect batch.size <= reactor.vials and Set.of(shared).size == 1
    expect shared[0].size == reactor.shared.size
  }
}

fn expect_continuity(study: Study, next: Study, change: Change) {
  expect shown(next) == next.completed + next.running + next.listed
  if not study.has_begun() { return }
  for trial in shown(study) + study.skipped {
    same = (next.completed + next.running + next.listed + next.skipped).first_where(
      other => other.settings == trial.settings
    ) else continue
    expect same.number == trial.number
  }

  if change is :reopen(_) { return }
  counted = coverage_of(next).run
  expect coverage_of(study).run.all(pair => counted.has(pair))
}

// What's still permitted stays, and each trial that's added has a pair that no other has.
fn expect_mended(study: Study, next: Study, change: Change) {
  grid = all_combinations(next.factors)
  var before = shown(study).filter(trial => change != :skip(trial))
  if change is :restore(trial) { before.push(trial) }
  after = shown(next)
  for trial in before {
    if grid.has(trial.settings) and is_permitted(next.clauses, trial.settings) {
      expect after.any(other => other.number == trial.number and other.settings == trial.settings)
    }
  }

  pairs = pair_count(settings_of(after))
  for trial in next.listed {
    if before.any(other => other.number == trial.number) { continue }
    expect pair_count(settings_of(after.filter(other => other != trial))) < pairs
  }
}

fn expect_figures(study: Study) {
  permitted = all_combinations(study.factors).filter(ids => is_permitted(study.clauses, ids))
  completed = study.completed.map(trial => trial.settings)
  coverage = coverage_of(study)
  expect coverage.run.size == pair_count(completed)
  expect coverage.goal() == pair_count(completed + permitted)

  // A running trial may have pairs that are now ruled out, and those don't count yet.
  running = settings_of(study.running)
  expect pair_count(completed + running + permitted) == pair_count(settings_of(shown(study)))
  expect coverage.unstarted.size
    == pair_count(settings_of(shown(study))) - pair_count(completed + running)
  expect to_run(study).all(trial => permitted.has(trial.settings))
  expect coverage.fewest_trials(study.factors) <= study.plan().proposed.size
}

fn pair_count(trials: [List<Id>]) -> Int {
  var pairs = Set<Pair>()
  for trial in trials {
    for a in trial {
      for b in trial {
        if a < b { pairs.add((a, b)) }
      }
    }
  }

  pairs.size
}

// Of the edits that are made here, these are the only ones to refuse.
fn removes_what_is_needed(study: Study, change: Change) -> Bool {
  needed = (study.completed + study.running).flat_map(trial => trial.settings)
    + study.clauses.flat_map(
      clause => clause.then.settings + clause.when.flat_map(side => side.settings)
    )
  match change {
    :skip(trial) => costs_a_pair(study, trial)
    :remove_factor(factor) => needed.any(id => id / 10 == factor)
    :replace_factor(factor) =>
      factor.settings.is_empty() or needed.any(id => id / 10 == factor.id and not factor.has(id))
    else => false
  }
}

// Returns none if the study has nothing to take this step on.
fn change_for(step: Step, study: Study, edit rng: random.Rng) -> Change? {
  var factor = try pick(study.factors, edit rng)
  match step {
    :tick => :complete(try pick(study.plan().proposed, edit rng))
    :record => {
      settings = try pick(all_combinations(study.factors), edit rng)
      if study.completed.any(trial => trial.settings == settings) { return none }
      :complete(settings)
    }
    :note => :note_result((try pick(study.completed, edit rng)).number, "{rng.below(100)}%")
    :reopen => :reopen((try pick(study.completed, edit rng)).number)
    :shorten => :shorten
    :issue_sheet => :issue_sheet
    :undo => none
    :set_reactor => {
      if study.reactor is not none and rng.below(3) == 0 { return :set_reactor(none) }
      shared = study.factors.map(other => other.id).filter(_ => rng.below(3) == 0)
      :set_reactor(Reactor { vials: 2 + rng.below(3), shared })
    }
    :start_batch => :start_batch(try pick(batches_for(study, to_run(study)), edit rng))
    :finish_batch => {
      batch = try (try pick(study.running, edit rng)).batch
      failed = study.running.filter(trial => trial.batch == batch and rng.below(2) == 0)
      :finish_batch(batch, failed.map(trial => trial.number))
    }
    :tick_running => :complete((try pick(study.running, edit rng)).settings)
    :skip => :skip(try pick(to_run(study), edit rng))
    :restore => :restore(try pick(study.skipped, edit rng))
    :record_skipped => :complete((try pick(study.skipped, edit rng)).settings)
    :corner_skipped => {
      // Once there's such a clause for each later factor, only this trial has its first pair.
      ids = (try study.skipped.first()).settings
      needs = ids[min(2, ids.size)..].map(id => need(1, [[ids[0]], [ids[1]]], [id]))
      :add_clause(
        try needs.first_where(
          new => not study.clauses.any(had => Clause { ..had, number: 1 } == new)
        )
      )
    }
    :retitle => :retitle("Screen {rng.below(100)}")
    :add_clause => :add_clause(random_clause(study.factors, edit rng))
    :switch_clause => {
      clause = try pick(study.clauses, edit rng)
      :replace_clause(Clause { ..clause, is_on: not clause.is_on })
    }
    :remove_clause => :remove_clause((try pick(study.clauses, edit rng)).number)
    :add_factor => :add_factor(
      try factors_of([2; 6]).first_where(new => study.factors.all(other => other.id != new.id))
    )
    :remove_factor => :remove_factor(factor.id)
    :add_setting => {
      id = factor.id * 10 + rng.below(4)
      if factor.has(id) { return none }
      factor.settings.push(Setting { id, name: "S{id}" })
      :replace_factor(factor)
    }
    :remove_setting => {
      factor.settings.remove(rng.below(factor.settings.size))
      :replace_factor(factor)
    }
    :reorder_settings => {
      factor.settings.reverse()
      :replace_factor(factor)
    }
  }
}

fn random_clause(factors: [Factor], edit rng: random.Rng) -> Clause {
  var sides = List<List<Id>>()
  for factor in factors {
    sides.push([factor.settings[rng.below(factor.settings.size)].id])
  }

  rng.shuffle(edit sides)
  sides.truncate(1 + rng.below(3))
  if rng.below(2) == 0 { need(1, sides[1..], sides[0]) } else { forbid(1, sides[1..], sides[0]) }
}

fn pick<T: Copy + Owned>(items: [T], edit rng: random.Rng) -> T? {
  if items.is_empty() { none } else { items[rng.below(items.size)] }
}
