// The trials as rows and columns for a data table.
import fields
import extra/data_table { Column, column }
import ../rules/checks { most_factors }
import ../rules/coverage { new_pair_counts }
import ../rules/factors { Factor, Id }
import ../rules/study { Study, Trial }

// A trial that was ticked without having been started in a batch has none.
pub type Stage = to_run | running(batch: Int) | completed(batch: Int?)

// A table sorts by its rows' fields, and not by the items of a list. So there's a field for each of
// the `most_factors`, which holds that setting's place in the team's order.
pub data TrialRow {
  number: Int,
  settings: List<Id>,
  stage: Stage,
  is_marked: Bool,
  new_pairs: Int,
  result: Text,
  factor_0: Text,
  factor_1: Text,
  factor_2: Text,
  factor_3: Text,
  factor_4: Text,
  factor_5: Text,
}

pub TrialRow is fields.Fields

// The completed and running trials come first, so their pairs are never new in a trial to run.
pub fn trial_rows(study: Study, to_run: [Trial]) -> List<TrialRow> {
  trials = study.completed + study.running + to_run
  counts = new_pair_counts(trials.map(trial => trial.settings))
  rows = List.filled_by(trials.size, at => {
    (trial, is_done) = (trials[at], at < study.completed.size)

    // This stops compiling if `most_factors` changes, until the row has as many fields.
    [factor_0, factor_1, factor_2, factor_3, factor_4, factor_5] =
      setting_places(study.factors, trial.settings)
    TrialRow {
      number: trial.number,
      settings: trial.settings,
      stage: stage_of(trial, is_done),
      is_marked: not is_done and study.is_marked(trial),
      new_pairs: counts[at],
      result: trial.result,
      factor_0,
      factor_1,
      factor_2,
      factor_3,
      factor_4,
      factor_5,
    }
  })

  // The table leaves rows that tie in this order.
  rows.sorted_by(row => row.number)
}

fn stage_of(trial: Trial, is_done: Bool) -> Stage {
  if is_done { return :completed(trial.batch) }
  :running(trial.batch else return :to_run)
}

// A place is text, since a column of numbers would be aligned to the right. A setting that wasn't
// recorded follows the last.
fn setting_places(factors: [Factor], ids: [Id]) -> [Text; most_factors] {
  var places: [Text; most_factors] = [""; most_factors]
  for at, factor in factors {
    place = factor.settings.find_where(setting => ids.has(setting.id)) else factor.settings.size
    places[at] = place.zero_pad(2)
  }

  places
}

pub fn trial_columns(factors: [Factor]) -> List<Column> {
  var columns: List<Column> = [column("number", "Trial")]
  for at, factor in factors { columns.push(column("factor_{at}", factor.name)) }
  columns + [column("new_pairs", "New pairs"), column("result", "Result")]
}

pub fn factor_in_column(field: Str, factors: [Factor]) -> read Factor? {
  factors.get(try (try field.strip_prefix("factor_")).to_int())
}

// About how many letters wide each factor's column is, with its padding, if no name wraps. The
// columns that a study doesn't use have no width.
pub fn column_letters(factors: [Factor]) -> [Int; most_factors] {
  var letters = [0; most_factors]
  for at, factor in factors {
    longest = factor.settings.map(setting => setting.name.char_count()).max() else 0
    letters[at] = max(longest, factor.name.char_count()) + 4
  }

  letters
}

// The trial as it would be on the list of those to run.
pub fn TrialRow.trial(self) -> Trial { Trial { number: @number, settings: @settings } }
