// The trials as rows and columns for a data table.
import fields
import extra/data_table { Column, column }
import ../rules/coverage { new_pair_counts }
import ../rules/factors { Factor, Id }
import ../rules/study { Trial }

// A table sorts only by the fields of its rows, so there's one for each factor that a study can
// have. It holds the setting's place in the team's order, as text, since a column of numbers
// would be aligned to the right.
pub data TrialRow {
  number: Int,
  is_done: Bool,
  batch: Int?,
  settings: List<Id>,
  new_pairs: Int,
  result: Text,
  factor_0: Text,
  factor_1: Text,
  factor_2: Text,
  factor_3: Text,
  factor_4: Text,
  factor_5: Text,
}

pub TrialRow is fields.Fields

// The completed and running trials come first, so their pairs are never new in a trial to run.
pub fn trial_rows(
  factors: [Factor],
  completed: [Trial],
  running: [Trial],
  to_run: [Trial],
) -> List<TrialRow> {
  trials = completed + running + to_run
  counts = new_pair_counts(trials.map(trial => trial.settings))
  rows = List.filled_by(trials.size, at => {
    trial = trials[at]
    TrialRow {
      number: trial.number,
      is_done: at < completed.size,
      batch: trial.batch,
      settings: trial.settings,
      new_pairs: counts[at],
      result: trial.result,
      factor_0: setting_place(factors, 0, trial.settings),
      factor_1: setting_place(factors, 1, trial.settings),
      factor_2: setting_place(factors, 2, trial.settings),
      factor_3: setting_place(factors, 3, trial.settings),
      factor_4: setting_place(factors, 4, trial.settings),
      factor_5: setting_place(factors, 5, trial.settings),
    }
  })

  // The table leaves rows that tie in this order.
  rows.sorted_by(row => row.number)
}

// A setting that wasn't recorded follows the last.
fn setting_place(factors: [Factor], at: Int, ids: [Id]) -> Text {
  factor = factors.get(at) else return ""
  place = factor.settings.find_where(setting => ids.has(setting.id)) else factor.settings.size
  place.zero_pad(2)
}

pub fn trial_columns(factors: [Factor]) -> List<Column> {
  var columns: List<Column> = [column("number", "Trial", cell_class: "card-top")]
  for at, factor in factors { columns.push(column("factor_{at}", factor.name)) }
  columns + [column("new_pairs", "New pairs"), column("result", "Result")]
}

// About how many letters wide each factor's column is, with its padding, if no name wraps.
pub fn column_letters(factors: [Factor]) -> List<Int> {
  factors.map(factor => {
    longest = factor.settings.map(setting => setting.name.char_count()).max() else 0
    max(longest, factor.name.char_count()) + 4
  })
}

// The trial as it would be on the list of those to run.
pub fn TrialRow.trial(self) -> Trial { Trial { number: @number, settings: @settings } }

// Returns the setting that a row has in one of the factors' columns.
pub fn TrialRow.setting_in(self, field: Str, factors: [Factor]) -> Id? {
  factor = try factors.get(try (try field.strip_prefix("factor_")).to_int())
  @settings.first_where(id => factor.has(id))
}
