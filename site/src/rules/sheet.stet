// The trials as a spreadsheet, to take to the bench.
import csv
import ./batches { batches_for }
import ./study { Study, Trial }

pub fn trial_sheet(study: Study, to_run: [Trial]) -> Text {
  has_batches = study.reactor is not none or study.batches_started > 0
  planned = batches_for(study, to_run)
  var heading: List<Text> =
    ["Trial"] + study.factors.map(factor => factor.name) + ["Status", "Result"]
  if has_batches { heading.push("Batch") }

  // Without this first character, Excel would garble "°C".
  var sheet = "\u{feff}"
  sheet.add(row_of(heading))
  for trial in (study.completed + study.running + to_run + study.skipped).sorted_by(
    trial => trial.number
  ) {
    settings: List<Text> = study.factors.map(factor => factor.name_in(trial.settings) else "")
    var cells: List<Text> = ["{trial.number}"] + settings + [status_of(trial, study), trial.result]
    if has_batches { cells.push(batch_of(trial, planned)) }
    sheet.add(row_of(cells))
  }

  sheet
}

fn status_of(trial: Trial, study: Study) -> Text {
  if study.completed.has(trial) { return "completed" }
  if study.skipped.has(trial) { return "skipped" }
  stage = if study.running.has(trial) { "running" } else { "to run" }
  if study.is_marked(trial) { "{stage} (was skipped)" } else { stage }
}

fn batch_of(trial: Trial, planned: [List<Trial>]) -> Text {
  if trial.batch is some(batch) { return "B{batch}" }
  at = planned.find_where(batch => batch.has(trial)) else return ""
  "planned {at + 1}"
}

// A spreadsheet would take 3:1 for a time and 3-4 for a date, unless they're written as words. One
// column can have both words and numbers, so each row has a writer of its own.
fn row_of(cells: List<Text>) -> Text {
  columns = cells.map(cell => if is_number(cell) { csv.ColumnFormat.general } else { :words })
  var row = csv.Writer.for_people(',', columns: columns)
  row.write_row(cells)
  row.take_text()
}

// Accepts -78, 0.5, 0,5 and 71%, but not a code such as 007 or 1E5.
fn is_number(cell: Str) -> Bool {
  unsigned = cell.strip_prefix("-") else cell
  digits = (unsigned.strip_suffix("%") else unsigned).replace(",", ".")
  (whole, fraction) = digits.cut('.')
  [whole, fraction else ""].all(part => part.bytes.all(byte => byte.is_digit()))
    and (whole == "0" or not whole.starts_with("0"))
}
