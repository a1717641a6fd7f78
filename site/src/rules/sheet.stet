// The trials as a spreadsheet, to take to the bench.
import csv
import ./factors { Factor }
import ./study { Trial }

pub fn trial_sheet(factors: [Factor], completed: [Trial], to_run: [Trial]) -> Text {
  // Without this mark, Excel would garble "°C".
  var sheet = "\u{feff}"
  sheet.add(row_of(["Trial"] + factors.map(factor => factor.name) + ["Status", "Result"]))
  for trial in (completed + to_run).sorted_by(trial => trial.number) {
    settings: List<Text> = factors.map(factor => factor.name_in(trial.settings) else "")
    status = if completed.has(trial) { "completed" } else { "to run" }
    sheet.add(row_of(["{trial.number}"] + settings + [status, trial.result]))
  }

  sheet
}

// A spreadsheet would take 3:1 for a time and 3-4 for a date, unless they're written as words. One
// column can have both words and numbers, so each row has a writer of its own.
fn row_of(cells: List<Text>) -> Text {
  columns = cells.map(cell => if is_number(cell) { csv.ColumnFormat.general } else { :words })
  var row = csv.Writer.for_people(',', columns: columns)
  row.write_row(cells)
  row.take_text()
}

// Accepts -78, 0.5, 0,5 and 71%, but not a code such as 007 or 1E5.
fn is_number(cell: Str) -> Bool {
  unsigned = cell.strip_prefix("-") else cell
  digits = (unsigned.strip_suffix("%") else unsigned).replace(",", ".")
  (whole, fraction) = digits.cut('.')
  [whole, fraction else ""].all(part => part.bytes.all(byte => byte.is_digit()))
    and (whole == "0" or not whole.starts_with("0"))
}
