// The trials as a spreadsheet, to take to the bench.
import csv
import ./factors { Factor }
import ./study { Trial }

pub fn trial_sheet(factors: [Factor], completed: [Trial], to_run: [Trial]) -> Text {
  var sheet = csv.Writer.for_people(',')
  sheet.write_cell("Trial")
  for factor in factors { sheet.write_cell(factor.name) }
  sheet.write_cell("Status")
  sheet.write_cell("Result")
  sheet.end_row()

  for trial in (completed + to_run).sorted_by(trial => trial.number) {
    sheet.write_cell("{trial.number}")
    for factor in factors { sheet.write_cell(factor.name_in(trial.settings) else "") }
    sheet.write_cell(if completed.has(trial) { "completed" } else { "to run" })
    sheet.write_cell(trial.result)
    sheet.end_row()
  }

  // Without this mark, Excel would garble "°C".
  "\u{feff}{sheet.take_text()}"
}
