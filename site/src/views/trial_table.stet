// The trials as a table. trial_table.css has its layouts, and this file says which ones fit.
import extra/data_table
import ../state
import ./trial_cells { TrialCell }
import ./trial_rows { column_letters, trial_columns, trial_rows }

// With more letters than this across its settings, a trial's result goes on a line of its own.
const letters_on_screen = 50
const letters_on_paper = 75

pub view TrialTable() {
  // All the trials go on one page, since the columns of a table without pages don't fit their
  // cells.
  var query = data_table.Query { page_size: 100_000 }
  live rows = trial_rows(state.study, state.to_run)
  live columns = trial_columns(state.factors)
  live letters = column_letters(state.factors)
  live table = data_table.table(
    @rows,
    row => "{row.number}",
    @columns,
    @query,
    default_sort: "number",
    on.query: @query = value,
  )

  // On paper, rows with long names don't share a grid, so each is given the same columns. A style
  // can't be built in a loop, so this has a width for each of the `most_factors`, and stops
  // compiling if that changes.
  [a, b, c, d, e, f] = @letters

  <data_table.Table
    table={@table}
    label="Trial list"
    empty="There are no trials."
    cards={false}
    class="trial-table"
    class.fits-screen={@letters.sum() <= letters_on_screen}
    class.fits-paper={@letters.sum() <= letters_on_paper}
    style.--factors="{state.factors.size}"
    style.--paper-columns="minmax(0, {a}ch) minmax(0, {b}ch) minmax(0, {c}ch) minmax(0, {d}ch) minmax(0, {e}ch) minmax(0, {f}ch)"
  >
    view cell(row, field) { <TrialCell row={row} field={field}/> }
  </data_table.Table>
}
