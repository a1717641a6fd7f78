// The list of trials, to tick off as they're run.
import browser
import icons { Icon }
import extra/data_table
import widgets/toasts
import ../rules/sheet { trial_sheet }
import ../state
import ./record_dialog { RecordDialog }
import ./shorter_offer { ShorterOffer }
import ./skipped_list { SkippedList }
import ./trial_cells { TrialCell }
import ./trial_rows { column_letters, trial_columns, trial_rows }

// With more letters than this across its settings, a trial's result goes on a line of its own.
const letters_on_screen = 50
const letters_on_paper = 75

pub view TrialList() {
  var is_recording = false

  // All the trials go on one page, since the columns of a table without pages don't fit their
  // cells.
  var query = data_table.Query { page_size: 100_000 }
  live rows = trial_rows(state.study, state.to_run)
  live widths = column_letters(state.factors)
  live letters = @widths.sum()
  live columns = trial_columns(state.factors)
  live table = data_table.table(
    @rows,
    row => "{row.number}",
    @columns,
    @query,
    default_sort: "number",
    on.query: @query = value,
  )

  <section
    class="panel trials"
    class.is-crowded={@letters > letters_on_screen}
    class.fits-paper={@letters <= letters_on_paper}
    style.--factors="{state.factors.size}"
    style.--width-0="{@widths.get(0) else 0}ch"
    style.--width-1="{@widths.get(1) else 0}ch"
    style.--width-2="{@widths.get(2) else 0}ch"
    style.--width-3="{@widths.get(3) else 0}ch"
    style.--width-4="{@widths.get(4) else 0}ch"
    style.--width-5="{@widths.get(5) else 0}ch"
    aria-label="Trials"
    tabindex="-1"
  >
    <header>
      <hgroup><h2>"Trials"</h2><p class="verdict">{verdict()}</p></hgroup>
      <div class="row">
        <button class="small" on.click={@is_recording = true}>
          <Icon name={icons.notebook_pen}/>"Record a trial"
        </button>
        <button class="small" on.click={download_sheet()}>
          <Icon name={icons.download}/>"Download CSV"
        </button>
      </div>
    </header>
    <data_table.Table
      table={@table}
      label="Trial list"
      empty="There are no trials."
      cards={false}
      class="unscrolled"
    >
      view cell(row, field) { <TrialCell row={row} field={field}/> }
    </data_table.Table>
    <SkippedList/>
    // A tick can make this come or go, so it's below the rows, where it can't move them.
    <ShorterOffer/>
  </section>
  if @is_recording { <RecordDialog on.close={@is_recording = false}/> }
}

fn download_sheet() {
  state.try_change(:issue_sheet, state.study) catch problem {
    return toasts.show(problem.message, kind: :warning)
  }

  sheet = trial_sheet(state.study, state.to_run)
  Files.download(File([sheet], "{state.study.title}.csv"))
}

fn verdict() -> Text {
  left = state.to_run.size
  if state.plan.permitted.is_empty() { return "The clauses permit no trial." }
  if state.coverage.unstarted.is_empty() {
    so_far = if state.coverage.remaining.is_empty() {
      "has been run"
    } else {
      "has been run or is running"
    }

    rest = left.with_noun("remaining trial is", "remaining trials are")
    if left > 0 { return "Every possible pair {so_far}. The {rest} optional." }
    return "{if state.running.is_empty() { "All done." } else { "Nothing is left to start." }} Every possible pair {so_far}."
  }

  fewest = state.coverage.fewest_trials(state.factors)
  pairs = state.coverage.unstarted.size.with_noun("pair", "pairs")
  covers = "{left.with_noun("trial covers", "trials cover")} the {pairs} still to run."
  if left == fewest {
    "{covers} No list could be shorter."
  } else {
    "{covers} Any list needs at least {fewest}."
  }
}
