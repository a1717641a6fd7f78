// The list of trials, to tick off as they're run.
import browser
import icons { Icon }
import extra/data_table
import widgets/dialog
import widgets/toasts
import ../rules/sheet { trial_sheet }
import ../state
import ./record_dialog { RecordDialog }
import ./selection
import ./shorter_offer { ShorterOffer }
import ./skipped_list { SkippedList }
import ./study_field { StudyField }
import ./tags { BreaksBadge, WasSkippedBadge, tint_of }
import ./trial_rows { TrialRow, column_letters, trial_columns, trial_rows }

// With more letters than this across its settings, a trial's result goes on a line of its own.
const letters_on_screen = 50
const letters_on_paper = 75

pub view TrialList() {
  var is_recording = false

  // All the trials go on one page, since the columns of a table without pages don't fit their
  // cells.
  var query = data_table.Query { page_size: 100_000 }
  live rows = trial_rows(state.factors, state.completed, state.running, state.to_run)
  live widths = column_letters(state.factors)
  live letters = @widths.sum()
  live columns = trial_columns(state.factors)
  live table = data_table.table(
    @rows,
    row => "{row.number}",
    @columns,
    @query,
    default_sort: "number",
    on.query: @query = value,
  )

  <section
    class="panel trials"
    class.is-crowded={@letters > letters_on_screen}
    class.fits-paper={@letters <= letters_on_paper}
    style.--factors="{state.factors.size}"
    style.--width-0="{@widths.get(0) else 0}ch"
    style.--width-1="{@widths.get(1) else 0}ch"
    style.--width-2="{@widths.get(2) else 0}ch"
    style.--width-3="{@widths.get(3) else 0}ch"
    style.--width-4="{@widths.get(4) else 0}ch"
    style.--width-5="{@widths.get(5) else 0}ch"
    aria-label="Trials"
    tabindex="-1"
  >
    <header>
      <hgroup><h2>"Trials"</h2><p class="verdict">{verdict()}</p></hgroup>
      <div class="row">
        <button class="small" on.click={@is_recording = true}>
          <Icon name={icons.notebook_pen}/>"Record a trial"
        </button>
        <button class="small" on.click={download_sheet()}>
          <Icon name={icons.download}/>"Download CSV"
        </button>
      </div>
    </header>
    <data_table.Table
      table={@table}
      label="Trial list"
      empty="There are no trials."
      cards={false}
      class="unscrolled"
    >
      view cell(row, field) { <TrialCell row={row} field={field}/> }
    </data_table.Table>
    <SkippedList/>
    // A tick can make this come or go, so it's below the rows, where it can't move them.
    <ShorterOffer/>
  </section>
  if @is_recording { <RecordDialog on.close={@is_recording = false}/> }
}

fn download_sheet() {
  state.try_change(:issue_sheet, state.study) catch problem {
    return toasts.show(problem.message, kind: :warning)
  }

  sheet = trial_sheet(state.study, state.to_run)
  Files.download(File([sheet], "{state.study.title}.csv"))
}

fn verdict() -> Text {
  left = state.to_run.size
  if state.plan.permitted.is_empty() { return "The clauses permit no trial." }
  if state.coverage.unstarted.is_empty() {
    so_far = if state.coverage.remaining.is_empty() {
      "has been run"
    } else {
      "has been run or is running"
    }

    rest = left.with_noun("remaining trial is", "remaining trials are")
    if left > 0 { return "Every possible pair {so_far}. The {rest} optional." }
    return "{if state.running.is_empty() { "All done." } else { "Nothing is left to start." }} Every possible pair {so_far}."
  }

  fewest = state.coverage.fewest_trials(state.factors)
  pairs = state.coverage.unstarted.size.with_noun("pair", "pairs")
  covers = "{left.with_noun("trial covers", "trials cover")} the {pairs} still to run."
  if left == fewest {
    "{covers} No list could be shorter."
  } else {
    "{covers} Any list needs at least {fewest}."
  }
}

view TrialCell(row: TrialRow, field: Str) {
  match field {
    "number" => <label
      class="tick"
      class.is-done={row.is_done}
      class.has-chosen={selection.is_in(row.settings)}
    >
      <input
        type="checkbox"
        aria-label="Trial {row.number} completed"
        checked={row.is_done}
        on.change={set_completed(row, checked)}
      />
      "{row.number}"
    </label>
    "new_pairs" => <span class="gain" style.--pips="{row.new_pairs}">"+{row.new_pairs}"</span>
    "result" => if row.is_done or row.batch is not none or state.study.is_marked(row.trial()) {
      <Outcome row={row}/>
    } else {
      <SkipButton row={row}/>
    }
    else => <SettingCell row={row} field={field}/>
  }
}

// A phone's layout has no columns, so a cell that would be unclear there also has its column's
// name.
view SettingCell(row: TrialRow, field: Str) {
  if row.setting_in(field, state.factors) is some(id) {
    name = state.short_name_of(id)
    <span class="tag tint-{tint_of(id)}">
      if state.full_name_of(id) != name { <span class="column-name">"{column_name(field)} "</span> }
      {name}
    </span>
  } else {
    <span class="column-name">"{column_name(field)}: "</span>
    <span class="muted">"not recorded"</span>
  }
}

fn column_name(field: Str) -> Text {
  trial_columns(state.factors).first_where(column => column.field == field)?.label else ""
}

view Outcome(row: TrialRow) {
  <div class="outcome">
    if row.is_done {
      <StudyField saved={row.result} subject={:result(row.number)}/>
    }
    if row.batch is some(batch) {
      <span class="badge" class.primary={not row.is_done}>
        if row.is_done { "B{batch}" } else { "Running in B{batch}" }
      </span>
    }
    if not row.is_done { <WasSkippedBadge trial={row.trial()}/> }
    <BreaksBadge settings={row.settings}/>
    if not row.is_done and row.batch is none { <SkipButton row={row}/> }
  </div>
}

view SkipButton(row: TrialRow) {
  <button
    class="small skip"
    aria-label="Skip trial {row.number}"
    on.click={state.make_change(:skip(row.trial()), state.study)}
  >
    "Skip"
  </button>
}

action set_completed(row: TrialRow, is_done: Bool) {
  queue if running

  seen = copy state.study
  if is_done { return state.make_change(:complete(row.settings), seen) }
  is_sure = await dialog.confirm(
    "Mark trial {row.number} as not run?",
    detail: "It will stop counting toward the pairs covered, and any result will be erased.",
    accept: "Mark as not run",
    is_destructive: true,
  )
  if is_sure { state.make_change(:reopen(row.number), seen) }
}
