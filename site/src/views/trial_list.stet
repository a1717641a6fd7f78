// The panel with the list of trials, to tick off as they're run.
import browser
import icons { Icon }
import widgets/toasts
import ../rules/sheet { trial_sheet }
import ../state
import ./record_dialog { RecordDialog }
import ./shorter_offer { ShorterOffer }
import ./skipped_list { SkippedList }
import ./trial_table { TrialTable }

pub view TrialList() {
  var is_recording = false

  <section class="panel trials" aria-label="Trials" tabindex="-1">
    <header>
      <hgroup><h2>"Trials"</h2><p class="verdict">{verdict()}</p></hgroup>
      <div class="row">
        <button class="small" on.click={@is_recording = true}>
          <Icon name={icons.notebook_pen}/>"Record a trial"
        </button>
        <button class="small" on.click={download_sheet()}>
          <Icon name={icons.download}/>"Download CSV"
        </button>
      </div>
    </header>
    <TrialTable/>
    <SkippedList/>
    // A tick can make this come or go, so it's below the rows, where it can't move them.
    <ShorterOffer/>
  </section>
  if @is_recording { <RecordDialog on.close={@is_recording = false}/> }
}

fn download_sheet() {
  state.try_change(:issue_sheet, state.study) catch problem {
    return toasts.show(problem.message, kind: :warning)
  }

  sheet = trial_sheet(state.study, state.to_run)
  Files.download(File([sheet], "{state.study.title}.csv"))
}

fn verdict() -> Text {
  left = state.to_run.size
  if state.plan.permitted.is_empty() { return "The clauses permit no trial." }
  if state.coverage.unstarted.is_empty() {
    so_far = if state.coverage.remaining.is_empty() {
      "has been run"
    } else {
      "has been run or is running"
    }

    rest = left.with_noun("remaining trial is", "remaining trials are")
    if left > 0 { return "Every possible pair {so_far}. The {rest} optional." }
    return "{if state.running.is_empty() { "All done." } else { "Nothing is left to start." }} Every possible pair {so_far}."
  }

  fewest = state.coverage.fewest_trials(state.factors)
  pairs = state.coverage.unstarted.size.with_noun("pair", "pairs")
  covers = "{left.with_noun("trial covers", "trials cover")} the {pairs} still to run."
  if left == fewest {
    "{covers} No list could be shorter."
  } else {
    "{covers} Any list needs at least {fewest}."
  }
}
