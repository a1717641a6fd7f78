// The trials that the team would rather not run.
import icons { Icon }
import ../state
import ./tags { BreaksBadge }
import ./trial_label { TrialLabel }

pub view SkippedList() {
  if state.skipped.is_empty() { return }

  <section class="skipped" aria-label="Skipped trials">
    <h3>"Skipped " <small class="muted">"Neither to run nor covered."</small></h3>
    <ul>
      for trial in state.skipped {
        <li>
          <TrialLabel trial={trial}><BreaksBadge settings={trial.settings}/></TrialLabel>
          <button
            class="small"
            aria-label="Restore trial {trial.number}"
            on.click={state.make_change(:restore(trial), state.study)}
          >
            <Icon name={icons.rotate_ccw}/>"Restore"
          </button>
        </li>
      }
    </ul>
  </section>
}
