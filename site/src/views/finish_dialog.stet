// The dialog that asks which of a batch's vials failed.
import widgets/dialog
import ../rules/batches { RunningBatch }
import ../state
import ./tags { SettingTag }
import ./unsaved { Unsaved }

pub view FinishDialog(batch: RunningBatch, on.close) {
  var seen = state.study
  var failed = List<Int>()
  var problem = ""

  fn set_failed(number: Int, has_failed: Bool) {
    @failed.retain(other => other != number)
    if has_failed { @failed.push(number) }
  }

  fn finish() {
    state.try_change(:finish_batch(batch.number, @failed), @seen) catch refusal {
      @problem = refusal.message
      return
    }

    on.close()
  }

  <dialog.AlertDialog aria-label="Finish a batch" on.close={on.close()}>
    <form on.submit={finish()}>
      <h2>"Finish B{batch.number}"</h2>
      <p class="muted">
        "A failed trial goes back to the list, if it's still permitted. The rest are completed."
      </p>
      <fieldset>
        <legend>"Which vials failed?"</legend>
        for trial in batch.trials {
          <label>
            <input
              type="checkbox"
              aria-label="Trial {trial.number} failed"
              checked={@failed.has(trial.number)}
              on.change={set_failed(trial.number, checked)}
            />
            <span class="tags">
              <b>"{trial.number}"</b>
              for id in trial.settings key id { <SettingTag id={id}/> }
            </span>
          </label>
        }
      </fieldset>
      <p role="status">"{batch.trials.size - @failed.size} completed, {@failed.size} failed."</p>
      if not @problem.is_empty() { <p class="alert danger" role="alert">{@problem}</p> }
      <footer>
        <button type="button" on.click={on.close()}>"Cancel"</button>
        <button class="primary">"Finish batch"</button>
      </footer>
    </form>
  </dialog.AlertDialog>
  if not @failed.is_empty() { <Unsaved/> }
}
