// The dialog that asks which of a batch's vials failed.
import widgets/dialog
import ../rules/batches { RunningBatch }
import ../state
import ./saving { Refusal, dialog_saver }
import ./trial_label { TrialLabel }
import ./unsaved { Unsaved }

pub view FinishDialog(batch: RunningBatch, on.close) {
  var seen = state.study
  var failed = List<Int>()
  live saver = dialog_saver(on.saved: on.close())

  fn set_failed(number: Int, has_failed: Bool) {
    @failed.retain(other => other != number)
    if has_failed { @failed.push(number) }
  }

  <dialog.AlertDialog aria-label="Finish a batch" on.close={on.close()}>
    <form on.submit={@saver.save(:finish_batch(batch.number, @failed), @seen)}>
      <h2>"Finish B{batch.number}"</h2>
      <p class="muted">
        "A failed trial goes back to the list, if it's still permitted. The rest are completed."
      </p>
      <fieldset>
        <legend>"Which vials failed?"</legend>
        for trial in batch.trials {
          <label>
            <input
              type="checkbox"
              aria-label="Trial {trial.number} failed"
              checked={@failed.has(trial.number)}
              on.change={set_failed(trial.number, checked)}
            />
            <TrialLabel trial={trial} is_compact={true}/>
          </label>
        }
      </fieldset>
      <p role="status">"{batch.trials.size - @failed.size} completed, {@failed.size} failed."</p>
      <Refusal saver={@saver}/>
      <footer>
        <button type="button" on.click={on.close()}>"Cancel"</button>
        <button class="primary">"Finish batch"</button>
      </footer>
    </form>
  </dialog.AlertDialog>
  if not @failed.is_empty() { <Unsaved/> }
}
