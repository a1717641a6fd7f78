// The offer of a list with fewer batches or trials, which is drawn only if one is found.
import ../rules/batches { batches_for }
import ../rules/listing { shorter_list }
import ../state

pub view ShorterOffer() {
  live shorter = shorter_list(state.factors, state.reactor, state.plan, state.skipped)
  live batches = state.planned.size - batches_for(state.study, state.study.numbered(@shorter)).size
  live trials = state.to_run.size - @shorter.size

  if (@batches, @trials) > (0, 0) {
    <div class="offer row">
      <span>
        "A fresh list would save {saving(@batches, @trials)}, but those still to run would change."
      </span>
      <button class="small end" on.click={state.make_change(:shorten, state.study)}>
        "Use the shorter list"
      </button>
    </div>
  }
}

// Saving a batch can take more trials.
fn saving(batches: Int, trials: Int) -> Text {
  (of_batches, of_trials) =
    (batches.with_noun("batch", "batches"), trials.abs().with_noun("trial", "trials"))
  if state.reactor is none { return of_trials }
  if batches == 0 { return "{of_trials} with the same number of batches" }
  if trials == 0 { return "{of_batches} with the same number of trials" }
  if trials > 0 { "{of_batches} and {of_trials}" } else { "{of_batches} and add {of_trials}" }
}
