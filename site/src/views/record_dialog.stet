// The dialog for a trial that was run without being on the list.
import widgets/dialog
import widgets/toasts
import ../rules/factors { Id }
import ../state
import ./tags { SettingPicker }
import ./unsaved { Unsaved }

pub view RecordDialog(on.close) {
  var picks_by_factor = Map<Id, Id>()
  var problem = ""
  live settings = state.factors.filter_map(factor => @picks_by_factor.get(factor.id))
  live is_whole = @settings.size == state.factors.size

  fn pick(factor: Id, setting: Id) {
    @picks_by_factor[factor] = setting
    @problem = ""
  }

  fn save() {
    state.try_change(:complete(@settings), state.study) catch refusal {
      @problem = refusal.message
      return
    }

    if state.completed.last() is some(trial) { toasts.show("Recorded as trial {trial.number}.") }
    on.close()
  }

  <dialog.AlertDialog aria-label="Record a completed trial" on.close={on.close()}>
    <form on.submit={save()}>
      <h2>"Record a completed trial"</h2>
      <p class="muted">"Pick the settings that it really had. Its pairs won't be needed again."</p>
      for factor in state.factors {
        <div class="choice">
          <span>{factor.name}</span>
          <SettingPicker
            factor={factor}
            picked={@settings}
            label="{factor.name} was"
            on.pick={pick(factor.id, value)}
          />
        </div>
      }
      if state.broken_clauses(@settings) is some(names) {
        <p class="alert warning">"This breaks {names}. If it was run anyway, it still counts."</p>
      }
      if not @problem.is_empty() { <p class="alert danger" role="alert">{@problem}</p> }
      <footer>
        <button type="button" on.click={on.close()}>"Cancel"</button>
        <button class="primary" disabled={not @is_whole}>"Record it"</button>
      </footer>
    </form>
  </dialog.AlertDialog>
  if not @settings.is_empty() { <Unsaved/> }
}
