// The dialog for a trial that was run without being on the list.
import widgets/dialog
import widgets/toasts
import ../rules/factors { Id }
import ../state
import ./saving { Refusal, dialog_saver }
import ./tags { SettingPicker }
import ./unsaved { Unsaved }

pub view RecordDialog(on.close) {
  var picks_by_factor = Map<Id, Id>()
  live saver = dialog_saver(on.saved: announce_and_close())
  live settings = state.factors.filter_map(factor => @picks_by_factor.get(factor.id))
  live is_whole = @settings.size == state.factors.size

  fn pick(factor: Id, setting: Id) {
    @picks_by_factor[factor] = setting
    @saver.clear_refusal()
  }

  fn announce_and_close() {
    if state.completed.last() is some(trial) { toasts.show("Recorded as trial {trial.number}.") }
    on.close()
  }

  <dialog.AlertDialog aria-label="Record a completed trial" on.close={on.close()}>
    <form on.submit={@saver.save(:complete(@settings), state.study)}>
      <h2>"Record a completed trial"</h2>
      <p class="muted">"Pick the settings that it really had. Its pairs won't be needed again."</p>
      for factor in state.factors {
        <div class="choice">
          <span>{factor.name}</span>
          <SettingPicker
            factor={factor}
            picked={@settings}
            label="{factor.name} was"
            on.pick={pick(factor.id, value)}
          />
        </div>
      }
      if state.broken_clauses(@settings) is some(names) {
        <p class="alert warning">"This breaks {names}. If it was run anyway, it still counts."</p>
      }
      <Refusal saver={@saver}/>
      <footer>
        <button type="button" on.click={on.close()}>"Cancel"</button>
        <button class="primary" disabled={not @is_whole}>"Record it"</button>
      </footer>
    </form>
  </dialog.AlertDialog>
  if not @settings.is_empty() { <Unsaved/> }
}
