// The study's reactor, and the dialog in which it's set up.
import icons { Icon }
import widgets/dialog
import ../rules/factors { Id }
import ../rules/reactor { Reactor, Vials, fewest_vials, most_vials }
import ../state
import ./saving { Refusal, dialog_saver }
import ./unsaved { Unsaved }
import ./wording { joined }

pub view ReactorPanel() {
  var is_editing = false

  <section class="panel reactor" class.is-absent={state.reactor is none} aria-label="Reactor">
    <header>
      <hgroup><h2>"Reactor"</h2><p>"What runs at once."</p></hgroup>
      <button class="small" on.click={@is_editing = true}>
        if state.reactor is none {
          <Icon name={icons.plus}/>"Add reactor"
        } else {
          <Icon name={icons.pencil}/>"Edit reactor"
        }
      </button>
    </header>
    if state.reactor is some(reactor) {
      <p class="description">{description(reactor)}</p>
    } else {
      <p class="muted">"If you run several vials at once, the trials can be planned in batches."</p>
    }
  </section>
  if @is_editing { <ReactorEditor on.close={@is_editing = false}/> }
}

fn description(reactor: Reactor) -> Text {
  names = state.factors.filter(factor => reactor.shared.has(factor.id)).map(factor => factor.name)
  "{reactor.vials} vials that share {if names.is_empty() { "nothing" } else { joined(names) }}."
}

data Draft { vials: Text = "", shared: List<Id> = [] }

fn Draft.of(saved: Reactor?) -> Draft {
  reactor = saved else return Draft {}
  Draft { vials: "{reactor.vials}", shared: reactor.shared }
}

view ReactorEditor(on.close) {
  var seen = state.study
  var draft = Draft.of(state.reactor)
  live saver = dialog_saver(on.saved: on.close())

  fn save() {
    vials = read_vials(@draft.vials) else return @saver.refuse(
      "A reactor has a whole number of vials, from {fewest_vials} to {most_vials}."
    )

    @saver.save(:set_reactor(Reactor { vials, shared: @draft.shared }), @seen)
  }

  // The factors stay in the study's order, so that the same ticks always make the same reactor.
  fn share(factor: Id, is_shared: Bool) {
    ids = @seen.factors.map(other => other.id)
    @draft.shared = ids.filter(id => if id == factor { is_shared } else { @draft.shared.has(id) })
  }

  <dialog.AlertDialog aria-label="Set up the reactor" on.close={on.close()}>
    <form on.submit={save()} on.input={@saver.clear_refusal()}>
      <h2>"Reactor"</h2>
      <label>"Vials" <input autofocus inputmode="numeric" value={edit @draft.vials}/></label>
      <fieldset>
        <legend>"All vials in a batch have the same"</legend>
        for factor in @seen.factors {
          <label>
            <input
              type="checkbox"
              aria-label="Share {factor.name}"
              checked={@draft.shared.has(factor.id)}
              on.change={share(factor.id, checked)}
            />
            {factor.name}
          </label>
        }
      </fieldset>
      <Refusal saver={@saver}/>
      <footer>
        if @seen.reactor is not none {
          <button
            type="button"
            class="ghost danger apart"
            on.click={@saver.save(:set_reactor(none), @seen)}
          >
            "Remove reactor"
          </button>
        }
        <button type="button" on.click={on.close()}>"Cancel"</button>
        <button class="primary">"Save reactor"</button>
      </footer>
    </form>
  </dialog.AlertDialog>
  if @draft != Draft.of(@seen.reactor) { <Unsaved/> }
}

fn read_vials(text: Str) -> Vials? { Vials.of(try text.trim().to_int()) }
