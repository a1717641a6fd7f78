// The trials as they go into the reactor.
import icons { Icon }
import ../rules/batches { RunningBatch }
import ../rules/factors { Id }
import ../rules/reactor { Reactor }
import ../rules/study { Trial }
import ../state
import ./finish_dialog { FinishDialog }
import ./tags { BreaksBadge, SettingTag, WasSkippedBadge }
import ./trial_label { TrialLabel }

pub view BatchList() {
  // The dialog keeps the batch as it was, and stays open even if another tab finishes it.
  var finishing: RunningBatch? = none

  if state.reactor is not none or not state.running.is_empty() {
    <section class="panel batches" aria-label="Batches">
      <header><hgroup><h2>"Batches"</h2><p class="tally">{tally()}</p></hgroup></header>
      <ul class="cards" tabindex="-1">
        for batch in state.under_way {
          <StartedBatch batch={batch} on.finish={@finishing = batch}/>
        }
        if state.reactor is some(reactor) {
          // With this key, a second click or Enter can't start the batch that takes another's
          // place.
          for at, trials in state.planned key trials.map(trial => trial.number) {
            <PlannedBatch place={at + 1} trials={trials} reactor={reactor}/>
          }
        }
      </ul>
    </section>
  }
  if @finishing is some(batch) {
    <FinishDialog key={batch.number} batch={batch} on.close={@finishing = none}/>
  }
}

fn tally() -> Text {
  var sentences = List<Text>()
  if not state.under_way.is_empty() {
    sentences.push("{state.under_way.size.with_noun("batch is", "batches are")} running.")
  }

  if state.reactor is not none {
    sentences.push("{state.planned.size.with_noun("planned batch", "planned batches")}.")
  }

  sentences.join(" ")
}

view StartedBatch(batch: RunningBatch, on.finish) {
  // The reactor may have been changed or removed since the batch was started.
  live shared = (state.reactor?.shared_in(state.factors, batch.trials[0].settings) else []).filter(
    id => batch.trials.all(trial => trial.settings.has(id))
  )

  <li class="batch is-running">
    <header>
      <h3>"B{batch.number}"</h3>
      for id in @shared key id { <SettingTag id={id}/> }
    </header>
    <Vials trials={batch.trials} shared={@shared}/>
    <footer>
      <span class="status primary">"{batch.trials.size.with_noun("trial", "trials")} running"</span>
      <button class="small" aria-label="Finish B{batch.number}" on.click={on.finish()}>
        <Icon name={icons.check}/>"Finish"
      </button>
    </footer>
  </li>
}

view PlannedBatch(place: Int, trials: [Trial], reactor: Reactor) {
  live shared = reactor.shared_in(state.factors, trials[0].settings)

  <li class="batch is-planned">
    <header>
      <h3>"Planned {place}"</h3>
      for id in @shared key id { <SettingTag id={id}/> }
    </header>
    <Vials trials={trials} shared={@shared}/>
    <footer>
      <progress aria-hidden="true" max={reactor.vials} value={trials.size}></progress>
      <span class="fill">"{trials.size} of {reactor.vials} vials"</span>
      <button
        class="small"
        aria-label="Start planned batch {place}"
        on.click={state.make_change(:start_batch(trials), state.study)}
      >
        <Icon name={icons.play}/>"Start"
      </button>
    </footer>
  </li>
}

view Vials(trials: [Trial], shared: [Id]) {
  <ul class="vials">
    for trial in trials {
      <li>
        <TrialLabel trial={trial} shared={shared}>
          if state.study.is_marked(trial) { <WasSkippedBadge/> }
          <BreaksBadge settings={trial.settings}/>
        </TrialLabel>
      </li>
    }
  </ul>
}
