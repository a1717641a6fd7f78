// The trials as they go into the reactor.
import ../rules/factors { Id }
import ../rules/reactor { Reactor }
import ../rules/study { Trial }
import ../state
import ./tags { SettingTag }

pub view BatchList() {
  <section class="panel batches" aria-label="Batches">
    <header>
      <hgroup>
        <h2>"Batches"</h2>
        <p class="tally">"{state.planned.size.with_noun("planned batch", "planned batches")}."</p>
      </hgroup>
    </header>
    <ul class="cards" tabindex="-1">
      if state.reactor is some(reactor) {
        for at, trials in state.planned key trials.map(trial => trial.number) {
          <PlannedBatch place={at + 1} trials={trials} reactor={reactor}/>
        }
      }
    </ul>
  </section>
}

view PlannedBatch(place: Int, trials: [Trial], reactor: Reactor) {
  live shared = reactor.shared_in(state.factors, trials[0].settings)

  <li class="batch is-planned">
    <header>
      <h3>"Planned {place}"</h3>
      for id in @shared key id { <SettingTag id={id}/> }
    </header>
    <Vials trials={trials} shared={@shared}/>
    <footer>
      <progress aria-hidden="true" max={reactor.vials} value={trials.size}></progress>
      <span class="fill">"{trials.size} of {reactor.vials} vials"</span>
    </footer>
  </li>
}

// The `shared` settings are in the batch's heading, so they're left out here.
view Vials(trials: [Trial], shared: [Id]) {
  <ul class="vials">
    for trial in trials {
      <li>
        <b>"{trial.number}"</b>
        <span class="tags">
          for id in trial.settings key id {
            if not shared.has(id) { <SettingTag id={id}/> }
          }
        </span>
      </li>
    }
  </ul>
}
