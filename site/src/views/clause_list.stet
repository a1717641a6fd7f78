// The study's clauses, each with what it removes.
import ../rules/clauses { Clause }
import ../rules/effects { effect_of }
import ../state
import ./tags { ClauseSentence, ClauseTag }

pub view ClauseList() {
  <section class="panel" aria-label="Clauses">
    <header>
      <hgroup><h2>"Clauses"</h2><p>"What may go together."</p></hgroup>
    </header>
    if state.clauses.is_empty() {
      <p class="muted">"There are no clauses, so every combination is permitted."</p>
    }
    <ul class="clauses" tabindex="-1">
      for clause in state.clauses { <ClauseRow clause={clause}/> }
    </ul>
  </section>
}

view ClauseRow(clause: Clause) {
  <li class.is-off={not clause.is_on}>
    <ClauseTag number={clause.number}/>
    <div class="words">
      <ClauseSentence clause={clause}/>
      <small>
        if not clause.reason.is_empty() { <i>{clause.reason}</i> " " }
        <span class="effect">{effect_text(clause)}</span>
      </small>
    </div>
    <div class="controls">
      <input
        type="checkbox"
        role="switch"
        aria-label="Apply C{clause.number}"
        data-tip="Switch this clause on or off"
        checked={clause.is_on}
        on.change={state.make_change(:replace_clause(Clause { ..clause, is_on: checked }))}
      />
    </div>
  </li>
}

fn effect_text(clause: Clause) -> Text {
  if not clause.is_on { return "Switched off" }
  effect = effect_of(clause, state.clauses, state.grid)
  if effect.removed == 0 { return "Forbids nothing" }
  forbids = "Forbids {effect.removed.with_noun("combination", "combinations")}"
  if effect.is_redundant { "{forbids}, which other clauses already forbid" } else { forbids }
}
