// The study's clauses, each with what it removes.
import icons { Icon }
import ../rules/clauses { Clause }
import ../rules/effects { effect_of }
import ../rules/clause_draft { ClauseDraft }
import ../state
import ./clause_editor { ClauseEditor }
import ./selection
import ./tags { ClauseSentence, ClauseTag }

pub view ClauseList() {
  var editing: ClauseDraft? = none

  <section class="panel" aria-label="Clauses">
    <header>
      <hgroup><h2>"Clauses"</h2><p>"What may go together."</p></hgroup>
      <button
        class="primary small"
        disabled={state.factors.is_empty()}
        on.click={@editing = ClauseDraft {}}
      >
        <Icon name={icons.plus}/>"Add clause"
      </button>
    </header>
    if state.clauses.is_empty() {
      <p class="muted">"There are no clauses, so every combination is permitted."</p>
    }
    <ul class="clauses" tabindex="-1">
      for clause in state.clauses {
        <ClauseRow clause={clause} on.edit={@editing = ClauseDraft.of_clause(clause)}/>
      }
    </ul>
  </section>
  if @editing is some(start) { <ClauseEditor start={start} on.close={@editing = none}/> }
}

view ClauseRow(clause: Clause, on.edit) {
  <li class.is-blamed={selection.blamed.has(clause.number)} class.is-off={not clause.is_on}>
    <ClauseTag number={clause.number}/>
    <div class="words">
      <ClauseSentence clause={clause}/>
      <small>
        if not clause.reason.is_empty() { <i>{clause.reason}</i> " " }
        <span class="effect">{effect_text(clause)}</span>
      </small>
    </div>
    <div class="controls">
      <input
        type="checkbox"
        role="switch"
        aria-label="Apply C{clause.number}"
        data-tip="Switch this clause on or off"
        checked={clause.is_on}
        on.change={state.make_change(
          :replace_clause(Clause { ..clause, is_on: checked }),
          state.study,
        )}
      />
      <button
        class="ghost icon small"
        aria-label="Edit C{clause.number}"
        data-tip="Edit or delete"
        on.click={on.edit()}
      >
        <Icon name={icons.pencil}/>
      </button>
    </div>
  </li>
}

fn effect_text(clause: Clause) -> Text {
  if not clause.is_on { return "Switched off" }
  effect = effect_of(clause, state.clauses, state.grid)
  if effect.removed == 0 { return "Forbids nothing" }
  forbids = "Forbids {effect.removed.with_noun("combination", "combinations")}"
  if effect.is_redundant { "{forbids}, which other clauses already forbid" } else { forbids }
}
