// The dialog in which a clause is built, which shows what it would do before it's saved.
import widgets/dialog
import ../rules/changes { Change }
import ../rules/clause_draft { ClauseDraft }
import ../rules/clauses { Clause }
import ../rules/effects { forecast }
import ../rules/study { Study }
import ../state
import ./saving { Refusal, dialog_saver }
import ./tags { ClauseSentence, PairTags, SettingPicker }
import ./unsaved { Unsaved }

const most_pairs_shown = 8

pub view ClauseEditor(start: ClauseDraft, on.close) {
  var draft = start
  var clauses_seen = state.clauses
  live saver = dialog_saver(on.saved: on.close())
  live clause = @draft.clause(state.factors, state.study.next_clause_number())
  live title = if @draft.number is some(number) { "Edit clause C{number}" } else { "New clause" }

  // The dialog draws the settings as they are now, but its clause as it was when it opened.
  fn commit(change: Change) {
    @saver.save(change, Study { ..state.study, clauses: @clauses_seen })
  }

  fn save() {
    built = @clause else return
    commit(if @draft.number is none { :add_clause(built) } else { :replace_clause(built) })
  }

  <dialog.AlertDialog class="clause-editor" aria-label={@title} on.close={on.close()}>
    <form on.submit={save()}>
      <h2>{@title}</h2>
      <Sides draft={edit @draft}/>
      <div class="forecast" role="status">
        if @clause is some(clause) {
          <Forecast clause={clause}/>
        } else {
          <p class="muted">
            "Under “Then”, pick the settings to forbid or require. Leave “If” empty to apply that to every trial."
          </p>
        }
      </div>
      <label>"Reason (optional)" <input value={edit @draft.reason}/></label>
      <Refusal saver={@saver}/>
      <footer>
        if @draft.number is some(number) {
          <button
            type="button"
            class="ghost danger apart"
            on.click={commit(:remove_clause(number))}
          >
            "Delete clause"
          </button>
        }
        <button type="button" on.click={on.close()}>"Cancel"</button>
        <button class="primary" disabled={@clause is none}>"Save clause"</button>
      </footer>
    </form>
  </dialog.AlertDialog>
  if @draft != start { <Unsaved/> }
}

view Sides(edit draft: ClauseDraft) {
  <div class="sides" style.--rows="{state.factors.size + 1}">
    <div class="side" role="group" aria-label="If">
      <h3>"If" <small>"a trial has these settings"</small></h3>
      for factor in state.factors {
        <div class="choice">
          <span>{factor.name}</span>
          <SettingPicker
            factor={factor}
            picked={@draft.when}
            label="If {factor.name} is"
            on.pick={@draft.toggle_when(factor, value)}
          />
        </div>
      }
    </div>
    <div class="side" role="group" aria-label="Then">
      <div class="row">
        <h3>"Then"</h3>
        <div class="segmented">
          <button
            type="button"
            aria-pressed={@draft.kind == :forbids}
            on.click={@draft.kind = :forbids}
          >
            "Forbid"
          </button>
          <button
            type="button"
            aria-pressed={@draft.kind == :requires}
            on.click={@draft.kind = :requires}
          >
            "Require one of"
          </button>
        </div>
      </div>
      for factor in state.factors {
        <div class="choice">
          <span>{factor.name}</span>
          <SettingPicker
            factor={factor}
            picked={@draft.then}
            label="Then {factor.name}"
            on.pick={@draft.toggle_then(factor, value)}
          />
        </div>
      }
    </div>
  </div>
}

view Forecast(clause: Clause) {
  live outcome = forecast(state.factors, state.clauses, Clause { ..clause, is_on: true })
  live hidden = @outcome.lost_indirectly

  <p><ClauseSentence clause={clause}/></p>
  if @outcome.permitted == 0 {
    <p class="outcome danger">"With this clause, no trial at all would be permitted."</p>
  } else {
    <p class="outcome muted">
      "Leaves {@outcome.permitted.with_noun("combination", "combinations")}, and rules out "
      "{@outcome.lost_directly.size.with_noun("more pair", "more pairs")} directly."
    </p>
    if not @hidden.is_empty() {
      <p class="outcome">
        <b>"Indirectly, it also rules out "</b>
        for at in 0..min(@hidden.size, most_pairs_shown) {
          if at > 0 { ", " }
          <PairTags pair={@hidden[at]}/>
        }
        if @hidden.size > most_pairs_shown { " and {@hidden.size - most_pairs_shown} more" }
      </p>
    }
  }
  if not clause.is_on {
    <p class="outcome muted">"That's once you switch the clause back on."</p>
  }
}
