// What each cell of the trial list holds.
import widgets/dialog
import ../state
import ./selection
import ./study_field { StudyField }
import ./tags { BreaksBadge, WasSkippedBadge, tint_of }
import ./trial_rows { TrialRow, factor_in_column }

pub view TrialCell(row: TrialRow, field: Str) {
  match field {
    "number" => <NumberCell row={row}/>
    "new_pairs" => <span class="gain" style.--pips="{row.new_pairs}">"+{row.new_pairs}"</span>
    "result" => <ResultCell row={row}/>
    else => <SettingCell row={row} field={field}/>
  }
}

view NumberCell(row: TrialRow) {
  is_done = row.stage is :completed(_)

  <label class="tick" class.is-done={is_done} class.has-chosen={selection.is_in(row.settings)}>
    <input
      type="checkbox"
      aria-label="Trial {row.number} completed"
      checked={is_done}
      on.change={set_completed(row, checked)}
    />
    "{row.number}"
  </label>
}

// A phone has no columns, so a cell that would be unclear there also has its column's name.
view SettingCell(row: TrialRow, field: Str) {
  factor = factor_in_column(field, state.factors) else return

  if row.settings.first_where(id => factor.has(id)) is some(id) {
    name = state.short_name_of(id)
    <span class="tag tint-{tint_of(id)}">
      if state.full_name_of(id) != name { <span class="column-name">"{factor.name} "</span> }
      {name}
    </span>
  } else {
    <span class="column-name">"{factor.name}: "</span>
    <span class="muted">"not recorded"</span>
  }
}

// An outcome may need a line of its own, but Skip by itself always fits beside the settings.
view ResultCell(row: TrialRow) {
  <div class={if row.stage == :to_run and not row.is_marked { "skip-only" } else { "outcome" }}>
    match row.stage {
      :to_run => {
        if row.is_marked { <WasSkippedBadge/> }
        <button
          class="small skip"
          aria-label="Skip trial {row.number}"
          on.click={state.make_change(:skip(row.trial()), state.study)}
        >
          "Skip"
        </button>
      }
      :running(batch) => {
        <span class="badge primary">"Running in B{batch}"</span>
        if row.is_marked { <WasSkippedBadge/> }
        <BreaksBadge settings={row.settings}/>
      }
      :completed(batch) => {
        <StudyField saved={row.result} subject={:result(row.number)}/>
        if batch is some(number) { <span class="badge">"B{number}"</span> }
        <BreaksBadge settings={row.settings}/>
      }
    }
  </div>
}

action set_completed(row: TrialRow, is_done: Bool) {
  queue if running

  seen = copy state.study
  if is_done { return state.make_change(:complete(row.settings), seen) }
  is_sure = await dialog.confirm(
    "Mark trial {row.number} as not run?",
    detail: "It will stop counting toward the pairs covered, and any result will be erased.",
    accept: "Mark as not run",
    is_destructive: true,
  )
  if is_sure { state.make_change(:reopen(row.number), seen) }
}
