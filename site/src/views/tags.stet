// The small tags that stand for a setting or a clause all over the page.
import ../rules/clauses { Clause }
import ../rules/factors { Factor, Id, Pair }
import ../state

// Each factor has a color of its own, by its place in the study.
pub fn tint_of(setting: Id) -> Int {
  state.factors.find_where(factor => factor.has(setting)) else 0
}

// A setting's full name, which is the one to use unless something else names its factor.
pub view SettingTag(id: Id) {
  <span class="tag tint-{tint_of(id)}">{state.full_name_of(id)}</span>
}

// A setting's short name, for where a heading or a sentence names its factor.
pub view ShortTag(id: Id) {
  <span class="tag tint-{tint_of(id)}">{state.short_name_of(id)}</span>
}

pub view ClauseTag(number: Int) {
  <span class="clause-tag">"C{number}"</span>
}

// Draws nothing for a trial that breaks no clause.
pub view BreaksBadge(settings: [Id]) {
  if state.broken_clauses(settings) is some(names) {
    <span class="badge warning">"Breaks {names}"</span>
  }
}

// For a trial that's to run or running, and whose skip has had to give way.
pub view WasSkippedBadge() {
  <span class="badge warning">"Was skipped"</span>
}

// Draws "Pd, Pt or Ru".
pub view Alternatives(ids: [Id], tag: view(Id)) {
  for at, id in ids key id {
    if at > 0 {
      if at == ids.size - 1 { " or " } else { ", " }
    }
    tag(id)
  }
}

pub view ClauseSentence(clause: Clause) {
  <span class="sentence">
    for at, condition in clause.when {
      if at == 0 { "If " } else { " and " }
      "{state.factor_name(condition.factor)} is "
      <Alternatives ids={condition.settings} tag={ShortTag}/>
    }
    if not clause.when.is_empty() { ", " }
    {state.factor_name(clause.then.factor)}
    match clause.kind {
      :forbids => " must not be "
      :requires => " must be "
    }
    <Alternatives ids={clause.then.settings} tag={ShortTag}/>
  </span>
}

// A button for each of a factor's settings. `label` begins each button's name for a screen reader.
pub view SettingPicker(factor: Factor, picked: [Id], label: Str, on.pick: Id) {
  <div class="tags">
    for setting in factor.settings {
      <button
        type="button"
        class="plain pick tint-{tint_of(setting.id)}"
        aria-label="{label} {setting.name}"
        aria-pressed={picked.has(setting.id)}
        on.click={on.pick(setting.id)}
      >
        {setting.name}
      </button>
    }
  </div>
}

pub view PairTags(pair: Pair) {
  <span class="pair"><SettingTag id={pair.0}/> " + " <SettingTag id={pair.1}/></span>
}
