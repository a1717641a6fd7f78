// The small labels that stand for a setting or a clause all over the page.
import ../rules/factors { Id }
import ../state

// Each factor has a color of its own, by its place in the study.
pub fn tint_of(setting: Id) -> Int {
  state.factors.find_where(factor => factor.has(setting)) else 0
}

pub view SettingTag(id: Id) {
  <span class="tag tint-{tint_of(id)}">{state.name_of(id)}</span>
}
