// A trial's number and settings, as they'd be written on its vial.
import ../rules/factors { Id }
import ../rules/study { Trial }
import ./tags { SettingTag }

// The `shared` settings are left out, for a heading that has them. With `is_compact`, the settings
// wrap under the number and not beside it. Any badges follow the settings.
pub view TrialLabel(
  trial: Trial,
  shared: [Id] = [],
  is_compact: Bool = false,
  children: view() = view() {},
) {
  <span class="trial-label" class.is-compact={is_compact}>
    <b>"{trial.number}"</b>
    <span class="tags">
      for id in trial.settings key id {
        if not shared.has(id) { <SettingTag id={id}/> }
      }
      children()
    </span>
  </span>
}
