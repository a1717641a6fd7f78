// The dialog in which a factor and its settings are named, ordered and removed.
import icons { Icon }
import extra/sortable { Sortable }
import widgets/dialog
import ../rules/changes { Change }
import ../rules/checks { highest_number, most_settings }
import ../rules/conflicts { changed_as_seen }
import ../rules/factors { Factor, Id, Setting }
import ../rules/losses { Rename, renames }
import ../rules/study { Study }
import ../state
import ./saving { Refusal, dialog_saver }
import ./text_undo { is_stray_undo }
import ./unsaved { Unsaved }
import ./wording { counted }

// `start` is none for a new factor.
pub view FactorEditor(start: Factor?, on.close) {
  var first_draft = start else new_factor()
  var draft = @first_draft
  var factors_seen = state.factors
  live saver = dialog_saver(on.saved: on.close())
  live title = if start is some(factor) { "Edit {factor.name}" } else { "New factor" }

  // The dialog draws its factor as it was when it opened, but asks about the trials as they are
  // now.
  live seen = Study { ..state.study, factors: @factors_seen }

  action save() {
    skip if running

    state.catch_up()
    (factor, asked_about) = (tidied(@draft, start?.ids() else []), copy @seen)
    change: Change = if start is none { :add_factor(factor) } else { :replace_factor(factor) }
    renamed = renames(asked_about, factor)
    if not renamed.is_empty() {
      // There's no use in asking about an edit that would be refused.
      _ = changed_as_seen(state.study, change, asked_about) catch problem {
        return @saver.refuse(problem.message)
      }

      has_been_run = renamed.any(rename => rename.completed > 0 or rename.running > 0)
      is_sure = await dialog.confirm(
        if has_been_run { "Rename what has been run?" } else { "Rename what's on the sheet?" },
        detail: rename_warning(renamed, start else factor, factor),
        accept: "Rename",
        is_destructive: true,
      )
      if not is_sure { return }
    }

    @saver.save(change, asked_about)
  }

  fn remove(setting: Setting) {
    name = state.short_name_of(setting.id)
    if why_not_removable(name, [setting.id]) is some(reason) { return @saver.refuse(reason) }
    @saver.clear_refusal()
    @draft.settings.retain(other => other.id != setting.id)
  }

  fn delete(factor: Factor) {
    if why_not_removable(factor.name, factor.ids()) is some(reason) { return @saver.refuse(reason) }
    @saver.save(:remove_factor(factor.id), @seen)
  }

  <dialog.AlertDialog aria-label="Factor" on.close={on.close()}>
    <form on.submit={save()} on.input={@saver.clear_refusal()}>
      <h2>{@title}</h2>
      <label>
        "Factor name"
        <input
          autofocus
          maxlength="40"
          value={@draft.name}
          on.input={if not is_stray_undo(event) { @draft.name = value }}
        />
      </label>
      <SettingFields settings={edit @draft.settings} on.remove={remove(value)}/>
      <Refusal saver={@saver}/>
      <footer>
        if start is some(factor) {
          <button type="button" class="ghost danger apart" on.click={delete(factor)}>
            "Delete factor"
          </button>
        }
        <button type="button" on.click={on.close()}>"Cancel"</button>
        <button class="primary">"Save factor"</button>
      </footer>
    </form>
  </dialog.AlertDialog>
  if @draft != @first_draft { <Unsaved/> }
}

view SettingFields(edit settings: List<Setting>, on.remove: Setting) {
  fn add() {
    if @settings.size >= most_settings { return }
    id = new_id()
    @settings.push(Setting { id, name: "" })
    Window.focus("setting-{id}")
  }

  fn go_to_next(at: Int) {
    if @settings.get(at + 1) is some(next) { Window.focus("setting-{next.id}") } else { add() }
  }

  <div class="fields">
    <span>"Its settings " <small class="muted">"Enter goes on to the next."</small></span>
    <Sortable
      items={@settings}
      id={setting => setting.id}
      name={setting => setting.name}
      label="Its settings"
      by_handle_only={true}
      on.move={value.apply(edit @settings, setting => setting.id)}
    >
      view row(setting) {
        at = @settings.find_where(other => other.id == setting.id) else return
        <div class="field">
          <input
            id="setting-{setting.id}"
            aria-label="Setting {at + 1}"
            maxlength="40"
            value={@settings[at].name}
            on.input={if not is_stray_undo(event) { @settings[at].name = value }}
            on.keydown.enter.prevent={go_to_next(at)}
          />
          <button
            type="button"
            class="ghost icon"
            aria-label="Remove setting {at + 1}"
            on.click={on.remove(setting)}
          >
            <Icon name={icons.x}/>
          </button>
        </div>
      }
    </Sortable>
    <button type="button" class="small" disabled={@settings.size >= most_settings} on.click={add()}>
      <Icon name={icons.plus}/>"Add setting"
    </button>
  </div>
}

// Returns none if no clause or started trial uses any of these settings.
fn why_not_removable(name: Str, ids: [Id]) -> Text? {
  users = state.study.users_of(ids)
  if users.is_empty() { return none }
  "{name} can't be removed, since it's used by: {users.join(", ")}. To leave a setting out of new trials, forbid it with a clause."
}

fn rename_warning(renamed: [Rename], before: Factor, after: Factor) -> Text {
  sentences: List<Text> = renamed.map(rename => {
    trials = counted([
      (rename.completed, "completed trial", "completed trials"),
      (rename.running, "running trial", "running trials"),
      (rename.to_run, "trial to run", "trials to run"),
      (rename.skipped, "skipped trial", "skipped trials"),
    ])
    (from, to) =
      (before.full_name(rename.from, state.factors), after.full_name(rename.to, state.factors))
    "“{from}” would become “{to}” in {trials}."
  })

  "{sentences.join(" ")} A different substance should be added as a new setting."
}

fn new_factor() -> Factor {
  Factor { id: new_id(), name: "", settings: [Setting { id: new_id(), name: "" }] }
}

// Counting on from the highest id would give the same one to two tabs that are both adding.
fn new_id() -> Id { 1 + Random.below(highest_number) }

// A new row that was left blank is dropped. A saved setting is kept, to be refused for having no
// name.
fn tidied(draft: Factor, saved: [Id]) -> Factor {
  settings = draft.settings
    .filter(setting => saved.has(setting.id) or not setting.name.is_blank())
    .map(setting => Setting { id: setting.id, name: setting.name.trim() })
  Factor { id: draft.id, name: draft.name.trim(), settings }
}
