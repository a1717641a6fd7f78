// The menu that starts, opens and saves whole studies.
import browser
import icons { Icon }
import json
import widgets/dialog
import widgets/menus
import widgets/toasts
import ../rules/checks { read_study }
import ../example { example_study }
import ../rules/losses { Losses, losses }
import ../rules/study { Study }
import ../state
import ./selection
import ./wording { counted }

pub view StudyMenu() {
  // A new key replaces the field, so that the same file can be chosen again.
  var files_read = 0

  action open(file: File) {
    queue if running

    await open_study(file)

    // Replacing the field any sooner would take away the question that it led to.
    @files_read += 1
  }

  <menus.Menu>
    view label() { "Study" <Icon name={icons.chevron_down}/> }
    <menus.MenuItem on.click={save()}>"Save to a file"</menus.MenuItem>
    <menus.MenuItem on.click={Window.click_match("#study-file", 0)}>"Open a file"</menus.MenuItem>
    <menus.MenuItem on.click={start(Study.blank())}>"New blank study"</menus.MenuItem>
    <menus.MenuItem on.click={start(example_study())}>"Load the example"</menus.MenuItem>
  </menus.Menu>
  <input
    type="file"
    id="study-file"
    class="sr-only"
    tabindex="-1"
    aria-label="Study file"
    accept=".json"
    key={@files_read}
    on.change={for file in event.files { open(file) }}
  />
}

fn save() {
  Files.download(File([json.encode(state.study)], "{state.study.title}.json"))
}

fn open_study(file: File) {
  text = await Files.read_text(file)
  study = read_study(text else "") catch problem {
    toasts.show("That file couldn't be opened. {problem.message}", kind: :error)
    return
  }

  await ask_to_replace(study)
}

action start(next: Study) {
  skip if running

  await ask_to_replace(next)
}

fn ask_to_replace(next: Study) {
  seen = copy state.study
  if seen != Study.blank() and seen != example_study() {
    is_sure = await dialog.confirm(
      "Replace “{seen.title}”?",
      detail: loss_warning(losses(seen, next))
        + "This browser keeps one study at a time. To keep this one too, save it to a file first.",
      accept: "Replace",
      is_destructive: true,
    )
    if not is_sure { return }
  }

  selection.choose(none)
  state.replace_study(next, seen)
}

fn loss_warning(lost: Losses) -> Text {
  what = counted([
    (lost.trials, "completed trial", "completed trials"),
    (lost.running, "running trial", "running trials"),
    (lost.results, "result", "results"),
  ])
  if what.is_empty() { "" } else { "{what} would be lost. " }
}
