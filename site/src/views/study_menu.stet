// The menu that starts, opens and saves whole studies.
import icons { Icon }
import widgets/dialog
import widgets/menus
import ../example { example_study }
import ../rules/study { Study }
import ../state
import ./selection

pub view StudyMenu() {
  <menus.Menu>
    view label() { "Study" <Icon name={icons.chevron_down}/> }
    <menus.MenuItem on.click={start(Study.blank())}>"New blank study"</menus.MenuItem>
    <menus.MenuItem on.click={start(example_study())}>"Load the example"</menus.MenuItem>
  </menus.Menu>
}

action start(next: Study) {
  skip if running

  if state.study != Study.blank() and state.study != example_study() {
    is_sure = await dialog.confirm(
      "Replace “{state.study.title}”?",
      detail: "This browser keeps one study at a time. To keep this one too, save it to a file first.",
      accept: "Replace",
      is_destructive: true,
    )
    if not is_sure { return }
  }

  selection.choose(none)
  state.replace_study(next)
}
