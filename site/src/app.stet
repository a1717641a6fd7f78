import icons { Icon }
import site
import widgets/dialog
import widgets/shortcuts { Command }
import widgets/toasts
import widgets/tooltips
import ./rules/losses { renames }
import ./rules/sheet { trial_sheet }
import ./state
import ./unread
import ./views/batch_list { BatchList }
import ./views/clause_list { ClauseList }
import ./views/factor_list { FactorList }
import ./views/masthead { Masthead }
import ./views/pairs_panel { PairsPanel }
import ./views/reactor_panel { ReactorPanel }
import ./views/summary { Summary }
import ./views/text_undo { is_stray_undo }
import ./views/trial_list { TrialList }
import ./views/unread_offers { UnreadOffers }
import ./views/unsaved { Unsaved }

const config = site.Config { base: "./" }

// No handler marks a trial as not run, which erases its result, without asking first.
claim before state.try_change(change, _) {
  if change is :reopen(_) { dialog.confirm returned true }
}

// Nor does any rename a setting that has been run, is running or may be on a sheet.
claim before state.try_change(change, seen) {
  if change is :replace_factor(factor) and not renames(seen, factor).is_empty() {
    dialog.confirm returned true
  }
}

// No CSV is made until its numbers have been fixed.
claim before trial_sheet(_, _) { state.try_change(change: :issue_sheet) returned _ }

// No handler goes around `changed`, apart from undo, redo, opening another study and dismissing one
// that couldn't be read.
claim never uses Storage.set except [
  state.try_change,
  state.go_to_version,
  state.replace_study,
  unread.dismiss,
]

type Shortcut = undo | redo

const commands = [
  Command { id: Shortcut.undo, label: "Undo", keys: "mod+z" },
  Command { id: Shortcut.redo, label: "Redo", keys: "mod+shift+z" },
]

view Page() {
  var listener = shortcuts.Listener()
  live has_pairs = state.factors.size >= 2

  fn press(key: KeyEvent) {
    shortcut = @listener.press(key, commands) else return
    match shortcut {
      :undo => state.undo_change()
      :redo => state.redo_change()
    }
  }

  // A printout is a sheet for the bench, as the CSV is.
  task hear_printing {
    loop {
      await Window.wait_for(["beforeprint"])
      state.make_change(:issue_sheet, state.study)
    }
  }

  <main
    class="bench"
    on.keydown={press(event)}
    on.beforeinput={if is_stray_undo(event) { event.prevent_default() }}
  >
    <Masthead/>
    <UnreadOffers/>
    if @has_pairs { <Summary/> }
    <div class="workspace">
      <div class="column">
        <FactorList/>
        <ClauseList/>
        if @has_pairs { <ReactorPanel/> }
      </div>
      <div class="column">
        if @has_pairs {
          <PairsPanel/>
          <TrialList/>
          // A tick regroups the batches, so they're below the list, where they can't move it.
          <BatchList/>
        } else {
          <NoPairs/>
        }
      </div>
    </div>
    if state.is_unstored { <Unsaved/> }
    <dialog.ConfirmDialog/>
    <toasts.ToastList/>
    <tooltips.Tooltips/>
  </main>
}

view NoPairs() {
  <section class="panel">
    <div class="empty">
      <Icon name={icons.grid_2x2}/>
      <h2>"A pair takes two factors"</h2>
      <p>"Add them under Settings, and the pair map and the trial list will appear here."</p>
    </div>
  </section>
}
