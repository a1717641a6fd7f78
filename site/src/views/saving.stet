// How a dialog saves its change. One that's refused stays open, and shows the reason.
import ../rules/changes { Change }
import ../rules/study { Study }
import ../state

pub helper dialog_saver(on.saved) {
  pub var refusal: Text? = none

  // `seen` is what the person was looking at when they began the change.
  pub fn save(change: Change, seen: Study) {
    state.try_change(change, seen) catch problem { return refuse(problem.message) }
    on.saved()
  }

  pub fn refuse(reason: Str) { @refusal = reason }

  pub fn clear_refusal() { @refusal = none }
}

pub view Refusal(saver: dialog_saver) {
  if saver.refusal is some(reason) { <p class="alert danger" role="alert">{reason}</p> }
}
