// A field for a piece of the study's text, which is saved as one edit when the typing ends.
import widgets/toasts
import ../rules/changes { Change }
import ../rules/study { Study }
import ../state
import ./unsaved { Unsaved }

// `seen` is the study as it was at the first key.
data Typing { text: Text, seen: Study }

pub type Subject = title | result(trial: Int)

fn Subject.change_to(self, text: Str) -> Change {
  match self {
    :title => :retitle(text.trim())
    :result(trial) => :note_result(trial, text)
  }
}

pub view StudyField(subject: Subject, saved: Str, ...input) {
  var typing: Typing? = none
  live shown: Text = @typing?.text else saved

  fn save() {
    Typing { text, seen } = @typing.take() else return
    state.try_change(subject.change_to(text), seen) catch problem {
      // The field goes back to what's saved, so this notice has the only copy of what was typed.
      if text.is_blank() { return toasts.show(problem.message, kind: :warning) }
      toasts.show("“{text}” wasn't saved. {problem.message}", kind: :warning, duration: 0s)
    }
  }

  // A field gets no change event when its tab is closed or reloaded.
  task save_on_leaving {
    run while @typing is not none

    await Window.wait_for(["pagehide", "visibilitychange"])
    save()
  }

  <input
    ...
    value={@shown}
    on.input={@typing = Typing { text: value, seen: @typing?.seen else state.study }}
    on.change={save()}
    on.blur={save()}
  />
  <span class="printed">{@shown}</span>
  // A save on the way out can fail, and it's then too late to ask.
  if @typing is not none { <Unsaved/> }
}
