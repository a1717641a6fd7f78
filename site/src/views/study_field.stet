// A field for a piece of the study's text, which is saved as one edit when the typing ends.
import widgets/toasts
import ../rules/changes { Change }
import ../rules/study { Study }
import ../state
import ./text_undo { is_stray_undo }
import ./unsaved { Unsaved }

// `seen` is the study as it was at the first key.
data Typing { text: Text, seen: Study }

pub type Subject = title | result(trial: Int)

fn Subject.change_to(self, text: Str) -> Change {
  match self {
    :title => :retitle(text.trim())
    :result(trial) => :note_result(trial, text.replace("\n", " "))
  }
}

pub view StudyField(subject: Subject, saved: Str) {
  var typing: Typing? = none
  live shown: Text = @typing?.text else saved

  fn note_typing(text: Str, event: TextEvent) {
    if is_stray_undo(event) { return }
    @typing = Typing { text, seen: @typing?.seen else state.study }
  }

  fn save() {
    Typing { text, seen } = @typing.take() else return
    state.try_change(subject.change_to(text), seen) catch problem {
      // The field goes back to what's saved, so this notice has the only copy of what was typed.
      if text.is_blank() { return toasts.show(problem.message, kind: :warning) }
      toasts.show("“{text}” wasn't saved. {problem.message}", kind: :warning, duration: 0s)
    }
  }

  // A field gets no change event when its tab is closed or reloaded.
  task save_on_leaving {
    run while @typing is not none

    await Window.wait_for(["pagehide", "visibilitychange"])
    save()
  }

  match subject {
    :title => <input
      aria-label="Study title"
      maxlength="80"
      value={@shown}
      on.input={note_typing(value, event)}
      on.change={save()}
      on.blur={save()}
    />
    // A result is one paragraph, in a field that grows to show all of it.
    :result(trial) => <textarea
      aria-label="Result of trial {trial}"
      placeholder="Add a result"
      enterkeyhint="done"
      value={@shown}
      on.input={note_typing(value, event)}
      on.keydown.enter.prevent={save()}
      on.blur={save()}
    ></textarea>
  }
  <span class="printed">{@shown}</span>

  // A save on the way out can fail, and it's then too late to ask.
  if @typing is not none { <Unsaved/> }
}
