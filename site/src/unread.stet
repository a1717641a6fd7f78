// The texts of saved studies that couldn't be read, which stay in storage until they're dismissed.
import storage
import ./state

// The text that's in the study's place, until something is saved over it.
pub var current: Text? = none

// That one, and those from before.
pub var texts = List<Text>()

live other_tabs = storage.watch(state.study_key, on.outside_change: look_again())

task follow_saves {
  restart on state.is_unreadable, state.study

  look_again()
}

fn look_again() {
  @current = if state.is_unreadable { Storage.get(:unsent, state.study_key) } else { none }
  @texts = copy_keys().filter_map(key => Storage.get(:unsent, key))
  if @current is some(text) and not @texts.has(text) { @texts.push(text) }
}

// Before the study's slot saves over such a text, it copies it to "study.unread", or if that's
// taken to "study.unread.2" and so on.
fn copy_keys() -> List<Text> {
  Storage.keys(:unsent).filter(key => key.starts_with("{state.study_key}.unread"))
}

pub fn dismiss(text: Str) {
  state.discard_unreadable(text)
  for key in copy_keys() {
    if Storage.get(:unsent, key) == text { _ = Storage.set(:unsent, key, none) }
  }

  look_again()
}
