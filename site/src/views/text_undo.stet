// Chromium has one undo history for all of a page's fields, so its Ctrl+Z can reach any of them,
// even behind a dialog. The page cancels such an undo before it happens. But a drag from one field
// to another is a single step, which is announced in just one, so a field has to turn it down too.
import browser

// Whether this is the browser's undo or redo, in a field that doesn't have the cursor.
pub fn is_stray_undo(event: TextEvent) -> Bool {
  event.input_type is "historyUndo" | "historyRedo"
    and browser.event_of(event.handle)?.target_element != document.active_element
}
