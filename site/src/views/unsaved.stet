// Draws nothing. While it's on the page, the browser asks before the tab is closed or reloaded.
import router

pub view Unsaved() {
  task hold { await router.ask_before_leaving("Leave without saving?") }
}
