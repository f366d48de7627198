// Has the browser ask before a reload, or before the tab is closed.
import router

// Draw this for as long as there's work that the browser's copy doesn't have.
pub view AskBeforeLeaving() {
  task ask { await router.ask_before_leaving("Leave without saving?") }
}
