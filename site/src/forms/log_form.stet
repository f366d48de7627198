import browser
import extra/code_view
import ../replay
import ./forms
import ./parts { FormDialog }

// It outlasts the form, so that a log can be run again after an edit.
var text = ""

pub view LogForm() {
  var problem: Text? = none

  fn run() {
    replay.drive_log(@text) catch error {
      @problem = error.explain()
      return
    }

    forms.close()
  }

  <FormDialog title="Paste a log" problem={@problem} save_label="Run" on.save={run()}>
    <p class="muted">
      "Give one event on each line, or several with “→” between them. Those that change nothing are dropped."
    </p>
    <div class="log" on.mount={let_tab_leave(element)}>
      <code_view.CodeField aria-label="Log" autofocus value={edit @text}/>
    </div>
  </FormDialog>
}

// The field would indent at Tab, and its own way out is Escape, which closes the form.
fn let_tab_leave(box: HTMLElement) {
  box.on_keydown(key => if key.key == "Tab" { key.stop_propagation() }, capture: true)
}
