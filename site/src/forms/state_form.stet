import widgets/toasts
import ../document
import ../rules/machine { StateId }
import ../rules/names { NameError }
import ../rules/wording
import ./forms
import ./parts { FormDialog, NameField }

pub view StateForm(id: StateId?) {
  live was_start = id == document.chart.machine.start
  live was_idle = id == document.chart.machine.idle
  var name: Text = if id is some(known) { document.chart.state_name(known) } else { "" }
  var is_start = id == document.chart.machine.start
  var is_idle = id == document.chart.machine.idle
  var problem: Text? = none

  fn save() {
    save_state(id, @name, @is_start, @is_idle) catch NameError(error) { @problem = error.explain() }
  }

  <FormDialog
    title={if id is none { "New state" } else { "Edit state" }}
    problem={@problem}
    on.save={save()}
  >
    <NameField
      name={edit @name}
      hint={
        if id is none {
          "It gets a row of blank cells."
        } else {
          "Every cell and rule that names it follows a new name."
        }
      }
    />
    <label>
      <input type="checkbox" disabled={@was_start} checked={edit @is_start}/>"The robot starts here"
    </label>
    <label>
      <input type="checkbox" disabled={@was_idle} checked={edit @is_idle}/>
      "This is idle, which it must always be able to get back to"
    </label>
    if id is some(known) {
      <p class="muted">{wording.state_removal(document.chart, known)}</p>
    }
    view removal() {
      if id is some(known) {
        <button
          type="button"
          class="ghost danger"
          disabled={not document.chart.can_remove_state(known)}
          on.click={remove(known)}
        >
          "Delete"
        </button>
      }
    }
  </FormDialog>
}

fn save_state(id: StateId?, name: Str, is_start: Bool, is_idle: Bool) fails NameError {
  document.change((edit chart) => {
    if id is some(known) { chart.rename_state(known, name) }
    state = id else chart.add_state(name)
    if is_start { chart.set_start(state) }
    if is_idle { chart.set_idle(state) }
  })

  forms.close()
}

fn remove(id: StateId) {
  toasts.show("Deleted “{document.chart.state_name(id)}”. Undo brings it back.")
  forms.close()
  document.change((edit chart) => chart.remove_state(id))
}
