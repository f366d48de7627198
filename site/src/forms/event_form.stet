import widgets/toasts
import ../document
import ../rules/machine { EventId, Pattern }
import ../rules/names { NameError }
import ./forms
import ./parts { FormDialog, NameField, PatternFields }

pub view EventForm(id: EventId?) {
  var name: Text = if id is some(known) { document.chart.event_name(known) } else { "" }
  var happens: Pattern = if id is some(known) {
    document.chart.event(known)?.happens else Pattern {}
  } else {
    Pattern {}
  }

  var search = ""
  var problem: Text? = none

  fn save() {
    @problem = parts.unpicked(@search)
    if @problem is not none { return }
    save_event(id, @name, @happens) catch NameError(error) { @problem = error.explain() }
  }

  <FormDialog
    title={if id is none { "New event" } else { "Edit event" }}
    problem={@problem}
    on.save={save()}
  >
    <NameField
      name={edit @name}
      hint="Something that the robot is told or senses, such as “Bin dropped”."
    />
    <PatternFields
      pattern={edit @happens}
      search={edit @search}
      states_label="It can only happen in"
    />
    <p class="muted">
      "Limit an event only if it physically can't come elsewhere. The check takes your word for that, and doesn't try it there."
    </p>
    view removal() {
      if id is some(known) {
        <button type="button" class="ghost danger" on.click={remove(known)}>"Delete"</button>
      }
    }
  </FormDialog>
}

fn save_event(id: EventId?, name: Str, happens: Pattern) fails NameError {
  document.change((edit chart) => { chart.put_event(id, name, happens) })
  forms.close()
}

fn remove(id: EventId) {
  toasts.show("Deleted “{document.chart.event_name(id)}”. Undo brings it back.")
  forms.close()
  document.change((edit chart) => chart.remove_event(id))
}
