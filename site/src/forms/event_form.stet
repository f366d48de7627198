import widgets/toasts
import ../document
import ../rules/machine { EventId, Pattern, Rule }
import ../rules/names { NameError }
import ../rules/wording
import ./forms
import ./parts { FormDialog, NameField, PatternFields }

pub view EventForm(id: EventId?) {
  live named_by: List<Rule> = if id is some(known) {
    document.chart.rules_naming(known)
  } else {
    []
  }

  var name: Text = if id is some(known) { document.chart.event_name(known) } else { "" }
  var happens: Pattern = if id is some(known) {
    document.chart.event(known)?.happens else Pattern {}
  } else {
    Pattern {}
  }

  var search = ""
  var problem: Text? = none

  fn save() {
    @problem = parts.unpicked(@search, "states")
    if @problem is not none { return }
    save_event(id, @name, @happens) catch NameError(error) { @problem = error.explain() }
  }

  <FormDialog
    title={if id is none { "New event" } else { "Edit event" }}
    problem={@problem}
    on.save={save()}
  >
    <NameField
      name={edit @name}
      hint="Something that the robot is told or senses, such as “Bin dropped”."
    />
    <PatternFields
      pattern={edit @happens}
      search={edit @search}
      states_label="It can only happen in"
    />
    <p class="muted">
      "Limit an event only if it physically can't come elsewhere. The check takes your word for that, and doesn't try it there."
    </p>
    if not @named_by.is_empty() {
      <div class="muted named-by">
        "It can't be deleted while a rule names it:"
        <ul>
          for rule in @named_by {
            <li>{wording.rule(document.chart, rule.forbids, rule.period)}</li>
          }
        </ul>
      </div>
    }
    view removal() {
      if id is some(known) {
        <button
          type="button"
          class="ghost danger"
          disabled={not @named_by.is_empty()}
          on.click={remove(known)}
        >
          "Delete"
        </button>
      }
    }
  </FormDialog>
}

fn save_event(id: EventId?, name: Str, happens: Pattern) fails NameError {
  document.put_event(id, name, happens)
  forms.close()
}

fn remove(id: EventId) {
  toasts.show("Deleted “{document.chart.event_name(id)}”. Undo brings it back.")
  forms.close()
  document.change((edit chart) => chart.remove_event(id))
}
