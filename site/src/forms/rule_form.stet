import widgets/toasts
import ../document
import ../rules/machine { Pattern, RuleId }
import ../rules/periods { Period }
import ../rules/wording
import ./forms
import ./parts { EventsField, FormDialog, PatternFields }

pub view RuleForm(id: RuleId?) {
  live saved = document.chart.machine.rules.first_where(rule => rule.id == id)
  var forbids: Pattern = @saved?.forbids else Pattern {}
  var period: Period = @saved?.period else Period {}
  var reason: Text = @saved?.reason else ""
  var search = ""
  var after_search = ""
  var until_search = ""
  var has_tried = false
  live is_empty = @forbids == Pattern {}
  live mistake: Text? = if @is_empty and @search.is_blank() {
    "Choose a state or a flag to forbid."
  } else if @period.clash() is some(event) {
    "“{document.chart.event_name(event)}” can't be both an After and an Until event."
  } else {
    parts.unpicked(@search, "states")
      else parts.unpicked(@after_search, "events")
      else parts.unpicked(@until_search, "events")
  }

  fn save() {
    @has_tried = true
    if @mistake is none { save_rule(id, @forbids, @period, @reason) }
  }

  <FormDialog
    title={if id is none { "New rule" } else { "Edit rule" }}
    problem={if @has_tried { @mistake } else { none }}
    on.save={save()}
  >
    <PatternFields
      pattern={edit @forbids}
      search={edit @search}
      states_label="The robot must never be in"
    />
    <EventsField
      id="rule-after"
      label="After"
      if_empty="From the start"
      events={edit @period.after}
      search={edit @after_search}
    />
    <EventsField
      id="rule-until"
      label="Until"
      if_empty="Never lifted"
      events={edit @period.until}
      search={edit @until_search}
    />
    <p class="muted">
      "An After event puts the rule in force, and an Until event lifts it, even where a cell ignores the event."
    </p>
    if not @is_empty {
      <p class="alert">"Forbidden: {wording.rule(document.chart, @forbids, @period)}"</p>
    }
    <label>"Why (optional)" <input autocomplete="off" value={edit @reason}/></label>
    view removal() {
      if id is some(known) {
        <button type="button" class="ghost danger" on.click={remove(known)}>"Delete"</button>
      }
    }
  </FormDialog>
}

fn save_rule(id: RuleId?, forbids: Pattern, period: Period, reason: Str) {
  document.change((edit chart) => chart.put_rule(id, forbids, reason, period: period))
  forms.close()
}

fn remove(id: RuleId) {
  toasts.show("Deleted the rule. Undo brings it back.")
  forms.close()
  document.change((edit chart) => chart.remove_rule(id))
}
