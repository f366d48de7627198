import widgets/toasts
import ../document
import ../rules/chart { TooManyFlags }
import ../rules/flags { FlagId }
import ../rules/names { NameError }
import ./forms
import ./parts { FormDialog, NameField }

pub view FlagForm(id: FlagId?) {
  live is_tested = id is some(known) and document.chart.tests_flag(known)
  var name: Text = document.chart.flags.first_where(flag => flag.id == id)?.name else ""
  var problem: Text? = none

  fn save() {
    save_flag(id, @name) catch error {
      @problem = match error {
        NameError(why) => why.explain()
        TooManyFlags(_) => "A table can have {flags.max_flags} flags at most."
      }
    }
  }

  <FormDialog
    title={if id is none { "New flag" } else { "Edit flag" }}
    problem={@problem}
    on.save={save()}
  >
    <NameField
      name={edit @name}
      hint="Something that stays true from state to state, such as “carrying bin”."
    />
    if @is_tested {
      <p class="muted">"It can't be deleted while a cell, an event or a rule tests it."</p>
    }
    view removal() {
      if id is some(known) {
        <button type="button" class="ghost danger" disabled={@is_tested} on.click={remove(known)}>
          "Delete"
        </button>
      }
    }
  </FormDialog>
}

fn save_flag(id: FlagId?, name: Str) fails NameError | TooManyFlags {
  document.change((edit chart) => if id is some(known) {
    chart.rename_flag(known, name)
  } else {
    chart.add_flag(name)
  })

  forms.close()
}

fn remove(id: FlagId) {
  toasts.show("Deleted the flag. Undo brings it back.")
  forms.close()
  document.change((edit chart) => chart.remove_flag(id))
}
