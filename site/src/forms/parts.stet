// What the forms have in common.
import text_search
import widgets/combobox { Option }
import widgets/dialog
import ../document
import ../leaving { AskBeforeLeaving }
import ../rules/machine { Pattern, StateId }
import ./forms

// `removal` is drawn at the start of the buttons, and is for deleting what the form shows.
pub view FormDialog(title: Str, problem: Text?, children: view(), removal: view(), on.save) {
  <AskBeforeLeaving/>

  // Unlike a plain Dialog, this one stays open at a click outside it.
  <dialog.AlertDialog role="dialog" aria-label={title} class="form-dialog" on.close={forms.close()}>
    <form on.submit={on.save()}>
      <h2>{title}</h2>
      children()
      if problem is some(message) { <p class="alert danger" role="alert">{message}</p> }
      <footer>
        <span class="removal">removal()</span>
        <button type="button" class="ghost" on.click={forms.close()}>"Cancel"</button>
        <button class="primary">"Save"</button>
      </footer>
    </form>
  </dialog.AlertDialog>
}

pub view NameField(edit name: Text, hint: Str) {
  <label>
    "Name"
    <input aria-label="Name" autofocus autocomplete="off" value={edit @name}/>
    <small>{hint}</small>
  </label>
}

fn option_for(id: StateId) -> Option {
  Option { value: "{id}", label: document.chart.state_name(id) }
}

// A state that's typed but not picked mustn't be dropped unseen, which would mean "any state".
pub fn unpicked(search: Str) -> Text? {
  if search.is_blank() {
    none
  } else {
    "Pick “{search.trim()}” from the list of states, or erase it."
  }
}

// `search` is what has been typed in the field for states.
pub view PatternFields(edit pattern: Pattern, edit search: Text, states_label: Str) {
  live offered = document.chart.states
    .filter(state => text_search.contains(state.name, @search))
    .map(state => option_for(state.id))

  fn choose(options: [Option]) {
    states = document.chart.states.filter(state => options.has(option_for(state.id)))
    @pattern.states = states.map(state => state.id)
  }

  <div class="field">
    <label for="pattern-states">{states_label}</label>
    <combobox.MultiSelect
      id="pattern-states"
      placeholder={if @pattern.states.is_empty() { "Any state" } else { "or…" }}
      chosen={@pattern.states.map(option_for)}
      options={@offered}
      on.search={@search = value}
      on.change={choose(value)}
    />
  </div>
  for flag in document.chart.flags {
    <div class="flag-choice">
      <span>{flag.name}</span>
      <div class="segmented" role="group" aria-label={flag.name}>
        for (label, setting) in settings key label {
          <button
            type="button"
            aria-label="{flag.name}: {label}"
            aria-pressed={@pattern.flags.get(flag.id) == setting}
            on.click={@pattern.flags = @pattern.flags.put(flag.id, setting)}
          >
            {label}
          </button>
        }
      </div>
    </div>
  }
}

const settings: List<(Text, Bool?)> = [("Either", none), ("Set", true), ("Not set", false)]
