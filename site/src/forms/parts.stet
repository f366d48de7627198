// What the forms have in common.
import text_search
import widgets/combobox { Option }
import widgets/dialog
import ../document
import ../leaving { AskBeforeLeaving }
import ../rules/machine { EventId, Pattern, StateId }
import ../rules/names
import ./forms

// `removal` is drawn at the start of the buttons, and is for deleting what the form shows.
pub view FormDialog(
  title: Str,
  problem: Text?,
  save_label: Str = "Save",
  children: view(),
  removal: view(),
  on.save,
) {
  <AskBeforeLeaving/>

  // Unlike a plain Dialog, this one stays open at a click outside it.
  <dialog.AlertDialog role="dialog" aria-label={title} class="form-dialog" on.close={forms.close()}>
    <form on.submit={on.save()}>
      <h2>{title}</h2>
      children()
      <footer>
        if problem is some(message) { <p class="alert danger" role="alert">{message}</p> }
        <span class="removal">removal()</span>
        <button type="button" class="ghost" on.click={forms.close()}>"Cancel"</button>
        <button class="primary">{save_label}</button>
      </footer>
    </form>
  </dialog.AlertDialog>
}

pub view NameField(edit name: Text, hint: Str) {
  <label>
    "Name"
    <input aria-label="Name" autofocus autocomplete="off" value={edit @name}/>
    <small>{hint}</small>
  </label>
}

fn state_option(id: StateId) -> Option {
  Option { value: "{id}", label: document.chart.state_name(id) }
}

fn event_option(id: EventId) -> Option {
  Option { value: "{id}", label: document.chart.event_name(id) }
}

// A name that's typed but not picked mustn't be dropped unseen, since an empty field means
// something else, such as "any state".
pub fn unpicked(search: Str, list: Str) -> Text? {
  if search.is_blank() {
    none
  } else {
    "Pick “{search.trim()}” from the list of {list}, or erase it."
  }
}

// The options that contain what's typed. Enter picks the first, so a whole name goes there.
fn options_for(options: [Option], chosen: [Option], typed: Str) -> List<Option> {
  wanted = names.tidy(typed)
  var found = List<Option>()
  for option in options {
    if names.are_same(option.label, wanted) {
      found.insert(0, if chosen.has(option) { stand_in(option) } else { option })
    } else if text_search.contains(option.label, wanted) {
      found.push(option)
    }
  }

  found
}

// The list leaves out an option that's chosen, and Enter would pick the next. This keeps its place.
fn stand_in(option: Option) -> Option {
  Option { value: "picked", label: "{option.label} (already picked)" }
}

// A field for some of `options`. `search` is what has been typed.
view Picker(
  id: HtmlName,
  label: Str,
  if_empty: Str,
  options: [Option],
  chosen: [Option],
  edit search: Text,
  on.change: List<Option>,
) {
  <div class="field">
    <label for={id}>{label}</label>
    <combobox.MultiSelect
      id={id}
      placeholder={if chosen.is_empty() { if_empty } else { "or…" }}
      chosen={chosen}
      options={options_for(options, chosen, @search)}
      on.search={@search = value}
      on.change={on.change(value.filter(option => options.has(option)))}
    />
  </div>
}

pub view EventsField(
  id: HtmlName,
  label: Str,
  if_empty: Str,
  edit events: List<EventId>,
  edit search: Text,
) {
  live known = document.chart.machine.events.map(event => event.id)

  <Picker
    id={id}
    label={label}
    if_empty={if_empty}
    options={@known.map(event_option)}
    chosen={@events.map(event_option)}
    search={edit @search}
    on.change={@events = @known.filter(each => value.has(event_option(each)))}
  />
}

// `search` is what has been typed in the field for states.
pub view PatternFields(edit pattern: Pattern, edit search: Text, states_label: Str) {
  live known = document.chart.states.map(state => state.id)

  <Picker
    id="pattern-states"
    label={states_label}
    if_empty="Any state"
    options={@known.map(state_option)}
    chosen={@pattern.states.map(state_option)}
    search={edit @search}
    on.change={@pattern.states = @known.filter(each => value.has(state_option(each)))}
  />
  for flag in document.chart.flags {
    <div class="flag-choice">
      <span>{flag.name}</span>
      <div class="segmented" role="group" aria-label={flag.name}>
        for (label, setting) in settings key label {
          <button
            type="button"
            aria-label="{flag.name}: {label}"
            aria-pressed={@pattern.flags.get(flag.id) == setting}
            on.click={@pattern.flags = @pattern.flags.put(flag.id, setting)}
          >
            {label}
          </button>
        }
      </div>
    </div>
  }
}

const settings: List<(Text, Bool?)> = [("Either", none), ("Set", true), ("Not set", false)]
