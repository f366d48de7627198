// The panel beside the grid, with the problems, the rules, the flags and the order of the grid.
import icons { Icon }
import extra/sortable { Sortable }
import widgets/tabs
import ./document
import ./forms/forms
import ./problem_list { ProblemList }
import ./rules/flags
import ./rules/machine { Rule }
import ./rules/wording

table Section | label: Str {
  problems    | "Problems"
  rules       | "Rules"
  flags       | "Flags"
  order       | "Order"
}

pub view SidePanel() {
  var section = Section.problems

  <aside class="panel">
    <tabs.Tabs
      id="sections"
      aria-label="Sections"
      items={Section.all}
      selected={@section}
      on.select={@section = value}
    >
      view label(item) {
        {item.label}
        if item is :problems {
          " "
          <span class="count" class.clear={document.entries.is_empty()}>
            "{document.entries.size}"
          </span>
        }
      }
    </tabs.Tabs>
    <tabs.Panel id="sections" class="contents">
      match @section {
        :problems => <ProblemList/>
        :rules => <RuleList/>
        :flags => <FlagList/>
        :order => <Order/>
      }
    </tabs.Panel>
  </aside>
}

view RuleList() {
  live lengths = Map.of(document.entries, entry => (entry.fault, entry.events.size))

  <p class="intro">
    "List the combinations that must never come about, such as charging while loaded."
  </p>
  if document.is_unfinished {
    <p class="remaining warning">{wording.remaining(document.unhandled_count)}</p>
  }
  <ul class="cards">
    for rule in document.chart.machine.rules {
      <RuleCard rule={rule} broken_in={@lengths.get(:forbidden(rule.id))}/>
    }
  </ul>
  <button on.click={forms.open(:rule(none))}><Icon name={icons.plus}/>"Add a rule"</button>
}

view RuleCard(rule: Rule, broken_in: Size?) {
  live title = wording.rule(document.chart, rule.forbids, rule.period)

  <li>
    <button
      class="plain item"
      aria-label="Edit rule {@title}"
      on.click={forms.open(:rule(some(rule.id)))}
    >
      <strong>{@title}</strong>
      <Icon name={icons.pencil}/>
      if not rule.reason.is_empty() { <small>{rule.reason}</small> }
      if broken_in == 0 {
        <span class="status danger">"Broken from the start"</span>
      } else if broken_in is some(length) {
        <span class="status danger">"Broken in {length.with_noun("event", "events")}"</span>
      } else if document.kept_rules.has(rule.id) {
        <span class="status success">"Never reached"</span>
      } else {
        <span class="status warning">"Not reached so far"</span>
      }
    </button>
  </li>
}

view FlagList() {
  live is_full = document.chart.flags.size >= flags.max_flags

  <p class="intro">
    "A cell sets a flag with + and clears it with -. They all start clear, and there can be {flags.max_flags}."
  </p>
  <ul class="cards">
    for flag in document.chart.flags {
      <li>
        <button
          class="plain item"
          aria-label="Edit flag {flag.name}"
          on.click={forms.open(:flag(some(flag.id)))}
        >
          <strong>{flag.name}</strong>
          <Icon name={icons.pencil}/>
          <small>{wording.where_set(document.chart, document.findings, flag.id)}</small>
        </button>
      </li>
    }
  </ul>
  <button disabled={@is_full} on.click={forms.open(:flag(none))}>
    <Icon name={icons.plus}/>"Add a flag"
  </button>
}

view Order() {
  <p class="intro">
    "Drag to arrange the rows and columns. That doesn't change what the robot does."
  </p>
  <h3>"States"</h3>
  <Sortable
    items={document.chart.states}
    id={state => state.id}
    name={state => state.name}
    label="States"
    on.move={document.change((edit chart) => chart.move_state(value.from.index, value.to.index))}
  >
    view row(state) { {state.name} }
  </Sortable>
  <h3>"Events"</h3>
  if document.chart.machine.events.is_empty() { <p class="intro">"There are no events yet."</p> }
  <Sortable
    items={document.chart.machine.events}
    id={event => event.id}
    name={event => event.name}
    label="Events"
    on.move={document.change((edit chart) => chart.move_event(value.from.index, value.to.index))}
  >
    view row(item) { {item.name} }
  </Sortable>
}
