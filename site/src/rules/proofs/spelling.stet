// The text that the page writes for a cell.
import ../chart { Chart, Flag, State }
import ../flags { Settings }
import ../machine { Action, Branch, StateId }
import ../notation { Change }

// The flags that the settings mention, by name.
pub spec fn listed(flags: [Flag], settings: Settings) -> [Change] {
  flags
    .filter(flag => settings.get(flag.id) is not none)
    .map(flag => Change { flag: flag.name, is_on: settings.get(flag.id) == true })
}

pub spec fn name_of(states: [State], id: StateId) -> [u8] {
  if states.first_where(state => state.id == id) is some(state) { state.name } else { "" }
}

pub spec fn term_text(term: Change) -> [u8] {
  if term.is_on { term.flag } else { "not " + term.flag }
}

pub spec fn test_text(terms: [Change]) -> [u8] { terms.map(term_text).join(" and ") }

pub spec fn change_text(change: Change) -> [u8] {
  if change.is_on { "+" + change.flag } else { "-" + change.flag }
}

pub spec fn changes_text(changes: [Change]) -> [u8] {
  changes.flat_map(change => " " + change_text(change))
}

pub spec fn action_text(chart: Chart, action: Action) -> [u8] {
  :move(move) = action else return "ignore"
  (if move.to is some(to) { name_of(chart.states, to) } else { "stay" })
    + changes_text(listed(chart.flags, move.changes))
}

pub spec fn branch_text(chart: Chart, branch: Branch, is_alone: Bool) -> [u8] {
  opaque
  action = action_text(chart, branch.action)
  if branch.test.is_empty() {
    if is_alone { action } else { "else " + action }
  } else {
    "if " + test_text(listed(chart.flags, branch.test)) + ": " + action
  }
}

pub spec fn cell_text(chart: Chart, cell: [Branch]) -> [u8] {
  opaque
  cell.map(branch => branch_text(chart, branch, cell.size == 1)).join("; ")
}
