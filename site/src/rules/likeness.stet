// When two charts are the same table. Opening a file gives its parts new ids, so this compares them
// by their places in the charts' lists. It's only for proofs.
import ./chart { Chart, Flag, State }
import ./flags { Settings }
import ./machine { Action, Branch, StateId }

pub spec fn same_state(these: [State], this: StateId, those: [State], that: StateId) -> Bool {
  these.size == those.size
    and any i in 0..these.size { these[i].id == this and those[i].id == that }
}

pub spec fn same_settings(these: [Flag], this: Settings, those: [Flag], that: Settings) -> Bool {
  these.size == those.size
    and every i in 0..these.size { this.get(these[i].id) == that.get(those[i].id) }
}

spec fn same_target(these: [State], this: StateId?, those: [State], that: StateId?) -> Bool {
  if this is some(to) {
    that is some(other) and same_state(these, to, those, other)
  } else {
    that is none
  }
}

pub spec fn same_action(a: Chart, this: Action, b: Chart, that: Action) -> Bool {
  :move(move) = this else return that is :ignore
  that is :move(other)
    and same_target(a.states, move.to, b.states, other.to)
    and same_settings(a.flags, move.changes, b.flags, other.changes)
}

pub spec fn same_branch(a: Chart, this: Branch, b: Chart, that: Branch) -> Bool {
  same_settings(a.flags, this.test, b.flags, that.test)
    and same_action(a, this.action, b, that.action)
}

pub spec fn same_cell(a: Chart, this: [Branch], b: Chart, that: [Branch]) -> Bool {
  this.size == that.size and every i in 0..this.size { same_branch(a, this[i], b, that[i]) }
}

// Whether the states and flags have the same names, in the same order.
pub spec fn same_words(a: Chart, b: Chart) -> Bool {
  a.states.size == b.states.size
    and (every i in 0..a.states.size { a.states[i].name == b.states[i].name })
    and a.flags.size == b.flags.size
    and every i in 0..a.flags.size { a.flags[i].name == b.flags[i].name }
}
