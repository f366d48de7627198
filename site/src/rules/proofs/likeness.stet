// When two charts are the same table. Opening a file gives its parts new ids, so this compares them
// by their places in the charts' lists.
import ../chart { Chart, Flag, State }
import ../flags { Settings }
import ../machine { Action, Branch, Event, Pattern, Spot, StateId }
import ../periods { Period }

pub spec fn same_state(these: [State], this: StateId, those: [State], that: StateId) -> Bool {
  these.size == those.size
    and any i in 0..these.size { these[i].id == this and those[i].id == that }
}

pub spec fn same_settings(these: [Flag], this: Settings, those: [Flag], that: Settings) -> Bool {
  these.size == those.size
    and every i in 0..these.size { this.get(these[i].id) == that.get(those[i].id) }
}

spec fn same_target(these: [State], this: StateId?, those: [State], that: StateId?) -> Bool {
  if this is some(to) {
    that is some(other) and same_state(these, to, those, other)
  } else {
    that is none
  }
}

pub spec fn same_action(a: Chart, this: Action, b: Chart, that: Action) -> Bool {
  :move(move) = this else return that is :ignore
  that is :move(other)
    and same_target(a.states, move.to, b.states, other.to)
    and same_settings(a.flags, move.changes, b.flags, other.changes)
}

pub spec fn same_branch(a: Chart, this: Branch, b: Chart, that: Branch) -> Bool {
  same_settings(a.flags, this.test, b.flags, that.test)
    and same_action(a, this.action, b, that.action)
}

pub spec fn same_cell(a: Chart, this: [Branch], b: Chart, that: [Branch]) -> Bool {
  this.size == that.size and every i in 0..this.size { same_branch(a, this[i], b, that[i]) }
}

// Whether the states and flags have the same names, in the same order.
pub spec fn same_words(a: Chart, b: Chart) -> Bool {
  a.states.size == b.states.size
    and (every i in 0..a.states.size { a.states[i].name == b.states[i].name })
    and a.flags.size == b.flags.size
    and every i in 0..a.flags.size { a.flags[i].name == b.flags[i].name }
}

pub spec fn same_pattern(a: Chart, this: Pattern, b: Chart, that: Pattern) -> Bool {
  opaque
  a.states.size == b.states.size
    and (every i in 0..a.states.size {
      this.states.has(a.states[i].id) == that.states.has(b.states[i].id)
    })
    and this.states.is_empty() == that.states.is_empty()
    and same_settings(a.flags, this.flags, b.flags, that.flags)
}

pub spec fn same_period(these: [Event], this: Period, those: [Event], that: Period) -> Bool {
  opaque
  these.size == those.size and every i in 0..these.size {
    this.after.has(these[i].id) == that.after.has(those[i].id)
      and this.until.has(these[i].id) == that.until.has(those[i].id)
  }
}

pub spec fn spot_at(chart: Chart, row: Int, column: Int) -> Spot {
  require 0 <= row < chart.states.size and 0 <= column < chart.machine.events.size

  Spot { state: chart.states[row].id, event: chart.machine.events[column].id }
}

// Whether the start, the idle state, each limit, each rule and each cell are the same, whatever
// anything is called.
pub spec fn same_table(a: Chart, b: Chart) -> Bool {
  (this, that) = (a.machine, b.machine)
  a.states.size == b.states.size
    and a.flags.size == b.flags.size
    and this.events.size == that.events.size
    and this.rules.size == that.rules.size
    and same_state(a.states, this.start, b.states, that.start)
    and same_state(a.states, this.idle, b.states, that.idle)
    and (every i, event in this.events {
      same_pattern(a, event.happens, b, that.events[i].happens)
    })
    and (every i, rule in this.rules { same_pattern(a, rule.forbids, b, that.rules[i].forbids) })
    and (every i, rule in this.rules {
      same_period(this.events, rule.period, that.events, that.rules[i].period)
    })
    and every row in 0..a.states.size {
      every column in 0..this.events.size {
        same_cell(a, this.cell(spot_at(a, row, column)), b, that.cell(spot_at(b, row, column)))
      }
    }
}

pub spec fn same_names(a: Chart, b: Chart) -> Bool {
  same_words(a, b)
    and a.machine.events.size == b.machine.events.size
    and every i, event in a.machine.events { event.name == b.machine.events[i].name }
}
