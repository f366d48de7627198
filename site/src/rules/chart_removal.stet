// Removing a part of a chart. That never makes a decision for the engineer: a cell that loses its
// meaning goes blank, and is then reported like any other blank.
part of chart

pub fn Chart.can_remove_state(self, id: StateId) -> Bool {
  id != @machine.start and id != @machine.idle
}

// The whole cell has to go if one branch names the state, or a later branch would take its cases.
pub fn names_state(cell: [Branch], id: StateId) -> Bool {
  cell.any(branch => branch.target() == id)
}

// A pattern with no states is about all of them, so one that loses its last state changes meaning.
pub fn is_only_about(pattern: Pattern, id: StateId) -> Bool {
  claim every at: Situation {
    if result and pattern.matches(at) { at.state == id }
  }

  not pattern.states.is_empty() and pattern.states.all(state => state == id)
}

// Whether `now` matches all that `was` did, apart from the state that's gone.
spec fn still_covers(now: Pattern, was: Pattern, gone: StateId) -> Bool {
  opaque
  every at: Situation {
    if at.state != gone and was.matches(at) { now.matches(at) }
  }
}

fn without(pattern: Pattern, id: StateId) -> Pattern {
  claim every state in result.states { state != id and pattern.states.has(state) }
  claim still_covers(result, pattern, id)

  Pattern { ..pattern, states: pattern.states.filter(state => state != id) }
}

// A rule that was only about the state goes too. An event that only happened there may now happen
// anywhere, so that its blank cells are reported.
pub fn Chart.remove_state(edit self, id: StateId) {
  require @can_remove_state(id)
  claim @state(id) is none
  claim every spot: Spot {
    was = old @machine.cell(spot)
    if spot.state == id or names_state(was, id) {
      @machine.cell(spot).is_empty()
    } else {
      @machine.cell(spot) == was
    }
  }

  // In the other states, all that was forbidden still is, and all that could happen still can.
  claim every was in old @machine.rules {
    is_only_about(was.forbids, id) or any rule in @machine.rules {
      rule.id == was.id
        and rule.period == was.period
        and still_covers(rule.forbids, was.forbids, id)
    }
  }

  claim every was in old @machine.events {
    any event in @machine.events {
      event.id == was.id and still_covers(event.happens, was.happens, id)
    }
  }

  @states.retain(state => state.id != id)

  // The other states are still there for all that names them.
  prove every other: StateId {
    has_state(@states, other) == (other != id and has_state(old @states, other))
  }

  @machine.cells.retain((spot, cell) => spot.state != id and not names_state(cell, id))
  @machine.events =
    @machine.events.map(event => Event { ..event, happens: without(event.happens, id) })

  // Every event is still there for the rules that name it.
  prove every event: EventId {
    has_event(@machine.events, event) == has_event(old @machine.events, event)
  }

  @machine.rules = @machine.rules
    .filter(rule => not is_only_about(rule.forbids, id))
    .map(rule => Rule { ..rule, forbids: without(rule.forbids, id) })

  // Taken one list at a time, it's quick to show that nothing refers to the state.
  prove every event in @machine.events { lies_within(event.happens, @states) }
  prove every rule in @machine.rules { lies_within(rule.forbids, @states) }
  prove every spot, cell in @machine.cells {
    has_state(@states, spot.state) and goes_within(cell, @states)
  }
}

pub fn Chart.rules_naming(self, id: EventId) -> List<Rule> {
  @machine.rules.filter(rule => rule.period.names(id))
}

// Only an event that no rule names can go, since the rule would come to mean something else.
pub fn Chart.remove_event(edit self, id: EventId) {
  require @rules_naming(id).is_empty()
  claim @machine.events == (old @machine.events).filter(event => event.id != id)
  claim identical(@machine, Machine {
    ..old @machine,
    events: @machine.events,
    cells: @machine.cells,
  })

  claim every spot: Spot {
    if spot.event == id {
      @machine.cell(spot).is_empty()
    } else {
      @machine.cell(spot) == old @machine.cell(spot)
    }
  }

  @machine.events.retain(event => event.id != id)
  @machine.cells.retain((spot, _) => spot.event != id)
}

pub fn Chart.remove_rule(edit self, id: RuleId) {
  claim @machine.rules == (old @machine.rules).filter(rule => rule.id != id)
  claim identical(@machine, Machine { ..old @machine, rules: @machine.rules })

  @machine.rules.retain(rule => rule.id != id)
}

// Whether a cell, an event or a rule depends on the flag.
pub fn Chart.tests_flag(self, id: FlagId) -> Bool {
  @machine.cells.any((_, cell) => cell.any(branch => branch.test.get(id) is not none))
    or @machine.events.any(event => event.happens.flags.get(id) is not none)
    or @machine.rules.any(rule => rule.forbids.flags.get(id) is not none)
}

// Only a flag that nothing depends on can go. The cells that set or clear it stop doing so.
pub fn Chart.remove_flag(edit self, id: FlagId) {
  require not @tests_flag(id)
  claim identical(@machine, Machine { ..old @machine, cells: @machine.cells })

  spec known = @flags
  @flags.retain(flag => flag.id != id)
  for _, edit cell in @machine.cells {
    spec was = cell
    cell = cell.map(branch => without_change(branch, id))
    prove every i, branch in cell { uses_only(branch, @flags) } by {
      prove uses_only(was[i], known) and was[i].test.get(id) is none
    }

    prove is_writable(cell, @flags)
  }
}

fn without_change(branch: Branch, id: FlagId) -> Branch {
  claim result.target() == branch.target() and result.test == branch.test
  claim if result.action is :move(move) {
    branch.action is :move(was) and every flag: FlagId {
      move.changes.get(flag) == if flag == id { none } else { was.changes.get(flag) }
    }
  }

  :move(move) = branch.action else return branch
  Branch { ..branch, action: :move(Move { ..move, changes: move.changes.put(id, none) }) }
}
