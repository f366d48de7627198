// From one test, to one event, to a whole run.
part of behavior

proof fn goes_both_ways(a: Chart, b: Chart) {
  require same_table(a, b)
  claim same_table(b, a)

  prove every this: Pattern {
    every that: Pattern {
      if same_pattern(a, this, b, that) { same_pattern(b, that, a, this) }
    }
  }

  prove every this: Branch {
    every that: Branch {
      if same_branch(a, this, b, that) { same_branch(b, that, a, this) }
    }
  }
}

proof fn tests_agree(
  a: Chart,
  this: Settings,
  these: Flags,
  b: Chart,
  that: Settings,
  those: Flags,
) {
  require same_settings(a.flags, this, b.flags, that) and same_flags(a, these, b, those)
  require mentions_only(this, a.flags) and mentions_only(that, b.flags)
  claim this.are_met_by(these) == that.are_met_by(those)

  is_met_by_place(a, this, these)

  // Both tests then come down to the same places in the two lists of flags.
  is_met_by_place(b, that, those)
}

proof fn is_met_by_place(chart: Chart, test: Settings, set: Flags) {
  require mentions_only(test, chart.flags)
  claim test.are_met_by(set)
    == every flag in chart.flags { test.get(flag.id) != some(not is_set(set, flag.id)) }
}

proof fn patterns_agree(
  a: Chart,
  this: Pattern,
  x: Situation,
  b: Chart,
  that: Pattern,
  y: Situation,
) {
  require same_pattern(a, this, b, that) and same_situation(a, x, b, y)
  require mentions_only(this.flags, a.flags) and mentions_only(that.flags, b.flags)
  claim this.matches(x) == that.matches(y)
}

proof fn happens_by_column(chart: Chart, at: Situation, column: Int) {
  require 0 <= column < chart.machine.events.size

  spec event = chart.machine.events[column]
  claim chart.machine.can_happen(at, event.id) == event.happens.matches(at)
}

proof fn cells_agree(a: Chart, x: Situation, b: Chart, y: Situation, column: Int) {
  require same_table(a, b) and same_situation(a, x, b, y) and 0 <= column < a.machine.events.size

  spec this = a.machine.cell(Spot { state: x.state, event: a.machine.events[column].id })
  spec that = b.machine.cell(Spot { state: y.state, event: b.machine.events[column].id })
  claim same_cell(a, this, b, that)
  claim every i in 0..this.size {
    this[i].test.are_met_by(x.flags) == that[i].test.are_met_by(y.flags)
  }

  prove every row in 0..a.states.size {
    if a.states[row].id == x.state and b.states[row].id == y.state { same_cell(a, this, b, that) }
  }

  prove is_writable(this, a.flags) and is_writable(that, b.flags)
  prove every i in 0..this.size {
    this[i].test.are_met_by(x.flags) == that[i].test.are_met_by(y.flags)
  } by {
    prove uses_only(this[i], a.flags) and uses_only(that[i], b.flags)
    tests_agree(a, this[i].test, x.flags, b, that[i].test, y.flags)
  }
}

proof fn columns_agree(a: Chart, x: Situation, b: Chart, y: Situation, column: Int) {
  require same_table(a, b) and same_situation(a, x, b, y) and 0 <= column < a.machine.events.size

  spec mine = a.machine.events[column]
  spec theirs = b.machine.events[column]
  claim match a.machine.outcome(x, mine.id) {
    :impossible => b.machine.outcome(y, theirs.id) is :impossible
    :unhandled => b.machine.outcome(y, theirs.id) is :unhandled
    :ignored => b.machine.outcome(y, theirs.id) is :ignored
    :moved(to) =>
      b.machine.outcome(y, theirs.id) is :moved(other) and same_situation(a, to, b, other)
  }

  happens_by_column(a, x, column)
  happens_by_column(b, y, column)
  patterns_agree(a, mine.happens, x, b, theirs.happens, y)
  cells_agree(a, x, b, y, column)
  this = a.machine.cell(Spot { state: x.state, event: mine.id })
  that = b.machine.cell(Spot { state: y.state, event: theirs.id })
  if this.find_where(branch => branch.test.are_met_by(x.flags)) is some(first) {
    prove is_first_to_apply(this, first, x.flags) and is_first_to_apply(that, first, y.flags)
    prove same_branch(a, this[first], b, that[first])
  }
}

proof fn events_agree(a: Chart, x: Situation, b: Chart, y: Situation, event: EventId) {
  require same_table(a, b) and same_situation(a, x, b, y)
  claim if a.machine.after(x, event) is some(to) {
    b.machine.after(y, event_in(a, event, b)) is some(other) and same_situation(a, to, b, other)
  }

  claim if a.machine.outcome(x, event) is :unhandled {
    b.machine.outcome(y, event_in(a, event, b)) is :unhandled
  }

  if a.machine.events.find_where(known => known.id == event) is some(column) {
    columns_agree(a, x, b, y, column)
  }
}

proof fn runs_agree(a: Chart, x: Situation, b: Chart, y: Situation, events: [EventId]) {
  require same_table(a, b) and same_situation(a, x, b, y)
  claim if run(a.machine, x, events) is some(to) {
    run(b.machine, y, events_in(a, events, b)) is some(other) and same_situation(a, to, b, other)
  }

  if events.last() is some(last) {
    earlier = events[..events.size - 1]
    runs_agree(a, x, b, y, earlier)
    if run(a.machine, x, earlier) is some(to)
        and run(b.machine, y, events_in(a, earlier, b)) is some(other) {
      events_agree(a, to, b, other, last)
    }
  }
}

proof fn returns_too(a: Chart, x: Situation, b: Chart, y: Situation) {
  require same_table(a, b) and same_situation(a, x, b, y)
  claim if can_return(a.machine, x) { can_return(b.machine, y) }

  prove every way: Sequence {
    if ends_idle(a.machine, x, way.events) { can_return(b.machine, y) }
  } by {
    runs_agree(a, x, b, y, way.events)

    // The same events, by their columns, are a way back in `b`.
    ways_back.returns_by(b.machine, y, events_in(a, way.events, b))
  }
}

proof fn faults_agree(a: Chart, x: Situation, b: Chart, y: Situation, fault: Fault) {
  require same_table(a, b) and same_situation(a, x, b, y) and shows_at(a.machine, fault, x)
  claim shows_at(b.machine, fault_in(a, fault, b), y)

  match fault {
    :forbidden(_) => {}
    :stranded(_) => {
      goes_both_ways(a, b)
      returns_too(b, y, a, x)
    }
    :unhandled(spot) => events_agree(a, x, b, y, spot.event)
  }
}

proof fn periods_agree(a: Chart, this: Period, b: Chart, that: Period, events: [EventId]) {
  require same_period(a.machine.events, this, b.machine.events, that)
  require is_period_of(this, a.machine.events) and is_period_of(that, b.machine.events)
  require run(a.machine, a.machine.first_situation(), events) is not none
  claim is_in_force(this, events) == is_in_force(that, events_in(a, events, b))

  if events.last() is some(last) {
    earlier = events[..events.size - 1]
    periods_agree(a, this, b, that, earlier)
  } else {
    // Both begin in force or neither does, since an After event of one is also the other's.
    if this.after.first() is some(first) { prove that.after.has(event_in(a, first, b)) }
    if that.after.first() is some(first) { prove this.after.has(event_in(b, first, a)) }
  }
}

proof fn problems_agree(a: Chart, fault: Fault, events: [EventId], b: Chart) {
  require same_table(a, b) and reproduces(a.machine, fault, events)
  claim reproduces(b.machine, fault_in(a, fault, b), events_in(a, events, b))

  (x, y) = (a.machine.first_situation(), b.machine.first_situation())
  handled = if fault is :unhandled(_) { events[..events.size - 1] } else { events }
  runs_agree(a, x, b, y, handled)
  prove events_in(a, events, b)[..handled.size] == events_in(a, handled, b)
  if run(a.machine, x, handled) is some(to)
      and run(b.machine, y, events_in(a, handled, b)) is some(other) {
    match fault {
      :forbidden(id) => if a.machine.rules.find_where(rule => rule.id == id) is some(place) {
        (this, that) = (a.machine.rules[place], b.machine.rules[place])
        patterns_agree(a, this.forbids, to, b, that.forbids, other)
        periods_agree(a, this.period, b, that.period, events)
      }
      else => faults_agree(a, to, b, other, fault)
    }
  }
}

proof fn is_matched(a: Chart, b: Chart) {
  require same_table(a, b)
  claim is_matched_by(a, b)

  (x, y) = (a.machine.first_situation(), b.machine.first_situation())
  prove every events: List<EventId> {
    if run(a.machine, x, events) is some(this) {
      run(b.machine, y, events_in(a, events, b)) is some(that) and same_situation(a, this, b, that)
    }
  } by {
    runs_agree(a, x, b, y, events)
  }

  prove every events: List<EventId> {
    every fault: Fault {
      if reproduces(a.machine, fault, events) {
        reproduces(b.machine, fault_in(a, fault, b), events_in(a, events, b))
      }
    }
  } by {
    problems_agree(a, fault, events, b)
  }
}
