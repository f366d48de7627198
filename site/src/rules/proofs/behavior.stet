// Two charts that are the same table make a robot do the same things, and have the same problems.
import ../breaches { breaks }
import ../chart { Chart, has_event, is_period_of, is_writable, mentions_only, uses_only }
import ../flags { Flags, Settings, is_set }
import ../machine { Branch, EventId, Pattern, RuleId, Situation, Spot, StateId, is_first_to_apply }
import ../periods { Period, is_in_force }
import ../problems { Fault, reproduces, shows_at }
import ../runs { Sequence, run }
import ../ways_back { can_return, ends_idle }
import ./likeness {
  same_branch, same_cell, same_pattern, same_period, same_settings, same_state, same_table, spot_at,
}

part behavior_lemmas

// The event that's in the same column of `b`, and so on.
pub spec fn event_in(a: Chart, id: EventId, b: Chart) -> EventId {
  column = a.machine.events.find_where(event => event.id == id) else return id
  b.machine.events.get(column)?.id else id
}

pub spec fn events_in(a: Chart, events: [EventId], b: Chart) -> [EventId] {
  events.map(id => event_in(a, id, b))
}

spec fn state_in(a: Chart, id: StateId, b: Chart) -> StateId {
  row = a.states.find_where(state => state.id == id) else return id
  b.states.get(row)?.id else id
}

spec fn rule_in(a: Chart, id: RuleId, b: Chart) -> RuleId {
  place = a.machine.rules.find_where(rule => rule.id == id) else return id
  b.machine.rules.get(place)?.id else id
}

pub spec fn fault_in(a: Chart, fault: Fault, b: Chart) -> Fault {
  match fault {
    :forbidden(rule) => :forbidden(rule_in(a, rule, b))
    :stranded(state) => :stranded(state_in(a, state, b))
    :unhandled(spot) =>
      :unhandled(Spot { state: state_in(a, spot.state, b), event: event_in(a, spot.event, b) })
  }
}

spec fn same_flags(a: Chart, these: Flags, b: Chart, those: Flags) -> Bool {
  a.flags.size == b.flags.size
    and every i in 0..a.flags.size { is_set(these, a.flags[i].id) == is_set(those, b.flags[i].id) }
}

pub spec fn same_situation(a: Chart, this: Situation, b: Chart, that: Situation) -> Bool {
  same_state(a.states, this.state, b.states, that.state)
    and same_flags(a, this.flags, b, that.flags)
}

// Whatever some events do under `a`, they do under `b`: they lead to the same state and flags, and
// show the same faults.
pub spec fn is_matched_by(a: Chart, b: Chart) -> Bool {
  opaque
  every events: List<EventId> {
    (if run(a.machine, a.machine.first_situation(), events) is some(this) {
      run(b.machine, b.machine.first_situation(), events_in(a, events, b)) is some(that)
        and same_situation(a, this, b, that)
    })
      and every fault: Fault {
        if reproduces(a.machine, fault, events) {
          reproduces(b.machine, fault_in(a, fault, b), events_in(a, events, b))
        }
      }
  }
}

pub spec fn behave_alike(a: Chart, b: Chart) -> Bool { is_matched_by(a, b) and is_matched_by(b, a) }

pub proof fn same_tables_behave_alike(a: Chart, b: Chart) {
  require same_table(a, b)
  claim behave_alike(a, b)

  is_matched(a, b)

  // The other direction is the same proof, with the charts swapped.
  goes_both_ways(a, b)

  // So `b` has no run or fault that `a` lacks.
  is_matched(b, a)
}
