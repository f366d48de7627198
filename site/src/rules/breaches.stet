// Finds the rules that can be broken. Each rule is searched for by itself, so the work grows in
// step with their number, and no rule can affect another.
import ./machine { EventId, Machine, Rule, RuleId, StateId }
import ./periods { Period, is_in_force }
import ./reach { Reached, is_explored }
import ./runs { Sequence, run }

// The state that these events end in, if they leave the rule both in force and broken.
pub spec fn broken_in(machine: Machine, rule: Rule, events: [EventId]) -> StateId? {
  at = try run(machine, machine.first_situation(), events)
  if is_in_force(rule.period, events) and rule.forbids.matches(at) { at.state } else { none }
}

pub spec fn breaks(machine: Machine, rule: Rule, events: [EventId]) -> Bool {
  broken_in(machine, rule, events) is not none
}

pub spec fn can_break(machine: Machine, rule: Rule) -> Bool {
  any way: Sequence { breaks(machine, rule, way.events) }
}

pub spec fn can_break_in(machine: Machine, rule: Rule, state: StateId) -> Bool {
  any way: Sequence { broken_in(machine, rule, way.events) == state }
}

// The fewest events that break each rule that can be broken, and all the states where one can be.
pub data Breaches { shortest: Map<RuleId, List<EventId>> = Map(), states: Set<StateId> = Set() }

// The rules that are always in force share the search that has been made already.
pub fn find(machine: Machine, always: Reached) -> Breaches {
  proved require is_explored(machine, Period {}, always)
  claim every id, events in result.shortest {
    any rule in machine.rules { rule.id == id and breaks(machine, rule, events) }
  }

  claim every rule in machine.rules {
    every way: Sequence {
      if breaks(machine, rule, way.events) {
        result.shortest.get(rule.id) is some(events) and events.size <= way.events.size
      }
    }
  }

  claim every state: StateId {
    result.states.has(state) == any rule in machine.rules { can_break_in(machine, rule, state) }
  }

  var found = Breaches {}
  for rule in machine.rules {
    outcome = if rule.period.is_always() {
      breach_of(machine, rule, always)
    } else {
      breach_of(machine, rule, reach.explore(machine, rule.period))
    }

    breach = outcome else continue
    found.states.add_all(breach.states)
    if found.shortest.get(rule.id) is some(best) and best.size <= breach.events.size { continue }
    found.shortest[rule.id] = breach.events
  }

  found
}

data Breach { events: List<EventId>, states: Set<StateId> }

fn breach_of(machine: Machine, rule: Rule, reached: Reached) -> Breach? {
  proved require is_explored(machine, rule.period, reached)

  broken = reached.keys().filter(point => point.is_in_force and rule.forbids.matches(point.at))
  nearest = try broken.min_by(point => reached[point].steps)
  Breach {
    events: reach.way_to(machine, rule.period, reached, nearest),
    states: Set.of(broken.map(point => point.at.state)),
  }
}
