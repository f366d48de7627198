// Finds the rules that can be broken. Each rule is searched for by itself, so the work grows in
// step with their number, and no rule can affect another.
import ./machine { EventId, Machine, Rule, RuleId, StateId }
import ./periods { Period, is_in_force }
import ./reach { Reached, is_explored }
import ./runs { Sequence, run }

// The state that these events end in, if they leave the rule both in force and broken.
pub spec fn broken_in(machine: Machine, rule: Rule, events: [EventId]) -> StateId? {
  at = try run(machine, machine.first_situation(), events)
  if is_in_force(rule.period, events) and rule.forbids.matches(at) { at.state } else { none }
}

pub spec fn breaks(machine: Machine, rule: Rule, events: [EventId]) -> Bool {
  broken_in(machine, rule, events) is not none
}

pub spec fn can_break(machine: Machine, rule: Rule) -> Bool {
  any way: Sequence { breaks(machine, rule, way.events) }
}

pub spec fn can_break_in(machine: Machine, rule: Rule, state: StateId) -> Bool {
  any way: Sequence { broken_in(machine, rule, way.events) == state }
}

// The fewest events that break each rule that can be broken, and all the states where one can be.
pub data Breaches { shortest: Map<RuleId, List<EventId>> = Map(), states: Set<StateId> = Set() }

// Each sequence breaks its rule, and any that breaks one of the rules is at least as long.
pub spec fn are_shortest(
  machine: Machine,
  rules: [Rule],
  shortest: Map<RuleId, List<EventId>>,
) -> Bool {
  (every id, events in shortest {
    any rule in rules { rule.id == id and breaks(machine, rule, events) }
  })
    and every rule in rules {
      every way: Sequence {
        if breaks(machine, rule, way.events) {
          shortest.get(rule.id) is some(events) and events.size <= way.events.size
        }
      }
    }
}

// The rules that are always in force share the search that has been made already.
pub fn find(machine: Machine, always: Reached) -> Breaches {
  proved require is_explored(machine, Period {}, always)
  claim are_shortest(machine, machine.rules, result.shortest)
  claim every state: StateId {
    result.states.has(state) == any rule in machine.rules { can_break_in(machine, rule, state) }
  }

  var found = Breaches {}
  for rule in machine.rules {
    outcome = if rule.period.is_always() {
      breach_of(machine, rule, always)
    } else {
      breach_of(machine, rule, reach.explore(machine, rule.period))
    }

    breach = outcome else continue
    found.states.add_all(breach.states)
    if found.shortest.get(rule.id) is some(best) and best.size <= breach.events.size { continue }
    found.shortest[rule.id] = breach.events
  }

  found
}

data Breach { events: List<EventId>, states: Set<StateId> }

fn breach_of(machine: Machine, rule: Rule, reached: Reached) -> Breach? {
  proved require is_explored(machine, rule.period, reached)
  claim if result is some(breach) { breaks(machine, rule, breach.events) }
  claim every way: Sequence {
    if breaks(machine, rule, way.events) {
      result is some(breach) and breach.events.size <= way.events.size
    }
  }

  claim every state: StateId {
    can_break_in(machine, rule, state) == (result is some(breach) and breach.states.has(state))
  }

  broken = reached.keys().filter(point => point.is_in_force and rule.forbids.matches(point.at))
  prove every point in broken { can_break_in(machine, rule, point.at.state) } by {
    reach.was_reached(machine, rule.period, reached, point)
  }

  prove every way: Sequence {
    if broken_in(machine, rule, way.events) is some(state) {
      any point in broken {
        point.at.state == state and reach.is_within(reached, point, way.events.size)
      }
    }
  } by {
    reach.nothing_is_missed(machine, rule.period, reached, way.events)
  }

  (_, nearest) = try broken.map(point => (reached[point].steps, point)).min_by(it => it.0)
  Breach {
    events: reach.way_to(machine, rule.period, reached, nearest),
    states: Set.of(broken.map(point => point.at.state)),
  }
}
