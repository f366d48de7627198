// Finds every situation that a robot can get into, and a shortest way to each.
import ./machine { Branch, EventId, Machine, Situation, Spot, StateId }
import ./runs { Hop, Sequence, can_reach, hops_from, is_real, leads_to, run }

part proofs/reach

// How many events it takes to reach a situation, and the last of them. The start has none.
pub data Arrival { steps: Size, by: Hop? }

pub type Reached = Map<Situation, Arrival>

// Each arrival's hop comes from a situation that's one step nearer to the start.
pub spec fn is_traced(machine: Machine, reached: Reached) -> Bool {
  reached.get(machine.first_situation()) == Arrival { steps: 0, by: none }
    and every at, arrival in reached {
      match arrival.by {
        none => at == machine.first_situation()
        some(hop) => hop.to == at
          and is_real(machine, hop)
          and reached.get(hop.from) is some(before)
          and before.steps + 1 == arrival.steps
      }
    }
}

pub spec fn is_within(reached: Reached, at: Situation, steps: Int) -> Bool {
  reached.get(at) is some(arrival) and arrival.steps <= steps
}

// All that can follow `at` has been reached in at most one more step.
pub spec fn is_followed(machine: Machine, reached: Reached, at: Situation, steps: Int) -> Bool {
  every event: EventId {
    if machine.after(at, event) is some(next) { is_within(reached, next, steps + 1) }
  }
}

pub spec fn is_explored(machine: Machine, reached: Reached) -> Bool {
  is_traced(machine, reached)
    and every at, arrival in reached { is_followed(machine, reached, at, arrival.steps) }
}

// A breadth-first search, which goes one event further from the start in each round.
pub fn explore(machine: Machine) -> Reached {
  claim is_explored(machine, result)
  claim terminates

  var reached = Reached()
  reached[machine.first_situation()] = Arrival { steps: 0, by: none }
  var edge: List<Situation> = [machine.first_situation()], steps: Size = 0
  while not edge.is_empty() {
    // Every round but the last finds a new situation, and there are only so many.
    decreases (most_situations(machine) - reached.size, edge.size)
    invariant steps + edge.size <= reached.size <= most_situations(machine)
    invariant is_traced(machine, reached)
    invariant every at in edge { reached.get(at) is some(arrival) and arrival.steps == steps }
    invariant every at, arrival in reached {
      arrival.steps <= steps and (edge.has(at) or is_followed(machine, reached, at, arrival.steps))
    }

    edge = spread(machine, edit reached, edge, steps)
    steps += 1
    proof few_situations(machine, reached)
  }

  reached
}

// Adds what's one event beyond `edge`, and returns the situations that are new.
fn spread(
  machine: Machine,
  edit reached: Reached,
  edge: [Situation],
  steps: Size,
) -> List<Situation> {
  proved require is_traced(machine, reached)
  proved require every at in edge { reached.get(at) is some(arrival) and arrival.steps == steps }
  proved require every _, arrival in reached { arrival.steps <= steps }
  proved require steps < reached.size
  claim is_traced(machine, reached)
  claim every at, arrival in old reached { reached.get(at) == arrival }
  claim every at in edge { is_followed(machine, reached, at, steps) }
  claim every at in result {
    reached.get(at) is some(arrival) and arrival.steps == steps + 1
  }

  claim every at, _ in reached { (old reached).has(at) or result.has(at) }
  claim reached.size == old reached.size + result.size

  hops = edge.flat_map(at => hops_from(machine, at))
  var beyond = List<Situation>()
  for done, hop in hops {
    invariant is_traced(machine, reached)
    invariant every at, arrival in old reached { reached.get(at) == arrival }
    invariant every i in 0..done { is_within(reached, hops[i].to, steps + 1) }
    invariant every _, arrival in reached { arrival.steps <= steps + 1 }

    if reached.has(hop.to) { continue }
    spec before = reached
    reached[hop.to] = Arrival { steps: steps + 1, by: hop }

    // Without this step, showing that the new arrival is traced takes a long search.
    proof stays_traced(machine, before, hop, reached)
    beyond.push(hop.to)
  }

  beyond
}

// The events that lead from the start to a situation that was reached.
pub fn way_to(machine: Machine, reached: Reached, goal: Situation) -> List<EventId> {
  proved require is_traced(machine, reached) and reached.has(goal)
  claim leads_to(machine, result, goal) and result.size == reached[goal].steps
  claim terminates

  var at = goal, events = List<EventId>()
  while reached[at].by is some(hop) {
    decreases reached[at].steps
    invariant reached.get(at) is some(arrival)
      and arrival.steps + events.size == reached[goal].steps
    invariant run(machine, at, events) == goal

    proof runs.hop_then_run(machine, hop, events)
    events.insert(0, hop.event)
    at = hop.from
  }

  events
}

// Wherever some events lead, the search got there too, and took no more of them.
pub proof fn nothing_is_missed(machine: Machine, reached: Reached, events: [EventId]) {
  require is_explored(machine, reached)
  claim if run(machine, machine.first_situation(), events) is some(at) {
    is_within(reached, at, events.size)
  }

  if events.size > 0 {
    nothing_is_missed(machine, reached, events[..events.size - 1])
  }
}

// The search has just the situations that some events lead to.
pub proof fn has_what_can_be_reached(machine: Machine, reached: Reached) {
  require is_explored(machine, reached)
  claim every at: Situation { reached.has(at) == can_reach(machine, at) }

  prove every at, _ in reached { can_reach(machine, at) } by { was_reached(machine, reached, at) }
  prove every way: Sequence {
    if run(machine, machine.first_situation(), way.events) is some(at) { reached.has(at) }
  } by {
    nothing_is_missed(machine, reached, way.events)
  }
}

proof fn was_reached(machine: Machine, reached: Reached, at: Situation) {
  require is_traced(machine, reached) and reached.has(at)
  decreases reached[at].steps
  claim can_reach(machine, at)

  if reached[at].by is some(hop) {
    was_reached(machine, reached, hop.from)
    prove every way: Sequence {
      if leads_to(machine, way.events, hop.from) { can_reach(machine, at) }
    } by {
      reaches_by(machine, way.events + [hop.event], at)
    }
  } else {
    reaches_by(machine, [], at)
  }
}

proof fn reaches_by(machine: Machine, events: [EventId], at: Situation) {
  require leads_to(machine, events, at)
  claim can_reach(machine, at)
}
