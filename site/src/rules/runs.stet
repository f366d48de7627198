// What a sequence of events does. The claims about searching are all stated in these terms.
import ./machine { Event, EventId, Machine, Situation }

// Where the events leave a robot, or none if one of them can't happen or isn't handled.
pub spec fn run(machine: Machine, from: Situation, events: [EventId]) -> Situation? {
  last = events.last() else return from
  machine.after(try run(machine, from, events[..events.size - 1]), last)
}

pub spec fn leads_to(machine: Machine, events: [EventId], at: Situation) -> Bool {
  run(machine, machine.first_situation(), events) == at
}

// A proof's sequence has no limit on its length, as a List has.
pub spec data Sequence { events: List<EventId> }

pub spec fn can_reach(machine: Machine, at: Situation) -> Bool {
  any way: Sequence { leads_to(machine, way.events, at) }
}

// Whether no event leads out of these situations.
pub spec fn is_closed(machine: Machine, situations: Set<Situation>) -> Bool {
  every at in situations {
    every event: EventId {
      if machine.after(at, event) is some(next) { situations.has(next) }
    }
  }
}

// One event, and where the robot is on each side of it.
pub data Hop<Place> { from: Place, event: EventId, to: Place }

pub spec fn is_real(machine: Machine, hop: Hop<Situation>) -> Bool {
  machine.after(hop.from, hop.event) == hop.to
}

// `next` says where an event leads, if anywhere.
pub fn hops_from<Place: Equal + Copy>(
  events: [Event],
  from: Place,
  next: pure fn(EventId) -> Place?,
) -> List<Hop<Place>> {
  claim every hop in result { hop.from == from and next(hop.event) == hop.to }
  claim every event in events {
    if next(event.id) is some(to) { result.has(Hop { from, event: event.id, to }) }
  }

  var hops = List<Hop<Place>>()
  for event in events {
    if next(event.id) is some(to) { hops.push(Hop { from, event: event.id, to }) }
  }

  hops
}

pub proof fn hop_then_run(machine: Machine, hop: Hop<Situation>, events: [EventId]) {
  require is_real(machine, hop)
  claim run(machine, hop.from, [hop.event] + events) == run(machine, hop.to, events)

  if events.size > 0 { hop_then_run(machine, hop, events[..events.size - 1]) }
}

// A run that gets to its end has got through each of its beginnings.
pub proof fn passes_through(machine: Machine, from: Situation, events: [EventId], steps: Int) {
  require 0 <= steps <= events.size and run(machine, from, events) is not none
  claim run(machine, from, events[..steps]) is not none

  if steps < events.size {
    passes_through(machine, from, events[..events.size - 1], steps)
  }
}
