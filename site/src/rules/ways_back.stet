// Finds the situations from which a robot can still get back to its idle state.
import ./machine { EventId, Machine, Situation }
import ./runs { Hop, Sequence, hops_from, is_closed, is_real, run }

pub spec fn ends_idle(machine: Machine, from: Situation, events: [EventId]) -> Bool {
  run(machine, from, events) is some(end) and end.state == machine.idle
}

pub spec fn can_return(machine: Machine, from: Situation) -> Bool {
  any way: Sequence { ends_idle(machine, from, way.events) }
}

// Works backward from the idle situations, along every hop that leads into one that's safe.
pub fn find_safe(machine: Machine, reached: Set<Situation>) -> Set<Situation> {
  proved require is_closed(machine, reached)
  claim every at in reached { result.has(at) == can_return(machine, at) }
  claim terminates

  incoming = hops_into(machine, reached)
  var pending = reached.keys().filter(at => at.state == machine.idle)
  var safe = Set.of(pending)
  proof pigeonhole(safe.keys(), each => each, reached.keys())
  prove every at in pending { can_return(machine, at) } by { returns_by(machine, at, []) }
  while pending.pop() is some(at) {
    // A situation is only pending once, when it's found to be safe, and all that's safe was
    // reached.
    decreases reached.size - safe.size + pending.size
    invariant every each in safe { reached.has(each) }
    invariant safe.size <= reached.size
    invariant every each in reached {
      if each.state == machine.idle { safe.has(each) }
    }

    invariant every each in safe { can_return(machine, each) }
    invariant every each in pending { safe.has(each) }
    invariant every each in safe {
      pending.has(each) or every hop in hops_to(incoming, each) { safe.has(hop.from) }
    }

    hops = hops_to(incoming, at)
    spec finished = safe.size - pending.size
    for done, hop in hops {
      invariant safe.size - pending.size == finished
      invariant every each in safe { reached.has(each) }
      invariant every i in 0..done { safe.has(hops[i].from) }
      invariant every each in safe {
        each == at
          or pending.has(each)
          or every other in hops_to(incoming, each) { safe.has(other.from) }
      }

      proof returns_after(machine, hop)
      if safe.add(hop.from) { pending.push(hop.from) }
    }

    proof pigeonhole(safe.keys(), each => each, reached.keys())
  }

  prove every at in reached {
    every way: Sequence {
      if ends_idle(machine, at, way.events) { safe.has(at) }
    }
  } by {
    safety_spreads_back(machine, reached, safe, at, way.events)
  }

  safe
}

type Incoming = Map<Situation, List<Hop<Situation>>>

fn hops_to(incoming: Incoming, to: Situation) -> [Hop<Situation>] { incoming.get(to) else [] }

fn hops_into(machine: Machine, reached: Set<Situation>) -> Incoming {
  claim every to, hops in result {
    every hop in hops {
      hop.to == to and is_real(machine, hop) and reached.has(hop.from)
    }
  }

  claim every from in reached {
    every event: EventId {
      if machine.after(from, event) is some(to) { hops_to(result, to).has(Hop { from, event, to }) }
    }
  }

  hops =
    reached.keys().flat_map(at => hops_from(machine.events, at, event => machine.after(at, event)))
  var incoming = Incoming()
  for done, hop in hops {
    invariant every to, known in incoming {
      every each in known {
        each.to == to and is_real(machine, each) and reached.has(each.from)
      }
    }

    invariant every i in 0..done { hops_to(incoming, hops[i].to).has(hops[i]) }

    incoming.get_or_insert(hop.to, []).push(hop)
  }

  incoming
}

pub proof fn returns_by(machine: Machine, from: Situation, events: [EventId]) {
  require ends_idle(machine, from, events)
  claim can_return(machine, from)
}

proof fn returns_after(machine: Machine, hop: Hop<Situation>) {
  require is_real(machine, hop) and can_return(machine, hop.to)
  claim can_return(machine, hop.from)

  prove every way: Sequence {
    if ends_idle(machine, hop.to, way.events) { can_return(machine, hop.from) }
  } by {
    runs.hop_then_run(machine, hop, way.events)

    // The way back from before the hop is that hop, and then the way back from after it.
    returns_by(machine, hop.from, [hop.event] + way.events)
  }
}

// If all that leads straight into `safe` is in it, then so is all that ever leads there.
proof fn safety_spreads_back(
  machine: Machine,
  reached: Set<Situation>,
  safe: Set<Situation>,
  from: Situation,
  events: [EventId],
) {
  require is_closed(machine, reached) and reached.has(from)
  require every at in reached {
    every event: EventId {
      if machine.after(at, event) is some(to) and safe.has(to) { safe.has(at) }
    }
  }

  claim if run(machine, from, events) is some(end) {
    reached.has(end) and if safe.has(end) { safe.has(from) }
  }

  if events.size > 0 {
    safety_spreads_back(machine, reached, safe, from, events[..events.size - 1])
  }
}
