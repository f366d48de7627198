// Runs a log through a table, and drops its noise.
import ./logs { Logged }
import ./machine { EventId, Machine, Rule, Situation }
import ./walk

// The event that the log didn't get past, since it's unhandled or can't happen.
pub data Stop { logged: Logged, at: Situation }

pub data Sifted { kept: List<EventId>, dropped: Size, stop: Stop? }

pub fn sift(machine: Machine, log: [Logged]) -> Sifted {
  events = log.map(logged => logged.event)
  whole = walk.along(machine, events)
  switches = switches_of(machine.rules, events[..whole.hops.size])
  var kept = List<EventId>()
  for place, hop in whole.hops {
    if hop.to != hop.from or switches.has(place) { kept.push(hop.event) }
  }

  dropped = whole.hops.size - kept.size

  // An unhandled event changes nothing either, but nobody decided that.
  if whole.stuck_on is some(unhandled) { kept.push(unhandled) }
  stop = log.get(whole.hops.size).map(logged => Stop { logged, at: whole.end() })
  Sifted { kept, dropped, stop }
}

// The positions of the events that put a rule in force or lift it. Such an event counts even where
// the cell ignores it, so without it a drive would miss a broken rule, or warn of one that wasn't.
fn switches_of(rules: [Rule], events: [EventId]) -> Set<Int> {
  var places = Set<Int>()
  for rule in rules {
    in_force = rule.period.in_force_by_step(events)
    for place in 0..events.size {
      if in_force[place] != in_force[place + 1] { places.add(place) }
    }
  }

  places
}
