// Sends events to a robot one at a time, and keeps each step for a replay.
import ./breaches { breaks }
import ./machine { EventId, Machine, Rule, Situation }
import ./runs { Hop, is_real, leads_to, run }

// `stuck_on` is the unhandled event that ended the walk, if one did.
pub data Walk { start: Situation, hops: List<Hop<Situation>> = [], stuck_on: EventId? = none }

// Stops at the first event that's unhandled or can't happen.
pub fn along(machine: Machine, events: [EventId]) -> Walk {
  claim result.start == machine.first_situation() and result.hops.size <= events.size
  claim every i, hop in result.hops {
    hop.event == events[i] and hop.from == result.after(i) and is_real(machine, hop)
  }

  claim if events.get(result.hops.size) is some(next) {
    machine.after(result.end(), next) is none
      and result.stuck_on
        == if machine.outcome(result.end(), next) is :unhandled { some(next) } else { none }
  } else {
    result.stuck_on is none
  }

  claim every steps in 0..=result.hops.size {
    leads_to(machine, events[..steps], result.after(steps))
  }

  var walk = Walk { start: machine.first_situation() }
  for done, event in events {
    invariant walk.hops.size == done and walk.stuck_on is none

    from = walk.end()
    to = machine.after(from, event) else {
      if machine.outcome(from, event) is :unhandled { walk.stuck_on = event }
      break
    }

    walk.hops.push(Hop { from, event, to })
  }

  walk
}

// Where the robot is after this many events. An unhandled one is shown where it struck.
pub fn Walk.after(self, steps: Size) -> Situation {
  taken = min(steps, @hops.size)
  if taken == 0 { @start } else { @hops[taken - 1].to }
}

// Whether the robot can't take this many steps. Of the walk's own, that's just an unhandled one.
pub fn Walk.is_stuck_by(self, step: Size) -> Bool { step > @hops.size }

// The events that brought the robot there. An unhandled one led nowhere, so it's left out.
pub fn Walk.history(self, steps: Size) -> List<EventId> {
  @hops[..min(steps, @hops.size)].map(hop => hop.event)
}

pub fn Walk.rules_broken(self, rules: [Rule], steps: Size) -> List<Rule> {
  (at, history) = (@after(steps), @history(steps))
  rules.filter(rule => rule.forbids.matches(at) and rule.period.is_in_force_after(history))
}

pub fn Walk.end(self) -> Situation { @after(@hops.size) }

pub fn Walk.events(self) -> List<EventId> {
  var events = @hops.map(hop => hop.event)
  if @stuck_on is some(last) { events.push(last) }
  events
}

pub fn Walk.steps(self) -> Size {
  @hops.size + if @stuck_on is none { 0 } else { 1 }
}

// A step of a replay or a test drive warns of just the rules that the events up to it break.
pub proof fn warnings_are_true(machine: Machine, events: [EventId], steps: Size) {
  claim if along(machine, events) returns walk {
    if walk.rules_broken(machine.rules, steps) returns warned {
      so_far = events[..min(steps, walk.hops.size)]
      (every rule in warned { machine.rules.has(rule) and breaks(machine, rule, so_far) })
        and every rule in machine.rules {
          if breaks(machine, rule, so_far) { warned.has(rule) }
        }
    }
  }
}
