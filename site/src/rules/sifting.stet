// Runs a log through a table, and drops its noise.
import ./breaches { breaks }
import ./logs { Logged }
import ./machine { EventId, Machine, Rule, Situation }
import ./periods { is_in_force }
import ./runs { leads_to, run }
import ./walk

// An event that its limit rules out by both the state and the flags has `wrong_flags`.
pub type Cause = unhandled | wrong_state | wrong_flags

// The event that the log didn't get past.
pub data Stop { logged: Logged, at: Situation, cause: Cause }

pub data Sifted { kept: List<EventId>, dropped: Size, stop: Stop? }

// Whether the last of these events changes the state, a flag, or whether a rule is in force.
spec fn last_one_matters(machine: Machine, events: [EventId]) -> Bool {
  require events.size > 0

  (start, before) = (machine.first_situation(), events[..events.size - 1])
  run(machine, start, before) != run(machine, start, events) or any rule in machine.rules {
    is_in_force(rule.period, before) != is_in_force(rule.period, events)
  }
}

spec fn without_noise(machine: Machine, events: [EventId]) -> [EventId] {
  claim result.size <= events.size

  last = events.last() else return []
  earlier = without_noise(machine, events[..events.size - 1])
  if last_one_matters(machine, events) { earlier + [last] } else { earlier }
}

// Whether this is what's left of the log, given that it gets through `handled` events and no more.
spec fn is_sifted(machine: Machine, log: [Logged], handled: Int, sifted: Sifted) -> Bool {
  require 0 <= handled <= log.size

  events = log.map(logged => logged.event)[..handled]
  steps = without_noise(machine, events)
  end = run(machine, machine.first_situation(), events) else return false
  sifted.dropped == handled - steps.size and match log.get(handled) {
    none => sifted.kept == steps and sifted.stop is none
    some(logged) => sifted.stop is some(stop)
      and stop.logged == logged
      and stop.at == end
      and match machine.outcome(end, logged.event) {
        :impossible => sifted.kept == steps and stop.cause is not :unhandled
        :unhandled => sifted.kept == steps + [logged.event] and stop.cause is :unhandled
        else => false
      }
  }
}

pub fn sift(machine: Machine, log: [Logged]) -> Sifted {
  claim any handled in 0..=log.size { is_sifted(machine, log, handled, result) }

  events = log.map(logged => logged.event)
  whole = walk.along(machine, events)
  switches = switches_of(machine.rules, events[..whole.hops.size])
  var kept = List<EventId>()
  for place, hop in whole.hops {
    invariant kept == without_noise(machine, events[..place])

    if hop.to != hop.from or switches.has(place) { kept.push(hop.event) }
  }

  dropped = whole.hops.size - kept.size

  // An unhandled event changes nothing either, but nobody decided that.
  if whole.stuck_on is some(unhandled) { kept.push(unhandled) }
  stop = log.get(whole.hops.size).map(logged => stop_at(machine, logged, whole.end()))
  Sifted { kept, dropped, stop }
}

fn stop_at(machine: Machine, logged: Logged, at: Situation) -> Stop {
  cause: Cause = if machine.can_happen(at, logged.event) {
    :unhandled
  } else if machine.events.any(
    it => it.id == logged.event and it.happens.flags.are_met_by(at.flags)
  ) {
    :wrong_state
  } else {
    :wrong_flags
  }

  Stop { logged, at, cause }
}

// The positions of the events that put a rule in force or lift it. Such an event counts even where
// the cell ignores it, so without it a drive would miss a broken rule, or warn of one that wasn't.
fn switches_of(rules: [Rule], events: [EventId]) -> Set<Int> {
  claim every place in 0..events.size {
    result.has(place) == any rule in rules {
      is_in_force(rule.period, events[..place]) != is_in_force(rule.period, events[..place + 1])
    }
  }

  var places = Set<Int>()
  for rule in rules {
    in_force = rule.period.in_force_by_step(events)
    for place in 0..events.size {
      if in_force[place] != in_force[place + 1] { places.add(place) }
    }
  }

  places
}

// Without its noise, a log leads to the same state and flags, and has the same rules in force.
proof fn noise_changes_nothing(machine: Machine, events: [EventId]) {
  require run(machine, machine.first_situation(), events) is not none

  spec steps = without_noise(machine, events)
  claim run(machine, machine.first_situation(), steps)
    == run(machine, machine.first_situation(), events)
  claim every rule in machine.rules {
    is_in_force(rule.period, steps) == is_in_force(rule.period, events)
  }

  if events.size > 0 { noise_changes_nothing(machine, events[..events.size - 1]) }
}

// More of a log only adds to what's kept.
proof fn kept_events_stay(machine: Machine, events: [EventId], count: Int) {
  require 0 <= count <= events.size

  spec early = without_noise(machine, events[..count])
  spec all = without_noise(machine, events)
  claim early.size <= all.size and all[..early.size] == early

  if count < events.size { kept_events_stay(machine, events[..events.size - 1], count) }
}

// Whether a drive's first steps end just as the log's first events do.
spec fn agree(machine: Machine, steps: [EventId], events: [EventId]) -> Bool {
  run(machine, machine.first_situation(), steps) == run(machine, machine.first_situation(), events)
    and every rule in machine.rules {
      breaks(machine, rule, steps) == breaks(machine, rule, events)
    }
}

// As far as a log gets, the events kept so far are the drive's first steps. They lead to the same
// state and flags, and dropping the others has neither hidden a broken rule nor made one up.
pub proof fn the_drive_follows_the_log(machine: Machine, log: [Logged], count: Int) {
  require 0 <= count <= log.size

  spec so_far = log.map(logged => logged.event)[..count]
  spec steps = without_noise(machine, so_far)
  claim if run(machine, machine.first_situation(), so_far) is not none {
    if sift(machine, log) returns sifted {
      steps.size <= sifted.kept.size
        and sifted.kept[..steps.size] == steps
        and agree(machine, steps, so_far)
    }
  }

  if run(machine, machine.first_situation(), so_far) is not none {
    events = log.map(logged => logged.event)
    noise_changes_nothing(machine, so_far)
    prove every handled in 0..count {
      run(machine, machine.first_situation(), events[..handled + 1]) is not none
    } by {
      runs.passes_through(machine, machine.first_situation(), so_far, handled + 1)
    }

    prove every handled in count..=log.size {
      all = without_noise(machine, events[..handled])
      steps.size <= all.size and all[..steps.size] == steps
    } by {
      kept_events_stay(machine, events[..handled], count)
    }
  }
}
