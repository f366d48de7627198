// Finds the first step of a drive that has a warning, without going back over the history at each.
import ./breaches { breaks }
import ./machine { EventId, Machine, Rule }
import ./problems { Findings }
import ./runs { leads_to, run }
import ./walk { Walk }

// Whether these events leave the robot with no way back, or break a rule.
spec fn is_warned_after(machine: Machine, findings: Findings, events: [EventId]) -> Bool {
  at = run(machine, machine.first_situation(), events) else return false
  not findings.safe.has(at) or any rule in machine.rules { breaks(machine, rule, events) }
}

pub fn find(machine: Machine, findings: Findings, events: [EventId]) -> Size? {
  claim if result is some(first) {
    first <= events.size and is_warned_after(machine, findings, events[..first])
  }

  claim every step in 0..=events.size {
    if is_warned_after(machine, findings, events[..step]) {
      result is some(first) and first <= step
    }
  }

  drive = walk.along(machine, events)

  // No later step has a warning of its own, since the robot doesn't get there.
  prove every step in drive.hops.size + 1..=events.size {
    run(machine, machine.first_situation(), events[..step]) is none
  }

  broken = first_broken(machine, events, drive)
  for step in 0..=drive.hops.size {
    if broken == step or not findings.safe.has(drive.after(step)) { return step }
  }

  none
}

fn first_broken(machine: Machine, events: [EventId], drive: Walk) -> Size? {
  proved require drive.hops.size <= events.size
  proved require every step in 0..=drive.hops.size {
    leads_to(machine, events[..step], drive.after(step))
  }

  claim if result is some(first) {
    first <= drive.hops.size
      and any rule in machine.rules { breaks(machine, rule, events[..first]) }
  }

  claim every rule in machine.rules {
    every step in 0..=drive.hops.size {
      if breaks(machine, rule, events[..step]) { result is some(first) and first <= step }
    }
  }

  var earliest: Size? = none
  for rule in machine.rules {
    in_force = rule.period.in_force_by_step(events)
    for step in 0..=drive.hops.size {
      if in_force[step] and rule.forbids.matches(drive.after(step)) {
        earliest = min(earliest else step, step)
        break
      }
    }
  }

  earliest
}
