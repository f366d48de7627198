// What could still come about, once someone has filled in what a machine leaves unhandled. The page
// only says "never" or "can't" of what couldn't.
import ./breaches { can_break }
import ./machine { EventId, Machine, Pattern, Rule, RuleId, Situation, Spot }
import ./problems { Findings, are_findings_of, can_show }
import ./runs { Sequence, can_reach, run }

// Whether `filled` does all that `machine` has decided. It may do anything, or still nothing,
// wherever `machine` leaves an event unhandled.
pub spec fn is_filling(machine: Machine, filled: Machine) -> Bool {
  filled.start == machine.start and every at: Situation {
    every event: EventId {
      machine.outcome(at, event) is :unhandled
        or filled.outcome(at, event) == machine.outcome(at, event)
    }
  }
}

// Whether some way of filling in what's unhandled lets the robot get there.
pub spec fn could_reach(machine: Machine, at: Situation) -> Bool {
  any filled: Machine { is_filling(machine, filled) and can_reach(filled, at) }
}

// Whatever is typed in blank cells, or added to the ends of others, counts as filling in.
pub proof fn typing_is_filling(machine: Machine, filled: Machine) {
  require filled.start == machine.start and filled.events == machine.events
  require every spot: Spot {
    machine.cell(spot).size <= filled.cell(spot).size
      and every i, branch in machine.cell(spot) { filled.cell(spot)[i] == branch }
  }

  claim is_filling(machine, filled)
}

// A blank that the robot can't meet doesn't count, and a cell that covers only some flags may.
pub spec fn is_unfinished(machine: Machine) -> Bool {
  any spot: Spot { can_show(machine, :unhandled(spot)) }
}

pub fn count_unhandled(findings: Findings) -> Size {
  claim every machine: Machine {
    if are_findings_of(machine, findings) { (result > 0) == is_unfinished(machine) }
  }

  findings.problems.count(problem => problem.fault is :unhandled(_))
}

// Whether the page may say that the robot is never in such a situation.
pub fn rules_out(machine: Machine, findings: Findings, pattern: Pattern) -> Bool {
  claim if are_findings_of(machine, findings) {
    result
      == (not is_unfinished(machine)
        and every at: Situation { not (can_reach(machine, at) and pattern.matches(at)) })
  }

  // The harm: someone relies on that, and then brings it about by filling in a blank.
  claim if are_findings_of(machine, findings) and result {
    every at: Situation { not (could_reach(machine, at) and pattern.matches(at)) }
  }

  proof finished_is_final(machine)
  count_unhandled(findings) == 0 and not findings.reached.any(at => pattern.matches(at))
}

// Whether some way of filling in what's unhandled lets the rule be broken.
spec fn could_break(machine: Machine, rule: Rule) -> Bool {
  any filled: Machine { is_filling(machine, filled) and can_break(filled, rule) }
}

// The rules of which the page may say "Never reached".
pub fn kept_rules(machine: Machine, findings: Findings) -> Set<RuleId> {
  claim if are_findings_of(machine, findings) {
    every rule in machine.rules {
      result.has(rule.id)
        == (not is_unfinished(machine) and not can_show(machine, :forbidden(rule.id)))
    }
  }

  // The harm: someone signs a rule off, and then breaks it by filling in a blank.
  claim if are_findings_of(machine, findings) {
    every rule in machine.rules { not (result.has(rule.id) and could_break(machine, rule)) }
  }

  proof finished_is_final(machine)
  if count_unhandled(findings) > 0 { return Set() }
  faults = Set.of(findings.problems.map(problem => problem.fault))
  Set.of(machine.rules.map(rule => rule.id).filter(id => not faults.has(:forbidden(id))))
}

// Once no unhandled event can be met, filling in the other blanks takes the robot nowhere new.
pub proof fn finished_is_final(machine: Machine) {
  claim if not is_unfinished(machine) {
    every at: Situation {
      if could_reach(machine, at) { can_reach(machine, at) }
    }
  }

  claim if not is_unfinished(machine) {
    every rule in machine.rules {
      if could_break(machine, rule) { can_break(machine, rule) }
    }
  }

  if is_unfinished(machine) { return }
  prove every filled: Machine {
    every way: Sequence {
      if is_filling(machine, filled) {
        run(filled, filled.first_situation(), way.events)
          == run(machine, machine.first_situation(), way.events)
      }
    }
  } by {
    runs_alike(machine, filled, way.events)
  }
}

proof fn runs_alike(machine: Machine, filled: Machine, events: [EventId]) {
  require not is_unfinished(machine) and is_filling(machine, filled)
  claim run(filled, filled.first_situation(), events)
    == run(machine, machine.first_situation(), events)

  last = events.last() else return
  before = events[..events.size - 1]
  runs_alike(machine, filled, before)
  at = run(machine, machine.first_situation(), before) else return

  // The two could only part ways at an unhandled event, and the robot meets none.
  prove not can_show(machine, :unhandled(Spot { state: at.state, event: last }))
}
