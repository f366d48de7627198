// A rule only watches. What the check says of anything else is the same, whatever the rules are.
import ../breaches { broken_in }
import ../machine { EventId, Machine, Situation }
import ../problems { Fault, can_show, reproduces }
import ../runs { Sequence, can_reach, run }
import ../ways_back { can_return }

pub spec fn only_rules_differ(a: Machine, b: Machine) -> Bool {
  identical(b, Machine { ..a, rules: b.rules })
}

pub proof fn rules_only_watch(a: Machine, b: Machine) {
  require only_rules_differ(a, b)
  claim every at: Situation { can_reach(a, at) == can_reach(b, at) }

  // The same events show each dead end and unhandled event, and break each rule that's kept.
  claim every fault: Fault {
    if fault is not :forbidden(_) {
      can_show(a, fault) == can_show(b, fault) and every way: Sequence {
        reproduces(a, fault, way.events) == reproduces(b, fault, way.events)
      }
    }
  }

  claim every rule in a.rules {
    every way: Sequence {
      broken_in(a, rule, way.events) == broken_in(b, rule, way.events)
    }
  }

  prove every from: Situation {
    every way: Sequence { run(a, from, way.events) == run(b, from, way.events) }
  } by {
    runs_ignore_rules(a, b, from, way.events)
  }
}

proof fn runs_ignore_rules(a: Machine, b: Machine, from: Situation, events: [EventId]) {
  require only_rules_differ(a, b)
  claim run(a, from, events) == run(b, from, events)

  if events.size > 0 { runs_ignore_rules(a, b, from, events[..events.size - 1]) }
}
