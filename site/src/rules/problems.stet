// Finds all that's wrong with a machine, each with a shortest sequence of events that shows it.
import ./breaches { Breaches, breaks, can_break, can_break_in }
import ./machine { EventId, Machine, RuleId, Situation, Spot, StateId }
import ./periods { Period }
import ./reach { Point, Reached, is_explored }
import ./runs { can_reach, run }
import ./ways_back { can_return }

pub type Fault = forbidden(RuleId) | stranded(StateId) | unhandled(Spot)

pub data Problem { key fault: Fault, events: List<EventId> }

// Whether this situation alone shows the fault, or is one event away if it's an unhandled one. None
// shows a broken rule, since that depends on how the robot got there.
pub spec fn shows_at(machine: Machine, fault: Fault, at: Situation) -> Bool {
  match fault {
    :forbidden(_) => false
    :stranded(state) => at.state == state and not can_return(machine, at)
    :unhandled(spot) => at.state == spot.state and machine.outcome(at, spot.event) is :unhandled
  }
}

spec fn shows_after(machine: Machine, fault: Fault, events: [EventId]) -> Bool {
  run(machine, machine.first_situation(), events) is some(at) and shows_at(machine, fault, at)
}

// Whether these events, sent to a robot that has just started, run into the fault.
pub spec fn reproduces(machine: Machine, fault: Fault, events: [EventId]) -> Bool {
  match fault {
    :forbidden(id) => any rule in machine.rules { rule.id == id and breaks(machine, rule, events) }
    :unhandled(spot) =>
      events.last() == spot.event and shows_after(machine, fault, events[..events.size - 1])
    :stranded(_) => shows_after(machine, fault, events)
  }
}

// `breaking` has the states in which a rule can be broken.
pub data Findings {
  reached: Set<Situation>,
  safe: Set<Situation>,
  breaking: Set<StateId>,
  problems: List<Problem>,
}

// Whether the robot can get into a situation in which the fault shows.
pub spec fn can_show(machine: Machine, fault: Fault) -> Bool {
  match fault {
    :forbidden(id) => any rule in machine.rules { rule.id == id and can_break(machine, rule) }
    else => any at: Situation { can_reach(machine, at) and shows_at(machine, fault, at) }
  }
}

pub spec fn can_break_rule(machine: Machine, state: StateId) -> Bool {
  any rule in machine.rules { can_break_in(machine, rule, state) }
}

// What the grid's marks rely on.
pub spec fn are_findings_of(machine: Machine, findings: Findings) -> Bool {
  (every at: Situation { findings.reached.has(at) == can_reach(machine, at) })
    and (every at in findings.reached { findings.safe.has(at) == can_return(machine, at) })
    and (every state: StateId {
      findings.breaking.has(state) == can_break_rule(machine, state)
    })
    and every fault: Fault {
      (any problem in findings.problems { problem.fault == fault }) == can_show(machine, fault)
    }
}

pub fn examine(machine: Machine) -> Findings {
  // Every problem is real, and its own events show it.
  claim every problem in result.problems { reproduces(machine, problem.fault, problem.events) }

  // Any fault that some events can show is reported, by no more events than those.
  claim every fault: Fault {
    every events: List<EventId> {
      if reproduces(machine, fault, events) {
        any problem in result.problems {
          problem.fault == fault and problem.events.size <= events.size
        }
      }
    }
  }

  // No fault is reported twice, so the sequence that's given for it is a shortest one.
  claim every j in 0..result.problems.size {
    every i in 0..j { result.problems[i].fault != result.problems[j].fault }
  }

  claim are_findings_of(machine, result)
  claim terminates
  claim never panics

  search = reach.explore(machine, Period {})
  reached = reach.situations(machine, Period {}, search)
  safe = ways_back.find_safe(machine, reached)
  broken = breaches.find(machine, search)
  problems = broken_rules(machine, broken) + local_problems(machine, search, safe)
  Findings { reached, safe, breaking: broken.states, problems }
}

// Each group has a search of its own. A local fault is a dead end or an unhandled event.
type Group = broken_rules | local_faults

spec fn Group.has(self, fault: Fault) -> Bool {
  match fault {
    :forbidden(_) => self is :broken_rules
    :stranded(_) | :unhandled(_) => self is :local_faults
  }
}

// Whether these are all of the group's faults, each given once with the fewest events that show it.
spec fn are_all(machine: Machine, group: Group, problems: [Problem]) -> Bool {
  problems.all_distinct(problem => problem.fault)
    and (every problem in problems {
      group.has(problem.fault)
        and reproduces(machine, problem.fault, problem.events)
        and can_show(machine, problem.fault)
    })
    and (every fault: Fault {
      if group.has(fault) and can_show(machine, fault) {
        any problem in problems { problem.fault == fault }
      }
    })
    and every fault: Fault {
      every events: List<EventId> {
        if group.has(fault) and reproduces(machine, fault, events) {
          any problem in problems {
            problem.fault == fault and problem.events.size <= events.size
          }
        }
      }
    }
}

fn broken_rules(machine: Machine, broken: Breaches) -> List<Problem> {
  proved require breaches.are_shortest(machine, machine.rules, broken.shortest)
  claim are_all(machine, :broken_rules, result)

  found =
    broken.shortest.keys().map(id => Problem { fault: :forbidden(id), events: broken.shortest[id] })
  prove are_all(machine, :broken_rules, found)
  sorted = by_columns(machine, found)
  proof permutation_distinct(sorted, found, problem => problem.fault)
  sorted
}

// Sorts by the events' columns, as the search does with other faults that are equally far.
fn by_columns(machine: Machine, problems: [Problem]) -> List<Problem> {
  claim is_permutation(result, problems)

  problems.sorted_by(problem => columns_of(machine, problem.events))
}

fn columns_of(machine: Machine, events: [EventId]) -> List<Size> {
  events.filter_map(id => machine.events.find_where(event => event.id == id))
}

fn local_problems(machine: Machine, search: Reached, safe: Set<Situation>) -> List<Problem> {
  proved require is_explored(machine, Period {}, search)
  proved require every point, _ in search { safe.has(point.at) == can_return(machine, point.at) }
  proved require every at: Situation {
    can_reach(machine, at) == any point, _ in search { point.at == at }
  }

  claim are_all(machine, :local_faults, result)

  nearest = nearest_faults(machine, search, safe)
  problems = nearest.keys().map(fault => problem_at(machine, search, fault, nearest[fault]))
  prove every fault: Fault {
    every events: List<EventId> {
      if Group.local_faults.has(fault) and reproduces(machine, fault, events) {
        any problem in problems {
          problem.fault == fault and problem.events.size <= events.size
        }
      }
    }
  } by {
    reach.nothing_is_missed(machine, Period {}, search, events[..events.size - last_steps(fault)])
    prove nearest.has(fault)
  }

  prove every fault: Fault {
    nearest.has(fault) == (Group.local_faults.has(fault) and can_show(machine, fault))
  }

  prove every fault: Fault {
    nearest.has(fault) == any problem in problems { problem.fault == fault }
  }

  problems
}

// An unhandled event is itself the last of its problem's events.
spec fn last_steps(fault: Fault) -> Int {
  if fault is :unhandled(_) { 1 } else { 0 }
}

fn problem_at(machine: Machine, reached: Reached, fault: Fault, point: Point) -> Problem {
  proved require is_explored(machine, Period {}, reached) and reached.has(point)
  proved require shows_at(machine, fault, point.at)
  claim result.fault == fault and reproduces(machine, fault, result.events)
  claim result.events.size == reached[point].steps + last_steps(fault)

  var events = reach.way_to(machine, Period {}, reached, point)
  if fault is :unhandled(spot) { events.push(spot.event) }
  Problem { fault, events }
}

// For each dead end and unhandled event, the point nearest to the start at which it shows.
fn nearest_faults(machine: Machine, reached: Reached, safe: Set<Situation>) -> Map<Fault, Point> {
  proved require every point, _ in reached { safe.has(point.at) == can_return(machine, point.at) }
  claim every fault, point in result { reached.has(point) and shows_at(machine, fault, point.at) }

  claim every point, arrival in reached {
    every fault: Fault {
      if shows_at(machine, fault, point.at) {
        result.get(fault) is some(best) and reach.is_within(reached, best, arrival.steps)
      }
    }
  }

  sightings = reached.keys().flat_map(point => sightings_at(machine, point, safe.has(point.at)))
  var nearest = Map<Fault, Point>()
  for done, (fault, point) in sightings {
    invariant every each, best in nearest { reached.has(best) and shows_at(machine, each, best.at) }

    invariant every i in 0..done {
      nearest.get(sightings[i].0) is some(best)
        and reach.is_within(reached, best, reached[sightings[i].1].steps)
    }

    if nearest.get(fault) is some(best) and reached[best].steps <= reached[point].steps { continue }
    nearest[fault] = point
  }

  nearest
}

fn sightings_at(machine: Machine, point: Point, is_safe: Bool) -> List<(Fault, Point)> {
  claim if is_safe == can_return(machine, point.at) {
    every (fault, where_seen) in result {
      where_seen == point and shows_at(machine, fault, point.at)
    }
  }

  claim if is_safe == can_return(machine, point.at) {
    every fault: Fault {
      if shows_at(machine, fault, point.at) { result.has((fault, point)) }
    }
  }

  at = point.at
  var sightings = List<(Fault, Point)>()
  if not is_safe { sightings.push((:stranded(at.state), point)) }
  for done, event in machine.events {
    invariant every earlier in machine.events[..done] {
      if machine.outcome(at, earlier.id) is :unhandled {
        sightings.has((:unhandled(Spot { state: at.state, event: earlier.id }), point))
      }
    }

    spot = Spot { state: at.state, event: event.id }
    if machine.outcome(at, event.id) is :unhandled { sightings.push((:unhandled(spot), point)) }
  }

  sightings
}

// The harm that matters most: a robot meets a blank cell, and nobody has been told.
pub proof fn no_blank_is_overlooked(
  machine: Machine,
  events: List<EventId>,
  at: Situation,
  spot: Spot,
) {
  require events.last() == spot.event and at.state == spot.state
  require runs.leads_to(machine, events[..events.size - 1], at)
  require machine.can_happen(at, spot.event) and machine.cell(spot).is_empty()
  claim if examine(machine) returns findings {
    any problem in findings.problems { problem.fault == :unhandled(spot) }
  }

  prove reproduces(machine, :unhandled(spot), events)
}
