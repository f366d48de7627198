// Finds every situation that a robot can get into, both within a period and outside it, and a
// shortest way to each.
import ./machine { Branch, EventId, Machine, Situation, Spot, StateId }
import ./periods { Period, ends_in_force, is_in_force }
import ./runs { Hop, Sequence, can_reach, hops_from, is_real, leads_to, run }

part proofs/reach

// A situation, and whether the events that led to it left the period in force.
pub data Point { at: Situation, is_in_force: Bool }

// How many events it takes to reach a point, and the last of them. The start has none.
pub data Arrival { steps: Size, by: Hop<Point>? }

pub type Reached = Map<Point, Arrival>

fn first_point(machine: Machine, period: Period) -> Point {
  Point { at: machine.first_situation(), is_in_force: period.after.is_empty() }
}

fn next_point(machine: Machine, period: Period, from: Point, event: EventId) -> Point? {
  Point { at: try machine.after(from.at, event), is_in_force: period.next(from.is_in_force, event) }
}

// Each arrival's hop comes from a point that's one step nearer to the start.
pub spec fn is_traced(machine: Machine, period: Period, reached: Reached) -> Bool {
  reached.get(first_point(machine, period)) == Arrival { steps: 0, by: none }
    and every point, arrival in reached {
      match arrival.by {
        none => point == first_point(machine, period)
        some(hop) => hop.to == point
          and next_point(machine, period, hop.from, hop.event) == point
          and reached.get(hop.from) is some(before)
          and before.steps + 1 == arrival.steps
      }
    }
}

pub spec fn is_within(reached: Reached, point: Point, steps: Int) -> Bool {
  reached.get(point) is some(arrival) and arrival.steps <= steps
}

// All that can follow `point` has been reached in at most one more step.
spec fn is_followed(
  machine: Machine,
  period: Period,
  reached: Reached,
  point: Point,
  steps: Int,
) -> Bool {
  every event: EventId {
    if next_point(machine, period, point, event) is some(next) {
      is_within(reached, next, steps + 1)
    }
  }
}

pub spec fn is_explored(machine: Machine, period: Period, reached: Reached) -> Bool {
  is_traced(machine, period, reached) and every point, arrival in reached {
    is_followed(machine, period, reached, point, arrival.steps)
  }
}

// A breadth-first search, which goes one event further from the start in each round.
pub fn explore(machine: Machine, period: Period) -> Reached {
  claim is_explored(machine, period, result)
  claim terminates

  var reached = Reached()
  reached[first_point(machine, period)] = Arrival { steps: 0, by: none }
  var edge: List<Point> = [first_point(machine, period)], steps: Size = 0
  while not edge.is_empty() {
    // Every round but the last finds a new point, and there are only so many.
    decreases (most_points(machine) - reached.size, edge.size)
    invariant steps + edge.size <= reached.size <= most_points(machine)
    invariant is_traced(machine, period, reached)
    invariant every point in edge {
      reached.get(point) is some(arrival) and arrival.steps == steps
    }

    invariant every point, arrival in reached {
      arrival.steps <= steps
        and (edge.has(point) or is_followed(machine, period, reached, point, arrival.steps))
    }

    edge = spread(machine, period, edit reached, edge, steps)
    steps += 1
    proof few_points(machine, period, reached)
  }

  reached
}

// Adds what's one event beyond `edge`, and returns the points that are new.
fn spread(
  machine: Machine,
  period: Period,
  edit reached: Reached,
  edge: [Point],
  steps: Size,
) -> List<Point> {
  proved require is_traced(machine, period, reached)
  proved require every point in edge {
    reached.get(point) is some(arrival) and arrival.steps == steps
  }

  proved require every _, arrival in reached { arrival.steps <= steps }
  proved require steps < reached.size
  claim is_traced(machine, period, reached)
  claim every point, arrival in old reached { reached.get(point) == arrival }
  claim every point in edge { is_followed(machine, period, reached, point, steps) }
  claim every point in result {
    reached.get(point) is some(arrival) and arrival.steps == steps + 1
  }

  claim every point, _ in reached { (old reached).has(point) or result.has(point) }
  claim reached.size == old reached.size + result.size

  // Listing a round's hops first measured about a fifth faster than following each as it's found.
  hops = edge.flat_map(
    from => hops_from(machine.events, from, event => next_point(machine, period, from, event))
  )
  var beyond = List<Point>()
  for done, hop in hops {
    invariant is_traced(machine, period, reached)
    invariant every point, arrival in old reached { reached.get(point) == arrival }
    invariant every i in 0..done { is_within(reached, hops[i].to, steps + 1) }
    invariant every _, arrival in reached { arrival.steps <= steps + 1 }

    if reached.has(hop.to) { continue }
    spec before = reached
    reached[hop.to] = Arrival { steps: steps + 1, by: hop }

    // Without this step, showing that the new arrival is traced takes a long search.
    proof stays_traced(machine, period, before, hop, reached)
    beyond.push(hop.to)
  }

  beyond
}

// The events that lead from the start to a point that was reached.
pub fn way_to(machine: Machine, period: Period, reached: Reached, goal: Point) -> List<EventId> {
  proved require is_traced(machine, period, reached) and reached.has(goal)
  claim leads_to(machine, result, goal.at) and result.size == reached[goal].steps
  claim is_in_force(period, result) == goal.is_in_force
  claim terminates

  var point = goal, events = List<EventId>()
  while reached[point].by is some(hop) {
    decreases reached[point].steps
    invariant reached.get(point) is some(arrival)
      and arrival.steps + events.size == reached[goal].steps
    invariant run(machine, point.at, events) == goal.at
    invariant ends_in_force(period, point.is_in_force, events) == goal.is_in_force

    proof runs.hop_then_run(machine, without_period(hop), events)
    proof periods.event_then_rest(period, hop.from.is_in_force, hop.event, events)
    events.insert(0, hop.event)
    point = hop.from
  }

  events
}

// Just the situations that some events lead to, whatever the period.
pub fn situations(machine: Machine, period: Period, reached: Reached) -> Set<Situation> {
  proved require is_explored(machine, period, reached)
  claim every at: Situation { result.has(at) == can_reach(machine, at) }
  claim every at: Situation {
    result.has(at) == any point, _ in reached { point.at == at }
  }

  claim runs.is_closed(machine, result)

  prove every point, _ in reached { can_reach(machine, point.at) } by {
    was_reached(machine, period, reached, point)
  }

  found = Set.of(reached.keys().map(point => point.at))
  prove every way: Sequence {
    if run(machine, machine.first_situation(), way.events) is some(at) { found.has(at) }
  } by {
    nothing_is_missed(machine, period, reached, way.events)
  }

  found
}

// Wherever some events lead, the search got there too, and took no more of them.
pub proof fn nothing_is_missed(
  machine: Machine,
  period: Period,
  reached: Reached,
  events: [EventId],
) {
  require is_explored(machine, period, reached)
  claim if run(machine, machine.first_situation(), events) is some(at) {
    is_within(reached, Point { at, is_in_force: is_in_force(period, events) }, events.size)
  }

  if events.size > 0 {
    nothing_is_missed(machine, period, reached, events[..events.size - 1])
  }
}

pub spec fn can_reach_point(machine: Machine, period: Period, point: Point) -> Bool {
  any way: Sequence {
    leads_to(machine, way.events, point.at) and is_in_force(period, way.events) == point.is_in_force
  }
}

pub proof fn was_reached(machine: Machine, period: Period, reached: Reached, point: Point) {
  require is_traced(machine, period, reached) and reached.has(point)
  decreases reached[point].steps
  claim can_reach_point(machine, period, point)

  if reached[point].by is some(hop) {
    was_reached(machine, period, reached, hop.from)
    prove every way: Sequence {
      if leads_to(machine, way.events, hop.from.at)
          and is_in_force(period, way.events) == hop.from.is_in_force {
        can_reach_point(machine, period, point)
      }
    } by {
      reaches_by(machine, period, way.events + [hop.event], point)
    }
  } else {
    reaches_by(machine, period, [], point)
  }
}

proof fn reaches_by(machine: Machine, period: Period, events: [EventId], point: Point) {
  require leads_to(machine, events, point.at) and is_in_force(period, events) == point.is_in_force
  claim can_reach_point(machine, period, point)
}
