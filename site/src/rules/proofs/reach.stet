// Lemmas for the search. It ends because a machine names only so many states, and each has only 256
// sets of flags, within the period and outside it.
part of reach

spec fn without_period(hop: Hop<Point>) -> Hop<Situation> {
  Hop { from: hop.from.at, event: hop.event, to: hop.to.at }
}

proof fn stays_traced(
  machine: Machine,
  period: Period,
  before: Reached,
  hop: Hop<Point>,
  reached: Reached,
) {
  require is_traced(machine, period, before) and not before.has(hop.to)
  require next_point(machine, period, hop.from, hop.event) == hop.to
  require before.get(hop.from) is some(from)
    and reached.get(hop.to) is some(to)
    and to.steps == from.steps + 1
    and to.by == hop
  require every point: Point { point == hop.to or reached.get(point) == before.get(point) }
  claim is_traced(machine, period, reached)
}

// The start and each state that a cell names, some of them more than once.
spec fn named_states(machine: Machine) -> [StateId] {
  [machine.start] + machine.cells.values().flat_map(cell => targets(machine, cell))
}

spec fn targets(machine: Machine, cell: [Branch]) -> [StateId] {
  cell.map(branch => branch.target() else machine.start)
}

spec fn most_points(machine: Machine) -> Int { 512 * named_states(machine).size }

proof fn few_points(machine: Machine, period: Period, reached: Reached) {
  require is_traced(machine, period, reached)
  claim reached.size <= most_points(machine)

  prove every point, _ in reached { named_states(machine).has(point.at.state) } by {
    is_in_named_state(machine, period, reached, point)
  }

  fits_in_states(reached, named_states(machine))
}

proof fn is_in_named_state(machine: Machine, period: Period, reached: Reached, point: Point) {
  require is_traced(machine, period, reached) and reached.has(point)
  decreases reached[point].steps
  claim named_states(machine).has(point.at.state)

  if reached[point].by is some(hop) {
    is_in_named_state(machine, period, reached, hop.from)
    if point.at.state != hop.from.at.state { is_named(machine, without_period(hop)) }
  }
}

proof fn is_named(machine: Machine, hop: Hop<Situation>) {
  require is_real(machine, hop) and hop.to.state != hop.from.state
  claim named_states(machine).has(hop.to.state)

  cell = machine.cell(Spot { state: hop.from.state, event: hop.event })
  prove any branch in cell { branch.target() == hop.to.state }
}

proof fn fits_in_states(reached: Reached, states: [StateId]) {
  require every point, _ in reached { states.has(point.at.state) }
  claim reached.size <= 512 * states.size

  pigeonhole_in_range(
    reached.keys(),
    point => 512 * (states.find(point.at.state) else 0)
      + Int(point.at.flags)
      + if point.is_in_force { 256 } else { 0 },
    0,
    512 * states.size,
  )
}
