// Lemmas for the search. It ends because a machine names only so many states, and each has only 256
// sets of flags.
part of reach

proof fn stays_traced(machine: Machine, before: Reached, hop: Hop, reached: Reached) {
  require is_traced(machine, before) and is_real(machine, hop) and not before.has(hop.to)
  require before.get(hop.from) is some(from)
    and reached.get(hop.to) is some(to)
    and to.steps == from.steps + 1
    and to.by == hop
  require every at: Situation { at == hop.to or reached.get(at) == before.get(at) }
  claim is_traced(machine, reached)
}

// The start and each state that a cell names, some of them more than once.
spec fn named_states(machine: Machine) -> [StateId] {
  [machine.start] + machine.cells.values().flat_map(cell => targets(machine, cell))
}

spec fn targets(machine: Machine, cell: [Branch]) -> [StateId] {
  cell.map(branch => branch.target() else machine.start)
}

spec fn most_situations(machine: Machine) -> Int { 256 * named_states(machine).size }

proof fn few_situations(machine: Machine, reached: Reached) {
  require is_traced(machine, reached)
  claim reached.size <= most_situations(machine)

  prove every at, _ in reached { named_states(machine).has(at.state) } by {
    is_in_named_state(machine, reached, at)
  }

  fits_in_states(reached, named_states(machine))
}

proof fn is_in_named_state(machine: Machine, reached: Reached, at: Situation) {
  require is_traced(machine, reached) and reached.has(at)
  decreases reached[at].steps
  claim named_states(machine).has(at.state)

  if reached[at].by is some(hop) {
    is_in_named_state(machine, reached, hop.from)
    if at.state != hop.from.state { is_named(machine, hop) }
  }
}

proof fn is_named(machine: Machine, hop: Hop) {
  require is_real(machine, hop) and hop.to.state != hop.from.state
  claim named_states(machine).has(hop.to.state)

  cell = machine.cell(Spot { state: hop.from.state, event: hop.event })
  prove any branch in cell { branch.target() == hop.to.state }
}

proof fn fits_in_states(reached: Reached, states: [StateId]) {
  require every at, _ in reached { states.has(at.state) }
  claim reached.size <= 256 * states.size

  pigeonhole_in_range(
    reached.keys(),
    at => 256 * (states.find(at.state) else 0) + Int(at.flags),
    0,
    256 * states.size,
  )
}
