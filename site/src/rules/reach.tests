import ./machine { Branch, Event, Move, Spot, StateId }

const forward = EventId(0)
const skip = EventId(1)

fn link(edit machine: Machine, from: Int, event: EventId, to: Int) {
  machine.cells[Spot { state: StateId(from), event }] = [
    Branch { action: :move(Move { to: StateId(to) }) },
  ]
}

// States 0 to `last` in a row, which `forward` goes along.
fn corridor(last: Int) -> Machine {
  events: List<Event> = [Event { id: forward, name: "Forward" }, Event { id: skip, name: "Skip" }]
  var machine = Machine { start: StateId(0), idle: StateId(0), events }
  for state in 0..last { link(edit machine, state, forward, state + 1) }
  machine
}

fn way(
  machine: Machine,
  state: Int,
  period: Period = Period {},
  in_force: Bool = true,
) -> List<EventId>? {
  reached = explore(machine, period)
  goal = Point { at: Situation { state: StateId(state) }, is_in_force: in_force }
  if reached.has(goal) { way_to(machine, period, reached, goal) } else { none }
}

test "the way to a situation takes any shortcut" {
  var machine = corridor(5)
  link(edit machine, 1, skip, 4)
  expect way(machine, 0) == []
  expect way(machine, 3) == [forward, forward, forward]
  expect way(machine, 5) == [forward, skip, forward]
  expect way(machine, 6) is none
}

test "a very long way is found too" { expect way(corridor(5000), 5000)?.size == 5000 }

test "a situation has one shortest way within a period, and another outside it" {
  var machine = corridor(3)
  link(edit machine, 2, skip, 0)
  after_skip = Period { after: [skip] }
  expect way(machine, 1, period: after_skip) == [forward, forward, skip, forward]
  expect way(machine, 1, period: after_skip, in_force: false) == [forward]

  // Every way into state 1 ends with the event that lifts this one.
  brief = Period { after: [skip], until: [forward] }
  expect way(machine, 0, period: brief) == [forward, forward, skip]
  expect way(machine, 1, period: brief) is none
}
