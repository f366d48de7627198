import ./machine { Branch, Event, Move, Spot, StateId }

const forward = EventId(0)
const skip = EventId(1)

fn link(edit machine: Machine, from: Int, event: EventId, to: Int) {
  machine.cells[Spot { state: StateId(from), event }] = [
    Branch { action: :move(Move { to: StateId(to) }) },
  ]
}

// States 0 to `last` in a row, which `forward` goes along.
fn corridor(last: Int) -> Machine {
  events: List<Event> = [Event { id: forward, name: "Forward" }, Event { id: skip, name: "Skip" }]
  var machine = Machine { start: StateId(0), idle: StateId(0), events }
  for state in 0..last { link(edit machine, state, forward, state + 1) }
  machine
}

fn way(machine: Machine, state: Int) -> List<EventId>? {
  reached = explore(machine)
  goal = Situation { state: StateId(state) }
  if reached.has(goal) { way_to(machine, reached, goal) } else { none }
}

test "the way to a situation takes any shortcut" {
  var machine = corridor(5)
  link(edit machine, 1, skip, 4)
  expect way(machine, 0) == []
  expect way(machine, 3) == [forward, forward, forward]
  expect way(machine, 5) == [forward, skip, forward]
  expect way(machine, 6) is none
}

test "a very long way is found too" { expect way(corridor(5000), 5000)?.size == 5000 }
