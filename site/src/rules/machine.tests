const waiting = StateId(0)
const driving = StateId(1)
const docked = StateId(2)
const bell = EventId(0)
const loaded: Flags = 0b01
const low: Flags = 0b10

fn with_cell(branches: List<Branch>, happens: Pattern = Pattern {}) -> Machine {
  var machine = Machine { start: waiting, idle: waiting }
  machine.events.push(Event { id: bell, name: "Bell", happens })
  machine.cells[Spot { state: waiting, event: bell }] = branches
  machine
}

fn ring(machine: Machine, flags: Flags) -> Outcome {
  machine.outcome(Situation { state: waiting, flags }, bell)
}

fn go(to: StateId, test: Settings) -> Branch { Branch { test, action: :move(Move { to }) } }

test "a blank cell is unhandled, and only a cell that says so ignores its event" {
  expect ring(with_cell([]), 0) == :unhandled
  expect ring(with_cell([Branch { action: :ignore }]), 0) == :ignored
}

test "the first branch that fits decides, and flags that fit none are unhandled" {
  machine = with_cell([go(docked, Settings { on: low }), go(driving, Settings { on: loaded })])
  expect ring(machine, loaded | low) == :moved(Situation { state: docked, flags: loaded | low })
  expect ring(machine, loaded) == :moved(Situation { state: driving, flags: loaded })
  expect ring(machine, 0) == :unhandled
}

test "a move can stay in its state and change flags" {
  changes = Settings { on: low, off: loaded }
  machine = with_cell([Branch { action: :move(Move { changes }) }])
  expect ring(machine, loaded | 0b100) == :moved(Situation { state: waiting, flags: low | 0b100 })
}

test "an event only happens where it's said to" {
  expect ring(with_cell([], happens: Pattern { states: [driving] }), 0) == :impossible
  unless_low = with_cell([], happens: Pattern { flags: Settings { off: low } })
  expect ring(unless_low, low) == :impossible and ring(unless_low, loaded) == :unhandled
}
