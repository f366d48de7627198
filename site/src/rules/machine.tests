import ./model { Robot }

const waiting = StateId(0)
const driving = StateId(1)
const docked = StateId(2)
const bell = EventId(0)
const loaded: Flags = 0b01
const low: Flags = 0b10

fn with_cell(branches: List<Branch>, happens: Pattern = Pattern {}) -> Machine {
  var machine = Machine { start: waiting, idle: waiting }
  machine.events.push(Event { id: bell, name: "Bell", happens })
  machine.cells[Spot { state: waiting, event: bell }] = branches
  machine
}

fn ring(machine: Machine, flags: Flags) -> Outcome {
  machine.outcome(Situation { state: waiting, flags }, bell)
}

fn go(to: StateId, test: Settings) -> Branch { Branch { test, action: :move(Move { to }) } }

test "a blank cell is unhandled, and only a cell that says so ignores its event" {
  expect ring(with_cell([]), 0) == :unhandled
  expect ring(with_cell([Branch { action: :ignore }]), 0) == :ignored
}

test "the first branch that fits decides, and flags that fit none are unhandled" {
  machine = with_cell([go(docked, Settings { on: low }), go(driving, Settings { on: loaded })])
  expect ring(machine, loaded | low) == :moved(Situation { state: docked, flags: loaded | low })
  expect ring(machine, loaded) == :moved(Situation { state: driving, flags: loaded })
  expect ring(machine, 0) == :unhandled
}

test "a move can stay in its state and change flags" {
  changes = Settings { on: low, off: loaded }
  machine = with_cell([Branch { action: :move(Move { changes }) }])
  expect ring(machine, loaded | 0b100) == :moved(Situation { state: waiting, flags: low | 0b100 })
}

test "an event only happens where it's said to" {
  expect ring(with_cell([], happens: Pattern { states: [driving] }), 0) == :impossible
  unless_low = with_cell([], happens: Pattern { flags: Settings { off: low } })
  expect ring(unless_low, low) == :impossible and ring(unless_low, loaded) == :unhandled
}

test "each event does what the model says, in every state and with any flags" (seed: u64) {
  plain = model.draw(seed)
  machine = plain.chart().machine
  expect machine.first_situation() == plain.first_robot().situation()
  for state in 0..plain.cells.size {
    for set in 0..1 << plain.flags {
      robot = Robot { state, flags: List.filled_by(plain.flags, flag => (set >> flag) % 2 == 1) }
      at = robot.situation()
      for event in 0..plain.events.size {
        expect machine.after(at, EventId(event)) == plain.next(robot, event)?.situation()
        expect (machine.outcome(at, EventId(event)) is :unhandled)
          == plain.is_unhandled(robot, event)
      }
    }
  }
}
