// The claims and the code share `Machine.outcome`, so this checks both against a model that has a
// robot of its own, and tries sequences of events without any cleverness.
import ./flags { Settings }
import ./machine { Action, Branch, Event, Move, Pattern, Rule }
import ./model

type Place = Int where 0 <= it < 3
type Signal = Int where 0 <= it < 2

// What a test asks of each of two flags, or what a move does to them.
data Pair { first: Bool?, second: Bool? }
data Line { state: Place, event: Signal, test: Pair, is_ignored: Bool, to: Place?, changes: Pair }
data Sketch { idle: Place, lines: List<Line>, needs: Pair, banned: Place, ban: Pair }
data Robot { state: Int, first: Bool = false, second: Bool = false }

fn Pair.fits(self, robot: Robot) -> Bool {
  @first != some(not robot.first) and @second != some(not robot.second)
}

fn Pair.settings(self) -> Settings { Settings {}.put(0, @first).put(5, @second) }

// Only the second event has a condition.
fn Sketch.allows(self, robot: Robot, event: Int) -> Bool { event == 0 or @needs.fits(robot) }

fn Sketch.next(self, robot: Robot, event: Int) -> Robot? {
  if not @allows(robot, event) { return none }
  line =
    try @lines.first_where(l => l.state == robot.state and l.event == event and l.test.fits(robot))
  if line.is_ignored { return robot }
  Robot {
    state: line.to else robot.state,
    first: line.changes.first else robot.first,
    second: line.changes.second else robot.second,
  }
}

// Where the robot can be after exactly 0, 1, 2 … events. There are only 12 places to be.
fn Sketch.rounds(self, from: Robot) -> List<List<Robot>> {
  var rounds: List<List<Robot>> = [[from]]
  for count in 0..12 {
    var next = List<Robot>()
    for robot in rounds[count] {
      for event in 0..2 {
        if @next(robot, event) is some(to) and not next.has(to) { next.push(to) }
      }
    }

    rounds.push(next)
  }

  rounds
}

fn Sketch.fewest_events(self) -> Map<Fault, Int> {
  var fewest = Map<Fault, Int>()
  for count, robots in @rounds(Robot { state: 0 }) {
    for robot in robots {
      state = StateId(robot.state)
      if robot.state == @banned and @ban.fits(robot) {
        _ = fewest.get_or_insert(:forbidden(RuleId(7)), count)
      }

      if not @rounds(robot).any(round => round.any(later => later.state == @idle)) {
        _ = fewest.get_or_insert(:stranded(state), count)
      }

      for event in 0..2 {
        if @allows(robot, event) and @next(robot, event) is none {
          _ = fewest.get_or_insert(:unhandled(Spot { state, event: EventId(event) }), count + 1)
        }
      }
    }
  }

  fewest
}

fn Sketch.machine(self) -> Machine {
  var machine = Machine { start: StateId(0), idle: StateId(@idle) }
  machine.events = [
    Event { id: EventId(0), name: "A" },
    Event { id: EventId(1), name: "B", happens: Pattern { flags: @needs.settings() } },
  ]
  forbids = Pattern { states: [StateId(@banned)], flags: @ban.settings() }
  machine.rules.push(Rule { id: RuleId(7), forbids })
  for line in @lines {
    move = Move { to: line.to.map(to => StateId(to)), changes: line.changes.settings() }
    action: Action = if line.is_ignored { :ignore } else { :move(move) }
    spot = Spot { state: StateId(line.state), event: EventId(line.event) }
    machine.cells.get_or_insert(spot, []).push(Branch { test: line.test.settings(), action })
  }

  machine
}

test "the faults and their lengths are those that a plain model finds" (sketch: Sketch) {
  found = examine(sketch.machine()).problems
  expect Map.of(found, problem => (problem.fault, Int(problem.events.size)))
    == sketch.fewest_events()
}

fn line(state: Place, event: Signal, to: Place) -> Line {
  nothing = Pair { first: none, second: none }
  Line { state, event, test: nothing, is_ignored: false, to, changes: nothing }
}

test "a fault at the very start needs no events, and a blank cell is no way back" {
  nothing = Pair { first: none, second: none }
  lines: List<Line> = [line(0, 0, 1), line(0, 1, 0), line(1, 1, 1)]
  sketch = Sketch { idle: 0, lines, needs: nothing, banned: 0, ban: nothing }
  go = EventId(0)
  expect examine(sketch.machine()).problems == [
    Problem { fault: :forbidden(RuleId(7)), events: [] },
    Problem { fault: :stranded(StateId(1)), events: [go] },
    Problem { fault: :unhandled(Spot { state: StateId(1), event: go }), events: [go, go] },
  ]
}

// Those tables are small, so that a failure shrinks well. These have any start, limits and rules.
test "a table of any shape has the model's faults, and their events show them there" (seed: u64) {
  plain = model.draw(seed)
  found = examine(plain.chart().machine).problems
  expect Map.of(found, problem => (problem.fault, Int(problem.events.size)))
    == plain.fewest_events()
  for problem in found {
    var robot = plain.first_robot(), events = copy problem.events
    if problem.fault is :unhandled(spot) { expect events.pop() == spot.event }
    for event in events {
      robot = plain.next(robot, Int(event)) else panic("the model stops here")
    }

    expect plain.shows(problem.fault, robot, events.map(event => Int(event)))
  }
}
