// Random tables of every shape, and a plain model of what README.md says that they mean. The model
// knows states, events, rules and flags by position, and uses none of the code that it checks.
import random
import ./chart { Chart }
import ./flags { Settings }
import ./machine { Action, Branch, EventId, Move, Pattern, RuleId, Situation, Spot, StateId }
import ./periods { Period }
import ./problems { Fault }

// What a test asks of each flag, or what a move does to it.
type Wishes = List<Bool?>

pub data Region { states: List<Int>, wishes: Wishes }
pub data Ban { region: Region, after: List<Int> = [], until: List<Int> = [] }
pub data Part { test: Wishes, is_ignored: Bool, to: Int?, changes: Wishes }
pub data Robot { state: Int, flags: List<Bool> }

// `cells` has a row for each state, and in that the parts of each event's cell.
pub data Model {
  flags: Int,
  start: Int,
  idle: Int,
  events: List<Region>,
  rules: List<Ban>,
  cells: List<List<List<Part>>>,
}

fn fits(wishes: [Bool?], robot: Robot) -> Bool {
  for flag, wish in wishes {
    if wish is some(wanted) and robot.flags[flag] != wanted { return false }
  }

  true
}

pub fn Region.covers(self, robot: Robot) -> Bool {
  (@states.is_empty() or @states.has(robot.state)) and fits(@wishes, robot)
}

pub fn Model.first_robot(self) -> Robot {
  Robot { state: @start, flags: List.filled(@flags, false) }
}

pub fn Model.next(self, robot: Robot, event: Int) -> Robot? {
  if not @events[event].covers(robot) { return none }
  for part in @cells[robot.state][event] {
    if not fits(part.test, robot) { continue }
    if part.is_ignored { return robot }
    flags = List.filled_by(@flags, flag => part.changes[flag] else robot.flags[flag])
    return Robot { state: part.to else robot.state, flags }
  }

  none
}

pub fn Model.is_unhandled(self, robot: Robot, event: Int) -> Bool {
  @events[event].covers(robot) and @next(robot, event) is none
}

// How few events it takes to get anywhere. It tries every step again until nothing improves.
pub fn Model.distances(self, from: Robot) -> Map<Robot, Int> {
  var distances = Map<Robot, Int>()
  distances[from] = 0
  loop {
    before = copy distances
    for robot, count in before {
      for event in 0..@events.size {
        to = @next(robot, event) else continue
        distances[to] = min(distances.get(to) else count + 1, count + 1)
      }
    }

    if distances == before { return distances }
  }
}

// A robot in this state that has the flags which are wished for, and no others.
pub fn Model.robot_in(self, state: Int, wishes: [Bool?]) -> Robot {
  Robot {
    state,
    flags: List.filled_by(@flags, flag => flag < wishes.size and wishes[flag] == true),
  }
}

// Whether filling in what's unhandled could bring this robot about. No filling does better than the
// one in which all of it leads straight there.
pub fn Model.could_reach(self, goal: Robot) -> Bool {
  changes = goal.flags.map(is_set => some(is_set))
  shortcut = Part { test: [], is_ignored: false, to: goal.state, changes }
  filled = Model { ..self, cells: @cells.map(row => row.map(parts => parts + [shortcut])) }
  filled.distances(@first_robot()).has(goal)
}

// Whether filling in what's unhandled could bring the event to the state.
pub fn Model.could_meet(self, state: Int, event: Int) -> Bool {
  goal = @robot_in(state, @events[event].wishes)
  @events[event].covers(goal) and @could_reach(goal)
}

// Of the events so far, the latest that the rule names.
fn Ban.latest(self, history: [Int]) -> Int? {
  history.last_where(event => @after.has(event) or @until.has(event))
}

pub fn Ban.is_in_force(self, history: [Int]) -> Bool {
  if @latest(history) is some(event) { @after.has(event) } else { @after.is_empty() }
}

pub fn Ban.is_broken(self, robot: Robot, history: [Int]) -> Bool {
  @is_in_force(history) and @region.covers(robot)
}

// Each robot that breaks the rule, with a history that does it, shortest first. A history is only
// dropped if an earlier one has the same robot and the same latest event of the rule's.
pub fn Model.breaches(self, rule: Ban) -> List<(Robot, List<Int>)> {
  var tried: List<(Robot, List<Int>)> = [(@first_robot(), [])]
  var seen = Set<(Robot, Int?)>(), done = 0
  while done < tried.size {
    (robot, history) = copy tried[done]
    for event in 0..@events.size {
      to = @next(robot, event) else continue
      longer = history + [event]
      if seen.add((to, rule.latest(longer))) { tried.push((to, longer)) }
    }

    done += 1
  }

  tried.filter(((robot, history)) => rule.is_broken(robot, history))
}

pub fn Model.shows(self, fault: Fault, robot: Robot, history: [Int]) -> Bool {
  :forbidden(id) = fault else return @faults_at(robot).has(fault)
  @rules[Int(id)].is_broken(robot, history)
}

// The dead ends and unhandled events, which don't depend on the history.
pub fn Model.faults_at(self, robot: Robot) -> List<Fault> {
  var faults = List<Fault>()
  if not @distances(robot).any((later, _) => later.state == @idle) {
    faults.push(:stranded(StateId(robot.state)))
  }

  for event in 0..@events.size {
    if @is_unhandled(robot, event) { faults.push(:unhandled(spot_at(robot.state, event))) }
  }

  faults
}

pub fn Model.fewest_events(self) -> Map<Fault, Int> {
  var fewest = Map<Fault, Int>()
  for robot, distance in @distances(@first_robot()) {
    for fault in @faults_at(robot) {
      count = if fault is :unhandled(_) { distance + 1 } else { distance }
      fewest[fault] = min(fewest.get(fault) else count, count)
    }
  }

  for place, rule in @rules {
    if @breaches(rule).first() is some((_, history)) {
      fewest[:forbidden(RuleId(place))] = history.size
    }
  }

  fewest
}

pub fn spot_at(state: Int, event: Int) -> Spot {
  Spot { state: StateId(state), event: EventId(event) }
}

pub fn Robot.situation(self) -> Situation {
  Situation { state: StateId(@state), flags: bits(@flags) }
}

fn bits(set: [Bool]) -> u8 {
  u8(List.filled_by(set.size, flag => if set[flag] { 1 << flag } else { 0 }).sum())
}

fn settings(wishes: [Bool?]) -> Settings {
  Settings {
    on: bits(wishes.map(wish => wish == true)),
    off: bits(wishes.map(wish => wish == false)),
  }
}

fn Region.pattern(self) -> Pattern {
  Pattern { states: @states.map(state => StateId(state)), flags: settings(@wishes) }
}

fn Ban.period(self) -> Period {
  Period { after: @after.map(event => EventId(event)), until: @until.map(event => EventId(event)) }
}

fn Part.branch(self) -> Branch {
  move = Move { to: @to.map(state => StateId(state)), changes: settings(@changes) }
  Branch { test: settings(@test), action: if @is_ignored { :ignore } else { :move(move) } }
}

// The same table, as the page would build it. Each id is a position.
pub fn Model.chart(self) -> Chart {
  var chart = Chart("Robot")
  for state in 1..@cells.size { chart.add_state("S{state}") }
  for flag in 0..@flags { chart.add_flag("f{flag}") }
  for event, region in @events { chart.put_event(none, "E{event}", region.pattern(), []) }
  for place, rule in @rules {
    chart.put_rule(none, rule.region.pattern(), "R{place}", period: rule.period())
  }

  chart.set_start(StateId(@start))
  chart.set_idle(StateId(@idle))
  for state, row in @cells {
    for event, parts in row {
      chart.set_cell(spot_at(state, event), parts.map(part => part.branch()))
    }
  }

  chart
}

// Any chart by position, so that two can be compared whatever their ids are.
pub fn of(chart: Chart) -> Model {
  machine = chart.machine
  Model {
    flags: chart.flags.size,
    start: row_of(chart, machine.start),
    idle: row_of(chart, machine.idle),
    events: machine.events.map(event => region_of(chart, event.happens)),
    rules: machine.rules.map(rule => Ban {
      region: region_of(chart, rule.forbids),
      after: columns_of(chart, rule.period.after),
      until: columns_of(chart, rule.period.until),
    }),
    cells: chart.states.map(state => machine.events.map(event => {
      machine.cell(Spot { state: state.id, event: event.id }).map(branch => part_of(chart, branch))
    })),
  }
}

fn row_of(chart: Chart, id: StateId) -> Int {
  chart.states.find_where(state => state.id == id) else panic("no such state")
}

fn columns_of(chart: Chart, ids: [EventId]) -> List<Int> {
  ids.map(
    id => Int(chart.machine.events.find_where(event => event.id == id) else panic("no such event"))
  )
}

fn wishes_of(chart: Chart, given: Settings) -> Wishes {
  chart.flags.map(flag => given.get(flag.id))
}

fn region_of(chart: Chart, pattern: Pattern) -> Region {
  Region {
    states: pattern.states.map(id => row_of(chart, id)),
    wishes: wishes_of(chart, pattern.flags),
  }
}

fn part_of(chart: Chart, branch: Branch) -> Part {
  move = if branch.action is :move(given) { given } else { Move {} }
  Part {
    test: wishes_of(chart, branch.test),
    is_ignored: branch.action is :ignore,
    to: move.to.map(id => row_of(chart, id)),
    changes: wishes_of(chart, move.changes),
  }
}

// Generated lists would leave most cells blank, and the robot stuck at its start. So a table is
// drawn from a seed, with its own size and its own share of blanks.
type Dice { rng: random.Rng, states: Int, flags: Int }

fn Dice.one_in(edit self, count: Int) -> Bool { @rng.below(count) == 0 }

fn Dice.wishes(edit self, most: Int) -> Wishes {
  var wishes = List.filled<Bool?>(@flags, none)
  if @flags == 0 { return wishes }
  for _ in 0..@rng.below(most + 1) { wishes[@rng.below(@flags)] = @one_in(2) }
  wishes
}

fn Dice.region(edit self) -> Region {
  var states = List.filled_by(@states, state => Int(state))
  @rng.shuffle(edit states)
  states.truncate(if @one_in(3) { 0 } else { 1 + @rng.below(@states) })
  Region { states, wishes: @wishes(2) }
}

fn Dice.cell(edit self) -> List<Part> {
  var parts = List<Part>()
  loop {
    to: Int? = if @one_in(4) { none } else { @rng.below(@states) }
    test = @wishes(3)
    parts.push(Part { test, is_ignored: @one_in(6), to, changes: @wishes(2) })
    if test.all(wish => wish is none) or @one_in(8) { return parts }
  }
}

pub fn draw(seed: u64) -> Model {
  var rng = random.new(seed)
  (states, events, flags) = (1 + rng.below(7), rng.below(6), rng.below(9))
  (start, idle, blank_odds) = (rng.below(states), rng.below(states), 2 + rng.below(20))
  var model = Model { flags, start, idle, events: [], rules: [], cells: List.filled(states, []) }
  rules = rng.below(5)
  var dice = Dice { rng, states, flags }
  for _ in 0..rules { model.rules.push(Ban { region: dice.region() }) }
  for _ in 0..events {
    model.events.push(
      if dice.one_in(2) { dice.region() } else { Region { states: [], wishes: [] } }
    )
    for edit row in model.cells {
      row.push(if dice.one_in(blank_odds) { [] } else { dice.cell() })
    }
  }

  for edit rule in model.rules {
    if dice.one_in(3) { continue }
    for event in 0..events {
      if dice.one_in(3) { rule.after.push(event) } else if dice.one_in(2) { rule.until.push(event) }
    }
  }

  model
}

test "the random tables have every shape that a slip could hide in" {
  models = List.filled_by(200, seed => draw(u64(seed)))
  expect models.count(model => model.start != 0 and model.start != model.idle) >= 50
  expect models.count(model => model.events.any(event => event.states.size > 1)) >= 50
  expect models.count(model => model.rules.any(rule => rule.region.states.size > 1)) >= 50
  expect models.count(model => model.rules.any(rule => rule.region.states.is_empty())) >= 50
  for shape in [(0, 0), (0, 1), (1, 0), (1, 1), (2, 1), (1, 2)] {
    expect models.count(
      model => model.rules.any(rule => rule.after.size == shape.0 and rule.until.size == shape.1)
    ) >= 10
  }

  expect models.count(model => model.flags == 8) >= 10
  expect models.count(model => model.distances(model.first_robot()).any((_, far) => far >= 5)) >= 20
}
