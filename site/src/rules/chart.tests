import ../examples
import ./chart_file
import ./notation
import ./problems

test "a state can change its own case, but can't take another's name" {
  var chart = Chart("Robot")
  docked = chart.add_state("docked")
  chart.rename_state(docked, "Docked")
  expect chart.rename_state(docked, " IDLE ") fails NameError.taken("Idle")
  expect chart.states.map(state => state.name) == ["Idle", "Docked"]
  expect chart.state_named("DOCKED") == docked
}

test "a ninth flag is refused" {
  var chart = Chart("Robot")
  for number in 1..=8 { chart.add_flag("flag {number}") }
  expect chart.add_flag("one more") fails TooManyFlags {}
}

test "editing an event keeps its place and its cells" {
  var chart = Chart("Robot")
  bell = chart.put_event(none, "Bell", Pattern {}, [])
  chart.put_event(none, "Horn", Pattern {}, [])
  spot = Spot { state: chart.machine.idle, event: bell }
  chart.set_cell(spot, [Branch { action: :ignore }])
  chart.put_event(bell, "Chime", Pattern {}, [])
  expect chart.put_event(bell, "horn", Pattern {}, []) fails NameError.taken("Horn")
  expect chart.machine.events.map(event => event.name) == ["Chime", "Horn"]
  expect chart.machine.cell(spot) == [Branch { action: :ignore }]
}

fn named(chart: Chart, name: Str) -> StateId { chart.state_named(name) else panic("no such state") }

test "removing a state blanks each cell that named it, even in one branch of several" {
  var chart = examples.picking_robot()
  chart.remove_state(named(chart, "To station"))
  cells = chart_file.of(chart).cells
  expect not cells["Waiting"].has("Path clear") and not cells["Lifting"].has("Lift done")
  expect cells["Halted"]["Path clear"] == "if loaded: ignore; if low: To dock; else Idle"
}

test "a rule about only a removed state goes with it, and doesn't spread to every state" {
  var chart = examples.picking_robot()
  chart.remove_state(named(chart, "Charging"))
  chart.remove_state(named(chart, "Lifting"))
  file = chart_file.of(chart)
  expect file.rules.map(rule => rule.never_in.join(", ")) == ["To shelf"]
  expect file.events[2].only_in == ["Unloading"] and file.events[4].only_in == []
}

test "a rule keeps its events when it loses a state, and frees them when it goes with its last" {
  var chart = examples.picking_robot()
  (obstacle, clear) = (chart.machine.events[5].id, chart.machine.events[6].id)
  period = Period { after: [obstacle], until: [clear] }
  chart.put_rule(RuleId(1), chart.machine.rules[1].forbids, "", period: period)
  chart.remove_state(named(chart, "Lifting"))
  expect chart.machine.rules[1].period == period
  expect chart.machine.events.map(event => Int(chart.rules_naming(event.id).size))
    == [0, 0, 0, 0, 0, 1, 1]
  chart.remove_state(named(chart, "To shelf"))
  expect chart.rules_naming(obstacle) == [] and chart.rules_naming(clear) == []
}

test "a new flag or event inherits nothing from a removed one" {
  var chart = examples.picking_robot()
  spot = Spot { state: chart.machine.idle, event: EventId(0) }
  busy = chart.add_flag("busy")
  chart.set_cell(spot, notation.read(chart, "To shelf +busy -low"))
  expect not chart.tests_flag(busy) and chart.tests_flag(0) and chart.tests_flag(1)
  chart.remove_flag(busy)
  expect chart.add_flag("lit") == busy
  expect notation.write(chart, chart.machine.cell(spot)) == "To shelf -low"
  chart.remove_event(spot.event)
  expect chart.put_event(none, "Bell", Pattern {}, []) == spot.event
    and chart.machine.cell(spot) == []
}

type Row = Int where 0 <= it < 9
type Column = Int where 0 <= it < 7

fn lengths(chart: Chart) -> Map<problems.Fault, Size> {
  Map.of(problems.examine(chart.machine).problems, problem => (problem.fault, problem.events.size))
}

test "moving a row and a column changes no problem" (rows: (Row, Row), columns: (Column, Column)) {
  was = examples.picking_robot()
  var chart = copy was
  chart.move_state(rows.0, rows.1)
  chart.move_event(columns.0, columns.1)
  expect chart.states[rows.1] == was.states[rows.0]
  expect chart.machine.events[columns.1] == was.machine.events[columns.0]
  expect lengths(chart) == lengths(was)
}

test "a flag counts as tested by just one cell, event or rule" {
  user = each(0..3)
  var chart = Chart("Robot")
  flag = chart.add_flag("lit")
  tested = Pattern { flags: Settings {}.put(flag, false) }
  bell = chart.put_event(none, "Bell", if user == 0 { tested } else { Pattern {} }, [])
  if user == 1 { chart.put_rule(none, tested, "") }
  if user == 2 {
    chart.set_cell(
      Spot { state: chart.machine.idle, event: bell },
      notation.read(chart, "if lit: stay"),
    )
  }

  expect chart.tests_flag(flag)
}
