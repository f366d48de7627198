import ../examples
import ./chart { Chart }
import ./machine { Pattern }
import ./notation
import ./problems

fn events_called(chart: Chart, names: [Text]) -> List<EventId> {
  chart.machine.events.filter(event => names.has(event.name)).map(event => event.id)
}

// The shortest sequence that breaks such a rule in the example.
fn breach(state: Str, when: Str = "", after: [Text] = [], until: [Text] = []) -> Text? {
  chart = examples.picking_robot()
  rule = Rule {
    id: RuleId(0),
    forbids: Pattern {
      states: [chart.state_named(state) else panic("no such state")],
      flags: notation.read_test(chart, when),
    },
    period: Period { after: events_called(chart, after), until: events_called(chart, until) },
  }

  found = problems.examine(Machine { ..chart.machine, rules: [rule] }).problems
  problem = try found.first_where(it => it.fault == :forbidden(rule.id))
  problem.events.map(event => Text(chart.event_name(event))).join(" → ")
}

test "an ignored event puts a rule in force" {
  expect breach("To shelf", after: ["Obstacle"], until: ["Path clear"]) == "Obstacle → New order"
}

test "an After event can itself break a rule, and an Until event can't" {
  expect breach("To station", when: "loaded", after: ["Battery low"], until: ["Charged"])
    == "New order → Arrived → Lift done → Battery low"
  expect breach("To dock", until: ["Battery low"]) is none
}

test "any one of a rule's events puts it in force or lifts it" {
  expect breach("Unloading", after: ["Battery low", "Obstacle"], until: ["Charged", "Path clear"])
    == "New order → Arrived → Lift done → Arrived → Battery low"
  expect breach("Idle", after: ["Battery low", "Obstacle"]) == "Obstacle"
  expect breach("To dock", until: ["Arrived", "Battery low"]) is none
}

test "with no After events, a rule is in force from the start until it's first lifted" {
  expect breach("Idle", until: ["Charged"]) == ""
  expect breach("Charging", until: ["Battery low"]) is none
}

test "a shortest sequence may come back to where it began" {
  expect breach("To shelf", after: ["Charged"]) == "Battery low → Arrived → Charged → New order"
}

test "rules that take equally many events are in the order of those events' columns" {
  var chart = examples.picking_robot()
  for row in [7, 1] {
    chart.put_rule(none, Pattern { states: [chart.states[row].id] }, "")
  }

  found = problems.examine(chart.machine).problems.filter(problem => problem.events.size == 1)
  expect found.map(problem => Text(chart.event_name(problem.events[0])))
    == ["New order", "Battery low"]
}
