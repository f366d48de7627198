import ./model { Ban, Model, Region, Robot }

fn flags_set(robot: Robot) -> Text {
  set = List
    .filled_by(robot.flags.size, flag => if robot.flags[flag] { "f{flag}" } else { "" })
    .filter(name => not name.is_empty())
  if set.is_empty() { "no flags set" } else { "{set.join(" and ")} set" }
}

fn state_name(state: Int) -> Text {
  if state == 0 { "Idle" } else { "S{state}" }
}

fn combination(rule: Region) -> Text {
  tests = List
    .filled_by(rule.wishes.size, flag => match rule.wishes[flag] {
      some(true) => "f{flag}"
      some(false) => "not f{flag}"
      none => ""
    })
    .filter(text => not text.is_empty())
  states: Text = if rule.states.is_empty() {
    "Any state"
  } else {
    rule.states.map(state_name).join(" or ")
  }

  if tests.is_empty() { states } else { "{states} while {tests.join(" and ")}" }
}

fn rule_text(rule: Ban) -> Text {
  var text = combination(rule.region)
  for i, event in rule.after {
    text += if i == 0 { ", after E{event}" } else { " or E{event}" }
  }

  for i, event in rule.until {
    text += if i == 0 { ", until E{event}" } else { " or E{event}" }
  }

  text
}

// `robot` is where the entry's own events lead.
fn expected_words(plain: Model, fault: Fault, robot: Robot) -> (Str, Text, Text) {
  state = state_name(robot.state)
  match fault {
    :forbidden(id) => ("Broken rule", rule_text(plain.rules[Int(id)]), "R{id}")
    :stranded(_) => (
      "Dead end",
      "No way back from {state}",
      "With {flags_set(robot)}, no events lead from there to {state_name(plain.idle)}.",
    )
    :unhandled(spot) => {
      detail: Text = if plain.cells[robot.state][Int(spot.event)].is_empty() {
        "The cell is blank."
      } else {
        "No part of the cell applies with {flags_set(robot)}."
      }

      ("Unhandled", "E{spot.event} in {state}", detail)
    }
  }
}

test "an entry's words are true of the robot that its events lead to" (seed: u64) {
  plain = model.draw(seed)
  chart = plain.chart()
  listed = entries(chart, problems.examine(chart.machine).problems)
  fewest = plain.fewest_events()
  expect listed.size == fewest.size
  for it in listed {
    expect fewest.get(it.fault) == it.events.size
    var robot = plain.first_robot()
    history = it.events.map(name => name[1..].to_int() else panic("an event is E and a number"))
    for event in history { robot = plain.next(robot, event) else break }
    expect plain.shows(it.fault, robot, history)
    expect (it.kind.label, it.title, it.detail) == expected_words(plain, it.fault, robot)
  }
}
