import ../examples

fn changed(from: Str, to: Str) -> Chart { read(write(examples.picking_robot()).replace(from, to)) }

fn refusal(from: Str, to: Str) -> Text {
  _ = changed(from, to) catch e { return e.why }
  "It was accepted."
}

test "a chart reads back from its file" {
  var chart = examples.picking_robot()
  chart.set_start(chart.states[8].id)
  chart.set_idle(chart.states[5].id)
  chart.rename_state(chart.states[0].id, "Czeka \"na\" zlecenie")
  expect read(write(chart)) == chart
}

test "a file that was damaged by hand is refused, with the reason" {
  expect refusal(`"Idle -low"`, `"Idel"`)
    == "The cell for Charged in Charging can't be read. There's no state called “Idel”."
  expect refusal(`"start": "Idle"`, `"start": "Boot"`) == "There's no state called “Boot”."
  expect refusal(`"when": "loaded"`, `"when": "heavy"`) == "There's no flag called “heavy”."
  expect refusal(`"Charged": `, `"Full": `) == "There's no event called “Full”."
  expect refusal(`"Halted"`, `"idle"`)
    == "The name “idle” won't do. There's already one called “Idle”."
  expect refusal(`"flags": [`, `"flags": ["a", "b", "c", "d", "e", "f", "g",`)
    == "It has more than 8 flags."
  expect refusal(`"only_if"`, `"only_fi"`).starts_with("It isn't a state table")
}

test "no file makes the reader panic" (file: ChartFile) {
  _ = file.open() catch Unreadable(_) { return }
}
