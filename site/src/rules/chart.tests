test "a state can change its own case, but can't take another's name" {
  var chart = Chart("Robot")
  docked = chart.add_state("docked")
  chart.rename_state(docked, "Docked")
  expect chart.rename_state(docked, " IDLE ") fails NameError.taken("Idle")
  expect chart.states.map(state => state.name) == ["Idle", "Docked"]
  expect chart.state_named("DOCKED") == docked
}

test "a ninth flag is refused" {
  var chart = Chart("Robot")
  for number in 1..=8 { chart.add_flag("flag {number}") }
  expect chart.add_flag("one more") fails TooManyFlags {}
}

test "editing an event keeps its place and its cells" {
  var chart = Chart("Robot")
  bell = chart.put_event(none, "Bell", Pattern {})
  chart.put_event(none, "Horn", Pattern {})
  spot = Spot { state: chart.machine.idle, event: bell }
  chart.set_cell(spot, [Branch { action: :ignore }])
  chart.put_event(bell, "Chime", Pattern {})
  expect chart.put_event(bell, "horn", Pattern {}) fails NameError.taken("Horn")
  expect chart.machine.events.map(event => event.name) == ["Chime", "Horn"]
  expect chart.machine.cell(spot) == [Branch { action: :ignore }]
}
