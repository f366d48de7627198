import ./model { Model, Robot }

// `robots` has each way that the robot can be in the cell's state.
fn expected_mark(plain: Model, robots: [Robot], state: Int, event: Int) -> Mark {
  meeting = robots.filter(robot => plain.events[event].covers(robot))
  if plain.cells[state][event].is_empty() {
    if not meeting.is_empty() { return :gap }
    return if plain.could_meet(state, event) { :unneeded_so_far } else { :unneeded }
  }

  if meeting.is_empty() {
    return if plain.could_meet(state, event) { :unused_so_far } else { :unused }
  }

  if meeting.any(robot => plain.next(robot, event) is none) { :partial } else { :handled }
}

test "each cell and state is marked as the model says" (seed: u64) {
  plain = model.draw(seed)
  chart = plain.chart()
  reachable = plain.distances(plain.first_robot()).keys()
  breaking = plain.rules.flat_map(rule => plain.breaches(rule)).map(((robot, _)) => robot.state)
  shown = lines(chart, problems.examine(chart.machine))
  expect shown.size == plain.cells.size
  for state, line in shown {
    robots = reachable.filter(robot => robot.state == state)
    expect (line.is_start, line.is_idle) == (state == plain.start, state == plain.idle)
    expect line.is_reached == not robots.is_empty()
    expect line.is_ruled_out
      == (robots.is_empty() and not plain.could_reach(plain.robot_in(state, [])))
    expect line.breaks_rule == breaking.has(state)
    expect line.is_stranded
      == robots.any(robot => plain.faults_at(robot).has(:stranded(line.state)))
    expect line.tiles.map(tile => tile.mark)
      == List.filled_by(plain.events.size, event => expected_mark(plain, robots, state, event))
    expect line.tiles.map(tile => tile.title)
      == List.filled_by(plain.events.size, event => "E{event} in {line.name}")
  }
}

test "a rule only watches, so all else is the same without it" (seed: u64) {
  chart = model.draw(seed).chart()
  found = problems.examine(chart.machine)
  for rule in chart.machine.rules {
    var without = copy chart
    without.remove_rule(rule.id)
    rest = problems.examine(without.machine)
    expect rest.problems == found.problems.filter(problem => problem.fault != :forbidden(rule.id))
    expect rest.reached.size == found.reached.size
    expect lines(without, rest).map(line => line.tiles)
      == lines(chart, found).map(line => line.tiles)
  }
}
