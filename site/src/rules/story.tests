import random
import ./first_warning
import ./machine { EventId }
import ./model

test "each step of any drive has the model's warnings and marks" (seed: u64) {
  plain = model.draw(seed)
  if plain.events.is_empty() { return }

  // The drive ends at its first unhandled event, which changes neither the robot nor its history.
  var rng = random.new(seed), robots: List<model.Robot> = [plain.first_robot()], sent = List<Int>()
  for _ in 0..20 {
    (robot, event) = (robots[sent.size], rng.below(plain.events.size))
    if not plain.events[event].covers(robot) { continue }
    sent.push(event)
    robots.push(plain.next(robot, event) else break)
  }

  chart = plain.chart()
  findings = problems.examine(chart.machine)
  events = sent.map(event => EventId(event))
  drive = walk.along(chart.machine, events)
  for step in 0..=sent.size {
    handled = min(step, robots.size - 1)
    var expected = List<Text>()
    for place, ban in plain.rules {
      rule = chart.machine.rules[place]
      has_events = not (ban.after.is_empty() and ban.until.is_empty())
      expect frames(chart, drive, rule)[step].is_in_force
        == (has_events and step == handled and ban.is_in_force(sent[..step]))
      if ban.is_broken(robots[handled], sent[..handled]) {
        expected.push("Forbidden: {wording.rule(chart, rule.forbids, rule.period)}.")
      }
    }

    shown = warnings(chart, findings, drive, step).filter(warning => warning.kind is :forbidden)
    expect shown.map(warning => warning.text) == expected
  }

  counts = List.filled_by(sent.size + 1, step => warnings(chart, findings, drive, step).size)
  expect first_warning.find(chart.machine, findings, events)
    == counts.find_where(count => count > 0)
}
