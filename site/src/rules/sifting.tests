import random
import ./logs { Logged }
import ./machine { EventId }
import ./model { Model, Region, Robot }
import ./problems
import ./report

// Mostly events that get somewhere, since any other ends the run.
pub fn draw_log(plain: Model, seed: u64) -> List<Int> {
  var rng = random.new(seed), robot = plain.first_robot(), log = List<Int>()
  for _ in 0..40 {
    event = rng.below(plain.events.size)
    next = plain.next(robot, event)
    if next is some(to) { robot = to }
    if next is not none or rng.below(12) == 0 { log.push(event) }
  }

  log
}

fn numbered(log: [Int]) -> List<Logged> {
  List.filled_by(log.size, at => Logged { event: EventId(log[at]), line: at + 1 })
}

fn cause_of(plain: Model, robot: Robot, event: Int) -> Cause {
  if plain.is_unhandled(robot, event) { return :unhandled }
  in_any_state = Region { ..plain.events[event], states: [] }
  if in_any_state.covers(robot) { :wrong_state } else { :wrong_flags }
}

test "any log keeps, drops and stops at what the model does" (seed: u64) {
  plain = model.draw(seed)
  if plain.events.is_empty() { return }
  log = draw_log(plain, seed)
  var robot = plain.first_robot(), kept = List<Int>(), dropped = 0, stop: Stop? = none
  for at, event in log {
    next = plain.next(robot, event) else {
      if plain.is_unhandled(robot, event) { kept.push(event) }
      stop = Stop {
        logged: numbered(log)[at],
        at: robot.situation(),
        cause: cause_of(plain, robot, event),
      }

      break
    }

    is_switch = plain.rules.any(ban => ban.is_in_force(log[..at]) != ban.is_in_force(log[..=at]))
    if next == robot and not is_switch { dropped += 1 } else { kept.push(event) }
    robot = next

    // What's been dropped makes no difference to any rule.
    for ban in plain.rules {
      expect ban.is_broken(robot, kept) == ban.is_broken(robot, log[..=at])
    }
  }

  expect sift(plain.chart().machine, numbered(log))
    == Sifted { kept: kept.map(event => EventId(event)), dropped, stop }
}

// It's a shortest sequence, so it can't have any noise.
test "any problem's own sequence is kept whole" (seed: u64) {
  chart = model.draw(seed).chart()
  findings = problems.examine(chart.machine)
  for entry in report.entries(chart, findings.problems) {
    problem = findings.problems.first_where(it => it.fault == entry.fault) else panic("not found")
    if problem.events.is_empty() { continue }
    sifted = sift(chart.machine, logs.read(chart.machine.events, entry.sequence()))
    expect (sifted.kept, sifted.dropped) == (problem.events, 0)
  }
}
