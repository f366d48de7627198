import random
import ./chart { Chart }
import ./logs { Logged }
import ./machine { Branch, EventId, Pattern }
import ./model { Model }
import ./periods { Period }
import ./problems
import ./report
import ./story

// Mostly events that get somewhere, since any other ends the run.
fn draw_log(plain: Model, seed: u64) -> List<Int> {
  var rng = random.new(seed), robot = plain.first_robot(), log = List<Int>()
  for _ in 0..40 {
    event = rng.below(plain.events.size)
    next = plain.next(robot, event)
    if next is some(to) { robot = to }
    if next is not none or rng.below(12) == 0 { log.push(event) }
  }

  log
}

fn numbered(log: [Int]) -> List<Logged> {
  List.filled_by(log.size, at => Logged { event: EventId(log[at]), line: at + 1 })
}

test "any log keeps, drops and stops at what the model does" (seed: u64) {
  plain = model.draw(seed)
  if plain.events.is_empty() { return }
  log = draw_log(plain, seed)
  var robot = plain.first_robot(), kept = List<Int>(), dropped = 0, stop: Stop? = none
  for at, event in log {
    next = plain.next(robot, event) else {
      if plain.is_unhandled(robot, event) { kept.push(event) }
      stop = Stop { logged: numbered(log)[at], at: robot.situation() }
      break
    }

    is_switch = plain.rules.any(ban => ban.is_in_force(log[..at]) != ban.is_in_force(log[..=at]))
    if next == robot and not is_switch { dropped += 1 } else { kept.push(event) }
    robot = next

    // What's been dropped makes no difference to any rule.
    for ban in plain.rules {
      expect ban.is_broken(robot, kept) == ban.is_broken(robot, log[..=at])
    }
  }

  expect sift(plain.chart().machine, numbered(log))
    == Sifted { kept: kept.map(event => EventId(event)), dropped, stop }
}

// It's a shortest sequence, so it can't have any noise.
test "any problem's own sequence is kept whole" (seed: u64) {
  chart = model.draw(seed).chart()
  findings = problems.examine(chart.machine)
  for entry in report.entries(chart, findings.problems) {
    problem = findings.problems.first_where(it => it.fault == entry.fault) else panic("not found")
    if problem.events.is_empty() { continue }
    sifted = sift(chart.machine, logs.read(chart.machine.events, entry.sequence()))
    expect (sifted.kept, sifted.dropped) == (problem.events, 0)
  }
}

type Edit =
  | blank
  | ignore
  | limit
  | add_rule
  | remove_rule
  | start
  | idle
  | remove_state
  | remove_event
  | rename_event
  | rename_state
  | retitle

fn make(edit chart: Chart, change: Edit, seed: u64) {
  var rng = random.new(seed)
  spot = model.spot_at(rng.below(chart.states.size), rng.below(chart.machine.events.size))
  (state, event, there) = (spot.state, spot.event, Pattern { states: [spot.state] })
  match change {
    :blank => chart.set_cell(spot, [])
    :ignore => chart.set_cell(spot, [Branch { action: :ignore }])
    :limit => { chart.put_event(event, "E{event}", there) }
    :add_rule => chart.put_rule(none, there, "", period: Period { after: [event] })
    :remove_rule => chart.remove_rule(machine.RuleId(0))
    :start => chart.set_start(state)
    :idle => chart.set_idle(state)
    :remove_state => if chart.can_remove_state(state) { chart.remove_state(state) }
    :remove_event => if chart.rules_naming(event).is_empty() { chart.remove_event(event) }
    :rename_event => {
      chart.put_event(event, "Other", chart.machine.events[Int(event)].happens)
    }
    :rename_state => chart.rename_state(state, "Other")
    :retitle => chart.set_title("Other")
  }
}

// All that a drive shows of a log's steps.
fn told(chart: Chart, sifted: Sifted) -> List<Text> {
  (findings, drive) = (problems.examine(chart.machine), walk.along(chart.machine, sifted.kept))
  steps = List.filled_by(drive.steps() + 1, step => Size(step))
  steps.map(step => story.sentence(chart, drive, step))
    + steps.flat_map(step => story.warnings(chart, findings, drive, step).map(it => it.text))
}

test "after any edit, a drive shows what its log does now, or says to run it again" (seed: u64) {
  plain = model.draw(seed)
  if plain.events.is_empty() { return }
  text = draw_log(plain, seed).map(event => "E{event}").join("\n")
  if text.is_empty() { return }
  was = plain.chart()
  sifted = sift(was.machine, logs.read(was.machine.events, text))
  for change in Edit.all {
    var chart = copy was
    make(edit chart, change, seed)
    notes = story.log_notes(chart, was.machine, sifted)
    if notes.any(note => note.ends_with("Run it again.")) {
      expect change is not :rename_state | :retitle
    } else {
      again = sift(chart.machine, logs.read(chart.machine.events, text))
      expect told(chart, sifted) == told(chart, again)
      expect notes == story.log_notes(chart, chart.machine, again)
    }
  }
}
