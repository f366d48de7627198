import random
import ./logs
import ./machine { Branch, Pattern }
import ./model
import ./periods { Period }
import ./problems
import ./story
import ./walk

type Edit =
  | blank
  | ignore
  | limit
  | add_rule
  | remove_rule
  | start
  | idle
  | remove_state
  | remove_event
  | rename_event
  | rename_state
  | retitle

fn make(edit chart: Chart, change: Edit, seed: u64) {
  var rng = random.new(seed)
  spot = model.spot_at(rng.below(chart.states.size), rng.below(chart.machine.events.size))
  (state, event, there) = (spot.state, spot.event, Pattern { states: [spot.state] })
  match change {
    :blank => chart.set_cell(spot, [])
    :ignore => chart.set_cell(spot, [Branch { action: :ignore }])
    :limit => { chart.put_event(event, "E{event}", there, []) }
    :add_rule => chart.put_rule(none, there, "", period: Period { after: [event] })
    :remove_rule => chart.remove_rule(machine.RuleId(0))
    :start => chart.set_start(state)
    :idle => chart.set_idle(state)
    :remove_state => if chart.can_remove_state(state) { chart.remove_state(state) }
    :remove_event => if chart.rules_naming(event).is_empty() { chart.remove_event(event) }
    :rename_event => {
      chart.put_event(event, "Other", chart.machine.events[Int(event)].happens, [])
    }
    :rename_state => chart.rename_state(state, "Other")
    :retitle => chart.set_title("Other")
  }
}

// All that a drive shows of a log's steps.
fn told(chart: Chart, sifted: Sifted) -> List<Text> {
  (findings, drive) = (problems.examine(chart.machine), walk.along(chart.machine, sifted.kept))
  steps = List.filled_by(drive.steps() + 1, step => Size(step))
  steps.map(step => story.sentence(chart, drive, step))
    + steps.flat_map(step => story.warnings(chart, findings, drive, step).map(it => it.text))
}

test "after any edit, a drive shows what its log does now, or says to run it again" (seed: u64) {
  plain = model.draw(seed)
  if plain.events.is_empty() { return }
  text = sifting.draw_log(plain, seed).map(event => "E{event}").join("\n")
  if text.is_empty() { return }
  was = plain.chart()
  sifted = sifting.sift(was.machine, logs.read(was.machine.events, text))
  for change in Edit.all {
    var chart = copy was
    make(edit chart, change, seed)
    notes = LogRun { ran_on: was.machine, sifted }.notes(chart)
    if notes.any(note => note.ends_with("Run it again.")) {
      expect change is not :rename_state | :retitle
    } else {
      again = sifting.sift(chart.machine, logs.read(chart.machine.events, text))
      expect told(chart, sifted) == told(chart, again)
      expect notes == LogRun { ran_on: chart.machine, sifted: again }.notes(chart)
    }
  }
}
