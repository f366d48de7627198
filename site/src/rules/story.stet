// Tells a walk step by step, for the strip under the grid.
import ./chart { Chart }
import ./machine { Rule }
import ./problems { Findings }
import ./report
import ./walk { Walk }
import ./wording

// Step 0 is the start, and has no event. An unhandled event has no state to lead to.
pub data Frame {
  key step: Size,
  event: Text,
  state: Text?,
  flags: List<Text>,
  is_in_force: Bool = false,
}

// `replayed` is the rule that the walk is about, if any. One that's always in force isn't marked.
pub fn frames(chart: Chart, walk: Walk, replayed: Rule?) -> List<Frame> {
  titles: List<Text> = ["Start"] + walk.events().map(event => Text(chart.event_name(event)))
  in_force: List<Bool> = if replayed is some(rule) and not rule.period.is_always() {
    rule.period.in_force_by_step(walk.events())
  } else {
    List.filled(titles.size, false)
  }

  List.filled_by(titles.size, step => {
    if walk.is_stuck_by(step) {
      return Frame { step, event: titles[step], state: none, flags: [] }
    }

    at = walk.after(step)
    Frame {
      step,
      event: titles[step],
      state: Text(chart.state_name(at.state)),
      flags: wording.flag_names(chart, at.flags),
      is_in_force: in_force[step],
    }
  })
}

pub fn sentence(chart: Chart, walk: Walk, step: Size) -> Text {
  require step <= walk.steps()

  state = chart.state_name(walk.after(step).state)
  if step == 0 { return "The robot starts in {state}, with no flags set." }
  event = chart.event_name(walk.events()[step - 1])
  if walk.is_stuck_by(step) {
    return "{event} comes in {state}, and the table doesn't say what to do."
  }

  hop = walk.hops[step - 1]
  if chart.machine.outcome(hop.from, hop.event) is :ignored {
    return "{event} is ignored in {state}."
  }

  changes =
    wording.flag_changes(chart, hop.to.flags & ~hop.from.flags, hop.from.flags & ~hop.to.flags)
  if hop.from.state == hop.to.state { return "{event} leaves the robot in {state}{changes}." }
  "{event} takes the robot from {chart.state_name(hop.from.state)} to {state}{changes}."
}

pub data Warning { kind: report.Kind, text: Text }

// What's wrong at one step of a walk.
pub fn warnings(chart: Chart, findings: Findings, walk: Walk, step: Size) -> List<Warning> {
  var found = walk.rules_broken(chart.machine.rules, step).map(rule => Warning {
    kind: :forbidden,
    text: "Forbidden: {wording.rule(chart, rule.forbids, rule.period)}.",
  })

  if not findings.safe.has(walk.after(step)) {
    found.push(Warning {
      kind: :stranded,
      text: "There's no way back to {chart.state_name(chart.machine.idle)}.",
    })
  }

  found
}
