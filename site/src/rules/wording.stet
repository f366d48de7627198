// Puts a chart's parts into words, using the names that it has now.
import ./chart { Chart, is_only_about, names_state }
import ./fillings
import ./flags { FlagId, Flags, Settings }
import ./machine { Action, Branch, Pattern, StateId }
import ./notation
import ./periods { Period }
import ./problems { Findings }

// Such as "in Lifting or Unloading, if loaded". It's empty for an event that can always happen.
pub fn when(chart: Chart, happens: Pattern) -> Text {
  var parts = List<Text>()
  if not happens.states.is_empty() {
    parts.push("in {chart.state_names(happens.states).join(" or ")}")
  }

  if not happens.flags.is_empty() { parts.push("if {notation.write_test(chart, happens.flags)}") }
  parts.join(", ")
}

// Such as "To station while loaded, after Battery low, until Charged".
pub fn rule(chart: Chart, forbids: Pattern, period: Period) -> Text {
  var text = combination(chart, forbids)
  for (word, events) in [("after", period.after), ("until", period.until)] {
    if not events.is_empty() { text += ", {word} {chart.event_names(events).join(" or ")}" }
  }

  text
}

// Such as "Charging while loaded".
fn combination(chart: Chart, pattern: Pattern) -> Text {
  states = if pattern.states.is_empty() {
    "Any state"
  } else {
    chart.state_names(pattern.states).join(" or ")
  }

  if pattern.flags.is_empty() {
    states
  } else {
    "{states} while {notation.write_test(chart, pattern.flags)}"
  }
}

pub fn flag_names(chart: Chart, set: Flags) -> List<Text> {
  chart.flags.filter(flag => flags.is_set(set, flag.id)).map(flag => flag.name)
}

// Such as "loaded and low set", or "no flags set".
pub fn flags_set(chart: Chart, set: Flags) -> Text {
  on = flag_names(chart, set)
  if on.is_empty() { "no flags set" } else { "{on.join(" and ")} set" }
}

// What a cell means, with a sentence for each case.
pub fn cell(chart: Chart, branches: [Branch]) -> List<Text> {
  if branches.is_empty() {
    return ["Blank: nothing is decided. To do nothing on purpose, type “ignore”."]
  }

  var sentences = List<Text>()
  for branch in branches {
    opening: Text = if not branch.test.is_empty() {
      "If {notation.write_test(chart, branch.test)}, it"
    } else if branches.size > 1 {
      "Otherwise it"
    } else {
      "It"
    }

    sentences.push("{opening} {action(chart, branch.action)}.")
  }

  if branches.all(branch => not branch.test.is_empty()) {
    sentences.push("Any other case is left unhandled.")
  }

  sentences
}

fn action(chart: Chart, what: Action) -> Text {
  :move(move) = what else return "ignores the event"
  going: Text = if move.to is some(to) {
    "goes to {chart.state_name(to)}"
  } else {
    "stays where it is"
  }

  going + flag_changes(chart, move.changes.on, move.changes.off)
}

// The end of a sentence, such as ", and sets loaded".
pub fn flag_changes(chart: Chart, set: Flags, cleared: Flags) -> Text {
  var text = ""
  for (verb, changed) in [("sets", set), ("clears", cleared)] {
    if changed != 0 {
      text += ", and {verb} {flag_names(chart, changed).join(" and ")}"
    }
  }

  text
}

// What else would change if the state were deleted, or why it can't be.
pub fn state_removal(chart: Chart, id: StateId) -> Text {
  if not chart.can_remove_state(id) {
    return "The start and idle states can't be deleted. To move either mark, tick it on another state."
  }

  cells =
    chart.machine.cells.count((spot, branches) => spot.state != id and names_state(branches, id))
  rules = chart.machine.rules.count(rule => is_only_about(rule.forbids, id))
  events = chart.machine.events.count(event => is_only_about(event.happens, id))
  var effects = List<Text>()
  if cells > 0 {
    effects.push("blank {cells.with_noun("cell that names", "cells that name")} it")
  }

  if rules > 0 { effects.push("remove {rules.with_noun("rule", "rules")}") }
  if events > 0 {
    effects.push("let {events.with_noun("event", "events")} happen in any state")
  }

  if effects.is_empty() {
    "Deleting it would remove its row."
  } else {
    "Deleting it would also {effects.join(", and ")}."
  }
}

// The states in which a robot can have the flag set.
pub fn where_set(chart: Chart, findings: Findings, flag: FlagId) -> Text {
  ids = Set.of(
    findings.reached.keys().filter(at => flags.is_set(at.flags, flag)).map(at => at.state)
  )
  states = chart.states.filter(state => ids.has(state.id)).map(state => state.name)
  if not states.is_empty() { return "Can be set in {states.join(", ")}." }
  with_flag = Pattern { flags: Settings { on: flags.only(flag) } }
  if fillings.rules_out(chart.machine, findings, with_flag) {
    "It's never set."
  } else {
    "It isn't set so far."
  }
}

pub fn remaining(unhandled: Size) -> Text {
  "{unhandled.with_noun("unhandled event remains", "unhandled events remain")}."
}
