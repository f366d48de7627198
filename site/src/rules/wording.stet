// Puts a chart's parts into words, using the names that it has now.
import ./chart { Chart }
import ./flags { Flags }
import ./machine { Pattern }
import ./notation

// Such as "in Lifting or Unloading, if loaded". It's empty for an event that can always happen.
pub fn when(chart: Chart, happens: Pattern) -> Text {
  var parts = List<Text>()
  if not happens.states.is_empty() {
    parts.push("in {chart.state_names(happens.states).join(" or ")}")
  }

  if not happens.flags.is_empty() { parts.push("if {notation.write_test(chart, happens.flags)}") }
  parts.join(", ")
}

// Such as "Charging while loaded".
pub fn combination(chart: Chart, pattern: Pattern) -> Text {
  states = if pattern.states.is_empty() {
    "Any state"
  } else {
    chart.state_names(pattern.states).join(" or ")
  }

  if pattern.flags.is_empty() {
    states
  } else {
    "{states} while {notation.write_test(chart, pattern.flags)}"
  }
}

pub fn flag_names(chart: Chart, set: Flags) -> List<Text> {
  chart.flags.filter(flag => flags.is_set(set, flag.id)).map(flag => flag.name)
}

// Such as "loaded and low set", or "no flags set".
pub fn flags_set(chart: Chart, set: Flags) -> Text {
  on = flag_names(chart, set)
  if on.is_empty() { "no flags set" } else { "{on.join(" and ")} set" }
}
