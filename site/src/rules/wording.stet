// Puts a chart's parts into words, using the names that it has now.
import ./chart { Chart }
import ./machine { Pattern }
import ./notation

// Such as "in Lifting or Unloading, if loaded". It's empty for an event that can always happen.
pub fn when(chart: Chart, happens: Pattern) -> Text {
  var parts = List<Text>()
  if not happens.states.is_empty() {
    parts.push("in {chart.state_names(happens.states).join(" or ")}")
  }

  if not happens.flags.is_empty() { parts.push("if {notation.write_test(chart, happens.flags)}") }
  parts.join(", ")
}
