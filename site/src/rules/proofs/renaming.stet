// The rule about renaming, from end to end. The page never calls these. They take the steps that it
// takes, so that a claim can be about all of those together.
import json
import json/grammar as json_text
import ../chart { Chart }
import ../chart_file { Unreadable }
import ../machine { Branch, Pattern, StateId }
import ./behavior { behave_alike }
import ./likeness { same_branch, same_names, same_pattern, same_table }

// A name that's refused leaves the chart as it was, so this covers every name.
pub fn rename_and_reload(chart: Chart, id: StateId, typed: Str) -> Chart fails Unreadable {
  claim succeeds and behave_alike(chart, result)
  claim never panics except ["deep recursion"]
  claim terminates

  var renamed = copy chart
  _ = renamed.rename_state(id, typed) catch _ {}
  kept = json.encode(chart_file.of(renamed))
  file = chart_file.if_it_opens(kept) else fail Unreadable { why: "The page shows the example." }
  reloaded = file.open()
  proof names_are_ignored(chart, renamed, reloaded)
  reloaded
}

// The same for a download, unless it has half a surrogate pair. See `chart_file.write`.
pub fn rename_and_download(chart: Chart, id: StateId, typed: Str) -> ProofOnly<Bool> {
  claim result

  var renamed = copy chart
  _ = renamed.rename_state(id, typed) catch _ {}
  download = chart_file.write(renamed)
  opened = chart_file.read(download) catch _ {
    return proof_only(json_text.lone_surrogate_from(download, 0))
  }

  prove if not json_text.lone_surrogate_from(download, 0) { behave_alike(chart, opened) } by {
    names_are_ignored(chart, renamed, opened)
  }

  proof_only(json_text.lone_surrogate_from(download, 0) or behave_alike(chart, opened))
}

proof fn names_are_ignored(chart: Chart, renamed: Chart, opened: Chart) {
  require identical(renamed.machine, chart.machine) and renamed.flags == chart.flags
  require renamed.states.size == chart.states.size
  require every i, state in chart.states { state.id == renamed.states[i].id }
  require same_table(renamed, opened)
  claim behave_alike(chart, opened)

  prove every this: Pattern {
    every that: Pattern {
      if same_pattern(renamed, this, opened, that) { same_pattern(chart, this, opened, that) }
    }
  }

  prove every this: Branch {
    every that: Branch {
      if same_branch(renamed, this, opened, that) { same_branch(chart, this, opened, that) }
    }
  }

  behavior.same_tables_behave_alike(chart, opened)
}
