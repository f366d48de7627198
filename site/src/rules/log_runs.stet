// A log as it was run, and what its drive says about it.
import ./chart { Chart }
import ./machine { Machine }
import ./sifting { Sifted, Stop }
import ./wording

pub data LogRun { ran_on: Machine, sifted: Sifted }

// What was left out of the log, and whether the table has changed since.
pub fn LogRun.notes(self, chart: Chart) -> List<Text> {
  // A drive never passes for its log's result on another table.
  claim chart.machine == @ran_on
    or (result.last() is some(note) and note.ends_with("Run it again."))

  var notes = List<Text>()
  if @sifted.dropped > 0 {
    notes.push("{@sifted.dropped.with_noun("event was", "events were")} dropped from the log.")
  }

  if chart.machine != @ran_on {
    notes.push(out_of_date(@sifted.stop))
  } else if @sifted.stop is some(stop) {
    notes.push("{stop_reason(chart, stop)}, so the log stops there.")
  }

  notes
}

// After an edit, the reason for a stop may not hold, and its event or state may be gone.
fn out_of_date(stop: Stop?) -> Text {
  line = stop?.logged.line else return "The table has changed since the log was run. Run it again."
  "The log stopped at line {line}, but the table has changed since. Run it again."
}

fn stop_reason(chart: Chart, stop: Stop) -> Text {
  which = "{chart.event_name(stop.logged.event)}, on line {stop.logged.line},"
  state = chart.state_name(stop.at.state)
  match stop.cause {
    :unhandled => "{which} is unhandled in {state}"
    :wrong_state => "{which} can't happen in {state}"
    :wrong_flags => "{which} can't happen in {state} with {wording.flags_set(chart, stop.at.flags)}"
  }
}
