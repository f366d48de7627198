// Offers ways to finish the name that's being typed at the end of a cell.
import text_search
import ./chart { Chart }
import ./names
import ./notation { CellError }

const most_offered = 6

// `text` is the whole cell, once `name` has been picked.
pub data Completion { name: Text, text: Text }

// Says what's wrong with a cell so far, leaving aside that its last test may lack an action.
pub fn error_so_far(chart: Chart, text: Str) -> CellError? {
  error = try error_in(chart, text)
  if error is :no_colon { error_in(chart, "{text}: stay") } else { error }
}

fn error_in(chart: Chart, text: Str) -> CellError? {
  _ = notation.read(chart, text) catch error { return error }
  none
}

pub fn completions(chart: Chart, typed: Str) -> List<Completion> {
  targets = chart.states.map(state => state.name) + ["ignore", "stay"]
  flags = chart.flags.map(flag => flag.name)
  (begun, known) = match error_so_far(chart, typed) {
    some(:unknown_state(name)) => (name, targets)
    some(:unknown_flag(name)) => (name, flags)
    some(:no_action) => ("", targets)
    some(:no_flag) => ("", flags)
    else => return []
  }

  var before: Text = names.tidy(typed).strip_suffix(begun) else return []
  if begun.is_empty() and not before.ends_with("+") and not before.ends_with("-") { before += " " }
  var offered = matching(known, begun).map(name => Completion { name, text: before + name })

  // If the mistake is earlier in the text, a name at the end won't mend it.
  offered.retain(completion => error_so_far(chart, completion.text) is none)
  offered.truncate(min(offered.size, most_offered))
  offered
}

// Case and accents don't matter, so "lad" finds "Ładowanie". Names that begin that way come first.
fn matching(known: [Text], begun: Str) -> List<Text> {
  wanted = text_search.fold(begun)
  known
    .filter(name => text_search.fold(name).contains(wanted))
    .sorted_by(name => not text_search.fold(name).starts_with(wanted))
}
