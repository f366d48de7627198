// A chart as it's saved. A file has names and cells just as they're typed, so people can read it
// and compare its versions. It's opened by typing it all in again, with the same checks.
import json { Json }
import ./chart { Chart, TooManyFlags }
import ./flags
import ./machine { Pattern, Spot, StateId }
import ./names { NameError }
import ./notation { CellError }

// `cells` has a row for each state, and in that the text of each event's cell that isn't blank.
pub data ChartFile {
  title: Text,
  states: List<Text>,
  start: Text,
  idle: Text,
  flags: List<Text>,
  events: List<SavedEvent>,
  rules: List<SavedRule>,
  cells: Map<Text, Map<Text, Text>>,
}

pub data SavedEvent { name: Text, only_in: List<Text> = [], only_if: Text = "" }
pub data SavedRule { never_in: List<Text> = [], when: Text = "", reason: Text = "" }

pub ChartFile is Json { is_saved = true }

pub data Unreadable { why: Text }

pub fn of(chart: Chart) -> ChartFile {
  machine = chart.machine
  ChartFile {
    title: chart.title,
    states: chart.states.map(state => state.name),
    start: chart.state_name(machine.start),
    idle: chart.state_name(machine.idle),
    flags: chart.flags.map(flag => flag.name),
    events: machine.events.map(event => SavedEvent {
      name: event.name,
      only_in: chart.state_names(event.happens.states),
      only_if: notation.write_test(chart, event.happens.flags),
    }),
    rules: machine.rules.map(rule => SavedRule {
      never_in: chart.state_names(rule.forbids.states),
      when: notation.write_test(chart, rule.forbids.flags),
      reason: rule.reason,
    }),
    cells: Map.of(chart.states, state => (state.name, row_of(chart, state.id))),
  }
}

fn row_of(chart: Chart, state: StateId) -> Map<Text, Text> {
  var row = Map<Text, Text>()
  for event in chart.machine.events {
    cell = chart.machine.cell(Spot { state, event: event.id })
    if not cell.is_empty() { row[event.name] = notation.write(chart, cell) }
  }

  row
}

pub fn ChartFile.open(self) -> Chart fails Unreadable {
  var chart = Chart(names.tidy(@title))
  @add_names(edit chart)
  chart.set_start(state_named(chart, @start))
  chart.set_idle(state_named(chart, @idle))
  for event in @events {
    happens = pattern(chart, event.only_in, event.only_if)
    _ = chart.put_event(none, event.name, happens) catch NameError(e) {
      fail bad_name(event.name, e)
    }
  }

  for rule in @rules {
    chart.put_rule(none, pattern(chart, rule.never_in, rule.when), rule.reason)
  }

  for state, row in @cells {
    for event, text in row { fill_cell(edit chart, state, event, text) }
  }

  chart
}

fn ChartFile.add_names(self, edit chart: Chart) fails Unreadable {
  first = @states.first() else fail Unreadable { why: "It has no states." }
  chart.rename_state(chart.machine.start, first) catch e { fail bad_name(first, e) }
  for name in @states[1..] {
    _ = chart.add_state(name) catch e { fail bad_name(name, e) }
  }

  for name in @flags {
    _ = chart.add_flag(name) catch e {
      fail match e {
        NameError(error) => bad_name(name, error)
        TooManyFlags(_) => Unreadable { why: "It has more than {flags.max_flags} flags." }
      }
    }
  }
}

fn bad_name(name: Str, error: NameError) -> Unreadable {
  Unreadable { why: "The name “{name}” won't do. {error.explain()}" }
}

fn state_named(chart: Chart, name: Str) -> StateId fails Unreadable {
  chart.state_named(names.tidy(name))
    else fail Unreadable { why: CellError.unknown_state(name).explain() }
}

fn pattern(chart: Chart, states: [Text], test: Str) -> Pattern fails Unreadable {
  settings = notation.read_test(chart, test) catch e { fail Unreadable { why: e.explain() } }
  Pattern { states: Set.of(states.map(name => state_named(chart, name))).keys(), flags: settings }
}

fn fill_cell(edit chart: Chart, state: Str, event: Str, text: Str) fails Unreadable {
  column = chart.machine.events.first_where(known => names.are_same(known.name, names.tidy(event)))
    else fail Unreadable { why: "There's no event called “{event}”." }
  spot = Spot { state: state_named(chart, state), event: column.id }
  branches = notation.read(chart, text) catch e {
    fail Unreadable { why: "The cell for {event} in {state} can't be read. {e.explain()}" }
  }

  chart.set_cell(spot, branches)
}

pub fn write(chart: Chart) -> Text { json.pretty(json.encode(of(chart))) }

// A misspelled field is refused, since to skip it could drop part of a rule unseen.
pub fn read(text: [u8]) -> Chart fails Unreadable {
  file = json.decode_strict<ChartFile>(text) catch e {
    fail Unreadable { why: "It isn't a state table that this page saved ({e})." }
  }

  file.open()
}
