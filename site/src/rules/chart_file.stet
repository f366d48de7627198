// A chart as it's saved. A file has names and cells just as they're typed, so people can read it
// and compare its versions. It's opened by typing it all in again, with the same checks.
import json { Json }
import json/grammar as json_text
import ./chart { Chart, TooManyFlags, has_state, lies_within, mentions_only }
import ./file_meaning { are_cells, are_events, are_names, are_rules, has_good_names }
import ./flags
import ./grammar { is_cell, means, state_called }
import ./likeness { same_names, same_table }
import ./machine { Event, EventId, Machine, Pattern, Rule, Spot, StateId }
import ./names { NameError }
import ./notation { CellError }
import ./proofs/files
import ./spelling

// `cells` has a row for each state, and in that the text of each event's cell that isn't blank.
pub data ChartFile {
  title: Text,
  states: List<Text>,
  start: Text,
  idle: Text,
  flags: List<Text>,
  events: List<SavedEvent>,
  rules: List<SavedRule>,
  cells: Map<Text, Map<Text, Text>>,
}

pub data SavedEvent { name: Text, only_in: List<Text> = [], only_if: Text = "" }
pub data SavedRule { never_in: List<Text> = [], when: Text = "", reason: Text = "" }

pub ChartFile is Json { is_saved = true }

pub data Unreadable { why: Text }

pub fn of(chart: Chart) -> ChartFile {
  claim file_meaning.spells_chart(result, chart)
  claim never panics

  machine = chart.machine
  ChartFile {
    title: chart.title,
    states: chart.states.map(state => state.name),
    start: chart.state_name(machine.start),
    idle: chart.state_name(machine.idle),
    flags: chart.flags.map(flag => flag.name),
    events: machine.events.map(event => saved_event(chart, event)),
    rules: machine.rules.map(rule => saved_rule(chart, rule)),
    cells: rows_of(chart),
  }
}

fn saved_event(chart: Chart, event: Event) -> SavedEvent {
  proved require lies_within(event.happens, chart.states)
  claim never panics
  claim result.name == event.name
  claim file_meaning.spells_pattern(chart, event.happens, result.only_in, result.only_if)

  SavedEvent {
    name: event.name,
    only_in: chart.state_names(event.happens.states),
    only_if: notation.write_test(chart, event.happens.flags),
  }
}

fn saved_rule(chart: Chart, rule: Rule) -> SavedRule {
  proved require lies_within(rule.forbids, chart.states)
  claim never panics
  claim file_meaning.spells_pattern(chart, rule.forbids, result.never_in, result.when)

  SavedRule {
    never_in: chart.state_names(rule.forbids.states),
    when: notation.write_test(chart, rule.forbids.flags),
    reason: rule.reason,
  }
}

fn rows_of(chart: Chart) -> Map<Text, Map<Text, Text>> {
  claim every name, _ in result {
    any state in chart.states { state.name == name }
  }

  claim every state in chart.states {
    result.get(state.name) is some(row) and file_meaning.spells_row(chart, state.id, row)
  }

  var rows = Map<Text, Map<Text, Text>>()
  for state in chart.states { rows[state.name] = row_of(chart, state.id) }

  rows
}

fn row_of(chart: Chart, state: StateId) -> Map<Text, Text> {
  claim file_meaning.spells_row(chart, state, result)
  claim never panics

  var row = Map<Text, Text>()
  for done, event in chart.machine.events {
    invariant every heading, _ in row {
      any i in 0..done { chart.machine.events[i].name == heading }
    }

    invariant every earlier in chart.machine.events[..done] {
      was = chart.machine.cell(Spot { state, event: earlier.id })
      if row.get(earlier.name) is some(text) {
        text == spelling.cell_text(chart, was)
      } else {
        was.size == 0
      }
    }

    cell = chart.machine.cell(Spot { state, event: event.id })
    if not cell.is_empty() { row[event.name] = notation.write(chart, cell) }
  }

  row
}

pub fn ChartFile.open(self) -> Chart fails Unreadable {
  // The file that was written for any chart opens, as the same table with the same names.
  claim every saved: Chart {
    if file_meaning.spells_chart(self, saved) {
      succeeds and same_names(saved, result) and same_table(saved, result)
    }
  }

  prove every saved: Chart {
    if file_meaning.spells_chart(self, saved) { file_meaning.is_sound(self) }
  } by {
    files.is_sound(self, saved)
  }

  chart = @type_in()
  prove every saved: Chart {
    if file_meaning.spells_chart(self, saved) {
      same_names(saved, chart) and same_table(saved, chart)
    }
  } by {
    files.means_the_same(self, saved, chart)
  }

  chart
}

fn ChartFile.type_in(self) -> Chart fails Unreadable {
  claim if file_meaning.is_sound(self) { succeeds and file_meaning.means_chart(self, result) }

  var chart = Chart(names.tidy(@title))
  add_states(edit chart, @states)
  add_flags(edit chart, @flags)

  chart.set_start(state_named(chart, @start))
  chart.set_idle(state_named(chart, @idle))
  @add_events(edit chart)
  @add_rules(edit chart)
  @fill_cells(edit chart)
  chart
}

// A new chart has one state already, which takes the first name.
fn add_states(edit chart: Chart, list: [Text]) fails Unreadable {
  proved require chart.states.size == 1
  spec is_good = list.size > 0 and are_names(:state, list)
  claim identical(chart.machine, old chart.machine) and chart.flags == old chart.flags
  claim if is_good {
    succeeds
      and chart.states.size == list.size
      and every i, state in chart.states { state.name == list[i] }
  }

  first = list.first() else fail Unreadable { why: "It has no states." }
  chart.rename_state(chart.machine.start, first) catch e { fail bad_name(first, e) }
  for at in 1..list.size {
    invariant if is_good {
      chart.states.size == at and every i, state in chart.states { state.name == list[i] }
    }

    _ = chart.add_state(list[at]) catch e { fail bad_name(list[at], e) }
  }
}

fn add_flags(edit chart: Chart, list: [Text]) fails Unreadable {
  proved require chart.flags.size == 0
  spec is_good = list.size <= flags.max_flags and are_names(:flag, list)
  claim identical(chart.machine, old chart.machine) and chart.states == old chart.states
  claim if is_good {
    succeeds
      and chart.flags.size == list.size
      and every i, flag in chart.flags { flag.name == list[i] }
  }

  for done, name in list {
    invariant if is_good {
      chart.flags.size == done and every i, flag in chart.flags { flag.name == list[i] }
    }

    _ = chart.add_flag(name) catch e {
      fail match e {
        NameError(error) => bad_name(name, error)
        TooManyFlags(_) => Unreadable { why: "It has more than {flags.max_flags} flags." }
      }
    }
  }
}

spec fn keeps_names(chart: Chart, was: Chart) -> Bool {
  chart.states == was.states and chart.flags == was.flags
}

fn ChartFile.add_events(self, edit chart: Chart) fails Unreadable {
  proved require chart.machine.events.size == 0
  spec was = old chart
  spec is_good = has_good_names(self) and are_events(was.states, was.flags, @events)
  claim keeps_names(chart, was)
  claim identical(chart.machine, Machine { ..was.machine, events: chart.machine.events })
  claim if is_good {
    succeeds and file_meaning.mean_events(was.states, was.flags, @events, chart.machine.events)
  }

  for done, event in @events {
    invariant if is_good {
      file_meaning.mean_events(was.states, was.flags, @events[..done], chart.machine.events)
    }

    happens = pattern(chart, event.only_in, event.only_if)
    _ = chart.put_event(none, event.name, happens) catch NameError(e) {
      fail bad_name(event.name, e)
    }
  }
}

fn ChartFile.add_rules(self, edit chart: Chart) fails Unreadable {
  proved require chart.machine.rules.size == 0
  spec was = old chart
  spec is_good = are_rules(was.states, was.flags, @rules)
  claim keeps_names(chart, was)
  claim identical(chart.machine, Machine { ..was.machine, rules: chart.machine.rules })
  claim if is_good {
    succeeds and file_meaning.mean_rules(was.states, was.flags, @rules, chart.machine.rules)
  }

  for rule in @rules {
    chart.put_rule(none, pattern(chart, rule.never_in, rule.when), rule.reason)
  }
}

spec fn only_cells_differ(chart: Chart, was: Chart) -> Bool {
  keeps_names(chart, was)
    and identical(chart.machine, Machine { ..was.machine, cells: chart.machine.cells })
}

fn ChartFile.fill_cells(self, edit chart: Chart) fails Unreadable {
  proved require chart.machine.cells.size == 0
  spec was = old chart
  spec is_good = are_cells(was.states, was.flags, self)
    and file_meaning.mean_events(was.states, was.flags, @events, was.machine.events)
  claim only_cells_differ(chart, was)
  claim if is_good {
    succeeds and every state in was.states {
      every event in was.machine.events {
        cell = chart.machine.cell(Spot { state: state.id, event: event.id })
        means(was.states, was.flags, file_meaning.text_at(self, state.name, event.name), cell)
      }
    }
  }

  for name, row in @cells {
    invariant only_cells_differ(chart, was)
    invariant if is_good {
      every state in was.states {
        every event in was.machine.events {
          cell = chart.machine.cell(Spot { state: state.id, event: event.id })
          if _rest.has(state.name) {
            cell.size == 0
          } else {
            means(was.states, was.flags, file_meaning.text_at(self, state.name, event.name), cell)
          }
        }
      }
    }

    fill_row(edit chart, name, row)
  }
}

fn fill_row(edit chart: Chart, name: Str, row: Map<Text, Text>) fails Unreadable {
  spec was = old chart
  spec is_good = every heading, text in row { can_fill(was, name, heading, text) }
  claim only_cells_differ(chart, was)
  claim if is_good {
    succeeds and every state in was.states {
      every event in was.machine.events {
        spot = Spot { state: state.id, event: event.id }
        if state.name == name and row.get(event.name) is some(text) {
          means(was.states, was.flags, text, chart.machine.cell(spot))
        } else {
          chart.machine.cell(spot) == was.machine.cell(spot)
        }
      }
    }
  }

  for heading, typed in row {
    invariant only_cells_differ(chart, was)
    invariant if is_good {
      every state in was.states {
        every event in was.machine.events {
          spot = Spot { state: state.id, event: event.id }
          if state.name == name
              and not _rest.has(event.name)
              and row.get(event.name) is some(text) {
            means(was.states, was.flags, text, chart.machine.cell(spot))
          } else {
            chart.machine.cell(spot) == was.machine.cell(spot)
          }
        }
      }
    }

    fill_cell(edit chart, name, heading, typed)
  }
}

spec fn can_fill(chart: Chart, name: Str, heading: Str, text: Str) -> Bool {
  state_called(chart.states, name) is not none
    and is_cell(chart.states, chart.flags, text)
    and any event in chart.machine.events { event.name == heading }
}

fn fill_cell(edit chart: Chart, name: Str, heading: Str, text: Str) fails Unreadable {
  spec was = old chart
  claim only_cells_differ(chart, was)
  claim if can_fill(was, name, heading, text) {
    succeeds and every state in was.states {
      every event in was.machine.events {
        spot = Spot { state: state.id, event: event.id }
        if state.name == name and event.name == heading {
          means(was.states, was.flags, text, chart.machine.cell(spot))
        } else {
          chart.machine.cell(spot) == was.machine.cell(spot)
        }
      }
    }
  }

  column = event_named(chart, heading)
  at = Spot { state: state_named(chart, name), event: column }
  branches = notation.read(chart, text) catch e {
    fail Unreadable { why: "The cell for {heading} in {name} can't be read. {e.explain()}" }
  }

  chart.set_cell(at, branches)
}

fn bad_name(name: Str, error: NameError) -> Unreadable {
  Unreadable { why: "The name “{name}” won't do. {error.explain()}" }
}

fn state_named(chart: Chart, name: Str) -> StateId fails Unreadable {
  claim if succeeds { has_state(chart.states, result) }
  claim if state_called(chart.states, name) is some(id) { succeeds and result == id }
  claim every state in chart.states {
    if state.name == name { succeeds and result == state.id }
  }

  chart.state_named(names.tidy(name))
    else fail Unreadable { why: CellError.unknown_state(name).explain() }
}

fn event_named(chart: Chart, name: Str) -> EventId fails Unreadable {
  claim every event in chart.machine.events {
    if event.name == name { succeeds and result == event.id }
  }

  tidied = names.tidy(name)
  chart.machine.events.first_where(known => names.are_same(known.name, tidied))?.id
    else fail Unreadable { why: "There's no event called “{name}”." }
}

fn pattern(chart: Chart, states: [Text], test: Str) -> Pattern fails Unreadable {
  claim if succeeds {
    lies_within(result, chart.states) and mentions_only(result.flags, chart.flags)
  }

  claim if file_meaning.is_pattern(chart.states, chart.flags, states, test) {
    succeeds and file_meaning.means_pattern(chart.states, chart.flags, states, test, result)
  }

  settings = notation.read_test(chart, test) catch e { fail Unreadable { why: e.explain() } }
  Pattern { states: Set.of(states.map(name => state_named(chart, name))).keys(), flags: settings }
}

// Whether the text is a download of the chart.
pub spec fn is_download(text: [u8], chart: Chart) -> Bool {
  is_utf8(json.unmarked(text)) and any file: ChartFile {
    json.means_strictly(json.unmarked(text), file) and file_meaning.spells_chart(file, chart)
  }
}

pub fn write(chart: Chart) -> Text {
  // Stet doesn't claim that `pretty` never writes half of a surrogate pair, so that's left to
  // tests.
  claim if not json_text.lone_surrogate_from(result, 0) { is_download(result, chart) }

  file = of(chart)
  text = json.pretty(json.encode(file))
  prove if not json_text.lone_surrogate_from(text, 0) { json.means_strictly(text, file) }
  text
}

// A misspelled field is refused, since to skip it could drop part of a rule unseen.
pub fn read(text: [u8]) -> Chart fails Unreadable {
  claim every chart: Chart {
    if is_download(text, chart) {
      succeeds and same_names(chart, result) and same_table(chart, result)
    }
  }

  file = json.decode_strict<ChartFile>(text) catch e {
    fail Unreadable { why: "It isn't a state table that this page saved ({e})." }
  }

  proof files.copies_spell_alike(file)

  file.open()
}

// Reads the text that the browser keeps.
pub fn if_it_opens(text: Str) -> ChartFile? {
  claim every chart: Chart {
    if any saved: ChartFile {
      json.means(text, saved) and file_meaning.spells_chart(saved, chart)
    } {
      result is some(kept) and file_meaning.spells_chart(kept, chart)
    }
  }

  file = try json.try_decode<ChartFile>(text)
  proof files.copies_spell_alike(file)
  _ = file.open() catch Unreadable(_) { return none }
  file
}
