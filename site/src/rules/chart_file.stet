// A chart as it's saved. A file has names and cells just as they're typed, so people can read it
// and compare its versions. It's opened by typing it all in again, with the same checks.
import json { Json }
import json/grammar as json_text
import ./chart {
  Chart, TooManyFlags, has_event, has_state, is_period_of, lies_within, mentions_only,
}
import ./flags
import ./machine { Event, EventId, Machine, Pattern, Rule, Spot, StateId }
import ./names { NameError }
import ./notation { CellError }
import ./periods { Period }
import ./proofs/file_meaning { are_cells, are_events, are_names, are_rules, has_good_names }
import ./proofs/files
import ./proofs/grammar { is_cell, means, state_called }
import ./proofs/likeness { same_names, same_table }
import ./proofs/spelling

part chart_file_opening

// `cells` has a row for each state, and in that the text of each event's cell that isn't blank.
pub data ChartFile {
  title: Text,
  states: List<Text>,
  start: Text,
  idle: Text,
  flags: List<Text>,
  events: List<SavedEvent>,
  rules: List<SavedRule>,
  cells: Map<Text, Map<Text, Text>>,
}

pub data SavedEvent { name: Text, only_in: List<Text> = [], only_if: Text = "" }

pub data SavedRule {
  never_in: List<Text> = [],
  when: Text = "",
  after: List<Text> = [],
  until: List<Text> = [],
  reason: Text = "",
}

pub ChartFile is Json { is_saved = true }

pub data Unreadable { why: Text }

pub fn of(chart: Chart) -> ChartFile {
  claim file_meaning.spells_chart(result, chart)
  claim never panics

  machine = chart.machine
  ChartFile {
    title: chart.title,
    states: chart.states.map(state => state.name),
    start: chart.state_name(machine.start),
    idle: chart.state_name(machine.idle),
    flags: chart.flags.map(flag => flag.name),
    events: machine.events.map(event => saved_event(chart, event)),
    rules: machine.rules.map(rule => saved_rule(chart, rule)),
    cells: rows_of(chart),
  }
}

fn saved_event(chart: Chart, event: Event) -> SavedEvent {
  proved require lies_within(event.happens, chart.states)
  claim never panics
  claim result.name == event.name
  claim file_meaning.spells_pattern(chart, event.happens, result.only_in, result.only_if)

  SavedEvent {
    name: event.name,
    only_in: chart.state_names(event.happens.states),
    only_if: notation.write_test(chart, event.happens.flags),
  }
}

fn saved_rule(chart: Chart, rule: Rule) -> SavedRule {
  proved require lies_within(rule.forbids, chart.states)
  proved require is_period_of(rule.period, chart.machine.events)
  claim never panics
  claim file_meaning.spells_rule(chart, rule, result)

  SavedRule {
    never_in: chart.state_names(rule.forbids.states),
    when: notation.write_test(chart, rule.forbids.flags),
    after: chart.event_names(rule.period.after),
    until: chart.event_names(rule.period.until),
    reason: rule.reason,
  }
}

fn rows_of(chart: Chart) -> Map<Text, Map<Text, Text>> {
  claim every name, _ in result {
    any state in chart.states { state.name == name }
  }

  claim every state in chart.states {
    result.get(state.name) is some(row) and file_meaning.spells_row(chart, state.id, row)
  }

  var rows = Map<Text, Map<Text, Text>>()
  for state in chart.states { rows[state.name] = row_of(chart, state.id) }

  rows
}

fn row_of(chart: Chart, state: StateId) -> Map<Text, Text> {
  claim file_meaning.spells_row(chart, state, result)
  claim never panics

  var row = Map<Text, Text>()
  for done, event in chart.machine.events {
    invariant every heading, _ in row {
      any i in 0..done { chart.machine.events[i].name == heading }
    }

    invariant every earlier in chart.machine.events[..done] {
      was = chart.machine.cell(Spot { state, event: earlier.id })
      if row.get(earlier.name) is some(text) {
        text == spelling.cell_text(chart, was)
      } else {
        was.size == 0
      }
    }

    cell = chart.machine.cell(Spot { state, event: event.id })
    if not cell.is_empty() { row[event.name] = notation.write(chart, cell) }
  }

  row
}

pub fn ChartFile.open(self) -> Chart fails Unreadable {
  // The file that was written for any chart opens, as the same table with the same names.
  claim every saved: Chart {
    if file_meaning.spells_chart(self, saved) {
      succeeds and same_names(saved, result) and same_table(saved, result)
    }
  }

  prove every saved: Chart {
    if file_meaning.spells_chart(self, saved) { file_meaning.is_sound(self) }
  } by {
    files.is_sound(self, saved)
  }

  chart = @type_in()
  prove every saved: Chart {
    if file_meaning.spells_chart(self, saved) {
      same_names(saved, chart) and same_table(saved, chart)
    }
  } by {
    files.means_the_same(self, saved, chart)
  }

  chart
}

// Whether the text is a download of the chart.
pub spec fn is_download(text: [u8], chart: Chart) -> Bool {
  is_utf8(json.unmarked(text)) and any file: ChartFile {
    json.means_strictly(json.unmarked(text), file) and file_meaning.spells_chart(file, chart)
  }
}

pub fn write(chart: Chart) -> Text {
  // Stet has no claim that `pretty` never writes half a surrogate pair, so that's only tested.
  claim if not json_text.lone_surrogate_from(result, 0) { is_download(result, chart) }

  file = of(chart)
  text = json.pretty(json.encode(file))
  prove if not json_text.lone_surrogate_from(text, 0) { json.means_strictly(text, file) }
  text
}

// A misspelled field is refused, since to skip it could drop part of a rule unseen.
pub fn read(text: [u8]) -> Chart fails Unreadable {
  claim every chart: Chart {
    if is_download(text, chart) {
      succeeds and same_names(chart, result) and same_table(chart, result)
    }
  }

  file = json.decode_strict<ChartFile>(text) catch e {
    fail Unreadable { why: "It isn't a state table that this page saved ({e})." }
  }

  proof files.copies_spell_alike(file)
  file.open()
}

// Reads the text that the browser keeps.
pub fn if_it_opens(text: Str) -> ChartFile? {
  claim every chart: Chart {
    if any saved: ChartFile {
      json.means(text, saved) and file_meaning.spells_chart(saved, chart)
    } {
      result is some(kept) and file_meaning.spells_chart(kept, chart)
    }
  }

  file = try json.try_decode<ChartFile>(text)
  proof files.copies_spell_alike(file)
  _ = file.open() catch Unreadable(_) { return none }
  file
}
