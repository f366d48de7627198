// What a file means, if it's written just as the page writes it.
import ../chart { Chart, Flag, State }
import ../chart_file { ChartFile, SavedEvent, SavedRule }
import ../flags { max_flags }
import ../machine { Event, EventId, Pattern, Rule, Spot, StateId }
import ../names { Kind, differ, is_name }
import ../periods { Period }
import ./grammar { is_cell, limit_in, means, state_called }
import ./spelling { cell_text, listed, name_of, test_text }

pub spec fn are_names(kind: Kind, list: [Text]) -> Bool {
  every j, name in list {
    is_name(kind, name) and every i in 0..j { differ(list[i], name) }
  }
}

pub spec fn has_good_names(file: ChartFile) -> Bool {
  file.states.size > 0
    and are_names(:state, file.states)
    and file.flags.size <= max_flags
    and are_names(:flag, file.flags)
    and every j, event in file.events {
      is_name(:event, event.name) and every i in 0..j { differ(file.events[i].name, event.name) }
    }
}

pub spec fn has_words_of(file: ChartFile, states: [State], flags: [Flag]) -> Bool {
  states.size == file.states.size
    and (every i, state in states { state.name == file.states[i] })
    and flags.size == file.flags.size
    and every i, flag in flags { flag.name == file.flags[i] }
}

pub spec fn is_pattern(states: [State], flags: [Flag], only_in: [Text], limit: Str) -> Bool {
  opaque
  (every name in only_in { state_called(states, name) is not none })
    and limit_in(flags, limit) is not none
}

pub spec fn means_pattern(
  states: [State],
  flags: [Flag],
  only_in: [Text],
  limit: Str,
  pattern: Pattern,
) -> Bool {
  opaque
  limit_in(flags, limit) == pattern.flags
    and (every name in only_in {
      state_called(states, name) is some(id) and pattern.states.has(id)
    })
    and every id in pattern.states {
      any name in only_in { state_called(states, name) == id }
    }
}

pub spec fn are_events(states: [State], flags: [Flag], saved: [SavedEvent]) -> Bool {
  every event in saved { is_pattern(states, flags, event.only_in, event.only_if) }
}

pub spec fn mean_events(
  states: [State],
  flags: [Flag],
  saved: [SavedEvent],
  events: [Event],
) -> Bool {
  events.size == saved.size and every i, event in events {
    event.name == saved[i].name
      and means_pattern(states, flags, saved[i].only_in, saved[i].only_if, event.happens)
  }
}

pub spec fn are_known(events: [Event], list: [Text]) -> Bool {
  every name in list {
    any event in events { event.name == name }
  }
}

// Whether the list has the names of just these events.
pub spec fn lists_events(events: [Event], list: [Text], ids: [EventId]) -> Bool {
  are_known(events, list) and every event in events { list.has(event.name) == ids.has(event.id) }
}

// Whether the rule names only the file's events, and none in both of its lists.
pub spec fn has_period(saved: [SavedEvent], rule: SavedRule) -> Bool {
  opaque
  (every name in rule.after {
    not rule.until.has(name) and any event in saved { event.name == name }
  })
    and every name in rule.until {
      any event in saved { event.name == name }
    }
}

pub spec fn means_period(events: [Event], after: [Text], until: [Text], period: Period) -> Bool {
  opaque
  lists_events(events, after, period.after) and lists_events(events, until, period.until)
}

pub spec fn are_rules(
  states: [State],
  flags: [Flag],
  events: [SavedEvent],
  saved: [SavedRule],
) -> Bool {
  every rule in saved {
    is_pattern(states, flags, rule.never_in, rule.when) and has_period(events, rule)
  }
}

pub spec fn means_rule(
  states: [State],
  flags: [Flag],
  events: [Event],
  saved: SavedRule,
  rule: Rule,
) -> Bool {
  means_pattern(states, flags, saved.never_in, saved.when, rule.forbids)
    and means_period(events, saved.after, saved.until, rule.period)
}

pub spec fn mean_rules(
  states: [State],
  flags: [Flag],
  events: [Event],
  saved: [SavedRule],
  rules: [Rule],
) -> Bool {
  rules.size == saved.size
    and every i, rule in rules { means_rule(states, flags, events, saved[i], rule) }
}

// Whether each cell is under the name of a state and an event, and can be read.
pub spec fn are_cells(states: [State], flags: [Flag], file: ChartFile) -> Bool {
  every name, row in file.cells {
    state_called(states, name) is not none and every event, text in row {
      is_cell(states, flags, text) and any saved in file.events { saved.name == event }
    }
  }
}

// A cell that the file leaves out is blank.
pub spec fn text_at(file: ChartFile, state: Str, event: Str) -> [u8] {
  if file.cells.get(state) is some(row) and row.get(event) is some(text) { text } else { "" }
}

pub spec fn is_readable(states: [State], flags: [Flag], file: ChartFile) -> Bool {
  state_called(states, file.start) is not none
    and state_called(states, file.idle) is not none
    and are_events(states, flags, file.events)
    and are_rules(states, flags, file.events, file.rules)
    and are_cells(states, flags, file)
}

// Whether the file can be opened, whatever ids its states and flags are given.
pub spec fn is_sound(file: ChartFile) -> Bool {
  has_good_names(file) and every chart: Chart {
    if has_words_of(file, chart.states, chart.flags) {
      is_readable(chart.states, chart.flags, file)
    }
  }
}

pub spec fn means_chart(file: ChartFile, chart: Chart) -> Bool {
  (states, flags, machine) = (chart.states, chart.flags, chart.machine)
  has_words_of(file, states, flags)
    and state_called(states, file.start) == machine.start
    and state_called(states, file.idle) == machine.idle
    and mean_events(states, flags, file.events, machine.events)
    and mean_rules(states, flags, machine.events, file.rules, machine.rules)
    and every state in states {
      every event in machine.events {
        cell = machine.cell(Spot { state: state.id, event: event.id })
        means(states, flags, text_at(file, state.name, event.name), cell)
      }
    }
}

pub spec fn spells_pattern(chart: Chart, pattern: Pattern, only_in: [Text], limit: Str) -> Bool {
  opaque
  only_in.size == pattern.states.size
    and (every i, id in pattern.states { only_in[i] == name_of(chart.states, id) })
    and limit == test_text(listed(chart.flags, pattern.flags))
}

pub spec fn spells_rule(chart: Chart, rule: Rule, saved: SavedRule) -> Bool {
  spells_pattern(chart, rule.forbids, saved.never_in, saved.when)
    and means_period(chart.machine.events, saved.after, saved.until, rule.period)
}

// Whether the row has the text of each of the state's cells that isn't blank, and nothing else.
pub spec fn spells_row(chart: Chart, state: StateId, row: Map<Text, Text>) -> Bool {
  opaque
  (every heading, _ in row {
    any event in chart.machine.events { event.name == heading }
  })
    and every event in chart.machine.events {
      cell = chart.machine.cell(Spot { state, event: event.id })
      if row.get(event.name) is some(text) {
        text == cell_text(chart, cell)
      } else {
        cell.size == 0
      }
    }
}

// Whether the file is what the page writes for the chart.
pub spec fn spells_chart(file: ChartFile, chart: Chart) -> Bool {
  machine = chart.machine
  has_words_of(file, chart.states, chart.flags)
    and file.start == name_of(chart.states, machine.start)
    and file.idle == name_of(chart.states, machine.idle)
    and file.events.size == machine.events.size
    and (every i, saved in file.events {
      saved.name == machine.events[i].name
        and spells_pattern(chart, machine.events[i].happens, saved.only_in, saved.only_if)
    })
    and file.rules.size == machine.rules.size
    and (every i, saved in file.rules { spells_rule(chart, machine.rules[i], saved) })
    and (every name, _ in file.cells {
      any state in chart.states { state.name == name }
    })
    and every state in chart.states {
      file.cells.get(state.name) is some(row) and spells_row(chart, state.id, row)
    }
}
