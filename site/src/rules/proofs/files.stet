// The file that's written for a chart can be opened, and means the same table.
import json
import ../chart { Chart, lies_within, mentions_only }
import ../chart_file { ChartFile, SavedRule }
import ../flags { max_flags }
import ../machine { Branch, Pattern, Rule, StateId }
import ./cells
import ./file_meaning { has_words_of, is_pattern, means_chart, means_pattern, spells_chart }
import ./file_meaning { spells_pattern, text_at }
import ./grammar { state_called }
import ./likeness {
  same_cell, same_names, same_pattern, same_state, same_table, same_words, spot_at,
}
import ./settings
import ./spelling { cell_text }

proof fn pattern_reads_back(a: Chart, pattern: Pattern, only_in: [Text], limit: Str, b: Chart) {
  require same_words(a, b) and spells_pattern(a, pattern, only_in, limit)
  require lies_within(pattern, a.states) and mentions_only(pattern.flags, a.flags)
  claim is_pattern(b.states, b.flags, only_in, limit)
  claim every read: Pattern {
    if means_pattern(b.states, b.flags, only_in, limit, read) { same_pattern(a, pattern, b, read) }
  }

  settings.limit_reads_back(a, pattern.flags, b)
  prove every i, id in pattern.states {
    state_called(b.states, only_in[i]) is some(read) and same_state(a.states, id, b.states, read)
  }
}

proof fn rules_are_readable(file: ChartFile, a: Chart, b: Chart) {
  require spells_chart(file, a) and same_words(a, b)
  claim file_meaning.are_rules(b.states, b.flags, file.events, file.rules)

  prove every i, saved in file.rules {
    is_pattern(b.states, b.flags, saved.never_in, saved.when)
      and file_meaning.has_period(file.events, saved)
  } by {
    pattern_reads_back(a, a.machine.rules[i].forbids, saved.never_in, saved.when, b)
    period_is_readable(file, a, i)
  }
}

proof fn period_is_readable(file: ChartFile, chart: Chart, place: Int) {
  require spells_chart(file, chart) and 0 <= place < file.rules.size
  claim file_meaning.has_period(file.events, file.rules[place])
}

proof fn rule_reads_back(a: Chart, rule: Rule, saved: SavedRule, b: Chart, read: Rule) {
  require same_names(a, b)
    and a.machine.rules.has(rule)
    and file_meaning.spells_rule(a, rule, saved)
  require file_meaning.means_rule(b.states, b.flags, b.machine.events, saved, read)
  claim same_pattern(a, rule.forbids, b, read.forbids)
  claim likeness.same_period(a.machine.events, rule.period, b.machine.events, read.period)

  pattern_reads_back(a, rule.forbids, saved.never_in, saved.when, b)
}

proof fn cell_is_read(file: ChartFile, a: Chart, row: Int, column: Int, b: Chart) {
  require spells_chart(file, a) and same_words(a, b)
  require 0 <= row < a.states.size and 0 <= column < a.machine.events.size

  spec text = text_at(file, a.states[row].name, a.machine.events[column].name)
  claim grammar.is_cell(b.states, b.flags, text)
  claim every read: List<Branch> {
    if grammar.means(b.states, b.flags, text, read) {
      same_cell(a, a.machine.cell(spot_at(a, row, column)), b, read)
    }
  }

  cells.cell_reads_back(a, a.machine.cell(spot_at(a, row, column)), b)
}

proof fn cells_are_readable(file: ChartFile, a: Chart, b: Chart) {
  require spells_chart(file, a) and same_words(a, b)
  claim file_meaning.are_cells(b.states, b.flags, file)

  prove every name, saved in file.cells {
    state_called(b.states, name) is not none and every heading, text in saved {
      grammar.is_cell(b.states, b.flags, text)
        and any event in file.events { event.name == heading }
    }
  } by {
    if a.states.find_where(state => state.name == name) is some(row) {
      prove b.states[row].name == name and file_meaning.spells_row(a, a.states[row].id, saved)
      prove every heading, text in saved {
        grammar.is_cell(b.states, b.flags, text)
          and any event in file.events { event.name == heading }
      } by {
        if a.machine.events.find_where(event => event.name == heading) is some(column) {
          cell_is_read(file, a, row, column, b)
        }
      }
    }
  }
}

proof fn is_readable(file: ChartFile, a: Chart, b: Chart) {
  require spells_chart(file, a) and has_words_of(file, b.states, b.flags)
  claim file_meaning.is_readable(b.states, b.flags, file)

  prove every i, saved in file.events {
    is_pattern(b.states, b.flags, saved.only_in, saved.only_if)
  } by {
    pattern_reads_back(a, a.machine.events[i].happens, saved.only_in, saved.only_if, b)
  }

  rules_are_readable(file, a, b)
  cells_are_readable(file, a, b)
}

pub proof fn is_sound(file: ChartFile, chart: Chart) {
  require spells_chart(file, chart)
  claim file_meaning.is_sound(file)

  pigeonhole_in_range(chart.flags, flag => Int(flag.id), 0, max_flags)
  prove every other: Chart {
    if has_words_of(file, other.states, other.flags) {
      file_meaning.is_readable(other.states, other.flags, file)
    }
  } by {
    is_readable(file, chart, other)
  }
}

pub proof fn means_the_same(file: ChartFile, a: Chart, b: Chart) {
  require spells_chart(file, a) and means_chart(file, b)
  claim same_names(a, b) and same_table(a, b)

  prove same_names(a, b)

  cells.state_reads_back(a, a.machine.start, b)

  // The idle state is found by its name, just as the start is.
  cells.state_reads_back(a, a.machine.idle, b)
  prove every i, event in a.machine.events {
    same_pattern(a, event.happens, b, b.machine.events[i].happens)
  } by {
    pattern_reads_back(a, event.happens, file.events[i].only_in, file.events[i].only_if, b)
  }

  prove every i, rule in a.machine.rules {
    same_pattern(a, rule.forbids, b, b.machine.rules[i].forbids)
      and likeness.same_period(
        a.machine.events,
        rule.period,
        b.machine.events,
        b.machine.rules[i].period,
      )
  } by {
    rule_reads_back(a, rule, file.rules[i], b, b.machine.rules[i])
  }

  prove every row in 0..a.states.size {
    every column in 0..a.machine.events.size {
      same_cell(
        a,
        a.machine.cell(spot_at(a, row, column)),
        b,
        b.machine.cell(spot_at(b, row, column)),
      )
    }
  } by {
    cell_is_read(file, a, row, column, b)
  }
}

// What's read from JSON has the same entries as what was written, in Maps of its own.
pub proof fn copies_spell_alike(got: ChartFile) {
  claim every file: ChartFile {
    every chart: Chart {
      if json.is_copy(got, file) and spells_chart(file, chart) { spells_chart(got, chart) }
    }
  }

  prove every file: ChartFile {
    every chart: Chart {
      if json.is_copy(got, file) and spells_chart(file, chart) { spells_chart(got, chart) }
    }
  } by {
    copy_spells(got, file, chart)
  }
}

proof fn copy_spells(got: ChartFile, file: ChartFile, chart: Chart) {
  require json.is_copy(got, file) and spells_chart(file, chart)
  claim spells_chart(got, chart)

  prove got.cells == file.cells
  prove every state in chart.states {
    got.cells.get(state.name) is some(row) and file_meaning.spells_row(chart, state.id, row)
  } by {
    if got.cells.get(state.name) is some(row) and file.cells.get(state.name) is some(saved) {
      equal_rows_spell(chart, state.id, row, saved)
    }
  }
}

proof fn equal_rows_spell(
  chart: Chart,
  state: StateId,
  row: Map<Text, Text>,
  saved: Map<Text, Text>,
) {
  require row == saved and file_meaning.spells_row(chart, state, saved)
  claim file_meaning.spells_row(chart, state, row)
}
