// Opens a file by typing it into a new chart. Any file gets the checks that typing does. Each step
// also claims that it succeeds on a file that the page wrote, and adds just what that file means.
part of chart_file

fn ChartFile.type_in(self) -> Chart fails Unreadable {
  claim if file_meaning.is_sound(self) { succeeds and file_meaning.means_chart(self, result) }

  var chart = Chart(names.tidy(@title))
  add_states(edit chart, @states)
  add_flags(edit chart, @flags)
  chart.set_start(state_named(chart, @start))
  chart.set_idle(state_named(chart, @idle))
  @add_events(edit chart)
  @add_rules(edit chart)
  @fill_cells(edit chart)
  chart
}

// A new chart has one state already, which takes the first name.
fn add_states(edit chart: Chart, list: [Text]) fails Unreadable {
  proved require chart.states.size == 1
  spec is_good = list.size > 0 and are_names(:state, list)
  claim identical(chart.machine, old chart.machine) and chart.flags == old chart.flags
  claim if is_good {
    succeeds
      and chart.states.size == list.size
      and every i, state in chart.states { state.name == list[i] }
  }

  first = list.first() else fail Unreadable { why: "It has no states." }
  chart.rename_state(chart.machine.start, first) catch e { fail bad_name(first, e) }
  for at in 1..list.size {
    invariant if is_good {
      chart.states.size == at and every i, state in chart.states { state.name == list[i] }
    }

    _ = chart.add_state(list[at]) catch e { fail bad_name(list[at], e) }
  }
}

fn add_flags(edit chart: Chart, list: [Text]) fails Unreadable {
  proved require chart.flags.size == 0
  spec is_good = list.size <= flags.max_flags and are_names(:flag, list)
  claim identical(chart.machine, old chart.machine) and chart.states == old chart.states
  claim if is_good {
    succeeds
      and chart.flags.size == list.size
      and every i, flag in chart.flags { flag.name == list[i] }
  }

  for done, name in list {
    invariant if is_good {
      chart.flags.size == done and every i, flag in chart.flags { flag.name == list[i] }
    }

    _ = chart.add_flag(name) catch e {
      fail match e {
        NameError(error) => bad_name(name, error)
        TooManyFlags(_) => Unreadable { why: "It has more than {flags.max_flags} flags." }
      }
    }
  }
}

spec fn keeps_names(chart: Chart, was: Chart) -> Bool {
  chart.states == was.states and chart.flags == was.flags
}

fn ChartFile.add_events(self, edit chart: Chart) fails Unreadable {
  proved require chart.machine.events.size == 0
  spec was = old chart
  spec is_good = has_good_names(self) and are_events(was.states, was.flags, @events)
  claim keeps_names(chart, was)
  claim identical(chart.machine, Machine { ..was.machine, events: chart.machine.events })
  claim if is_good {
    succeeds and file_meaning.mean_events(was.states, was.flags, @events, chart.machine.events)
  }

  for done, event in @events {
    invariant if is_good {
      file_meaning.mean_events(was.states, was.flags, @events[..done], chart.machine.events)
    }

    happens = pattern(chart, event.only_in, event.only_if)

    // The chart is new, so it has no past events.
    _ = chart.put_event(none, event.name, happens, []) catch NameError(e) {
      fail bad_name(event.name, e)
    }
  }
}

fn ChartFile.add_rules(self, edit chart: Chart) fails Unreadable {
  proved require chart.machine.rules.size == 0
  spec was = old chart
  spec events = was.machine.events
  spec is_good = are_rules(was.states, was.flags, @events, @rules)
    and file_meaning.mean_events(was.states, was.flags, @events, events)
  claim keeps_names(chart, was)
  claim identical(chart.machine, Machine { ..was.machine, rules: chart.machine.rules })
  claim if is_good {
    succeeds and file_meaning.mean_rules(was.states, was.flags, events, @rules, chart.machine.rules)
  }

  for done, rule in @rules {
    invariant if is_good {
      file_meaning.mean_rules(was.states, was.flags, events, @rules[..done], chart.machine.rules)
    }

    forbids = pattern(chart, rule.never_in, rule.when)
    chart.put_rule(none, forbids, rule.reason, period: period_of(chart, rule))
  }
}

spec fn only_cells_differ(chart: Chart, was: Chart) -> Bool {
  keeps_names(chart, was)
    and identical(chart.machine, Machine { ..was.machine, cells: chart.machine.cells })
}

fn ChartFile.fill_cells(self, edit chart: Chart) fails Unreadable {
  proved require chart.machine.cells.size == 0
  spec was = old chart
  spec is_good = are_cells(was.states, was.flags, self)
    and file_meaning.mean_events(was.states, was.flags, @events, was.machine.events)
  claim only_cells_differ(chart, was)
  claim if is_good {
    succeeds and every state in was.states {
      every event in was.machine.events {
        cell = chart.machine.cell(Spot { state: state.id, event: event.id })
        means(was.states, was.flags, file_meaning.text_at(self, state.name, event.name), cell)
      }
    }
  }

  prove if is_good { are_names(:state, @cells.keys()) }
  if repeated(@cells.keys()) is some(name) {
    fail Unreadable { why: "It has two rows for “{name}”." }
  }

  for name, row in @cells {
    invariant only_cells_differ(chart, was)
    invariant if is_good {
      every state in was.states {
        every event in was.machine.events {
          cell = chart.machine.cell(Spot { state: state.id, event: event.id })
          if _rest.has(state.name) {
            cell.size == 0
          } else {
            means(was.states, was.flags, file_meaning.text_at(self, state.name, event.name), cell)
          }
        }
      }
    }

    fill_row(edit chart, name, row)
  }
}

fn fill_row(edit chart: Chart, name: Str, row: Map<Text, Text>) fails Unreadable {
  spec was = old chart
  spec is_good = every heading, text in row { can_fill(was, name, heading, text) }
  claim only_cells_differ(chart, was)
  claim if is_good {
    succeeds and every state in was.states {
      every event in was.machine.events {
        spot = Spot { state: state.id, event: event.id }
        if state.name == name and row.get(event.name) is some(text) {
          means(was.states, was.flags, text, chart.machine.cell(spot))
        } else {
          chart.machine.cell(spot) == was.machine.cell(spot)
        }
      }
    }
  }

  prove if is_good { are_names(:event, row.keys()) }
  if repeated(row.keys()) is some(heading) {
    fail Unreadable { why: "The row for {name} has “{heading}” twice." }
  }

  for heading, typed in row {
    invariant only_cells_differ(chart, was)
    invariant if is_good {
      every state in was.states {
        every event in was.machine.events {
          spot = Spot { state: state.id, event: event.id }
          if state.name == name
              and not _rest.has(event.name)
              and row.get(event.name) is some(text) {
            means(was.states, was.flags, text, chart.machine.cell(spot))
          } else {
            chart.machine.cell(spot) == was.machine.cell(spot)
          }
        }
      }
    }

    fill_cell(edit chart, name, heading, typed)
  }
}

// JSON lets "Go" and "go" both be keys, but here they're one name, and one cell would replace the
// other.
fn repeated(keys: [Text]) -> Text? {
  claim if are_names(:event, keys) or are_names(:state, keys) { result is none }

  tidied = keys.map(key => names.tidy(key))
  for at, name in tidied {
    if tidied[..at].any(earlier => names.are_same(earlier, name)) { return name }
  }

  none
}

spec fn can_fill(chart: Chart, name: Str, heading: Str, text: Str) -> Bool {
  state_called(chart.states, name) is not none
    and is_cell(chart.states, chart.flags, text)
    and any event in chart.machine.events { event.name == heading }
}

fn fill_cell(edit chart: Chart, name: Str, heading: Str, text: Str) fails Unreadable {
  spec was = old chart
  claim only_cells_differ(chart, was)
  claim if can_fill(was, name, heading, text) {
    succeeds and every state in was.states {
      every event in was.machine.events {
        spot = Spot { state: state.id, event: event.id }
        if state.name == name and event.name == heading {
          means(was.states, was.flags, text, chart.machine.cell(spot))
        } else {
          chart.machine.cell(spot) == was.machine.cell(spot)
        }
      }
    }
  }

  column = event_named(chart, heading)
  at = Spot { state: state_named(chart, name), event: column }
  branches = notation.read(chart, text) catch e {
    fail Unreadable { why: "The cell for {heading} in {name} can't be read. {e.explain()}" }
  }

  chart.set_cell(at, branches)
}

fn bad_name(name: Str, error: NameError) -> Unreadable {
  Unreadable { why: "The name “{name}” won't do. {error.explain()}" }
}

fn state_named(chart: Chart, name: Str) -> StateId fails Unreadable {
  claim if succeeds { has_state(chart.states, result) }
  claim if state_called(chart.states, name) is some(id) { succeeds and result == id }
  claim every state in chart.states {
    if state.name == name { succeeds and result == state.id }
  }

  chart.state_named(names.tidy(name))
    else fail Unreadable { why: CellError.unknown_state(name).explain() }
}

fn event_named(chart: Chart, name: Str) -> EventId fails Unreadable {
  claim if succeeds { has_event(chart.machine.events, result) }
  claim every event in chart.machine.events {
    if event.name == name { succeeds and result == event.id }
  }

  tidied = names.tidy(name)
  chart.machine.events.first_where(known => names.are_same(known.name, tidied))?.id
    else fail Unreadable { why: "There's no event called “{name}”." }
}

fn pattern(chart: Chart, states: [Text], test: Str) -> Pattern fails Unreadable {
  claim if succeeds {
    lies_within(result, chart.states) and mentions_only(result.flags, chart.flags)
  }

  claim if file_meaning.is_pattern(chart.states, chart.flags, states, test) {
    succeeds and file_meaning.means_pattern(chart.states, chart.flags, states, test, result)
  }

  settings = notation.read_test(chart, test) catch e { fail Unreadable { why: e.explain() } }
  Pattern { states: Set.of(states.map(name => state_named(chart, name))).keys(), flags: settings }
}

fn period_of(chart: Chart, rule: SavedRule) -> Period fails Unreadable {
  claim if succeeds { is_period_of(result, chart.machine.events) }
  claim if file_meaning.are_known(chart.machine.events, rule.after)
      and file_meaning.are_known(chart.machine.events, rule.until)
      and rule.after.all(name => not rule.until.has(name)) {
    succeeds and file_meaning.means_period(chart.machine.events, rule.after, rule.until, result)
  }

  period = Period { after: events_named(chart, rule.after), until: events_named(chart, rule.until) }
  if period.clash() is some(event) {
    fail Unreadable { why: "A rule has “{chart.event_name(event)}” in both “after” and “until”." }
  }

  period
}

fn events_named(chart: Chart, list: [Text]) -> List<EventId> fails Unreadable {
  claim if succeeds {
    every id in result { has_event(chart.machine.events, id) }
  }

  claim if file_meaning.are_known(chart.machine.events, list) {
    succeeds and file_meaning.lists_events(chart.machine.events, list, result)
  }

  Set.of(list.map(name => event_named(chart, name))).keys()
}
