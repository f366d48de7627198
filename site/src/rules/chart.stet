// The whole document: a machine, and the names that people know its states and flags by.
import ./flags { FlagId, Flags, Settings, max_flags }
import ./machine {
  Branch, Event, EventId, Machine, Move, Pattern, Rule, RuleId, Situation, Spot, StateId,
}
import ./names { NameError, are_same, differ, is_name }
import ./periods { Period }

part chart_removal

pub data State { key id: StateId, name: Text }
pub data Flag { key id: FlagId, name: Text }

pub type Chart {
  pub readonly title: Text,
  pub readonly states: List<State>,
  pub readonly flags: List<Flag>,
  pub readonly machine: Machine,
}
  // A name in a cell or a file means just one state, flag or event.
  claim every j in 0..@states.size {
    every i in 0..j {
      @states[i].id != @states[j].id and differ(@states[i].name, @states[j].name)
    }
  }
  claim every j in 0..@flags.size {
    every i in 0..j {
      @flags[i].id != @flags[j].id and differ(@flags[i].name, @flags[j].name)
    }
  }
  claim are_distinct(@machine.events)
  claim @machine.rules.all_distinct(rule => rule.id)
  // Nothing refers to a state that isn't there.
  claim refers_within(@machine, @states)
  // Every name is one that would be accepted again.
  claim every state in @states { is_name(:state, state.name) }
  claim every flag in @flags { is_name(:flag, flag.name) }
  claim every event in @machine.events { is_name(:event, event.name) }
  // A file has no way to write a flag that isn't there, or a part that's after an "else".
  claim every _, cell in @machine.cells { is_writable(cell, @flags) }
  claim every event in @machine.events { mentions_only(event.happens.flags, @flags) }
  claim every rule in @machine.rules { mentions_only(rule.forbids.flags, @flags) }
  // A rule names only events that are there, and none as both After and Until.
  claim every rule in @machine.rules { is_period_of(rule.period, @machine.events) }

spec fn are_distinct(events: [Event]) -> Bool {
  every j in 0..events.size {
    every i in 0..j {
      events[i].id != events[j].id and differ(events[i].name, events[j].name)
    }
  }
}

pub fn has_state(states: [State], id: StateId) -> Bool { states.any(state => state.id == id) }

pub fn goes_within(branches: [Branch], states: [State]) -> Bool {
  branches.all(branch => if branch.target() is some(to) { has_state(states, to) } else { true })
}

pub fn lies_within(pattern: Pattern, states: [State]) -> Bool {
  pattern.states.all(id => has_state(states, id))
}

pub fn has_event(events: [Event], id: EventId) -> Bool { events.any(event => event.id == id) }

pub fn is_period_of(period: Period, events: [Event]) -> Bool {
  period.after.all(id => has_event(events, id))
    and period.until.all(id => has_event(events, id))
    and period.clash() is none
}

fn refers_within(machine: Machine, states: [State]) -> Bool {
  has_state(states, machine.start)
    and has_state(states, machine.idle)
    and machine.cells.all(
      (spot, cell) => has_state(states, spot.state) and goes_within(cell, states)
    )
    and machine.events.all(event => lies_within(event.happens, states))
    and machine.rules.all(rule => lies_within(rule.forbids, states))
}

pub fn mentions_only(settings: Settings, known: [Flag]) -> Bool {
  claim result == every id: FlagId {
    settings.get(id) is none or any flag in known { flag.id == id }
  }

  for id in 0..max_flags {
    if settings.get(id) is not none and not known.any(flag => flag.id == id) { return false }
  }

  true
}

pub fn uses_only(branch: Branch, known: [Flag]) -> Bool {
  mentions_only(branch.test, known)
    and if branch.action is :move(move) { mentions_only(move.changes, known) } else { true }
}

pub fn is_writable(cell: [Branch], known: [Flag]) -> Bool {
  claim result == every i, branch in cell {
    uses_only(branch, known) and (i == cell.size - 1 or not branch.test.is_empty())
  }

  for i, branch in cell {
    if not uses_only(branch, known) or (i < cell.size - 1 and branch.test.is_empty()) {
      return false
    }
  }

  true
}

// A chart always has a state, since the robot has to start somewhere.
pub fn Chart.new(title: Str) -> Chart {
  idle = StateId(0)
  Chart {
    title,
    states: [State { id: idle, name: "Idle" }],
    flags: [],
    machine: Machine { start: idle, idle },
  }
}

pub fn Chart.state(self, id: StateId) -> read State? {
  @states.first_where(state => state.id == id)
}

pub fn Chart.event(self, id: EventId) -> read Event? {
  @machine.events.first_where(event => event.id == id)
}

pub fn Chart.state_name(self, id: StateId) -> Str {
  @state(id)?.name else panic("a chart only refers to its own states")
}

pub fn Chart.state_names(self, ids: [StateId]) -> List<Text> {
  ids.map(id => Text(@state_name(id)))
}

pub fn Chart.event_name(self, id: EventId) -> Str {
  @event(id)?.name else panic("a chart only refers to its own events")
}

pub fn Chart.event_names(self, ids: [EventId]) -> List<Text> {
  claim every name in result {
    any event in @machine.events { event.name == name }
  }

  claim every event in @machine.events { result.has(event.name) == ids.has(event.id) }

  ids.map(id => Text(@event_name(id)))
}

pub fn Chart.state_named(self, name: Str) -> StateId? {
  claim every state in @states {
    if state.name == name { result == state.id }
  }

  claim if result is some(id) { has_state(@states, id) }

  @states.first_where(state => are_same(state.name, name))?.id
}

pub fn Chart.flag_named(self, name: Str) -> FlagId? {
  claim every flag in @flags {
    if flag.name == name { result == flag.id }
  }

  claim if result is some(id) {
    any flag in @flags { flag.id == id }
  }

  @flags.first_where(flag => are_same(flag.name, name))?.id
}

pub fn Chart.set_title(edit self, typed: Str) { @title = names.tidy(typed) }

fn first_free(used: [Int]) -> Int {
  claim not used.has(result) and 0 <= result <= used.size
  claim terminates

  taken = Set.of(used)
  var number = 0
  while taken.has(number) {
    decreases used.size - number

    // Every number so far is in the list, so there can't be more of them than it has items.
    invariant every lower in 0..number { used.has(lower) }

    number += 1
    proof pigeonhole(range_list(0, number), lower => lower, used)
  }

  number
}

pub fn Chart.add_state(edit self, typed: Str) -> ignorable StateId fails NameError {
  claim identical(@machine, old @machine) and @flags == old @flags
  claim if is_name(:state, typed) and (old @states).all(state => not are_same(state.name, typed)) {
    succeeds and @states == old @states + [State { id: result, name: typed }]
  }

  name = names.accept(:state, typed, @states.map(state => state.name))
  id = StateId(first_free(@states.map(state => Int(state.id))))
  @states.push(State { id, name })
  id
}

// Cells, rules and events refer to a state by its number, so they all follow without being touched.
pub fn Chart.rename_state(edit self, id: StateId, typed: Str) fails NameError {
  claim identical(@machine, old @machine) and @flags == old @flags
  claim @states.size == old @states.size
  claim if fails {
    names.check(:state, names.tidy(typed)) is not none
      or any other in @states { other.id != id and are_same(other.name, names.tidy(typed)) }
  }

  claim every i, was in old @states {
    @states[i]
      == if succeeds and was.id == id { State { id, name: names.tidy(typed) } } else { was }
  }

  at = @states.find_where(state => state.id == id) else return
  others = @states.filter(state => state.id != id).map(state => state.name)
  @states[at].name = names.accept(:state, typed, others)
}

pub fn Chart.set_start(edit self, id: StateId) {
  claim if has_state(@states, id) { identical(@machine, Machine { ..old @machine, start: id }) }

  if has_state(@states, id) { @machine.start = id }
}

pub fn Chart.set_idle(edit self, id: StateId) {
  claim if has_state(@states, id) { identical(@machine, Machine { ..old @machine, idle: id }) }

  if has_state(@states, id) { @machine.idle = id }
}

pub data TooManyFlags {}

pub fn Chart.add_flag(edit self, typed: Str) -> ignorable FlagId fails NameError | TooManyFlags {
  claim identical(@machine, old @machine) and @states == old @states
  claim if is_name(:flag, typed)
      and (old @flags).all(flag => not are_same(flag.name, typed))
      and old @flags.size < max_flags {
    succeeds and @flags == old @flags + [Flag { id: result, name: typed }]
  }

  name = names.accept(:flag, typed, @flags.map(flag => flag.name))
  id = FlagId.of(first_free(@flags.map(flag => Int(flag.id)))) else fail TooManyFlags {}
  @flags.push(Flag { id, name })
  id
}

pub fn Chart.rename_flag(edit self, id: FlagId, typed: Str) fails NameError {
  claim identical(@machine, old @machine) and @flags.size == old @flags.size
  claim every i, was in old @flags {
    @flags[i] == if succeeds and was.id == id { Flag { id, name: names.tidy(typed) } } else { was }
  }

  at = @flags.find_where(flag => flag.id == id) else return
  others = @flags.filter(flag => flag.id != id).map(flag => flag.name)
  @flags[at].name = names.accept(:flag, typed, others)
}

fn unused_event_id(events: [Event], past: [EventId]) -> EventId {
  claim not has_event(events, result) and not past.has(result)
  claim terminates

  EventId(first_free(events.map(event => Int(event.id)) + past.map(id => Int(id))))
}

// Adds an event if `id` is none. A new event's cells are blank, and its id isn't one of `past`,
// which has to hold every id that a drive or Undo may still know an event by.
pub fn Chart.put_event(
  edit self,
  id: EventId?,
  typed: Str,
  happens: Pattern,
  past: [EventId],
) -> ignorable EventId fails NameError {
  require lies_within(happens, @states) and mentions_only(happens.flags, @flags)
  claim identical(@machine, Machine { ..old @machine, events: @machine.events })
  claim @states == old @states and @flags == old @flags
  claim if id is none
      and is_name(:event, typed)
      and (old @machine.events).all(event => not are_same(event.name, typed)) {
    succeeds
      and @machine.events == old @machine.events + [Event { id: result, name: typed, happens }]
  }

  claim if succeeds and id is none { not past.has(result) }

  // The event gets the limit that was asked for, and every other keeps its own.
  claim if succeeds and id is some(edited) {
    any event in @machine.events { event.id == edited and event.happens == happens }
  }

  claim every was in old @machine.events { was.id == id or @machine.events.has(was) }

  others = @machine.events.filter(event => event.id != id).map(event => event.name)
  name = names.accept(:event, typed, others)
  event_id = id else unused_event_id(@machine.events, past)
  event = Event { id: event_id, name, happens }
  match @machine.events.find_where(known => known.id == event_id) {
    some(at) => @machine.events[at] = event
    none => @machine.events.push(event)
  }

  event_id
}

// Adds a rule if `id` is none.
pub fn Chart.put_rule(
  edit self,
  id: RuleId?,
  forbids: Pattern,
  reason: Str,
  period: Period = Period {},
) {
  require lies_within(forbids, @states) and mentions_only(forbids.flags, @flags)
  require is_period_of(period, @machine.events)
  claim identical(@machine, Machine { ..old @machine, rules: @machine.rules })
  claim @states == old @states and @flags == old @flags
  claim if id is none {
    @machine.rules.map(rule => rule.forbids)
        == (old @machine.rules).map(rule => rule.forbids) + [forbids]
      and @machine.rules.map(rule => rule.period)
        == (old @machine.rules).map(rule => rule.period) + [period]
  }

  // The rule forbids what was asked for, and every other stays as it was.
  claim if id is some(edited) {
    any rule in @machine.rules {
      rule.id == edited and rule.forbids == forbids and rule.period == period
    }
  }

  claim every was in old @machine.rules { was.id == id or @machine.rules.has(was) }

  rule_id = id else RuleId(first_free(@machine.rules.map(rule => Int(rule.id))))
  rule = Rule { id: rule_id, forbids, period, reason: names.tidy(reason) }
  match @machine.rules.find_where(known => known.id == rule_id) {
    some(at) => @machine.rules[at] = rule
    none => @machine.rules.push(rule)
  }
}

pub fn Chart.set_cell(edit self, spot: Spot, branches: [Branch]) {
  require has_state(@states, spot.state) and goes_within(branches, @states)
  require is_writable(branches, @flags)
  claim identical(@machine, Machine { ..old @machine, cells: @machine.cells })
  claim @states == old @states and @flags == old @flags
  claim @machine.cell(spot) == branches
  claim every other: Spot {
    other == spot or @machine.cell(other) == old @machine.cell(other)
  }

  if branches.is_empty() {
    _ = @machine.cells.swap_remove(spot)
  } else {
    @machine.cells[spot] = branches
  }
}

// The order of the rows and columns changes nothing that the robot does.
pub fn Chart.move_state(edit self, from: Size, to: Size) {
  require from < @states.size and to < @states.size
  claim identical(@machine, old @machine) and is_permutation(@states, old @states)
  claim @states[to] == old @states[from]

  var at = from
  while at != to {
    invariant at < @states.size and @states[at] == old @states[from]

    next = if at < to { at + 1 } else { at - 1 }
    @states.swap(at, next)
    at = next
  }
}

pub fn Chart.move_event(edit self, from: Size, to: Size) {
  require from < @machine.events.size and to < @machine.events.size
  claim identical(@machine, Machine { ..old @machine, events: @machine.events })
  claim is_permutation(@machine.events, old @machine.events)
  claim @machine.events[to] == old @machine.events[from]

  event = @machine.events.remove(from)
  @machine.events.insert(to, event)
}
