// What the grid shows of a chart: each cell's text, and how each cell and state is marked.
import ./chart { Chart, State }
import ./fillings { could_reach, is_unfinished }
import ./machine { Event, EventId, Machine, Situation, Spot, StateId }
import ./notation { Phrase }
import ./problems { Fault, Findings, are_findings_of, can_break_rule, can_show }
import ./proofs/watching
import ./runs { can_reach }

pub table Mark    | label: Str {
  handled         | "handled"
  gap             | "blank, and it can occur"
  partial         | "not handled for all the flags that can occur"
  unneeded        | "blank, but it can't occur"
  unused          | "never used, since it can't occur"
  unneeded_so_far | "blank, and not reached so far"
  unused_so_far   | "not used so far"
}

pub data Tile { key spot: Spot, title: Text, phrases: List<Phrase>, mark: Mark }

// All that the cell shows, for a screen reader.
pub fn Tile.description(self) -> Text {
  (@phrases.map(phrase => phrase.text()) + [Text(@mark.label)]).join("; ")
}

pub data Line {
  key state: StateId,
  name: Text,
  is_start: Bool,
  is_idle: Bool,
  is_reached: Bool,
  is_ruled_out: Bool,
  is_stranded: Bool,
  breaks_rule: Bool,
  tiles: List<Tile>,
}

// `is_final` says that filling in what's unhandled couldn't change whether the cell can occur.
table mark_for(is_blank: Bool, can_occur: Bool, is_unhandled: Bool, is_final: Bool) -> Mark {
  true  | _     | true | _     => :gap
  false | _     | true | _     => :partial
  true  | _     | _    | true  => :unneeded
  true  | _     | _    | false => :unneeded_so_far
  false | false | _    | true  => :unused
  false | false | _    | false => :unused_so_far
  false | true  | _    | _     => :handled
}

// A blank cell never looks like one that has been dealt with.
claim every can_occur: Bool {
  every is_final: Bool {
    mark_for(true, can_occur, true, is_final) is :gap
      and mark_for(true, can_occur, false, is_final) is :unneeded | :unneeded_so_far
  }
}

// Whether some events bring the robot to the cell's state, with its event able to come next.
spec fn can_occur(machine: Machine, spot: Spot) -> Bool {
  any at: Situation {
    can_reach(machine, at) and at.state == spot.state and machine.can_happen(at, spot.event)
  }
}

// The same, if what's unhandled may be filled in.
spec fn could_occur(machine: Machine, spot: Spot) -> Bool {
  any at: Situation {
    could_reach(machine, at) and at.state == spot.state and machine.can_happen(at, spot.event)
  }
}

spec fn is_limited_to_other_states(machine: Machine, spot: Spot) -> Bool {
  any event in machine.events {
    event.id == spot.event
      and event.happens.states.size > 0
      and every state in event.happens.states { state != spot.state }
  }
}

spec fn is_true_mark(machine: Machine, spot: Spot, mark: Mark) -> Bool {
  is_blank = machine.cell(spot).is_empty()
  has_gap = can_show(machine, :unhandled(spot))
  is_final = not is_unfinished(machine) or is_limited_to_other_states(machine, spot)
  (mark is :gap) == (is_blank and can_occur(machine, spot))
    and (mark is :unneeded) == (is_blank and not can_occur(machine, spot) and is_final)
    and (mark is :unneeded_so_far) == (is_blank and not can_occur(machine, spot) and not is_final)
    and (mark is :partial) == (not is_blank and has_gap)
    and (mark is :unused) == (not is_blank and not can_occur(machine, spot) and is_final)
    and (mark is :unused_so_far) == (not is_blank and not can_occur(machine, spot) and not is_final)
}

pub proof fn marks_ignore_rules(a: Machine, b: Machine, spot: Spot, this: Mark, that: Mark) {
  require watching.only_rules_differ(a, b)
  claim if is_true_mark(a, spot, this) and is_true_mark(b, spot, that) { this == that }

  watching.rules_only_watch(a, b)
}

spec fn can_enter(machine: Machine, state: StateId) -> Bool {
  any at: Situation { can_reach(machine, at) and at.state == state }
}

spec fn has_true_tags(machine: Machine, line: Line) -> Bool {
  line.is_start == (line.state == machine.start)
    and line.is_idle == (line.state == machine.idle)
    and line.is_reached == can_enter(machine, line.state)
    and line.is_ruled_out == (not can_enter(machine, line.state) and not is_unfinished(machine))
    and line.is_stranded == can_show(machine, :stranded(line.state))
    and line.breaks_rule == can_break_rule(machine, line.state)
}

pub fn lines(chart: Chart, findings: Findings) -> List<Line> {
  // There's a row for each state, with a cell for each event.
  claim result.size == chart.states.size
  claim every row, line in result {
    line.state == chart.states[row].id
      and line.name == chart.states[row].name
      and line.tiles.size == chart.machine.events.size
      and every column, tile in line.tiles {
        tile.spot == Spot { state: line.state, event: chart.machine.events[column].id }
      }
  }

  // A blank cell is marked as able to occur exactly when it can, and every other mark is true too.
  claim if are_findings_of(chart.machine, findings) {
    every line in result {
      every tile in line.tiles { is_true_mark(chart.machine, tile.spot, tile.mark) }
    }
  }

  claim if are_findings_of(chart.machine, findings) {
    every line in result { has_true_tags(chart.machine, line) }
  }

  // No way of filling in what's unhandled lets a cell occur that's marked as unable to.
  claim if are_findings_of(chart.machine, findings) {
    every line in result {
      every tile in line.tiles {
        if tile.mark is :unneeded | :unused { not could_occur(chart.machine, tile.spot) }
      }
    }
  }

  // Nor does any let the robot into a state that's marked as never reached.
  claim if are_findings_of(chart.machine, findings) {
    every line in result {
      every at: Situation {
        if line.is_ruled_out and at.state == line.state { not could_reach(chart.machine, at) }
      }
    }
  }

  proof fillings.finished_is_final(chart.machine)
  survey = survey_of(chart.machine, findings)
  chart.states.map(state => line_for(chart, survey, state))
}

fn line_for(chart: Chart, survey: Survey, state: State) -> Line {
  claim result.state == state.id and result.name == state.name
  claim result.tiles.size == chart.machine.events.size
  claim every column, tile in result.tiles {
    tile.spot == Spot { state: state.id, event: chart.machine.events[column].id }
  }

  claim if is_true_of(chart.machine, survey) {
    has_true_tags(chart.machine, result)
      and every tile in result.tiles { is_true_mark(chart.machine, tile.spot, tile.mark) }
  }

  Line {
    state: state.id,
    name: state.name,
    is_start: state.id == chart.machine.start,
    is_idle: state.id == chart.machine.idle,
    is_reached: survey.entered.has(state.id),
    is_ruled_out: survey.is_finished and not survey.entered.has(state.id),
    is_stranded: survey.faults.has(:stranded(state.id)),
    breaks_rule: survey.breaking.has(state.id),
    tiles: chart.machine.events.map(event => tile_for(chart, survey, state, event)),
  }
}

fn tile_for(chart: Chart, survey: Survey, state: State, event: Event) -> Tile {
  proved require chart.machine.events.has(event)
  claim result.spot == Spot { state: state.id, event: event.id }
  claim if is_true_of(chart.machine, survey) {
    is_true_mark(chart.machine, result.spot, result.mark)
  }

  spot = Spot { state: state.id, event: event.id }
  cell = chart.machine.cell(spot)
  prove if can_show(chart.machine, :unhandled(spot)) { can_occur(chart.machine, spot) }

  limit = event.happens.states
  is_final = survey.is_finished or not (limit.is_empty() or limit.has(state.id))
  mark = mark_for(
    cell.is_empty(),
    survey.occurring.has(spot),
    survey.faults.has(:unhandled(spot)),
    is_final,
  )
  Tile { spot, title: "{event.name} in {state.name}", phrases: notation.phrases(chart, cell), mark }
}

// The findings, gathered so that a row or a cell can look itself up.
data Survey {
  faults: Set<Fault>,
  entered: Set<StateId>,
  breaking: Set<StateId>,
  occurring: Set<Spot>,
  is_finished: Bool,
}

spec fn is_true_of(machine: Machine, survey: Survey) -> Bool {
  (every fault: Fault { survey.faults.has(fault) == can_show(machine, fault) })
    and (every state: StateId { survey.entered.has(state) == can_enter(machine, state) })
    and (every state: StateId { survey.breaking.has(state) == can_break_rule(machine, state) })
    and survey.is_finished == not is_unfinished(machine)
    and every spot: Spot { survey.occurring.has(spot) == can_occur(machine, spot) }
}

fn survey_of(machine: Machine, findings: Findings) -> Survey {
  claim if are_findings_of(machine, findings) { is_true_of(machine, result) }

  situations = findings.reached.keys()
  occurring = occurring_spots(machine, situations)

  prove if are_findings_of(machine, findings) {
    every spot: Spot { occurring.has(spot) == can_occur(machine, spot) }
  }

  Survey {
    faults: Set.of(findings.problems.map(problem => problem.fault)),
    entered: states_in(situations),
    breaking: findings.breaking,
    occurring,
    is_finished: fillings.count_unhandled(findings) == 0,
  }
}

fn states_in(situations: [Situation]) -> Set<StateId> {
  claim every state: StateId {
    result.has(state) == any at in situations { at.state == state }
  }

  Set.of(situations.map(at => at.state))
}

fn occurring_spots(machine: Machine, situations: [Situation]) -> Set<Spot> {
  claim every spot in result {
    any at in situations {
      at.state == spot.state and machine.can_happen(at, spot.event)
    }
  }

  claim every at in situations {
    every event: EventId {
      if machine.can_happen(at, event) { result.has(Spot { state: at.state, event }) }
    }
  }

  var spots = Set<Spot>()
  for done, at in situations {
    invariant every spot in spots {
      any seen in situations {
        seen.state == spot.state and machine.can_happen(seen, spot.event)
      }
    }

    invariant every i in 0..done { has_spots(spots, machine.events, situations[i]) }

    for tried, event in machine.events {
      invariant every spot in spots {
        any seen in situations {
          seen.state == spot.state and machine.can_happen(seen, spot.event)
        }
      }

      invariant every i in 0..done { has_spots(spots, machine.events, situations[i]) }
      invariant has_spots(spots, machine.events[..tried], at)

      if event.happens.matches(at) { spots.add(Spot { state: at.state, event: event.id }) }
    }
  }

  spots
}

spec fn has_spots(spots: Set<Spot>, events: [Event], at: Situation) -> Bool {
  every event in events {
    if event.happens.matches(at) { spots.has(Spot { state: at.state, event: event.id }) }
  }
}
