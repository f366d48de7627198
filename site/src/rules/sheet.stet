// What the grid shows of a chart: each cell's text, and how each cell and state is marked.
import ./chart { Chart }
import ./machine { Machine, Spot, StateId }
import ./notation { Phrase }
import ./problems { Findings }

pub table Mark | label: Str {
  handled      | "handled"
  gap          | "blank, and it can occur"
  partial      | "not handled for all the flags that can occur"
  unneeded     | "blank, but it can't occur"
  unused       | "never used, since it can't occur"
}

pub data Tile { key spot: Spot, title: Text, phrases: List<Phrase>, mark: Mark }

// All that the cell shows, for a screen reader.
pub fn Tile.description(self) -> Text {
  (@phrases.map(phrase => phrase.text()) + [Text(@mark.label)]).join("; ")
}

pub data Line {
  key state: StateId,
  name: Text,
  is_start: Bool,
  is_idle: Bool,
  is_reached: Bool,
  is_stranded: Bool,
  breaks_rule: Bool,
  tiles: List<Tile>,
}

table mark_for(is_blank: Bool, can_occur: Bool, is_unhandled: Bool) -> Mark {
  true  | _     | true => :gap
  false | _     | true => :partial
  true  | _     | _    => :unneeded
  false | false | _    => :unused
  false | true  | _    => :handled
}

// A blank cell never looks like one that has been dealt with.
claim every can_occur: Bool {
  mark_for(true, can_occur, true) is :gap and mark_for(true, can_occur, false) is :unneeded
}

pub fn lines(chart: Chart, findings: Findings) -> List<Line> {
  machine = chart.machine
  faults = Set.of(findings.problems.map(problem => problem.fault))
  situations = findings.reached.keys()
  reached_states = Set.of(situations.map(at => at.state))
  forbidden = situations.filter(at => machine.rules.any(rule => rule.forbids.matches(at)))
  breaking = Set.of(forbidden.map(at => at.state))
  occurring = occurring_spots(machine, findings)
  chart.states.map(state => Line {
    state: state.id,
    name: state.name,
    is_start: state.id == machine.start,
    is_idle: state.id == machine.idle,
    is_reached: reached_states.has(state.id),
    is_stranded: faults.has(:stranded(state.id)),
    breaks_rule: breaking.has(state.id),
    tiles: machine.events.map(event => {
      spot = Spot { state: state.id, event: event.id }
      cell = machine.cell(spot)
      mark = mark_for(cell.is_empty(), occurring.has(spot), faults.has(:unhandled(spot)))
      Tile {
        spot,
        title: "{event.name} in {state.name}",
        phrases: notation.phrases(chart, cell),
        mark,
      }
    }),
  })
}

fn occurring_spots(machine: Machine, findings: Findings) -> Set<Spot> {
  var spots = Set<Spot>()
  for at, _ in findings.reached {
    for event in machine.events {
      if event.happens.matches(at) { spots.add(Spot { state: at.state, event: event.id }) }
    }
  }

  spots
}
