// The list of problems, as a person reads it.
import ./chart { Chart }
import ./machine { Situation }
import ./problems { Fault, Problem }
import ./walk
import ./wording

// These are in the order that they're listed in, with the most harmful first.
pub table Kind | label: Str {
  forbidden    | "Broken rule"
  stranded     | "Dead end"
  unhandled    | "Unhandled"
}

pub fn kind_of(fault: Fault) -> Kind {
  match fault {
    :forbidden(_) => :forbidden
    :stranded(_) => :stranded
    :unhandled(_) => :unhandled
  }
}

pub data Entry { key fault: Fault, kind: Kind, title: Text, detail: Text, events: List<Text> }

pub fn entries(chart: Chart, problems: [Problem]) -> List<Entry> {
  in_order(problems).map(problem => entry(chart, problem))
}

fn in_order(problems: [Problem]) -> List<Problem> {
  claim is_permutation(result, problems)

  problems.sorted_by(problem => (Int(kind_of(problem.fault)), problem.events.size))
}

fn entry(chart: Chart, problem: Problem) -> Entry {
  end = walk.along(chart.machine, problem.events).end()
  (title, detail) = describe(chart, problem.fault, end)
  events = problem.events.map(event => Text(chart.event_name(event)))
  Entry { fault: problem.fault, kind: kind_of(problem.fault), title, detail, events }
}

fn describe(chart: Chart, fault: Fault, at: Situation) -> (Text, Text) {
  state = chart.state_name(at.state)
  flags_set = wording.flags_set(chart, at.flags)
  match fault {
    :forbidden(id) => {
      rule = chart.rule(id) else panic("only a chart's own rules can be broken")
      (wording.combination(chart, rule.forbids), rule.reason)
    }
    :stranded(_) => {
      idle = chart.state_name(chart.machine.idle)
      ("No way back from {state}", "With {flags_set}, no events lead from there to {idle}.")
    }
    :unhandled(spot) => {
      is_blank = chart.machine.cell(spot).is_empty()
      detail: Text = if is_blank {
        "The cell is blank."
      } else {
        "No part of the cell applies with {flags_set}."
      }

      ("{chart.event_name(spot.event)} in {state}", detail)
    }
  }
}

pub fn Entry.sequence(self) -> Text {
  if @events.is_empty() { "It's so from the start." } else { @events.join(" → ") }
}
