// The list of problems, as a person reads it.
import ./chart { Chart }
import ./machine { EventId, Machine, Rule, RuleId, Situation }
import ./periods { is_in_force }
import ./problems { Fault, Problem, reproduces, shows_at }
import ./runs
import ./walk { Walk }
import ./wording

// These are in the order that they're listed in, with the most harmful first.
pub table Kind | label: Str {
  forbidden    | "Broken rule"
  stranded     | "Dead end"
  unhandled    | "Unhandled"
}

pub fn kind_of(fault: Fault) -> Kind {
  match fault {
    :forbidden(_) => :forbidden
    :stranded(_) => :stranded
    :unhandled(_) => :unhandled
  }
}

pub data Entry { key fault: Fault, kind: Kind, title: Text, detail: Text, events: List<Text> }

// Whether the entry is about this fault, and names these events in their order.
spec fn tells(chart: Chart, entry: Entry, fault: Fault, events: [EventId]) -> Bool {
  entry.fault == fault
    and entry.kind == kind_of(fault)
    and entry.events.size == events.size
    and every step, id in events {
      any event in chart.machine.events { event.id == id and event.name == entry.events[step] }
    }
}

pub fn entries(chart: Chart, problems: [Problem]) -> List<Entry> {
  // Each problem is listed once, with its own events, and nothing else is.
  claim is_permutation(result.map(it => it.fault), problems.map(it => it.fault))
  claim if problems.all_distinct(it => it.fault) { result.all_distinct(it => it.fault) }
  claim every problem in problems {
    any listed in result { tells(chart, listed, problem.fault, problem.events) }
  }

  claim every listed in result {
    any problem in problems { tells(chart, listed, problem.fault, problem.events) }
  }

  // The most harmful kinds come first, and within a kind, the shortest sequences.
  claim every i in 1..result.size {
    (Int(result[i - 1].kind), result[i - 1].events.size)
      <= (Int(result[i].kind), result[i].events.size)
  }

  rules = Map.of(chart.machine.rules, rule => (rule.id, rule))
  sorted = in_order(problems)
  listed = sorted.map(problem => entry(chart, rules, problem))
  prove identical(listed.map(it => it.fault), sorted.map(it => it.fault))
  listed
}

fn in_order(problems: [Problem]) -> List<Problem> {
  claim is_permutation(result, problems)

  problems.sorted_by(problem => (Int(kind_of(problem.fault)), problem.events.size))
}

fn entry(chart: Chart, rules: Map<RuleId, Rule>, problem: Problem) -> Entry {
  claim tells(chart, result, problem.fault, problem.events)

  end = walk.along(chart.machine, problem.events).end()
  (title, detail) = describe(chart, rules, problem.fault, end)
  events = problem.events.map(event => Text(chart.event_name(event)))
  Entry { fault: problem.fault, kind: kind_of(problem.fault), title, detail, events }
}

fn describe(chart: Chart, rules: Map<RuleId, Rule>, fault: Fault, at: Situation) -> (Text, Text) {
  state = chart.state_name(at.state)
  flags_set = wording.flags_set(chart, at.flags)
  match fault {
    :forbidden(id) => {
      rule = rules.get(id) else panic("only a chart's own rules can be broken")
      (wording.rule(chart, rule.forbids, rule.period), rule.reason)
    }
    :stranded(_) => {
      idle = chart.state_name(chart.machine.idle)
      ("No way back from {state}", "With {flags_set}, no events lead from there to {idle}.")
    }
    :unhandled(spot) => {
      is_blank = chart.machine.cell(spot).is_empty()
      detail: Text = if is_blank {
        "The cell is blank."
      } else {
        "No part of the cell applies with {flags_set}."
      }

      ("{chart.event_name(spot.event)} in {state}", detail)
    }
  }
}

pub fn Entry.sequence(self) -> Text {
  if @events.is_empty() { "It's so from the start." } else { @events.join(" → ") }
}

// No fault is listed twice, each has events that show it, and no fewer would. None is left out.
spec fn is_true_list(chart: Chart, listed: [Entry]) -> Bool {
  listed.all_distinct(it => it.fault)
    and (every it in listed {
      any events: List<EventId> {
        tells(chart, it, it.fault, events) and reproduces(chart.machine, it.fault, events)
      }
    })
    and every fault: Fault {
      every events: List<EventId> {
        if reproduces(chart.machine, fault, events) {
          any it in listed { it.fault == fault and it.events.size <= events.size }
        }
      }
    }
}

// From the table to the list that's shown, with the search in between.
pub proof fn the_list_is_true(chart: Chart) {
  claim if problems.examine(chart.machine) returns findings {
    if entries(chart, findings.problems) returns listed { is_true_list(chart, listed) }
  }
}

spec fn ends_at(machine: Machine, fault: Fault, replay: Walk) -> Bool {
  :forbidden(id) = fault else return shows_at(machine, fault, replay.end())
  any rule in machine.rules {
    rule.id == id
      and rule.forbids.matches(replay.end())
      and is_in_force(rule.period, replay.hops.map(hop => hop.event))
  }
}

// A replay takes all of a problem's events, and ends where its fault shows. That's also the
// situation that its entry describes.
pub proof fn replay_ends_at_fault(machine: Machine, problem: Problem) {
  require reproduces(machine, problem.fault, problem.events)
  claim if walk.along(machine, problem.events) returns replay {
    ends_at(machine, problem.fault, replay)
      and replay.steps() == problem.events.size
      and replay.stuck_on == if problem.fault is :unhandled(spot) { some(spot.event) } else { none }
  }

  handled =
    problem.events[..problem.events.size - if problem.fault is :unhandled(_) { 1 } else { 0 }]
  prove every steps in 0..=handled.size {
    runs.run(machine, machine.first_situation(), problem.events[..steps]) is not none
  } by {
    runs.passes_through(machine, machine.first_situation(), handled, steps)
  }
}
