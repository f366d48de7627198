// What a table makes a robot do. States and flags are known here only by number, so nothing that's
// worked out from a Machine can depend on what they're called.
import ./flags { FlagId, Flags, Settings, is_set }
import ./periods { Period }

pub type StateId = distinct Int
pub type EventId = distinct Int
pub type RuleId = distinct Int

// All that there is to know about the robot at one moment.
pub data Situation { state: StateId, flags: Flags = 0 }

// The situations that are in one of `states` and have these flags. With no states, any will do.
pub data Pattern { states: List<StateId> = [], flags: Settings = Settings {} }

pub fn Pattern.matches(self, at: Situation) -> Bool {
  claim result
    == ((@states.size == 0 or any state in @states { state == at.state })
      and every flag: FlagId { @flags.get(flag) != some(not is_set(at.flags, flag)) })

  (@states.is_empty() or @states.has(at.state)) and @flags.are_met_by(at.flags)
}

// A move with no state to go to stays where it is, and only changes flags.
pub data Move { to: StateId? = none, changes: Settings = Settings {} }

pub type Action = ignore | move(Move)

// A cell is a list of branches, and the first whose test is met decides. A blank cell has none.
pub data Branch { test: Settings = Settings {}, action: Action }

// The state that a branch names, if it names one.
pub fn Branch.target(self) -> StateId? {
  if @action is :move(move) { move.to } else { none }
}

// Where a state's row meets an event's column.
pub data Spot { state: StateId, event: EventId }

pub data Event { key id: EventId, name: Text, happens: Pattern = Pattern {} }

// A combination that must never come about while its period is in force.
pub data Rule { key id: RuleId, forbids: Pattern, period: Period = Period {}, reason: Text = "" }

pub data Machine {
  start: StateId,
  idle: StateId,
  events: List<Event> = [],
  cells: Map<Spot, List<Branch>> = Map(),
  rules: List<Rule> = [],
}

pub type Outcome = impossible | unhandled | ignored | moved(Situation)

// The robot starts with every flag off.
pub fn Machine.first_situation(self) -> Situation {
  claim result.state == @start and every flag: FlagId { not is_set(result.flags, flag) }

  Situation { state: @start }
}

pub fn Machine.cell(self, spot: Spot) -> [Branch] { @cells.get(spot) else [] }

pub fn Machine.can_happen(self, at: Situation, event: EventId) -> Bool {
  claim result == any known in @events { known.id == event and known.happens.matches(at) }

  @events.any(known => known.id == event and known.happens.matches(at))
}

// Whether the branch at `index` applies with these flags, and none before it does.
pub spec fn is_first_to_apply(cell: [Branch], index: Int, flags: Flags) -> Bool {
  0 <= index < cell.size
    and cell[index].test.are_met_by(flags)
    and every earlier in 0..index { not cell[earlier].test.are_met_by(flags) }
}

// A move ends in the state that it names, or else where it began. Each flag that it mentions is as
// it says, and every other is as it was.
spec fn ends_in(move: Move, from: Situation, to: Situation) -> Bool {
  (if move.to is some(named) { to.state == named } else { to.state == from.state })
    and every flag: FlagId {
      match move.changes.get(flag) {
        some(setting) => is_set(to.flags, flag) == setting
        none => is_set(to.flags, flag) == is_set(from.flags, flag)
      }
    }
}

// What comes of an event in a situation.
pub fn Machine.outcome(self, at: Situation, event: EventId) -> Outcome {
  spec cell = @cell(Spot { state: at.state, event })
  claim (result is :impossible) == not @can_happen(at, event)

  // A cell that's blank, or says nothing for these flags, is a gap and never a decision.
  claim (result is :unhandled)
    == (@can_happen(at, event) and every branch in cell { not branch.test.are_met_by(at.flags) })
  claim if result is :ignored {
    any branch in cell {
      branch.action is :ignore and branch.test.are_met_by(at.flags)
    }
  }

  // The first branch that applies is the one that decides, whatever those after it say.
  claim every index, branch in cell {
    if @can_happen(at, event) and is_first_to_apply(cell, index, at.flags) {
      match branch.action {
        :ignore => result is :ignored
        :move(move) => result is :moved(to) and ends_in(move, at, to)
      }
    }
  }

  if not @can_happen(at, event) { return :impossible }
  branches = @cell(Spot { state: at.state, event })
  branch = branches.first_where(branch => branch.test.are_met_by(at.flags)) else return :unhandled
  match branch.action {
    :ignore => :ignored
    :move(Move { to, changes }) =>
      :moved(Situation { state: to else at.state, flags: changes.applied_to(at.flags) })
  }
}

// Where an event leaves the robot. Nobody knows that of an unhandled one, so no run goes past it.
pub fn Machine.after(self, at: Situation, event: EventId) -> Situation? {
  claim if @cell(Spot { state: at.state, event }).is_empty() { result is none }
  claim (result is none) == (@outcome(at, event) is :impossible | :unhandled)
  claim if @outcome(at, event) is :ignored { result == at }
  claim if @outcome(at, event) is :moved(to) { result == to }

  match @outcome(at, event) {
    :impossible | :unhandled => none
    :ignored => at
    :moved(next) => next
  }
}
