// What could still come about, once someone has filled in what a machine leaves unhandled. The page
// only says "never" or "can't" of what couldn't.
import ./machine { EventId, Machine, Situation, Spot }
import ./runs { can_reach }

// Whether `filled` does all that `machine` has decided. It may do anything, or still nothing,
// wherever `machine` leaves an event unhandled.
pub spec fn is_filling(machine: Machine, filled: Machine) -> Bool {
  filled.start == machine.start
    and every at: Situation {
      every event: EventId {
        machine.outcome(at, event) is :unhandled
          or filled.outcome(at, event) == machine.outcome(at, event)
      }
    }
}

// Whether some way of filling in what's unhandled lets the robot get there.
pub spec fn could_reach(machine: Machine, at: Situation) -> Bool {
  any filled: Machine { is_filling(machine, filled) and can_reach(filled, at) }
}

// Whatever is typed in blank cells, or added to the ends of others, counts as filling in.
pub proof fn typing_is_filling(machine: Machine, filled: Machine) {
  require filled.start == machine.start and filled.events == machine.events
  require every spot: Spot {
    machine.cell(spot).size <= filled.cell(spot).size
      and every i, branch in machine.cell(spot) { filled.cell(spot)[i] == branch }
  }

  claim is_filling(machine, filled)
}
