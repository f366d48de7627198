// A test drive, which is the events that were sent by hand, after those of any log or problem that
// it began with.
import ./logs { Logged }
import ./machine { EventId, Machine }
import ./sifting { Sifted }
import ./walk { Walk }

pub data LogRun { ran_on: Machine, sifted: Sifted }

pub type Drive { pub readonly events: List<EventId>, pub readonly log: LogRun? = none }
  // A drive only speaks of a log while it begins with all of that log's steps.
  claim if @log is some(log) {
    log.sifted.kept.size <= @events.size and @events[..log.sifted.kept.size] == log.sifted.kept
  }

pub fn Drive.new() -> Drive { Drive { events: [] } }

pub fn Drive.of_log(machine: Machine, log: [Logged]) -> Drive {
  claim result.log is some(made) and made.ran_on == machine and result.events == made.sifted.kept

  sifted = sifting.sift(machine, log)
  Drive { events: sifted.kept, log: LogRun { ran_on: machine, sifted } }
}

// Takes over from a replay at one of its steps.
pub fn Drive.up_to(replayed: Walk, step: Size) -> Drive { Drive { events: replayed.history(step) } }

// The event takes the place of all that came after `step`.
pub fn Drive.send(edit self, machine: Machine, step: Size, event: EventId) {
  earlier = walk.along(machine, @events).history(step)
  if @log is some(log) and earlier.size < log.sifted.kept.size { @log = none }
  @events = earlier + [event]
}
