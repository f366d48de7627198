// A test drive, which is the events that were sent by hand, after those of any log or problem that
// it began with.
import ./log_runs { LogRun }
import ./logs { Logged }
import ./machine { EventId, Machine }
import ./runs { run }
import ./sifting
import ./walk { Walk }

pub type Drive { pub readonly events: List<EventId>, pub readonly log: LogRun? = none }
  // A drive only speaks of a log while it begins with all of that log's steps.
  claim if @log is some(log) {
    log.sifted.kept.size <= @events.size and @events[..log.sifted.kept.size] == log.sifted.kept
  }

pub fn Drive.new() -> Drive { Drive { events: [] } }

pub fn Drive.of_log(machine: Machine, log: [Logged]) -> Drive {
  claim if sifting.sift(machine, log) returns left {
    result.events == left.kept and result.log == LogRun { ran_on: machine, sifted: left }
  }

  sifted = sifting.sift(machine, log)
  Drive { events: sifted.kept, log: LogRun { ran_on: machine, sifted } }
}

// Takes over from a replay at one of its steps.
pub fn Drive.up_to(replayed: Walk, step: Size) -> Drive {
  require step <= replayed.steps()
  claim result.events == replayed.events()[..step] and result.log is none

  Drive { events: replayed.events()[..step] }
}

// The event takes the place of all that came after `step`, if the robot gets that far.
pub fn Drive.send(edit self, machine: Machine, step: Size, event: EventId) {
  require step <= @events.size

  // No step up to that one is lost, and nothing follows one that's unhandled.
  spec so_far = old @events[..step]
  claim if run(machine, machine.first_situation(), so_far) is none {
    identical(self, old self)
  } else {
    @events == so_far + [event]
  }

  // It stays a log's drive unless the event takes the place of one of the log's steps.
  claim if old @log is some(log) and step >= log.sifted.kept.size { @log == old @log }

  if walk.along(machine, @events[..step]).is_stuck_by(step) { return }
  if @log is some(log) and step < log.sifted.kept.size { @log = none }
  @events = @events[..step] + [event]
}
