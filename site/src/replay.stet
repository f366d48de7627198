// The problem or test drive that's being replayed, and how far it has got. A replay follows the
// table as it is now, so an edit changes its path, or shows that the problem has gone.
import ./document
import ./grid_ids
import ./rules/drives { Drive }
import ./rules/first_warning
import ./rules/logs
import ./rules/machine { EventId, Rule, Spot }
import ./rules/problems { Fault }
import ./rules/track { Track }
import ./rules/walk { Walk }

const step_time = 900ms

pub type Subject = nothing | problem(Fault) | drive(Drive)

pub var subject = Subject.nothing
pub var is_playing = false

// With none, it's at the end, however long the path becomes.
var position: Size? = none

pub live is_drive = @subject is :drive(_)

pub live log_notes: List<Text> = if @subject is :drive(drive) and drive.log is some(log) {
  log.notes(document.chart)
} else {
  []
}

pub live entry = document.entries.first_where(listed => @subject == :problem(listed.fault))

pub live rule: Rule? =
  document.chart.machine.rules.first_where(it => @subject == :problem(:forbidden(it.id)))

pub live shown_walk: Walk? =
  events_of(@subject).map(events => walk.along(document.chart.machine, events))

pub live steps: Size = @shown_walk?.steps() else 0
pub live step: Size = min(@position else @steps, @steps)
pub live situation = @shown_walk?.after(@step)
pub live is_at_unhandled = @shown_walk is some(it) and it.is_stuck_by(@step)
pub live path: Track = @shown_walk.map(it => track.lay(document.chart, it, @step)) else Track()

fn events_of(shown: Subject) -> List<EventId>? {
  match shown {
    :nothing => none
    :problem(fault) => document.findings.problems.first_where(it => it.fault == fault)?.events
    :drive(drive) => drive.events
  }
}

pub fn show(fault: Fault) {
  @subject = :problem(fault)
  go_to(0)
  play()
}

pub fn start_drive() { show_drive(Drive()) }

pub fn drive_from_here() { show_drive(Drive.up_to(@shown_walk else return, @step)) }

// Goes on by hand from the step that's shown.
pub fn send_event(event: EventId) {
  :drive(so_far) = @subject else return
  var drive = copy so_far
  drive.send(document.chart.machine, @step, event)
  show_drive(drive)
}

// If the log is refused, whatever was being shown stays as it is.
pub fn drive_log(text: Str) fails logs.LogError {
  // These are the page's only ways to change the table or Undo.
  claim never uses document.change
  claim never uses document.replace_with
  claim never uses document.undo
  claim never uses document.redo

  machine = document.chart.machine
  drive = Drive.of_log(machine, logs.read(machine.events, text))
  @subject = :drive(drive)
  go_to(first_warning.find(machine, document.findings, drive.events) else drive.events.size)
}

fn show_drive(drive: Drive) {
  @subject = :drive(drive)
  go_to(drive.events.size)
}

pub fn close() {
  @subject = :nothing
  @is_playing = false
}

pub fn go_to(target: Size) {
  @is_playing = false
  move_to(target)
}

pub fn play() {
  if @step == @steps { move_to(0) }
  @is_playing = @steps > 0
}

pub fn pause() { @is_playing = false }

fn move_to(target: Size) {
  @position = if target < @steps { target } else { none }

  // On a screen that's too small for them all, each of these matters more than the one before.
  Window.scroll_into_view("player")
  Window.scroll_into_view("frame-{@step}")

  // At the start, it's the first step's cell that's brought into view.
  taken = max(@step - 1, 0)
  if @shown_walk is some(it) and it.events().get(taken) is some(event) {
    Window.scroll_into_view(grid_ids.cell(Spot { state: it.after(taken).state, event }))
  }
}

task advance {
  run while @is_playing
  restart on @subject

  while @step < @steps {
    await sleep(step_time)
    move_to(@step + 1)
  }

  @is_playing = false
}

task open_on_first_problem {
  restart on document.edition

  close()
  @position = none
  if document.entries.first() is some(first) { @subject = :problem(first.fault) }
}
