// The problem or test drive that's being replayed, and how far it has got. A replay follows the
// table as it is now, so an edit changes its path, or shows that the problem has gone.
import ./document
import ./rules/logs
import ./rules/machine { EventId, Machine, Rule }
import ./rules/problems { Fault }
import ./rules/sifting { Sifted }
import ./rules/story
import ./rules/track { Track }
import ./rules/walk { Walk }

const step_time = 900ms

pub type Subject = nothing | problem(Fault) | drive(List<EventId>)

pub var subject = Subject.nothing
pub var is_playing = false

// With none, it's at the end, however long the path becomes.
var position: Size? = none

// The log that the test drive began with, if any, and the table that it was run on.
var log_run: (Machine, Sifted)? = none

pub live log_notes: List<Text> =
  @log_run.map(((ran_on, sifted)) => story.log_notes(document.chart, ran_on, sifted)) else []

pub live entry = document.entries.first_where(listed => @subject == :problem(listed.fault))

pub live rule: Rule? =
  document.chart.machine.rules.first_where(it => @subject == :problem(:forbidden(it.id)))

pub live shown_walk: Walk? =
  events_of(@subject).map(events => walk.along(document.chart.machine, events))

pub live steps: Size = @shown_walk?.steps() else 0
pub live step: Size = min(@position else @steps, @steps)
pub live situation = @shown_walk?.after(@step)
pub live path: Track = @shown_walk.map(it => track.lay(document.chart, it, @step)) else Track()

fn events_of(shown: Subject) -> List<EventId>? {
  match shown {
    :nothing => none
    :problem(fault) => document.findings.problems.first_where(it => it.fault == fault)?.events
    :drive(events) => events
  }
}

pub fn show(fault: Fault) {
  @subject = :problem(fault)
  @log_run = none
  go_to(0)
  play()
}

pub fn start_drive() {
  @log_run = none
  drive([])
}

// Goes on by hand from the step that's shown.
pub fn drive_on(next: [EventId]) { drive((@shown_walk else return).history(@step) + next) }

// If the log is refused, whatever was being shown stays as it is.
pub fn drive_log(text: Str) fails logs.LogError {
  // These are the page's only ways to change the table or Undo.
  claim never uses document.change
  claim never uses document.replace_with
  claim never uses document.step_back
  claim never uses document.step_forward

  machine = document.chart.machine
  sifted = sifting.sift(machine, logs.read(machine.events, text))
  kept = walk.along(machine, sifted.kept)
  @subject = :drive(sifted.kept)
  @log_run = (machine, sifted)
  go_to(story.first_warned(machine, document.findings, kept) else kept.steps())
}

fn drive(events: List<EventId>) {
  @subject = :drive(events)
  go_to(events.size)
}

pub fn close() {
  @subject = :nothing
  @log_run = none
  @is_playing = false
}

pub fn go_to(target: Size) {
  @is_playing = false
  move_to(target)
}

pub fn play() {
  if @step == @steps { move_to(0) }
  @is_playing = @steps > 0
}

pub fn pause() { @is_playing = false }

fn move_to(target: Size) {
  @position = if target < @steps { target } else { none }
  Window.scroll_into_view("frame-{@step}")

  // At the start, it's the first step's cell that's brought into view.
  taken = max(@step - 1, 0)
  if @shown_walk is some(it) and it.events().get(taken) is some(event) {
    Window.scroll_into_view("cell-{it.after(taken).state}-{event}")
  }
}

task advance {
  run while @is_playing
  restart on @subject

  while @step < @steps {
    await sleep(step_time)
    move_to(@step + 1)
  }

  @is_playing = false
}

task open_on_first_problem {
  restart on document.edition

  close()
  @position = none
  if document.entries.first() is some(first) { @subject = :problem(first.fault) }
}
