// The problem that's being replayed, and how far it has got. A replay follows the table as it is
// now, so an edit changes its path, or shows that the problem has gone.
import ./document
import ./rules/problems { Fault }
import ./rules/track { Track }
import ./rules/walk { Walk }

const step_time = 900ms

pub var fault: Fault? = none
pub var is_playing = false

// With none, it's at the end, however long the path becomes.
var position: Size? = none

pub live entry = document.entries.first_where(listed => listed.fault == @fault)

pub live shown_walk: Walk? = document.findings.problems
  .first_where(problem => problem.fault == @fault)
  .map(problem => walk.along(document.chart.machine, problem.events))

pub live steps: Size = @shown_walk?.steps() else 0
pub live step: Size = min(@position else @steps, @steps)
pub live situation = @shown_walk?.after(@step)
pub live path: Track = @shown_walk.map(it => track.lay(document.chart, it, @step)) else Track()

pub fn show(chosen: Fault) {
  @fault = chosen
  go_to(0)
  play()
}

pub fn close() {
  @fault = none
  @is_playing = false
}

pub fn go_to(target: Size) {
  @is_playing = false
  move_to(target)
}

pub fn play() {
  if @step == @steps { move_to(0) }
  @is_playing = @steps > 0
}

pub fn pause() { @is_playing = false }

fn move_to(target: Size) {
  @position = if target < @steps { target } else { none }
  Window.scroll_into_view("frame-{@step}")
  if @shown_walk is some(it) and it.events().get(max(@step - 1, 0)) is some(event) {
    Window.scroll_into_view("cell-{it.after(max(@step - 1, 0)).state}-{event}")
  }
}

task advance {
  run while @is_playing
  restart on @fault

  while @step < @steps {
    await sleep(step_time)
    move_to(@step + 1)
  }

  @is_playing = false
}

task open_on_first_problem {
  restart on document.edition

  (@fault, @position, @is_playing) = (document.entries.first()?.fault, none, false)
}
