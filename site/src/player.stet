// The strip under the grid, which steps through a replay.
import icons { Icon }
import ./document
import ./forms/forms
import ./problem_list { KindIcon }
import ./replay
import ./rules/report { Entry }
import ./rules/story { Frame }
import ./rules/track
import ./rules/walk { Walk }
import ./rules/wording

pub view Player() {
  if replay.shown_walk is some(walk) {
    <section id="player" class="player" aria-label="Replay" data-kind={replay.entry?.kind}>
      <header>
        if replay.is_drive {
          <DriveHeading/>
        } else if replay.entry is some(entry) {
          <ProblemHeading entry={entry}/>
        }
        <Controls/>
        <CloseButton/>
      </header>
      if replay.is_drive { <EventButtons/> }
      <Timeline walk={walk}/>
      if replay.is_drive and replay.is_at_unhandled {
        <p class="stuck warning" role="status">"Fill in the cell, or step back, to go on."</p>
      }
      if not replay.log_notes.is_empty() {
        <p class="log-notes" role="status">{replay.log_notes.join(" ")}</p>
      }
    </section>
  } else if replay.subject is :problem(_) {
    <ProblemGone/>
  }
}

view ProblemHeading(entry: Entry) {
  <h2>
    <span class="kind"><KindIcon kind={entry.kind}/>{entry.kind.label}</span> " "
    {entry.title}
  </h2>
  <button class="ghost small" on.click={replay.drive_from_here()}>
    <Icon name={icons.gamepad_2}/>"Drive from here"
  </button>
}

view DriveHeading() {
  <h2 class="short">"Test drive"</h2>
  <button class="ghost small" on.click={forms.open(:log)}>
    <Icon name={icons.clipboard_paste}/>"Paste a log"
  </button>
  <button class="ghost small" on.click={replay.start_drive()}>
    <Icon name={icons.rotate_ccw}/>"Start over"
  </button>
}

view EventButtons() {
  live machine = document.chart.machine

  <div class="sending" role="group" aria-label="Send an event">
    <span class="muted">
      if @machine.events.is_empty() { "There are no events to send yet." } else { "Send" }
    </span>
    for known in @machine.events {
      <button
        class="small"
        aria-label="Send {known.name}"
        disabled={
          replay.is_at_unhandled
            or not (replay.situation is some(at) and @machine.can_happen(at, known.id))
        }
        on.click={replay.send_event(known.id)}
      >
        {known.name}
      </button>
    }
  </div>
}

// While the table is unfinished, the problem may only be hidden behind an unhandled event.
view ProblemGone() {
  <section
    class="player"
    class.mended={not document.is_unfinished}
    class.so-far={document.is_unfinished}
    aria-label="Replay"
  >
    <header>
      <h2 role="status">
        if document.is_unfinished {
          <KindIcon kind={:unhandled}/>
          <span>"No sequence of events shows that problem so far."</span> " "
          <span class="remaining">{wording.remaining(document.unhandled_count)}</span>
        } else {
          <Icon name={icons.circle_check}/>"No sequence of events shows that problem now."
        }
      </h2>
      if document.entries.first() is some(next) {
        <button class="primary small" on.click={replay.show(next.fault)}>"Next problem"</button>
      }
      <CloseButton/>
    </header>
  </section>
}

view Controls() {
  <div class="controls">
    <button
      class="ghost icon"
      aria-label="Step back"
      disabled={replay.step == 0}
      on.click={replay.go_to(max(replay.step - 1, 0))}
    >
      <Icon name={icons.chevron_left}/>
    </button>
    <button
      class="primary small play"
      disabled={replay.steps == 0}
      on.click={if replay.is_playing { replay.pause() } else { replay.play() }}
    >
      if replay.is_playing {
        <Icon name={icons.pause}/> "Pause"
      } else {
        <Icon name={icons.play}/> "Play"
      }
    </button>
    <button
      class="ghost icon"
      aria-label="Step forward"
      disabled={replay.step == replay.steps}
      on.click={replay.go_to(replay.step + 1)}
    >
      <Icon name={icons.chevron_right}/>
    </button>
  </div>
}

view CloseButton() {
  <button class="ghost icon" aria-label="Close the replay" on.click={replay.close()}>
    <Icon name={icons.x}/>
  </button>
}

view Timeline(walk: Walk) {
  <ol class="frames">
    for frame in story.frames(document.chart, walk, replay.rule) { <FrameButton frame={frame}/> }
  </ol>
  <p class="telling" role="status">
    <span class="sentence">{story.sentence(document.chart, walk, replay.step)}</span>
    for i, warning in story.warnings(document.chart, document.findings, walk, replay.step) key i {
      " " <strong data-kind={warning.kind}>{warning.text}</strong>
    }
  </p>
}

view FrameButton(frame: Frame) {
  <li id="frame-{frame.step}" data-stage={track.stage_of(frame.step, replay.step)}>
    <button
      class="plain frame"
      aria-current={frame.step == replay.step}
      on.click={replay.go_to(frame.step)}
    >
      <span class="event">
        if frame.step > 0 { <b>"{frame.step}"</b> " " } {frame.event}
      </span>
      <strong>{frame.state else "unhandled"}</strong>
      <span class="flags">
        for flag in frame.flags { <span>{flag}</span> }
        if frame.is_in_force { <em class="in-force">"rule in force"</em> }
      </span>
    </button>
  </li>
}
