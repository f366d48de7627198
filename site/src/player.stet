// The strip under the grid, which steps through a replay.
import icons { Icon }
import ./document
import ./problem_list { KindIcon }
import ./replay
import ./rules/report { Entry }
import ./rules/story { Frame }
import ./rules/track
import ./rules/walk { Walk }

pub view Player() {
  if replay.shown_walk is some(walk) and replay.entry is some(entry) {
    <section class="player" aria-label="Replay" data-kind={entry.kind}>
      <header>
        <h2>
          <span class="kind"><KindIcon kind={entry.kind}/>{entry.kind.label}</span> " "
          {entry.title}
        </h2>
        <Controls/>
        <CloseButton/>
      </header>
      <Timeline walk={walk}/>
    </section>
  } else if replay.fault is not none {
    <Mended/>
  }
}

view Mended() {
  <section class="player mended" aria-label="Replay">
    <header>
      <h2 role="status">
        <Icon name={icons.circle_check}/>"No sequence of events shows that problem now."
      </h2>
      if document.entries.first() is some(next) {
        <button class="primary small" on.click={replay.show(next.fault)}>"Next problem"</button>
      }
      <CloseButton/>
    </header>
  </section>
}

view Controls() {
  <div class="controls">
    <button
      class="ghost icon"
      aria-label="Step back"
      disabled={replay.step == 0}
      on.click={replay.go_to(max(replay.step - 1, 0))}
    >
      <Icon name={icons.chevron_left}/>
    </button>
    <button
      class="primary small play"
      disabled={replay.steps == 0}
      on.click={if replay.is_playing { replay.pause() } else { replay.play() }}
    >
      if replay.is_playing {
        <Icon name={icons.pause}/> "Pause"
      } else {
        <Icon name={icons.play}/> "Play"
      }
    </button>
    <button
      class="ghost icon"
      aria-label="Step forward"
      disabled={replay.step == replay.steps}
      on.click={replay.go_to(replay.step + 1)}
    >
      <Icon name={icons.chevron_right}/>
    </button>
  </div>
}

view CloseButton() {
  <button class="ghost icon" aria-label="Close the replay" on.click={replay.close()}>
    <Icon name={icons.x}/>
  </button>
}

view Timeline(walk: Walk) {
  <ol class="frames">
    for frame in story.frames(document.chart, walk) { <FrameButton frame={frame}/> }
  </ol>
  <p class="sentence" role="status">
    {story.sentence(document.chart, walk, min(replay.step, walk.steps()))}
  </p>
}

view FrameButton(frame: Frame) {
  <li id="frame-{frame.step}" data-stage={track.stage_of(frame.step, replay.step)}>
    <button
      class="plain frame"
      aria-current={frame.step == replay.step}
      on.click={replay.go_to(frame.step)}
    >
      <span class="event">
        if frame.step > 0 { <b>"{frame.step}"</b> " " } {frame.event}
      </span>
      <strong>{frame.state else "unhandled"}</strong>
      <span class="flags">
        for flag in frame.flags { <span>{flag}</span> }
      </span>
    </button>
  </li>
}
