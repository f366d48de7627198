// The part of a replay's path that lies in one square of the grid.
import ./replay
import ./rules/track { Piece }

pub view Tape(piece: Piece) {
  <span class="tape" aria-hidden="true">
    for arm in piece.arms {
      <span class="arm" class.tip={arm.is_tip} data-side={arm.side} data-stage={arm.stage}></span>
    }
    <span class="markers">
      for step in track.numbered(piece.steps, replay.step) {
        <span class="marker" data-stage={track.stage_of(step, replay.step)}>"{step}"</span>
      }
    </span>
  </span>
}
