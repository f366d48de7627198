// Lays a walk over the grid, like tape on a warehouse floor. It runs along a state's row to the
// event that comes next, and then up or down that column to the state that the cell names.
import ./chart { Chart }
import ./machine { EventId, Situation, Spot, StateId }
import ./walk { Walk }

// Column 0 has the states' names.
pub data Square { row: Int, column: Int }

pub type Side = left | right | up | down

// Where two steps share a stretch of track, the stage that's later in this list is drawn.
pub type Stage = ahead | done | current

// Track from a square's corner to one of its sides. A tip is where a step's arrow ends.
pub data Arm { key side: Side, stage: Stage, is_tip: Bool = false }

// `steps` has the number of each step that uses the square's cell, from 1. `taken` has the
// position of each of the cell's branches that a step has taken so far.
pub data Piece { arms: List<Arm> = [], steps: List<Int> = [], taken: List<Size> = [] }

pub type Track = Map<Square, Piece>

pub fn stage_of(step: Int, shown: Int) -> Stage {
  if step < shown { :done } else if step == shown { :current } else { :ahead }
}

// Which of a cell's steps get their number drawn: the latest that have been played, and then the
// next. The narrowest cell has room for nine digits.
pub fn numbered(steps: [Int], shown: Int) -> List<Int> {
  claim result.size <= 3 and result.is_empty() == steps.is_empty()
  claim every step in result { steps.has(step) }
  claim if steps.has(shown) and every j in 0..steps.size {
    every i in 0..j { steps[i] < steps[j] }
  } {
    result.has(shown)
  }

  last = steps.last() else return []
  room = if last < 1_000 { 3 } else if last < 10_000 { 2 } else { 1 }
  latest = steps.find_last_where(step => step <= shown) else 0
  first = max(latest + 1 - room, 0)
  steps[first..min(first + room, steps.size)]
}

// `shown` is how many of the walk's steps have been played.
pub fn lay(chart: Chart, walk: Walk, shown: Size) -> Track {
  var track = Track()
  var at = Square { row: row_of(chart, walk.start.state), column: 0 }
  for index, event in walk.events() {
    step = index + 1
    cell = Square { row: at.row, column: column_of(chart, event) }
    join(edit track, at, cell, stage_of(step, shown), has_tip: false)
    edit piece = track.get_or_insert(cell, Piece {})
    piece.steps.push(step)
    if step <= shown and branch_taken(chart, walk.after(index), event) is some(branch) {
      piece.taken.push(branch)
    }

    at = Square { ..cell, row: row_of(chart, walk.after(step).state) }
    join(edit track, cell, at, stage_of(step, shown), has_tip: true)
  }

  // A walk that isn't stuck in a cell ends at the name of its last state.
  if walk.stuck_on is none {
    join(edit track, at, Square { ..at, column: 0 }, stage_of(walk.steps(), shown), has_tip: true)
  }

  track
}

fn branch_taken(chart: Chart, at: Situation, event: EventId) -> Size? {
  cell = chart.machine.cell(Spot { state: at.state, event })
  cell.find_where(branch => branch.test.are_met_by(at.flags))
}

fn row_of(chart: Chart, id: StateId) -> Int {
  chart.states.find_where(state => state.id == id) else panic("a walk stays within its chart")
}

fn column_of(chart: Chart, id: EventId) -> Int {
  1
    + (chart.machine.events.find_where(event => event.id == id)
      else panic("a walk has only real events"))
}

table Side.way(self) -> (Int, Int, Side) {
  :left  => (0, -1, :right)
  :right => (0, 1, :left)
  :up    => (-1, 0, :down)
  :down  => (1, 0, :up)
}

fn side_toward(from: Square, to: Square) -> Side {
  if from.row != to.row {
    return if to.row < from.row { :up } else { :down }
  }

  if to.column < from.column { :left } else { :right }
}

fn join(edit track: Track, from: Square, to: Square, stage: Stage, has_tip: Bool = false) {
  var at = from
  while at != to {
    side = side_toward(at, to)
    (rows, columns, opposite) = side.way()
    add_arm(edit track, at, Arm { side, stage })
    at = Square { row: at.row + rows, column: at.column + columns }
    add_arm(edit track, at, Arm { side: opposite, stage, is_tip: has_tip and at == to })
  }
}

fn add_arm(edit track: Track, square: Square, arm: Arm) {
  edit piece = track.get_or_insert(square, Piece {})
  match piece.arms.find_where(laid => laid.side == arm.side) {
    none => piece.arms.push(arm)
    some(at) => if Int(arm.stage) >= Int(piece.arms[at].stage) { piece.arms[at] = arm }
  }
}
