// Which cell is selected, and what's being typed in it.
import extra/data_table/cells { Cell }
import ./clipboard
import ./document
import ./grid_ids
import ./replay
import ./rules/machine { Branch, Spot }
import ./rules/notation

const page_rows = 8

var chosen: Spot? = none

// What has been typed for the selected cell, while its editor is open.
pub var draft: Text? = none

// The chosen cell's row or column may have gone since.
pub live place: Cell? = place_of(@chosen)
pub live selected: Spot? = if @place is none { none } else { @chosen }
pub live is_editing = @draft is not none and @selected is not none

task forget_for_another_chart {
  restart on document.edition

  (@chosen, @draft) = (none, none)
}

fn place_of(spot: Spot?) -> Cell? {
  Spot { state, event } = try spot
  Cell {
    line: try document.chart.states.find_where(it => it.id == state),
    column: try document.chart.machine.events.find_where(it => it.id == event),
  }
}

pub fn text_of(spot: Spot) -> Text {
  notation.write(document.chart, document.chart.machine.cell(spot))
}

pub fn select(spot: Spot) {
  @chosen = spot
  @draft = none
  Window.focus(grid_ids.tile(spot))
}

// The focus can come to a cell without selecting it, as by Tab or a right click.
pub fn select_focused() {
  (id, _) = Window.find(".tile", "id").first_where(((_, has_focus)) => has_focus) else return
  for line in document.lines {
    if line.tiles.first_where(tile => grid_ids.tile(tile.spot) == id) is some(tile) {
      select(tile.spot)
    }
  }
}

pub fn begin(spot: Spot, text: Str) {
  @chosen = spot
  @draft = text

  // A replay that went on playing could scroll the cell away.
  replay.pause()
}

// The first click selects a cell, and the next one opens it, so a double click or tap does both.
pub fn click(spot: Spot) {
  if @selected == spot { begin(spot, text_of(spot)) } else { select(spot) }
}

pub fn set_draft(text: Str) { @draft = text }

pub fn cancel() { select(copy (@selected else return)) }

// Returns false, and leaves the editor open, if the text can't be read.
pub fn keep() -> ignorable Bool {
  spot = copy (@selected else return false)
  branches = notation.read(document.chart, @draft else return false) catch notation.CellError(_) {
    return false
  }

  set_cell(spot, branches)
  true
}

pub fn set_cell(spot: Spot, branches: [Branch]) {
  document.change((edit chart) => chart.set_cell(spot, branches))
  select(spot)
}

pub fn move(how: cells.Move) {
  (states, events) = (document.chart.states, document.chart.machine.events)
  to = (@place else return).after(
    how,
    Cell { line: states.size - 1, column: events.size - 1 },
    page_rows,
  )
  spot = Spot { state: states[to.line].id, event: events[to.column].id }
  select(spot)
  Window.scroll_into_view(grid_ids.cell(spot))
}

// Does what a key does in a spreadsheet, and returns false if the key means nothing here.
pub fn press(spot: Spot, key: KeyEvent) -> Bool {
  if @is_editing {
    // A quick typist's second key can come before the editor has taken the focus.
    if is_typing(key) { @draft = "{@draft else ""}{key.key}" }
  } else if cells.move_for(key.key, key.ctrl or key.meta, false) is some(how) {
    select(spot)
    move(how)
  } else if key.key is "Enter" | "F2" | " " {
    begin(spot, text_of(spot))
  } else if key.key is "Delete" | "Backspace" {
    set_cell(spot, [])
  } else if key.key == "c" and not is_typing(key) {
    clipboard.copy_cell(spot)
  } else if is_typing(key) {
    begin(spot, key.key)
  } else {
    return false
  }

  true
}

// Polish letters are typed with AltGr, which some systems report as Control and Alt together.
fn is_typing(key: KeyEvent) -> Bool {
  key.key.char_count() == 1 and not key.meta and (key.alt or not key.ctrl)
}
