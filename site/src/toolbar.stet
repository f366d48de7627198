// The line above the grid, which explains the selected cell and has the grid's own buttons.
import icons { Icon }
import ./cursor
import ./document
import ./forms/forms
import ./replay
import ./rules/machine { Branch }
import ./rules/sheet { Tile }

pub view Toolbar() {
  live tile = cursor.place.map(at => document.lines[at.line].tiles[at.column])

  <div class="toolbar">
    <div class="about">
      <Legend is_covered={@tile is not none}/>
      if @tile is some(selected) { <div class="picked"><Selection tile={selected}/></div> }
    </div>
    <span class="actions">
      <button class="ghost small" on.click={replay.start_drive()}>
        <Icon name={icons.gamepad_2}/>"Test drive"
      </button>
      <button class="small" aria-label="Add a state" on.click={forms.open(:state(none))}>
        <Icon name={icons.plus}/>"State"
      </button>
      <button class="small" aria-label="Add an event" on.click={forms.open(:event(none))}>
        <Icon name={icons.plus}/>"Event"
      </button>
    </span>
  </div>
}

view Legend(is_covered: Bool) {
  <p class="legend" class.covered={is_covered}>
    <span>"Pick a cell, and type what the robot does."</span>
    <span><i class="swatch gap"></i>"Blank, and can occur"</span>
    if document.is_unfinished {
      <span><i class="swatch so-far"></i>"Not reached so far"</span>
    }
    <span><i class="swatch unneeded"></i>"Can't occur"</span>
  </p>
}

view Selection(tile: Tile) {
  <p class="selection"><strong>{tile.title}</strong> " is {tile.mark.label}."</p>
  <button class="ghost small" on.click={cursor.begin(tile.spot, cursor.text_of(tile.spot))}>
    <Icon name={icons.pencil}/>"Edit"
  </button>
  if tile.mark is :gap {
    <button class="ghost small" on.click={cursor.set_cell(tile.spot, [Branch { action: :ignore }])}>
      <Icon name={icons.bell_off}/>"Ignore the event"
    </button>
  }
  if tile.mark is :gap | :partial {
    <button class="ghost small" on.click={replay.show(:unhandled(tile.spot))}>
      <Icon name={icons.play}/>"Show how"
    </button>
  }
}
