// The table of states and events.
import browser
import fields
import icons { Icon }
import extra/data_table { Query }
import ./cell_editor { CellEditor }
import ./cursor
import ./document
import ./forms/forms
import ./grid_ids
import ./replay
import ./rules/machine { Event }
import ./rules/notation { Phrase }
import ./rules/sheet { Line, Tile }
import ./rules/track { Piece, Square }
import ./rules/wording
import ./tape { Tape }

pub data Heading { name: Text }
pub Heading is fields.Fields

// The corner's size is how far the headings reach over the cells that scroll.
var corner_width = 0.0
var corner_height = 0.0

fn measure_corner(corner: HTMLElement) {
  ResizeObserver(_ => {
    box = corner.get_bounding_client_rect()
    (@corner_width, @corner_height) = (box.width, box.height)
  }).observe(corner)
}

pub view Grid() {
  live events = document.chart.machine.events
  live columns = [data_table.column("name", "State", sortable: false)]
    + @events.map(event => data_table.column("event-{event.id}", event.name, has_data: false))
  live headings = document.lines.map(line => Heading { name: line.name })
  live table =
    data_table.table(@headings, row => row.name, @columns, Query { page_size: @headings.size })

  <data_table.Table
    table={@table}
    label="State table"
    cards={false}
    class="sheet pin-first"
    style.--corner-width="{@corner_width}px"
    style.--corner-height="{@corner_height}px"
  >
    view header(index, _) {
      if index == 0 {
        <th scope="col" class="corner" on.mount={measure_corner(element)}>"State"</th>
      } else if @events.get(index - 1) is some(event) {
        <EventHeading event={event}/>
      }
    }
    view body() {
      for row, line in document.lines {
        <tr>
          <StateHeading line={line} piece={replay.path.get(Square { row, column: 0 })}/>
          for at, tile in line.tiles {
            <Cell
              tile={tile}
              piece={replay.path.get(Square { row, column: at + 1 })}
              is_first={row == 0 and at == 0}
            />
          }
        </tr>
      }
    }
  </data_table.Table>
  if @events.is_empty() {
    <div class="empty first-steps">
      <h2>"What can happen to this robot?"</h2>
      <p>
        "Each event gets a column, such as “New order” or “Battery low”. Then type in each cell what the robot does."
      </p>
      <button class="primary" on.click={forms.open(:event(none))}>"Add the first event"</button>
    </div>
  }
  if cursor.selected is some(spot) and cursor.draft is some(text) {
    <CellEditor key={spot} spot={spot} text={text}/>
  }
}

view EventHeading(event: Event) {
  live limit = wording.when(document.chart, event.happens)

  <th scope="col">
    <button
      class="plain heading"
      aria-label="Edit event {event.name}"
      on.click={forms.open(:event(some(event.id)))}
    >
      <strong>{event.name}</strong>
      if not @limit.is_empty() { <small class="limit">"only {@limit}"</small> }
    </button>
  </th>
}

view StateHeading(line: Line, piece: Piece?) {
  live has_robot = replay.situation?.state == line.state

  <th scope="row" class.unreached={not line.is_reached} class.here={@has_robot}>
    <button
      class="plain heading"
      aria-label="Edit state {line.name}"
      on.click={forms.open(:state(some(line.state)))}
    >
      <strong>{line.name}</strong>
      <span class="tags">
        if line.is_start { <small>"start"</small> }
        if line.is_idle { <small>"idle"</small> }
        if not line.is_reached {
          <small>
            if line.is_ruled_out { "never reached" } else { "not reached so far" }
          </small>
        }
        if line.breaks_rule { <small class="forbidden">"breaks a rule"</small> }
        if line.is_stranded { <small class="stranded">"no way back"</small> }
      </span>
    </button>
    if piece is some(laid) { <Tape piece={laid}/> }
    if @has_robot {
      <span class="robot" role="img" aria-label="The robot is here"><Icon name={icons.bot}/></span>
    }
  </th>
}

view Cell(tile: Tile, piece: Piece?, is_first: Bool) {
  live is_selected = cursor.selected == tile.spot

  <td id={grid_ids.cell(tile.spot)} data-mark={tile.mark}>
    <button
      id={grid_ids.tile(tile.spot)}
      class="plain tile"
      aria-label={tile.title}
      aria-description={tile.description()}
      aria-current={@is_selected}
      tabindex={if @is_selected or (is_first and cursor.selected is none) { 0 } else { -1 }}
      on.click={cursor.click(tile.spot)}
      on.keydown={if cursor.press(tile.spot, event) { event.prevent_default() }}
    >
      for i, phrase in tile.phrases key i {
        <Branch phrase={phrase} is_taken={piece?.taken.has(Size(i)) else false}/>
      }
      if tile.mark is :gap | :partial {
        <span class="gap">
          <Icon name={icons.circle_help}/>
          if tile.mark is :gap { "unhandled" } else { "else unhandled" }
        </span>
      }
    </button>
    if piece is some(laid) { <Tape piece={laid}/> }
  </td>
}

// Where a cell has a choice, a replay marks the branch that it took.
view Branch(phrase: Phrase, is_taken: Bool) {
  <span class="branch" class.taken={is_taken and not phrase.guard.is_empty()}>
    if not phrase.guard.is_empty() { <i>{phrase.guard}</i> " " }
    <b class.ignore={phrase.is_ignore}>{phrase.target}</b>
    for change in phrase.changes key change.flag {
      " "
      <span class="change" class.off={not change.is_on}>{change.text()}</span>
    }
  </span>
}
