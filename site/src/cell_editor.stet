// The box in which a cell is typed. It says what it has understood, or what's wrong, at each key.
import widgets/floating
import ./cursor
import ./document
import ./rules/machine { Branch, Spot }
import ./rules/notation { CellError }
import ./rules/wording

const field_id: HtmlName = "cell-text"

type Reading = understood(List<Branch>) | refused(CellError)

fn reading_of(text: Str) -> Reading {
  Reading.understood(notation.read(document.chart, text)) catch error { Reading.refused(error) }
}

pub view CellEditor(spot: Spot, text: Str) {
  live reading = reading_of(text)

  fn press(key: KeyEvent) {
    if key.key is not "Enter" | "Tab" { return }
    if not cursor.keep() { return }
    key.prevent_default()
    if key.key == "Tab" {
      cursor.move(if key.shift { :back } else { :forward })
    }

    if key.key == "Enter" {
      cursor.move(if key.shift { :up } else { :down })
    }
  }

  task take_focus {
    Window.focus(field_id)
    Window.place_caret(field_id, text)
  }

  <floating.Panel
    id="cell-editor"
    anchor={:element("#{cursor.id_of(spot)}")}
    popup_class="editor-panel"
    blocks_page={true}
    on.dismiss={cursor.keep()}
  >
    <div class="editor" on.keydown.escape={cursor.cancel()}>
      <label for={field_id}>
        "When {document.chart.event_name(spot.event)} comes in {document.chart.state_name(spot.state)}"
      </label>
      <input
        id={field_id}
        autocomplete="off"
        autocapitalize="off"
        spellcheck="false"
        placeholder="Next state +flag -flag"
        aria-describedby="cell-reading"
        value={text}
        on.input={cursor.set_draft(value)}
        on.keydown={press(event)}
      />
      <div id="cell-reading" class="reading" role="status">
        match @reading {
          :understood(branches) => for i, line in wording.cell(document.chart, branches) key i {
            <p>{line}</p>
          }
          :refused(error) => <p class="danger">{error.explain()}</p>
        }
      </div>
      <footer>
        <button class="ghost small" on.click={cursor.cancel()}>"Cancel"</button>
        <button class="primary small" disabled={@reading is :refused(_)} on.click={cursor.keep()}>
          "Keep"
        </button>
      </footer>
    </div>
  </floating.Panel>
}
