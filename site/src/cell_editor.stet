// The box in which a cell is typed. It says what it has understood, or what's wrong, at each key.
import icons { Icon }
import widgets/combobox
import widgets/floating
import ./cursor
import ./document
import ./grid_ids
import ./leaving { AskBeforeLeaving }
import ./rules/completion
import ./rules/flags
import ./rules/machine { Branch, Spot }
import ./rules/names { NameError }
import ./rules/notation { CellError }
import ./rules/wording

const field_id: HtmlName = "cell-text"

type Reading = understood(List<Branch>) | refused(CellError)

fn reading_of(text: Str) -> Reading {
  Reading.understood(notation.read(document.chart, text)) catch error { Reading.refused(error) }
}

fn resume_typing() {
  Window.focus(field_id)
  Window.place_caret(field_id, cursor.draft else "")
}

fn complete(text: Str) {
  cursor.set_draft(text)
  resume_typing()
}

pub view CellEditor(spot: Spot, text: Str) {
  live reading = reading_of(text)
  live offered = completion.completions(document.chart, text)
  live list = combobox.choices(@offered, mode: :always_open, on.pick: complete(value.text))

  fn press(key: KeyEvent) {
    if key.key is "Enter" | "Tab" and cursor.keep() {
      key.prevent_default()
      if key.key == "Tab" {
        cursor.move(if key.shift { :back } else { :forward })
      }

      if key.key == "Enter" {
        cursor.move(if key.shift { :up } else { :down })
      }
    } else if key.key == "Tab" and key.shift {
      // The page is blocked for the keyboard as it is for the mouse, so the focus stays in here.
      key.prevent_default()
    } else if key.key is "Enter" | "ArrowUp" | "ArrowDown" {
      _ = @list.press(key)
    }
  }

  task take_focus { resume_typing() }

  if text != cursor.text_of(spot) { <AskBeforeLeaving/> }
  <floating.Panel
    id="cell-editor"
    anchor={:element("#{grid_ids.tile(spot)}")}
    popup_class="editor-panel"
    blocks_page={true}
    on.dismiss={if not cursor.keep() { resume_typing() }}
  >
    <div class="editor" on.keydown.escape={cursor.cancel()}>
      <label for={field_id}>
        "When {document.chart.event_name(spot.event)} comes in {document.chart.state_name(spot.state)}"
      </label>
      <input
        id={field_id}
        role="combobox"
        autocomplete="off"
        autocapitalize="off"
        spellcheck="false"
        placeholder="Next state +flag -flag"
        aria-describedby="cell-reading"
        aria-expanded={@list.is_showing}
        aria-controls={@list.id}
        aria-activedescendant={@list.active_id}
        value={text}
        on.input={
          cursor.set_draft(value)
          @list.start_over()
        }
        on.keydown={press(event)}
      />
      <combobox.Listbox list={@list}>
        view row(choice) { {choice.name} }
      </combobox.Listbox>
      <div id="cell-reading" class="reading" role="status">
        match @reading {
          :understood(branches) => for i, line in wording.cell(document.chart, branches) key i {
            <p>{line}</p>
          }
          :refused(error) => <p class={if @offered.is_empty() { "danger" } else { "muted" }}>
            {error.explain()}
          </p>
        }
      </div>
      <footer>
        <AddMissingName text={text}/>
        <button
          class="ghost small end"
          on.click={cursor.cancel()}
          on.keydown.tab.prevent={resume_typing()}
        >
          "Cancel"
        </button>
        <button class="primary small" disabled={@reading is :refused(_)} on.click={cursor.keep()}>
          "Keep"
        </button>
      </footer>
    </div>
  </floating.Panel>
}

// A name that isn't known may be a slip, so it's only added when someone asks.
view AddMissingName(text: Str) {
  match completion.error_so_far(document.chart, text) {
    some(:unknown_state(name)) if names.is_valid(:state, name) => <button
      class="small"
      on.click={add_state(name)}
    >
      <Icon name={icons.plus}/>"Add it as a state"
    </button>
    some(:unknown_flag(name))
      if names.is_valid(:flag, name) and document.chart.flags.size < flags.max_flags => <button
        class="small"
        on.click={add_flag(name)}
      >
        <Icon name={icons.plus}/>"Add it as a flag"
      </button>
    else => {}
  }
}

fn add_state(name: Str) {
  document.change((edit chart) => { chart.add_state(name) })
  resume_typing()
}

fn add_flag(name: Str) {
  document.change((edit chart) => { chart.add_flag(name) })
  resume_typing()
}
