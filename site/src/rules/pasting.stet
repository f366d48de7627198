// Fills a block of cells with rows of text from a spreadsheet.
import ./chart { Chart }
import ./machine { Spot }
import ./notation

pub data Refused { why: Text }

// The block's first cell goes at `top` and `left`. An empty text makes its cell blank.
pub fn pasted(chart: Chart, top: Size, left: Size, rows: [List<Text>]) -> Chart fails Refused {
  var changed = copy chart
  for down, row in rows {
    for across, text in row {
      state = chart.states.get(top + down) else fail too_large()
      event = chart.machine.events.get(left + across) else fail too_large()
      branches = notation.read(chart, text) catch error {
        fail Refused { why: "{event.name} in {state.name}: {error.explain()}" }
      }

      changed.set_cell(Spot { state: state.id, event: event.id }, branches)
    }
  }

  changed
}

fn too_large() -> Refused { Refused { why: "It runs past the edge of the table." } }
