// Copies a cell, and pastes one or a whole block from a spreadsheet.
import extra/data_table/clipboard_text
import widgets/toasts
import ./cursor
import ./document
import ./rules/machine { Spot }
import ./rules/pasting

pub action copy_cell(spot: Spot) {
  restart if running

  if not await Clipboard.write(clipboard_text.write([[cursor.text_of(spot)]])) {
    toasts.show("This browser wouldn't copy it.")
  }
}

// Either every cell goes in, or none does.
pub fn paste(text: Str) {
  cursor.select_focused()
  corner = cursor.place else return
  if text.is_empty() { return }
  changed = pasting.pasted(
    document.chart,
    corner.line,
    corner.column,
    clipboard_text.read(text),
  ) catch refusal {
    toasts.show("Nothing was pasted. {refusal.why}", kind: :error, duration: 10s)
    return
  }

  document.change((edit chart) => chart = changed)
}
