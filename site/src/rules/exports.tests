import ./model

// What a spreadsheet, or a reader of CSV, could take for something other than a name.
const pieces: List<Text> = [";", ",", "\"", "'", "=", "-", "+", "@", " ", "1", ".", "ż", "A"]

test "both downloads have the same fields, and just the blank cells are empty" (
  seed: u64,
  picks: List<u8>,
) {
  plain = model.draw(seed)
  var chart = plain.chart()
  name = picks.map(pick => pieces[Int(pick) % pieces.size]).join("")
  if not name.is_blank() { chart.put_event(none, name, machine.Pattern {}, []) }

  rows = csv.rows(as_csv(chart, ';'), ';')
  expect rows == csv.rows(as_csv(chart, ','), ',')
  expect rows[0][1..].map(field => csv.unescape_formula(field))
    == chart.machine.events.map(event => event.name)
  expect rows[1..].map(row => row[1..].map(field => field.is_empty()))
    == model.of(chart).cells.map(row => row.map(parts => parts.is_empty()))
}
