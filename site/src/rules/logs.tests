import ./machine { Event, EventId }

const known: List<Text> = ["New order", "Łańcuch", "Up", "Down", "Up → Down", "\u{200b}"]

// Each event's position in `known`, and its line.
fn read_known(text: Str) -> List<(Int, Int)> {
  events = List.filled_by(known.size, at => Event { id: EventId(at), name: known[at] })
  read(events, text).map(logged => (Int(logged.event), logged.line))
}

test "case, extra spaces and empty lines don't matter, but every line is counted" {
  expect read_known("  new   ORDER \n\n \t\nłAŃCUCH\r\nNew\u{a0}order\n")
    == [(0, 1), (1, 4), (0, 5)]
  expect read_known("\u{feff}Łan\u{301}cuch") == [(1, 1)]
}

test "a line is one name if it can be, and otherwise several" {
  expect read_known("up  →  down") == [(4, 1)]
  expect read_known("Down → Up\nUp → Down → Up\nUp→Down")
    == [(3, 1), (2, 1), (2, 2), (3, 2), (2, 2), (2, 3), (3, 3)]
  expect read_known("Up →\n→ Down → → Up") == [(2, 1), (3, 2), (2, 2)]
}

test "an empty line isn't taken for an event whose name can't be seen" {
  expect read_known("\n\u{200b}\n \n\u{200d}\nUp") == [(5, 2), (2, 5)]
}

test "the first unknown name is refused, with its line" {
  expect read_known("New order\n\nArived\nFire") fails LogError.unknown("Arived", 3)
  expect read_known("Up\nUp →  Bin   LOST → Fire") fails LogError.unknown("Bin LOST", 2)
  expect read_known("Up -> Down") fails LogError.unknown("Up -> Down", 1)
}

test "a log with no names is refused" {
  expect read_known(each("", " \n\n\t \n", " → ")) fails LogError.empty
  expect read([], "\n") fails LogError.empty
}

type Plain = Int where 0 <= it < 4

test "any lines of names are read back in order" (lines: List<List<Plain>>) {
  var text = "Up", expected: List<(Int, Int)> = [(2, 1)]
  for index, line in lines {
    text += "\n" + line.map(at => known[at].upper_ascii()).join("→")
    for at in line { expected.push((at, index + 2)) }
  }

  expect read_known(text) == expected
}
