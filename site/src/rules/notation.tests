import unicode
import ./machine { StateId }
import ./names { NameError }

fn robot() -> Chart {
  var chart = Chart("Robot")
  for name in ["To dock", "E-stop", "Ładowanie"] { chart.add_state(name) }
  for name in ["loaded", "low battery"] { chart.add_flag(name) }
  chart
}

fn retyped(text: Str) -> Text { write(robot(), read(robot(), text)) }

expect read(robot(), "if loaded and not low battery: To dock -loaded +low battery; else ignore")
  == [
    Branch {
      test: Settings { on: 1, off: 2 },
      action: :move(Move { to: StateId(1), changes: Settings { on: 2, off: 1 } }),
    },
    Branch { action: :ignore },
  ]

expect retyped("  to  DOCK+Loaded, −low battery") == "To dock +loaded -low battery"
expect retyped("e-stop - loaded") == "E-stop -loaded"
expect retyped("łADOWANIE") == "Ładowanie"
expect retyped("+loaded") == "stay +loaded"

expect retyped("IF loaded:Idle; else if low battery: stay; else: ignore;")
  == "if loaded: Idle; if low battery: stay; else ignore"

expect retyped(" ; ") == ""

expect retyped("To dok") fails CellError.unknown_state("To dok")
expect retyped("Idle +heavy") fails CellError.unknown_flag("heavy")
expect retyped("Idle +loaded -loaded") fails CellError.both_ways("loaded")
expect retyped("Idle +") fails CellError.no_flag
expect retyped("if : Idle") fails CellError.no_flag
expect retyped("if not and loaded: Idle") fails CellError.no_flag
expect retyped("if loaded Idle") fails CellError.no_colon
expect retyped("if loaded:") fails CellError.no_action
expect retyped("else") fails CellError.no_action
expect retyped("ignore +loaded") fails CellError.ignore_with_changes
expect retyped("Idle; if loaded: stay") fails CellError.after_catch_all

// Names are made of these, so that they often look like other parts of a cell.
const pieces: List<Text> = [
  "if",
  "else",
  "not",
  "and",
  "stay",
  "ignore",
  "IF",
  "a",
  "Ż",
  " ",
  " ",
  "-",
  "+",
  "−",
  ":",
  ";",
  ",",
  "\u{a0}",
]

type Piece = Int where 0 <= it < 18
type Few = List<Piece> where it.size <= 4

fn joined(chosen: [Piece]) -> Text { chosen.map(piece => pieces[piece]).join("") }

test "a cell reads back as it was, whatever names are accepted" (state: Few, flag: Few) {
  var chart = robot()
  _ = chart.rename_state(StateId(1), joined(state)) catch NameError(_) {}
  _ = chart.rename_flag(0, joined(flag)) catch NameError(_) {}
  for settings in [Settings { on: 1, off: 2 }, Settings { on: 2, off: 1 }] {
    action = Action.move(Move { to: StateId(1), changes: settings })
    cell = [Branch { test: settings, action }, Branch { action }]
    expect read(chart, write(chart, cell)) == cell
    expect read(chart, write(chart, cell[1..])) == cell[1..]
  }
}

test "any text is either refused or read, and ignores only if it says so" (chosen: List<Piece>) {
  text = joined(chosen)
  branches = read(robot(), text) catch CellError(_) { return }
  expect read(robot(), write(robot(), branches)) == branches
  expect text.contains("ignore") or not branches.any(branch => branch.action is :ignore)
}

fn plain_words_of(text: Str) -> List<Text> {
  apart = text.replace(",", " ").replace(":", " : ").replace("+", " + ").replace("−", " - ")
  unicode.words(apart).flat_map(word => {
    split: List<Text> = if word.starts_with("-") and word != "-" {
      ["-", word[1..]]
    } else {
      [word]
    }

    split
  })
}

test "a cell's words are those that replacing and splitting give" (chosen: List<Piece>, end: Text) {
  text = joined(chosen) + end
  expect words_of(text) == plain_words_of(text)
}
