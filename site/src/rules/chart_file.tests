import random
import ../examples
import ./model
import ./problems
import ./report

fn changed(from: Str, to: Str) -> Chart { read(write(examples.picking_robot()).replace(from, to)) }

fn refusal(from: Str, to: Str) -> Text {
  _ = changed(from, to) catch e { return e.why }
  "It was accepted."
}

test "a chart reads back from its file" {
  var chart = examples.picking_robot()
  chart.set_start(chart.states[8].id)
  chart.set_idle(chart.states[5].id)
  chart.rename_state(chart.states[0].id, "Czeka \"na\" zlecenie")
  expect read(write(chart)) == chart
}

test "a file that was damaged by hand is refused, with the reason" {
  expect refusal(`"Idle -low"`, `"Idel"`)
    == "The cell for Charged in Charging can't be read. There's no state called “Idel”."
  expect refusal(`"start": "Idle"`, `"start": "Boot"`) == "There's no state called “Boot”."
  expect refusal(`"when": "loaded"`, `"when": "heavy"`) == "There's no flag called “heavy”."
  expect refusal(`"Charged": `, `"Full": `) == "There's no event called “Full”."
  expect refusal(`"Halted"`, `"idle"`)
    == "The name “idle” won't do. There's already one called “Idle”."
  expect refusal(`"flags": [`, `"flags": ["a", "b", "c", "d", "e", "f", "g",`)
    == "It has more than 8 flags."
  expect refusal(`"only_if"`, `"only_fi"`).starts_with("It isn't a state table")
}

test "a rule's events are read by name, and one that's unknown or in both lists is refused" {
  chart = changed(`"after": []`, `"after": ["Obstacle", " charged", "OBSTACLE"]`)
  expect of(chart).rules[0].after == ["Obstacle", "Charged"]
  expect refusal(`"after": []`, `"after": ["Fire"]`) == "There's no event called “Fire”."
  expect refusal(`"until": []`, `"until": ["Fire"]`) == "There's no event called “Fire”."
  expect read(
    write(chart).replace(`"until": []`, `"until": ["Arrived", "charged "]`)
  ) fails Unreadable { why: "A rule has “Charged” in both “after” and “until”." }
}

test "a file that gives a cell twice is refused, however the second is spelled" {
  expect refusal(`"Charged": `, `"charged": "ignore", "Charged": `)
    == "The row for Charging has “Charged” twice."
  expect refusal(`"Charging": {`, `"CHARGING ": {"Charged": "ignore"}, "Charging": {`)
    == "It has two rows for “Charging”."
}

const sample: [u8] = embed "../examples/picking-robot.json"

// A thorough run also tries this with the sample damaged.
test "a real file opens, and downloads as the same table" {
  chart = read(sample)
  expect chart.states.size == 9 and model.of(read(write(chart))) == model.of(chart)
}

test "a download opens again, whatever its text has that looks like an escape" {
  start = each("", "\\", "\\\\", "\"", "🤖")
  end = each("ud83e", "\\ud83e", "\\udd16", "\\ud83e\\udd16", "\u{10ffff}", "\u{d7ff}\u{e000}")
  var chart = Chart(start + end)
  chart.add_state(start + end)
  chart.put_rule(none, Pattern {}, end + start)
  expect read(write(chart)) == chart
}

test "no file makes the reader panic" (file: ChartFile) {
  _ = file.open() catch Unreadable(_) { return }
}

test "a state can't have a name that would make the cells that go to it look blank" {
  name = each("\u{200b}", "\u{200d}", "\u{2060} \u{200c}")
  was = examples.picking_robot()
  var chart = copy was
  expect chart.rename_state(was.states[1].id, name) fails NameError.blank
  expect chart.add_state(name) fails NameError.blank
  chart.rename_state(was.states[1].id, "{name}Półka")
  expect_to_reopen(chart, was)
}

// Names are made of these. They look like the other parts of a cell, or like each other, or can't
// be seen, or need escaping in JSON.
const pieces: List<Text> = concat([
  "if|else|not|and|stay|ignore|IF|ſtay|Idle|S1|f0|E0|a|A|Ż|z\u{307}|🤖",
  "| | | |\t|\n|\u{b}|\u{85}|\u{a0}|\u{2028}|\u{feff}|\u{200b}|\u{200d}|\u{2060}|\u{ad}|\u{338}",
  "|-|+|−|:|;|,|\u{37e}|\"|\\|\u{0}|\{|__proto__|0",
])
  .utf8_lossy()
  .split('|')
  .list()
  .map(piece => Text(piece))

fn odd_name(edit rng: random.Rng) -> Text {
  var name = ""
  for _ in 0..=rng.below(3) { name += pieces[rng.below(pieces.size)] }
  name
}

// Removing, adding and moving leave ids that aren't positions, which a file doesn't keep.
fn rearrange(edit chart: Chart, edit rng: random.Rng) {
  (states, events) = (chart.states.size, chart.machine.events.size)
  state = chart.states[rng.below(states)].id
  flag = chart.flags.get(rng.below(8))?.id
  rule = chart.machine.rules.get(rng.below(4))?.id
  match rng.below(8) {
    0 => if chart.can_remove_state(state) { chart.remove_state(state) }
    1 => if events > 0 {
      event = chart.machine.events[rng.below(events)].id
      for naming in chart.rules_naming(event) { chart.remove_rule(naming.id) }
      chart.remove_event(event)
    }
    2 => if flag is some(id) and not chart.tests_flag(id) { chart.remove_flag(id) }
    3 => if rule is some(id) { chart.remove_rule(id) }
    4 => chart.move_state(rng.below(states), rng.below(states))
    5 => if events > 0 { chart.move_event(rng.below(events), rng.below(events)) }
    6 => _ = chart.add_state(odd_name(edit rng)) catch NameError(_) { return }
    else => _ = chart.add_flag(odd_name(edit rng)) catch _ { return }
  }
}

// Tries a new name on every state, flag and event. One that's refused leaves the old name.
fn rename_all(edit chart: Chart, edit rng: random.Rng) {
  was = copy chart
  chart.set_title(odd_name(edit rng))
  for state in was.states {
    _ = chart.rename_state(state.id, odd_name(edit rng)) catch _ {}
  }

  for flag in was.flags {
    _ = chart.rename_flag(flag.id, odd_name(edit rng)) catch _ {}
  }

  for event in was.machine.events {
    _ = chart.put_event(event.id, odd_name(edit rng), event.happens, []) catch _ { continue }
  }
}

fn all_names(chart: Chart) -> List<Text> {
  [chart.title]
    + chart.states.map(state => state.name)
    + chart.flags.map(flag => flag.name)
    + chart.machine.events.map(event => event.name)
    + chart.machine.rules.map(rule => rule.reason)
}

fn listing(chart: Chart) -> List<(Text, Text, List<Text>)> {
  report.entries(chart, problems.examine(chart.machine).problems)
    .map(entry => (entry.title, entry.detail, entry.events))
}

// `chart` is `was` under other names. It's opened from a download, and as the browser keeps it.
fn expect_to_reopen(chart: Chart, was: Chart) {
  for reopened in [read(write(chart)), json.decode<ChartFile>(json.encode(of(chart))).open()] {
    expect model.of(reopened) == model.of(was)
    expect all_names(reopened) == all_names(chart) and listing(reopened) == listing(chart)
  }
}

test "any table is the same after it's renamed, saved and opened again" (seed: u64) {
  var rng = random.new(seed), chart = model.draw(seed).chart()
  for _ in 0..rng.below(12) { rearrange(edit chart, edit rng) }
  was = copy chart
  for _ in 0..3 {
    rename_all(edit chart, edit rng)
    expect_to_reopen(chart, was)
  }
}

test "the example is the same after a state or a flag is given any name" (name: Text) {
  was = examples.picking_robot()
  var chart = copy was
  _ = chart.rename_state(was.states[7].id, name) catch NameError(_) {}
  _ = chart.rename_flag(was.flags[0].id, name) catch NameError(_) {}
  expect_to_reopen(chart, was)
}

// One of the ways in which a person might type the name.
fn respelled(name: Str, edit rng: random.Rng) -> Text {
  match rng.below(4) {
    0 => name.lower_ascii()
    1 => name.upper_ascii()
    2 => " {name}\u{a0}"
    else => name
  }
}

test "a file that was edited by hand opens with every cell that it gives, or not at all" (
  seed: u64,
) {
  var rng = random.new(seed), file = of(model.draw(seed).chart())
  if file.events.is_empty() { return }

  // The cells are written afresh. `given` has the text that's under each pair of spellings.
  file.cells = Map()
  var given = Map<(Text, Text), (Size, Size, Text)>()
  for _ in 0..rng.below(6) {
    (row, column) = (rng.below(file.states.size), rng.below(file.events.size))
    name = respelled(file.states[row], edit rng)
    heading = respelled(file.events[column].name, edit rng)
    text: Text = ["", "ignore", "stay", "Idle"][rng.below(4)]
    file.cells.get_or_insert(name, Map())[heading] = text
    given[(name, heading)] = (row, column, text)
  }

  chart = file.open() catch Unreadable(_) {
    spots = Set.of(given.values().map(it => (it.0, it.1)))
    expect spots.size < given.size or Set.of(given.values().map(it => it.0)).size < file.cells.size
    return
  }

  for _, (row, column, text) in given {
    spot = Spot { state: chart.states[row].id, event: chart.machine.events[column].id }
    expect notation.write(chart, chart.machine.cell(spot)) == text
  }
}
