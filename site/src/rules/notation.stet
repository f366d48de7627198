// The text that's typed in a cell, such as "if loaded and not low: To station +busy; else stay".
import ./chart { Chart, goes_within, is_writable, mentions_only, uses_only }
import ./flags { Settings }
import ./machine { Action, Branch, Move }
import ./proofs/grammar { tokens }
import ./proofs/spelling
import ./words { is_gap, split_at_spaces }

pub type CellError =
  | unknown_state(Text)
  | unknown_flag(Text)
  | both_ways(Text)
  | no_flag
  | no_colon
  | no_action
  | ignore_with_changes
  | after_catch_all

pub fn read(chart: Chart, text: Str) -> List<Branch> fails CellError {
  // Typing nothing leaves a cell blank, and doesn't ignore its event.
  claim if text.is_blank() { succeeds and result.is_empty() }
  claim if grammar.is_cell(chart.states, chart.flags, text) {
    succeeds and grammar.means(chart.states, chart.flags, text, result)
  }

  // Whatever is typed, a cell that's accepted is one that the chart can hold.
  claim if succeeds {
    goes_within(result, chart.states) and is_writable(result, chart.flags)
  }

  var branches = List<Branch>()
  if text.is_blank() { return branches }
  parts = text.split(';').list()
  for done, part in parts {
    invariant if grammar.is_cell(chart.states, chart.flags, text) {
      branches.size == done and every i, branch in branches {
        grammar.branch_in(chart.states, chart.flags, tokens(parts[i])) == branch
      }
    }

    words = words_of(part)
    if words.is_empty() { continue }
    if branches.any(branch => branch.test.is_empty()) { fail CellError.after_catch_all }
    branches.push(read_branch(chart, words))
  }

  branches
}

// A colon or a sign comes out as a word of its own, but a hyphen inside a name stays there.
fn words_of(text: Str) -> List<Text> {
  claim result == tokens(text)

  found = split_at_spaces(spaced(text))
  var words = List<Text>()
  for done, word in found {
    invariant words == grammar.signs_apart(found[..done])

    if word.strip_prefix("-") is some(rest) and not rest.is_empty() {
      words.push("-")
      words.push(rest)
    } else {
      words.push(word)
    }
  }

  words
}

fn spaced(text: Str) -> Text {
  claim result == grammar.spaced(text)

  var out = ""
  for c in text.chars {
    invariant out + grammar.spaced(_rest) == grammar.spaced(text)

    match c {
      ':' => out += " : "
      '+' => out += " + "
      '−' => out += " - "
      else => out.push_char(if c == ',' or is_gap(c) { ' ' } else { c })
    }
  }

  out
}

fn is_word(words: [Text], keyword: Str) -> Bool {
  claim if keyword.lower_ascii() == keyword { result == grammar.is_just(words, keyword) }

  words is [only] and only.equals_no_case_ascii(keyword)
}

fn begins_with(words: [Text], keyword: Str) -> Bool {
  claim if keyword.lower_ascii() == keyword { result == grammar.starts(words, keyword) }

  not words.is_empty() and is_word(words[..1], keyword)
}

fn read_branch(chart: Chart, words: [Text]) -> Branch fails CellError {
  claim if succeeds {
    goes_within([result], chart.states) and uses_only(result, chart.flags)
  }

  claim if grammar.branch_in(chart.states, chart.flags, words) is some(meant) {
    succeeds and result == meant
  }

  if begins_with(words, "if") {
    colon = words.find(":") else fail CellError.no_colon
    test = read_tested(chart, words[1..colon])
    return Branch { test, action: read_action(chart, words[colon + 1..]) }
  }

  var rest = words
  if begins_with(rest, "else") {
    rest = rest[1..]
    if begins_with(rest, "if") { return read_branch(chart, rest) }
    if begins_with(rest, ":") { rest = rest[1..] }
  }

  Branch { action: read_action(chart, rest) }
}

// Reads a test by itself, such as "loaded and not low". Any flags meet an empty one.
pub fn read_test(chart: Chart, text: Str) -> Settings fails CellError {
  claim if succeeds { mentions_only(result, chart.flags) }
  claim if grammar.limit_in(chart.flags, text) is some(meant) { succeeds and result == meant }

  words = words_of(text)
  if words.is_empty() { Settings {} } else { read_tested(chart, words) }
}

fn read_tested(chart: Chart, words: [Text]) -> Settings fails CellError {
  spec whole = grammar.test_in(chart.flags, Settings {}, words)
  claim if succeeds { mentions_only(result, chart.flags) }
  claim if whole is some(meant) { succeeds and result == meant }

  var test = Settings {}, rest = words
  loop {
    invariant mentions_only(test, chart.flags)
    invariant if whole is some(meant) { grammar.test_in(chart.flags, test, rest) == meant }

    end = next_and(rest)
    is_on = not begins_with(rest, "not")
    test = with_flag(chart, test, rest[if is_on { 0 } else { 1 }..end], is_on)
    if end == rest.size { return test }
    rest = rest[end + 1..]
  }
}

fn next_and(words: [Text]) -> Size {
  claim result == grammar.until_and(words)

  words.find_where(word => word.equals_no_case_ascii("and")) else words.size
}

fn next_sign(words: [Text]) -> Size {
  claim result == grammar.until_sign(words)

  words.find_where(word => word is "+" | "-") else words.size
}

fn read_action(chart: Chart, words: [Text]) -> Action fails CellError {
  claim if grammar.action_in(chart.states, chart.flags, words) is some(meant) {
    succeeds and result == meant
  }

  if words.is_empty() { fail CellError.no_action }
  (target, signed) = (words[..next_sign(words)], words[next_sign(words)..])
  if is_word(target, "ignore") {
    if not signed.is_empty() { fail CellError.ignore_with_changes }
    return :ignore
  }

  if target.is_empty() or is_word(target, "stay") {
    return :move(Move { changes: read_changes(chart, signed) })
  }

  name = target.join(" ")
  to = chart.state_named(name) else fail CellError.unknown_state(name)
  :move(Move { to, changes: read_changes(chart, signed) })
}

fn read_changes(chart: Chart, words: [Text]) -> Settings fails CellError {
  spec whole = grammar.changes_in(chart.flags, Settings {}, words)
  claim if succeeds { mentions_only(result, chart.flags) }
  claim if whole is some(meant) { succeeds and result == meant }

  var changes = Settings {}, rest = words
  while not rest.is_empty() {
    invariant mentions_only(changes, chart.flags)
    invariant if whole is some(meant) { grammar.changes_in(chart.flags, changes, rest) == meant }

    end = 1 + next_sign(rest[1..])
    changes = with_flag(chart, changes, rest[1..end], rest[0] == "+")
    rest = rest[end..]
  }

  changes
}

fn with_flag(chart: Chart, settings: Settings, words: [Text], is_on: Bool) -> Settings
    fails CellError {
  claim if grammar.and_flag(chart.flags, settings, words, is_on) is some(meant) {
    succeeds and result == meant
  }

  if words.is_empty() { fail CellError.no_flag }
  name = words.join(" ")
  flag = chart.flag_named(name) else fail CellError.unknown_flag(name)
  if settings.get(flag) == some(not is_on) { fail CellError.both_ways(name) }
  settings.put(flag, is_on)
}

pub fn CellError.explain(self) -> Text {
  match self {
    :unknown_state(name) => "There's no state called “{name}”."
    :unknown_flag(name) => "There's no flag called “{name}”."
    :both_ways(name) => "“{name}” can't be both on and off."
    :no_flag => "A flag's name is missing."
    :no_colon => "Put a colon after the test, as in “if loaded: stay”."
    :no_action => "Say what happens: a state, “stay” or “ignore”."
    :ignore_with_changes => "An ignored event changes nothing. To change a flag, write “stay”."
    :after_catch_all => "Only the last part can be without an “if”, since it takes every case."
  }
}

// One branch in the pieces that a cell shows. `guard` is "if …:", "else" or nothing.
pub data Phrase { guard: Text, target: Text, changes: List<Change>, is_ignore: Bool }
pub data Change { flag: Text, is_on: Bool }

pub fn Change.text(self) -> Text {
  claim result == spelling.change_text(self)

  if @is_on { "+{@flag}" } else { "-{@flag}" }
}

pub fn changes_in(chart: Chart, settings: Settings) -> List<Change> {
  claim result == spelling.listed(chart.flags, settings)

  chart.flags.filter_map(flag => Change { flag: flag.name, is_on: try settings.get(flag.id) })
}

pub fn write_test(chart: Chart, test: Settings) -> Text {
  claim result == spelling.test_text(spelling.listed(chart.flags, test))

  changes_in(chart, test).map(it => if it.is_on { it.flag } else { "not {it.flag}" }).join(" and ")
}

pub fn phrases(chart: Chart, branches: [Branch]) -> List<Phrase> {
  require goes_within(branches, chart.states)
  claim never panics
  claim result.size == branches.size
  claim every i, phrase in result {
    phrase.spelled() == spelling.branch_text(chart, branches[i], branches.size == 1)
  }

  branches.map(branch => phrase_for(chart, branch, is_alone: branches.size == 1))
}

fn phrase_for(chart: Chart, branch: Branch, is_alone: Bool) -> Phrase {
  proved require goes_within([branch], chart.states)
  claim result.spelled() == spelling.branch_text(chart, branch, is_alone)
  claim never panics

  guard = if not branch.test.is_empty() {
    "if {write_test(chart, branch.test)}:"
  } else if is_alone {
    ""
  } else {
    "else"
  }

  match branch.action {
    :ignore => Phrase { guard, target: "ignore", changes: [], is_ignore: true }
    :move(move) => {
      target = if move.to is some(to) { chart.state_name(to) } else { "stay" }
      Phrase { guard, target, changes: changes_in(chart, move.changes), is_ignore: false }
    }
  }
}

pub spec fn Phrase.spelled(self) -> [u8] {
  (if @guard.is_empty() { @target } else { @guard + " " + @target })
    + spelling.changes_text(@changes)
}

pub fn Phrase.text(self) -> Text {
  claim result == @spelled()

  var text = if @guard.is_empty() { copy @target } else { "{@guard} {@target}" }
  for change in @changes { text += " {change.text()}" }

  text
}

pub fn write(chart: Chart, branches: [Branch]) -> Text {
  require goes_within(branches, chart.states)
  claim result == spelling.cell_text(chart, branches)
  claim never panics

  phrases(chart, branches).map(phrase => phrase.text()).join("; ")
}
