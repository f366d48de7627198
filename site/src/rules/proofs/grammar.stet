// What the text of a cell means, if it's written just as the page writes it. The real reader is
// kinder about case and spacing, and is proved to agree on such text.
import ../chart { Flag, State }
import ../flags { Settings }
import ../machine { Action, Branch, Move, StateId }
import ../names { is_keyword, is_visible }
import ../words { between_spaces }

// A colon or a sign is set apart, and a comma or any gap becomes a space.
pub spec fn spacing(code: Int) -> [u8] {
  if words.is_gap_code(code) or code == ',' { return " " }
  if code == ':' { return " : " }
  if code == '+' { return " + " }
  if code == 0x2212 { return " - " }
  if 0 <= code < 0x11_0000 { utf8_of(code) } else { [] }
}

pub spec fn spaced(text: [u8]) -> [u8] { utf8_chars(text).flat_map(spacing) }

pub spec fn minus_apart(word: [u8]) -> [[u8]] {
  if word.size > 1 and word[0] == '-' { ["-", word[1..]] } else { [word] }
}

pub spec fn signs_apart(list: [[u8]]) -> [[u8]] { list.flat_map(minus_apart) }

pub spec fn tokens(text: [u8]) -> [[u8]] {
  opaque
  signs_apart(between_spaces(spaced(text)))
}

pub spec fn starts(list: [[u8]], keyword: [u8]) -> Bool {
  list.size > 0 and is_keyword(list[0], keyword)
}

pub spec fn is_just(list: [[u8]], keyword: [u8]) -> Bool {
  list.size == 1 and starts(list, keyword)
}

// How many tokens come before the first "and", or the first sign.
pub spec fn until_and(list: [[u8]]) -> Int {
  claim 0 <= result <= list.size

  list.find_where(token => is_keyword(token, "and")) else list.size
}

pub spec fn until_sign(list: [[u8]]) -> Int {
  claim 0 <= result <= list.size

  list.find_where(token => token == "+" or token == "-") else list.size
}

pub spec fn state_called(states: [State], name: [u8]) -> StateId? {
  states.first_where(state => state.name == name)?.id
}

// `so_far`, with one more flag that it doesn't mention yet.
pub spec fn and_flag(flags: [Flag], so_far: Settings, name: [[u8]], is_on: Bool) -> Settings? {
  flag = try flags.first_where(known => known.name == name.join(" "))
  if name.size == 0 or so_far.get(flag.id) is not none { return none }
  so_far.put(flag.id, is_on)
}

// Such as "loaded and not low".
pub spec fn test_in(flags: [Flag], so_far: Settings, list: [[u8]]) -> Settings? {
  decreases list.size

  end = until_and(list)
  is_on = not starts(list, "not")
  if end == 0 { return none }
  test = try and_flag(flags, so_far, list[if is_on { 0 } else { 1 }..end], is_on)
  if end == list.size { test } else { test_in(flags, test, list[end + 1..]) }
}

// The limit of an event or a rule, which may be empty.
pub spec fn limit_in(flags: [Flag], text: [u8]) -> Settings? {
  if tokens(text).size == 0 { Settings {} } else { test_in(flags, Settings {}, tokens(text)) }
}

// Such as "+loaded -low".
pub spec fn changes_in(flags: [Flag], so_far: Settings, list: [[u8]]) -> Settings? {
  decreases list.size

  if list.size == 0 { return so_far }
  end = 1 + until_sign(list[1..])
  changes_in(flags, try and_flag(flags, so_far, list[1..end], list[0] == "+"), list[end..])
}

pub spec fn action_in(states: [State], flags: [Flag], list: [[u8]]) -> Action? {
  if is_just(list, "ignore") { return Action.ignore }
  target = list[..until_sign(list)]
  if target.size == 0 or is_just(target, "ignore") { return none }
  changes = try changes_in(flags, Settings {}, list[until_sign(list)..])
  if is_just(target, "stay") { return Action.move(Move { changes }) }
  Action.move(Move { to: try state_called(states, target.join(" ")), changes })
}

pub spec fn branch_in(states: [State], flags: [Flag], list: [[u8]]) -> Branch? {
  opaque
  if starts(list, "if") {
    colon = try list.find(":")
    if colon == 0 { return none }
    test = try test_in(flags, Settings {}, list[1..colon])
    return Branch { test, action: try action_in(states, flags, list[colon + 1..]) }
  }

  rest = if starts(list, "else") { list[1..] } else { list }
  if rest.size == 0 or starts(rest, "if") or starts(rest, ":") { return none }
  Branch { action: try action_in(states, flags, rest) }
}

// Whether the text is empty, or has a branch in each part, with a test on all but the last.
pub spec fn is_cell(states: [State], flags: [Flag], text: [u8]) -> Bool {
  parts = text.parts(';')
  text.size == 0
    or (is_visible(text) and every i, part in parts {
      branch_in(states, flags, tokens(part)) is some(branch)
        and (i == parts.size - 1 or not branch.test.is_empty())
    })
}

pub spec fn means(states: [State], flags: [Flag], text: [u8], cell: [Branch]) -> Bool {
  parts = text.parts(';')
  if text.size == 0 { return cell.size == 0 }
  cell.size == parts.size
    and every i, branch in cell { branch_in(states, flags, tokens(parts[i])) == branch }
}
