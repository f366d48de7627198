// What states, events and flags may be called. A cell names states and flags in running text, so
// their names can't look like any other part of a cell.
import unicode
import ./words

pub type Kind = state | event | flag

pub type NameError = blank | taken(Text) | has_punctuation | has_keyword(Text)

// Names that differ only in case are the same name, in Polish as in English.
pub fn are_same(a: Str, b: Str) -> Bool { unicode.name_key(a) == unicode.name_key(b) }

pub spec fn differ(a: Str, b: Str) -> Bool { a != b and not are_same(a, b) }

pub fn tidy(typed: Str) -> Text {
  claim words.is_tidy(result)
  claim if words.is_tidy(typed) { result == typed }

  words.split(typed).join(" ")
}

// The characters that a cell gives a meaning to, wherever they stand. 0x2212 is the minus sign.
pub spec fn is_punctuation(code: Int) -> Bool { code is ';' | ':' | ',' | '+' | 0x2212 }

// Whether nothing in the name could be taken for a sign, a colon or the end of a part.
pub spec fn is_unpunctuated(name: [u8]) -> Bool {
  (every code in utf8_chars(name) { not is_punctuation(code) })
    and every word in words.between_spaces(name) { word[0] != '-' }
}

pub spec fn is_visible(text: [u8]) -> Bool {
  any code in utf8_chars(text) { not is_blank_char(code) }
}

pub spec fn is_keyword(word: [u8], keyword: [u8]) -> Bool { word.lower_ascii() == keyword }

// The names that can be kept.
pub spec fn is_name(kind: Kind, name: [u8]) -> Bool {
  opaque
  list = words.between_spaces(name)
  words.is_tidy(name) and list.size > 0 and match kind {
    :event => true
    :state => is_unpunctuated(name)
      and is_visible(name)
      and not (is_keyword(list[0], "if") or is_keyword(list[0], "else"))
      and not (list.size == 1 and (is_keyword(list[0], "ignore") or is_keyword(list[0], "stay")))
    :flag => is_unpunctuated(name)
      and not is_keyword(list[0], "not")
      and every word in list { not is_keyword(word, "and") }
  }
}

// Says what's wrong with a name that's been tidied, if anything is.
pub fn check(kind: Kind, name: Str) -> NameError? {
  claim if words.is_tidy(name) { (result is none) == is_name(kind, name) }

  lowered = words.split(name).map(word => word.lower_ascii())
  first = lowered.first() else return :blank
  if kind is :event { return none }

  // A cell that had only a zero-width name would be read back as a blank one.
  if kind is :state and name.is_blank() { return :blank }
  if has_punctuation(name) or lowered.any(word => word.starts_with("-")) { return :has_punctuation }
  is_reserved = match kind {
    :state => first is "if" | "else" or (lowered.size == 1 and first is "ignore" | "stay")
    else => first is "not"
  }

  if is_reserved { return :has_keyword(first) }
  if kind is :flag and lowered.has("and") { return :has_keyword("and") }
  none
}

fn has_punctuation(name: Str) -> Bool {
  claim result == any code in utf8_chars(name) { is_punctuation(code) }

  for c in name.chars {
    if c is ';' | ':' | ',' | '+' | '−' { return true }
  }

  false
}

pub fn is_valid(kind: Kind, name: Str) -> Bool { tidy(name) == name and check(kind, name) is none }

// Returns the name to keep for what was typed, unless it won't do or one of `others` has it.
pub fn accept(kind: Kind, typed: Str, others: [Text]) -> Text fails NameError {
  claim if succeeds { result == tidy(typed) and is_name(kind, result) }
  claim if is_name(kind, typed) and others.all(other => not are_same(other, typed)) {
    succeeds and result == typed
  }

  claim succeeds
    == (check(kind, tidy(typed)) is none
      and every other in others { not are_same(other, tidy(typed)) })

  name = tidy(typed)
  if check(kind, name) is some(error) { fail error }
  if others.first_where(other => are_same(other, name)) is some(other) {
    fail NameError.taken(other)
  }

  name
}

pub fn NameError.explain(self) -> Text {
  match self {
    :blank => "Type a name."
    :taken(name) => "There's already one called “{name}”."
    :has_punctuation => "A name can't have ; : , or + in it, or a word that begins with a minus."
    :has_keyword(word) => "“{word}” has its own meaning in a cell, so choose another name."
  }
}

expect accept(:state, "  Do   ładowarki ", ["Idle"]) == "Do ładowarki"
expect accept(:state, "ŁADOWANIE", ["Ładowanie"]) fails NameError.taken("Ładowanie")
expect accept(:event, " ", []) fails NameError.blank
expect accept(:state, "Ignore", []) fails NameError.has_keyword("ignore")
expect accept(:flag, "up and out", []) fails NameError.has_keyword("and")
expect accept(:state, "Lift -slow", []) fails NameError.has_punctuation
expect is_valid(:state, "E-stop") and is_valid(:state, "Stay put") and is_valid(:event, "If: +5")
