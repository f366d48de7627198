// What states, events and flags may be called. A cell names states and flags in running text, so
// their names can't look like any other part of a cell.
import unicode
import ./words

pub type Kind = state | event | flag

pub type NameError = blank | taken(Text) | has_punctuation | has_keyword(Text)

// Names that differ only in case are the same name, in Polish as in English.
pub fn are_same(a: Str, b: Str) -> Bool { unicode.name_key(a) == unicode.name_key(b) }

pub fn tidy(typed: Str) -> Text {
  claim words.is_tidy(result)
  claim if words.is_tidy(typed) { result == typed }

  words.split(typed).join(" ")
}

// Says what's wrong with a name that's been tidied, if anything is.
pub fn check(kind: Kind, name: Str) -> NameError? {
  lowered = words.split(name).map(word => word.lower_ascii())
  first = lowered.first() else return :blank
  if kind is :event { return none }

  // A cell that had only a zero-width name would be read back as a blank one.
  if kind is :state and name.is_blank() { return :blank }
  if name.chars.any(c => c is ';' | ':' | ',' | '+' | '−') or lowered.any(w => w.starts_with("-")) {
    return :has_punctuation
  }

  is_keyword = match kind {
    :state => first is "if" | "else" or (lowered.size == 1 and first is "ignore" | "stay")
    else => first is "not"
  }

  if is_keyword { return :has_keyword(first) }
  if kind is :flag and lowered.has("and") { return :has_keyword("and") }
  none
}

pub fn is_valid(kind: Kind, name: Str) -> Bool { tidy(name) == name and check(kind, name) is none }

// Returns the name to keep for what was typed, unless it won't do or one of `others` has it.
pub fn accept(kind: Kind, typed: Str, others: [Text]) -> Text fails NameError {
  claim if succeeds { result == tidy(typed) }
  claim succeeds
    == (check(kind, tidy(typed)) is none
      and every other in others { not are_same(other, tidy(typed)) })

  name = tidy(typed)
  if check(kind, name) is some(error) { fail error }
  if others.first_where(other => are_same(other, name)) is some(other) {
    fail NameError.taken(other)
  }

  name
}

pub fn NameError.explain(self) -> Text {
  match self {
    :blank => "Type a name."
    :taken(name) => "There's already one called “{name}”."
    :has_punctuation => "A name can't have ; : , or + in it, or a word that begins with a minus."
    :has_keyword(word) => "“{word}” has its own meaning in a cell, so choose another name."
  }
}

expect accept(:state, "  Do   ładowarki ", ["Idle"]) == "Do ładowarki"
expect accept(:state, "ŁADOWANIE", ["Ładowanie"]) fails NameError.taken("Ładowanie")
expect accept(:event, " ", []) fails NameError.blank
expect accept(:state, "Ignore", []) fails NameError.has_keyword("ignore")
expect accept(:flag, "up and out", []) fails NameError.has_keyword("and")
expect accept(:state, "Lift -slow", []) fails NameError.has_punctuation
expect is_valid(:state, "E-stop") and is_valid(:state, "Stay put") and is_valid(:event, "If: +5")
