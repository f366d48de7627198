// The text that's written for a branch splits into just the tokens that it was built from.
import ../names { Kind, is_name, is_punctuation, is_unpunctuated, is_visible }
import ../notation { Change }
import ../words { between_spaces, is_plain }
import ./grammar { minus_apart, signs_apart, spaced, spacing, tokens }
import ./spelling { change_text, changes_text, term_text, test_text }

// Whether the text stays within one part of a cell, and has these tokens.
pub spec fn splits_into(text: [u8], list: [[u8]]) -> Bool {
  is_utf8(text) and not text.has(';') and tokens(text) == list
}

proof fn spaced_join(left: [u8], right: [u8]) {
  require is_utf8(left)
  claim spaced(left + right) == spaced(left) + spaced(right)
}

proof fn signs_join(left: [u8], right: [u8]) {
  claim signs_apart(between_spaces(left + " " + right))
    == signs_apart(between_spaces(left)) + signs_apart(between_spaces(right))
}

pub proof fn side_by_side(left: [u8], firsts: [[u8]], right: [u8], lasts: [[u8]]) {
  require splits_into(left, firsts) and splits_into(right, lasts)
  claim splits_into(left + " " + right, firsts + lasts)

  utf8_join(left, " ")
  prove spaced(" ") == " "
  signs_join(spaced(left), spaced(right))
}

// With nothing in it to set apart, a text is left as it is.
proof fn stays_unspaced(text: [u8]) {
  require is_plain(text) and every code in utf8_chars(text) { not is_punctuation(code) }
  decreases text.size
  claim spaced(text) == text

  if text.size > 0 {
    width = utf8_width(text[0])
    code = utf8_chars(text)[0]
    prove spacing(code) == utf8_of(code)
    stays_unspaced(text[width..])
  }
}

proof fn stays_whole(list: [[u8]]) {
  require every word in list { word.size > 0 and word[0] != '-' }
  claim signs_apart(list) == list

  if list.size > 0 { stays_whole(list[..list.size - 1]) }
}

proof fn parts_lack_byte(text: [u8], byte: u8) {
  require not text.has(byte)
  decreases text.size
  claim every word in text.parts(' ') { not word.has(byte) }

  end = text.find_or_end(' ')
  if end < text.size { parts_lack_byte(text[end + 1..], byte) }
}

// A state's or a flag's name splits into its words, none of which is a sign or a colon.
pub proof fn name_tokens(kind: Kind, name: [u8]) {
  require kind is not :event and is_name(kind, name)
  claim splits_into(name, between_spaces(name)) and spaced(name) == name
  claim between_spaces(name).size > 0 and between_spaces(name).join(" ") == name
  claim every word in between_spaces(name) { word != "+" and word != "-" and word != ":" }

  stays_unspaced(name)
  stays_whole(between_spaces(name))
  parts_lack_byte(name, '+')
  parts_lack_byte(name, ':')
}

// The page's own words, such as "if", are all small letters.
pub proof fn keyword_tokens(word: [u8]) {
  require word.size > 0 and every letter in word { 'a' <= letter <= 'z' }
  claim splits_into(word, [word]) and is_visible(word)

  letters_are_codes(word)
  stays_unspaced(word)
  words.is_one_word(word)
  stays_whole([word])
}

proof fn letters_are_codes(word: [u8]) {
  require every letter in word { 'a' <= letter <= 'z' }
  claim utf8_chars(word).size == word.size
  claim every code in utf8_chars(word) { 'a' <= code <= 'z' }

  if word.size > 0 { letters_are_codes(word[1..]) }
}

pub proof fn with_colon(text: [u8], list: [[u8]]) {
  require splits_into(text, list)
  claim splits_into(text + ":", list + [":"])

  spaced_join(text, ":")
  prove spaced(text + ":") == spaced(text) + " " + ": "
  signs_join(spaced(text), ": ")
  signs_join(":", "")
  words.is_one_word(":")
  stays_whole([":"])
}

proof fn with_plus(name: [u8]) {
  require is_name(:flag, name)
  claim splits_into("+" + name, ["+"] + between_spaces(name))

  name_tokens(:flag, name)
  utf8_join("+", name)
  spaced_join("+", name)
  prove spaced("+") == " + "
  prove spaced("+" + name) == " +" + " " + name
  signs_join(" +", name)
  signs_join("", "+")
  words.is_one_word("+")
  stays_whole(["+"])
}

// A minus isn't set apart by spaces, so it comes off the name's first word.
proof fn with_minus(name: [u8]) {
  require is_name(:flag, name)
  claim splits_into("-" + name, ["-"] + between_spaces(name))

  name_tokens(:flag, name)
  utf8_join("-", name)
  spaced_join("-", name)
  prove spaced("-") == "-"
  list = between_spaces(name)
  first = list[0]
  prove is_plain(name) and is_unpunctuated(name)
  words.parts_are_plain(name)
  prove every word in list { word.size > 0 and not word.has(' ') and word[0] != '-' }
  words.join_from_front(list, " ")
  words.join_from_front(["-" + first] + list[1..], " ")
  prove (["-" + first] + list[1..])[1..] == list[1..]
  words.split_undoes_join(["-" + first] + list[1..])
  prove between_spaces("-" + name) == ["-" + first] + list[1..]
  stays_whole(list[1..])
  flat_map_join(["-" + first], list[1..], minus_apart)
  prove signs_apart(["-" + first]) == ["-", first]
}

pub spec fn term_tokens(term: Change) -> [[u8]] {
  if term.is_on { between_spaces(term.flag) } else { ["not"] + between_spaces(term.flag) }
}

pub spec fn test_tokens(terms: [Change]) -> [[u8]] {
  if terms.size == 0 { return [] }
  if terms.size == 1 { return term_tokens(terms[0]) }
  term_tokens(terms[0]) + ["and"] + test_tokens(terms[1..])
}

pub spec fn change_tokens(change: Change) -> [[u8]] {
  [if change.is_on { "+" } else { "-" }] + between_spaces(change.flag)
}

pub spec fn changes_tokens(changes: [Change]) -> [[u8]] {
  if changes.size == 0 { [] } else { change_tokens(changes[0]) + changes_tokens(changes[1..]) }
}

proof fn term_splits(term: Change) {
  require is_name(:flag, term.flag)
  claim splits_into(term_text(term), term_tokens(term))

  name_tokens(:flag, term.flag)
  keyword_tokens("not")
  side_by_side("not", ["not"], term.flag, between_spaces(term.flag))
}

pub proof fn test_splits(terms: [Change]) {
  require every term in terms { is_name(:flag, term.flag) }
  claim splits_into(test_text(terms), test_tokens(terms))

  if terms.size > 0 { term_splits(terms[0]) }
  if terms.size > 1 {
    (first, firsts) = (term_text(terms[0]), term_tokens(terms[0]))
    test_splits(terms[1..])
    prove terms.map(term_text)[1..] == terms[1..].map(term_text)

    // A test is its first term, then "and", and then a shorter test.
    prove test_text(terms) == first + " " + "and" + " " + test_text(terms[1..])
    keyword_tokens("and")
    side_by_side(
      first + " " + "and",
      firsts + ["and"],
      test_text(terms[1..]),
      test_tokens(terms[1..]),
    )
  }
}

pub proof fn changes_split(target: [u8], list: [[u8]], changes: [Change]) {
  require splits_into(target, list) and every change in changes { is_name(:flag, change.flag) }
  decreases changes.size
  claim splits_into(target + changes_text(changes), list + changes_tokens(changes))

  if changes.size > 0 {
    first = changes[0]
    with_plus(first.flag)
    with_minus(first.flag)
    side_by_side(target, list, change_text(first), change_tokens(first))
    changes_split(target + " " + change_text(first), list + change_tokens(first), changes[1..])
    flat_map_join([first], changes[1..], change => " " + change_text(change))
    prove changes_text(changes) == " " + change_text(first) + changes_text(changes[1..])
  }
}

pub proof fn stays_visible(left: [u8], right: [u8]) {
  require is_utf8(left) and is_visible(left)
  claim is_visible(left + right)
}

// The space after each semicolon changes no part's tokens.
pub proof fn parts_of_joined(texts: [[u8]]) {
  require texts.size > 0 and every text in texts { is_utf8(text) and not text.has(';') }
  claim texts.join("; ").parts(';').size == texts.size
  claim every i, part in texts.join("; ").parts(';') { tokens(part) == tokens(texts[i]) }

  (earlier, last) = (texts[..texts.size - 1], texts[texts.size - 1])
  parts_one(last, ';')
  if texts.size > 1 {
    parts_of_joined(earlier)
    side_by_side("", [], last, tokens(last))
    parts_join(earlier.join("; "), ';', " " + last)
  }
}
