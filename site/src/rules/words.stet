// Splits text into words. It gives what `unicode.words` does, but with claims that say what the
// words are, which the proof that a saved table reads back rests on.
part proofs/words

// Any of Unicode's spaces, or a byte order mark.
pub spec fn is_gap_code(code: Int) -> Bool {
  code is 9..=13 | 32 | 0x85 | 0xa0 | 0x1680 | 0x2000..=0x200a
    or code is 0x2028 | 0x2029 | 0x202f | 0x205f | 0x3000 | 0xfeff
}

pub fn is_gap(c: Char) -> Bool {
  claim result == is_gap_code(Int(c))

  c.is_space() or c == '\u{feff}'
}

// Whether the text's only gaps are ordinary spaces.
pub spec fn is_plain(text: [u8]) -> Bool {
  is_utf8(text) and every code in utf8_chars(text) { code == 32 or not is_gap_code(code) }
}

pub spec fn between_spaces(text: [u8]) -> [[u8]] { text.parts(' ').filter(word => word.size > 0) }

// Whether the text is just its words, with one ordinary space between each two.
pub spec fn is_tidy(text: [u8]) -> Bool {
  opaque
  is_plain(text) and between_spaces(text).join(" ") == text
}

pub fn split(text: Str) -> List<Text> {
  claim is_tidy(result.join(" "))
  claim if is_tidy(text) { result == between_spaces(text) and result.join(" ") == text }

  plain = with_plain_spaces(text)
  proof joined_words_are_tidy(plain)
  split_at_spaces(plain)
}

fn with_plain_spaces(text: Str) -> Text {
  claim is_plain(result)
  claim if is_plain(text) { result == text }

  var plain = ""
  for c in text.chars {
    invariant if is_plain(text) { is_plain(_rest) and plain + _rest == text }

    kept = if is_gap(c) { ' ' } else { c }
    proof utf8_push(plain, Int(kept))
    plain.push_char(kept)
  }

  plain
}

pub fn split_at_spaces(text: Str) -> List<Text> {
  claim result == between_spaces(text)

  var found = List<Text>()
  for word in text.split(' ') {
    if word.size > 0 { found.push(word) }
  }

  found
}
