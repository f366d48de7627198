import unicode

test "the words are those that Stet's library finds" (pieces: List<Text>, gap: Char) {
  text = pieces.join("{gap}") + " \u{a0}Ż\u{feff}\n"
  expect split(text) == unicode.words(text).map(word => Text(word))
}

test "the gaps are the same characters as in Stet's library" {
  for code in 0..0x11_0000 {
    c = Char.of(code) else continue
    expect is_gap(c) == unicode.words("{c}").is_empty()
  }
}
