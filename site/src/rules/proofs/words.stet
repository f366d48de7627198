// How splitting text into words and joining them undo each other.
part of words

pub proof fn is_one_word(word: [u8]) {
  require word.size > 0 and not word.has(' ')
  claim between_spaces(word) == [word]
}

pub proof fn split_undoes_join(list: [[u8]]) {
  require every word in list { word.size > 0 and not word.has(' ') }
  claim between_spaces(list.join(" ")) == list

  if list.size > 1 { split_undoes_join(list[..list.size - 1]) }
}

pub proof fn parts_are_plain(text: [u8]) {
  require is_plain(text)
  decreases text.size
  claim every word in text.parts(' ') { is_plain(word) and not word.has(' ') }

  end = text.find_or_end(' ')
  if end < text.size {
    utf8_chars_cut(text, end)
    parts_are_plain(text[end + 1..])
  }
}

proof fn join_is_plain(list: [[u8]]) {
  require every word in list { is_plain(word) }
  claim is_plain(list.join(" "))

  if list.size > 1 { join_is_plain(list[..list.size - 1]) }
}

proof fn joined_words_are_tidy(text: [u8]) {
  require is_plain(text)
  claim is_tidy(between_spaces(text).join(" "))

  parts_are_plain(text)
  join_is_plain(between_spaces(text))
  split_undoes_join(between_spaces(text))
}

pub proof fn join_from_front(list: [[u8]], between: [u8]) {
  require list.size > 0
  claim list.join(between)
    == if list.size == 1 { list[0] } else { list[0] + between + list[1..].join(between) }

  if list.size > 1 { join_from_front(list[..list.size - 1], between) }
}
