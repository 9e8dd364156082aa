// Proves that an id which is kept as a number is spelled by that number.
part of ids

// The digit so many places before the end, or 0 if there are only `size` of them.
spec fn digit_before(buffer: [u8], end: Int, size: Int, place: Int) -> Int {
  if place < size { Int(buffer.get(end - 1 - place) else 0) - 48 } else { 0 }
}

spec fn word_before(buffer: [u8], end: Int, word: Int) -> u32 {
  if word < 0 or end < 4 * word + 4 or end > buffer.size {
    0
  } else {
    buffer.load_le32(end - 4 * word - 4)
  }
}

// The number that the words from `word` up to `words` make.
spec fn number_before(buffer: [u8], end: Int, size: u32, word: Int, words: Int) -> Int {
  decreases 4 - word

  if word < 0 or word >= min(words, 4) { return 0 }
  10_000 * number_before(buffer, end, size, word + 1, words)
    + Int(u16.wrap(number_of(own_digits(word_before(buffer, end, word), size, word))))
}

spec fn digit_in(characters: u32, size: u32, word: Int, place: Int) -> Int {
  if 0 <= place < 4 and 4 * word + place < size {
    Int(u8.wrap(characters >> (24 - 8 * place))) - 48
  } else {
    0
  }
}

spec fn byte_in(digits: u32, place: Int) -> Int {
  if 0 <= place < 4 { Int(u8.wrap(digits >> (24 - 8 * place))) } else { 0 }
}

proof fn four_digits_are_joined(digits: u32) {
  require non_digits(digits) == 0
  claim Int(u16.wrap(number_of(digits)))
    == 1000 * byte_in(digits, 3)
      + 100 * byte_in(digits, 2)
      + 10 * byte_in(digits, 1)
      + byte_in(digits, 0) by bits
}

proof fn own_digits_are_kept(characters: u32, size: u32, word: Word, place: Word) {
  require non_digits(own_digits(characters, size, word)) == 0
  claim byte_in(own_digits(characters, size, word), place)
    == digit_in(characters, size, word, place) by bits
  claim byte_in(own_digits(characters, size, word), place) <= 9 by bits
}

// The number without its last so many places.
spec fn number_above(buffer: [u8], end: Int, size: Int, places: Int) -> Int {
  opaque

  if 0 <= places < size <= end <= buffer.size {
    followed_by(0, buffer[end - size..end - places])
  } else {
    0
  }
}

proof fn place_is_read(buffer: [u8], end: Int, size: u32, word: Word, place: Word) {
  spec digits = own_digits(word_before(buffer, end, word), size, word)
  spec places = 4 * word + place

  require size <= 16 <= end <= buffer.size, non_digits(digits) == 0

  claim 0 <= digit_before(buffer, end, size, places) <= 9
  claim number_above(buffer, end, size, places)
    == 10 * number_above(buffer, end, size, places + 1) + byte_in(digits, place)

  own_digits_are_kept(word_before(buffer, end, word), size, word, place)
}

spec fn are_digits(buffer: [u8], end: Int, size: u32, words: Int) -> Bool {
  1 <= size <= 4 * words <= 16 and 16 <= end <= buffer.size and every word in 0..words {
    non_digits(own_digits(word_before(buffer, end, word), size, word)) == 0
  }
}

proof fn words_are_read(buffer: [u8], end: Int, size: u32, word: Int, words: Int) {
  require are_digits(buffer, end, size, words), 0 <= word <= words
  decreases words - word
  claim number_before(buffer, end, size, word, words) == number_above(buffer, end, size, 4 * word)

  if word < words {
    words_are_read(buffer, end, size, word + 1, words)
    four_digits_are_joined(own_digits(word_before(buffer, end, word), size, word))
    place_is_read(buffer, end, size, word, 0)
    place_is_read(buffer, end, size, word, 1)
    place_is_read(buffer, end, size, word, 2)
    place_is_read(buffer, end, size, word, 3)
  }
}

proof fn number_is_read(buffer: [u8], end: Int, size: u32, words: Int, width: Int) {
  require are_digits(buffer, end, size, words)
  claim '0' <= buffer[end - 1] <= '9' and '0' <= buffer[end - size] <= '9'
  claim if width == size or (width < size and buffer[end - size] != '0') {
    padded(number_before(buffer, end, size, 0, words), width) == buffer[end - size..end]
  }

  prove every at in end - size..end { '0' <= buffer[at] <= '9' } by {
    place_is_read(buffer, end, size, (end - 1 - at) / 4, (end - 1 - at) % 4)
  }

  words_are_read(buffer, end, size, 0, words)
  if width == size or buffer[end - size] != '0' {
    digits_come_back(0, buffer[end - size..end], width)
  }
}

proof fn stem_is_read(buffer: [u8], start: Int, stem: Stem, text: [u8]) {
  require 0 <= start <= buffer.size - 8,
    stem.is_of(text),
    stem.differences(buffer.load_le64(start)) == 0
  claim buffer[start..start + text.size] == text
  claim stem.is_before_zero(buffer.load_le64(start)) == (buffer[start + text.size] == '0')

  lead = buffer.load_le64(start)
  prove every at in 0..8 { u8.wrap(lead >> (8 * at)) == buffer[start + at] }
}

spec fn Stem.is_of(self, text: [u8]) -> Bool {
  @size == text.size
    and (text.is_empty() or not text[0].is_space())
    and every at in 0..8 { u8.wrap(@word >> (8 * at)) == (text.get(at) else 0) }
}

proof fn only_a_return_is_trimmed(text: [u8]) {
  require text.size > 0, not text[0].is_space(), '0' <= text[text.size - 1] <= '9'
  claim text.trim() == text
  claim (text + ['\r']).trim() == text
}

// The cell's text, without any CR, is from `start` to `end`.
spec fn Column.start(self, row: Int) -> Int { @cells.bounds(row, @number).0 }

spec fn Column.end(self, row: Int) -> Int { @cells.bounds(row, @number).1 - Int(@has_returns) }

spec fn Column.is_loaded(self, row: Int, stem: Stem, lead: u64, size: u32) -> Bool {
  0 <= @start(row) <= @buffer.size - 8
    and 16 <= @end(row) <= @buffer.size
    and lead == @buffer.load_le64(@start(row))
    and size == u32.wrap(@end(row) - @start(row) - stem.size)
}

spec fn Column.is_sound(self) -> Bool {
  @buffer.size <= most_bytes + 2 * margin
    and (not @has_returns or every row in 0..@cells.rows { @buffer.get(@end(row)) == '\r' })
}

// At any of these widths, the stem and the number spell a row's id.
spec fn Column.is_spelled(self, row: Int, stem: [u8], number: Int, widths: Widths) -> Bool {
  every width: u32 {
    if widths.least <= width <= widths.most {
      stem + padded(number, width) == @cells.text(@buffer, row, @number).trim()
    }
  }
}

proof fn id_is_read(
  column: Column,
  row: Int,
  stem: Stem,
  text: [u8],
  lead: u64,
  size: u32,
  words: Int,
  widths: Widths,
) {
  require column.is_sound(),
    0 <= row < column.cells.rows,
    stem.is_of(text),
    column.is_loaded(row, stem, lead, size)
  require stem.differences(lead) == 0, are_digits(column.buffer, column.end(row), size, words)
  require widths.most <= size, widths.least >= size or not stem.is_before_zero(lead)
  claim column.is_spelled(
    row,
    text,
    number_before(column.buffer, column.end(row), size, 0, words),
    widths,
  )

  (buffer, start, end) = (column.buffer, column.start(row), column.end(row))
  prove size == end - start - text.size
  stem_is_read(buffer, start, stem, text)
  number_is_read(buffer, end, size, words, size)

  only_a_return_is_trimmed(buffer[start..end])
  prove every width: u32 {
    if widths.least <= width <= widths.most {
      padded(number_before(buffer, end, size, 0, words), width) == buffer[end - size..end]
    }
  } by {
    number_is_read(buffer, end, size, words, width)
  }
}
