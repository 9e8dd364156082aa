// Proves that a number is written with its own digits.
part of digits

// What a number becomes with some more digits after it.
pub spec fn followed_by(number: Int, digits: [u8]) -> Int {
  decreases digits.size

  last = digits.last() else return number
  10 * followed_by(number, digits[..digits.size - 1]) + Int(last) - 48
}

pub proof fn digits_come_back(number: Int, digits: [u8], width: Int) {
  require number >= 0, every digit in digits { '0' <= digit <= '9' }
  require number > 0 or width >= digits.size or digits.get(0) != '0'
  decreases digits.size
  claim padded(followed_by(number, digits), width) == padded(number, width - digits.size) + digits
  claim followed_by(number, digits) >= number + Int(digits.size > 0 and digits[0] != '0')

  if digits.size > 0 {
    digits_come_back(number, digits[..digits.size - 1], width - 1)
  }
}

spec fn byte_of(word: u64, at: Int) -> u8 {
  if 0 <= at < 8 { u8.wrap(word >> (8 * at)) } else { 0 }
}

spec fn bytes_of(word: u64) -> [u8] {
  opaque

  claim result.size == 8 and every at in 0..8 { result[at] == byte_of(word, at) }

  range_list(0, 8).map(at => byte_of(word, at))
}

spec fn four_from(word: u64, at: Int) -> Int {
  1000 * Int(byte_of(word, at))
    + 100 * Int(byte_of(word, at + 1))
    + 10 * Int(byte_of(word, at + 2))
    + Int(byte_of(word, at + 3))
    - 1111 * 48
}

spec fn has_digits_of(word: u64, number: Int) -> Bool {
  opaque

  (every at in 0..8 { '0' <= byte_of(word, at) <= '9' })
    and number == 10_000 * four_from(word, 0) + four_from(word, 4)
}

proof fn word_follows(first: Int, word: u64, number: Int) {
  require has_digits_of(word, number)
  claim every digit in bytes_of(word) { '0' <= digit <= '9' }
  claim followed_by(first, bytes_of(word)) == 100_000_000 * first + number
}

proof fn zeros_add_nothing(digits: [u8], zeros: Int) {
  require 0 <= zeros <= digits.size, every at in 0..zeros { digits[at] == '0' }
  decreases digits.size
  claim followed_by(0, digits[zeros..]) == followed_by(0, digits)

  if digits.size > 0 {
    zeros_add_nothing(digits[..digits.size - 1], min(zeros, digits.size - 1))
  }
}

proof fn last_digits_are_enough(word: u64, number: Int, width: Int) {
  require has_digits_of(word, number), 1 <= width <= 8

  spec skipped = min(leading_zeros_of(word), 8 - width)
  claim bytes_of(word)[skipped..] == padded(number, width)

  word_follows(0, word, number)
  zeros = leading_zeros_of(word)
  prove every at in 0..8 {
    (at >= zeros or byte_of(word, at) & 15 == 0) and (at != zeros or byte_of(word, at) != '0')
  } by bits

  zeros_add_nothing(bytes_of(word), skipped)
  digits_come_back(0, bytes_of(word)[skipped..], width)
}

proof fn small_widths_are_alike(number: Int, a: Int, b: Int) {
  require number >= 0
  decreases number
  claim if max(a, b) <= Int(number > 0) { padded(number, a) == padded(number, b) }

  if number > 0 { small_widths_are_alike(number / 10, a - 1, b - 1) }
}
