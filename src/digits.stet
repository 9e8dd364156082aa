// Writes numbers straight into the output, just as the library would print them.
part proofs/digits

// A number's digits, with zeros in front up to the width.
pub spec fn padded(number: Int, width: Int) -> [u8] {
  decreases max(number, 0) + max(width, 0)

  if number < 0 or (number == 0 and width <= 0) { return [] }
  padded(number / 10, width - 1) + [u8(48 + number % 10)]
}

// Returns the eight digits of a number below 10^8 as the bytes of a word, with zeros in front. Each
// step splits every part in two, by multiplying in place of dividing.
inline fn eight_digits(number: u64) -> u64 {
  require number < 100_000_000
  claim has_digits_of(result, Int(number))

  twice_four_digits(number / 10_000, number % 10_000)
}

inline fn twice_four_digits(first: u64, second: u64) -> u64 {
  require first < 10_000, second < 10_000
  claim every at in 0..8 { '0' <= byte_of(result, at) <= '9' } by bits
  claim four_from(result, 0) == Int(first) by bits
  claim four_from(result, 4) == Int(second) by bits

  fours = first | (second << 32)
  hundreds = ((fours *% 10_486) >> 20) & 0x0000_007f_0000_007f
  pairs = hundreds | ((fours -% 100 *% hundreds) <<% 16)
  tens = ((pairs *% 103) >> 10) & 0x000f_000f_000f_000f
  tens | ((pairs -% 10 *% tens) <<% 8) | 0x3030_3030_3030_3030
}

// Adds the last `count` of a number's eight digits.
inline fn add_last(edit out: List<u8>, digits: u64, count: Int) {
  require 1 <= count <= 8
  claim out == old out + bytes_of(digits)[8 - count..]

  out.put_le64(digits >> (64 - 8 * count))
  out.truncate(out.size - 8 + count)
}

// Adds a number, with zeros in front up to the width.
pub inline fn add_whole(edit out: List<u8>, number: Size, width: Int = 1) {
  require width >= 1
  claim out == old out + padded(number, width)

  if number >= 100_000_000 or width > 8 { return add_long(edit out, number, width) }
  digits = eight_digits(u64(number))
  proof last_digits_are_enough(digits, number, width)
  add_last(edit out, digits, max(8 - leading_zeros_of(digits), width))
}

inline fn leading_zeros_of(digits: u64) -> Int {
  (digits & 0x0f0f_0f0f_0f0f_0f0f).trailing_zeros() / 8
}

fn add_long(edit out: List<u8>, number: Size, width: Int) {
  proved require number >= 100_000_000 or width > 8
  claim out == old out + padded(number, width)

  (first, last) = (number / 100_000_000, number % 100_000_000)
  add_whole(edit out, first, max(width - 8, 1))
  digits = eight_digits(u64(last))
  add_last(edit out, digits, 8)
  proof {
    word_follows(first, digits, last)
    digits_come_back(first, bytes_of(digits), width)
    small_widths_are_alike(first, width - 8, 1)
  }
}

// Adds a number of units of its last place.
pub inline fn add_units<places>(edit out: List<u8>, units: Size) {
  require 1 <= places <= 8

  add_whole(edit out, units / 10.pow(places))
  out.push('.')
  add_last(edit out, eight_digits(u64(units % 10.pow(places))), places)
}

// Adds `angle.round_to(7).to_fixed(7)`. Rounding first keeps a midpoint on the equator from being
// written as -0.
pub inline fn add_degrees(edit out: List<u8>, angle: F64) {
  units = (angle * 1e7).round().to_int() else panic("an angle is finite")
  if units < 0 { out.push('-') }
  add_units<7>(edit out, units.abs())
}

// Adds `arcseconds.to_fixed(3)`, and leaves it to that if the product is too near a tie to tell.
pub inline fn add_arcseconds(edit out: List<u8>, arcseconds: F64) {
  units = (arcseconds * 1e3).round_half_even()
  if (arcseconds * 1e3 - units).abs() < 0.499 and units.to_int(0, 1 << 32) is some(whole) {
    add_units<3>(edit out, whole)
  } else {
    out.extend(arcseconds.to_fixed(3))
  }
}
