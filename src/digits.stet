// Writes numbers straight into the output, just as the library would print them.

// Returns the eight digits of a number below 10^8 as the bytes of a word, with zeros in front. Each
// step splits every part in two, by multiplying in place of dividing.
inline fn eight_digits(number: u64) -> u64 {
  require number < 100_000_000

  fours = (number / 10_000) | ((number % 10_000) << 32)
  hundreds = ((fours *% 10_486) >> 20) & 0x0000_007f_0000_007f
  pairs = hundreds | ((fours -% 100 *% hundreds) <<% 16)
  tens = ((pairs *% 103) >> 10) & 0x000f_000f_000f_000f
  tens | ((pairs -% 10 *% tens) <<% 8) | 0x3030_3030_3030_3030
}

// Adds the last `count` of a number's eight digits.
inline fn add_last(edit out: List<u8>, digits: u64, count: Int) {
  require 1 <= count <= 8

  out.put_le64(digits >> (64 - 8 * count))
  out.truncate(out.size - 8 + count)
}

// Adds a number, with zeros in front up to the width.
pub inline fn add_whole(edit out: List<u8>, number: Size, width: Int = 1) {
  require width >= 1

  if number >= 100_000_000 or width > 8 { return add_long(edit out, number, width) }
  digits = eight_digits(u64(number))
  add_last(edit out, digits, max(8 - (digits & 0x0f0f_0f0f_0f0f_0f0f).trailing_zeros() / 8, width))
}

fn add_long(edit out: List<u8>, number: Size, width: Int) {
  add_whole(edit out, number / 100_000_000, max(width - 8, 1))
  out.put_le64(eight_digits(u64(number % 100_000_000)))
}

// Adds a number of units of its last place.
pub inline fn add_units<places>(edit out: List<u8>, units: Size) {
  require 1 <= places <= 8

  add_whole(edit out, units / 10.pow(places))
  out.push('.')
  add_last(edit out, eight_digits(u64(units % 10.pow(places))), places)
}

// Adds `angle.round_to(7).to_fixed(7)`. Rounding first keeps a midpoint on the equator from being
// written as -0.
pub inline fn add_degrees(edit out: List<u8>, angle: F64) {
  units = (angle * 1e7).round().to_int() else panic("an angle is finite")
  if units < 0 { out.push('-') }
  add_units<7>(edit out, units.abs())
}

// Adds `arcseconds.to_fixed(3)`, and leaves it to that if the product is too near a tie to tell.
pub inline fn add_arcseconds(edit out: List<u8>, arcseconds: F64) {
  units = (arcseconds * 1e3).round_half_even()
  if (arcseconds * 1e3 - units).abs() < 0.499 and units.to_int(0, 1 << 32) is some(whole) {
    add_units<3>(edit out, whole)
  } else {
    out.extend(arcseconds.to_fixed(3))
  }
}
