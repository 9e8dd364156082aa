fn written(write: fn(edit List<u8>)) -> Text {
  var out = List<u8>()
  write(edit out)
  out.into_text_lossy()
}

test "whole numbers are the library's" (number: Size, shift: u8, width: u8) {
  (some_number, some_width) = (number >> (shift % 56), 1 + Int(width % 18))
  expect written((edit out) => add_whole(edit out, some_number, some_width))
    == some_number.zero_pad(some_width)
}

test "every group of four digits is right" {
  for number in 0..10_000 {
    expect written((edit out) => add_whole(edit out, number * 10_001)) == "{number * 10_001}"
  }
}

test "angles are the library's, even at a tie" (units: i32, shift: u8, tenths: u8) {
  number = F64(Int(units) >> (shift % 32)) + F64(tenths % 10) / 10.0
  expect written((edit out) => add_degrees(edit out, number / 1e7))
    == (number / 1e7).round_to(7).to_fixed(7)
  arcseconds = number.abs() / 1e3
  expect written((edit out) => add_arcseconds(edit out, arcseconds)) == arcseconds.to_fixed(3)
}
