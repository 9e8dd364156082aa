test "integers come back as they were" (offsets: List<i32>, slope: i16, size: u8) {
  values =
    List.filled_by(offsets.size, at => Int(slope) * at + Int(offsets[at]) * (1 << (size % 28)))
  packed = Integers(values)
  expect List.filled_by(values.size, at => packed.get(at)) == values
}

test "an offset at the edge of a width is kept" {
  edge = each(0xff, 0xffff, 0xff_ffff, 0xffff_ffff) + each(0, 1)
  expect Integers([-5, edge - 5, -5]).get(1) == edge - 5
}

test "numbers that count up take no room" { expect Integers([7, 10, 13]).offsets.is_empty() }

test "any integers come back" (values: List<Int>) {
  packed = Integers(values)
  expect List.filled_by(values.size, at => packed.get(at)) == values
}

test "decimals come back exactly, however many places each has" (
  numbers: List<(i32, u8)>,
  guess: F64,
) {
  values = numbers.map(((digits, places)) => F64.from_decimal(digits, -Int(places % 15)))
  packed = Decimals(values, _ => guess)
  expect List.filled_by(values.size, at => packed.get(at, guess)) == values
}

test "any floats come back" (values: List<F64>) {
  packed = Decimals(values, _ => 0.0)
  for at, value in values { expect packed.get(at, 0.0) == value or value.is_nan() }
}
