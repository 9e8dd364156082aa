import sim

fn buffer_of(text: [u8]) -> List<u8> { concat([[u8('7'); margin], text, [u8(','); margin]]) }

fn is_simple(text: [u8]) -> Bool {
  var cells = Cells()
  cells.find(buffer_of(text), 2)
}

test "only whole rows of the right width, with no quotes or stray bytes, are simple" {
  expect is_simple(each("a,b\n", ",\n,\n", "é,b\r\nc,d\n", "\u{feff}a,b\n", ",\n".repeat(100)))
  expect not is_simple(each("", "a,b", "a,b\n\n", "a\nb,c,d\n", "a,\"b\"\n", "a\r,b\n"))
  expect not is_simple([0xff, ',', '\n'])
}

// Reads the cells as a column, and compares it with `to_float`, bit for bit.
fn expect_as_to_float(column: [Text], ending: Str) {
  buffer = buffer_of(column.map(cell => "9.9,{cell}{ending}").join(""))
  var cells = Cells(), values = List.filled(column.size, 0.0)
  expect cells.find(buffer, 2)
  expected = column.filter_map(cell => cell.trim().to_float()).filter(value => value.abs() <= 1e6)
  is_sound = cells.numbers(buffer, 1, -1e6, 1e6, edit values)
  expect is_sound == (expected.size == column.size)
  if is_sound {
    expect values.map(value => value.bits()) == expected.map(value => value.bits())
  }
}

test "a cell that doesn't look like the first ones is still read or refused" {
  usual = each("1.5", "0.084", "349.1746721", "-1.123456789")
  odd = each(
    "",
    "-",
    ".",
    ".5",
    "-.5",
    "5.",
    "+1.5",
    "-0.0",
    "--1.5",
    "1-1.5",
    "1.5.5",
    "1/5",
    "1.:",
    " 1.5",
    "1.5 ",
    "15",
    "1e5",
    "1000000.1",
    "0000000001.5",
  )
  expect_as_to_float([usual, usual, usual, usual, odd], each("\n", "\r\n"))
}

fn any_digits(count: Int) -> Text { List.filled_by(count, _ => "{Sim.below(10)}").join("") }

test "a column is read as to_float reads it, even with a character changed" (places: u8, rows: u8) {
  var column = List.filled_by(1 + 2 * Int(rows), _ => {
    "{sim.one_of(["", "-"])}{any_digits(1 + Sim.below(4))}.{any_digits(places % 18)}"
  })

  expect_as_to_float(column, "\n")
  edit cell = column[Sim.below(column.size)]
  at = Sim.below(cell.size)
  cell = "{cell[..at]}{sim.one_of(["", "-", ".", "/", ":", "e", " ", "0", "é"])}{cell[at + 1..]}"
  expect_as_to_float(column, sim.one_of(["\n", "\r\n"]))
}
