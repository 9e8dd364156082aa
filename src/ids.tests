import sim

fn ids_of(pieces: [List<Text>]) -> Ids {
  Ids(pieces.map(piece => Names.of(piece) else panic("an empty id")))
}

fn expect_as_a_list(pieces: [List<Text>]) {
  ids = ids_of(pieces)
  all = pieces.flatten().map(id => "{id.trim()}")
  expect List.filled_by(ids.count, row => ids.text(ids.address(row))) == all

  var seen = Set<Text>(), repeated: Text? = none
  for id in all {
    if seen.has(id) and repeated is none { repeated = id }
    seen.add(id)
  }

  expect ids.repeated() == repeated
}

test "ids that are nearly alike are told apart, in one piece or two" {
  alike: List<Text> = [
    "G1", "G01", " G1", "G1 ", "G", "H1", "G1x", "1", "0", "00", "G10", "G123456789",
    "G1234567890123456", "G12345678901234567", "galaxy 1", "galaxy_1", "G:",
  ]
  (a, b) = (alike[each(0..alike.size)], alike[each(0..alike.size)])
  expect_as_a_list([[a, b]])
  expect_as_a_list([[a], [], [b, "G2"]])
}

test "ids come back, and the first repeat is found, however they're numbered" (seed: u8) {
  stem = sim.one_of(["", "G", "SDSS J", "é"])
  (width, spread) = (sim.one_of([1, 3, 9, 16]), sim.one_of([3, 100, 1_000_000_000]))
  var number = 0
  expect_as_a_list(List.filled_by(seed % 6, _ => List.filled_by(Sim.below(8), _ => {
    number = if seed < 100 { number + Sim.below(12) } else { Sim.below(spread) }
    "{if Sim.below(50) == 0 { "x" } else { stem }}{number.zero_pad(width)}"
  })))
}

test "a repeat is found among enough ids to fill several buckets" {
  ending = each("", "x")
  var pieces = List.filled_by(
    40,
    piece => List.filled_by(500, row => "{(piece * 500 + row) * 7919 % 1_000_003}{ending}"),
  )
  expect ids_of(pieces).repeated() is none
  pieces[39][7] = pieces[2][499]
  expect ids_of(pieces).repeated() == pieces[2][499]
}

// The claims would also hold if no ids were ever kept as numbers.
test "numbered ids are kept as numbers, even over several batches" {
  (stem, width) = (each("", "SDSS J"), each(1, 8, 16))
  piece = List.filled_by(2 * batch + 1, row => "{stem}{row.zero_pad(width)}")
  expect ids_of([piece]).pieces[0].spelling is :numbered(_)
  expect_as_a_list([piece])
}
