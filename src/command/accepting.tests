// Runs the command with --accept-within.
import random
import server/scenarios
import ../fixtures { Place, survey }
import ../main { Files, example, files_of }
import ./expected { Covered, OtherTotals, answer }

test "--accept-within 2 accepts a separation of 2.000, and not 2.001" with scenarios {
  radio = """
    id,ra,dec,error,flux
    Near,60,-35,1,1
    OnEdge,61,-35,1,1
    JustOut,62,-35,1,1
    Blank,63,-35,1,1
    Sure,64,-35,0.2,1

    """

  optical = """
    id,ra,dec,error,mag
    G1,60.0004069,-35.0,0.1,20
    G2,61.0006783,-35.0,0.1,20
    G3,62.0006785,-35.0,0.1,20
    G4,64.0000339,-35.0,0.1,20

    """

  rows = """
    single,Near,,60.0000000,-35.0000000,matched,G1,1.200,0.9958,,,0.0041,0.0000,
    single,OnEdge,,61.0000000,-35.0000000,matched,G2,2.000,0.9854,,,0.0145,0.0000,
    single,JustOut,,62.0000000,-35.0000000,ambiguous,G3,2.001,0.9854,,,0.0145,0.0000,
    single,Blank,,63.0000000,-35.0000000,unmatched,,,,,,1.0000,0.0000,
    single,Sure,,64.0000000,-35.0000000,matched,G4,0.100,0.9994,,,0.0005,0.0000,

    """

  files = Files { radio, optical }
  totals = OtherTotals { host_fraction: 0.7085 }
  expect files.run("--confidence 0.999 --field 10 --accept-within 2") == answer(files, rows, totals)
}

test "--accept-within leaves an unmatched row alone" with scenarios {
  radio = """
    id,ra,dec,error,flux
    Likely,60,-35,1,1
    Unlikely,61,-35,1,1
    Sure,62,-35,1,1

    """

  optical = """
    id,ra,dec,error,mag
    G1,60.0014175,-35.0,0.1,20
    G2,61.0016786,-35.0,0.1,20
    G3,62.0001696,-35.0,0.1,20

    """

  rows = """
    single,Likely,,60.0000000,-35.0000000,matched,G1,4.180,0.7541,,,0.2458,0.0000,
    single,Unlikely,,61.0000000,-35.0000000,unmatched,,,,G2,0.0890,0.9109,0.0000,
    single,Sure,,62.0000000,-35.0000000,matched,G3,0.500,0.9999,,,0.0000,0.0000,

    """

  files = Files { radio, optical }
  totals = OtherTotals { host_fraction: 0.6952 }
  expect files.run("--accept-within 5") == answer(files, rows, totals)
}

test "--accept-within goes by the galaxy that's named, even if another is nearer" with scenarios {
  radio = """
    id,ra,dec,error,flux
    Faint,60,-35,1,1
    Bright,61,-35,1,1

    """

  optical = """
    id,ra,dec,error,mag
    Vague,60.0,-34.9998611,12,20
    G1,60.0008478,-35.0,0.1,20
    G2,61.0005087,-35.0,0.1,20
    G3,60.9989827,-35.0,0.1,20

    """

  rows = """
    single,Faint,,60.0000000,-35.0000000,ambiguous,G1,2.500,0.8673,Vague,0.1305,0.0021,0.0000,
    single,Bright,,61.0000000,-35.0000000,matched,G2,1.500,0.9643,G3,0.0352,0.0003,0.0000,

    """

  files = Files { radio, optical }
  totals = OtherTotals { host_fraction: 0.7115 }
  expect files.run("--confidence 0.99 --accept-within 2") == answer(files, rows, totals)
}

test "--accept-within measures from a pair's midpoint" with scenarios {
  radio = """
    id,ra,dec,error,flux
    W,359.9941074,-44.9999998,1,1
    E,0.0066782,-44.9999998,1,1
    A,9.9941074,-44.9999998,1,1
    B,10.0066782,-44.9999998,1,1

    """

  optical = """
    id,ra,dec,error,mag
    G1,0.0,-44.9997222,0.1,20
    G2,10.0,-44.9991667,0.1,20

    """

  rows = """
    pair,W,E,0.0003928,-45.0000000,matched,G1,1.414,0.9971,,,0.0028,0.0000,
    pair,A,B,10.0003928,-45.0000000,ambiguous,G2,3.162,0.9894,,,0.0102,0.0003,

    """

  files = Files { radio, optical }
  totals = OtherTotals { host_fraction: 0.7113, bystanders: 4 }
  expect files.run("--confidence 0.999 --field 10 --accept-within 2") == answer(files, rows, totals)
}

test "--accept-within judges the shifted copies too" with scenarios {
  radio = """
    id,ra,dec,error,flux
    A,60,-35,1,1
    B,61,-35,1,1

    """

  optical = """
    id,ra,dec,error,mag
    G1,60.0003391,-35.0,0.1,20
    G2,61.0005087,-35.0,0.1,20
    Chance,60.0004407,-34.9666667,0.1,20
    Wide,61.000882,-35.0333333,0.1,20

    """

  rows = """
    single,A,,60.0000000,-35.0000000,matched,G1,1.000,0.9966,,,0.0033,0.0000,
    single,B,,61.0000000,-35.0000000,matched,G2,1.500,0.9938,,,0.0061,0.0000,

    """

  files = Files { radio, optical }

  // One of the four copies accepts Chance, and none accepts Wide.
  totals = OtherTotals {
    host_fraction: 0.7114,
    matched_after_shift: 0.25,
    false_match_rate: 0.125000,
  }

  expect files.run("--confidence 0.999 --field 10 --accept-within 2") == answer(files, rows, totals)
}

test "--accept-within 0 accepts only 0.000, and leaves an uncovered row alone" with scenarios {
  radio = """
    id,ra,dec,error,flux
    Exact,60,-35,1,1
    Off,61,-35,1,1
    Hidden,62,-35,1,1

    """

  optical = """
    id,ra,dec,error,mag
    G1,60,-35,0.1,20
    G2,61.0000007,-35.0,0.1,20
    G3,62,-35,0.1,20

    """

  rows = """
    single,Exact,,60.0000000,-35.0000000,matched,G1,0.000,0.9979,,,0.0020,0.0000,
    single,Off,,61.0000000,-35.0000000,ambiguous,G2,0.002,0.9979,,,0.0020,0.0000,
    single,Hidden,,62.0000000,-35.0000000,uncovered,,,,,,,0.0000,

    """

  mask = "ra,dec,radius\n62,-35,5\n"
  files = Files { radio, optical, mask }
  totals = OtherTotals {
    host_fraction: 0.7115,
    covered: Covered { galaxies: 2, sources: 2, after_shift: 3.00 },
  }

  expect files.run("--confidence 0.999 --field 10 --accept-within 0") == answer(files, rows, totals)
}

test "--accept-within leaves the example's close rivals ambiguous" with scenarios {
  expect example()
    .rows("--accept-within {each(2, 648_000)}")[1]
    .contains(",ambiguous,G3,1.440,0.5354,G4,0.4642,")
}

// This reads just the two outputs, and owes nothing to the plain version.
test "--accept-within changes only ambiguous to matched, and never beyond its limit" (
  place: Place,
  seed: u32,
) with scenarios {
  var rng = random.new(seed)
  (sources, galaxies) = survey(edit rng, place.point(), 25, 1.0)
  limit = F64(rng.below(6000)) / 1000.0
  files = files_of(sources, galaxies, :printf)
  before = files.rows("--confidence 0.99")
  after = files.rows("--confidence 0.99 --accept-within {limit}")
  expect after.size == before.size
  for at, row in after {
    if row == before[at] { continue }
    expect row == before[at].replace(",ambiguous,", ",matched,")
    expect row.split(',').list()[7].to_float() is some(separation) and separation <= limit
  }
}
