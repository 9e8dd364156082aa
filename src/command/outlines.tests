// Runs the command with --coverage and --mask.
import random
import server/scenarios { CommandResult }
import ../fixtures { Place, catalog_text, patchwork, ring, scattered, survey }
import ../main { Files, box_names, example, files_of }
import ./expected { Covered, OtherTotals, answer, cut_short, plain_result, refusal }

test "boxes include their edges, and may wrap and overlap" with scenarios {
  radio = """
    id,ra,dec,error,flux
    Inside,359.9,-30,1,1
    OnEdge,0.2,-30,1,1
    OnCorner,359.8,-29.996,1,1
    JustOut,0.1,-30.0040001,1,1
    Empty,0,-30,1,1
    Far,180,-30,1,1
    At360,360,-40,1,1

    """

  optical = """
    id,ra,dec,error,mag
    G1,359.9009623,-30.0,0.1,20
    G2,0.1990377,-30.0,0.1,20
    G3,359.8006415,-29.9965556,0.1,20
    G4,0.1,-30.004,0.1,20
    G5,180,-30,0.1,20
    G6,0.0010878,-40.0,0.1,20

    """

  coverage =
    box_names + "359.8,0.2,-30.004,-29.996\n0,0.3,-40.004,-39.996\n0.05,0.15,-30.002,-29.998\n"
  rows = """
    single,Inside,,359.9000000,-30.0000000,matched,G1,3.000,0.9670,,,0.0329,0.0000,
    single,OnEdge,,0.2000000,-30.0000000,matched,G2,3.000,0.9437,,,0.0562,0.0000,
    single,OnCorner,,359.8000000,-29.9960000,matched,G3,2.829,0.9647,,,0.0352,0.0000,
    single,JustOut,,0.1000000,-30.0040001,uncovered,,,,,,,0.0000,
    single,Empty,,0.0000000,-30.0000000,unmatched,,,,,,1.0000,0.0000,
    single,Far,,180.0000000,-30.0000000,uncovered,,,,,,,0.0000,
    single,At360,,360.0000000,-40.0000000,matched,G6,3.000,0.9437,,,0.0562,0.0000,

    """

  files = Files { radio, optical, coverage }
  totals = OtherTotals {
    host_fraction: 0.7058,
    covered: Covered { galaxies: 5, sources: 5, after_shift: 2.00 },
  }

  expect files.run() == answer(files, rows, totals)
}

test "a mask hides sources and galaxies, and gets a warning if it's cut short" with scenarios {
  radio = """
    id,ra,dec,error,flux
    Behind,60.003391,-35.0,1,100
    Rim,60.0,-34.9886111,1,1
    Clear,60.3051927,-34.9996181,1,1

    """

  optical = """
    id,ra,dec,error,mag
    Ghost1,60.003391,-35.0,0.1,15
    Ghost2,60.0,-34.9890278,0.1,16
    G1,60.0,-34.9876389,0.1,21
    G2,60.30621,-34.9996155,0.1,20

    """

  mask = "Star,Radius,RA,Dec\n\"bright, red\",40,60,-35"
  rows = """
    single,Behind,,60.0033910,-35.0000000,uncovered,,,,,,,0.0000,
    single,Rim,,60.0000000,-34.9886111,matched,G1,3.500,0.9575,,,0.0424,0.0000,
    single,Clear,,60.3051927,-34.9996181,matched,G2,3.000,0.9966,,,0.0033,0.0000,

    """

  files = Files { radio, optical, mask }
  totals = OtherTotals {
    host_fraction: 0.7107,
    covered: Covered { galaxies: 2, sources: 2, after_shift: 3.00 },
  }

  expect files.run() == answer(files, rows, totals)
  expect files.run().stderr == cut_short("m")
}

test "boxes and circles hold the poles" with scenarios {
  radio = """
    id,ra,dec,error,flux
    North,200,90,1,1
    Beside,200,89.97,1,1
    South,0,-90,1,1
    Across,190,-89.98,1,1
    Past,190,-89.95,1,1

    """

  optical = """
    id,ra,dec,error,mag
    G1,50,89.999,0.1,20
    G2,200,89.97,0.1,20
    G3,77,-90,0.1,20
    G4,190,-89.949,0.1,20

    """

  coverage = box_names + "12,102,89,90\n0,360,-90,-89\n"
  mask = "ra,dec,radius\n10,-89.99,125\n"
  rows = """
    single,North,,200.0000000,90.0000000,matched,G1,3.600,0.8880,,,0.1119,0.0000,
    single,Beside,,200.0000000,89.9700000,uncovered,,,,,,,0.0000,
    single,South,,0.0000000,-90.0000000,uncovered,,,,,,,0.0000,
    single,Across,,190.0000000,-89.9800000,uncovered,,,,,,,0.0000,
    single,Past,,190.0000000,-89.9500000,matched,G4,3.600,0.9656,,,0.0343,0.0000,

    """

  files = Files { radio, optical, coverage, mask }
  totals = OtherTotals {
    host_fraction: 0.7087,
    bystanders_after_shift: 0.50,
    covered: Covered { galaxies: 2, sources: 2, after_shift: 2.50 },
  }

  expect files.run() == answer(files, rows, totals)
}

test "an empty coverage file covers nothing, and an empty mask hides nothing" with scenarios {
  (files, totals) = each(
    (Files { ..example(), coverage: box_names }, "# covered_galaxies: 0\n# covered_sources: 0\n"),
    (
      Files { ..example(), mask: "ra,dec,radius\n" },
      "# covered_galaxies: 7\n# covered_sources: 6\n",
    ),
  )
  expected = plain_result(files)
  expect expected.stdout.contains(totals)
  expect files.run() == expected
}

test "if nothing is covered, lobes stay single and the starting guesses stand" with scenarios {
  radio = """
    id,ra,dec,error,flux
    A,10,10,1,10
    B,10,10.01,1,10

    """

  optical = """
    id,ra,dec,error,mag
    G,10,10.005,0.1,20

    """

  rows = """
    single,A,,10.0000000,10.0000000,uncovered,,,,,,,0.0000,
    single,B,,10.0000000,10.0100000,uncovered,,,,,,,0.0000,

    """

  files = Files { radio, optical, coverage: box_names }
  totals = OtherTotals {
    host_fraction: 0.7000,
    covered: Covered { galaxies: 0, sources: 0, after_shift: 0 },
  }

  expect files.run() == answer(files, rows, totals)
}

test "a match is less sure at a survey's edge, and less still in its corner" with scenarios {
  radio = """
    id,ra,dec,error,flux
    Middle,60.5,-35.5,1,1
    Edge,60.5,-35.0027778,1,1
    Corner,60.0034334,-35.9972222,1,1

    """

  optical = """
    id,ra,dec,error,mag
    G1,60.5013648,-35.5,0.1,20
    G2,60.5013565,-35.0027778,0.1,20
    G3,60.0048068,-35.9972222,0.1,20

    """

  coverage = box_names + "60,61,-36,-35\n"
  rows = """
    single,Middle,,60.5000000,-35.5000000,matched,G1,4.000,0.8685,,,0.1314,0.0000,
    single,Edge,,60.5000000,-35.0027778,ambiguous,G2,4.000,0.7905,,,0.2094,0.0000,
    single,Corner,,60.0034334,-35.9972222,ambiguous,G3,4.000,0.6831,,,0.3168,0.0000,

    """

  files = Files { radio, optical, coverage }
  totals = OtherTotals {
    host_fraction: 0.7046,
    covered: Covered { galaxies: 3, sources: 3, after_shift: 2.25 },
  }

  expect files.run() == answer(files, rows, totals)
}

test "a pair's midpoint has to be covered, but its lobes don't" with scenarios {
  radio = """
    id,ra,dec,error,flux
    A1,59.9938961,-34.9999998,1,1
    A2,60.0061039,-34.9999998,1,1
    B1,60.9938961,-34.9999998,1,1
    B2,61.0061039,-34.9999998,1,1
    C1,61.9938961,-34.9999998,1,1
    C2,62.0061039,-34.9999998,1,1
    D1,62.9938961,-34.9999998,1,1
    D2,63.0061039,-34.9999998,1,1

    """

  optical = """
    id,ra,dec,error,mag
    GA,60.0,-34.9986111,0.1,20
    GB,61.0,-34.9991667,0.1,20
    GC,62.0,-34.9986111,0.1,20
    GC2,62.006443,-34.9999998,0.1,20
    GD,63.0,-34.9986111,0.1,20

    """

  mask = """
    ra,dec,radius
    59.9938961,-34.9999998,8
    61,-35,2
    61.9938961,-34.9999998,8
    62.9938961,-34.9999998,8
    63.0061039,-34.9999998,8

    """

  rows = """
    pair,A1,A2,60.0000000,-35.0000000,matched,GA,5.000,0.9927,,,0.0064,0.0007,
    single,B1,,60.9938961,-34.9999998,unmatched,,,,,,1.0000,0.0000,
    single,B2,,61.0061039,-34.9999998,unmatched,,,,,,1.0000,0.0000,
    single,C1,,61.9938961,-34.9999998,uncovered,,,,,,,0.1207,GC
    single,C2,,62.0061039,-34.9999998,matched,GC2,1.000,0.8790,,,0.0001,0.1207,GC
    pair,D1,D2,63.0000000,-35.0000000,matched,GD,5.000,0.9910,,,0.0064,0.0024,

    """

  files = Files { radio, optical, mask }
  totals = OtherTotals {
    host_fraction: 0.6907,
    bystanders: 4,
    covered: Covered { galaxies: 5, sources: 4, after_shift: 8.00 },
  }

  expect files.run() == answer(files, rows, totals)
}

test "every source is shifted, and faces the outline where it lands" with scenarios {
  radio = """
    id,ra,dec,error,flux
    Middle,60.2,-35.5,1,1
    Edge,60.5,-35.0083333,1,1
    Outside,60.8,-34.9916667,1,1
    Corner,60.0102995,-35.9916662,1,1

    """

  optical = """
    id,ra,dec,error,mag
    G1,60.2006824,-35.5,0.1,20
    G2,60.5006783,-35.0083333,0.1,20
    G3,60.0109861,-35.9916662,0.1,20
    Chance1,60.2412854,-35.499993,0.1,20
    Chance2,60.8,-35.0252778,0.1,20
    Beyond,60.5,-34.975,0.1,20
    Masked,60.1590558,-35.4999931,0.1,20

    """

  coverage = box_names + "60,61,-36,-35\n"
  mask = "ra,dec,radius\n60.1590558,-35.4999931,10\n"
  rows = """
    single,Middle,,60.2000000,-35.5000000,matched,G1,2.000,0.9996,,,0.0003,0.0000,
    single,Edge,,60.5000000,-35.0083333,matched,G2,2.000,0.9994,,,0.0005,0.0000,
    single,Outside,,60.8000000,-34.9916667,uncovered,,,,,,,0.0000,
    single,Corner,,60.0102995,-35.9916662,matched,G3,2.000,0.9991,,,0.0008,0.0000,

    """

  files = Files { radio, optical, coverage, mask }

  // The rate is 0.50 over 3 matches, scaled by 3 covered sources over 2.25.
  totals = OtherTotals {
    host_fraction: 0.7169,
    matched_after_shift: 0.50,
    false_match_rate: 0.222222,
    covered: Covered { galaxies: 5, sources: 3, after_shift: 2.25 },
  }

  expect files.run() == answer(files, rows, totals)
}

test "shifting off the survey's edge gives no warning" with scenarios {
  radio = """
    id,ra,dec,error,flux
    R1,60.0,-35.0005556,1,1
    R2,60.0,-35.0002778,1,10
    R3,60.0,-35.0,1,100
    R4,60.0,-34.9997222,1,1000
    R5,60.0,-34.9994444,1,10000

    """

  rings = ring("M", 20, 60.0, -35.0)
    + ring("E", 15, 60.040_692_5, -34.999_993_2)
    + ring("W", 15, 59.959_307_5, -34.999_993_2)
  optical = "id,ra,dec,error,mag\n" + rings.join("")
  coverage = box_names + "59,61,-35.02,-34.98\n"
  rows = """
    single,R1,,60.0000000,-35.0005556,unmatched,,,,,,1.0000,0.0000,
    single,R2,,60.0000000,-35.0002778,unmatched,,,,,,1.0000,0.0000,
    single,R3,,60.0000000,-35.0000000,unmatched,,,,,,1.0000,0.0000,
    single,R4,,60.0000000,-34.9997222,unmatched,,,,,,1.0000,0.0000,
    single,R5,,60.0000000,-34.9994444,unmatched,,,,,,1.0000,0.0000,

    """

  files = Files { radio, optical, coverage }

  // Half of the shifted sources are covered, so 37.50 bystanders count as 75.
  totals = OtherTotals {
    host_fraction: 0.6364,
    bystanders: 100,
    bystanders_after_shift: 37.50,
    covered: Covered { galaxies: 50, sources: 5, after_shift: 2.50 },
  }

  expect files.run() == answer(files, rows, totals)
}

// The added galaxies are bright, some have huge errors, and their ids need quotes.
test "uncovered galaxies change nothing but the count of galaxies" (place: Place, seed: u32)
    with scenarios {
  var rng = random.new(seed)
  (sources, galaxies) = survey(edit rng, place.point(), 10, 1.0)
  given = patchwork(edit rng, place.point(), 10, 1.0)
  covered = galaxies.filter(galaxy => given.cover(galaxy.point()))
  lines = catalog_text(covered, "mag", :exact).replace(";", "").lines().map(line => "{line}\n")
  var more = copy lines
  for at in 0..100 {
    point = scattered(edit rng, place.point(), 200.0)
    if given.cover(point) { continue }
    line = "\"a;{at}\",{point.ra},{point.dec},{1e4 * rng.float().powi(9)},{at % 20}\n"
    more.insert(1 + rng.below(more.size), line)
  }

  files = Files { ..files_of(sources, [], :exact, given), optical: lines.join("") }
  answer = plain_result(files)
  optical = each(lines, more)
  stdout = answer.stdout.replace("# galaxies: {covered.size}\n", "# galaxies: {optical.size - 1}\n")
  expect Files { ..files, optical: optical.join("") }.run() == CommandResult { ..answer, stdout }
}

test "a damaged outline is refused, even if there's nothing to match" with scenarios {
  (coverage, mask, message) = each(
    (
      "{box_names}60,61,-36,-35\n61,62,-35,-36\n",
      "ra,dec,radius\n",
      "c: line 3: dec_min is above dec_max",
    ),
    ("{box_names}", "ra,dec\n", "m: line 1: no column is named radius"),
    ("{box_names}", "", "m: line 1: expected the names of the columns"),
  )
  radio = each(example().radio[..], "id,ra,dec,error,flux\n")
  expect Files { ..example(), radio, coverage, mask }.run() == refusal(1, message)
}

test "an uncovered galaxy is still checked for damage" with scenarios {
  (row, message) = each(
    ("G8,1,1,0,-99", "line 9: mag must be a number from -30 to 100"),
    ("G1,1,1,0,20", "more than one row has the id G1"),
  )
  files = Files { ..example(), optical: "{example().optical}{row}\n", coverage: box_names }
  expect files.run() == refusal(1, "o: {message}")
}

test "an id mustn't repeat, even if both of its galaxies are uncovered" with scenarios {
  files = Files {
    radio: "id,ra,dec,error,flux\nR,10,0,1,10\n",
    optical: "id,ra,dec,error,mag\nG1,10,0,0.1,20\nTwin7,50,0,0.1,20\n"
      + "G2,11,0,0.1,20\nTwin7,51,0,0.1,20\n",
    coverage: box_names + "9,12,-1,1\n",
  }

  expect files.run() == refusal(1, "o: more than one row has the id Twin7")
}

test "damage in a mask is reported before any in the optical catalog" with scenarios {
  files = Files {
    radio: "id,ra,dec,error,flux\nR,10,0,1,10\n",
    optical: "id,ra,dec,error,mag\nG1,10,91,0.1,20\n",
    mask: "ra,dec,radius\n10,0,5\n11,0,-1\n",
  }

  expect files.run()
    == refusal(1, "m: line 3: radius must be a number of arcseconds from 0 to 648000")
}

test "an outline that can't be read is refused" with scenarios {
  expect example().run("{each("--coverage", "--mask")} x")
    == refusal(2, `"x": no such file or folder`)
}
