// Which sources the command takes for lobes, and what it prints for them.
import server/scenarios
import ../main { Files }
import ./expected { OtherTotals, answer }

// Two lobes, and a galaxy that's east of their midpoint.
fn doubtful_host(ra: Str) -> Files {
  Files {
    radio: "id,ra,dec,error,flux\nnorth,150,-29.995,1,10\nsouth,150,-30.005,1,10\n",
    optical: "id,ra,dec,error,mag\nG1,{ra},-30,0.1,20\n",
  }
}

test "lobes whose host is in doubt are an ambiguous pair" with scenarios {
  files = doubtful_host("150.00262")
  row = "pair,north,south,150.0000000,-30.0000000,ambiguous,G1,8.168,0.3696,,,0.6080,0.0223,\n"
  expect files.run(each("", "--confidence 0.7", "--confidence 0.999"))
    == answer(files, row, OtherTotals { host_fraction: 0.6937, bystanders: 2 })
}

test "lobes stay single if the odds of a host are below 1 to 4" with scenarios {
  expect doubtful_host("150.00281").rows(each("", "--confidence 0.7", "--confidence 0.999")) == [
    "single,north,,150.0000000,-29.9950000,unmatched,,,,,,1.0000,0.0000,",
    "single,south,,150.0000000,-30.0050000,unmatched,,,,,,1.0000,0.0000,",
  ]
}

test "a pair can be unmatched" with scenarios {
  files = doubtful_host("150.00273")
  expect files.rows("--confidence 0.7")
    == ["pair,north,south,150.0000000,-30.0000000,unmatched,,,,G1,0.2125,0.7592,0.0281,"]
  expect files.run("--confidence 0.7").stdout
    .contains("# pairs: 1\n# matched: 0\n# ambiguous: 0\n# unmatched: 1\n")
}

test "a lobe isn't matched by itself if a pair with a doubtful host is likelier" with scenarios {
  var files = doubtful_host("150.00262")
  files.optical.add("G2,150,-29.99395,0.1,20\n")
  expect files.rows()
    == ["pair,north,south,150.0000000,-30.0000000,ambiguous,G1,8.168,0.1870,,,0.6239,0.1889,G2"]
}

test "lobes that are exactly at --pair-ratio or --pair-span are a pair" with scenarios {
  radio = "id,ra,dec,error,flux\nA,10,10,1,0.7\nB,10,10.01,1,2.1\n"
  files = Files { radio, optical: "id,ra,dec,error,mag\nG,10,10.005,0.1,18\n" }
  row = "pair,A,B,10.0000000,10.0050000,matched,G,0.000,0.9997,,,0.0002,0.0000,\n"
  expect files.run(each("--pair-ratio 3", "--pair-span 36"))
    == answer(files, row, OtherTotals { host_fraction: 0.7059, bystanders: 2 })
}

test "lobes that are just past --pair-ratio or --pair-span stay single" with scenarios {
  radio = "id,ra,dec,error,flux\nA,10,10,1,0.7\nB,10,10.009,1,2.100001\n"
    + "C,20,10,1,1\nD,20,10.0100001,1,1\n"
  optical = "id,ra,dec,error,mag\nG,10,10.0045,0.1,18\nH,20,10.005,0.1,18\n"
  expect Files { radio, optical }.run("--pair-ratio 3 --pair-span 36").stdout
    .contains("# pairs: 0\n# matched: 0\n# ambiguous: 0\n# unmatched: 4\n# host_fraction: 0.6481\n")
}

test "a core and its lobes name one galaxy, and the pair is listed where its first lobe is"
    with scenarios {
  radio = """
    id,ra,dec,error,flux
    north,60.0,-34.9941667,1,10
    other,61,-35,1,10
    core,60.0001017,-34.9998889,1,1
    south,60.0006783,-35.0052778,1,14

    """

  optical = """
    id,ra,dec,error,mag
    Host,60,-35,0.1,18.2
    G2,61.0003391,-34.9993056,0.1,21

    """

  rows = """
    pair,north,south,60.0003391,-34.9997223,matched,Host,1.414,0.9997,,,0.0002,0.0000,
    single,other,,61.0000000,-35.0000000,matched,G2,2.692,0.9967,,,0.0032,0.0000,
    single,core,,60.0001017,-34.9998889,matched,Host,0.500,0.9999,,,0.0000,0.0000,

    """

  files = Files { radio, optical }
  totals = OtherTotals { host_fraction: 0.7169, bystanders: 2 }
  expect files.run() == answer(files, rows, totals)
}

test "the best odds go first, and the rows name the hosts of a likelier way to pair"
    with scenarios {
  radio = """
    id,ra,dec,error,flux
    A,60.0,-35.0,1,10
    B,60.0,-34.9861111,1,10
    C,60.0,-34.9805556,1,10
    D,60.0,-34.9663889,1,10

    """

  optical = """
    id,ra,dec,error,mag
    AB,60.0003391,-34.9930556,0.1,20
    BC,60.000339,-34.9833333,0.1,20
    CD,60.000678,-34.9734722,0.1,20

    """

  rows = """
    single,A,,60.0000000,-35.0000000,ambiguous,,,,,,0.0028,0.9971,AB
    pair,B,C,60.0000000,-34.9833334,ambiguous,BC,1.000,0.0025,,,0.0000,0.9974,AB
    single,D,,60.0000000,-34.9663889,ambiguous,,,,,,0.0028,0.9971,CD

    """

  files = Files { radio, optical }
  totals = OtherTotals { host_fraction: 0.6792, bystanders: 6, bystanders_after_shift: 0.50 }
  expect files.run() == answer(files, rows, totals)
}

test "lobes are paired across a pole, and shifted lobes can make a false pair" with scenarios {
  radio = """
    id,ra,dec,error,flux
    A,30,89.995,1,10
    B,210,89.994,1,25
    C,100,-20.005,1,10
    D,100,-19.995,1,10

    """

  optical = """
    id,ra,dec,error,mag
    Polar,120,89.9997,0.1,20
    Mid,100.0003,-20,0.1,20
    Chance,100.0354725,-19.9997187,0.1,20

    """

  rows = """
    pair,A,B,210.0000000,89.9995000,matched,Polar,2.099,0.9995,,,0.0004,0.0000,
    pair,C,D,100.0000000,-20.0000000,matched,Mid,1.015,0.9997,,,0.0002,0.0000,

    """

  files = Files { radio, optical }
  totals = OtherTotals {
    host_fraction: 0.7115,
    matched_after_shift: 0.25,
    false_match_rate: 0.125000,
    bystanders: 4,
    bystanders_after_shift: 0.50,
  }

  expect files.run() == answer(files, rows, totals)
}
