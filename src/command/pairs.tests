// Which sources the command takes for lobes, and what it prints for them.
import server/scenarios
import ../main { Files }
import ./expected { OtherTotals, answer }

// Two lobes, and a galaxy that's east of their midpoint.
fn doubtful_host(ra: Str) -> Files {
  Files {
    radio: "id,ra,dec,error,flux\nnorth,150,-29.995,1,10\nsouth,150,-30.005,1,10\n",
    optical: "id,ra,dec,error,mag\nG1,{ra},-30,0.1,20\n",
  }
}

test "lobes whose host is in doubt are an ambiguous pair" with scenarios {
  files = doubtful_host("150.00262")
  row = "pair,north,south,150.0000000,-30.0000000,ambiguous,G1,8.168,0.3696,,,0.6080,0.0223,\n"
  expect files.run(each("", "--confidence 0.7", "--confidence 0.999"))
    == answer(files, row, OtherTotals { host_fraction: 0.6937, bystanders: 2 })
}

test "lobes stay single if the odds of a host are below 1 to 4" with scenarios {
  expect doubtful_host("150.00281").rows(each("", "--confidence 0.7", "--confidence 0.999")) == [
    "single,north,,150.0000000,-29.9950000,unmatched,,,,,,1.0000,0.0000,",
    "single,south,,150.0000000,-30.0050000,unmatched,,,,,,1.0000,0.0000,",
  ]
}

test "a pair can be unmatched" with scenarios {
  files = doubtful_host("150.00273")
  expect files.rows("--confidence 0.7")
    == ["pair,north,south,150.0000000,-30.0000000,unmatched,,,,G1,0.2125,0.7592,0.0281,"]
  expect files.run("--confidence 0.7").stdout
    .contains("# pairs: 1\n# matched: 0\n# ambiguous: 0\n# unmatched: 1\n")
}

test "a lobe isn't matched by itself if a pair with a doubtful host is likelier" with scenarios {
  var files = doubtful_host("150.00262")
  files.optical.add("G2,150,-29.99395,0.1,20\n")
  expect files.rows()
    == ["pair,north,south,150.0000000,-30.0000000,ambiguous,G1,8.168,0.1870,,,0.6239,0.1889,G2"]
}

test "lobes that are exactly at --pair-ratio or --pair-span are a pair" with scenarios {
  radio = "id,ra,dec,error,flux\nA,10,10,1,0.7\nB,10,10.01,1,2.1\n"
  files = Files { radio, optical: "id,ra,dec,error,mag\nG,10,10.005,0.1,18\n" }
  row = "pair,A,B,10.0000000,10.0050000,matched,G,0.000,0.9997,,,0.0002,0.0000,\n"
  expect files.run(each("--pair-ratio 3", "--pair-span 36"))
    == answer(files, row, OtherTotals { host_fraction: 0.7059, bystanders: 2 })
}

test "lobes that are just past --pair-ratio or --pair-span stay single" with scenarios {
  radio = "id,ra,dec,error,flux\nA,10,10,1,0.7\nB,10,10.009,1,2.100001\n"
    + "C,20,10,1,1\nD,20,10.0100001,1,1\n"
  optical = "id,ra,dec,error,mag\nG,10,10.0045,0.1,18\nH,20,10.005,0.1,18\n"
  expect Files { radio, optical }.run("--pair-ratio 3 --pair-span 36").stdout
    .contains("# pairs: 0\n# matched: 0\n# ambiguous: 0\n# unmatched: 4\n# host_fraction: 0.6481\n")
}
