// How the command weighs a galaxy, by its magnitude, its neighbors and what hosts are like.
import server/scenarios
import ../fixtures { numbered_rows }
import ../main { Files }
import ./expected { OtherTotals, answer }

test "a pair counts as one source with a host in what's learned" with scenarios {
  var radio = "id,ra,dec,error,flux\n", optical = "id,ra,dec,error,mag\n"
  for at in 0..10 {
    radio.add("S{at},10.{at},4.996,1,10\nN{at},10.{at},5.004,1,10\n")
    optical.add("H{at},10.{at},5.{(12 * at).zero_pad(5)},0.1,20\n")
  }

  radio.add("lone,11.0,5,1,10\nblank,11.1,5,1,10\n")
  optical.add("H10,11.0,5.0012,0.1,20\n")
  rows = """
    pair,S0,N0,10.0000000,5.0000000,matched,H0,0.000,0.9998,,,0.0001,0.0000,
    pair,S1,N1,10.1000000,5.0000000,matched,H1,0.432,0.9998,,,0.0001,0.0000,
    pair,S2,N2,10.2000000,5.0000000,matched,H2,0.864,0.9998,,,0.0001,0.0000,
    pair,S3,N3,10.3000000,5.0000000,matched,H3,1.296,0.9997,,,0.0001,0.0000,
    pair,S4,N4,10.4000000,5.0000000,matched,H4,1.728,0.9997,,,0.0002,0.0000,
    pair,S5,N5,10.5000000,5.0000000,matched,H5,2.160,0.9996,,,0.0003,0.0000,
    pair,S6,N6,10.6000000,5.0000000,matched,H6,2.592,0.9994,,,0.0004,0.0000,
    pair,S7,N7,10.7000000,5.0000000,matched,H7,3.024,0.9991,,,0.0007,0.0000,
    pair,S8,N8,10.8000000,5.0000000,matched,H8,3.456,0.9985,,,0.0012,0.0001,
    pair,S9,N9,10.9000000,5.0000000,matched,H9,3.888,0.9973,,,0.0023,0.0002,
    single,lone,,11.0000000,5.0000000,ambiguous,H10,4.320,0.6775,,,0.3224,0.0000,
    single,blank,,11.1000000,5.0000000,unmatched,,,,,,1.0000,0.0000,

    """

  files = Files { radio, optical }
  totals = OtherTotals { host_fraction: 0.7366, bystanders: 20 }
  expect files.run() == answer(files, rows, totals)
}

const one_source = "id,ra,dec,error,flux\nR,10,0,1,1\n"

test "a neighbor of a rare magnitude doesn't take the match from a bright host" with scenarios {
  optical = "id,ra,dec,error,mag\nH,10,0,0.1,18.5\nFAINT,10,0.0005,0.1,{each(23.6, 99.0)}\n"
    + numbered_rows("B", "11,1,0.1,18.5", 1000)
    + numbered_rows("F", "11,1,0.1,23", 1000)
  expect Files { radio: one_source, optical }.rows()
    == ["single,R,,10.0000000,0.0000000,matched,H,0.000,0.9233,FAINT,0.0765,0.0000,0.0000,"]
}

test "two galaxies in 200 are a class, and one that's left over joins the last" with scenarios {
  optical = "id,ra,dec,error,mag\nM14,10,0.0004,0.1,14\nM17,10,-0.0004,0.1,17.4\n"
    + "M99,10.0002,0,0.1,99\nA,11,1,0.1,16\nB,11,1,0.1,17\n"
    + numbered_rows("F", "11,1,0.1,22", 195)
  row = "single,R,,10.0000000,0.0000000,ambiguous,M14,1.440,0.6323,"
    + "M17;M99,0.2619;0.1056,0.0000,0.0000,"
  expect Files { radio: one_source, optical }.rows() == [row]
}

test "badly placed galaxies a degree away don't spoil a sure match" with scenarios {
  (count, probability) = each((40, "0.9899"), (900, "0.9898"))
  far = List.filled_by(count, at => 100 + at)
  optical = "id,ra,dec,error,mag\nG,10,0.0009,0.1,20\n"
    + far.map(number => "F{number},10.{number},1,999,20\n").join("")
  listed = far.filter(number => number < 962)  // The rest are more than five errors away.
  ids = listed.map(number => "F{number}").join(";")
  chances = listed.map(_ => "0.0000").join(";")
  row = "single,R,,10.0000000,0.0000000,matched,G,3.240,{probability},"
    + "{ids},{chances},0.0100,0.0000,"
  expect Files { radio: one_source, optical }.rows() == [row]
}
