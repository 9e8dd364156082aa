// Runs the command on catalogs that are empty, oddly written, cut short or changing.
import io
import random
import sim
import server/scenarios { CommandResult, main_host, run_command }
import ../fixtures { Place, Style, numbered_rows, survey }
import ../main { Files, example, files_of }
import ./expected { OtherTotals, answer, cut_short, plain_result, refusal }

test "with no radio sources, there are no rows" with scenarios {
  expect Files { ..example(), radio: "id,ra,dec,error,flux\n" }.rows().is_empty()
}

test "with no galaxies, every source is unmatched" with scenarios {
  files = Files {
    radio: "id,ra,dec,error,flux\na,360,-0.00000001,1,1",
    optical: "id,ra,dec,error,mag",
  }

  expect files.rows() == ["single,a,,360.0000000,0.0000000,unmatched,,,,,,1.0000,0.0000,"]
  expect files.run().stdout.contains("# false_match_rate: undefined\n")
}

test "an unmatched source lists all its candidates, and odd ids are quoted" with scenarios {
  radio = "id,ra,dec,error,flux\n\"a,b\",0,0,1,1"
  optical = "id,ra,dec,error,mag\nx;y,0,0.00135,0,20\nz,0,-0.00137,0,20"
  expect Files { radio, optical }.rows()[0]
    .starts_with(`single,"a,b",,0.0000000,0.0000000,unmatched,,,,"""x;y"";z",0.0`)
}

test "a spreadsheet's CSV is read, and a tie goes to the earlier galaxy" with scenarios {
  files = Files {
    radio: "\u{feff}Flux, Dec ,note,RA,error,ID\r\n10, 0 ,\"two\r\nlines\",1e1,1,\"J0040,1\"\r\n\r\n",
    optical: "id,ra,dec,error,mag\nTie2,10,0.0003,0.1,20\n\nTie;1,10,-0.0003,0.1,20\n"
      + " Far ,10.001,0,0.1,20\n",
  }

  row = `single,"J0040,1",,10.0000000,0.0000000,ambiguous,Tie2,1.080,0.4991,`
    + `"""Tie;1"";Far",0.4991;0.0015,0.0001,0.0000,`
  expect files.run() == answer(files, "{row}\n", OtherTotals { host_fraction: 0.7059 })
}

test "an id is quoted as the library quotes it, wherever it's printed" with scenarios {
  id = each(`\.`, "\u{feff}a", "a\rb", "a;1", "a,1", "a b")
  radio = "id,ra,dec,error,flux\n\"{id}\",0,0,1,1\n"
  near = each("0.0001", "0.0005")
  optical = "id,ra,dec,error,mag\n\"{id}\",0,{near},0,20\n" + each("", "z,0,0.0003,0,20\n")
  files = Files { radio, optical }
  expect files.run() == plain_result(files)
}

// Adds a column that's ignored, and so wide that a piece has fewer than 70 rows.
fn widened(catalog: Str) -> Text {
  padding = "x".repeat(3900)
  catalog.lines().map(line => "{line},{padding}\n").join("")
}

test "the output is the plain version's when several cores each read some pieces" with scenarios {
  var rng = random.new(3)
  (place, style) = each((Place.north_pole, Style.printf), (Place.full_turn, Style.finer))
  (sources, galaxies) = survey(edit rng, place.point(), 60, 1.0)
  files = files_of(sources, galaxies, style)
  wide = Files { radio: widened(files.radio), optical: widened(files.optical) }
  wide.on_machine(["STET_CORES=3"], () => { expect run_command("r o") == plain_result(files) })
}

test "a catalog that stops inside its last cell is accepted, with a warning" with scenarios {
  files = Files {
    radio: "id,ra,dec,error,flux\nR1,150,-30,1,10\n",
    optical: "id,ra,dec,error,mag\nG1,150.0002,-30,0.1,2",
  }

  row = "single,R1,,150.0000000,-30.0000000,matched,G1,0.624,0.9999,,,0.0000,0.0000,\n"
  expect files.run() == answer(files, row, OtherTotals { host_fraction: 0.7059 })
  expect files.run().stderr == cut_short("o")
}

test "wherever a catalog is cut inside a line, it's refused or named in a warning" with scenarios {
  whole = each("", "\u{feff}")
    + "id,ra,dec,error,flux,mag,note\n"
    + "a,1,1,1,10,20,\"b\nc\"\n\nd,1,1,1,10,20,ef\n"
  text = whole.replace("\n", each("\n", "\r\n"))
  cut = text.first_bytes(each(0..=text.size))
  (radio, optical) = each((cut, text[..]), (text[..], cut), (cut, cut))
  files = Files { radio, optical }
  outcome = files.run()
  if outcome.exit_code == 1 {
    refused = if outcome.stderr.contains("skymatch: r: ") { "r" } else { "o" }
    expect outcome.stdout == "" and not outcome.stderr.contains(cut_short(refused))
  } else {
    expect outcome == plain_result(files)
  }
}

test "a cut is noticed in a large catalog, and in a long line of names" with scenarios {
  names = "id,ra,dec,error,mag"
  catalog = each(
    widened("{names}\n" + numbered_rows("G", "10,20,1,20", 70)),
    "{names},note\n" + numbered_rows("G", "10,20,1,20,\"{"x\n".repeat(2000)}\"", 70),
    "{names},{"x".repeat(10_000)}\n",
  )
  files = Files { ..example(), optical: catalog[..catalog.size - each(0, 1)] }
  expect files.run() == plain_result(files)
}

test "an accepted catalog's warning stands if the other is refused" with scenarios {
  stderr = cut_short("r") + "skymatch: o: line 1: no column is named ra\n"
  expect Files { radio: "id,ra,dec,error,flux", optical: "id" }.run()
    == CommandResult { exit_code: 1, stderr }
}

test "a large catalog that's replaced as it's opened isn't read by the old one's columns"
    with scenarios {
  before = widened("id,ra,dec,error,mag\n" + numbered_rows("G", "10,20,1,20", 70))
  after = widened("id,dec,ra,error,mag\n" + numbered_rows("G", "20,10,1,20", 70))
  Files { radio: "id,ra,dec,error,flux\nR,10,20,1,1\n", optical: before }.on_machine(scene: () => {
    expected = run_command("r o")
    (outcome, _) = sim.pause_at_file_operation(
      each(1..=14),
      1m,
      () => run_command("r o"),
      _ => io.save("o", after) catch e { panic("{e}") },
    )
    expect outcome == expected
  })
}

type Change = replaced | overwritten | cut_short | grown

test "whenever a catalog changes, a run answers for one version of it, or refuses" with scenarios {
  (change, row_count) = (each(Change.all), each(3, 70))
  before = widened("id,ra,dec,error,mag\n" + numbered_rows("G", "10,20,1,20", row_count))
  after = widened(match change {
    :replaced => "id,dec,ra,error,mag\n" + numbered_rows("H", "20,10,1,20", row_count + 5)
    :overwritten => "id,dec,ra,error,mag\n" + numbered_rows("H", "20,10,1,20", row_count)
    :cut_short => "id,ra,dec,error,mag\n" + numbered_rows("G", "10,20,1,20", row_count - 1)
    :grown => "id,ra,dec,error,mag\n" + numbered_rows("G", "10,20,1,20", row_count + 5)
  })

  radio = "id,ra,dec,error,flux\nR,10,20,1,1\n"
  answers = [before, after].map(optical => plain_result(Files { radio, optical }))
  Files { radio, optical: before }.on_machine(scene: () => {
    operation = each(1..=24)
    (outcome, changed) = sim.pause_at_file_operation(
      operation,
      1m,
      () => run_command("r o"),
      _ => {
        if change is :replaced {
          io.save("o", after) catch e { panic("{e}") }
        } else {
          main_host().edit_disk(disk => disk.write_file("o", after))
        }
      },
    )

    if operation == 24 { expect changed is none }  // So no operation was left out.
    is_refused = outcome == refusal(2, `"o": it has changed since it was read`)
    expect answers.has(outcome) or (is_refused and change is not :replaced)
  })
}
