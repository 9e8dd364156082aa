// Runs the real main on a simulated machine. The tests of each feature are in command/.
import random
import sim
import server/scenarios { CommandResult, main_host, run_command }
import ./catalog { Source }
import ./fixtures { Place, Style, catalog_text, numbered_rows, patchwork, survey }
import ./plain { Shapes }
import ./verdict { Confidence }
import ./command/expected { OtherTotals, answer, cut_short, plain_result, refusal }

const example_radio: Str = embed "../example/radio.csv"
const example_optical: Str = embed "../example/optical.csv"
const example_matches: Str = embed "../example/matches.csv"

pub const box_names = "ra_min,ra_max,dec_min,dec_max\n"

// The text of each file that a run is given.
pub data Files { radio: Text, optical: Text, coverage: Text? = none, mask: Text? = none }

// Runs a scene on a machine that has these files as r, o, c and m. A test calls this only to act
// during a run, or to choose the whole command line or the environment.
pub fn Files.on_machine(self, environment: [Str] = [], scene: fn()) {
  var named: List<(Str, [u8])> = [("r", @radio.bytes), ("o", @optical.bytes)]
  if @coverage is some(coverage) { named.push(("c", coverage.bytes)) }
  if @mask is some(mask) { named.push(("m", mask.bytes)) }
  scenarios.run(main, autostart: false, settings: environment, files: named, scene)
}

// Runs the command on these files, with any other options.
pub fn Files.run(self, options: Str = "") -> CommandResult {
  var arguments = "r o", outcome = CommandResult {}
  if @coverage is not none { arguments.add(" --coverage c") }
  if @mask is not none { arguments.add(" --mask m") }
  @on_machine(scene: () => { outcome = run_command("{arguments} {options}") })
  outcome
}

// Returns the rows that a successful run prints, after its totals and the names of its columns.
pub fn Files.rows(self, options: Str = "") -> List<Text> {
  outcome = @run(options)
  expect outcome.exit_code == 0
  outcome.stdout.lines().filter(line => not line.starts_with("#"))[1..].map(line => "{line}")
}

pub fn example() -> Files { Files { radio: example_radio, optical: example_optical } }

// Writes out made-up catalogs, and a file for each list of shapes that's given.
pub fn files_of(
  sources: [Source],
  galaxies: [Source],
  style: Style,
  given: Shapes = Shapes {},
) -> Files {
  coverage = given.boxes.map(boxes => {
    box_names + boxes.map(box => "{box.ra_min},{box.ra_max},{box.dec_min},{box.dec_max}\n").join("")
  })

  mask = given.circles.map(circles => {
    "ra,dec,radius\n"
      + circles.map(one => "{one.center.ra},{one.center.dec},{one.radius}\n").join("")
  })

  Files {
    radio: catalog_text(sources, "flux", style),
    optical: catalog_text(galaxies, "mag", style),
    coverage,
    mask,
  }
}

test "the example" with scenarios {
  expect example().run() == CommandResult { stdout: example_matches }
}

test "with no radio sources, there are no rows" with scenarios {
  expect Files { ..example(), radio: "id,ra,dec,error,flux\n" }.rows().is_empty()
}

test "with no galaxies, every source is unmatched" with scenarios {
  files = Files {
    radio: "id,ra,dec,error,flux\na,360,-0.00000001,1,1",
    optical: "id,ra,dec,error,mag",
  }

  expect files.rows() == ["single,a,,360.0000000,0.0000000,unmatched,,,,,,1.0000,0.0000,"]
  expect files.run().stdout.contains("# false_match_rate: undefined\n")
}

test "an unmatched source lists all its candidates, and odd ids are quoted" with scenarios {
  radio = "id,ra,dec,error,flux\n\"a,b\",0,0,1,1"
  optical = "id,ra,dec,error,mag\nx;y,0,0.00135,0,20\nz,0,-0.00137,0,20"
  expect Files { radio, optical }.rows()[0]
    .starts_with(`single,"a,b",,0.0000000,0.0000000,unmatched,,,,"""x;y"";z",0.0`)
}

test "each kind of failure has its message and exit code, and prints no matches" with scenarios {
  files = Files { ..example(), optical: "{example_optical}G8,1,91,0,20\n" }
  expect files.run() == refusal(1, "o: line 9: dec must be a number of degrees from -90 to 90")
  files.on_machine(scene: () => {
    expect run_command("r x") == refusal(2, `"x": no such file or folder`)
  })

  expect files.run("--pair-span 61")
    == refusal(2, "--shift must be at least twice --pair-span (see --help)")
  expect files.run("--confidence 0.5")
    == refusal(2, "--confidence must be 0.7 to 0.999 (see --help)")
}

test "the plain version prints the example" {
  expect plain.output(example_radio, example_optical, Settings {}) == example_matches
}

fn options_for(settings: Settings) -> Text {
  "--confidence {settings.confidence} --systematic {settings.systematic}"
    + " --field {settings.field} --pair-span {settings.pair_span}"
    + " --pair-ratio {settings.pair_ratio} --shift {settings.shift}"
    + (settings.accept_within.map(limit => " --accept-within {limit}") else "")
}

fn expect_plain_output(place: Place, style: Style, seed: Int, objects: Int, scale: F64) {
  var rng = random.new(seed)
  (sources, galaxies) = survey(edit rng, place.point(), objects, scale)
  settings = Settings {
    confidence: if seed % 2 == 0 { 0.8 } else { 0.7 },
    systematic: 0.1 * scale,
    field: 120.0 * scale,
    pair_span: 60.0 * scale,
    shift: 120.0 * scale,
  }

  files = files_of(sources, galaxies, style)
  expect files.run(options_for(settings)) == plain_result(files, settings)
}

test "the output is the plain version's, in every place and style" with scenarios {
  expect_plain_output(each(Place.all), each(Style.all), 1, 20, 1.0)
}

type Count = Int where 0 <= it <= 25
type Scale = Int where -12 <= it <= 11

test "the output is the plain version's on any sky" (
  place: Place,
  style: Style,
  seed: u32,
  objects: Count,
  scale: Scale,
) with scenarios {
  expect_plain_output(place, style, seed, objects, 2.0.powi(scale))
}

fn expect_plain_output_with(settings: Settings, place: Place, seed: Int) {
  var rng = random.new(seed)
  (sources, galaxies) = survey(edit rng, place.point(), 25, 1.0, settings.shift)
  files = files_of(sources, galaxies, :printf)
  expect files.run(options_for(settings)) == plain_result(files, settings)
}

test "the output is the plain version's with each option far from its default" with scenarios {
  settings = each(
    Settings { pair_ratio: 1.0 },
    Settings { pair_ratio: 1.5 },
    Settings { pair_ratio: 6.0 },
    Settings { pair_ratio: 1e308 },
    Settings { confidence: 0.95 },
    Settings { confidence: 0.999, field: 3000.0 },
    Settings { systematic: 15.0 },
    Settings { field: 0.0 },
    Settings { field: 648_000.0 },
    Settings { pair_span: 0.0, shift: 0.0 },
    Settings { pair_span: 20.0, shift: 40.0 },
    Settings { pair_span: 200.0, shift: 400.0, field: 30.0 },
    Settings { shift: 1500.0 },
    Settings { shift: 648_000.0 },
    Settings { accept_within: 648_000.0 },
  )
  expect_plain_output_with(settings, :before_wrap, 1)
}

test "the output is the plain version's with any mix of options" (place: Place, seed: u32)
    with scenarios {
  var rng = random.new(seed)
  pair_span = [0.0, 5.0, 30.0, 60.0, 150.0][rng.below(5)]
  settings = Settings {
    confidence: Confidence.units([7000, 8500, 9500, 9900, 9990][rng.below(5)]),
    systematic: [1e-6, 0.1, 1.0, 10.0][rng.below(4)],
    field: [0.0, 40.0, 120.0, 900.0, 20_000.0][rng.below(5)],
    pair_span,
    pair_ratio: [1.0, 1.2, 2.0, 2.5, 5.0, 100.0][rng.below(6)],
    shift: 2.0 * pair_span + [0.0, 10.0, 100.0, 1000.0][rng.below(4)],
    accept_within: each(none, [0.0, 1.0, 2.5, 648_000.0][rng.below(4)]),
  }

  expect_plain_output_with(settings, place, seed)
}

test "an id is quoted as the library quotes it, wherever it's printed" with scenarios {
  id = each(`\.`, "\u{feff}a", "a\rb", "a;1", "a,1", "a b")
  radio = "id,ra,dec,error,flux\n\"{id}\",0,0,1,1\n"
  near = each("0.0001", "0.0005")
  optical = "id,ra,dec,error,mag\n\"{id}\",0,{near},0,20\n" + each("", "z,0,0.0003,0,20\n")
  files = Files { radio, optical }
  expect files.run() == plain_result(files)
}

// Adds a column that's ignored, and so wide that a piece has fewer than 70 rows.
fn widened(catalog: Str) -> Text {
  padding = "x".repeat(3900)
  catalog.lines().map(line => "{line},{padding}\n").join("")
}

test "the output is the plain version's when several cores each read some pieces" with scenarios {
  var rng = random.new(3)
  (place, style) = each((Place.north_pole, Style.printf), (Place.full_turn, Style.finer))
  (sources, galaxies) = survey(edit rng, place.point(), 60, 1.0)
  files = files_of(sources, galaxies, style)
  wide = Files { radio: widened(files.radio), optical: widened(files.optical) }
  wide.on_machine(["STET_CORES=3"], () => { expect run_command("r o") == plain_result(files) })
}

test "a large catalog that's replaced as it's opened isn't read by the old one's columns"
    with scenarios {
  before = widened("id,ra,dec,error,mag\n" + numbered_rows("G", "10,20,1,20", 70))
  after = widened("id,dec,ra,error,mag\n" + numbered_rows("G", "20,10,1,20", 70))
  Files { radio: "id,ra,dec,error,flux\nR,10,20,1,1\n", optical: before }.on_machine(scene: () => {
    expected = run_command("r o")
    (outcome, _) = sim.pause_at_file_operation(
      each(1..=14),
      1m,
      () => run_command("r o"),
      _ => io.save("o", after) catch e { panic("{e}") },
    )
    expect outcome == expected
  })
}

type Change = replaced | overwritten | cut_short | grown

test "whenever a catalog changes, a run answers for one version of it, or refuses" with scenarios {
  (change, row_count) = (each(Change.all), each(3, 70))
  before = widened("id,ra,dec,error,mag\n" + numbered_rows("G", "10,20,1,20", row_count))
  after = widened(match change {
    :replaced => "id,dec,ra,error,mag\n" + numbered_rows("H", "20,10,1,20", row_count + 5)
    :overwritten => "id,dec,ra,error,mag\n" + numbered_rows("H", "20,10,1,20", row_count)
    :cut_short => "id,ra,dec,error,mag\n" + numbered_rows("G", "10,20,1,20", row_count - 1)
    :grown => "id,ra,dec,error,mag\n" + numbered_rows("G", "10,20,1,20", row_count + 5)
  })

  radio = "id,ra,dec,error,flux\nR,10,20,1,1\n"
  answers = [before, after].map(optical => plain_result(Files { radio, optical }))
  Files { radio, optical: before }.on_machine(scene: () => {
    operation = each(1..=24)
    (outcome, changed) = sim.pause_at_file_operation(
      operation,
      1m,
      () => run_command("r o"),
      _ => {
        if change is :replaced {
          io.save("o", after) catch e { panic("{e}") }
        } else {
          main_host().edit_disk(disk => disk.write_file("o", after))
        }
      },
    )

    if operation == 24 { expect changed is none }  // So no operation was left out.
    is_refused = outcome == refusal(2, `"o": it has changed since it was read`)
    expect answers.has(outcome) or (is_refused and change is not :replaced)
  })
}

test "a catalog that stops inside its last cell is accepted, with a warning" with scenarios {
  files = Files {
    radio: "id,ra,dec,error,flux\nR1,150,-30,1,10\n",
    optical: "id,ra,dec,error,mag\nG1,150.0002,-30,0.1,2",
  }

  row = "single,R1,,150.0000000,-30.0000000,matched,G1,0.624,0.9999,,,0.0000,0.0000,\n"
  expect files.run() == answer(files, row, OtherTotals { host_fraction: 0.7059 })
  expect files.run().stderr == cut_short("o")
}

test "wherever a catalog is cut inside a line, it's refused or named in a warning" with scenarios {
  whole = each("", "\u{feff}")
    + "id,ra,dec,error,flux,mag,note\n"
    + "a,1,1,1,10,20,\"b\nc\"\n\nd,1,1,1,10,20,ef\n"
  text = whole.replace("\n", each("\n", "\r\n"))
  cut = text.first_bytes(each(0..=text.size))
  (radio, optical) = each((cut, text[..]), (text[..], cut), (cut, cut))
  files = Files { radio, optical }
  outcome = files.run()
  if outcome.exit_code == 1 {
    refused = if outcome.stderr.contains("skymatch: r: ") { "r" } else { "o" }
    expect outcome.stdout == "" and not outcome.stderr.contains(cut_short(refused))
  } else {
    expect outcome == plain_result(files)
  }
}

test "a cut is noticed in a large catalog, and in a long line of names" with scenarios {
  names = "id,ra,dec,error,mag"
  catalog = each(
    widened("{names}\n" + numbered_rows("G", "10,20,1,20", 70)),
    "{names},note\n" + numbered_rows("G", "10,20,1,20,\"{"x\n".repeat(2000)}\"", 70),
    "{names},{"x".repeat(10_000)}\n",
  )
  files = Files { ..example(), optical: catalog[..catalog.size - each(0, 1)] }
  expect files.run() == plain_result(files)
}

test "an accepted catalog's warning stands if the other is refused" with scenarios {
  stderr = cut_short("r") + "skymatch: o: line 1: no column is named ra\n"
  expect Files { radio: "id,ra,dec,error,flux", optical: "id" }.run()
    == CommandResult { exit_code: 1, stderr }
}

test "the output is the plain version's with any outline" (
  place: Place,
  style: Style,
  seed: u32,
  shape_count: Count,
  exponent: Scale,
) with scenarios {
  var rng = random.new(seed)
  scale = if rng.below(2) == 0 { 1.0 } else { 2.0.powi(exponent) }
  (sources, galaxies) = survey(edit rng, place.point(), 15, scale)
  given = patchwork(edit rng, place.point(), shape_count, scale)
  settings = Settings {
    systematic: 0.1 * scale,
    field: [0.0, 120.0 * scale, 120.0 * scale, 648_000.0][rng.below(4)],
    pair_span: 60.0 * scale,
    shift: 120.0 * scale,
    accept_within: each(none, 4.0 * scale),
  }

  files = files_of(sources, galaxies, style, given)
  expect files.run(options_for(settings)) == plain_result(files, settings)
}
