// Runs the real main on a simulated machine. The tests of each feature are in command/.
import random
import sim
import server/scenarios { CommandResult, main_host, run_command }
import ./catalog { Source }
import ./fixtures {
  Place, Style, catalog_text, numbered_rows, patchwork, ring, scattered, source_at, survey,
}
import ./plain { Shapes }
import ./sky
import ./verdict { Confidence }
import ./command/expected {
  Mean, OtherTotals, answer, cut_short, emptier_sky, plain_result, refusal,
}

const example_radio: Str = embed "../example/radio.csv"
const example_optical: Str = embed "../example/optical.csv"
const example_matches: Str = embed "../example/matches.csv"

pub const box_names = "ra_min,ra_max,dec_min,dec_max\n"

// The text of each file that a run is given.
pub data Files { radio: Text, optical: Text, coverage: Text? = none, mask: Text? = none }

// Runs a scene on a machine that has these files as r, o, c and m. A test calls this only to act
// during a run, or to choose the whole command line or the environment.
pub fn Files.on_machine(self, environment: [Str] = [], scene: fn()) {
  var named: List<(Str, [u8])> = [("r", @radio.bytes), ("o", @optical.bytes)]
  if @coverage is some(coverage) { named.push(("c", coverage.bytes)) }
  if @mask is some(mask) { named.push(("m", mask.bytes)) }
  scenarios.run(main, autostart: false, settings: environment, files: named, scene)
}

// Runs the command on these files, with any other options.
pub fn Files.run(self, options: Str = "") -> CommandResult {
  var arguments = "r o", outcome = CommandResult {}
  if @coverage is not none { arguments.add(" --coverage c") }
  if @mask is not none { arguments.add(" --mask m") }
  @on_machine(scene: () => { outcome = run_command("{arguments} {options}") })
  outcome
}

// Returns the rows that a successful run prints, after its totals and the names of its columns.
pub fn Files.rows(self, options: Str = "") -> List<Text> {
  outcome = @run(options)
  expect outcome.exit_code == 0
  outcome.stdout.lines().filter(line => not line.starts_with("#"))[1..].map(line => "{line}")
}

pub fn example() -> Files { Files { radio: example_radio, optical: example_optical } }

// Writes out made-up catalogs, and a file for each list of shapes that's given.
pub fn files_of(
  sources: [Source],
  galaxies: [Source],
  style: Style,
  given: Shapes = Shapes {},
) -> Files {
  coverage = given.boxes.map(boxes => {
    box_names + boxes.map(box => "{box.ra_min},{box.ra_max},{box.dec_min},{box.dec_max}\n").join("")
  })

  mask = given.circles.map(circles => {
    "ra,dec,radius\n"
      + circles.map(one => "{one.center.ra},{one.center.dec},{one.radius}\n").join("")
  })

  Files {
    radio: catalog_text(sources, "flux", style),
    optical: catalog_text(galaxies, "mag", style),
    coverage,
    mask,
  }
}

test "the example" with scenarios {
  expect example().run() == CommandResult { stdout: example_matches }
}

test "with no radio sources, there are no rows" with scenarios {
  expect Files { ..example(), radio: "id,ra,dec,error,flux\n" }.rows().is_empty()
}

test "with no galaxies, every source is unmatched" with scenarios {
  files = Files {
    radio: "id,ra,dec,error,flux\na,360,-0.00000001,1,1",
    optical: "id,ra,dec,error,mag",
  }

  expect files.rows() == ["single,a,,360.0000000,0.0000000,unmatched,,,,,,1.0000,0.0000,"]
  expect files.run().stdout.contains("# false_match_rate: undefined\n")
}

test "an unmatched source lists all its candidates, and odd ids are quoted" with scenarios {
  radio = "id,ra,dec,error,flux\n\"a,b\",0,0,1,1"
  optical = "id,ra,dec,error,mag\nx;y,0,0.00135,0,20\nz,0,-0.00137,0,20"
  expect Files { radio, optical }.rows()[0]
    .starts_with(`single,"a,b",,0.0000000,0.0000000,unmatched,,,,"""x;y"";z",0.0`)
}

test "a host's own error doesn't make it a false match" with scenarios {
  (radio, optical) = ("id,ra,dec,error,flux\nR,10,10,0.1,1", "id,ra,dec,error,mag\nG,10,10,1,20")
  expect Files { radio, optical }.run("--pair-span 0 --shift 0").stdout
    .contains("# false_match_rate: 0.000000\n")
}

test "each kind of failure has its message and exit code, and prints no matches" with scenarios {
  files = Files { ..example(), optical: "{example_optical}G8,1,91,0,20\n" }
  expect files.run() == refusal(1, "o: line 9: dec must be a number of degrees from -90 to 90")
  files.on_machine(scene: () => {
    expect run_command("r x") == refusal(2, `"x": no such file or folder`)
  })

  expect files.run("--pair-span 61")
    == refusal(2, "--shift must be at least twice --pair-span (see --help)")
  expect files.run("--confidence 0.5")
    == refusal(2, "--confidence must be 0.7 to 0.999 (see --help)")
}

test "the plain version prints the example" {
  expect plain.output(example_radio, example_optical, Settings {}) == example_matches
}

fn options_for(settings: Settings) -> Text {
  "--confidence {settings.confidence} --systematic {settings.systematic}"
    + " --field {settings.field} --pair-span {settings.pair_span}"
    + " --pair-ratio {settings.pair_ratio} --shift {settings.shift}"
    + (settings.accept_within.map(limit => " --accept-within {limit}") else "")
}

fn expect_plain_output(place: Place, style: Style, seed: Int, objects: Int, scale: F64) {
  var rng = random.new(seed)
  (sources, galaxies) = survey(edit rng, place.point(), objects, scale)
  settings = Settings {
    confidence: if seed % 2 == 0 { 0.8 } else { 0.7 },
    systematic: 0.1 * scale,
    field: 120.0 * scale,
    pair_span: 60.0 * scale,
    shift: 120.0 * scale,
  }

  files = files_of(sources, galaxies, style)
  expect files.run(options_for(settings)) == plain_result(files, settings)
}

test "the output is the plain version's, in every place and style" with scenarios {
  expect_plain_output(each(Place.all), each(Style.all), 1, 20, 1.0)
}

type Count = Int where 0 <= it <= 25
type Scale = Int where -12 <= it <= 11

test "the output is the plain version's on any sky" (
  place: Place,
  style: Style,
  seed: u32,
  objects: Count,
  scale: Scale,
) with scenarios {
  expect_plain_output(place, style, seed, objects, 2.0.powi(scale))
}

fn expect_plain_output_with(settings: Settings, place: Place, seed: Int) {
  var rng = random.new(seed)
  (sources, galaxies) = survey(edit rng, place.point(), 25, 1.0, settings.shift)
  files = files_of(sources, galaxies, :printf)
  expect files.run(options_for(settings)) == plain_result(files, settings)
}

test "the output is the plain version's with each option far from its default" with scenarios {
  settings = each(
    Settings { pair_ratio: 1.0 },
    Settings { pair_ratio: 1.5 },
    Settings { pair_ratio: 6.0 },
    Settings { pair_ratio: 1e308 },
    Settings { confidence: 0.95 },
    Settings { confidence: 0.999, field: 3000.0 },
    Settings { systematic: 15.0 },
    Settings { field: 0.0 },
    Settings { field: 648_000.0 },
    Settings { pair_span: 0.0, shift: 0.0 },
    Settings { pair_span: 20.0, shift: 40.0 },
    Settings { pair_span: 200.0, shift: 400.0, field: 30.0 },
    Settings { shift: 1500.0 },
    Settings { shift: 648_000.0 },
    Settings { accept_within: 648_000.0 },
  )
  expect_plain_output_with(settings, :before_wrap, 1)
}

test "the output is the plain version's with any mix of options" (place: Place, seed: u32)
    with scenarios {
  var rng = random.new(seed)
  pair_span = [0.0, 5.0, 30.0, 60.0, 150.0][rng.below(5)]
  settings = Settings {
    confidence: Confidence.units([7000, 8500, 9500, 9900, 9990][rng.below(5)]),
    systematic: [1e-6, 0.1, 1.0, 10.0][rng.below(4)],
    field: [0.0, 40.0, 120.0, 900.0, 20_000.0][rng.below(5)],
    pair_span,
    pair_ratio: [1.0, 1.2, 2.0, 2.5, 5.0, 100.0][rng.below(6)],
    shift: 2.0 * pair_span + [0.0, 10.0, 100.0, 1000.0][rng.below(4)],
    accept_within: each(none, [0.0, 1.0, 2.5, 648_000.0][rng.below(4)]),
  }

  expect_plain_output_with(settings, place, seed)
}

test "an id is quoted as the library quotes it, wherever it's printed" with scenarios {
  id = each(`\.`, "\u{feff}a", "a\rb", "a;1", "a,1", "a b")
  radio = "id,ra,dec,error,flux\n\"{id}\",0,0,1,1\n"
  near = each("0.0001", "0.0005")
  optical = "id,ra,dec,error,mag\n\"{id}\",0,{near},0,20\n" + each("", "z,0,0.0003,0,20\n")
  files = Files { radio, optical }
  expect files.run() == plain_result(files)
}

// Adds a column that's ignored, and so wide that a piece has fewer than 70 rows.
fn widened(catalog: Str) -> Text {
  padding = "x".repeat(3900)
  catalog.lines().map(line => "{line},{padding}\n").join("")
}

test "the output is the plain version's when several cores each read some pieces" with scenarios {
  var rng = random.new(3)
  (place, style) = each((Place.north_pole, Style.printf), (Place.full_turn, Style.finer))
  (sources, galaxies) = survey(edit rng, place.point(), 60, 1.0)
  files = files_of(sources, galaxies, style)
  wide = Files { radio: widened(files.radio), optical: widened(files.optical) }
  wide.on_machine(["STET_CORES=3"], () => { expect run_command("r o") == plain_result(files) })
}

test "a large catalog that's replaced as it's opened isn't read by the old one's columns"
    with scenarios {
  before = widened("id,ra,dec,error,mag\n" + numbered_rows("G", "10,20,1,20", 70))
  after = widened("id,dec,ra,error,mag\n" + numbered_rows("G", "20,10,1,20", 70))
  Files { radio: "id,ra,dec,error,flux\nR,10,20,1,1\n", optical: before }.on_machine(scene: () => {
    expected = run_command("r o")
    (outcome, _) = sim.pause_at_file_operation(
      each(1..=14),
      1m,
      () => run_command("r o"),
      _ => io.save("o", after) catch e { panic("{e}") },
    )
    expect outcome == expected
  })
}

type Change = replaced | overwritten | cut_short | grown

test "whenever a catalog changes, a run answers for one version of it, or refuses" with scenarios {
  (change, row_count) = (each(Change.all), each(3, 70))
  before = widened("id,ra,dec,error,mag\n" + numbered_rows("G", "10,20,1,20", row_count))
  after = widened(match change {
    :replaced => "id,dec,ra,error,mag\n" + numbered_rows("H", "20,10,1,20", row_count + 5)
    :overwritten => "id,dec,ra,error,mag\n" + numbered_rows("H", "20,10,1,20", row_count)
    :cut_short => "id,ra,dec,error,mag\n" + numbered_rows("G", "10,20,1,20", row_count - 1)
    :grown => "id,ra,dec,error,mag\n" + numbered_rows("G", "10,20,1,20", row_count + 5)
  })

  radio = "id,ra,dec,error,flux\nR,10,20,1,1\n"
  answers = [before, after].map(optical => plain_result(Files { radio, optical }))
  Files { radio, optical: before }.on_machine(scene: () => {
    operation = each(1..=24)
    (outcome, changed) = sim.pause_at_file_operation(
      operation,
      1m,
      () => run_command("r o"),
      _ => {
        if change is :replaced {
          io.save("o", after) catch e { panic("{e}") }
        } else {
          main_host().edit_disk(disk => disk.write_file("o", after))
        }
      },
    )

    if operation == 24 { expect changed is none }  // So no operation was left out.
    is_refused = outcome == refusal(2, `"o": it has changed since it was read`)
    expect answers.has(outcome) or (is_refused and change is not :replaced)
  })
}

// Five sources that are 3 arcseconds from one spot, and their hosts.
const huddle_radio = """
  id,ra,dec,error,flux
  R1,150.0,-29.999167,0.3,1
  R2,150.000915,-29.999742,0.3,5
  R3,150.000566,-30.000674,0.3,25
  R4,149.999434,-30.000674,0.3,125
  R5,149.999085,-29.999742,0.3,625

  """

const huddle_hosts = """
  id,ra,dec,error,mag
  H1,150.000054,-29.999137,0.1,20
  H2,150.000969,-29.999712,0.1,20
  H3,150.00062,-30.000644,0.1,20
  H4,149.999488,-30.000644,0.1,20
  H5,149.999139,-29.999712,0.1,20

  """

const huddle_rows = """
  single,R1,,150.0000000,-29.9991670,matched,H1,0.200,0.9999,,,0.0000,0.0000,
  single,R2,,150.0009150,-29.9997420,matched,H2,0.200,0.9999,,,0.0000,0.0000,
  single,R3,,150.0005660,-30.0006740,matched,H3,0.200,0.9999,,,0.0000,0.0000,
  single,R4,,149.9994340,-30.0006740,matched,H4,0.200,0.9999,,,0.0000,0.0000,
  single,R5,,149.9990850,-29.9997420,matched,H5,0.200,0.9999,,,0.0000,0.0000,

  """

// The rows are the same with a warning as without.
fn expect_huddle(others: [Text], bystanders: Int, after_shift: Mean, warns: Bool) {
  files = Files { radio: huddle_radio, optical: huddle_hosts + others.join("") }
  totals = OtherTotals {
    host_fraction: 0.7273,
    bystanders,
    bystanders_after_shift: after_shift,
    warns_of_emptier_sky: warns,
  }

  expect files.run() == answer(files, huddle_rows, totals)
}

test "there's a warning if 100 bystanders are gone after the shift" with scenarios {
  expect_huddle(ring("B", 16, 150.0, -30.0), bystanders: 100, after_shift: 0, warns: true)
}

test "99 bystanders are too few for a warning" with scenarios {
  var others = ring("B", 16, 150.0, -30.0)
  others[15] = "B16,150.0,-30.007778,0.1,22\n"
  expect_huddle(others, bystanders: 99, after_shift: 0, warns: false)
}

test "a warning takes the loss of more than a quarter of the bystanders" with scenarios {
  var others = ring("B", 16, 150.0, -30.0)
    + ring("N", 15, 150.0, -29.966_667)
    + ring("E", 15, 150.038_49, -29.999_994)
    + ring("S", 15, 150.0, -30.033_333)
    + ring("W", 15, 149.961_51, -29.999_994)
  expect_huddle(others, bystanders: 100, after_shift: 75, warns: false)

  // This takes a galaxy out of just one shifted source's reach.
  others[16] = "N1,150.0,-29.974445,0.1,22\n"
  expect_huddle(others, bystanders: 100, after_shift: 74.75, warns: true)
}

test "lost bystanders give a warning even with no matches" with scenarios {
  optical = "id,ra,dec,error,mag\n" + ring("B", 20, 150.0, -30.0).join("")
  outcome = Files { radio: huddle_radio, optical }.run()
  expect outcome.stdout.contains(
    "undefined\n# bystanders: 100\n# bystanders_after_shift: 0.00\n# {emptier_sky}kind,"
  )
  expect outcome.exit_code == 0 and outcome.stderr == "skymatch: {emptier_sky}"
}

// The second galaxy is that far from where the source lands when it's shifted toward the equator.
test "bystanders include a galaxy at just 30 arcseconds, and none beyond" with scenarios {
  place = each(Place.all)
  (distance, count) = each((30.0, 1), (30.000_001, 0))
  toward_equator = if place.dec > 0.0 { -1.0 } else { 1.0 }
  galaxies = [distance, 120.0 - distance].map(arcseconds => {
    Source { ..source_at(place.point()), dec: place.dec + toward_equator * arcseconds / 3600.0 }
  })

  mean = (F64(count) / 4.0).to_fixed(2)
  expect files_of([source_at(place.point())], galaxies, :exact)
    .run().stdout
    .contains("# bystanders: {count}\n# bystanders_after_shift: {mean}\n")
}

// Every galaxy near a radio source is kept, and some share of the rest. Some errors are so large
// that candidates reach past the bystanders, and that sources are shifted further.
test "bystanders and their warning are the plain version's, however the galaxies thin out" (
  place: Place,
  seed: u32,
) with scenarios {
  var rng = random.new(seed)
  var (sources, galaxies) = survey(edit rng, place.point(), 10, 0.2)
  sources[0].error = 20.0 * rng.float()

  // The survey's own galaxies are clustered enough to set off the warning by themselves.
  if rng.below(3) > 0 { galaxies.truncate(3) }
  for _ in 0..500 {
    point = scattered(edit rng, place.point(), 180.0)
    galaxies.push(source_at(point, 12.0 * rng.float().powi(8), 24.0))
  }

  (cone, share) = (sky.squared_chord_of(10.0 + 50.0 * rng.float()), 1.2 * rng.float())
  var kept = List<Source>()
  for galaxy in galaxies {
    is_near = sources.any(source => source.point().squared_chord(galaxy.point()) <= cone)
    if is_near or rng.float() < share { kept.push(galaxy) }
  }

  files = files_of(sources, kept, :printf)
  expect files.run("--pair-span 15") == plain_result(files, Settings { pair_span: 15.0 })
}

// Two lobes, and a galaxy that's east of their midpoint.
fn doubtful_host(ra: Str) -> Files {
  Files {
    radio: "id,ra,dec,error,flux\nnorth,150,-29.995,1,10\nsouth,150,-30.005,1,10\n",
    optical: "id,ra,dec,error,mag\nG1,{ra},-30,0.1,20\n",
  }
}

test "lobes whose host is in doubt are an ambiguous pair" with scenarios {
  files = doubtful_host("150.00262")
  row = "pair,north,south,150.0000000,-30.0000000,ambiguous,G1,8.168,0.3696,,,0.6080,0.0223,\n"
  expect files.run(each("", "--confidence 0.7", "--confidence 0.999"))
    == answer(files, row, OtherTotals { host_fraction: 0.6937, bystanders: 2 })
}

test "lobes stay single if the odds of a host are below 1 to 4" with scenarios {
  expect doubtful_host("150.00281").rows(each("", "--confidence 0.7", "--confidence 0.999")) == [
    "single,north,,150.0000000,-29.9950000,unmatched,,,,,,1.0000,0.0000,",
    "single,south,,150.0000000,-30.0050000,unmatched,,,,,,1.0000,0.0000,",
  ]
}

test "a pair can be unmatched" with scenarios {
  files = doubtful_host("150.00273")
  expect files.rows("--confidence 0.7")
    == ["pair,north,south,150.0000000,-30.0000000,unmatched,,,,G1,0.2125,0.7592,0.0281,"]
  expect files.run("--confidence 0.7").stdout
    .contains("# pairs: 1\n# matched: 0\n# ambiguous: 0\n# unmatched: 1\n")
}

test "a lobe isn't matched by itself if a pair with a doubtful host is likelier" with scenarios {
  var files = doubtful_host("150.00262")
  files.optical.add("G2,150,-29.99395,0.1,20\n")
  expect files.rows()
    == ["pair,north,south,150.0000000,-30.0000000,ambiguous,G1,8.168,0.1870,,,0.6239,0.1889,G2"]
}

test "a catalog that stops inside its last cell is accepted, with a warning" with scenarios {
  files = Files {
    radio: "id,ra,dec,error,flux\nR1,150,-30,1,10\n",
    optical: "id,ra,dec,error,mag\nG1,150.0002,-30,0.1,2",
  }

  row = "single,R1,,150.0000000,-30.0000000,matched,G1,0.624,0.9999,,,0.0000,0.0000,\n"
  expect files.run() == answer(files, row, OtherTotals { host_fraction: 0.7059 })
  expect files.run().stderr == cut_short("o")
}

test "wherever a catalog is cut inside a line, it's refused or named in a warning" with scenarios {
  whole = each("", "\u{feff}")
    + "id,ra,dec,error,flux,mag,note\n"
    + "a,1,1,1,10,20,\"b\nc\"\n\nd,1,1,1,10,20,ef\n"
  text = whole.replace("\n", each("\n", "\r\n"))
  cut = text.first_bytes(each(0..=text.size))
  (radio, optical) = each((cut, text[..]), (text[..], cut), (cut, cut))
  files = Files { radio, optical }
  outcome = files.run()
  if outcome.exit_code == 1 {
    refused = if outcome.stderr.contains("skymatch: r: ") { "r" } else { "o" }
    expect outcome.stdout == "" and not outcome.stderr.contains(cut_short(refused))
  } else {
    expect outcome == plain_result(files)
  }
}

test "a cut is noticed in a large catalog, and in a long line of names" with scenarios {
  names = "id,ra,dec,error,mag"
  catalog = each(
    widened("{names}\n" + numbered_rows("G", "10,20,1,20", 70)),
    "{names},note\n" + numbered_rows("G", "10,20,1,20,\"{"x\n".repeat(2000)}\"", 70),
    "{names},{"x".repeat(10_000)}\n",
  )
  files = Files { ..example(), optical: catalog[..catalog.size - each(0, 1)] }
  expect files.run() == plain_result(files)
}

test "an accepted catalog's warning stands if the other is refused" with scenarios {
  stderr = cut_short("r") + "skymatch: o: line 1: no column is named ra\n"
  expect Files { radio: "id,ra,dec,error,flux", optical: "id" }.run()
    == CommandResult { exit_code: 1, stderr }
}

test "the output is the plain version's with any outline" (
  place: Place,
  style: Style,
  seed: u32,
  shape_count: Count,
  exponent: Scale,
) with scenarios {
  var rng = random.new(seed)
  scale = if rng.below(2) == 0 { 1.0 } else { 2.0.powi(exponent) }
  (sources, galaxies) = survey(edit rng, place.point(), 15, scale)
  given = patchwork(edit rng, place.point(), shape_count, scale)
  settings = Settings {
    systematic: 0.1 * scale,
    field: [0.0, 120.0 * scale, 120.0 * scale, 648_000.0][rng.below(4)],
    pair_span: 60.0 * scale,
    shift: 120.0 * scale,
    accept_within: each(none, 4.0 * scale),
  }

  files = files_of(sources, galaxies, style, given)
  expect files.run(options_for(settings)) == plain_result(files, settings)
}

test "a pair counts as one source with a host in what's learned" with scenarios {
  var radio = "id,ra,dec,error,flux\n", optical = "id,ra,dec,error,mag\n"
  for at in 0..10 {
    radio.add("S{at},10.{at},4.996,1,10\nN{at},10.{at},5.004,1,10\n")
    optical.add("H{at},10.{at},5.{(12 * at).zero_pad(5)},0.1,20\n")
  }

  radio.add("lone,11.0,5,1,10\nblank,11.1,5,1,10\n")
  optical.add("H10,11.0,5.0012,0.1,20\n")
  rows = """
    pair,S0,N0,10.0000000,5.0000000,matched,H0,0.000,0.9998,,,0.0001,0.0000,
    pair,S1,N1,10.1000000,5.0000000,matched,H1,0.432,0.9998,,,0.0001,0.0000,
    pair,S2,N2,10.2000000,5.0000000,matched,H2,0.864,0.9998,,,0.0001,0.0000,
    pair,S3,N3,10.3000000,5.0000000,matched,H3,1.296,0.9997,,,0.0001,0.0000,
    pair,S4,N4,10.4000000,5.0000000,matched,H4,1.728,0.9997,,,0.0002,0.0000,
    pair,S5,N5,10.5000000,5.0000000,matched,H5,2.160,0.9996,,,0.0003,0.0000,
    pair,S6,N6,10.6000000,5.0000000,matched,H6,2.592,0.9994,,,0.0004,0.0000,
    pair,S7,N7,10.7000000,5.0000000,matched,H7,3.024,0.9991,,,0.0007,0.0000,
    pair,S8,N8,10.8000000,5.0000000,matched,H8,3.456,0.9985,,,0.0012,0.0001,
    pair,S9,N9,10.9000000,5.0000000,matched,H9,3.888,0.9973,,,0.0023,0.0002,
    single,lone,,11.0000000,5.0000000,ambiguous,H10,4.320,0.6775,,,0.3224,0.0000,
    single,blank,,11.1000000,5.0000000,unmatched,,,,,,1.0000,0.0000,

    """

  files = Files { radio, optical }
  totals = OtherTotals { host_fraction: 0.7366, bystanders: 20 }
  expect files.run() == answer(files, rows, totals)
}

const one_source = "id,ra,dec,error,flux\nR,10,0,1,1\n"

test "a neighbor of a rare magnitude doesn't take the match from a bright host" with scenarios {
  optical = "id,ra,dec,error,mag\nH,10,0,0.1,18.5\nFAINT,10,0.0005,0.1,{each(23.6, 99.0)}\n"
    + numbered_rows("B", "11,1,0.1,18.5", 1000)
    + numbered_rows("F", "11,1,0.1,23", 1000)
  expect Files { radio: one_source, optical }.rows()
    == ["single,R,,10.0000000,0.0000000,matched,H,0.000,0.9233,FAINT,0.0765,0.0000,0.0000,"]
}

test "two galaxies in 200 are a class, and one that's left over joins the last" with scenarios {
  optical = "id,ra,dec,error,mag\nM14,10,0.0004,0.1,14\nM17,10,-0.0004,0.1,17.4\n"
    + "M99,10.0002,0,0.1,99\nA,11,1,0.1,16\nB,11,1,0.1,17\n"
    + numbered_rows("F", "11,1,0.1,22", 195)
  row = "single,R,,10.0000000,0.0000000,ambiguous,M14,1.440,0.6323,"
    + "M17;M99,0.2619;0.1056,0.0000,0.0000,"
  expect Files { radio: one_source, optical }.rows() == [row]
}

test "badly placed galaxies a degree away don't spoil a sure match" with scenarios {
  (count, probability) = each((40, "0.9899"), (900, "0.9898"))
  far = List.filled_by(count, at => 100 + at)
  optical = "id,ra,dec,error,mag\nG,10,0.0009,0.1,20\n"
    + far.map(number => "F{number},10.{number},1,999,20\n").join("")
  listed = far.filter(number => number < 962)  // The rest are more than five errors away.
  ids = listed.map(number => "F{number}").join(";")
  chances = listed.map(_ => "0.0000").join(";")
  row = "single,R,,10.0000000,0.0000000,matched,G,3.240,{probability},"
    + "{ids},{chances},0.0100,0.0000,"
  expect Files { radio: one_source, optical }.rows() == [row]
}

test "lobes that are exactly at --pair-ratio or --pair-span are a pair" with scenarios {
  radio = "id,ra,dec,error,flux\nA,10,10,1,0.7\nB,10,10.01,1,2.1\n"
  files = Files { radio, optical: "id,ra,dec,error,mag\nG,10,10.005,0.1,18\n" }
  row = "pair,A,B,10.0000000,10.0050000,matched,G,0.000,0.9997,,,0.0002,0.0000,\n"
  expect files.run(each("--pair-ratio 3", "--pair-span 36"))
    == answer(files, row, OtherTotals { host_fraction: 0.7059, bystanders: 2 })
}

test "lobes that are just past --pair-ratio or --pair-span stay single" with scenarios {
  radio = "id,ra,dec,error,flux\nA,10,10,1,0.7\nB,10,10.009,1,2.100001\n"
    + "C,20,10,1,1\nD,20,10.0100001,1,1\n"
  optical = "id,ra,dec,error,mag\nG,10,10.0045,0.1,18\nH,20,10.005,0.1,18\n"
  expect Files { radio, optical }.run("--pair-ratio 3 --pair-span 36").stdout
    .contains("# pairs: 0\n# matched: 0\n# ambiguous: 0\n# unmatched: 4\n# host_fraction: 0.6481\n")
}
