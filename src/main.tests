// These tests run the real main on a simulated machine.
import random
import sim
import server/scenarios { CommandResult, main_host, run_command }
import ./catalog { Source }
import ./fixtures { Place, Style, catalog_text, scattered, source_at, survey }
import ./plain
import ./sky
import ./verdict { Confidence }

const example_radio: Str = embed "../example/radio.csv"
const example_optical: Str = embed "../example/optical.csv"
const example_matches: Str = embed "../example/matches.csv"

fn with_catalogs(radio: Str, optical: Str, scene: fn()) {
  scenarios.run(main, autostart: false, files: [("r", radio), ("o", optical)], scene)
}

// Returns the rows of a run's output, after its summary and header.
fn rows(arguments: Str) -> List<Text> {
  outcome = run_command(arguments)
  expect outcome.exit_code == 0
  outcome.stdout.lines().filter(line => not line.starts_with("#"))[1..].map(line => "{line}")
}

test "the example" with scenarios {
  with_catalogs(example_radio, example_optical, () => {
    expect run_command("r o") == CommandResult { stdout: example_matches }
  })
}

test "options change the answers" with scenarios {
  with_catalogs(example_radio, example_optical, () => {
    expect rows("r o --pair-span 0").size == 6
    expect rows("r o --pair-ratio 1.2").size == 6
    expect rows("r o --systematic 5")[0].contains(",ambiguous,G1,")
    expect rows("r o --field 0 --confidence 0.999")[3].contains(",ambiguous,G6,")
  })
}

test "with no radio sources, there are no rows" with scenarios {
  with_catalogs("id,ra,dec,error,flux\n", example_optical, () => { expect rows("r o").is_empty() })
}

test "with no galaxies, every source is unmatched" with scenarios {
  with_catalogs("id,ra,dec,error,flux\na,360,-0.00000001,1,1", "id,ra,dec,error,mag", () => {
    expect rows("r o") == ["single,a,,360.0000000,0.0000000,unmatched,,,,,,1.0000,0.0000,"]
    expect run_command("r o").stdout.contains("# false_match_rate: undefined\n")
  })
}

test "an unmatched source lists all its candidates, and odd ids are quoted" with scenarios {
  radio = "id,ra,dec,error,flux\n\"a,b\",0,0,1,1"
  optical = "id,ra,dec,error,mag\nx;y,0,0.00135,0,20\nz,0,-0.00137,0,20"
  with_catalogs(radio, optical, () => {
    expect rows("r o")[0]
      .starts_with(`single,"a,b",,0.0000000,0.0000000,unmatched,,,,"""x;y"";z",0.0`)
  })
}

test "a host's own error doesn't make it a false match" with scenarios {
  with_catalogs("id,ra,dec,error,flux\nR,10,10,0.1,1", "id,ra,dec,error,mag\nG,10,10,1,20", () => {
    expect run_command("r o --pair-span 0 --shift 0").stdout
      .contains("# false_match_rate: 0.000000\n")
  })
}

test "each kind of failure has its message and exit code, and prints no matches" with scenarios {
  with_catalogs(example_radio, "{example_optical}G8,1,91,0,20\n", () => {
    expect run_command("r o") == CommandResult {
      exit_code: 1,
      stderr: "skymatch: o: line 9: dec must be a number of degrees from -90 to 90\n",
    }

    expect run_command("r x")
      == CommandResult { exit_code: 2, stderr: "skymatch: \"x\": no such file or folder\n" }
    expect run_command("r o --pair-span 61") == CommandResult {
      exit_code: 2,
      stderr: "skymatch: --shift must be at least twice --pair-span (see --help)\n",
    }

    expect run_command("r o --confidence 0.5") == CommandResult {
      exit_code: 2,
      stderr: "skymatch: --confidence must be 0.7 to 0.999 (see --help)\n",
    }
  })
}

test "the plain version prints the example" {
  expect plain.output(example_radio, example_optical, Settings {}) == example_matches
}

// Returns how a run on the files r and o should end.
fn plain_result(radio: Str, optical: Str, settings: Settings = Settings {}) -> CommandResult {
  stdout = plain.output(radio, optical, settings)
  var stderr = ""
  if not radio.ends_with("\n") { stderr.add(cut_short("r")) }
  if not optical.ends_with("\n") { stderr.add(cut_short("o")) }
  if stdout.contains("\n# {emptier_sky}") { stderr.add("skymatch: {emptier_sky}") }
  CommandResult { stdout, stderr }
}

fn expect_as_plain(sources: [Source], galaxies: [Source], style: Style, settings: Settings) {
  (radio, optical) = (catalog_text(sources, "flux", style), catalog_text(galaxies, "mag", style))
  options = "--confidence {settings.confidence} --systematic {settings.systematic}"
    + " --field {settings.field} --pair-span {settings.pair_span}"
    + " --pair-ratio {settings.pair_ratio} --shift {settings.shift}"
  with_catalogs(radio, optical, () => {
    expect run_command("r o {options}") == plain_result(radio, optical, settings)
  })
}

fn expect_plain_output(place: Place, style: Style, seed: Int, objects: Int, scale: F64) {
  var rng = random.new(seed)
  (sources, galaxies) = survey(edit rng, place.point(), objects, scale)
  settings = Settings {
    confidence: if seed % 2 == 0 { 0.8 } else { 0.7 },
    systematic: 0.1 * scale,
    field: 120.0 * scale,
    pair_span: 60.0 * scale,
    shift: 120.0 * scale,
  }

  expect_as_plain(sources, galaxies, style, settings)
}

test "the output is the plain version's, in every place and style" with scenarios {
  expect_plain_output(each(Place.all), each(Style.all), 1, 20, 1.0)
}

type Count = Int where 0 <= it <= 25
type Scale = Int where -12 <= it <= 11

test "the output is the plain version's on any sky" (
  place: Place,
  style: Style,
  seed: u32,
  objects: Count,
  scale: Scale,
) with scenarios {
  expect_plain_output(place, style, seed, objects, 2.0.powi(scale))
}

fn expect_plain_output_with(settings: Settings, place: Place, seed: Int) {
  var rng = random.new(seed)
  (sources, galaxies) = survey(edit rng, place.point(), 25, 1.0, settings.shift)
  expect_as_plain(sources, galaxies, :printf, settings)
}

test "the output is the plain version's with each option far from its default" with scenarios {
  settings = each(
    Settings { pair_ratio: 1.0 },
    Settings { pair_ratio: 1.5 },
    Settings { pair_ratio: 6.0 },
    Settings { pair_ratio: 1e308 },
    Settings { confidence: 0.95 },
    Settings { confidence: 0.999, field: 3000.0 },
    Settings { systematic: 15.0 },
    Settings { field: 0.0 },
    Settings { field: 648_000.0 },
    Settings { pair_span: 0.0, shift: 0.0 },
    Settings { pair_span: 20.0, shift: 40.0 },
    Settings { pair_span: 200.0, shift: 400.0, field: 30.0 },
    Settings { shift: 1500.0 },
    Settings { shift: 648_000.0 },
  )
  expect_plain_output_with(settings, :before_wrap, 1)
}

test "the output is the plain version's with any mix of options" (place: Place, seed: u32)
    with scenarios {
  var rng = random.new(seed)
  pair_span = [0.0, 5.0, 30.0, 60.0, 150.0][rng.below(5)]
  settings = Settings {
    confidence: Confidence.units([7000, 8500, 9500, 9900, 9990][rng.below(5)]),
    systematic: [1e-6, 0.1, 1.0, 10.0][rng.below(4)],
    field: [0.0, 40.0, 120.0, 900.0, 20_000.0][rng.below(5)],
    pair_span,
    pair_ratio: [1.0, 1.2, 2.0, 2.5, 5.0, 100.0][rng.below(6)],
    shift: 2.0 * pair_span + [0.0, 10.0, 100.0, 1000.0][rng.below(4)],
  }

  expect_plain_output_with(settings, place, seed)
}

test "an id is quoted as the library quotes it, wherever it's printed" with scenarios {
  id = each(`\.`, "\u{feff}a", "a\rb", "a;1", "a,1", "a b")
  radio = "id,ra,dec,error,flux\n\"{id}\",0,0,1,1\n"
  near = each("0.0001", "0.0005")
  optical = "id,ra,dec,error,mag\n\"{id}\",0,{near},0,20\n" + each("", "z,0,0.0003,0,20\n")
  with_catalogs(radio, optical, () => { expect run_command("r o") == plain_result(radio, optical) })
}

// Adds a column that's ignored, and so wide that a piece has fewer than 70 rows.
fn widened(catalog: Str) -> Text {
  padding = "x".repeat(3900)
  catalog.lines().map(line => "{line},{padding}\n").join("")
}

test "the output is the plain version's when several cores each read some pieces" with scenarios {
  var rng = random.new(3)
  (place, style) = each((Place.north_pole, Style.printf), (Place.full_turn, Style.finer))
  (sources, galaxies) = survey(edit rng, place.point(), 60, 1.0)
  (radio, optical) = (catalog_text(sources, "flux", style), catalog_text(galaxies, "mag", style))
  expected = plain_result(radio, optical)
  (wide_radio, wide_optical) = (widened(radio), widened(optical))
  scenarios.run(
    main,
    autostart: false,
    settings: ["STET_CORES=3"],
    files: [("r", wide_radio), ("o", wide_optical)],
    () => { expect run_command("r o") == expected },
  )
}

test "a large catalog that's replaced as it's opened isn't read by the old one's columns"
    with scenarios {
  before = widened("id,ra,dec,error,mag\n" + numbered_rows("G", "10,20,1,20", 70))
  after = widened("id,dec,ra,error,mag\n" + numbered_rows("G", "20,10,1,20", 70))
  with_catalogs("id,ra,dec,error,flux\nR,10,20,1,1\n", before, () => {
    expected = run_command("r o")
    (outcome, _) = sim.pause_at_file_operation(
      each(1..=14),
      1m,
      () => run_command("r o"),
      _ => io.save("o", after) catch e { panic("{e}") },
    )
    expect outcome == expected
  })
}

type Change = replaced | overwritten | cut_short | grown

test "whenever a catalog changes, a run answers for one version of it, or refuses" with scenarios {
  (change, row_count) = (each(Change.all), each(3, 70))
  before = widened("id,ra,dec,error,mag\n" + numbered_rows("G", "10,20,1,20", row_count))
  after = widened(match change {
    :replaced => "id,dec,ra,error,mag\n" + numbered_rows("H", "20,10,1,20", row_count + 5)
    :overwritten => "id,dec,ra,error,mag\n" + numbered_rows("H", "20,10,1,20", row_count)
    :cut_short => "id,ra,dec,error,mag\n" + numbered_rows("G", "10,20,1,20", row_count - 1)
    :grown => "id,ra,dec,error,mag\n" + numbered_rows("G", "10,20,1,20", row_count + 5)
  })

  radio = "id,ra,dec,error,flux\nR,10,20,1,1\n"
  answers = [before, after].map(optical => plain_result(radio, optical))
  with_catalogs(radio, before, () => {
    operation = each(1..=24)
    (outcome, changed) = sim.pause_at_file_operation(
      operation,
      1m,
      () => run_command("r o"),
      _ => {
        if change is :replaced {
          io.save("o", after) catch e { panic("{e}") }
        } else {
          main_host().edit_disk(disk => disk.write_file("o", after))
        }
      },
    )

    if operation == 24 { expect changed is none }  // So no operation was left out.
    is_refused = outcome == CommandResult {
      exit_code: 2,
      stderr: "skymatch: \"o\": it has changed since it was read\n",
    }

    expect answers.has(outcome) or (is_refused and change is not :replaced)
  })
}

fn numbered_rows(stem: Str, cells: Str, count: Size) -> Text {
  List.filled_by(count, row => "{stem}{row},{cells}\n").join("")
}

// Five sources that are 3 arcseconds from one spot, and their hosts.
const huddle_radio = """
  id,ra,dec,error,flux
  R1,150.0,-29.999167,0.3,1
  R2,150.000915,-29.999742,0.3,5
  R3,150.000566,-30.000674,0.3,25
  R4,149.999434,-30.000674,0.3,125
  R5,149.999085,-29.999742,0.3,625

  """

const huddle_hosts = """
  id,ra,dec,error,mag
  H1,150.000054,-29.999137,0.1,20
  H2,150.000969,-29.999712,0.1,20
  H3,150.00062,-30.000644,0.1,20
  H4,149.999488,-30.000644,0.1,20
  H5,149.999139,-29.999712,0.1,20

  """

const huddle_totals = """
  # pairs: 0
  # matched: 5
  # ambiguous: 0
  # unmatched: 0
  # host_fraction: 0.7273
  # matched_after_shift: 0.00
  # false_match_rate: 0.000000

  """

const huddle_rows = """
  single,R1,,150.0000000,-29.9991670,matched,H1,0.200,0.9999,,,0.0000,0.0000,
  single,R2,,150.0009150,-29.9997420,matched,H2,0.200,0.9999,,,0.0000,0.0000,
  single,R3,,150.0005660,-30.0006740,matched,H3,0.200,0.9999,,,0.0000,0.0000,
  single,R4,,149.9994340,-30.0006740,matched,H4,0.200,0.9999,,,0.0000,0.0000,
  single,R5,,149.9990850,-29.9997420,matched,H5,0.200,0.9999,,,0.0000,0.0000,

  """

const column_names = "kind,radio,partner,ra,dec,status,galaxy,separation,probability,alternatives,"
  + "alternative_probabilities,no_galaxy,other_pairing,other_pairing_galaxy\n"

const emptier_sky =
  "warning: shifted sources land in emptier sky, so the false match rate may be too low\n"

// Returns the rows of galaxies that are spread around a circle, 20 arcseconds in radius.
fn ring(stem: Str, count: Size, ra: F64, dec: F64) -> List<Text> {
  List.filled_by(count, at => {
    (bearing, radius) = ((360.0 * F64(at) / F64(count)).to_radians(), 20.0 / 3600.0)
    (east, north) = (radius * bearing.sin() / dec.to_radians().cos(), radius * bearing.cos())
    "{stem}{at + 1},{(ra + east).to_fixed(6)},{(dec + north).to_fixed(6)},0.1,22\n"
  })
}

// The rows are the same with a warning as without.
fn expect_huddle(others: [Text], last_totals: Str, stderr: Str = "") {
  head = "# radio_sources: 5\n# galaxies: {5 + others.size}\n{huddle_totals}{last_totals}"
  with_catalogs(huddle_radio, huddle_hosts + others.join(""), () => {
    expect run_command("r o") == CommandResult { stdout: head + column_names + huddle_rows, stderr }
  })
}

test "there's a warning if 100 bystanders are gone after the shift" with scenarios {
  expect_huddle(
    ring("B", 16, 150.0, -30.0),
    "# bystanders: 100\n# bystanders_after_shift: 0.00\n# {emptier_sky}",
    stderr: "skymatch: {emptier_sky}",
  )
}

test "99 bystanders are too few for a warning" with scenarios {
  var others = ring("B", 16, 150.0, -30.0)
  others[15] = "B16,150.0,-30.007778,0.1,22\n"
  expect_huddle(others, "# bystanders: 99\n# bystanders_after_shift: 0.00\n")
}

test "a warning takes the loss of more than a quarter of the bystanders" with scenarios {
  var others = ring("B", 16, 150.0, -30.0)
    + ring("N", 15, 150.0, -29.966_667)
    + ring("E", 15, 150.038_49, -29.999_994)
    + ring("S", 15, 150.0, -30.033_333)
    + ring("W", 15, 149.961_51, -29.999_994)
  expect_huddle(others, "# bystanders: 100\n# bystanders_after_shift: 75.00\n")

  // This takes a galaxy out of just one shifted source's reach.
  others[16] = "N1,150.0,-29.974445,0.1,22\n"
  expect_huddle(
    others,
    "# bystanders: 100\n# bystanders_after_shift: 74.75\n# {emptier_sky}",
    stderr: "skymatch: {emptier_sky}",
  )
}

test "lost bystanders give a warning even with no matches" with scenarios {
  with_catalogs(
    huddle_radio,
    "id,ra,dec,error,mag\n" + ring("B", 20, 150.0, -30.0).join(""),
    () => {
      outcome = run_command("r o")
      expect outcome.stdout.contains(
        "undefined\n# bystanders: 100\n# bystanders_after_shift: 0.00\n# {emptier_sky}kind,"
      )
      expect outcome.exit_code == 0 and outcome.stderr == "skymatch: {emptier_sky}"
    },
  )
}

// The second galaxy is that far from where the source lands when it's shifted toward the equator.
test "bystanders include a galaxy at just 30 arcseconds, and none beyond" with scenarios {
  place = each(Place.all)
  (distance, count) = each((30.0, 1), (30.000_001, 0))
  toward_equator = if place.dec > 0.0 { -1.0 } else { 1.0 }
  galaxies = [distance, 120.0 - distance].map(arcseconds => {
    Source { ..source_at(place.point()), dec: place.dec + toward_equator * arcseconds / 3600.0 }
  })

  radio = catalog_text([source_at(place.point())], "flux", :exact)
  with_catalogs(radio, catalog_text(galaxies, "mag", :exact), () => {
    mean = (F64(count) / 4.0).to_fixed(2)
    expect run_command("r o").stdout
      .contains("# bystanders: {count}\n# bystanders_after_shift: {mean}\n")
  })
}

// Every galaxy near a radio source is kept, and some share of the rest. Some errors are so large
// that candidates reach past the bystanders, and that sources are shifted further.
test "bystanders and their warning are the plain version's, however the galaxies thin out" (
  place: Place,
  seed: u32,
) with scenarios {
  var rng = random.new(seed)
  var (sources, galaxies) = survey(edit rng, place.point(), 10, 0.2)
  sources[0].error = 20.0 * rng.float()

  // The survey's own galaxies are clustered enough to set off the warning by themselves.
  if rng.below(3) > 0 { galaxies.truncate(3) }
  for _ in 0..500 {
    point = scattered(edit rng, place.point(), 180.0)
    galaxies.push(source_at(point, 12.0 * rng.float().powi(8), 24.0))
  }

  (cone, share) = (sky.squared_chord_of(10.0 + 50.0 * rng.float()), 1.2 * rng.float())
  var kept = List<Source>()
  for galaxy in galaxies {
    is_near = sources.any(source => source.point().squared_chord(galaxy.point()) <= cone)
    if is_near or rng.float() < share { kept.push(galaxy) }
  }

  expect_as_plain(sources, kept, :printf, Settings { pair_span: 15.0 })
}

const two_lobes = "id,ra,dec,error,flux\nnorth,150,-29.995,1,10\nsouth,150,-30.005,1,10\n"

// A catalog with a galaxy that's east of their midpoint.
fn doubtful_host(ra: Str) -> Text { "id,ra,dec,error,mag\nG1,{ra},-30,0.1,20\n" }

test "lobes whose host is in doubt are an ambiguous pair" with scenarios {
  with_catalogs(two_lobes, doubtful_host("150.00262"), () => {
    stdout = "# radio_sources: 2\n# galaxies: 1\n# pairs: 1\n# matched: 0\n# ambiguous: 1\n"
      + "# unmatched: 0\n# host_fraction: 0.6731\n# matched_after_shift: 0.00\n"
      + "# false_match_rate: undefined\n# bystanders: 2\n# bystanders_after_shift: 0.00\n"
      + column_names
      + "pair,north,south,150.0000000,-30.0000000,ambiguous,G1,8.168,0.3471,,,0.6281,0.0246,\n"
    expect run_command("r o" + each("", " --confidence 0.7", " --confidence 0.999"))
      == CommandResult { stdout }
  })
}

test "lobes stay single if the odds of a host are below 1 to 4" with scenarios {
  with_catalogs(two_lobes, doubtful_host("150.00281"), () => {
    expect rows("r o" + each("", " --confidence 0.7", " --confidence 0.999")) == [
      "single,north,,150.0000000,-29.9950000,unmatched,,,,,,1.0000,0.0000,",
      "single,south,,150.0000000,-30.0050000,unmatched,,,,,,1.0000,0.0000,",
    ]
  })
}

test "a pair can be unmatched" with scenarios {
  with_catalogs(two_lobes, doubtful_host("150.00273"), () => {
    expect rows("r o --confidence 0.7")
      == ["pair,north,south,150.0000000,-30.0000000,unmatched,,,,G1,0.1990,0.7707,0.0302,"]
    expect run_command("r o --confidence 0.7").stdout
      .contains("# pairs: 1\n# matched: 0\n# ambiguous: 0\n# unmatched: 1\n")
  })
}

test "a lobe isn't matched by itself if a pair with a doubtful host is likelier" with scenarios {
  with_catalogs(two_lobes, doubtful_host("150.00262") + "G2,150,-29.99395,0.1,20\n", () => {
    expect rows("r o")
      == ["pair,north,south,150.0000000,-30.0000000,ambiguous,G1,8.168,0.1865,,,0.6245,0.1889,G2"]
  })
}

fn cut_short(name: Str) -> Text {
  "skymatch: warning: {name} doesn't end in a line feed, so it may have been cut short\n"
}

test "a catalog that stops inside its last cell is accepted, with a warning" with scenarios {
  (radio, optical) =
    ("id,ra,dec,error,flux\nR1,150,-30,1,10\n", "id,ra,dec,error,mag\nG1,150.0002,-30,0.1,2")
  stdout = "# radio_sources: 1\n# galaxies: 1\n# pairs: 0\n# matched: 1\n# ambiguous: 0\n"
    + "# unmatched: 0\n# host_fraction: 0.7059\n# matched_after_shift: 0.00\n"
    + "# false_match_rate: 0.000000\n# bystanders: 0\n# bystanders_after_shift: 0.00\n"
    + column_names
    + "single,R1,,150.0000000,-30.0000000,matched,G1,0.624,0.9999,,,0.0000,0.0000,\n"
  with_catalogs(radio, optical, () => {
    expect run_command("r o") == CommandResult { stdout, stderr: cut_short("o") }
  })
}

test "wherever a catalog is cut inside a line, it's refused or named in a warning" with scenarios {
  whole = each("", "\u{feff}")
    + "id,ra,dec,error,flux,mag,note\n"
    + "a,1,1,1,10,20,\"b\nc\"\n\nd,1,1,1,10,20,ef\n"
  text = whole.replace("\n", each("\n", "\r\n"))
  cut = text.first_bytes(each(0..=text.size))
  (radio, optical) = each((cut, text[..]), (text[..], cut), (cut, cut))
  with_catalogs(radio, optical, () => {
    outcome = run_command("r o")
    if outcome.exit_code == 1 {
      refused = if outcome.stderr.contains("skymatch: r: ") { "r" } else { "o" }
      expect outcome.stdout == "" and not outcome.stderr.contains(cut_short(refused))
    } else {
      expect outcome == plain_result(radio, optical)
    }
  })
}

test "a cut is noticed in a large catalog, and in a long line of names" with scenarios {
  names = "id,ra,dec,error,mag"
  catalog = each(
    widened("{names}\n" + numbered_rows("G", "10,20,1,20", 70)),
    "{names},note\n" + numbered_rows("G", "10,20,1,20,\"{"x\n".repeat(2000)}\"", 70),
    "{names},{"x".repeat(10_000)}\n",
  )
  optical = catalog[..catalog.size - each(0, 1)]
  with_catalogs(example_radio, optical, () => {
    expect run_command("r o") == plain_result(example_radio, optical)
  })
}

test "an accepted catalog's warning stands if the other is refused" with scenarios {
  with_catalogs("id,ra,dec,error,flux", "id", () => {
    stderr = cut_short("r") + "skymatch: o: line 1: no column is named ra\n"
    expect run_command("r o") == CommandResult { exit_code: 1, stderr }
  })
}
