// What the command finds in the shifted copies: false matches, bystanders and their warning.
import random
import server/scenarios
import ../catalog { Source }
import ../fixtures { Place, ring, scattered, source_at, survey }
import ../main { Files, files_of }
import ../settings { Settings }
import ../sky
import ./expected { Mean, OtherTotals, answer, emptier_sky, plain_result }

test "a host's own error doesn't make it a false match" with scenarios {
  (radio, optical) = ("id,ra,dec,error,flux\nR,10,10,0.1,1", "id,ra,dec,error,mag\nG,10,10,1,20")
  expect Files { radio, optical }.run("--pair-span 0 --shift 0").stdout
    .contains("# false_match_rate: 0.000000\n")
}

test "with --shift 0, each source goes just as far as its own error and its host's call for"
    with scenarios {
  radio = """
    id,ra,dec,error,flux
    R1,60,-35,0.5,10
    R2,61,-35,0.5,10

    """

  optical = """
    id,ra,dec,error,mag
    Blurred,60.0003391,-34.9997222,2,20
    Chance,60.0,-34.9942131,0.1,20
    Sharp,61.0,-34.9995833,0.1,20
    Missed,61.0,-34.9942131,0.1,20

    """

  rows = """
    single,R1,,60.0000000,-35.0000000,matched,Blurred,1.414,0.9993,,,0.0006,0.0000,
    single,R2,,61.0000000,-35.0000000,matched,Sharp,1.500,0.9990,,,0.0009,0.0000,

    """

  files = Files { radio, optical }
  totals = OtherTotals {
    host_fraction: 0.7115,
    matched_after_shift: 0.25,
    false_match_rate: 0.125000,
    bystanders: 2,
    bystanders_after_shift: 3.50,
  }

  expect files.run("--systematic 0.3 --pair-span 0 --shift 0") == answer(files, rows, totals)
}

// Five sources that are 3 arcseconds from one spot, and their hosts.
const huddle_radio = """
  id,ra,dec,error,flux
  R1,150.0,-29.999167,0.3,1
  R2,150.000915,-29.999742,0.3,5
  R3,150.000566,-30.000674,0.3,25
  R4,149.999434,-30.000674,0.3,125
  R5,149.999085,-29.999742,0.3,625

  """

const huddle_hosts = """
  id,ra,dec,error,mag
  H1,150.000054,-29.999137,0.1,20
  H2,150.000969,-29.999712,0.1,20
  H3,150.00062,-30.000644,0.1,20
  H4,149.999488,-30.000644,0.1,20
  H5,149.999139,-29.999712,0.1,20

  """

const huddle_rows = """
  single,R1,,150.0000000,-29.9991670,matched,H1,0.200,0.9999,,,0.0000,0.0000,
  single,R2,,150.0009150,-29.9997420,matched,H2,0.200,0.9999,,,0.0000,0.0000,
  single,R3,,150.0005660,-30.0006740,matched,H3,0.200,0.9999,,,0.0000,0.0000,
  single,R4,,149.9994340,-30.0006740,matched,H4,0.200,0.9999,,,0.0000,0.0000,
  single,R5,,149.9990850,-29.9997420,matched,H5,0.200,0.9999,,,0.0000,0.0000,

  """

// The rows are the same with a warning as without.
fn expect_huddle(others: [Text], bystanders: Int, after_shift: Mean, warns: Bool) {
  files = Files { radio: huddle_radio, optical: huddle_hosts + others.join("") }
  totals = OtherTotals {
    host_fraction: 0.7273,
    bystanders,
    bystanders_after_shift: after_shift,
    warns_of_emptier_sky: warns,
  }

  expect files.run() == answer(files, huddle_rows, totals)
}

test "there's a warning if 100 bystanders are gone after the shift" with scenarios {
  expect_huddle(ring("B", 16, 150.0, -30.0), bystanders: 100, after_shift: 0, warns: true)
}

test "99 bystanders are too few for a warning" with scenarios {
  var others = ring("B", 16, 150.0, -30.0)
  others[15] = "B16,150.0,-30.007778,0.1,22\n"
  expect_huddle(others, bystanders: 99, after_shift: 0, warns: false)
}

test "a warning takes the loss of more than a quarter of the bystanders" with scenarios {
  var others = ring("B", 16, 150.0, -30.0)
    + ring("N", 15, 150.0, -29.966_667)
    + ring("E", 15, 150.038_49, -29.999_994)
    + ring("S", 15, 150.0, -30.033_333)
    + ring("W", 15, 149.961_51, -29.999_994)
  expect_huddle(others, bystanders: 100, after_shift: 75, warns: false)

  // This takes a galaxy out of just one shifted source's reach.
  others[16] = "N1,150.0,-29.974445,0.1,22\n"
  expect_huddle(others, bystanders: 100, after_shift: 74.75, warns: true)
}

test "lost bystanders give a warning even with no matches" with scenarios {
  optical = "id,ra,dec,error,mag\n" + ring("B", 20, 150.0, -30.0).join("")
  outcome = Files { radio: huddle_radio, optical }.run()
  expect outcome.stdout.contains(
    "undefined\n# bystanders: 100\n# bystanders_after_shift: 0.00\n# {emptier_sky}kind,"
  )
  expect outcome.exit_code == 0 and outcome.stderr == "skymatch: {emptier_sky}"
}

// The second galaxy is that far from where the source lands when it's shifted toward the equator.
test "bystanders include a galaxy at just 30 arcseconds, and none beyond" with scenarios {
  place = each(Place.all)
  (distance, count) = each((30.0, 1), (30.000_001, 0))
  toward_equator = if place.dec > 0.0 { -1.0 } else { 1.0 }
  galaxies = [distance, 120.0 - distance].map(arcseconds => {
    Source { ..source_at(place.point()), dec: place.dec + toward_equator * arcseconds / 3600.0 }
  })

  mean = (F64(count) / 4.0).to_fixed(2)
  expect files_of([source_at(place.point())], galaxies, :exact)
    .run().stdout
    .contains("# bystanders: {count}\n# bystanders_after_shift: {mean}\n")
}

// Every galaxy near a radio source is kept, and some share of the rest. Some errors are so large
// that candidates reach past the bystanders, and that sources are shifted further.
test "bystanders and their warning are the plain version's, however the galaxies thin out" (
  place: Place,
  seed: u32,
) with scenarios {
  var rng = random.new(seed)
  var (sources, galaxies) = survey(edit rng, place.point(), 10, 0.2)
  sources[0].error = 20.0 * rng.float()

  // The survey's own galaxies are clustered enough to set off the warning by themselves.
  if rng.below(3) > 0 { galaxies.truncate(3) }
  for _ in 0..500 {
    point = scattered(edit rng, place.point(), 180.0)
    galaxies.push(source_at(point, 12.0 * rng.float().powi(8), 24.0))
  }

  (cone, share) = (sky.squared_chord_of(10.0 + 50.0 * rng.float()), 1.2 * rng.float())
  var kept = List<Source>()
  for galaxy in galaxies {
    is_near = sources.any(source => source.point().squared_chord(galaxy.point()) <= cone)
    if is_near or rng.float() < share { kept.push(galaxy) }
  }

  files = files_of(sources, kept, :printf)
  expect files.run("--pair-span 15") == plain_result(files, Settings { pair_span: 15.0 })
}
