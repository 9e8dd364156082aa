// Compares the command's whole output with the plain version's, on made-up surveys.
import random
import server/scenarios
import ../fixtures { Place, Style, patchwork, survey }
import ../main { files_of }
import ../settings { Settings }
import ../verdict { Confidence }
import ./expected { plain_result }

fn options_for(settings: Settings) -> Text {
  "--confidence {settings.confidence} --systematic {settings.systematic}"
    + " --field {settings.field} --pair-span {settings.pair_span}"
    + " --pair-ratio {settings.pair_ratio} --shift {settings.shift}"
    + (settings.accept_within.map(limit => " --accept-within {limit}") else "")
}

type Count = Int where 0 <= it <= 25
type Scale = Int where -12 <= it <= 11

fn expect_plain_output(place: Place, style: Style, seed: Int, objects: Int, scale: F64) {
  var rng = random.new(seed)
  (sources, galaxies) = survey(edit rng, place.point(), objects, scale)
  settings = Settings {
    confidence: if seed % 2 == 0 { 0.8 } else { 0.7 },
    systematic: 0.1 * scale,
    field: 120.0 * scale,
    pair_span: 60.0 * scale,
    shift: 120.0 * scale,
  }

  files = files_of(sources, galaxies, style)
  expect files.run(options_for(settings)) == plain_result(files, settings)
}

test "the output is the plain version's, in every place and style" with scenarios {
  expect_plain_output(each(Place.all), each(Style.all), 1, 20, 1.0)
}

test "the output is the plain version's on any sky" (
  place: Place,
  style: Style,
  seed: u32,
  objects: Count,
  scale: Scale,
) with scenarios {
  expect_plain_output(place, style, seed, objects, 2.0.powi(scale))
}

fn expect_plain_output_with(settings: Settings, place: Place, seed: Int) {
  var rng = random.new(seed)
  (sources, galaxies) = survey(edit rng, place.point(), 25, 1.0, settings.shift)
  files = files_of(sources, galaxies, :printf)
  expect files.run(options_for(settings)) == plain_result(files, settings)
}

test "the output is the plain version's with each option far from its default" with scenarios {
  settings = each(
    Settings { pair_ratio: 1.0 },
    Settings { pair_ratio: 1.5 },
    Settings { pair_ratio: 6.0 },
    Settings { pair_ratio: 1e308 },
    Settings { confidence: 0.95 },
    Settings { confidence: 0.999, field: 3000.0 },
    Settings { systematic: 15.0 },
    Settings { field: 0.0 },
    Settings { field: 648_000.0 },
    Settings { pair_span: 0.0, shift: 0.0 },
    Settings { pair_span: 20.0, shift: 40.0 },
    Settings { pair_span: 200.0, shift: 400.0, field: 30.0 },
    Settings { shift: 1500.0 },
    Settings { shift: 648_000.0 },
    Settings { accept_within: 648_000.0 },
  )
  expect_plain_output_with(settings, :before_wrap, 1)
}

test "the output is the plain version's with any mix of options" (place: Place, seed: u32)
    with scenarios {
  var rng = random.new(seed)
  pair_span = [0.0, 5.0, 30.0, 60.0, 150.0][rng.below(5)]
  settings = Settings {
    confidence: Confidence.units([7000, 8500, 9500, 9900, 9990][rng.below(5)]),
    systematic: [1e-6, 0.1, 1.0, 10.0][rng.below(4)],
    field: [0.0, 40.0, 120.0, 900.0, 20_000.0][rng.below(5)],
    pair_span,
    pair_ratio: [1.0, 1.2, 2.0, 2.5, 5.0, 100.0][rng.below(6)],
    shift: 2.0 * pair_span + [0.0, 10.0, 100.0, 1000.0][rng.below(4)],
    accept_within: each(none, [0.0, 1.0, 2.5, 648_000.0][rng.below(4)]),
  }

  expect_plain_output_with(settings, place, seed)
}

test "the output is the plain version's with any outline" (
  place: Place,
  style: Style,
  seed: u32,
  shape_count: Count,
  exponent: Scale,
) with scenarios {
  var rng = random.new(seed)
  scale = if rng.below(2) == 0 { 1.0 } else { 2.0.powi(exponent) }
  (sources, galaxies) = survey(edit rng, place.point(), 15, scale)
  given = patchwork(edit rng, place.point(), shape_count, scale)
  settings = Settings {
    systematic: 0.1 * scale,
    field: [0.0, 120.0 * scale, 120.0 * scale, 648_000.0][rng.below(4)],
    pair_span: 60.0 * scale,
    shift: 120.0 * scale,
    accept_within: each(none, 4.0 * scale),
  }

  files = files_of(sources, galaxies, style, given)
  expect files.run(options_for(settings)) == plain_result(files, settings)
}
