import random
import ./fixtures { offset, scattered, source_at }

// Sources lie on the edges of both circles around the first, and their fluxes are on the edge of
// being similar. Some are strays, for their errors, for their hosts' or for being past where steady
// sources end.
fn expect_full_comparison(dec: F64, shift: F64, seed: Int, pair_ratio: F64 = 4.0) {
  var rng = random.new(seed)
  settings = Settings { shift, pair_span: shift / 2.0, pair_ratio }
  center = Point(0.0, dec)
  sources = List.filled_by(40, row => {
    distance = (if row % 2 == 0 { 0.5 } else { 5.0 }) * shift
      * (1.0 + 0.02 * (2.0 * rng.float() - 1.0).powi(3))
    bearing = 6.3 * rng.float()
    point = if row == 0 {
      center
    } else if row < 30 {
      offset(center, distance * bearing.cos(), distance * bearing.sin())
    } else {
      scattered(edit rng, center, shift)
    }

    (high, low) = (pair_ratio, 1.0 / pair_ratio)
    flux = [1.0, 1.0, high, high + 1e-6, low, low - 1e-6, 1e-300, 2e-300, 1e9][rng.below(9)]
    source_at(point, if rng.below(6) == 0 { 0.3 * shift * rng.float() } else { 0.0 }, flux)
  })

  shifts = List.filled_by(4, at => Shift { row: 9 * at + 3, distance: shift * (1.0 + rng.float()) })
  radio = Radio(sources, settings, shifts)
  longest = sky.squared_chord_of(settings.pair_span)
  for copy_number in 0..copy_count {
    points = List.filled_by(sources.size, row => radio.point(row, copy_number))
    var couples = List<(Size, Size)>()
    for run in radio.runs {
      found = if run.is_steady {
        radio.steady_couples(run.rows, run.rows.map(row => sources[row].point()), longest)
      } else {
        radio.stray_couples(run.rows, run.rows.map(row => points[row]), longest, copy_number)
      }

      couples.append(
        found.map(
          couple => (min(run.rows[couple.at], couple.row), max(run.rows[couple.at], couple.row))
        )
      )
    }

    expect Set.of(couples).size == couples.size
    for row, source in sources {
      var count = 0
      for other in 0..sources.size {
        if other == row or not pair_limits.are_similar(source, sources[other], settings) {
          continue
        }

        squared_chord = points[row].squared_chord(points[other])
        if squared_chord <= 100.0 * longest { count += 1 }
        if squared_chord <= longest { expect couples.has((min(row, other), max(row, other))) }
      }

      expect radio.count_similar(row, points[row], 100.0 * longest, copy_number) == count
    }
  }
}

test "every copy's neighbors are those of a full comparison" {
  expect_full_comparison(each(-90.0, -86.67, -86.4, 0.0, 60.0, 86.6), each(120.0, 1000.0), 1)
}

test "that holds at any pair ratio" {
  expect_full_comparison(each(0.0, 89.0), 120.0, 1, each(1.0, 1.01, 3.0, 10.0, 1e5))
}

type Scale = Int where -3 <= it <= 13

test "that holds just where a shift bends the sky the most" (
  seed: u32,
  scale: Scale,
  is_south: Bool,
) {
  shift = 2.0.powi(scale)
  dec = max(
    Plan([], Settings { shift, pair_span: 0.0 }).steady_dec - F64(seed % 7) * shift / 3600.0,
    0.0,
  )
  expect_full_comparison(if is_south { -dec } else { dec }, shift, seed)
}
