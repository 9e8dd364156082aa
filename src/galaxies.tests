import random
import ./catalog { Source }
import ./fixtures { bin_sizes, dealt, dealt_address, patchwork }
import ./plain { Shapes }
import ./sky { Point }

test "the bins cover the ends of the magnitude scale" {
  expect bin_of(-30.0) == 0 and bin_of(99.9) == bin_count - 2
  expect bin_of(100.0) == bin_count - 1
}

// Every covered galaxy is in the bands once, with its own position, error and bin, and in a tier
// that reaches as far as that error.
fn expect_kept(sources: [Source], piece_size: Size, store_count: Size, shapes: Shapes = Shapes {}) {
  galaxies = Galaxies(dealt(sources, piece_size, store_count, shapes), 120.0)
  var kept = List<(Size, Degrees, F64, Int)>()
  for tier in galaxies.tiers {
    var largest = 0.0
    tier.bands.each_near(Circle(Point(0.0, 0.0), sky.whole_sky), entry => {
      error = galaxies.error(entry.address)
      kept.push((entry.address, galaxies.position(entry), error, Int(entry.tag)))
      largest = max(largest, error)
    })

    expect tier.largest_variance == variance_of(largest)
  }

  covered =
    List.filled_by(sources.size, row => row).filter(row => shapes.cover(sources[row].point()))
  expect kept.sorted_by(one => one.0) == covered.map(row => {
    Source { ra, dec, error, brightness } = sources[row]
    (dealt_address(row, piece_size), Degrees { ra, dec }, F64(error), Int(bin_of(brightness)))
  })

  expect galaxies.bin_sizes == bin_sizes(covered.map(row => sources[row].brightness))
}

type Count = Int where 0 <= it <= 40
type Few = Int where 1 <= it <= 5

test "every galaxy is kept as it was, however the pieces are shared among cores" (
  seed: u32,
  count: Count,
  piece_size: Few,
  store_count: Few,
) {
  var rng = random.new(seed)
  sources = List.filled_by(count, _ => {
    places = [0, 7, 7, 7, 7, 9, 15][rng.below(7)]
    Source {
      ra: (400.0 * rng.float() - 20.0).round_to(places).clamp(0.0, 360.0),
      dec: (200.0 * rng.float() - 100.0).round_to(places).clamp(-90.0, 90.0),
      error: (40.0 * rng.float().powi(6)).round_to(places),
      brightness: 18.0 + 2.0 * rng.float(),
    }
  })

  expect_kept(sources, piece_size, store_count)
  expect_kept(sources, 4 * piece_size, store_count, patchwork(edit rng, Point(0.0, 0.0), 5, 2000.0))
}

test "a tier reaches as far as its largest error, whichever row, piece and core that's in" {
  var sources = List.filled_by(12, row => {
    Source { ra: F64(row), dec: 0.0, error: 0.1 + 0.01 * F64(row), brightness: 20.0 }
  })

  sources[each(0..12)].error = each(-0.0, 2.0, 2.000_001, 8.0)
  expect_kept(sources, 2, 3)
}
