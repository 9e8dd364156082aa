import random
import ./fixtures { Place, scattered, source_at }

fn expect_full_comparison(bands: Bands, points: [Point], center: Point, squared_chord: F64) {
  var expected = List<Int>()
  for row, point in points {
    if center.squared_chord(point) <= squared_chord { expected.push(row) }
  }

  expect bands.rows_within(center, squared_chord).sorted() == expected
  expect bands.count_within(center, squared_chord) == expected.size
}

fn index(points: [Point], band_count: BandCount?) -> Bands {
  Bands(points.map(point => source_at(point)), List.filled_by(points.size, row => row), band_count)
}

test "a search equals a full comparison, even with a point exactly on the circle" {
  place = each(Place.all).point()
  spread = each(0.001, 10.0, 500.0, 20_000.0, 648_000.0)
  var rng = random.new(1)
  points = [place] + List.filled_by(70, _ => scattered(edit rng, place, spread))
  bands = index(points, each(1, 180, most_bands))
  for center in points[..4] {
    for edge in points[..8] {
      expect_full_comparison(bands, points, center, center.squared_chord(edge))
    }
  }
}

type Count = Int where 0 <= it <= 50
type Scale = Int where -8 <= it <= 19

test "a search equals a full comparison on any sky" (
  place: Place,
  seed: u32,
  count: Count,
  spread: Scale,
  radius: Scale,
) {
  var rng = random.new(seed)
  points = List.filled_by(count, _ => scattered(edit rng, place.point(), 2.0.powi(spread)))
  center = scattered(edit rng, place.point(), 2.0.powi(spread))
  squared_chord = sky.squared_chord_of(2.0.powi(radius))
  expect_full_comparison(index(points, none), points, center, squared_chord)
}

// A circle is widest in right ascension where it touches a meridian, which isn't due east or west.
test "a point at the circle's greatest right ascension is found" {
  center = Point(each(0.0, 359.0), each(-89.9, -60.0, 0.0, 30.0, 89.0))
  radius = ((90.0 - center.dec.abs()) * each(1e-6, 0.5, 0.999_999)).to_radians()
  latitude = center.dec.to_radians()
  half_width = (radius.sin() / latitude.cos()).asin().to_degrees()
  edge = Point(
    (center.ra + each(-1.0, 1.0) * half_width).floor_mod(360.0),
    (latitude.sin() / radius.cos()).asin().to_degrees(),
  )
  expect index([edge], 180).rows_within(center, center.squared_chord(edge)) == [0]
}

test "every pair of points on a grid of band edges, poles and both ends of longitude is found" {
  var points = List<Point>()
  for ra in [0.0, 1e-12, 90.0, 180.0, 360.0 - 1e-12, 360.0] {
    for dec in [-90.0, -89.0, 0.0, 89.0, 90.0] { points.push(Point(ra, dec)) }
  }

  bands = index(points, 180)
  center = points[each(0..points.size)]
  for edge in points {
    expect_full_comparison(bands, points, center, center.squared_chord(edge))
  }

  expect bands.count_within(center, 100.0) == points.size
}
