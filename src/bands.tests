import random
import ./circles { Cone }
import ./fixtures { Place, scattered }
import ./sky { Point }

// Every third point is in a later segment.
fn address_of(row: Int) -> Size { row + Int(row % 3 == 2) * segment_size }

fn expect_full_comparison(bands: Bands, points: [Point], center: Point, squared_chord: F64) {
  var expected = List<Int>(), found = List<Int>()
  for row, point in points {
    if center.squared_chord(point) <= squared_chord { expected.push(row) }
  }

  circle = Circle(center, squared_chord)
  bands.each_near(circle, entry => {
    row = entry.address % segment_size
    point = points[row]
    expect entry
      == Entry { spot: Spot(point.ra, point.dec), tag: u32(row % 2), address: address_of(row) }
    expect circle.least_squared_chord(entry.spot) <= center.squared_chord(point)
    if center.squared_chord(point) <= squared_chord { found.push(row) }
  })

  expect found.sorted() == expected

  var circles = Circles(), hits = Hits(), in_batch = List<Int>()
  circles.fill([0.0, squared_chord], chord => Cone { center, squared_chord: chord })
  bands.find_hits(circles, edit hits)
  for Hit { circle: number, entry } in hits.list {
    row = entry.address % segment_size
    if number == 1 and center.squared_chord(points[row]) <= squared_chord { in_batch.push(row) }
  }

  expect in_batch.sorted() == expected
  count = bands.count_within(
    circle,
    entry => center.squared_chord(points[entry.address % segment_size]) <= squared_chord,
  )
  expect count == expected.size and (bands.count_quickly(circle) else count) == count
}

fn index(points: [Point], height: Height) -> Bands {
  var builders = List.filled(2, Builder(height))
  for remainder in 0..3 {
    for row in remainder..points.size by 3 {
      spot = Spot(points[row].ra, points[row].dec)
      builders[row % 2].add(Entry { spot, tag: u32(row % 2), address: address_of(row) })
    }
  }

  Bands(height, builders)
}

test "a search equals a full comparison, even with a point exactly on the circle" {
  place = each(Place.all).point()
  spread = each(0.001, 10.0, 500.0, 20_000.0, 648_000.0)
  var rng = random.new(1)
  points = [place] + List.filled_by(70, _ => scattered(edit rng, place, spread))
  bands = index(points, each(18, 24, 31))
  for center in points[..4] {
    for edge in points[..8] {
      expect_full_comparison(bands, points, center, center.squared_chord(edge))
    }
  }
}

type Count = Int where 0 <= it <= 50
type Scale = Int where -8 <= it <= 19

test "a search equals a full comparison on any sky" (
  place: Place,
  seed: u32,
  count: Count,
  spread: Scale,
  radius: Scale,
) {
  var rng = random.new(seed)
  points = List.filled_by(count, _ => scattered(edit rng, place.point(), 2.0.powi(spread)))
  center = scattered(edit rng, place.point(), 2.0.powi(spread))
  squared_chord = sky.squared_chord_of(2.0.powi(radius))
  expect_full_comparison(index(points, 18), points, center, squared_chord)
  for edge in points.first_items(3) {
    expect_full_comparison(index(points, 24), points, center, center.squared_chord(edge))
  }
}

// A circle is widest in right ascension where it touches a meridian, which isn't due east or west.
test "a point at the circle's greatest right ascension is found" {
  center = Point(each(0.0, 359.0), each(-89.9, -60.0, 0.0, 30.0, 89.0))
  radius = ((90.0 - center.dec.abs()) * each(1e-6, 0.5, 0.999_999)).to_radians()
  latitude = center.dec.to_radians()
  half_width = (radius.sin() / latitude.cos()).asin().to_degrees()
  edge = Point(
    (center.ra + each(-1.0, 1.0) * half_width).floor_mod(360.0),
    (latitude.sin() / radius.cos()).asin().to_degrees(),
  )

  // The others make the cells of its band narrow.
  points =
    List.filled_by(90, step => Point((edge.ra + F64(step - 45) * 1e-7).floor_mod(360.0), edge.dec))
  expect_full_comparison(index([edge], 24), [edge], center, center.squared_chord(edge))
  expect_full_comparison(index(points, 24), points, center, center.squared_chord(edge))
}

test "every pair of points on a grid of band edges, poles and both ends of longitude is found" {
  var points = List<Point>()
  for ra in [0.0, 1e-12, 90.0, 180.0, 360.0 - 1e-12, 360.0] {
    for dec in [-90.0, -88.59375, 0.0, 88.59375, 90.0] { points.push(Point(ra, dec)) }
  }

  bands = index(points, 24)
  center = points[each(0..points.size)]
  for edge in points {
    expect_full_comparison(bands, points, center, center.squared_chord(edge))
  }

  expect bands.count_within(Circle(center, 100.0), _ => false) == points.size
}

test "a band may have many pages" {
  place = each(Place.north_pole, Place.full_turn).point()
  var rng = random.new(2)
  points = List.filled_by(each(768, 2500), _ => scattered(edit rng, place, 100.0))
  bands = index(points, 24)
  expect bands.runs(100).flatten().sorted() == List.filled_by(points.size, address_of).sorted()
  for edge in points[..4] {
    expect_full_comparison(bands, points, points[9], points[9].squared_chord(edge))
  }
}
