import random
import ./fixtures { Place, offset, scattered }

// This is what the proof of the search assumes. A search for the point could hide a box that's a
// little too small, since it goes through whole bands and blocks.
fn expect_encircled(center: Point, edge: Point) {
  var circles = Circles()
  circles.fill([center.squared_chord(edge)], squared_chord => Cone { center, squared_chord })
  (circle, spot) = (circles.get(0), Spot(edge.ra, edge.dec))
  expect circle.south <= spot.y <= circle.north and spot.x -% circle.west <= circle.width
  estimate = if circle.is_narrow {
    circle.narrow_estimate(spot.x, spot.y)
  } else {
    circle.wide_estimate(spot.x, spot.y)
  }

  expect estimate <= circle.outer
}

test "a circle has the points on its edge, at any size and bearing" (place: Place, seed: u32) {
  var rng = random.new(seed)
  for _ in 0..100 {
    center = scattered(edit rng, place.point(), 2.0.pow(29.0 * rng.float() - 10.0))
    radius = 2.0.pow(33.3 * rng.float() - 14.0)
    expect_encircled(center, scattered(edit rng, center, radius))
    for side in [-radius, radius] {
      expect_encircled(center, offset(center, side, 0.0))
      expect_encircled(center, offset(center, 0.0, side))
    }
  }
}

test "that holds where it's widest in right ascension, and where it stops being narrow" {
  center = Point(each(0.0, 123.4, 360.0), each(-89.9, -89.42, -60.0, 0.0, 45.0, 89.43))
  (latitude, side) = (center.dec.to_radians(), each(-1.0, 1.0))
  for half_width in [1e-9, 1e-6, 1e-3, 0.0299, 0.0301, 0.5, 1.57] {
    radius = (half_width.sin() * latitude.cos()).asin()
    ra = (center.ra + side * half_width.to_degrees()).floor_mod(360.0)
    expect_encircled(center, Point(ra, (latitude.sin() / radius.cos()).asin().to_degrees()))
  }
}
