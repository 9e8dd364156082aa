import ./plain

fn separation(a: Point, b: Point) -> F64 { arcseconds_of(a.squared_chord(b)) }

test "separations are right at the equator, across longitude 0 and over a pole" {
  expect separation(Point(10.0, 0.0), Point(11.0, 0.0)).is_near(3600.0, 1e-6)
  expect separation(Point(359.999, 0.0), Point(0.001, 0.0)).is_near(7.2, 1e-6)
  expect separation(Point(20.0, -89.999), Point(200.0, -89.999)).is_near(7.2, 1e-6)
  expect separation(Point(0.0, 90.0), Point(123.0, 90.0)).is_near(0.0, 1e-6)
  expect separation(Point(0.0, 0.0), Point(180.0, 0.0)).is_near(648_000.0, 1e-6)
}

test "a milliarcsecond isn't lost to rounding" {
  expect separation(Point(45.0, 30.0), Point(45.0, 30.0 + 0.001 / 3600.0)).is_near(0.001, 1e-9)
}

fn Point.midpoint(self, other: Point) -> Point { points_toward([@plus(other)])[0] }

test "a midpoint is on the short way between its ends" {
  expect separation(Point(359.0, 0.0).midpoint(Point(3.0, 0.0)), Point(1.0, 0.0)) < 1e-6
  expect separation(Point(10.0, 89.0).midpoint(Point(190.0, 89.0)), Point(0.0, 90.0)) < 1e-6
}

test "a move has the right heading" {
  start = Point(0.0, 0.0)
  expect separation(start.moved(:north, 3600.0), Point(0.0, 1.0)) < 1e-6
  expect separation(start.moved(:west, 3600.0), Point(359.0, 0.0)) < 1e-6
  expect separation(Point(10.0, -89.5).moved(:south, 3600.0), Point(190.0, -89.5)) < 1e-6
}

test "a move covers the same distance everywhere" {
  start = Point(each(0.0, 77.0, 360.0), each(-90.0, -89.99, -30.0, 0.0, 90.0))
  expect separation(start, start.moved(each(Heading.all), 120.0)).is_near(120.0, 1e-6)
}

test "areas" {
  expect area_within(squared_chord_of(324_000.0)).is_near(2.0 * pi, 1e-12)
  expect area_within(100.0) == 4.0 * pi
}

test "moves are the plain version's, to the last bit" (
  ra: RightAscension,
  dec: Declination,
  distance: Arcseconds,
  heading: Heading,
) {
  points = [Point(ra, dec), Point(0.0, dec), Point(360.0, dec), Point(1e-20, dec)]
  expected = points.map(point => plain.moved(point, heading, distance))
  expect points.map(point => point.moved(heading, distance)) == expected
  expect all_moved(points, compasses_of(points), heading, distance) == expected
}
