// Geometry on the celestial sphere.
//
// Distances are chords, the straight lines between unit vectors. A chord needs no trigonometry, has
// no special case at a pole or at longitude 0, and keeps its precision at tiny angles, where a dot
// product rounds to 1.
import math { pi }

pub type RightAscension = F64 where 0.0 <= it <= 360.0
pub type Declination = F64 where -90.0 <= it <= 90.0

// An angle between two points, so at most 180 degrees.
pub type Arcseconds = F64 where 0.0 <= it <= 648_000.0

const radians_per_arcsecond = pi / 648_000.0

// The squared chord between opposite points.
pub const whole_sky = 4.0

// A place on the sky, both in degrees and as a unit vector.
pub type Point {
  pub readonly ra: RightAscension,
  pub readonly dec: Declination,
  pub readonly x: F64,
  pub readonly y: F64,
  pub readonly z: F64,
}

pub inline fn Point.new(ra: RightAscension, dec: Declination) -> Point {
  longitude = ra.to_radians()
  latitude = dec.to_radians()
  ring = latitude.cos()
  Point { ra, dec, x: ring * longitude.cos(), y: ring * longitude.sin(), z: latitude.sin() }
}

// The vector may have any length.
pub inline fn Point.toward(x: F64, y: F64, z: F64) -> Point {
  Point(y.atan2(x).to_degrees().floor_mod(360.0), z.atan2(x.hypot(y)).to_degrees())
}

// The distance from the axis through the poles, which is the cosine of the declination.
pub inline fn Point.ring(self) -> F64 { (@x * @x + @y * @y).sqrt() }

pub inline fn Point.squared_chord_to(self, x: F64, y: F64, z: F64) -> F64 {
  (dx, dy, dz) = (x - @x, y - @y, z - @z)
  dx * dx + dy * dy + dz * dz
}

pub fn Point.squared_chord(self, other: Point) -> F64 {
  @squared_chord_to(other.x, other.y, other.z)
}

// The sum of two unit vectors points toward their midpoint.
pub inline fn Point.plus(self, other: Point) -> (F64, F64, F64) {
  (@x + other.x, @y + other.y, @z + other.z)
}

pub table Heading | northward: F64 | eastward: F64 {
  north           | 1.0            | 0.0
  east            | 0.0            | 1.0
  south           | -1.0           | 0.0
  west            | 0.0            | -1.0
}

// Follows a great circle, so the distance is the same everywhere, and may lead over a pole.
pub inline fn Point.moved(self, heading: Heading, distance: Arcseconds) -> Point {
  longitude = @ra.to_radians()
  angle = radians(distance)
  stay = angle.cos()
  north = heading.northward * angle.sin()
  east = heading.eastward * angle.sin()
  Point.toward(
    stay * @x - north * @z * longitude.cos() - east * longitude.sin(),
    stay * @y - north * @z * longitude.sin() + east * longitude.cos(),
    stay * @z + north * @x.hypot(@y),
  )
}

pub fn radians(arcseconds: F64) -> F64 { arcseconds * radians_per_arcsecond }

pub fn squared_chord_of(angle: Arcseconds) -> F64 { (2.0 * (radians(angle) / 2.0).sin()).powi(2) }

// Returns the angle that a chord spans. A chord that's longer than the sphere is wide spans it all.
pub fn arcseconds_of(squared_chord: F64) -> F64 {
  2.0 * (min(squared_chord, whole_sky).sqrt() / 2.0).asin() / radians_per_arcsecond
}

// Returns the area within a chord of a point, in steradians. This is exact at any size.
pub fn area_within(squared_chord: F64) -> F64 { pi * min(squared_chord, whole_sky) }
