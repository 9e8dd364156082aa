// Geometry on the celestial sphere.
//
// Distances are chords, the straight lines between unit vectors. A chord needs no trigonometry, has
// no special case at a pole or at longitude 0, and keeps its precision at tiny angles, where a dot
// product rounds to 1.
import math { pi, tau }
import cpu/simd512

pub type RightAscension = F64 where 0.0 <= it <= 360.0
pub type Declination = F64 where -90.0 <= it <= 90.0

// An angle between two points, so at most 180 degrees.
pub type Arcseconds = F64 where 0.0 <= it <= 648_000.0

const radians_per_arcsecond = pi / 648_000.0

// The squared chord between opposite points.
pub const whole_sky = 4.0

// A place on the sky, both in degrees and as a unit vector.
pub type Point {
  pub readonly ra: RightAscension,
  pub readonly dec: Declination,
  pub readonly x: F64,
  pub readonly y: F64,
  pub readonly z: F64,
}

pub fn Point.new(ra: RightAscension, dec: Declination) -> Point {
  Vector { x, y, z } = Degrees { ra, dec }.vector()
  Point { ra, dec, x, y, z }
}

pub data Vector { x: F64, y: F64, z: F64 }
pub data Degrees { ra: F64, dec: F64 }

pub inline fn Point.degrees(self) -> Degrees { Degrees { ra: @ra, dec: @dec } }

// The vector may have any length.
pub inline fn Vector.direction(self) -> Degrees {
  // This is `floor_mod`, in a form that SIMD can do.
  signed = @y.atan2(@x).to_degrees()
  turned = if signed < 0.0 { signed + 360.0 } else { signed }
  Degrees {
    ra: if turned < 360.0 { turned } else { 0.0 },
    dec: @z.atan2(@x.hypot(@y)).to_degrees(),
  }
}

pub inline fn Degrees.vector(self) -> Vector {
  (longitude, latitude) = (@ra.to_radians(), @dec.to_radians())
  ring = latitude.cos()
  Vector { x: ring * longitude.cos(), y: ring * longitude.sin(), z: latitude.sin() }
}

pub simd fn vectors_of(places: [Degrees]) -> List<Vector> {
  simd512.enable()
  places.map(place => place.vector())
}

// Gives the same as `Point.new` of each.
pub fn points_at(places: [Degrees]) -> List<Point> {
  vectors = vectors_of(places)
  List.filled_by(places.size, at => {
    Point {
      ra: places[at].ra,
      dec: places[at].dec,
      x: vectors[at].x,
      y: vectors[at].y,
      z: vectors[at].z,
    }
  })
}

pub simd fn points_toward(vectors: [Vector]) -> List<Point> {
  simd512.enable()
  points_at(vectors.map(vector => vector.direction()))
}

// The distance from the axis through the poles, which is the cosine of the declination.
pub inline fn Point.ring(self) -> F64 { (@x * @x + @y * @y).sqrt() }

pub inline fn Point.squared_chord_to(self, x: F64, y: F64, z: F64) -> F64 {
  (dx, dy, dz) = (x - @x, y - @y, z - @z)
  dx * dx + dy * dy + dz * dz
}

pub fn Point.squared_chord(self, other: Point) -> F64 {
  @squared_chord_to(other.x, other.y, other.z)
}

// The sum of two unit vectors points toward their midpoint.
pub inline fn Point.plus(self, other: Point) -> Vector {
  Vector { x: @x + other.x, y: @y + other.y, z: @z + other.z }
}

pub table Heading | northward: F64 | eastward: F64 {
  north           | 1.0            | 0.0
  east            | 0.0            | 1.0
  south           | -1.0           | 0.0
  west            | 0.0            | -1.0
}

// What a move from a point needs, whatever its heading.
pub type Compass { cosine: F64, sine: F64, ring: F64 }

inline fn Compass.new(point: Point) -> Compass {
  longitude = point.ra.to_radians()
  Compass { cosine: longitude.cos(), sine: longitude.sin(), ring: point.x.hypot(point.y) }
}

pub simd fn compasses_of(points: [Point]) -> List<Compass> {
  simd512.enable()
  points.map(point => Compass(point))
}

pub type Stride { stay: F64, north: F64, east: F64 }

fn Stride.new(heading: Heading, distance: Arcseconds) -> Stride {
  angle = radians(distance)
  Stride {
    stay: angle.cos(),
    north: heading.northward * angle.sin(),
    east: heading.eastward * angle.sin(),
  }
}

inline fn Stride.from(self, point: Point, compass: Compass) -> Vector {
  Vector {
    x: @stay * point.x - @north * point.z * compass.cosine - @east * compass.sine,
    y: @stay * point.y - @north * point.z * compass.sine + @east * compass.cosine,
    z: @stay * point.z + @north * compass.ring,
  }
}

// Follows a great circle, so the distance is the same everywhere, and may lead over a pole.
pub fn Point.moved(self, heading: Heading, distance: Arcseconds) -> Point {
  place = Stride(heading, distance).from(self, Compass(self)).direction()
  Point(place.ra, place.dec)
}

// Gives the same as `Point.moved` of each.
pub fn all_moved(
  points: [Point],
  compasses: [Compass],
  heading: Heading,
  distance: Arcseconds,
) -> List<Point> {
  require compasses.size == points.size

  stride = Stride(heading, distance)
  points_toward(List.filled_by(points.size, at => stride.from(points[at], compasses[at])))
}

// Returns the strides to so many points on a circle, evenly spaced from north.
pub fn ring_of(count: Size, radius: Arcseconds) -> List<Stride> {
  (stay, away) = (radians(radius).cos(), radians(radius).sin())
  List.filled_by(count, at => {
    bearing = tau * F64(at) / F64(count)
    Stride { stay, north: bearing.cos() * away, east: bearing.sin() * away }
  })
}

// Returns where each stride leads.
pub simd fn Point.after_each(self, strides: [Stride]) -> List<Degrees> {
  simd512.enable()
  compass = Compass(self)
  strides.map(stride => stride.from(self, compass).direction())
}

pub fn radians(arcseconds: F64) -> F64 { arcseconds * radians_per_arcsecond }

pub fn squared_chord_of(angle: Arcseconds) -> F64 { (2.0 * (radians(angle) / 2.0).sin()).powi(2) }

// Returns the angle that a chord spans. A chord that's longer than the sphere is wide spans it all.
pub fn arcseconds_of(squared_chord: F64) -> F64 {
  2.0 * (min(squared_chord, whole_sky).sqrt() / 2.0).asin() / radians_per_arcsecond
}

// Returns the area within a chord of a point, in steradians. This is exact at any size.
pub fn area_within(squared_chord: F64) -> F64 { pi * min(squared_chord, whole_sky) }
