// Made-up sources for tests.
import random
import ./catalog { Source }
import ./sky { Point }

// The places where a search is likeliest to go wrong, and an ordinary one.
pub table Place | ra: F64 | dec: F64 {
  north_pole    | 0.0     | 90.0
  south_pole    | 215.0   | -90.0
  beside_a_pole | 359.0   | -89.999
  near_a_pole   | 1.0     | 89.9
  origin        | 0.0     | 0.0
  full_turn     | 360.0   | -60.0
  before_wrap   | 359.999 | 45.0
  ordinary      | 150.0   | -30.0
}

pub fn Place.point(self) -> Point { Point(@ra, @dec) }

// Distances are in arcseconds.
pub fn offset(from: Point, north: F64, east: F64) -> Point {
  from
    .moved(if north < 0.0 { :south } else { :north }, north.abs())
    .moved(if east < 0.0 { :west } else { :east }, east.abs())
}

pub fn scattered(edit rng: random.Rng, around: Point, spread: F64) -> Point {
  offset(around, spread * (2.0 * rng.float() - 1.0), spread * (2.0 * rng.float() - 1.0))
}

pub fn source_at(point: Point, error: F64 = 0.0, brightness: F64 = 20.0) -> Source {
  Source { ra: point.ra, dec: point.dec, error, brightness }
}
