// Estimates which points are in a circle, from positions that are rounded to 32 bits.
//
// An estimate says that a point is surely inside, surely outside, or too near the edge to tell.
// Only those few need their exact unit vectors, which are costly both to keep and to compute.
import hint
import math { pi, tau }
import ./sky { Point }

const steps_per_turn = 1 << 32
pub const degrees_per_step = 360.0 / F64(steps_per_turn)
const radians_per_step = tau / F64(steps_per_turn)

// The y of the north pole.
pub const top = steps_per_turn / 2

// A position to the nearest step, which is 0.3 milliarcseconds. x is the right ascension, and wraps
// as that does. y counts from the south pole.
pub data Spot { x: u32, y: u32 }

pub inline fn Spot.new(ra: F64, dec: F64) -> Spot {
  Spot { x: steps_of(ra), y: steps_of(dec + 90.0) }
}

// Adding 2^52 rounds to a whole number, and leaves that in the low bits.
inline fn steps_of(degrees: F64) -> u32 {
  u32.wrap((degrees * (1.0 / degrees_per_step) + F64(1 << 52)).bits())
}

// Returns about how many steps an angle has.
pub fn steps_in(arcseconds: F64) -> Size {
  (arcseconds / 3600.0 / degrees_per_step).to_int_clamped(0, top)
}

// Rounding two points to spots changes their distance by less than 1.5 steps.
const slack = 2.0

// An estimate takes a few dozen operations on F32s, which lose less than this fraction.
const rounding = 1e-5

// A circle is narrow if it reaches this many radians of right ascension at most, and is at least
// this far from a pole.
const narrow_width = 0.03
const narrow_ring = 0.01

// An estimate is a squared chord, in steps. A point is inside if its estimate is at most `inner`,
// and outside if it's above `outer`.
pub data Circle {
  center: Spot,
  west: u32,  // The box around it starts here, and goes `width` steps east.
  width: u32,
  south: u32,
  north: u32,
  is_narrow: Bool,
  ring: F32,   // the cosine of the center's declination
  slope: F32,  // how that changes with each step of y
  inner: F32,
  outer: F32,
  excess: F32,  // the most by which an estimate up to `outer` can be too high
}

// With some `doubt`, the radius may really be longer or shorter by that fraction.
pub inline fn Circle.new(center: Point, squared_chord: F64, doubt: F64 = 0.0) -> Circle {
  ring = center.ring()
  radius = squared_chord.sqrt() * (1.0 / radians_per_step)
  (least, most) = (radius * (1.0 - doubt) - slack, radius * (1.0 + doubt) + slack)
  is_narrow = ring >= narrow_ring and most * radians_per_step <= narrow_width * ring

  // A narrow circle's angles are within a thousandth of their sines and chords.
  (half_width, half_height) = if is_narrow {
    (1.001 * most / ring, 1.001 * most)
  } else {
    wide_reach(center, most)
  }

  flatness = if is_narrow { (half_width * radians_per_step).powi(2) } else { 0.0 }
  outer = most * most * (1.0 + rounding + flatness)
  spot = Spot(center.ra, center.dec)
  across = half_width.to_int_clamped(0, top) + 2
  up = half_height.to_int_clamped(0, top) + 2
  Circle {
    center: spot,
    west: spot.x -% u32(across),
    width: u32(min(2 * across, steps_per_turn - 1)),
    south: u32(max(spot.y - up, 0)),
    north: u32(min(spot.y + up, top)),
    is_narrow,
    ring: F32(ring),
    slope: F32(-center.z * radians_per_step),
    inner: F32(least * least.abs() * (1.0 - rounding)),
    outer: F32(outer),
    excess: F32(outer * (rounding + flatness) + 2.0 * slack * most),
  }
}

// Returns how many steps of x and of y a chord of so many steps reaches.
fn wide_reach(center: Point, chord: F64) -> (F64, F64) {
  hint.no_inline()
  angle = (1.0 + rounding) * sky.radians(sky.arcseconds_of((chord * radians_per_step).powi(2)))
  sine = angle.sin() / center.ring()
  has_pole = center.dec.abs().to_radians() + angle >= pi / 2.0 or sine >= 1.0
  ((if has_pole { pi } else { sine.asin() }) / radians_per_step, angle / radians_per_step)
}

// Treats the sky as flat, apart from how meridians close in. That's never too low, and inside the
// circle it's too high by a fraction that's less than the square of the half width in radians.
pub inline fn Circle.narrow_estimate(self, x: u32, y: u32) -> F32 {
  (across, up) = (F32(i32.wrap(x -% @center.x)), F32(i32.wrap(y -% @center.y)))
  (across * across).mul_add(up.mul_add(@ring * @slope, @ring * @ring), up * up)
}

// The haversine formula, which holds anywhere. The ring is measured from the nearer pole, so it
// keeps its precision there.
pub inline fn Circle.wide_estimate(self, x: u32, y: u32) -> F32 {
  across = chord_of(F32(i32.wrap(x -% @center.x)))
  up = chord_of(F32(i32.wrap(y -% @center.y)))
  (across * across).mul_add(ring_at(y) * ring_at(@center.y), up * up)
}

// Returns about the cosine of the declination.
pub inline fn ring_at(y: u32) -> F32 {
  chord_of(2.0 * F32(i32.wrap(min(y, u32(top) -% y)))) * F32(radians_per_step / 2.0)
}

// Returns the chord of an arc of up to half a turn, both in steps, by the series for a sine.
inline fn chord_of(arc: F32) -> F32 {
  square = (arc * F32(radians_per_step / 2.0)).powi(2)
  var sum = square.mul_add(F32(-1.0 / 39_916_800.0), F32(1.0 / 362_880.0))
  sum = sum.mul_add(square, F32(-1.0 / 5040.0))
  sum = sum.mul_add(square, F32(1.0 / 120.0))
  sum = sum.mul_add(square, F32(-1.0 / 6.0))
  sum = sum.mul_add(square, 1.0)
  arc * sum
}

// Returns a squared chord that's no longer than that from the center to a point that may be inside.
pub inline fn Circle.least_squared_chord(self, spot: Spot) -> F64 {
  estimate = if @is_narrow {
    @narrow_estimate(spot.x, spot.y)
  } else {
    @wide_estimate(spot.x, spot.y)
  }

  F64(estimate - @excess) * radians_per_step.powi(2)
}
