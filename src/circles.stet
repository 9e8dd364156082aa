// Estimates which points are in a circle, from positions that are rounded to 32 bits.
//
// An estimate says that a point is surely inside, surely outside, or too near the edge to tell.
// Only those few need their exact unit vectors, which are costly both to keep and to compute.
import math { pi, tau }
import cpu/simd512
import ./sky { Point }

const steps_per_turn = 1 << 32
pub const degrees_per_step = 360.0 / F64(steps_per_turn)
const radians_per_step = tau / F64(steps_per_turn)

// The y of the north pole.
pub const top = steps_per_turn / 2

// A position to the nearest step, which is 0.3 milliarcseconds. x is the right ascension, and wraps
// as that does. y counts from the south pole.
pub data Spot { x: u32, y: u32 }

pub inline fn Spot.new(ra: F64, dec: F64) -> Spot {
  Spot { x: steps_of(ra), y: steps_of(dec + 90.0) }
}

inline fn steps_of(degrees: F64) -> u32 { nearest(degrees * (1.0 / degrees_per_step)) }

// Adding 2^52 rounds to a whole number, and leaves that in the low bits.
inline fn nearest(steps: F64) -> u32 { u32.wrap((steps + F64(1 << 52)).bits()) }

// Returns about how many steps an angle has.
pub fn steps_in(arcseconds: F64) -> Size {
  (arcseconds / 3600.0 / degrees_per_step).to_int_clamped(0, top)
}

// Rounding two points to spots changes their distance by less than 1.5 steps.
const slack = 2.0

// An estimate takes a few dozen operations on F32s, which lose less than this fraction.
const rounding = 1e-5

// A circle is narrow if it reaches this many radians of right ascension at most, and is at least
// this far from a pole.
const narrow_width = 0.03
const narrow_ring = 0.01

// The exact circle that a Circle is drawn for: the points within a squared chord of a center. With
// some `doubt`, the radius may really be longer or shorter by that fraction.
pub data Cone { center: Point, squared_chord: F64, doubt: F64 = 0.0 }

// An estimate is a squared chord, in steps. A point is inside if its estimate is at most `inner`,
// and outside if it's above `outer`.
pub data Circle {
  center: Spot,
  west: u32,  // The box around it starts here, and goes `width` steps east.
  width: u32,
  south: u32,
  north: u32,
  is_narrow: Bool,
  ring: F32,   // the cosine of the center's declination
  slope: F32,  // how that changes with each step of y
  inner: F32,
  outer: F32,
  excess: F32,  // the most by which an estimate up to `outer` can be too high
}

// The box goes on past longitude 360.
pub spec fn Circle.has_in_box(self, spot: Spot) -> Bool {
  @south <= spot.y <= @north and spot.x -% @west <= @width
}

// Its estimate doesn't rule the point out.
pub spec fn Circle.may_have(self, spot: Spot) -> Bool {
  opaque

  (if @is_narrow { @narrow_estimate(spot.x, spot.y) } else { @wide_estimate(spot.x, spot.y) })
    <= @outer
}

// Takes the fields of a Cone.
pub fn Circle.new(point: Point, squared_chord: F64, doubt: F64 = 0.0) -> Circle {
  center = Center { ra: point.ra, dec: point.dec, ring: point.ring(), z: point.z }
  narrow = Circle.if_narrow(center, squared_chord, doubt)
  if narrow.is_narrow { return narrow }

  radii = Radii(squared_chord, doubt)
  angle = (1.0 + rounding) * sky.radians(sky.arcseconds_of((radii.most * radians_per_step).powi(2)))
  sine = angle.sin() / center.ring
  has_pole = center.dec.abs().to_radians() + angle >= pi / 2.0 or sine >= 1.0
  half_width = if has_pole { pi } else { sine.asin() }
  Circle.reaching(
    center,
    radii,
    min(half_width, pi) / radians_per_step,
    min(angle, pi) / radians_per_step,
    is_narrow: false,
  )
}

type Center { ra: F64, dec: F64, ring: F64, z: F64 }

// The shortest and longest that the chord from the center to the edge may be, in steps.
type Radii { least: F64, most: F64 }

inline fn Radii.new(squared_chord: F64, doubt: F64) -> Radii {
  radius = squared_chord.sqrt() * (1.0 / radians_per_step)
  Radii { least: radius * (1.0 - doubt) - slack, most: radius * (1.0 + doubt) + slack }
}

// If the circle isn't narrow, that's all that the result says.
inline fn Circle.if_narrow(center: Center, squared_chord: F64, doubt: F64) -> Circle {
  (ring, radii) = (center.ring, Radii(squared_chord, doubt))
  is_narrow = (ring >= narrow_ring) & (radii.most * radians_per_step <= narrow_width * ring)

  // A narrow circle's angles are within a thousandth of their sines and chords.
  Circle.reaching(center, radii, 1.001 * radii.most / ring, 1.001 * radii.most, is_narrow)
}

// It reaches so many steps to each side, and so many up and down, which are at most half a turn.
inline fn Circle.reaching(
  center: Center,
  radii: Radii,
  half_width: F64,
  half_height: F64,
  is_narrow: Bool,
) -> Circle {
  flatness = if is_narrow { (half_width * radians_per_step).powi(2) } else { 0.0 }
  outer = radii.most * radii.most * (1.0 + rounding + flatness)
  spot = Spot(center.ra, center.dec)
  (across, up) = (nearest(half_width + 2.0), nearest(half_height + 2.0))
  Circle {
    center: spot,
    west: spot.x -% across,
    width: if across < top { 2 * across } else { u32.max_value() },
    south: spot.y -% min(up, spot.y),
    north: spot.y +% min(up, top -% spot.y),
    is_narrow,
    ring: F32(center.ring),
    slope: F32(-center.z * radians_per_step),
    inner: F32(radii.least * radii.least.abs() * (1.0 - rounding)),
    outer: F32(outer),
    excess: F32(outer * (rounding + flatness) + 2.0 * slack * radii.most),
  }
}

// About this many circles are enough to share the costs of a search, and their points fit in the
// cache.
pub const batch_size = 128
pub type Number = Int where 0 <= it < batch_size

// A batch of circles, with a column for each field, so that they're made with SIMD.
pub type Circles {
  pub readonly size: Int where 0 <= it <= batch_size = 0,
  xs: [u32; batch_size] = [0; batch_size],
  ys: [u32; batch_size] = [0; batch_size],
  wests: [u32; batch_size] = [0; batch_size],
  widths: [u32; batch_size] = [0; batch_size],
  souths: [u32; batch_size] = [0; batch_size],
  norths: [u32; batch_size] = [0; batch_size],
  rings: [F32; batch_size] = [0.0; batch_size],  // 0 if the circle isn't narrow
  slopes: [F32; batch_size] = [0.0; batch_size],
  inners: [F32; batch_size] = [0.0; batch_size],
  outers: [F32; batch_size] = [0.0; batch_size],
  excesses: [F32; batch_size] = [0.0; batch_size],
  are_narrow: Bool = true,

  // What they're made from.
  ras: [F64; batch_size] = [0.0; batch_size],
  decs: [F64; batch_size] = [0.0; batch_size],
  squared_rings: [F64; batch_size] = [0.0; batch_size],
  zs: [F64; batch_size] = [0.0; batch_size],
  squared_chords: [F64; batch_size] = [0.0; batch_size],
  doubts: [F64; batch_size] = [0.0; batch_size],
}

pub fn Circles.new() -> Circles { Circles {} }

// Makes a circle for each item's cone.
pub inline fn Circles.fill<T: Plain>(edit self, items: [T], cone_of: fn(T) -> Cone) {
  require items.size <= batch_size
  claim @size == items.size
  claim every at, item in items { identical(@get(at), batch_circle(cone_of(item))) } by {
    unfold batch_circle(cone_of(item))
  }

  for at, item in items {
    invariant every done in 0..at {
      identical(@narrow_at(done), narrow_circle(cone_of(items[done])))
    }

    Cone { center: point, squared_chord, doubt } = cone_of(item)
    (@ras[at], @decs[at], @squared_rings[at], @zs[at]) =
      (point.ra, point.dec, point.x * point.x + point.y * point.y, point.z)
    (@squared_chords[at], @doubts[at]) = (squared_chord, doubt)
  }

  @size = items.size
  @shape_narrow()
  if @are_narrow { return }
  for at, item in items {
    invariant every other in 0..items.size {
      identical(
        @get(other),
        if other < at {
          batch_circle(cone_of(items[other]))
        } else {
          narrow_circle(cone_of(items[other])).stored()
        },
      )
    }

    Cone { center: point, squared_chord, doubt } = cone_of(item)
    if @rings[at] == 0.0 { @set(at, Circle(point, squared_chord, doubt)) }
  }
}

// The circle that a batch has for a cone.
pub spec fn batch_circle(cone: Cone) -> Circle {
  opaque

  narrow = narrow_circle(cone).stored()
  if narrow.is_narrow {
    narrow
  } else {
    Circle(cone.center, cone.squared_chord, cone.doubt).stored()
  }
}

spec fn narrow_circle(cone: Cone) -> Circle {
  point = cone.center
  Circle.if_narrow(
    Center { ra: point.ra, dec: point.dec, ring: point.ring(), z: point.z },
    cone.squared_chord,
    cone.doubt,
  )
}

inline fn Circle.stored(self) -> Circle {
  ring: F32 = if @is_narrow { @ring } else { 0.0 }
  Circle { ..self, ring, is_narrow: ring != 0.0 }
}

inline fn Circles.narrow_at(self, at: Number) -> Circle {
  center = Center { ra: @ras[at], dec: @decs[at], ring: @squared_rings[at].sqrt(), z: @zs[at] }
  Circle.if_narrow(center, @squared_chords[at], @doubts[at])
}

simd fn Circles.shape_narrow(edit self) {
  claim every at in 0..@size {
    identical(@get(at), (old self).narrow_at(at).stored())
      and (@get(at).is_narrow or not @are_narrow)
  }

  simd512.enable()
  var wide: u32 = 0
  for at in 0..@size {
    invariant every done in 0..at {
      identical(@get(done), (old self).narrow_at(done).stored())
        and (@get(done).is_narrow or wide != 0)
    }

    circle = @narrow_at(at)
    @set(at, circle)
    wide |= if circle.stored().is_narrow { 0 } else { 1 }
  }

  @are_narrow = wide == 0
}

inline fn Circles.set(edit self, at: Number, circle: Circle) {
  claim every other in 0..batch_size {
    identical(@get(other), if other == at { circle.stored() } else { (old self).get(other) })
  }

  (@xs[at], @ys[at], @wests[at], @widths[at]) =
    (circle.center.x, circle.center.y, circle.west, circle.width)
  (@souths[at], @norths[at], @slopes[at]) = (circle.south, circle.north, circle.slope)
  (@inners[at], @outers[at], @excesses[at]) = (circle.inner, circle.outer, circle.excess)
  @rings[at] = if circle.is_narrow { circle.ring } else { 0.0 }
}

pub inline fn Circles.get(self, at: Number) -> Circle {
  Circle {
    center: Spot { x: @xs[at], y: @ys[at] },
    west: @wests[at],
    width: @widths[at],
    south: @souths[at],
    north: @norths[at],
    is_narrow: @rings[at] != 0.0,
    ring: @rings[at],
    slope: @slopes[at],
    inner: @inners[at],
    outer: @outers[at],
    excess: @excesses[at],
  }
}

// Treats the sky as flat, apart from how meridians close in. That's never too low, and inside the
// circle it's too high by a fraction that's less than the square of the half width in radians.
pub inline fn Circle.narrow_estimate(self, x: u32, y: u32) -> F32 {
  (across, up) = (F32(i32.wrap(x -% @center.x)), F32(i32.wrap(y -% @center.y)))
  (across * across).mul_add(up.mul_add(@ring * @slope, @ring * @ring), up * up)
}

// The haversine formula, which holds anywhere. The ring is measured from the nearer pole, so it
// keeps its precision there.
pub inline fn Circle.wide_estimate(self, x: u32, y: u32) -> F32 {
  across = chord_of(F32(i32.wrap(x -% @center.x)))
  up = chord_of(F32(i32.wrap(y -% @center.y)))
  (across * across).mul_add(ring_at(y) * ring_at(@center.y), up * up)
}

// Returns about the cosine of the declination.
pub inline fn ring_at(y: u32) -> F32 {
  chord_of(2.0 * F32(i32.wrap(min(y, u32(top) -% y)))) * F32(radians_per_step / 2.0)
}

// Returns the chord of an arc of up to half a turn, both in steps, by the series for a sine.
inline fn chord_of(arc: F32) -> F32 {
  square = (arc * F32(radians_per_step / 2.0)).powi(2)
  var sum = square.mul_add(F32(-1.0 / 39_916_800.0), F32(1.0 / 362_880.0))
  sum = sum.mul_add(square, F32(-1.0 / 5040.0))
  sum = sum.mul_add(square, F32(1.0 / 120.0))
  sum = sum.mul_add(square, F32(-1.0 / 6.0))
  sum = sum.mul_add(square, 1.0)
  arc * sum
}

// Returns a squared chord that's no longer than that from the center to a point that may be inside.
pub inline fn Circle.least_squared_chord(self, spot: Spot) -> F64 {
  estimate = if @is_narrow {
    @narrow_estimate(spot.x, spot.y)
  } else {
    @wide_estimate(spot.x, spot.y)
  }

  F64(estimate - @excess) * radians_per_step.powi(2)
}
