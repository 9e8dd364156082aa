// Finds the galaxies that could have produced a radio source, and how crowded the sky is there.
import math { tau }
import cpu/simd512
import ./bands { Bands, Builder, Entry }
import ./catalog { Rows, variance_of }
import ./circles { Circle, Spot, degrees_per_step }
import ./ids { Address, piece_rows }
import ./loading { Store, in_order }
import ./packed { Decimals }
import ./sky { Arcseconds, Point }

// A candidate is within this many times the combined position error. A true host is further away
// about 4 times in a million.
const candidate_sigmas = 5.0

// Crowding is measured over at least this many times the target's error, so that the field is
// mostly outside the circle of candidates.
const field_sigmas = 20.0

// Where a host is expected: at a radio source, or between two. The variance is along each axis, in
// square radians.
pub data Target { point: Point, variance: F64 } where variance > 0.0

// Only a magnitude's class matters. A class is half a magnitude wide, and they cover every
// Magnitude.
pub const class_count = 261
pub type Class = Int where 0 <= it < class_count

pub inline fn class_of(magnitude: F64) -> Class {
  (2.0 * (magnitude + 30.0)).to_int_clamped(0, class_count - 1)
}

// The closeness is how many times likelier a host is to be just there than a random neighbor is.
pub data Candidate { galaxy: Address, squared_chord: F64, class: Class, closeness: F64 }

// Bands are 79 arcseconds tall, so most searches for candidates touch only one. A tag is a class.
const band_height = 18

// What a piece's galaxies have beyond their entries in the bands. With up to seven places, a
// position follows from its spot, and takes no room here.
type Details { ras: Decimals, decs: Decimals, errors: Decimals }

inline fn ra_near(x: u32) -> F64 { F64(x) * degrees_per_step }

inline fn dec_near(y: u32) -> F64 { F64(y) * degrees_per_step - 90.0 }

// Galaxies with errors of a similar size. A search has to reach as far as a tier's largest error,
// so with only one tier, a single badly placed galaxy would slow every search.
type Tier { bands: Bands, largest_variance: F64 }
type NewTier { builder: Builder, largest_error: F64 = 0.0 }

// Collects the galaxies that one core has read.
pub type GalaxyStore {
  tiers: List<NewTier> = [],
  details: List<(Size, Details)> = [],
  class_sizes: [Int; class_count] = [0; class_count],
}

pub fn GalaxyStore.new() -> GalaxyStore { GalaxyStore {} }

pub GalaxyStore is Store {
  fn add(edit self, piece: Size, rows: Rows) { @add_rows(piece, rows) }
}

simd fn GalaxyStore.add_rows(edit self, piece: Size, rows: Rows) {
  require rows.ras.size <= piece_rows

  simd512.enable()
  count = rows.ras.size
  (ras, decs, errors, magnitudes) =
    (rows.ras[..count], rows.decs[..count], rows.errors[..count], rows.brightnesses[..count])
  var xs = List.filled(count, u32(0))
  var ys = List.filled(count, u32(0))
  var classes = List.filled(count, u32(0))
  for row in 0..count {
    spot = Spot(ras[row], decs[row])
    (xs[row], ys[row], classes[row]) = (spot.x, spot.y, u32(class_of(magnitudes[row])))
  }

  for class in classes { @class_sizes[class] += 1 }
  @details.push(
    (
      piece,
      Details {
        ras: Decimals(ras, row => ra_near(xs[row])),
        decs: Decimals(decs, row => dec_near(ys[row])),
        errors: Decimals(errors, _ => 0.0),
      },
    )
  )

  for row in 0..count {
    number = tier_of(errors[row])
    while @tiers.size <= number { @tiers.push(NewTier { builder: Builder(band_height) }) }
    edit tier = @tiers[number]
    if errors[row] > tier.largest_error { tier.largest_error = errors[row] }
    spot = Spot { x: xs[row], y: ys[row] }
    tier.builder.add(Entry { spot, tag: classes[row], address: piece * piece_rows + row })
  }
}

// A field is the circle in which crowding is measured.
pub type Galaxies {
  tiers: List<Tier>,
  details: List<Details>,
  pub readonly class_sizes: [Int; class_count],
  field_squared_chord: F64,
}

pub fn Galaxies.new(take stores: List<GalaxyStore>, field_radius: Arcseconds) -> Galaxies {
  var details = List<(Size, Details)>(), class_sizes = [0; class_count]
  var builders = List<List<Builder>>(), largest_errors = List<F64>()
  for store in take stores {
    for class, size in store.class_sizes { class_sizes[class] += size }
    details.append(take store.details)
    builders.grow_to(store.tiers.size, [])
    largest_errors.grow_to(store.tiers.size, 0.0)
    for number, tier in take store.tiers {
      largest_errors[number] = max(largest_errors[number], tier.largest_error)
      builders[number].push(take tier.builder)
    }
  }

  var tiers = List<Tier>()
  for number, some_builders in take builders {
    bands = Bands(band_height, some_builders)
    if bands.is_empty() { continue }
    tiers.push(Tier { bands, largest_variance: variance_of(largest_errors[number]) })
  }

  Galaxies {
    tiers,
    details: in_order(details),
    class_sizes,
    field_squared_chord: sky.squared_chord_of(field_radius),
  }
}

inline fn Galaxies.point(self, entry: Entry) -> Point {
  (details, row) = (@details[entry.address / piece_rows], entry.address % piece_rows)
  Point(details.ras.get(row, ra_near(entry.spot.x)), details.decs.get(row, dec_near(entry.spot.y)))
}

inline fn Galaxies.variance(self, address: Address) -> F64 {
  variance_of(@details[address / piece_rows].errors.get(address % piece_rows, 0.0))
}

// The first tier has errors of up to 2 arcseconds, and each later one reaches 4 times as far.
inline fn tier_of(error: F64) -> Int {
  var tier = 0, limit = 2.0
  while error > limit {
    tier += 1
    limit *= 4.0
  }

  tier
}

fn reach(variance: F64) -> F64 { candidate_sigmas * candidate_sigmas * variance }

// Returns the candidates in the catalog's order.
pub simd fn Galaxies.candidates(self, target: Target) -> List<Candidate> {
  simd512.enable()
  var near = List<Entry>()
  for tier in @tiers {
    circle = Circle(target.point, reach(target.variance + tier.largest_variance))
    tier.bands.each_near(circle, entry => near.push(entry))
  }

  near.sort_by(entry => entry.address)
  var found = List<Candidate>()
  for entry in near {
    squared_chord = target.point.squared_chord(@point(entry))
    variance = target.variance + @variance(entry.address)
    if squared_chord > reach(variance) { continue }
    host_density = (-squared_chord / (2.0 * variance)).exp() / (tau * variance)
    found.push(Candidate {
      galaxy: entry.address,
      squared_chord,
      class: entry.tag,
      closeness: host_density,
    })
  }

  if found.is_empty() { return found }
  neighbor_density = @density(target, found.size)
  for edit candidate in found { candidate.closeness /= neighbor_density }
  found
}

// Returns the galaxies per steradian around a target. Its candidates always count, even those whose
// own errors reach it from outside the field, so the density is never 0.
simd fn Galaxies.density(self, target: Target, candidate_count: Int) -> F64 {
  simd512.enable()
  field = max(@field_squared_chord, field_sigmas * field_sigmas * target.variance)
  circle = Circle(target.point, field)
  var count = 0
  for tier in @tiers {
    count += tier.bands.count_within(
      circle,
      entry => target.point.squared_chord(@point(entry)) <= field,
    )
  }

  F64(max(count, candidate_count)) / sky.area_within(field)
}
