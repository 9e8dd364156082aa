// Keeps the optical catalog, exactly, in about 13 bytes for each galaxy.
import cpu/simd512
import ./bands { Bands, Builder, Entry }
import ./catalog { Rows, variance_of }
import ./circles { Circle, Spot, degrees_per_step }
import ./ids { Address, piece_rows }
import ./loading { Store, in_order }
import ./packed { Decimals }
import ./sky { Arcseconds }

// Only a magnitude's class matters. A class is half a magnitude wide, and they cover every
// Magnitude.
pub const class_count = 261
pub type Class = Int where 0 <= it < class_count

pub inline fn class_of(magnitude: F64) -> Class {
  (2.0 * (magnitude + 30.0)).to_int_clamped(0, class_count - 1)
}

// Bands are 79 arcseconds tall, so most searches for candidates touch only one. A tag is a class.
const band_height = 18

// What a piece's galaxies have beyond their entries in the bands. With up to seven places, a
// position follows from its spot, and takes no room here.
type Details { ras: Decimals, decs: Decimals, errors: Decimals }

inline fn ra_near(x: u32) -> F64 { F64(x) * degrees_per_step }

inline fn dec_near(y: u32) -> F64 { F64(y) * degrees_per_step - 90.0 }

// Galaxies with errors of a similar size. A search has to reach as far as a tier's largest error,
// so with only one tier, a single badly placed galaxy would slow every search.
pub data Tier { bands: Bands, largest_variance: F64 }
type NewTier { builder: Builder, largest_error: F64 = 0.0 }

// Collects the galaxies that one core has read.
pub type GalaxyStore {
  tiers: List<NewTier> = [],
  details: List<(Size, Details)> = [],
  class_sizes: [Int; class_count] = [0; class_count],
}

pub fn GalaxyStore.new() -> GalaxyStore { GalaxyStore {} }

pub GalaxyStore is Store {
  fn add(edit self, piece: Size, rows: Rows) { @add_rows(piece, rows) }
}

simd fn GalaxyStore.add_rows(edit self, piece: Size, rows: Rows) {
  require rows.ras.size <= piece_rows

  simd512.enable()
  count = rows.ras.size
  (ras, decs, errors, magnitudes) =
    (rows.ras[..count], rows.decs[..count], rows.errors[..count], rows.brightnesses[..count])
  var xs = List.filled(count, u32(0))
  var ys = List.filled(count, u32(0))
  var classes = List.filled(count, u32(0))
  for row in 0..count {
    spot = Spot(ras[row], decs[row])
    (xs[row], ys[row], classes[row]) = (spot.x, spot.y, u32(class_of(magnitudes[row])))
  }

  for class in classes { @class_sizes[class] += 1 }
  @details.push(
    (
      piece,
      Details {
        ras: Decimals(ras, row => ra_near(xs[row])),
        decs: Decimals(decs, row => dec_near(ys[row])),
        errors: Decimals(errors, _ => 0.0),
      },
    )
  )

  for row in 0..count {
    number = tier_of(errors[row])
    while @tiers.size <= number { @tiers.push(NewTier { builder: Builder(band_height) }) }
    edit tier = @tiers[number]
    if errors[row] > tier.largest_error { tier.largest_error = errors[row] }
    spot = Spot { x: xs[row], y: ys[row] }
    tier.builder.add(Entry { spot, tag: classes[row], address: piece * piece_rows + row })
  }
}

// A field is the circle in which crowding is measured.
pub type Galaxies {
  pub readonly tiers: List<Tier>,
  details: List<Details>,
  pub readonly class_sizes: [Int; class_count],
  pub readonly field_squared_chord: F64,
}

pub fn Galaxies.new(take stores: List<GalaxyStore>, field_radius: Arcseconds) -> Galaxies {
  var details = List<(Size, Details)>(), class_sizes = [0; class_count]
  var builders = List<List<Builder>>(), largest_errors = List<F64>()
  for store in take stores {
    for class, size in store.class_sizes { class_sizes[class] += size }
    details.append(take store.details)
    builders.grow_to(store.tiers.size, [])
    largest_errors.grow_to(store.tiers.size, 0.0)
    for number, tier in take store.tiers {
      largest_errors[number] = max(largest_errors[number], tier.largest_error)
      builders[number].push(take tier.builder)
    }
  }

  var tiers = List<Tier>()
  for number, some_builders in take builders {
    bands = Bands(band_height, some_builders)
    if bands.is_empty() { continue }
    tiers.push(Tier { bands, largest_variance: variance_of(largest_errors[number]) })
  }

  Galaxies {
    tiers,
    details: in_order(details),
    class_sizes,
    field_squared_chord: sky.squared_chord_of(field_radius),
  }
}

pub inline fn Galaxies.position(self, entry: Entry) -> (F64, F64) {
  (details, row) = (@details[entry.address / piece_rows], entry.address % piece_rows)
  (details.ras.get(row, ra_near(entry.spot.x)), details.decs.get(row, dec_near(entry.spot.y)))
}

pub inline fn Galaxies.error(self, address: Address) -> F64 {
  @details[address / piece_rows].errors.get(address % piece_rows, 0.0)
}

// Starts to fetch the galaxies within so many arcseconds of some spots that go east along a band,
// unless those are too far apart to need most of them.
pub fn Galaxies.prefetch_around(self, spots: [Spot], arcseconds: F64) {
  for tier in @tiers {
    tier.bands.prefetch(spots, circles.steps_in(arcseconds), 16 * spots.size)
  }
}

// Starts to fetch a galaxy's position and error.
pub inline fn Galaxies.prefetch(self, address: Address) {
  (details, row) = (@details[address / piece_rows], address % piece_rows)
  details.ras.prefetch(row)
  details.decs.prefetch(row)
  details.errors.prefetch(row)
}

// The first tier has errors of up to 2 arcseconds, and each later one reaches 4 times as far.
inline fn tier_of(error: F64) -> Int {
  var tier = 0, limit = 2.0
  while error > limit {
    tier += 1
    limit *= 4.0
  }

  tier
}
