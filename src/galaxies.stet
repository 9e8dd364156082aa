// Keeps the optical catalog, exactly, in about 13 bytes for each galaxy.
import cpu/simd512
import ./bands { Bands, Builder, Entry }
import ./catalog { Rows, variance_of }
import ./circles { Circle, Spot, degrees_per_step }
import ./ids { Address, piece_rows }
import ./loading { Store, in_order }
import ./packed { Decimals, rounded }
import ./sky { Arcseconds, Degrees }

// Only a magnitude's class matters. A class is half a magnitude wide, and they cover every
// Magnitude.
pub const class_count = 261
pub type Class = Int where 0 <= it < class_count

// The caller checks that it's a Magnitude.
pub inline fn class_of(magnitude: F64) -> Class {
  (2.0 * (magnitude + 30.0)).to_int_clamped(0, class_count - 1)
}

// Bands are 79 arcseconds tall, so most searches for candidates touch only one. A tag is a class.
const band_height = 18

// What a piece's galaxies have beyond their entries in the bands. A position with up to seven
// places follows from its spot, so most pieces need no `finer` ones.
type Details { errors: Decimals, finer: Box<Positions>? }
type Positions { ras: Decimals, decs: Decimals }

const usual_scale = 1e7

inline fn ra_near(x: u32) -> F64 { F64(x) * degrees_per_step }

inline fn dec_near(y: u32) -> F64 { F64(y) * degrees_per_step - 90.0 }

// Galaxies with errors of a similar size. A search has to reach as far as a tier's largest error,
// so with only one tier, a single badly placed galaxy would slow every search.
pub data Tier { bands: Bands, largest_variance: F64 }
type NewTier { builder: Builder, largest_error: F64 = 0.0 }

// Collects the galaxies that one core has read.
pub type GalaxyStore {
  tiers: List<NewTier> = [],
  details: List<(Size, Details)> = [],
  class_sizes: [Int; class_count] = [0; class_count],
}

pub fn GalaxyStore.new() -> GalaxyStore { GalaxyStore {} }

pub GalaxyStore is Store {
  fn add(edit self, piece: Size, rows: Rows) { @add_rows(piece, rows) }
}

simd fn GalaxyStore.add_rows(edit self, piece: Size, rows: Rows) {
  require rows.ras.size <= piece_rows

  simd512.enable()
  count = rows.ras.size
  (ras, decs, errors, magnitudes) =
    (rows.ras[..count], rows.decs[..count], rows.errors[..count], rows.brightnesses[..count])
  var xs = List.filled(count, u32(0))
  var ys = List.filled(count, u32(0))
  var classes = List.filled(count, u32(0))
  var misfits = 0, strays = 0
  for row in 0..count {
    Spot { x, y } = Spot(ras[row], decs[row])
    (xs[row], ys[row], classes[row]) = (x, y, u32(class_of(magnitudes[row])))
    strays |= Int(not ((-30.0 <= magnitudes[row]) & (magnitudes[row] <= 100.0)))
    misfits |= Int(
      (rounded(ra_near(x), usual_scale) != ras[row])
        | (rounded(dec_near(y), usual_scale) != decs[row])
    )
  }

  // This is checked after the loop, so that the loop has no branch.
  if strays != 0 { panic("a magnitude is out of range") }

  var details = Details { errors: Decimals(errors, _ => 0.0), finer: none }
  if misfits != 0 {
    details.finer = Box.of(Positions {
      ras: Decimals(ras, row => ra_near(xs[row])),
      decs: Decimals(decs, row => dec_near(ys[row])),
    })
  }

  @details.push((piece, details))
  for class in classes { @class_sizes[class] += 1 }

  // Each run of rows in the same tier is added at once, and that's usually the whole piece.
  var start: Size = 0
  while start < count {
    number = tier_of(errors[start])
    (end, largest) = run_of_tier(errors, start, number)
    while @tiers.size <= number { @tiers.push(NewTier { builder: Builder(band_height) }) }
    edit tier = @tiers[number]
    tier.largest_error = max(tier.largest_error, largest)
    tier.builder.add_all(
      xs[start..end],
      ys[start..end],
      classes[start..end],
      piece * piece_rows + start,
    )
    start = end
  }
}

// Returns where the errors of a tier that begin at `start` end, and the largest of them.
inline fn run_of_tier(errors: [F64], start: Size, tier: Int) -> (Size, F64) {
  if start == 0 and tier == 0 {
    // The bits of positive numbers are in the same order as the numbers.
    var bits = 0
    for error in errors { bits = max(bits, Int.wrap(error.bits())) }
    largest = F64.from_bits(u64(bits))
    if tier_of(largest) == 0 { return (errors.size, largest) }
  }

  var end = start, largest = 0.0
  while end < errors.size and tier_of(errors[end]) == tier {
    largest = max(largest, errors[end])
    end += 1
  }

  (end, largest)
}

// A field is the circle in which crowding is measured.
pub type Galaxies {
  pub readonly tiers: List<Tier>,
  details: List<Details>,
  pub readonly class_sizes: [Int; class_count],
  pub readonly field_squared_chord: F64,
}

pub fn Galaxies.new(take stores: List<GalaxyStore>, field_radius: Arcseconds) -> Galaxies {
  var details = List<(Size, Details)>(), class_sizes = [0; class_count]
  var builders = List<List<Builder>>(), largest_errors = List<F64>()
  for store in take stores {
    for class, size in store.class_sizes { class_sizes[class] += size }
    details.append(take store.details)
    builders.grow_to(store.tiers.size, [])
    largest_errors.grow_to(store.tiers.size, 0.0)
    for number, tier in take store.tiers {
      largest_errors[number] = max(largest_errors[number], tier.largest_error)
      builders[number].push(take tier.builder)
    }
  }

  var tiers = List<Tier>()
  for number, some_builders in take builders {
    bands = Bands(band_height, some_builders)
    if bands.is_empty() { continue }
    tiers.push(Tier { bands, largest_variance: variance_of(largest_errors[number]) })
  }

  Galaxies {
    tiers,
    details: in_order(details),
    class_sizes,
    field_squared_chord: sky.squared_chord_of(field_radius),
  }
}

pub inline fn Galaxies.position(self, entry: Entry) -> Degrees {
  (ra, dec) = (ra_near(entry.spot.x), dec_near(entry.spot.y))
  if @details[entry.address / piece_rows].finer is some(finer) {
    row = entry.address % piece_rows
    return Degrees { ra: finer.ras.get(row, ra), dec: finer.decs.get(row, dec) }
  }

  Degrees { ra: rounded(ra, usual_scale), dec: rounded(dec, usual_scale) }
}

pub inline fn Galaxies.error(self, address: Address) -> F64 {
  @details[address / piece_rows].errors.get(address % piece_rows, 0.0)
}

// Starts to fetch the galaxies within so many arcseconds of some spots that go east along a band,
// unless those are too far apart to need most of them.
pub fn Galaxies.prefetch_around(self, spots: [Spot], arcseconds: F64) {
  for tier in @tiers {
    tier.bands.prefetch(spots, circles.steps_in(arcseconds), 16 * spots.size)
  }
}

// Starts to fetch what `prefetch` itself needs.
pub inline fn Galaxies.prefetch_piece(self, address: Address) {
  @details.prefetch(address / piece_rows)
}

// Starts to fetch a galaxy's position and error.
pub inline fn Galaxies.prefetch(self, address: Address) {
  (details, row) = (@details[address / piece_rows], address % piece_rows)
  details.errors.prefetch(row)
  if details.finer is some(finer) {
    finer.ras.prefetch(row)
    finer.decs.prefetch(row)
  }
}

// The first tier has errors of up to 2 arcseconds, and each later one reaches 4 times as far.
inline fn tier_of(error: F64) -> Int {
  var tier = 0, limit = 2.0
  while error > limit {
    tier += 1
    limit *= 4.0
  }

  tier
}
