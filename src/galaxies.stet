// Keeps the optical catalog's covered galaxies, exactly, in about 13 bytes each.
part proofs/galaxies

import cpu/simd512
import ./bands { Bands, Builder, Entry }
import ./catalog { Numbers, Rows, variance_of }
import ./circles { Circle, Spot, degrees_per_step }
import ./ids { Address, piece_rows }
import ./loading { Store, in_order }
import ./outline { Outline }
import ./packed { Decimals, rounded }
import ./sky { Arcseconds, Degrees }

// Only a magnitude's bin matters. A bin is half a magnitude wide, and they cover every
// magnitude that a catalog may have. classes.stet joins them into classes.
pub const bin_count = 261
pub type Bin = Int where 0 <= it < bin_count

// The caller checks that it's in range.
pub inline fn bin_of(magnitude: F64) -> Bin {
  (2.0 * (magnitude + 30.0)).to_int_clamped(0, bin_count - 1)
}

// Bands are 79 arcseconds tall, so most searches for candidates touch only one. A tag is a bin.
const band_height = 18

// What a piece's galaxies have beyond their entries in the bands. A position with up to seven
// places follows from its spot, so most pieces need no `finer` ones.
type Details { errors: Decimals, finer: Box<Positions>? }
type Positions { ras: Decimals, decs: Decimals }

const usual_scale = 1e7

inline fn ra_near(x: u32) -> F64 { F64(x) * degrees_per_step }

inline fn dec_near(y: u32) -> F64 { F64(y) * degrees_per_step - 90.0 }

// A galaxy as it was given.
pub spec data Galaxy { entry: Entry, ra: F64, dec: F64, error: F64 }

pub spec fn galaxies_in(piece: Size, rows: Rows) -> [Galaxy] {
  range_list(0, rows.ras.size).map(row => galaxy_in(piece, rows, row))
}

spec fn galaxy_in(piece: Size, rows: Rows, row: Int) -> Galaxy {
  (ra, dec) = (rows.ras.get(row) else 0.0, rows.decs.get(row) else 0.0)
  entry = Entry {
    spot: Spot(ra, dec),
    tag: u32(bin_of(rows.brightnesses.get(row) else 0.0)),
    address: Size.of(piece * piece_rows + row) else 0,
  }

  Galaxy { entry, ra, dec, error: rows.errors.get(row) else 0.0 }
}

spec fn covered_among(outline: Outline, given: [Galaxy]) -> [Galaxy] {
  given.filter(galaxy => outline.has(Degrees { ra: galaxy.ra, dec: galaxy.dec }))
}

spec fn count_in_bin(given: [Galaxy], bin: Bin) -> Int {
  given.map(galaxy => galaxy.entry.tag).count_of(u32(bin))
}

pub spec fn entries_of(given: [Galaxy]) -> [Entry] { given.map(galaxy => galaxy.entry) }

// Galaxies with errors of a similar size. A search has to reach as far as a tier's largest error,
// so with only one tier, a single badly placed galaxy would slow every search.
pub type Tier {
  pub readonly bands: Bands,
  pub readonly largest_variance: F64,
  pub readonly given: ProofOnly<List<Galaxy>>,
}
  claim every entry: Entry { @bands.times(entry) == entries_of(@given).count_of(entry) }
  claim every galaxy in @given {
    if galaxy.error >= 0.0 { variance_of(galaxy.error) <= @largest_variance }
  }

// One core's part of a tier.
type NewTier {
  builder: Builder,
  largest_error: Arcseconds = 0.0,
  given: ProofOnly<List<Galaxy>> = proof_only([]),
}
  claim @builder.height == band_height
  claim every entry: Entry { @builder.times(entry) == entries_of(@given).count_of(entry) }
  claim every galaxy in @given { not (galaxy.error > @largest_error) }

fn Tier.new(take parts: List<NewTier>) -> Tier {
  claim every galaxy: Galaxy {
    result.given.count_of(galaxy) == times_among(old parts, galaxy)
  }

  var builders = List<Builder>(), largest_error: Arcseconds = 0.0
  spec var given: List<Galaxy> = []
  for part in take parts {
    invariant every entry: Entry {
      builders.sum(builder => builder.times(entry)) == entries_of(given).count_of(entry)
    }

    invariant every galaxy in given { not (galaxy.error > largest_error) }

    spec given = given + part.given
    largest_error = max(largest_error, part.largest_error)
    builders.push(take part.builder)
  }

  prove every galaxy in given {
    if galaxy.error >= 0.0 { variance_of(galaxy.error) <= variance_of(largest_error) }
  } by {
    variance_rises(galaxy.error, largest_error)
  }

  Tier {
    bands: Bands(band_height, builders),
    largest_variance: variance_of(largest_error),
    given: proof_only(given),
  }
}

// Collects the covered galaxies that one core has read.
pub type GalaxyStore {
  outline: Frozen<Outline>,
  tiers: List<NewTier> = [],
  details: List<(Size, Details)> = [],
  bin_sizes: [Int; bin_count] = [0; bin_count],
}
  claim every galaxy: Galaxy {
    times_among(@tiers, galaxy) == 0 or has_details(@details, galaxy)
  }

// How many times it has a galaxy.
pub spec fn GalaxyStore.times(self, galaxy: Galaxy) -> Int { times_among(@tiers, galaxy) }

pub fn GalaxyStore.new(take outline: Outline) -> GalaxyStore {
  GalaxyStore { outline: Frozen.of(outline) }
}

pub GalaxyStore is Store {
  fn add(edit self, piece: Size, numbers: Numbers) { @add_rows(piece, numbers.rows()) }
}

simd fn GalaxyStore.add_rows(edit self, piece: Size, rows: Rows) {
  require rows.ras.size <= piece_rows, piece < (1 << 56) / piece_rows

  // Each covered row is kept once, and counted once in its bin. No other row is.
  claim every galaxy: Galaxy {
    @times(galaxy)
      == (old self).times(galaxy)
        + covered_among(@outline, galaxies_in(piece, rows)).count_of(galaxy)
  }

  claim every bin in 0..bin_count {
    @bin_sizes[bin]
      == (old @bin_sizes)[bin]
        + count_in_bin(covered_among(@outline, galaxies_in(piece, rows)), bin)
  }

  simd512.enable()
  columns = Columns(rows)
  spec given = galaxies_in(piece, rows)
  prove columns.have(piece * piece_rows, given)
  @details.push((piece, Details(proof_only(piece), rows, columns)))
  prove every galaxy in given { has_details(@details, galaxy) }
  prove every galaxy: Galaxy {
    if has_details(old @details, galaxy) { has_details(@details, galaxy) }
  }

  covered =
    @outline.covers_each(rows.size(), row => Degrees { ra: rows.ras[row], dec: rows.decs[row] })
  add_covered(
    edit @tiers,
    edit @bin_sizes,
    columns,
    rows.errors[..rows.ras.size],
    covered,
    piece * piece_rows,
    proof_only(given),
  )
  proof marks_covered(@outline.value, given, covered, given.size)
}

// Each run of covered rows is added at once.
inline fn add_covered(
  edit tiers: List<NewTier>,
  edit bin_sizes: [Int; bin_count],
  columns: Columns,
  errors: [F64],
  covered: [Bool],
  first_address: Size,
  given: ProofOnly<List<Galaxy>>,
) {
  proved require columns.have(first_address, given)
    and errors.size == given.size
    and covered.size == given.size
  proved require every row in 0..errors.size { identical(given[row].error, errors[row]) }
  claim every galaxy: Galaxy {
    times_among(tiers, galaxy)
      == times_among(old tiers, galaxy) + marked(given, covered, given.size).count_of(galaxy)
  }

  claim every bin in 0..bin_count {
    bin_sizes[bin] == (old bin_sizes)[bin] + count_in_bin(marked(given, covered, given.size), bin)
  }

  var start: Size = 0
  while start < covered.size {
    invariant start <= given.size and every galaxy: Galaxy {
      times_among(tiers, galaxy)
        == times_among(old tiers, galaxy) + marked(given, covered, start).count_of(galaxy)
    }

    invariant every bin in 0..bin_count {
      bin_sizes[bin] == (old bin_sizes)[bin] + count_in_bin(marked(given, covered, start), bin)
    }

    end = start + (covered[start..].find(not covered[start]) else (covered.size - start))
    proof marks_run(given, covered, start, end)
    if covered[start] {
      prove columns.bins[start..end] == given[start..end].map(galaxy => galaxy.entry.tag)
      count_bins(edit bin_sizes, columns.bins[start..end])
      add_to_tiers(edit tiers, columns, errors[..end], start, first_address, given)
    }

    start = end
  }
}

// What the bands keep of a piece's rows, and whether any position needs more than that.
type Columns { xs: List<u32>, ys: List<u32>, bins: List<u32>, has_finer: Bool }

inline fn Columns.new(rows: Rows) -> Columns {
  claim result.are_of(rows)

  count = rows.ras.size
  (ras, decs, magnitudes) = (rows.ras[..count], rows.decs[..count], rows.brightnesses[..count])
  var xs = List.filled(count, u32(0))
  var ys = List.filled(count, u32(0))
  var bins = List.filled(count, u32(0))
  var misfits = 0, strays = 0
  for row in 0..count {
    invariant every done in 0..row {
      Spot { x: xs[done], y: ys[done] } == Spot(ras[done], decs[done])
        and bins[done] == bin_of(magnitudes[done])
        and (misfits != 0 or is_usual(Spot { x: xs[done], y: ys[done] }, ras[done], decs[done]))
    }

    spot = Spot(ras[row], decs[row])
    (xs[row], ys[row], bins[row]) = (spot.x, spot.y, u32(bin_of(magnitudes[row])))
    strays |= Int(not ((-30.0 <= magnitudes[row]) & (magnitudes[row] <= 100.0)))
    misfits |= Int(not is_usual(spot, ras[row], decs[row]))
  }

  // This is checked after the loop, so that the loop has no branch.
  if strays != 0 { panic("a magnitude is out of range") }
  Columns { xs, ys, bins, has_finer: misfits != 0 }
}

// Says whether a position follows from its spot.
inline fn is_usual(spot: Spot, ra: F64, dec: F64) -> Bool {
  (rounded(ra_near(spot.x), usual_scale) == ra) & (rounded(dec_near(spot.y), usual_scale) == dec)
}

inline fn Details.new(piece: ProofOnly<Size>, rows: Rows, columns: Columns) -> Details {
  proved require columns.are_of(rows)
    and rows.ras.size <= piece_rows
    and piece < (1 << 56) / piece_rows
  claim every row in 0..rows.ras.size { result.give(galaxy_in(piece, rows, row)) }

  count = rows.ras.size
  errors = Decimals(rows.errors[..count], _ => 0.0)
  if not columns.has_finer { return Details { errors, finer: none } }
  (xs, ys) = (columns.xs[..count], columns.ys[..count])
  finer = Positions {
    ras: Decimals(rows.ras, row => ra_near(xs[row])),
    decs: Decimals(rows.decs[..count], row => dec_near(ys[row])),
  }

  Details { errors, finer: Box.of(finer) }
}

inline fn count_bins(edit sizes: [Int; bin_count], bins: [u32]) {
  claim every bin in 0..bin_count { sizes[bin] == (old sizes)[bin] + bins.count_of(u32(bin)) }

  for one in bins { sizes[one] += 1 }
}

// Adds the rows from `first` to the end of the errors. Each run of rows in the same tier is added
// at once, and that's usually all of them.
inline fn add_to_tiers(
  edit tiers: List<NewTier>,
  columns: Columns,
  errors: [F64],
  first: Size,
  first_address: Size,
  given: ProofOnly<List<Galaxy>>,
) {
  proved require columns.have(first_address, given) and first <= errors.size <= given.size
  proved require every row in 0..errors.size { identical(given[row].error, errors[row]) }
  claim every galaxy: Galaxy {
    times_among(tiers, galaxy)
      == times_among(old tiers, galaxy) + given[first..errors.size].count_of(galaxy)
  }

  var start = first
  while start < errors.size {
    number = tier_of(errors[start])
    (end, largest) = run_of_tier(errors, start, number)
    add_empty_tiers(edit tiers, number + 1)
    tiers[number].add(columns, first_address, start, end, largest, given)
    start = end
  }
}

inline fn add_empty_tiers(edit tiers: List<NewTier>, count: Int) {
  claim every galaxy: Galaxy { times_among(tiers, galaxy) == times_among(old tiers, galaxy) }

  while tiers.size < count { tiers.push(NewTier { builder: Builder(band_height) }) }
}

// Adds a piece's rows from `start` to `end`.
inline fn NewTier.add(
  edit self,
  columns: Columns,
  first_address: Size,
  start: Size,
  end: Size,
  largest_error: Arcseconds,
  given: ProofOnly<List<Galaxy>>,
) {
  proved require columns.have(first_address, given) and start <= end <= given.size
  proved require every row in start..end { not (given[row].error > largest_error) }
  claim identical(@given, old @given + given[start..end])

  @largest_error = max(@largest_error, largest_error)
  @builder.add_all(
    columns.xs[start..end],
    columns.ys[start..end],
    columns.bins[start..end],
    first_address + start,
  )
  prove every entry: Entry {
    @builder.times(entry)
      == (old @builder).times(entry) + entries_of(given[start..end]).count_of(entry)
  }

  @given = proof_only(@given + given[start..end])
}

// Returns where the errors of a tier that begin at `start` end, and the largest of them.
inline fn run_of_tier(errors: [F64], start: Size, tier: Int) -> (Size, Arcseconds) {
  require start <= errors.size
  claim start <= result.0 <= errors.size
    and every row in start..result.0 { not (errors[row] > result.1) }

  if start == 0 and tier == 0 {
    // The bits of positive numbers are in the same order as the numbers. A proof doesn't know
    // that, so it takes the count too.
    var bits = 0
    for error in errors { bits = max(bits, Int.wrap(error.bits())) }
    largest = F64.from_bits(u64(bits))
    if tier_of(largest) == 0 and errors.count(error => error > largest) == 0 {
      return (errors.size, largest)
    }
  }

  var end = start, largest: Arcseconds = 0.0
  while end < errors.size and tier_of(errors[end]) == tier {
    largest = max(largest, errors[end])
    end += 1
  }

  (end, largest)
}

// A field is the circle in which crowding is measured.
pub type Galaxies {
  pub readonly outline: Frozen<Outline>,
  pub readonly tiers: List<Tier>,
  details: List<Details>,
  pub readonly bin_sizes: [Int; bin_count],
  pub readonly field_squared_chord: F64,
}
  // Every galaxy's position and error come back as they were given.
  claim every galaxy in @tiers.flat_map(tier => tier.given) {
    @details.get(galaxy.entry.address / piece_rows) is some(piece) and piece.give(galaxy)
  }

pub spec fn Galaxies.all(self) -> [Galaxy] { @tiers.flat_map(tier => tier.given) }

// The stores all began as copies of one, so they have the same outline.
pub fn Galaxies.new(take stores: List<GalaxyStore>, field_radius: Arcseconds) -> Galaxies {
  require not stores.is_empty()

  // It has each core's galaxies once, and counts them all.
  claim every galaxy: Galaxy {
    result.all().count_of(galaxy) == (old stores).sum(store => store.times(galaxy))
  }

  claim every bin in 0..bin_count {
    result.bin_sizes[bin] == (old stores).sum(store => store.bin_sizes[bin])
  }

  outline = copy stores[0].outline
  var details = List<(Size, Details)>(), bin_sizes = [0; bin_count]
  var parts = List<List<NewTier>>()
  for at, store in take stores {
    invariant every galaxy: Galaxy {
      times_in_lists(parts, galaxy) == (old stores)[..at].sum(done => done.times(galaxy))
    }

    invariant every galaxy: Galaxy {
      times_in_lists(parts, galaxy) == 0 or has_details(details, galaxy)
    }

    add_sizes(edit bin_sizes, store.bin_sizes)

    details.append(take store.details)
    add_parts(edit parts, take store.tiers)
  }

  Galaxies {
    outline,
    tiers: tiers_of(parts),
    details: in_order(details),
    bin_sizes,
    field_squared_chord: sky.squared_chord_of(field_radius),
  }
}

fn add_sizes(edit sizes: [Int; bin_count], more: [Int; bin_count]) {
  claim every bin in 0..bin_count { sizes[bin] == (old sizes)[bin] + more[bin] }

  for bin, size in more { sizes[bin] += size }
}

// Adds one core's part of each tier.
fn add_parts(edit parts: List<List<NewTier>>, take tiers: List<NewTier>) {
  claim every galaxy: Galaxy {
    times_in_lists(parts, galaxy)
      == times_in_lists(old parts, galaxy) + times_among(old tiers, galaxy)
  }

  for number, tier in take tiers {
    invariant every galaxy: Galaxy {
      times_in_lists(parts, galaxy)
        == times_in_lists(old parts, galaxy) + times_among((old tiers)[..number], galaxy)
    }

    if number == parts.size { parts.push([]) }
    parts[number].push(tier)
  }
}

// Leaves out those that are empty.
fn tiers_of(take parts: List<List<NewTier>>) -> List<Tier> {
  claim every galaxy: Galaxy {
    result.flat_map(tier => tier.given).count_of(galaxy) == times_in_lists(old parts, galaxy)
  }

  var tiers = List<Tier>()
  for at, some_parts in take parts {
    invariant every galaxy: Galaxy {
      tiers.flat_map(tier => tier.given).count_of(galaxy)
        == times_in_lists((old parts)[..at], galaxy)
    }

    next = Tier(some_parts)
    prove if next.given.first() is some(first) { next.bands.times(first.entry) > 0 }
    if not next.bands.is_empty() { tiers.push(next) }
  }

  tiers
}

pub spec fn Galaxies.position_of(self, entry: Entry) -> Degrees {
  piece = @details.get(entry.address / piece_rows) else return Degrees { ra: 0.0, dec: 0.0 }
  piece.position(entry)
}

pub spec fn Galaxies.error_of(self, address: Address) -> F64 {
  piece = @details.get(address / piece_rows) else return 0.0
  piece.errors.value(address % piece_rows, 0.0)
}

pub inline fn Galaxies.position(self, entry: Entry) -> Degrees {
  claim identical(result, @position_of(entry))
  claim every galaxy in @all() {
    if galaxy.entry == entry {
      is_same(result.ra, galaxy.ra) and is_same(result.dec, galaxy.dec)
    }
  }

  (ra, dec) = (ra_near(entry.spot.x), dec_near(entry.spot.y))
  if @details[entry.address / piece_rows].finer is some(finer) {
    row = entry.address % piece_rows
    return Degrees { ra: finer.ras.get(row, ra), dec: finer.decs.get(row, dec) }
  }

  Degrees { ra: rounded(ra, usual_scale), dec: rounded(dec, usual_scale) }
}

pub inline fn Galaxies.error(self, address: Address) -> F64 {
  claim identical(result, @error_of(address))
  claim every galaxy in @all() {
    if galaxy.entry.address == address { is_same(result, galaxy.error) }
  }

  @details[address / piece_rows].errors.get(address % piece_rows, 0.0)
}

// Starts to fetch the galaxies within so many arcseconds of some spots that go east along a band,
// unless those are too far apart to need most of them.
pub fn Galaxies.prefetch_around(self, spots: [Spot], arcseconds: F64) {
  for tier in @tiers {
    tier.bands.prefetch(spots, circles.steps_in(arcseconds), 16 * spots.size)
  }
}

// Starts to fetch what `prefetch` itself needs.
pub inline fn Galaxies.prefetch_piece(self, address: Address) {
  @details.prefetch(address / piece_rows)
}

// Starts to fetch a galaxy's position and error.
pub inline fn Galaxies.prefetch(self, address: Address) {
  (details, row) = (@details[address / piece_rows], address % piece_rows)
  details.errors.prefetch(row)
  if details.finer is some(finer) {
    finer.ras.prefetch(row)
    finer.decs.prefetch(row)
  }
}

// The first tier has errors of up to 2 arcseconds, and each later one reaches 4 times as far.
inline fn tier_of(error: F64) -> Int {
  var tier = 0, limit = 2.0
  while error > limit {
    tier += 1
    limit *= 4.0
  }

  tier
}
