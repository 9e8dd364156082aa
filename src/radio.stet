// Arranges the radio sources for searching, both where they are and in each shifted copy.
//
// A shift hardly changes the distances between most sources, so one index of those steady ones
// serves every copy. The rest are strays, which have an index for each: those near a pole, and
// those whose errors, or whose hosts' errors, are so large that they're shifted further.
import parallel
import cpu/simd512
import ./bands { Bands, Builder, Entry, Hit, Hits, Tags }
import ./catalog { Source }
import ./circles { Circle, Circles, Cone, Spot }
import ./clearance { Shift, clearance_of, variance_cleared_by }
import ./pair_limits
import ./settings { Settings }
import ./sky { Heading, Point }
import ./variances { single_variance }

// A steady source is shifted by at most this fraction of its distance from the polar axis.
const steady_shift = 0.01

// Radio sources are sparser than galaxies, so their bands are taller, at 10 arcminutes.
const band_height = 21

// A tag is a flux on a logarithmic scale, with 64 to an octave, around the catalog's typical flux.
const tag_count = 1 << (32 - band_height)

// The copies of the catalog, by number: the real one, and then one for each heading.
pub const real = 0
pub const copy_count = 1 + Heading.all.size

pub fn copy_toward(heading: Heading) -> Int { 1 + Int(heading) }

pub fn heading_of(copy_number: Int) -> Heading { Heading.all[copy_number - 1] }

// A core takes a run of sources that are near each other.
pub const run_size = 4096
pub data Run { rows: List<Size>, is_steady: Bool }

// Says where each source goes, and which tag it has.
type Plan {
  settings: Settings,
  least_shifts: List<F64>,  // for each row, or empty if none has one
  steady_dec: F64,
  steady_variance: F64,
  typical_flux: F64,
}

fn Plan.new(sources: [Source], settings: Settings, shifts: [Shift] = []) -> Plan {
  var least_shifts = List.filled(if shifts.is_empty() { 0 } else { sources.size }, 0.0)
  for shift in shifts {
    least_shifts[shift.row] = max(least_shifts[shift.row], shift.distance)
  }

  least_ring = sky.radians(settings.shift) / steady_shift
  fluxes = sources.first_items(15).map(source => source.brightness).sorted_by(flux => flux)
  Plan {
    settings,
    least_shifts,
    steady_dec: if least_ring < 1.0 { least_ring.acos().to_degrees() } else { -1.0 },
    steady_variance: variance_cleared_by(settings.shift),
    typical_flux: fluxes.get(fluxes.size / 2) else 1.0,
  }
}

inline fn Plan.least_shift(self, row: Size) -> F64 {
  if @least_shifts.is_empty() { 0.0 } else { @least_shifts[row] }
}

inline fn Plan.is_steady(self, row: Size, source: Source) -> Bool {
  source.dec.abs() <= @steady_dec
    and single_variance(source, @settings) <= @steady_variance
    and @least_shift(row) <= @settings.shift
}

fn Plan.point(self, row: Size, source: Source, copy_number: Int) -> Point {
  if copy_number == real { return source.point() }
  clearance = max(clearance_of(single_variance(source, @settings)), @least_shift(row))
  source.point().moved(heading_of(copy_number), max(@settings.shift, clearance))
}

// A greater flux never has a lower tag. The first and last tags have all that are far from typical.
inline fn Plan.tag(self, flux: F64) -> i32 {
  (i32(flux.bits() >> 46) - i32(@typical_flux.bits() >> 46) + tag_count / 2).clamp(0, tag_count - 1)
}

// Returns the tags that a flux may have if it's similar to this one.
inline fn Plan.possible_tags(self, flux: F64) -> Tags {
  fluxes = pair_limits.possibly_similar(flux, @settings)
  Tags { low: @tag(fluxes.low), high: @tag(fluxes.high) }
}

// Returns the tags whose fluxes are all similar to this one. The tag at each end of the range is
// left out, since it may also have fluxes that are outside it.
inline fn Plan.sure_tags(self, flux: F64) -> Tags {
  fluxes = pair_limits.surely_similar(flux, @settings)
  Tags { low: @tag(fluxes.low) + 1, high: @tag(fluxes.high) - 1 }
}

pub type Radio {
  pub readonly sources: [Source],
  plan: Plan,
  steady: Bands,
  strays: List<Bands>,  // for each copy
  pub readonly runs: List<Run>,
}

// What one core adds to each index.
type Builders { steady: Builder, strays: List<Builder> }

pub fn Radio.new(sources: [Source], settings: Settings, shifts: [Shift] = []) -> Radio {
  plan = Plan(sources, settings, shifts)
  share = max(sources.size / 4 + 1, run_size)
  parts = parallel.filled_by(sources.size.ceil_div(share), part => {
    var steady = Builder(band_height), strays = List.filled(copy_count, Builder(band_height))
    for at, source in sources.chunk_up_to(part, share) {
      (tag, address) = (u32(plan.tag(source.brightness)), part * share + at)
      if plan.is_steady(address, source) {
        steady.add(Entry { spot: Spot(source.ra, source.dec), tag, address })
        continue
      }

      for copy_number in 0..copy_count {
        point = plan.point(address, source, copy_number)
        strays[copy_number].add(Entry { spot: Spot(point.ra, point.dec), tag, address })
      }
    }

    Builders { steady, strays }
  })

  var steady_parts = List<Builder>(), stray_parts = List.filled(copy_count, List<Builder>())
  for part in take parts {
    steady_parts.push(take part.steady)
    for copy_number, builder in take part.strays { stray_parts[copy_number].push(builder) }
  }

  steady = Bands(band_height, steady_parts)
  var strays = List<Bands>()
  for builders in take stray_parts { strays.push(Bands(band_height, builders)) }

  // A small catalog has shorter runs, so that there are some for every core.
  size = (sources.size / 64).clamp(16, run_size)
  var runs = List<Run>()
  for rows in take steady.runs(size) { runs.push(Run { rows, is_steady: true }) }
  for rows in take strays[real].runs(size) { runs.push(Run { rows, is_steady: false }) }
  Radio { sources, plan, steady, strays, runs }
}

pub fn Radio.settings(self) -> read Settings { @plan.settings }

pub fn Radio.point(self, row: Size, copy_number: Int) -> Point {
  @plan.point(row, @sources[row], copy_number)
}

// The rows are in no order, so this fetches ahead.
pub fn Radio.sources_at(self, rows: [Size]) -> List<Source> {
  for row in rows { @sources.prefetch(row) }
  rows.map(row => @sources[row])
}

// Returns the doubt in a circle around where a steady source really is, if it's to have the steady
// sources that are near it in any copy. It may be up to five shifts in radius. Within that, a shift
// stretches or shears the sky by less than 1.2 times its length over the distance from the polar
// axis.
inline fn Radio.doubt(self, home: Point) -> F64 {
  2.0 * sky.radians(@plan.settings.shift) / home.ring()
}

// Returns a circle that has the real places of the steady sources near any point of a copy.
fn Radio.loose_circle(self, point: Point, squared_chord: F64, copy_number: Int) -> Circle {
  shift = if copy_number == real { 0.0 } else { sky.radians(@plan.settings.shift) }
  Circle { ..Circle(point, (squared_chord.sqrt() + shift).powi(2)), inner: -1.0 }
}

// Two sources that may be similar and near enough to be a pair: one by its position in a batch, and
// the other by its row.
pub data Couple { at: Size, row: Size }

// Returns the couples of a batch of steady sources with others that are steady, for every copy.
// They are given where they really are, and each couple is found from just one of its ends.
pub simd fn Radio.steady_couples(
  self,
  rows: [Size],
  points: [Point],
  squared_chord: F64,
) -> List<Couple> {
  simd512.enable()
  var couples = List<Couple>(), circles = Circles(), hits = Hits()
  circles.fill(points, center => Cone { center, squared_chord, doubt: @doubt(center) })
  @steady.find_hits(circles, edit hits)
  for Hit { circle: at, entry } in hits.list {
    if entry.address > rows[at]
        and @plan.possible_tags(@sources[rows[at]].brightness).has(entry.tag) {
      couples.push(Couple { at, row: entry.address })
    }
  }

  couples
}

// Returns the rest of one copy's couples: those of a batch of strays, which are given where they
// are in that copy.
pub simd fn Radio.stray_couples(
  self,
  rows: [Size],
  points: [Point],
  squared_chord: F64,
  copy_number: Int,
) -> List<Couple> {
  simd512.enable()
  var couples = List<Couple>()
  for at, point in points {
    tags = @plan.possible_tags(@sources[rows[at]].brightness)
    @strays[copy_number].each_near(Circle(point, squared_chord), entry => {
      if entry.address > rows[at] and tags.has(entry.tag) {
        couples.push(Couple { at, row: entry.address })
      }
    })

    if @steady.is_empty() { continue }
    @steady.each_near(@loose_circle(point, squared_chord, copy_number), entry => {
      if tags.has(entry.tag) { couples.push(Couple { at, row: entry.address }) }
    })
  }

  couples
}

// Counts the other sources of a copy that are similar to one and in a circle around it, of up to
// five shifts in radius. The point is where it is in that copy.
pub simd fn Radio.count_similar(
  self,
  row: Size,
  point: Point,
  squared_chord: F64,
  copy_number: Int,
) -> Int {
  simd512.enable()
  source = @sources[row]
  (possible, sure) = (@plan.possible_tags(source.brightness), @plan.sure_tags(source.brightness))
  var count = -1
  for is_steady in [true, false] {
    bands = if is_steady { @steady } else { @strays[copy_number] }
    if bands.is_empty() { continue }
    circle = if not is_steady or copy_number == real {
      Circle(point, squared_chord)
    } else if @plan.is_steady(row, source) {
      home = source.point()
      Circle(home, squared_chord, @doubt(home))
    } else {
      @loose_circle(point, squared_chord, copy_number)
    }

    count += bands.count_tagged(circle, possible, sure, entry => {
      pair_limits.are_similar(source, @sources[entry.address], @plan.settings)
        and point.squared_chord(@point(entry.address, copy_number)) <= squared_chord
    })
  }

  count
}
