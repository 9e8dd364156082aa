// Weighs the radio sources one at a time, and then the pairs of them that could be one galaxy's
// lobes.
import math { tau }
import parallel
import cpu/simd512
import ./bands { Bands, Builder, Entry }
import ./circles { Circle, Spot }
import ./catalog { Source }
import ./galaxies { Galaxies }
import ./search { Candidate, Lists, Search, Target }
import ./hosts { Hosts }
import ./settings { Settings }
import ./sky { Point }

// There's about one pair of lobes for every ten radio sources.
const pairs_per_source = 0.1

// Lobes are lopsided, so their host misses the midpoint by about this fraction of their span.
const lopsidedness = 0.05

// Radio crowding is measured over this many times the longest span.
const field_spans = 10.0

// Radio sources are sparser than galaxies, so their bands are taller, at 10 arcminutes.
const band_height = 21

// A core takes a run of sources that are near each other, and searches for a batch of them at a
// time.
const run_size = 4096
const batch_size = 128

pub type Radio {
  sources: [Source],
  bands: Bands,
  runs: List<List<Size>>,
  settings: Settings,
  pub readonly singles: Singles,
}

// The candidates of each source by itself.
pub type Singles { blocks: List<Lists> }

pub inline fn Singles.get(self, row: Int) -> [Candidate] {
  @blocks[row / run_size].get(row % run_size)
}

pub fn Radio.new(sources: [Source], galaxies: Galaxies, settings: Settings) -> Radio {
  share = sources.size / 8 + 1
  bands = Bands(band_height, parallel.filled_by(sources.size.ceil_div(share), part => {
    var builder = Builder(band_height)
    for at, source in sources.chunk_up_to(part, share) {
      builder.add(Entry { spot: Spot(source.ra, source.dec), tag: 0, address: part * share + at })
    }

    builder
  }))

  runs = bands.runs(run_size)
  found = parallel.map(runs, rows => search_run(sources, rows, galaxies, settings))
  var slots = List.filled(sources.size, 0)
  for number, rows in runs {
    for at, row in rows { slots[row] = number * run_size + at }
  }

  blocks = parallel.map(slots.chunks(run_size).list(), some_slots => {
    var lists = Lists()
    parts = some_slots.map(slot => found[slot / run_size].get(slot % run_size))
    lists.reserve(parts.size, parts.sum(part => part.size))
    for at, part in parts {
      if parts.get(at + 16) is some(later) { later.prefetch(0) }
      lists.push(part)
    }

    lists
  })

  Radio { sources, bands, runs, settings, singles: Singles { blocks } }
}

simd fn search_run(
  sources: [Source],
  rows: [Size],
  galaxies: Galaxies,
  settings: Settings,
) -> Lists {
  simd512.enable()
  var search = Search(galaxies), lists = Lists()
  for batch in rows.chunks(batch_size) {
    some_sources = batch.map(row => sources[row])
    galaxies.prefetch_around(
      some_sources.map(source => Spot(source.ra, source.dec)),
      settings.field,
    )
    search.run(some_sources.map(source => single_target(source, settings)))
    for at in 0..batch.size { lists.push(search.found.get(at)) }
  }

  lists
}

pub inline fn single_target(source: Source, settings: Settings) -> Target {
  Target { point: source.point(), variance: source.variance() + frame_variance(settings) }
}

fn pair_target(a: Source, b: Source, settings: Settings) -> Target {
  lopsided = lopsidedness * lopsidedness * a.point().squared_chord(b.point())
  Target {
    point: a.point().midpoint(b.point()),
    variance: (a.variance() + b.variance()) / 4.0 + lopsided + frame_variance(settings),
  }
}

fn frame_variance(settings: Settings) -> F64 { sky.radians(settings.systematic).powi(2) }

// Two sources that may be lobes, and the candidates at their midpoint. The odds are that they're a
// pair rather than unrelated.
pub data Link { first: Size, second: Size, midpoint: Point, candidates: List<Candidate>, odds: F64 }
  where first < second

// Returns a link for every two similar sources whose midpoint probably has a host, in order of
// rows.
pub fn Radio.links(self, galaxies: Galaxies, hosts: Hosts) -> List<Link> {
  if @settings.pair_span == 0.0 { return [] }

  var links = List<Link>()
  for found in take parallel.map(@runs.flatten(), row => @links_from(row, galaxies, hosts)) {
    links.append(found)
  }

  links.sort_by(link => (link.first, link.second))
  links
}

// Each pair is tried once, from its brighter source.
fn Radio.links_from(self, row: Size, galaxies: Galaxies, hosts: Hosts) -> List<Link> {
  source = @sources[row]
  var links = List<Link>(), density: F64? = none, search = Search(galaxies)
  for other in @similar_within(row, sky.squared_chord_of(@settings.pair_span)) {
    if (@sources[other].brightness, other) > (source.brightness, row) { continue }
    target = pair_target(source, @sources[other], @settings)
    search.run([target])
    candidates = search.found.get(0)
    if hosts.weight_of_any(candidates) <= hosts.weight_of_none() { continue }

    neighbor_density = density else @similar_density(row)
    density = neighbor_density
    prior_odds = pairs_per_source * @partner_density(source, @sources[other]) / neighbor_density
    apart = weight_apart(@singles.get(row), @singles.get(other), hosts)
    links.push(Link {
      first: min(row, other),
      second: max(row, other),
      midpoint: target.point,
      odds: prior_odds * hosts.total_weight(candidates) / apart,
      candidates,
    })
  }

  links
}

// Returns the other sources in a circle whose flux is close enough to this one's.
simd fn Radio.similar_within(self, row: Size, squared_chord: F64) -> List<Int> {
  (flux, point) = (@sources[row].brightness, @sources[row].point())
  var rows = List<Int>()
  @bands.each_near(Circle(point, squared_chord), entry => {
    other = @sources[entry.address]
    is_similar = max(flux, other.brightness) <= @settings.pair_ratio * min(flux, other.brightness)
    if entry.address != row and is_similar and point.squared_chord(other.point()) <= squared_chord {
      rows.push(entry.address)
    }
  })

  rows
}

// Returns the similar sources per steradian. Bright ones are rare, so they seldom meet by chance.
fn Radio.similar_density(self, row: Size) -> F64 {
  field = field_spans * field_spans * sky.squared_chord_of(@settings.pair_span)
  F64(@similar_within(row, field).size) / sky.area_within(field)
}

// Returns how likely a lobe's partner is to be just where b is, per steradian, if all spans up to
// the longest are equally likely. A span that's less than its own error can't be told from that
// error.
fn Radio.partner_density(self, a: Source, b: Source) -> F64 {
  error = (a.variance() + b.variance() + frame_variance(@settings)).sqrt()
  span = max(a.point().squared_chord(b.point()).sqrt(), error)
  1.0 / (tau * span * max(sky.radians(@settings.pair_span), error))
}

// Returns the weight of every way for two sources to be unrelated: each has its own galaxy, or
// none. One galaxy that both of them fit is no sign of that. Both lists are in the catalog's order.
fn weight_apart(a: [Candidate], b: [Candidate], hosts: Hosts) -> F64 {
  b_total = hosts.total_weight(b)
  var total = hosts.weight_of_none() * b_total
  for candidate in a {
    at = b.partition_point(other => other.galaxy < candidate.galaxy)
    shared = if b.get(at) is some(other) and other.galaxy == candidate.galaxy {
      hosts.weight(other)
    } else {
      0.0
    }

    // Rounding can lose the weight of none beside a huge shared weight.
    total += hosts.weight(candidate) * max(b_total - shared, hosts.weight_of_none())
  }

  total
}
