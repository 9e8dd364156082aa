import random
import ./catalog { Source }
import ./fixtures { Place, galaxies_of, offset, scattered, source_at }
import ./galaxies { bin_of }
import ./radio { Radio, copy_count }
import ./sky { Heading, Point }
import ./sweep

fn links_of(sources: [Source], optical: [Source], settings: Settings = Settings {}) -> List<Link> {
  galaxies = galaxies_of(optical, settings.field)
  hosts = Hosts.guess(galaxies.bin_sizes)
  joined(sweep.real_copy(Radio(sources, settings), galaxies, hosts))
}

fn lobes(center: Point, span: F64, flux_ratio: F64 = 1.0) -> List<Source> {
  [
    source_at(offset(center, 0.0, span / 2.0), 1.0, 10.0),
    source_at(offset(center, 0.0, -span / 2.0), 1.0, 10.0 * flux_ratio),
  ]
}

test "two lobes are linked through their galaxy, even across a pole or longitude 0" {
  center = each(Place.all).point()
  [link] =
    links_of(lobes(center, 40.0, each(0.25, 1.0, 4.0)), [source_at(center)]) else panic("one link")
  expect link.first == 0 and link.second == 1 and link.odds > 100.0
  expect sky.arcseconds_of(Point(link.midpoint.ra, link.midpoint.dec).squared_chord(center)) < 1e-6
  expect link.candidates.map(candidate => candidate.galaxy) == [0]
}

test "there's no link without similar fluxes, a short enough span and a galaxy between" {
  center = Place.ordinary.point()
  host = [source_at(center)]
  expect links_of(lobes(center, 40.0, each(0.24, 4.01)), host).is_empty()
  expect links_of(lobes(center, 60.1), host).is_empty()
  expect links_of(lobes(center, 40.0), [source_at(offset(center, 15.0, 0.0))]).is_empty()
  expect links_of(lobes(center, 0.0), host, Settings { pair_span: 0.0 }).is_empty()
}

test "the odds are against a pair whose sources each have a galaxy of their own" {
  center = Place.ordinary.point()
  sources = lobes(center, 40.0)
  optical = [source_at(center)] + sources.map(source => source_at(source.point()))
  expect links_of(sources, optical)[0].odds < 0.1
}

test "the odds favor a pair of sources on top of one galaxy, even with no errors" {
  center = Place.ordinary.point()
  source = source_at(center, each(0.0, 1.0))
  settings = Settings { systematic: each(1e-6, 0.1), field: each(120.0, 648_000.0) }
  odds = links_of([source, source], [source_at(center)], settings)[0].odds
  expect odds > 100.0 and odds.is_finite()
}

test "the odds fall where similar radio sources are common" {
  center = Place.ordinary.point()
  pair = lobes(center, 40.0)
  crowd =
    List.filled_by(4, step => source_at(offset(center, 100.0 * F64(step + 1), 0.0), 1.0, 10.0))
  alone = links_of(pair, [source_at(center)])[0].odds
  expect (alone / links_of(pair + crowd, [source_at(center)])[0].odds).is_near(5.0, 1e-9)
}

// Weighs every galaxy at the midpoint of two places whose errors are an arcsecond, with no search.
fn host_odds(a: Point, b: Point, optical: [Source], hosts: Hosts, settings: Settings) -> F64 {
  midpoint = sky.points_toward([a.plus(b)])[0]
  variance = sky.radians(1.0).powi(2) * (0.5 + 0.01) + 0.0025 * a.squared_chord(b)
  field = sky.squared_chord_of(settings.field)
  neighbors = optical.count(source => midpoint.squared_chord(source.point()) <= field)
  var total = 0.0
  for galaxy, source in optical {
    squared_chord = midpoint.squared_chord(source.point())
    if squared_chord > 25.0 * variance { continue }
    density = (-squared_chord / (2.0 * variance)).exp() / (tau * variance)
    closeness = density * sky.area_within(field) / F64(neighbors)
    bin = bin_of(source.brightness)
    total += hosts.weight(Candidate { galaxy, squared_chord, bin, closeness })
  }

  total / hosts.weight_of_none()
}

// Each copy's midpoint has a few galaxies about four errors away, so its odds are on either side of
// the limit, and may pass it only when they're added up.
test "in every copy, a midpoint counts just if its odds are at least 1 to 4" (
  place: Place,
  seed: u32,
) {
  var rng = random.new(seed)
  settings = Settings { confidence: each(0.7, 0.999) }
  span = 5.0 + 50.0 * rng.float()
  sources = lobes(scattered(edit rng, place.point(), 300.0), span)
  radio = Radio(sources, settings)
  ends = List.filled_by(copy_count, number => (radio.point(0, number), radio.point(1, number)))
  var optical = List<Source>()
  for (a, b) in ends {
    for heading in Heading.all[..1 + rng.below(4)] {
      distance = (3.6 + rng.float()) * (0.05 * span).hypot(0.7)
      point = sky.points_toward([a.plus(b)])[0].moved(heading, distance)
      optical.push(source_at(point, brightness: 19.0 + 2.0 * rng.float()))
    }
  }

  galaxies = galaxies_of(optical)
  hosts = Hosts.guess(galaxies.bin_sizes)
  found = sweep.all_copies(radio, galaxies, hosts)
  shifted = found.shifted.map(one => one.runs.map(run => run.links))
  expect 1 + shifted.size == copy_count
  for number, parts in [found.real] + shifted {
    (a, b) = ends[number]
    counts = a.squared_chord(b) <= sky.squared_chord_of(settings.pair_span)
      and host_odds(a, b, optical, hosts, settings) >= 0.25
    expect joined(parts).size == Int(counts)
  }
}

// Reads so many times a power of ten from its decimal text, as from a catalog or an option.
fn written(digits: Int, exponent: Int) -> F64 {
  "{digits}e{exponent}".to_float() else panic("not a number")
}

const steps_per_degree = 10_000_000

// Returns two places that are exactly so many steps apart as written: along a meridian, along the
// equator, across longitude 0 or across a pole.
fn steps_apart(edit rng: random.Rng, steps: Int) -> List<Point> {
  (quarter, turn) = (90 * steps_per_degree, 360 * steps_per_degree)
  (ra, dec) = (rng.below(turn), rng.below(2 * quarter - steps) - quarter)
  (part, pole) = (rng.below(steps), 2 * rng.below(2) - 1)
  ends = match rng.below(4) {
    0 => [(ra, dec), (ra, dec + steps)]
    1 => [(ra, 0), ((ra + steps) % turn, 0)]
    2 => [(turn - part, 0), (steps - part, 0)]
    else => [
      (ra, pole * (quarter - part)),
      ((ra + turn / 2) % turn, pole * (quarter - steps + part)),
    ]
  }

  ends.map(((x, y)) => Point(written(x, -7), written(y, -7)))
}

test "both limits include their edges and no more, anywhere and in any unit of flux" (seed: u32) {
  var rng = random.new(seed)
  steps = 1 + rng.below(1 << rng.below(30))
  (flux, unit, percent) = (1 + rng.below(9999), rng.below(600) - 300, 101 + rng.below(2000))
  [a, b] = steps_apart(edit rng, steps) else panic("two places")
  var sources = [
    source_at(a, brightness: written(100 * flux, unit)),
    source_at(b, brightness: written(percent * flux, unit)),
  ]
  rng.shuffle(edit sources)

  // A limit may fall short by a microarcsecond, of which a step has 360, or by a billionth.
  (microarcseconds, billionths, count) = each((0, 0, 1), (1, 0, 0), (0, 1, 0))
  pair_span = written(360 * steps - microarcseconds, -6)
  pair_ratio = written(percent * (1_000_000_000 - billionths), -11)
  settings = Settings { pair_span, pair_ratio, shift: 2.0 * pair_span }
  host = source_at(sky.points_toward([a.plus(b)])[0])
  expect links_of(sources, [host], settings).size == count
}

test "sources at exactly the ratio count as similar, in any unit of flux" (seed: u32) {
  var rng = random.new(seed)
  (flux, unit, tenths) = (1 + rng.below(999), rng.below(600) - 300, 10 + rng.below(90))
  (low, high) = (written(100 * flux, unit), written(tenths * tenths * flux, unit))
  middle = written(10 * tenths * flux, unit)
  center = each(Place.ordinary, Place.north_pole).point()
  pair = lobes(center, 40.0).map(lobe => Source { ..lobe, brightness: middle })
  others = [low, high].map(brightness => source_at(offset(center, 300.0, 0.0), 1.0, brightness))
  (host, settings) = ([source_at(center)], Settings { pair_ratio: written(tenths, -1) })
  alone = links_of(pair, host, settings)[0].odds
  expect (alone / links_of(pair + others, host, settings)[0].odds).is_near(3.0, 1e-9)
}

test "lobes at exactly the ratio are linked even if their fluxes are too tiny to keep their digits" {
  center = each(Place.ordinary, Place.north_pole).point()
  (flux, unit, ratio) = (each(5, 7, 13), each(-324..=-308), each(3, 1_000_000_000_000_000))
  var sources = lobes(center, 40.0)
  (sources[0].brightness, sources[1].brightness) =
    (written(flux, unit), written(flux * ratio, unit))
  if each(false, true) { sources.reverse() }
  links = links_of(sources, [source_at(center)], Settings { pair_ratio: F64(ratio) })
  expect links.size == 1 and links[0].odds.is_finite()
}

test "a link's odds are finite even if its span is all margin" {
  center = each(Place.all).point()
  settings = Settings { pair_span: each(1e-300, 1e-9) }
  links = links_of(lobes(center, 5e-8), [source_at(center)], settings)
  expect links.size == 1 and links[0].odds.is_finite()
}
