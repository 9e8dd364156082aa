import random
import ./fixtures { Place, galaxies_of, offset, scattered, source_at }
import ./plain { Circle, Shapes }
import ./sky { Heading }

// Sources at these offsets from a place, in arcseconds north and east.
fn around(place: Place, offsets: [(F64, F64)], error: F64 = 0.0) -> List<Source> {
  offsets.map(((north, east)) => source_at(offset(place.point(), north, east), error))
}

fn run_on(sources: [Source], optical: [Source], settings: Settings) -> Outcome {
  run(sources, galaxies_of(optical, settings.field), settings)
}

fn statuses(found: Outcome) -> List<Status> {
  matches = found.matches
  matches.groups.map(group => matches.status(group, matches.chances(group), Settings {}))
}

test "two galaxies that fit equally well are ambiguous, and both are listed" {
  place = each(Place.all)
  found =
    run_on(around(place, [(0.0, 0.0)], 1.0), around(place, [(1.0, 0.0), (0.0, -1.1)]), Settings {})
  expect statuses(found) == [:ambiguous]
  expect found.matches.chances(found.matches.groups[0]).galaxies.map(chance => chance.galaxy)
    == [0, 1]
}

test "a galaxy that's a match in an empty field is not one in a crowd" {
  place = each(Place.all)
  sources = around(place, [(0.0, 0.0)], 1.0)
  galaxy = around(place, [(3.0, 0.0)])
  crowd = around(place, List.filled_by(100, step => (10.0 + F64(step), 0.0)))
  expect statuses(run_on(sources, galaxy, Settings {})) == [:matched]
  expect statuses(run_on(sources, galaxy + crowd, Settings {})) == [:ambiguous]
}

test "a core and its lobes all name their galaxy" {
  place = each(Place.all)
  sources = around(place, [(20.0, 0.0), (0.0, 0.0), (-20.0, 0.0)], 1.0)
  found = run_on(sources, around(place, [(0.0, 0.0)]), Settings {})
  expect found.matches.groups == [:pair(0, 2, 0), :single(1)]
  expect statuses(found) == [:matched, :matched]
}

test "a lobe with two equally good partners makes them all ambiguous" {
  place = each(Place.all)
  sources = around(place, [(0.0, 0.0), (50.0, 0.0), (0.0, 51.0)], 1.0)
  found = run_on(sources, around(place, [(25.0, 0.0), (0.0, 25.5)]), Settings {})
  expect found.matches.groups == [:pair(0, 1, 0), :single(2)]
  expect statuses(found) == [:ambiguous, :ambiguous]
  expect found.matches.other_pairing_galaxy(found.matches.groups[0]) == 1
    and found.matches.other_pairing_galaxy(found.matches.groups[1]) == 1
}

test "four sources that pair equally well in two ways are ambiguous" {
  place = each(Place.all)
  corners = around(place, [(35.0, 0.0), (0.0, 35.0), (-35.0, 0.0), (0.0, -35.0)], 1.0)
  sides = List.filled_by(4, at => corners[at].point().plus(corners[(at + 1) % 4].point()))
  between = sky.points_toward(sides).map(point => source_at(point))
  expect statuses(run_on(corners, between, Settings {})) == [:ambiguous, :ambiguous]
}

test "the inner lobes of two doubles in a line aren't matched to a galaxy between them" {
  sources = around(:ordinary, [(0.0, 0.0), (50.0, 0.0), (70.0, 0.0), (120.0, 0.0)], 1.0)
  found = run_on(sources, around(:ordinary, [(25.0, 0.0), (60.0, 0.0), (95.0, 0.0)]), Settings {})
  expect statuses(found) == [:ambiguous, :ambiguous, :ambiguous]
  expect found.matches.other_pairing_galaxy(found.matches.groups[0]) == 0
    and found.matches.other_pairing_galaxy(found.matches.groups[2]) == 2
}

test "a pair whose lobe may have a galaxy of its own names that galaxy too" {
  sources = around(:ordinary, [(20.0, 0.0), (-20.0, 0.0)], 1.0)
  found = run_on(sources, around(:ordinary, [(0.0, 0.0), (-20.0, 0.0)]), Settings {})
  expect found.matches.groups == [:pair(0, 1, 0)]
    and found.matches.other_pairing_galaxy(found.matches.groups[0]) == 1
}

test "if a pair's lobes have equally good galaxies of their own, it names the earlier" {
  sources = around(:origin, [(20.0, 0.0), (-20.0, 0.0)], 1.0)
  optical = around(:origin, [(0.0, 0.0), (-23.0, 0.0), (23.0, 0.0)])
  found = run_on(sources, optical, Settings {})
  expect found.matches.groups == [:pair(0, 1, 0)]
    and found.matches.other_pairing_galaxy(found.matches.groups[0]) == 1
}

// The sky is mirrored in the equator, so each galaxy ties with its twin wherever both are in reach.
test "of galaxies that tie, a row names the earlier, however the catalogs are ordered" (seed: u32) {
  var rng = random.new(seed)
  lobe = 25.0 * rng.float()
  var sources = around(:origin, [(lobe, 0.0), (-lobe, 0.0), (0.0, 50.0)], 1.0)
  var optical = List<Source>()
  for (north, east) in [(rng.float(), 0.0), (lobe + 4.0 * rng.float(), 0.0), (rng.float(), 50.0)] {
    [galaxy] = around(:origin, [(north, east)]) else panic("one galaxy")
    optical.extend([galaxy, Source { ..galaxy, dec: -galaxy.dec }])
  }

  rng.shuffle(edit sources)
  rng.shuffle(edit optical)
  found = run_on(sources, optical, Settings { pair_span: 50.0 })
  for group in found.matches.groups {
    if group is :single(row) and sources[row].dec != 0.0 { continue }
    best = found.matches.chances(group).galaxies.first()?.galaxy
    for named in [best, found.matches.other_pairing_galaxy(group)] {
      row = named else continue
      expect not optical[..row].has(Source { ..optical[row], dec: -optical[row].dec })
    }
  }
}

test "the false match rate counts the galaxies that shifted sources land on" {
  place = each(Place.all)
  sources = around(place, [(0.0, 0.0)], 1.0)
  host = around(place, [(0.0, 0.0)])
  expect run_on(sources, host, Settings {}).totals.false_match_rate() == 0.0
  expect run_on(sources, [], Settings {}).totals.false_match_rate() is none

  bystander = source_at(sources[0].point().moved(each(Heading.all), 120.0))
  expect run_on(sources, host + [bystander], Settings {}).totals.false_match_rate() == 0.25
}

test "shifted lobes can make a false pair" {
  sources = around(:ordinary, [(20.0, 0.0), (-20.0, 0.0)], 1.0)
  found = run_on(sources, around(:ordinary, [(0.0, 0.0), (0.0, 120.0)]), Settings {})
  expect found.totals.statuses.matched == 1 and found.totals.matched_after_shift() == 0.25
}

test "a midpoint with a doubtful host is a rival, where the sources are and once shifted" {
  sources = around(:origin, [(18.0, 0.0), (-18.0, 0.0)], 1.0)
  east = each(0.0, 120.0, -120.0)
  (own, doubtful) = (around(:origin, [(21.8, east)]), around(:origin, [(0.0, east + 8.1)]))
  for (optical, count) in [(own, 1.0), (own + doubtful, 0.0)] {
    found = run_on(sources, optical, Settings {})
    expect F64(found.totals.statuses.matched) + 4.0 * found.totals.matched_after_shift() == count
  }
}

// The galaxy's probability is below any confidence, but each of its rivals is far behind.
test "a near galaxy is accepted for a single or a pair, where the sources are and once shifted" {
  (norths, rival) = each(([0.0][..], 2.0), ([10.0, -10.0][..], 2.4))
  sources = around(:origin, norths.map(north => (north, 0.0)), 1.0)
  east = each(0.0, 120.0, -120.0)
  optical = around(:origin, [(0.5, east)] + List.filled(10, (0.0, east + rival)))
  twin = around(:origin, [(-0.5, east)])
  (galaxies, accept_within, count) =
    each((optical, 0.5, 1.0), (optical, 0.499, 0.0), (optical + twin, 0.5, 0.0))
  found = run_on(sources, galaxies, Settings { accept_within })
  expect F64(found.totals.statuses.matched) + 4.0 * found.totals.matched_after_shift() == count
}

test "a source with a large error is shifted clear of its own host" {
  found =
    run_on(around(:ordinary, [(0.0, 0.0)], 100.0), around(:ordinary, [(0.0, 0.0)]), Settings {})
  expect found.totals.statuses.matched == 1 and found.totals.matched_after_shift() == 0.0
}

test "a source is shifted clear of a host with a large error, however short --shift is" {
  place = each(Place.all)
  (error, settings) = each(
    (1.0, Settings { pair_span: 0.0, shift: 0.0 }),
    (5.0, Settings { pair_span: 2.0, shift: 4.0 }),
    (60.0, Settings { field: 3000.0 }),
  )
  host = around(place, [(each(0.0, 2.0) * error, 0.0)], error)
  found = run_on(around(place, [(0.0, 0.0)], 0.1), host, settings)
  expect found.totals.statuses.matched == 1 and found.totals.matched_after_shift() == 0.0
}

test "a source that's shifted further can still land on a galaxy" {
  sources = around(:ordinary, [(0.0, 0.0)], 0.1)
  optical = around(:ordinary, [(0.0, 0.0), (10.0, 0.0)], 1.0)
  expect run_on(sources, optical, Settings { pair_span: 0.0, shift: 0.0 }).totals.false_match_rate()
    == 0.25
}

test "a galaxy that could be anywhere doesn't shift the sources off the survey" {
  sources = around(:ordinary, [(0.0, 0.0)], 1.0)
  vague = around(:ordinary, [(0.0, 500.0)], each(1000.0, 648_000.0))
  optical = around(:ordinary, [(0.0, 0.0), (120.0, 0.0)]) + vague
  expect run_on(sources, optical, Settings {}).totals.false_match_rate() == 0.25
}

type Count = Int where 0 <= it <= 12
type Scale = Int where -30 <= it <= 19

test "any sky can be matched, however tiny or huge its distances and errors" (
  place: Place,
  seed: u32,
  radio_count: Count,
  optical_count: Count,
  spread: Scale,
  error: Scale,
  settings: Settings,
) {
  var rng = random.new(seed)
  sources = List.filled_by(radio_count + optical_count, _ => {
    point = scattered(edit rng, place.point(), 2.0.powi(spread))
    source_at(point, 2.0.powi(error) * rng.float(), 1.0 + 9.0 * rng.float())
  })

  var rows = List<Int>()
  for group in run_on(sources[..radio_count], sources[radio_count..], settings).matches.groups {
    match group {
      :single(row) => rows.push(row)
      :pair(first, second, _) => rows.extend([first, second])
    }
  }

  expect rows.sorted() == List.filled_by(radio_count, row => row)
}

// There's a hole of an arcsecond at each hidden place.
fn run_masked(sources: [Source], optical: [Source], hidden: [Source]) -> Outcome {
  circles = hidden.map(source => Circle { center: source.point(), radius: 1.0 })
  run(sources, galaxies_of(optical, 120.0, Shapes { circles }), Settings {})
}

test "an uncovered source has no candidates or bystanders, and teaches nothing about hosts" {
  place = each(Place.all)
  (seen, hidden) = (around(place, [(1000.0, 0.0)], 1.0), around(place, [(0.0, 0.0)], 1.0))
  optical = around(place, [(1000.0, 0.0), (2.0, 0.0), (20.0, 0.0)])
  found = run_masked(hidden + seen, optical, hidden)
  expect statuses(found) == [:uncovered, :matched] and found.totals.bystanders.real == 0
  expect found.totals.statuses == StatusCounts { matched: 1, uncovered: 1 }
  expect found.matches.hosts == run_on(seen, optical, Settings {}).matches.hosts
}

test "a pair needs its midpoint covered, and an uncovered lobe weighs 1 apart" {
  place = each(Place.all)
  (sources, host) = (around(place, [(20.0, 0.0), (-20.0, 0.0)], 1.0), around(place, [(0.0, 2.0)]))
  expect statuses(run_masked(sources, host, around(place, [(0.0, 0.0)])))
    == [:unmatched, :unmatched]

  prior_odds = [0, 1, 2].map(hidden => {
    found = run_masked(sources, host, sources[..hidden])
    expect statuses(found) == [:matched]
    (link, hosts) = (found.matches.links[0], found.matches.hosts)
    link.odds * hosts.weight_of_none().powi(2 - hidden) / hosts.total_weight(link.candidates)
  })

  expect prior_odds.all(odds => odds.is_near(prior_odds[0], 1e-9))
}

fn landings(source: Source) -> List<Source> {
  Heading.all.map(heading => source_at(source.point().moved(heading, 120.0)))
}

test "the false match rate counts only the shifted sources that land on covered sky" {
  sources = around(each(Place.all), [(0.0, 0.0)], 1.0)
  (hidden, rate): (Int, F64?) = each((0, 0.25), (2, 0.5), (3, 1.0), (4, none))
  shifted = landings(sources[0])
  found = run_masked(sources, [sources[0], shifted[3]], shifted[..hidden])
  expect found.totals.covered_sources == CoveredSources { real: 1, shifted: 4 - hidden }
  expect found.totals.false_match_rate() == rate
}

test "with no covered source there's no false match rate, even if a pair is matched" {
  sources = around(:ordinary, [(20.0, 0.0), (-20.0, 0.0)], 1.0)
  found = run_masked(sources, around(:ordinary, [(0.0, 0.0)]), sources)
  expect found.totals.statuses.matched == 1
    and found.totals.covered_sources.shifted == 8
    and found.totals.false_match_rate() is none
}

test "bystanders that are lost to uncovered sky give no warning, but others do" {
  sources = around(:ordinary, [(0.0, 0.0)], 1.0)
  (hidden, kept, warns) = each((0, 100, true), (3, 75, false), (3, 74, true), (4, 0, false))
  optical = around(:ordinary, List.filled(100, (10.0, 0.0)) + List.filled(kept, (10.0, -120.0)))
  found = run_masked(sources, optical, landings(sources[0])[..hidden])
  expect (found.totals.warning() is not none) == warns
}

// What a radio survey can see of an object, and how many times that counts in `host_fraction`.
// Nothing shows that two lobes belong together if they have no visible host.
table Object   | sources: Int | hidden: Int | has_host: Bool | counts: Int {
  compact      | 1            | 0           | true           | 1
  blank        | 1            | 0           | false          | 1
  unobserved   | 1            | 1           | false          | 0
  double       | 2            | 0           | true           | 1
  hidden_lobe  | 2            | 1           | true           | 1
  hidden_lobes | 2            | 2           | true           | 1
  blank_double | 2            | 0           | false          | 2
}

test "host_fraction is the share of objects with a host, whatever their shapes" (
  place: Place,
  seed: u32,
  count: u8,
) {
  var rng = random.new(seed)
  mix = List.filled_by(3, _ => Object.all[rng.below(Object.all.size)])
  objects = List.filled_by(count, _ => mix[rng.below(3)])
  var sources = List<Source>(), optical = List<Source>(), hidden = List<Source>()
  for at, object in objects {
    center = offset(place.point(), 1000.0 * F64(at), 0.0)
    arm = if object.sources == 2 { 6.0 + 20.0 * rng.float() } else { 0.0 }
    ends = [arm, -arm].map(east => source_at(offset(center, 0.0, east), 1.0))
    sources.extend(ends[..object.sources])
    hidden.extend(ends[..object.hidden])
    if object.has_host { optical.push(source_at(center)) }
  }

  rng.shuffle(edit sources)
  found = run_masked(sources, optical, hidden)
  expect found.totals.statuses.matched == optical.size

  // The starting guesses are worth 35 hosts among 50 sources.
  expected = F64(optical.size + 35) / F64(objects.sum(object => object.counts) + 50)
  expect found.totals.host_fraction.is_near(expected, 0.001)
}
