import random
import ./catalog { Source }
import ./fixtures { Place, dealt, dealt_address, galaxies_of, offset, scattered, source_at }
import ./plain { Shapes }

fn target_at(point: Point, error: F64) -> Target {
  Target { point, variance: sky.radians(error).powi(2) }
}

fn candidates(sources: [Source], target: Target, shapes: Shapes = Shapes {}) -> List<Candidate> {
  galaxies = galaxies_of(sources, 120.0, shapes)
  var search = Search(galaxies)
  search.run([target, target])
  expect search.found.get(0) == search.found.get(1)
  search.found.get(0)
}

// Tries every galaxy by the haversine formula, and shares no geometry with the search.
fn plain_candidates(sources: [Source], ra: F64, dec: F64, error: F64) -> List<Int> {
  var rows = List<Int>()
  for row, source in sources {
    across = dec.to_radians().cos() * source.dec.to_radians().cos()
    haversine = ((source.dec - dec).to_radians() / 2.0).sin().powi(2)
      + across * ((source.ra - ra).to_radians() / 2.0).sin().powi(2)
    if 2.0 * haversine.sqrt() <= (5.0 * error.hypot(source.error) / 3600.0).to_radians() {
      rows.push(row)
    }
  }

  rows
}

type Scale = Int where -4 <= it <= 16

test "candidates equal a full comparison, whatever the mix of errors" (
  place: Place,
  seed: u32,
  scale: Scale,
) {
  var rng = random.new(seed)
  size = 2.0.powi(scale)
  sources = List.filled_by(40, _ => {
    source_at(scattered(edit rng, place.point(), 9.0 * size), 2.0 * size * rng.float().powi(4))
  })

  center = scattered(edit rng, place.point(), size)
  found = candidates(sources, target_at(center, size))
  expect found.map(candidate => candidate.galaxy)
    == plain_candidates(sources, center.ra, center.dec, size)
  expect found.all(candidate => candidate.closeness > 0.0 and candidate.closeness.is_finite())

  // Only the addresses differ if three cores each read some pieces.
  galaxies = Galaxies(dealt(sources, 3, 3), 120.0)
  var search = Search(galaxies)
  search.run([target_at(center, size)])
  expect search.found.get(0)
    == found.map(candidate => Candidate { ..candidate, galaxy: dealt_address(candidate.galaxy, 3) })
}

test "a galaxy's own error can make it a candidate, even from outside the field" {
  center = each(Place.all).point()
  sources = [
    source_at(offset(center, 5.01, 0.0)),
    source_at(offset(center, 0.0, 400.0), error: 100.0),
    source_at(offset(center, 0.0, 510.0), error: 100.0),
  ]
  [only] = candidates(sources, target_at(center, 1.0)) else panic("one candidate")
  expect only.galaxy == 1 and only.closeness.is_finite()
}

test "closeness falls with distance and with crowding" {
  center = each(Place.all).point()
  target = target_at(center, 1.0)
  (distance, alone) = each((0.0, 7200.0), (2.0, 7200.0 * (-2.0).exp()))
  var sources: List<Source> = [source_at(offset(center, distance, 0.0))]

  // One galaxy in a circle of 120 arcseconds, against a Gaussian of 1, is 120 * 120 / 2 at its
  // peak.
  expect candidates(sources, target)[0].closeness.is_near(alone, 0.01)

  for step in 1..=9 {
    sources.push(source_at(offset(center, 0.0, 10.0 * F64(step))))
  }

  sources.push(source_at(offset(center, 121.0, 0.0)))
  expect candidates(sources, target)[0].closeness.is_near(alone / 10.0, 0.01)
}

test "a bar only leaves out targets that don't reach it" (place: Place, seed: u32, scale: Scale) {
  var rng = random.new(seed)
  size = 2.0.powi(scale)
  galaxies = galaxies_of(List.filled_by(20, _ => {
    source_at(
      scattered(edit rng, place.point(), 9.0 * size),
      size * rng.float().powi(4) * F64(seed % 2),
    )
  }))

  targets = List.filled_by(5, _ => target_at(scattered(edit rng, place.point(), 9.0 * size), size))
  var full = Search(galaxies), screened = Search(galaxies)
  full.run(targets)
  for at in 0..targets.size {
    var weight = 0.0
    for candidate in full.found.get(at) { weight += 3.0 * candidate.closeness }
    screened.run_above(targets, Bar { appeal: [3.0; bin_count], weight })
    expect screened.found.get(at) == full.found.get(at)
  }
}

fn masked(center: Point, radius: F64) -> Shapes {
  Shapes { circles: [plain.Circle { center, radius }] }
}

test "there's no candidate unless both it and its target are covered" {
  center = each(Place.all).point()
  (target, galaxy) = (target_at(center, 1.0), offset(center, 2.0, 0.0))
  expect candidates([source_at(galaxy)], target, masked(each(center, galaxy), 1.0)).is_empty()
  expect candidates([source_at(galaxy)], target, masked(offset(center, 1.0, 0.0), 0.9)).size == 1
}

test "a hole at one of a field's 49 points takes a 49th of the closeness" {
  center = each(Place.all).point()

  // A large error widens the field, up to the whole sky.
  (error, field) = each((1.0, 120.0), (30.0, 600.0), (30_000.0, 648_000.0))
  (sevenths, share) = each((2.0, 48.0), (3.0, 49.0), (4.0, 48.0), (6.0, 48.0), (7.0, 49.0))
  hole =
    masked(center.moved(each(sky.Heading.north, sky.Heading.west), field * sevenths / 7.0), 0.01)
  (sources, target) = ([source_at(center)], target_at(center, error))
  ratio = candidates(sources, target, hole)[0].closeness / candidates(sources, target)[0].closeness
  expect ratio.is_near(share / 49.0, 1e-12)
}

test "only the galaxies in a field crowd it, whatever their errors" (place: Place, seed: u32) {
  var rng = random.new(seed)
  (error, field) = each((1.0, 120.0), (30.0, 600.0))
  (inside, outside) = (rng.below(4), rng.below(30))
  distances = List.filled_by(inside + outside, row => {
    field * if row < inside { 0.999 * rng.float() } else { 1.001 + 10.0 * rng.float() }
  })

  sources = List.filled_by(distances.size, row => {
    point = place.point().moved(sky.Heading.all[rng.below(4)], distances[row])
    source_at(point, distances[row] * rng.float())
  })

  for candidate in candidates(sources, target_at(place.point(), error)) {
    variance = error.powi(2) + sources[candidate.galaxy].error.powi(2)
    falloff = (-distances[candidate.galaxy].powi(2) / (2.0 * variance)).exp()
    crowd = field * field / (2.0 * variance) * falloff / candidate.closeness
    expect crowd.is_near(F64(max(inside, 1)), 0.01)
  }
}
