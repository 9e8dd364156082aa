import ./fixtures { Place, galaxies_of, offset, source_at }

fn links_of(sources: [Source], optical: [Source], settings: Settings = Settings {}) -> List<Link> {
  galaxies = galaxies_of(optical, settings.field)
  hosts = Hosts.learn(galaxies.class_sizes, 0, _ => [])
  joined(find(Radio(sources, settings), galaxies, hosts, [real])[0]).links
}

fn lobes(center: Point, span: F64, flux_ratio: F64 = 1.0) -> List<Source> {
  [
    source_at(offset(center, 0.0, span / 2.0), 1.0, 10.0),
    source_at(offset(center, 0.0, -span / 2.0), 1.0, 10.0 * flux_ratio),
  ]
}

test "two lobes are linked through their galaxy, even across a pole or longitude 0" {
  center = each(Place.all).point()
  [link] =
    links_of(lobes(center, 40.0, each(0.25, 1.0, 4.0)), [source_at(center)]) else panic("one link")
  expect link.first == 0 and link.second == 1 and link.odds > 100.0
  expect sky.arcseconds_of(Point(link.midpoint.ra, link.midpoint.dec).squared_chord(center)) < 1e-6
  expect link.candidates.map(candidate => candidate.galaxy) == [0]
}

test "there's no link without similar fluxes, a short enough span and a galaxy between" {
  center = Place.ordinary.point()
  host = [source_at(center)]
  expect links_of(lobes(center, 40.0, each(0.24, 4.01)), host).is_empty()
  expect links_of(lobes(center, 60.1), host).is_empty()
  expect links_of(lobes(center, 40.0), [source_at(offset(center, 15.0, 0.0))]).is_empty()
  expect links_of(lobes(center, 0.0), host, Settings { pair_span: 0.0 }).is_empty()
}

test "the odds are against a pair whose sources each have a galaxy of their own" {
  center = Place.ordinary.point()
  sources = lobes(center, 40.0)
  optical = [source_at(center)] + sources.map(source => source_at(source.point()))
  expect links_of(sources, optical)[0].odds < 0.1
}

test "the odds favor a pair of sources on top of one galaxy, even with no errors" {
  center = Place.ordinary.point()
  source = source_at(center, each(0.0, 1.0))
  settings = Settings { systematic: each(1e-6, 0.1), field: each(120.0, 648_000.0) }
  odds = links_of([source, source], [source_at(center)], settings)[0].odds
  expect odds > 100.0 and odds.is_finite()
}

test "the odds fall where similar radio sources are common" {
  center = Place.ordinary.point()
  pair = lobes(center, 40.0)
  crowd =
    List.filled_by(4, step => source_at(offset(center, 100.0 * F64(step + 1), 0.0), 1.0, 10.0))
  alone = links_of(pair, [source_at(center)])[0].odds
  expect (alone / links_of(pair + crowd, [source_at(center)])[0].odds).is_near(5.0, 1e-9)
}
