import random
import ./catalog { Source }
import ./fixtures { Place, galaxies_of, offset, source_at, survey }
import ./radio { copy_count }
import ./settings { Settings }
import ./sky
import ./sweep

// No copy of a source has a galaxy for a candidate that has odds of 1 to 10 of being its host, or
// the host of a pair that it may be in. Returns how many such hosts there are.
fn expect_clear(sources: [Source], optical: [Source], settings: Settings) -> Int {
  galaxies = galaxies_of(optical, settings.field)
  unshifted = Radio(sources, settings)
  singles = Singles(unshifted, galaxies)
  hosts = Hosts.guess(galaxies.bin_sizes)
  var lists = List.filled_by(sources.size, row => singles.get(row).list())
  links = sweep.real_copy(unshifted, galaxies, hosts)
  for link in lobes.joined(links) {
    for row in [link.first, link.second] { lists[row].extend(link.candidates) }
  }

  shifts = longer_shifts(unshifted, singles, links, galaxies, hosts)
  expect shifts.is_empty() or not usual_shift_clears_all(unshifted, galaxies)
  shifted = Radio(sources, settings, shifts)
  var count = 0
  for row, list in lists {
    for candidate in list.filter(one => 10.0 * hosts.weight(one) >= hosts.weight_of_none()) {
      host = optical[candidate.galaxy]
      reach = 5.0 * sources[row].error.hypot(host.error).hypot(settings.systematic)
      for copy_number in 1..copy_count {
        expect sky.arcseconds_of(shifted.point(row, copy_number).squared_chord(host.point()))
          > reach
      }

      count += 1
    }
  }

  count
}

test "lobes clear a host that's a candidate of neither, but only of their midpoint" {
  center = each(Place.all).point()
  sources = [source_at(offset(center, 29.9, 0.0)), source_at(offset(center, -29.9, 0.0))]
  host = source_at(offset(center, 0.0, 70.0), error: 15.0)
  expect expect_clear(sources, [host], Settings { field: 100_000.0 }) == 2
}

test "lobes clear a host that's in doubt" {
  center = each(Place.all).point()
  sources = [source_at(offset(center, 29.9, 0.0)), source_at(offset(center, -29.9, 0.0))]
  host = source_at(offset(center, 0.0, 70.0), error: 15.0)

  // In this field its odds are about 1 to 2.
  expect expect_clear(sources, [host], Settings { field: 1900.0 }) == 2
}

test "shifted sources are clear of their hosts on any sky" (place: Place, seed: u32) {
  var rng = random.new(seed)
  var (sources, optical) = survey(edit rng, place.point(), 10, 1.0)
  largest = [1.0, 8.0, 60.0][rng.below(3)]
  for edit galaxy in optical { galaxy.error = largest * rng.float() }
  pair_span = [0.0, 20.0, 60.0][rng.below(3)]
  field = [120.0, 100_000.0][rng.below(2)]
  _ = expect_clear(sources, optical, Settings { field, pair_span, shift: 2.0 * pair_span })
}

test "the usual shift clears all until a source's error or a galaxy's is over 8 arcseconds" {
  center = Place.ordinary.point()
  (error, is_clear) = each((8.0, true), (8.6, false))
  (radio_error, optical_error) = each((error, 0.0), (0.0, error))
  sources = [source_at(center), source_at(center, radio_error), source_at(center)]
  galaxies = galaxies_of([source_at(center), source_at(center, optical_error), source_at(center)])
  expect usual_shift_clears_all(Radio(sources, Settings {}), galaxies) == is_clear
}
