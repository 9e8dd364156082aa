// Works out how far radio sources have to be shifted to be well clear of their own hosts. A host
// with a large error would otherwise still be matched after the shift, and count as a false match.
import parallel
import ./catalog { variance_of }
import ./galaxies { Galaxies }
import ./hosts { Hosts }
import ./lobes { LinkParts }
import ./pair_limits { longest_span }
import ./radio { Radio, run_size }
import ./search { Candidate }
import ./singles { Singles }
import ./sky { Arcseconds }
import ./variances { frame_variance, lopsided_variance, single_variance }

// A shift is at least this many times an error, which is twice as far as candidates reach.
const shift_sigmas = 10.0

// Returns the least shift for an error, in arcseconds.
pub fn clearance_of(variance: F64) -> F64 {
  sky.arcseconds_of(shift_sigmas * shift_sigmas * variance)
}

// Returns a variance that's surely cleared by a shift. The margin is far more than rounding can
// take.
pub fn variance_cleared_by(shift: Arcseconds) -> F64 {
  0.999 * sky.squared_chord_of(shift) / (shift_sigmas * shift_sigmas)
}

// A source has to be shifted by at least this many arcseconds.
pub data Shift { row: Size, distance: F64 }

// A candidate may be the host if it has these odds against there being none. A galaxy whose error
// is degrees wide is every source's candidate, and mustn't shift them all off the survey.
const host_odds = 0.1

// Returns the shifts that hosts call for, where those are longer than the usual one.
pub fn longer_shifts(
  radio: Radio,
  singles: Singles,
  links: LinkParts,
  galaxies: Galaxies,
  hosts: Hosts,
) -> List<Shift> {
  for_singles(radio, singles, galaxies, hosts) + for_lobes(radio, links, galaxies, hosts)
}

// Returns true only if there can be no longer shifts. The margin is far more than rounding can
// take.
pub fn usual_shift_clears_all(radio: Radio, galaxies: Galaxies) -> Bool {
  settings = radio.settings()
  largest_error = parallel.reduce(
    radio.sources,
    0.0,
    (largest, source) => max(largest, source.error),
    (a, b) => max(a, b),
  )
  var host_variance = 0.0
  for tier in galaxies.tiers { host_variance = max(host_variance, tier.largest_variance) }
  variance = variance_of(largest_error) + frame_variance(settings) + host_variance
  lobe_clearance(variance, longest_span(settings)) < 0.999 * settings.shift
}

fn for_singles(radio: Radio, singles: Singles, galaxies: Galaxies, hosts: Hosts) -> List<Shift> {
  (sources, settings) = (radio.sources, radio.settings())
  parts = parallel.filled_by(sources.size.ceil_div(run_size), part => {
    var shifts = List<Shift>()
    for at, source in sources.chunk_up_to(part, run_size) {
      row = part * run_size + at
      host_variance = largest_host_variance(singles.get(row), galaxies, hosts) else continue
      distance = clearance_of(single_variance(source, settings) + host_variance)
      if distance > settings.shift { shifts.push(Shift { row, distance }) }
    }

    shifts
  })

  parts.flatten()
}

// Both lobes get the same shift, so that they can still make a false pair.
fn for_lobes(radio: Radio, links: LinkParts, galaxies: Galaxies, hosts: Hosts) -> List<Shift> {
  settings = radio.settings()
  parts = parallel.map(links, part => {
    var shifts = List<Shift>()
    for link in part {
      host_variance = largest_host_variance(link.candidates, galaxies, hosts) else continue
      (a, b) = (radio.sources[link.first], radio.sources[link.second])
      variance = max(single_variance(a, settings), single_variance(b, settings)) + host_variance
      distance = lobe_clearance(variance, a.point().squared_chord(b.point()))
      if distance > settings.shift {
        shifts.extend([Shift { row: link.first, distance }, Shift { row: link.second, distance }])
      }
    }

    shifts
  })

  parts.flatten()
}

// Takes both a pair's midpoint and its lobes, which are half a span away, clear of its host.
fn lobe_clearance(variance: F64, squared_span: F64) -> F64 {
  clearance = clearance_of(variance + lopsided_variance(squared_span))
  min(clearance + sky.arcseconds_of(squared_span) / 2.0, 648_000.0)
}

// Returns none if no candidate may be the host.
fn largest_host_variance(candidates: [Candidate], galaxies: Galaxies, hosts: Hosts) -> F64? {
  var largest: F64? = none
  for candidate in candidates {
    if hosts.weight(candidate) < host_odds * hosts.weight_of_none() { continue }
    largest = max(largest else 0.0, variance_of(galaxies.error(candidate.galaxy)))
  }

  largest
}
