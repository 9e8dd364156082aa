// Finds the galaxies that could have produced a radio source, and how crowded the sky is there.
import math { tau }
import ./bands { Bands }
import ./catalog { Magnitude, Source }
import ./sky { Arcseconds, Point }

// A candidate is within this many times the combined position error. A true host is further away
// about 4 times in a million.
const candidate_sigmas = 5.0

// Crowding is measured over at least this many times the target's error, so that the field is
// mostly outside the circle of candidates.
const field_sigmas = 20.0

// Where a host is expected: at a radio source, or between two. The variance is along each axis, in
// square radians.
pub data Target { point: Point, variance: F64 } where variance > 0.0

// The closeness is how many times likelier a host is to be just there than a random neighbor is.
pub data Candidate { galaxy: Int, squared_chord: F64, magnitude: Magnitude, closeness: F64 }

// Galaxies with errors of a similar size. A search has to reach as far as a tier's largest error,
// so with only one tier, a single badly placed galaxy would slow every search.
type Tier { bands: Bands, largest_variance: F64 }

// A field is the circle in which crowding is measured.
pub type Galaxies { sources: [Source], tiers: List<Tier>, field_squared_chord: F64 }

pub fn Galaxies.new(sources: [Source], field_radius: Arcseconds) -> Galaxies {
  var tier_rows = List<List<Int>>()
  for row, source in sources {
    tier = tier_of(source.error)
    tier_rows.grow_to(tier + 1, [])
    tier_rows[tier].push(row)
  }

  var tiers = List<Tier>()
  for rows in tier_rows {
    worst = rows.max_by(row => sources[row].variance()) else continue
    tiers.push(Tier { bands: Bands(sources, rows), largest_variance: sources[worst].variance() })
  }

  Galaxies { sources, tiers, field_squared_chord: sky.squared_chord_of(field_radius) }
}

// The first tier has errors of up to 2 arcseconds, and each later one reaches 4 times as far.
fn tier_of(error: Arcseconds) -> Int {
  var tier = 0, limit = 2.0
  while error > limit {
    tier += 1
    limit *= 4.0
  }

  tier
}

fn reach(variance: F64) -> F64 { candidate_sigmas * candidate_sigmas * variance }

// Returns the candidates in the catalog's order.
pub fn Galaxies.candidates(self, target: Target) -> List<Candidate> {
  var rows = List<Int>()
  for tier in @tiers {
    rows.append(
      tier.bands.rows_within(target.point, reach(target.variance + tier.largest_variance))
    )
  }

  rows.sort()
  var found = List<Candidate>()
  for galaxy in rows {
    source = @sources[galaxy]
    squared_chord = target.point.squared_chord(source.point())
    variance = target.variance + source.variance()
    if squared_chord > reach(variance) { continue }
    host_density = (-squared_chord / (2.0 * variance)).exp() / (tau * variance)
    found.push(Candidate {
      galaxy,
      squared_chord,
      magnitude: source.brightness,
      closeness: host_density,
    })
  }

  if found.is_empty() { return found }
  neighbor_density = @density(target, found.size)
  for edit candidate in found { candidate.closeness /= neighbor_density }
  found
}

// Returns the galaxies per steradian around a target. Its candidates always count, even those whose
// own errors reach it from outside the field, so the density is never 0.
fn Galaxies.density(self, target: Target, candidate_count: Int) -> F64 {
  field = max(@field_squared_chord, field_sigmas * field_sigmas * target.variance)
  count = @tiers.sum(tier => tier.bands.count_within(target.point, field))
  F64(max(count, candidate_count)) / sky.area_within(field)
}
