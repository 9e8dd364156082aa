// Finds the galaxies that could have produced a radio source, and how crowded the sky is there.
//
// It takes a batch of targets through each step in turn, so that their arithmetic is done with
// SIMD, and their waits for memory overlap.
import math { tau }
import cpu/simd512
import ./bands { Entry, Hit, Hits }
import ./catalog { variance_of }
import ./circles { Circle, Circles, batch_size }
import ./galaxies { Class, Galaxies, Tier, class_count }
import ./ids { Address }
import ./sky { Point }

// A candidate is within this many times the combined position error. A true host is further away
// about 4 times in a million.
const candidate_sigmas = 5.0

// Crowding is measured over at least this many times the target's error, so that the field is
// mostly outside the circle of candidates.
const field_sigmas = 20.0

// Where a host is expected: at a radio source, or between two. The variance is along each axis, in
// square radians.
pub data Target { point: Point, variance: F64 } where variance > 0.0

// The closeness is how many times likelier a host is to be just there than a random neighbor is.
pub data Candidate { galaxy: Address, squared_chord: F64, class: Class, closeness: F64 }

// A list of candidates for each of several targets, in the optical catalog's order.
pub type Lists { pub readonly all: List<Candidate>, ends: List<Size> }

pub fn Lists.new() -> Lists { Lists { all: [], ends: [] } }

pub inline fn Lists.get(self, at: Int) -> [Candidate] {
  @all[(if at == 0 { 0 } else { @ends[at - 1] })..@ends[at]]
}

pub fn Lists.reserve(edit self, lists: Size, candidates: Size) {
  @ends.reserve_exact(lists)
  @all.reserve_exact(candidates)
}

pub fn Lists.shrink_to_fit(edit self) { @all.shrink_to_fit() }

pub inline fn Lists.push(edit self, candidates: [Candidate]) {
  for candidate in candidates { @all.push(candidate) }
  @ends.push(@all.size)
}

// A target is of interest only if its candidates' weights add up to this much. A weight is a
// closeness times the appeal of its class.
pub data Bar { appeal: [F64; class_count], weight: F64 }

// A galaxy that may be a candidate of the target at a position in the batch. If so, their squared
// chord is at least `least`, and their combined variance at most `variance`.
data Near { target: Size, entry: Entry, least: F64, variance: F64 }

// Its lists are only kept so that their memory is used again.
pub type Search {
  galaxies: read Galaxies,
  circles: Circles = Circles(),
  hits: Hits = Hits(),
  near: List<Near> = [],
  ceilings: List<F64> = [],
  neighbors: List<Int> = [],
  offsets: List<Offset> = [],
  pub readonly found: Lists,
}

data Offset { squared_chord: F64, variance: F64, host_density: F64 }

pub fn Search.new(galaxies: read Galaxies) -> Search { Search { galaxies, found: Lists() } }

// Leaves each target's candidates in `found`.
pub fn Search.run(edit self, targets: [Target]) {
  @find_near(targets)
  @count_neighbors(targets)
  @measure(targets)
  @list(targets)
}

// Does the same, but may leave a target's list empty if it doesn't reach the bar. Most of those are
// ruled out without counting their neighbors, and nearly all without exact arithmetic.
pub fn Search.run_above(edit self, targets: [Target], bar: Bar) {
  @find_near(targets)
  @find_ceilings(targets, bar)
  keep(edit @near, near => @ceilings[near.target] >= 1.0)
  @count_neighbors(targets)
  keep(edit @near, near => @ceilings[near.target] >= F64(@neighbors[near.target]))
  @measure(targets)
  @list(targets)
}

// Finds how many neighbors each target could have at most, and still reach the bar.
simd fn Search.find_ceilings(edit self, targets: [Target], bar: Bar) {
  simd512.enable()
  exponents = @near.map(near => -max(near.least, 0.0) / (2.0 * near.variance))
  falloffs = exponents.map(exponent => exponent.exp())
  @ceilings.clear()
  @ceilings.grow_to(targets.size, 0.0)
  for at, near in @near {
    @ceilings[near.target] += bar.appeal[near.entry.tag] * falloffs[at]
  }

  // The margin is far more than rounding can take.
  for at, edit ceiling in @ceilings {
    ceiling *= 1.000_001 * sky.area_within(field_of(@galaxies, targets[at]))
      / (tau * targets[at].variance * bar.weight)
  }
}

// This is `retain`, without a branch to mispredict.
inline fn keep(edit list: List<Near>, is_kept: fn(Near) -> Bool) {
  var count: Size = 0
  for at in 0..list.size {
    near = list[at]
    list[count] = near
    count += Int(is_kept(near))
  }

  list.truncate(count)
}

fn reach(variance: F64) -> F64 { candidate_sigmas * candidate_sigmas * variance }

fn field_of(galaxies: Galaxies, target: Target) -> F64 {
  max(galaxies.field_squared_chord, field_sigmas * field_sigmas * target.variance)
}

simd fn Search.find_near(edit self, targets: [Target]) {
  simd512.enable()
  @near.clear()
  for tier in @galaxies.tiers {
    for first in 0..targets.size by batch_size {
      batch = targets[first..].first_items(batch_size)
      @circles.fill(
        batch,
        target => (target.point, reach(target.variance + tier.largest_variance), 0.0),
      )
      tier.bands.find_hits(@circles, edit @hits)
      for Hit { circle: number, entry } in @hits.list {
        least = @circles.get(number).least_squared_chord(entry.spot)
        @near.push(Near {
          target: first + number,
          entry,
          least,
          variance: batch[number].variance + tier.largest_variance,
        })
      }
    }
  }

  if @galaxies.tiers.size > 1 { @near.sort_by_int(near => near.target) }
}

// Counts the galaxies in the field of each target that has any near it.
simd fn Search.count_neighbors(edit self, targets: [Target]) {
  simd512.enable()
  galaxies = @galaxies
  var numbers = List.filled(@near.size + 1, -1), count = 0
  for near in @near {
    galaxies.prefetch_piece(near.entry.address)
    count += Int(near.target != numbers[count])
    numbers[count] = near.target
  }

  @neighbors.clear()
  @neighbors.grow_to(targets.size, 0)
  for wanted in numbers[1..count + 1].chunks(batch_size) {
    @circles.fill(
      wanted.map(number => targets[number]),
      target => (target.point, field_of(galaxies, target), 0.0),
    )
    for tier in galaxies.tiers {
      for at, number in wanted {
        @neighbors[number] += tier.bands.count_quickly(@circles.get(at))
          else count_exactly(galaxies, tier, targets[number])
      }
    }
  }
}

simd fn count_exactly(galaxies: Galaxies, tier: Tier, target: Target) -> Int {
  simd512.enable()
  field = field_of(galaxies, target)
  tier.bands.count_within(Circle(target.point, field), entry => {
    place = galaxies.position(entry)
    target.point.squared_chord(Point(place.ra, place.dec)) <= field
  })
}

// Works out exactly how far each galaxy is from its target, and how likely a host is to be there.
simd fn Search.measure(edit self, targets: [Target]) {
  simd512.enable()
  for near in @near { @galaxies.prefetch(near.entry.address) }
  vectors = sky.vectors_of(@near.map(near => @galaxies.position(near.entry)))
  @offsets.clear()
  for at, near in @near {
    (target, vector) = (targets[near.target], vectors[at])
    @offsets.push(Offset {
      squared_chord: target.point.squared_chord_to(vector.x, vector.y, vector.z),
      variance: target.variance + variance_of(@galaxies.error(near.entry.address)),
      host_density: 0.0,
    })
  }

  for edit offset in @offsets {
    offset.host_density =
      (-offset.squared_chord / (2.0 * offset.variance)).exp() / (tau * offset.variance)
  }
}

fn Search.list(edit self, targets: [Target]) {
  @found.all.clear()
  @found.ends.clear()
  var at = 0
  for number, target in targets {
    start = @found.all.size
    while at < @near.size and @near[at].target == number {
      (entry, offset) = (@near[at].entry, @offsets[at])
      if offset.squared_chord <= reach(offset.variance) {
        @found.all.push(Candidate {
          galaxy: entry.address,
          squared_chord: offset.squared_chord,
          class: entry.tag,
          closeness: offset.host_density,
        })
      }

      at += 1
    }

    @found.ends.push(@found.all.size)
    edit candidates = @found.all[start..]
    if candidates.is_empty() { continue }
    if candidates.size > 1 { candidates.sort_by(candidate => candidate.galaxy) }

    // A target's candidates always count as neighbors, even those whose own errors reach it from
    // outside the field, so the density is never 0.
    area = sky.area_within(field_of(@galaxies, target))
    density = F64(max(@neighbors[number], candidates.size)) / area
    for edit candidate in candidates { candidate.closeness /= density }
  }
}
