// Finds the galaxies that could have produced a radio source, and how crowded the sky is there.
//
// It takes a batch of targets through each step in turn, so that their arithmetic is done with
// SIMD, and their waits for memory overlap.
part proofs/search

import math { tau }
import cpu/simd512
import ./bands { Entry, Hit, Hits }
import ./catalog { variance_of }
import ./circles { Circle, Circles, Cone, batch_circle, batch_size }
import ./galaxies { Bin, Galaxies, Tier, bin_count, entries_of }
import ./ids { Address }
import ./outline { Sampler }
import ./sky { Point }

// A candidate is within this many times the combined position error. A true host is further away
// about 4 times in a million.
const candidate_sigmas = 5.0

// Crowding is measured over at least this many times the target's error, so that the field is
// mostly outside the circle of candidates.
const field_sigmas = 20.0

// Where a host is expected: at a radio source, or between two. The variance is along each axis, in
// square radians.
pub data Target { point: Point, variance: F64 } where variance > 0.0

// The closeness is how many times likelier a host is to be just there than a random neighbor is.
pub data Candidate { galaxy: Address, squared_chord: F64, bin: Bin, closeness: F64 }

// A list of candidates for each of several targets, in the optical catalog's order.
pub type Lists { pub readonly all: List<Candidate>, ends: List<Size> }

pub fn Lists.new() -> Lists { Lists { all: [], ends: [] } }

pub inline fn Lists.get(self, at: Int) -> [Candidate] {
  claim addresses_of(result) == @galaxies(at)

  @all[(if at == 0 { 0 } else { @ends[at - 1] })..@ends[at]]
}

// The galaxies that `get` gives.
spec fn Lists.galaxies(self, at: Int) -> [Address] {
  (start, end) = (@ends.get(at - 1) else 0, @ends.get(at) else 0)
  if start <= end <= @all.size { addresses_of(@all[start..end]) } else { [] }
}

spec fn addresses_of(candidates: [Candidate]) -> [Address] {
  candidates.map(candidate => candidate.galaxy)
}

pub fn Lists.reserve(edit self, lists: Size, candidates: Size) {
  @ends.reserve_exact(lists)
  @all.reserve_exact(candidates)
}

pub fn Lists.shrink_to_fit(edit self) { @all.shrink_to_fit() }

pub inline fn Lists.push(edit self, candidates: [Candidate]) {
  for candidate in candidates { @all.push(candidate) }
  @ends.push(@all.size)
}

// A target is of interest only if its candidates' weights add up to this much. A weight is a
// closeness times the appeal of its bin.
pub data Bar { appeal: [F64; bin_count], weight: F64 }

// A galaxy that may be a candidate of the target at a position in the batch. If so, their squared
// chord is at least `least`, and their combined variance at most `variance`.
data Near { target: Size, entry: Entry, least: F64, variance: F64 }

// Its lists are only kept so that their memory is used again.
pub type Search {
  pub readonly galaxies: read Galaxies,
  circles: Circles = Circles(),
  hits: Hits = Hits(),
  near: List<Near> = [],
  ceilings: List<F64> = [],
  neighbors: List<Int> = [],
  offsets: List<Offset> = [],
  sampler: Sampler = Sampler(),
  pub readonly covered: List<Bool> = [],  // for each target
  pub readonly found: Lists,
}

data Offset { squared_chord: F64, variance: F64, host_density: F64 }

inline fn Offset.is_in_reach(self) -> Bool { @squared_chord <= reach(@variance) }

// The galaxy is within five times the combined error.
spec fn is_candidate(galaxies: Galaxies, target: Target, entry: Entry) -> Bool {
  opaque

  vector = galaxies.position_of(entry).vector()
  target.point.squared_chord_to(vector.x, vector.y, vector.z)
    <= 25.0 * (target.variance + variance_of(galaxies.error_of(entry.address)))
}

spec fn candidates_among(galaxies: Galaxies, target: Target, entries: [Entry]) -> [Address] {
  entries.filter(entry => is_candidate(galaxies, target, entry)).map(entry => entry.address)
}

spec fn is_covered(galaxies: Galaxies, target: Target) -> Bool {
  galaxies.outline.has(target.point.degrees())
}

spec fn full_comparison(galaxies: Galaxies, target: Target) -> [Address] {
  candidates_among(galaxies, target, entries_of(galaxies.all()))
}

// The circle that's drawn for a tier has each of its candidates in its box, and its estimate rules
// none out. This is trigonometry on floats, and is only tested.
spec fn is_encircled(galaxies: Galaxies, tier: Tier, target: Target) -> Bool {
  circle = batch_circle(candidate_cone(target, tier.largest_variance))
  every entry: Entry {
    if tier.bands.times(entry) > 0 and is_candidate(galaxies, target, entry) {
      circle.has_in_box(entry.spot) and circle.may_have(entry.spot)
    }
  }
}

pub fn Search.new(galaxies: read Galaxies) -> Search { Search { galaxies, found: Lists() } }

// Leaves each target's candidates in `found`. An uncovered target has none.
pub fn Search.run(edit self, targets: [Target]) {
  // No candidate is missed, made up or repeated, if the circles are drawn large enough.
  claim every number, target in targets {
    if not is_covered(@galaxies, target) {
      @found.galaxies(number).is_empty()
    } else if every tier in @galaxies.tiers { is_encircled(@galaxies, tier, target) } {
      is_permutation(@found.galaxies(number), full_comparison(@galaxies, target))
    }
  }

  claim @covered == targets.map(target => is_covered(@galaxies, target))

  @find_near_covered(targets)
  @count_neighbors(targets)
  @measure(targets)
  @list(targets)
}

// Does the same, but may leave a target's list empty if it doesn't reach the bar. Most of those are
// ruled out without counting their neighbors, and nearly all without exact arithmetic.
pub fn Search.run_above(edit self, targets: [Target], bar: Bar) {
  // A list is never left with only some of its candidates.
  claim every number, target in targets {
    if not is_covered(@galaxies, target) {
      @found.galaxies(number).is_empty()
    } else if every tier in @galaxies.tiers { is_encircled(@galaxies, tier, target) } {
      @found.galaxies(number).is_empty()
        or is_permutation(@found.galaxies(number), full_comparison(@galaxies, target))
    }
  }

  @find_near_covered(targets)
  @find_ceilings(targets, bar)
  keep(edit @near, proof_only(targets.size), target => @ceilings[target] >= 1.0)
  @count_neighbors(targets)
  keep(edit @near, proof_only(targets.size), target => @ceilings[target] >= F64(@neighbors[target]))
  @measure(targets)
  @list(targets)
}

fn Search.find_near_covered(edit self, targets: [Target]) {
  claim every number, target in targets {
    if not is_covered(@galaxies, target) {
      entries_near(@near, number).is_empty()
    } else if every tier in @galaxies.tiers { is_encircled(@galaxies, tier, target) } {
      is_permutation(
        candidates_among(@galaxies, target, entries_near(@near, number)),
        full_comparison(@galaxies, target),
      )
    }
  }

  claim @covered == targets.map(target => is_covered(@galaxies, target))

  @find_near(targets)
  prove every number, target in targets {
    if every tier in @galaxies.tiers { is_encircled(@galaxies, tier, target) } {
      is_permutation(
        candidates_among(@galaxies, target, entries_near(@near, number)),
        full_comparison(@galaxies, target),
      )
    }
  } by {
    near_is_enough(@near, @galaxies, target, number)
  }

  @covered = @galaxies.outline.covers_each(targets.size, at => targets[at].point.degrees())
  if @covered.has(false) {
    keep(edit @near, proof_only(targets.size), target => @covered[target])
  }
}

// Finds how many neighbors each target could have at most, and still reach the bar. A field that's
// only partly covered allows even fewer.
simd fn Search.find_ceilings(edit self, targets: [Target], bar: Bar) {
  simd512.enable()
  exponents = @near.map(near => -max(near.least, 0.0) / (2.0 * near.variance))
  falloffs = exponents.map(exponent => exponent.exp())
  @ceilings.clear()
  @ceilings.grow_to(targets.size, 0.0)
  for at, near in @near {
    @ceilings[near.target] += bar.appeal[near.entry.tag] * falloffs[at]
  }

  // The margin is far more than rounding can take.
  for at, edit ceiling in @ceilings {
    ceiling *= 1.000_001 * sky.area_within(field_of(@galaxies, targets[at]))
      / (tau * targets[at].variance * bar.weight)
  }
}

// Keeps what's near some of the targets. This is `retain`, without a branch to mispredict.
inline fn keep(edit list: List<Near>, targets: ProofOnly<Size>, is_kept: fn(Size) -> Bool) {
  claim every target in 0..targets {
    entries_near(list, target) == if is_kept(target) { entries_near(old list, target) } else { [] }
  }

  var count: Size = 0
  for at in 0..list.size {
    invariant count <= at and identical(list[at..], (old list)[at..])
    invariant every target in 0..targets {
      entries_near(list[..count], target)
        == if is_kept(target) { entries_near((old list)[..at], target) } else { [] }
    }

    near = list[at]
    list[count] = near
    count += Int(is_kept(near.target))
  }

  list.truncate(count)
}

fn reach(variance: F64) -> F64 { candidate_sigmas * candidate_sigmas * variance }

fn field_of(galaxies: Galaxies, target: Target) -> F64 {
  max(galaxies.field_squared_chord, field_sigmas * field_sigmas * target.variance)
}

// It has all of a target's candidates among galaxies whose variances are at most this.
inline fn candidate_cone(target: Target, largest_variance: F64) -> Cone {
  Cone { center: target.point, squared_chord: reach(target.variance + largest_variance) }
}

simd fn Search.find_near(edit self, targets: [Target]) {
  claim every number, target in targets {
    if every tier in @galaxies.tiers { is_encircled(@galaxies, tier, target) } {
      has_candidates(@near, @galaxies, target, number)
    }
  }

  simd512.enable()
  @near.clear()
  galaxies = @galaxies
  for at, tier in galaxies.tiers {
    invariant every number, target in targets {
      if every one in galaxies.tiers { is_encircled(galaxies, one, target) } {
        every entry: Entry {
          if is_candidate(galaxies, target, entry) {
            times_near(@near, number, entry) == entries_in(galaxies.tiers[..at]).count_of(entry)
          }
        }
      }
    }

    @find_in_tier(targets, tier)
    prove entries_in(galaxies.tiers[..at + 1])
      == entries_in(galaxies.tiers[..at]) + entries_of(tier.given)
  }

  if galaxies.tiers.size > 1 { sort_by_target(edit @near) }
}

fn sort_by_target(edit near: [Near]) {
  claim every number: Size {
    every entry: Entry {
      times_near(near, number, entry) == times_near(old near, number, entry)
    }
  }

  near.sort_by_int(one => one.target)
}

inline fn Search.find_in_tier(edit self, targets: [Target], tier: Tier) {
  claim every number, target in targets {
    every entry: Entry {
      if is_encircled(@galaxies, tier, target) and is_candidate(@galaxies, target, entry) {
        times_near(@near, number, entry)
          == times_near(old @near, number, entry) + tier.bands.times(entry)
      }
    }
  }

  for batch in 0..targets.size.ceil_div(batch_size) {
    invariant every number, target in targets {
      every entry: Entry {
        if is_encircled(@galaxies, tier, target) and is_candidate(@galaxies, target, entry) {
          times_near(@near, number, entry)
            == times_near(old @near, number, entry)
              + if number < batch * batch_size { tier.bands.times(entry) } else { 0 }
        }
      }
    }

    @find_in_batch(targets, batch * batch_size, tier)
  }
}

inline fn Search.find_in_batch(edit self, targets: [Target], first: Size, tier: Tier) {
  claim every number, target in targets {
    every entry: Entry {
      if is_encircled(@galaxies, tier, target) and is_candidate(@galaxies, target, entry) {
        times_near(@near, number, entry)
          == times_near(old @near, number, entry)
            + if first <= number < first + batch_size { tier.bands.times(entry) } else { 0 }
      }
    }
  } by {
    if first <= number < first + batch_size {
      prove @hits.list.count_of(Hit { circle: number - first, entry }) == tier.bands.times(entry)
    }
  }

  batch = targets[first..].first_items(batch_size)
  @circles.fill(batch, target => candidate_cone(target, tier.largest_variance))
  tier.bands.find_hits(@circles, edit @hits)
  for at, hit in @hits.list {
    invariant every number: Size {
      every entry: Entry {
        times_near(@near, number, entry)
          == times_near(old @near, number, entry)
            + if first <= number < first + batch_size {
              @hits.list[..at].count_of(Hit { circle: number - first, entry })
            } else {
              0
            }
      }
    }

    @near.push(Near {
      target: first + hit.circle,
      entry: hit.entry,
      least: @circles.get(hit.circle).least_squared_chord(hit.entry.spot),
      variance: batch[hit.circle].variance + tier.largest_variance,
    })
  }
}

// Counts the galaxies in the field of each target that has any near it.
simd fn Search.count_neighbors(edit self, targets: [Target]) {
  simd512.enable()
  galaxies = @galaxies
  var numbers = List.filled(@near.size + 1, -1), count = 0
  for near in @near {
    galaxies.prefetch_piece(near.entry.address)
    count += Int(near.target != numbers[count])
    numbers[count] = near.target
  }

  @neighbors.clear()
  @neighbors.grow_to(targets.size, 0)
  for wanted in numbers[1..count + 1].chunks(batch_size) {
    @circles.fill(wanted.map(number => targets[number]), target => Cone {
      center: target.point,
      squared_chord: field_of(galaxies, target),
    })

    for tier in galaxies.tiers {
      for at, number in wanted {
        target = targets[number]
        @neighbors[number] += count_within(
          galaxies,
          tier,
          @circles.get(at),
          target.point,
          field_of(galaxies, target),
        )
      }
    }
  }
}

// Counts a tier's galaxies within a squared chord of a point, given the circle for those.
pub inline fn count_within(
  galaxies: Galaxies,
  tier: Tier,
  circle: Circle,
  center: Point,
  squared_chord: F64,
) -> Int {
  tier.bands.count_quickly(circle) else count_exactly(galaxies, tier, center, squared_chord)
}

simd fn count_exactly(galaxies: Galaxies, tier: Tier, center: Point, squared_chord: F64) -> Int {
  simd512.enable()
  tier.bands.count_within(Circle(center, squared_chord), entry => {
    place = galaxies.position(entry)
    center.squared_chord(Point(place.ra, place.dec)) <= squared_chord
  })
}

// Works out exactly how far each galaxy is from its target, and how likely a host is to be there.
simd fn Search.measure(edit self, targets: [Target]) {
  claim are_measured(@near, @offsets, @galaxies, targets)

  simd512.enable()
  for near in @near { @galaxies.prefetch(near.entry.address) }
  vectors = sky.vectors_of(@near.map(near => @galaxies.position(near.entry)))
  @offsets.clear()
  for at, near in @near {
    invariant are_measured(@near[..at], @offsets, @galaxies, targets)

    (target, vector) = (targets[near.target], vectors[at])
    proof unfold is_candidate(@galaxies, target, near.entry)
    @offsets.push(Offset {
      squared_chord: target.point.squared_chord_to(vector.x, vector.y, vector.z),
      variance: target.variance + variance_of(@galaxies.error(near.entry.address)),
      host_density: 0.0,
    })
  }

  for edit offset in @offsets {
    invariant are_measured(@near, @offsets, @galaxies, targets)

    offset.host_density =
      (-offset.squared_chord / (2.0 * offset.variance)).exp() / (tau * offset.variance)
  }
}

fn Search.list(edit self, targets: [Target]) {
  proved require are_measured(@near, @offsets, @galaxies, targets)
  claim every number, target in targets {
    is_permutation(
      @found.galaxies(number),
      candidates_among(@galaxies, target, entries_near(@near, number)),
    )
  }

  @found.all.clear()
  @found.ends.clear()
  var start: Size = 0
  for number, target in targets {
    invariant start <= @near.size and every one in @near[..start] { one.target < number }
    invariant @found.ends.size == number and (@found.ends.last() else 0) == @found.all.size
    invariant every end in @found.ends { end <= @found.all.size }
    invariant every done in 0..number {
      is_permutation(
        @found.galaxies(done),
        candidates_among(@galaxies, targets[done], entries_near(@near[..start], done)),
      )
    }

    end = @add_list(number, target, start)
    prove identical(@near[..end], @near[..start] + @near[start..end])
    prove every done in 0..number + 1 {
      entries_near(@near[..end], done)
        == if done < number {
          entries_near(@near[..start], done)
        } else {
          @near[start..end].map(one => one.entry)
        }
    } by {
      others_add_nothing(@near[..start], @near[start..end], done)
    }

    start = end
  }

  if start != @near.size { panic("the galaxies aren't in the order of their targets") }
}

// Lists the candidates of a target, whose near galaxies begin at `start`. Returns where those end.
inline fn Search.add_list(edit self, number: Size, target: Target, start: Size) -> Size {
  proved require start <= @near.size and @offsets.size == @near.size
  proved require @found.ends.size == number and (@found.ends.last() else 0) == @found.all.size
  proved require every end in @found.ends { end <= @found.all.size }
  proved require every at in 0..@near.size {
    if @near[at].target == number {
      @offsets[at].is_in_reach() == is_candidate(@galaxies, target, @near[at].entry)
    }
  }

  claim start <= result <= @near.size and every one in @near[start..result] { one.target == number }
  claim @found.ends == old @found.ends + [@found.all.size]
    and @found.all.size >= old @found.all.size
  claim every done in 0..number { @found.galaxies(done) == (old @found).galaxies(done) }
  claim is_permutation(
    @found.galaxies(number),
    candidates_among(@galaxies, target, @near[start..result].map(one => one.entry)),
  )

  first = @found.all.size
  var at = start, known_density: F64? = none
  while at < @near.size and @near[at].target == number {
    invariant start <= at <= @near.size and every one in @near[start..at] { one.target == number }
    invariant first <= @found.all.size and identical(@found.all[..first], old @found.all)
    invariant addresses_of(@found.all[first..])
      == candidates_among(@galaxies, target, @near[start..at].map(one => one.entry))

    (entry, offset) = (@near[at].entry, @offsets[at])
    if offset.is_in_reach() {
      // The density is costly with an outline, so it's only found once there's a candidate.
      density = known_density else @neighbor_density(number, target)
      known_density = density
      @found.all.push(Candidate {
        galaxy: entry.address,
        squared_chord: offset.squared_chord,
        bin: entry.tag,
        closeness: offset.host_density / density,
      })
    }

    at += 1
  }

  @found.ends.push(@found.all.size)
  sort_by_galaxy(edit @found.all[first..])
  at
}

// Returns how many galaxies there are to a steradian, in the covered part of a target's field.
inline fn Search.neighbor_density(edit self, number: Size, target: Target) -> F64 {
  field = field_of(@galaxies, target)
  covered_share = @sampler.covered_share(@galaxies.outline.value, target.point, field)

  // A candidate's own error may reach a target from outside an empty field, which counts as having
  // one galaxy, so that the density is never 0.
  F64(max(@neighbors[number], 1)) / sky.area_within(field) / covered_share
}

inline fn sort_by_galaxy(edit candidates: [Candidate]) {
  claim is_permutation(addresses_of(candidates), addresses_of(old candidates))

  if candidates.size > 1 { candidates.sort_by(candidate => candidate.galaxy) }
}
