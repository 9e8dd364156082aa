// Turns the weights of a target's candidates into probabilities, and decides whether one has won.
import ./search { Candidate }
import ./hosts { Hosts }
import ./sky { Arcseconds }

// Decisions are made on the digits that are printed, so a reader can check them.
pub type Fraction = Decimal(4)
pub type Probability = Fraction where 0 <= it <= 1

// Below this range, a winner could have a rival with half of its probability.
pub type Confidence = Fraction where 0.7 <= it <= 0.999

pub type Status = matched | ambiguous | unmatched | uncovered

pub data Chance { galaxy: Size, squared_chord: F64, probability: Probability }

// The explanations of a target, which exclude each other: one of the galaxies, likeliest first, or
// none of them, or that its radio sources should be paired some other way.
pub type Chances {
  pub readonly galaxies: List<Chance>,
  pub readonly no_galaxy: Probability,
  pub readonly other_pairing: Probability,
}
  where galaxies.sum(chance => chance.probability.units) + no_galaxy.units + other_pairing.units
    <= 10_000
  claim is_likeliest_first(@galaxies)

spec fn is_likeliest_first(chances: [Chance]) -> Bool {
  every later in 0..chances.size {
    every earlier in 0..later { chances[earlier].probability >= chances[later].probability }
  }
}

// Each of the candidates is listed once, with its own distance, and nothing else is.
pub spec fn lists_just(chances: [Chance], candidates: [Candidate]) -> Bool {
  is_permutation(
    chances.map(chance => (chance.galaxy, chance.squared_chord)),
    candidates.map(candidate => (candidate.galaxy, candidate.squared_chord)),
  )
}

// What a weight is multiplied by, to give a probability.
type Scale = F64 where it >= 0.0

// `pairing` is the probability that the target's radio sources are paired as they should be.
pub fn Chances.new(candidates: [Candidate], hosts: Hosts, pairing: F64) -> Chances {
  claim lists_just(result.galaxies, candidates)

  scale: Scale = pairing / hosts.total_weight(candidates)
  Chances {
    galaxies: ranked_chances(candidates, hosts, scale),
    no_galaxy: rounded_down(scale * hosts.weight_of_none()),
    other_pairing: rounded_down(1.0 - pairing),
  }
}

inline fn ranked_chances(candidates: [Candidate], hosts: Hosts, scale: Scale) -> List<Chance> {
  claim lists_just(result, candidates) and is_likeliest_first(result)

  if candidates.size <= 1 { return chances_of(candidates, hosts, scale) }
  sorted = candidates.sorted_by(candidate => -hosts.weight(candidate))
  proof permutation_map(
    sorted,
    candidates,
    candidate => (candidate.galaxy, candidate.squared_chord),
  )
  chances_of(sorted, hosts, scale)
}

inline fn chances_of(ranked: [Candidate], hosts: Hosts, scale: Scale) -> List<Chance> {
  proved require ranked.sorted((a, b) => hosts.weight(a) > hosts.weight(b))
  claim is_likeliest_first(result)
  claim identical(
    result.map(chance => (chance.galaxy, chance.squared_chord)),
    ranked.map(candidate => (candidate.galaxy, candidate.squared_chord)),
  )

  chances = ranked.map(candidate => Chance {
    galaxy: candidate.galaxy,
    squared_chord: candidate.squared_chord,
    probability: rounded_down(scale * hosts.weight(candidate)),
  })

  prove every later in 0..ranked.size {
    every earlier in 0..later { chances[earlier].probability >= chances[later].probability }
  } by {
    rounding_keeps_order(scale, hosts.weight(ranked[later]), hosts.weight(ranked[earlier]))
  }

  chances
}

// Rounding down never overstates a match, and keeps the total within 1.
fn rounded_down(probability: F64) -> Probability {
  claim units_below(probability) == result.units

  Probability.units(
    (probability * 10_000.0).floor().to_int(0, 10_000) else panic("not a probability")
  )
}

pub fn Chances.status(self, confidence: Confidence, accept_within: Arcseconds? = none) -> Status {
  claim (result is :matched)
    == (@is_accepted(accept_within)
      or (@galaxies.size > 0 and @galaxies[0].probability >= confidence))
  claim (result is :matched)
    == (@is_accepted(accept_within) or any chance in @galaxies { chance.probability >= confidence })
  claim (result is :unmatched) == (@no_galaxy >= confidence)
  claim result is not :uncovered

  // Whatever the options, no rival of a match has even half of its probability.
  claim if result is :matched {
    every rank in 1..@galaxies.size { is_far_behind(@galaxies[rank].probability, @galaxies[0]) }
  }

  claim if result is :matched {
    is_far_behind(@no_galaxy, @galaxies[0]) and is_far_behind(@other_pairing, @galaxies[0])
  }

  // A galaxy that may well be the host is never written off.
  claim if result is :unmatched {
    every chance in @galaxies { chance.probability <= 0.3 }
  }

  if @galaxies.first() is some(best) and best.probability >= confidence { return :matched }
  if @no_galaxy >= confidence { return :unmatched }
  if @is_accepted(accept_within) { :matched } else { :ambiguous }
}

// A galaxy that's near enough needn't reach the confidence, but it still mustn't have a close
// rival.
fn Chances.is_accepted(self, accept_within: Arcseconds?) -> Bool {
  claim result
    == (accept_within is some(limit)
      and @galaxies.first() is some(best)
      and best.printed_separation() <= limit
      and is_far_behind(@no_galaxy, best)
      and is_far_behind(@other_pairing, best)
      and every rank in 1..@galaxies.size { is_far_behind(@galaxies[rank].probability, best) })

  limit = accept_within else return false
  best = @galaxies.first() else return false
  var rival = max(@no_galaxy, @other_pairing)
  if @galaxies.get(1) is some(second) { rival = max(rival, second.probability) }
  2 * rival.units < best.probability.units and best.printed_separation() <= limit
}

fn Chance.printed_separation(self) -> F64 {
  sky.arcseconds_of(@squared_chord).to_fixed(3).to_float() else panic("a separation is a number")
}

// All that a limit can change is `ambiguous` to `matched`, and never for a galaxy that's beyond it.
pub proof fn accepts_only_near_ambiguous(
  chances: Chances,
  confidence: Confidence,
  limit: Arcseconds,
) {
  claim if chances.status(confidence, limit) != chances.status(confidence) {
    chances.status(confidence) is :ambiguous
      and chances.status(confidence, limit) is :matched
      and chances.galaxies.first() is some(best)
      and best.printed_separation() <= limit
  }
}

spec fn is_far_behind(rival: Probability, best: Chance) -> Bool {
  2 * rival.units < best.probability.units
}

spec fn units_below(probability: F64) -> Int? { (probability * 10_000.0).floor().to_int(0, 10_000) }

proof fn rounding_keeps_order(scale: F64, low: F64, high: F64) {
  require scale >= 0.0, not (low > high)
  claim if units_below(scale * low) is some(less) and units_below(scale * high) is some(more) {
    less <= more
  }

  if units_below(scale * low) is not none and units_below(scale * high) is not none {
    prove scale * low <= scale * high
    prove scale * low * 10_000.0 <= scale * high * 10_000.0
    prove (scale * low * 10_000.0).floor() <= (scale * high * 10_000.0).floor()
  }
}
