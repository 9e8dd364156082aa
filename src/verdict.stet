// Turns the weights of a target's candidates into probabilities, and decides whether one has won.
import ./search { Candidate }
import ./hosts { Hosts }

// Decisions are made on the digits that are printed, so a reader can check them.
pub type Fraction = Decimal(4)
pub type Probability = Fraction where 0 <= it <= 1

// Below this range, a winner could have a rival with half of its probability.
pub type Confidence = Fraction where 0.7 <= it <= 0.999

pub type Status = matched | ambiguous | unmatched

pub data Chance { galaxy: Size, squared_chord: F64, probability: Probability }

// The explanations of a target, which exclude each other: one of the galaxies, likeliest first, or
// none of them, or that its radio sources should be paired some other way.
pub data Chances { galaxies: List<Chance>, no_galaxy: Probability, other_pairing: Probability }
  where galaxies.sum(chance => chance.probability.units) + no_galaxy.units + other_pairing.units
    <= 10_000

// `pairing` is the probability that the target's radio sources are paired as they should be.
pub fn Chances.new(candidates: [Candidate], hosts: Hosts, pairing: F64) -> Chances {
  scale = pairing / hosts.total_weight(candidates)
  sorted: List<Candidate> = if candidates.size > 1 {
    candidates.sorted_by(candidate => -hosts.weight(candidate))
  } else {
    []
  }

  ranked = if candidates.size > 1 { sorted[..] } else { candidates }
  Chances {
    galaxies: ranked.map(candidate => Chance {
      galaxy: candidate.galaxy,
      squared_chord: candidate.squared_chord,
      probability: rounded_down(scale * hosts.weight(candidate)),
    }),
    no_galaxy: rounded_down(scale * hosts.weight_of_none()),
    other_pairing: rounded_down(1.0 - pairing),
  }
}

// Rounding down never overstates a match, and keeps the total within 1.
fn rounded_down(probability: F64) -> Probability {
  Probability.units(
    (probability * 10_000.0).floor().to_int(0, 10_000) else panic("not a probability")
  )
}

pub fn Chances.status(self, confidence: Confidence) -> Status {
  claim (result is :matched) == (@galaxies.size > 0 and @galaxies[0].probability >= confidence)
  claim (result is :unmatched) == (@no_galaxy >= confidence)

  // Whatever the confidence, no rival of a match has even half of its probability.
  claim if result is :matched {
    every rank in 1..@galaxies.size { is_far_behind(@galaxies[rank].probability, @galaxies[0]) }
  }

  claim if result is :matched {
    is_far_behind(@no_galaxy, @galaxies[0]) and is_far_behind(@other_pairing, @galaxies[0])
  }

  // A galaxy that may well be the host is never written off.
  claim if result is :unmatched {
    every chance in @galaxies { chance.probability <= 0.3 }
  }

  if @galaxies.first() is some(best) and best.probability >= confidence { return :matched }
  if @no_galaxy >= confidence { :unmatched } else { :ambiguous }
}

spec fn is_far_behind(rival: Probability, best: Chance) -> Bool {
  2 * rival.units < best.probability.units
}
