import ./fixtures { bin_sizes }
import ./galaxies { bin_of }

// With these hosts, a candidate's weight is 0.7 of its closeness, and no galaxy's is 0.3.
fn chances(closenesses: [F64], pairing: F64 = 1.0) -> Chances {
  candidates = List.filled_by(closenesses.size, galaxy => {
    Candidate { galaxy, squared_chord: 0.0, bin: bin_of(20.0), closeness: closenesses[galaxy] }
  })

  Chances(candidates, Hosts.learn(bin_sizes([20.0]), 0, _ => []), pairing)
}

test "candidates are ranked by probability, and a tie keeps the catalog's order" {
  found = chances([1.0, 10.0, 1.0])
  expect found.galaxies.map(chance => "{chance.galaxy}: {chance.probability}")
    == ["1: 0.8045", "0: 0.0804", "2: 0.0804"]
  expect found.no_galaxy == 0.0344
}

test "statuses" {
  expect chances([]).status(0.8) == :unmatched
  expect chances([0.01, 0.01]).status(0.8) == :unmatched
  expect chances([1.0]).status(0.8) == :ambiguous
  expect chances([100.0, 10.0]).status(0.8) == :matched
  expect chances([100.0, 10.0]).status(0.95) == :ambiguous
  expect chances([1e15, 1e15]).status(0.7) == :ambiguous
  expect chances([100.0], pairing: 0.6).status(0.8) == :ambiguous
  expect chances([], pairing: 0.6).status(0.8) == :ambiguous
}

test "a crowd of weak rivals makes a match ambiguous" {
  expect chances([100.0] + List.filled(30, 2.0)).status(0.8) == :ambiguous
}

test "the probabilities add up to 1, apart from rounding" (exponents: List<i8>, pairing: u8) {
  found = chances(exponents.map(exponent => 2.0.powi(exponent)), F64(pairing) / 255.0)
  total = found.galaxies.sum(chance => chance.probability.units)
    + found.no_galaxy.units
    + found.other_pairing.units
  expect 10_000 - (exponents.size + 2) <= total <= 10_000
}

// Each galaxy is a separation and a probability, likeliest first.
fn row(
  galaxies: [(F64, Probability)],
  no_galaxy: Probability = 0,
  other_pairing: Probability = 0,
) -> Chances {
  Chances {
    galaxies: List.filled_by(galaxies.size, galaxy => {
      (separation, probability) = galaxies[galaxy]
      Chance { galaxy, squared_chord: sky.squared_chord_of(separation), probability }
    }),
    no_galaxy,
    other_pairing,
  }
}

test "a galaxy is accepted by its separation as printed" {
  (separation, limit, status) = each(
    (2.0004, 2.0, Status.matched),
    (2.0006, 2.0, Status.ambiguous),
    (2.0006, 2.0009, Status.ambiguous),
    (1.9996, 1.9997, Status.ambiguous),
    (0.0004, 0.0, Status.matched),
    (0.0006, 0.0, Status.ambiguous),
    (648_000.0, 648_000.0, Status.matched),
  )
  expect row([(separation, 0.75)], no_galaxy: 0.25).status(0.8, limit) == status
}

// Many of these aren't whole once they're multiplied by 1000 as floats.
test "a limit accepts its own digits, and not a thousandth more" {
  for units in 0..5000 {
    limit = "{units / 1000}.{(units % 1000).zero_pad(3)}".to_float() else panic("a number")
    expect row([(limit, 0.75)], no_galaxy: 0.25).status(0.8, limit) == :matched
    expect row([(limit + 0.001, 0.75)], no_galaxy: 0.25).status(0.8, limit) == :ambiguous
  }
}

test "only the likeliest galaxy's separation counts" {
  expect row([(3.0, 0.75), (1.0, 0.25)]).status(0.8, 2.0) == :ambiguous
  expect row([(1.0, 0.75), (3.0, 0.25)]).status(0.8, 2.0) == :matched
}

test "a limit leaves alone what's matched, what's unmatched and what names no galaxy" {
  expect row([(9.0, 0.8)], no_galaxy: 0.2).status(0.8, 2.0) == :matched
  expect row([(1.0, 0.2)], no_galaxy: 0.8).status(0.8, 2.0) == :unmatched
  expect row([], no_galaxy: 0.6, other_pairing: 0.4).status(0.8, 648_000.0) == :ambiguous
}

test "however near a galaxy is, it isn't accepted if any rival has half of its probability" {
  (best, status): (Probability, Status) =
    each((0.25, :ambiguous), (0.5, :ambiguous), (0.5001, :matched))
  expect row([(0.0, best), (9.0, 0.25)]).status(0.8, 2.0) == status
  expect row([(0.0, best)], no_galaxy: 0.25).status(0.8, 2.0) == status
  expect row([(0.0, best)], other_pairing: 0.25).status(0.8, 2.0) == status
}

test "a near galaxy is accepted over a crowd of weak rivals" {
  expect chances([100.0] + List.filled(300, 2.0)).status(0.8, 2.0) == :matched
}
