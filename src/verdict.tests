import ./fixtures { class_sizes }
import ./galaxies { class_of }

// With these hosts, a candidate's weight is 0.7 of its closeness, and no galaxy's is 0.3.
fn chances(closenesses: [F64], pairing: F64 = 1.0) -> Chances {
  candidates = List.filled_by(closenesses.size, galaxy => {
    Candidate { galaxy, squared_chord: 0.0, class: class_of(20.0), closeness: closenesses[galaxy] }
  })

  Chances(candidates, Hosts.learn(class_sizes([20.0]), 0, _ => []), pairing)
}

test "candidates are ranked by probability, and a tie keeps the catalog's order" {
  found = chances([1.0, 10.0, 1.0])
  expect found.galaxies.map(chance => "{chance.galaxy}: {chance.probability}")
    == ["1: 0.8045", "0: 0.0804", "2: 0.0804"]
  expect found.no_galaxy == 0.0344
}

test "statuses" {
  expect chances([]).status(0.8) == :unmatched
  expect chances([0.01, 0.01]).status(0.8) == :unmatched
  expect chances([1.0]).status(0.8) == :ambiguous
  expect chances([100.0, 10.0]).status(0.8) == :matched
  expect chances([100.0, 10.0]).status(0.95) == :ambiguous
  expect chances([1e15, 1e15]).status(0.7) == :ambiguous
  expect chances([100.0], pairing: 0.6).status(0.8) == :ambiguous
  expect chances([], pairing: 0.6).status(0.8) == :ambiguous
}

test "a crowd of weak rivals makes a match ambiguous" {
  expect chances([100.0] + List.filled(30, 2.0)).status(0.8) == :ambiguous
}

test "the probabilities add up to 1, apart from rounding" (exponents: List<i8>, pairing: u8) {
  found = chances(exponents.map(exponent => 2.0.powi(exponent)), F64(pairing) / 255.0)
  total = found.galaxies.sum(chance => chance.probability.units)
    + found.no_galaxy.units
    + found.other_pairing.units
  expect 10_000 - (exponents.size + 2) <= total <= 10_000
}
