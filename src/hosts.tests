import random
import ./plain
import ./sky { Point }
import ./fixtures { bin_sizes }
import ./galaxies { bin_of }

// A quarter of the galaxies have magnitude 18, and the rest 22.
fn optical() -> [Int; bin_count] { bin_sizes([18.0, 22.0, 22.0, 22.0]) }

fn learn(sizes: [Int; bin_count], lists: [List<Candidate>]) -> Hosts {
  Hosts.learn(sizes, lists.size, row => lists[row])
}

fn candidate(magnitude: F64, closeness: F64) -> Candidate {
  Candidate { galaxy: 0, squared_chord: 0.0, bin: bin_of(magnitude), closeness }
}

test "with nothing to learn from, a bright galaxy counts for more" {
  hosts = learn(optical(), [])
  expect hosts.weight_of_none().is_near(0.3, 1e-12)
  expect hosts.weight(candidate(18.0, 10.0)).is_near(0.7 * 2.0 * 10.0, 1e-12)
  expect hosts.weight(candidate(22.0, 10.0)).is_near(0.7 * (0.5 / 0.75) * 10.0, 1e-12)
}

test "a large catalog overrules the guesses" {
  lists: List<List<Candidate>> = List.filled_by(2000, row => {
    if row % 4 == 0 { [candidate(22.0, 1000.0)] } else { [] }
  })

  hosts = learn(optical(), lists)
  expect hosts.fraction.is_near(0.25, 0.02)
  expect hosts.weight(candidate(22.0, 1.0)) > 5.0 * hosts.weight(candidate(18.0, 1.0))
}

test "no explanation is ever ruled out, whether every source has a host or none does" {
  list: List<Candidate> = if each(true, false) { [candidate(18.0, 1e12)] } else { [] }
  hosts = learn(optical(), List.filled(500, list))
  expect hosts.weight_of_none() > 0.0 and hosts.weight(candidate(22.0, 1.0)) > 0.0
}

test "a catalog may be empty" { expect learn(bin_sizes([]), []).fraction == 0.7 }

test "adding up a term at once gives what a loop does" (total: u32, times: u16, tie: u8) {
  for term in [1.0 / F64(Int(total) + 1), 1.0 + 1.0.ldexp(-40 - Int(tie % 13))] {
    var sum = 0.0
    for _ in 0..times { sum += term }
    expect added_up(term, times) == sum
  }
}

test "what's learned is the plain version's, to the last bit" (seed: u32, count: u8) {
  var rng = random.new(seed)

  // These thin out at both ends, so that bins are joined there.
  more = List.filled_by(each(0, 196, rng.below(600)), _ => {
    20.0 + 20.0 * (2.0 * rng.float() - 1.0).powi(5)
  })

  magnitudes = more + [18.0, 22.0, 22.0, 22.0]
  lists = List.filled_by(count, _ => List.filled_by(rng.below(4), _ => {
    candidate(magnitudes[rng.below(magnitudes.size)], 100.0 * rng.float())
  }))

  rows = magnitudes.map(brightness => plain.Row {
    id: "",
    point: Point(0.0, 0.0),
    error: 0.0,
    brightness,
  })

  expected = plain.learn(rows, lists.map(list => list.map(one => {
    plain.Candidate { galaxy: 0, squared_chord: 0.0, bin: one.bin, closeness: one.closeness }
  })))

  expect learn(bin_sizes(magnitudes), lists)
    == Hosts { fraction: expected.fraction, preference: expected.preference }
}

// Returns a catalog's magnitudes, and its bins, which have from one galaxy to a million.
fn uneven_catalog(edit rng: random.Rng) -> (List<F64>, [Int; bin_count]) {
  magnitudes = List.filled_by(1 + rng.below(30), _ => 130.0 * rng.float() - 30.0)
  var sizes = [0; bin_count]
  for magnitude in magnitudes { sizes[bin_of(magnitude)] += 1 << rng.below(21) }
  (magnitudes, sizes)
}

// A source adds at most a fiftieth to a class's share of the hosts, which is twice the least share
// of the galaxies that a class may have.
test "a few sources teach little about any magnitude, however rare it is" (seed: u32) {
  var rng = random.new(seed)
  (magnitudes, sizes) = uneven_catalog(edit rng)
  lists = List.filled_by(1 + rng.below(5), _ => List.filled_by(1 + rng.below(3), _ => {
    candidate(magnitudes[rng.below(magnitudes.size)], 10.0.pow(8.0 * rng.float() - 4.0))
  }))

  (guessed, learned) = (Hosts.guess(sizes), learn(sizes, lists))
  for bin in magnitudes.map(magnitude => bin_of(magnitude)) {
    expect 0.0 < learned.preference[bin] <= guessed.preference[bin] + 2.0 * F64(lists.size)
  }
}
