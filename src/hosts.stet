// What the galaxies that produce radio sources are like, as learned from the catalogs themselves.
//
// This is the likelihood ratio method of Sutherland and Saunders (1992). Each explanation of a
// target has a weight, and its probability is its share of their total.
import parallel
import ./galaxies { Candidate, class_count }

// The starting guesses count as much as this many sources, so they decide in a small catalog and
// vanish in a large one.
const guess_strength = 50.0
const guessed_fraction = 0.7

const learning_rounds = 20

// A fixed number of parts keeps the sums the same on any number of cores.
const parts = 16

type PerClass = [F64; class_count]

pub type Hosts {
  pub readonly fraction: F64,  // of radio sources, those with a host in the optical catalog
  preference: PerClass,        // a class's share of the hosts, over its share of all galaxies
}

pub fn Hosts.weight(self, candidate: Candidate) -> F64 {
  @fraction * @preference[candidate.class] * candidate.closeness
}

// The weight of the explanation that the host isn't in the catalog.
pub fn Hosts.weight_of_none(self) -> F64 { 1.0 - @fraction }

pub fn Hosts.weight_of_any(self, candidates: [Candidate]) -> F64 {
  var total = 0.0
  for candidate in candidates { total += @weight(candidate) }
  total
}

pub fn Hosts.total_weight(self, candidates: [Candidate]) -> F64 {
  @weight_of_none() + @weight_of_any(candidates)
}

// Learns by expectation maximization, from a list of candidates for each radio source. Each round
// counts the hosts that the last one's probabilities imply.
pub fn Hosts.learn(class_sizes: [Int; class_count], candidate_lists: [List<Candidate>]) -> Hosts {
  shares = shares_of(class_sizes)
  var hosts = Hosts.from_counts(shares, [0.0; class_count], 0)
  for _ in 0..learning_rounds {
    hosts = Hosts.from_counts(shares, hosts.expected_counts(candidate_lists), candidate_lists.size)
  }

  hosts
}

fn shares_of(class_sizes: [Int; class_count]) -> PerClass {
  var shares = [0.0; class_count]
  one = 1.0 / F64(class_sizes.sum())
  for class, size in class_sizes {
    for _ in 0..size { shares[class] += one }
  }

  shares
}

fn Hosts.expected_counts(self, candidate_lists: [List<Candidate>]) -> PerClass {
  parallel.fold(
    candidate_lists.size,
    parts,
    [0.0; class_count],
    (edit counts, row) => {
      total = @total_weight(candidate_lists[row])
      for candidate in candidate_lists[row] {
        counts[candidate.class] += @weight(candidate) / total
      }
    },
    (edit counts, take part) => {
      for class in 0..class_count { counts[class] += part[class] }
    },
  )
}

// The guess is that hosts are bright: half of them are among the brightest quarter of galaxies, a
// tenth among the brightest hundredth, and so on.
fn Hosts.from_counts(shares: PerClass, counts: PerClass, radio_count: Int) -> Hosts {
  var host_count = 0.0
  for count in counts { host_count += count }

  var preference = [0.0; class_count], brighter = 0.0
  for class, share in shares {
    if share == 0.0 { continue }
    guess = (brighter + share).sqrt() - brighter.sqrt()
    share_of_hosts = (counts[class] + guess_strength * guess) / (host_count + guess_strength)
    preference[class] = share_of_hosts / share
    brighter += share
  }

  fraction = (host_count + guess_strength * guessed_fraction) / (F64(radio_count) + guess_strength)
  Hosts { fraction, preference }
}
