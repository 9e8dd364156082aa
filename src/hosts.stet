// What the galaxies that produce radio sources are like, as learned from the catalogs themselves.
//
// This is the likelihood ratio method of Sutherland and Saunders (1992). Each explanation of a
// target has a weight, and its probability is its share of their total. It learns from groups, each
// of which is a single source or a pair of lobes.
import parallel
import ./classes { Class }
import ./galaxies { bin_count }
import ./search { Bar, Candidate }

// The starting guesses count as much as this many groups, so they decide in a small catalog and
// vanish in a large one.
const guess_strength = 50.0
const guessed_fraction = 0.7

const learning_rounds = 20

// A fixed number of parts keeps the sums the same on any number of cores.
const parts = 16

type PerBin = [F64; bin_count]

pub type Hosts {
  pub readonly fraction: F64,  // the share of groups that have a host in the optical catalog
  preference: PerBin,          // its class's share of the hosts, over its share of the galaxies
}

pub fn Hosts.weight(self, candidate: Candidate) -> F64 {
  @fraction * @preference[candidate.bin] * candidate.closeness
}

// Returns the weight of a candidate of each bin whose closeness is 1.
fn Hosts.appeal(self) -> PerBin {
  var appeal = @preference
  for edit one in appeal { one *= @fraction }
  appeal
}

// The weight of the explanation that the host isn't in the catalog.
pub fn Hosts.weight_of_none(self) -> F64 { 1.0 - @fraction }

// Returns the bar for a target to have a host with these odds.
pub fn Hosts.bar(self, odds: F64) -> Bar {
  Bar { appeal: @appeal(), weight: odds * @weight_of_none() }
}

pub fn Hosts.weight_of_any(self, candidates: [Candidate]) -> F64 {
  var total = 0.0
  for candidate in candidates { total += @weight(candidate) }
  total
}

pub fn Hosts.total_weight(self, candidates: [Candidate]) -> F64 {
  @weight_of_none() + @weight_of_any(candidates)
}

// Returns the starting guesses alone.
pub fn Hosts.guess(bin_sizes: [Int; bin_count]) -> Hosts {
  Hosts.from_counts(classes.joined(bin_sizes), [0.0; bin_count], 0)
}

// Learns by expectation maximization, from a list of candidates for each group. Each round
// counts the hosts that the last one's probabilities imply.
pub inline fn Hosts.learn(
  bin_sizes: [Int; bin_count],
  group_count: Size,
  candidates_of: pure fn(Int) -> [Candidate],
) -> Hosts {
  part_size = max(group_count.ceil_div(parts), 1)
  evidence = parallel.filled_by(group_count.ceil_div(part_size), number => {
    var part = Evidence {}
    for group in number * part_size..min((number + 1) * part_size, group_count) {
      part.add(candidates_of(group))
    }

    part.clues.shrink_to_fit()
    part
  })

  Hosts.learn_from(classes.joined(bin_sizes), group_count, evidence)
}

fn Hosts.learn_from(joined: [Class], group_count: Size, evidence: [Evidence]) -> Hosts {
  var hosts = Hosts.from_counts(joined, [0.0; bin_count], 0)
  for _ in 0..learning_rounds {
    expected = parallel.fold(
      evidence.size,
      parts,
      [0.0; bin_count],
      (edit counts, part) => evidence[part].count_hosts(hosts, edit counts),
      (edit counts, take part) => {
        for bin in 0..bin_count { counts[bin] += part[bin] }
      },
    )
    hosts = Hosts.from_counts(joined, expected, group_count)
  }

  hosts
}

// Returns just what adding a term so many times does, without a step for each of millions of
// galaxies. A class's share is defined as that sum, as it is in plain.tests. Multiplying would
// round once and not at every addition, which changes the share's last bits, and now and then a
// printed digit or a status with them.
//
// Between two powers of two, every addition after the first is rounded in the same way, so those
// are done at once.
fn added_up(term: F64, times: Int) -> F64 {
  var sum = 0.0, left = times
  while left > 0 {
    power = 1.0.ldexp(sum.frexp().1)
    is_first = left == times
    sum += term
    left -= 1
    step = sum + term - sum
    jump = if is_first { 0 } else { ((power - sum) / step - 2.0).to_int_clamped(0, left) }
    sum += F64(jump) * step
    left -= jump
  }

  sum
}

// The candidates of some groups, one after another, so that a round has no branches to mispredict.
// Groups that have none aren't counted. Each clue has the number of its group, and a `carry` that's
// 0 for a group's first and 1 for the rest.
type Evidence { clues: List<Clue> = [], group_count: Size = 0 }
type Clue { closeness: F64, group: Size, carry: F32, bin: u16 }

inline fn Evidence.add(edit self, candidates: [Candidate]) {
  for at, candidate in candidates {
    @clues.push(Clue {
      closeness: candidate.closeness,
      group: @group_count,
      carry: F32(min(at, 1)),
      bin: u16(candidate.bin),
    })
  }

  @group_count += Int(not candidates.is_empty())
}

simd fn Evidence.count_hosts(self, hosts: Hosts, edit counts: PerBin) {
  (appeal, weight_of_none) = (hosts.appeal(), hosts.weight_of_none())
  var totals = List.filled(@group_count, 0.0), sum = 0.0
  for clue in @clues {
    sum = sum.mul_add(F64(clue.carry), appeal[clue.bin] * clue.closeness)
    totals[clue.group] = sum
  }

  for clue in @clues {
    counts[clue.bin] += appeal[clue.bin] * clue.closeness / (weight_of_none + totals[clue.group])
  }
}

// The guess is that hosts are bright: half of them are among the brightest quarter of galaxies, a
// tenth among the brightest hundredth, and so on.
fn Hosts.from_counts(joined: [Class], counts: PerBin, group_count: Int) -> Hosts {
  host_count = total_of(counts)
  share_of_one = 1.0 / F64(joined.sum(class => class.size))
  var preference = [0.0; bin_count], brighter = 0.0
  for class in joined {
    if class.size == 0 { continue }
    share = added_up(share_of_one, class.size)
    guess = (brighter + share).sqrt() - brighter.sqrt()
    count = total_of(counts[class.start..class.end])
    share_of_hosts = (count + guess_strength * guess) / (host_count + guess_strength)
    preference[class.start..class.end].fill(share_of_hosts / share)
    brighter += share
  }

  fraction = (host_count + guess_strength * guessed_fraction) / (F64(group_count) + guess_strength)
  Hosts { fraction, preference }
}

fn total_of(counts: [F64]) -> F64 {
  var total = 0.0
  for count in counts { total += count }
  total
}
