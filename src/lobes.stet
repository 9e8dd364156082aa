// Weighs the pairs of radio sources that could be one galaxy's lobes.
import math { tau }
import ./batches { Pair, SourceBatch }
import ./hosts { Hosts }
import ./pair_limits { radio_field }
import ./search { Candidate, Search, Target }
import ./settings { Settings }
import ./singles
import ./sky { Degrees }
import ./variances { frame_variance, lopsided_variance }

// There's about one pair of lobes for every ten radio sources.
const pairs_per_source = 0.1

// A midpoint counts if its candidates together have at least these odds against no galaxy.
const least_midpoint_odds = 0.25

// Two sources that may be lobes, and the candidates at their midpoint. The odds are that they're a
// pair rather than unrelated.
pub data Link {
  first: Size,
  second: Size,
  midpoint: Degrees,
  candidates: List<Candidate>,
  odds: F64,
} where first < second

// The links of one copy, as the cores found them, with a list for each run of sources.
pub type LinkParts = List<List<Link>>

// Puts the links in order of rows.
pub fn joined(take parts: LinkParts) -> List<Link> {
  var links = List<Link>()
  links.reserve_exact(parts.sum(part => part.size))
  for part in take parts { links.append(part) }

  links.sort_by_int(link => link.first)
  var start: Size = 0
  for end in 1..=links.size {
    if end < links.size and links[end].first == links[start].first { continue }
    if end - start > 1 { links[start..end].sort_by(link => link.second) }
    start = end
  }

  links
}

fn targets_of(pairs: [Pair], settings: Settings) -> List<Target> {
  midpoints = sky.points_toward(pairs.map(pair => pair.bright.point.plus(pair.faint.point)))
  List.filled_by(pairs.size, at => {
    (a, b) = (pairs[at].bright, pairs[at].faint)
    Target {
      point: midpoints[at],
      variance: (a.source.variance() + b.source.variance()) / 4.0
        + lopsided_variance(a.point.squared_chord(b.point))
        + frame_variance(settings),
    }
  })
}

// Adds a link for each of a batch's pairs whose midpoint counts, in the copy that it's in.
pub fn add_links(edit links: List<Link>, edit search: Search, batch: SourceBatch, hosts: Hosts) {
  (radio, settings, pairs) = (batch.radio, batch.radio.settings(), batch.pairs())
  targets = targets_of(pairs, settings)
  bar = hosts.bar(odds: least_midpoint_odds)
  search.run_above(targets, bar)
  var ends = List<Target>(), similar_counts = Map<Size, Int>()
  (start, field) = (links.size, radio_field(settings))
  for at, pair in pairs {
    candidates = search.found.get(at)
    if hosts.weight_of_any(candidates) < bar.weight { continue }

    // Bright sources are rare, so they seldom meet by chance.
    similar = similar_counts.get_or_insert_by(
      pair.bright.row,
      () => radio.count_similar(pair.bright.row, pair.bright.point, field, batch.copy_number),
    )
    prior_odds =
      pairs_per_source * partner_density(pair, settings) / (F64(similar) / sky.area_within(field))
    links.push(Link {
      first: min(pair.bright.row, pair.faint.row),
      second: max(pair.bright.row, pair.faint.row),
      midpoint: Degrees { ra: targets[at].point.ra, dec: targets[at].point.dec },
      odds: prior_odds * hosts.total_weight(candidates),
      candidates,
    })

    for lobe in [pair.bright, pair.faint] {
      ends.push(singles.target_of(lobe.source, lobe.point, settings))
    }
  }

  search.run(ends)
  for at, edit link in links[start..] {
    link.odds /= weight_apart(search, 2 * at, 2 * at + 1, hosts)
  }
}

// Returns how likely a lobe's partner is to be just where it is, per steradian, if all spans up to
// the longest are equally likely. A span that's less than its own error can't be told from that
// error.
fn partner_density(pair: Pair, settings: Settings) -> F64 {
  (a, b) = (pair.bright, pair.faint)
  error = (a.source.variance() + b.source.variance() + frame_variance(settings)).sqrt()
  span = max(a.point.squared_chord(b.point).sqrt(), error)
  1.0 / (tau * span * max(sky.radians(settings.pair_span), error))
}

// Returns the weight of every way for two of a search's targets to be unrelated: each has its own
// galaxy, or none. Nothing is known of an uncovered one's galaxy, so it weighs 1.
fn weight_apart(search: Search, first: Int, second: Int, hosts: Hosts) -> F64 {
  (a, b) = (search.found.get(first), search.found.get(second))
  match (search.covered[first], search.covered[second]) {
    (true, true) => covered_weight_apart(a, b, hosts)
    (true, false) => hosts.total_weight(a)
    (false, true) => hosts.total_weight(b)
    (false, false) => 1.0
  }
}

// One galaxy that both sources fit is no sign that they're unrelated. Both lists are in the
// catalog's order.
fn covered_weight_apart(a: [Candidate], b: [Candidate], hosts: Hosts) -> F64 {
  b_total = hosts.total_weight(b)
  var total = hosts.weight_of_none() * b_total
  for candidate in a {
    at = b.partition_point(other => other.galaxy < candidate.galaxy)
    shared = if b.get(at) is some(other) and other.galaxy == candidate.galaxy {
      hosts.weight(other)
    } else {
      0.0
    }

    // Rounding can lose the weight of none beside a huge shared weight.
    total += hosts.weight(candidate) * max(b_total - shared, hosts.weight_of_none())
  }

  total
}
