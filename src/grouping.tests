import random
import ./sky { Degrees }

fn link(first: Size, second: Size, odds: F64) -> Link {
  Link { first, second, odds, midpoint: Degrees { ra: 0.0, dec: 0.0 }, candidates: [] }
}

test "the best link wins a source, and the loser's other source is free to pair" {
  expect groups(5, [link(0, 1, 5.0), link(0, 4, 2.0), link(1, 2, 9.0)])
    == [:pair(0, 4, 1), :pair(1, 2, 2), :single(3)]
}

test "even odds make no pair, and a tie goes to the earlier link" {
  expect groups(2, [link(0, 1, 1.0)]) == [:single(0), :single(1)]
  expect groups(3, [link(0, 1, 2.0), link(1, 2, 2.0)]) == [:pair(0, 1, 0), :single(2)]
  expect groups(0, []).is_empty()
}

test "a link that lost is a rival to the groups at both of its ends" {
  links = [link(0, 1, 8.0), link(1, 2, 6.0), link(3, 4, 0.5)]
  rivalries = Rivalries(6, links)
  expect groups(6, links).map(group => rivalries.of(group)) == [
    Rivals { total_odds: 0.875, best_odds: 0.75, best_link: 1 },
    Rivals { total_odds: 6.0 / 9.0, best_odds: 6.0 / 9.0, best_link: 1 },
    Rivals { total_odds: 0.5, best_odds: 0.5, best_link: 2 },
    Rivals { total_odds: 0.5, best_odds: 0.5, best_link: 2 },
    Rivals {},
  ]
}

// Lists every way to pair sources by the links from `first` on, each as the links that it uses.
fn pairings(links: [Link], first: Size = 0) -> List<List<Size>> {
  next = links.get(first) else return [[]]
  var found = List<List<Size>>()
  for rest in pairings(links, first + 1) {
    found.push(rest)
    if not rest.any(at => has_end(links[at], next.first) or has_end(links[at], next.second)) {
      found.push(rest + [first])
    }
  }

  found
}

fn has_end(link: Link, row: Size) -> Bool { link.first == row or link.second == row }

// Returns the probability of the pairings that pass a test. Each weighs its links' odds multiplied.
fn probability(links: [Link], ways: [List<Size>], holds: fn([Size]) -> Bool) -> F64 {
  var total = 0.0, wanted = 0.0
  for way in ways {
    var weight = 1.0
    for at in way { weight *= links[at].odds }
    total += weight
    if holds(way) { wanted += weight }
  }

  wanted / total
}

fn is_in(group: Group, links: [Link], way: [Size]) -> Bool {
  match group {
    :single(row) => not way.any(at => has_end(links[at], row))
    :pair(_, _, at) => way.has(at)
  }
}

// The odds may be all alike, or up to a million times apart.
fn any_links(seed: Int, source_count: Size, most_percent: Int) -> List<Link> {
  var rng = random.new(seed), links = List<Link>()
  (percent, spread) = (most_percent - rng.below(most_percent * 3 / 4), F64(rng.below(7)))
  for first in 0..source_count {
    for second in first + 1..source_count {
      if rng.below(100) >= percent { continue }
      links.push(link(first, second, 1000.0 * 10.0.pow(-spread * rng.float())))
    }
  }

  links
}

test "among six sources, rivals are as likely as trying every pairing says" (seed: u32) {
  links = any_links(seed, 6, 100)
  (chosen, ways) = (groups(6, links), pairings(links))
  rivalries = Rivalries(6, links)
  for group in chosen {
    rivals = rivalries.of(group)
    expect rivals.pairing().is_near(probability(links, ways, way => is_in(group, links, way)), 1e-5)

    // The best rival is the likeliest of the other links of its sources, or to leave them single.
    rows = rows_of(group)
    apart = if rows.size == 1 {
      0.0
    } else {
      probability(links, ways, way => rows.all(row => is_in(:single(row), links, way)))
    }

    chances = List.filled_by(links.size, at => {
      is_rival = rows.count(row => has_end(links[at], row)) == 1
      if is_rival { probability(links, ways, way => way.has(at)) } else { 0.0 }
    })

    best = rivals.best_link.map(at => chances[at]) else apart
    expect chances.all(chance => chance <= 1.000_01 * best) and apart <= 1.000_01 * best
  }
}

fn rows_of(group: Group) -> List<Size> {
  match group {
    :single(row) => [row]
    :pair(first, second, _) => [first, second]
  }
}

test "in a larger tangle, a group is never surer than trying every pairing says" (seed: u32) {
  links = any_links(seed, 10, 70)
  (chosen, ways) = (groups(10, links), pairings(links))
  rivalries = Rivalries(10, links)
  for group in chosen {
    expect rivalries.of(group).pairing()
      <= probability(links, ways, way => is_in(group, links, way)) + 1e-12
  }
}

test "a heap of sources that could all pair with each other takes little time, and none is sure" {
  count = each(7, 20, 300)
  var links = List<Link>()
  for first in 0..count {
    for second in first + 1..count { links.push(link(first, second, 1000.0)) }
  }

  rivalries = Rivalries(count, links)
  expect groups(count, links).all(group => rivalries.of(group).pairing() <= 1.0 / F64(count - 1))
}
