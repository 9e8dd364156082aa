// Chooses which links become pairs, so that each radio source is in exactly one group.
import ./radio { Link }

// A pair's link is a position in the list of links.
pub type Group = single(row: Size) | pair(first: Size, second: Size, link: Size)

pub spec fn times_in(group: Group, row: Int) -> Int {
  match group {
    :single(only) => Int(only == row)
    :pair(first, second, _) => Int(first == row) + Int(second == row)
  }
}

// Returns the groups in the order of their first rows.
pub fn groups(source_count: Size, links: [Link]) -> List<Group> {
  // Every source appears exactly once, and nothing else does.
  claim every row: Int {
    result.sum(group => times_in(group, row)) == Int(0 <= row < source_count)
  }

  chosen = choose(source_count, links)
  var found = List<Group>()
  for row in 0..source_count {
    invariant every other: Int {
      found.sum(group => times_in(group, other))
        == Int(0 <= other < source_count and first_of(chosen, links, other) < row)
    }

    if chosen[row] is some(at) {
      if links[at].first == row { found.push(:pair(row, links[at].second, at)) }
    } else {
      found.push(:single(row))
    }
  }

  found
}

spec fn first_of(chosen: [Size?], links: [Link], row: Int) -> Int {
  if chosen.get(row) is some(some(at)) and links.get(at) is some(link) { link.first } else { row }
}

// A source's link has that source at one end, and was chosen for both of its ends.
spec fn is_consistent(chosen: [Size?], links: [Link]) -> Bool {
  every row in 0..chosen.size {
    if chosen[row] is some(at) {
      at < links.size
        and links[at].second < chosen.size
        and (links[at].first == row or links[at].second == row)
        and chosen[links[at].first] == at
        and chosen[links[at].second] == at
    }
  }
}

// Returns each source's link, if it has one. The best odds go first, and must be better than even.
fn choose(source_count: Size, links: [Link]) -> List<Size?> {
  claim result.size == source_count and is_consistent(result, links)

  var chosen: List<Size?> = List.filled(source_count, none)
  for at in links.sorted_indexes((a, b) => a.odds > b.odds) {
    invariant chosen.size == source_count and is_consistent(chosen, links)

    link = links[at]
    if link.odds > 1.0 and chosen[link.first] is none and chosen[link.second] is none {
      chosen[link.first] = at
      chosen[link.second] = at
    }
  }

  chosen
}
