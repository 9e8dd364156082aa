// Chooses which links become pairs, so that each radio source is in exactly one group.
import ./lobes { Link }

// A pair's link is a position in the list of links.
pub type Group = single(row: Size) | pair(first: Size, second: Size, link: Size)

pub spec fn times_in(group: Group, row: Int) -> Int {
  match group {
    :single(only) => Int(only == row)
    :pair(first, second, _) => Int(first == row) + Int(second == row)
  }
}

pub spec fn has_own_link(group: Group, links: [Link]) -> Bool {
  if group is :pair(first, second, at) {
    links.get(at) is some(link) and link.first == first and link.second == second
  }
}

// Returns the groups in the order of their first rows.
pub fn groups(source_count: Size, links: [Link]) -> List<Group> {
  // Every source appears exactly once, and nothing else does.
  claim every row: Int {
    result.sum(group => times_in(group, row)) == Int(0 <= row < source_count)
  }

  claim every group in result { has_own_link(group, links) }

  chosen = choose(source_count, links)
  var found = List<Group>()
  found.reserve_exact(source_count)
  for row in 0..source_count {
    invariant every other: Int {
      found.sum(group => times_in(group, other))
        == Int(0 <= other < source_count and first_of(chosen, links, other) < row)
    }

    if chosen[row] is some(at) {
      if links[at].first == row { found.push(:pair(row, links[at].second, at)) }
    } else {
      found.push(:single(row))
    }
  }

  found
}

spec fn first_of(chosen: [Size?], links: [Link], row: Int) -> Int {
  if chosen.get(row) is some(some(at)) and links.get(at) is some(link) { link.first } else { row }
}

// A source's link has that source at one end, and was chosen for both of its ends.
spec fn is_consistent(chosen: [Size?], links: [Link]) -> Bool {
  every row in 0..chosen.size {
    if chosen[row] is some(at) {
      at < links.size
        and links[at].second < chosen.size
        and (links[at].first == row or links[at].second == row)
        and chosen[links[at].first] == at
        and chosen[links[at].second] == at
    }
  }
}

// Returns each source's link, if it has one. The best odds go first, and must be better than even.
fn choose(source_count: Size, links: [Link]) -> List<Size?> {
  claim result.size == source_count and is_consistent(result, links)

  var chosen: List<Size?> = List.filled(source_count, none)
  for at in best_first(links) {
    link = links[at]
    if chosen[link.first] is none and chosen[link.second] is none {
      chosen[link.first] = at
      chosen[link.second] = at
    }
  }

  chosen
}

fn best_first(links: [Link]) -> List<Size> {
  var ranked = List<(Int, Size)>()
  for at, link in links {
    // The bits of positive numbers are in the same order as the numbers.
    if link.odds > 1.0 { ranked.push((-Int(link.odds.bits()), at)) }
  }

  ranked.sort_by_int(item => item.0)
  ranked.map(item => item.1)
}

// The other ways to group a group's sources. Odds here are against the way that was chosen.
pub data Rivals {
  total_odds: F64 = 0.0,
  best_odds: F64 = 0.0,
  best_link: Size? = none,  // none if the best is to split a pair, or if there's no other way
}

// The probability that the way that was chosen is right.
pub fn Rivals.pairing(self) -> F64 { 1.0 / (1.0 + @total_odds) }

// Most groups have no rivals, and share the first entry. The odds are those of the group itself.
pub type Rivalries { entry_of: List<Size>, entries: List<Rivalry> }
type Rivalry { odds: F64 = 1.0, rivals: Rivals = Rivals {} }

// To use a link that lost would break up the groups at both of its ends, so it's no rival if either
// of those is sure.
pub fn Rivalries.new(source_count: Size, links: [Link], chosen: [Group]) -> Rivalries {
  var found = Rivalries { entry_of: List.filled(source_count, 0), entries: [Rivalry {}] }
  found.entries.reserve_exact(min(2 * links.size, chosen.size))
  for group in chosen {
    :pair(first, second, link) = group else continue
    entry = found.own_entry(first)
    found.entry_of[second] = entry
    found.entries[entry].odds = links[link].odds
    found.entries[entry].rivals.add(1.0 / links[link].odds, none)
  }

  for at, link in links {
    (a, b) = (found.own_entry(link.first), found.own_entry(link.second))
    if a == b { continue }
    odds = link.odds / (found.entries[a].odds * found.entries[b].odds)
    found.entries[a].rivals.add(odds, at)
    found.entries[b].rivals.add(odds, at)
  }

  found
}

fn Rivalries.own_entry(edit self, row: Size) -> Size {
  if @entry_of[row] == 0 {
    @entry_of[row] = @entries.size
    @entries.push(Rivalry {})
  }

  @entry_of[row]
}

pub inline fn Rivalries.of(self, group: Group) -> Rivals {
  match group {
    :single(row) | :pair(row, _, _) => @entries[@entry_of[row]].rivals
  }
}

fn Rivals.add(edit self, odds: F64, link: Size?) {
  @total_odds += odds
  if odds > @best_odds {
    @best_odds = odds
    @best_link = link
  }
}
