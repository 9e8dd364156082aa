// Chooses which links become pairs, so that each radio source is in exactly one group, and weighs
// each group against the other ways to pair its sources.
import ./lobes { Link }

// A pair's link is a position in the list of links.
pub type Group = single(row: Size) | pair(first: Size, second: Size, link: Size)

pub spec fn times_in(group: Group, row: Int) -> Int {
  match group {
    :single(only) => Int(only == row)
    :pair(first, second, _) => Int(first == row) + Int(second == row)
  }
}

pub spec fn has_own_link(group: Group, links: [Link]) -> Bool {
  if group is :pair(first, second, at) {
    links.get(at) is some(link) and link.first == first and link.second == second
  }
}

// Returns the groups in the order of their first rows.
pub fn groups(source_count: Size, links: [Link]) -> List<Group> {
  // Every source appears exactly once, and nothing else does.
  claim every row: Int {
    result.sum(group => times_in(group, row)) == Int(0 <= row < source_count)
  }

  claim every group in result { has_own_link(group, links) }

  chosen = choose(source_count, links)
  var found = List<Group>()
  found.reserve_exact(source_count)
  for row in 0..source_count {
    invariant every other: Int {
      found.sum(group => times_in(group, other))
        == Int(0 <= other < source_count and first_of(chosen, links, other) < row)
    }

    if chosen[row] is some(at) {
      if links[at].first == row { found.push(:pair(row, links[at].second, at)) }
    } else {
      found.push(:single(row))
    }
  }

  found
}

spec fn first_of(chosen: [Size?], links: [Link], row: Int) -> Int {
  if chosen.get(row) is some(some(at)) and links.get(at) is some(link) { link.first } else { row }
}

// A source's link has that source at one end, and was chosen for both of its ends.
spec fn is_consistent(chosen: [Size?], links: [Link]) -> Bool {
  every row in 0..chosen.size {
    if chosen[row] is some(at) {
      at < links.size
        and links[at].second < chosen.size
        and (links[at].first == row or links[at].second == row)
        and chosen[links[at].first] == at
        and chosen[links[at].second] == at
    }
  }
}

// Returns each source's link, if it has one. The best odds go first, and must be better than even.
fn choose(source_count: Size, links: [Link]) -> List<Size?> {
  claim result.size == source_count and is_consistent(result, links)

  var chosen: List<Size?> = List.filled(source_count, none)
  for at in best_first(links) {
    link = links[at]
    if chosen[link.first] is none and chosen[link.second] is none {
      chosen[link.first] = at
      chosen[link.second] = at
    }
  }

  chosen
}

fn best_first(links: [Link]) -> List<Size> {
  var ranked = List<(Int, Size)>()
  for at, link in links {
    // The bits of positive numbers are in the same order as the numbers.
    if link.odds > 1.0 { ranked.push((-Int(link.odds.bits()), at)) }
  }

  ranked.sort_by_int(item => item.0)
  ranked.map(item => item.1)
}

// The other ways to group a group's sources. Odds here are against the way that was chosen.
pub data Rivals {
  total_odds: F64 = 0.0,
  best_odds: F64 = 0.0,
  best_link: Size? = none,  // none if the best is to split a pair, or if there's no other way
}

// The probability that the way that was chosen is right.
pub fn Rivals.pairing(self) -> F64 { 1.0 / (1.0 + @total_odds) }

// Each source's links, in order. A way to pair the sources weighs its links' odds multiplied, so a
// link that lost may still be a close rival, if the sources that it would free can pair up too.
pub type Rivalries { starts: List<Size>, ends: List<End> }

// A link, as seen from one of its sources.
type End { link: Size, other: Size, odds: F64 }

pub fn Rivalries.new(source_count: Size, links: [Link]) -> Rivalries {
  var starts: List<Size> = List.filled(source_count + 1, 0)
  for link in links {
    starts[link.first] += 1
    starts[link.second] += 1
  }

  for row in 0..source_count { starts[row + 1] += starts[row] }

  // Filling each source's part from its back moves its entry in `starts` to its front.
  var ends = List.filled(2 * links.size, End { link: 0, other: 0, odds: 0.0 })
  for at, link in reverse links {
    for (row, other) in [(link.first, link.second), (link.second, link.first)] {
      starts[row] -= 1
      ends[starts[row]] = End { link: at, other, odds: link.odds }
    }
  }

  Rivalries { starts, ends }
}

inline fn Rivalries.ends_of(self, row: Size) -> [End] { @ends[@starts[row]..@starts[row + 1]] }

// The odds may be too high in a large tangle of links, but they're never too low.
pub inline fn Rivalries.of(self, group: Group) -> Rivals {
  match group {
    :single(row) => if @ends_of(row).is_empty() { Rivals {} } else { @of_single(row) }
    :pair(first, second, link) => @of_pair(first, second, link)
  }
}

fn Rivalries.of_single(self, row: Size) -> Rivals {
  var rivals = Rivals {}, taken: List<Size> = [row]
  ends = @ends_of(row)
  for end in ends {
    odds = @link_odds(end, edit taken, Effort {}.toward(end, ends.size))
    rivals.total_odds += odds
    rivals.consider(odds, end.link)
  }

  rivals
}

// If a pair is wrong, its first source is single or uses another link, and so is its second. So
// each source gives a bound on the total, and the lower is kept.
fn Rivalries.of_pair(self, first: Size, second: Size, link: Size) -> Rivals {
  own = @ends_of(first).first_where(end => end.link == link) else panic("a pair has its own link")
  var rivals = Rivals { total_odds: F64.infinity(), best_odds: 1.0 / own.odds }
  for (row, partner) in [(first, second), (second, first)] {
    var taken: List<Size> = [row]
    single = (1.0 + @paired_odds(partner, edit taken, Effort {})) / own.odds
    var total = single
    ends = @ends_of(row)
    for end in ends {
      if end.link == link { continue }
      odds = single * @link_odds(end, edit taken, Effort {}.toward(end, ends.size))
      total += odds
      rivals.consider(odds, end.link)
    }

    rivals.total_odds = min(rivals.total_odds, total)
  }

  rivals
}

// Returns the odds that a source is paired rather than single, if the taken ones weren't there.
fn Rivalries.paired_odds(self, row: Size, edit taken: List<Size>, effort: Effort) -> F64 {
  taken.push(row)
  var total = 0.0
  ends = @ends_of(row)
  for end in ends {
    if taken.has(end.other) { continue }
    total += @link_odds(end, edit taken, effort.toward(end, ends.size))
  }

  _ = taken.pop()
  total
}

// Returns the odds that the last source taken uses a link rather than being single. Those are the
// link's own, times the probability that its other source is free. If the effort runs out, that's
// taken as 1 or 0, and to err high here it has to err low on the links that compete with this one.
fn Rivalries.link_odds(self, end: End, edit taken: List<Size>, effort: Effort) -> F64 {
  if effort.steps < @ends_of(end.other).size or effort.influence < least_influence {
    return if effort.errs_high { end.odds } else { 0.0 }
  }

  opposed = Effort { ..effort, errs_high: not effort.errs_high }
  end.odds / (1.0 + @paired_odds(end.other, edit taken, opposed))
}

// This is enough for six sources that each have a link to all the others.
const most_steps = 5 * 5 * 5 * 5 * 5 * 5

// What lies beyond links whose odds multiply to less than this is too slight to be worth its time.
const least_influence = 1e-7

// Weighing every pairing takes exponential time, so a source's links share out its steps. The
// influence says how much what lies ahead can matter.
type Effort { steps: Size = most_steps, influence: F64 = 1.0, errs_high: Bool = true }

inline fn Effort.toward(self, end: End, link_count: Size) -> Effort {
  Effort { ..self, steps: @steps / link_count, influence: @influence * min(end.odds, 1.0) }
}

// A tie goes to the earlier link.
fn Rivals.consider(edit self, odds: F64, link: Size) {
  if odds > @best_odds or (odds == @best_odds and @best_link is some(best) and link < best) {
    @best_odds = odds
    @best_link = link
  }
}
