// Counts what the shifted copies of the radio catalog find, where any match can only be false.
// Their rows are never printed, so they keep only what could give a match.
import parallel
import ./batches { SourceBatch }
import ./grouping { Rivalries }
import ./hosts { Hosts }
import ./lobes { Link, LinkParts }
import ./search { Candidate, Search }
import ./settings { Settings }
import ./singles
import ./verdict { Chances }

// A shifted source whose candidates may be enough for a match.
pub data Prospect { row: Size, candidates: List<Candidate> }

// What one run of sources finds in one shifted copy. A link that can't give a match is still a
// rival to others, so it's kept, but without its candidates.
pub data Findings {
  links: List<Link> = [],
  prospects: List<Prospect> = [],
  bystanders: Int = 0,
  covered_sources: Int = 0,
}

pub data ShiftedCopy { runs: List<Findings> }

// Adds what a batch finds in the copy that it's been shifted to.
pub fn Findings.add(edit self, edit search: Search, batch: SourceBatch, hosts: Hosts) {
  (placed, settings, start) = (batch.placed, batch.radio.settings(), @links.size)
  lobes.add_links(edit @links, edit search, batch, hosts)
  for edit link in @links[start..] {
    is_hopeless = not (link.odds > 1.0 and could_match(link.candidates, hosts, settings))
    if is_hopeless { link.candidates = [] }
  }

  // Even a hopeless source needs its whole list, since no candidate is a bystander.
  @bystanders += singles.search_batch(edit search, placed.sources, placed.points, settings)
  @covered_sources += search.covered.count(is_covered => is_covered)
  for at, row in placed.rows {
    candidates = search.found.get(at)
    if could_match(candidates, hosts, settings) { @prospects.push(Prospect { row, candidates }) }
  }
}

pub fn Findings.shrink_to_fit(edit self) {
  @links.shrink_to_fit()
  @prospects.shrink_to_fit()
}

fn confidence_of(settings: Settings) -> F64 { F64(settings.confidence.units) / 10_000.0 }

// Returns false only if these can't give a match, even with no rival pairing. The margin is far
// more than rounding can take.
fn could_match(candidates: [Candidate], hosts: Hosts, settings: Settings) -> Bool {
  if candidates.is_empty() { return false }
  needed = if settings.accept_within is none {
    confidence_of(settings) * hosts.total_weight(candidates)
  } else {
    // A match is likelier than no galaxy. It needn't be twice as likely until both are rounded.
    hosts.weight_of_none()
  }

  candidates.any(candidate => hosts.weight(candidate) >= 0.999_999 * needed)
}

// The sums over all of the shifted copies.
pub data ShiftedTotals { matches: Int, bystanders: Int, covered_sources: Int }

// This empties the copies.
pub fn add_up(edit copies: [ShiftedCopy], hosts: Hosts, settings: Settings) -> ShiftedTotals {
  bystanders = copies.sum(one => one.runs.sum(run => run.bystanders))
  covered_sources = copies.sum(one => one.runs.sum(run => run.covered_sources))
  var matches = List.filled(copies.size, 0)
  parallel.each_index(copies.size, at => {
    matches[at] = count_matches(copies[at].runs.take(), hosts, settings)
  })

  ShiftedTotals { matches: matches.sum(), bystanders, covered_sources }
}

// Counts the matches in a shifted copy. Only its prospects and the ends of its links can be in one,
// so it numbers those afresh, with the prospects first, and groups just them.
fn count_matches(take runs: List<Findings>, hosts: Hosts, settings: Settings) -> Int {
  var parts: LinkParts = [], prospects = List<Prospect>()
  prospects.reserve_exact(runs.sum(run => run.prospects.size))
  for run in take runs {
    parts.push(take run.links)
    prospects.append(take run.prospects)
  }

  var links = lobes.joined(parts), numbers = Map<Size, Size>()
  for number, prospect in prospects { numbers[prospect.row] = number }
  for edit link in links {
    a: Size = numbers.get_or_insert(link.first, numbers.size)
    b: Size = numbers.get_or_insert(link.second, numbers.size)
    link = Link { ..link, first: min(a, b), second: max(a, b) }
  }

  groups = grouping.groups(numbers.size, links)
  rivalries = Rivalries(numbers.size, links)
  var count = 0
  for group in groups {
    candidates = match group {
      :single(number) if number < prospects.size => prospects[number].candidates
      :single(_) => continue
      :pair(_, _, link) => links[link].candidates
    }

    if candidates.is_empty() { continue }
    chances = Chances(candidates, hosts, rivalries.of(group).pairing())
    count += Int(chances.status(settings.confidence, settings.accept_within) is :matched)
  }

  count
}
