// Matches a whole radio catalog, and then shifted copies of it, whose matches can only be false.
import parallel
import ./catalog { Source }
import ./galaxies { Galaxies }
import ./search { Candidate }
import ./grouping { Group, Rivals, times_in }
import ./hosts { Hosts }
import ./lobes { Findings, Link }
import ./radio { Radio, real }
import ./singles { Singles }
import ./settings { Settings }
import ./sky { Heading, Point }
import ./verdict { Chances }

// A line of the output. The point is the source's own, or a pair's midpoint.
pub data Entry {
  group: Group,
  point: Point,
  chances: Chances,
  other_pairing_galaxy: Size?,  // the likeliest host under the likeliest other pairing
}

pub data Matches {
  entries: List<Entry>,
  host_fraction: F64,
  matched: Int,
  matched_after_shift: F64,  // the mean over the headings
}

// This errs on the high side. Every shifted source is open to a false match, while a real one whose
// host is in the catalog hardly ever is.
pub fn Matches.false_match_rate(self) -> F64? {
  if @matched == 0 { none } else { @matched_after_shift / F64(@matched) }
}

pub fn run(sources: [Source], galaxies: Galaxies, settings: Settings) -> Matches {
  // Every radio source appears exactly once, alone or in a pair.
  claim every row: Int {
    result.entries.sum(entry => times_in(entry.group, row)) == Int(0 <= row < sources.size)
  }

  radio = Radio(sources, settings)
  singles = Singles(radio, galaxies)
  hosts = Hosts.learn(galaxies.class_sizes, sources.size, row => singles.get(row))

  // The shifted copies keep what was learned from the real one, so that they face the same test.
  var shifted = lobes.find(radio, galaxies, hosts)
  links = shifted.remove(real).links
  found = entries(sources, singles, links, hosts)
  var false_counts = List.filled(shifted.size, 0)
  parallel.each_index(shifted.size, at => {
    false_counts[at] = count_false(edit shifted[at], hosts, settings)
  })

  Matches {
    host_fraction: hosts.fraction,
    matched: count_matched(found, settings),
    matched_after_shift: F64(false_counts.sum()) / F64(Heading.all.size),
    entries: found,
  }
}

fn count_matched(found: [Entry], settings: Settings) -> Int {
  found.count(entry => entry.chances.status(settings.confidence) is :matched)
}

// Counts the matches in a shifted copy. Only its prospects and the ends of its links can be in one,
// so it numbers those afresh, with the prospects first, and groups just them.
fn count_false(edit findings: Findings, hosts: Hosts, settings: Settings) -> Int {
  var numbers = Map<Size, Size>()
  for number, prospect in findings.prospects { numbers[prospect.row] = number }
  for edit link in findings.links {
    a: Size = numbers.get_or_insert(link.first, numbers.size)
    b: Size = numbers.get_or_insert(link.second, numbers.size)
    link = Link { ..link, first: min(a, b), second: max(a, b) }
  }

  groups = grouping.groups(numbers.size, findings.links)
  rivals = grouping.rivals(numbers.size, findings.links, groups)
  var count = 0
  for at, group in groups {
    candidates = match group {
      :single(number) if number < findings.prospects.size => findings.prospects[number].candidates
      :single(_) => continue
      :pair(_, _, link) => findings.links[link].candidates
    }

    count += Int(
      Chances(candidates, hosts, rivals[at].pairing()).status(settings.confidence) is :matched
    )
  }

  count
}

fn entries(sources: [Source], singles: Singles, links: [Link], hosts: Hosts) -> List<Entry> {
  groups = grouping.groups(sources.size, links)
  rivals = grouping.rivals(sources.size, links, groups)
  parallel.filled_by(groups.size, at => {
    group = groups[at]
    pairing = rivals[at].pairing()
    (point, chances) = match group {
      :single(row) => (sources[row].point(), Chances(singles.get(row), hosts, pairing))
      :pair(_, _, link) => (links[link].midpoint, Chances(links[link].candidates, hosts, pairing))
    }

    candidates = rival_candidates(group, rivals[at], singles, links)
    other_pairing_galaxy = candidates.max_by(candidate => hosts.weight(candidate))?.galaxy
    Entry { group, point, chances, other_pairing_galaxy }
  })
}

fn rival_candidates(
  group: Group,
  rivals: Rivals,
  singles: Singles,
  links: [Link],
) -> List<Candidate> {
  if rivals.best_link is some(link) { return links[link].candidates }
  match group {
    :single(_) => []
    :pair(first, second, _) => singles.get(first) + singles.get(second)
  }
}
