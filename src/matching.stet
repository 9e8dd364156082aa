// Matches a whole radio catalog, and then shifted copies of it, whose matches can only be false.
import parallel
import ./catalog { Source }
import ./galaxies { Galaxies }
import ./search { Candidate }
import ./grouping { Group, Rivals, times_in }
import ./hosts { Hosts }
import ./radio { Link, Radio, single_target }
import ./settings { Settings }
import ./sky { Heading, Point }
import ./verdict { Chances }

// A line of the output. The point is the source's own, or a pair's midpoint.
pub data Entry {
  group: Group,
  point: Point,
  chances: Chances,
  other_pairing_galaxy: Size?,  // the likeliest host under the likeliest other pairing
}

// A shift is at least this many times a source's error, which takes it well clear of its own host.
const shift_sigmas = 10.0

pub data Matches {
  entries: List<Entry>,
  host_fraction: F64,
  matched: Int,
  matched_after_shift: F64,  // the mean over the headings
}

// This errs on the high side. Every shifted source is open to a false match, while a real one whose
// host is in the catalog hardly ever is.
pub fn Matches.false_match_rate(self) -> F64? {
  if @matched == 0 { none } else { @matched_after_shift / F64(@matched) }
}

pub fn run(sources: [Source], galaxies: Galaxies, settings: Settings) -> Matches {
  // Every radio source appears exactly once, alone or in a pair.
  claim every row: Int {
    result.entries.sum(entry => times_in(entry.group, row)) == Int(0 <= row < sources.size)
  }

  radio = Radio(sources, galaxies, settings)
  hosts = Hosts.learn(galaxies.class_sizes, sources.size, row => radio.singles.get(row))
  real = entries(sources, radio, galaxies, hosts)

  // The shifted copies keep what was learned from the real one, so that they face the same test.
  var false_count = 0
  for heading in Heading.all {
    moved = shifted(sources, heading, settings)
    false_count += count_matched(
      entries(moved, Radio(moved, galaxies, settings), galaxies, hosts),
      settings,
    )
  }

  Matches {
    host_fraction: hosts.fraction,
    matched: count_matched(real, settings),
    matched_after_shift: F64(false_count) / F64(Heading.all.size),
    entries: real,
  }
}

fn count_matched(found: [Entry], settings: Settings) -> Int {
  found.count(entry => entry.chances.status(settings.confidence) is :matched)
}

fn shifted(sources: [Source], heading: Heading, settings: Settings) -> List<Source> {
  parallel.map(sources, source => {
    target = single_target(source, settings)
    clearance = sky.arcseconds_of(shift_sigmas * shift_sigmas * target.variance)
    point = target.point.moved(heading, max(settings.shift, clearance))
    Source { ..source, ra: point.ra, dec: point.dec }
  })
}

fn entries(sources: [Source], radio: Radio, galaxies: Galaxies, hosts: Hosts) -> List<Entry> {
  links = radio.links(galaxies, hosts)
  groups = grouping.groups(sources.size, links)
  rivals = grouping.rivals(sources.size, links, groups)
  parallel.filled_by(groups.size, at => {
    group = groups[at]
    pairing = 1.0 / (1.0 + rivals[at].total_odds)
    (point, chances) = match group {
      :single(row) => (sources[row].point(), Chances(radio.singles.get(row), hosts, pairing))
      :pair(_, _, link) => (links[link].midpoint, Chances(links[link].candidates, hosts, pairing))
    }

    candidates = rival_candidates(group, rivals[at], radio, links)
    other_pairing_galaxy = candidates.max_by(candidate => hosts.weight(candidate))?.galaxy
    Entry { group, point, chances, other_pairing_galaxy }
  })
}

fn rival_candidates(group: Group, rivals: Rivals, radio: Radio, links: [Link]) -> List<Candidate> {
  if rivals.best_link is some(link) { return links[link].candidates }
  match group {
    :single(_) => []
    :pair(first, second, _) => radio.singles.get(first) + radio.singles.get(second)
  }
}
