// Matches a whole radio catalog.
import parallel
import ./catalog { Source }
import ./galaxies { Candidate, Galaxies }
import ./grouping { Group, Rivals, times_in }
import ./hosts { Hosts }
import ./radio { Link, Radio }
import ./settings { Settings }
import ./sky { Point }
import ./verdict { Chances }

// A line of the output. The point is the source's own, or a pair's midpoint.
pub data Entry {
  group: Group,
  point: Point,
  chances: Chances,
  other_pairing_galaxy: Int?,  // the likeliest host under the likeliest other pairing
}

pub data Matches { entries: List<Entry>, host_fraction: F64 }

pub fn run(sources: [Source], optical: [Source], settings: Settings) -> Matches {
  // Every radio source appears exactly once, alone or in a pair.
  claim every row: Int {
    result.entries.sum(entry => times_in(entry.group, row)) == Int(0 <= row < sources.size)
  }

  galaxies = Galaxies(optical, settings.field)
  radio = Radio(sources, galaxies, settings)
  hosts = Hosts.learn(optical, radio.candidates)
  Matches { entries: entries(sources, radio, galaxies, hosts), host_fraction: hosts.fraction }
}

fn entries(sources: [Source], radio: Radio, galaxies: Galaxies, hosts: Hosts) -> List<Entry> {
  links = radio.links(galaxies, hosts)
  groups = grouping.groups(sources.size, links)
  rivals = grouping.rivals(sources.size, links, groups)
  parallel.filled_by(groups.size, at => {
    group = groups[at]
    pairing = 1.0 / (1.0 + rivals[at].total_odds)
    (point, chances) = match group {
      :single(row) => (sources[row].point(), Chances(radio.candidates[row], hosts, pairing))
      :pair(_, _, link) => (links[link].midpoint, Chances(links[link].candidates, hosts, pairing))
    }

    candidates = rival_candidates(group, rivals[at], radio, links)
    other_pairing_galaxy = candidates.max_by(candidate => hosts.weight(candidate))?.galaxy
    Entry { group, point, chances, other_pairing_galaxy }
  })
}

fn rival_candidates(group: Group, rivals: Rivals, radio: Radio, links: [Link]) -> List<Candidate> {
  if rivals.best_link is some(link) { return links[link].candidates }
  match group {
    :single(_) => []
    :pair(first, second, _) => radio.candidates[first] + radio.candidates[second]
  }
}
