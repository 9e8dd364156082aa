// Matches a whole radio catalog, and then shifted copies of it, whose matches can only be false.
import parallel
import ./catalog { Source }
import ./clearance
import ./galaxies { Galaxies }
import ./search { Candidate }
import ./grouping { Group, Rivalries, has_own_link, times_in }
import ./hosts { Hosts }
import ./ids { Address }
import ./lobes { Link }
import ./radio { Radio }
import ./shifted
import ./singles { Singles }
import ./settings { Settings }
import ./sweep { AllCopies }
import ./totals { Bystanders, CoveredSources, StatusCounts, Totals }
import ./verdict { Chances, Status, lists_just }

pub type Matches {
  pub readonly groups: List<Group>,  // one for each line of the output
  pub readonly links: List<Link>,
  rivalries: Rivalries,
  singles: Singles,
  hosts: Hosts,
}

pub data Outcome { matches: Matches, totals: Totals }

pub fn run(sources: [Source], galaxies: Galaxies, settings: Settings) -> Outcome {
  // Every radio source appears exactly once, alone or in a pair.
  claim every row: Int {
    result.matches.groups.sum(group => times_in(group, row)) == Int(0 <= row < sources.size)
  }

  claim every group in result.matches.groups { has_own_link(group, result.matches.links) }
  claim result.matches.singles.covered
    == sources.map(source => galaxies.outline.has(source.degrees()))

  var (singles, hosts, found) = weigh(sources, galaxies, settings)
  (after_shift, (links, groups, rivalries)) = parallel.both_complete(
    () => shifted.add_up(edit found.shifted, hosts, settings),
    () => {
      joined = lobes.joined(found.real.take())
      chosen = grouping.groups(sources.size, joined)
      found_rivalries = Rivalries(sources.size, joined)
      (joined, chosen, found_rivalries)
    },
  )

  matches = Matches { groups, links, rivalries, singles, hosts }
  totals = Totals {
    pairs: sources.size - matches.groups.size,
    statuses: matches.count_statuses(settings),
    host_fraction: matches.hosts.fraction,
    shifted_matches: after_shift.matches,
    bystanders: Bystanders {
      real: matches.singles.bystander_count,
      shifted: after_shift.bystanders,
    },
    covered_galaxies: galaxies.bin_sizes.sum(),
    covered_sources: CoveredSources {
      real: matches.singles.covered.count(is_covered => is_covered),
      shifted: after_shift.covered_sources,
    },
  }

  Outcome { matches, totals }
}

fn weigh(sources: [Source], galaxies: Galaxies, settings: Settings) -> (Singles, Hosts, AllCopies) {
  claim result.0.covered == sources.map(source => galaxies.outline.has(source.degrees()))

  radio = Radio(sources, settings)
  singles = Singles(radio, galaxies)
  hosts = learn_hosts(radio, singles, galaxies)

  // The shifted copies keep what was learned from the real one, so that they face the same test.
  (singles, hosts, find_in_copies(radio, singles, galaxies, hosts))
}

// Learns from the rows that the starting guesses alone would give. A lobe has no host of its own,
// so learning from the sources one by one would count each double as two that lack one.
fn learn_hosts(radio: Radio, singles: Singles, galaxies: Galaxies) -> Hosts {
  links = lobes.joined(sweep.real_copy(radio, galaxies, Hosts.guess(galaxies.bin_sizes)))
  var groups = grouping.groups(radio.sources.size, links)
  groups.retain(group => is_covered(group, singles))
  Hosts.learn(galaxies.bin_sizes, groups.size, at => candidates_of(groups[at], singles, links))
}

// It's quickest to go through all the copies at once. But if some errors are large, how far to
// shift a source depends on what's found in the real one.
fn find_in_copies(radio: Radio, singles: Singles, galaxies: Galaxies, hosts: Hosts) -> AllCopies {
  if clearance.usual_shift_clears_all(radio, galaxies) {
    return sweep.all_copies(radio, galaxies, hosts)
  }

  real = sweep.real_copy(radio, galaxies, hosts)
  shifts = clearance.longer_shifts(radio, singles, real, galaxies, hosts)
  if shifts.is_empty() {
    return AllCopies { real, shifted: sweep.shifted_copies(radio, galaxies, hosts) }
  }

  further = Radio(radio.sources, radio.settings(), shifts)
  AllCopies { real, shifted: sweep.shifted_copies(further, galaxies, hosts) }
}

fn Matches.count_statuses(self, settings: Settings) -> StatusCounts {
  parts = parallel.map(@groups.chunks(1024).list(), groups => {
    @prefetch(groups)
    var counts = StatusCounts {}
    for group in groups { counts.add(@status(group, @chances(group), settings)) }
    counts
  })

  StatusCounts.sum_of(parts)
}

inline fn candidates_of(group: Group, singles: Singles, links: [Link]) -> [Candidate] {
  match group {
    :single(row) => singles.get(row)
    :pair(_, _, link) => links[link].candidates[..]
  }
}

// A pair is always covered, since an uncovered midpoint has no candidates, and so doesn't count.
inline fn is_covered(group: Group, singles: Singles) -> Bool {
  match group {
    :single(row) => singles.covered[row]
    :pair(_, _, _) => true
  }
}

// Starts to fetch what `chances` needs for some groups.
pub fn Matches.prefetch(self, groups: [Group]) {
  for group in groups { candidates_of(group, @singles, @links).prefetch(0) }
}

pub fn Matches.chances(self, group: Group) -> Chances {
  // A single's are those of its own candidates, and a pair's are those at its midpoint.
  claim match group {
    :single(row) => lists_just(result.galaxies, @singles.get(row))
    :pair(_, _, link) => lists_just(result.galaxies, @links[link].candidates)
  }

  Chances(candidates_of(group, @singles, @links), @hosts, @rivalries.of(group).pairing())
}

pub fn Matches.status(self, group: Group, chances: Chances, settings: Settings) -> Status {
  claim (result is :uncovered) == (group is :single(row) and not @singles.covered[row])
  claim result is :uncovered
    or result == chances.status(settings.confidence, settings.accept_within)

  // A source on sky that nobody observed is never said to lack a host, or to have one.
  claim if group is :single(row) and result is :unmatched | :matched { @singles.covered[row] }

  if not is_covered(group, @singles) { return :uncovered }
  chances.status(settings.confidence, settings.accept_within)
}

// Returns a group's likeliest host under the likeliest other pairing.
pub fn Matches.other_pairing_galaxy(self, group: Group) -> Address? {
  if @rivalries.of(group).best_link is some(link) { return @likeliest(@links[link].candidates) }
  match group {
    :single(_) => none
    :pair(first, second, _) => @likeliest(@singles.get(first) + @singles.get(second))
  }
}

// A tie goes to the earlier galaxy.
fn Matches.likeliest(self, candidates: [Candidate]) -> Address? {
  candidates.min_by(candidate => (-@hosts.weight(candidate), candidate.galaxy))?.galaxy
}
