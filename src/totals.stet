// The totals of a run, and what follows from them: the false match rate and the warning of emptier
// sky.
import ./sky { Heading }
import ./verdict { Status }

pub data Totals {
  pairs: Int,
  statuses: StatusCounts,
  host_fraction: F64,
  shifted_matches: Int,  // in all of the shifted copies together
  bystanders: Bystanders,
  covered_galaxies: Int,
  covered_sources: CoveredSources,
}

fn mean_of_copies(sum: Int) -> F64 { F64(sum) / F64(Heading.all.size) }

pub fn Totals.matched_after_shift(self) -> F64 { mean_of_copies(@shifted_matches) }

// This errs on the high side. Every shifted source is open to a false match, while a real one whose
// host is in the catalog hardly ever is.
pub fn Totals.false_match_rate(self) -> F64? {
  (matched, covered) = (@statuses.matched, @covered_sources)
  if matched == 0 or not covered.can_compare() { return none }
  @matched_after_shift() * F64(covered.real) / covered.mean_after_shift() / F64(matched)
}

pub fn Totals.warning(self) -> Str? { @bystanders.warning(@covered_sources) }

// How many rows have each status.
pub data StatusCounts {
  matched: Int = 0,
  ambiguous: Int = 0,
  unmatched: Int = 0,
  uncovered: Int = 0,
}

pub inline fn StatusCounts.add(edit self, status: Status) {
  @matched += Int(status is :matched)
  @ambiguous += Int(status is :ambiguous)
  @unmatched += Int(status is :unmatched)
  @uncovered += Int(status is :uncovered)
}

pub fn StatusCounts.sum_of(parts: [StatusCounts]) -> StatusCounts {
  StatusCounts {
    matched: parts.sum(part => part.matched),
    ambiguous: parts.sum(part => part.ambiguous),
    unmatched: parts.sum(part => part.unmatched),
    uncovered: parts.sum(part => part.uncovered),
  }
}

// How many radio sources are covered where they are, and in all of the shifted copies together.
pub data CoveredSources { real: Size, shifted: Size }

pub fn CoveredSources.mean_after_shift(self) -> F64 { mean_of_copies(@shifted) }

// Says whether a total for the shifted copies can be scaled to compare with the real one.
fn CoveredSources.can_compare(self) -> Bool { @real > 0 and @shifted > 0 }

// The sums over the real sources, and over those of all the shifted copies.
pub data Bystanders { real: Int, shifted: Int }

pub fn Bystanders.mean_after_shift(self) -> F64 { mean_of_copies(@shifted) }

// With fewer bystanders, a loss may well be chance.
const enough_to_judge = 100

// Notices when shifted sources land in emptier sky than the real ones, as they do if the optical
// data ends there. They then find too few false matches. The shifted bystanders are first scaled to
// as many covered sources as the real ones have.
fn Bystanders.warning(self, covered: CoveredSources) -> Str? {
  claim (result is not none)
    == (@real >= 100
      and covered.real > 0
      and covered.shifted > 0
      and 4 * @shifted * covered.real < 3 * @real * covered.shifted)

  // If the shift leaves as many covered, the mean of four copies is below three quarters just if
  // their sum is below three times.
  claim if covered.shifted == 4 * covered.real and covered.real > 0 {
    (result is not none) == (@real >= 100 and @shifted < 3 * @real)
  }

  // Covered sky that's as full gives no false alarm, and a large loss never passes without a word.
  claim if @shifted * covered.real >= @real * covered.shifted { result is none }
  claim if @real >= 100 and covered.real > 0 and covered.shifted > 0 {
    if 2 * @shifted * covered.real <= @real * covered.shifted { result is not none }
  }

  if @real < enough_to_judge or not covered.can_compare() { return none }
  if 4 * i128(@shifted) * covered.real >= 3 * i128(@real) * covered.shifted { return none }
  "shifted sources land in emptier sky, so the false match rate may be too low"
}
