// Notices when shifted sources land in emptier sky than the real ones, as they do if the optical
// data ends there. They then find too few false matches.
//
// A bystander of a radio source is a galaxy that's near it, but isn't one of its own candidates. An
// uncovered source has none.
import cpu/simd512
import ./circles { Circles, Cone }
import ./galaxies { Galaxies }
import ./outline { CoveredSources }
import ./search { Candidate, Target, count_within }
import ./sky { Heading }

// Rounding moves a distance by less than this margin, so a galaxy at just 30 arcseconds counts.
const edge = sky.squared_chord_of(30.0 + 1e-9)

// With fewer bystanders, a loss may well be chance.
const enough_to_judge = 100

// Counts the bystanders of a batch of sources, given every candidate of each.
pub simd fn count(
  galaxies: Galaxies,
  sources: [Target],
  covered: [Bool],
  candidates: [Candidate],
) -> Int {
  simd512.enable()
  var circles = Circles(), nearby = 0
  circles.fill(sources, source => Cone { center: source.point, squared_chord: edge })
  for tier in galaxies.tiers {
    for at, source in sources {
      if not covered[at] { continue }
      nearby += count_within(galaxies, tier, circles.get(at), source.point, edge)
    }
  }

  nearby - candidates.count(candidate => candidate.squared_chord <= edge)
}

// The sums over the real sources, and over those of all the shifted copies.
pub data Bystanders { real: Int, shifted: Int }

pub fn Bystanders.mean_after_shift(self) -> F64 { F64(@shifted) / F64(Heading.all.size) }

// The shifted bystanders are first scaled to as many covered sources as the real ones have.
pub fn Bystanders.warning(self, covered: CoveredSources) -> Str? {
  claim (result is not none)
    == (@real >= 100
      and covered.real > 0
      and covered.shifted > 0
      and 4 * @shifted * covered.real < 3 * @real * covered.shifted)

  // If the shift leaves as many covered, the mean of four copies is below three quarters just if
  // their sum is below three times.
  claim if covered.shifted == 4 * covered.real and covered.real > 0 {
    (result is not none) == (@real >= 100 and @shifted < 3 * @real)
  }

  // Covered sky that's as full gives no false alarm, and a large loss never passes without a word.
  claim if @shifted * covered.real >= @real * covered.shifted { result is none }
  claim if @real >= 100 and covered.real > 0 and covered.shifted > 0 {
    if 2 * @shifted * covered.real <= @real * covered.shifted { result is not none }
  }

  if @real < enough_to_judge or not covered.can_compare() { return none }
  if 4 * i128(@shifted) * covered.real >= 3 * i128(@real) * covered.shifted { return none }
  "shifted sources land in emptier sky, so the false match rate may be too low"
}
