// Counts bystanders. A bystander of a radio source is a galaxy that's near it, but isn't one of its
// own candidates. An uncovered source has none.
import cpu/simd512
import ./circles { Circles, Cone }
import ./galaxies { Galaxies }
import ./search { Candidate, Target, count_within }
import ./sky

// Rounding moves a distance by less than this margin, so a galaxy at just 30 arcseconds counts.
const edge = sky.squared_chord_of(30.0 + 1e-9)

// Counts the bystanders of a batch of sources, given every candidate of each.
pub simd fn count(
  galaxies: Galaxies,
  sources: [Target],
  covered: [Bool],
  candidates: [Candidate],
) -> Int {
  simd512.enable()
  var circles = Circles(), nearby = 0
  circles.fill(sources, source => Cone { center: source.point, squared_chord: edge })
  for tier in galaxies.tiers {
    for at, source in sources {
      if not covered[at] { continue }
      nearby += count_within(galaxies, tier, circles.get(at), source.point, edge)
    }
  }

  nearby - candidates.count(candidate => candidate.squared_chord <= edge)
}
