// Says which sources are within --pair-span and --pair-ratio of each other.
import ./catalog { Source }
import ./settings { Settings }
import ./sky

// The limits on a pair include their edges, for the numbers as they were written. So each has a
// margin that's far more than rounding can take. The span's is in arcseconds, and has to stay below
// a millionth. The ratio's is a fraction of it, and has to stay below a billionth.
const span_margin = 1e-7
const ratio_margin = 1e-10

// The tiniest floats are this far apart, which no fraction of them can make up for.
const least_flux = 5e-324

// Returns how far apart two lobes may be, as a squared chord.
pub fn longest_span(settings: Settings) -> F64 {
  sky.squared_chord_of(settings.pair_span + span_margin)
}

// Radio crowding is measured over this many times the longest span.
const field_spans = 10.0

// Returns that as a squared chord. It takes in a lobe's partner however short --pair-span is, so
// the density of similar sources is never 0.
pub fn radio_field(settings: Settings) -> F64 {
  max(field_spans * field_spans * sky.squared_chord_of(settings.pair_span), longest_span(settings))
}

inline fn greatest_similar(flux: F64, settings: Settings) -> F64 {
  (flux + least_flux) * settings.pair_ratio * (1.0 + ratio_margin)
}

// This alone decides whether two sources are within the ratio. The ranges below only save asking.
pub fn are_similar(a: Source, b: Source, settings: Settings) -> Bool {
  max(a.brightness, b.brightness) <= greatest_similar(min(a.brightness, b.brightness), settings)
}

pub data FluxRange { low: F64, high: F64 }

// A range's low end comes from dividing, where `are_similar` multiplies, so the two round
// differently. The slack has to cover that as well as the ratio's own margin, and ten margins leave
// plenty of room. More would change no answer, and only have `are_similar` asked more often.
const range_slack = 10.0 * ratio_margin

// Among the tiniest fluxes it also has to cover the `least_flux` that `greatest_similar` adds, and
// half of one for each of four roundings, two there and two in finding the low end. That makes
// three, and the fourth is to spare.
const tiny_flux_slack = 4.0 * least_flux

// Returns a range that has every flux that's similar to this one.
pub inline fn possibly_similar(flux: F64, settings: Settings) -> FluxRange {
  FluxRange {
    low: max(flux / settings.pair_ratio * (1.0 - range_slack) - tiny_flux_slack, 0.0),
    high: greatest_similar(flux, settings),
  }
}

// Returns a range such that every flux strictly inside it is similar to this one.
pub inline fn surely_similar(flux: F64, settings: Settings) -> FluxRange {
  FluxRange {
    low: flux / settings.pair_ratio * (1.0 + range_slack),
    high: flux * settings.pair_ratio * (1.0 - range_slack),
  }
}
