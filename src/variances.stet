// How far a host may be from where it's expected. Each variance is along one axis, in square
// radians, and leaves out the galaxy's own error.
import ./catalog { Source }
import ./settings { Settings }
import ./sky

pub fn frame_variance(settings: Settings) -> F64 { sky.radians(settings.systematic).powi(2) }

pub fn single_variance(source: Source, settings: Settings) -> F64 {
  source.variance() + frame_variance(settings)
}

// Lobes are lopsided, so their host misses the midpoint by about this fraction of their span.
const lopsidedness = 0.05

pub fn lopsided_variance(squared_span: F64) -> F64 { lopsidedness * lopsidedness * squared_span }
