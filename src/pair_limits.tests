import random

fn source_of(flux: F64) -> Source { Source { ra: 0.0, dec: 0.0, error: 0.0, brightness: flux } }

// The other fluxes are the floats nearest to each end of both ranges.
test "the ranges agree with are_similar at their ends, for any size of flux" (seed: u32) {
  var rng = random.new(seed)
  flux = (1.0 + rng.float()).ldexp(each(rng.below(60), rng.below(2000)) - 1074)
  settings = Settings { pair_ratio: each(1.0, 4.0, 1.0 + 20.0 * rng.float()) }
  (possible, sure) = (possibly_similar(flux, settings), surely_similar(flux, settings))
  for end in [possible.low, possible.high, sure.low, sure.high] {
    for step in -8..=8 {
      bits = Int(end.bits()) + step
      if bits < 1 { continue }
      other = F64.from_bits(u64(bits))
      if are_similar(source_of(flux), source_of(other), settings) {
        expect possible.low <= other <= possible.high
      } else {
        expect not (sure.low < other < sure.high)
      }
    }
  }
}
