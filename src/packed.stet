// Keeps a column of numbers exactly, in as few bytes as it can, and still reads any one at once.
import cpu/simd512

type Offsets = zeros | bytes(List<u8>) | shorts(List<u16>) | words(List<u32>) | longs(List<Int>)

// Each is kept as its offset above a straight line, so numbers that are all the same, or that count
// up, take no room at all. The sums wrap in both directions, so any Int comes back.
pub type Integers { base: Int, slope: Int, offsets: Offsets }

pub simd fn Integers.new(values: [Int]) -> Integers {
  simd512.enable()
  slope = if values.size < 2 {
    0
  } else {
    (values[values.size - 1] -% values[0]) / (values.size - 1)
  }

  var low = values.first() else 0, high = low
  for at, value in values {
    low = min(low, value -% slope *% at)
    high = max(high, value -% slope *% at)
  }

  offsets: Offsets = match high -% low {
    0 => :zeros
    1..=0xff => :bytes(offsets_of(values, low, slope, u8(0), offset => u8.wrap(offset)))
    0x100..=0xffff => :shorts(offsets_of(values, low, slope, u16(0), offset => u16.wrap(offset)))
    0x1_0000..=0xffff_ffff =>
      :words(offsets_of(values, low, slope, u32(0), offset => u32.wrap(offset)))
    else => :longs(offsets_of(values, low, slope, 0, offset => offset))
  }

  Integers { base: low, slope, offsets }
}

inline fn offsets_of<T: Plain>(
  values: [Int],
  base: Int,
  slope: Int,
  zero: T,
  narrow: fn(Int) -> T,
) -> List<T> {
  var offsets = List.filled(values.size, zero)
  for at, value in values { offsets[at] = narrow(value -% slope *% at -% base) }
  offsets
}

pub inline fn Integers.get(self, at: Int) -> Int {
  offset = match @offsets {
    :zeros => 0
    :bytes(offsets) => Int(offsets[at])
    :shorts(offsets) => Int(offsets[at])
    :words(offsets) => Int(offsets[at])
    :longs(offsets) => offsets[at]
  }

  @base +% @slope *% at +% offset
}

// A catalog's numbers were printed with only so many places, so they're kept as whole numbers of
// their last place. Each is kept as its difference from a guess, which the caller has to give
// again.
pub type Decimals = scaled(scale: F64, differences: Integers) | floats(List<F64>)

const most_places = 12

// A value of -0 comes back as 0.
pub inline fn Decimals.new(values: [F64], guess: fn(Int) -> F64) -> Decimals {
  var differences = List.filled(values.size, 0), places = 0, sample = values.first_items(4)
  loop {
    while places <= most_places and not sample.all(value => fits(value, 10.0.powi(places))) {
      places += 1
    }

    if places > most_places { return :floats(values.list()) }

    scale = 10.0.powi(places)
    var misfits = 0
    for at in 0..values.size {
      differences[at] = units_of(values[at], scale) -% units_of(guess(at), scale)
      misfits |= Int(not fits(values[at], scale))
    }

    if misfits == 0 { return :scaled(scale, Integers(differences)) }
    misfit = values.find_where(value => not fits(value, scale)) else panic("one didn't fit")
    sample = values[misfit..misfit + 1]
  }
}

// Adding this to a number within 2^51 of 0 rounds it, and leaves the result in the low bits.
const rounder = F64(3 << 51)

inline fn units_of(value: F64, scale: F64) -> Int {
  Int.wrap((value * scale + rounder).bits() -% rounder.bits())
}

inline fn fits(value: F64, scale: F64) -> Bool {
  units = value * scale + rounder - rounder
  (units / scale == value) & (units.abs() < F64(1 << 51))
}

pub inline fn Decimals.get(self, at: Int, guess: F64) -> F64 {
  match self {
    :scaled(scale, differences) => F64(units_of(guess, scale) +% differences.get(at)) / scale
    :floats(values) => values[at]
  }
}

pub inline fn Decimals.prefetch(self, at: Int) {
  match self {
    :floats(values) => values.prefetch(at)
    :scaled(_, differences) => match differences.offsets {
      :zeros => {}
      :bytes(offsets) => offsets.prefetch(at)
      :shorts(offsets) => offsets.prefetch(at)
      :words(offsets) => offsets.prefetch(at)
      :longs(offsets) => offsets.prefetch(at)
    }
  }
}
