// Keeps a column of numbers exactly, in as few bytes as it can, and still reads any one at once.
import cpu/simd512

type Offsets = zeros | bytes(List<u8>) | shorts(List<u16>) | words(List<u32>) | longs(List<Int>)

// Each is kept as its offset above a straight line, so numbers that are all the same, or that count
// up, take no room at all. The sums wrap in both directions, so any Int comes back.
pub type Integers { base: Int, slope: Int, offsets: Offsets }

pub simd fn Integers.new(values: [Int]) -> Integers {
  simd512.enable()
  slope = if values.size < 2 {
    0
  } else {
    (values[values.size - 1] -% values[0]) / (values.size - 1)
  }

  var low = values.first() else 0, high = low
  for at, value in values {
    low = min(low, value -% slope *% at)
    high = max(high, value -% slope *% at)
  }

  offsets: Offsets = match high -% low {
    0 => :zeros
    1..=0xff => :bytes(offsets_of(values, low, slope, u8(0), offset => u8.wrap(offset)))
    0x100..=0xffff => :shorts(offsets_of(values, low, slope, u16(0), offset => u16.wrap(offset)))
    0x1_0000..=0xffff_ffff =>
      :words(offsets_of(values, low, slope, u32(0), offset => u32.wrap(offset)))
    else => :longs(offsets_of(values, low, slope, 0, offset => offset))
  }

  Integers { base: low, slope, offsets }
}

inline fn offsets_of<T: Plain>(
  values: [Int],
  base: Int,
  slope: Int,
  zero: T,
  narrow: fn(Int) -> T,
) -> List<T> {
  var offsets = List.filled(values.size, zero)
  for at, value in values { offsets[at] = narrow(value -% slope *% at -% base) }
  offsets
}

pub inline fn Integers.get(self, at: Int) -> Int {
  offset = match @offsets {
    :zeros => 0
    :bytes(offsets) => Int(offsets[at])
    :shorts(offsets) => Int(offsets[at])
    :words(offsets) => Int(offsets[at])
    :longs(offsets) => offsets[at]
  }

  @base +% @slope *% at +% offset
}
