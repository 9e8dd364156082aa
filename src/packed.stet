// Keeps a column of numbers exactly, in as few bytes as it can, and still reads any one at once.
import cpu/simd512

// Each is kept as its offset above a straight line, so numbers that are all the same, or that count
// up, take no room at all. The sums wrap in both directions, so any Int comes back.
pub type Integers { base: Int, slope: Int, width: Width, offsets: List<u8> }
type Width = Int where 0 <= it <= 8

pub simd fn Integers.new(values: [Int]) -> Integers {
  // Every number comes back as it was.
  claim result.holds(values)

  simd512.enable()
  slope = if values.size < 2 {
    0
  } else {
    (values[values.size - 1] -% values[0]) / (values.size - 1)
  }

  var low = values.first() else 0, high = low
  for at, value in values {
    invariant every done in 0..at { low <= values[done] -% slope *% done <= high }

    low = min(low, value -% slope *% at)
    high = max(high, value -% slope *% at)
  }

  width = width_for(u64.wrap(high -% low))
  prove every at, value in values { u64.wrap(value -% slope *% at -% low) <= largest_of(width) }

  if width == 0 { return Integers { base: low, slope, width, offsets: [] } }

  // Each is written and read as a whole word, which runs over into the next.
  var offsets = List.filled(values.size * width + 8, u8(0))
  if width == 1 {
    for at, edit offset in offsets[..values.size] {
      offset = u8.wrap(values[at] -% slope *% at -% low)
    }
  } else {
    for at, value in values {
      invariant every done in 0..at {
        offset_at(offsets, width, done) == u64.wrap(values[done] -% slope *% done -% low)
      }

      store(edit offsets, width, at, u64.wrap(value -% slope *% at -% low))
    }
  }

  Integers { base: low, slope, width, offsets }
}

inline fn width_for(offset: u64) -> Width {
  claim offset <= largest_of(result)

  offset.bit_width().ceil_div(8)
}

inline fn store(edit offsets: [u8], width: Width, at: Size, offset: u64) {
  proved require offset <= largest_of(width)
  claim offset_at(offsets, width, at) == offset
  claim every earlier in 0..at {
    offset_at(offsets, width, earlier) == offset_at(old offsets, width, earlier)
  }

  offsets.store_le64(at * width, offset)
}

spec fn largest_of(width: Width) -> u64 {
  if width == 0 { 0 } else { u64.max_value() >> (64 - 8 * width) }
}

spec fn offset_at(offsets: [u8], width: Width, at: Int) -> u64 {
  if at < 0 or at * width + 8 > offsets.size { return 0 }
  offsets.load_le64(at * width) & largest_of(width)
}

pub spec fn Integers.value(self, at: Size) -> Int {
  @base +% @slope *% at +% Int.wrap(offset_at(@offsets, @width, at))
}

pub spec fn Integers.holds(self, values: [Int]) -> Bool {
  every at, value in values { @value(at) == value }
}

pub inline fn Integers.get(self, at: Size) -> Int {
  claim result == @value(at)

  offset = if @width == 0 {
    u64(0)
  } else {
    @offsets.load_le64(at * @width) & (u64.max_value() >> (64 - 8 * @width))
  }

  @base +% @slope *% at +% Int.wrap(offset)
}

pub inline fn Integers.prefetch(self, at: Int) { @offsets.prefetch(at * @width) }

// A catalog's numbers were printed with only so many places, so they're kept as whole numbers of
// their last place. Each is kept as its difference from a guess, which the caller has to give
// again.
pub type Decimals = scaled(scale: F64, differences: Integers) | floats(List<F64>)

const most_places = 12

// A value of -0 comes back as 0.
pub inline fn Decimals.new(values: [F64], guess: fn(Int) -> F64) -> Decimals {
  // Every number comes back as it was.
  claim every at, value in values { value.is_nan() or result.value(at, guess(at)) == value }

  var differences = List.filled(values.size, 0), places = 0, sample = values.first_items(4)
  loop {
    while places <= most_places and not sample.all(value => fits(value, 10.0.powi(places))) {
      places += 1
    }

    if places > most_places { return :floats(values.list()) }

    scale = 10.0.powi(places)
    var misfits = 0
    for at in 0..values.size {
      invariant every done in 0..at {
        differences[done] == units_of(values[done], scale) -% units_of(guess(done), scale)
          and (misfits != 0 or fits(values[done], scale))
      }

      differences[at] = units_of(values[at], scale) -% units_of(guess(at), scale)
      misfits |= Int(not fits(values[at], scale))
    }

    if misfits == 0 { return :scaled(scale, Integers(differences)) }
    misfit = values.find_where(value => not fits(value, scale)) else panic("one didn't fit")
    sample = values[misfit..misfit + 1]
  }
}

// Adding this to a number within 2^51 of 0 rounds it, and leaves the result in the low bits.
const rounder = F64(3 << 51)

// Returns the number with so many places that's nearest to a value.
pub inline fn rounded(value: F64, scale: F64) -> F64 { (value * scale + rounder - rounder) / scale }

inline fn units_of(value: F64, scale: F64) -> Int {
  Int.wrap((value * scale + rounder).bits() -% rounder.bits())
}

inline fn fits(value: F64, scale: F64) -> Bool {
  (F64(units_of(value, scale)) / scale == value) & ((value * scale).abs() < F64(1 << 50))
}

pub spec fn Decimals.value(self, at: Size, guess: F64) -> F64 {
  match self {
    :scaled(scale, differences) => F64(units_of(guess, scale) +% differences.value(at)) / scale
    :floats(values) => values.get(at) else F64.nan()
  }
}

pub inline fn Decimals.get(self, at: Size, guess: F64) -> F64 {
  claim identical(result, @value(at, guess))

  match self {
    :scaled(scale, differences) => F64(units_of(guess, scale) +% differences.get(at)) / scale
    :floats(values) => values[at]
  }
}

pub inline fn Decimals.prefetch(self, at: Int) {
  match self {
    :floats(values) => values.prefetch(at)
    :scaled(_, differences) => differences.prefetch(at)
  }
}
