// Finds the points of a catalog that lie within a given distance of a center.
//
// The sky is divided into bands of declination, and each band's points are sorted by right
// ascension. A search works out which stretch of which bands its circle can touch, and compares the
// unit vectors there with the center's, a block at a time. Only that comparison decides what's
// found, so a stretch may be too long, but never too short.
import masks
import parallel
import ./catalog { Source }
import ./sky { Point }

const lanes = 16

// This gives bands that are an arcminute tall, so most searches for candidates touch only one.
const most_bands = 10_800

// A circle is widened by this much, both as a fraction and in radians, to choose its stretches.
// That's far more than rounding can take from it.
const margin = 1e-7

// Right ascension is sorted as a whole number of steps.
const steps_per_turn = 1 << 32

pub type BandCount = Int where 1 <= it <= most_bands

// The unit vectors of consecutive points, laid out for SIMD.
type Block { xs: [F64; lanes], ys: [F64; lanes], zs: [F64; lanes] }

// A point's slot is its position in the order of the bands.
pub type Bands {
  count: BandCount,
  starts: List<Int>,             // each band's first slot, and then the number of slots
  steps: List<u32>,              // each slot's right ascension
  pub readonly rows: List<Int>,  // each slot's row in the catalog
  blocks: List<Block>,
}

type Entry { key: Int, row: Int }

// Indexes the given rows. The number of bands affects only the speed.
pub fn Bands.new(sources: [Source], rows: [Int], band_count: BandCount? = none) -> Bands {
  count = band_count else rows.size.clamp(1, most_bands)
  var entries = parallel.map(rows, row => {
    source = sources[row]
    key = band_of(source.dec, count) * steps_per_turn + step_of(source.ra) % steps_per_turn
    Entry { key, row }
  })

  parallel.sort_by_int(edit entries, entry => entry.key)

  Bands {
    count,
    starts: List.filled_by(count + 1, band => {
      entries.partition_point(entry => entry.key < band * steps_per_turn)
    }),
    steps: parallel.map(entries, entry => u32(entry.key % steps_per_turn)),
    rows: parallel.map(entries, entry => entry.row),
    blocks: parallel.filled_by(entries.size.ceil_div(lanes), number => {
      block_of(sources, entries[number * lanes..].first_items(lanes))
    }),
  }
}

fn block_of(sources: [Source], entries: [Entry]) -> Block {
  var block = Block { xs: [0.0; lanes], ys: [0.0; lanes], zs: [0.0; lanes] }
  for lane, entry in entries {
    point = sources[entry.row].point()
    block.xs[lane] = point.x
    block.ys[lane] = point.y
    block.zs[lane] = point.z
  }

  block
}

// The edge of a circle may be past a pole, which counts as in the pole's band.
fn band_of(dec: F64, count: BandCount) -> Int {
  ((dec + 90.0) / 180.0 * F64(count)).to_int_clamped(0, count - 1)
}

// The edge of a circle may be below 0 or above 360 degrees, and then so is its step.
fn step_of(ra: F64) -> Int {
  (ra / 360.0 * F64(steps_per_turn)).floor().to_int() else panic("an angle is finite")
}

// Returns the first and last step of right ascension that a circle touches. If it crosses longitude
// 0, the first is the greater. The radius is in degrees.
fn steps_touched(center: Point, radius: F64) -> (Int, Int) {
  sine = radius.to_radians().sin() / center.dec.to_radians().cos()
  has_pole = center.dec.abs() + radius >= 90.0 or sine >= 1.0
  if has_pole { return (0, steps_per_turn - 1) }

  half_width = sine.asin().to_degrees()
  (
    step_of(center.ra - half_width).floor_mod(steps_per_turn),
    step_of(center.ra + half_width).floor_mod(steps_per_turn),
  )
}

// Calls visit with the start and end of each run of slots that the circle may touch.
inline fn Bands.each_stretch(self, center: Point, squared_chord: F64, visit: fn(Int, Int)) {
  angle = sky.radians(sky.arcseconds_of(squared_chord))
  radius = (angle * (1.0 + margin) + margin).to_degrees()
  (first, last) = steps_touched(center, radius)
  for band in band_of(center.dec - radius, @count)..=band_of(center.dec + radius, @count) {
    (start, end) = (@starts[band], @starts[band + 1])
    steps = @steps[start..end]
    from = start + steps.partition_point(step => step < first)
    to = start + steps.partition_point(step => step <= last)
    if first <= last {
      visit(from, to)
    } else {
      visit(start, to)
      visit(from, end)
    }
  }
}

// Calls visit with the first slot of each block of a stretch, and a bit for each of its slots
// that's both in the stretch and in the circle.
inline fn Bands.compare(
  self,
  from: Int,
  to: Int,
  center: Point,
  squared_chord: F64,
  visit: fn(Int, u32),
) {
  for number in from / lanes..to.ceil_div(lanes) {
    block = @blocks[number]
    inside = masks.bitmask_x16(lane => {
      center.squared_chord_to(block.xs[lane], block.ys[lane], block.zs[lane]) <= squared_chord
    })

    slot = number * lanes
    in_stretch = (u32(1) << min(to - slot, lanes)) - (u32(1) << max(from - slot, 0))
    visit(slot, u32(inside) & in_stretch)
  }
}

// Returns the rows whose squared chord from the center is at most the given one, in no set order.
pub simd fn Bands.rows_within(self, center: Point, squared_chord: F64) -> List<Int> {
  var found = List<Int>()
  @each_stretch(center, squared_chord, (from, to) => {
    @compare(from, to, center, squared_chord, (slot, inside) => {
      var left = inside
      while left != 0 {
        found.push(@rows[slot + left.trailing_zeros()])
        left &= left - 1
      }
    })
  })

  found
}

pub simd fn Bands.count_within(self, center: Point, squared_chord: F64) -> Int {
  var count = 0
  @each_stretch(center, squared_chord, (from, to) => {
    @compare(from, to, center, squared_chord, (_, inside) => { count += inside.count_ones() })
  })

  count
}
