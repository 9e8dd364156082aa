// Finds the points of a catalog that lie in a circle.
//
// The sky is divided into bands of declination, and each band's points are sorted into cells of
// right ascension. A search works out which stretch of which bands its circle can touch, and
// compares the directions there with the center's, 16 at a time. Only that comparison decides
// what's found, so a stretch may be too long, but never too short.
part proofs/bands_building, proofs/bands_sorting, proofs/bands_searching

import masks
import cpu/simd512
import ./circles { Circle, Circles, Number, Spot, top }

const lanes = 16

// Points are kept in pages of this many, so that a band grows and is sorted without being moved.
const page_points = 512
const page_blocks = page_points / lanes
const block_words = 3 * lanes

const cell_points = 8

// A point has 32 bits for its address, which counts from the start of its segment.
const segment_size = 1 << 31

// A band is 2^height steps tall. That many bits of a word say where in its band a point is, and the
// rest are a tag, which the caller chooses.
pub type Height = Int where 16 <= it <= 31

// The tags from `low` to `high`.
pub data Tags { low: i32, high: i32 }

pub inline fn Tags.has(self, tag: u32) -> Bool {
  (@low <= i32.wrap(tag)) & (i32.wrap(tag) <= @high)
}

// The address says which point it is, such as by its row.
pub data Entry { spot: Spot, tag: u32, address: Size }

// A page has three words for each point: x, y with the tag, and the address. They're together while
// it's being filled. Once its band is sorted, it has blocks of 16 points, with a vector for each
// word.
type Page = List<u32>
data Words { x: u32, tagged_y: u32, offset: u32 }

type Filled { band: Int, segment: Int, page: Page }

// Collects the points that one core has.
pub type Builder {
  pub readonly height: Height,
  segment: Int = 0,
  open: List<Page>,  // for each band
  filled: List<Filled> = [],
}
  claim every page in @open { is_page(page) }

// How many times it has a point.
pub spec fn Builder.times(self, entry: Entry) -> Int {
  times_filled(@filled, @height, entry) + times_open(@open, @height, @segment, entry)
}

pub spec fn has_room(height: Height, tag: u32) -> Bool { tag <= u32.max_value() >> height }

pub fn Builder.new(height: Height) -> Builder {
  claim result.height == height
  claim every entry: Entry { result.times(entry) == 0 }

  Builder { height, open: List.filled((top >> height) + 1, []) }
}

pub inline fn Builder.add(edit self, entry: Entry) {
  claim if has_room(@height, entry.tag) {
    every other: Entry {
      @times(other) == (old self).times(other) + Int(other == entry)
    }
  }

  @start_segment(entry.address / segment_size)
  @put(@height, entry.spot, entry.tag, u32(entry.address % segment_size))
}

// Adds points with consecutive addresses.
pub simd fn Builder.add_all(edit self, xs: [u32], ys: [u32], tags: [u32], first_address: Size) {
  require ys.size == xs.size,
    tags.size == xs.size,
    first_address % segment_size + xs.size <= segment_size,
    first_address + xs.size <= 1 << 56
  spec tags_fit = every tag in tags { has_room(old @height, tag) }
  claim if tags_fit {
    every entry: Entry {
      @times(entry) == (old self).times(entry) + Int(is_among(entry, xs, ys, tags, first_address))
    }
  }

  @start_segment(first_address / segment_size)
  height = @height
  for at in 0..xs.size {
    @put(height, Spot { x: xs[at], y: ys[at] }, tags[at], u32(first_address % segment_size + at))
  }
}

pub spec fn is_among(entry: Entry, xs: [u32], ys: [u32], tags: [u32], first_address: Int) -> Bool {
  at = entry.address - first_address
  xs.get(at) == entry.spot.x and ys.get(at) == entry.spot.y and tags.get(at) == entry.tag
}

inline fn Builder.put(edit self, height: Height, spot: Spot, tag: u32, offset: u32) {
  claim if height == @height
      and has_room(height, tag)
      and Size.of(@segment * segment_size + offset) is some(address) {
    every entry: Entry {
      @times(entry) == (old self).times(entry) + Int(entry == Entry { spot, tag, address })
    }
  }

  band = Int(spot.y >> height)
  size = @open[band].size
  if size == 0 or size == 3 * page_points { @turn_page(band) }
  @open[band].prefetch(size + 24)
  words = Words { x: spot.x, tagged_y: (spot.y <<% (32 - height)) | tag, offset }
  @append(band, words)
  proof if has_room(height, tag) and Size.of(@segment * segment_size + offset) is some(address) {
    entry_comes_back(height, Entry { spot, tag, address }, words, @segment)
  }
}

inline fn Builder.append(edit self, band: Int, words: Words) {
  proved require @open.get(band) is some(page) and page.size < 3 * page_points
  claim every entry: Entry {
    @times(entry)
      == (old self).times(entry) + Int(entry == frame_of(@height, band, @segment).entry(words))
  } by {
    page_grows((old @open)[band], words)
    one_page_changes(old @open, @open, band, @height, @segment, entry)
  }

  @open[band].extend([words.x, words.tagged_y, words.offset])
}

// A band's first page starts small, since a sparse catalog may never fill it.
fn Builder.turn_page(edit self, band: Int) {
  claim @open.get(band) is some(next) and next.is_empty()
  claim every entry: Entry { @times(entry) == (old self).times(entry) } by {
    one_page_changes(old @open, @open, band, @height, @segment, entry)
  }

  page = @open[band].take()
  @open[band].reserve_exact(3 * (if page.is_empty() { lanes } else { page_points }))
  if not page.is_empty() { @filled.push(Filled { band, segment: @segment, page }) }
}

inline fn Builder.start_segment(edit self, segment: Int) {
  claim @segment == segment
  claim every entry: Entry { @times(entry) == (old self).times(entry) }

  if segment != @segment { @close_pages() }
  @segment = segment
}

fn Builder.close_pages(edit self) {
  claim every page in @open { page.is_empty() }
  claim every entry: Entry {
    times_filled(@filled, @height, entry) == (old self).times(entry)
  }

  for band, edit page in @open {
    invariant every other in 0..@open.size {
      if other < band { @open[other].is_empty() } else { @open[other] == (old @open)[other] }
    }

    if not page.is_empty() {
      @filled.push(Filled { band, segment: @segment, page: page.take() })
    }
  }
}

// A point's slot is its position in its band. The cells divide the x from `origin` to `extent`
// steps east of it, which may cross longitude 0.
type Band {
  bottom: u32,
  first_address: Size,
  origin: u32 = 0,
  extent: u32 = 0,
  cell_scale: u64 = 0,  // cells for each 2^32 steps
  block_count: u32 = 0,
  last_lanes: u32 = 0,     // a bit for each point of the last block
  starts: List<u32> = [],  // each cell's first slot, and then the number of slots
  pages: List<Page> = [],
  points: ProofOnly<List<Words>> = proof_only([]),  // what's in each slot, once it's sorted
}

// Only bands with points are listed, once for each segment.
pub type Bands {
  height: Height,
  bands: List<Band>,
  firsts: List<Int>,  // for each band's number, how many that are listed lie south of it
}
  claim every band in @bands { band.is_sorted() }
  claim are_firsts(@firsts, @bands.map(band => band.bottom), @height)

// How many times it has a point.
pub spec fn Bands.times(self, entry: Entry) -> Int {
  @bands.sum(band => band.frame(@height).times(band.points, entry))
}

pub fn Bands.new(height: Height, take builders: List<Builder>) -> Bands {
  // It has just the points that the builders had.
  claim every entry: Entry {
    result.times(entry) == (old builders).sum(builder => builder.times(entry))
  }

  var filled = pages_of(height, builders)
  if filled.any(one => one.segment > 0) { filled.sort_by_int(one => one.segment) }
  filled.sort_by_int(one => one.band)
  var (bands, firsts) = gather(height, filled)
  spec unsorted = bands
  sort_all(edit bands)
  prove every entry: Entry {
    bands.sum(band => band.frame(height).times(band.points, entry))
      == times_unsorted(unsorted, height, entry)
  } by {
    sorting_keeps_points(bands, unsorted, height, entry)
  }

  Bands { height, bands, firsts }
}

fn pages_of(height: Height, take builders: List<Builder>) -> List<Filled> {
  claim every entry: Entry {
    times_filled(result, height, entry) == (old builders).sum(builder => builder.times(entry))
  }

  var filled = List<Filled>()
  for builder in take builders {
    if builder.height != height { panic("a builder has bands of another height") }
    filled.append(builder.into_pages())
  }

  filled
}

fn Builder.into_pages(take self) -> List<Filled> {
  claim every entry: Entry {
    times_filled(result, old @height, entry) == (old self).times(entry)
  }

  @close_pages()
  take @filled
}

// Returns the bands, with their pages unsorted, and their `firsts`.
fn gather(height: Height, take filled: List<Filled>) -> (List<Band>, List<Int>) {
  proved require filled.sorted((a, b) => a.band < b.band)
  claim are_firsts(result.1, result.0.map(band => band.bottom), height)
  claim every entry: Entry {
    times_unsorted(result.0, height, entry) == times_filled(old filled, height, entry)
  }

  var bands = List<Band>(), firsts = List<Int>()
  for at, one in take filled {
    invariant every band in bands { band.bottom >> height < firsts.size }
    invariant firsts.size == if at == 0 { 0 } else { (old filled)[at - 1].band + 1 }
    invariant are_firsts(firsts, bands.map(band => band.bottom), height)

    bottom = u32(one.band << height)
    firsts.grow_to(one.band + 1, bands.size)
    add_page(edit bands, bottom, one.segment * segment_size, take one.page)
  }

  firsts.grow_to((top >> height) + 2, bands.size)
  (bands, firsts)
}

// Adds a page to the last band, or else to a new one.
inline fn add_page(edit bands: List<Band>, bottom: u32, first_address: Size, take page: Page) {
  claim bands.size >= old bands.size and every at, band in bands {
    band.bottom == if at < old bands.size { (old bands)[at].bottom } else { bottom }
  }

  claim every height: Height {
    every entry: Entry {
      times_unsorted(bands, height, entry)
        == times_unsorted(old bands, height, entry)
          + Frame { height, bottom, first_address }.times(points_in(old page), entry)
    }
  }

  if bands.last() is not some(last)
      or last.bottom != bottom
      or last.first_address != first_address {
    bands.push(Band { bottom, first_address })
  }

  bands[bands.size - 1].pages.push(page)
}

fn sort_all(edit bands: [Band]) {
  claim every at in 0..bands.size { bands[at].is_sorted_from((old bands)[at]) }

  bands.parallel_chunks(bands.size / 64 + 1, (first, edit some_bands) => {
    invariant every at in 0..bands.size {
      if at < first {
        bands[at].is_sorted_from((old bands)[at])
      } else {
        identical(bands[at], (old bands)[at])
      }
    }

    sort_each(edit some_bands)
  })
}

fn sort_each(edit bands: [Band]) {
  claim every at in 0..bands.size { bands[at].is_sorted_from((old bands)[at]) }

  var scratch = List<u32>()
  for edit band in bands { band.sort(edit scratch) }
}

inline fn Band.cell(self, offset: u32) -> Int { Int((u64(offset) *% @cell_scale) >> 32) }

simd fn Band.sort(edit self, edit scratch: List<u32>) {
  claim @is_sorted_from(old self)

  simd512.enable()
  if @pages.any(page => page.size % 3 != 0 or page.size > 3 * page_points) {
    panic("a page has the wrong size")
  }

  count = @pages.sum(page => page.size) / 3
  proof size_of_pages(@pages)
  @measure()
  cell_count = min(count / cell_points + 1, Int(@extent) + 1)
  @cell_scale = (u64(cell_count) << 32) / (u64(@extent) + 1)

  // So `cell` never wraps, and a point that's further east is never in an earlier cell.
  prove @cell_scale <= 1 << 32

  var starts = @cell_ends(cell_count)
  scratch.grow_to(3 * count + block_words, 0)
  @points = @deal(edit starts, edit scratch)
  @starts = starts
  @block_count = u32(count.ceil_div(lanes))
  @last_lanes = 0xffff >> (lanes * Int(@block_count) - count)
  refill(edit @pages, scratch[..block_words * Int(@block_count)])
  prove are_in_blocks(@pages, @points)
}

// Returns the slot where each cell will end, and then the number of slots.
inline fn Band.cell_ends(self, cell_count: Size) -> List<u32> {
  spec points = all_points(@pages)
  spec grid = @grid()
  claim every cell in 0..result.size { result[cell] == grid.before(points, cell + 1) }

  var ends = List.filled(cell_count + 1, u32(0))
  spec var done = 0
  for number, page in @pages {
    invariant done == all_points(@pages[..number]).size and done <= points.size
    invariant every cell in 0..ends.size { ends[cell] == grid.inside(points[..done], cell) }

    for at in 0..page.size / 3 {
      invariant done == all_points(@pages[..number]).size + at and done <= points.size

      proof point_of_page(@pages, number, at)
      proof unfold grid.cell(points[done])
      ends[@cell(page[3 * at] -% @origin)] += 1
      spec done += 1
    }
  }

  var total: u32 = 0
  for cell, edit end in ends {
    invariant total == grid.before(points, cell)
    invariant every other in 0..ends.size {
      ends[other]
        == if other < cell { grid.before(points, other + 1) } else { grid.inside(points, other) }
    }

    total += end
    end = total
  }

  ends
}

// Copies each point to just before the last that went into its cell, which turns the cells' ends
// into their starts. Returns what's in each slot.
inline fn Band.deal(self, edit starts: [u32], edit scratch: [u32]) -> ProofOnly<List<Words>> {
  spec points = all_points(@pages)
  spec grid = @grid()
  proved require scratch.size >= 3 * points.size
  proved require every cell in 0..starts.size { starts[cell] == grid.before(points, cell + 1) }
  claim is_permutation(result, points) and grid.is_indexed(result, starts)
  claim result.size == points.size
    and every slot in 0..result.size { result[slot] == words_at(scratch, slot) }

  spec var done = 0
  spec var slots = empty_slots(points.size)

  for number, page in @pages {
    invariant done == all_points(@pages[..number]).size
    invariant grid.is_dealt(points, done, starts, slots) and has_slots(scratch, slots)

    for at in 0..page.size / 3 {
      invariant done == all_points(@pages[..number]).size + at
      invariant grid.is_dealt(points, done, starts, slots) and has_slots(scratch, slots)

      proof point_of_page(@pages, number, at)
      point = page[3 * at..3 * at + 3]
      cell = @cell(point[0] -% @origin)
      slot = starts[cell] - 1
      proof next_slot_is_free(grid, points, done, starts, slots, slot)
      starts[cell] = slot
      scratch[3 * Int(slot)..3 * Int(slot) + 3].copy_from(point)
      spec slots = slots.with_item_at(slot, some(points[done]))
      spec done += 1
    }
  }

  spec sorted = points_in(scratch)[..points.size]
  proof all_are_dealt(grid, points, starts, slots, sorted)
  proof_only(sorted)
}

// Finds the shorter way to span the points: from longitude 0, or from 180.
inline fn Band.measure(edit self) {
  claim every point in all_points(@pages) { point.x -% @origin <= @extent }

  var low = u32.max_value()
  var high: u32 = 0
  var signed_low = i32.max_value()
  var signed_high = i32.min_value()
  for number, page in @pages {
    if @pages.get(number + 1) is some(next) {
      for line in 0..next.size by 16 { next.prefetch(line) }
    }

    for at in 0..page.size / 3 {
      invariant every point in all_points(@pages[..number]) + points_in(page)[..at] {
        low <= point.x <= high and signed_low <= i32.wrap(point.x) <= signed_high
      }

      x = page[3 * at]
      (low, high) = (min(low, x), max(high, x))
      (signed_low, signed_high) = (min(signed_low, i32.wrap(x)), max(signed_high, i32.wrap(x)))
    }
  }

  signed_extent = u32(Int(signed_high) - Int(signed_low))
  (@origin, @extent) = if signed_extent < high - low {
    (u32.wrap(signed_low), signed_extent)
  } else {
    (low, high - low)
  }
}

// Writes the sorted points over the fullest pages.
inline fn refill(edit pages: List<Page>, points: [u32]) {
  proved require points.size % block_words == 0 and points.size <= 3 * page_points * pages.size
  claim are_in_blocks(pages, points_in(points))

  pages.sort_by_int(page => -page.size)
  pages.truncate(points.size.ceil_div(3 * page_points))
  for number, edit page in pages {
    invariant every slot in 0..min(number * page_points, points.size / 3) {
      slot_of(pages[slot / page_points], slot % page_points) == words_at(points, slot)
    }

    part = points[3 * page_points * number..].first_items(3 * page_points)
    if page.size != part.size { page = List.filled(part.size, 0) }
    fill_page(edit page, part)
  }
}

inline fn fill_page(edit page: [u32], points: [u32]) {
  proved require points.size % block_words == 0
  claim every slot in 0..points.size / 3 { slot_of(page, slot) == words_at(points, slot) }

  for number in 0..points.size / block_words {
    invariant every slot in 0..number * lanes { slot_of(page, slot) == words_at(points, slot) }

    at = number * block_words
    fill_block(edit page[at..at + block_words], points[at..at + block_words])
  }
}

inline fn fill_block(edit block: [u32], points: [u32]) {
  require block.size == block_words, points.size == block_words
  claim every lane in 0..lanes { lane_of(block, lane) == words_at(points, lane) }

  for lane in 0..lanes {
    (block[lane], block[lanes + lane], block[2 * lanes + lane]) =
      (points[3 * lane], points[3 * lane + 1], points[3 * lane + 2])
  }
}

inline fn Band.block(self, number: Size) -> [u32] {
  claim result.size == block_words
    and every lane in 0..lanes { lane_of(result, lane) == @point_at(lanes * number + lane) }

  at = number % page_blocks * block_words
  @pages[number / page_blocks][at..at + block_words]
}

// Returns a bit for each lane of a block that has a point.
inline fn Band.filled(self, number: Size) -> u32 {
  claim if @is_sorted() and number < @block_count {
    every lane in 0..lanes {
      has_lane(result, lane) == (lanes * number + lane < @points.size)
    }
  }

  if number + 1 == @block_count { @last_lanes } else { 0xffff }
}

pub fn Bands.is_empty(self) -> Bool { @bands.is_empty() }

// Returns every address, in runs of at most `size` that each go east along one band.
pub fn Bands.runs(self, size: Size) -> List<List<Size>> {
  require size > 0

  var runs = List<List<Size>>()
  for band in @bands {
    count = Int(band.starts[band.starts.size - 1])
    for first in 0..count by size {
      runs.push(List.filled_by(min(count - first, size), at => {
        band.first_address + band.block((first + at) / lanes)[2 * lanes + (first + at) % lanes]
      }))
    }
  }

  runs
}

inline fn Bands.between(self, south: u32, north: u32) -> [Band] {
  @bands[@firsts[south >> @height]..@firsts[Int(north >> @height) + 1]]
}

// Returns the first of the blocks that may have an x from `west` to `width` steps east of it, and
// how many there are. If that passes the band's origin, they go on from its last block to its
// first.
inline fn Band.stretch(self, west: u32, width: u32) -> (Size, Size) {
  claim if @is_sorted() { @is_stretch(result.0, result.1, west, width) }

  first = west -% @origin
  last = Int(first) + width
  if last > @extent { return @stretch_at_edge(west, width) }
  proof if @is_sorted() {
    cells_go_east(self, first)
    cells_go_east(self, u32(last))
  }

  from = @starts[@cell(first)] / lanes
  (from, (Int(@starts[@cell(u32(last)) + 1]) + lanes - 1) / lanes - from)
}

fn Band.stretch_at_edge(self, west: u32, width: u32) -> (Size, Size) {
  claim if @is_sorted() { @is_stretch(result.0, result.1, west, width) }

  first = west -% @origin
  last = Int(first) + width
  proof if @is_sorted() {
    cells_go_east(self, first)
    cells_go_east(self, u32.wrap(min(last - (1 << 32), Int(@extent))))
  }

  from = if first <= @extent { Int(@starts[@cell(first)]) / lanes } else { Int(@block_count) }
  if last < 1 << 32 { return (from, @block_count - from) }
  wrapped = Int(@starts[@cell(u32(min(last - (1 << 32), Int(@extent)))) + 1]).ceil_div(lanes)
  (from, @block_count - from + min(wrapped, from))
}

// Calls visit with each block of a stretch, and a bit for each of its lanes that has a point.
inline fn Band.each_block(self, stretch: (Size, Size), visit: fn([u32], u32)) {
  var number = stretch.0
  for _ in 0..stretch.1 {
    if number == @block_count { number = 0 }
    visit(@block(number), @filled(number))
    number += 1
  }
}

// Starts to fetch the points within a margin of the given ones, which go east, unless a band has
// more than `limit` of them there. That's much quicker than for each search to wait for its own.
pub fn Bands.prefetch(self, spots: [Spot], margin: Size, limit: Int) {
  require not spots.is_empty()

  var south = top, north = 0, west = 0, east = 0
  for spot in spots {
    (south, north) = (min(south, spot.y), max(north, spot.y))
    across = Int(i32.wrap(spot.x -% spots[0].x))
    (west, east) = (min(west, across), max(east, across))
  }

  for band in @between(u32(max(south - margin, 0)), u32(min(north + margin, top))) {
    side = (F64(margin) / F64(circles.ring_at(band.bottom))).to_int_clamped(0, top)
    stretch = band.stretch(
      spots[0].x +% u32.wrap(west - side),
      u32.of(east - west + 2 * side) else u32.max_value(),
    )
    if stretch.1 * lanes > limit { continue }
    band.each_block(stretch, (block, _) => {
      for word in 0..3 { block.prefetch(word * lanes) }
    })
  }
}

inline fn Band.entry(self, height: Height, block: [u32], lane: Size) -> Entry {
  claim result == @frame(height).entry(lane_of(block, lane))

  word = block[lanes + lane]
  Entry {
    spot: Spot { x: block[lane], y: @bottom | (word >> (32 - height)) },
    tag: word & (u32.max_value() >> height),
    address: @first_address + block[2 * lanes + lane],
  }
}

// Up to 16 points, with a bit for each that's surely in a circle and for each that may be.
type Block { band: read Band, words: [u32], height: Height, sure: u32, possible: u32 }

inline fn Block.each(self, mask: u32, visit: fn(Entry)) {
  var left = mask
  while left != 0 {
    visit(@band.entry(@height, @words, left.trailing_zeros() % lanes))
    left &= left - 1
  }
}

inline fn Block.tagged(self, tags: Tags) -> u32 {
  masks.bitmask_x16(lane => tags.has(@words[lanes + lane] & (u32.max_value() >> @height)))
}

inline fn Bands.compare_block(
  self,
  band: Band,
  words: [u32],
  filled: u32,
  circle: Circle,
  estimate: fn(u32, u32) -> F32,
) -> Block {
  require words.size == block_words
  claim every lane in 0..lanes {
    has_lane(result.possible, lane)
      == (has_lane(filled, lane)
        and estimate(words[lane], band.bottom | (words[lanes + lane] >> (32 - @height)))
          <= circle.outer)
  }

  var estimates = [F32(0); lanes]
  for lane in 0..lanes {
    estimates[lane] = estimate(words[lane], band.bottom | (words[lanes + lane] >> (32 - @height)))
  }

  sure = masks.bitmask_x16(lane => estimates[lane] <= circle.inner) & filled
  possible = masks.bitmask_x16(lane => estimates[lane] <= circle.outer) & filled
  Block { band, words, height: @height, sure, possible }
}

inline fn Bands.compare_by(self, circle: Circle, estimate: fn(u32, u32) -> F32, visit: fn(Block)) {
  for band in @between(circle.south, circle.north) {
    band.each_block(band.stretch(circle.west, circle.width), (words, filled) => {
      visit(@compare_block(band, words, filled, circle, estimate))
    })
  }
}

inline fn Bands.compare(self, circle: Circle, visit: fn(Block)) {
  if circle.is_narrow {
    @compare_by(circle, (x, y) => circle.narrow_estimate(x, y), visit)
  } else {
    @compare_by(circle, (x, y) => circle.wide_estimate(x, y), visit)
  }
}

// Visits every point in the circle, in no set order, and perhaps some that are just outside it.
pub inline fn Bands.each_near(self, circle: Circle, visit: fn(Entry)) {
  @compare(circle, block => block.each(block.possible, visit))
}

// A block that a circle has yet to be compared with, or has points in. It has a bit for each of
// those.
type Visit { circle: Number, points: u16, band: Size, block: Size }

// A point that may be in one of a batch of circles.
pub data Hit { circle: Number, entry: Entry }

// What `find_hits` has found. The visits are only kept so that their memory is used again.
pub type Hits { pub readonly list: List<Hit> = [], visits: List<Visit> = [] }

pub fn Hits.new() -> Hits { Hits {} }

// Lists what `each_near` visits for a batch of circles, in their order. A small circle's search is
// mostly waits and branches that can't be predicted, so this takes them all through one step at a
// time.
pub fn Bands.find_hits(self, circles: Circles, edit hits: Hits) {
  // No point is made up or repeated.
  claim every hit: Hit {
    hits.list.count_of(hit) <= if hit.circle < circles.size { @times(hit.entry) } else { 0 }
  }

  // None is missed, if it's in a circle's box and its estimate doesn't rule it out.
  claim every hit: Hit {
    if hit.circle < circles.size
        and circles.get(hit.circle).has_in_box(hit.entry.spot)
        and circles.get(hit.circle).may_have(hit.entry.spot) {
      hits.list.count_of(hit) == @times(hit.entry)
    }
  }

  planned = @plan(circles, edit hits.visits)
  found = @compare_all(circles, edit hits.visits[..planned])
  @list_hits(hits.visits[..found], edit hits.list)
}

// Lists the blocks to compare, and returns how many there are.
fn Bands.plan(self, circles: Circles, edit visits: List<Visit>) -> Size {
  claim result <= visits.size and @is_plan(visits[..result], circles, circles.size)

  var count: Size = 0
  for number in 0..circles.size {
    // The earlier circles' visits are complete, and the later ones have none.
    invariant count <= visits.size and @is_plan(visits[..count], circles, number)

    count = @plan_circle(circles.get(number), number, edit visits, count)
  }

  count
}

// Adds a circle's visits to the first `start`, and returns how many there are then.
inline fn Bands.plan_circle(
  self,
  circle: Circle,
  number: Number,
  edit visits: List<Visit>,
  start: Size,
) -> Size {
  proved require start <= visits.size
  spec earlier = (old visits)[..start]
  claim result <= visits.size and every hit: Hit {
    is_found(
      @times_planned(visits[..result], hit) - @times_planned(earlier, hit),
      if hit.circle == number { @times(hit.entry) } else { 0 },
      circle.has_in_box(hit.entry.spot),
    )
  }

  (south, north) = (@firsts[circle.south >> @height], @firsts[Int(circle.north >> @height) + 1])
  var count = start
  for band in south..north {
    invariant count <= visits.size and every hit: Hit {
      is_found(
        @times_planned(visits[..count], hit) - @times_planned(earlier, hit),
        if hit.circle == number { @times_between(south, band, hit.entry) } else { 0 },
        circle.has_in_box(hit.entry.spot),
      )
    }

    count = @plan_band(circle, number, band, edit visits, count)
  }

  prove every entry: Entry {
    is_found(@times_between(south, north, entry), @times(entry), circle.has_in_box(entry.spot))
  } by {
    other_bands_lack(self, south, north, circle, entry)
  }

  count
}

inline fn Bands.plan_band(
  self,
  circle: Circle,
  number: Number,
  band: Size,
  edit visits: List<Visit>,
  start: Size,
) -> Size {
  proved require start <= visits.size
  spec earlier = (old visits)[..start]
  claim result <= visits.size and band < @bands.size and every hit: Hit {
    is_found(
      @times_planned(visits[..result], hit) - @times_planned(earlier, hit),
      if hit.circle == number {
        @bands[band].frame(@height).times(@bands[band].points, hit.entry)
      } else {
        0
      },
      circle.has_in_box(hit.entry.spot),
    )
  }

  (first, size) = @bands[band].stretch(circle.west, circle.width)
  add_visits(edit visits, start, Visit { circle: number, points: 0, band, block: first }, size)
  prove every hit: Hit {
    is_found(
      @times_planned(visits[start..start + size], hit),
      if hit.circle == number {
        @bands[band].frame(@height).times(@bands[band].points, hit.entry)
      } else {
        0
      },
      circle.has_in_box(hit.entry.spot),
    )
  } by {
    visits_add_up(self, visits[start..start + size], number, band, first, hit)
    stretch_finds(@bands[band], @height, first, size, circle, hit.entry)
  }

  start + size
}

// Writes visits to so many blocks in a row, after the first `start` of the list.
inline fn add_visits(edit visits: List<Visit>, start: Size, first: Visit, size: Size) {
  proved require start <= visits.size
  claim start + size <= visits.size and visits[..start] == (old visits)[..start]
  claim every step in 0..size { visits[start + step].is_after(first, step) }

  if visits.size < start + size + 3 { visits.grow_by(size + 256, first) }

  // It's quicker to write a few too many than to stop at just the right one.
  for step in 0..3 {
    visits[start + step] = Visit { ..first, block: first.block + step }
  }

  for step in 3..size {
    visits[start + step] = Visit { ..first, block: first.block + step }
  }
}

// Moves the visits that find any points to the front, and returns how many there are.
simd fn Bands.compare_all(self, circles: Circles, edit visits: [Visit]) -> Size {
  claim result <= visits.size and @are_compared(visits[..result], old visits, circles)

  simd512.enable()
  var count: Size = 0
  for at in 0..visits.size {
    invariant count <= at and visits[at..] == (old visits)[at..]
    invariant @are_compared(visits[..count], (old visits)[..at], circles)

    marked = @marked(visits[at], circles)
    visits[count] = marked
    count += Int(marked.points != 0)
    prove every hit: Hit { marked.points != 0 or @times_marked(marked, hit) == 0 }
  }

  count
}

inline fn Bands.marked(self, visit: Visit, circles: Circles) -> Visit {
  claim every hit: Hit {
    @times_marked(result, hit)
      == if circles.get(hit.circle).may_have(hit.entry.spot) {
        @times_visited(visit, hit)
      } else {
        0
      }
  } by {
    marks_add_up(self, visit, result, circles.get(visit.circle), hit)
  }

  band = @bands[visit.band]
  block = if visit.block < band.block_count { visit.block } else { visit.block - band.block_count }
  Visit { ..visit, points: @possible_in(band, block, circles.get(visit.circle)), block }
}

inline fn Bands.possible_in(self, band: Band, number: Size, circle: Circle) -> u16 {
  require number < band.block_count
  proved require band.is_sorted()
  claim band.is_marked(@height, number, result, circle)

  (words, filled) = (band.block(number), band.filled(number))
  possible = if circle.is_narrow {
    @compare_block(band, words, filled, circle, (x, y) => circle.narrow_estimate(x, y)).possible
  } else {
    @compare_block(band, words, filled, circle, (x, y) => circle.wide_estimate(x, y)).possible
  }

  u16.wrap(possible)
}

fn Bands.list_hits(self, visits: [Visit], edit hits: List<Hit>) {
  claim every hit: Hit {
    hits.count_of(hit) == visits.sum(visit => @times_marked(visit, hit))
  }

  hits.clear()
  for one in visits { @add_hits(one, edit hits) }
}

inline fn Bands.add_hits(self, visit: Visit, edit hits: List<Hit>) {
  claim every hit: Hit {
    hits.count_of(hit) == (old hits).count_of(hit) + @times_marked(visit, hit)
  }

  band = @bands[visit.band]
  words = band.block(visit.block)
  var left = visit.points
  while left != 0 {
    invariant every hit: Hit {
      hits.count_of(hit) + @times_marked(Visit { ..visit, points: left }, hit)
        == (old hits).count_of(hit) + @times_marked(visit, hit)
    }

    next = Hit { circle: visit.circle, entry: band.entry(@height, words, left.trailing_zeros()) }
    rest = left & (left - 1)
    prove every hit: Hit {
      @times_marked(Visit { ..visit, points: left }, hit)
        == @times_marked(Visit { ..visit, points: rest }, hit) + Int(hit == next)
    } by {
      lowest_mark_goes(self, Visit { ..visit, points: left }, Visit { ..visit, points: rest }, hit)
    }

    hits.push(next)
    left = rest
  }

  prove every hit: Hit { @times_marked(Visit { ..visit, points: left }, hit) == 0 } by {
    no_marks(self, Visit { ..visit, points: left }, hit)
  }
}

// Returns how many points are in a circle, in the usual case: it's narrow, it's clear of the ends
// of its bands, none is too near its edge to tell, and the count fits in 32 bits. With no calls in
// it, this keeps everything in registers.
pub inline fn Bands.count_quickly(self, circle: Circle) -> Int? {
  if not circle.is_narrow { return none }
  var sure = [u32(0); lanes], possible = [u32(0); lanes], blocks = 0
  for band in @between(circle.south, circle.north) {
    var (block, left) = band.stretch(circle.west, circle.width)
    blocks += left
    if block + left >= band.block_count or blocks >= (1 << 32) / lanes { return none }
    while left > 0 {
      (page, first) = (block / page_blocks, block % page_blocks)
      size = min(left, page_blocks - first)
      run = band.pages[page][first * block_words..][..size * block_words]
      for at in 0..size {
        words = run[at * block_words..at * block_words + block_words]
        for lane in 0..lanes {
          y = band.bottom +% (words[lanes + lane] >> (32 - @height))
          estimate = circle.narrow_estimate(words[lane], y)
          sure[lane] = raised_if(estimate <= circle.inner, sure[lane])
          possible[lane] = raised_if(estimate <= circle.outer, possible[lane])
        }
      }

      (block, left) = (block + size, left - size)
    }
  }

  var count: u32 = 0, doubts: u32 = 0
  for lane in 0..lanes {
    (count, doubts) = (count +% sure[lane], doubts | (sure[lane] ^ possible[lane]))
  }

  if doubts == 0 { Int(count) } else { none }
}

// This is one masked addition for a whole vector. `count_quickly` gives up before a count can wrap.
inline fn raised_if(condition: Bool, count: u32) -> u32 {
  if condition { count +% 1 } else { count }
}

// Counts the points in the circle. It asks about those that are too near the edge to tell.
pub inline fn Bands.count_within(self, circle: Circle, is_inside: fn(Entry) -> Bool) -> Int {
  var count = 0
  @compare(circle, block => {
    count += block.sure.count_ones()
    block.each(block.possible ^ block.sure, entry => { count += Int(is_inside(entry)) })
  })

  count
}

// Counts only those that pass a test, which all with the `sure` tags do, and none without a
// `possible` one. It asks about the others too.
pub inline fn Bands.count_tagged(
  self,
  circle: Circle,
  possible: Tags,
  sure: Tags,
  counts: fn(Entry) -> Bool,
) -> Int {
  var count = 0
  @compare(circle, block => {
    certain = block.sure & block.tagged(sure)
    count += certain.count_ones()
    block.each(block.possible & block.tagged(possible) & ~certain, entry => {
      count += Int(counts(entry))
    })
  })

  count
}
