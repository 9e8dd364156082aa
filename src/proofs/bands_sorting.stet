// Proves that sorting the bands keeps each point once, and puts it in its cell.
part of bands

spec fn all_points(pages: [Page]) -> [Words] { pages.flat_map(page => points_in(page)) }

proof fn point_of_page(pages: [Page], number: Int, at: Int) {
  require 0 <= number < pages.size, 0 <= at < pages[number].size / 3
  claim all_points(pages).get(all_points(pages[..number]).size + at) == words_at(pages[number], at)
}

proof fn size_of_pages(pages: [Page]) {
  require every page in pages { is_page(page) }
  decreases pages.size
  claim 3 * all_points(pages).size == pages.sum(page => page.size)
  claim all_points(pages).size <= page_points * pages.size

  if pages.size > 0 { size_of_pages(pages[..pages.size - 1]) }
}

// How a band is divided into cells.
spec data Grid { origin: u32, scale: u64 }

spec fn Band.grid(self) -> Grid { Grid { origin: @origin, scale: @cell_scale } }

spec fn Grid.cell(self, point: Words) -> Int {
  opaque

  claim result >= 0

  Int((u64(point.x -% @origin) *% @scale) >> 32)
}

// How many of the points are in earlier cells.
spec fn Grid.before(self, points: [Words], cell: Int) -> Int {
  points.count(point => @cell(point) < cell)
}

spec fn Grid.inside(self, points: [Words], cell: Int) -> Int {
  points.count(point => @cell(point) == cell)
}

proof fn cells_follow_on(grid: Grid, points: [Words], cell: Int) {
  claim grid.before(points, cell + 1) == grid.before(points, cell) + grid.inside(points, cell)
}

proof fn cells_are_in_order(grid: Grid, points: [Words], a: Int, b: Int) {
  claim if a <= b { grid.before(points, a) <= grid.before(points, b) }
}

// The first `done` points each have a slot at the end of their cell.
spec fn Grid.is_dealt(self, points: [Words], done: Int, starts: [u32], slots: [Words?]) -> Bool {
  0 <= done <= points.size
    and slots.size == points.size
    and slots.count(slot => slot is not none) == done
    and (every point: Words {
      slots.count_of(some(point)) == points[..done].count_of(point)
    })
    and (every cell in 0..starts.size {
      starts[cell] == @before(points, cell) + @inside(points[done..], cell)
    })
    and every at in 0..slots.size {
      if slots[at] is some(point) {
        @cell(point) < starts.size
          and starts[@cell(point)] <= at < @before(points, @cell(point) + 1)
      }
    }
}

spec fn has_slots(scratch: [u32], slots: [Words?]) -> Bool {
  every at in 0..slots.size {
    if slots[at] is some(point) { words_at(scratch, at) == point }
  }
}

spec fn empty_slots(count: Int) -> [Words?] {
  decreases count
  claim result.size == max(count, 0) and result.count(slot => slot is not none) == 0
  claim every slot in result { slot is none }
  claim every point: Words { result.count_of(some(point)) == 0 }

  if count <= 0 { [] } else { empty_slots(count - 1) + [none] }
}

proof fn next_slot_is_free(
  grid: Grid,
  points: [Words],
  done: Int,
  starts: [u32],
  slots: [Words?],
  at: u32,
) {
  require grid.is_dealt(points, done, starts, slots), done < points.size
  require starts.get(grid.cell(points[done])) is some(start) and start == at + 1
  claim at < slots.size
  claim grid.is_dealt(
    points,
    done + 1,
    starts.with_item_at(grid.cell(points[done]), at),
    slots.with_item_at(at, some(points[done])),
  )

  cell = grid.cell(points[done])
  prove points[done..] == [points[done]] + points[done + 1..]
  prove 1 <= grid.inside(points[done..], cell) <= grid.inside(points, cell)
  cells_follow_on(grid, points, cell)
  prove grid.before(points, cell) <= at < grid.before(points, cell + 1) <= slots.size
  if slots[at] is some(other) { cells_are_in_order(grid, points, cell + 1, grid.cell(other)) }

  prove slots[at] is none
}

// Each cell has the slots from its own start to the next one's.
spec fn Grid.is_indexed(self, sorted: [Words], starts: [u32]) -> Bool {
  every cell in 0..starts.size {
    starts[cell] <= sorted.size
      and every at in 0..sorted.size { (at < starts[cell]) == (@cell(sorted[at]) < cell) }
  }
}

proof fn all_are_dealt(
  grid: Grid,
  points: [Words],
  starts: [u32],
  slots: [Words?],
  sorted: [Words],
) {
  require grid.is_dealt(points, points.size, starts, slots), sorted.size == slots.size
  require every at in 0..slots.size {
    if slots[at] is some(point) { sorted[at] == point }
  }

  claim is_permutation(sorted, points) and grid.is_indexed(sorted, starts)

  prove every at in 0..slots.size { slots[at] == some(sorted[at]) }
  prove every point: Words { sorted.count_of(point) == points.count_of(point) } by {
    full_slots(slots, sorted, point)
  }

  prove every cell in 0..starts.size { starts[cell] == grid.before(points, cell) }
  prove every cell in 0..starts.size {
    every at in 0..sorted.size { (at < starts[cell]) == (grid.cell(sorted[at]) < cell) }
  } by {
    cells_are_in_order(grid, points, grid.cell(sorted[at]) + 1, cell)
  }
}

proof fn full_slots(slots: [Words?], sorted: [Words], point: Words) {
  require slots.size == sorted.size, every at in 0..slots.size { slots[at] == some(sorted[at]) }
  decreases slots.size
  claim slots.count_of(some(point)) == sorted.count_of(point)

  if slots.size > 0 {
    full_slots(slots[..slots.size - 1], sorted[..slots.size - 1], point)
  }
}

// The point in one lane of a block.
spec fn lane_of(block: [u32], lane: Int) -> Words {
  if lane < 0 or 2 * lanes + lane >= block.size { return Words { x: 0, tagged_y: 0, offset: 0 } }
  Words { x: block[lane], tagged_y: block[lanes + lane], offset: block[2 * lanes + lane] }
}

// The point in a slot of a page that's sorted.
spec fn slot_of(page: [u32], slot: Int) -> Words {
  lane_of(page, slot / lanes * block_words + slot % lanes)
}

spec fn are_in_blocks(pages: [Page], points: [Words]) -> Bool {
  every slot in 0..points.size {
    pages.get(slot / page_points) is some(page)
      and slot_of(page, slot % page_points) == points[slot]
  }
}

// This is all that a search relies on.
spec fn Band.is_sorted(self) -> Bool {
  opaque

  are_in_blocks(@pages, @points)
    and @block_count == (@points.size + lanes - 1) / lanes
    and @last_lanes == u32(0xffff) >> (lanes * @block_count - @points.size)
    and @cell_scale <= 1 << 32
    and @grid().is_indexed(@points, @starts)
    and every point in @points { point.x -% @origin <= @extent }
}

spec fn Band.is_sorted_from(self, unsorted: Band) -> Bool {
  @is_sorted()
    and is_permutation(@points, all_points(unsorted.pages))
    and @bottom == unsorted.bottom
    and @first_address == unsorted.first_address
}

spec fn Band.frame(self, height: Height) -> Frame {
  Frame { height, bottom: @bottom, first_address: @first_address }
}

spec fn times_unsorted(bands: [Band], height: Height, entry: Entry) -> Int {
  bands.sum(band => band.frame(height).times(all_points(band.pages), entry))
}

proof fn sorting_keeps_points(bands: [Band], unsorted: [Band], height: Height, entry: Entry) {
  require bands.size == unsorted.size,
    every at in 0..bands.size { bands[at].is_sorted_from(unsorted[at]) }
  decreases bands.size
  claim bands.sum(band => band.frame(height).times(band.points, entry))
    == times_unsorted(unsorted, height, entry)

  if bands.size > 0 {
    last = bands.size - 1
    sorting_keeps_points(bands[..last], unsorted[..last], height, entry)
    frame = bands[last].frame(height)
    permutation_filter(
      bands[last].points,
      all_points(unsorted[last].pages),
      words => frame.entry(words) == entry,
    )
  }
}

spec fn are_firsts(firsts: [Int], bottoms: [u32], height: Height) -> Bool {
  every number in 0..firsts.size {
    0 <= firsts[number] <= bottoms.size
      and every at in 0..bottoms.size { (at < firsts[number]) == (bottoms[at] >> height < number) }
  }
}
