// Proves that a search looks at every block that it has to, and at none twice.
part of bands

spec fn has_lane(mask: u32, lane: Int) -> Bool { 0 <= lane < lanes and (mask >> lane) & 1 == 1 }

// What the pages have in a slot.
spec fn Band.point_at(self, slot: Int) -> Words {
  slot_of(@pages.get(slot / page_points) else [], slot % page_points)
}

// A stretch has each block at most once, and has those with an x from `west` to `width` steps east.
spec fn Band.is_stretch(self, first: Int, size: Int, west: u32, width: u32) -> Bool {
  0 <= first <= @block_count and 0 <= size <= @block_count and every slot in 0..@points.size {
    if @points[slot].x -% west <= width {
      lanes * first <= slot < lanes * (first + size) or slot < lanes * (first + size - @block_count)
    }
  }
}

proof fn cells_go_east(band: Band, offset: u32) {
  require band.is_sorted()
  claim band.points.size <= lanes * band.block_count < band.points.size + lanes
  claim every slot in 0..band.points.size { band.points[slot].x -% band.origin <= band.extent }
  claim if band.starts.get(band.cell(offset)) is some(start) {
    start <= band.points.size
      and every slot in 0..Int(start) { band.points[slot].x -% band.origin < offset }
  }

  claim if band.starts.get(band.cell(offset) + 1) is some(end) {
    end <= band.points.size
      and every slot in Int(end)..band.points.size { band.points[slot].x -% band.origin > offset }
  }
}

spec fn Band.times_in_first(self, height: Height, blocks: Int, entry: Entry) -> Int {
  @frame(height).times(@points[..min(max(lanes * blocks, 0), @points.size)], entry)
}

// How many times a point is met in so many blocks, which go on from the last to the first.
spec fn Band.times_up_to(self, height: Height, blocks: Int, entry: Entry) -> Int {
  opaque

  @times_in_first(height, blocks, entry) + @times_in_first(height, blocks - @block_count, entry)
}

// It's found no more often than it's kept, and just as often if it's in the box.
spec fn is_found(found: Int, kept: Int, is_in_box: Bool) -> Bool {
  0 <= found <= kept and (found == kept or not is_in_box)
}

proof fn none_between(frame: Frame, points: [Words], from: Int, to: Int, entry: Entry) {
  require 0 <= from <= to <= points.size
  claim frame.times(points[..from], entry) <= frame.times(points[..to], entry)
  claim if every slot in from..to { points[slot].x != entry.spot.x } {
    frame.times(points[..from], entry) == frame.times(points[..to], entry)
  }
}

proof fn stretch_finds(
  band: Band,
  height: Height,
  first: Int,
  size: Int,
  circle: Circle,
  entry: Entry,
) {
  require band.is_sorted(), band.is_stretch(first, size, circle.west, circle.width)
  claim is_found(
    band.times_up_to(height, first + size, entry) - band.times_up_to(height, first, entry),
    band.frame(height).times(band.points, entry),
    circle.has_in_box(entry.spot),
  )

  count = band.points.size
  wrapped = min(max(lanes * (first + size - band.block_count), 0), count)
  start = min(lanes * first, count)
  end = min(lanes * (first + size), count)
  none_between(band.frame(height), band.points, wrapped, start, entry)
  none_between(band.frame(height), band.points, end, count, entry)
}

spec fn Bands.times_between(self, first: Int, end: Int, entry: Entry) -> Int {
  if not (0 <= first <= end <= @bands.size) { return 0 }
  @bands[first..end].sum(band => band.frame(@height).times(band.points, entry))
}

proof fn only_its_own_band_has(band: Band, height: Height, entry: Entry) {
  claim band.bottom >> height == entry.spot.y >> height
    or band.frame(height).times(band.points, entry) == 0
}

proof fn other_bands_lack(all: Bands, first: Int, end: Int, circle: Circle, entry: Entry) {
  require all.firsts.get(circle.south >> all.height) == first
  require all.firsts.get(Int(circle.north >> all.height) + 1) == end
  claim is_found(
    all.times_between(first, end, entry),
    all.times(entry),
    circle.has_in_box(entry.spot),
  )

  (bands, height) = (all.bands, all.height)
  if first <= end {
    prove identical(bands, bands[..first] + bands[first..end] + bands[end..])
  }

  if circle.has_in_box(entry.spot) {
    prove circle.south >> height <= entry.spot.y >> height <= circle.north >> height
    prove every at in 0..bands.size {
      first <= at < end or bands[at].frame(height).times(bands[at].points, entry) == 0
    } by {
      only_its_own_band_has(bands[at], height, entry)
      prove bands.map(band => band.bottom)[at] == bands[at].bottom
    }
  }
}

// How many times the block of a visit has a hit's point, if it's for that circle.
spec fn Bands.times_visited(self, visit: Visit, hit: Hit) -> Int {
  band = @bands.get(visit.band) else return 0
  if visit.circle != hit.circle { return 0 }
  band.times_up_to(@height, visit.block + 1, hit.entry)
    - band.times_up_to(@height, visit.block, hit.entry)
}

spec fn Bands.times_planned(self, visits: [Visit], hit: Hit) -> Int {
  visits.sum(visit => @times_visited(visit, hit))
}

proof fn visits_add_up(all: Bands, visits: [Visit], circle: Int, band: Int, first: Int, hit: Hit) {
  require 0 <= band < all.bands.size
  require every step, visit in visits {
    visit.circle == circle and visit.band == band and visit.block == first + step
  }

  decreases visits.size
  claim all.times_planned(visits, hit)
    == if hit.circle != circle {
      0
    } else {
      all.bands[band].times_up_to(all.height, first + visits.size, hit.entry)
        - all.bands[band].times_up_to(all.height, first, hit.entry)
    }

  if visits.size > 0 {
    visits_add_up(all, visits[..visits.size - 1], circle, band, first, hit)
  }
}

// How many of a block's first lanes have both a point and a bit in the mask.
spec fn Band.times_in_lanes(
  self,
  height: Height,
  block: Int,
  mask: u32,
  count: Int,
  entry: Entry,
) -> Int {
  decreases count

  if count <= 0 { return 0 }
  @times_in_lanes(height, block, mask, count - 1, entry) + Int(
    has_lane(mask, count - 1)
      and @frame(height).entry(@point_at(lanes * block + count - 1)) == entry
  )
}

spec fn Bands.times_marked(self, visit: Visit, hit: Hit) -> Int {
  opaque

  band = @bands.get(visit.band) else return 0
  if visit.circle != hit.circle { return 0 }
  band.times_in_lanes(@height, visit.block, visit.points, lanes, hit.entry)
}

// The mask has a bit for each point of a block that may be in a circle.
spec fn Band.is_marked(self, height: Height, block: Int, mask: u32, circle: Circle) -> Bool {
  every lane in 0..lanes {
    has_lane(mask, lane)
      == (lanes * block + lane < @points.size
        and circle.may_have(@frame(height).entry(@point_at(lanes * block + lane)).spot))
  }
}

proof fn lanes_add_up(
  band: Band,
  height: Height,
  block: Int,
  mask: u32,
  count: Int,
  circle: Circle,
  entry: Entry,
) {
  require are_in_blocks(band.pages, band.points),
    band.is_marked(height, block, mask, circle),
    block >= 0,
    0 <= count <= lanes
  decreases count
  claim band.times_in_lanes(height, block, mask, count, entry)
    == if not circle.may_have(entry.spot) {
      0
    } else {
      band.frame(height).times(band.points[..min(lanes * block + count, band.points.size)], entry)
        - band.times_in_first(height, block, entry)
    }

  if count > 0 {
    lanes_add_up(band, height, block, mask, count - 1, circle, entry)
    slot = lanes * block + count - 1
    if slot < band.points.size { prove band.point_at(slot) == band.points[slot] }
  }
}

proof fn no_marks(all: Bands, visit: Visit, hit: Hit) {
  claim if visit.points == 0 { all.times_marked(visit, hit) == 0 }
}

proof fn marks_add_up(all: Bands, planned: Visit, marked: Visit, circle: Circle, hit: Hit) {
  require marked.circle == planned.circle, marked.band == planned.band, marked.band < all.bands.size

  spec band = all.bands[marked.band]

  require band.is_marked(all.height, marked.block, marked.points, circle)
  require marked.block
    == if planned.block < band.block_count {
      planned.block
    } else {
      planned.block - band.block_count
    }

  claim all.times_marked(marked, hit)
    == if circle.may_have(hit.entry.spot) { all.times_visited(planned, hit) } else { 0 }

  lanes_add_up(band, all.height, marked.block, marked.points, lanes, circle, hit.entry)
}

proof fn lowest_lane_goes(
  band: Band,
  height: Height,
  block: Int,
  mask: u16,
  count: Int,
  entry: Entry,
) {
  require mask != 0, 0 <= count <= lanes
  decreases count

  spec lane = mask.trailing_zeros()
  claim band.times_in_lanes(height, block, mask, count, entry)
    == band.times_in_lanes(height, block, mask & (mask - 1), count, entry)
      + Int(lane < count and band.frame(height).entry(band.point_at(lanes * block + lane)) == entry)

  if count > 0 {
    lowest_lane_goes(band, height, block, mask, count - 1, entry)
  }
}

proof fn lowest_mark_goes(all: Bands, visit: Visit, rest: Visit, hit: Hit) {
  require visit.points != 0,
    visit.band < all.bands.size,
    rest == Visit { ..visit, points: visit.points & (visit.points - 1) }

  spec band = all.bands[visit.band]
  spec entry =
    band.frame(all.height).entry(band.point_at(lanes * visit.block + visit.points.trailing_zeros()))
  claim all.times_marked(visit, hit)
    == all.times_marked(rest, hit) + Int(hit == Hit { circle: visit.circle, entry })

  lowest_lane_goes(band, all.height, visit.block, visit.points, lanes, hit.entry)
}

spec fn Visit.is_after(self, first: Visit, steps: Int) -> Bool {
  @circle == first.circle and @band == first.band and @block == first.block + steps
}

// These visits are for the first so many circles.
spec fn Bands.is_plan(self, visits: [Visit], circles: Circles, count: Int) -> Bool {
  every hit: Hit {
    is_found(
      @times_planned(visits, hit),
      if hit.circle < count { @times(hit.entry) } else { 0 },
      circles.get(hit.circle).has_in_box(hit.entry.spot),
    )
  }
}

spec fn Bands.are_compared(self, marked: [Visit], planned: [Visit], circles: Circles) -> Bool {
  every hit: Hit {
    marked.sum(visit => @times_marked(visit, hit))
      == if circles.get(hit.circle).may_have(hit.entry.spot) {
        @times_planned(planned, hit)
      } else {
        0
      }
  }
}
