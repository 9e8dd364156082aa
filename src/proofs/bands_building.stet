// Proves that a builder keeps each point that it's given, once.
part of bands

// What the points of one band and segment share.
spec data Frame { height: Height, bottom: Int, first_address: Int }

spec fn frame_of(height: Height, band: Int, segment: Int) -> Frame {
  Frame { height, bottom: band << height, first_address: segment * segment_size }
}

spec fn Frame.entry(self, words: Words) -> Entry {
  opaque

  Entry {
    spot: Spot { x: words.x, y: (u32.of(@bottom) else 0) | (words.tagged_y >> (32 - @height)) },
    tag: words.tagged_y & (u32.max_value() >> @height),
    address: Size.of(@first_address + words.offset) else 0,
  }
}

spec fn Frame.times(self, points: [Words], entry: Entry) -> Int {
  points.count(words => @entry(words) == entry)
}

// The points of a page that isn't sorted yet.
spec fn points_in(page: [u32]) -> [Words] {
  opaque

  claim result.size == page.size / 3
  claim every at in 0..result.size { result[at] == words_at(page, at) }

  range_list(0, page.size / 3).map(at => words_at(page, at))
}

spec fn words_at(page: [u32], at: Int) -> Words {
  if at < 0 or 3 * at + 3 > page.size { return Words { x: 0, tagged_y: 0, offset: 0 } }
  Words { x: page[3 * at], tagged_y: page[3 * at + 1], offset: page[3 * at + 2] }
}

spec fn is_page(page: [u32]) -> Bool { page.size % 3 == 0 and page.size <= 3 * page_points }

spec fn times_filled(filled: [Filled], height: Height, entry: Entry) -> Int {
  filled.sum(one => frame_of(height, one.band, one.segment).times(points_in(one.page), entry))
}

spec fn times_open(open: [Page], height: Height, segment: Int, entry: Entry) -> Int {
  last = open.last() else return 0
  times_open(open[..open.size - 1], height, segment, entry)
    + frame_of(height, open.size - 1, segment).times(points_in(last), entry)
}

proof fn one_page_changes(
  was: [Page],
  now: [Page],
  band: Int,
  height: Height,
  segment: Int,
  entry: Entry,
) {
  require now.size == was.size,
    every other in 0..now.size { other == band or now[other] == was[other] }
  decreases now.size

  spec frame = frame_of(height, band, segment)
  claim times_open(now, height, segment, entry) - times_open(was, height, segment, entry)
    == if 0 <= band < now.size {
      frame.times(points_in(now[band]), entry) - frame.times(points_in(was[band]), entry)
    } else {
      0
    }

  if now.size > 0 {
    one_page_changes(was[..was.size - 1], now[..now.size - 1], band, height, segment, entry)
  }
}

proof fn page_grows(page: [u32], words: Words) {
  require page.size % 3 == 0
  claim points_in(page + [words.x, words.tagged_y, words.offset]) == points_in(page) + [words]
}

proof fn entry_comes_back(height: Height, entry: Entry, words: Words, segment: Int) {
  require has_room(height, entry.tag), entry.address == segment * segment_size + words.offset
  require words.x == entry.spot.x, words.tagged_y == (entry.spot.y <<% (32 - height)) | entry.tag
  claim frame_of(height, Int(entry.spot.y >> height), segment).entry(words) == entry
}
