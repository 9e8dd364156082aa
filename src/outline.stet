// Knows where the optical survey looked. A position is covered if it's in some box and in no hole.
import parallel
import ./grid { Grid, Item }
import ./shapes { Hole, SkyBox, normalized }
import ./sky { Degrees, Heading, Point, Stride }

// With none for its boxes, the survey observed the whole sky.
pub type Outline { boxes: Grid?, holes: List<Hole>, hole_bounds: Grid }

pub fn Outline.new(boxes: List<SkyBox>?, take holes: List<Hole>) -> Outline {
  (box_grid, hole_bounds) = parallel.both_complete(
    () => boxes.map(list => grid_of(list)),
    () => grid_of(holes.map(hole => hole.bounds)),
  )

  Outline { boxes: box_grid, holes, hole_bounds }
}

pub inline fn Outline.is_whole_sky(self) -> Bool { @boxes is none and @holes.is_empty() }

fn grid_of(boxes: [SkyBox]) -> Grid {
  var items = List<Item>()
  for number, box in boxes {
    for rectangle in box.rectangles() { items.push(Item { rectangle, number }) }
  }

  Grid(items)
}

pub fn Outline.covers(self, position: Degrees) -> Bool {
  place = normalized(position)
  if @boxes is some(boxes) and not boxes.near(place).any(item => item.rectangle.has(place)) {
    return false
  }

  not @hole_bounds.near(place)
    .any(item => item.rectangle.has(place) and @holes[item.number].has(position))
}

// So many positions' waits for memory overlap.
const batch_size = 64

// Gives the same as `covers` of each.
pub fn Outline.covers_each(self, count: Size, position: fn(Int) -> Degrees) -> List<Bool> {
  var covered = List.filled(count, true)
  if @is_whole_sky() { return covered }
  places = List.filled_by(count, position)
  for at, place in places {
    if at % batch_size == 0 { @prefetch(places[at..].first_items(batch_size)) }
    covered[at] = @covers(place)
  }

  covered
}

fn Outline.prefetch(self, places: [Degrees]) {
  if @boxes is some(boxes) { boxes.prefetch(places) }
  @hole_bounds.prefetch(places)
}

// Judges how much of a circle is covered, at its center and on three rings. Most circles are the
// same size, so it keeps the last one's strides.
pub type Sampler { squared_chord: F64? = none, strides: List<Stride> = [] }

pub fn Sampler.new() -> Sampler { Sampler {} }

pub fn Sampler.covered_share(
  edit self,
  outline: Outline,
  center: Point,
  squared_chord: F64,
) -> F64 {
  if outline.is_whole_sky() { return 1.0 }
  if @squared_chord != squared_chord {
    radius = sky.arcseconds_of(squared_chord)
    @strides = [1, 2, 3].flat_map(ring => sky.ring_of(8 * ring, radius * F64(2 * ring) / 7.0))
    @squared_chord = squared_chord
  }

  places = center.after_each(@strides)
  count = Int(outline.covers(center.degrees())) + places.count(place => outline.covers(place))
  F64(count) / F64(1 + places.size)
}

// How many radio sources are covered where they are, and in all of the shifted copies together.
pub data CoveredSources { real: Size, shifted: Size }

pub fn CoveredSources.mean_after_shift(self) -> F64 { F64(@shifted) / F64(Heading.all.size) }

// Says whether a total for the shifted copies can be scaled to compare with the real one.
pub fn CoveredSources.can_compare(self) -> Bool { @real > 0 and @shifted > 0 }
