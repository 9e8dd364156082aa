// Knows where the optical survey looked. A position is covered if it's in some box and in no hole.
part proofs/outline

import parallel
import ./grid { Grid, Item }
import ./shapes { Hole, SkyBox, is_on_sky, normalized }
import ./sky { Degrees, Point, Stride }

// With none for its boxes, the survey observed the whole sky.
pub type Outline { boxes: Grid?, holes: List<Hole>, hole_bounds: Grid }

pub fn Outline.new(boxes: List<SkyBox>?, take holes: List<Hole>) -> Outline {
  // A position is covered just when trying every box and hole says so, if the holes' bounds are
  // large enough.
  claim every place: Degrees {
    if is_on_sky(place)
        and every hole in old holes { hole.bounds.has(place) or not hole.has(place.vector()) } {
      result.has(place)
        == (is_observed(boxes, place) and every hole in old holes { not hole.has(place.vector()) })
    }
  }

  (box_grid, hole_bounds) = parallel.both_complete(
    () => boxes.map(list => grid_of(list)),
    () => grid_of(holes.map(hole => hole.bounds)),
  )

  Outline { boxes: box_grid, holes, hole_bounds }
}

spec fn is_observed(boxes: List<SkyBox>?, place: Degrees) -> Bool {
  if boxes is some(list) {
    any box in list { box.has(place) }
  }
}

// What `covers` gives.
pub spec fn Outline.has(self, place: Degrees) -> Bool {
  opaque

  (if @boxes is some(boxes) { is_in_box(boxes, normalized(place)) }) and not @is_in_hole(place)
}

pub inline fn Outline.is_whole_sky(self) -> Bool { @boxes is none and @holes.is_empty() }

fn grid_of(boxes: [SkyBox]) -> Grid {
  claim every place: Degrees {
    if is_on_sky(place) {
      stand_for(result.items_near(normalized(place)), boxes, place)
    }
  }

  var items = List<Item>()
  for number, box in boxes {
    invariant every place: Degrees {
      if is_on_sky(place) { stand_for(items, boxes[..number], place) }
    }

    items.extend(box.rectangles().map(rectangle => Item { rectangle, number }))
  }

  Grid(items)
}

pub fn Outline.covers(self, position: Degrees) -> Bool {
  claim result == @has(position)

  place = normalized(position)
  if @boxes is some(boxes) and not boxes.near(place).any(item => item.rectangle.has(place)) {
    return false
  }

  // Most positions are outside every hole's bounds, and don't need their costly vectors.
  near = @hole_bounds.near(place)
  if not near.any(item => item.rectangle.has(place)) { return true }
  vector = position.vector()
  for item in near {
    if item.rectangle.has(place) and @holes[item.number].has(vector) { return false }
  }

  true
}

// So many positions' waits for memory overlap.
const batch_size = 64

// Gives the same as `covers` of each.
pub inline fn Outline.covers_each(self, count: Size, position: fn(Int) -> Degrees) -> List<Bool> {
  claim result.size == count and every at in 0..count { result[at] == @has(position(at)) }

  var covered = List.filled(count, true)
  if @is_whole_sky() { return covered }
  places = List.filled_by(count, position)
  for at, place in places {
    if at % batch_size == 0 { @prefetch(places[at..].first_items(batch_size)) }
    covered[at] = @covers(place)
  }

  covered
}

fn Outline.prefetch(self, places: [Degrees]) {
  if @boxes is some(boxes) { boxes.prefetch(places) }
  @hole_bounds.prefetch(places)
}

// Judges how much of a circle is covered, at its center and on three rings. Most circles are the
// same size, so it keeps the last one's strides.
pub type Sampler { squared_chord: F64? = none, strides: List<Stride> = [] }

pub fn Sampler.new() -> Sampler { Sampler {} }

pub fn Sampler.covered_share(
  edit self,
  outline: Outline,
  center: Point,
  squared_chord: F64,
) -> F64 {
  if outline.is_whole_sky() { return 1.0 }
  if @squared_chord != squared_chord {
    radius = sky.arcseconds_of(squared_chord)
    @strides = [1, 2, 3].flat_map(ring => sky.ring_of(8 * ring, radius * F64(2 * ring) / 7.0))
    @squared_chord = squared_chord
  }

  places = center.after_each(@strides)
  count = Int(outline.covers(center.degrees())) + places.count(place => outline.covers(place))
  F64(count) / F64(1 + places.size)
}
