// Knows where the optical survey looked. A position is covered if it's in some box and in no hole.
import parallel
import ./grid { Grid, Item }
import ./shapes { Hole, SkyBox, normalized }
import ./sky { Degrees }

// With none for its boxes, the survey observed the whole sky.
pub type Outline { boxes: Grid?, holes: List<Hole>, hole_bounds: Grid }

pub fn Outline.new(boxes: List<SkyBox>?, take holes: List<Hole>) -> Outline {
  (box_grid, hole_bounds) = parallel.both_complete(
    () => boxes.map(list => grid_of(list)),
    () => grid_of(holes.map(hole => hole.bounds)),
  )

  Outline { boxes: box_grid, holes, hole_bounds }
}

pub fn Outline.whole_sky() -> Outline { Outline(none, []) }

pub inline fn Outline.is_whole_sky(self) -> Bool { @boxes is none and @holes.is_empty() }

fn grid_of(boxes: [SkyBox]) -> Grid {
  var items = List<Item>()
  for number, box in boxes {
    for rectangle in box.rectangles() { items.push(Item { rectangle, number }) }
  }

  Grid(items)
}

pub fn Outline.covers(self, position: Degrees) -> Bool {
  place = normalized(position)
  if @boxes is some(boxes) and not boxes.near(place).any(item => item.rectangle.has(place)) {
    return false
  }

  not @hole_bounds.near(place)
    .any(item => item.rectangle.has(place) and @holes[item.number].has(position))
}

// So many positions' waits for memory overlap.
const batch_size = 64

// Gives the same as `covers` of each.
pub fn Outline.covers_each(self, count: Size, position: fn(Int) -> Degrees) -> List<Bool> {
  var covered = List.filled(count, true)
  if @is_whole_sky() { return covered }
  places = List.filled_by(count, position)
  for at, place in places {
    if at % batch_size == 0 { @prefetch(places[at..].first_items(batch_size)) }
    covered[at] = @covers(place)
  }

  covered
}

fn Outline.prefetch(self, places: [Degrees]) {
  if @boxes is some(boxes) { boxes.prefetch(places) }
  @hole_bounds.prefetch(places)
}
