import random

fn item(number: Size, ra: F64, dec: F64, width: F64, height: F64) -> Item {
  (east, north) = (min(ra + width, 360.0), min(dec + height, 90.0))
  Item { rectangle: Rectangle { west: ra, east, south: dec, north }, number }
}

fn corners(rectangle: Rectangle) -> List<Degrees> {
  [rectangle.west, rectangle.east].flat_map(
    ra => [rectangle.south, rectangle.north].map(dec => Degrees { ra, dec })
  )
}

fn Grid.listed(self) -> Int {
  @cells.sum(cell => match cell {
    :few(items) => items.size
    :crowded(grid) => grid.listed()
  })
}

test "an empty grid has nothing" {
  expect Grid([]).near(Degrees { ra: 0.0, dec: 0.0 }).is_empty()
}

test "no rectangle is missed, whatever their sizes and however they cluster" (seed: u32) {
  var rng = random.new(seed), items = List<Item>()
  for _ in 0..3 {
    (ra, dec, spread) =
      (300.0 * rng.float(), 120.0 * rng.float() - 90.0, 60.0 * rng.float().powi(8))
    sizes = [0.0, 0.01 * spread, 0.2 * spread, 400.0]
    (width, height) = (sizes[rng.below(4)], sizes[rng.below(4)])
    for _ in 0..rng.below(80) {
      (west, south) = (ra + spread * rng.float().powi(4), dec + spread * rng.float().powi(4))
      items.push(item(items.size, west, south, width * rng.float(), height * rng.float()))
    }
  }

  grid = Grid(items)
  for place in items.flat_map(one => corners(one.rectangle)) {
    expect grid.near(place).filter(one => one.rectangle.has(place))
      == items.filter(one => one.rectangle.has(place))
  }
}

type Pattern = tiles | stripes | meridians | distant_fields

test "few rectangles are near any position, and few copies are kept" {
  pattern = each(Pattern.all)
  items = [item(0, 0.0, -90.0, 360.0, 180.0)].list() + List.filled_by(2500, at => {
    (column, row) = (F64(at % 50), F64(at / 50))
    match pattern {
      :tiles => item(at, column / 4.0, row / 4.0, 0.25, 0.25)
      :stripes => item(at, 0.0, F64(at) / 100.0, 360.0, 0.01)
      :meridians => item(at, F64(at) / 100.0, -90.0, 0.0, 180.0)
      :distant_fields => item(at, 200.0 * F64(at % 2) + column / 1e4, row / 1e4, 1e-5, 1e-5)
    }
  })

  grid = Grid(items)
  expect grid.listed() <= 10 * items.size
  expect items.all(one => corners(one.rectangle).all(place => grid.near(place).size <= 100))
}

test "a heap of rectangles isn't tried for a position beside it" {
  heap = List.filled_by(1000, at => item(at, 100.0 * F64(at % 2), 0.0, 1.0, 1.0))
  expect Grid(heap).near(Degrees { ra: 1.000_001, dec: 0.5 }).is_empty()
}
