// Finds the few rectangles that may have a position, among millions.
//
// A grid spans its rectangles, and each of its cells lists those that touch it. A crowded cell has
// a grid of its own. The number of cells only affects the speed.
part proofs/grid

import ./sky { Declination, Degrees, RightAscension }

// It includes its edges, and doesn't wrap.
pub data Rectangle {
  west: RightAscension,
  east: RightAscension,
  south: Declination,
  north: Declination,
}

pub inline fn Rectangle.has(self, place: Degrees) -> Bool {
  (@west <= place.ra) & (place.ra <= @east) & (@south <= place.dec) & (place.dec <= @north)
}

// The number says which shape the rectangle is part of.
pub data Item { rectangle: Rectangle, number: Size }

// For each level of grids, about how many of its cells an item may be listed in, on average. This
// keeps memory in proportion to the items, however large they are and however they overlap.
const most_copies = [4.0, 1.5, 1.5, 1.5]

// A cell is crowded if it has more items than this.
const crowd = 32

pub type Grid { extent: Rectangle, columns: Axis, rows: Axis, cells: List<Cell> }
type Cell = few(List<Item>) | crowded(Box<Grid>)

// Divides some degrees into equal parts. The first and last parts go on without end.
type Axis { start: F64, parts_per_degree: F64, count: Count }
  where start.is_finite() and parts_per_degree.is_finite() and parts_per_degree > 0.0

type Count = Int where 1 <= it <= 1 << 24

fn Axis.new(start: F64, end: F64, count: Count) -> Axis {
  Axis { start, parts_per_degree: F64(count) / max(end - start, 1e-12), count }
}

inline fn Axis.part(self, degrees: F64) -> Size {
  ((degrees - @start) * @parts_per_degree).to_int_clamped(0, @count - 1)
}

fn Axis.start_of(self, part: Int) -> F64 { @start + F64(part) / @parts_per_degree }

// The part of the sky that a grid will be asked about.
data Region { west: F64 = 0.0, east: F64 = 360.0, south: F64 = -90.0, north: F64 = 90.0 }

pub fn Grid.new(items: [Item]) -> Grid {
  // No item is missed or made up.
  claim every place: Degrees { result.finds(items, place) }

  Grid.over(Region {}, items, 0)
}

fn Grid.over(region: Region, items: [Item], level: Size) -> Grid {
  claim every place: Degrees { result.finds(items, place) }

  extent = extent_of(items)
  (columns, rows) = axes_for(items, region.within(extent), most_copies[level])
  var cells = List<Cell>()
  cells.reserve_exact(columns.count * rows.count)
  lists = deal(items, columns, rows)
  spec dealt = lists
  for at, list in take lists {
    invariant cells.size == at and every done in 0..at {
      every place: Degrees { cells[done].finds(dealt[done], place) }
    }

    if list.size <= crowd or level + 1 == most_copies.size {
      cells.push(:few(list))
      continue
    }

    (column, row) = (at % columns.count, at / columns.count)
    inner = Region {
      west: columns.start_of(column),
      east: columns.start_of(column + 1),
      south: rows.start_of(row),
      north: rows.start_of(row + 1),
    }

    cells.push(:crowded(Box.of(Grid.over(inner, list, level + 1))))
  }

  grid = Grid { extent, columns, rows, cells }
  prove every place: Degrees { grid.finds(items, place) } by {
    cells_find_all(grid, items, dealt, place)
  }

  grid
}

fn extent_of(items: [Item]) -> Rectangle {
  claim every item in items { result.encloses(item.rectangle) }

  var extent = Rectangle { west: 360.0, east: 0.0, south: 90.0, north: -90.0 }
  for item in items {
    extent = Rectangle {
      west: min(extent.west, item.rectangle.west),
      east: max(extent.east, item.rectangle.east),
      south: min(extent.south, item.rectangle.south),
      north: max(extent.north, item.rectangle.north),
    }
  }

  extent
}

fn Region.within(self, rectangle: Rectangle) -> Region {
  Region {
    west: max(@west, rectangle.west),
    east: min(@east, rectangle.east),
    south: max(@south, rectangle.south),
    north: min(@north, rectangle.north),
  }
}

// Keeps doubling the columns or the rows, whichever cuts fewer items, until there's a cell for each
// item or there would be too many copies. So long, thin items get long, thin cells.
fn axes_for(items: [Item], region: Region, copy_limit: F64) -> (Axis, Axis) {
  size = MeanSize(items, region)
  var columns = 1, rows = 1
  while columns * rows < min(items.size, 1 << 24) {
    (narrower, shorter) = (size.copies(2 * columns, rows), size.copies(columns, 2 * rows))
    if min(narrower, shorter) > copy_limit { break }
    if (narrower, columns) <= (shorter, rows) { columns *= 2 } else { rows *= 2 }
  }

  (Axis(region.west, region.east, columns), Axis(region.south, region.north, rows))
}

// The mean size of some items, as shares of a region's.
type MeanSize { width: F64, height: F64, area: F64 }

fn MeanSize.new(items: [Item], region: Region) -> MeanSize {
  var width = 0.0, height = 0.0, area = 0.0
  for item in items {
    part = region.within(item.rectangle)
    across = share_of(part.east - part.west, region.east - region.west)
    up = share_of(part.north - part.south, region.north - region.south)
    (width, height, area) = (width + across, height + up, area + across * up)
  }

  count = F64(items.size)
  MeanSize { width: width / count, height: height / count, area: area / count }
}

fn share_of(part: F64, whole: F64) -> F64 {
  if whole > 0.0 { max(part, 0.0) / whole } else { 1.0 }
}

// Returns how many cells an item can be expected to touch.
fn MeanSize.copies(self, columns: Int, rows: Int) -> F64 {
  (across, up) = (F64(columns - 1), F64(rows - 1))
  1.0 + @width * across + @height * up + @area * across * up
}

// Returns the items that touch each cell, row by row.
fn deal(items: [Item], columns: Axis, rows: Axis) -> List<List<Item>> {
  claim is_dealt(items, result, columns, rows)

  var lists = List.filled(columns.count * rows.count, List<Item>())
  for item in items { add_to_cells(edit lists, item, columns, rows) }

  lists
}

inline fn add_to_cells(edit lists: [List<Item>], item: Item, columns: Axis, rows: Axis) {
  claim every cell, list in lists {
    identical(
      list,
      if touches(item, cell, columns, rows) {
        (old lists)[cell] + [item]
      } else {
        (old lists)[cell]
      },
    )
  }

  Rectangle { west, east, south, north } = item.rectangle
  (first, last, bottom) = (columns.part(west), columns.part(east), rows.part(south))
  for row in bottom..rows.part(north) + 1 {
    invariant every cell, list in lists {
      identical(
        list,
        if first <= cell % columns.count <= last and bottom <= cell / columns.count < row {
          (old lists)[cell] + [item]
        } else {
          (old lists)[cell]
        },
      )
    }

    add_to_each(edit lists, item, row * columns.count + first, row * columns.count + last + 1)
  }
}

inline fn add_to_each(edit lists: [List<Item>], item: Item, start: Int, end: Int) {
  claim every cell, list in lists {
    identical(
      list,
      if start <= cell < end { (old lists)[cell] + [item] } else { (old lists)[cell] },
    )
  }

  for cell in start..end { lists[cell].push(item) }
}

inline fn Grid.cell_at(self, place: Degrees) -> Int {
  @rows.part(place.dec) * @columns.count + @columns.part(place.ra)
}

// Returns every item that has a position, and perhaps some others.
pub fn Grid.near(self, place: Degrees) -> [Item] {
  claim identical(result, @items_near(place))

  if not @extent.has(place) { return [] }
  match @cells[@cell_at(place)] {
    :few(items) => items
    :crowded(grid) => grid.near(place)
  }
}

// Starts to fetch what's near some positions. The second pass needs what the first has fetched.
pub fn Grid.prefetch(self, places: [Degrees]) {
  for place in places { @cells.prefetch(@cell_at(place)) }
  for place in places {
    if @cells[@cell_at(place)] is :few(items) {
      for at in 0..items.size { items.prefetch(at) }
    }
  }
}
