// Proves that a grid finds just the items that have a position.
part of grid

// What `near` gives.
pub spec fn Grid.items_near(self, place: Degrees) -> [Item] {
  at = @cell_at(place)
  if not @extent.has(place) or at >= @cells.size { return [] }
  match @cells[at] {
    :few(items) => items
    :crowded(grid) => grid.items_near(place)
  }
}

// Of the items that have a position, just the given ones are near it.
pub spec fn Grid.finds(self, items: [Item], place: Degrees) -> Bool {
  agree_at(@items_near(place), items, place)
}

pub spec fn agree_at(few: [Item], all: [Item], place: Degrees) -> Bool {
  (every item in few { all.has(item) })
    and every item in all { few.has(item) or not item.rectangle.has(place) }
}

spec fn Cell.finds(self, items: [Item], place: Degrees) -> Bool {
  opaque

  match self {
    :few(listed) => agree_at(listed, items, place)
    :crowded(grid) => grid.finds(items, place)
  }
}

spec fn Rectangle.encloses(self, other: Rectangle) -> Bool {
  @west <= other.west and other.east <= @east and @south <= other.south and other.north <= @north
}

spec fn touches(item: Item, cell: Int, columns: Axis, rows: Axis) -> Bool {
  opaque

  Rectangle { west, east, south, north } = item.rectangle
  columns.part(west) <= cell % columns.count <= columns.part(east)
    and rows.part(south) <= cell / columns.count <= rows.part(north)
}

proof fn part_rises(axis: Axis, low: F64, high: F64) {
  require -360.0 <= low <= high <= 360.0
  claim axis.part(low) <= axis.part(high)

  prove low - axis.start <= high - axis.start
  prove (low - axis.start) * axis.parts_per_degree <= (high - axis.start) * axis.parts_per_degree
}

proof fn touches_own_cell(item: Item, place: Degrees, columns: Axis, rows: Axis) {
  require item.rectangle.has(place)
  claim touches(item, rows.part(place.dec) * columns.count + columns.part(place.ra), columns, rows)

  part_rises(columns, item.rectangle.west, place.ra)
  part_rises(columns, place.ra, item.rectangle.east)
  part_rises(rows, item.rectangle.south, place.dec)
  part_rises(rows, place.dec, item.rectangle.north)
}

spec fn is_dealt(items: [Item], lists: [List<Item>], columns: Axis, rows: Axis) -> Bool {
  lists.size == columns.count * rows.count and every cell, list in lists {
    identical(list, items.filter(item => touches(item, cell, columns, rows)))
  }
}

proof fn cells_find_all(grid: Grid, items: [Item], lists: [List<Item>], place: Degrees) {
  require is_dealt(items, lists, grid.columns, grid.rows), grid.cells.size == lists.size
  require every item in items { grid.extent.encloses(item.rectangle) }
  require every at, cell in grid.cells { cell.finds(lists[at], place) }
  claim grid.finds(items, place)

  own = grid.cell_at(place)
  prove every item in items {
    if item.rectangle.has(place) { touches(item, own, grid.columns, grid.rows) }
  } by {
    touches_own_cell(item, place, grid.columns, grid.rows)
  }

  if grid.extent.has(place) { prove agree_at(grid.items_near(place), lists[own], place) }
}
