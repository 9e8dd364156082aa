// Proves that an outline covers just what trying every shape does.
part of outline

spec fn is_in_box(boxes: Grid, place: Degrees) -> Bool {
  any item in boxes.items_near(place) { item.rectangle.has(place) }
}

spec fn Outline.is_in_hole(self, place: Degrees) -> Bool {
  any item in @hole_bounds.items_near(normalized(place)) {
    item.rectangle.has(normalized(place))
      and @holes.get(item.number) is some(hole)
      and hole.has(place.vector())
  }
}

// An item that has the position is of a box that does, and each such box has such an item.
spec fn stand_for(items: [Item], boxes: [SkyBox], place: Degrees) -> Bool {
  (every item in items {
    if item.rectangle.has(normalized(place)) {
      item.number < boxes.size and boxes[item.number].has(place)
    }
  })
    and every number, box in boxes {
      if box.has(place) {
        any item in items {
          item.number == number and item.rectangle.has(normalized(place))
        }
      }
    }
}
