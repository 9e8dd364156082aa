// The boxes that a survey observed, and the holes in them. Each includes its edges.
import ./catalog { Numbers }
import ./circles { Circle, degrees_per_step }
import ./grid { Rectangle }
import ./loading { Store }
import ./sky { Arcseconds, Declination, Degrees, Point, RightAscension, Vector }

// It wraps through longitude 0 if `ra_min` exceeds `ra_max`.
pub data SkyBox {
  ra_min: RightAscension,
  ra_max: RightAscension,
  dec_min: Declination,
  dec_max: Declination,
}

// Longitudes 0 and 360 are one, and a box that reaches a pole holds it at any longitude.
pub spec fn SkyBox.has(self, place: Degrees) -> Bool {
  @dec_min <= place.dec <= @dec_max
    and (place.dec == 90.0
      or place.dec == -90.0
      or @spans(place.ra)
      or (place.ra == 0.0 and @spans(360.0))
      or (place.ra == 360.0 and @spans(0.0)))
}

spec fn SkyBox.spans(self, ra: F64) -> Bool {
  if @ra_min > @ra_max { ra >= @ra_min or ra <= @ra_max } else { @ra_min <= ra <= @ra_max }
}

pub spec fn is_on_sky(place: Degrees) -> Bool {
  0.0 <= place.ra <= 360.0 and -90.0 <= place.dec <= 90.0
}

// Gives each place just one pair of coordinates. Longitude 360 becomes 0, and so does a pole's.
pub inline fn normalized(place: Degrees) -> Degrees {
  Degrees {
    ra: if (place.ra == 360.0) | (place.dec.abs() == 90.0) { 0.0 } else { place.ra },
    dec: place.dec,
  }
}

// Returns rectangles that have just the normalized positions in the box.
pub fn SkyBox.rectangles(self) -> List<Rectangle> {
  claim every place: Degrees {
    if is_on_sky(place) {
      @has(place) == any part in result { part.has(normalized(place)) }
    }
  }

  whole = Rectangle { west: @ra_min, east: @ra_max, south: @dec_min, north: @dec_max }
  if @ra_min > @ra_max {
    return [Rectangle { ..whole, east: 360.0 }, Rectangle { ..whole, west: 0.0 }]
  }

  if @ra_max == 360.0 { return [whole, Rectangle { ..whole, west: 0.0, east: 0.0 }] }

  var parts: List<Rectangle> = [whole]
  if @dec_min == -90.0 { parts.push(pole(-90.0)) }
  if @dec_max == 90.0 { parts.push(pole(90.0)) }
  parts
}

fn pole(dec: Declination) -> Rectangle {
  Rectangle { west: 0.0, east: 0.0, south: dec, north: dec }
}

// A circle that's masked. A chord hardly changes with its angle near 180 degrees, so a hole that
// takes up most of the sky is inverted: it's measured from the point opposite its center.
pub type Hole { pub readonly bounds: SkyBox, origin: Point, edge: F64, is_inverted: Bool }

// Rounding moves a distance by fewer arcseconds than this, so a position on the edge is inside.
const margin = 1e-9

pub fn Hole.new(center: Point, radius: Arcseconds) -> Hole {
  bounds = box_around(Circle(center, sky.squared_chord_of(radius)))
  reach = min(radius + margin, 648_000.0)
  if reach <= 324_000.0 {
    return Hole { bounds, origin: center, edge: sky.squared_chord_of(reach), is_inverted: false }
  }

  opposite = Point((center.ra + 180.0).floor_mod(360.0), -center.dec)
  Hole {
    bounds,
    origin: opposite,
    edge: sky.squared_chord_of(648_000.0 - reach),
    is_inverted: true,
  }
}

fn box_around(circle: Circle) -> SkyBox {
  is_all_around = circle.width == u32.max_value()
  SkyBox {
    ra_min: if is_all_around { 0.0 } else { F64(circle.west) * degrees_per_step },
    ra_max: if is_all_around { 360.0 } else { F64(circle.west +% circle.width) * degrees_per_step },
    dec_min: F64(circle.south) * degrees_per_step - 90.0,
    dec_max: F64(circle.north) * degrees_per_step - 90.0,
  }
}

pub fn Hole.has(self, vector: Vector) -> Bool {
  squared_chord = @origin.squared_chord_to(vector.x, vector.y, vector.z)
  if @is_inverted { squared_chord >= @edge } else { squared_chord <= @edge }
}

// These collect the shapes that one core has read. Their order doesn't matter.
pub data BoxStore { boxes: List<SkyBox> = [] }
pub data HoleStore { holes: List<Hole> = [] }

pub BoxStore is Store {
  fn add(edit self, _piece: Size, numbers: Numbers) {
    for row, ra_min in numbers.column(:ra_min) {
      @boxes.push(SkyBox {
        ra_min,
        ra_max: numbers.column(:ra_max)[row],
        dec_min: numbers.column(:dec_min)[row],
        dec_max: numbers.column(:dec_max)[row],
      })
    }
  }
}

pub HoleStore is Store {
  fn add(edit self, _piece: Size, numbers: Numbers) {
    for row, radius in numbers.column(:radius) {
      @holes.push(Hole(Point(numbers.column(:ra)[row], numbers.column(:dec)[row]), radius))
    }
  }
}
