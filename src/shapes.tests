import io
import random
import system { FakeDisk }
import ./catalog { Invalid, Kind }
import ./fixtures { Place, scattered }
import ./sky { Heading }

with Fs, Disk, FileInfo, FileControl = FakeDisk.new()

fn SkyBox.holds(self, ra: F64, dec: F64) -> Bool {
  @rectangles().any(rectangle => rectangle.has(normalized(Degrees { ra, dec })))
}

fn Hole.holds(self, point: Point) -> Bool {
  is_inside = @has(point.degrees().vector())
  expect @bounds.holds(point.ra, point.dec) or not is_inside
  is_inside
}

fn longitudes(ra_min: F64, ra_max: F64) -> List<F64> {
  box = SkyBox { ra_min, ra_max, dec_min: -1.0, dec_max: 1.0 }
  [0.0, 10.0, 180.0, 350.0, 360.0].filter(ra => box.holds(ra, 1.0))
}

test "a box includes its edges, and longitudes 0 and 360 are one" {
  expect longitudes(10.0, 350.0) == [10.0, 180.0, 350.0]
  expect longitudes(350.0, 10.0) == [0.0, 10.0, 350.0, 360.0]
  expect longitudes(0.0, 360.0).size == 5 and longitudes(10.0, 10.0) == [10.0]
  zero = each(0.0, -0.0, 360.0)
  expect longitudes(zero, 10.0) == [0.0, 10.0, 360.0]
  expect longitudes(350.0, zero) == [0.0, 350.0, 360.0]
  expect longitudes(360.0, zero) == [0.0, 360.0]
}

test "a box that reaches a pole holds it at any longitude" {
  (ra, cap) =
    (each(0.0, 200.0, 360.0), SkyBox { ra_min: 12.0, ra_max: 102.0, dec_min: 89.0, dec_max: 90.0 })
  expect cap.holds(ra, 90.0) and not cap.holds(ra, 89.999_999_999) and not cap.holds(ra, -90.0)
  expect SkyBox { ..cap, dec_min: -90.0, dec_max: -90.0 }.holds(ra, -90.0)
}

test "a hole includes its edge, and nothing a microarcsecond beyond, at any size" {
  (center, heading) = (each(Place.all).point(), each(Heading.all))
  for radius in [
    0.0, 1e-5, 3.6, 40.0, 360.0, 7200.0, 324_000.0, 500_000.0, 647_999.0, 647_999.999_99,
  ] {
    hole = Hole(center, radius)
    expect hole.holds(center) and hole.holds(center.moved(heading, radius))
    expect not hole.holds(center.moved(heading, radius + 1e-6))
  }

  expect Hole(center, 648_000.0).holds(center.moved(heading, 648_000.0))
}

test "a hole's bounds take in its edge, at any size and bearing" (place: Place, seed: u32) {
  var rng = random.new(seed)
  for _ in 0..100 {
    center = scattered(edit rng, place.point(), 2.0.pow(29.0 * rng.float() - 10.0))
    edge = scattered(edit rng, center, 2.0.pow(33.3 * rng.float() - 14.0))
    expect Hole(center, sky.arcseconds_of(center.squared_chord(edge))).bounds
      .holds(edge.ra, edge.dec)
  }
}

test "that holds where it's widest in right ascension" {
  center = Point(each(0.0, 123.4, 360.0), each(-89.9999, -89.42, -60.0, 0.0, 45.0, 89.43))
  (latitude, side) = (center.dec.to_radians(), each(-1.0, 1.0))
  for half_width in [1e-9, 1e-6, 1e-3, 0.0299, 0.0301, 0.5, 1.57] {
    dec = latitude.sin().atan2(latitude.cos() * half_width.cos()).to_degrees()
    edge = Point((center.ra + side * half_width.to_degrees()).floor_mod(360.0), dec)
    expect Hole(center, sky.arcseconds_of(center.squared_chord(edge))).holds(edge)
  }
}

fn read_stores<S: Store + Copy + Owned>(
  text: Str,
  kind: Kind,
  empty: S,
  piece_size: Size,
) -> List<S> {
  Fs.files["shapes.csv"] = copy text.bytes
  loading.load("shapes.csv", kind, empty, piece_size).stores
}

test "shapes are read by their columns' names, and any ids are ignored" {
  piece_size = each(1, 1000)
  row = each(
    "x,4.5,-3,0.5,359.5,40,1,2\n",
    "\"a,\nb\", 4.5 ,-3,0.5,359.5,4e1,1,2\r\n\r\n",
    ",4.5,-3,0.5,359.5,40,1,2\n",
  )
  text = "\u{feff}id,DEC_MAX,dec_min,ra_max,ra_min, Radius ,ra,dec\n{row}{row}"
  box = SkyBox { ra_min: 359.5, ra_max: 0.5, dec_min: -3.0, dec_max: 4.5 }
  expect read_stores(text, :coverage, BoxStore {}, piece_size).flat_map(store => store.boxes)
    == [box, box]
  hole = Hole(Point(1.0, 2.0), 40.0)
  expect read_stores(text, :mask, HoleStore {}, piece_size).flat_map(store => store.holes)
    == [hole, hole]
}

test "a bad box is refused, with its line" {
  (row, reason) = each(
    ("-1,1,1,1", "ra_min must be a number of degrees from 0 to 360"),
    ("1,360.1,1,1", "ra_max must be a number of degrees from 0 to 360"),
    ("1,1,-90.1,1", "dec_min must be a number of degrees from -90 to 90"),
    ("1,1,1,nan", "dec_max must be a number of degrees from -90 to 90"),
    ("1,2,1.1,1", "dec_min is above dec_max"),
    ("1,1,1", "expected 4 cells, but found 3"),
  )
  text = "ra_min,ra_max,dec_min,dec_max\n0,360,90,90\n{row}\n1,1,1,1\n"
  expect refusal(text, :coverage, BoxStore {}) == "line 3: {reason}"
}

test "a bad radius is refused, with its line" {
  text = "ra,dec,radius\n1,1,0\n1,1,648000\n1,1,{each("-1", "648000.1", "")}\n"
  expect refusal(text, :mask, HoleStore {})
    == "line 4: radius must be a number of arcseconds from 0 to 648000"
}

fn refusal<S: Store + Copy + Owned>(text: Str, kind: Kind, empty: S) -> Text {
  _ = read_stores(text, kind, empty, 10) catch e {
    return match e {
      Invalid(invalid) => invalid.message
      io.Error(error) => "{error}"
    }
  }

  "accepted"
}
