// Made-up sources for tests.
import random
import ./catalog { Numbers, Source }
import ./galaxies { Galaxies, GalaxyStore, bin_count, bin_of }
import ./ids { piece_rows }
import ./outline { Outline }
import ./plain { Bounds, Circle, Shapes }
import ./shapes { Hole, SkyBox }
import ./sky { Heading, Point }

// The places where a search is likeliest to go wrong, and an ordinary one.
pub table Place | ra: F64 | dec: F64 {
  north_pole    | 0.0     | 90.0
  south_pole    | 215.0   | -90.0
  beside_a_pole | 359.0   | -89.999
  near_a_pole   | 1.0     | 89.9
  origin        | 0.0     | 0.0
  full_turn     | 360.0   | -60.0
  before_wrap   | 359.999 | 45.0
  ordinary      | 150.0   | -30.0
}

pub fn Place.point(self) -> Point { Point(@ra, @dec) }

// Distances are in arcseconds.
pub fn offset(from: Point, north: F64, east: F64) -> Point {
  from
    .moved(if north < 0.0 { :south } else { :north }, north.abs())
    .moved(if east < 0.0 { :west } else { :east }, east.abs())
}

pub fn scattered(edit rng: random.Rng, around: Point, spread: F64) -> Point {
  offset(around, spread * (2.0 * rng.float() - 1.0), spread * (2.0 * rng.float() - 1.0))
}

pub fn source_at(point: Point, error: F64 = 0.0, brightness: F64 = 20.0) -> Source {
  Source { ra: point.ra, dec: point.dec, error, brightness }
}

// Each galaxy's address is its position in the list.
pub fn galaxies_of(sources: [Source], field: F64 = 120.0, given: Shapes = Shapes {}) -> Galaxies {
  Galaxies(dealt(sources, piece_rows, 1, given), field)
}

// Deals pieces of so many rows to the stores in turn, as if each were a core's.
pub fn dealt(
  sources: [Source],
  piece_size: Size,
  store_count: Size,
  given: Shapes = Shapes {},
) -> List<GalaxyStore> {
  var stores = List.filled(store_count, GalaxyStore(outline_of(given)))
  for piece, some_sources in sources.chunks(piece_size).list() {
    var numbers = Numbers(:optical)
    for source in some_sources {
      numbers.push(:ra, source.ra)
      numbers.push(:dec, source.dec)
      numbers.push(:error, source.error)
      numbers.push(:mag, source.brightness)
    }

    stores[piece % store_count].add(piece, numbers)
  }

  stores
}

pub fn dealt_address(row: Size, piece_size: Size) -> Size {
  row / piece_size * piece_rows + row % piece_size
}

pub fn bin_sizes(magnitudes: [F64]) -> [Int; bin_count] {
  var sizes = [0; bin_count]
  for magnitude in magnitudes { sizes[bin_of(magnitude)] += 1 }
  sizes
}

// The ways that catalogs write their rows.
pub type Style = printf | shortest | finer | exact | spreadsheet

fn Style.number(self, value: F64, places: Int) -> Text {
  match self {
    :printf | :spreadsheet => value.to_fixed(places)
    :shortest => "{value.round_to(places)}"
    :finer => value.to_fixed(places + 2)
    :exact => "{value}"
  }
}

pub fn catalog_text(sources: [Source], brightness_column: Str, style: Style) -> Text {
  var text = match style {
    :spreadsheet => "note,{brightness_column},error,dec,ra,id\r\n"
    else => "id,ra,dec,error,{brightness_column}\n"
  }

  for row, source in sources {
    (ra, dec) = (style.number(source.ra, 7), style.number(source.dec, 7))
    (error, brightness) = (style.number(source.error, 3), style.number(source.brightness, 2))
    text.add(match style {
      :printf => "G{row + 1},{ra},{dec},{error},{brightness}\n"
      :shortest => "{row * 7919 % 10_007},{ra},{dec},{error},{brightness}\n"
      :finer => "SDSS J{(row * 3).zero_pad(9)},{ra},{dec},{error},{brightness}\n"
      :exact => "{row}é;{row % 3},{ra},{dec},{error},{brightness}\n"
      :spreadsheet => "\"a\nb\",{brightness}, {error} ,{dec},{ra},\"{row},\"\"\"\r\n"
    })
  }

  text
}

// Makes up radio sources and galaxies, with hosts, lobes, bystanders where shifted sources land,
// and a few large errors. At a scale of 1, errors are about an arcsecond. The shift is scaled too.
pub fn survey(
  edit rng: random.Rng,
  center: Point,
  objects: Int,
  scale: F64,
  shift: F64 = 120.0,
) -> (List<Source>, List<Source>) {
  var radio = List<Source>(), optical = List<Source>()
  for _ in 0..objects {
    place = scattered(edit rng, center, 150.0 * scale)
    lobe_count = rng.below(3)
    (north, east) = (25.0 * scale * rng.float(), 25.0 * scale * rng.float())
    points = [offset(place, north, east), offset(place, -north, -east), place]
    for point in if lobe_count == 0 { points[..2] } else { points[2..] } {
      radio.push(source_at(point, any_error(edit rng, scale), F64(1 + rng.below(6))))
    }

    bystander = place.moved(Heading.all[rng.below(4)], shift * scale)
    for point in [place, bystander, scattered(edit rng, place, 20.0 * scale)] {
      near = scattered(edit rng, point, 6.0 * scale * rng.float())
      optical.push(source_at(near, any_error(edit rng, 0.1 * scale), 18.0 + 4.0 * rng.float()))
    }

    for _ in 0..4 {
      optical.push(source_at(scattered(edit rng, center, 300.0 * scale), 0.1, 23.0))
    }
  }

  (radio, optical)
}

fn any_error(edit rng: random.Rng, scale: F64) -> F64 {
  scale * (0.3 + 1.7 * rng.float()) * (if rng.below(20) == 0 { 30.0 } else { 1.0 })
}

// Makes up boxes, circles or both, which cover about half of a survey of the same scale.
pub fn patchwork(edit rng: random.Rng, center: Point, count: Size, scale: F64) -> Shapes {
  var boxes = List<Bounds>(), circles = List<Circle>()
  size = 300.0 * scale / F64(count).sqrt()
  for _ in 0..count {
    middle = scattered(edit rng, center, 200.0 * scale)
    up = size * rng.float() / 3600.0
    across = size * rng.float() / 3600.0 / middle.ring()
    boxes.push(Bounds {
      ra_min: if across < 180.0 { (middle.ra - across).floor_mod(360.0) } else { 0.0 },
      ra_max: if across < 180.0 { (middle.ra + across).floor_mod(360.0) } else { 360.0 },
      dec_min: max(middle.dec - up, -90.0),
      dec_max: min(middle.dec + up, 90.0),
    })

    star = scattered(edit rng, center, 200.0 * scale)
    circles.push(Circle { center: star, radius: 0.5 * size * rng.float().powi(2) })
  }

  [Shapes { boxes }, Shapes { circles }, Shapes { boxes, circles }][rng.below(3)]
}

pub fn outline_of(given: Shapes) -> Outline {
  boxes = given.boxes.map(list => list.map(box => {
    SkyBox { ra_min: box.ra_min, ra_max: box.ra_max, dec_min: box.dec_min, dec_max: box.dec_max }
  }))

  Outline(boxes, (given.circles else []).map(circle => Hole(circle.center, circle.radius)))
}

pub fn numbered_rows(stem: Str, cells: Str, count: Size) -> Text {
  List.filled_by(count, row => "{stem}{row},{cells}\n").join("")
}

// Returns the rows of galaxies that are spread around a circle, 20 arcseconds in radius.
pub fn ring(stem: Str, count: Size, ra: F64, dec: F64) -> List<Text> {
  List.filled_by(count, at => {
    (bearing, radius) = ((360.0 * F64(at) / F64(count)).to_radians(), 20.0 / 3600.0)
    (east, north) = (radius * bearing.sin() / dec.to_radians().cos(), radius * bearing.cos())
    "{stem}{at + 1},{(ra + east).to_fixed(6)},{(dec + north).to_fixed(6)},0.1,22\n"
  })
}
