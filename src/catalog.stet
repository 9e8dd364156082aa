// Reads a catalog from CSV, a batch at a time and on all cores, keeping only the columns it needs.
import csv
import parallel
import csv/split
import ./cells { Cells, margin }
import ./ids { Ids, Names }
import ./sky { Arcseconds, Declination, Point, RightAscension }

// Catalogs often write 99 for an unmeasured magnitude, which then counts as very faint.
pub type Magnitude = F64 where -30.0 <= it <= 100.0
pub type Flux = F64 where it > 0.0

pub table Kind | brightness_column: Str | brightness_range: Str | lowest: F64 | highest: F64 {
  radio        | "flux"                 | "above 0"             | 5e-324      | F64.max_value()
  optical      | "mag"                  | "from -30 to 100"     | -30.0       | 100.0
}

// The brightness is a Flux in a radio catalog, and a Magnitude in an optical one.
pub data Source { ra: RightAscension, dec: Declination, error: Arcseconds, brightness: F64 }

pub fn Source.point(self) -> Point { Point(@ra, @dec) }

// The square of the position error along each axis, in radians.
pub fn Source.variance(self) -> F64 { sky.radians(@error).powi(2) }

pub type Catalog { pub readonly sources: List<Source>, ids: Ids }

pub fn Catalog.id(self, row: Size) -> Text { @ids.text(@ids.address(row)) }

// The rows of one piece.
data Rows { sources: List<Source>, names: Names }

pub data Invalid { message: Text }

fn invalid_at(line: Int, reason: Str) -> Invalid { Invalid { message: "line {line}: {reason}" } }

// Which cell of a row holds each value.
type Layout {
  kind: Kind,
  width: Size,
  id: Size,
  ra: Size,
  dec: Size,
  error: Size,
  brightness: Size,
}

fn Layout.new(kind: Kind, header: [u8]) -> Layout {
  text = text_of(header, 1).trim_end()
  rows = csv.rows(text, ',') catch e { fail invalid_at(1, "{e.kind.message()}") }
  names = rows.first() else fail invalid_at(1, "expected the names of the columns")
  Layout {
    kind,
    width: names.size,
    id: find_column(names, "id"),
    ra: find_column(names, "ra"),
    dec: find_column(names, "dec"),
    error: find_column(names, "error"),
    brightness: find_column(names, kind.brightness_column),
  }
}

fn find_column(header: [Text], wanted: Str) -> Size {
  names = header.map(name => name.trim().lower_ascii())
  if names.count(name => name == wanted) > 1 {
    fail invalid_at(1, "more than one column is named {wanted}")
  }

  names.find_where(name => name == wanted) else fail invalid_at(1, "no column is named {wanted}")
}

fn text_of(bytes: [u8], first_line: Int) -> Str {
  bytes.utf8() else {
    bad = bytes.split('\n').list().find_where(line => line.utf8() is none)
      else panic("invalid text has an invalid line")
    fail invalid_at(first_line + bad, "the text isn't UTF-8")
  }
}

fn number(cell: Str, convert: fn(F64) -> F64?) -> F64? { convert(try cell.trim().to_float()) }

fn Layout.source(self, row: [Text], line: Int) -> Source {
  if row.size != @width {
    fail invalid_at(line, "expected {@width} cells, but found {row.size}")
  }

  id = row[@id].trim()
  if id.is_empty() { fail invalid_at(line, "the id is empty") }
  ra = number(row[@ra], n => RightAscension.of(n))
    else fail invalid_at(line, "ra must be a number of degrees from 0 to 360")
  dec = number(row[@dec], n => Declination.of(n))
    else fail invalid_at(line, "dec must be a number of degrees from -90 to 90")
  error = number(row[@error], n => Arcseconds.of(n))
    else fail invalid_at(line, "error must be a number of arcseconds from 0 to 648000")
  brightness = number(row[@brightness], n => if @kind is :radio {
    Flux.of(n)
  } else {
    Magnitude.of(n)
  })
    else fail invalid_at(
      line,
      "{@kind.brightness_column} must be a number {@kind.brightness_range}",
    )
  Source { ra, dec, error, brightness }
}

// A run of whole rows, which one core reads.
type Piece { bytes: [u8], first_line: Int }

// Returns none if the text isn't simple, or is damaged.
fn Layout.read_simple(self, text: [u8]) -> Rows? {
  buffer = concat([[u8(0); margin], text, [u8(0); margin]])
  var cells = Cells()
  if not cells.find(buffer, @width) { return none }
  var ras = List.filled(cells.rows, 0.0), decs = List.filled(cells.rows, 0.0)
  var errors = List.filled(cells.rows, 0.0), brightnesses = List.filled(cells.rows, 0.0)
  is_sound = cells.numbers(buffer, @ra, 0.0, 360.0, edit ras)
    and cells.numbers(buffer, @dec, -90.0, 90.0, edit decs)
    and cells.numbers(buffer, @error, 0.0, 648_000.0, edit errors)
    and cells.numbers(buffer, @brightness, @kind.lowest, @kind.highest, edit brightnesses)
  if not is_sound { return none }

  sources = List.filled_by(cells.rows, row => {
    Source { ra: ras[row], dec: decs[row], error: errors[row], brightness: brightnesses[row] }
  })

  Rows { sources, names: try Names(cells, buffer, @id) }
}

fn Layout.read(self, piece: Piece) -> Rows {
  if @read_simple(piece.bytes) is some(rows) { return rows }
  var reader = csv.reader(text_of(piece.bytes, piece.first_line), ',')
  var sources = List<Source>(), ids = List<Text>()
  lines_before = piece.first_line - 1
  loop {
    has_row = reader.next() catch e { fail invalid_at(lines_before + e.line, "{e.kind.message()}") }

    if not has_row { break }
    sources.push(@source(reader.row, lines_before + reader.line))
    ids.push(reader.row[@id])
  }

  Rows { sources, names: Names.of(ids) else panic("empty ids were refused") }
}

const pieces_per_batch = 64

// Takes what follows the header line, in chunks that may end anywhere.
pub type Parser {
  layout: Layout,
  piece_bytes: Size,
  sources: List<Source> = [],
  names: List<Names> = [],
  pending: List<u8> = [],
  left_over: Size = 0,  // This many of the pending bytes were too few for a row in the last batch.
  next_line: Int = 2,
}

pub fn Parser.new(kind: Kind, header: [u8], piece_bytes: Size = 1 << 18) -> Parser {
  Parser { layout: Layout(kind, header), piece_bytes }
}

pub fn Parser.add(edit self, chunk: [u8]) {
  @pending.extend(chunk)

  // Waiting for twice what was left over keeps a quote that never closes from costing quadratic
  // time.
  if @pending.size >= max(@piece_bytes * pieces_per_batch, 2 * @left_over) {
    @read_batch(split.split_offsets(@pending, @piece_bytes))
  }
}

pub fn Parser.finish(take self) -> Catalog {
  @read_batch(split.split_offsets(@pending, @piece_bytes) + [@pending.size])
  ids = Ids(take @names)
  if ids.repeated() is some(id) {
    fail Invalid { message: "more than one row has the id {id}" }
  }

  Catalog { sources: take @sources, ids }
}

fn Parser.read_batch(edit self, piece_ends: [Size]) {
  var pieces = List<Piece>(), start: Size = 0
  for end in piece_ends {
    bytes = @pending[start..end]
    pieces.push(Piece { bytes, first_line: @next_line })
    @next_line += bytes.count(byte => byte == '\n')
    start = end
  }

  for rows in take parallel.map(pieces, piece => @layout.read(piece)) {
    @sources.extend(rows.sources)
    @names.push(rows.names)
  }

  @pending.remove_range(0, start)
  @left_over = @pending.size
}
