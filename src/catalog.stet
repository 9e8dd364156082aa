// Reads the pieces of a catalog from CSV, keeping only the columns it needs.
import csv
import ./cells { Cells, margin }
import ./ids { Names }
import ./sky { Arcseconds, Declination, Point, RightAscension }

// Catalogs often write 99 for an unmeasured magnitude, which then counts as very faint.
pub type Magnitude = F64 where -30.0 <= it <= 100.0
pub type Flux = F64 where it > 0.0

pub table Kind | brightness_column: Str | brightness_range: Str | lowest: F64 | highest: F64 {
  radio        | "flux"                 | "above 0"             | 5e-324      | F64.max_value()
  optical      | "mag"                  | "from -30 to 100"     | -30.0       | 100.0
}

// The brightness is a Flux in a radio catalog, and a Magnitude in an optical one.
pub data Source { ra: RightAscension, dec: Declination, error: Arcseconds, brightness: F64 }

pub fn Source.point(self) -> Point { Point(@ra, @dec) }

// The square of the position error along each axis, in radians.
pub fn variance_of(error: F64) -> F64 { sky.radians(error).powi(2) }

pub fn Source.variance(self) -> F64 { variance_of(@error) }

// The numbers of one piece's rows.
pub data Rows {
  ras: List<F64> = [],
  decs: List<F64> = [],
  errors: List<F64> = [],
  brightnesses: List<F64> = [],
}

pub fn Rows.size(self) -> Size { @ras.size }

pub fn Rows.source(self, row: Int) -> Source {
  Source { ra: @ras[row], dec: @decs[row], error: @errors[row], brightness: @brightnesses[row] }
}

pub fn Rows.push(edit self, source: Source) {
  @ras.push(source.ra)
  @decs.push(source.dec)
  @errors.push(source.error)
  @brightnesses.push(source.brightness)
}

fn Rows.resize(edit self, size: Size) {
  resize(edit @ras, size)
  resize(edit @decs, size)
  resize(edit @errors, size)
  resize(edit @brightnesses, size)
}

fn resize(edit column: List<F64>, size: Size) {
  column.truncate(size)
  column.grow_to(size, 0.0)
}

pub data Invalid { message: Text }

fn invalid_at(line: Int, reason: Str) -> Invalid { Invalid { message: "line {line}: {reason}" } }

// Which cell of a row holds each value.
pub type Layout {
  kind: Kind,
  width: Size,
  id: Size,
  ra: Size,
  dec: Size,
  error: Size,
  brightness: Size,
}

pub fn Layout.new(kind: Kind, header: [u8]) -> Layout {
  text = text_of(header, 1).trim_end()
  rows = csv.rows(text, ',') catch e { fail invalid_at(1, "{e.kind.message()}") }
  names = rows.first() else fail invalid_at(1, "expected the names of the columns")
  Layout {
    kind,
    width: names.size,
    id: find_column(names, "id"),
    ra: find_column(names, "ra"),
    dec: find_column(names, "dec"),
    error: find_column(names, "error"),
    brightness: find_column(names, kind.brightness_column),
  }
}

fn find_column(header: [Text], wanted: Str) -> Size {
  names = header.map(name => name.trim().lower_ascii())
  if names.count(name => name == wanted) > 1 {
    fail invalid_at(1, "more than one column is named {wanted}")
  }

  names.find_where(name => name == wanted) else fail invalid_at(1, "no column is named {wanted}")
}

fn text_of(bytes: [u8], first_line: Int) -> Str {
  bytes.utf8() else {
    bad = bytes.split('\n').list().find_where(line => line.utf8() is none)
      else panic("invalid text has an invalid line")
    fail invalid_at(first_line + bad, "the text isn't UTF-8")
  }
}

fn number(cell: Str, convert: fn(F64) -> F64?) -> F64? { convert(try cell.trim().to_float()) }

fn Layout.source(self, row: [Text], line: Int) -> Source {
  if row.size != @width {
    fail invalid_at(line, "expected {@width} cells, but found {row.size}")
  }

  id = row[@id].trim()
  if id.is_empty() { fail invalid_at(line, "the id is empty") }
  ra = number(row[@ra], n => RightAscension.of(n))
    else fail invalid_at(line, "ra must be a number of degrees from 0 to 360")
  dec = number(row[@dec], n => Declination.of(n))
    else fail invalid_at(line, "dec must be a number of degrees from -90 to 90")
  error = number(row[@error], n => Arcseconds.of(n))
    else fail invalid_at(line, "error must be a number of arcseconds from 0 to 648000")
  brightness = number(row[@brightness], n => if @kind is :radio {
    Flux.of(n)
  } else {
    Magnitude.of(n)
  })
    else fail invalid_at(
      line,
      "{@kind.brightness_column} must be a number {@kind.brightness_range}",
    )
  Source { ra, dec, error, brightness }
}

// Reads one piece after another into the same memory.
pub type PieceReader { layout: Layout, cells: Cells, pub readonly rows: Rows }

pub fn PieceReader.new(layout: Layout) -> PieceReader {
  PieceReader { layout, cells: Cells(), rows: Rows {} }
}

// Reads the whole rows that are between a buffer's margins, and returns their ids.
pub fn PieceReader.read(edit self, buffer: [u8], first_line: Int) -> Names {
  require buffer.size >= 2 * margin

  @read_simple(buffer) else @read_any(buffer[margin..buffer.size - margin], first_line)
}

// Returns none if the text isn't simple, or is damaged.
fn PieceReader.read_simple(edit self, buffer: [u8]) -> Names? {
  layout = @layout
  if not @cells.find(buffer, layout.width) { return none }
  @rows.resize(@cells.rows)
  (lowest, highest) = (layout.kind.lowest, layout.kind.highest)
  is_sound = @cells.numbers(buffer, layout.ra, 0.0, 360.0, edit @rows.ras)
    and @cells.numbers(buffer, layout.dec, -90.0, 90.0, edit @rows.decs)
    and @cells.numbers(buffer, layout.error, 0.0, 648_000.0, edit @rows.errors)
    and @cells.numbers(buffer, layout.brightness, lowest, highest, edit @rows.brightnesses)
  if is_sound { Names(@cells, buffer, layout.id) } else { none }
}

fn PieceReader.read_any(edit self, text: [u8], first_line: Int) -> Names {
  @rows.resize(0)

  // The library drops a byte-order mark from the start of its text, but a piece isn't the start of
  // the file. So a blank line goes first.
  lines = "\n{text_of(text, first_line)}"
  var reader = csv.reader(lines, ','), ids = List<Text>()
  lines_before = first_line - 2
  loop {
    has_row = reader.next() catch e { fail invalid_at(lines_before + e.line, "{e.kind.message()}") }

    if not has_row { return Names.of(ids) else panic("empty ids were refused") }
    @rows.push(@layout.source(reader.row, lines_before + reader.line))
    ids.push(reader.row[@layout.id])
  }
}
