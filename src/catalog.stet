// Reads the pieces of a catalog from CSV, keeping only the columns it needs.
import csv
import ./cells { Cells, margin }
import ./ids { Names }
import ./sky { Arcseconds, Declination, Degrees, Point, RightAscension }

// The columns of numbers, and the range that both readers hold each to. Catalogs often write 99 for
// an unmeasured magnitude, which then counts as very faint. The lowest flux is the least float
// above 0.
pub table Column | rule: Str                        | lowest: F64 | highest: F64 {
  ra             | "of degrees from 0 to 360"       | 0.0         | 360.0
  dec            | "of degrees from -90 to 90"      | -90.0       | 90.0
  error          | "of arcseconds from 0 to 648000" | 0.0         | 648_000.0
  flux           | "above 0"                        | 5e-324      | F64.max_value()
  mag            | "from -30 to 100"                | -30.0       | 100.0
  ra_min         | "of degrees from 0 to 360"       | 0.0         | 360.0
  ra_max         | "of degrees from 0 to 360"       | 0.0         | 360.0
  dec_min        | "of degrees from -90 to 90"      | -90.0       | 90.0
  dec_max        | "of degrees from -90 to 90"      | -90.0       | 90.0
  radius         | "of arcseconds from 0 to 648000" | 0.0         | 648_000.0
}

fn Column.allows(self, number: F64) -> Bool {
  // The table allows just what the rest of the program can keep, in its types and its bins.
  claim match self {
    :ra | :ra_min | :ra_max => result == (RightAscension.of(number) is not none)
    :dec | :dec_min | :dec_max => result == (Declination.of(number) is not none)
    :error | :radius => result == (Arcseconds.of(number) is not none)
    :flux => result == (0.0 < number < F64.infinity())
    :mag => result == (-30.0 <= number <= 100.0)
  }

  @lowest <= number <= @highest
}

pub table Kind | has_ids: Bool | columns: List<Column> {
  radio        | true          | [:ra, :dec, :error, :flux]
  optical      | true          | [:ra, :dec, :error, :mag]
  coverage     | false         | [:ra_min, :ra_max, :dec_min, :dec_max]
  mask         | false         | [:ra, :dec, :radius]
}

// The brightness is a flux in a radio catalog, and a magnitude in an optical one.
pub data Source { ra: RightAscension, dec: Declination, error: Arcseconds, brightness: F64 }

pub fn Source.point(self) -> Point { Point(@ra, @dec) }

pub fn Source.degrees(self) -> Degrees { Degrees { ra: @ra, dec: @dec } }

pub fn points_of(sources: [Source]) -> List<Point> {
  sky.points_at(sources.map(source => source.degrees()))
}

// The square of the position error along each axis, in radians.
pub fn variance_of(error: F64) -> F64 { sky.radians(error).powi(2) }

pub fn Source.variance(self) -> F64 { variance_of(@error) }

// The numbers of one piece's rows. A column is empty if that kind of catalog doesn't have it.
pub type Numbers { kind: Kind, columns: List<List<F64>> }

pub fn Numbers.new(kind: Kind) -> Numbers {
  Numbers { kind, columns: List.filled(Column.all.size, []) }
}

pub fn Numbers.column(self, column: Column) -> [F64] { @columns[Int(column)] }

pub fn Numbers.push(edit self, column: Column, number: F64) { @columns[Int(column)].push(number) }

fn Numbers.is_upside_down(self, row: Int) -> Bool {
  @column(:dec_min)[row] > @column(:dec_max)[row]
}

// A piece's numbers, as radio sources or galaxies.
pub data Rows { ras: [F64], decs: [F64], errors: [F64], brightnesses: [F64] }

pub fn Numbers.rows(self) -> Rows {
  Rows {
    ras: @column(:ra),
    decs: @column(:dec),
    errors: @column(:error),
    brightnesses: @column(if @kind is :radio { :flux } else { :mag }),
  }
}

pub fn Rows.size(self) -> Size { @ras.size }

pub fn Rows.source(self, row: Int) -> Source {
  Source { ra: @ras[row], dec: @decs[row], error: @errors[row], brightness: @brightnesses[row] }
}

pub data Invalid { message: Text }

fn invalid_at(line: Int, reason: Str) -> Invalid { Invalid { message: "line {line}: {reason}" } }

// Which cell of a row holds each value.
pub type Layout { kind: Kind, width: Size, id: Size?, numbers: List<(Column, Size)> }

pub fn Layout.new(kind: Kind, header: [u8]) -> Layout {
  text = text_of(header, 1).trim_end()
  rows = csv.rows(text, ',') catch e { fail invalid_at(1, "{e.kind.message()}") }
  names = rows.first() else fail invalid_at(1, "expected the names of the columns")
  Layout {
    kind,
    width: names.size,
    id: if kind.has_ids { find_column(names, "id") } else { none },
    numbers: kind.columns.map(column => (column, find_column(names, column.name))),
  }
}

fn find_column(header: [Text], wanted: Str) -> Size {
  names = header.map(name => name.trim().lower_ascii())
  if names.count(name => name == wanted) > 1 {
    fail invalid_at(1, "more than one column is named {wanted}")
  }

  names.find_where(name => name == wanted) else fail invalid_at(1, "no column is named {wanted}")
}

fn text_of(bytes: [u8], first_line: Int) -> Str {
  bytes.utf8() else {
    bad = bytes.split('\n').list().find_where(line => line.utf8() is none)
      else panic("invalid text has an invalid line")
    fail invalid_at(first_line + bad, "the text isn't UTF-8")
  }
}

fn Layout.read_row(self, row: [Text], line: Int, edit numbers: Numbers) {
  if row.size != @width {
    fail invalid_at(line, "expected {@width} cells, but found {row.size}")
  }

  if @id is some(id) and row[id].trim().is_empty() { fail invalid_at(line, "the id is empty") }
  for (column, cell) in @numbers {
    if row[cell].trim().to_float() is some(number) and column.allows(number) {
      numbers.push(column, number)
    } else {
      fail invalid_at(line, "{column.name} must be a number {column.rule}")
    }
  }

  if @kind is :coverage and numbers.is_upside_down(numbers.column(:dec_min).size - 1) {
    fail invalid_at(line, "dec_min is above dec_max")
  }
}

// Reads one piece after another into the same memory.
pub type PieceReader { layout: Layout, cells: Cells, pub readonly numbers: Numbers }

pub fn PieceReader.new(take layout: Layout) -> PieceReader {
  PieceReader { cells: Cells(), numbers: Numbers(layout.kind), layout }
}

// Reads the whole rows that are between a buffer's margins, and returns their ids, if any.
pub fn PieceReader.read(edit self, buffer: [u8], first_line: Int) -> Names {
  require buffer.size >= 2 * margin

  @read_simple(buffer) else @read_any(buffer[margin..buffer.size - margin], first_line)
}

// Returns none if the text isn't simple, or is damaged.
fn PieceReader.read_simple(edit self, buffer: [u8]) -> Names? {
  if not @cells.find(buffer, @layout.width) { return none }
  for (column, cell) in @layout.numbers {
    edit numbers = @numbers.columns[Int(column)]
    numbers.truncate(@cells.rows)
    numbers.grow_to(@cells.rows, 0.0)
    if not @cells.numbers(buffer, cell, column.lowest, column.highest, edit numbers) { return none }
  }

  for row in 0..@numbers.column(:dec_min).size {
    if @numbers.is_upside_down(row) { return none }
  }

  if @layout.id is some(id) { Names(@cells, buffer, id) } else { Names.of([]) }
}

fn PieceReader.read_any(edit self, text: [u8], first_line: Int) -> Names {
  for edit numbers in @numbers.columns { numbers.clear() }

  // The library drops a byte-order mark from the start of its text, but a piece isn't the start of
  // the file. So a blank line goes first.
  lines = "\n{text_of(text, first_line)}"
  var reader = csv.reader(lines, ','), ids = List<Text>()
  lines_before = first_line - 2
  loop {
    has_row = reader.next() catch e { fail invalid_at(lines_before + e.line, "{e.kind.message()}") }

    if not has_row { return Names.of(ids) else panic("empty ids were refused") }
    @layout.read_row(reader.row, lines_before + reader.line, edit @numbers)
    if @layout.id is some(id) { ids.push(reader.row[id]) }
  }
}
