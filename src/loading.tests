import csv
import random
import system { FakeDisk }

with Fs, Disk, FileInfo, FileControl = FakeDisk.new()

const header = "id,ra,dec,error,flux"

fn parse(
  kind: Kind,
  text: [u8],
  piece_size: PieceBytes = 1000,
  chunk_bytes: Size = 1000,
) -> Catalog {
  (first, rest) = text.cut('\n')
  worker = Worker { reader: PieceReader(Layout(kind, first)), store: SourceLists() }
  var stream = Stream {
    workers: List.filled(3, worker),
    piece_size,
    ends_in_line_feed: rest is not none,
  }

  if rest is some(rows) {
    for chunk in rows.chunks(chunk_bytes) { stream.add(chunk) }
  }

  Catalog(stream.finish())
}

fn Catalog.id(self, row: Size) -> Text { @ids.text(@ids.address(row)) }

fn refusal(kind: Kind, text: [u8], piece_size: PieceBytes = 1000) -> Text {
  _ = parse(kind, text, piece_size, 7) catch e { return e.message }
  "accepted"
}

test "columns are found by name, and others are ignored" {
  text = "\u{feff}MAG, Dec ,note,RA,error,id\r\n19.5, -30 ,\"a,\nb\",360,0,\"J1,2\"\r\n\r\n99,90,,1e1,0.5,é"
  found = parse(:optical, text)
  expect found.sources == [
    Source { ra: 360.0, dec: -30.0, error: 0.0, brightness: 19.5 },
    Source { ra: 10.0, dec: 90.0, error: 0.5, brightness: 99.0 },
  ]
  expect found.id(0) == "J1,2" and found.id(1) == "é"
}

test "a catalog may be empty" { expect parse(:radio, header).sources.is_empty() }

test "a bad header is refused" {
  expect refusal(:radio, "") == "line 1: expected the names of the columns"
  expect refusal(:optical, header) == "line 1: no column is named mag"
  expect refusal(:radio, "{header},RA") == "line 1: more than one column is named ra"
}

test "a bad row is refused, with its line" {
  (row, reason) = each(
    ("b,360.1,0,1,1", "ra must be a number of degrees from 0 to 360"),
    ("b,-1,0,1,1", "ra must be a number of degrees from 0 to 360"),
    ("b,nan,0,1,1", "ra must be a number of degrees from 0 to 360"),
    ("b,1,-90.1,1,1", "dec must be a number of degrees from -90 to 90"),
    ("b,1,0,-1,1", "error must be a number of arcseconds from 0 to 648000"),
    ("b,1,0,,1", "error must be a number of arcseconds from 0 to 648000"),
    ("b,1,0,1,0", "flux must be a number above 0"),
    ("b,1,0,1,1e999", "flux must be a number above 0"),
    (" ,1,0,1,1", "the id is empty"),
    ("b,1,0,1", "expected 5 cells, but found 4"),
    ("\"b,1,0,1,1", "a quote isn't closed"),
  )
  text = "{header}\n\"a\na\",1,0,1,1\n\n{row}\nc,1,0,1,1\n"
  expect refusal(:radio, text, each(1, 1000)) == "line 5: {reason}"
}

test "a magnitude out of range, invalid text and a repeated id are refused" {
  expect refusal(:optical, "id,ra,dec,error,mag\na,1,1,1,-99")
    == "line 2: mag must be a number from -30 to 100"
  expect refusal(:radio, concat(["{header}\na,1,1,1,1\n", [0xff], ",1,1,1,1"]))
    == "line 3: the text isn't UTF-8"
  expect refusal(:radio, "{header}\na,1,1,1,1\nb,1,1,1,1\na,2,2,2,2")
    == "more than one row has the id a"
}

test "a byte-order mark is part of its id, even at the start of a piece" {
  row = "\u{feff}a,1,1,1,1\n"
  expect refusal(:radio, "{header}\n{row}{row}") == "more than one row has the id \u{feff}a"
  expect parse(:radio, "{header}\n{row}").id(0) == "\u{feff}a"
}

type Small = Int where 1 <= it <= 40

test "rows and line numbers don't depend on where chunks and pieces end" (
  rows: Small,
  piece_size: Small,
  chunk_bytes: Small,
) {
  var text = "{header}\n"
  for row in 0..rows { text.add("\"two\nlines {row}\",{row},0,1,1\n") }
  found = parse(:radio, text, piece_size, chunk_bytes)
  expect found.sources.size == rows
  for row in 0..rows {
    expect found.id(row) == "two\nlines {row}" and found.sources[row].ra == F64(row)
  }

  expect refusal(:radio, "{text}x\n{text}", piece_size)
    == "line {2 * rows + 2}: expected 5 cells, but found 1"
}

test "the fast reader refuses what the library's does" {
  row = each(
    "b,360.1,0.0,1.0,1.0",
    "b,-1.0,0.0,1.0,1.0",
    "b,1.0,90.1,1.0,1.0",
    "b,1.0,0.0,-1.0,1.0",
    "b,1.0,0.0,1.0,0.0",
    ",1.0,0.0,1.0,1.0",
    "b\r,1.0,0.0,1.0,1.0",
  )
  expect refusal(:radio, "{header}\na,1.0,0.0,1.0,1.0\n{row}\n").starts_with("line 3: ")
  expect refusal(:optical, "id,ra,dec,error,mag\na,1,1,1,{each("-30.1", "100.1")}\n")
    .starts_with("line 2: ")
}

fn outcome(read_it: fn() -> Catalog fails Invalid | io.Error) -> Text {
  found = read_it() catch e {
    return match e {
      Invalid(invalid) => invalid.message
      io.Error(error) => "{error}"
    }
  }

  "{found.sources} {List.filled_by(found.sources.size, row => found.id(row))}"
}

test "cores that read a file in several places at once get what a stream does" (
  rows: Small,
  piece_size: Small,
  odd_row: Small,
) {
  odd = each(
    "",
    "\n",
    "\"x\ny,1,1,1,1\nz\",1,1,1,1\n",
    "bad\n",
    "0,1,1,1,1\n",
    "{"x".repeat(5000)},1,1,1,1\n",
  )
  var text = "{header}"
  for row in 0..rows {
    text.add("\n{if row == odd_row { odd } else { "" }}{row},{row}.5,0.0,1.0,1.0")
  }

  text.add(each("", "\n"))
  Fs.files["radio.csv"] = copy text.bytes
  expect outcome(() => Catalog(load("radio.csv", :radio, SourceLists(), piece_size)))
    == outcome(() => parse(:radio, text))
}

// Returns the rows that the library finds in a whole text, or none if any is damaged.
fn whole_rows(text: Str) -> List<(Text, F64)>? {
  lines = csv.rows(text, ',') catch _ { return none }
  (id_at, ra_at) = (try lines[0].find("id"), try lines[0].find("ra"))
  var rows = List<(Text, F64)>()
  for cells in lines[1..] {
    if cells.size != 5 { return none }
    id = cells[id_at].trim()
    if id.is_empty() or rows.any(row => row.0 == id) { return none }
    ra = try cells[ra_at].trim().to_float()
    if not (0.0 <= ra <= 360.0) { return none }
    rows.push((id, ra))
  }

  rows
}

const oddities = "\u{feff} \t\r\n\",#\u{0}\u{a0}é0-+"

test "a row means what it does in the whole text, wherever its piece begins" (seed: u32) {
  var rng = random.new(seed)
  is_id_first = rng.below(2) == 0
  for oddity in oddities.chars {
    var text = "{if is_id_first { "id,ra" } else { "ra,id" }},dec,error,flux\n"
    for row in 0..3 {
      var cells: List<Text> = ["{row + rng.below(2)}", "{row}.5"]
      edit cell = cells[rng.below(2)]
      cell = [cell, cell, "{oddity}{cell}", "{cell}{oddity}", "\"{oddity}{cell}\""][rng.below(5)]
      if not is_id_first { cells.reverse() }
      text.add("{cells.join(",")},0.0,1.0,1.0\n")
    }

    for piece_size in [1, 25, 1000] { expect rows_read(text, piece_size) == whole_rows(text) }
  }
}

fn rows_read(text: Str, piece_size: PieceBytes) -> List<(Text, F64)>? {
  found = parse(:radio, text, piece_size) catch _ { return none }
  List.filled_by(found.sources.size, row => (found.id(row), F64(found.sources[row].ra)))
}
