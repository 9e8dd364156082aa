// Reads the simplest kind of CSV, a column at a time and with SIMD: it has no quotes or blank
// lines, and each row has the same number of cells. Any other text is left to the csv library.
import masks
import cpu/simd512

// A buffer has this many spare bytes on each side of its text, so that loads needn't stop at its
// ends.
pub const margin = 64

// Positions are kept in 32 bits, so a longer text isn't simple.
pub const most_bytes = 1 << 31

// A column is worked through this many rows at a time, which keeps their words in the first cache.
pub const batch = 256

// The `ends` have the position just before the text, and then that of each comma and line feed.
pub type Cells { ends: List<u32> = [], width: Size = 1, pub readonly rows: Size = 0 }

pub fn Cells.new() -> Cells { Cells {} }

// Makes one column of the given cells, and a buffer for it.
pub fn Cells.of_column(column: [Text]) -> (Cells, List<u8>) {
  claim result.0.rows == column.size
  claim every row, cell in column { result.0.text(result.1, row, 0) == cell.bytes }

  var buffer = List.filled(margin, u8(0)), ends: List<u32> = [margin - 1]
  for row, cell in column {
    invariant ends.size == row + 1 and ends[row] + 1 == buffer.size
    invariant every done in 0..row {
      ends[done] < ends[done + 1] < buffer.size
        and buffer[Int(ends[done]) + 1..Int(ends[done + 1])] == column[done].bytes
    }

    buffer.extend(cell)
    ends.push(u32(buffer.size))
    buffer.push('\n')
  }

  buffer.grow_by(margin, 0)
  (Cells { ends, rows: column.size }, buffer)
}

// Finds the cells of the text between a buffer's margins. Returns false if it isn't simple.
pub simd fn Cells.find(edit self, buffer: [u8], width: Size) -> Bool {
  require buffer.size >= 2 * margin, width > 1

  simd512.enable()
  end = buffer.size - margin
  if end > most_bytes or buffer[end - 1] != '\n' { return false }
  var count: Size = 1, line_count = 0, unusual: u64 = 0
  @ends.grow_to(1, margin - 1)
  for at in margin..end by 64 {
    block = buffer[at..at + 64]
    in_text = u64.max_value() >> max(at + 64 - end, 0)
    line_ends = masks.bitmask_x64(k => block[k] == '\n') & in_text
    commas = masks.bitmask_x64(k => block[k] == ',') & in_text
    unusual |= masks.bitmask_x64(k => (block[k] == '"') | (block[k] == '\r') | (block[k] > 127))
      & in_text
    line_count += line_ends.count_ones()
    if @ends.size < count + 80 { @ends.grow_by(1024, 0) }
    count += list_bits(commas | line_ends, u32(at), edit @ends[count..count + 80])
  }

  (@width, @rows) = (width, line_count)
  if count != 1 + line_count * width { return false }
  for row in 1..=line_count {
    if buffer[@ends[row * width]] != '\n' { return false }
  }

  unusual == 0 or is_harmless(buffer[margin..end])
}

// Writes the position of each set bit, and returns their number. It writes some more after them,
// since a loop that stopped just there would be mispredicted.
inline fn list_bits(mask: u64, first: u32, edit out: [u32]) -> Size {
  require out.size == 80, first <= most_bytes

  var left = mask
  for round in 0..7 {
    for k in 0..10 {
      out[10 * round + k] = first + u32(left.trailing_zeros())
      left &= left -% 1
    }

    if left == 0 { break }
  }

  mask.count_ones()
}

// Text that isn't ASCII is simple enough, and so are lines that end in CR LF.
simd fn is_harmless(text: [u8]) -> Bool {
  var harm: u8 = 0
  for at in 1..text.size {
    harm |= u8(Int(text[at - 1] == '"')) | u8(Int((text[at - 1] == '\r') & (text[at] != '\n')))
  }

  harm == 0 and text.utf8() is not none
}

pub spec fn Cells.bounds(self, row: Int, column: Int) -> (Int, Int) {
  opaque

  claim 1 <= result.0 <= 1 << 32 and 0 <= result.1 < 1 << 32

  (
    Int(@ends.get(row * @width + column) else 0) + 1,
    Int(@ends.get(row * @width + column + 1) else 0),
  )
}

pub spec fn Cells.text(self, buffer: [u8], row: Int, column: Int) -> [u8] {
  (start, end) = @bounds(row, column)
  if start <= end <= buffer.size { buffer[start..end] } else { [] }
}

// Returns where a cell starts and ends, with any spaces and CR.
pub inline fn Cells.span(self, row: Int, column: Size) -> (Size, Size) {
  claim result.0 == @bounds(row, column).0 and result.1 == @bounds(row, column).1

  at = row * @width + column
  (Int(@ends[at]) + 1, Int(@ends[at + 1]))
}

pub fn Cells.trimmed(self, buffer: [u8], row: Int, column: Size) -> [u8] {
  claim result == @text(buffer, row, column).trim()

  (start, end) = @span(row, column)
  buffer[start..end].trim()
}

// Says whether a column's cells end in CR, as the last do in a file from Windows.
pub fn Cells.has_returns(self, buffer: [u8], column: Size) -> Bool {
  claim if result {
    every row in 0..@rows { buffer.get(@bounds(row, column).1 - 1) == '\r' }
  }

  if column != @width - 1 { return false }
  for row in 0..@rows {
    if buffer[@span(row, column).1 - 1] != '\r' { return false }
  }

  true
}

// Most columns are printed with a fixed number of places. This guesses it from the first few rows,
// and a wrong guess only costs time.
fn Cells.places(self, buffer: [u8], column: Size) -> Int {
  var places = 1
  for row in 0..min(@rows, 4) {
    places = max(places, @trimmed(buffer, row, column).cut('.').1?.size else 0)
  }

  places
}

// Reads a column of numbers into `out`. Returns false unless all are numbers from `low` to `high`.
pub fn Cells.numbers(
  self,
  buffer: [u8],
  column: Size,
  low: F64,
  high: F64,
  edit out: [F64],
) -> Bool {
  require out.size == @rows

  places = @places(buffer, column)
  all_fit = match places {
    1..=4 => read_fixed<1>(self, buffer, column, places, low, high, edit out)
    5..=8 => read_fixed<2>(self, buffer, column, places, low, high, edit out)
    9..=12 => read_fixed<3>(self, buffer, column, places, low, high, edit out)
    else => {
      out.fill(F64.nan())
      false
    }
  }

  if all_fit { return true }
  for row, edit value in out {
    if low <= value <= high { continue }
    value = @trimmed(buffer, row, column).to_float() else return false
    if not (low <= value <= high) { return false }
  }

  true
}

// Reads the cells that have up to three characters before the point, and just so many places. Any
// other gives NaN. Returns whether all are from `low` to `high`.
//
// A cell is taken as words of four characters: one that ends with the point, and `words` after it.
simd fn read_fixed<words>(
  cells: Cells,
  buffer: [u8],
  column: Size,
  places: Int,
  low: F64,
  high: F64,
  edit out: [F64],
) -> Bool {
  require 4 * words - 4 < places <= 4 * words <= 12, out.size == cells.rows

  simd512.enable()
  after_point = places + Int(cells.has_returns(buffer, column))
  last_digits = u32.max_value() >> (8 * (4 * words - places))
  divisor = 10_000.0.powi(words)
  var heads = [u32(0); batch], fractions = [[u32(0); batch]; words], sizes = [u32(0); batch]
  var signs = [F32(0); batch], misfits: u32 = 0
  for first in 0..out.size by batch {
    count = min(out.size - first, batch)
    for k in 0..count {
      (start, end) = cells.span(first + k, column)
      window = buffer[end - after_point - 4..end - after_point + 12]
      heads[k] = window.load_le32(0)
      for word in 0..words { fractions[word][k] = window.load_le32(4 + 4 * word) }
      sizes[k] = u32.wrap(end - after_point - start)
    }

    // This leaves each word's number in its place.
    for k in 0..count {
      start_bit = 32 -% 8 *% sizes[k]
      is_negative = (heads[k] >> Int(start_bit & 31)) & 255 == '-'
      digit_bit = start_bit +% (if is_negative { u32(8) } else { 0 })
      whole = digits_of(heads[k]) & (u32.max_value() <<% Int(digit_bit & 31))
      var flaws = non_digits(whole <<% 8) | ((heads[k] >> 24) ^ '.')
      for word in 0..words {
        digits = digits_of(fractions[word][k])
          & (if word == words - 1 { last_digits } else { u32.max_value() })
        flaws |= non_digits(digits)
        fractions[word][k] = number_of(digits)
      }

      fits = (flaws == 0) & (sizes[k] -% 2 <= 2) & (digit_bit <= 16)
      heads[k] = number_of(whole <<% 8)
      signs[k] = if not fits { F32.nan() } else if is_negative { -1.0 } else { 1.0 }
    }

    edit values = out[first..first + count]
    for k in 0..count {
      var units = F64(i32.wrap(heads[k]))
      for word in 0..words { units = 10_000.0 * units + F64(i32.wrap(fractions[word][k])) }

      // Both are whole numbers below 2^53, so the division rounds just as `to_float` does.
      value = F64(signs[k]) * units / divisor
      values[k] = value
      misfits |= if (low <= value) & (value <= high) { 0 } else { 1 }
    }
  }

  misfits == 0
}

// Turns a word's four characters into their values as digits.
pub inline fn digits_of(word: u32) -> u32 { word ^ 0x3030_3030 }

// Returns 0 only if all four are below 10.
pub inline fn non_digits(digits: u32) -> u32 { ((digits +% 0x7676_7676) | digits) & 0x8080_8080 }

// Each multiplication joins neighboring digits, and the bits that overflow aren't needed.
pub inline fn number_of(digits: u32) -> u32 {
  pairs = ((digits *% (1 + (10 << 8))) >> 8) & 0x00ff_00ff
  (pairs *% (1 + (100 << 16))) >> 16
}
