// Keeps the ids of a catalog's rows, and finds any that's repeated.
part proofs/ids

import parallel
import cpu/simd512
import ./cells { Cells, batch, digits_of, margin, most_bytes, non_digits, number_of }
import ./digits { add_whole, digits_come_back, followed_by, padded }
import ./packed { Integers }

// A catalog is read in pieces, on all cores, and no core knows how many rows came before its own.
// So a row's address is `piece * piece_rows + row in the piece`, which is in the order of the rows.
pub const piece_rows = 1 << 15
pub type Address = Size

// Ids such as G0042: each is the stem and then a number, with zeros in front up to the width.
data Numbered {
  stem: List<u8>,
  width: Int,
  numbers: Integers,
  low: Int,
  high: Int,
  is_rising: Bool,
}

type Spelling = numbered(Numbered) | spelled(text: List<u8>, ends: Integers)

// The ids of one piece.
// If they're plain, none needs quotes, even in a list.
pub type Names { pub readonly count: Size, spelling: Spelling, is_plain: Bool }

// What `write` gives for a row.
pub spec fn Names.id(self, row: Size) -> [u8] {
  match @spelling {
    :numbered(ids) => ids.id(row)
    :spelled(text, ends) => {
      (start, end) = (if row == 0 { 0 } else { ends.value(row - 1) }, ends.value(row))
      if 0 <= start <= end <= text.size { text[start..end] } else { [] }
    }
  }
}

spec fn Numbered.id(self, row: Size) -> [u8] { @stem + padded(@numbers.value(row), @width) }

// A byte-order mark starts with 0xef.
simd fn is_plain(text: [u8]) -> Bool {
  text.count(byte => byte is ',' | ';' | '"' | '\r' | '\n' | '\\' | 0xef) == 0
}

// Returns none if an id is empty.
pub fn Names.new(cells: Cells, buffer: [u8], column: Size) -> Names? {
  // Every id comes back as it was, apart from the spaces around it.
  claim if result is some(names) {
    names.count == cells.rows
      and every row in 0..cells.rows { names.id(row) == cells.text(buffer, row, column).trim() }
  }

  if cells.rows > 0 and numbered(cells, buffer, column) is some(found) {
    return Names { count: cells.rows, spelling: :numbered(found), is_plain: is_plain(found.stem) }
  }

  spelled(cells.rows, row => cells.trimmed(buffer, row, column))
}

// Does the same for ids that the csv library has read.
pub fn Names.of(ids: [Text]) -> Names? {
  claim if result is some(names) {
    names.count == ids.size and every row, id in ids { names.id(row) == id.bytes.trim() }
  }

  if ids.sum(id => id.size + 1) > most_bytes { return spelled(ids.size, row => ids[row].trim()) }
  (column, buffer) = Cells.of_column(ids)
  Names(column, buffer, 0)
}

inline fn spelled(count: Size, id_of: fn(Int) -> [u8]) -> Names? {
  claim if result is some(names) {
    names.count == count and every row in 0..count { names.id(row) == id_of(row) }
  }

  var text = List<u8>(), ends = List.filled(count, 0)
  for row, edit end in ends {
    invariant text.size == (ends.get(row - 1) else 0)
    invariant every done in 0..row {
      0 <= (ends.get(done - 1) else 0) <= ends[done] <= text.size
        and text[(ends.get(done - 1) else 0)..ends[done]] == id_of(done)
    }

    id = id_of(row)
    if id.is_empty() { return none }
    text.extend(id)
    end = text.size
  }

  spec all = text
  names = Names.spelled(text, ends)
  prove every row in 0..count { names.id(row) == id_of(row) } by {
    prove all[(ends.get(row - 1) else 0)..ends[row]] == id_of(row)
  }

  names
}

fn Names.spelled(take text: List<u8>, ends: [Int]) -> Names {
  proved require every row, end in ends { 0 <= (ends.get(row - 1) else 0) <= end <= text.size }
  claim result.count == ends.size and every row in 0..ends.size {
    result.id(row) == (old text)[(ends.get(row - 1) else 0)..ends[row]]
  }

  text.grow_by(8, 0)  // `hash_of` reads whole words.
  text.shrink_to_fit()
  Names { count: ends.size, is_plain: is_plain(text), spelling: :spelled(text, Integers(ends)) }
}

const digit = ascii_set("0123456789")

// A column of ids. If it has returns, each of its cells ends in CR.
type Column { cells: read Cells, buffer: [u8], number: Size, has_returns: Bool }

// What comes before the numbers, as the first bytes of a word.
type Stem { word: u64, size: Int where 0 <= it <= 7 }

// Returns 0 only if an id's first eight bytes begin with the stem.
inline fn Stem.differences(self, lead: u64) -> u64 {
  (lead & ((u64(1) << (8 * @size)) - 1)) ^ @word
}

inline fn Stem.is_before_zero(self, lead: u64) -> Bool { (lead >> (8 * @size)) & 255 == '0' }

// The widths that suit the numbers so far: none is shorter, and none with a 0 in front is longer.
type Widths { least: u32 = 0, most: u32 = u32.max_value() }

// A number has up to four words of four digits, which count from its end.
type Word = Int where 0 <= it < 4

fn numbered(cells: Cells, buffer: [u8], number: Size) -> Numbered? {
  require buffer.size <= most_bytes + 2 * margin
  claim if result is some(ids) {
    every row in 0..cells.rows { ids.id(row) == cells.text(buffer, row, number).trim() }
  }

  stem = cells.trimmed(buffer, 0, number).trim_end_chars(digit)
  if stem.size > 7 { return none }
  column = Column { cells, buffer, number, has_returns: cells.has_returns(buffer, number) }
  (numbers, width) = try (read_numbers<2>(column, stem) else read_numbers<4>(column, stem))
  Numbered(stem, width, numbers)
}

simd fn Numbered.new(stem: [u8], width: Int, numbers: [Int]) -> Numbered {
  claim every row, number in numbers { result.id(row) == stem + padded(number, width) }

  simd512.enable()
  var low = numbers[0], high = low, falls = 0
  for at in 1..numbers.size {
    (low, high) = (min(low, numbers[at]), max(high, numbers[at]))
    falls |= Int(numbers[at] <= numbers[at - 1])
  }

  Numbered { stem, width, numbers: Integers(numbers), low, high, is_rising: falls == 0 }
}

// Returns the numbers and their width, if each id is the stem and then digits that fit in so many
// words.
simd fn read_numbers<words>(column: Column, text: [u8]) -> (List<Int>, u32)? {
  require text.size <= 7, words <= 4
  proved require column.is_sound() and (text.is_empty() or not text[0].is_space())
  claim if result is some((numbers, width)) {
    numbers.size == column.cells.rows and every row, number in numbers {
      text + padded(number, width) == column.cells.text(column.buffer, row, column.number).trim()
    }
  }

  simd512.enable()
  stem = Stem { word: text.load_le64_padded(), size: text.size }
  var numbers = List.filled(column.cells.rows, 0), widths = Widths {}, scratch = Batch<words> {}
  for round in 0..numbers.size.ceil_div(batch) {
    invariant every row in 0..min(round * batch, numbers.size) {
      column.is_spelled(row, text, numbers[row], widths)
    }

    first = round * batch
    count = min(numbers.size - first, batch)
    widths = try scratch.read(
      column,
      first,
      stem,
      proof_only(text),
      widths,
      edit numbers[first..first + count],
    )
  }

  if widths.least > widths.most { none } else { (numbers, widths.most) }
}

// Each id's first eight bytes, how many come after its stem, and the words at its end.
type Batch<words> {
  leads: [u64; batch] = [0; batch],
  sizes: [u32; batch] = [0; batch],
  groups: [[u32; batch]; words] = [[0; batch]; words],
}

// Reads the numbers of the rows from `first`, and returns which of the widths suit them too.
inline fn Batch.read<words>(
  edit self,
  column: Column,
  first: Size,
  stem: Stem,
  text: ProofOnly<List<u8>>,
  widths: Widths,
  edit numbers: [Int],
) -> Widths? {
  require numbers.size <= batch, words <= 4
  proved require column.is_sound()
    and stem.is_of(text)
    and first + numbers.size <= column.cells.rows
  claim if result is some(fewer) {
    fewer.least >= widths.least
      and fewer.most <= widths.most
      and every row in first..first + numbers.size {
        column.is_spelled(row, text, numbers[row - first], fewer)
      }
  }

  count = numbers.size
  @load(column, first, count, stem)
  most = try @read_words(count, widths.most)
  least = try @compare_stems(count, stem, widths.least)
  for k in 0..count { numbers[k] = @number(k) }
  prove every row in first..first + count {
    column.is_spelled(row, text, numbers[row - first], Widths { least, most })
  } by {
    k = row - first
    prove column.is_loaded(first + k, stem, @leads[k], @sizes[k])
    prove every word in 0..words {
      @groups[word][k]
        == number_of(own_digits(word_before(column.buffer, column.end(row), word), @sizes[k], word))
    }

    prove numbers[k] == number_before(column.buffer, column.end(row), @sizes[k], 0, words) by {
      unfold number_before(column.buffer, column.end(row), @sizes[k], 0, words) 5
    }

    id_is_read(column, row, stem, text, @leads[k], @sizes[k], words, Widths { least, most })
  }

  Widths { least, most }
}

inline fn Batch.load<words>(edit self, column: Column, first: Size, count: Size, stem: Stem) {
  require count <= batch, words <= 4
  claim every k in 0..count { column.is_loaded(first + k, stem, @leads[k], @sizes[k]) }
  claim every k in 0..count {
    every word in 0..words {
      @groups[word][k] == word_before(column.buffer, column.end(first + k), word)
    }
  }

  (cells, buffer, returns) = (column.cells, column.buffer, Int(column.has_returns))
  for k in 0..count {
    (start, end) = cells.span(first + k, column.number)
    @leads[k] = buffer.load_le64(start)
    window = buffer[end - returns - 16..end - returns]
    for word in 0..words { @groups[word][k] = window.load_le32(12 - 4 * word) }
    @sizes[k] = u32.wrap(end - returns - start - stem.size)
  }
}

// Returns a word's digits, with zeros for any characters that come before the number.
inline fn own_digits(characters: u32, size: u32, word: Word) -> u32 {
  before = u32(4 * word + 4) -% min(size, u32(4 * word + 4))
  digits_of(characters) & (if before < 4 { u32.max_value() <<% Int((8 *% before) & 31) } else { 0 })
}

// Leaves each word's number in its place. If all are digits, it returns the least size, up to
// `most`.
inline fn Batch.read_words<words>(edit self, count: Size, most: u32) -> u32? {
  require count <= batch, words <= 4
  claim if result is some(shortest) {
    shortest <= most and every k in 0..count {
      shortest <= @sizes[k] and 1 <= @sizes[k] <= 4 * words and every word in 0..words {
        non_digits(own_digits((old @groups)[word][k], @sizes[k], word)) == 0
          and @groups[word][k] == number_of(own_digits((old @groups)[word][k], @sizes[k], word))
      }
    }
  }

  var flaws: u32 = 0, shortest = most
  for k in 0..count {
    invariant every later in k..count {
      every word in 0..words { @groups[word][later] == (old @groups)[word][later] }
    }

    invariant shortest <= most
      and (flaws != 0 or every done in 0..k {
        shortest <= @sizes[done] and 1 <= @sizes[done] <= 4 * words and every word in 0..words {
          non_digits(own_digits((old @groups)[word][done], @sizes[done], word)) == 0
            and @groups[word][done]
              == number_of(own_digits((old @groups)[word][done], @sizes[done], word))
        }
      })

    flaws |= if @sizes[k] -% 1 < u32(4 * words) { 0 } else { 1 }
    shortest = min(shortest, @sizes[k])
    for word in 0..words {
      digits = own_digits(@groups[word][k], @sizes[k], word)
      flaws |= non_digits(digits)
      @groups[word][k] = number_of(digits)
    }
  }

  if flaws == 0 { shortest } else { none }
}

// If all have the stem, it returns the greatest size with a 0 in front, or else `least`.
inline fn Batch.compare_stems<words>(self, count: Size, stem: Stem, least: u32) -> u32? {
  require count <= batch
  claim if result is some(longest) {
    longest >= least and every k in 0..count {
      stem.differences(@leads[k]) == 0
        and (longest >= @sizes[k] or not stem.is_before_zero(@leads[k]))
    }
  }

  var flaws: u64 = 0, longest = least
  for k in 0..count {
    invariant longest >= least and every done in 0..k {
      (flaws != 0 or stem.differences(@leads[done]) == 0)
        and (longest >= @sizes[done] or not stem.is_before_zero(@leads[done]))
    }

    flaws |= stem.differences(@leads[k])
    longest = max(longest, if stem.is_before_zero(@leads[k]) { @sizes[k] } else { 0 })
  }

  if flaws == 0 { longest } else { none }
}

inline fn Batch.number<words>(self, k: Int) -> Int {
  var number = 0
  for word in reverse 0..words { number = 10_000 * number + Int(u16.wrap(@groups[word][k])) }
  number
}

inline fn spelled_at(text: [u8], ends: Integers, row: Int) -> [u8] {
  text[(if row == 0 { 0 } else { ends.get(row - 1) })..ends.get(row)]
}

fn Names.write(self, row: Size, edit out: List<u8>) {
  claim out == old out + @id(row)

  match @spelling {
    :spelled(text, ends) => out.extend(spelled_at(text, ends, row))
    :numbered(ids) => {
      for byte in ids.stem { out.push(byte) }
      add_whole(edit out, ids.numbers.get(row), ids.width)
    }
  }
}

pub type Ids { pieces: List<Names>, first_rows: List<Size>, pub readonly count: Size }
  claim @first_rows.size == @pieces.size and @count == rows_in(@pieces)
  claim every piece, first in @first_rows { first == rows_in(@pieces[..piece]) }
  claim every names in @pieces { names.count <= piece_rows }

spec fn rows_in(pieces: [Names]) -> Int { pieces.sum(names => names.count) }

pub spec fn Ids.id(self, address: Address) -> [u8] {
  names = @pieces.get(address / piece_rows) else return []
  names.id(address % piece_rows)
}

// There's a row at the address, and just so many come before it.
pub spec fn Ids.is_address(self, address: Address, row: Int) -> Bool {
  (piece, at) = (address / piece_rows, address % piece_rows)
  piece < @pieces.size and at < @pieces[piece].count and rows_in(@pieces[..piece]) + at == row
}

pub fn Ids.new(take pieces: List<Names>) -> Ids {
  claim identical(result.pieces, old pieces)

  var first_rows = List<Size>(), count: Size = 0
  for names in pieces {
    if names.count > piece_rows { panic("a piece has more rows than addresses") }
    first_rows.push(count)
    count += names.count
  }

  Ids { pieces, first_rows, count }
}

pub fn Ids.address(self, row: Size) -> Address {
  require row < @count
  claim @is_address(result, row)

  piece = @first_rows.partition_point(first => first <= row) - 1
  piece * piece_rows + row - @first_rows[piece]
}

// Starts to fetch what `write` needs for some rows. Each pass needs what the one before has
// fetched.
pub fn Ids.prefetch(self, addresses: [Address]) {
  for address in addresses { @pieces.prefetch(address / piece_rows) }
  for address in addresses {
    match @pieces[address / piece_rows].spelling {
      :numbered(ids) => ids.numbers.prefetch(address % piece_rows)
      :spelled(_, ends) => ends.prefetch(address % piece_rows)
    }
  }

  for address in addresses {
    match @pieces[address / piece_rows].spelling {
      :numbered(ids) => ids.stem.prefetch(0)
      :spelled(text, ends) => text.prefetch(ends.get(address % piece_rows) - 1)
    }
  }
}

// Adds a row's id to `out`.
pub fn Ids.write(self, address: Address, edit out: List<u8>) {
  claim out == old out + @id(address)

  @pieces[address / piece_rows].write(address % piece_rows, edit out)
}

// Returns true only if the id can be written in CSV as it is.
pub fn Ids.is_plain(self, address: Address) -> Bool { @pieces[address / piece_rows].is_plain }

pub fn Ids.text(self, address: Address) -> Text {
  var id = List<u8>()
  @write(address, edit id)
  id.into_text() else panic("a catalog is UTF-8")
}

// Returns the id of the first row that repeats an earlier one.
pub fn Ids.repeated(self) -> Text? {
  pieces = @pieces.filter_map(names => if names.spelling is :numbered(ids) {
    Run { names, ids }
  } else {
    none
  })

  has_one_stem = pieces.sum(run => run.names.count) == @count
    and pieces.all(run => run.ids.stem == pieces[0].ids.stem)
  if has_one_stem and are_plainly_distinct(pieces, @count) { return none }

  suspects = @repeated_hashes(has_one_stem)
  if suspects.is_empty() { return none }
  var seen = Set<Text>()
  for piece, names in @pieces {
    for row, hash in names.hashes(has_one_stem) {
      if not suspects.has(hash) { continue }
      id = @text(piece * piece_rows + row)
      if seen.has(id) { return id }
      seen.add(id)
    }
  }

  none
}

data Run { names: read Names, ids: read Numbered }

// Numbers that rise can't repeat, and those that are close together are quick to tick off.
fn are_plainly_distinct(runs: [Run], count: Size) -> Bool {
  var is_rising = true, low = Int.max_value(), high = -1
  for run in runs {
    is_rising = is_rising and run.ids.is_rising and run.ids.low > high
    (low, high) = (min(low, run.ids.low), max(high, run.ids.high))
  }

  if is_rising { return true }
  if high - low > 8 * count { return false }
  words = (high - low) / 64 + 1
  ticks = parallel.map(runs.chunks(runs.size.ceil_div(4)).list(), part => {
    var bits = List.filled(words, u64(0))
    for run in part {
      for row in 0..run.names.count {
        bit: Size = run.ids.numbers.get(row) - low
        bits[bit / 64] |= u64(1) << (bit % 64)
      }
    }

    bits
  })

  var distinct = 0
  for word in 0..words {
    var bits: u64 = 0
    for part in ticks { bits |= part[word] }
    distinct += bits.count_ones()
  }

  distinct == count
}

// If all of a catalog's ids have one stem, it's enough to hash their numbers.
fn Names.hashes(self, has_one_stem: Bool) -> List<u64> {
  if @spelling is :spelled(text, ends) {
    var start = 0
    return List.filled_by(@count, row => {
      end = ends.get(row)
      hash_of(text, replace(edit start, end), end)
    })
  }

  if has_one_stem and @spelling is :numbered(ids) {
    return List.filled_by(@count, row => mix(mix(u64(ids.numbers.get(row)))))
  }

  var id = List<u8>()
  List.filled_by(@count, row => {
    id.clear()
    @write(row, edit id)
    id.put_le64(0)
    hash_of(id, 0, id.size - 8)
  })
}

// Ids with equal hashes are compared in full, so a clash only costs time.
inline fn hash_of(text: [u8], start: Int, end: Int) -> u64 {
  var hash = mix(u64(end - start)), at = start
  while end - at > 8 {
    hash = mix(hash ^ text.load_le64(at))
    at += 8
  }

  mix(mix(hash ^ (text.load_le64(at) <<% (64 - 8 * (end - at)))))
}

const golden: u64 = 0x9e37_79b9_7f4a_7c15

inline fn mix(word: u64) -> u64 { (word *% golden) ^ word.mul_high(golden) }

// Hashes are dealt into buckets of about this many, so that a bucket's table stays in the cache.
const bucket_rows = 1 << 14

// The hashes of some pieces, in the order of their buckets.
data Dealt { hashes: List<u64>, starts: List<Int> }

fn Ids.repeated_hashes(self, has_one_stem: Bool) -> Set<u64> {
  buckets = @count / bucket_rows + 1
  dealt = parallel.map(@pieces.chunks(32).list(), pieces => {
    deal(pieces.map(names => names.hashes(has_one_stem)), buckets)
  })

  Set.of(parallel.filled_by(buckets, bucket => repeats_in(dealt, bucket)).flatten())
}

fn deal(lists: [List<u64>], buckets: Size) -> Dealt {
  var starts = List.filled(buckets + 1, 0)
  for list in lists {
    for hash in list { starts[Int(hash.mul_high(u64(buckets)))] += 1 }
  }

  for bucket in 1..=buckets { starts[bucket] += starts[bucket - 1] }
  var hashes = List.filled(starts[buckets], u64(0))
  for list in lists {
    for hash in list {
      edit start = starts[Int(hash.mul_high(u64(buckets)))]
      start -= 1
      hashes[start] = hash
    }
  }

  Dealt { hashes, starts }
}

// Each hash ticks one bit of a table. Only the few that find theirs ticked can be repeats.
fn repeats_in(dealt: [Dealt], bucket: Size) -> List<u64> {
  runs = dealt.map(part => part.hashes[part.starts[bucket]..part.starts[bucket + 1]])
  var ticked = [u64(0); 1 << 14], clashed = [u64(0); 1 << 14]
  for at, run in runs {
    if runs.get(at + 2) is some(later) {
      for line in 0..later.size by 8 { later.prefetch(line) }
    }

    for hash in run {
      (word, bit) = (Int(hash >> 6) % (1 << 14), u64(1) << Int(hash & 63))
      clashed[word] |= ticked[word] & bit
      ticked[word] |= bit
    }
  }

  var clashes = List<u64>()
  for run in runs {
    for hash in run {
      if (clashed[Int(hash >> 6) % (1 << 14)] >> Int(hash & 63)) & 1 == 1 { clashes.push(hash) }
    }
  }

  clashes.sort_by_int(hash => Int.wrap(hash))
  clashes.chunks_by(hash => hash).filter_map(same => same.get(1))
}
