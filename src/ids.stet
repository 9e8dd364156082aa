// Keeps the ids of a catalog's rows, and finds any that's repeated.
import parallel
import cpu/simd512
import ./cells { Cells, batch, digits_of, most_bytes, non_digits, number_of }
import ./digits { add_whole }
import ./packed { Integers }

// A catalog is read in pieces, on all cores, and no core knows how many rows came before its own.
// So a row's address is `piece * piece_rows + row in the piece`, which is in the order of the rows.
pub const piece_rows = 1 << 15
pub type Address = Size

// Ids such as G0042: each is the stem and then a number, with zeros in front up to the width.
data Numbered {
  stem: List<u8>,
  width: Int,
  numbers: Integers,
  low: Int,
  high: Int,
  is_rising: Bool,
}

type Spelling = numbered(Numbered) | spelled(text: List<u8>, ends: Integers)

// The ids of one piece.
// If they're plain, none needs quotes, even in a list.
pub type Names { pub readonly count: Size, spelling: Spelling, is_plain: Bool }

// A byte-order mark starts with 0xef.
simd fn is_plain(text: [u8]) -> Bool {
  text.count(byte => byte is ',' | ';' | '"' | '\r' | '\n' | '\\' | 0xef) == 0
}

// Returns none if an id is empty.
pub fn Names.new(cells: Cells, buffer: [u8], column: Size) -> Names? {
  if cells.rows > 0 and numbered(cells, buffer, column) is some(found) {
    return Names { count: cells.rows, spelling: :numbered(found), is_plain: is_plain(found.stem) }
  }

  spelled(cells.rows, row => cells.trimmed(buffer, row, column))
}

// Does the same for ids that the csv library has read.
pub fn Names.of(ids: [Text]) -> Names? {
  if ids.sum(id => id.size + 1) > most_bytes { return spelled(ids.size, row => ids[row].trim()) }
  (column, buffer) = Cells.of_column(ids)
  Names(column, buffer, 0)
}

inline fn spelled(count: Size, id_of: fn(Int) -> [u8]) -> Names? {
  var text = List<u8>(), ends = List.filled(count, 0)
  for row, edit end in ends {
    id = id_of(row)
    if id.is_empty() { return none }
    text.extend(id)
    end = text.size
  }

  text.grow_by(8, 0)  // `hash_of` reads whole words.
  text.shrink_to_fit()
  Names { count, is_plain: is_plain(text), spelling: :spelled(text, Integers(ends)) }
}

const digit = ascii_set("0123456789")

fn numbered(cells: Cells, buffer: [u8], column: Size) -> Numbered? {
  stem = cells.trimmed(buffer, 0, column).trim_end_chars(digit)
  if stem.size > 7 { return none }
  read_numbered<2>(cells, buffer, column, stem) else read_numbered<4>(cells, buffer, column, stem)
}

// Returns none unless each id is the stem and then digits that fit in `words` words of four.
simd fn read_numbered<words>(cells: Cells, buffer: [u8], column: Size, stem: [u8]) -> Numbered? {
  require stem.size <= 7, words <= 4

  simd512.enable()
  returns = Int(cells.has_returns(buffer, column))
  (stem_word, stem_bits) = (stem.load_le64_padded(), 8 * stem.size)
  var numbers = List.filled(cells.rows, 0), width = u32.max_value(), longest_padded: u32 = 0
  var leads = [u64(0); batch], groups = [[u32(0); batch]; words], sizes = [u32(0); batch]
  for first in 0..numbers.size by batch {
    count = min(numbers.size - first, batch)
    for k in 0..count {
      (start, end) = cells.span(first + k, column)
      leads[k] = buffer.load_le64(start)
      window = buffer[end - returns - 16..end - returns]
      for word in 0..words { groups[word][k] = window.load_le32(12 - 4 * word) }
      sizes[k] = u32.wrap(end - returns - start - stem.size)
    }

    var flaws: u32 = 0
    for k in 0..count {
      flaws |= if sizes[k] -% 1 < u32(4 * words) { 0 } else { 1 }
      width = min(width, sizes[k])
      for word in 0..words {
        before = u32(4 * word + 4) -% min(sizes[k], u32(4 * word + 4))
        digits = digits_of(groups[word][k])
          & (if before < 4 { u32.max_value() <<% Int((8 *% before) & 31) } else { 0 })
        flaws |= non_digits(digits)
        groups[word][k] = number_of(digits)
      }
    }

    edit values = numbers[first..first + count]
    var stem_flaws: u64 = 0
    for k in 0..count {
      stem_flaws |= (leads[k] & ((u64(1) << stem_bits) - 1)) ^ stem_word
      longest_padded =
        max(longest_padded, if (leads[k] >> stem_bits) & 255 == '0' { sizes[k] } else { 0 })
      var value = 0
      for word in reverse 0..words { value = 10_000 * value + Int(u16.wrap(groups[word][k])) }
      values[k] = value
    }

    if flaws != 0 or stem_flaws != 0 { return none }
  }

  if longest_padded > width { return none }
  var low = numbers[0], high = low, falls = 0
  for at in 1..numbers.size {
    (low, high) = (min(low, numbers[at]), max(high, numbers[at]))
    falls |= Int(numbers[at] <= numbers[at - 1])
  }

  Numbered { stem, width, numbers: Integers(numbers), low, high, is_rising: falls == 0 }
}

inline fn spelled_at(text: [u8], ends: Integers, row: Int) -> [u8] {
  text[(if row == 0 { 0 } else { ends.get(row - 1) })..ends.get(row)]
}

fn Names.write(self, row: Int, edit out: List<u8>) {
  match @spelling {
    :spelled(text, ends) => out.extend(spelled_at(text, ends, row))
    :numbered(ids) => {
      for byte in ids.stem { out.push(byte) }
      add_whole(edit out, ids.numbers.get(row), ids.width)
    }
  }
}

pub type Ids { pieces: List<Names>, first_rows: List<Size>, pub readonly count: Size }

pub fn Ids.new(take pieces: List<Names>) -> Ids {
  var first_rows = List<Size>(), count: Size = 0
  for names in pieces {
    first_rows.push(count)
    count += names.count
  }

  Ids { pieces, first_rows, count }
}

pub fn Ids.address(self, row: Size) -> Address {
  piece = @first_rows.partition_point(first => first <= row) - 1
  piece * piece_rows + row - @first_rows[piece]
}

// Starts to fetch what `write` needs for some rows. Each pass needs what the one before has
// fetched.
pub fn Ids.prefetch(self, addresses: [Address]) {
  for address in addresses { @pieces.prefetch(address / piece_rows) }
  for address in addresses {
    match @pieces[address / piece_rows].spelling {
      :numbered(ids) => ids.numbers.prefetch(address % piece_rows)
      :spelled(_, ends) => ends.prefetch(address % piece_rows)
    }
  }

  for address in addresses {
    match @pieces[address / piece_rows].spelling {
      :numbered(ids) => ids.stem.prefetch(0)
      :spelled(text, ends) => text.prefetch(ends.get(address % piece_rows) - 1)
    }
  }
}

// Adds a row's id to `out`.
pub fn Ids.write(self, address: Address, edit out: List<u8>) {
  @pieces[address / piece_rows].write(address % piece_rows, edit out)
}

// Returns true only if the id can be written in CSV as it is.
pub fn Ids.is_plain(self, address: Address) -> Bool { @pieces[address / piece_rows].is_plain }

pub fn Ids.text(self, address: Address) -> Text {
  var id = List<u8>()
  @write(address, edit id)
  id.into_text() else panic("a catalog is UTF-8")
}

// Returns the id of the first row that repeats an earlier one.
pub fn Ids.repeated(self) -> Text? {
  pieces = @pieces.filter_map(names => if names.spelling is :numbered(ids) {
    Run { names, ids }
  } else {
    none
  })

  has_one_stem = pieces.sum(run => run.names.count) == @count
    and pieces.all(run => run.ids.stem == pieces[0].ids.stem)
  if has_one_stem and are_plainly_distinct(pieces, @count) { return none }

  suspects = @repeated_hashes(has_one_stem)
  if suspects.is_empty() { return none }
  var seen = Set<Text>()
  for piece, names in @pieces {
    for row, hash in names.hashes(has_one_stem) {
      if not suspects.has(hash) { continue }
      id = @text(piece * piece_rows + row)
      if seen.has(id) { return id }
      seen.add(id)
    }
  }

  none
}

data Run { names: read Names, ids: read Numbered }

// Numbers that rise can't repeat, and those that are close together are quick to tick off.
fn are_plainly_distinct(runs: [Run], count: Size) -> Bool {
  var is_rising = true, low = Int.max_value(), high = -1
  for run in runs {
    is_rising = is_rising and run.ids.is_rising and run.ids.low > high
    (low, high) = (min(low, run.ids.low), max(high, run.ids.high))
  }

  if is_rising { return true }
  if high - low > 8 * count { return false }
  words = (high - low) / 64 + 1
  ticks = parallel.map(runs.chunks(runs.size.ceil_div(4)).list(), part => {
    var bits = List.filled(words, u64(0))
    for run in part {
      for row in 0..run.names.count {
        bit: Size = run.ids.numbers.get(row) - low
        bits[bit / 64] |= u64(1) << (bit % 64)
      }
    }

    bits
  })

  var distinct = 0
  for word in 0..words {
    var bits: u64 = 0
    for part in ticks { bits |= part[word] }
    distinct += bits.count_ones()
  }

  distinct == count
}

// If all of a catalog's ids have one stem, it's enough to hash their numbers.
fn Names.hashes(self, has_one_stem: Bool) -> List<u64> {
  if @spelling is :spelled(text, ends) {
    var start = 0
    return List.filled_by(@count, row => {
      end = ends.get(row)
      hash_of(text, replace(edit start, end), end)
    })
  }

  if has_one_stem and @spelling is :numbered(ids) {
    return List.filled_by(@count, row => mix(mix(u64(ids.numbers.get(row)))))
  }

  var id = List<u8>()
  List.filled_by(@count, row => {
    id.clear()
    @write(row, edit id)
    id.put_le64(0)
    hash_of(id, 0, id.size - 8)
  })
}

// Ids with equal hashes are compared in full, so a clash only costs time.
inline fn hash_of(text: [u8], start: Int, end: Int) -> u64 {
  var hash = mix(u64(end - start)), at = start
  while end - at > 8 {
    hash = mix(hash ^ text.load_le64(at))
    at += 8
  }

  mix(mix(hash ^ (text.load_le64(at) <<% (64 - 8 * (end - at)))))
}

const golden: u64 = 0x9e37_79b9_7f4a_7c15

inline fn mix(word: u64) -> u64 { (word *% golden) ^ word.mul_high(golden) }

// Hashes are dealt into buckets of about this many, so that a bucket's table stays in the cache.
const bucket_rows = 1 << 14

// The hashes of some pieces, in the order of their buckets.
data Dealt { hashes: List<u64>, starts: List<Int> }

fn Ids.repeated_hashes(self, has_one_stem: Bool) -> Set<u64> {
  buckets = @count / bucket_rows + 1
  dealt = parallel.map(@pieces.chunks(32).list(), pieces => {
    deal(pieces.map(names => names.hashes(has_one_stem)), buckets)
  })

  Set.of(parallel.filled_by(buckets, bucket => repeats_in(dealt, bucket)).flatten())
}

fn deal(lists: [List<u64>], buckets: Size) -> Dealt {
  var starts = List.filled(buckets + 1, 0)
  for list in lists {
    for hash in list { starts[Int(hash.mul_high(u64(buckets)))] += 1 }
  }

  for bucket in 1..=buckets { starts[bucket] += starts[bucket - 1] }
  var hashes = List.filled(starts[buckets], u64(0))
  for list in lists {
    for hash in list {
      edit start = starts[Int(hash.mul_high(u64(buckets)))]
      start -= 1
      hashes[start] = hash
    }
  }

  Dealt { hashes, starts }
}

// Each hash ticks one bit of a table. Only the few that find theirs ticked can be repeats.
fn repeats_in(dealt: [Dealt], bucket: Size) -> List<u64> {
  runs = dealt.map(part => part.hashes[part.starts[bucket]..part.starts[bucket + 1]])
  var ticked = [u64(0); 1 << 14], clashed = [u64(0); 1 << 14]
  for at, run in runs {
    if runs.get(at + 2) is some(later) {
      for line in 0..later.size by 8 { later.prefetch(line) }
    }

    for hash in run {
      (word, bit) = (Int(hash >> 6) % (1 << 14), u64(1) << Int(hash & 63))
      clashed[word] |= ticked[word] & bit
      ticked[word] |= bit
    }
  }

  var clashes = List<u64>()
  for run in runs {
    for hash in run {
      if (clashed[Int(hash >> 6) % (1 << 14)] >> Int(hash & 63)) & 1 == 1 { clashes.push(hash) }
    }
  }

  clashes.sort_by_int(hash => Int.wrap(hash))
  clashes.chunks_by(hash => hash).filter_map(same => same.get(1))
}
