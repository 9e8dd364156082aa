// Loads a catalog on all cores. Each core reads pieces of it into a store of its own.
import cores
import io
import parallel
import ./catalog { Invalid, Kind, Layout, Numbers, PieceReader, Source }
import ./cells { margin }
import ./ids { Ids, Names, piece_rows }

// A piece has the rows that start within this many bytes. The shortest row with an id, such as
// `a,1,1,1,1`, has 10 with its line feed. Rows without ids need no addresses.
const piece_bytes = 8 * piece_rows
type PieceBytes = Int where 1 <= it <= piece_bytes

// Keeps what's needed of the pieces that one core has read.
pub trait Store { add(edit self, piece: Size, numbers: Numbers) }

pub data Loaded<S> { stores: List<S>, ids: Ids, ends_in_line_feed: Bool }

type Worker<S> { reader: PieceReader, store: S, names: List<(Size, Names)> = [] }

fn Worker.read<S: Store>(edit self, piece: Size, buffer: [u8], first_line: Int) {
  @names.push((piece, @reader.read(buffer, first_line)))
  @store.add(piece, @reader.numbers)
}

fn finish<S>(take workers: List<Worker<S>>, ends_in_line_feed: Bool) -> Loaded<S> {
  var stores = List<S>(), names = List<(Size, Names)>()
  for worker in take workers {
    names.append(take worker.names)
    stores.push(take worker.store)
  }

  ids = Ids(in_order(names))
  if ids.repeated() is some(id) {
    fail Invalid { message: "more than one row has the id {id}" }
  }

  Loaded { stores, ids, ends_in_line_feed }
}

// Takes something for each piece, with its number.
pub fn in_order<T>(take numbered: List<(Size, T)>) -> List<T> {
  claim every one in old numbered { one.0 < result.size and identical(result[one.0], one.1) }

  numbered.sort_by_int(item => item.0)
  spec sorted = numbered
  var items = List<T>()
  for at, (number, item) in take numbered {
    invariant items.size == at and every done in 0..at {
      sorted[done].0 == done and identical(items[done], sorted[done].1)
    }

    if number != at { panic("a piece was lost or read twice") }
    items.push(item)
  }

  items
}

pub fn load<S: Store + Copy + Owned>(
  path: Path,
  kind: Kind,
  empty: S,
  piece_size: PieceBytes = piece_bytes,
) -> Loaded<S> {
  // It's opened only once, since its name may be given to another file meanwhile.
  file = io.open(path)
  before = file.stat()
  loaded = read_file(file, kind, empty, piece_size) catch e {
    // A change can look like damage.
    refuse_if_changed(file, before)
    fail e
  }

  refuse_if_changed(file, before)
  loaded
}

fn refuse_if_changed(file: io.File, before: io.Stat) {
  if before.kind is :file and file.stat() != before { fail file.error(:changed) }
}

fn read_file<S: Store + Copy + Owned>(
  file: io.File,
  kind: Kind,
  empty: S,
  piece_size: PieceBytes,
) -> Loaded<S> {
  var input = file.reader()
  ends_in_line_feed = has_line_feed(edit input)
  worker = Worker { reader: PieceReader(Layout(kind, input.read_line() else [])), store: empty }
  start = input.position()
  if input.size() is some(end) and end - start > piece_size {
    if read_at_once(file, start, end, piece_size, worker) is some(workers) {
      last = file.read_exact(end - 1, 1) else fail file.error(:changed)
      return finish(workers, last.ends_with("\n"))
    }
  }

  var stream = Stream { workers: List.filled(cores.count(), worker), piece_size, ends_in_line_feed }
  for chunk in take input { stream.add(chunk) }
  stream.finish()
}

// Looks ahead, since `read_line` doesn't say whether its line had an ending.
fn has_line_feed(edit input: io.Reader) -> Bool {
  while not input.buffered().has('\n') {
    size = input.buffered().size
    if input.fill(2 * size + 1) == size { return false }
  }

  true
}

// Hands out the numbers of a file's pieces.
type Counter { count: Size, taken: Size = 0 }

fn Counter.next(edit self) -> Size? {
  if @taken >= @count { return none }
  @taken += 1
  @taken - 1
}

fn Counter.stop(edit self) { @count = 0 }

locked port Pieces = Counter { next, stop }

// A piece's last row is expected to end within this many bytes after it.
const overhang = 4096

type Unsuitable {}

// Reads a file in several places at once, by supposing that every line feed ends a row. If one in a
// quoted cell misleads it, the piece before has a quote that isn't closed. It returns none after
// that or any other trouble, which a Stream then either gets past or reports, with its line.
fn read_at_once<S: Store + Copy + Owned>(
  file: io.File,
  start: Int,
  end: Int,
  piece_size: PieceBytes,
  blank: Worker<S>,
) -> List<Worker<S>>? {
  count = (end - start).ceil_div(piece_size)
  {
    with Pieces = Counter { count } {
      cores.map(List.filled(min(cores.count(), count), 0), _ => {
        var worker = copy blank, buffer = List.filled(piece_size + overhang + 2 * margin, u8(0))
        while Pieces.next() is some(piece) {
          {
            (from, to) = read_piece(file, start + piece * piece_size, end, piece_size, edit buffer)
            worker.read(piece, buffer[from - margin..to + margin], 0)
          } catch _ {
            Pieces.stop()
            fail Unsuitable {}
          }
        }

        worker
      })
    }
  } catch _ {
    none
  }
}

// Returns the part of the buffer that has the rows which start in the piece at an offset.
fn read_piece(
  file: io.File,
  offset: Int,
  end: Int,
  piece_size: PieceBytes,
  edit buffer: [u8],
) -> (Int, Int) {
  // The byte before the piece says whether a row starts just there.
  edit bytes = buffer[margin..].first_items(min(piece_size + overhang, end - offset + 1))
  if file.read_at(offset - 1, edit bytes) < bytes.size { fail Unsuitable {} }
  last = min(piece_size, bytes.size)
  to = if bytes[last..].find('\n') is some(at) { last + at + 1 } else { bytes.size }
  if bytes[to - 1] != '\n' and offset - 1 + to < end { fail Unsuitable {} }
  (margin + min(bytes.find_or_end('\n') + 1, to), margin + to)
}

const pieces_per_batch = 64

// Takes what follows the header line, in chunks that may end anywhere, and reads a batch of pieces
// at a time.
type Stream<S> {
  workers: List<Worker<S>>,
  piece_size: PieceBytes,
  ends_in_line_feed: Bool,  // so far, starting with the header line
  pending: List<u8> = List.filled(margin, 0),
  // This many of the pending bytes were too few for a piece in the last batch.
  left_over: Size = 0,
  next_piece: Size = 0,
  next_line: Int = 2,
}

data Piece { number: Size, start: Size, end: Size, first_line: Int }

fn Stream.add<S: Store>(edit self, chunk: [u8]) {
  @pending.extend(chunk)
  if chunk.last() is some(last) { @ends_in_line_feed = last == '\n' }

  // Waiting for twice what was left over keeps a quote that never closes from costing quadratic
  // time.
  if @pending.size >= max(@piece_size * pieces_per_batch, 2 * @left_over) {
    @read_batch(is_last: false)
  }
}

fn Stream.finish<S: Store>(take self) -> Loaded<S> {
  @read_batch(is_last: true)
  finish(take @workers, @ends_in_line_feed)
}

fn Stream.read_batch<S: Store>(edit self, is_last: Bool) {
  var pieces = List<Piece>(), start: Size = margin
  while start < @pending.size {
    size = piece_end(@pending[start..], @piece_size) else {
      if not is_last { break }
      @pending.size - start
    }

    pieces.push(Piece { number: @next_piece, start, end: start + size, first_line: @next_line })
    @next_piece += 1
    @next_line += count_of('\n', @pending[start..start + size])
    start += size
  }

  @pending.grow_by(margin, 0)
  (text, share) = (@pending[..], pieces.size.ceil_div(@workers.size))
  @workers.parallel_each((at, edit worker) => {
    for piece in pieces[min(at * share, pieces.size)..].first_items(share) {
      worker.read(piece.number, text[piece.start - margin..piece.end + margin], piece.first_line)
    }
  })

  @pending.truncate(@pending.size - margin)
  @pending.remove_range(margin, start)
  @left_over = @pending.size
}

// Returns the end of the last row that starts in the first `size` bytes. A line feed ends a row if
// an even number of quotes come before it.
fn piece_end(text: [u8], size: PieceBytes) -> Size? {
  if text.size < size { return none }
  var is_quoted = count_of('"', text[..size - 1]) % 2 == 1
  for at in size - 1..text.size {
    if text[at] == '"' { is_quoted = not is_quoted }
    if text[at] == '\n' and not is_quoted { return at + 1 }
  }

  none
}

simd fn count_of(wanted: u8, text: [u8]) -> Int { text.count(byte => byte == wanted) }

// A store that keeps every row in full.
pub type SourceLists { pieces: List<(Size, List<Source>)> }

pub fn SourceLists.new() -> SourceLists { SourceLists { pieces: [] } }

pub SourceLists is Store {
  fn add(edit self, piece: Size, numbers: Numbers) {
    rows = numbers.rows()
    @pieces.push((piece, List.filled_by(rows.size(), row => rows.source(row))))
  }
}

pub type Catalog { pub readonly sources: List<Source>, pub readonly ids: Ids }

pub fn Catalog.new(take loaded: Loaded<SourceLists>) -> Catalog {
  var numbered = List<(Size, List<Source>)>()
  for store in take loaded.stores { numbered.append(take store.pieces) }
  pieces = in_order(numbered)
  var bounds: List<Int> = [0]
  for piece in pieces { bounds.push(bounds[bounds.size - 1] + piece.size) }
  var sources =
    List.filled(loaded.ids.count, Source { ra: 0.0, dec: 0.0, error: 0.0, brightness: 0.0 })
  parallel.parts(edit sources, bounds, (piece, edit part) => part.copy_from(pieces[piece]))
  Catalog { sources, ids: take loaded.ids }
}
