// Writes the matches as CSV, after a summary in comment lines.
import csv
import io
import parallel
import system { Stdout }
import ./digits { add_arcseconds, add_degrees, add_units }
import ./grouping { Group }
import ./ids { Address, Ids }
import ./loading { Catalog }
import ./matching { Matches }
import ./settings { Settings }
import ./totals { Totals }
import ./verdict { Chance, Chances, Probability }
import ./sky

const columns: List<Text> = [
  "kind", "radio", "partner", "ra", "dec", "status", "galaxy", "separation", "probability",
  "alternatives", "alternative_probabilities", "no_galaxy", "other_pairing", "other_pairing_galaxy",
]

const rows_per_piece = 512
const pieces_per_batch = 64

pub data Report {
  matches: read Matches,
  totals: Totals,
  radio: read Catalog,
  optical: read Ids,
  settings: Settings,
  has_outline: Bool,  // Without one, the totals about coverage are left out.
}

// It stops if output is lost.
pub fn Report.print(self) {
  var printer = Printer {}
  @print_with(edit printer)
}

// A proof can't follow what's written beside a parallel loop, so this remembers it.
type Printer { written: ProofOnly<List<u8>> = proof_only([]), has_lost_output: Bool = false }

fn Printer.write(edit self, bytes: [u8]) {
  claim io.printed() == bytes and @written == old @written + bytes
  claim @has_lost_output == old @has_lost_output

  Stdout.write(bytes)
  @written = proof_only(@written + bytes)
}

fn Printer.write_all(edit self, pieces: [List<u8>]) {
  claim @written == old @written + pieces.flat_map(piece => piece)

  for piece in pieces { @write(piece) }
}

fn Printer.flush(edit self) {
  claim @has_lost_output == Stdout.flush returned :failed(_) and @written == old @written

  @has_lost_output = Stdout.flush() is :failed(_)
}

// While one batch of pieces is written, the other cores format the next.
fn Report.print_with(self, edit printer: Printer) {
  // It writes the head, then each group's row once and in order, and nothing else.
  claim printer.has_lost_output
    or printer.written == old printer.written + @head().bytes + @rows(@matches.groups)
  claim never uses Stdout except [Printer.write, Printer.flush]

  printer.write(@head())
  spec start = printer.written
  var ready = List.filled(pieces_per_batch, List<u8>())
  var next = List.filled(pieces_per_batch, List<u8>())
  batches = @matches.groups.size.ceil_div(pieces_per_batch * rows_per_piece)
  for batch in 0..batches + 1 {
    invariant printer.written == start + @rows_between(0, max(batch - 1, 0) * pieces_per_batch)
    invariant printer.written + ready.flat_map(piece => piece)
      == start + @rows_between(0, batch * pieces_per_batch)

    _ = parallel.both_complete(
      () => printer.write_all(ready),
      () => @fill_all(edit next, batch * pieces_per_batch),
    )
    printer.flush()
    if printer.has_lost_output { return }
    swap(edit ready, edit next)
  }
}

spec fn Report.rows(self, groups: [Group]) -> [u8] { groups.flat_map(group => @row(group) else []) }

// The rows of the pieces from `first` up to `end`.
spec fn Report.rows_between(self, first: Int, end: Int) -> [u8] {
  require 0 <= first <= end

  groups = @matches.groups
  @rows(groups[min(first * rows_per_piece, groups.size)..min(end * rows_per_piece, groups.size)])
}

proof fn pieces_join(report: Report, first: Int, middle: Int, end: Int) {
  require 0 <= first <= middle <= end
  claim report.rows_between(first, middle) + report.rows_between(middle, end)
    == report.rows_between(first, end)
}

// This is for claims, to which it's none if the call doesn't return.
fn Report.row(self, group: Group) -> List<u8>? {
  var row = List<u8>()
  @add_row(edit row, group, @matches.chances(group))
  row
}

fn Report.fill_all(self, edit pieces: [List<u8>], first: Size) {
  claim pieces.flat_map(piece => piece) == @rows_between(first, first + pieces.size)

  pieces.parallel_each((at, edit piece) => {
    invariant pieces[..at].flat_map(one => one) == @rows_between(first, first + at)

    @fill(edit piece, first + at)
    proof pieces_join(self, first, first + at, first + at + 1)
  })
}

fn Report.head(self) -> Text {
  (totals, statuses) = (@totals, @totals.statuses)
  var text = "# radio_sources: {@radio.sources.size}\n# galaxies: {@optical.count}\n"
  text.add("# pairs: {totals.pairs}\n")
  text.add("# matched: {statuses.matched}\n")
  text.add("# ambiguous: {statuses.ambiguous}\n")
  text.add("# unmatched: {statuses.unmatched}\n")
  if @has_outline { text.add("# uncovered: {statuses.uncovered}\n") }
  text.add("# host_fraction: {totals.host_fraction.to_fixed(4)}\n")
  text.add("# matched_after_shift: {totals.matched_after_shift().to_fixed(2)}\n")
  rate = totals.false_match_rate().map(rate => rate.to_fixed(6)) else "undefined"
  text.add("# false_match_rate: {rate}\n")
  text.add("# bystanders: {totals.bystanders.real}\n")
  text.add("# bystanders_after_shift: {totals.bystanders.mean_after_shift().to_fixed(2)}\n")
  if @has_outline {
    text.add("# covered_galaxies: {totals.covered_galaxies}\n")
    text.add("# covered_sources: {totals.covered_sources.real}\n")
    text.add("# covered_after_shift: {totals.covered_sources.mean_after_shift().to_fixed(2)}\n")
  }

  if totals.warning() is some(warning) { text.add("# warning: {warning}\n") }
  csv.add_exact_row(edit text, columns, ',', :lf)
  text
}

fn Report.fill(self, edit out: List<u8>, piece: Size) {
  claim out == @rows_between(piece, piece + 1)

  start = min(piece * rows_per_piece, @matches.groups.size)
  groups = @matches.groups[start..].first_items(rows_per_piece)
  @format(edit out, groups)
}

fn Report.format(self, edit out: List<u8>, groups: [Group]) {
  claim out == @rows(groups)

  out.clear()
  @matches.prefetch(groups)

  // Each step is done for all of the rows first, so that their waits for memory overlap.
  explanations = groups.map(group => @matches.chances(group))
  var galaxies = List<Address>()
  for chances in explanations {
    for chance in chances.galaxies { galaxies.push(chance.galaxy) }
  }

  @optical.prefetch(galaxies)
  var row = List<u8>()
  for at, group in groups {
    invariant out == @rows(groups[..at])

    row.clear()
    @add_row(edit row, group, explanations[at])
    prove @row(group) == row
    out.extend(row)
  }
}

fn Report.add_row(self, edit out: List<u8>, group: Group, chances: Chances) {
  (ra, dec) = @add_sources(edit out, group)
  add_degrees(edit out, ra)
  out.push(',')
  add_degrees(edit out, dec)

  status = @matches.status(group, chances, @settings)
  out.push(',')
  out.extend(status.name)
  out.push(',')

  var alternatives = chances.galaxies[..]
  if status is not :unmatched and chances.galaxies.first() is some(best) {
    add_id(edit out, @optical, best.galaxy)
    add_arcseconds(edit out, sky.arcseconds_of(best.squared_chord))
    out.push(',')
    add_probability(edit out, best.probability, ',')
    alternatives = chances.galaxies[1..]
  } else {
    out.extend(",,,")
  }

  @add_alternatives(edit out, alternatives)
  if status is :uncovered {
    out.push(',')
  } else {
    add_probability(edit out, chances.no_galaxy, ',')
  }

  add_probability(edit out, chances.other_pairing, ',')
  if chances.other_pairing > 0 and @matches.other_pairing_galaxy(group) is some(galaxy) {
    add_id(edit out, @optical, galaxy, '\n')
  } else {
    out.push('\n')
  }
}

// Adds a group's kind and ids, and returns its position: the source's own, or a pair's midpoint.
inline fn Report.add_sources(self, edit out: List<u8>, group: Group) -> (F64, F64) {
  // A row names its own group's sources. Quoting an id is only tested.
  claim match group {
    :single(row) => if @has_plain_id(row) {
      out == old out + "single,".bytes + @id(row) + ",,".bytes
    }
    :pair(first, second, _) => if @has_plain_id(first) and @has_plain_id(second) {
      out == old out + "pair,".bytes + @id(first) + [','] + @id(second) + [',']
    }
  }

  ids = @radio.ids
  match group {
    :single(row) => {
      out.extend("single,")
      add_id(edit out, ids, ids.address(row))
      out.push(',')
      (@radio.sources[row].ra, @radio.sources[row].dec)
    }
    :pair(first, second, link) => {
      out.extend("pair,")
      add_id(edit out, ids, ids.address(first))
      add_id(edit out, ids, ids.address(second))
      (@matches.links[link].midpoint.ra, @matches.links[link].midpoint.dec)
    }
  }
}

spec fn Report.has_plain_id(self, row: Size) -> Bool {
  row < @radio.ids.count and @radio.ids.is_plain(@radio.ids.address(row))
}

spec fn Report.id(self, row: Size) -> [u8] {
  if row < @radio.ids.count { @radio.ids.id(@radio.ids.address(row)) } else { [] }
}

// A list is a row of CSV itself, with semicolons, so that an id may contain anything.
inline fn Report.add_alternatives(self, edit out: List<u8>, alternatives: [Chance]) {
  if alternatives.is_empty() { return out.extend(",,") }
  if alternatives.all(chance => @optical.is_plain(chance.galaxy)) {
    for chance in alternatives { add_id(edit out, @optical, chance.galaxy, ';') }
    out[out.size - 1] = ','
  } else {
    var list = ""
    csv.add_exact_row(edit list, alternatives.map(chance => @optical.text(chance.galaxy)), ';', :lf)
    add_cell(edit out, list[..list.size - 1], ',')
  }

  for chance in alternatives { add_probability(edit out, chance.probability, ';') }
  out[out.size - 1] = ','
}

fn add_id(edit out: List<u8>, ids: Ids, address: Address, end: u8 = ',') {
  claim if ids.is_plain(address) { out == old out + ids.id(address) + [end] }

  if not ids.is_plain(address) { return add_cell(edit out, ids.text(address), end) }
  ids.write(address, edit out)
  out.push(end)
}

// The library quotes a row's only cell in more cases, so this gives it an empty one too.
fn add_cell(edit out: List<u8>, take cell: Text, end: u8) {
  var row = ""
  csv.add_exact_row(edit row, [cell, ""], ',', :lf)
  out.extend(row[..row.size - 2])
  out.push(end)
}

inline fn add_probability(edit out: List<u8>, probability: Probability, end: u8) {
  add_units<4>(edit out, probability.units)
  out.push(end)
}
