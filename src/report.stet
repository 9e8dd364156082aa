// Writes the matches as CSV, after a summary in comment lines.
import csv
import parallel
import system { Stdout }
import ./digits { add_arcseconds, add_degrees, add_units }
import ./grouping { Group }
import ./ids { Address, Ids }
import ./loading { Catalog }
import ./matching { Matches }
import ./verdict { Chance, Chances, Confidence, Probability }
import ./sky

const columns: List<Text> = [
  "kind", "radio", "partner", "ra", "dec", "status", "galaxy", "separation", "probability",
  "alternatives", "alternative_probabilities", "no_galaxy", "other_pairing", "other_pairing_galaxy",
]

const rows_per_piece = 512
const pieces_per_batch = 64

pub data Report {
  matches: read Matches,
  radio: read Catalog,
  optical: read Ids,
  confidence: Confidence,
}

// While one batch of pieces is written, the other cores format the next. It stops if output is
// lost.
pub fn Report.print(self) {
  Stdout.write(@head())
  var ready = List.filled(pieces_per_batch, List<u8>())
  var next = List.filled(pieces_per_batch, List<u8>())
  for batch in 0..=@matches.groups.size.ceil_div(pieces_per_batch * rows_per_piece) {
    _ = parallel.both_complete(
      () => for piece in ready { Stdout.write(piece) },
      () => next.parallel_each(
        (at, edit piece) => @fill(edit piece, batch * pieces_per_batch + at)
      ),
    )
    if Stdout.flush() is :failed(_) { return }
    swap(edit ready, edit next)
  }
}

fn Report.head(self) -> Text {
  matches = @matches
  var text = "# radio_sources: {@radio.sources.size}\n# galaxies: {@optical.count}\n"
  text.add("# pairs: {@radio.sources.size - matches.groups.size}\n# matched: {matches.matched}\n")
  text.add("# ambiguous: {matches.groups.size - matches.matched - matches.unmatched}\n")
  text.add("# unmatched: {matches.unmatched}\n")
  text.add("# host_fraction: {matches.hosts.fraction.to_fixed(4)}\n")
  text.add("# matched_after_shift: {matches.matched_after_shift.to_fixed(2)}\n")
  rate = matches.false_match_rate().map(rate => rate.to_fixed(6)) else "undefined"
  text.add("# false_match_rate: {rate}\n")
  csv.add_exact_row(edit text, columns, ',', :lf)
  text
}

fn Report.fill(self, edit out: List<u8>, piece: Int) {
  out.clear()
  groups =
    @matches.groups[min(piece * rows_per_piece, @matches.groups.size)..].first_items(rows_per_piece)
  @matches.prefetch(groups)

  // Each step is done for all of the rows first, so that their waits for memory overlap.
  explanations = groups.map(group => @matches.chances(group))
  var galaxies = List<Address>()
  for chances in explanations {
    for chance in chances.galaxies { galaxies.push(chance.galaxy) }
  }

  @optical.prefetch(galaxies)
  for at, group in groups { @add_row(edit out, group, explanations[at]) }
}

inline fn Report.add_row(self, edit out: List<u8>, group: Group, chances: Chances) {
  (ra, dec) = @add_sources(edit out, group)
  add_degrees(edit out, ra)
  out.push(',')
  add_degrees(edit out, dec)

  status = chances.status(@confidence)
  out.push(',')
  out.extend(status.name)
  out.push(',')

  var alternatives = chances.galaxies[..]
  if status is not :unmatched and chances.galaxies.first() is some(best) {
    add_id(edit out, @optical, best.galaxy)
    add_arcseconds(edit out, sky.arcseconds_of(best.squared_chord))
    out.push(',')
    add_probability(edit out, best.probability, ',')
    alternatives = chances.galaxies[1..]
  } else {
    out.extend(",,,")
  }

  @add_alternatives(edit out, alternatives)
  add_probability(edit out, chances.no_galaxy, ',')
  add_probability(edit out, chances.other_pairing, ',')
  if chances.other_pairing > 0 and @matches.other_pairing_galaxy(group) is some(galaxy) {
    add_id(edit out, @optical, galaxy, '\n')
  } else {
    out.push('\n')
  }
}

// Adds a group's kind and ids, and returns its position: the source's own, or a pair's midpoint.
inline fn Report.add_sources(self, edit out: List<u8>, group: Group) -> (F64, F64) {
  ids = @radio.ids
  match group {
    :single(row) => {
      out.extend("single,")
      add_id(edit out, ids, ids.address(row))
      out.push(',')
      (@radio.sources[row].ra, @radio.sources[row].dec)
    }
    :pair(first, second, link) => {
      out.extend("pair,")
      add_id(edit out, ids, ids.address(first))
      add_id(edit out, ids, ids.address(second))
      (@matches.links[link].midpoint.ra, @matches.links[link].midpoint.dec)
    }
  }
}

// A list is a row of CSV itself, with semicolons, so that an id may contain anything.
inline fn Report.add_alternatives(self, edit out: List<u8>, alternatives: [Chance]) {
  if alternatives.is_empty() { return out.extend(",,") }
  if alternatives.all(chance => @optical.is_plain(chance.galaxy)) {
    for chance in alternatives { add_id(edit out, @optical, chance.galaxy, ';') }
    out[out.size - 1] = ','
  } else {
    var list = ""
    csv.add_exact_row(edit list, alternatives.map(chance => @optical.text(chance.galaxy)), ';', :lf)
    add_cell(edit out, list[..list.size - 1], ',')
  }

  for chance in alternatives { add_probability(edit out, chance.probability, ';') }
  out[out.size - 1] = ','
}

fn add_id(edit out: List<u8>, ids: Ids, address: Address, end: u8 = ',') {
  if not ids.is_plain(address) { return add_cell(edit out, ids.text(address), end) }
  ids.write(address, edit out)
  out.push(end)
}

// The library quotes a row's only cell in more cases, so this gives it an empty one too.
fn add_cell(edit out: List<u8>, take cell: Text, end: u8) {
  var row = ""
  csv.add_exact_row(edit row, [cell, ""], ',', :lf)
  out.extend(row[..row.size - 2])
  out.push(end)
}

inline fn add_probability(edit out: List<u8>, probability: Probability, end: u8) {
  add_units<4>(edit out, probability.units)
  out.push(end)
}
