// Writes the matches as CSV, after a summary in comment lines.
import csv
import parallel
import ./ids { Ids }
import ./loading { Catalog }
import ./matching { Entry, Matches }
import ./verdict { Confidence, Status }
import ./sky

const columns: List<Text> = [
  "kind", "radio", "partner", "ra", "dec", "status", "galaxy", "separation", "probability",
  "alternatives", "alternative_probabilities", "no_galaxy", "other_pairing", "other_pairing_galaxy",
]

const rows_per_piece = 4096

// Returns the output in pieces, which are formatted on all cores.
pub fn pieces(
  matches: Matches,
  radio: Catalog,
  optical: Ids,
  confidence: Confidence,
) -> List<Text> {
  var head = summary(matches, radio, optical, confidence)
  csv.add_exact_row(edit head, columns, ',', :lf)
  var texts: List<Text> = [head]
  texts.append(parallel.map(matches.entries.chunks(rows_per_piece).list(), entries => {
    var text = ""
    for entry in entries {
      csv.add_exact_row(edit text, cells(entry, radio, optical, confidence), ',', :lf)
    }

    text
  }))

  texts
}

fn summary(matches: Matches, radio: Catalog, optical: Ids, confidence: Confidence) -> Text {
  var text = "# radio_sources: {radio.sources.size}\n# galaxies: {optical.count}\n"
  text.add("# pairs: {matches.entries.count(entry => entry.group is :pair(_, _, _))}\n")
  for status in Status.all {
    count = matches.entries.count(entry => entry.chances.status(confidence) == status)
    text.add("# {status.name}: {count}\n")
  }

  text.add("# host_fraction: {matches.host_fraction.to_fixed(4)}\n")
  text.add("# matched_after_shift: {matches.matched_after_shift.to_fixed(2)}\n")
  rate = matches.false_match_rate().map(rate => rate.to_fixed(6)) else "undefined"
  text.add("# false_match_rate: {rate}\n")
  text
}

fn cells(entry: Entry, radio: Catalog, optical: Ids, confidence: Confidence) -> List<Text> {
  chances = entry.chances
  status = chances.status(confidence)
  var row: List<Text> = match entry.group {
    :single(only) => ["single", radio.id(only), ""]
    :pair(first, second, _) => ["pair", radio.id(first), radio.id(second)]
  }

  row.append([degrees(entry.point.ra), degrees(entry.point.dec), status.name])

  var alternatives = chances.galaxies[..]
  if status is not :unmatched and chances.galaxies.first() is some(best) {
    separation = sky.arcseconds_of(best.squared_chord)
    row.append([optical.text(best.galaxy), separation.to_fixed(3), "{best.probability}"])
    alternatives = chances.galaxies[1..]
  } else {
    row.append(["", "", ""])
  }

  row.push(list_cell(alternatives.map(chance => "{optical.text(chance.galaxy)}")))
  row.push(list_cell(alternatives.map(chance => "{chance.probability}")))
  row.append(["{chances.no_galaxy}", "{chances.other_pairing}"])
  if entry.other_pairing_galaxy is some(galaxy) and chances.other_pairing > 0 {
    row.push(optical.text(galaxy))
  } else {
    row.push("")
  }

  row
}

// Rounding first keeps a midpoint on the equator from being written as -0.
fn degrees(angle: F64) -> Text { angle.round_to(7).to_fixed(7) }

// A list is a row of CSV itself, with semicolons, so that an id may contain anything.
fn list_cell(items: [Text]) -> Text {
  var cell = ""
  if items.is_empty() { return cell }
  csv.add_exact_row(edit cell, items, ';', :lf)
  _ = cell.pop()
  cell
}
