// Spells out how a run should end, to the last byte, so that a test needn't.
import csv
import server/scenarios { CommandResult }
import ../main { Files }
import ../plain
import ../settings { Settings }

const column_names = "kind,radio,partner,ra,dec,status,galaxy,separation,probability,alternatives,"
  + "alternative_probabilities,no_galaxy,other_pairing,other_pairing_galaxy\n"

pub const emptier_sky =
  "warning: shifted sources land in emptier sky, so the false match rate may be too low\n"

pub fn cut_short(name: Str) -> Text {
  "skymatch: warning: {name} doesn't end in a line feed, so it may have been cut short\n"
}

// Returns how a run ends if it prints no matches, and just this message.
pub fn refusal(exit_code: Int, message: Str) -> CommandResult {
  CommandResult { exit_code, stderr: "skymatch: {message}\n" }
}

pub type Mean = Decimal(2)
pub type Fraction = Decimal(4)
pub type Rate = Decimal(6)

// The totals that can't be counted from a run's files and rows. Most are 0 in a small catalog.
pub data OtherTotals {
  host_fraction: Fraction,
  matched_after_shift: Mean = 0,
  false_match_rate: Rate = 0,  // It's undefined if no row is matched.
  bystanders: Int = 0,
  bystanders_after_shift: Mean = 0,
  covered: Covered? = none,  // for a run with an outline
  warns_of_emptier_sky: Bool = false,
}

pub data Covered { galaxies: Int, sources: Int, after_shift: Mean }

// Returns how a run on some files ends if it prints these rows and totals.
pub fn answer(files: Files, rows: Str, totals: OtherTotals) -> CommandResult {
  cells = cells_of(rows)
  statuses = cells.map(row => row[5])
  var lines: List<Text> = [
    "radio_sources: {cells_of(files.radio).size - 1}",
    "galaxies: {cells_of(files.optical).size - 1}",
    "pairs: {cells.count(row => row[0] == "pair")}",
  ]
  for status in ["matched", "ambiguous", "unmatched", "uncovered"] {
    if status == "uncovered" and totals.covered is none { continue }
    lines.push("{status}: {statuses.count(one => one == status)}")
  }

  rate: Text = if statuses.has("matched") { "{totals.false_match_rate}" } else { "undefined" }
  lines.append([
    "host_fraction: {totals.host_fraction}",
    "matched_after_shift: {totals.matched_after_shift}",
    "false_match_rate: {rate}",
    "bystanders: {totals.bystanders}",
    "bystanders_after_shift: {totals.bystanders_after_shift}",
  ])
  if totals.covered is some(covered) {
    lines.append([
      "covered_galaxies: {covered.galaxies}",
      "covered_sources: {covered.sources}",
      "covered_after_shift: {covered.after_shift}",
    ])
  }

  var head = lines.map(line => "# {line}\n").join("")
  if totals.warns_of_emptier_sky { head.add("# {emptier_sky}") }
  success(files, head + column_names + rows)
}

fn cells_of(text: Str) -> List<List<Text>> {
  csv.rows(text, ',') catch e { panic("{e}") }
}

// Returns how the plain version says that a run on sound files should end.
pub fn plain_result(files: Files, settings: Settings = Settings {}) -> CommandResult {
  shapes = plain.shapes_of(files.coverage, files.mask)
  success(files, plain.output(files.radio, files.optical, settings, shapes))
}

// Standard error names each file that lacks its last line feed, and repeats any other warning.
fn success(files: Files, stdout: Str) -> CommandResult {
  var stderr = ""
  if not files.radio.ends_with("\n") { stderr.add(cut_short("r")) }
  if files.coverage is some(text) and not text.ends_with("\n") { stderr.add(cut_short("c")) }
  if files.mask is some(text) and not text.ends_with("\n") { stderr.add(cut_short("m")) }
  if not files.optical.ends_with("\n") { stderr.add(cut_short("o")) }
  if stdout.contains("\n# {emptier_sky}") { stderr.add("skymatch: {emptier_sky}") }
  CommandResult { stdout, stderr }
}
