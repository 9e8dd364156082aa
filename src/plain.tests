// The whole program, written plainly: it reads a row at a time, compares every source with every
// galaxy, and weighs everything in full. The real one has to print exactly the same.
//
// Apart from the basic geometry in sky.stet, this shares no code with the program. Keep it that
// way.
import csv
import math { tau }
import parallel
import ./settings { Settings }
import ./sky { Heading, Point }
import ./verdict { Fraction }

pub data Row { id: Text, point: Point, error: F64, brightness: F64 }

fn Row.variance(self) -> F64 { sky.radians(@error).powi(2) }

// Reads each row from the names of the columns and its cells. The text has to be a sound catalog.
// One with no rows may stop at the CR after its names.
fn read_each<T: Owned>(text: Str, read_row: fn([Text], [Text]) -> T) -> List<T> {
  lines = csv.rows(text.trim_suffix("\r"), ',') catch e { panic("{e}") }
  names = lines[0].map(name => name.trim().lower_ascii())
  lines[1..].map(cells => read_row(names, cells))
}

pub fn rows_of(text: Str, brightness_column: Str) -> List<Row> {
  read_each(text, (names, cells) => Row {
    id: cell(names, cells, "id"),
    point: Point(number(names, cells, "ra"), number(names, cells, "dec")),
    error: number(names, cells, "error"),
    brightness: number(names, cells, brightness_column),
  })
}

fn cell(names: [Text], cells: [Text], wanted: Str) -> Text {
  cells[names.find_where(name => name == wanted) else panic("no {wanted}")].trim()
}

fn number(names: [Text], cells: [Text], wanted: Str) -> F64 {
  cell(names, cells, wanted).to_float() else panic("not a number")
}

fn toward(x: F64, y: F64, z: F64) -> Point {
  Point(y.atan2(x).to_degrees().floor_mod(360.0), z.atan2(x.hypot(y)).to_degrees())
}

pub fn moved(from: Point, heading: Heading, distance: F64) -> Point {
  moved_along(from, heading.northward, heading.eastward, distance)
}

fn moved_along(from: Point, northward: F64, eastward: F64, distance: F64) -> Point {
  (longitude, angle) = (from.ra.to_radians(), sky.radians(distance))
  (stay, north, east) = (angle.cos(), northward * angle.sin(), eastward * angle.sin())
  toward(
    stay * from.x - north * from.z * longitude.cos() - east * longitude.sin(),
    stay * from.y - north * from.z * longitude.sin() + east * longitude.cos(),
    stay * from.z + north * from.x.hypot(from.y),
  )
}

pub data Bounds { ra_min: F64, ra_max: F64, dec_min: F64, dec_max: F64 }

fn Bounds.has(self, point: Point) -> Bool {
  if not (@dec_min <= point.dec <= @dec_max) { return false }
  if point.dec.abs() == 90.0 { return true }
  if point.ra == 0.0 or point.ra == 360.0 { @spans(0.0) or @spans(360.0) } else { @spans(point.ra) }
}

fn Bounds.spans(self, ra: F64) -> Bool {
  if @ra_min > @ra_max { ra >= @ra_min or ra <= @ra_max } else { @ra_min <= ra <= @ra_max }
}

pub data Circle { center: Point, radius: F64 }

// The chords to a point and to its opposite give the angle precisely at any size.
fn Circle.has(self, point: Point) -> Bool {
  far = @center.squared_chord_to(-point.x, -point.y, -point.z)
  2.0 * @center.squared_chord(point).sqrt().atan2(far.sqrt()) <= sky.radians(@radius + 1e-9)
}

// The rows of --coverage and --mask, if those are given.
pub data Shapes { boxes: List<Bounds>? = none, circles: List<Circle>? = none }

pub fn shapes_of(coverage: Text?, mask: Text?) -> Shapes {
  Shapes {
    boxes: coverage.map(text => read_each(text, (names, cells) => Bounds {
      ra_min: number(names, cells, "ra_min"),
      ra_max: number(names, cells, "ra_max"),
      dec_min: number(names, cells, "dec_min"),
      dec_max: number(names, cells, "dec_max"),
    })),
    circles: mask.map(text => read_each(text, (names, cells) => Circle {
      center: Point(number(names, cells, "ra"), number(names, cells, "dec")),
      radius: number(names, cells, "radius"),
    })),
  }
}

pub fn Shapes.cover(self, point: Point) -> Bool {
  if @boxes is some(boxes) and not boxes.any(box => box.has(point)) { return false }
  not (@circles is some(circles) and circles.any(circle => circle.has(point)))
}

fn Shapes.covered_share(self, center: Point, radius: F64) -> F64 {
  if not @are_given() { return 1.0 }
  var points: List<Point> = [center]
  for (count, sevenths) in [(8, 2.0), (16, 4.0), (24, 6.0)] {
    for at in 0..count {
      bearing = tau * F64(at) / F64(count)
      points.push(moved_along(center, bearing.cos(), bearing.sin(), radius * sevenths / 7.0))
    }
  }

  F64(points.count(point => @cover(point))) / 49.0
}

fn Shapes.are_given(self) -> Bool { @boxes is not none or @circles is not none }

pub data Candidate { galaxy: Int, squared_chord: F64, bin: Int, closeness: F64 }

fn bin_of(magnitude: F64) -> Int {
  (2.0 * (magnitude + 30.0)).floor().to_int() else panic("NaN")
}

// It has only the covered galaxies.
data Model { optical: [Row], settings: Settings, shapes: read Shapes }

fn Model.frame_variance(self) -> F64 { sky.radians(@settings.systematic).powi(2) }

fn Model.candidates(self, point: Point, target_variance: F64) -> List<Candidate> {
  if not @shapes.cover(point) { return [] }
  field = max(sky.squared_chord_of(@settings.field), 400.0 * target_variance)
  var found = List<Candidate>(), neighbors = 0
  for galaxy, row in @optical {
    squared_chord = point.squared_chord(row.point)
    variance = target_variance + row.variance()
    if squared_chord <= field { neighbors += 1 }
    if squared_chord > 25.0 * variance { continue }
    closeness = (-squared_chord / (2.0 * variance)).exp() / (tau * variance)
    found.push(Candidate { galaxy, squared_chord, bin: bin_of(row.brightness), closeness })
  }

  if found.is_empty() { return found }
  share = @shapes.covered_share(point, sky.arcseconds_of(field))
  density = F64(max(neighbors, 1)) / sky.area_within(field) / share
  for edit candidate in found { candidate.closeness /= density }
  found
}

fn Model.singles(self, radio: [Row]) -> List<List<Candidate>> {
  radio.map(row => @candidates(row.point, row.variance() + @frame_variance()))
}

// A galaxy that's just 30 arcseconds away counts, however its distance is rounded.
fn Model.bystanders(self, radio: [Row], singles: [List<Candidate>]) -> Int {
  edge = sky.squared_chord_of(30.000_000_001)
  var count = 0
  for at, source in radio {
    if not @shapes.cover(source.point) { continue }
    for galaxy, row in @optical {
      is_near = source.point.squared_chord(row.point) <= edge
      if is_near and not singles[at].any(candidate => candidate.galaxy == galaxy) { count += 1 }
    }
  }

  count
}

pub type PerBin = [F64; 261]
pub data Hosts { fraction: F64, preference: PerBin }

fn Hosts.weight(self, candidate: Candidate) -> F64 {
  @fraction * @preference[candidate.bin] * candidate.closeness
}

fn Hosts.absent(self) -> F64 { 1.0 - @fraction }

fn Hosts.present(self, candidates: [Candidate]) -> F64 {
  var total = 0.0
  for candidate in candidates { total += @weight(candidate) }
  total
}

fn Hosts.total(self, candidates: [Candidate]) -> F64 { @absent() + @present(candidates) }

// Returns the half-magnitude bins in each class, and its share of the galaxies.
fn joined_classes(optical: [Row]) -> List<(List<Int>, F64)> {
  own = optical.map(row => bin_of(row.brightness))
  var joined = List<List<Int>>(), open = List<Int>(), held = 0
  for bin in 0..261 {
    open.push(bin)
    held += own.count(one => one == bin)
    if 100 * held < own.size { continue }
    joined.push(open.take())
    held = 0
  }

  joined[joined.size - 1].append(open)
  joined.map(bins => {
    (bins, added(0.0, own.filter(one => bins.has(one)).map(_ => 1.0 / F64(own.size))))
  })
}

pub fn learn(optical: [Row], lists: [List<Candidate>]) -> Hosts {
  shares = joined_classes(optical)
  var hosts = hosts_from(shares, [0.0; 261], 0)
  for _ in 0..20 {
    expected = parallel.fold(
      lists.size,
      16,
      [0.0; 261],
      (edit counts, row) => {
        total = hosts.total(lists[row])
        for candidate in lists[row] { counts[candidate.bin] += hosts.weight(candidate) / total }
      },
      (edit counts, take part) => {
        for bin in 0..261 { counts[bin] += part[bin] }
      },
    )
    hosts = hosts_from(shares, expected, lists.size)
  }

  hosts
}

fn hosts_from(shares: [(List<Int>, F64)], counts: PerBin, group_count: Int) -> Hosts {
  var host_count = 0.0, preference = [0.0; 261], brighter = 0.0
  for count in counts { host_count += count }
  for (bins, share) in shares {
    if share == 0.0 { continue }
    guess = (brighter + share).sqrt() - brighter.sqrt()
    count = added(0.0, bins.map(bin => counts[bin]))
    for bin in bins {
      preference[bin] = (count + 50.0 * guess) / (host_count + 50.0) / share
    }

    brighter += share
  }

  Hosts { fraction: (host_count + 50.0 * 0.7) / (F64(group_count) + 50.0), preference }
}

data Link { first: Int, second: Int, midpoint: Point, candidates: List<Candidate>, odds: F64 }

// Sources at just the ratio or the span are within it, however their numbers were rounded.
fn Model.is_similar(self, a: Row, b: Row, squared_chord: F64) -> Bool {
  (faint, bright) = (min(a.brightness, b.brightness), max(a.brightness, b.brightness))
  a.point.squared_chord(b.point) <= squared_chord
    and bright <= @settings.pair_ratio * (faint + 5e-324) * 1.000_000_000_1
}

fn Model.links(self, radio: [Row], singles: [List<Candidate>], hosts: Hosts) -> List<Link> {
  var links = List<Link>()
  if @settings.pair_span == 0.0 { return links }
  longest = sky.squared_chord_of(@settings.pair_span + 1e-7)
  for first in 0..radio.size {
    for second in first + 1..radio.size {
      if not @is_similar(radio[first], radio[second], longest) { continue }
      (bright, faint) = if radio[first].brightness > radio[second].brightness {
        (first, second)
      } else {
        (second, first)
      }

      (a, b) = (radio[bright], radio[faint])
      squared_span = a.point.squared_chord(b.point)
      midpoint = toward(a.point.x + b.point.x, a.point.y + b.point.y, a.point.z + b.point.z)
      if not @shapes.cover(midpoint) { continue }
      variance =
        (a.variance() + b.variance()) / 4.0 + 0.05 * 0.05 * squared_span + @frame_variance()
      candidates = @candidates(midpoint, variance)
      if 4.0 * hosts.present(candidates) < hosts.absent() { continue }

      field = max(100.0 * sky.squared_chord_of(@settings.pair_span), longest)
      density = F64(radio.count(other => @is_similar(a, other, field)) - 1) / sky.area_within(field)
      error = (a.variance() + b.variance() + @frame_variance()).sqrt()
      partner =
        1.0 / (tau * max(squared_span.sqrt(), error) * max(sky.radians(@settings.pair_span), error))
      apart = if @shapes.cover(a.point) and @shapes.cover(b.point) {
        weight_apart(singles[bright], singles[faint], hosts)
      } else {
        @weight_alone(a, singles[bright], hosts) * @weight_alone(b, singles[faint], hosts)
      }

      odds = 0.1 * partner / density * hosts.total(candidates) / apart
      links.push(Link { first, second, midpoint, candidates, odds })
    }
  }

  links
}

fn Model.weight_alone(self, source: Row, candidates: [Candidate], hosts: Hosts) -> F64 {
  if @shapes.cover(source.point) { hosts.total(candidates) } else { 1.0 }
}

fn weight_apart(a: [Candidate], b: [Candidate], hosts: Hosts) -> F64 {
  var total = hosts.absent() * hosts.total(b)
  for candidate in a {
    shared = hosts.present(b.filter(other => other.galaxy == candidate.galaxy))
    total += hosts.weight(candidate) * max(hosts.total(b) - shared, hosts.absent())
  }

  total
}

// A row of the output. Its rivals' odds add up to `against`, and the best has these candidates.
data Entry {
  rows: List<Int>,
  point: Point,
  candidates: List<Candidate>,
  against: F64 = 0.0,
  best_rival: List<Candidate> = [],
}

// For each source, the other source and the odds of each of its links.
type Partners = List<List<(Int, F64)>>

// Returns the odds of each link of the last source on a path, against its being single, if the rest
// of the path weren't there. grouping.tests compares this rule with trying every pairing.
fn link_odds(
  partners: Partners,
  path: [Int],
  steps: Int = 15_625,
  influence: F64 = 1.0,
  errs_high: Bool = true,
) -> List<F64> {
  own = partners[path[path.size - 1]]
  own.map(((other, odds)) => {
    (share, weaker) = (steps / own.size, influence * min(odds, 1.0))
    if path.has(other) { return 0.0 }
    if share < partners[other].size or weaker < 1e-7 {
      return if errs_high { odds } else { 0.0 }
    }

    odds / (1.0 + added(0.0, link_odds(partners, path + [other], share, weaker, not errs_high)))
  })
}

fn added(start: F64, terms: [F64]) -> F64 {
  var total = start
  for term in terms { total += term }
  total
}

fn single_entry(
  row: Int,
  point: Point,
  candidates: [Candidate],
  links: [Link],
  partners: Partners,
) -> Entry {
  odds = link_odds(partners, [row])
  var entry = Entry { rows: [row], point, candidates, against: added(0.0, odds) }
  if odds.find_max_by(one => one) is some(best) {
    entry.best_rival =
      links.filter(link => link.first == row or link.second == row)[best].candidates
  }

  entry
}

fn pair_entry(pair: Link, apart: [Candidate], links: [Link], partners: Partners) -> Entry {
  var against = F64.infinity(), rivals = List<(F64, Int, Int)>()
  for (row, partner) in [(pair.first, pair.second), (pair.second, pair.first)] {
    single = (1.0 + added(0.0, link_odds(partners, [row, partner]))) / pair.odds
    var total = single
    for at, odds in link_odds(partners, [row]) {
      other = partners[row][at].0
      if other == partner { continue }
      total += single * odds
      rivals.push((-single * odds, min(row, other), max(row, other)))
    }

    against = min(against, total)
  }

  var best_rival = apart.list()
  if rivals.min_by(rival => rival) is some((odds, first, second)) and -odds > 1.0 / pair.odds {
    best_rival = links.filter(link => link.first == first and link.second == second)[0].candidates
  }

  rows: List<Int> = [pair.first, pair.second]
  Entry { rows, point: pair.midpoint, candidates: pair.candidates, against, best_rival }
}

fn Model.entries(self, radio: [Row], singles: [List<Candidate>], hosts: Hosts) -> List<Entry> {
  links = @links(radio, singles, hosts)
  var partners: Partners = List.filled(radio.size, [])
  for link in links {
    partners[link.first].push((link.second, link.odds))
    partners[link.second].push((link.first, link.odds))
  }

  var entries = List<Entry>()
  for link in links.sorted_by(link => -link.odds) {
    is_taken = entries.any(entry => entry.rows.has(link.first) or entry.rows.has(link.second))
    if is_taken or not (link.odds > 1.0) { continue }
    entries.push(pair_entry(link, singles[link.first] + singles[link.second], links, partners))
  }

  for row, source in radio {
    if entries.any(entry => entry.rows.has(row)) { continue }
    entries.push(single_entry(row, source.point, singles[row], links, partners))
  }

  entries.sorted_by(entry => entry.rows[0])
}

fn rounded_down(probability: F64) -> Fraction {
  Fraction.units((probability * 10_000.0).floor().to_int(0, 10_000) else panic("not a probability"))
}

fn Entry.probability(self, weight: F64, hosts: Hosts) -> Fraction {
  rounded_down(1.0 / (1.0 + @against) / hosts.total(@candidates) * weight)
}

fn Model.status(self, entry: Entry, hosts: Hosts) -> Text {
  if not @shapes.cover(entry.point) { return "uncovered" }
  if entry.candidates.any(
    one => entry.probability(hosts.weight(one), hosts) >= @settings.confidence
  ) {
    return "matched"
  }

  if entry.probability(hosts.absent(), hosts) >= @settings.confidence {
    "unmatched"
  } else if @settings.accept_within is some(limit) and entry.is_accepted(limit, hosts) {
    "matched"
  } else {
    "ambiguous"
  }
}

// The row names a galaxy that's printed as within the limit, and that has no close rival.
fn Entry.is_accepted(self, limit: F64, hosts: Hosts) -> Bool {
  ranked = @candidates.sorted_by(candidate => -hosts.weight(candidate))
  if ranked.is_empty() { return false }
  separation = sky.arcseconds_of(ranked[0].squared_chord).to_fixed(3)
  if (separation.to_float() else panic("not a number")) > limit { return false }

  var printed = ranked.map(one => @probability(hosts.weight(one), hosts))
  printed.extend([@probability(hosts.absent(), hosts), rounded_down(1.0 - 1.0 / (1.0 + @against))])
  not printed[1..].any(rival => rival + rival >= printed[0])
}

// Returns the variances of the candidates that may be the host.
fn Model.host_variances(self, candidates: [Candidate], hosts: Hosts) -> List<F64> {
  likely = candidates.filter(candidate => hosts.weight(candidate) >= 0.1 * hosts.absent())
  likely.map(candidate => @optical[candidate.galaxy].variance())
}

// Returns how far each source is shifted.
fn Model.shifts(self, radio: [Row], singles: [List<Candidate>], hosts: Hosts) -> List<F64> {
  variances = radio.map(row => row.variance() + @frame_variance())
  var shifts =
    variances.map(variance => max(F64(@settings.shift), sky.arcseconds_of(100.0 * variance)))
  for row, candidates in singles {
    for host in @host_variances(candidates, hosts) {
      shifts[row] = max(shifts[row], sky.arcseconds_of(100.0 * (variances[row] + host)))
    }
  }

  for link in @links(radio, singles, hosts) {
    squared_span = radio[link.first].point.squared_chord(radio[link.second].point)
    for host in @host_variances(link.candidates, hosts) {
      variance =
        max(variances[link.first], variances[link.second]) + host + 0.05 * 0.05 * squared_span
      shift = sky.arcseconds_of(100.0 * variance) + sky.arcseconds_of(squared_span) / 2.0
      for row in [link.first, link.second] { shifts[row] = max(shifts[row], min(shift, 648_000.0)) }
    }
  }

  shifts
}

fn list_cell(items: [Text]) -> Text {
  var text = ""
  if not items.is_empty() { csv.add_exact_row(edit text, items, ';', :lf) }
  _ = text.pop()
  text
}

fn Model.cells(self, radio: [Row], entry: Entry, hosts: Hosts) -> List<Text> {
  status = @status(entry, hosts)
  var cells: List<Text> = [if entry.rows.size == 1 { "single" } else { "pair" }]
  cells.append(entry.rows.map(row => radio[row].id))
  cells.grow_to(3, "")
  cells.append([entry.point.ra.round_to(7).to_fixed(7), entry.point.dec.round_to(7).to_fixed(7)])
  cells.push(status)

  var ranked = entry.candidates.sorted_by(candidate => -hosts.weight(candidate))
  if status != "unmatched" and not ranked.is_empty() {
    best = ranked.remove(0)
    cells.append([@optical[best.galaxy].id, sky.arcseconds_of(best.squared_chord).to_fixed(3)])
    cells.push("{entry.probability(hosts.weight(best), hosts)}")
  }

  cells.grow_to(9, "")
  cells.push(list_cell(ranked.map(candidate => @optical[candidate.galaxy].id)))
  cells.push(list_cell(ranked.map(one => "{entry.probability(hosts.weight(one), hosts)}")))
  other_pairing = rounded_down(1.0 - 1.0 / (1.0 + entry.against))
  cells.append(["{entry.probability(hosts.absent(), hosts)}", "{other_pairing}"])
  if status == "uncovered" { cells[11] = "" }
  rivals = entry.best_rival.sorted_by(one => one.galaxy)
  if other_pairing > 0 and rivals.max_by(one => hosts.weight(one)) is some(rival) {
    cells.push(@optical[rival.galaxy].id)
  }

  cells.grow_to(14, "")
  cells
}

// Returns what the program should print for two sound catalogs.
pub fn output(
  radio_text: Str,
  optical_text: Str,
  settings: Settings,
  shapes: Shapes = Shapes {},
) -> Text {
  radio = rows_of(radio_text, "flux")
  all_galaxies = rows_of(optical_text, "mag")
  optical = all_galaxies.filter(row => shapes.cover(row.point))
  model = Model { optical, settings, shapes }
  covered = radio.filter(row => shapes.cover(row.point))
  singles = model.singles(radio)
  guessed = model.entries(radio, singles, learn(optical, []))
  counted = guessed.filter(entry => shapes.cover(entry.point))
  hosts = learn(optical, counted.map(entry => entry.candidates))
  entries = model.entries(radio, singles, hosts)

  shifts = model.shifts(radio, singles, hosts)
  var false_count = 0, after_shift = 0.0, covered_after_shift = 0.0
  for heading in Heading.all {
    shifted = List.filled_by(radio.size, row => {
      Row { ..radio[row], point: moved(radio[row].point, heading, shifts[row]) }
    })

    covered_after_shift += F64(shifted.count(row => shapes.cover(row.point))) / 4.0
    shifted_singles = model.singles(shifted)
    after_shift += F64(model.bystanders(shifted, shifted_singles)) / 4.0
    found = model.entries(shifted, shifted_singles, hosts)
    false_count += found.count(entry => model.status(entry, hosts) == "matched")
  }

  var text = "# radio_sources: {radio.size}\n# galaxies: {all_galaxies.size}\n"
  text.add("# pairs: {radio.size - entries.size}\n")
  for status in ["matched", "ambiguous", "unmatched", "uncovered"] {
    if status == "uncovered" and not shapes.are_given() { continue }
    text.add("# {status}: {entries.count(entry => model.status(entry, hosts) == status)}\n")
  }

  matched = entries.count(entry => model.status(entry, hosts) == "matched")
  mean = F64(false_count) / 4.0
  scale = if shapes.are_given() { F64(covered.size) / covered_after_shift } else { 1.0 }
  is_comparable = not covered.is_empty() and covered_after_shift > 0.0
  rate: Text = if matched == 0 or not is_comparable {
    "undefined"
  } else {
    (mean * scale / F64(matched)).to_fixed(6)
  }

  text.add("# host_fraction: {hosts.fraction.to_fixed(4)}\n")
  text.add("# matched_after_shift: {mean.to_fixed(2)}\n# false_match_rate: {rate}\n")
  bystanders = model.bystanders(radio, singles)
  text.add("# bystanders: {bystanders}\n# bystanders_after_shift: {after_shift.to_fixed(2)}\n")
  if shapes.are_given() {
    text.add("# covered_galaxies: {optical.size}\n# covered_sources: {covered.size}\n")
    text.add("# covered_after_shift: {covered_after_shift.to_fixed(2)}\n")
    after_shift = after_shift * F64(covered.size) / covered_after_shift
  }

  if is_comparable and bystanders >= 100 and after_shift < 0.75 * F64(bystanders) {
    text.add("# warning: shifted sources land in emptier sky,")
    text.add(" so the false match rate may be too low\n")
  }

  text.add("kind,radio,partner,ra,dec,status,galaxy,separation,probability,alternatives,")
  text.add("alternative_probabilities,no_galaxy,other_pairing,other_pairing_galaxy\n")
  for entry in entries {
    csv.add_exact_row(edit text, model.cells(radio, entry, hosts), ',', :lf)
  }

  text
}
