// Finds the candidates of each radio source by itself, and counts their bystanders.
import parallel
import ./bystanders
import ./catalog { Source, points_of }
import ./circles { Spot, batch_size }
import ./galaxies { Galaxies }
import ./radio { Radio, run_size }
import ./search { Candidate, Lists, Search, Target }
import ./settings { Settings }
import ./sky { Point }
import ./variances { single_variance }

pub type Singles {
  blocks: List<Lists>,
  pub readonly covered: List<Bool>,  // for each row
  pub readonly bystander_count: Int,
}

pub inline fn Singles.get(self, row: Int) -> [Candidate] {
  @blocks[row / run_size].get(row % run_size)
}

// Searches in the order of the bands, and then puts the lists in the order of the rows.
pub fn Singles.new(radio: Radio, galaxies: Galaxies) -> Singles {
  claim result.covered == radio.sources.map(source => galaxies.outline.has(source.degrees()))

  found = parallel.map(radio.runs, run => search_run(radio, run.rows, galaxies))
  var slots = List.filled(radio.sources.size, 0)
  for number, run in radio.runs {
    for at, row in run.rows { slots[row] = number * run_size + at }
  }

  blocks = parallel.map(slots.chunks(run_size).list(), some_slots => {
    var lists = Lists()
    parts = some_slots.map(slot => found[slot / run_size].lists.get(slot % run_size))
    lists.reserve(parts.size, parts.sum(part => part.size))
    for at, part in parts {
      if parts.get(at + 16) is some(later) { later.prefetch(0) }
      lists.push(part)
    }

    lists
  })

  covered = parallel.map(radio.sources, source => galaxies.outline.covers(source.degrees()))
  Singles { blocks, covered, bystander_count: found.sum(run => run.bystander_count) }
}

type Searched { lists: Lists, bystander_count: Int }

fn search_run(radio: Radio, rows: [Size], galaxies: Galaxies) -> Searched {
  var search = Search(galaxies), lists = Lists(), bystander_count = 0
  for batch in rows.chunks(batch_size) {
    sources = radio.sources_at(batch)
    galaxies.prefetch_around(
      sources.map(source => Spot(source.ra, source.dec)),
      radio.settings().field,
    )
    bystander_count += search_batch(edit search, sources, points_of(sources), radio.settings())
    for at in 0..batch.size { lists.push(search.found.get(at)) }
  }

  lists.shrink_to_fit()
  Searched { lists, bystander_count }
}

// Leaves the candidates of a batch of sources in `search.found`, and returns how many bystanders
// they have. The points are where the sources are, whether real or shifted.
pub fn search_batch(
  edit search: Search,
  sources: [Source],
  points: [Point],
  settings: Settings,
) -> Int {
  targets = List.filled_by(sources.size, at => target_of(sources[at], points[at], settings))
  search.run(targets)
  bystanders.count(search.galaxies, targets, search.covered, search.found.all)
}

pub inline fn target_of(source: Source, point: Point, settings: Settings) -> Target {
  Target { point, variance: single_variance(source, settings) }
}
