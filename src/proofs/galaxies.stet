// Proves that every galaxy is kept once, as it was given.
part of galaxies

spec fn Details.position(self, entry: Entry) -> Degrees {
  (ra, dec, row) = (ra_near(entry.spot.x), dec_near(entry.spot.y), entry.address % piece_rows)
  finer = @finer
    else return Degrees { ra: rounded(ra, usual_scale), dec: rounded(dec, usual_scale) }
  Degrees { ra: finer.ras.value(row, ra), dec: finer.decs.value(row, dec) }
}

spec fn is_same(kept: F64, given: F64) -> Bool { kept == given or given.is_nan() }

spec fn Details.give(self, galaxy: Galaxy) -> Bool {
  opaque

  is_same(@position(galaxy.entry).ra, galaxy.ra)
    and is_same(@position(galaxy.entry).dec, galaxy.dec)
    and is_same(@errors.value(galaxy.entry.address % piece_rows, 0.0), galaxy.error)
}

spec fn has_details(details: [(Size, Details)], galaxy: Galaxy) -> Bool {
  any one in details {
    one.0 == galaxy.entry.address / piece_rows and one.1.give(galaxy)
  }
}

spec fn Columns.are_of(self, rows: Rows) -> Bool {
  count = rows.ras.size
  @xs.size == count
    and @ys.size == count
    and @bins.size == count
    and rows.decs.size >= count
    and rows.brightnesses.size >= count
    and every row in 0..count {
      Spot { x: @xs[row], y: @ys[row] } == Spot(rows.ras[row], rows.decs[row])
        and @bins[row] == bin_of(rows.brightnesses[row])
        and (@has_finer
          or is_usual(Spot { x: @xs[row], y: @ys[row] }, rows.ras[row], rows.decs[row]))
    }
}

spec fn Columns.have(self, first_address: Int, given: [Galaxy]) -> Bool {
  @xs.size == given.size
    and @ys.size == given.size
    and @bins.size == given.size
    and every row, galaxy in given {
      galaxy.entry.address == first_address + row
        and galaxy.entry.spot == Spot { x: @xs[row], y: @ys[row] }
        and galaxy.entry.tag == @bins[row]
        and @bins[row] < bin_count
    }
}

spec fn times_among(tiers: [NewTier], galaxy: Galaxy) -> Int {
  tiers.sum(tier => tier.given.count_of(galaxy))
}

spec fn times_in_lists(lists: [List<NewTier>], galaxy: Galaxy) -> Int {
  lists.sum(tiers => times_among(tiers, galaxy))
}

proof fn variance_rises(error: F64, largest: Arcseconds) {
  claim if 0.0 <= error <= largest { variance_of(error) <= variance_of(largest) }

  if 0.0 <= error <= largest {
    (low, high) = (sky.radians(error), sky.radians(largest))
    prove 0.0 <= low <= high
    prove low * low <= low * high
    prove low * high <= high * high
  }
}

// Those of the first so many galaxies that are marked as covered.
spec fn marked(given: [Galaxy], covered: [Bool], count: Int) -> [Galaxy] {
  last = given.get(count - 1) else return []
  marked(given, covered, count - 1) + if covered.get(count - 1) == true { [last] } else { [] }
}

proof fn marks_run(given: [Galaxy], covered: [Bool], start: Int, end: Int) {
  require 0 <= start <= end <= given.size, start < covered.size, covered.size == given.size
  require every row in start..end { covered[row] == covered[start] }
  claim identical(
    marked(given, covered, end),
    marked(given, covered, start) + if covered[start] { given[start..end] } else { [] },
  )

  if start < end { marks_run(given, covered, start, end - 1) }
}

proof fn marks_covered(outline: Outline, given: [Galaxy], covered: [Bool], count: Int) {
  require 0 <= count <= given.size, covered.size == given.size
  require every row, galaxy in given {
    covered[row] == outline.has(Degrees { ra: galaxy.ra, dec: galaxy.dec })
  }

  claim identical(marked(given, covered, count), covered_among(outline, given[..count]))

  if count > 0 { marks_covered(outline, given, covered, count - 1) }
}
