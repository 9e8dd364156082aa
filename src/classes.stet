// Joins the half-magnitude bins into classes that each hold at least 1% of the covered galaxies. In
// a rarer class, one chance neighbor would be enough to teach that its galaxies are the likeliest
// hosts.
import ./galaxies { bin_count }

// The bins from `start` up to `end`, and how many galaxies they hold.
pub data Class { start: Size, end: Size, size: Int } where start < end <= bin_count

// Takes the size of each bin, and returns the classes, brightest first.
pub fn joined(sizes: [Int; bin_count]) -> List<Class> {
  // Every galaxy is in exactly one, and each holds at least 1% of them.
  claim every bin in 0..bin_count { times_in(result, bin) == 1 }
  claim every one in result { one.size == sizes[one.start..one.end].sum() }
  claim every one in result { 100 * one.size >= sizes.sum() }

  // Magnitudes are never lumped together without need.
  claim every one in result { ends_soonest(one, sizes) }

  total: Size = sizes.sum()
  var classes = List<Class>(), start: Size = 0
  for end in 1..bin_count {
    invariant start < end and 100 * sizes[start..].sum() >= total
    invariant every cut in start + 1..end { not can_end_at(sizes, start, cut) }

    size = sizes[start..end].sum()
    if is_enough(size, total) and is_enough(sizes[end..].sum(), total) {
      classes.push(Class { start, end, size })
      start = end
    }
  }

  classes.push(Class { start, end: bin_count, size: sizes[start..].sum() })
  classes
}

fn is_enough(size: Int, total: Size) -> Bool { size >= total.ceil_div(100) }

spec fn times_in(classes: [Class], bin: Int) -> Int {
  classes.count(one => one.start <= bin < one.end)
}

// A class from `start` would hold 1%, and leave as much for another.
spec fn can_end_at(sizes: [Int], start: Int, cut: Int) -> Bool {
  0 <= start <= cut <= sizes.size
    and 100 * sizes[start..cut].sum() >= sizes.sum()
    and 100 * sizes[cut..].sum() >= sizes.sum()
}

spec fn ends_soonest(class: Class, sizes: [Int]) -> Bool {
  every cut in class.start + 1..class.end { not can_end_at(sizes, class.start, cut) }
}
