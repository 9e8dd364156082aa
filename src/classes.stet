// Joins the half-magnitude classes until each holds at least 1% of the covered galaxies. In a rarer
// class, one chance neighbor would be enough to teach that its galaxies are the likeliest hosts.
import ./galaxies { class_count }

// The classes from `start` up to `end`, and how many galaxies they hold.
pub data JoinedClass { start: Size, end: Size, size: Int } where start < end <= class_count

// Returns them brightest first.
pub fn joined(sizes: [Int; class_count]) -> List<JoinedClass> {
  // Every galaxy is in exactly one, and each holds at least 1% of them.
  claim every class in 0..class_count { times_in(result, class) == 1 }
  claim every one in result { one.size == sizes[one.start..one.end].sum() }
  claim every one in result { 100 * one.size >= sizes.sum() }

  // Magnitudes are never lumped together without need.
  claim every one in result { ends_soonest(one, sizes) }

  total: Size = sizes.sum()
  var classes = List<JoinedClass>(), start: Size = 0
  for end in 1..class_count {
    invariant start < end and 100 * sizes[start..].sum() >= total
    invariant every cut in start + 1..end { not can_end_at(sizes, start, cut) }

    size = sizes[start..end].sum()
    if is_enough(size, total) and is_enough(sizes[end..].sum(), total) {
      classes.push(JoinedClass { start, end, size })
      start = end
    }
  }

  classes.push(JoinedClass { start, end: class_count, size: sizes[start..].sum() })
  classes
}

fn is_enough(size: Int, total: Size) -> Bool { size >= total.ceil_div(100) }

spec fn times_in(classes: [JoinedClass], class: Int) -> Int {
  classes.count(one => one.start <= class < one.end)
}

// A class from `start` would hold 1%, and leave as much for another.
spec fn can_end_at(sizes: [Int], start: Int, cut: Int) -> Bool {
  0 <= start <= cut <= sizes.size
    and 100 * sizes[start..cut].sum() >= sizes.sum()
    and 100 * sizes[cut..].sum() >= sizes.sum()
}

spec fn ends_soonest(class: JoinedClass, sizes: [Int]) -> Bool {
  every cut in class.start + 1..class.end { not can_end_at(sizes, class.start, cut) }
}
