// Proves that the candidates are those of a full comparison.
part of search

spec fn entries_near(near: [Near], target: Int) -> [Entry] {
  near.filter(one => one.target == target).map(one => one.entry)
}

spec fn times_near(near: [Near], target: Int, entry: Entry) -> Int {
  near.count(one => one.target == target and one.entry == entry)
}

spec fn entries_in(tiers: [Tier]) -> [Entry] { entries_of(tiers.flat_map(tier => tier.given)) }

// Each candidate is near its target as often as it's in the catalog.
spec fn has_candidates(near: [Near], galaxies: Galaxies, target: Target, number: Int) -> Bool {
  every entry: Entry {
    if is_candidate(galaxies, target, entry) {
      times_near(near, number, entry) == entries_in(galaxies.tiers).count_of(entry)
    }
  }
}

proof fn times_near_counts(near: [Near], target: Int, entry: Entry) {
  claim entries_near(near, target).count_of(entry) == times_near(near, target, entry)
}

proof fn filter_keeps_counts(galaxies: Galaxies, target: Target, entries: [Entry], entry: Entry) {
  claim entries.filter(one => is_candidate(galaxies, target, one)).count_of(entry)
    == if is_candidate(galaxies, target, entry) { entries.count_of(entry) } else { 0 }
}

proof fn near_is_enough(near: [Near], galaxies: Galaxies, target: Target, number: Int) {
  require has_candidates(near, galaxies, target, number)
  claim is_permutation(
    candidates_among(galaxies, target, entries_near(near, number)),
    full_comparison(galaxies, target),
  )

  few = entries_near(near, number).filter(one => is_candidate(galaxies, target, one))
  all = entries_in(galaxies.tiers).filter(one => is_candidate(galaxies, target, one))
  prove every entry: Entry { few.count_of(entry) == all.count_of(entry) } by {
    times_near_counts(near, number, entry)
    filter_keeps_counts(galaxies, target, entries_near(near, number), entry)
  }

  permutation_map(few, all, entry => entry.address)
}

spec fn are_measured(
  near: [Near],
  offsets: [Offset],
  galaxies: Galaxies,
  targets: [Target],
) -> Bool {
  offsets.size == near.size and every at in 0..near.size {
    near[at].target < targets.size
      and offsets[at].is_in_reach()
        == is_candidate(galaxies, targets[near[at].target], near[at].entry)
  }
}

proof fn others_add_nothing(near: [Near], more: [Near], target: Int) {
  claim entries_near(near + more, target) == entries_near(near, target) + entries_near(more, target)
  claim if every one in near { one.target != target } { entries_near(near, target).is_empty() }
  claim if every one in more { one.target != target } { entries_near(more, target).is_empty() }
  claim if every one in more { one.target == target } {
    entries_near(more, target) == more.map(one => one.entry)
  }
}
