# Notes

## Open questions about the spec
None.

## Rules that must always hold
1. No candidate is missed or made up. Each list equals that of a plain full comparison, including at
   the poles and where longitude wraps. Only covered galaxies are candidates, and only of covered
   positions.
2. Every radio source appears exactly once, alone or in a pair.
3. A source with close rivals is never called matched. It's marked as ambiguous, unless its row is
   `uncovered`. A rival is another galaxy, no galaxy or another pairing, and it's close if it has at
   least half of the named galaxy's probability, as printed. That holds with `--accept-within` too,
   which changes no cell of a row but `status`, only from `ambiguous` to `matched`, and never where
   the printed separation is above its value.
4. A galaxy counts for less where a random neighbor is likelier.
5. The false match rate doesn't flatter the matches: shifted sources face the same test as real
   ones, well clear of their own hosts. The catalogs can't show where the optical data ends, so
   unless `--coverage` or `--mask` says, there's just the warning of rule 7.
6. A damaged catalog is refused, with the place of the damage. No row is skipped or guessed at, and
   no file that's given for the outline is silently ignored. A missing last line feed isn't damage,
   and only gets a warning.
7. Both bystander totals equal those of a plain full comparison, including at the poles and where
   longitude wraps. The warning of emptier sky appears exactly when they call for it, once they're
   scaled for coverage. No warning changes a row.
8. No pair is overlooked, real or shifted. Two sources within both pair limits, edges included, are
   always tried, unless `--pair-span` is 0. Their midpoint counts exactly when it's covered and its
   odds of a host are at least 1 to 4.
9. Sky that nobody observed is evidence of nothing. A position is covered exactly when trying every
   box and circle says so, including at the poles and where longitude wraps, in any order of rows. A
   row is `uncovered` exactly when its position isn't covered, and so is never `unmatched` there.
   Adding or removing sound rows for uncovered galaxies changes nothing but the `galaxies` total.
10. Every covered galaxy is in exactly one class of magnitude, and every class holds at least 1% of
    them.

## Other rules
The owner has decided these, which the spec leaves open:
- Two radio sources may name the same galaxy, since a core and its pair of lobes do.
- There's taken to be one pair of lobes for every ten radio sources, with all spans up to
  `--pair-span` equally likely, and a host that misses the midpoint by 5% of the span.
- A shifted source has to clear each candidate whose odds against no galaxy are at least 1 to 10.
  Clearing them all would let one galaxy with a huge error shift every source off the survey.
- Among competing pairs the best odds go first, even if two other pairs are likelier together. Those
  rows are then ambiguous, and name the other hosts.

The rest:
- Column names may be in any case, and spaces around a value are dropped. A quoted cell can have
  none outside its quotes.
- Empty lines are allowed after the first. A line of just spaces or commas is damage, and so is a
  blank value.
- A byte-order mark is dropped at the start of a file. Anywhere else it's part of its cell.
- Files are read in the order radio, coverage, mask, optical, and the first damage ends the run. One
  that lacks its last line feed gets its warning even if a later one is refused.
- A repeated id is reported by the id, even if its galaxies are uncovered, and other damage by its
  line.
- A box from 360 to 0, or with `ra_min` equal to `ra_max`, is just a stretch of one meridian.
- At a pole, north is the way that the position's own meridian would carry on.
- Distances are compared as chords, which are within 0.01% of the angles below 2 degrees.
- Limits reach a little further than they say, so rounding can't lose their edges. A mask's circles
  and the 30″ of bystanders reach a billionth of an arcsecond further, `--pair-span` a tenth of a
  microarcsecond, and `--pair-ratio` a ten-billionth of itself. A flux below about 1e-314 keeps
  fewer than nine digits, and counts as within the ratio if it may have been so as written.
- Crowding is measured over at least 20 times a source's error, whatever `--field` says. It counts
  the covered galaxies whose positions are in that circle, or one if there are none.
- Whatever `--shift` says, a source is shifted by at least 10 times its error, combined with that of
  any galaxy that may be its host. For a host at their midpoint, two possible lobes both go further
  still, by up to their span. No shift is over 180 degrees.
- The value of `--accept-within` isn't rounded to three places, so 1.9996 doesn't accept 2.000. Like
  the other distances, it's read as a 64-bit float, which keeps about 16 digits.
- Ties between galaxies, or between pairings, go to the earlier row.
- A pair is listed where its earlier source would be.
- In a small catalog, the starting guesses decide: 70% of sources have a host, and hosts are bright.
- An id in `alternatives` that has a semicolon or a quote is quoted as in CSV.
