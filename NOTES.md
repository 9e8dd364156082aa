# Notes

## Open questions about the spec
None.

## Rules that must always hold
1. No candidate is missed or made up. Each list equals that of a plain full comparison, including at
   the poles and where longitude wraps. Only covered galaxies are candidates, and only of covered
   positions.
2. Every radio source appears exactly once, alone or in a pair.
3. A source with close rivals is never called matched, even by `--accept-within`. It's marked as
   ambiguous, unless its row is `uncovered`. A rival is another galaxy, no galaxy or another pairing,
   and it's close if it has at least half of the named galaxy's probability, as printed.
4. A galaxy counts for less where a random neighbor is likelier.
5. The false match rate doesn't flatter the matches: shifted sources face the same test as real
   ones, well clear of their own hosts. The catalogs can't show where the optical data ends, so
   unless `--coverage` or `--mask` says, there's just the warning of rule 7.
6. A damaged catalog is refused, with the place of the damage. No row is skipped or guessed at. A
   missing last line feed isn't damage, and only gets a warning.
7. Both bystander totals equal those of a plain full comparison, including at the poles and where
   longitude wraps, and the warning appears exactly when they call for it, once they're scaled for
   coverage.
8. A warning never changes a row.
9. No covered midpoint with odds of at least 1 to 4 is overlooked, real or shifted, and no uncovered
   one counts.
10. A position is covered exactly when trying every box and circle says so, including at the poles
    and where longitude wraps, in any order of rows.
11. A row is `uncovered` exactly when its position isn't covered, so sky that nobody observed is
    never called `unmatched`.
12. Adding or removing sound rows for uncovered galaxies changes nothing but the `galaxies` total.
13. `--accept-within` changes no cell of a row but `status`, and that only from `ambiguous` to
    `matched`.
14. `--accept-within` never accepts a row whose printed separation is above its value.
15. Every covered galaxy is in exactly one class of magnitude, and every class holds at least 1% of
    them.
16. No file that's given for the outline is silently ignored.
17. Two sources within both pair limits, edges included, are always tried as a pair, unless
    `--pair-span` is 0.

## Other rules
The owner has decided these, which the spec leaves open:
- Both catalogs and the output are CSV.
- A candidate is within five times the combined position error.
- By default an answer needs a probability of 0.8, and anything less is ambiguous.
- Two radio sources may name the same galaxy, since a core and its pair of lobes do.
- There's taken to be one pair of lobes for every ten radio sources, with all spans up to
  `--pair-span` equally likely, and a host that misses the midpoint by 5% of the span.
- A shifted source has to clear each candidate whose odds against no galaxy are at least 1 to 10.
  Clearing them all would let one galaxy with a huge error shift every source off the survey.
- Among competing pairs the best odds go first, even if two other pairs are likelier together. Those
  rows are then ambiguous, and name the other hosts.

The rest:
- Column names may be in any case, and spaces around a value are dropped. A quoted cell can have
  none outside its quotes.
- Empty lines are allowed after the first. A line of just spaces or commas is damage.
- A byte-order mark is dropped at the start of a file. Anywhere else it's part of its cell.
- Files are read in the order radio, coverage, mask, optical, and the first damage ends the run. One
  that lacks its last line feed gets its warning even if a later one is refused.
- An `id` column in a coverage or mask file is ignored. An uncovered galaxy's id still mustn't repeat.
- A box from 360 to 0, or with `ra_min` equal to `ra_max`, is just a stretch of one meridian.
- A mask's circles reach a billionth of an arcsecond further, so rounding can't lose their edges.
- At a pole, north is the way that the position's own meridian would carry on.
- A blank value is damage. A magnitude of 99 counts among the faintest, and one of -99 is refused.
- A repeated id is reported by the id, and other damage by its line.
- Distances are compared as chords, which are within 0.01% of the angles below 2 degrees.
- Bystanders reach a billionth of an arcsecond past 30″, so rounding can't lose one at just 30″.
- `--pair-span` reaches a tenth of a microarcsecond further, and `--pair-ratio` a ten-billionth of
  itself, so rounding can't lose their edges. A flux below about 1e-314 keeps fewer than nine digits,
  and counts as within the ratio if it may have been so as written.
- Crowding is measured over at least 20 times a source's error, whatever `--field` says. It counts
  the covered galaxies whose positions are in that circle, or one if there are none.
- Whatever `--shift` says, a source is shifted by at least 10 times its error, combined with that of
  any galaxy that may be its host. For a host at their midpoint, two possible lobes both go further
  still, by up to their span. No shift is over 180 degrees.
- The value of `--accept-within` isn't rounded to three places, so 1.9996 doesn't accept 2.000. Like
  the other distances, it's read as a 64-bit float, which keeps about 16 digits.
- Ties between galaxies, or between pairings, go to the earlier row.
- A pair is listed where its earlier source would be.
- In a small catalog, the starting guesses decide: 70% of sources have a host, and hosts are bright.
- With no matches, the false match rate is `undefined`. For unrelated catalogs it can be above 1.
- An id in `alternatives` that has a semicolon or a quote is quoted as in CSV.
