# skymatch

skymatch says which optical galaxy produced each radio source. You give it a radio catalog and an
optical one, and it prints each source's likeliest galaxy, called its *host*, with a probability. It
allows for position errors, for crowded fields and for pairs of radio lobes that lie on either side
of one galaxy. It also estimates how many of its matches are false.

## An example
Run these two commands in this folder:

    stet build
    tmp/main example/radio.csv example/optical.csv

The second matches the six sources in [example/radio.csv](example/radio.csv) to the seven galaxies in
[example/optical.csv](example/optical.csv), and prints this:

    # radio_sources: 6
    # galaxies: 7
    # pairs: 1
    # matched: 3
    # ambiguous: 1
    # unmatched: 1
    # host_fraction: 0.7091
    # matched_after_shift: 0.00
    # false_match_rate: 0.000000
    # bystanders: 2
    # bystanders_after_shift: 0.00
    kind,radio,partner,ra,dec,status,galaxy,separation,probability,alternatives,alternative_probabilities,no_galaxy,other_pairing,other_pairing_galaxy
    single,compact,,150.0000000,-30.0000000,matched,G1,0.476,0.9998,G2,0.0000,0.0000,0.0000,
    single,blended,,150.1000000,-30.0000000,ambiguous,G3,1.440,0.5354,G4,0.4642,0.0003,0.0000,
    pair,west lobe,east lobe,0.0010000,-45.0000002,matched,G5,0.881,0.9999,,,0.0000,0.0000,
    single,polar,,10.0000000,-89.9998000,matched,G6,1.080,0.9998,,,0.0001,0.0000,
    single,blank,,150.2000000,-30.1000000,unmatched,,,,,,1.0000,0.0000,

The lines that begin with `#` are [totals](#the-totals). The rest is CSV, with [a row](#the-rows) for
each single source or pair. Here is how to read them:
- **A matched row.** The host of `compact` is G1, which is 0.476″ away, with a probability of 0.9998.
  G2 is near enough to be listed as an alternative, but its probability rounds down to 0.
- **An ambiguous row.** The likeliest host of `blended` is G3, at 0.5354, but G4 is close behind at
  0.4642. Neither reaches the 0.8 that an answer needs, so someone should look at this one.
- **A paired row.** `west lobe` and `east lobe` are taken to be one galaxy's lobes, so they share a
  row. Its position is their midpoint, and their host G5 is 0.881″ from there.
- **An unmatched row.** `blank` has no galaxy near it, so `no_galaxy` is 1.

To match your own catalogs, name them in place of the example's, and send the output to a file. Read
[the limits](#limits) before you rely on the answers.

## Input
Each catalog is a CSV file or a pipe, whose first line names its columns. Other columns are ignored.

| Column | Meaning |
|-|-|
| `id` | A name that no other row has |
| `ra`, `dec` | The position in degrees, from 0 to 360 and from -90 to 90 |
| `error` | The 1-sigma position error along each axis, in arcseconds |
| `flux` | Radio only: above 0, in any one unit |
| `mag` | Optical only: from -30 to 100 |

A catalog whose last byte isn't a line feed is accepted, with a warning on standard error that it
may have been cut short.

## Options
| Option | Default | Meaning |
|-|-|-|
| `--coverage` | | A file of the boxes that the optical survey observed, as below |
| `--mask` | | A file of the circles where it's unusable |
| `--confidence` | 0.8 | The probability that an answer needs, from 0.7 to 0.999 |
| `--accept-within` | | Match an ambiguous row whose galaxy is this near and has no close rival, as below. From 0 to 648000″ |
| `--systematic` | 0.1″ | The error between the catalogs' frames, added in quadrature |
| `--field` | 120″ | The radius in which crowding is measured |
| `--pair-span` | 60″ | How far apart two lobes may be, or 0 for no pairs |
| `--pair-ratio` | 4 | How many times brighter one lobe may be than the other |
| `--shift` | 120″ | How far to shift the radio sources. It must be at least twice the pair span |

`--pair-span` and `--pair-ratio` include their edges, for the numbers as written. Rounding may decide
only for lobes that are over by less than a microarcsecond, or a billionth of the ratio.

## Exit codes
The exit code is 1 for a damaged catalog, 2 for a wrong option or a file that can't be read, and 3
if output was lost. An option that's given twice is wrong, even with the same value, so put all of a
mask in one file. A file that's written to while it's being read counts as one that can't be read.
Warnings leave the exit code at 0. A successful run with none writes nothing on standard error.

## The rows
There is a row for each single source or pair, in the radio catalog's order. A *candidate* is a
galaxy that's near enough to be weighed as its host.

| Column | Meaning |
|-|-|
| `kind`, `radio`, `partner` | `single` or `pair`, and the ids of its sources |
| `ra`, `dec` | The source's position, or the pair's midpoint |
| `status` | `matched` if one galaxy's probability reaches the confidence, `unmatched` if `no_galaxy` does, and otherwise `ambiguous`, unless `--accept-within` makes it `matched`. But it's `uncovered` if the optical survey didn't cover that position |
| `galaxy`, `separation`, `probability` | The likeliest galaxy and its distance in arcseconds, unless the row is unmatched |
| `alternatives`, `alternative_probabilities` | Every other candidate, likeliest first, separated by semicolons |
| `no_galaxy` | The probability that the host isn't in the catalog |
| `other_pairing`, `other_pairing_galaxy` | The probability that these sources should be paired some other way, or split, and the likeliest host if so |

A row's probabilities add up to 1, before they're rounded down.

## The totals
To estimate false matches, the program also matches four *shifted copies* of the radio catalog, which
are moved north, east, south and west by `--shift`. Any match there can only be chance. The totals
marked † are printed only if you give [the survey's outline](#where-the-optical-survey-looked).

| Total | Meaning |
|-|-|
| `radio_sources`, `galaxies` | How many rows each catalog has |
| `pairs` | How many rows of the output are pairs |
| `matched`, `ambiguous`, `unmatched`, `uncovered`† | How many rows are printed with each status. A pair counts once |
| `host_fraction` | The estimated share of singles and pairs whose host is in the optical catalog |
| `matched_after_shift` | The mean number of matched rows in the shifted copies |
| `false_match_rate` | The estimated share of matches that are false, which is `matched_after_shift` / `matched`. It's `undefined` if nothing is matched, and can be above 1 for unrelated catalogs |
| `bystanders` | How many bystanders the sources have in all, paired or not. A source's *bystander* is a galaxy within 30″ of it, inclusive, that isn't one of its own candidates |
| `bystanders_after_shift` | The mean of that sum over the shifted copies |
| `covered_galaxies`† | How many galaxies are on sky that the survey covered |
| `covered_sources`† | How many radio sources are, paired or not |
| `covered_after_shift`† | The mean number of covered sources in the shifted copies |

The bystanders show whether the shifted copies were a fair test. If `bystanders` is at least 100, and
`bystanders_after_shift` is less than three quarters of it, this line follows the totals, and
standard error says the same:

    # warning: shifted sources land in emptier sky, so the false match rate may be too low

With an outline, the false match rate and this warning first multiply their shifted totals by
`covered_sources` / `covered_after_shift`, though those totals are printed unscaled. If either count
is 0, the rate is `undefined` and there's no such warning.

## Accepting a host that's near enough
`--accept-within ARCSEC` leaves fewer rows to inspect by eye, without lowering the confidence for the
rest. A row that would be `ambiguous` is `matched` if both of these hold, as printed:
- Its `separation` is at most ARCSEC, so 2 accepts 2.000 and not 2.001. That's to the galaxy that the
  row names, even if an alternative is nearer. A pair's is from its midpoint.
- It has no close rival: its `probability` is more than twice that of each alternative, of
  `no_galaxy` and of `other_pairing`. So `blended` in the example, at 0.5354 against 0.4642, stays
  ambiguous whatever ARCSEC is.

No other row or cell changes, so an accepted row's `probability` is below `--confidence`. The
shifted copies are judged in the same way, for `matched_after_shift` and the false match rate.

On a made-up survey of a million sources at `--confidence 0.95`, 28,230 of the 99,368 ambiguous rows
name a galaxy within 2″. `--accept-within 2` accepts 25,060 of those, and the rest have close rivals.
The false match rate goes from 2.0% to 3.2%.

## Where the optical survey looked
If the optical survey didn't observe all of the sky around your sources, give its *outline* with
`--coverage`, `--mask` or both:

    tmp/main example/radio.csv example/optical.csv \
      --coverage example/coverage.csv --mask example/mask.csv

That prints [example/covered_matches.csv](example/covered_matches.csv), in which `polar` is outside
both boxes, and `blank` is behind a star. The two files are:

    ra_min,ra_max,dec_min,dec_max
    149.9,150.3,-30.2,-29.9
    359.8,0.2,-45.2,-44.8

    ra,dec,radius
    150.202,-30.101,15

They follow the catalogs' rules, but need no ids. A `radius` is from 0 to 648000 arcseconds, and the
rest are degrees. A box wraps through 0 if `ra_min` exceeds `ra_max`. Longitudes 0 and 360 are one,
0 to 360 goes right round, and a box that reaches a pole holds it at any longitude. A `dec_min`
above `dec_max` is damage.

A position is *covered* if it's in some box and in no circle. Shapes include their edges, and may
overlap. Without `--coverage` only the circles matter, and a coverage file with no rows covers
nothing. With either option:
- An uncovered galaxy is checked for damage and counted in `galaxies`, and is otherwise ignored.
- An uncovered source has no candidates or bystanders. Unless it's paired, it's `uncovered`, has no
  part in what's learned about hosts, and has empty cells from `galaxy` to `no_galaxy`.
- A midpoint counts only if it's covered, but its lobes needn't be. In weighing two sources as
  unrelated, an uncovered one weighs 1, and a covered one with no candidates 1 − `host_fraction`.
- The density of galaxies is divided by the covered share of the circle it's measured in. That's
  judged at 49 points: the center, and rings of 8, 16 and 24 at 2/7, 4/7 and 6/7 of its radius.
- Every source is shifted, and faces these rules where it lands.

## How it decides
1. **Candidates** are the galaxies within five times the combined error. The sky is divided into
   bands of declination, and the directions in reach, rounded to 32 bits, are compared 16 at a time
   with SIMD. Exact unit vectors then decide for each candidate, and for each neighbor that's too
   near the edge of the field to tell. So the rounding changes no answer.
2. **Each is weighed against a random neighbor** by a likelihood ratio, from its offset, its
   magnitude and the density of galaxies around it. How many sources have a host (`host_fraction`),
   and how bright hosts are, is learned from the rows that the starting guesses alone would give.
   Each row that isn't `uncovered` counts once, and a pair counts with its midpoint's candidates.
   Everything, pairing included, is then decided afresh with what was learned, just once.

   Brightness goes by classes, and magnitudes within a class aren't told apart. Starting from the
   brightest, half-magnitude bins are joined until they hold at least 1% of the covered galaxies,
   and then another class begins. A remainder with less joins the class before it. So a rare
   magnitude of 99 counts the same as the faintest ordinary ones.
3. **Two similar sources become a pair** if their midpoint may have a host, and that explains them
   better than being unrelated does. Its candidates together need odds of at least 1 to 4 against no
   galaxy, whatever `--confidence` says, so a pair can have any status. Below that the pair isn't
   weighed at all, and its lobes may be `unmatched` with `no_galaxy` at 1, or matched by themselves.
   The best odds go first. `other_pairing` then weighs every other way to pair the sources nearby,
   including those that change several pairs at once. Where more than six sources are tangled it may
   err high, which can only make a row ambiguous.
4. **The false match rate** is the mean number of matches when the radio catalog is shifted north,
   east, south and west, over the number of real matches. It usually errs high, since every shifted
   source lacks a host: on the made-up survey in the tests it says 4.4%, and the truth is 1.5%. A
   source is shifted further than `--shift` if its own error or its host's calls for that.

## Limits
**The catalogs**
- An offset between the catalogs' frames isn't measured or removed, and loses matches without a
  warning. Moving a made-up survey's radio sources by 2″ lost a quarter of its matches, and left the
  false match rate about the same. Remove any offset first. `--systematic` only widens the errors.
- A catalog that's cut short between two rows looks whole, so it gets no warning.
- Two lone quotes in an ignored column, such as ditto marks, make one cell of all that's between
  them, and so swallow a row. That's valid CSV, so there's no warning.
- A catalog with one stray quote is refused, but that can take memory of twice the file's size, or a
  little more.

**Edges and masks**
- Without an outline, the program sees too few neighbors within `--field` of the survey's edge. A
  source that's shifted off the edge matches nothing, which makes the false match rate too low. So
  give it the outline, or optical data that reaches a few arcminutes past the radio sources, and not
  just the galaxies nearest to each.
- With small cutouts around each source and their outline, the false match rate rests on very few
  shifted sources, and there's no warning. Don't trust it if `covered_after_shift` is small.
- A mask that hides a rival can make a match look sure. In the example, a 1″ circle on G4 makes
  `blended` `matched` at 0.9997.
- Coverage is judged at a position, whatever its error. A source just inside an edge can be
  `unmatched` because its host is just outside.
- Lobes whose midpoint is hidden are treated as unrelated, so they may both be `unmatched`.
- The 49 points at which a field's coverage is judged can miss small holes.
- Rounding may decide within a microarcsecond of a circle's edge, and for a computed position, such
  as a midpoint, that near a box's edge.

**The answers**
- A `--field` far wider than the survey lets more wrong matches through, even with the true outline,
  since the sky then seems less crowded than it is.
- In a crowd of weak rivals, `--accept-within` can accept a galaxy whose probability is below a half.
- A double with no visible host isn't paired, so it counts as two sources that lack one, which lowers
  `host_fraction`.
- The warning of emptier sky misses mild losses, and small catalogs. Strong clustering can set it
  off, and so can a catalog of mostly doubles, since a pair's own host is usually a bystander of
  both lobes.
- No real survey has been tried.

**Time**
- Every two similar sources within `--pair-span` are tried, so wide pairs and very deep radio fields
  are slow. Take out any rows that share a placeholder position, since their time grows as the square
  of their number.
- An outline is slow if it has thousands of long strips that cross each other, or many circles that
  each take in much of the sky.

## Speed
These times were measured on four cores with AVX-512, with made-up catalogs that were already cached.
They varied by a fifth or so from one run to the next.

| Radio sources and galaxies | Run | Seconds | Memory in GB |
|-|-|-|-|
| 1 million and 20 million | With the default options | 1.3 | 0.5 |
| | With `--pair-span 0` | 1.0 | 0.4 |
| | With the galaxies from a pipe | 2.2 | 0.5 |
| | With 300,000 boxes and a million circles | 3.9 | 0.7 |
| 100,000 and 2 million | With the default options | 0.2 | 0.07 |
| | With ids that are names, and not numbered in order | 0.2 | 0.16 |
| | With `--pair-span 600 --shift 1200` | 17 | 2.5 |
| 100,000 of each, in two square degrees | With the default options | 1.5 | 0.15 |
| | With `--pair-span 0` | 0.05 | 0.03 |
| 3,000 and one, all at one spot | With the default options | 5 | 0.9 |

Pairs are sought twice, the first time in order to learn about hosts. That costs about a tenth of the
first run above, and about a third of the run in two square degrees or at one spot. It was measured
by timing a build that repeats that step.

## What's proved and what's tested
`stet prove` checks the proofs, each of which is about one stage of a run. So for all of them, these
jobs are only tested:
- Reading the options and the files, and handing each stage's result to the next.
- Working out distances, midpoints, combined errors and probabilities.
- Turning the answers into the text of rows, totals and warnings.

No proof says that a match is the true host, or that the false match rate is right.

**Proved,** for every input on which the program doesn't panic:
- **A position is covered exactly when trying every box and circle says so,** in any order of rows.
  For boxes, that includes the poles and where longitude wraps. For circles, the proof assumes that
  the box drawn around each is large enough. That, and whether one circle holds a position, are only
  tested.
- **Candidate lists equal those of a full comparison, if the search reaches far enough.** No galaxy
  is missed, made up or listed twice, and an uncovered position has none. The proof assumes that the
  first, rough search around a position takes in all of its candidates. That's only tested, at the
  poles and where longitude wraps too. A midpoint may be skipped as hopeless, and get no candidates.
  Which ones are skipped is only tested.
- **Every covered galaxy that's read is kept once, and no other is,** on any number of cores. Each
  keeps its own position, error and half-magnitude bin, and is counted once in that bin.
- **Every covered galaxy is in exactly one class of magnitude, and every class holds at least 1% of
  them.** No class could have ended at a brighter magnitude. Using the classes in the starting
  guesses and in learning is only tested.
- **Storing a number or an id doesn't change it,** except that -0 becomes 0 and the spaces around an
  id are dropped. Finding a repeated id is only tested.
- **Every radio source that's read appears exactly once,** alone or in a pair. Unless output is lost,
  each single or pair is written once, in order. The step that names its sources gives their own
  ids, but that's only tested for catalogs with odd ids, such as those that need quotes.
- **A single source is `uncovered` exactly when its position isn't covered,** and a pair never is.
  That every pair's midpoint is covered is only tested.
- **A row has a probability for each of its own candidates, likeliest first,** and its status follows
  from its probabilities and its separation as said above. An unmatched row has no galaxy above 0.3.
  The order of two galaxies that round to the same digits is only tested.
- **A match has no close rival in its row,** at any confidence, with `--accept-within` or without.
  Its probability is more than twice that of each alternative, of `no_galaxy` and of `other_pairing`.
  Finding the other pairings is only tested. An uncovered galaxy is no rival, and nor is a pair
  whose midpoint doesn't count.
- **`--accept-within` changes a status only from `ambiguous` to `matched`, and never for a separation
  above ARCSEC.** That the separation it judges is the one that's printed, and that a row's other
  cells stay the same, are only tested.
- **The warning of emptier sky is chosen exactly when the scaled bystander totals call for it.**
  Counting the bystanders and the covered sources is only tested.

The claims are beside the code, and most of their lemmas are in src/proofs/. To read a file without
them, run `stet doc FILE --code`.

**Checked on every run,** by a panic:
- A row's probabilities add up to at most 1.
- The pieces of a catalog are numbered with no gap or repeat, and none has too many rows.
- The galaxies that a search finds are in the order of their targets, so none is passed over.

**Only tested,** by `stet test --scripts`:
- The whole output equals that of a plain version of the program, src/plain.tests, which compares
  everything with everything. That's tried on generated surveys, in several styles of CSV, with
  every option varied, and on catalogs that three cores read in pieces.
- That's tried with generated outlines too, which checks the covered share of a field, the weights
  of uncovered lobes and the scaled rate. Adding uncovered galaxies changes only their total.
- On made-up surveys, with an outline or without, `--accept-within` accepts just the rows that their
  printed cells call for. The shortcut for shifted copies drops nothing that it would accept.
- The covered half of a made-up survey is matched as well as a whole one. Its outline is full-size,
  and gives the same output when it's shuffled, piped, or read by 1 or 7 cores.
- The built program prints the same on 1, 3 and 7 cores, from a file or a pipe, for 800,000 galaxies
  with differing errors.
- Search circles take in the points on their edges, at the poles, where longitude wraps, and from a
  milliarcsecond to the whole sky. Counts of neighbors equal those of a full comparison, and so do
  the neighbors of shifted radio sources.
- Both bystander totals equal those of a full comparison, at the poles, where longitude wraps and
  however the galaxies thin out. Rows are the plain version's with a warning or without.
- Lobes at exactly `--pair-span` and `--pair-ratio` are tried as a pair, anywhere on the sky and in
  any unit of flux, and sources at exactly the ratio count as similar.
- `host_fraction` counts each object once, in any mix of singles and doubles with hosts. A few
  sources can teach little about any magnitude, however rare it is.
- Only the galaxies in a field crowd it, whatever their errors.
- Every option that takes a value is refused if it's given twice.
- A midpoint counts just if its odds are at least 1 to 4, real or shifted. The shortcut that skips a
  hopeless one skips nothing that could count.
- `other_pairing` is what trying every pairing gives, among up to six sources, and never less among
  ten.
- A likely host of a source, or of its pair, is no candidate of that source once it's shifted.
- Cores that read one file in several places get what reading it from the start does.
- If a catalog is replaced or written to during a run, the run answers for one version or refuses.
- Crowding, brightness, the choice of pairs and the false match rate, on small cases and on made-up
  surveys whose hosts are known. slow/large_survey.py is the largest.
- Damaged catalogs are refused. One that's cut inside a line is refused, or named in a warning.

## Finding your way in the code
| Where | What it does |
|-|-|
| main, settings | Read the command line, and call the rest |
| loading, catalog, cells, ids | Read the files |
| outline, shapes, grid | Say which sky is covered |
| galaxies, bands, circles, packed, sky | Keep the galaxies, and find those near a position |
| radio, pair_limits, clearance, batches | Arrange the radio sources, shift them and find possible pairs |
| search, variances, singles, lobes, bystanders | Find the candidates of sources and midpoints |
| hosts, classes, grouping, verdict | Weigh them, choose the pairs and give each row its status |
| matching, sweep, shifted, totals | Run those steps on the real and the shifted copies |
| report, digits | Print the output |

Those are the modules in src/, and their own tests are beside them. The tests of the whole command are
in src/command/, by feature, and src/main.tests has their way to run it. The scripts in test/ try the
built program on large catalogs. [NOTES.md](NOTES.md) has the rules that must always hold.

The build is tuned by the profile in src/main.counts. After rewriting or renaming the busiest code,
take it again:

    stet build --profile -- slow/typical_work.py tmp/main
