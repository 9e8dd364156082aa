# skymatch

Says which optical galaxy produced each radio source. It allows for position errors, crowded fields
and pairs of radio lobes, and estimates how many of its matches are false.

    stet build
    tmp/main example/radio.csv example/optical.csv

That prints [example/matches.csv](example/matches.csv). A million radio sources and 40 million
galaxies take about 1.2 seconds on four cores with AVX-512, and 0.8 GB of memory, if the files are
already cached. About 6% of that is for counting bystanders. A pipe takes about twice as long.
Positions with more than seven decimal places, or ids that aren't simply numbered in order, take
more memory: 1.1 to 1.6 GB in trials. If any error is large enough that it might lengthen a shift,
which by default is above 8″, a run takes 10% to 15% longer.

The build uses the profile in src/main.counts, which saves about 3%. After rewriting the busiest
code, take it again with `stet build --profile`, on small catalogs and with `STET_CORES=1`.

## Input
Each catalog is a CSV file or a pipe, whose first line names its columns. Other columns are ignored.

| Column | Meaning |
|-|-|
| `id` | A name that no other row has |
| `ra`, `dec` | The position in degrees, from 0 to 360 and from -90 to 90 |
| `error` | The 1-sigma position error along each axis, in arcseconds |
| `flux` | Radio only: above 0, in any one unit |
| `mag` | Optical only: from -30 to 100 |

A catalog whose last byte isn't a line feed is accepted, with a warning on standard error that it
may have been cut short. A cut between rows goes unnoticed.

| Option | Default | Meaning |
|-|-|-|
| `--confidence` | 0.8 | The probability that an answer needs, from 0.7 to 0.999 |
| `--systematic` | 0.1″ | The error between the catalogs' frames, added in quadrature |
| `--field` | 120″ | The radius in which crowding is measured |
| `--pair-span` | 60″ | How far apart two lobes may be, or 0 for no pairs |
| `--pair-ratio` | 4 | How many times brighter one lobe may be than the other |
| `--shift` | 120″ | How far to shift the radio sources. It must be at least twice the pair span |

The exit code is 1 for a damaged catalog, 2 for a wrong option or a file that can't be read, and 3
if output was lost. A file that's written to while it's being read counts as one that can't be read.
Warnings leave the exit code at 0. A successful run with none writes nothing on standard error.

## Output
Lines that begin with `#` give the totals and the false match rate. Then comes CSV, with a row for
each single source or pair, in the radio catalog's order.

| Column | Meaning |
|-|-|
| `kind`, `radio`, `partner` | `single` or `pair`, and the ids of its sources |
| `ra`, `dec` | The source's position, or the pair's midpoint |
| `status` | `matched` if one galaxy's probability reaches the confidence, `unmatched` if `no_galaxy` does, and otherwise `ambiguous` |
| `galaxy`, `separation`, `probability` | The likeliest galaxy and its distance in arcseconds, unless the row is unmatched |
| `alternatives`, `alternative_probabilities` | Every other candidate, likeliest first, separated by semicolons |
| `no_galaxy` | The probability that the host isn't in the catalog |
| `other_pairing`, `other_pairing_galaxy` | The probability that these sources should be paired some other way, or split, and the likeliest host if so |

A row's probabilities add up to 1, before they're rounded down.

A *bystander* of a radio source is a galaxy within 30″ of it, inclusive, that isn't one of its own
candidates. `bystanders` is the sum over all sources, paired or not, and `bystanders_after_shift` is
the mean of that sum over the four shifted copies. If the first is at least 100, and the second is
less than three quarters of it, this line follows them, and standard error says the same:

    # warning: shifted sources land in emptier sky, so the false match rate may be too low

Small catalogs and mild losses pass unwarned, and strong clustering may set it off.

## Method
1. **Candidates** are the galaxies within five times the combined error. The sky is divided into
   bands of declination, and the directions in reach, rounded to 32 bits, are compared 16 at a time
   with SIMD. Exact unit vectors then decide for each candidate, and for each neighbor that's too
   near the edge of the field to tell. So the rounding changes no answer.
2. **Each is weighed against a random neighbor** by a likelihood ratio, from its offset, its
   magnitude and the density of galaxies around it. How many sources have a host (`host_fraction`),
   and how bright hosts are, is learned from the catalogs.
3. **Two similar sources become a pair** if their midpoint may have a host, and that explains them
   better than being unrelated does. Its candidates together need odds of at least 1 to 4 against no
   galaxy, whatever `--confidence` says, so a pair can have any status. Below that the pair isn't
   weighed at all, and its lobes may be `unmatched` with `no_galaxy` at 1, or matched by themselves.
   The best odds go first. `other_pairing` then weighs every other way to pair the sources nearby,
   including those that change several pairs at once. Where more than six sources are tangled it may
   err high, which can only make a row ambiguous.
4. **The false match rate** is the mean number of matches when the radio catalog is shifted north,
   east, south and west, over the number of real matches. It usually errs high, since every shifted
   source lacks a host: on the made-up survey in the tests it says 3.4%, and the truth is 1.2%. A
   source is shifted further than `--shift` if its own error or its host's calls for that.

The program doesn't know a survey's outline. Within `--field` of an edge it sees too few neighbors,
and a source that's shifted off the edge matches nothing, which makes the false match rate too low.
So give it optical data that reaches a few arcminutes past the radio sources, and not just the
galaxies nearest to each. The warning above catches only a large loss.

Every two similar sources within `--pair-span` are tried, so take out any rows that share a
placeholder position. 3,000 at one spot take about 6 seconds, and that grows as their square.

## What's proved and what's tested
**Proved,** for every input on which the program doesn't panic:
- **Candidate lists equal those of a full comparison, if the search circles are large enough.** No
  galaxy is missed, made up or listed twice, in any band, and where longitude wraps. A midpoint gets
  either that list or, if it's skipped as hopeless, none. The proof assumes that each circle's box
  and its rounded test take in all of its candidates. That's trigonometry, which is where the poles
  come in, and it's only tested. So are which midpoints are skipped, and filing each list under its
  own source or pair.
- **Every galaxy is kept once,** with its own position, error and class of magnitude, however the
  pieces of the catalog are shared among cores. The counts of magnitudes take in every core's, and
  so do the largest errors, which set how far a search looks. The proof starts from each piece's
  numbers. Cutting a file into pieces, and parsing them, are only tested.
- **Packed numbers and ids come back as they were,** except that -0 is 0 and the spaces around an id
  are dropped. Finding an id's cell, and finding a repeated id, are only tested.
- **Every radio source appears exactly once** in the list of singles and pairs. Unless output is
  lost, the report writes its head and then one row for each of those, in order. The cells that
  name a row's sources have their ids, if none in that piece of the catalog needs quotes. Quoting,
  the rest of a row's text and the totals are only tested.
- **A row's probabilities are for just its own candidates, likeliest first,** and its status follows
  from them as the table above says. At any confidence, no rival of a match has even half of its
  probability, be it another galaxy, no galaxy or another pairing. An unmatched row has no galaxy
  above 0.3. Working out the probabilities is only tested, and so is the order of two that round to
  the same digits.
- **The warning of emptier sky is chosen just when the bystander totals call for it.** Counting the
  bystanders, and printing the warning, are only tested.

Each of those is about one stage. That main hands each stage's result to the next is only tested.
The claims are beside the code, and most of their lemmas are in src/proofs/. To read a file without
them, run `stet doc FILE --code`.

**Checked on every run,** by a panic:
- A row's probabilities add up to at most 1.
- The pieces of a catalog are numbered with no gap or repeat, and none has too many rows.
- The galaxies that a search finds are in the order of their targets, so none is passed over.

**Only tested:**
- The whole output equals that of a plain version of the program, src/plain.tests, which compares
  everything with everything. That's tried on generated surveys, in several styles of CSV, with
  every option varied, and on catalogs that three cores read in pieces.
- The built program prints the same on 1, 3 and 7 cores, from a file or a pipe, for 800,000 galaxies
  with differing errors.
- Search circles take in the points on their edges, at the poles, where longitude wraps, and from a
  milliarcsecond to the whole sky. Counts of neighbors equal those of a full comparison, and so do
  the neighbors of shifted radio sources.
- Both bystander totals equal those of a full comparison, at the poles, where longitude wraps and
  however the galaxies thin out. Rows are the plain version's with a warning or without.
- A midpoint counts just if its odds are at least 1 to 4, real or shifted. The shortcut that skips a
  hopeless one skips nothing that could count.
- `other_pairing` is what trying every pairing gives, among up to six sources, and never less among
  ten.
- A likely host of a source, or of its pair, is no candidate of that source once it's shifted.
- Cores that read one file in several places get what reading it from the start does.
- If a catalog is replaced or written to during a run, the run answers for one version or refuses.
- Crowding, brightness, the choice of pairs and the false match rate, on small cases and on made-up
  surveys whose hosts are known. No real survey has been tried. slow/large_survey.py is the largest.
- Damaged catalogs are refused. One that's cut inside a line is refused, or named in a warning.
