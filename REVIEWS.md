# Reviews

## 2027-01-08, at f365af1
Two bugs. Both need galaxies whose errors are arcminutes wide, such as a placeholder of 999, which
the input rules allow. None was found in `--accept-within`.

### Bug 1: one badly placed galaxy is matched to most of the sources that have no host
This makes 36 square degrees of galaxies around one square degree of radio sources. R0 to R349 sit on
their hosts, and R350 to R499 are at random places and have none.

    import random
    u = random.Random(1).uniform
    galaxies = [(u(7, 13), u(-3, 3), u(18, 24)) for _ in range(360000)]
    hosts = [g for g in galaxies if abs(g[0] - 10) < .5 and abs(g[1]) < .5][:350]
    blanks = [(u(9.5, 10.5), u(-.5, .5)) for _ in range(150)]
    with open("optical.csv", "w") as out:
        print("id,ra,dec,error,mag", file=out)
        for n, g in enumerate(galaxies): print(f"G{n},{g[0]},{g[1]},0.1,{g[2]}", file=out)
    with open("radio.csv", "w") as out:
        print("id,ra,dec,error,flux", file=out)
        for n, s in enumerate(hosts + blanks): print(f"R{n},{s[0]},{s[1]},1,1", file=out)

Run `tmp/main radio.csv optical.csv`, then `echo BAD,10,0,999,99 >> optical.csv`, and run it again.

**The right answer** is nearly that of the first run. One faint galaxy that could be anywhere in the
field isn't the host of over a hundred unrelated sources, up to 40′ from it. With a magnitude of 22
in place of 99, the program agrees. And if it does match them, NOTES.md's rule 5 says that the false
match rate mustn't flatter them.

**The program** matches 133 rows to BAD, so at least 27% of its matches are false, and the rate falls:

| | Without BAD | With BAD |
|-|-|-|
| `matched` | 354 | 484 |
| `unmatched` | 143 | 0 |
| `host_fraction` | 0.7063 | 0.9712 |
| `false_match_rate` | 0.051554 | 0.038223 |
| R350 | `unmatched`, `no_galaxy` 1.0000 | `matched` to BAD, 1726.624″ away, at 0.9870 |

That run does warn of emptier sky. Given the true outline, a `--coverage` box of `7,13,-3,3`, it has
the same 133 matches, a rate of 0.053798 and no warning. A magnitude of 12 does the same as 99, and
an error of 300 gives 23 such matches with no warning.

### Bug 2: galaxies a degree away turn a sure match into `unmatched`

    printf 'id,ra,dec,error,flux\nR,10,0,1,1\n' > radio.csv
    printf 'id,ra,dec,error,mag\nG,10,0.0009,0.1,20\n' > optical.csv
    for n in $(seq 100 999); do echo F$n,10.$n,1,999,20; done >> optical.csv
    tmp/main radio.csv optical.csv

**The right answer** is `matched` to G, 3.240″ away, at about 0.99. README.md says that crowding is
measured within `--field`, 120″, and G is alone there. The others are all at least 3600″ away, and
even with their errors, fewer than 0.01 of them would be expected in that field. The program gives
0.9899 without them, and also if their errors are 0.1.

**The program** says `unmatched`, with `no_galaxy` at 0.9048, G at 0.0951 and each of the others at
0.0000. There's no warning. On test/mock_survey.py's survey of 20,000 sources, giving an error of 999
to about 1% of the galaxies, none of them a host, takes `matched` from 12,180 to 9,526. The
`unmatched` rows that really have a host go from 34 to 677.

### Gaps for the owner to decide
- **A second `--mask` silently replaces the first.** With the example's mask and then another file,
  `blank` is `unmatched` with `no_galaxy` at 1, though it's behind a star. Refuse that, or use both?
- **With cutouts, `--coverage` silences the warning, and the rate means little.** For 400 made-up
  sources with a 60″ box of galaxies around each, the rate is 0.000000, against 0.026423 with the whole
  catalog. That's warned of only without the outline. With it, the one hint is that
  `covered_after_shift` is 1.50. Warn when so few shifted sources are covered?
- **A mask can make an answer look sure.** A 1″ circle on the example's G4 makes `blended` `matched`
  at 0.9996, and a 5″ one on G5 leaves both lobes `unmatched` at 1.0000. Masking 5% of a made-up
  survey of 100,000 sources, in 10″ circles, took the `unmatched` rows that have a host from 150 to
  927, of which 565 were lobes. Mark rows whose search or midpoint is partly hidden?
- **`--accept-within` can match a galaxy that's probably not the host.** On that survey, with
  `--systematic 5 --accept-within 5`, 72 matches were below a half, down to 0.3752, and 18 of those
  were wrong. Yet it holds back near rows with a close rival, which is NOTES.md's open question.
- **A catalog that's cut between rows passes unwarned.** Losing the last quarter of that survey's
  galaxies, sorted by `ra`, took `unmatched` from 27,724 to 46,345.
- **Wide pairs are slow.** That survey takes 0.2 seconds, or 15 with `--pair-span 600 --shift 1200`.
  6,000 sources at one spot take 12 seconds.

### Tried, with nothing wrong
- 45,000 random skies against a separate full comparison in Python: candidates of singles and pairs,
  separations, coverage, real bystanders, statuses, totals, and each source once. They took in the
  poles, the wrap, errors from 0 to 648000, options at their limits, odd ids and styles of CSV. Each
  was run again with `--accept-within`, often at a row's own separation or 0.001 below it.
- The same output on 1 and 7 cores, and from a 19 GB pipe of the same galaxies in wide rows.
- Empty and doubled catalogs, bare CRs, stray quotes, damage and a repeated id far into a large
  file, a link, a folder, its own output as input, a full disk and wrong option values.
- Outlines of 8,000 crossing strips, 200,000 stacked boxes and 3,000 large circles, each under 3
  seconds for 2 million galaxies.
- The false match rate was above the truth on the whole made-up survey, under 15 sets of options.

A file that's replaced during a run wasn't tried.

## 2027-01-08, second review, at 2c3dc65
Three bugs, all with ordinary errors. The first may share its cause with bug 1 above, but it needs no
badly placed galaxy. The first two use `python3 sky.py N`, below. It makes 2,000 hosts among 75,000
other galaxies, and gives the first N hosts two equal lobes, 14.4″ to each side.

    import random, sys
    u = random.Random(1).uniform
    hosts = [(10 + n % 50 / 20, n // 50 / 20) for n in range(2000)]
    with open("optical.csv", "w") as out:
        print("id,ra,dec,error,mag", file=out)
        for n, (x, y) in enumerate(hosts): print(f"H{n},{x},{y},0.1,{u(18, 22)}", file=out)
        for n in range(75000): print(f"G{n},{u(9.7, 12.7)},{u(-.3, 2.2)},0.1,{u(18, 24)}", file=out)
    with open("radio.csv", "w") as out:
        print("id,ra,dec,error,flux", file=out)
        for n, (x, y) in enumerate(hosts[:int(sys.argv[1])]):
            print(f"S{n},{x},{y - .004},1,10\nN{n},{x},{y + .004},1,10", file=out)

### Bug 1: a neighbor of a rare, faint magnitude takes the match from a bright host

    python3 sky.py 0
    echo R,10,0,1,1 >> radio.csv
    echo FAINT,10,0.0005,0.1,99 >> optical.csv
    tmp/main radio.csv optical.csv

**The right answer** names H0, which has magnitude 18.5 and is exactly at R. FAINT is 1.8″ away.
NOTES.md says that 99 counts as very faint, and that in a small catalog the starting guesses decide,
by which hosts are bright. If FAINT's magnitude is 23.9, the program does match H0, at 0.9379.

**The program** says `matched` to FAINT at 0.9954, with H0 at 0.0045, and no warning. A magnitude of
24.1, just past the other galaxies, does the same. FAINT is still matched, at 0.9496, if ten faraway
galaxies have 99 too, and at 0.8217 if there's a radio source on each of the 2,000 hosts.

### Bug 2: the more pairs of lobes a catalog has, the fewer are matched

    python3 sky.py 2000
    tmp/main radio.csv optical.csv

**The right answer** is about 2,000 matched pairs, and a `host_fraction` near 1, since README.md calls
that "how many sources have a host". Every pair has a bright galaxy exactly at its midpoint, and no
other source within 150″. Finding such pairs is a job that SPEC.md names, and a list of double sources
is a catalog that a user could have. More pairs with hosts are no evidence against the first ten.

**The program** matches one, and calls 242 lobes `unmatched`, such as S25. Its only warning is of
emptier sky. The galaxies are the same in each of these runs:

| N | 10 | 100 | 500 | 2000 |
|-|-|-|-|-|
| `pairs` | 10 | 96 | 154 | 32 |
| `matched` | 10 | 54 | 3 | 1 |
| `unmatched` | 0 | 1 | 8 | 242 |
| `host_fraction` | 0.5000 | 0.1555 | 0.0449 | 0.0151 |

Mixed catalogs show it too. On made-up surveys of 20,000 sources, of which 70% have a host,
`host_fraction` was 0.70 with no doubles, 0.57 when a tenth of the objects were doubles, 0.24 for half
and 0.08 for four fifths. The `unmatched` rows that really have a host were 4, 24, 94 and 454.

### Bug 3: lobes exactly at `--pair-ratio` or `--pair-span` are sometimes lost

    printf 'id,ra,dec,error,flux\nA,10,10,1,0.7\nB,10,10.01,1,2.1\n' > radio.csv
    printf 'id,ra,dec,error,mag\nG,10,10.005,0.1,18\n' > optical.csv
    tmp/main radio.csv optical.csv --pair-ratio 3
    tmp/main radio.csv optical.csv --pair-span 36

**The right answer** to both is one pair, `matched` to G. B is just 3 times as bright as A and just 36″
from it, and README.md says that lobes "may be" that much. It also allows flux "in any one unit". The
first run does find the pair if the fluxes are 7 and 21, and the second if all three are 10° south.

**The program** prints two singles in both runs, each `unmatched` with `no_galaxy` at 1.0000.

### Gaps for the owner to decide
- **A wide `--field` makes random neighbors look sure, even with the true outline.** On a made-up tile
  0.6° across, `--field 648000` took the share of wrong matches from 2.0% to 9.5%, while their
  probabilities implied 0.7%. At 36000 it was 5.3%. The false match rate does rise, but README.md says
  only that 49 points can miss small holes. Warn of a field that's much wider than the survey?
- **Lobes can set off the warning of emptier sky,** as in bug 2, where the galaxies reach well past
  every shifted source. By README.md's definition, a pair's own host is a bystander of both lobes.
- **Two lone quotes in an ignored column swallow a row.** With ditto marks, as in `A,11,0,0.1,20,"` and
  then `G,10,0,0.1,20,"`, G is lost without a warning. That's valid CSV. Warn of cells with line feeds?
- **One stray quote takes memory of twice the file's size.** With `12" wide` in a note on line 2, a
  2.6 GB catalog is rightly refused, but after 11.5 seconds and 5 GB, against 1.9 seconds and 0.9 GB
  for a whole run without it. One larger than memory wasn't tried.
- **Very deep radio fields are slow with the default options.** 100,000 sources take 12 seconds in two
  square degrees, or 0.1 with `--pair-span 0`, and 34 seconds in one with denser galaxies.

### Tried, with nothing wrong
- 280 runs while the optical file was renamed over, relinked, overwritten, cut, added to or removed.
  Each answered for one version or refused.
- A survey of 50,000 sources, turned onto the wrap, to 60°, 86.7° and both poles, kept every pair,
  status, candidate and `probability`. Reversing both files' rows changed no status or named galaxy.
- A build with `--no-avx512` prints the same for 2 million galaxies, under four sets of options.
- Made-up surveys with cores between lobes, tight triples, doubled sources, radio errors of up to
  999″, and 5% to 100% hosts. The false match rate was above the truth in each. It was below in two
  others, with no hosts or only doubles, but each of those had just one wrong match.
- 40 odd spellings of numbers and ids, each in a file with quotes and one without.
