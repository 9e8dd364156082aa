# Reviews

## 2027-01-08, at f365af1
Two bugs. Both need galaxies whose errors are arcminutes wide, such as a placeholder of 999, which
the input rules allow. None was found in `--accept-within`.

### Bug 1: one badly placed galaxy is matched to most of the sources that have no host
This makes 36 square degrees of galaxies around one square degree of radio sources. R0 to R349 sit on
their hosts, and R350 to R499 are at random places and have none.

    import random
    u = random.Random(1).uniform
    galaxies = [(u(7, 13), u(-3, 3), u(18, 24)) for _ in range(360000)]
    hosts = [g for g in galaxies if abs(g[0] - 10) < .5 and abs(g[1]) < .5][:350]
    blanks = [(u(9.5, 10.5), u(-.5, .5)) for _ in range(150)]
    with open("optical.csv", "w") as out:
        print("id,ra,dec,error,mag", file=out)
        for n, g in enumerate(galaxies): print(f"G{n},{g[0]},{g[1]},0.1,{g[2]}", file=out)
    with open("radio.csv", "w") as out:
        print("id,ra,dec,error,flux", file=out)
        for n, s in enumerate(hosts + blanks): print(f"R{n},{s[0]},{s[1]},1,1", file=out)

Run `tmp/main radio.csv optical.csv`, then `echo BAD,10,0,999,99 >> optical.csv`, and run it again.

**The right answer** is nearly that of the first run. One faint galaxy that could be anywhere in the
field isn't the host of over a hundred unrelated sources, up to 40′ from it. With a magnitude of 22
in place of 99, the program agrees. And if it does match them, NOTES.md's rule 5 says that the false
match rate mustn't flatter them.

**The program** matches 133 rows to BAD, so at least 27% of its matches are false, and the rate falls:

| | Without BAD | With BAD |
|-|-|-|
| `matched` | 354 | 484 |
| `unmatched` | 143 | 0 |
| `host_fraction` | 0.7063 | 0.9712 |
| `false_match_rate` | 0.051554 | 0.038223 |
| R350 | `unmatched`, `no_galaxy` 1.0000 | `matched` to BAD, 1726.624″ away, at 0.9870 |

That run does warn of emptier sky. Given the true outline, a `--coverage` box of `7,13,-3,3`, it has
the same 133 matches, a rate of 0.053798 and no warning. A magnitude of 12 does the same as 99, and
an error of 300 gives 23 such matches with no warning.

### Bug 2: galaxies a degree away turn a sure match into `unmatched`

    printf 'id,ra,dec,error,flux\nR,10,0,1,1\n' > radio.csv
    printf 'id,ra,dec,error,mag\nG,10,0.0009,0.1,20\n' > optical.csv
    for n in $(seq 100 999); do echo F$n,10.$n,1,999,20; done >> optical.csv
    tmp/main radio.csv optical.csv

**The right answer** is `matched` to G, 3.240″ away, at about 0.99. README.md says that crowding is
measured within `--field`, 120″, and G is alone there. The others are all at least 3600″ away, and
even with their errors, fewer than 0.01 of them would be expected in that field. The program gives
0.9899 without them, and also if their errors are 0.1.

**The program** says `unmatched`, with `no_galaxy` at 0.9048, G at 0.0951 and each of the others at
0.0000. There's no warning. On test/mock_survey.py's survey of 20,000 sources, giving an error of 999
to about 1% of the galaxies, none of them a host, takes `matched` from 12,180 to 9,526. The
`unmatched` rows that really have a host go from 34 to 677.

### Gaps for the owner to decide
- **A second `--mask` silently replaces the first.** With the example's mask and then another file,
  `blank` is `unmatched` with `no_galaxy` at 1, though it's behind a star. Refuse that, or use both?
- **With cutouts, `--coverage` silences the warning, and the rate means little.** For 400 made-up
  sources with a 60″ box of galaxies around each, the rate is 0.000000, against 0.026423 with the whole
  catalog. That's warned of only without the outline. With it, the one hint is that
  `covered_after_shift` is 1.50. Warn when so few shifted sources are covered?
- **A mask can make an answer look sure.** A 1″ circle on the example's G4 makes `blended` `matched`
  at 0.9996, and a 5″ one on G5 leaves both lobes `unmatched` at 1.0000. Masking 5% of a made-up
  survey of 100,000 sources, in 10″ circles, took the `unmatched` rows that have a host from 150 to
  927, of which 565 were lobes. Mark rows whose search or midpoint is partly hidden?
- **`--accept-within` can match a galaxy that's probably not the host.** On that survey, with
  `--systematic 5 --accept-within 5`, 72 matches were below a half, down to 0.3752, and 18 of those
  were wrong. Yet it holds back near rows with a close rival, which is NOTES.md's open question.
- **A catalog that's cut between rows passes unwarned.** Losing the last quarter of that survey's
  galaxies, sorted by `ra`, took `unmatched` from 27,724 to 46,345.
- **Wide pairs are slow.** That survey takes 0.2 seconds, or 15 with `--pair-span 600 --shift 1200`.
  6,000 sources at one spot take 12 seconds.

### Tried, with nothing wrong
- 45,000 random skies against a separate full comparison in Python: candidates of singles and pairs,
  separations, coverage, real bystanders, statuses, totals, and each source once. They took in the
  poles, the wrap, errors from 0 to 648000, options at their limits, odd ids and styles of CSV. Each
  was run again with `--accept-within`, often at a row's own separation or 0.001 below it.
- The same output on 1 and 7 cores, and from a 19 GB pipe of the same galaxies in wide rows.
- Empty and doubled catalogs, bare CRs, stray quotes, damage and a repeated id far into a large
  file, a link, a folder, its own output as input, a full disk and wrong option values.
- Outlines of 8,000 crossing strips, 200,000 stacked boxes and 3,000 large circles, each under 3
  seconds for 2 million galaxies.
- The false match rate was above the truth on the whole made-up survey, under 15 sets of options.

A file that's replaced during a run wasn't tried.
