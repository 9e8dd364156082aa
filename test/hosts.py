#!/usr/bin/env python3
"""Runs the built program on large catalogs that could mislead it about what hosts are like."""
import random
import sys

sys.dont_write_bytecode = True
import harness


def run(sources, galaxies):
    harness.write("radio.csv", sources)
    harness.write("optical.csv", galaxies)
    return harness.run([source[0] for source in sources])


# Every source is a lobe, and every pair has a bright galaxy at its midpoint.
uniform = random.Random(1).uniform
places = [(10 + n % 50 / 20, n // 50 / 20) for n in range(2000)]
galaxies = [(f"H{n}", *place, 0.1, uniform(18, 22)) for n, place in enumerate(places)]
galaxies += [(f"G{n}", uniform(9.7, 12.7), uniform(-0.3, 2.2), 0.1, uniform(18, 24))
             for n in range(75_000)]
lobes = [(f"{side}{n}", ra, dec + north, 1, 10)
         for n, (ra, dec) in enumerate(places) for side, north in (("S", -0.004), ("N", 0.004))]
summary, _ = run(lobes, galaxies)
assert (summary["matched"], summary["host_fraction"]) == ("1982", "0.9793"), summary

# A source is exactly on a bright galaxy, and beside the only one of magnitude 99.
_, [row] = run([("R", 10, 0, 1, 1)], galaxies + [("FAINT", 10, 0.0005, 0.1, 99)])
assert (row["status"], row["galaxy"], row["probability"]) == ("matched", "H0", "0.9379"), row

# The only galaxy of its magnitude could be anywhere among 150 sources that have no host.
uniform = random.Random(1).uniform
galaxies = [(f"G{n}", uniform(7, 13), uniform(-3, 3), 0.1, uniform(18, 24)) for n in range(360_000)]
places = [(ra, dec) for _, ra, dec, _, _ in galaxies if abs(ra - 10) < 0.5 and abs(dec) < 0.5][:350]
places += [(uniform(9.5, 10.5), uniform(-0.5, 0.5)) for _ in range(150)]
sources = [(f"R{n}", *place, 1, 1) for n, place in enumerate(places)]
for error, magnitude in (999, 99), (999, 12), (300, 99):
    _, rows = run(sources, galaxies + [("VAGUE", 10, 0, error, magnitude)])
    assert not any(row["status"] == "matched" and row["galaxy"] == "VAGUE" for row in rows)
