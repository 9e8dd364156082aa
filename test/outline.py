#!/usr/bin/env python3
"""Runs the built program on a half-covered survey, with an outline as large as a real one."""
import math
import random
import sys

sys.dont_write_bytecode = True
import harness
import mock_survey

OPTIONS = ["--coverage", "coverage.csv", "--mask", "mask.csv"]
rng = random.Random(3)


def vector(ra, dec):
    ra, dec = math.radians(ra), math.radians(dec)
    return math.cos(dec) * math.cos(ra), math.cos(dec) * math.sin(ra), math.sin(dec)


def stars(count, south, north):
    return [(round(rng.uniform(0, 360), 7), round(rng.uniform(south, north), 7), rng.randrange(60))
            for _ in range(count)]


# The boxes go from longitude 270.125 through 0 to 90.125. Most circles are clear of the survey, so
# that the rest can all be tried here.
boxes = [((270.125 + column / 4) % 360, (270.375 + column / 4) % 360, row / 4 - 90, row / 4 - 89.75)
         for column in range(720) for row in range(417)]
near = stars(200, -90, -85) + [(0, -87, 3600), (200, -89.95, 600)]
circles = near + stars(1_000_000, -84, 14) + [(0, -30, 20_000)]
holes = [(vector(ra, dec), 2 * math.sin(radius * mock_survey.ARCSECOND / 2))
         for ra, dec, radius in near]


def write_outline():
    harness.write("coverage.csv", boxes)
    harness.write("mask.csv", circles)


def is_observed(ra):
    return not 90.125 < float(ra) < 270.125


def is_covered(row):
    place = vector(float(row["ra"]), float(row["dec"]))
    return is_observed(row["ra"]) and all(math.dist(place, center) > chord for center, chord in holes)


truth = mock_survey.write(40_000)
write_outline()
mock_survey.check_acceptance(truth, "2", "--confidence", "0.95", *OPTIONS)
summary, rows = harness.run(truth, *OPTIONS)
for row in rows:
    assert (row["status"] != "uncovered") == is_covered(row), row

# The covered half is matched as well as a whole survey is.
seen = {name: truth[name] for row in rows if row["status"] != "uncovered"
        for name in (row["radio"], row["partner"]) if name}
mock_survey.check_quality(seen, summary, [row for row in rows if row["radio"] in seen])

# Nothing depends on the order of the shapes, on how many cores read them, or from what.
expected = harness.output(*OPTIONS)
rng.shuffle(boxes)
rng.shuffle(circles)
write_outline()
for cores, piped in (1, "coverage.csv"), (7, "mask.csv"):
    assert harness.output(*OPTIONS, cores=cores, piped=piped) == expected, piped

galaxies = harness.read("optical.csv")
kept = [cells for cells in galaxies if is_observed(cells[1])]
harness.write("optical.csv", kept)
expected = expected.replace(f"# galaxies: {len(galaxies)}", f"# galaxies: {len(kept)}")
assert harness.output(*OPTIONS, cores=4) == expected

# A mask's rows can be shorter than any catalog's, so that more of them fit in a piece.
harness.write("mask.csv", [(1, 1, 1)] * 200_000)
printed = harness.output("--mask", "mask.csv", cores=4)
assert "# uncovered: 0\n" in printed and "# warning" not in printed
