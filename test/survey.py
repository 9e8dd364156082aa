#!/usr/bin/env python3
"""Runs the built program on made-up surveys, and compares its answers with the truth."""
import bisect
import math
import random
import sys

sys.dont_write_bytecode = True
import harness
import mock_survey


def places(name):
    """Returns each id's ra and dec in radians, and its error."""
    return {row_id: (math.radians(float(ra)), math.radians(float(dec)), float(error))
            for row_id, ra, dec, error, _ in harness.read(name)}


def chord(a, b):
    """Returns the distance in arcseconds, by the haversine formula."""
    across = math.cos(a[1]) * math.cos(b[1]) * math.sin((a[0] - b[0]) / 2) ** 2
    return 2 * math.sqrt(math.sin((a[1] - b[1]) / 2) ** 2 + across) / mock_survey.ARCSECOND


def check_candidates(rows):
    """Compares every printed list, for a source or a midpoint, with a full comparison."""
    radio, optical = places("radio.csv"), places("optical.csv")
    for row in rows:
        a = center = radio[row["radio"]]
        variance = a[2] ** 2
        if row["partner"]:
            b = radio[row["partner"]]
            center = math.radians(float(row["ra"])), math.radians(float(row["dec"]))
            assert all(abs(chord(center, lobe) - chord(a, b) / 2) < 0.001 for lobe in (a, b)), row
            variance = (a[2] ** 2 + b[2] ** 2) / 4 + (0.05 * chord(a, b)) ** 2
        expected = [name for name, galaxy in optical.items()
                    if chord(center, galaxy) <= 5 * math.sqrt(variance + 0.1 ** 2 + galaxy[2] ** 2)]
        listed = [name for name in [row["galaxy"], *row["alternatives"].split(";")] if name]
        assert sorted(listed) == sorted(expected), row


def cone_search(optical):
    """Returns a function that gives the ids of the galaxies within some arcseconds of a place."""
    names = sorted(optical, key=lambda name: optical[name][1])
    decs = [optical[name][1] for name in names]

    def within(center, radius):
        south, north = (bisect.bisect(decs, center[1] + side * (radius + 1) * mock_survey.ARCSECOND)
                        for side in (-1, 1))
        return [name for name in names[south:north] if chord(center, optical[name]) <= radius]

    return within


def check_bystanders(summary):
    """Counts them afresh. No error may be so large that it lengthens a shift."""
    radio, optical = places("radio.csv"), places("optical.csv")
    within = cone_search(optical)

    def total(shift, bearing):
        count = 0
        for ra, dec, error in radio.values():
            place = mock_survey.moved((math.degrees(ra), math.degrees(dec)), shift, bearing)
            center = tuple(map(math.radians, place))
            count += sum(chord(center, optical[name]) > 5 * math.hypot(error, 0.1, optical[name][2])
                         for name in within(center, 30))
        return count

    assert int(summary["bystanders"]) == total(0, 0)
    shifted = [total(120, quarter * math.tau / 4) for quarter in range(4)]
    assert float(summary["bystanders_after_shift"]) == sum(shifted) / 4


def keep_cones(radius):
    """Keeps only the galaxies within some arcseconds of a radio source."""
    within = cone_search(places("optical.csv"))
    kept = {name for source in places("radio.csv").values() for name in within(source, radius)}
    harness.write("optical.csv", [row for row in harness.read("optical.csv") if row[0] in kept])


def vary_errors():
    """Gives each galaxy its own error. They shrink through the file, and a few are large."""
    rng = random.Random(2)
    rows = harness.read("optical.csv")
    error = harness.COLUMNS["optical.csv"].index("error")
    for at, row in enumerate(rows):
        largest = 40 if rng.random() < 0.005 else 2 * (1 - at / len(rows))
        row[error] = f"{largest * rng.random():.3f}"
    harness.write("optical.csv", rows)


def check_any_cores():
    """The output doesn't depend on how many cores read the galaxies, or from what."""
    expected = harness.output()
    for cores in 1, 3, 7:
        for piped in None, "optical.csv":
            assert harness.output(cores=cores, piped=piped) == expected, (cores, piped)


truth = mock_survey.write(400)
summary, rows = harness.run(truth)
check_candidates(rows)
check_bystanders(summary)
vary_errors()
check_candidates(harness.run(truth)[1])
check_any_cores()

truth = mock_survey.write(40_000)
mock_survey.check_quality(truth, *harness.run(truth))
mock_survey.check_acceptance(truth, "2", "--confidence", "0.95")
vary_errors()
check_candidates(harness.run(truth)[1][::8000])
check_any_cores()

# When the catalogs have nothing to do with each other, that has to show.
truth = mock_survey.write(10_000, related=False)
summary, _ = harness.run(truth)
print(summary)
assert float(summary["host_fraction"]) < 0.05
assert int(summary["matched"]) < 10 or float(summary["false_match_rate"]) > 0.5

# Cone searches make the false match rate too low, which mustn't pass without a word.
truth = mock_survey.write(2000)
for radius in 60, 30, 10:
    keep_cones(radius)
    summary, _ = harness.run(truth)
    print(summary)
    assert "emptier sky" in summary["warning"]
check_bystanders(summary)
