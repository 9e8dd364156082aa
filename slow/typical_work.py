#!/usr/bin/env python3
"""Gives the built program each kind of work that matters, for taking src/main.counts:

    stet build --profile -- slow/typical_work.py tmp/main

Work that's left out here may be built for size, and get much slower. It all runs on one core, so
that no count is lost.
"""
import math
import os
import random
import sys
import tempfile

sys.dont_write_bytecode = True
sys.path.insert(0, os.path.join(os.path.dirname(os.path.abspath(__file__)), "..", "test"))
import harness
import mock_survey

os.environ["PROGRAM"] = os.path.abspath(sys.argv[1])
os.environ["STET_CORES"] = "1"
folder = tempfile.TemporaryDirectory()
os.chdir(folder.name)
rng = random.Random(4)


def off_the_pole(row):
    """Turns the sky so that the south pole goes to a declination of -30."""
    ra, dec = math.radians(float(row[1])), math.radians(float(row[2]))
    x, y, z = math.cos(dec) * math.cos(ra), math.cos(dec) * math.sin(ra), math.sin(dec)
    x, z = x / 2 + z * math.sqrt(0.75), z / 2 - x * math.sqrt(0.75)
    ra, dec = math.degrees(math.atan2(y, x)) % 360, math.degrees(math.asin(z))
    return [row[0], f"{ra:.7f}", f"{dec:.7f}", *row[3:]]


def anywhere(row):
    dec = math.degrees(math.asin(rng.uniform(-1, 1)))
    return [row[0], f"{rng.uniform(0, 360):.7f}", f"{dec:.7f}", *row[3:]]


def run(change, *options, times=1, piped=None):
    """Runs on the survey, with a change to each of its rows."""
    for name, rows in catalogs.items():
        harness.write(name, map(change, rows))
    for _ in range(times):
        harness.output(*options, piped=piped)


mock_survey.write(30_000)
harness.output()
catalogs = {name: [off_the_pole(row) for row in harness.read(name)]
            for name in ("radio.csv", "optical.csv")}
run(list, times=8)
harness.output(piped="optical.csv")
harness.output("--confidence", "0.95", "--accept-within", "2")
harness.output("--pair-span", "200", "--shift", "400")

harness.write("coverage.csv", [(170 + x / 4, 170.25 + x / 4, y / 4 - 40, y / 4 - 39.75)
                               for x in range(50) for y in range(400)])
harness.write("mask.csv", [(f"{rng.uniform(170, 190):.7f}", f"{rng.uniform(-40, -20):.7f}",
                            rng.randrange(60)) for _ in range(30_000)])
harness.output("--coverage", "coverage.csv", "--mask", "mask.csv")

# Lines that end in CR LF.
for name in catalogs:
    with open(name) as file:
        text = file.read()
    with open(name, "w", newline="\r\n") as file:
        file.write(text)
harness.output()

# Ids that are names, ids that need quotes, long numbers and errors of all sizes.
run(lambda row: [f"J{row[1]}{row[2]} {row[0]}", *row[1:]])
run(lambda row: [f"{row[0]},a", *row[1:]])
run(lambda row: [row[0], *(f"{cell}{rng.randrange(1000):03}" for cell in row[1:3]), *row[3:]])
run(lambda row: [*row[:3], f"{(40 if rng.random() < 0.005 else 2) * rng.random():.3f}", row[4]])

# The whole sky, and a field that's as wide.
run(anywhere)
catalogs = {name: rows[:len(rows) // 15] for name, rows in catalogs.items()}
run(list, "--field", "648000")
