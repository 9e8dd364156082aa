"""Reads and writes CSV files, and runs the built program on them, in the current folder."""
import contextlib
import csv
import os
import subprocess
import time

COLUMNS = {
    "radio.csv": ["id", "ra", "dec", "error", "flux"],
    "optical.csv": ["id", "ra", "dec", "error", "mag"],
    "coverage.csv": ["ra_min", "ra_max", "dec_min", "dec_max"],
    "mask.csv": ["ra", "dec", "radius"],
}


@contextlib.contextmanager
def writer(name):
    """Begins a file with the names of its columns, and gives a csv.writer for its rows."""
    with open(name, "w") as file:
        rows = csv.writer(file, lineterminator="\n")
        rows.writerow(COLUMNS[name])
        yield rows


def write(name, rows):
    with writer(name) as file:
        file.writerows(rows)


def read(name):
    """Returns a file's rows, without the names of its columns."""
    with open(name) as file:
        return list(csv.reader(file))[1:]


def output(*options, cores=None, piped=None):
    """Returns what's printed for radio.csv and optical.csv. The file named by `piped` comes through
    a pipe. The run has to succeed, and standard error has to have just the output's warnings."""
    arguments = ["/dev/stdin" if word == piped else word
                 for word in ("radio.csv", "optical.csv", *options)]
    contents = None
    if piped:
        with open(piped, "rb") as file:
            contents = file.read()
    environment = {**os.environ, "STET_CORES": str(cores)} if cores else None
    done = subprocess.run([os.environ["PROGRAM"], *arguments], input=contents, env=environment,
                          capture_output=True)
    stdout, stderr = done.stdout.decode(), done.stderr.decode()
    warnings = [f"skymatch: {line[2:]}" for line in stdout.splitlines() if line.startswith("# warning")]
    assert (done.returncode, stderr.splitlines()) == (0, warnings), stderr
    return stdout


def run(source_ids, *options):
    """Returns the totals and the rows, after checking that each source appears exactly once."""
    start = time.monotonic()
    lines = output(*options).splitlines()
    print(f"matched {len(source_ids)} radio sources in {time.monotonic() - start:.1f} s")

    summary = dict(line[2:].split(": ") for line in lines if line.startswith("#"))
    rows = list(csv.DictReader(lines[len(summary):]))
    listed = [name for row in rows for name in (row["radio"], row["partner"]) if name]
    assert sorted(listed) == sorted(source_ids)
    return summary, rows
