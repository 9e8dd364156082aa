"""Makes up a survey whose true hosts are known, and scores the program's output against them.

The survey is a cap around the south pole, so it has every longitude. It has 10,000 galaxies and 500
radio sources to the square degree, and a fifth of the galaxies are in clusters.
"""
import math
import random
from decimal import Decimal

import harness

ARCSECOND = math.radians(1 / 3600)


def moved(place, distance, bearing):
    """Returns the (ra, dec) that's this many arcseconds away."""
    ra, dec = map(math.radians, place)
    out, up = math.sin(distance * ARCSECOND), math.cos(distance * ARCSECOND)
    north, east = out * math.cos(bearing), out * math.sin(bearing)
    ring = up * math.cos(dec) - north * math.sin(dec)
    z = up * math.sin(dec) + north * math.cos(dec)
    return (math.degrees(ra + math.atan2(east, ring)) % 360,
            math.degrees(math.atan2(z, math.hypot(ring, east))))


def write(radio_count, related=True):
    """Writes radio.csv and optical.csv. Returns each radio id's true (host, other lobe)."""
    rng = random.Random(1)
    height = radio_count / 500 * math.radians(1) ** 2 / math.tau
    truth, galaxy_count = {}, 0

    def anywhere():
        return rng.uniform(0, 360), math.degrees(math.asin(rng.random() * height - 1))

    def blurred(place, error):
        return moved(place, error * math.sqrt(2 * rng.expovariate(1)), rng.uniform(0, math.tau))

    clusters = [anywhere() for _ in range(radio_count // 50 + 1)]

    def galaxy_place():
        return blurred(rng.choice(clusters), 90) if rng.random() < 0.2 else anywhere()

    with harness.writer("radio.csv") as radio, harness.writer("optical.csv") as optical:
        def add_galaxy(place, magnitude):
            nonlocal galaxy_count
            galaxy_count += 1
            name = f"G{galaxy_count}"
            optical.writerow([name, f"{place[0]:.7f}", f"{place[1]:.7f}", 0.1, f"{magnitude:.2f}"])
            return name

        def add_source(place, flux, host, partner=None):
            error = 0.3 + 0.4 / flux
            ra, dec = blurred(place, error)
            name = f"R{len(truth)}"
            radio.writerow([name, f"{ra:.7f}", f"{dec:.7f}", f"{error:.3f}", f"{flux:.3f}"])
            truth[name] = (host, partner)

        while len(truth) < radio_count:
            place = galaxy_place() if related else anywhere()
            is_visible = related and rng.random() < 0.7
            host = add_galaxy(place, min(rng.gauss(20.5, 1.5), 24)) if is_visible else None
            flux = 0.2 * rng.paretovariate(0.9)
            if rng.random() < 0.1:
                span, bearing = rng.uniform(10, 58), rng.uniform(0, math.tau)
                center, row = blurred(place, 0.04 * span), len(truth)
                add_source(moved(center, span / 2, bearing), 3 * flux, host, f"R{row + 1}")
                other_flux = flux * rng.uniform(1, 9)
                add_source(moved(center, -span / 2, bearing), other_flux, host, f"R{row}")
            else:
                add_source(place, flux, host)

        while galaxy_count < 20 * radio_count:
            add_galaxy(galaxy_place(), 24 - min(rng.expovariate(0.8), 14))

    return truth


def check_quality(truth, summary, rows):
    matched = [row for row in rows if row["status"] == "matched"]
    right = [row for row in matched
             if all(truth[name][0] == row["galaxy"] for name in (row["radio"], row["partner"]) if name)]
    false_rate = 1 - len(right) / len(matched)
    estimate = float(summary["false_match_rate"])
    singles = sum(1 for host, partner in truth.values() if host and not partner)
    singles_found = sum(1 for row in right if not truth[row["radio"]][1]) / singles
    doubles = sum(1 for host, partner in truth.values() if host and partner) / 2
    doubles_found = sum(1 for row in right if row["kind"] == "pair") / doubles
    paired = sum(1 for row in rows if truth[row["radio"]] == (row["galaxy"], row["partner"])) / doubles
    print(summary)
    print(f"false: {false_rate:.4f}, estimated: {estimate:.4f}, singles matched: {singles_found:.3f}, "
          f"doubles matched: {doubles_found:.3f}, or at least named: {paired:.3f}")

    assert len(matched) == int(summary["matched"])
    assert "warning" not in summary
    assert false_rate < 0.02
    assert false_rate <= estimate < 5 * false_rate
    assert singles_found > 0.85 and doubles_found > 0.5 and paired > 0.75


def check_acceptance(truth, limit, *options):
    """Works out from a run's printed cells what adding --accept-within has to change."""
    before, expected = harness.run(truth, *options)
    for row in expected:
        if row["status"] != "ambiguous" or not row["galaxy"]:
            continue
        rivals = [*row["alternative_probabilities"].split(";"), row["no_galaxy"], row["other_pairing"]]
        is_clear = all(2 * Decimal(rival) < Decimal(row["probability"]) for rival in rivals if rival)
        if is_clear and Decimal(row["separation"]) <= Decimal(limit):
            row["status"] = "matched"

    after, rows = harness.run(truth, *options, "--accept-within", limit)
    print(before, after, sep="\n")
    assert rows == expected
    for status in "matched", "ambiguous":
        assert int(after[status]) == sum(row["status"] == status for row in rows)
    changed = {total for total in after if after[total] != before[total]}
    assert changed == {"matched", "ambiguous", "matched_after_shift", "false_match_rate"}

    # The estimate still doesn't flatter the matches.
    wrong = sum(any(truth[name][0] != row["galaxy"] for name in (row["radio"], row["partner"]) if name)
                for row in rows if row["status"] == "matched")
    assert wrong / int(after["matched"]) <= float(after["false_match_rate"])
