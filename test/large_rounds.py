#!/usr/bin/env python3
"""Runs $PROGRAM on large rounds and on seasons of rounds, and checks the rules from outside."""
import os
import random
import sys
from decimal import Decimal

sys.dont_write_bytecode = True
from checks import add_up, check_rules
from harness import (
    generate, read_limits_left, read_outcome, run_on_saved_files, settle, shuffled, write_limits,
    write_results,
)


def check_late_typo():
    """100,000 participants in 50,000 zones with no links, and a typo in the very last row."""
    results = {f"P{at}": (f"Z{at // 2}", ("sold", "bought")[at % 2], 7) for at in range(100_000)}
    results["P99999"] = ("Z 49999", "bought", 7)
    write_results(results)
    write_limits({("Z49999", "Sea"): 0})
    done = run_on_saved_files()
    assert (done.returncode, done.stdout) == (2, "")
    assert done.stderr == (
        'pairs: results.csv: line 100001: the limits never mention the zone "Z 49999", '
        "where 0 was sold and 7 was bought\n"
    ), done.stderr


def check_lots(rng, count, zone_count, step):
    """Everyone trades in standard lots, on a river with room for all, so many trades are equal."""
    _, limits = generate(rng, 100, zone_count, 30, Decimal(5))
    limits = {link: limit + 100 * count for link, limit in limits.items()}
    results = {}
    for _ in range(count // 2):
        lot = Decimal(rng.choice([5, 10, 20, 25, 50, 100]))
        for side in ["sold", "bought"]:
            results[f"P{len(results)}"] = (f"Z{rng.randrange(zone_count)}", side, lot)
    check_rules(results, limits, *settle(results, limits, step))


def check_season(rng, step):
    """Each round gets the file that the last one left, and together they keep to the limits."""
    shape = (200, 8, 30, Decimal("0.25"))
    results, season = generate(rng, *shape)
    season = {link: 3 * limit for link, limit in season.items()}
    used = add_up(results, settle(results, season, step)[2])[1]
    for _ in range(8):
        limits = dict(read_limits_left())
        os.replace("left.csv", "limits.csv")
        results, _ = generate(rng, *shape)
        write_results(results)
        outcome = read_outcome(results, limits, run_on_saved_files(step))
        check_rules(results, limits, *outcome)
        used += add_up(results, outcome[2])[1]
    assert all(used[link] <= limit for link, limit in season.items())
    assert any(used[link] == limit > 0 for link, limit in season.items())


def main():
    rng = random.Random(1)
    whole, finest = Decimal(1), Decimal("0.000001")
    # With each shape is the number of filings that it gets today. A change mustn't raise any.
    filings = [26, 15, 26, 19, 14, 21, 18, 15, 25, 24, 22, 17]
    shapes = [((40, zones, 30, whole), count) for zones, count in enumerate(filings, 1)]
    shapes += [
        ((2_000, 100, 500, whole), 1_052),
        ((20, 6, 4 * 10**17, finest), 6),
        ((100_000, 30, 10**8, finest), 46_828),
    ]
    for shape, most_filings in shapes:
        results, limits = generate(rng, *shape)
        outcome = settle(results, limits)
        assert len(outcome[2]) <= most_filings, (shape, len(outcome[2]))
        check_rules(results, limits, *outcome)
        assert settle(shuffled(rng, results), shuffled(rng, limits)) == outcome
    check_late_typo()

    check_season(rng, None)
    check_season(rng, Decimal("0.25"))

    check_lots(rng, 2_000, 100, Decimal(5))
    check_lots(rng, 100_000, 30, None)


main()
