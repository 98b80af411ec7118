#!/usr/bin/env python3
"""Runs $PROGRAM on large shared rounds, and checks the shares and the other rules from outside."""
import random
import re
import sys
from collections import defaultdict
from decimal import Decimal
from fractions import Fraction

sys.dont_write_bytecode = True
from checks import UNLIMITED, add_up, check_rules, participant_rows, reachable
from harness import generate, settle, shuffled


def check_shares(results, limits, step, priorities, report, trades):
    assert report.splitlines()[2] == f"Shared in steps of {step:f}."
    for trade in trades:
        volumes = [trade["volume"], *re.findall(r"\((.+?)\)", trade["route"])]
        assert all(Decimal(volume) % step == 0 for volume in volumes)

    # In each zone, the claims to the last step that anyone got, and to the next that they didn't.
    paired, loads = add_up(results, trades)
    granted, refused = defaultdict(list), defaultdict(list)
    for place, (name, zone, side, *_, priority, filled) in enumerate(participant_rows(report)):
        share, pooled = int(paired[name] / step), int(results[name][2] / step)
        assert priority == str(priorities.get(name, "-"))
        assert filled == "%d.%d%%" % divmod(1000 * share // pooled, 10)
        for claims, handed in [(granted, share - 1), (refused, share)]:
            if 0 <= handed < pooled:
                fraction = Fraction(2 * handed + 1, 2 * pooled)
                rank = (priorities.get(name, UNLIMITED), fraction, -pooled, place)
                claims[side, zone].append(rank)

    # Nobody who's short could take the place of someone with a worse claim.
    worst = {key: max(claims) for key, claims in granted.items()}
    for (side, zone), claims in refused.items():
        best = min(claims)
        for other in reachable(limits, loads, {zone}, side):
            assert (side, other) not in worst or worst[side, other] < best


def check_sharing(rng, shape, priority_count):
    """Draws priorities from 1 up to `priority_count`, and leaves some of them blank."""
    results, limits = generate(rng, *shape)
    step = shape[-1]
    drawn = [name for name in results if priority_count and rng.random() < 0.95]
    priorities = {name: rng.randint(1, priority_count) for name in drawn}
    outcome = settle(results, limits, step, priorities)
    check_rules(results, limits, *outcome)
    check_shares(results, limits, step, priorities, *outcome[1:])
    if len(results) < 100_000:
        assert settle(shuffled(rng, results), shuffled(rng, limits), step, priorities) == outcome


def main():
    rng = random.Random(1)
    whole, finest = Decimal(1), Decimal("0.000001")
    for zones in range(1, 13):
        check_sharing(rng, (60, zones, 30, Decimal("0.25")), zones % 4)
    check_sharing(rng, (2_000, 100, 500, whole), 3)
    check_sharing(rng, (20, 6, 4 * 10**17, finest), 0)
    check_sharing(rng, (100_000, 30, 10**13, finest), 0)
    check_sharing(rng, (100_000, 30, 10**8, finest), 10**9)


main()
