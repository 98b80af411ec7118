#!/usr/bin/env python3
"""Runs the checks in large_rounds.py on shared rounds. They're apart so that each script is quick."""
import random
import sys
from decimal import Decimal

sys.dont_write_bytecode = True
from large_rounds import check_sharing


def main():
    rng = random.Random(1)
    whole, finest = Decimal(1), Decimal("0.000001")
    for zones in range(1, 13):
        check_sharing(rng, (60, zones, 30, Decimal("0.25")), zones % 4)
    check_sharing(rng, (2_000, 100, 500, whole), 3)
    check_sharing(rng, (20, 6, 4 * 10**17, finest), 0)
    check_sharing(rng, (100_000, 30, 10**13, finest), 0)
    check_sharing(rng, (100_000, 30, 10**8, finest), 10**9)


main()
