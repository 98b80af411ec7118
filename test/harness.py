"""Generates rounds, and runs $PROGRAM on them. It's a library for the scripts here."""
import csv
import os
import subprocess
from decimal import Decimal

from checks import UNLIMITED, check_limits_left


def generate(rng, count, zone_count, largest, step):
    """Returns balanced results, and a branching river with some extra channels."""
    sales = [rng.randint(1, largest) for _ in range(count // 2)]
    total = sum(sales)
    cuts = [0] + sorted(rng.sample(range(1, total), len(sales) - 1)) + [total]
    purchases = [end - start for start, end in zip(cuts, cuts[1:])]
    results = {}
    for side, volumes in [("sold", sales), ("bought", purchases)]:
        for volume in volumes:
            spread = rng.random() ** 2 if side == "sold" else rng.random()
            results[f"P{len(results)}"] = (f"Z{int(spread * zone_count)}", side, volume * step)

    links = [(rng.randrange(zone), zone) for zone in range(1, zone_count)]
    links += [(lower, upper) for upper, lower in links if rng.random() < 0.6]
    links += [rng.sample(range(zone_count), 2) for _ in range(zone_count // 2)]
    limits = {}
    for start, end in links:
        limit = rng.randint(0, total // zone_count // 2) * step
        limits[f"Z{start}", f"Z{end}"] = UNLIMITED if rng.random() < 0.2 else limit
    return results, limits


def shuffled(rng, rows):
    return dict(rng.sample(list(rows.items()), len(rows)))


def write_results(results, priorities=None):
    with open("results.csv", "w") as file:
        print("participant,zone,side,volume" + (",priority" if priorities else ""), file=file)
        for name, row in results.items():
            priority = [priorities.get(name, "")] if priorities else []
            print(name, *row, *priority, sep=",", file=file)


def write_limits(limits):
    with open("limits.csv", "w") as file:
        print("from,to,limit", file=file)
        for (start, end), limit in limits.items():
            print(start, end, "unlimited" if limit == UNLIMITED else limit, sep=",", file=file)


def run_on_saved_files(step=None):
    """Runs the program on results.csv and limits.csv as they stand, and checks nothing."""
    options = ["--limits-left", "left.csv"] + (["--share", str(step)] if step else [])
    command = [os.environ["PROGRAM"], *options, "results.csv", "limits.csv", "--out", "trades.csv"]
    return subprocess.run(command, capture_output=True, text=True)


def read_limits_left():
    with open("left.csv") as file:
        header, *rows = csv.reader(file)
    assert header == ["from", "to", "limit"]
    return [((start, end), UNLIMITED if left == "unlimited" else Decimal(left))
            for start, end, left in rows]


def read_outcome(results, limits, done):
    """Returns a finished run's exit code, report and trades, once its limits left are checked."""
    assert done.stderr == "", done.stderr
    with open("trades.csv") as file:
        trades = list(csv.DictReader(file))
    check_limits_left(results, limits, done.stdout, trades, read_limits_left())
    return done.returncode, done.stdout, trades


def settle(results, limits, step=None, priorities=None):
    """Saves a round's two files, runs the program on them and returns its outcome."""
    write_results(results, priorities)
    write_limits(limits)
    return read_outcome(results, limits, run_on_saved_files(step))
