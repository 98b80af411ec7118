#!/usr/bin/env python3
"""Runs $PROGRAM on generated rounds, and checks the rules from its input and output alone."""
import csv
import os
import random
import re
import subprocess
from collections import Counter, defaultdict
from decimal import Decimal
from fractions import Fraction
from itertools import combinations

UNLIMITED = Decimal("Infinity")


def generate(rng, count, zone_count, largest, step):
    """Returns balanced results, and a branching river with some extra channels."""
    sales = [rng.randint(1, largest) for _ in range(count // 2)]
    total = sum(sales)
    cuts = [0] + sorted(rng.sample(range(1, total), len(sales) - 1)) + [total]
    purchases = [end - start for start, end in zip(cuts, cuts[1:])]
    results = {}
    for side, volumes in [("sold", sales), ("bought", purchases)]:
        for volume in volumes:
            spread = rng.random() ** 2 if side == "sold" else rng.random()
            results[f"P{len(results)}"] = (f"Z{int(spread * zone_count)}", side, volume * step)

    links = [(rng.randrange(zone), zone) for zone in range(1, zone_count)]
    links += [(lower, upper) for upper, lower in links if rng.random() < 0.6]
    links += [rng.sample(range(zone_count), 2) for _ in range(zone_count // 2)]
    limits = {}
    for start, end in links:
        limit = rng.randint(0, total // zone_count // 2) * step
        limits[f"Z{start}", f"Z{end}"] = UNLIMITED if rng.random() < 0.2 else limit
    return results, limits


def write_results(results, priorities=None):
    with open("results.csv", "w") as file:
        print("participant,zone,side,volume" + (",priority" if priorities else ""), file=file)
        for name, row in results.items():
            priority = [priorities.get(name, "")] if priorities else []
            print(name, *row, *priority, sep=",", file=file)


def execute(results, limits, step=None, priorities=None):
    write_results(results, priorities)
    with open("limits.csv", "w") as file:
        print("from,to,limit", file=file)
        for (start, end), limit in limits.items():
            print(start, end, "unlimited" if limit == UNLIMITED else limit, sep=",", file=file)
    return start_program(step)


def start_program(step):
    options = ["--limits-left", "left.csv"] + (["--share", str(step)] if step else [])
    command = [os.environ["PROGRAM"], *options, "results.csv", "limits.csv", "--out", "trades.csv"]
    return subprocess.run(command, capture_output=True, text=True)


def run(results, limits, step=None, priorities=None):
    return read_outcome(results, limits, execute(results, limits, step, priorities))


def read_outcome(results, limits, done):
    assert done.stderr == "", done.stderr
    with open("trades.csv") as file:
        trades = list(csv.DictReader(file))
    check_limits_left(results, limits, done.stdout, trades)
    return done.returncode, done.stdout, trades


def legs_of(trade):
    """Returns the zones of each of a trade's routes, and the volume that takes it."""
    parts = [leg.rstrip(")").partition(" (") for leg in trade["route"].split("; ")]
    return [(route.split(" > "), Decimal(share or trade["volume"])) for route, _, share in parts]


def add_up(results, trades):
    """Returns what each participant traded, and what crosses each link."""
    paired, loads = Counter(), Counter()
    assert len({(trade["seller"], trade["buyer"]) for trade in trades}) == len(trades)
    for trade in trades:
        volume, routed = Decimal(trade["volume"]), 0
        assert volume > 0
        assert results[trade["seller"]][:2] == (trade["seller_zone"], "sold")
        assert results[trade["buyer"]][:2] == (trade["buyer_zone"], "bought")
        paired.update({trade["seller"]: volume, trade["buyer"]: volume})
        for zones, share in legs_of(trade):
            assert share > 0
            assert (zones[0], zones[-1]) == (trade["seller_zone"], trade["buyer_zone"])
            routed += share
            for link in zip(zones, zones[1:]):
                loads[link] += share
        assert routed == volume
    return paired, loads


def read_limits_left():
    with open("left.csv") as file:
        header, *rows = csv.reader(file)
    assert header == ["from", "to", "limit"]
    return [((start, end), UNLIMITED if left == "unlimited" else Decimal(left))
            for start, end, left in rows]


def check_limits_left(results, limits, report, trades):
    _, loads = add_up(results, trades)
    rows = read_limits_left()
    assert [link for link, _ in rows] == re.findall(r"^(\w+) > (\w+) ", report, re.MULTILINE)
    assert {link: left + loads[link] for link, left in rows} == limits


def check_explanation(results, limits, paired, section):
    """Checks one group of zones' explanation, and returns the participants that it names."""
    title, sums, *lines = section.split("\n  ")
    kind, zones, amount = re.fullmatch(r"Stranded (\w+) in (.+): (\S+)", title).groups()
    zones = set(zones.split(", "))
    side, other, near = ("sold", "bought", 0) if kind == "sales" else ("bought", "sold", 1)
    totals = Counter()
    for zone, own_side, volume in results.values():
        totals[own_side] += volume if zone in zones else 0
    crossing = {link for link in limits if link[near] in zones and link[1 - near] not in zones}
    allowed = sum(limits[link] for link in crossing)

    form = r"(\S+) was sold there and (\S+) was bought, and (?:nothing|only (\S+)) can \w+\."
    stated = [Decimal(figure) for figure in re.fullmatch(form, sums).groups("0")]
    assert stated == [totals["sold"], totals["bought"], allowed]
    assert Decimal(amount) == totals[side] - totals[other] - allowed

    full = re.findall(r"(\w+) > (\w+) is (?:closed|full at (\S+))\. ", section)
    assert {(start, end): Decimal(load or 0) for start, end, load in full} == {
        link: limits[link] for link in crossing
    }
    named = re.findall(r"(\w+): (\S+) of (\S+) is stranded", "\n".join(lines))
    for name, left, pooled in named:
        assert results[name][0] in zones and results[name][1:] == (side, Decimal(pooled))
        assert Decimal(left) == Decimal(pooled) - paired[name]
    assert sum(Decimal(left) for _, left, _ in named) == Decimal(amount)
    return [name for name, _, _ in named]


def reachable(limits, loads, zones, side="sold"):
    """Where more could be sent from these zones' sellers, or come from for their buyers."""
    moves = [link for link, limit in limits.items() if loads[link] < limit]
    moves += [(end, start) for start, end in loads]
    if side == "bought":
        moves = [(end, start) for start, end in moves]
    while more := {end for start, end in moves if start in zones} - zones:
        zones = zones | more
    return zones


def check_waste(limits, trades):
    passages, routings = set(), set()
    for trade in trades:
        routes = tuple(tuple(zones) for zones, _ in legs_of(trade))
        routings.add(routes)
        if len(routes) == 1:
            passages.update((trade["volume"], *ends) for ends in combinations(routes[0], 2))
    assert not any((volume, end, start) in passages for volume, start, end in passages)

    # No water could go round a limited link, by unlimited ones or by undoing the trade's own.
    free = {link: limit for link, limit in limits.items() if limit == UNLIMITED}
    for routes in routings:
        used = Counter(link for zones in routes for link in zip(zones, zones[1:]))
        for start, end in used.keys() - free.keys():
            assert end not in reachable(free, used, {start})


def participant_rows(report):
    return [line.split() for line in report.split("\n\n")[-1].splitlines()[1:]]


def check(results, limits, exit_code, report, trades):
    paired, loads = add_up(results, trades)
    assert all(load <= limits[link] for link, load in loads.items())
    check_waste(limits, trades)

    rows = participant_rows(report)
    assert sorted(row[0] for row in rows) == sorted(results)
    stranded = defaultdict(set)
    for name, zone, side, *volumes in rows:
        pooled, traded, left = map(Decimal, volumes[:3])
        assert (zone, side, pooled) == results[name]
        assert traded == paired[name] and left >= 0 and traded + left == pooled
        if left > 0:
            stranded[side].add(zone)
    assert exit_code == (1 if stranded else 0)

    sections = [section for section in report.split("\n\n") if section.startswith("Stranded")]
    named = [name for one in sections for name in check_explanation(results, limits, paired, one)]
    assert sorted(named) == sorted(name for name in results if paired[name] < results[name][2])

    # No stranded seller can reach a stranded buyer, even by undoing other trades.
    assert not reachable(limits, loads, stranded["sold"]) & stranded["bought"]


def check_shares(results, limits, step, priorities, report, trades):
    assert report.splitlines()[2] == f"Shared in steps of {step:f}."
    for trade in trades:
        volumes = [trade["volume"], *re.findall(r"\((.+?)\)", trade["route"])]
        assert all(Decimal(volume) % step == 0 for volume in volumes)

    # In each zone, the claims to the last step that anyone got, and to the next that they didn't.
    paired, loads = add_up(results, trades)
    granted, refused = defaultdict(list), defaultdict(list)
    for place, (name, zone, side, *_, priority, filled) in enumerate(participant_rows(report)):
        share, pooled = int(paired[name] / step), int(results[name][2] / step)
        assert priority == str(priorities.get(name, "-"))
        assert filled == "%d.%d%%" % divmod(1000 * share // pooled, 10)
        for claims, handed in [(granted, share - 1), (refused, share)]:
            if 0 <= handed < pooled:
                fraction = Fraction(2 * handed + 1, 2 * pooled)
                rank = (priorities.get(name, UNLIMITED), fraction, -pooled, place)
                claims[side, zone].append(rank)

    # Nobody who's short could take the place of someone with a worse claim.
    worst = {key: max(claims) for key, claims in granted.items()}
    for (side, zone), claims in refused.items():
        best = min(claims)
        for other in reachable(limits, loads, {zone}, side):
            assert (side, other) not in worst or worst[side, other] < best


def shuffled(rng, rows):
    return dict(rng.sample(list(rows.items()), len(rows)))


def check_late_typo():
    """100,000 participants in 50,000 zones with no links, and a typo in the very last row."""
    results = {f"P{at}": (f"Z{at // 2}", ("sold", "bought")[at % 2], 7) for at in range(100_000)}
    results["P99999"] = ("Z 49999", "bought", 7)
    done = execute(results, {("Z49999", "Sea"): 0})
    assert (done.returncode, done.stdout) == (2, "")
    assert done.stderr == (
        'pairs: results.csv: line 100001: the limits never mention the zone "Z 49999", '
        "where 0 was sold and 7 was bought\n"
    ), done.stderr


def check_sharing(rng, shape, priority_count):
    """Draws priorities from 1 up to `priority_count`, and leaves some of them blank."""
    results, limits = generate(rng, *shape)
    step = shape[-1]
    drawn = [name for name in results if priority_count and rng.random() < 0.95]
    priorities = {name: rng.randint(1, priority_count) for name in drawn}
    outcome = run(results, limits, step, priorities)
    check(results, limits, *outcome)
    check_shares(results, limits, step, priorities, *outcome[1:])
    if len(results) < 100_000:
        assert run(shuffled(rng, results), shuffled(rng, limits), step, priorities) == outcome


def check_lots(rng, count, zone_count, step):
    """Everyone trades in standard lots, on a river with room for all, so many trades are equal."""
    _, limits = generate(rng, 100, zone_count, 30, Decimal(5))
    limits = {link: limit + 100 * count for link, limit in limits.items()}
    results = {}
    for _ in range(count // 2):
        lot = Decimal(rng.choice([5, 10, 20, 25, 50, 100]))
        for side in ["sold", "bought"]:
            results[f"P{len(results)}"] = (f"Z{rng.randrange(zone_count)}", side, lot)
    check(results, limits, *run(results, limits, step))


def check_season(rng, step):
    """Each round gets the file that the last one left, and together they keep to the limits."""
    shape = (200, 8, 30, Decimal("0.25"))
    results, season = generate(rng, *shape)
    season = {link: 3 * limit for link, limit in season.items()}
    used = add_up(results, run(results, season, step)[2])[1]
    for _ in range(8):
        limits = dict(read_limits_left())
        os.replace("left.csv", "limits.csv")
        results, _ = generate(rng, *shape)
        write_results(results)
        outcome = read_outcome(results, limits, start_program(step))
        check(results, limits, *outcome)
        used += add_up(results, outcome[2])[1]
    assert all(used[link] <= limit for link, limit in season.items())
    assert any(used[link] == limit > 0 for link, limit in season.items())


def main():
    rng = random.Random(1)
    whole, finest = Decimal(1), Decimal("0.000001")
    # With each shape is the number of filings that it gets today. A change mustn't raise any.
    filings = [26, 15, 26, 19, 14, 21, 18, 15, 25, 24, 22, 17]
    shapes = [((40, zones, 30, whole), count) for zones, count in enumerate(filings, 1)]
    shapes += [
        ((2_000, 100, 500, whole), 1_052),
        ((20, 6, 4 * 10**17, finest), 6),
        ((100_000, 30, 10**8, finest), 46_828),
    ]
    for shape, most_filings in shapes:
        results, limits = generate(rng, *shape)
        outcome = run(results, limits)
        assert len(outcome[2]) <= most_filings, (shape, len(outcome[2]))
        check(results, limits, *outcome)
        assert run(shuffled(rng, results), shuffled(rng, limits)) == outcome
    check_late_typo()

    check_season(rng, None)
    check_season(rng, Decimal("0.25"))

    check_lots(rng, 2_000, 100, Decimal(5))
    check_lots(rng, 100_000, 30, None)


if __name__ == "__main__":
    main()
