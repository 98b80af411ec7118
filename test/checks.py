"""Checks the rules from a run's input and output alone. It's a library for the scripts here."""
import re
from collections import Counter, defaultdict
from decimal import Decimal
from itertools import combinations

UNLIMITED = Decimal("Infinity")


def legs_of(trade):
    """Returns the zones of each of a trade's routes, and the volume that takes it."""
    parts = [leg.rstrip(")").partition(" (") for leg in trade["route"].split("; ")]
    return [(route.split(" > "), Decimal(share or trade["volume"])) for route, _, share in parts]


def add_up(results, trades):
    """Returns what each participant traded, and what crosses each link."""
    paired, loads = Counter(), Counter()
    assert len({(trade["seller"], trade["buyer"]) for trade in trades}) == len(trades)
    for trade in trades:
        volume, routed = Decimal(trade["volume"]), 0
        assert volume > 0
        assert results[trade["seller"]][:2] == (trade["seller_zone"], "sold")
        assert results[trade["buyer"]][:2] == (trade["buyer_zone"], "bought")
        paired.update({trade["seller"]: volume, trade["buyer"]: volume})
        for zones, share in legs_of(trade):
            assert share > 0
            assert (zones[0], zones[-1]) == (trade["seller_zone"], trade["buyer_zone"])
            routed += share
            for link in zip(zones, zones[1:]):
                loads[link] += share
        assert routed == volume
    return paired, loads


def check_limits_left(results, limits, report, trades, rows):
    _, loads = add_up(results, trades)
    assert [link for link, _ in rows] == re.findall(r"^(\w+) > (\w+) ", report, re.MULTILINE)
    assert {link: left + loads[link] for link, left in rows} == limits


def check_explanation(results, limits, paired, section):
    """Checks one group of zones' explanation, and returns the participants that it names."""
    title, sums, *lines = section.split("\n  ")
    kind, zones, amount = re.fullmatch(r"Stranded (\w+) in (.+): (\S+)", title).groups()
    zones = set(zones.split(", "))
    side, other, near = ("sold", "bought", 0) if kind == "sales" else ("bought", "sold", 1)
    totals = Counter()
    for zone, own_side, volume in results.values():
        totals[own_side] += volume if zone in zones else 0
    exits = {link for link in limits if link[near] in zones and link[1 - near] not in zones}
    allowed = sum(limits[link] for link in exits)

    form = r"(\S+) was sold there and (\S+) was bought, and (?:nothing|only (\S+)) can \w+\."
    stated = [Decimal(figure) for figure in re.fullmatch(form, sums).groups("0")]
    assert stated == [totals["sold"], totals["bought"], allowed]
    assert Decimal(amount) == totals[side] - totals[other] - allowed

    full = re.findall(r"(\w+) > (\w+) is (?:closed|full at (\S+))\. ", section)
    assert {(start, end): Decimal(load or 0) for start, end, load in full} == {
        link: limits[link] for link in exits
    }
    named = re.findall(r"(\w+): (\S+) of (\S+) is stranded", "\n".join(lines))
    for name, left, pooled in named:
        assert results[name][0] in zones and results[name][1:] == (side, Decimal(pooled))
        assert Decimal(left) == Decimal(pooled) - paired[name]
    assert sum(Decimal(left) for _, left, _ in named) == Decimal(amount)
    return [name for name, _, _ in named]


def reachable(limits, loads, zones, side="sold"):
    """Where more could be sent from these zones' sellers, or come from for their buyers."""
    moves = [link for link, limit in limits.items() if loads[link] < limit]
    moves += [(end, start) for start, end in loads]
    if side == "bought":
        moves = [(end, start) for start, end in moves]
    while more := {end for start, end in moves if start in zones} - zones:
        zones = zones | more
    return zones


def check_waste(limits, trades):
    passages, routings = set(), set()
    for trade in trades:
        routes = tuple(tuple(zones) for zones, _ in legs_of(trade))
        routings.add(routes)
        if len(routes) == 1:
            passages.update((trade["volume"], *ends) for ends in combinations(routes[0], 2))
    assert not any((volume, end, start) in passages for volume, start, end in passages)

    # No water could go round a limited link, by unlimited ones or by undoing the trade's own.
    free = {link: limit for link, limit in limits.items() if limit == UNLIMITED}
    for routes in routings:
        used = Counter(link for zones in routes for link in zip(zones, zones[1:]))
        for start, end in used.keys() - free.keys():
            assert end not in reachable(free, used, {start})


def participant_rows(report):
    return [line.split() for line in report.split("\n\n")[-1].splitlines()[1:]]


def check_rules(results, limits, exit_code, report, trades):
    paired, loads = add_up(results, trades)
    assert all(load <= limits[link] for link, load in loads.items())
    check_waste(limits, trades)

    rows = participant_rows(report)
    assert sorted(row[0] for row in rows) == sorted(results)
    stranded = defaultdict(set)
    for name, zone, side, *volumes in rows:
        pooled, traded, left = map(Decimal, volumes[:3])
        assert (zone, side, pooled) == results[name]
        assert traded == paired[name] and left >= 0 and traded + left == pooled
        if left > 0:
            stranded[side].add(zone)
    assert exit_code == (1 if stranded else 0)

    sections = [section for section in report.split("\n\n") if section.startswith("Stranded")]
    named = [name for one in sections for name in check_explanation(results, limits, paired, one)]
    assert sorted(named) == sorted(name for name in results if paired[name] < results[name][2])

    # No stranded seller can reach a stranded buyer, even by undoing other trades.
    assert not reachable(limits, loads, stranded["sold"]) & stranded["bought"]
