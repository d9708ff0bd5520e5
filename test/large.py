#!/usr/bin/env python3
"""Runs $PROGRAM on large generated banks, and checks each printed plan and its warnings against the input."""
import ipaddress
import random
import re
from collections import defaultdict, namedtuple

from program import run, write_bank

DEVICE_COST = 150_000
Network = namedtuple("Network", "island range devices fixed zones")


def typical(rng):
    """Half of the branches kept their router's default range."""
    if rng.random() < 0.5:
        addresses = f"192.168.{rng.randrange(4)}.0/24"
    elif rng.random() < 0.98:
        addresses = f"10.{rng.randrange(40)}.{rng.randrange(100)}.0/24"
    else:
        addresses = f"10.{rng.randrange(40)}.0.0/16"
    return addresses, rng.random() < 0.005, set(rng.sample(["core", "atm", "cctv"], rng.randint(1, 2)))


def tangled(rng):
    """One range and many small zones, which is too hard for the exact search."""
    return "192.168.1.0/24", False, {f"z{rng.randrange(2000)}" for _ in range(3)}


def clash(a, b):
    return bool(a.zones & b.zones) and a.range.overlaps(b.range)


def plan_for(travel, networks):
    rows = [
        [f"I{n.island}", f"B{at}", "lan", n.range, n.devices, "yes" if n.fixed else "no", " ".join(sorted(n.zones))]
        for at, n in enumerate(networks)
    ]
    write_bank([(f"I{island}", cost) for island, cost in enumerate(travel)], rows)
    return run(device_cost=DEVICE_COST)


def overlaps_among(networks, positions):
    """Two ranges only overlap if one holds the other, so it's enough to look up each one's supernets."""
    by_range = defaultdict(list)
    for at in positions:
        by_range[networks[at].range].append(at)
    return {
        (min(a, b), max(a, b))
        for a in positions
        for length in range(networks[a].range.prefixlen + 1)
        for b in by_range.get(networks[a].range.supernet(new_prefix=length), [])
        if a != b
    }


def expected_lookalikes(networks, overlaps):
    """Each later network, with its first partner and the first network that both must reach."""
    members = defaultdict(set)
    for at, network in enumerate(networks):
        for zone in network.zones:
            members[zone].add(at)

    found = {}
    for partner, later in sorted(overlaps):
        a, b = networks[partner].zones, networks[later].zones
        if later not in found and not a & b:
            if thirds := [at for x in a for y in b for at in members[x] & members[y]]:
                found[later] = (later, partner, min(thirds))
    return sorted(found.values())


def printed_lookalikes(result):
    pattern = r"^renumber: warning: B(\d+) .* shares addresses with B(\d+) .* both must reach B(\d+) "
    return [tuple(map(int, match)) for match in re.findall(pattern, result.stderr, re.MULTILINE)]


def check(draw, count, last_line):
    rng = random.Random(1)
    travel = [rng.randint(1, 30) * 500_000 for _ in range(300)]
    networks = []
    for _ in range(count):
        addresses, fixed, zones = draw(rng)
        island = int(len(travel) * rng.random() ** 3)
        networks.append(Network(island, ipaddress.ip_network(addresses), rng.randint(2, 60), fixed, zones))

    result = plan_for(travel, networks)
    changed, visited = {}, []
    for block in result.stdout.split("\n\n"):
        if heading := re.match(r"I(\d+): one trip", block):
            visited.append(int(heading[1]))
            for at, other in re.findall(r"Renumber B(\d+) .*\n +clashes with B(\d+) ", block):
                assert networks[int(at)].island == visited[-1] and int(at) not in changed
                changed[int(at)] = int(other)

    for at, other in changed.items():
        assert not networks[at].fixed and other not in changed and clash(networks[at], networks[other])

    overlaps = overlaps_among(networks, [at for at in range(count) if at not in changed])
    assert printed_lookalikes(result) == expected_lookalikes(networks, overlaps) != []

    remaining = [(a, b) for a, b in overlaps if clash(networks[a], networks[b])]
    reported = re.findall(r"^  B(\d+) .* clashes with B(\d+) ", result.stdout, re.MULTILINE)
    assert all(networks[a].fixed and networks[b].fixed for a, b in remaining)
    assert sorted((int(a), int(b)) for a, b in reported) == sorted(remaining)
    assert result.returncode == (1 if remaining else 0), result.stderr

    assert visited == sorted({networks[at].island for at in changed})
    total = sum(travel[island] for island in visited) + DEVICE_COST * sum(networks[at].devices for at in changed)
    assert f"Total:  Rp {total:,}\n{last_line}" in result.stdout, result.stdout[-300:]


def check_all_overlapping(count):
    """Every pair overlaps and stays, and only the last has a third. A search for each pair's would take hours."""
    networks = [Network(0, "192.168.1.0/24", 1, False, {f"z{at}"}) for at in range(count - 1)]
    networks.append(Network(0, "10.0.0.0/8", 1, False, networks[-1].zones | networks[-2].zones))
    result = plan_for([1], networks)
    assert result.returncode == 0 and result.stdout.startswith("No network is to be renumbered.")
    assert printed_lookalikes(result) == [(count - 2, count - 3, count - 1)]


check_all_overlapping(20_000)
check(typical, 20_000, "No plan costs less.")
check(tangled, 2_000, "The search stopped at its limit")
