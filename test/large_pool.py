#!/usr/bin/env python3
"""Runs $PROGRAM with a pool on 20,000 networks, half of which change, and checks each printed new range."""
import bisect
import random
import re
from ipaddress import ip_network

from program import run, write_bank

PAIRS = 10_000


def bounds(network):
    return int(network.network_address), int(network.broadcast_address)


def free_blocks(pool, taken, length):
    """Takes the free blocks of one length in turn. `taken` is in order, and has no overlaps."""
    for whole in pool:
        size = 2 ** (whole.max_prefixlen - length)
        first, end = bounds(whole)
        while first + size - 1 <= end:
            at = bisect.bisect(taken, (first + size,))
            if at > 0 and taken[at - 1][1] >= first:
                first = (taken[at - 1][1] // size + 1) * size
            else:
                taken.insert(at, (first, first + size - 1))
                yield type(whole)((first, length))


def expected_lines(pool, ranges, lengths):
    taken = sorted(map(bounds, ranges))
    blocks = {length: free_blocks(pool, taken, length) for length in set(lengths)}
    lines = [None] * len(lengths)
    for at, length in sorted(enumerate(lengths), key=lambda change: change[1]):
        block = next(blocks[length], None)
        lines[at] = f"new range {block}" if block else f"no room in the pool for a /{length}"
    return lines


def check(pool, supernet, old_length, new_lengths, exit_code):
    """Each pair of networks shares a range, and those are scattered over `supernet`, which breaks up the pool."""
    rng = random.Random(1)
    size = 2 ** (supernet.max_prefixlen - old_length)
    slots = rng.sample(range(supernet.num_addresses // size), PAIRS)
    ranges = [ip_network((supernet[slot * size], old_length)) for slot in slots]
    lengths = [rng.choice(new_lengths) for _ in range(2 * PAIRS)]
    rows = [
        [f"I{at // 2 % 20}", f"B{at}", "lan", ranges[at // 2], 1, "no", "", length] for at, length in enumerate(lengths)
    ]
    write_bank([(f"I{island}", 1000) for island in range(20)], rows, extra_columns=["new_prefix"])

    result = run("--pool", " ".join(map(str, pool)))
    assert (result.returncode, result.stderr) == (exit_code, ""), (result.returncode, result.stderr[:300])
    changes = re.findall(r"Renumber B(\d+) .*\n    clashes with .*\n    (.*)\n", result.stdout)
    expected = expected_lines(pool, ranges, [lengths[int(at)] for at, _ in changes])
    assert len(changes) == PAIRS and [line for _, line in changes] == expected

    unserved = sum(line.startswith("no room") for line in expected)
    summary = f"NO ROOM: {unserved:,} networks got no new range\n\n" if unserved else ""
    plan = re.sub(r"    (new range|no room) .*\n", "", result.stdout)
    assert plan == run().stdout.replace("Travel: ", f"{summary}Travel: ")


ipv4, ipv6 = ip_network("10.0.0.0/8"), ip_network("fd00::/8")
check([ipv6], ipv6, 64, [64], exit_code=0)
check([ipv6], ipv6, 64, range(1, 129), exit_code=4)
check(list(ipv4.subnets(new_prefix=20))[::-1], ipv4, 24, range(19, 33), exit_code=4)
