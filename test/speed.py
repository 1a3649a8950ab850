#!/usr/bin/env python3
"""Checks that no layout of pipes takes the built command much more time than short pipes do."""
import json
import os
import random
import resource
import subprocess

PIPE_COUNT = 1_000
WINDOW = 540

# Times are compared with each other, so that a slow machine passes too. The ratio is usually 1 to 5.
MOST_TIMES_SLOWER = 10
SHORTEST_TIME = 0.05  # In seconds. Anything less is mostly noise.


def make_zones(longest_soak):
    rng = random.Random(1)
    return [
        {
            "name": f"zone {at}",
            "pipe": f"pipe {at % PIPE_COUNT}",
            "flow": rng.randint(16, 60) / 2,
            "total": rng.randint(10, 45),
            "longest_run": rng.randint(6, 20),
            "soak": rng.randint(0, longest_soak),
        }
        for at in range(2 * PIPE_COUNT)
    ]


def layouts():
    """Yields each pipe's parent, for deep trees of several kinds."""
    rng = random.Random(2)
    yield "a mainline", [at - 1 for at in range(PIPE_COUNT)]
    yield "two mainlines", [max(at - 2, 0) for at in range(PIPE_COUNT)]
    yield "a mainline with its laterals listed first", [(at - 1) // 2 * 2 for at in range(PIPE_COUNT)]
    for reach in (2, 4, 16):
        yield f"a drawn tree of reach {reach}", [max(at - rng.randint(1, reach), 0) for at in range(PIPE_COUNT)]


def tapering_limits(parents, supply):
    """Returns limits that shrink with each pipe's share of the site, so that any of them may fill."""
    below = [1] * PIPE_COUNT
    for at in reversed(range(1, PIPE_COUNT)):
        below[parents[at]] += below[at]
    return [round(60 + (supply - 60) * (count / PIPE_COUNT) ** 0.8, 3) for count in below]


def seconds_to_plan(zones, parents, limits, exit_code):
    pipes = [{"name": "pipe 0", "limit": limits[0]}] + [
        {"name": f"pipe {at}", "from": f"pipe {parents[at]}", "limit": limits[at]} for at in range(1, PIPE_COUNT)
    ]
    job = {"window": {"start": "21:00", "end": "06:00"}, "pipes": pipes, "zones": zones}
    started = resource.getrusage(resource.RUSAGE_CHILDREN).ru_utime
    result = subprocess.run(
        [os.environ["PROGRAM"], "--attempts", "10"], input=json.dumps(job), capture_output=True, text=True
    )
    assert result.returncode == exit_code, (result.returncode, result.stderr, result.stdout[-500:])
    return resource.getrusage(resource.RUSAGE_CHILDREN).ru_utime - started


def compare(night, zones, spare_share, exit_code):
    supply = round(sum(zone["flow"] * zone["total"] for zone in zones) / WINDOW * (1 + spare_share), 1)
    even_limits = [supply] * PIPE_COUNT
    usual = max(seconds_to_plan(zones, [0] * PIPE_COUNT, even_limits, exit_code), SHORTEST_TIME)
    too_slow = []
    for layout, parents in layouts():
        for sizes, limits in [("even", even_limits), ("tapering", tapering_limits(parents, supply))]:
            ratio = seconds_to_plan(zones, parents, limits, exit_code) / usual
            print(f"{night}, {layout}, {sizes}: {ratio:.1f} times as long as on short pipes")
            if ratio > MOST_TIMES_SLOWER:
                too_slow.append((night, layout, sizes))
    return too_slow


too_slow = compare("a night that takes every attempt", make_zones(45), spare_share=0.0005, exit_code=1)
too_slow += compare("a night that fits at once", make_zones(65), spare_share=1, exit_code=0)
assert not too_slow, too_slow
