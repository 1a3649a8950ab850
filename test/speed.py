#!/usr/bin/env python3
"""Checks that a long mainline takes the built command little more time than short pipes do."""
import json
import os
import random
import resource
import subprocess

PIPE_COUNT = 1_000
WINDOW = 540

# Times are compared with each other, so that a slow machine passes too. The ratio is usually 1 to 3.
MOST_TIMES_SLOWER = 10


def make_zones():
    rng = random.Random(1)
    return [
        {
            "name": f"zone {at}",
            "pipe": f"pipe {at % PIPE_COUNT}",
            "flow": rng.randint(16, 60) / 2,
            "total": rng.randint(10, 45),
            "longest_run": rng.randint(6, 20),
            "soak": rng.randint(0, 45),
        }
        for at in range(2 * PIPE_COUNT)
    ]


def seconds_to_plan(zones, parents, limits, exit_code):
    pipes = [{"name": "pipe 0", "limit": limits[0]}] + [
        {"name": f"pipe {at}", "from": f"pipe {parents[at]}", "limit": limits[at]} for at in range(1, PIPE_COUNT)
    ]
    job = {"window": {"start": "21:00", "end": "06:00"}, "pipes": pipes, "zones": zones}
    started = resource.getrusage(resource.RUSAGE_CHILDREN).ru_utime
    result = subprocess.run(
        [os.environ["PROGRAM"], "--attempts", "20"], input=json.dumps(job), capture_output=True, text=True
    )
    assert result.returncode == exit_code, (result.returncode, result.stderr, result.stdout[-500:])
    return resource.getrusage(resource.RUSAGE_CHILDREN).ru_utime - started


def compare(night, zones, spare_share, exit_code):
    supply = round(sum(zone["flow"] * zone["total"] for zone in zones) / WINDOW * (1 + spare_share), 1)
    usual = seconds_to_plan(zones, [0] * PIPE_COUNT, [supply] * PIPE_COUNT, exit_code)
    seconds = seconds_to_plan(zones, range(-1, PIPE_COUNT), [supply] * PIPE_COUNT, exit_code)
    print(f"{night} on a mainline: {seconds:.2f} s, against {usual:.2f} s on short pipes")
    assert seconds <= MOST_TIMES_SLOWER * usual


compare("a night that takes every attempt", make_zones(), spare_share=0.0005, exit_code=1)
