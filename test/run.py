#!/usr/bin/env python3
"""Runs the built command on large sites, and checks what it prints against the job file."""
import json
import os
import random
import re
import subprocess
import time
from collections import defaultdict


def make_job(zone_count, supply, window_end):
    rng = random.Random(zone_count)
    pipes = [{"name": "pipe 0", "limit": supply}]
    for at in range(1, zone_count // 4):
        parent = (at - 1) // 4
        limit = max(pipes[parent]["limit"] * rng.randint(35, 60) // 100, 40)
        pipes.append({"name": f"pipe {at}", "from": f"pipe {parent}", "limit": limit})
    zones = [
        {
            "name": f"zone {at}",
            "pipe": rng.choice(pipes)["name"],
            "flow": rng.randint(16, 60) / 2,
            "total": rng.randint(10, 45),
            "longest_run": rng.randint(6, 20),
            "soak": rng.randint(0, 45),
        }
        for at in range(zone_count)
    ]
    rng.shuffle(pipes)
    return {"window": {"start": "21:00", "end": window_end}, "pipes": pipes, "zones": zones}


def check_output(job, output):
    def minute_of_day(clock):
        return int(clock[:2]) * 60 + int(clock[3:])

    def into_window(clock):
        return (minute_of_day(clock) - minute_of_day(job["window"]["start"])) % 1440

    pipes = {pipe["name"]: pipe for pipe in job["pipes"]}
    zones = {zone["name"]: zone for zone in job["zones"]}
    watered, last_end, flow_changes = defaultdict(int), {}, defaultdict(list)
    for on, off, minutes, name in re.findall(r"^(\d\d:\d\d)  (\d\d:\d\d) +(\d+)  (.*)$", output, re.M):
        zone, start, end = zones[name], into_window(on), into_window(off)
        assert 0 < end - start == int(minutes) <= zone["longest_run"], name
        assert end <= into_window(job["window"]["end"]), name
        if name in last_end:
            assert start > last_end[name] and start - last_end[name] >= zone["soak"], name
        last_end[name] = end
        watered[name] += end - start
        pipe = zone["pipe"]
        while pipe:
            flow_changes[pipe] += [(start, zone["flow"]), (end, -zone["flow"])]
            pipe = pipes[pipe].get("from")

    for pipe, changes in flow_changes.items():
        load = 0
        for _, change in sorted(changes):
            load += change
            assert load <= pipes[pipe]["limit"], pipe

    named = {name: int(minutes) for name, minutes in re.findall(r'^  "(.*)" by (\d+) min$', output, re.M)}
    missing = {name: zone["total"] - watered[name] for name, zone in zones.items()}
    assert named == {name: minutes for name, minutes in missing.items() if minutes != 0}


def run(label, job, exit_code):
    with open("job.json", "w") as file:
        json.dump(job, file)
    started = time.monotonic()
    result = subprocess.run([os.environ["PROGRAM"], "job.json"], capture_output=True, text=True)
    print(f"{label}: {time.monotonic() - started:.1f} s")
    assert result.returncode == exit_code, (result.returncode, result.stderr, result.stdout[-500:])
    check_output(job, result.stdout)


run("2,000 zones that fit", make_job(2_000, 3_000, "06:00"), exit_code=0)
run("2,000 zones that can't fit", make_job(2_000, 1_500, "06:00"), exit_code=3)
run("20,000 zones in the longest window", make_job(20_000, 30_000, "20:59"), exit_code=0)
