#!/usr/bin/env python3
"""Runs the built command on large sites, and checks what it prints against the job file."""
import json
import math
import os
import random
import re
import subprocess
import time
from collections import defaultdict
from fractions import Fraction
from itertools import cycle


def make_job(zone_count, supply, window_end):
    rng = random.Random(zone_count)
    pipes = [{"name": "pipe 0", "limit": supply}]
    for at in range(1, zone_count // 4):
        parent = (at - 1) // 4
        limit = max(pipes[parent]["limit"] * rng.randint(35, 60) // 100, 40)
        pipes.append({"name": f"pipe {at}", "from": f"pipe {parent}", "limit": limit})
    zones = [
        {
            "name": f"zone {at}",
            "pipe": rng.choice(pipes)["name"],
            "flow": rng.randint(16, 60) / 2,
            "total": rng.randint(10, 45),
            "longest_run": rng.randint(6, 20),
            "soak": rng.randint(0, 45),
        }
        for at in range(zone_count)
    ]
    rng.shuffle(pipes)
    return {"window": {"start": "21:00", "end": window_end}, "pipes": pipes, "zones": zones}


def make_early_rush(supply):
    """Returns a job whose pauses leave its zones just 24 minutes for their first runs of 10."""
    zones = [
        {"name": f"zone {at}", "pipe": "main", "flow": 7.5, "total": 20, "longest_run": 10, "soak": 506}
        for at in range(8)
    ]
    return {"window": {"start": "21:00", "end": "06:00"}, "pipes": [{"name": "main", "limit": supply}], "zones": zones}


def make_course():
    kinds = [("green", 60, 18, 6, 30), ("tee", 30, 20, 8, 25)]
    kinds += [(f"fairway {part}", 80, 30, 12, 30) for part in "abc"] + [("rough", 55, 30, 15, 30)]
    holes = [f"hole {number}" for number in range(1, 19)]
    pipes = [{"name": "pump", "limit": 330}] + [{"name": hole, "from": "pump", "limit": 150} for hole in holes]
    zones = [
        {"name": f"{hole} {kind}", "pipe": hole, "flow": flow, "total": total, "longest_run": run, "soak": soak}
        for hole in holes
        for kind, flow, total, run, soak in kinds
    ]
    return {"window": {"start": "21:30", "end": "05:30"}, "pipes": pipes, "zones": zones}


def with_priorities(job, priorities):
    """Returns the job with these priorities given to its zones in turn."""
    return {**job, "zones": [{**zone, "priority": each} for zone, each in zip(job["zones"], cycle(priorities))]}


def by_priority(job):
    return sorted(job["zones"], key=lambda zone: zone.get("priority", 5))


def into_window(job, clock):
    def minute_of_day(text):
        return int(text[:2]) * 60 + int(text[3:])

    return (minute_of_day(clock) - minute_of_day(job["window"]["start"])) % 1440


def check_timetable(job, output):
    """Returns the minutes that each zone gets."""
    pipes = {pipe["name"]: pipe for pipe in job["pipes"]}
    zones = {zone["name"]: zone for zone in job["zones"]}
    watered, last_end, flow_changes = defaultdict(int), {}, defaultdict(list)
    for on, off, minutes, name in re.findall(r"^(\d\d:\d\d)  (\d\d:\d\d) +(\d+)  (.*)$", output, re.M):
        zone, start, end = zones[name], into_window(job, on), into_window(job, off)
        assert 0 < end - start == int(minutes) <= zone["longest_run"], name
        assert end <= into_window(job, job["window"]["end"]), name
        if name in last_end:
            assert start > last_end[name] and start - last_end[name] >= zone["soak"], name
        last_end[name] = end
        watered[name] += end - start
        for pipe in route(pipes, zone):
            flow_changes[pipe] += [(start, zone["flow"]), (end, -zone["flow"])]

    for pipe, changes in flow_changes.items():
        load = 0
        for _, change in sorted(changes):
            load += change
            assert load <= pipes[pipe]["limit"], pipe

    named = [(name, int(minutes)) for name, minutes in re.findall(r'^  "(.*)" by (\d+) min$', output, re.M)]
    missing = [(zone["name"], zone["total"] - watered[zone["name"]]) for zone in by_priority(job)]
    assert named == [(name, minutes) for name, minutes in missing if minutes != 0]
    return watered


def mark_notice(job, output):
    """Returns what has to end the output, going by its timetable."""
    pipes = {pipe["name"]: pipe for pipe in job["pipes"]}
    zone = next((zone for zone in job["zones"] if zone.get("first")), None)
    if not zone or zone["total"] == 0 or any(pipes[pipe]["limit"] < zone["flow"] for pipe in route(pipes, zone)):
        return ""
    minutes = min(zone["longest_run"], zone["total"], into_window(job, job["window"]["end"]))
    if re.search(rf"^{job['window']['start']}  \d\d:\d\d +{minutes}  {re.escape(zone['name'])}$", output, re.M):
        return ""
    return f'\nThe mark on "{zone["name"]}" was set aside for more important zones.\n'


def route(pipes, zone):
    pipe = zone["pipe"]
    while pipe:
        yield pipe
        pipe = pipes[pipe].get("from")


def left_after(zone, minutes):
    """Returns the minutes that a zone still needs after it has had the site to itself for a while."""
    period = zone["longest_run"] + max(zone["soak"], 1)
    return zone["total"] - sum(minute % period < zone["longest_run"] for minute in range(minutes))


FLOW = r'Zone "(.*)" draws ([\d.]+), but pipe "(.*)" carries at most ([\d.]+)\.'
SPAN = (
    r'Zone "(.*)" needs (\d+) min of water(?: and (\d+) pauses? of (\d+) min, (\d+) min in all)?, '
    r"but the window is (\d+) min\."
)
CROWD = (
    r'Pipe "(.*)" carries at most ([\d.]+), so '
    r"(?:this much water takes|these zones run at most (\d+) at a time and take) at least (\d+) min, but "
    r"(?:the window is (\d+) min|only the first (\d+) min will do, to leave time for later runs and pauses)\."
)
CROWDING_ZONE = r'"(.*)": (\d+) min at ([\d.]+)'


def check_flow(pipes, zones, match):
    name, flow, pipe, limit = match.groups()
    assert pipe in route(pipes, zones[name]), match[0]
    assert zones[name]["flow"] == Fraction(flow) > Fraction(limit) == pipes[pipe]["limit"], match[0]
    return "flow"


def check_span(zones, window, match):
    zone = zones[match[1]]
    total, pause = zone["total"], max(zone["soak"], 1)
    pauses = math.ceil(total / zone["longest_run"]) - 1
    span = total + pauses * pause
    expected = [total, pauses, pause, span, window] if pauses else [total, window]
    assert [int(figure) for figure in match.groups()[1:] if figure] == expected and span > window, match[0]
    return "span"


def check_crowd(pipes, zones, window, match, details):
    pipe, limit, at_once, minutes, whole_night, first_part = match.groups()
    limit, deadline = Fraction(limit), int(whole_night or first_part)
    assert limit == pipes[pipe]["limit"], match[0]
    assert deadline == window if whole_night else deadline < window, match[0]

    due = {}
    for detail in details:
        name, zone_minutes, flow = re.fullmatch(CROWDING_ZONE, detail).groups()
        zone = zones[name]
        assert name not in due and pipe in route(pipes, zone) and Fraction(flow) == zone["flow"], detail
        due[name] = left_after(zone, window - deadline)
        assert int(zone_minutes) == due[name] > 0, detail

    flows = {name: Fraction(zones[name]["flow"]) for name in due}
    if at_once:
        at_once, smallest = int(at_once), sorted(flows.values())
        assert sum(smallest[:at_once]) <= limit < sum(smallest[: at_once + 1]), match[0]
        kind, needed = "turns", Fraction(sum(due.values()), at_once)
    else:
        kind, needed = "water", sum(due[name] * flows[name] for name in due) / limit
    assert int(minutes) == math.ceil(needed) > deadline, match[0]
    return kind if whole_night else f"early {kind}"


def check_reasons(job, output):
    """Works each reason out again from the job file, as a reader would, and returns their kinds."""
    pipes = {pipe["name"]: pipe for pipe in job["pipes"]}
    zones = {zone["name"]: zone for zone in job["zones"]}
    window = into_window(job, job["window"]["end"])
    kinds = set()
    for reason in re.split(r"\n  (?=\S)", output.partition("No timetable can fit everything:")[2])[1:]:
        summary, *details = [line.strip() for line in reason.splitlines()]
        if match := re.fullmatch(FLOW, summary):
            kinds.add(check_flow(pipes, zones, match))
        elif match := re.fullmatch(SPAN, summary):
            kinds.add(check_span(zones, window, match))
        elif match := re.fullmatch(CROWD, summary):
            kinds.add(check_crowd(pipes, zones, window, match, details))
        else:
            raise AssertionError(summary)
    return kinds


def run(label, job, exit_code, reasons=(), most_seconds=math.inf, opening=None):
    """Returns the minutes that each zone gets."""
    with open("job.json", "w") as file:
        json.dump(job, file)
    started = time.monotonic()
    result = subprocess.run([os.environ["PROGRAM"], "job.json"], capture_output=True, text=True)
    seconds = time.monotonic() - started
    print(f"{label}: {seconds:.1f} s")
    assert seconds < most_seconds
    assert result.returncode == exit_code, (result.returncode, result.stderr, result.stdout[-500:])
    assert opening is None or opening in result.stdout.splitlines(), opening
    watered = check_timetable(job, result.stdout)
    notice = mark_notice(job, result.stdout)
    assert result.stdout.endswith(notice) and result.stdout.count("The mark on") == bool(notice), notice
    kinds = check_reasons(job, result.stdout.removesuffix(notice))
    assert kinds == set(reasons), kinds
    return watered


def run_short_night(label, job, reasons, most_seconds):
    """Also checks that the summary describes the same plan."""
    watered = run(label, job, 3, reasons, most_seconds)
    result = subprocess.run([os.environ["PROGRAM"], "--summary", "job.json"], capture_output=True, text=True)
    rows = [
        f'{zone.get("priority", 5):8}  {zone["total"]:5}  {watered[zone["name"]]:4}  {zone["name"]}'
        for zone in by_priority(job)
    ]
    assert result.returncode == 3 and result.stdout.splitlines() == ["Priority  Asked  Gets  Zone"] + rows
    return watered


def run_four_priorities():
    job = with_priorities(make_job(2_000, 900, "06:00"), [3, 1, 4, 2])
    watered = run_short_night("2,000 zones in four priorities", job, ["water"], most_seconds=60)
    without_last = {**job, "zones": [zone for zone in job["zones"] if zone["priority"] < 4]}
    for name, minutes in run("the same without the last", without_last, exit_code=3, reasons=["water"]).items():
        assert watered[name] >= minutes, name


def run_with_unwritable_output(job):
    with open(os.devnull) as read_only:
        result = subprocess.run(
            [os.environ["PROGRAM"]], input=json.dumps(job), stdout=read_only, stderr=subprocess.PIPE, text=True
        )
    assert result.returncode == 4 and "the timetable is incomplete" in result.stderr, result


if __name__ == "__main__":
    run("2,000 zones that fit", make_job(2_000, 3_000, "06:00"), exit_code=0)
    run("2,000 zones that can't fit", make_job(2_000, 1_500, "06:00"), exit_code=3, reasons=["water"])
    run("20,000 zones in the longest window", make_job(20_000, 30_000, "20:59"), exit_code=0)
    run("200 zones in a short night", make_job(200, 29, "23:00"), exit_code=3, reasons=["flow", "span", "water", "turns"])
    run("too much water at the start", make_early_rush(23), exit_code=3, reasons=["early water"])
    run("too many turns at the start", make_early_rush(29), exit_code=3, reasons=["early turns"])
    run_short_night("the course", with_priorities(make_course(), [1, 2, 3, 3, 3, 4]), ["water"], most_seconds=5)
    run_short_night("the course with no priorities", make_course(), ["water"], most_seconds=5)
    run_four_priorities()
    run_with_unwritable_output(make_early_rush(60))
