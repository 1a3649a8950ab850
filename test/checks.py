"""Runs the built command for the scripts in this folder, and checks what it prints against the job file."""
import json
import math
import os
import re
import subprocess
import time
from collections import defaultdict
from fractions import Fraction


def by_priority(job):
    return sorted(job["zones"], key=lambda zone: zone.get("priority", 5))


def into_window(job, clock):
    def minute_of_day(text):
        return int(text[:2]) * 60 + int(text[3:])

    return (minute_of_day(clock) - minute_of_day(job["window"]["start"])) % 1440


def check_timetable(job, output):
    """Returns the minutes that each zone gets."""
    pipes = {pipe["name"]: pipe for pipe in job["pipes"]}
    zones = {zone["name"]: zone for zone in job["zones"]}
    watered, last_end, flow_changes = defaultdict(int), {}, defaultdict(list)
    for on, off, minutes, name in re.findall(r"^(\d\d:\d\d)  (\d\d:\d\d) +(\d+)  (.*)$", output, re.M):
        zone, start, end = zones[name], into_window(job, on), into_window(job, off)
        assert 0 < end - start == int(minutes) <= zone["longest_run"], name
        assert end <= into_window(job, job["window"]["end"]), name
        if name in last_end:
            assert start > last_end[name] and start - last_end[name] >= zone["soak"], name
        last_end[name] = end
        watered[name] += end - start
        for pipe in route(pipes, zone):
            flow_changes[pipe] += [(start, zone["flow"]), (end, -zone["flow"])]

    for pipe, changes in flow_changes.items():
        load = 0
        for _, change in sorted(changes):
            load += change
            assert load <= pipes[pipe]["limit"], pipe

    named = [(name, int(minutes)) for name, minutes in re.findall(r'^  "(.*)" by (\d+) min$', output, re.M)]
    missing = [(zone["name"], zone["total"] - watered[zone["name"]]) for zone in by_priority(job)]
    assert named == [(name, minutes) for name, minutes in missing if minutes != 0]
    return watered


def mark_notice(job, output):
    """Returns what has to end the output, going by its timetable."""
    pipes = {pipe["name"]: pipe for pipe in job["pipes"]}
    zone = next((zone for zone in job["zones"] if zone.get("first")), None)
    if not zone or zone["total"] == 0 or any(pipes[pipe]["limit"] < zone["flow"] for pipe in route(pipes, zone)):
        return ""
    minutes = min(zone["longest_run"], zone["total"], into_window(job, job["window"]["end"]))
    if re.search(rf"^{job['window']['start']}  \d\d:\d\d +{minutes}  {re.escape(zone['name'])}$", output, re.M):
        return ""
    return f'\nThe mark on "{zone["name"]}" was set aside for more important zones.\n'


def route(pipes, zone):
    pipe = zone["pipe"]
    while pipe:
        yield pipe
        pipe = pipes[pipe].get("from")


def left_after(zone, minutes):
    """Returns the minutes that a zone still needs after it has had the site to itself for a while."""
    period = zone["longest_run"] + max(zone["soak"], 1)
    return zone["total"] - sum(minute % period < zone["longest_run"] for minute in range(minutes))


FLOW = r'Zone "(.*)" draws ([\d.]+), but pipe "(.*)" carries at most ([\d.]+)\.'
SPAN = (
    r'Zone "(.*)" needs (\d+) min of water(?: and (\d+) pauses? of (\d+) min, (\d+) min in all)?, '
    r"but the window is (\d+) min\."
)
CROWD = (
    r'Pipe "(.*)" carries at most ([\d.]+), so '
    r"(?:this much water takes|these zones run at most (\d+) at a time and take) at least (\d+) min, but "
    r"(?:the window is (\d+) min|only the first (\d+) min will do, to leave time for later runs and pauses)\."
)
CROWDING_ZONE = r'"(.*)": (\d+) min at ([\d.]+)'


def check_flow(pipes, zones, match):
    name, flow, pipe, limit = match.groups()
    assert pipe in route(pipes, zones[name]), match[0]
    assert zones[name]["flow"] == Fraction(flow) > Fraction(limit) == pipes[pipe]["limit"], match[0]
    return "flow"


def check_span(zones, window, match):
    zone = zones[match[1]]
    total, pause = zone["total"], max(zone["soak"], 1)
    pauses = math.ceil(total / zone["longest_run"]) - 1
    span = total + pauses * pause
    expected = [total, pauses, pause, span, window] if pauses else [total, window]
    assert [int(figure) for figure in match.groups()[1:] if figure] == expected and span > window, match[0]
    return "span"


def check_crowd(pipes, zones, window, match, details):
    pipe, limit, at_once, minutes, whole_night, first_part = match.groups()
    limit, deadline = Fraction(limit), int(whole_night or first_part)
    assert limit == pipes[pipe]["limit"], match[0]
    assert deadline == window if whole_night else deadline < window, match[0]

    due = {}
    for detail in details:
        name, zone_minutes, flow = re.fullmatch(CROWDING_ZONE, detail).groups()
        zone = zones[name]
        assert name not in due and pipe in route(pipes, zone) and Fraction(flow) == zone["flow"], detail
        due[name] = left_after(zone, window - deadline)
        assert int(zone_minutes) == due[name] > 0, detail

    flows = {name: Fraction(zones[name]["flow"]) for name in due}
    if at_once:
        at_once, smallest = int(at_once), sorted(flows.values())
        assert sum(smallest[:at_once]) <= limit < sum(smallest[: at_once + 1]), match[0]
        kind, needed = "turns", Fraction(sum(due.values()), at_once)
    else:
        kind, needed = "water", sum(due[name] * flows[name] for name in due) / limit
    assert int(minutes) == math.ceil(needed) > deadline, match[0]
    return kind if whole_night else f"early {kind}"


def check_reasons(job, output):
    """Works each reason out again from the job file, as a reader would, and returns their kinds."""
    pipes = {pipe["name"]: pipe for pipe in job["pipes"]}
    zones = {zone["name"]: zone for zone in job["zones"]}
    window = into_window(job, job["window"]["end"])
    kinds = set()
    for reason in re.split(r"\n  (?=\S)", output.partition("No timetable can fit everything:")[2])[1:]:
        summary, *details = [line.strip() for line in reason.splitlines()]
        if match := re.fullmatch(FLOW, summary):
            kinds.add(check_flow(pipes, zones, match))
        elif match := re.fullmatch(SPAN, summary):
            kinds.add(check_span(zones, window, match))
        elif match := re.fullmatch(CROWD, summary):
            kinds.add(check_crowd(pipes, zones, window, match, details))
        else:
            raise AssertionError(summary)
    return kinds


def run(label, job, exit_code, reasons=(), most_seconds=math.inf, opening=None):
    """Returns the minutes that each zone gets."""
    with open("job.json", "w") as file:
        json.dump(job, file)
    started = time.monotonic()
    result = subprocess.run([os.environ["PROGRAM"], "job.json"], capture_output=True, text=True)
    seconds = time.monotonic() - started
    print(f"{label}: {seconds:.1f} s")
    assert seconds < most_seconds
    assert result.returncode == exit_code, (result.returncode, result.stderr, result.stdout[-500:])
    assert opening is None or opening in result.stdout.splitlines(), opening
    watered = check_timetable(job, result.stdout)
    notice = mark_notice(job, result.stdout)
    assert result.stdout.endswith(notice) and result.stdout.count("The mark on") == bool(notice), notice
    kinds = check_reasons(job, result.stdout.removesuffix(notice))
    assert kinds == set(reasons), kinds
    return watered


def run_short_night(label, job, reasons, most_seconds):
    """Also checks that the summary describes the same plan."""
    watered = run(label, job, 3, reasons, most_seconds)
    result = subprocess.run([os.environ["PROGRAM"], "--summary", "job.json"], capture_output=True, text=True)
    rows = [
        f'{zone.get("priority", 5):8}  {zone["total"]:5}  {watered[zone["name"]]:4}  {zone["name"]}'
        for zone in by_priority(job)
    ]
    assert result.returncode == 3 and result.stdout.splitlines() == ["Priority  Asked  Gets  Zone"] + rows
    return watered


def run_without_last_priority(job, watered):
    """Checks that no zone of an overcrowded job gets more than it was `watered` once the last priority is left out."""
    last = max(zone["priority"] for zone in job["zones"])
    without_last = {**job, "zones": [zone for zone in job["zones"] if zone["priority"] < last]}
    for name, minutes in run("the same without the last priority", without_last, 3, ["water"]).items():
        assert watered[name] >= minutes, name
