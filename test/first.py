#!/usr/bin/env python3
"""Runs the built command on large sites that mark a zone to go first."""
from run import make_course, make_job, run, with_priorities


def with_first(job, name):
    return {**job, "zones": [{**zone, "first": zone["name"] == name} for zone in job["zones"]]}


def short_night(supply):
    """Returns a job whose marked zone is one of the least important."""
    return with_first(with_priorities(make_job(2_000, supply, "06:00"), [3, 1, 4, 2]), "zone 2")


def run_with_more_important_zones_short():
    job = short_night(900)
    watered = run("2,000 zones with little room for the mark", job, 3, ["water"], most_seconds=60)
    without_last = {**job, "zones": [zone for zone in job["zones"] if zone["priority"] < 4]}
    for name, minutes in run("the same without the last priority", without_last, 3, ["water"]).items():
        assert watered[name] >= minutes, name


largest = with_first(make_job(20_000, 30_000, "20:59"), "zone 2")
run("20,000 zones with one marked", largest, exit_code=0, opening="21:00  21:06    6  zone 2")
run("2,000 zones that make room", short_night(1_500), 3, ["water"], most_seconds=60, opening="21:00  21:18   18  zone 2")
course = with_first(with_priorities(make_course(), [1, 2, 3, 3, 3, 4]), "hole 1 rough")
run("the course with a rough marked", course, 3, ["water"], most_seconds=5, opening="21:30  21:45   15  hole 1 rough")
run_with_more_important_zones_short()
