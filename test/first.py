#!/usr/bin/env python3
"""Runs the built command on large sites that mark a zone to go first."""
from checks import run, run_without_last_priority
from jobs import make_four_priorities, make_job, make_ranked_course, with_first

largest = with_first(make_job(20_000, 30_000, "20:59"), "zone 2")
run("20,000 zones with one marked", largest, exit_code=0, opening="21:00  21:06    6  zone 2")

short = with_first(make_four_priorities(1_500), "zone 2")
run("2,000 zones that make room", short, 3, ["water"], most_seconds=60, opening="21:00  21:18   18  zone 2")

course = with_first(make_ranked_course(), "hole 1 rough")
run("the course with a rough marked", course, 3, ["water"], most_seconds=5, opening="21:30  21:45   15  hole 1 rough")

crowded = with_first(make_four_priorities(900), "zone 2")
watered = run("2,000 zones with little room for the mark", crowded, 3, ["water"], most_seconds=60)
run_without_last_priority(crowded, watered)
