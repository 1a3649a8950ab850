#!/usr/bin/env python3
"""Runs the built command on large sites with no mark."""
import json
import os
import subprocess

from checks import run, run_short_night, run_without_last_priority
from jobs import make_course, make_early_rush, make_four_priorities, make_job, make_ranked_course


def run_with_unwritable_output(job):
    with open(os.devnull) as read_only:
        result = subprocess.run(
            [os.environ["PROGRAM"]], input=json.dumps(job), stdout=read_only, stderr=subprocess.PIPE, text=True
        )
    assert result.returncode == 4 and "the timetable is incomplete" in result.stderr, result


run("2,000 zones that fit", make_job(2_000, 3_000, "06:00"), exit_code=0)
run("2,000 zones that can't fit", make_job(2_000, 1_500, "06:00"), exit_code=3, reasons=["water"])
run("20,000 zones in the longest window", make_job(20_000, 30_000, "20:59"), exit_code=0)
run("200 zones in a short night", make_job(200, 29, "23:00"), exit_code=3, reasons=["flow", "span", "water", "turns"])
run("too much water at the start", make_early_rush(23), exit_code=3, reasons=["early water"])
run("too many turns at the start", make_early_rush(29), exit_code=3, reasons=["early turns"])
run_short_night("the course", make_ranked_course(), ["water"], most_seconds=5)
run_short_night("the course with no priorities", make_course(), ["water"], most_seconds=5)
crowded = make_four_priorities(900)
watered = run_short_night("2,000 zones in four priorities", crowded, ["water"], most_seconds=60)
run_without_last_priority(crowded, watered)
run_with_unwritable_output(make_early_rush(60))
