"""Makes large job files for the scripts in this folder."""
import random
from itertools import cycle


def make_job(zone_count, supply, window_end):
    rng = random.Random(zone_count)
    pipes = [{"name": "pipe 0", "limit": supply}]
    for at in range(1, zone_count // 4):
        parent = (at - 1) // 4
        limit = max(pipes[parent]["limit"] * rng.randint(35, 60) // 100, 40)
        pipes.append({"name": f"pipe {at}", "from": f"pipe {parent}", "limit": limit})
    zones = [
        {
            "name": f"zone {at}",
            "pipe": rng.choice(pipes)["name"],
            "flow": rng.randint(16, 60) / 2,
            "total": rng.randint(10, 45),
            "longest_run": rng.randint(6, 20),
            "soak": rng.randint(0, 45),
        }
        for at in range(zone_count)
    ]
    rng.shuffle(pipes)
    return {"window": {"start": "21:00", "end": window_end}, "pipes": pipes, "zones": zones}


def make_early_rush(supply):
    """Returns a job whose pauses leave its zones just 24 minutes for their first runs of 10."""
    zones = [
        {"name": f"zone {at}", "pipe": "main", "flow": 7.5, "total": 20, "longest_run": 10, "soak": 506}
        for at in range(8)
    ]
    return {"window": {"start": "21:00", "end": "06:00"}, "pipes": [{"name": "main", "limit": supply}], "zones": zones}


def make_course():
    kinds = [("green", 60, 18, 6, 30), ("tee", 30, 20, 8, 25)]
    kinds += [(f"fairway {part}", 80, 30, 12, 30) for part in "abc"] + [("rough", 55, 30, 15, 30)]
    holes = [f"hole {number}" for number in range(1, 19)]
    pipes = [{"name": "pump", "limit": 330}] + [{"name": hole, "from": "pump", "limit": 150} for hole in holes]
    zones = [
        {"name": f"{hole} {kind}", "pipe": hole, "flow": flow, "total": total, "longest_run": run, "soak": soak}
        for hole in holes
        for kind, flow, total, run, soak in kinds
    ]
    return {"window": {"start": "21:30", "end": "05:30"}, "pipes": pipes, "zones": zones}


def with_priorities(job, priorities):
    """Returns the job with these priorities given to its zones in turn."""
    return {**job, "zones": [{**zone, "priority": each} for zone, each in zip(job["zones"], cycle(priorities))]}


def with_first(job, name):
    return {**job, "zones": [{**zone, "first": zone["name"] == name} for zone in job["zones"]]}


def make_four_priorities(supply):
    """Returns a job of 2,000 zones, of which zone 2 is one of the least important."""
    return with_priorities(make_job(2_000, supply, "06:00"), [3, 1, 4, 2])


def make_ranked_course():
    """Returns the course with its greens first, then its tees, its fairways and its roughs."""
    return with_priorities(make_course(), [1, 2, 3, 3, 3, 4])
