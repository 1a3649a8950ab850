// What the command says of a night that doesn't fit.

import server/scenarios { CommandResult }
import ./main { run }
import ./samples { Zone, branch, green, job_file, pairs, park, pitch, roses, zone }

test "an impossible night still gets a timetable, with the zones left short and the reason"
    with scenarios {
  expected = """
    On     Off    Min  Zone
    23:00  23:10   10  Bowling green
    23:10  23:22   12  Rose beds
    23:10  23:35   25  Pitch
    23:40  23:50   10  Bowling green
    23:50  00:02   12  Rose beds
    23:50  00:15   25  Pitch
    00:20  00:25    5  Bowling green

    Left short:
      "Bowling green" by 5 min

    No timetable can fit everything:
      Zone "Bowling green" needs 30 min of water and 2 pauses of 30 min, 90 min in all, but the window is 85 min.

    """
  expect run("", park(end: "00:25")) == CommandResult { exit_code: 3, stdout: expected }
}

test "a reason about a pipe lists the zones that crowd it" with scenarios {
  result =
    run("", park(end: "00:40", supply: 70, zones: [green, Zone { ..roses, flow: 30 }, pitch]))
  expect result.exit_code == 3
  expect result.stdout.ends_with("""
    No timetable can fit everything:
      Pipe "main" carries at most 70, so these zones run at most 1 at a time and take at least 104 min, but the window is 100 min.
        "Bowling green": 30 min at 45
        "Rose beds": 24 min at 30
        "Pitch": 50 min at 70

    """)
}

test "a reason about turns covers zones of every priority" with scenarios {
  zones = [zone("Beds", 6, 10, 10, 0), zone("Green", 6, 30, 30, 0, priority: 1)]
  input = job_file("22:30", 10, zones)
  stdout = """
    On     Off    Min  Zone
    22:00  22:30   30  Green

    Left short:
      "Beds" by 10 min

    No timetable can fit everything:
      Pipe "main" carries at most 10, so these zones run at most 1 at a time and take at least 40 min, but the window is 30 min.
        "Beds": 10 min at 6
        "Green": 30 min at 6

    """
  expect run("", input) == CommandResult { exit_code: 3, stdout }
}

test "a reason may be about just the first part of the night" with scenarios {
  zones = [zone("Bank", 10, 20, 10, 60), zone("Green", 10, 20, 10, 60, priority: 1)]
  input = job_file("23:20", 10, zones)
  stdout = """
    On     Off    Min  Zone
    22:00  22:10   10  Green
    22:10  22:20   10  Bank
    23:10  23:20   10  Green

    Left short:
      "Bank" by 10 min

    No timetable can fit everything:
      Pipe "main" carries at most 10, so this much water takes at least 20 min, but only the first 19 min will do, to leave time for later runs and pauses.
        "Bank": 10 min at 10
        "Green": 10 min at 10

    """
  expect run("", input) == CommandResult { exit_code: 3, stdout }
}

test "a closed pipe is named as the reason, however far upstream it is" with scenarios {
  zones = [zone("Pots", 2.5, 5, 5, 0, pipe: "beds"), zone("Verge", 10, 30, 30, 0)]
  input =
    job_file("22:30", 10, zones, branches: [branch("north", 0), branch("beds", 10, from: "north")])
  stdout = """
    On     Off    Min  Zone
    22:00  22:30   30  Verge

    Left short:
      "Pots" by 5 min

    No timetable can fit everything:
      Zone "Pots" draws 2.5, but pipe "north" carries at most 0.

    """
  expect run("", input) == CommandResult { exit_code: 3, stdout }
}

test "a night that wasn't fitted isn't called impossible" with scenarios {
  expected = """
    On     Off    Min  Zone
    23:50  00:00   10  a
    23:50  00:00   10  b
    00:00  00:09    9  c
    00:09  00:10    1  d

    Left short:
      "d" by 8 min

    No timetable was found that fits everything, but one may exist.

    """
  expect run("--attempts 1", pairs()) == CommandResult { exit_code: 1, stdout: expected }
  expect run("", pairs()).exit_code == 0
}
