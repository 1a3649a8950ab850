// What the command says of a night that doesn't fit.

import server/scenarios { CommandResult }
import ./main { run }
import ./samples { Zone, green, pairs, park, pitch, roses }

test "an impossible night still gets a timetable, with the zones left short and the reason"
    with scenarios {
  expected = """
    On     Off    Min  Zone
    23:00  23:10   10  Bowling green
    23:10  23:22   12  Rose beds
    23:10  23:35   25  Pitch
    23:40  23:50   10  Bowling green
    23:50  00:02   12  Rose beds
    23:50  00:15   25  Pitch
    00:20  00:25    5  Bowling green

    Left short:
      "Bowling green" by 5 min

    No timetable can fit everything:
      Zone "Bowling green" needs 30 min of water and 2 pauses of 30 min, 90 min in all, but the window is 85 min.

    """
  expect run("", park(end: "00:25")) == CommandResult { exit_code: 3, stdout: expected }
}

test "a reason about a pipe lists the zones that crowd it" with scenarios {
  result =
    run("", park(end: "00:40", supply: 70, zones: [green, Zone { ..roses, flow: 30 }, pitch]))
  expect result.exit_code == 3
  expect result.stdout.ends_with("""
    No timetable can fit everything:
      Pipe "main" carries at most 70, so these zones run at most 1 at a time and take at least 104 min, but the window is 100 min.
        "Bowling green": 30 min at 45
        "Rose beds": 24 min at 30
        "Pitch": 50 min at 70

    """)
}

test "a night that wasn't fitted isn't called impossible" with scenarios {
  expected = """
    On     Off    Min  Zone
    23:50  00:00   10  a
    23:50  00:00   10  b
    00:00  00:09    9  c
    00:09  00:10    1  d

    Left short:
      "d" by 8 min

    No timetable was found that fits everything, but one may exist.

    """
  expect run("--attempts 1", pairs()) == CommandResult { exit_code: 1, stdout: expected }
  expect run("", pairs()).exit_code == 0
}
