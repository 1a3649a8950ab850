// More important zones are served first, and priorities don't spoil a night that fits.

import server/scenarios { CommandResult }
import ./main { run }
import ./samples { branch, job_file, zone }

test "a zone that's impossible by itself still comes first, and is listed first" with scenarios {
  zones = [zone("Rough", 10, 30, 30, 0, priority: 9), zone("Green", 10, 30, 10, 10, priority: 1)]
  input = job_file("22:30", 10, zones)
  stdout = """
    On     Off    Min  Zone
    22:00  22:10   10  Green
    22:10  22:20   10  Rough
    22:20  22:30   10  Green

    Left short:
      "Green" by 10 min
      "Rough" by 20 min

    No timetable can fit everything:
      Zone "Green" needs 30 min of water and 2 pauses of 10 min, 50 min in all, but the window is 30 min.

    """
  expect run("", input) == CommandResult { exit_code: 3, stdout }
}

test "the more important zones make room for each other" with scenarios {
  zones = [
    zone("Rough", 10, 30, 30, 0, priority: 3),
    zone("Green", 10, 10, 10, 10, priority: 1),
    zone("Tee", 10, 20, 10, 10, priority: 2),
  ]
  input = job_file("22:30", 10, zones)
  stdout = """
    On     Off    Min  Zone
    22:00  22:10   10  Tee
    22:10  22:20   10  Green
    22:20  22:30   10  Tee

    Left short:
      "Rough" by 30 min

    No timetable can fit everything:
      Pipe "main" carries at most 10, so this much water takes at least 60 min, but the window is 30 min.
        "Rough": 30 min at 10
        "Green": 10 min at 10
        "Tee": 20 min at 10

    """
  expect run("", input) == CommandResult { exit_code: 3, stdout }
}

test "a less important zone gets the water that the others can't use" with scenarios {
  zones = [
    zone("Beds", 30, 30, 30, 60, priority: 9),
    zone("East green", 70, 30, 30, 60, priority: 1),
    zone("West green", 70, 30, 30, 60, priority: 1),
  ]
  input = job_file("22:30", 100, zones)
  stdout = """
    Priority  Asked  Gets  Zone
           1     30    15  East green
           1     30    15  West green
           9     30    30  Beds

    """
  expect run("--summary", input) == CommandResult { exit_code: 3, stdout }
}

test "with a mark, two unimportant roughs cost the other zones nothing" with scenarios {
  zones = [
    zone("A", 55, 10, 20, 60, pipe: "near", priority: 2, first: true),
    zone("B", 25, 45, 15, 30, pipe: "near", priority: 1),
    zone("C", 50, 20, 30, 30, pipe: "near", priority: 1),
    zone("D", 45, 30, 5, 20, pipe: "near", priority: 1),
    zone("E", 10, 40, 15, 0, pipe: "near", priority: 1),
    zone("F", 35, 20, 30, 30, pipe: "near", priority: 3),
    zone("East rough", 10, 140, 140, 0, pipe: "far", priority: 8),
    zone("West rough", 10, 60, 30, 10, pipe: "far", priority: 9),
  ]
  input = job_file("00:20", 70, zones, branches: [branch("near", 60), branch("far", 10)])
  stdout = """
    Priority  Asked  Gets  Zone
           1     45    45  B
           1     20    20  C
           1     30    30  D
           1     40    40  E
           2     10    10  A
           3     20    20  F
           8    140   140  East rough
           9     60     0  West rough

    """
  expect run("--summary", input) == CommandResult { exit_code: 3, stdout }
}

test "a night that fits ignores priorities" with scenarios {
  zones = [zone("Green", 10, 10, 10, 10, priority: 1), zone("Rough", 10, 20, 10, 10, priority: 9)]
  input = job_file("22:30", 10, zones)
  stdout = """
    On     Off    Min  Zone
    22:00  22:10   10  Rough
    22:10  22:20   10  Green
    22:20  22:30   10  Rough

    Every zone is fully watered.

    """
  expect run("", input) == CommandResult { exit_code: 0, stdout }
}

test "priorities don't spoil a night that fits without them" with scenarios {
  zones = [
    zone("A", 40, 20, 30, 15, priority: 1),
    zone("B", 30, 15, 20, 30, priority: 2),
    zone("C", 40, 20, 5, 0, priority: 4),
  ]
  input = job_file("22:55", 40, zones)
  stdout = """
    Priority  Asked  Gets  Zone
           1     20    20  A
           2     15    15  B
           4     20    20  C

    """
  expect run("--summary", input) == CommandResult { exit_code: 0, stdout }
}

// Some of the more important zones fit by themselves only with their priorities left out. But
// serving them in turn has made that up by the end, so the timetable needn't change.
test "an unmarked night keeps its recorded timetable if that breaks no rule" with scenarios {
  zones = [
    zone("West rough", 10, 60, 30, 10, pipe: "far", priority: 9),
    zone("E", 10, 40, 10, 0, pipe: "near", priority: 1),
    zone("D", 45, 30, 5, 20, pipe: "near", priority: 1),
    zone("A", 55, 10, 20, 59, pipe: "near", priority: 2),
    zone("B", 25, 45, 15, 30, pipe: "near", priority: 1),
    zone("East rough", 10, 140, 140, 0, pipe: "far", priority: 8),
    zone("F", 35, 20, 30, 30, pipe: "near", priority: 3),
    zone("C", 50, 20, 30, 30, pipe: "near", priority: 1),
  ]
  input = job_file("00:20", 70, zones, branches: [branch("near", 60), branch("far", 10)])
  expect run("", input).stdout.starts_with("""
    On     Off    Min  Zone
    22:00  22:10   10  E
    22:00  22:05    5  D
    22:00  00:20  140  East rough
    22:05  22:20   15  B
    22:10  22:30   20  F
    22:20  22:30   10  E
    22:30  22:35    5  D
    22:31  22:41   10  E
    22:35  22:55   20  C
    22:42  22:52   10  E
    22:55  23:00    5  D
    23:00  23:10   10  A
    23:10  23:25   15  B
    23:25  23:30    5  D
    23:50  23:55    5  D
    23:55  00:10   15  B
    00:15  00:20    5  D


    """)
}
