// A zone that's marked to go first opens the night.

import server/scenarios { CommandResult }
import ./main { run }
import ./samples { branch, job_file, zone }

test "a marked zone goes before a more important one" with scenarios {
  zones = [
    zone("Green", 10, 20, 20, 30, priority: 1),
    zone("Beds", 10, 10, 10, 30, priority: 9, first: true),
  ]
  input = job_file("22:30", 10, zones)
  stdout = """
    On     Off    Min  Zone
    22:00  22:10   10  Beds
    22:10  22:30   20  Green

    Every zone is fully watered.

    """
  expect run("", input) == CommandResult { exit_code: 0, stdout }
}

test "a marked zone's later runs follow its soak pause" with scenarios {
  zones = [
    zone("East tee", 10, 20, 10, 10, first: false),
    zone("West tee", 10, 20, 10, 10, first: true),
  ]
  input = job_file("00:20", 10, zones, start: "23:40")
  stdout = """
    On     Off    Min  Zone
    23:40  23:50   10  West tee
    23:50  00:00   10  East tee
    00:00  00:10   10  West tee
    00:10  00:20   10  East tee

    Every zone is fully watered.

    """
  expect run("", input) == CommandResult { exit_code: 0, stdout }
}

test "another zone may run beside the opening run, and keeps its place in the list" with scenarios {
  zones = [
    zone("Field", 10, 30, 30, 60),
    zone("Lawn", 10, 25, 25, 60),
    zone("Beds", 10, 5, 10, 60, first: true),
  ]
  input = job_file("22:30", 20, zones)
  stdout = """
    On     Off    Min  Zone
    22:00  22:30   30  Field
    22:00  22:05    5  Beds
    22:05  22:30   25  Lawn

    Every zone is fully watered.

    """
  expect run("", input) == CommandResult { exit_code: 0, stdout }
}

test "the opening run isn't trimmed to make the shares even" with scenarios {
  zones = [zone("Lawn", 10, 30, 30, 60), zone("Beds", 10, 20, 20, 60, first: true)]
  input = job_file("22:30", 10, zones)
  stdout = """
    On     Off    Min  Zone
    22:00  22:20   20  Beds
    22:20  22:30   10  Lawn

    Left short:
      "Lawn" by 20 min

    No timetable can fit everything:
      Pipe "main" carries at most 10, so this much water takes at least 50 min, but the window is 30 min.
        "Lawn": 30 min at 10
        "Beds": 20 min at 10

    """
  expect run("", input) == CommandResult { exit_code: 3, stdout }
}

test "the other zones share what the opening run leaves" with scenarios {
  zones = [
    zone("Pitch", 10, 60, 60, 60),
    zone("Lawn", 10, 20, 20, 60),
    zone("Beds", 10, 20, 20, 60, first: true),
  ]
  input = job_file("23:00", 10, zones)
  stdout = """
    Priority  Asked  Gets  Zone
           5     60    30  Pitch
           5     20    10  Lawn
           5     20    20  Beds

    """
  expect run("--summary", input) == CommandResult { exit_code: 3, stdout }
}

test "a night that only the opening run leaves short is undecided" with scenarios {
  zones = [zone("Green", 10, 20, 10, 10), zone("Beds", 10, 10, 10, 10, first: true)]
  input = job_file("22:30", 10, zones)
  stdout = """
    On     Off    Min  Zone
    22:00  22:10   10  Beds
    22:10  22:20   10  Green

    Left short:
      "Green" by 10 min

    No timetable was found that fits everything, but one may exist.

    """
  expect run("", input) == CommandResult { exit_code: 1, stdout }
}

test "a marked zone whose total is 0 gets no runs" with scenarios {
  zones = [zone("Lawn", 10, 30, 30, 60), zone("Spare", 10, 0, 10, 0, first: true)]
  input = job_file("22:30", 10, zones)
  stdout = """
    On     Off    Min  Zone
    22:00  22:30   30  Lawn

    Every zone is fully watered.

    """
  expect run("", input) == CommandResult { exit_code: 0, stdout }
}

test "marking a zone that already goes first costs no water" with scenarios {
  zones = [
    zone("A", 30, 10, 15, 10, pipe: "side", priority: 4),
    zone("B", 30, 15, 30, 20, priority: 2),
    zone("C", 20, 30, 30, 30, pipe: "side", priority: 1),
    zone("D", 40, 30, 10, 10, priority: 2, first: true),
    zone("E", 20, 40, 10, 10, pipe: "side", priority: 1),
  ]
  input = job_file("23:30", 50, zones, branches: [branch("side", 40)])
  stdout = """
    Priority  Asked  Gets  Zone
           1     30    30  C
           1     40    40  E
           2     15    15  B
           2     30    30  D
           4     10    10  A

    """
  expect run("--summary", input) == CommandResult { exit_code: 0, stdout }
}
