// A mark is set aside for more important zones, and the command says so.

import server/scenarios { CommandResult }
import ./main { run }
import ./samples { job_file, zone }

test "a mark is set aside to keep a more important zone fully watered" with scenarios {
  zones = [
    zone("A", 65, 35, 10, 30, priority: 2),
    zone("B", 55, 15, 10, 15, priority: 3),
    zone("C", 30, 30, 10, 20, priority: 1),
    zone("D", 100, 40, 10, 15, priority: 1),
    zone("E", 35, 15, 15, 10, priority: 1),
    zone("F", 40, 15, 5, 30, priority: 3, first: true),
  ]
  input = job_file("00:05", 100, zones)
  stdout = """
    Priority  Asked  Gets  Zone
           1     30    30  C
           1     40    40  D
           1     15    15  E
           2     35    35  A
           3     15    15  B
           3     15    15  F

    The mark on "F" was set aside for more important zones.

    """
  expect run("--summary", input) == CommandResult { exit_code: 0, stdout }
}

test "a mark that's set aside is reported last, also under a summary" with scenarios {
  zones = [
    zone("Green", 10, 20, 10, 10, priority: 1),
    zone("Beds", 10, 10, 10, 10, priority: 9, first: true),
  ]
  input = job_file("22:30", 10, zones)
  stdout = """
    On     Off    Min  Zone
    22:00  22:10   10  Green
    22:10  22:20   10  Beds
    22:20  22:30   10  Green

    Every zone is fully watered.

    The mark on "Beds" was set aside for more important zones.

    """
  summary = """
    Priority  Asked  Gets  Zone
           1     20    20  Green
           9     10    10  Beds

    The mark on "Beds" was set aside for more important zones.

    """
  expect run("", input) == CommandResult { exit_code: 0, stdout }
  expect run("--summary", input) == CommandResult { exit_code: 0, stdout: summary }
}

test "a mark that's set aside is reported after the reasons" with scenarios {
  zones = [
    zone("Green", 10, 30, 30, 60, priority: 1),
    zone("Beds", 10, 10, 10, 60, priority: 9, first: true),
  ]
  input = job_file("22:30", 10, zones)
  stdout = """
    On     Off    Min  Zone
    22:00  22:30   30  Green

    Left short:
      "Beds" by 10 min

    No timetable can fit everything:
      Pipe "main" carries at most 10, so this much water takes at least 40 min, but the window is 30 min.
        "Green": 30 min at 10
        "Beds": 10 min at 10

    The mark on "Beds" was set aside for more important zones.

    """
  expect run("", input) == CommandResult { exit_code: 3, stdout }
}

test "the name in the line about a mark can't add a line" with scenarios {
  zones = [
    zone("Green", 10, 20, 10, 10, priority: 1),
    zone("Rose\nbeds", 10, 10, 10, 10, priority: 9, first: true),
  ]
  input = job_file("22:30", 10, zones)
  stdout = """
    On     Off    Min  Zone
    22:00  22:10   10  Green
    22:10  22:20   10  Rose�beds
    22:20  22:30   10  Green

    Every zone is fully watered.

    The mark on "Rose�beds" was set aside for more important zones.

    """
  expect run("", input) == CommandResult { exit_code: 0, stdout }
}

test "an opening run that's cut short counts as set aside" with scenarios {
  zones = [
    zone("Green", 10, 20, 10, 10, priority: 1),
    zone("Tee", 20, 10, 10, 10, priority: 1),
    zone("Beds", 10, 20, 20, 10, priority: 9, first: true),
  ]
  input = job_file("22:30", 20, zones)
  stdout = """
    On     Off    Min  Zone
    22:00  22:10   10  Green
    22:00  22:10   10  Beds
    22:10  22:20   10  Tee
    22:20  22:30   10  Green
    22:20  22:30   10  Beds

    Every zone is fully watered.

    The mark on "Beds" was set aside for more important zones.

    """
  expect run("", input) == CommandResult { exit_code: 0, stdout }
}

test "a mark on a zone that overloads a pipe isn't reported as set aside" with scenarios {
  zones = [
    zone("Green", 10, 30, 30, 60, priority: 1),
    zone("Cannon", 11, 10, 10, 60, priority: 9, first: true),
  ]
  input = job_file("22:30", 10, zones)
  stdout = """
    On     Off    Min  Zone
    22:00  22:30   30  Green

    Left short:
      "Cannon" by 10 min

    No timetable can fit everything:
      Zone "Cannon" draws 11, but pipe "main" carries at most 10.

    """
  expect run("", input) == CommandResult { exit_code: 3, stdout }
}
