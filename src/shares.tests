// Zones of one priority share their shortfall.

import server/scenarios { CommandResult }
import ./main { run }
import ./samples { branch, job_file, zone }

test "zones of one priority share their shortfall" with scenarios {
  zones = [
    zone("Rough", 10, 10, 10, 60, priority: 6),
    zone("Fairway", 10, 60, 60, 60),
    zone("Approach", 10, 20, 20, 60, priority: 5),
    zone("Tee", 10, 20, 20, 60, priority: 4),
  ]
  input = job_file("23:00", 10, zones)
  stdout = """
    Priority  Asked  Gets  Zone
           4     20    20  Tee
           5     60    30  Fairway
           5     20    10  Approach
           6     10     0  Rough

    """
  expect run("--summary", input) == CommandResult { exit_code: 3, stdout }
}

test "a zone that asks too much doesn't take the whole night" with scenarios {
  zones = [
    zone("Field", 10, 600, 600, 0),
    zone("Lawn", 10, 60, 60, 0),
    zone("Cannon", 11, 30, 30, 0),
    zone("Beds", 10, 60, 60, 0),
    zone("Spare", 10, 0, 10, 0),
  ]
  input = job_file("06:00", 10, zones)
  stdout = """
    Priority  Asked  Gets  Zone
           5    600   384  Field
           5     60    48  Lawn
           5     30     0  Cannon
           5     60    48  Beds
           5      0     0  Spare

    """
  expect run("--summary", input) == CommandResult { exit_code: 3, stdout }
}

test "each branch has its own share" with scenarios {
  zones = [
    zone("North pitch", 10, 60, 60, 60, pipe: "north"),
    zone("North lawn", 10, 30, 30, 60, pipe: "north"),
    zone("South pitch", 10, 40, 40, 60, pipe: "south"),
    zone("South lawn", 10, 40, 40, 60, pipe: "south"),
  ]
  input = job_file("23:00", 20, zones, branches: [branch("north", 10), branch("south", 10)])
  stdout = """
    Priority  Asked  Gets  Zone
           5     60    40  North pitch
           5     30    20  North lawn
           5     40    30  South pitch
           5     40    30  South lawn

    """
  expect run("--summary", input) == CommandResult { exit_code: 3, stdout }
}
