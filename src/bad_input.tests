// What the command refuses. job.tests has more, on the reader by itself.

import server/scenarios { CommandResult }
import ./main { run }
import ./samples { Pipe, Zone, green, job_file, park, pitch, roses, zone }

test "bad input prints no timetable" with scenarios {
  expect run("x")
    == CommandResult { exit_code: 2, stderr: "sprinklers: \"x\": no such file or folder\n" }
  expect run("", park(zones: [green, Zone { ..roses, flow: 0 }, pitch]))
    == CommandResult { exit_code: 2, stderr: "sprinklers: \"zones[1].flow\": must be above 0\n" }
  expect run("park.json --attempts 0", files: [("park.json", park())]).exit_code == 2
}

test "a priority of 0 is bad input" with scenarios {
  zones = [zone("Green", 10, 10, 10, 10, priority: 0)]
  input = job_file("22:30", 10, zones)
  stderr = "sprinklers: \"zones[0].priority\": must be 1 to 9\n"
  expect run("", input) == CommandResult { exit_code: 2, stderr }
}

test "two marked zones are bad input" with scenarios {
  zones = [zone("Lawn", 10, 10, 10, 10, first: true), zone("Beds", 10, 10, 10, 10, first: true)]
  input = job_file("22:30", 20, zones)
  stderr = `sprinklers: zones "Lawn" and "Beds" are both marked "first", but only one may be` + "\n"
  expect run("", input) == CommandResult { exit_code: 2, stderr }
}

test "a mark that's neither true nor false is bad input" with scenarios {
  zones = [zone("Lawn", 10, 10, 10, 10, first: true)]
  input = job_file("22:30", 10, zones).replace("true", `"yes"`)
  stderr = "sprinklers: \"zones[0].first\": must be true or false\n"
  expect run("", input) == CommandResult { exit_code: 2, stderr }
}

test "a misspelled field is bad input, and isn't ignored" with scenarios {
  zones = [zone("Lawn", 10, 10, 10, 10, priority: 1)]
  input = job_file("22:30", 10, zones).replace("priority", "prority")
  stderr =
    `sprinklers: "zones[0]": line 1: prority isn't allowed here. Did you mean priority?` + "\n"
  expect run("", input) == CommandResult { exit_code: 2, stderr }
}

test "a second supply is bad input" with scenarios {
  well = Pipe { name: "well", from: none, limit: 10 }
  input = job_file("22:30", 10, [zone("Lawn", 10, 10, 10, 10)], branches: [well])
  stderr =
    `sprinklers: pipes "main" and "well" both have no "from", but only the supply may omit it`
      + "\n"
  expect run("", input) == CommandResult { exit_code: 2, stderr }
}
