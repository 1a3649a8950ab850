// These tests run the real main on a simulated machine.
import server/scenarios { CommandResult, run_command }
import ./samples { Zone, branch, green, job_file, pairs, park, pitch, roses, zone }

const example: Str = embed "../examples/park.json"

// Runs the command with these arguments and this standard input, on a machine that has these files.
pub fn run(arguments: Str, input: Str = "", files: [(Str, [u8])] = []) -> CommandResult {
  var result = CommandResult {}
  scenarios.run(main, autostart: false, files: files, () => {
    result = run_command(arguments, input: input)
  })

  result
}

test "a night that fits" with scenarios {
  expected = """
    On     Off    Min  Zone
    23:00  23:10   10  Bowling green
    23:10  23:22   12  Rose beds
    23:10  23:35   25  Pitch
    23:40  23:50   10  Bowling green
    23:50  00:02   12  Rose beds
    23:50  00:15   25  Pitch
    00:20  00:30   10  Bowling green

    Every zone is fully watered.

    """
  expect run("park.json", files: [("park.json", example)]) == CommandResult { stdout: expected }
  expect run("", example) == CommandResult { stdout: expected }
  expect run("", park()) == CommandResult { stdout: expected }
}

test "an impossible night still gets a timetable, with the zones left short and the reason"
    with scenarios {
  expected = """
    On     Off    Min  Zone
    23:00  23:10   10  Bowling green
    23:10  23:22   12  Rose beds
    23:10  23:35   25  Pitch
    23:40  23:50   10  Bowling green
    23:50  00:02   12  Rose beds
    23:50  00:15   25  Pitch
    00:20  00:25    5  Bowling green

    Left short:
      "Bowling green" by 5 min

    No timetable can fit everything:
      Zone "Bowling green" needs 30 min of water and 2 pauses of 30 min, 90 min in all, but the window is 85 min.

    """
  expect run("", park(end: "00:25")) == CommandResult { exit_code: 3, stdout: expected }
}

test "a reason about a pipe lists the zones that crowd it" with scenarios {
  result =
    run("", park(end: "00:40", supply: 70, zones: [green, Zone { ..roses, flow: 30 }, pitch]))
  expect result.exit_code == 3
  expect result.stdout.ends_with("""
    No timetable can fit everything:
      Pipe "main" carries at most 70, so these zones run at most 1 at a time and take at least 104 min, but the window is 100 min.
        "Bowling green": 30 min at 45
        "Rose beds": 24 min at 30
        "Pitch": 50 min at 70

    """)
}

test "a night that wasn't fitted isn't called impossible" with scenarios {
  expected = """
    On     Off    Min  Zone
    23:50  00:00   10  a
    23:50  00:00   10  b
    00:00  00:09    9  c
    00:09  00:10    1  d

    Left short:
      "d" by 8 min

    No timetable was found that fits everything, but one may exist.

    """
  expect run("--attempts 1", pairs()) == CommandResult { exit_code: 1, stdout: expected }
  expect run("", pairs()).exit_code == 0
}

test "a summary has every zone, the most important first, and the plan's exit code" with scenarios {
  zones = [green, roses, Zone { ..pitch, priority: 2 }]
  expected = """
    Priority  Asked  Gets  Zone
           2     50    50  Pitch
           5     30    30  Bowling green
           5     24    24  Rose beds

    """
  expect run("--summary", park(zones: zones)) == CommandResult { stdout: expected }
  expect run("--summary", park(end: "00:25", zones: zones))
    == CommandResult { exit_code: 3, stdout: expected.replace("30    30", "30    25") }
  expect run("--summary --attempts 1", pairs()).exit_code == 1
}

test "a name can't add a line or control the terminal" with scenarios {
  forged = Zone { ..pitch, name: "x\nEvery zone is fully watered.\u{1b}", flow: 700 }
  result = run("", park(zones: [green, roses, forged]))
  expect result.exit_code == 3
  expect not result.stdout.contains("\nEvery") and not result.stdout.bytes.has(27)
}

test "a name with a direction mark is printed the same way throughout" with scenarios {
  (with_direction, plain) =
    (Zone { ..green, name: "דשא\u{200f} 1" }, Zone { ..green, name: "דשא 1" })
  expect run("", park(end: "00:25", zones: [with_direction, roses, pitch]))
    == run("", park(end: "00:25", zones: [plain, roses, pitch]))
}

test "bad input prints no timetable" with scenarios {
  expect run("x")
    == CommandResult { exit_code: 2, stderr: "sprinklers: \"x\": no such file or folder\n" }
  expect run("", park(zones: [green, Zone { ..roses, flow: 0 }, pitch]))
    == CommandResult { exit_code: 2, stderr: "sprinklers: \"zones[1].flow\": must be above 0\n" }
  expect run("park.json --attempts 0", files: [("park.json", example)]).exit_code == 2
}

test "a night that fits ignores priorities" with scenarios {
  zones = [zone("Green", 10, 10, 10, 10, priority: 1), zone("Rough", 10, 20, 10, 10, priority: 9)]
  input = job_file("22:30", 10, zones)
  stdout = """
    On     Off    Min  Zone
    22:00  22:10   10  Rough
    22:10  22:20   10  Green
    22:20  22:30   10  Rough

    Every zone is fully watered.

    """
  expect run("", input) == CommandResult { exit_code: 0, stdout }
}

test "a zone that's impossible by itself still comes first, and is listed first" with scenarios {
  zones = [zone("Rough", 10, 30, 30, 0, priority: 9), zone("Green", 10, 30, 10, 10, priority: 1)]
  input = job_file("22:30", 10, zones)
  stdout = """
    On     Off    Min  Zone
    22:00  22:10   10  Green
    22:10  22:20   10  Rough
    22:20  22:30   10  Green

    Left short:
      "Green" by 10 min
      "Rough" by 20 min

    No timetable can fit everything:
      Zone "Green" needs 30 min of water and 2 pauses of 10 min, 50 min in all, but the window is 30 min.

    """
  expect run("", input) == CommandResult { exit_code: 3, stdout }
}

test "the more important zones make room for each other" with scenarios {
  zones = [
    zone("Rough", 10, 30, 30, 0, priority: 3),
    zone("Green", 10, 10, 10, 10, priority: 1),
    zone("Tee", 10, 20, 10, 10, priority: 2),
  ]
  input = job_file("22:30", 10, zones)
  stdout = """
    On     Off    Min  Zone
    22:00  22:10   10  Tee
    22:10  22:20   10  Green
    22:20  22:30   10  Tee

    Left short:
      "Rough" by 30 min

    No timetable can fit everything:
      Pipe "main" carries at most 10, so this much water takes at least 60 min, but the window is 30 min.
        "Rough": 30 min at 10
        "Green": 10 min at 10
        "Tee": 20 min at 10

    """
  expect run("", input) == CommandResult { exit_code: 3, stdout }
}

test "zones of one priority share their shortfall" with scenarios {
  zones = [
    zone("Rough", 10, 10, 10, 60, priority: 6),
    zone("Fairway", 10, 60, 60, 60),
    zone("Approach", 10, 20, 20, 60, priority: 5),
    zone("Tee", 10, 20, 20, 60, priority: 4),
  ]
  input = job_file("23:00", 10, zones)
  stdout = """
    Priority  Asked  Gets  Zone
           4     20    20  Tee
           5     60    30  Fairway
           5     20    10  Approach
           6     10     0  Rough

    """
  expect run("--summary", input) == CommandResult { exit_code: 3, stdout }
}

test "a zone that asks too much doesn't take the whole night" with scenarios {
  zones = [
    zone("Field", 10, 600, 600, 0),
    zone("Lawn", 10, 60, 60, 0),
    zone("Cannon", 11, 30, 30, 0),
    zone("Beds", 10, 60, 60, 0),
    zone("Spare", 10, 0, 10, 0),
  ]
  input = job_file("06:00", 10, zones)
  stdout = """
    Priority  Asked  Gets  Zone
           5    600   384  Field
           5     60    48  Lawn
           5     30     0  Cannon
           5     60    48  Beds
           5      0     0  Spare

    """
  expect run("--summary", input) == CommandResult { exit_code: 3, stdout }
}

test "each branch has its own share" with scenarios {
  zones = [
    zone("North pitch", 10, 60, 60, 60, pipe: "north"),
    zone("North lawn", 10, 30, 30, 60, pipe: "north"),
    zone("South pitch", 10, 40, 40, 60, pipe: "south"),
    zone("South lawn", 10, 40, 40, 60, pipe: "south"),
  ]
  input = job_file("23:00", 20, zones, branches: [branch("north", 10), branch("south", 10)])
  stdout = """
    Priority  Asked  Gets  Zone
           5     60    40  North pitch
           5     30    20  North lawn
           5     40    30  South pitch
           5     40    30  South lawn

    """
  expect run("--summary", input) == CommandResult { exit_code: 3, stdout }
}

test "a less important zone gets the water that the others can't use" with scenarios {
  zones = [
    zone("Beds", 30, 30, 30, 60, priority: 9),
    zone("East green", 70, 30, 30, 60, priority: 1),
    zone("West green", 70, 30, 30, 60, priority: 1),
  ]
  input = job_file("22:30", 100, zones)
  stdout = """
    Priority  Asked  Gets  Zone
           1     30    15  East green
           1     30    15  West green
           9     30    30  Beds

    """
  expect run("--summary", input) == CommandResult { exit_code: 3, stdout }
}

test "a priority of 0 is bad input" with scenarios {
  zones = [zone("Green", 10, 10, 10, 10, priority: 0)]
  input = job_file("22:30", 10, zones)
  stderr = "sprinklers: \"zones[0].priority\": must be 1 to 9\n"
  expect run("", input) == CommandResult { exit_code: 2, stderr }
}

test "a marked zone goes before a more important one" with scenarios {
  zones = [
    zone("Green", 10, 20, 20, 30, priority: 1),
    zone("Beds", 10, 10, 10, 30, priority: 9, first: true),
  ]
  input = job_file("22:30", 10, zones)
  stdout = """
    On     Off    Min  Zone
    22:00  22:10   10  Beds
    22:10  22:30   20  Green

    Every zone is fully watered.

    """
  expect run("", input) == CommandResult { exit_code: 0, stdout }
}

test "a marked zone's later runs follow its soak pause" with scenarios {
  zones = [
    zone("East tee", 10, 20, 10, 10, first: false),
    zone("West tee", 10, 20, 10, 10, first: true),
  ]
  input = job_file("00:20", 10, zones, start: "23:40")
  stdout = """
    On     Off    Min  Zone
    23:40  23:50   10  West tee
    23:50  00:00   10  East tee
    00:00  00:10   10  West tee
    00:10  00:20   10  East tee

    Every zone is fully watered.

    """
  expect run("", input) == CommandResult { exit_code: 0, stdout }
}

test "another zone may run beside the opening run, and keeps its place in the list" with scenarios {
  zones = [
    zone("Field", 10, 30, 30, 60),
    zone("Lawn", 10, 25, 25, 60),
    zone("Beds", 10, 5, 10, 60, first: true),
  ]
  input = job_file("22:30", 20, zones)
  stdout = """
    On     Off    Min  Zone
    22:00  22:30   30  Field
    22:00  22:05    5  Beds
    22:05  22:30   25  Lawn

    Every zone is fully watered.

    """
  expect run("", input) == CommandResult { exit_code: 0, stdout }
}

test "the opening run isn't trimmed to make the shares even" with scenarios {
  zones = [zone("Lawn", 10, 30, 30, 60), zone("Beds", 10, 20, 20, 60, first: true)]
  input = job_file("22:30", 10, zones)
  stdout = """
    On     Off    Min  Zone
    22:00  22:20   20  Beds
    22:20  22:30   10  Lawn

    Left short:
      "Lawn" by 20 min

    No timetable can fit everything:
      Pipe "main" carries at most 10, so this much water takes at least 50 min, but the window is 30 min.
        "Lawn": 30 min at 10
        "Beds": 20 min at 10

    """
  expect run("", input) == CommandResult { exit_code: 3, stdout }
}

test "the other zones share what the opening run leaves" with scenarios {
  zones = [
    zone("Pitch", 10, 60, 60, 60),
    zone("Lawn", 10, 20, 20, 60),
    zone("Beds", 10, 20, 20, 60, first: true),
  ]
  input = job_file("23:00", 10, zones)
  stdout = """
    Priority  Asked  Gets  Zone
           5     60    30  Pitch
           5     20    10  Lawn
           5     20    20  Beds

    """
  expect run("--summary", input) == CommandResult { exit_code: 3, stdout }
}

test "a marked zone whose total is 0 gets no runs" with scenarios {
  zones = [zone("Lawn", 10, 30, 30, 60), zone("Spare", 10, 0, 10, 0, first: true)]
  input = job_file("22:30", 10, zones)
  stdout = """
    On     Off    Min  Zone
    22:00  22:30   30  Lawn

    Every zone is fully watered.

    """
  expect run("", input) == CommandResult { exit_code: 0, stdout }
}

test "two marked zones are bad input" with scenarios {
  zones = [zone("Lawn", 10, 10, 10, 10, first: true), zone("Beds", 10, 10, 10, 10, first: true)]
  input = job_file("22:30", 20, zones)
  stderr = `sprinklers: zones "Lawn" and "Beds" are both marked "first", but only one may be` + "\n"
  expect run("", input) == CommandResult { exit_code: 2, stderr }
}

test "a mark that's neither true nor false is bad input" with scenarios {
  zones = [zone("Lawn", 10, 10, 10, 10, first: true)]
  input = job_file("22:30", 10, zones).replace("true", `"yes"`)
  stderr = "sprinklers: \"zones[0].first\": must be true or false\n"
  expect run("", input) == CommandResult { exit_code: 2, stderr }
}

test "a mark that's set aside is reported last, also under a summary" with scenarios {
  zones = [
    zone("Green", 10, 20, 10, 10, priority: 1),
    zone("Beds", 10, 10, 10, 10, priority: 9, first: true),
  ]
  input = job_file("22:30", 10, zones)
  stdout = """
    On     Off    Min  Zone
    22:00  22:10   10  Green
    22:10  22:20   10  Beds
    22:20  22:30   10  Green

    Every zone is fully watered.

    The mark on "Beds" was set aside for more important zones.

    """
  summary = """
    Priority  Asked  Gets  Zone
           1     20    20  Green
           9     10    10  Beds

    The mark on "Beds" was set aside for more important zones.

    """
  expect run("", input) == CommandResult { exit_code: 0, stdout }
  expect run("--summary", input) == CommandResult { exit_code: 0, stdout: summary }
}

test "a mark that's set aside is reported after the reasons" with scenarios {
  zones = [
    zone("Green", 10, 30, 30, 60, priority: 1),
    zone("Beds", 10, 10, 10, 60, priority: 9, first: true),
  ]
  input = job_file("22:30", 10, zones)
  stdout = """
    On     Off    Min  Zone
    22:00  22:30   30  Green

    Left short:
      "Beds" by 10 min

    No timetable can fit everything:
      Pipe "main" carries at most 10, so this much water takes at least 40 min, but the window is 30 min.
        "Green": 30 min at 10
        "Beds": 10 min at 10

    The mark on "Beds" was set aside for more important zones.

    """
  expect run("", input) == CommandResult { exit_code: 3, stdout }
}

test "an opening run that's cut short counts as set aside" with scenarios {
  zones = [
    zone("Green", 10, 20, 10, 10, priority: 1),
    zone("Tee", 20, 10, 10, 10, priority: 1),
    zone("Beds", 10, 20, 20, 10, priority: 9, first: true),
  ]
  input = job_file("22:30", 20, zones)
  stdout = """
    On     Off    Min  Zone
    22:00  22:10   10  Green
    22:00  22:10   10  Beds
    22:10  22:20   10  Tee
    22:20  22:30   10  Green
    22:20  22:30   10  Beds

    Every zone is fully watered.

    The mark on "Beds" was set aside for more important zones.

    """
  expect run("", input) == CommandResult { exit_code: 0, stdout }
}

test "a mark on a zone that overloads a pipe isn't reported as set aside" with scenarios {
  zones = [
    zone("Green", 10, 30, 30, 60, priority: 1),
    zone("Cannon", 11, 10, 10, 60, priority: 9, first: true),
  ]
  input = job_file("22:30", 10, zones)
  stdout = """
    On     Off    Min  Zone
    22:00  22:30   30  Green

    Left short:
      "Cannon" by 10 min

    No timetable can fit everything:
      Zone "Cannon" draws 11, but pipe "main" carries at most 10.

    """
  expect run("", input) == CommandResult { exit_code: 3, stdout }
}

test "with a mark, two unimportant roughs cost the other zones nothing" with scenarios {
  zones = [
    zone("A", 55, 10, 20, 60, pipe: "near", priority: 2, first: true),
    zone("B", 25, 45, 15, 30, pipe: "near", priority: 1),
    zone("C", 50, 20, 30, 30, pipe: "near", priority: 1),
    zone("D", 45, 30, 5, 20, pipe: "near", priority: 1),
    zone("E", 10, 40, 15, 0, pipe: "near", priority: 1),
    zone("F", 35, 20, 30, 30, pipe: "near", priority: 3),
    zone("East rough", 10, 140, 140, 0, pipe: "far", priority: 8),
    zone("West rough", 10, 60, 30, 10, pipe: "far", priority: 9),
  ]
  input = job_file("00:20", 70, zones, branches: [branch("near", 60), branch("far", 10)])
  stdout = """
    Priority  Asked  Gets  Zone
           1     45    45  B
           1     20    20  C
           1     30    30  D
           1     40    40  E
           2     10    10  A
           3     20    20  F
           8    140   140  East rough
           9     60     0  West rough

    """
  expect run("--summary", input) == CommandResult { exit_code: 3, stdout }
}

test "a mark is set aside to keep a more important zone fully watered" with scenarios {
  zones = [
    zone("A", 65, 35, 10, 30, priority: 2),
    zone("B", 55, 15, 10, 15, priority: 3),
    zone("C", 30, 30, 10, 20, priority: 1),
    zone("D", 100, 40, 10, 15, priority: 1),
    zone("E", 35, 15, 15, 10, priority: 1),
    zone("F", 40, 15, 5, 30, priority: 3, first: true),
  ]
  input = job_file("00:05", 100, zones)
  stdout = """
    Priority  Asked  Gets  Zone
           1     30    30  C
           1     40    40  D
           1     15    15  E
           2     35    35  A
           3     15    15  B
           3     15    15  F

    The mark on "F" was set aside for more important zones.

    """
  expect run("--summary", input) == CommandResult { exit_code: 0, stdout }
}

test "marking a zone that already goes first costs no water" with scenarios {
  zones = [
    zone("A", 30, 10, 15, 10, pipe: "side", priority: 4),
    zone("B", 30, 15, 30, 20, priority: 2),
    zone("C", 20, 30, 30, 30, pipe: "side", priority: 1),
    zone("D", 40, 30, 10, 10, priority: 2, first: true),
    zone("E", 20, 40, 10, 10, pipe: "side", priority: 1),
  ]
  input = job_file("23:30", 50, zones, branches: [branch("side", 40)])
  stdout = """
    Priority  Asked  Gets  Zone
           1     30    30  C
           1     40    40  E
           2     15    15  B
           2     30    30  D
           4     10    10  A

    """
  expect run("--summary", input) == CommandResult { exit_code: 0, stdout }
}

test "priorities don't spoil a night that fits without them" with scenarios {
  zones = [
    zone("A", 40, 20, 30, 15, priority: 1),
    zone("B", 30, 15, 20, 30, priority: 2),
    zone("C", 40, 20, 5, 0, priority: 4),
  ]
  input = job_file("22:55", 40, zones)
  stdout = """
    Priority  Asked  Gets  Zone
           1     20    20  A
           2     15    15  B
           4     20    20  C

    """
  expect run("--summary", input) == CommandResult { exit_code: 0, stdout }
}

// Some of the more important zones fit by themselves only with their priorities left out. But
// serving them in turn has made that up by the end, so the timetable needn't change.
test "an unmarked night keeps its recorded timetable if that breaks no rule" with scenarios {
  zones = [
    zone("West rough", 10, 60, 30, 10, pipe: "far", priority: 9),
    zone("E", 10, 40, 10, 0, pipe: "near", priority: 1),
    zone("D", 45, 30, 5, 20, pipe: "near", priority: 1),
    zone("A", 55, 10, 20, 59, pipe: "near", priority: 2),
    zone("B", 25, 45, 15, 30, pipe: "near", priority: 1),
    zone("East rough", 10, 140, 140, 0, pipe: "far", priority: 8),
    zone("F", 35, 20, 30, 30, pipe: "near", priority: 3),
    zone("C", 50, 20, 30, 30, pipe: "near", priority: 1),
  ]
  input = job_file("00:20", 70, zones, branches: [branch("near", 60), branch("far", 10)])
  expect run("", input).stdout.starts_with("""
    On     Off    Min  Zone
    22:00  22:10   10  E
    22:00  22:05    5  D
    22:00  00:20  140  East rough
    22:05  22:20   15  B
    22:10  22:30   20  F
    22:20  22:30   10  E
    22:30  22:35    5  D
    22:31  22:41   10  E
    22:35  22:55   20  C
    22:42  22:52   10  E
    22:55  23:00    5  D
    23:00  23:10   10  A
    23:10  23:25   15  B
    23:25  23:30    5  D
    23:50  23:55    5  D
    23:55  00:10   15  B
    00:15  00:20    5  D


    """)
}
