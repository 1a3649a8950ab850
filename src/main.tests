// These tests run the real main on a simulated machine.
import server/scenarios { CommandResult, run_command }

const park: Str = embed "../examples/park.json"

// Runs the command with these arguments and this standard input, on a machine that has these files.
pub fn run(arguments: Str, input: Str = "", files: [(Str, [u8])] = []) -> CommandResult {
  var result = CommandResult {}
  scenarios.run(main, autostart: false, files: files, () => {
    result = run_command(arguments, input: input)
  })

  result
}

// Two small zones and two large ones, which only fit if each small one runs beside a large one.
fn pairs(first_name: Str = "a") -> Text {
  zones = [(first_name, 4, 10), ("b", 4, 10), ("c", 6, 9), ("d", 6, 9)].map(
    ((name, flow, total)) => {
      `{"name": "`
        + name
        + `", "pipe": "main", "soak": 60, `
        + "\"flow\": {flow}, \"total\": {total}, \"longest_run\": {total}}"
    }
  )

  `{"window": {"start": "23:50", "end": "00:10"}, "pipes": [{"name": "main", "limit": 10}], `
    + "\"zones\": [{zones.join(", ")}]}"
}

test "a night that fits" with scenarios {
  expected = """
    On     Off    Min  Zone
    23:00  23:10   10  Bowling green
    23:10  23:22   12  Rose beds
    23:10  23:35   25  Pitch
    23:40  23:50   10  Bowling green
    23:50  00:02   12  Rose beds
    23:50  00:15   25  Pitch
    00:20  00:30   10  Bowling green

    Every zone is fully watered.

    """
  expect run("park.json", files: [("park.json", park)]) == CommandResult { stdout: expected }
  expect run("", park) == CommandResult { stdout: expected }
}

test "an impossible night still gets a timetable, with the zones left short and the reason"
    with scenarios {
  expected = """
    On     Off    Min  Zone
    23:00  23:10   10  Bowling green
    23:10  23:22   12  Rose beds
    23:10  23:35   25  Pitch
    23:40  23:50   10  Bowling green
    23:50  00:02   12  Rose beds
    23:50  00:15   25  Pitch
    00:20  00:25    5  Bowling green

    Left short:
      "Bowling green" by 5 min

    No timetable can fit everything:
      Zone "Bowling green" needs 30 min of water and 2 pauses of 30 min, 90 min in all, but the window is 85 min.

    """
  expect run("", park.replace("00:45", "00:25")) == CommandResult { exit_code: 3, stdout: expected }
}

test "a reason about a pipe lists the zones that crowd it" with scenarios {
  result = run("", park.replace("100", "70").replace("22.5", "30").replace("00:45", "00:40"))
  expect result.exit_code == 3
  expect result.stdout.ends_with("""
    No timetable can fit everything:
      Pipe "main" carries at most 70, so these zones run at most 1 at a time and take at least 104 min, but the window is 100 min.
        "Bowling green": 30 min at 45
        "Rose beds": 24 min at 30
        "Pitch": 50 min at 70

    """)
}

test "a night that wasn't fitted isn't called impossible" with scenarios {
  expected = """
    On     Off    Min  Zone
    23:50  00:00   10  a
    23:50  00:00   10  b
    00:00  00:09    9  c
    00:09  00:10    1  d

    Left short:
      "d" by 8 min

    No timetable was found that fits everything, but one may exist.

    """
  expect run("--attempts 1", pairs()) == CommandResult { exit_code: 1, stdout: expected }
  expect run("", pairs()).exit_code == 0
}

test "a summary has every zone, the most important first, and the plan's exit code" with scenarios {
  ranked = park.replace(`"Pitch",`, `"Pitch", "priority": 2,`)
  expected = """
    Priority  Asked  Gets  Zone
           2     50    50  Pitch
           5     30    30  Bowling green
           5     24    24  Rose beds

    """
  expect run("--summary", ranked) == CommandResult { stdout: expected }
  expect run("--summary", ranked.replace("00:45", "00:25"))
    == CommandResult { exit_code: 3, stdout: expected.replace("30    30", "30    25") }
  expect run("--summary --attempts 1", pairs()).exit_code == 1
}

test "a name can't add a line or control the terminal" with scenarios {
  forged = park.replace("Pitch", `x\nEvery zone is fully watered.\u001b`).replace("70", "700")
  output = run("", forged).stdout
  expect not output.contains("\nEvery") and not output.bytes.has(27)
}

test "a name with a direction mark is printed the same way throughout" with scenarios {
  short_night = park.replace("00:45", "00:25").replace("Bowling green", "NAME")
  expect run("", short_night.replace("NAME", "דשא\u{200f} 1"))
    == run("", short_night.replace("NAME", "דשא 1"))
}

test "bad input prints no timetable" with scenarios {
  expect run("x")
    == CommandResult { exit_code: 2, stderr: "sprinklers: \"x\": no such file or folder\n" }
  expect run("", park.replace("22.5", "0"))
    == CommandResult { exit_code: 2, stderr: "sprinklers: \"zones[1].flow\": must be above 0\n" }
  expect run("park.json --attempts 0", files: [("park.json", park)]).exit_code == 2
}

// Each zone lists its name, pipe, flow, total, longest run, soak and any priority.
fn job_file(
  end: Str,
  supply: Int,
  zones: [Str],
  branches: [(Str, Int)] = [],
  start: Str = "22:00",
) -> Text {
  var pipes: List<Text> = ["\{\"name\": \"main\", \"limit\": {supply}}"]
  for (name, limit) in branches {
    pipes.push("\{\"name\": \"{name}\", \"from\": \"main\", \"limit\": {limit}}")
  }

  fields = ["name", "pipe", "flow", "total", "longest_run", "soak", "priority"]
  entries = zones.map(zone => {
    var members = List<Text>()
    for at, value in zone.split(',').list() {
      members.push("\"{fields[at]}\": " + if at < 2 { "\"{value.trim()}\"" } else { "{value}" })
    }

    "\{{members.join(", ")}}"
  })

  "\{\"window\": \{\"start\": \"{start}\", \"end\": \"{end}\"}, "
    + "\"pipes\": [{pipes.join(", ")}], \"zones\": [{entries.join(", ")}]}"
}

test "a night that fits ignores priorities" with scenarios {
  zones = ["Green, main, 10, 10, 10, 10, 1", "Rough, main, 10, 20, 10, 10, 9"]
  input = job_file("22:30", 10, zones)
  stdout = """
    On     Off    Min  Zone
    22:00  22:10   10  Rough
    22:10  22:20   10  Green
    22:20  22:30   10  Rough

    Every zone is fully watered.

    """
  expect run("", input) == CommandResult { exit_code: 0, stdout }
}

test "a zone that's impossible by itself still comes first, and is listed first" with scenarios {
  zones = ["Rough, main, 10, 30, 30, 0, 9", "Green, main, 10, 30, 10, 10, 1"]
  input = job_file("22:30", 10, zones)
  stdout = """
    On     Off    Min  Zone
    22:00  22:10   10  Green
    22:10  22:20   10  Rough
    22:20  22:30   10  Green

    Left short:
      "Green" by 10 min
      "Rough" by 20 min

    No timetable can fit everything:
      Zone "Green" needs 30 min of water and 2 pauses of 10 min, 50 min in all, but the window is 30 min.

    """
  expect run("", input) == CommandResult { exit_code: 3, stdout }
}

test "the more important zones make room for each other" with scenarios {
  zones = [
    "Rough, main, 10, 30, 30, 0, 3",
    "Green, main, 10, 10, 10, 10, 1",
    "Tee, main, 10, 20, 10, 10, 2",
  ]
  input = job_file("22:30", 10, zones)
  stdout = """
    On     Off    Min  Zone
    22:00  22:10   10  Tee
    22:10  22:20   10  Green
    22:20  22:30   10  Tee

    Left short:
      "Rough" by 30 min

    No timetable can fit everything:
      Pipe "main" carries at most 10, so this much water takes at least 60 min, but the window is 30 min.
        "Rough": 30 min at 10
        "Green": 10 min at 10
        "Tee": 20 min at 10

    """
  expect run("", input) == CommandResult { exit_code: 3, stdout }
}

test "zones of one priority share their shortfall" with scenarios {
  zones = [
    "Rough, main, 10, 10, 10, 60, 6",
    "Fairway, main, 10, 60, 60, 60",
    "Approach, main, 10, 20, 20, 60, 5",
    "Tee, main, 10, 20, 20, 60, 4",
  ]
  input = job_file("23:00", 10, zones)
  stdout = """
    Priority  Asked  Gets  Zone
           4     20    20  Tee
           5     60    30  Fairway
           5     20    10  Approach
           6     10     0  Rough

    """
  expect run("--summary", input) == CommandResult { exit_code: 3, stdout }
}

test "a zone that asks too much doesn't take the whole night" with scenarios {
  zones = [
    "Field, main, 10, 600, 600, 0",
    "Lawn, main, 10, 60, 60, 0",
    "Cannon, main, 11, 30, 30, 0",
    "Beds, main, 10, 60, 60, 0",
    "Spare, main, 10, 0, 10, 0",
  ]
  input = job_file("06:00", 10, zones)
  stdout = """
    Priority  Asked  Gets  Zone
           5    600   384  Field
           5     60    48  Lawn
           5     30     0  Cannon
           5     60    48  Beds
           5      0     0  Spare

    """
  expect run("--summary", input) == CommandResult { exit_code: 3, stdout }
}

test "each branch has its own share" with scenarios {
  zones = [
    "North pitch, north, 10, 60, 60, 60",
    "North lawn, north, 10, 30, 30, 60",
    "South pitch, south, 10, 40, 40, 60",
    "South lawn, south, 10, 40, 40, 60",
  ]
  input = job_file("23:00", 20, zones, branches: [("north", 10), ("south", 10)])
  stdout = """
    Priority  Asked  Gets  Zone
           5     60    40  North pitch
           5     30    20  North lawn
           5     40    30  South pitch
           5     40    30  South lawn

    """
  expect run("--summary", input) == CommandResult { exit_code: 3, stdout }
}

test "a less important zone gets the water that the others can't use" with scenarios {
  zones = [
    "Beds, main, 30, 30, 30, 60, 9",
    "East green, main, 70, 30, 30, 60, 1",
    "West green, main, 70, 30, 30, 60, 1",
  ]
  input = job_file("22:30", 100, zones)
  stdout = """
    Priority  Asked  Gets  Zone
           1     30    15  East green
           1     30    15  West green
           9     30    30  Beds

    """
  expect run("--summary", input) == CommandResult { exit_code: 3, stdout }
}

test "a priority of 0 is bad input" with scenarios {
  zones = ["Green, main, 10, 10, 10, 10, 0"]
  input = job_file("22:30", 10, zones)
  stderr = "sprinklers: \"zones[0].priority\": must be 1 to 9\n"
  expect run("", input) == CommandResult { exit_code: 2, stderr }
}

fn with_mark(job: Str, zone: Str, first: Str = "true") -> Text {
  job.replace("\"{zone}\",", "\"{zone}\", \"first\": {first},")
}

test "a marked zone goes before a more important one" with scenarios {
  zones = ["Green, main, 10, 20, 20, 30, 1", "Beds, main, 10, 10, 10, 30, 9"]
  input = with_mark(job_file("22:30", 10, zones), "Beds")
  stdout = """
    On     Off    Min  Zone
    22:00  22:10   10  Beds
    22:10  22:30   20  Green

    Every zone is fully watered.

    """
  expect run("", input) == CommandResult { exit_code: 0, stdout }
}

test "a marked zone's later runs follow its soak pause" with scenarios {
  zones = ["East tee, main, 10, 20, 10, 10", "West tee, main, 10, 20, 10, 10"]
  input = with_mark(
    with_mark(job_file("00:20", 10, zones, start: "23:40"), "East tee", "false"),
    "West tee",
  )
  stdout = """
    On     Off    Min  Zone
    23:40  23:50   10  West tee
    23:50  00:00   10  East tee
    00:00  00:10   10  West tee
    00:10  00:20   10  East tee

    Every zone is fully watered.

    """
  expect run("", input) == CommandResult { exit_code: 0, stdout }
}

test "another zone may run beside the opening run, and keeps its place in the list" with scenarios {
  zones = ["Field, main, 10, 30, 30, 60", "Lawn, main, 10, 25, 25, 60", "Beds, main, 10, 5, 10, 60"]
  input = with_mark(job_file("22:30", 20, zones), "Beds")
  stdout = """
    On     Off    Min  Zone
    22:00  22:30   30  Field
    22:00  22:05    5  Beds
    22:05  22:30   25  Lawn

    Every zone is fully watered.

    """
  expect run("", input) == CommandResult { exit_code: 0, stdout }
}

test "the opening run isn't trimmed to make the shares even" with scenarios {
  zones = ["Lawn, main, 10, 30, 30, 60", "Beds, main, 10, 20, 20, 60"]
  input = with_mark(job_file("22:30", 10, zones), "Beds")
  stdout = """
    On     Off    Min  Zone
    22:00  22:20   20  Beds
    22:20  22:30   10  Lawn

    Left short:
      "Lawn" by 20 min

    No timetable can fit everything:
      Pipe "main" carries at most 10, so this much water takes at least 50 min, but the window is 30 min.
        "Lawn": 30 min at 10
        "Beds": 20 min at 10

    """
  expect run("", input) == CommandResult { exit_code: 3, stdout }
}

test "the other zones share what the opening run leaves" with scenarios {
  zones = [
    "Pitch, main, 10, 60, 60, 60",
    "Lawn, main, 10, 20, 20, 60",
    "Beds, main, 10, 20, 20, 60",
  ]
  input = with_mark(job_file("23:00", 10, zones), "Beds")
  stdout = """
    Priority  Asked  Gets  Zone
           5     60    30  Pitch
           5     20    10  Lawn
           5     20    20  Beds

    """
  expect run("--summary", input) == CommandResult { exit_code: 3, stdout }
}

test "a marked zone whose total is 0 gets no runs" with scenarios {
  zones = ["Lawn, main, 10, 30, 30, 60", "Spare, main, 10, 0, 10, 0"]
  input = with_mark(job_file("22:30", 10, zones), "Spare")
  stdout = """
    On     Off    Min  Zone
    22:00  22:30   30  Lawn

    Every zone is fully watered.

    """
  expect run("", input) == CommandResult { exit_code: 0, stdout }
}

test "two marked zones are bad input" with scenarios {
  zones = ["Lawn, main, 10, 10, 10, 10", "Beds, main, 10, 10, 10, 10"]
  input = with_mark(with_mark(job_file("22:30", 20, zones), "Lawn"), "Beds")
  stderr = `sprinklers: zones "Lawn" and "Beds" are both marked "first", but only one may be` + "\n"
  expect run("", input) == CommandResult { exit_code: 2, stderr }
}

test "a mark that's neither true nor false is bad input" with scenarios {
  zones = ["Lawn, main, 10, 10, 10, 10"]
  input = with_mark(job_file("22:30", 10, zones), "Lawn", `"yes"`)
  stderr = "sprinklers: \"zones[0].first\": must be true or false\n"
  expect run("", input) == CommandResult { exit_code: 2, stderr }
}

test "a mark that's set aside is reported last, also under a summary" with scenarios {
  zones = ["Green, main, 10, 20, 10, 10, 1", "Beds, main, 10, 10, 10, 10, 9"]
  input = with_mark(job_file("22:30", 10, zones), "Beds")
  stdout = """
    On     Off    Min  Zone
    22:00  22:10   10  Green
    22:10  22:20   10  Beds
    22:20  22:30   10  Green

    Every zone is fully watered.

    The mark on "Beds" was set aside for more important zones.

    """
  summary = """
    Priority  Asked  Gets  Zone
           1     20    20  Green
           9     10    10  Beds

    The mark on "Beds" was set aside for more important zones.

    """
  expect run("", input) == CommandResult { exit_code: 0, stdout }
  expect run("--summary", input) == CommandResult { exit_code: 0, stdout: summary }
}

test "a mark that's set aside is reported after the reasons" with scenarios {
  zones = ["Green, main, 10, 30, 30, 60, 1", "Beds, main, 10, 10, 10, 60, 9"]
  input = with_mark(job_file("22:30", 10, zones), "Beds")
  stdout = """
    On     Off    Min  Zone
    22:00  22:30   30  Green

    Left short:
      "Beds" by 10 min

    No timetable can fit everything:
      Pipe "main" carries at most 10, so this much water takes at least 40 min, but the window is 30 min.
        "Green": 30 min at 10
        "Beds": 10 min at 10

    The mark on "Beds" was set aside for more important zones.

    """
  expect run("", input) == CommandResult { exit_code: 3, stdout }
}

test "an opening run that's cut short counts as set aside" with scenarios {
  zones = [
    "Green, main, 10, 20, 10, 10, 1",
    "Tee, main, 20, 10, 10, 10, 1",
    "Beds, main, 10, 20, 20, 10, 9",
  ]
  input = with_mark(job_file("22:30", 20, zones), "Beds")
  stdout = """
    On     Off    Min  Zone
    22:00  22:10   10  Green
    22:00  22:10   10  Beds
    22:10  22:20   10  Tee
    22:20  22:30   10  Green
    22:20  22:30   10  Beds

    Every zone is fully watered.

    The mark on "Beds" was set aside for more important zones.

    """
  expect run("", input) == CommandResult { exit_code: 0, stdout }
}

test "a mark on a zone that overloads a pipe isn't reported as set aside" with scenarios {
  zones = ["Green, main, 10, 30, 30, 60, 1", "Cannon, main, 11, 10, 10, 60, 9"]
  input = with_mark(job_file("22:30", 10, zones), "Cannon")
  stdout = """
    On     Off    Min  Zone
    22:00  22:30   30  Green

    Left short:
      "Cannon" by 10 min

    No timetable can fit everything:
      Zone "Cannon" draws 11, but pipe "main" carries at most 10.

    """
  expect run("", input) == CommandResult { exit_code: 3, stdout }
}

test "with a mark, two unimportant roughs cost the other zones nothing" with scenarios {
  zones = [
    "A, near, 55, 10, 20, 60, 2",
    "B, near, 25, 45, 15, 30, 1",
    "C, near, 50, 20, 30, 30, 1",
    "D, near, 45, 30, 5, 20, 1",
    "E, near, 10, 40, 15, 0, 1",
    "F, near, 35, 20, 30, 30, 3",
    "East rough, far, 10, 140, 140, 0, 8",
    "West rough, far, 10, 60, 30, 10, 9",
  ]
  input = with_mark(job_file("00:20", 70, zones, branches: [("near", 60), ("far", 10)]), "A")
  stdout = """
    Priority  Asked  Gets  Zone
           1     45    45  B
           1     20    20  C
           1     30    30  D
           1     40    40  E
           2     10    10  A
           3     20    20  F
           8    140   140  East rough
           9     60     0  West rough

    """
  expect run("--summary", input) == CommandResult { exit_code: 3, stdout }
}

test "a mark is set aside to keep a more important zone fully watered" with scenarios {
  zones = [
    "A, main, 65, 35, 10, 30, 2",
    "B, main, 55, 15, 10, 15, 3",
    "C, main, 30, 30, 10, 20, 1",
    "D, main, 100, 40, 10, 15, 1",
    "E, main, 35, 15, 15, 10, 1",
    "F, main, 40, 15, 5, 30, 3",
  ]
  input = with_mark(job_file("00:05", 100, zones), "F")
  stdout = """
    Priority  Asked  Gets  Zone
           1     30    30  C
           1     40    40  D
           1     15    15  E
           2     35    35  A
           3     15    15  B
           3     15    15  F

    The mark on "F" was set aside for more important zones.

    """
  expect run("--summary", input) == CommandResult { exit_code: 0, stdout }
}

test "marking a zone that already goes first costs no water" with scenarios {
  zones = [
    "A, side, 30, 10, 15, 10, 4",
    "B, main, 30, 15, 30, 20, 2",
    "C, side, 20, 30, 30, 30, 1",
    "D, main, 40, 30, 10, 10, 2",
    "E, side, 20, 40, 10, 10, 1",
  ]
  input = with_mark(job_file("23:30", 50, zones, branches: [("side", 40)]), "D")
  stdout = """
    Priority  Asked  Gets  Zone
           1     30    30  C
           1     40    40  E
           2     15    15  B
           2     30    30  D
           4     10    10  A

    """
  expect run("--summary", input) == CommandResult { exit_code: 0, stdout }
}

test "priorities don't spoil a night that fits without them" with scenarios {
  zones = ["A, main, 40, 20, 30, 15, 1", "B, main, 30, 15, 20, 30, 2", "C, main, 40, 20, 5, 0, 4"]
  input = job_file("22:55", 40, zones)
  stdout = """
    Priority  Asked  Gets  Zone
           1     20    20  A
           2     15    15  B
           4     20    20  C

    """
  expect run("--summary", input) == CommandResult { exit_code: 0, stdout }
}

// Some of the more important zones fit by themselves only with their priorities left out. But
// serving them in turn has made that up by the end, so the timetable needn't change.
test "an unmarked night keeps its recorded timetable if that breaks no rule" with scenarios {
  zones = [
    "West rough, far, 10, 60, 30, 10, 9",
    "E, near, 10, 40, 10, 0, 1",
    "D, near, 45, 30, 5, 20, 1",
    "A, near, 55, 10, 20, 59, 2",
    "B, near, 25, 45, 15, 30, 1",
    "East rough, far, 10, 140, 140, 0, 8",
    "F, near, 35, 20, 30, 30, 3",
    "C, near, 50, 20, 30, 30, 1",
  ]
  input = job_file("00:20", 70, zones, branches: [("near", 60), ("far", 10)])
  expect run("", input).stdout.starts_with("""
    On     Off    Min  Zone
    22:00  22:10   10  E
    22:00  22:05    5  D
    22:00  00:20  140  East rough
    22:05  22:20   15  B
    22:10  22:30   20  F
    22:20  22:30   10  E
    22:30  22:35    5  D
    22:31  22:41   10  E
    22:35  22:55   20  C
    22:42  22:52   10  E
    22:55  23:00    5  D
    23:00  23:10   10  A
    23:10  23:25   15  B
    23:25  23:30    5  D
    23:50  23:55    5  D
    23:55  00:10   15  B
    00:15  00:20    5  D


    """)
}
