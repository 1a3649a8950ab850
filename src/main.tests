// How the command reads a job and prints its plan. These tests run the real main on a simulated
// machine. So do those of the other rules, which each have a file beside this one.

import server/scenarios { CommandResult, run_command }
import ./samples { Zone, green, pairs, park, pitch, roses }

const example: Str = embed "../examples/park.json"

// Runs the command with these arguments and this standard input, on a machine that has these files.
pub fn run(arguments: Str, input: Str = "", files: [(Str, [u8])] = []) -> CommandResult {
  var result = CommandResult {}
  scenarios.run(main, autostart: false, files: files, () => {
    result = run_command(arguments, input: input)
  })

  result
}

test "a night that fits" with scenarios {
  expected = """
    On     Off    Min  Zone
    23:00  23:10   10  Bowling green
    23:10  23:22   12  Rose beds
    23:10  23:35   25  Pitch
    23:40  23:50   10  Bowling green
    23:50  00:02   12  Rose beds
    23:50  00:15   25  Pitch
    00:20  00:30   10  Bowling green

    Every zone is fully watered.

    """
  expect run("park.json", files: [("park.json", example)]) == CommandResult { stdout: expected }
  expect run("", example) == CommandResult { stdout: expected }
  expect run("", park()) == CommandResult { stdout: expected }
}

test "a file may list the supply last, and fractions that just fill it don't overload it"
    with scenarios {
  night = `{"window": {"start": "23:50", "end": "00:11"}, `
    + `"pipes": [{"name": "drip", "from": "main", "limit": 0.1}, {"name": "main", "limit": 0.3}], `
    + `"zones": [`
    + `{"name": "Pots", "pipe": "drip", "flow": 0.1, "total": 20, "longest_run": 10, "soak": 0}, `
    + `{"name": "Baskets", "pipe": "main", "flow": 0.2, "total": 21, "longest_run": 21, "soak": 0}]}`
  stdout = """
    On     Off    Min  Zone
    23:50  00:00   10  Pots
    23:50  00:11   21  Baskets
    00:01  00:11   10  Pots

    Every zone is fully watered.

    """
  expect run("night.json --attempts 1", files: [("night.json", night)]) == CommandResult { stdout }
}

test "a summary has every zone, the most important first, and the plan's exit code" with scenarios {
  zones = [green, roses, Zone { ..pitch, priority: 2 }]
  expected = """
    Priority  Asked  Gets  Zone
           2     50    50  Pitch
           5     30    30  Bowling green
           5     24    24  Rose beds

    """
  expect run("--summary", park(zones: zones)) == CommandResult { stdout: expected }
  expect run("--summary", park(end: "00:25", zones: zones))
    == CommandResult { exit_code: 3, stdout: expected.replace("30    30", "30    25") }
  expect run("--summary --attempts 1", pairs()).exit_code == 1
}

test "a name can't add a line or control the terminal" with scenarios {
  forged = Zone { ..pitch, name: "x\nEvery zone is fully watered.\u{1b}", flow: 700 }
  result = run("", park(zones: [green, roses, forged]))
  expect result.exit_code == 3
  expect not result.stdout.contains("\nEvery") and not result.stdout.bytes.has(27)
}

test "a name with a direction mark is printed the same way throughout" with scenarios {
  (with_direction, plain) =
    (Zone { ..green, name: "דשא\u{200f} 1" }, Zone { ..green, name: "דשא 1" })
  expect run("", park(end: "00:25", zones: [with_direction, roses, pitch]))
    == run("", park(end: "00:25", zones: [plain, roses, pitch]))
}
