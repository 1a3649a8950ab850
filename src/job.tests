const night = `"start": "22:00", "end": "05:30"`
const supply = `{"name": "main", "limit": 10}`

const lawn =
  `{"name": "lawn", "pipe": "main", "flow": 2.5, "total": 30, "longest_run": 10, "soak": 20}`

fn file(window: Str = night, pipes: [Str] = [supply], zones: [Str] = [lawn]) -> Text {
  "\{\"window\": \{{window}}, \"pipes\": [{pipes.join(",")}], \"zones\": [{zones.join(",")}]}"
}

fn branch(name: Str, from: Str) -> Text {
  "\{\"name\": \"{name}\", \"from\": \"{from}\", \"limit\": 5}"
}

fn refusal(source: Str) -> Text {
  _ = read(source) catch e { return "{e}" }
  "accepted"
}

test "each number goes to its own field" {
  site = read(file()).site
  expect site.pipes.map(pipe => pipe.limit) == [10]
  expect site.zones.map(zone => zone.needs)
    == [Watering { flow: 2.5, total: 30, longest_run: 10, soak: 20 }]
}

fn lawn_with_priority(priority: Str) -> Text { lawn.replace("}", ", \"priority\": {priority}}") }

test "a zone's priority is from 1 to 9, and is 5 if it's left out" {
  expect read(file()).site.zones[0].priority == 5
  priority = each(1..=9)
  expect read(file(zones: [lawn_with_priority("{priority}")])).site.zones[0].priority == priority
}

test "any other priority is refused, and the message names the field" {
  expect refusal(file(zones: [lawn_with_priority(each("0", "10", "-1"))]))
    == `"zones[0].priority": must be 1 to 9`
  expect refusal(file(zones: [lawn_with_priority(each("1.5", "1e30", "null", `"1"`))]))
    .starts_with(`"zones[0].priority": `)
}

fn zone_with_mark(name: Str, first: Str) -> Text {
  lawn.replace("lawn", name).replace("}", ", \"first\": {first}}")
}

test "only true marks a zone to go first" {
  (beds, pots) = (zone_with_mark("beds", "false"), zone_with_mark("pots", "true"))
  expect read(file(zones: [lawn, beds])).site.first is none
  expect read(file(zones: [lawn, pots, beds])).site.first == 1
}

test "any other mark is refused, and the message names the field" {
  mark = each("null", "0", "1", `"true"`, "[]")
  expect refusal(file(zones: [zone_with_mark("beds", mark)])).starts_with(`"zones[0].first": `)
}

test "a second mark is refused, even if one of the zones needs no water" {
  zones = [zone_with_mark("beds", "true").replace("30", "0"), zone_with_mark("pots", "true")]
  expect refusal(file(zones: [zones[0], zones[1]]))
    == `zones "beds" and "pots" are both marked "first", but only one may be`
}

test "a window may cross midnight, or not" {
  job = read(file())
  expect job.window == 450
  expect [0, 119, 120, 450].map(at => job.clock_time(at)) == ["22:00", "23:59", "00:00", "05:30"]
  expect read(file(window: `"start": "01:00", "end": "01:01"`)).window == 1
  expect read(file(window: `"start": "01:01", "end": "01:00"`)).window == 1439
}

test "pipes may come in any order" {
  site = read(file(pipes: [branch("beds", "north"), supply, branch("north", "main")])).site
  expect site.pipes.map(pipe => (pipe.name, pipe.parent))
    == [("main", none), ("north", 0), ("beds", 1)]
}

test "pipes that aren't one tree are refused" {
  expect read(file(pipes: [])) fails JobError.no_supply
  expect read(file(pipes: [supply, `{"name": "well", "limit": 1}`])) fails JobError.two_supplies(
    "main",
    "well",
  )
  expect read(file(pipes: [supply, branch("a", "b"), branch("b", "a")])) fails JobError.cut_off(
    "a",
    "b",
  )
  expect read(file(pipes: [supply, branch("a", "b"), branch("b", "mian")])) fails JobError.cut_off(
    "b",
    "mian",
  )
  expect refusal(file(pipes: [supply, branch("main", "main")])) == `two pipes are named "main"`
}

test "a mistake in a zone or the window is refused, and says where it is" {
  with_zone = [
    lawn.replace(`"main"`, `"east"`),
    lawn.replace("2.5", "0"),
    lawn.replace("2.5", "2.5001"),
    lawn.replace("10", "0"),
    lawn.replace("20", "-1"),
    lawn.replace("30", "1.5"),
    lawn.replace("soak", "sook"),
  ]
  expect with_zone.map(zone => refusal(file(zones: [zone]))) == [
    `there's no pipe named "east"`,
    `"zones[0].flow": must be above 0`,
    `"zones[0].flow": must have at most 3 digits after the point`,
    `"zones[0].longest_run": must be at least 1`,
    `"zones[0].soak": must be 0 to 1000000`,
    `"zones[0].total": must be a whole number`,
    `"zones[0]": line 1: sook isn't allowed here. Did you mean soak?`,
  ]
  expect refusal(file(zones: [lawn, lawn])) == `two zones are named "lawn"`
  expect refusal(file(window: night.replace("05:30", "22:00")))
    == `"window": can't end when it starts`
  expect refusal(file(window: night.replace("05:30", "05:30:10")))
    == `"window.end": must be a whole minute`
}

test "a name can't be blank" {
  expect refusal(file(zones: [lawn.replace("lawn", " ")])) == `"zones[0].name": can't be blank`
  expect refusal(file(pipes: [supply, branch("", "main")])) == `"pipes[1].name": can't be blank`
}

test "a name that's only a direction mark is blank" {
  expect refusal(file(zones: [lawn.replace("lawn", "\u{200e}")]))
    == `"zones[0].name": can't be blank`
}

test "a damaged file is read or refused, and never crashes the reader" (
  position: u16,
  new_byte: u8?,
) {
  var source = file(pipes: [supply, branch("north", "main")]).into_bytes()
  at = Int(position) % source.size
  if new_byte is some(byte) { source[at] = byte } else { source.truncate(at) }
  _ = read(source) catch _ { return }
}
