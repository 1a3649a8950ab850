// Job files for the command's tests to share.

import json { Json }
import sprinklers { Thousandths }

// These allow numbers that the command has to refuse. A field that's none is left out of the file.
pub data Pipe { name: Text, from: Text?, limit: Thousandths }

pub data Zone {
  name: Text,
  pipe: Text,
  flow: Thousandths,
  total: Int,
  longest_run: Int,
  soak: Int,
  priority: Int?,
  first: Bool?,
}

data Window { start: Text, end: Text }
data File { window: Window, pipes: List<Pipe>, zones: List<Zone> }

File is Json

pub fn zone(
  name: Str,
  flow: Thousandths,
  total: Int,
  longest_run: Int,
  soak: Int,
  pipe: Str = "main",
  priority: Int? = none,
  first: Bool? = none,
) -> Zone {
  Zone { name, pipe, flow, total, longest_run, soak, priority, first }
}

pub fn branch(name: Str, limit: Thousandths, from: Str = "main") -> Pipe {
  Pipe { name, from, limit }
}

// The supply is named "main", and is listed before its `branches`.
pub fn job_file(
  end: Str,
  supply: Thousandths,
  zones: [Zone],
  branches: [Pipe] = [],
  start: Str = "22:00",
) -> Text {
  pipes = [Pipe { name: "main", from: none, limit: supply }] + branches
  json.encode(File { window: Window { start, end }, pipes, zones: copy zones })
}

// The zones of examples/park.json.
pub const green = zone("Bowling green", 45, 30, 10, 30, pipe: "north")
pub const roses = zone("Rose beds", 22.5, 24, 12, 20, pipe: "north")
pub const pitch = zone("Pitch", 70, 50, 25, 15)

// Returns the job of examples/park.json, with any of these changed.
pub fn park(
  end: Str = "00:45",
  supply: Thousandths = 100,
  zones: [Zone] = [green, roses, pitch],
) -> Text {
  job_file(end, supply, zones, [branch("north", 60)], start: "23:00")
}

// Two small zones and two large ones, which only fit if each small one runs beside a large one.
pub fn pairs() -> Text {
  small = [zone("a", 4, 10, 10, 60), zone("b", 4, 10, 10, 60)]
  large = [zone("c", 6, 9, 9, 60), zone("d", 6, 9, 9, 60)]
  job_file("00:10", 10, small[..] + large, start: "23:50")
}
