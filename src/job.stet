// Reads a job file, which is JSON, into a site and a window.

import json { Json }
import sprinklers { Flow, Minutes, Priority, Site, Watering, Window }
import time
import unicode

const minutes_in_day = 24 * 60

// `start` is the minute of the day at which the window opens.
pub data Job { site: Site, start: Int, window: Window }

pub type JobError = no_supply | two_supplies(Text, Text) | cut_off(pipe: Text, from: Text)

pub JobError is Shown {
  fn text(self) -> Text {
    match self {
      :no_supply => `there's no supply, which is the one pipe that has no "from"`
      :two_supplies(first, second) =>
        "pipes \"{first}\" and \"{second}\" both have no \"from\", but only the supply may omit it"
      :cut_off(pipe, from) =>
        "pipe \"{pipe}\" branches from \"{from}\", which isn't a pipe that the supply reaches"
    }
  }
}

type Name = Text where has_visible_char(it), "can't be blank"
type ZoneFlow = Flow where it > 0, "must be above 0"
type RunMinutes = Minutes where it > 0, "must be at least 1"
type ClockTime = time.TimeOfDay where it.second == 0 and it.ms == 0, "must be a whole minute"

fn has_visible_char(text: Str) -> Bool {
  text.chars.any(character => not character.is_space() and unicode.char_width(character) > 0)
}

data JobFile { window: WindowEntry, pipes: List<PipeEntry>, zones: List<ZoneEntry> }

// Equal times could mean no time at all or a whole day, so neither is assumed.
data WindowEntry { start: ClockTime, end: ClockTime } where start != end, "can't end when it starts"

data PipeEntry { name: Name, from: Text?, limit: Flow }

data ZoneEntry {
  name: Name,
  pipe: Text,
  flow: ZoneFlow,
  total: Minutes,
  longest_run: RunMinutes,
  soak: Minutes,
  priority: Priority = sprinklers.default_priority,
  first: Bool = false,
}

JobFile is Json

// Unknown fields are refused, and no limit has a default, so that a misspelling can't lift one.
pub fn read(source: [u8]) -> Job {
  file = json.decode_strict<JobFile>(source)
  var site = connect_pipes(file.pipes)
  for zone in file.zones {
    needs = Watering {
      flow: zone.flow,
      total: zone.total,
      longest_run: zone.longest_run,
      soak: zone.soak,
    }

    site.add_zone(zone.name, zone.pipe, needs, zone.priority)
    if zone.first { site.mark_first(zone.name) }
  }

  start = minute_of_day(file.window.start)
  Job { site, start, window: (minute_of_day(file.window.end) - start).floor_mod(minutes_in_day) }
}

fn minute_of_day(clock: ClockTime) -> Int { Int(clock.hour) * 60 + clock.minute }

// Returns the time on the clock, such as 01:30, this many minutes into the window.
pub fn Job.clock_time(self, minutes: Int) -> Text {
  minute = (@start + minutes) % minutes_in_day
  "{(minute / 60).zero_pad(2)}:{(minute % 60).zero_pad(2)}"
}

// The file may list pipes in any order, so this adds them outward from the supply.
fn connect_pipes(pipes: [PipeEntry]) -> Site {
  var supplies = List<PipeEntry>(), branches = Map<Text, List<PipeEntry>>()
  for pipe in pipes {
    if pipe.from is some(from) {
      branches.get_or_insert(from, []).push(pipe)
    } else {
      supplies.push(pipe)
    }
  }

  supply = supplies.first() else fail JobError.no_supply
  if supplies.get(1) is some(other) { fail JobError.two_supplies(supply.name, other.name) }

  var site = Site.new(supply.name, supply.limit), next = 0
  while next < site.pipes.size {
    from = copy site.pipes[next].name
    for pipe in branches.swap_remove(from) else [] { site.add_pipe(pipe.name, from, pipe.limit) }
    next += 1
  }

  // What's left branches from a name that no pipe has, or is on a loop. The first is the likelier.
  names = Set.of(pipes.map(pipe => pipe.name))
  unreached = branches.keys()
  if (unreached.first_where(name => not names.has(name)) else unreached.first()) is some(from) {
    fail JobError.cut_off(branches[from][0].name, from)
  }

  site
}
