// What makes a timetable safe, stated once for proofs, and a check that's proved to agree with it.
// A timetable has a list of runs for each zone of the site, in the same order.

import ./site { Minutes, Pipe, Site, Watering, Zone }

pub const longest_window = 24 * 60

// The length of the night, in minutes.
pub type Window = Int where 1 <= it <= longest_window

pub type NightMinutes = Int where 0 <= it <= longest_window

// The zone turns on at `start` and off at `end`, in minutes from the start of the window. So one
// run can take over a pipe at the very minute that another ends.
pub data Run { start: Minutes, end: Minutes } where start < end

pub spec fn is_safe(site: Site, window: Int, timetable: [List<Run>]) -> Bool {
  timetable.size == site.zones.size
    and (every at, zone in site.zones { respects_zone(zone.needs, window, timetable[at]) })
    and (every minute in 0..window { respects_pipes(site, timetable, minute) })
}

pub spec fn is_complete(site: Site, timetable: [List<Run>]) -> Bool {
  timetable.size == site.zones.size
    and every at, zone in site.zones { watered(timetable[at]) >= zone.needs.total }
}

pub spec fn respects_zone(needs: Watering, window: Int, runs: [Run]) -> Bool {
  (every run in runs {
    run.end <= window and run.end - run.start <= needs.longest_run
  })
    and (every at in 1..runs.size { has_soaked(needs, runs[at - 1], runs[at]) })
    and watered(runs) <= needs.total
}

pub spec fn has_soaked(needs: Watering, earlier: Run, later: Run) -> Bool {
  later.start > earlier.end and later.start - earlier.end >= needs.soak
}

pub spec fn watered(runs: [Run]) -> Int { runs.sum(run => run.end - run.start) }

// Runs start and end on whole minutes, so the load is the same at every instant of a minute.
pub spec fn respects_pipes(site: Site, timetable: [List<Run>], minute: Int) -> Bool {
  every at, pipe in site.pipes { load(site, timetable, at, minute) <= pipe.limit.units }
}

// The flow through a pipe, in thousandths.
pub spec fn load(site: Site, timetable: [List<Run>], pipe: Int, minute: Int) -> Int {
  range_list(0, site.zones.size).sum(zone => draw(site, timetable, pipe, minute, zone))
}

// What one zone draws through a pipe, in thousandths.
pub spec fn draw(site: Site, timetable: [List<Run>], pipe: Int, minute: Int, zone: Int) -> Int {
  claim result >= 0

  if not (0 <= zone < site.zones.size and zone < timetable.size) { return 0 }
  if is_running(timetable[zone], minute) and feeds(site.pipes, pipe, site.zones[zone].pipe) {
    site.zones[zone].needs.flow.units
  } else {
    0
  }
}

pub spec fn is_running(runs: [Run], minute: Int) -> Bool {
  any run in runs { run.start <= minute < run.end }
}

// Whether `upstream` is `pipe` itself, or lies between it and the supply.
pub spec fn feeds(pipes: [Pipe], upstream: Int, pipe: Int) -> Bool {
  claim if result { upstream <= pipe }
  decreases pipe

  if upstream == pipe { return true }
  0 <= pipe < pipes.size
    and pipes[pipe].parent is some(parent)
    and parent < pipe
    and feeds(pipes, upstream, parent)
}

// A zone that's left short never stood idle while its pipes had room for it.
pub spec fn withholds_nothing(site: Site, window: Int, timetable: [List<Run>]) -> Bool {
  timetable.size == site.zones.size and every at, zone in site.zones {
    if watered(timetable[at]) < zone.needs.total {
      every minute in 0..window {
        if is_idle(zone.needs, timetable[at], minute) {
          is_crowded_out(site, timetable, zone, minute)
        }
      }
    }
  }
}

// The zone is off in this minute, though its earlier runs leave it free to carry on or to start.
pub spec fn is_idle(needs: Watering, runs: [Run], minute: Int) -> Bool {
  every run in runs {
    run.start > minute
      or (run.end == minute and run.end - run.start < needs.longest_run)
      or (run.end < minute and minute - run.end >= needs.soak)
  }
}

// Turning the zone on as well would overload one of its pipes.
pub spec fn is_crowded_out(site: Site, timetable: [List<Run>], zone: Zone, minute: Int) -> Bool {
  any at, pipe in site.pipes {
    feeds(site.pipes, at, zone.pipe)
      and load(site, timetable, at, minute) + zone.needs.flow.units > pipe.limit.units
  }
}

// The marked zone's first run starts with the window, and lasts for its longest run, its total or
// the window, whichever is least. A zone that overloads a pipe by itself can't run at all.
pub spec fn has_opening_run(site: Site, window: Int, timetable: [List<Run>]) -> Bool {
  marked = site.first else return true
  zone = site.zones[marked]
  end = min(min(zone.needs.longest_run, zone.needs.total), window)
  if end <= 0 or is_too_large(site, zone) { return true }
  marked < timetable.size
    and timetable[marked].first() is some(run)
    and run.start == 0
    and run.end == end
}

pub spec fn is_too_large(site: Site, zone: Zone) -> Bool {
  any at, pipe in site.pipes {
    feeds(site.pipes, at, zone.pipe) and zone.needs.flow > pipe.limit
  }
}

// Checks that any timetable is safe, so that tests can try the rules themselves.
pub fn check(site: Site, window: Window, timetable: [List<Run>]) -> Bool {
  claim result == is_safe(site, window, timetable)

  if timetable.size != site.zones.size { return false }
  for at, zone in site.zones {
    if not check_zone(zone.needs, window, timetable[at]) { return false }
  }

  for minute in 0..window {
    loads = loads_at(site, timetable, minute)
    for at, pipe in site.pipes {
      if loads[at] > pipe.limit.units { return false }
    }
  }

  true
}

fn check_zone(needs: Watering, window: Window, runs: [Run]) -> Bool {
  claim result == respects_zone(needs, window, runs)

  for at, run in runs {
    if run.end > window or run.end - run.start > needs.longest_run { return false }
    if at > 0 and run.start - runs[at - 1].end < max(needs.soak, 1) { return false }
  }

  minutes_watered(runs) <= needs.total
}

pub fn minutes_watered(runs: [Run]) -> Int {
  proved require every run in runs { run.end <= longest_window }
  claim never panics
  claim result == watered(runs)

  runs.sum(run => run.end - run.start)
}

// Each zone's runs end within a day, and add up to no more than one.
pub spec fn is_countable(timetable: [List<Run>]) -> Bool {
  every runs in timetable {
    0 <= watered(runs) <= longest_window and every run in runs { run.end <= longest_window }
  }
}

// What holds of every timetable that the planner tries.
pub spec fn is_sound(site: Site, window: Int, timetable: [List<Run>]) -> Bool {
  is_sound_apart_from_mark(site, window, timetable) and has_opening_run(site, window, timetable)
}

// All of that but the opening run, which a timetable lacks if the mark was set aside.
pub spec fn is_sound_apart_from_mark(site: Site, window: Int, timetable: [List<Run>]) -> Bool {
  is_safe(site, window, timetable)
    and withholds_nothing(site, window, timetable)
    and is_countable(timetable)
}

// A timetable that's sound for a site is sound whatever its zones' priorities. Only its opening run
// depends on the mark.
pub proof fn stays_sound(site: Site, other: Site, window: Int, timetable: [List<Run>]) {
  require other.pipes == site.pipes and other.zones.size == site.zones.size
  require every at, zone in site.zones {
    other.zones[at].pipe == zone.pipe and other.zones[at].needs == zone.needs
  }

  require is_sound(site, window, timetable)
  claim is_sound_apart_from_mark(other, window, timetable)
  claim if other.first == site.first { is_sound(other, window, timetable) }

  prove every minute in 0..window {
    every pipe in 0..site.pipes.size {
      load(other, timetable, pipe, minute) == load(site, timetable, pipe, minute)
    }
  }
}

pub fn minutes_by_zone(timetable: [List<Run>]) -> List<NightMinutes> {
  proved require is_countable(timetable)
  claim result.size == timetable.size
    and every at, runs in timetable { result[at] == watered(runs) }

  timetable.map(runs => minutes_watered(runs))
}

// Returns the flow through each pipe, in thousandths.
fn loads_at(site: Site, timetable: [List<Run>], minute: Int) -> List<Int> {
  require timetable.size == site.zones.size
  claim result.size == site.pipes.size
  claim every pipe in 0..site.pipes.size { result[pipe] == load(site, timetable, pipe, minute) }

  var loads = List.filled(site.pipes.size, 0)
  for at, zone in site.zones {
    invariant loads.size == site.pipes.size
    invariant every pipe in 0..site.pipes.size {
      loads[pipe] == range_list(0, at).sum(each => draw(site, timetable, pipe, minute, each))
    }

    if timetable[at].any(run => run.start <= minute < run.end) {
      add_upstream(site, zone.pipe, zone.needs.flow.units, edit loads)
    }
  }

  loads
}

fn add_upstream(site: Site, from: Size, flow: Int, edit loads: List<Int>) {
  require from < site.pipes.size, loads.size == site.pipes.size
  claim loads.size == site.pipes.size
  claim every pipe in 0..loads.size {
    loads[pipe] == (old loads)[pipe] + if feeds(site.pipes, pipe, from) { flow } else { 0 }
  }

  var at = from
  loop {
    invariant at < site.pipes.size and loads.size == site.pipes.size
    invariant every pipe in 0..=at { feeds(site.pipes, pipe, from) == feeds(site.pipes, pipe, at) }
    invariant every pipe in 0..loads.size {
      loads[pipe]
        == (old loads)[pipe] + if pipe > at and feeds(site.pipes, pipe, from) { flow } else { 0 }
    }

    loads[at] += flow
    at = site.pipes[at].parent else return
  }
}
