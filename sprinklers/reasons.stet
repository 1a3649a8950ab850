// The reasons that a job can be impossible, and the test that each has to pass before it's given.
// It's proved that a reason which passes rules out every timetable, and not just the planner's.

import ./rules { Run, Window, feeds, is_complete, is_safe, respects_zone, watered }
import ./site { Site, Watering }

part proofs/zones, proofs/pipes

// Zones and pipes are given by their positions in the site.
pub type Reason =
  | pipe_too_small(zone: Size, pipe: Size)  // The zone overloads the pipe all by itself.
  | night_too_short(zone: Size)  // The zone's runs and pauses take longer than the window.
  | too_much_water(Crowd)  // The zones need more water than the pipe can carry in the time.
  | too_many_turns(Crowd, at_once: Size)  // So few fit at once that their turns take too long.

// Zones that share a pipe, in the site's order, and the minute by which they compete for it. That's
// the end of the window, or earlier if their soak pauses force them all to start early.
pub data Crowd { pipe: Size, zones: List<Size>, deadline: Window }

pub spec fn Crowd.is_within(self, site: Site, window: Int) -> Bool {
  @pipe < site.pipes.size and @deadline <= window and every at in @zones { at < site.zones.size }
}

// No safe timetable gives every zone its total.
pub spec fn is_impossible(site: Site, window: Int) -> Bool {
  every timetable: List<List<Run>> {
    if is_safe(site, window, timetable) { not is_complete(site, timetable) }
  }
}

// The reason is about this site, and its figures show that more is needed than there is.
pub spec fn shows_excess(site: Site, window: Window, reason: Reason) -> Bool {
  match reason {
    :pipe_too_small(zone, pipe) => zone < site.zones.size
      and pipe < site.pipes.size
      and site.zones[zone].needs.flow > site.pipes[pipe].limit
    :night_too_short(at) =>
      site.zones.get(at) is some(zone) and zone.needs.span_of(zone.needs.total) > window
    :too_much_water(crowd) => crowd.is_within(site, window)
      and crowd.water_due(site, window) > site.pipes[crowd.pipe].limit.units * crowd.deadline
    :too_many_turns(crowd, at_once) =>
      crowd.is_within(site, window) and crowd.time_due(site, window) > at_once * crowd.deadline
  }
}

pub fn holds(site: Site, window: Window, reason: Reason) -> Bool {
  claim never panics
  claim terminates
  claim if result { shows_excess(site, window, reason) }
  claim if result { is_impossible(site, window) }

  match reason {
    :pipe_too_small(zone, pipe) => is_pipe_too_small(site, window, zone, pipe)
    :night_too_short(zone) => is_night_too_short(site, window, zone)
    :too_much_water(crowd) => is_too_much_water(site, window, crowd)
    :too_many_turns(crowd, at_once) => is_too_many_turns(site, window, crowd, at_once)
  }
}

// Returns the minutes that a zone has to get by the deadline, because they won't fit after it.
pub fn minutes_due(needs: Watering, window: Window, deadline: Window) -> Int {
  require deadline <= window

  max(needs.total - needs.most_in(window - deadline), 0)
}

// Returns the water that the zones have to get by the deadline, in thousandths of a flow times
// minutes. Ten thousand of the largest zones would overflow an Int.
pub fn Crowd.water_due(self, site: Site, window: Window) -> i128 {
  proved require @is_within(site, window)
  claim never panics

  @zones.sum(at => {
    i128(site.zones[at].needs.flow.units) * minutes_due(site.zones[at].needs, window, @deadline)
  })
}

// Returns the minutes that the zones have to get by the deadline, added together.
pub fn Crowd.time_due(self, site: Site, window: Window) -> i128 {
  proved require @is_within(site, window)
  claim never panics

  @zones.sum(at => i128(minutes_due(site.zones[at].needs, window, @deadline)))
}

fn is_pipe_too_small(site: Site, window: Window, zone: Size, pipe: Size) -> Bool {
  claim if result { is_impossible(site, window) }

  if not is_fed_by(site, zone, pipe) { return false }
  needs = site.zones[zone].needs
  if needs.total == 0 or needs.flow <= site.pipes[pipe].limit { return false }
  prove every timetable: List<List<Run>> {
    if is_safe(site, window, timetable) { not is_complete(site, timetable) }
  } by {
    never_runs(site, window, timetable, zone, pipe)
  }

  true
}

fn is_night_too_short(site: Site, window: Window, zone: Size) -> Bool {
  claim if result { is_impossible(site, window) }

  if zone >= site.zones.size { return false }
  needs = site.zones[zone].needs
  if needs.total <= needs.most_in(window) { return false }
  prove every timetable: List<List<Run>> {
    if is_safe(site, window, timetable) { not is_complete(site, timetable) }
  } by {
    rest_is_limited(needs, window, timetable[zone], 0)
  }

  true
}

fn is_too_much_water(site: Site, window: Window, crowd: Crowd) -> Bool {
  claim if result { is_impossible(site, window) }

  if not is_crowd(site, window, crowd) { return false }
  if crowd.water_due(site, window) <= site.pipes[crowd.pipe].limit.units * crowd.deadline {
    return false
  }

  prove every timetable: List<List<Run>> {
    if is_safe(site, window, timetable) { not is_complete(site, timetable) }
  } by {
    if is_complete(site, timetable) { due_water_fits(site, window, timetable, crowd) }
  }

  true
}

fn is_too_many_turns(site: Site, window: Window, crowd: Crowd, at_once: Size) -> Bool {
  claim if result { is_impossible(site, window) }

  if not is_crowd(site, window, crowd) or at_once >= crowd.zones.size { return false }

  // This is the sum of the `at_once + 1` smallest flows. It's written as that many of the pivot,
  // less what the smaller flows lack, which is a lower bound for any pivot. So the sort needs no
  // proof.
  pivot = crowd.zones.map(at => site.zones[at].needs.flow.units).sorted()[at_once]
  lack = crowd.zones.sum(at => i128(max(pivot - site.zones[at].needs.flow.units, 0)))
  if i128(at_once + 1) * pivot - lack <= site.pipes[crowd.pipe].limit.units { return false }

  if crowd.time_due(site, window) <= at_once * crowd.deadline { return false }
  prove every timetable: List<List<Run>> {
    if is_safe(site, window, timetable) { not is_complete(site, timetable) }
  } by {
    if is_complete(site, timetable) {
      due_time_fits(site, window, timetable, crowd, at_once, pivot)
    }
  }

  true
}

// Tests that every zone is fed by the pipe, and that none is counted twice.
fn is_crowd(site: Site, window: Window, crowd: Crowd) -> Bool {
  claim result == (crowd.deadline <= window and share_pipe(site, crowd.pipe, crowd.zones))

  if crowd.deadline > window or crowd.pipe >= site.pipes.size { return false }
  for at, zone in crowd.zones {
    if not is_fed_by(site, zone, crowd.pipe) { return false }
    if at > 0 and crowd.zones[at - 1] >= zone { return false }
  }

  true
}

fn is_fed_by(site: Site, zone: Size, pipe: Size) -> Bool {
  claim result == (zone < site.zones.size and feeds(site.pipes, pipe, site.zones[zone].pipe))

  if zone >= site.zones.size { return false }
  var at = site.zones[zone].pipe
  while at != pipe {
    invariant at < site.pipes.size
    invariant feeds(site.pipes, pipe, at) == feeds(site.pipes, pipe, site.zones[zone].pipe)

    at = site.pipes[at].parent else return false
  }

  true
}
