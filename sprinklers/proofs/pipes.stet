// Why zones that share a pipe can't get more through it than its limit allows.
part of reasons

pub spec fn share_pipe(site: Site, pipe: Size, zones: [Size]) -> Bool {
  pipe < site.pipes.size
    and (every zone in zones {
      zone < site.zones.size and feeds(site.pipes, pipe, site.zones[zone].pipe)
    })
    and (every at in 1..zones.size { zones[at - 1] < zones[at] })
}

spec fn flow_of(site: Site, zone: Int) -> Int {
  claim result >= 0

  if 0 <= zone < site.zones.size { site.zones[zone].needs.flow.units } else { 0 }
}

// 1 if the zone is running in that minute, and otherwise 0.
spec fn on(timetable: [List<Run>], zone: Int, minute: Int) -> Int {
  if 0 <= zone < timetable.size and rules.is_running(timetable[zone], minute) { 1 } else { 0 }
}

spec fn minutes_on(timetable: [List<Run>], zone: Int, deadline: Int) -> Int {
  claim result >= 0
  decreases deadline

  if deadline <= 0 { return 0 }
  minutes_on(timetable, zone, deadline - 1) + on(timetable, zone, deadline - 1)
}

// Runs don't overlap, so at most one of them is watering in any minute.
proof fn waters_a_minute_at_a_time(needs: Watering, runs: [Run], end: Int, minute: Int) {
  require is_spaced(needs, runs, end)
  claim if minute >= end { not rules.is_running(runs, minute) }
  claim watered_from(runs, minute) - watered_from(runs, minute + 1)
    == if rules.is_running(runs, minute) { 1 } else { 0 }
  decreases runs.size

  if runs.last() is some(last) {
    spec earlier = runs[..runs.size - 1]
    waters_a_minute_at_a_time(needs, earlier, last.start - needs.pause(), minute)
    prove rules.is_running(runs, minute)
      == (rules.is_running(earlier, minute) or last.start <= minute < last.end)
  }
}

proof fn minutes_on_is_watered(
  needs: Watering,
  timetable: [List<Run>],
  zone: Int,
  end: Int,
  deadline: Int,
) {
  require 0 <= zone < timetable.size, is_spaced(needs, timetable[zone], end), deadline >= 0
  claim minutes_on(timetable, zone, deadline)
    == watered_from(timetable[zone], 0) - watered_from(timetable[zone], deadline)
  decreases deadline

  if deadline > 0 {
    minutes_on_is_watered(needs, timetable, zone, end, deadline - 1)
    waters_a_minute_at_a_time(needs, timetable[zone], end, deadline - 1)
  }
}

// A zone that gets its total has had what's due by any deadline.
proof fn due_is_met(
  site: Site,
  window: Window,
  timetable: [List<Run>],
  zone: Int,
  deadline: Window,
) {
  require is_safe(site, window, timetable), is_complete(site, timetable)
  require 0 <= zone < site.zones.size, deadline <= window
  claim minutes_due(site.zones[zone].needs, window, deadline)
    <= minutes_on(timetable, zone, deadline)

  spec needs = site.zones[zone].needs
  rest_is_limited(needs, window, timetable[zone], deadline)
  safe_runs_are_spaced(needs, timetable[zone], window)
  minutes_on_is_watered(needs, timetable, zone, window, deadline)
}

// Some of the zones draw no more than all of them.
proof fn crowd_is_part_of_load(
  site: Site,
  timetable: [List<Run>],
  pipe: Size,
  zones: [Size],
  minute: Int,
  below: Int,
) {
  require share_pipe(site, pipe, zones), below >= 0
  require if zones.last() is some(last) { last < below }
  claim zones.sum(zone => flow_of(site, zone) * on(timetable, zone, minute))
    <= range_list(0, below).sum(zone => rules.draw(site, timetable, pipe, minute, zone))
  decreases below

  if zones.last() is some(last) {
    if last == below - 1 {
      crowd_is_part_of_load(site, timetable, pipe, zones[..zones.size - 1], minute, below - 1)
    } else {
      crowd_is_part_of_load(site, timetable, pipe, zones, minute, below - 1)
    }
  }
}

proof fn crowd_fits_pipe(
  site: Site,
  window: Int,
  timetable: [List<Run>],
  crowd: Crowd,
  minute: Int,
) {
  require is_safe(site, window, timetable), share_pipe(site, crowd.pipe, crowd.zones)
  require 0 <= minute < window
  claim crowd.zones.sum(zone => flow_of(site, zone) * on(timetable, zone, minute))
    <= site.pipes[crowd.pipe].limit.units

  crowd_is_part_of_load(site, timetable, crowd.pipe, crowd.zones, minute, site.zones.size)
  prove rules.respects_pipes(site, timetable, minute)
}

// The flow that these zones draw in one minute, in thousandths.
pub spec fn drawn_by(site: Site, timetable: [List<Run>], zones: [Size], minute: Int) -> Int {
  zones.sum(zone => flow_of(site, zone) * on(timetable, zone, minute))
}

pub proof fn drawn_fits_pipe(
  site: Site,
  window: Window,
  timetable: [List<Run>],
  pipe: Size,
  zones: [Size],
) {
  require is_safe(site, window, timetable), share_pipe(site, pipe, zones)
  claim every minute in 0..window {
    drawn_by(site, timetable, zones, minute) <= site.pipes[pipe].limit.units
  } by {
    crowd_is_part_of_load(site, timetable, pipe, zones, minute, site.zones.size)
    prove rules.respects_pipes(site, timetable, minute)
  }
}

proof fn water_is_limited(
  site: Site,
  window: Int,
  timetable: [List<Run>],
  crowd: Crowd,
  deadline: Int,
) {
  require is_safe(site, window, timetable), share_pipe(site, crowd.pipe, crowd.zones)
  require 0 <= deadline <= window
  claim crowd.zones.sum(zone => flow_of(site, zone) * minutes_on(timetable, zone, deadline))
    <= site.pipes[crowd.pipe].limit.units * deadline
  decreases deadline

  if deadline > 0 {
    water_is_limited(site, window, timetable, crowd, deadline - 1)
    crowd_fits_pipe(site, window, timetable, crowd, deadline - 1)
    prove crowd.zones.sum(zone => flow_of(site, zone) * minutes_on(timetable, zone, deadline))
      == crowd.zones.sum(zone => flow_of(site, zone) * minutes_on(timetable, zone, deadline - 1))
        + crowd.zones.sum(zone => flow_of(site, zone) * on(timetable, zone, deadline - 1))
  }
}

proof fn due_water_fits(site: Site, window: Window, timetable: [List<Run>], crowd: Crowd) {
  require is_safe(site, window, timetable), is_complete(site, timetable)
  require share_pipe(site, crowd.pipe, crowd.zones), crowd.deadline <= window
  claim crowd.water_due(site, window) <= site.pipes[crowd.pipe].limit.units * crowd.deadline

  water_is_limited(site, window, timetable, crowd, crowd.deadline)
  prove every zone in crowd.zones {
    minutes_due(site.zones[zone].needs, window, crowd.deadline)
      <= minutes_on(timetable, zone, crowd.deadline)
  } by {
    due_is_met(site, window, timetable, zone, crowd.deadline)
  }
}

// Any `at_once + 1` of the zones would overload the pipe.
spec fn admits_at_most(site: Site, crowd: Crowd, at_once: Int, pivot: Int) -> Bool {
  pivot >= 0
    and (at_once + 1) * pivot - crowd.zones.sum(zone => max(pivot - flow_of(site, zone), 0))
      > site.pipes[crowd.pipe].limit.units
}

proof fn flow_is_near_pivot(
  site: Site,
  timetable: [List<Run>],
  zones: [Size],
  minute: Int,
  pivot: Int,
) {
  claim pivot * zones.sum(zone => on(timetable, zone, minute))
    <= zones.sum(zone => flow_of(site, zone) * on(timetable, zone, minute))
      + zones.sum(zone => max(pivot - flow_of(site, zone), 0))
  decreases zones.size

  if zones.size > 0 {
    flow_is_near_pivot(site, timetable, zones[..zones.size - 1], minute, pivot)
  }
}

proof fn time_is_limited(
  site: Site,
  window: Int,
  timetable: [List<Run>],
  crowd: Crowd,
  at_once: Int,
  pivot: Int,
  deadline: Int,
) {
  require is_safe(site, window, timetable), share_pipe(site, crowd.pipe, crowd.zones)
  require admits_at_most(site, crowd, at_once, pivot), 0 <= deadline <= window
  claim crowd.zones.sum(zone => minutes_on(timetable, zone, deadline)) <= at_once * deadline
  decreases deadline

  if deadline > 0 {
    time_is_limited(site, window, timetable, crowd, at_once, pivot, deadline - 1)
    crowd_fits_pipe(site, window, timetable, crowd, deadline - 1)
    flow_is_near_pivot(site, timetable, crowd.zones, deadline - 1, pivot)
    prove crowd.zones.sum(zone => on(timetable, zone, deadline - 1)) <= at_once
    prove crowd.zones.sum(zone => minutes_on(timetable, zone, deadline))
      == crowd.zones.sum(zone => minutes_on(timetable, zone, deadline - 1))
        + crowd.zones.sum(zone => on(timetable, zone, deadline - 1))
  }
}

proof fn due_time_fits(
  site: Site,
  window: Window,
  timetable: [List<Run>],
  crowd: Crowd,
  at_once: Int,
  pivot: Int,
) {
  require is_safe(site, window, timetable), is_complete(site, timetable)
  require share_pipe(site, crowd.pipe, crowd.zones), crowd.deadline <= window
  require admits_at_most(site, crowd, at_once, pivot)
  claim crowd.time_due(site, window) <= at_once * crowd.deadline

  time_is_limited(site, window, timetable, crowd, at_once, pivot, crowd.deadline)
  prove every zone in crowd.zones {
    minutes_due(site.zones[zone].needs, window, crowd.deadline)
      <= minutes_on(timetable, zone, crowd.deadline)
  } by {
    due_is_met(site, window, timetable, zone, crowd.deadline)
  }
}
