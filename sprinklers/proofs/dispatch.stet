// Why each minute that the planner adds keeps the timetable safe, and withholds no water.
part of dispatch

spec fn timetable_of(progress: [Progress]) -> [List<Run>] { progress.map(zone => zone.runs) }

// The timetable so far would be safe if the night ended at this minute.
spec fn is_on_course(site: Site, minute: Int, goals: [NightMinutes], progress: [Progress]) -> Bool {
  progress.size == goals.size
    and is_safe(site, minute, timetable_of(progress))
    and every at, zone in progress {
      zone.left >= 0 and zone.left + watered(zone.runs) == goals[at]
    }
}

spec fn Progress.may_run(self, needs: Watering, minute: Int) -> Bool {
  @left != 0
    and if @runs.last() is some(run) {
      (run.end == minute and run.end - run.start < needs.longest_run)
        or minute - run.end >= needs.pause()
    }
}

// This is `before` with one more minute of water, which lengthens its last run or starts another.
spec fn Progress.follows(self, before: Progress, minute: Int) -> Bool {
  last = @runs.last() else return false
  earlier = @runs[..@runs.size - 1]
  @left == before.left - 1
    and last.end == minute + 1
    and if before.runs.last() is some(run) and run.end == minute {
      last.start == run.start and earlier == before.runs[..before.runs.size - 1]
    } else {
      last.start == minute and earlier == before.runs
    }
}

spec fn all_follow(before: [Progress], after: [Progress], is_on: [Bool], minute: Int) -> Bool {
  before.size == after.size and is_on.size == after.size and every at, zone in after {
    if is_on[at] { zone.follows(before[at], minute) } else { zone == before[at] }
  }
}

// Each request is from a different zone of the site.
spec fn are_distinct(site: Site, requests: [Request]) -> Bool {
  (every request in requests { request.zone < site.zones.size }) and every at, request in requests {
    every earlier in 0..at { requests[earlier].zone != request.zone }
  }
}

// `rules.load` and `rules.draw`, for a minute that isn't in the timetable yet.
spec fn flow_through(site: Site, is_on: [Bool], pipe: Int) -> Int {
  range_list(0, site.zones.size).sum(zone => flow_to(site, is_on, pipe, zone))
}

spec fn flow_to(site: Site, is_on: [Bool], pipe: Int, zone: Int) -> Int {
  if not (0 <= zone < site.zones.size and zone < is_on.size) { return 0 }
  if is_on[zone] and feeds(site.pipes, pipe, site.zones[zone].pipe) {
    site.zones[zone].needs.flow.units
  } else {
    0
  }
}

spec fn is_spare(site: Site, layout: Layout, is_on: [Bool], spare: [i32]) -> Bool {
  spare.size == site.pipes.size and every at, pipe in site.pipes {
    room = layout.spare_in(spare, at)
    room >= 0 and room == pipe.limit.units - flow_through(site, is_on, at)
  }
}

proof fn turning_on_adds_flow(site: Site, is_on: [Bool], zone: Int) {
  require is_on.size == site.zones.size, 0 <= zone < is_on.size, not is_on[zone]

  spec after = is_on.with_item_at(zone, true)
  claim every pipe in 0..site.pipes.size {
    flow_through(site, after, pipe)
      == flow_through(site, is_on, pipe) + flow_to(site, after, pipe, zone)
  }
}

proof fn watering_respects_zone(needs: Watering, minute: Int, before: Progress, after: Progress) {
  require respects_zone(needs, minute, before.runs), watered(before.runs) < needs.total
  require before.may_run(needs, minute), after.follows(before, minute)
  claim watered(after.runs) == watered(before.runs) + 1
  claim respects_zone(needs, minute + 1, after.runs)
  claim is_running(after.runs, minute)
  claim every earlier in 0..minute {
    is_running(after.runs, earlier) == is_running(before.runs, earlier)
  }
}

// `after` runs the zones that are on in this minute, and has the same past as `before`.
spec fn adds_minute(before: [List<Run>], after: [List<Run>], is_on: [Bool], minute: Int) -> Bool {
  before.size == after.size and is_on.size == after.size and every at, runs in after {
    is_running(runs, minute) == is_on[at] and every earlier in 0..minute {
      is_running(runs, earlier) == is_running(before[at], earlier)
    }
  }
}

proof fn loads_after_minute(
  site: Site,
  minute: Int,
  before: [List<Run>],
  after: [List<Run>],
  is_on: [Bool],
) {
  require adds_minute(before, after, is_on, minute)
  claim every pipe in 0..site.pipes.size {
    rules.load(site, after, pipe, minute) == flow_through(site, is_on, pipe)
  }

  claim every earlier in 0..minute {
    every pipe in 0..site.pipes.size {
      rules.load(site, after, pipe, earlier) == rules.load(site, before, pipe, earlier)
    }
  }
}

proof fn stays_on_course(
  site: Site,
  minute: Int,
  goals: [NightMinutes],
  before: [Progress],
  after: [Progress],
  is_on: [Bool],
) {
  require minute >= 0,
    is_on_course(site, minute, goals, before),
    all_follow(before, after, is_on, minute)
  require every at, zone in site.zones {
    goals[at] <= zone.needs.total and if is_on[at] { before[at].may_run(zone.needs, minute) }
  }

  require every at, pipe in site.pipes { flow_through(site, is_on, at) <= pipe.limit.units }
  claim is_on_course(site, minute + 1, goals, after)
  claim adds_minute(timetable_of(before), timetable_of(after), is_on, minute)

  prove every at, zone in after {
    respects_zone(site.zones[at].needs, minute + 1, zone.runs)
      and zone.left >= 0
      and zone.left + watered(zone.runs) == goals[at]
      and is_running(zone.runs, minute) == is_on[at]
      and every earlier in 0..minute {
        is_running(zone.runs, earlier) == is_running(before[at].runs, earlier)
      }
  } by {
    prove respects_zone(site.zones[at].needs, minute, timetable_of(before)[at])
    if is_on[at] {
      watering_respects_zone(site.zones[at].needs, minute, before[at], zone)
    }
  }

  loads_after_minute(site, minute, timetable_of(before), timetable_of(after), is_on)
}

// The zone is on, or those that are on leave no room for it.
spec fn is_settled(site: Site, is_on: [Bool], zone: Int) -> Bool {
  0 <= zone < site.zones.size
    and zone < is_on.size
    and (is_on[zone] or any at, pipe in site.pipes {
      feeds(site.pipes, at, site.zones[zone].pipe)
        and flow_through(site, is_on, at) + site.zones[zone].needs.flow.units > pipe.limit.units
    })
}

proof fn watering_adds_no_idle_minute(
  needs: Watering,
  minute: Int,
  before: Progress,
  after: Progress,
  other: Int,
) {
  require after.follows(before, minute), other <= minute, rules.is_idle(needs, after.runs, other)
  claim other < minute and rules.is_idle(needs, before.runs, other)
}

proof fn still_withholds_nothing(
  site: Site,
  window: Window,
  minute: Int,
  goals: [NightMinutes],
  before: [Progress],
  after: [Progress],
  is_on: [Bool],
) {
  require 0 <= minute < window, are_goals(site, window, goals)
  require is_on_course(site, minute, goals, before), is_on_course(site, minute + 1, goals, after)
  require all_follow(before, after, is_on, minute)
  require adds_minute(timetable_of(before), timetable_of(after), is_on, minute)
  require every at, zone in site.zones {
    if before[at].may_run(zone.needs, minute) { is_settled(site, is_on, at) }
  }

  require withholds_nothing(site, minute, timetable_of(before))
  claim withholds_nothing(site, minute + 1, timetable_of(after))

  loads_after_minute(site, minute, timetable_of(before), timetable_of(after), is_on)
  prove every at in 0..site.zones.size, other in 0..=minute {
    if watered(after[at].runs) < site.zones[at].needs.total
        and rules.is_idle(site.zones[at].needs, after[at].runs, other) {
      rules.is_crowded_out(site, timetable_of(after), site.zones[at], other)
    }
  } by {
    spec zone = site.zones[at]
    if is_on[at] {
      watering_adds_no_idle_minute(zone.needs, minute, before[at], after[at], other)
    }

    prove timetable_of(before)[at] == before[at].runs
    if other < minute {
      prove rules.is_crowded_out(site, timetable_of(before), zone, other)
    } else if not is_too_large(site, zone) {
      // The zone can't have reached its goal, so it made a request.
      reasons.idle_zone_could_get_more(zone.needs, window, before[at].runs, minute)
      prove is_settled(site, is_on, at)
    }
  }
}

spec fn is_opening(site: Site, progress: [Progress], marked: Size, minute: Int) -> Bool {
  marked < site.zones.size
    and marked < progress.size
    and minute < site.zones[marked].needs.longest_run
    and progress[marked].may_run(site.zones[marked].needs, minute)
}

proof fn extends_opening_run(
  site: Site,
  window: Window,
  minute: Int,
  goals: [NightMinutes],
  before: [Progress],
  after: [Progress],
  is_on: [Bool],
) {
  require 0 <= minute < window, are_goals(site, window, goals)
  require is_on_course(site, minute, goals, before), is_on_course(site, minute + 1, goals, after)
  require all_follow(before, after, is_on, minute)
  require if site.first is some(marked) and is_opening(site, before, marked, minute) {
    is_on[marked] or is_too_large(site, site.zones[marked])
  }

  require rules.has_opening_run(site, minute, timetable_of(before))
  claim rules.has_opening_run(site, minute + 1, timetable_of(after))
}
