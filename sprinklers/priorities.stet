// Serves the more important zones first, on a night that doesn't fit.
//
// The zones are added a priority at a time, and never take a minute from those before them. Each
// step is planned just as if its zones were the whole job. So whatever a zone would get with the
// less important zones left out, it gets at least that with them in.

import parallel
import ./dispatch
import ./opening
import ./rules { Run, Window }
import ./search { Attempts }
import ./sharing
import ./site { Priority, Site, Zone }

// `nearest` is the timetable that `search.fit` found for the whole site. Not even the opening run
// may take a minute from a more important zone, so the mark is set aside if there's no room for it.
pub fn serve(
  site: Site,
  window: Window,
  attempts: Attempts,
  nearest: [List<Run>],
) -> List<List<Run>> {
  proved require rules.is_sound(site, window, nearest)
  claim never panics
  claim terminates
  claim rules.is_safe(site, window, result) and rules.withholds_nothing(site, window, result)
  claim rules.is_countable(result)
  claim rules.has_opening_run(site, window, result) or site.outranks_first()

  if serve_in_turn(site, window, attempts, nearest) is some(timetable) { return timetable }

  unmarked = site.unmarked()
  serve_in_turn(unmarked, window, attempts, search.fit(unmarked, window, attempts).timetable)
    else panic("only an opening run can lack room")
}

// Returns none if no room was found for the opening run.
fn serve_in_turn(
  site: Site,
  window: Window,
  attempts: Attempts,
  nearest: [List<Run>],
) -> List<List<Run>>? {
  proved require rules.is_sound(site, window, nearest)
  claim never panics
  claim terminates
  claim if result is some(timetable) {
    rules.is_sound(site, window, timetable)
  } else {
    site.outranks_first()
  }

  if search.gives(nearest, dispatch.goals(site, window)) { return copy nearest }

  // Each of the smaller jobs may take as long to fit as the whole one did, so they run side by
  // side.
  priorities = site.priorities()
  fits = parallel.map(priorities, priority => {
    if priority == priorities.last() {
      copy nearest
    } else {
      search.fit(site.down_to(priority), window, attempts).timetable
    }
  })

  var timetable = List<List<Run>>()
  for at, priority in priorities {
    invariant if at == 0 {
      timetable.is_empty()
    } else {
      rules.is_sound(site.down_to(priorities[at - 1]), window, timetable)
    }

    job = site.down_to(priority)
    prove rules.is_sound(job, window, fits[at])
    proof counts_served(site.zones, priorities, at)
    timetable = if search.gives(fits[at], dispatch.goals(job, window)) {
      fits[at]
    } else {
      served = with_empty_rows(job, priority, timetable)
      moved = try opening.make_room(job, window, attempts, priority, served)
      sharing.share_out(job, window, attempts, priority, moved, fits[at])
    }
  }

  timetable
}

// The zones that come before one of the site's priorities are those down to the previous one.
proof fn counts_served(zones: [Zone], priorities: [Priority], at: Int) {
  require 0 <= at < priorities.size
  require every zone in zones { priorities.has(zone.priority) }
  require every later, each in priorities {
    every earlier in 0..later { priorities[earlier] < each }
  }

  claim zones
      .filter(zone => zone.priority <= priorities[at])
      .count(zone => zone.priority < priorities[at])
    == if at == 0 {
      0
    } else {
      zones.filter(zone => zone.priority <= priorities[at - 1]).size
    }
}

// Turns a timetable for the zones that are more important than `priority` into one for the whole
// site, whose other zones stay off.
fn with_empty_rows(site: Site, priority: Priority, timetable: [List<Run>]) -> List<List<Run>> {
  proved require timetable.size == site.zones.count(zone => zone.priority < priority)
  proved require rules.is_countable(timetable)
  claim result.size == site.zones.size and rules.is_countable(result)
  claim every at, runs in result { runs.is_empty() or site.zones[at].priority < priority }

  var rows = List<List<Run>>(), next = 0
  for at, zone in site.zones {
    invariant next == site.zones[..at].count(each => each.priority < priority)

    if zone.priority < priority {
      rows.push(timetable[next])
      next += 1
    } else {
      rows.push([])
    }
  }

  rows
}
