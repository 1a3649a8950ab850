// Serves the more important zones first, on a night that doesn't fit.
//
// The least important zones are left out, and what remains is planned just as if it were the whole
// job. They're then added back, without taking a minute from the others. So whatever a zone would
// get with the less important zones left out, it gets at least that with them in.

import ./dispatch
import ./rules { Run, Window }
import ./search { Attempts }
import ./sharing
import ./site { Priority, Site }

// A job that doesn't fit, the priority of its least important zones, and its nearest fit.
type ShortJob { site: Site, priority: Priority, nearest: List<List<Run>> }

// `nearest` is the timetable that `search.fit` found for the whole site.
pub fn serve_in_turn(
  site: Site,
  window: Window,
  attempts: Attempts,
  nearest: [List<Run>],
) -> List<List<Run>> {
  var short_jobs = List<ShortJob>(), remaining = site, timetable = copy nearest
  while remaining.last_priority() is some(priority)
      and not search.gives(timetable, dispatch.goals(remaining, window)) {
    short_jobs.push(ShortJob { site: remaining, priority, nearest: timetable })
    remaining = remaining.above(priority)
    timetable = search.fit(remaining, window, attempts).timetable
  }

  for job in reverse short_jobs {
    served = with_empty_rows(job.site, job.priority, timetable)
    timetable = sharing.share_out(job.site, window, attempts, job.priority, served, job.nearest)
  }

  timetable
}

// Turns a timetable for `site.above(priority)` into one for the site, whose other zones stay off.
fn with_empty_rows(site: Site, priority: Priority, timetable: [List<Run>]) -> List<List<Run>> {
  var rows = List<List<Run>>(), next = 0
  for zone in site.zones {
    if zone.priority < priority {
      rows.push(timetable[next])
      next += 1
    } else {
      rows.push([])
    }
  }

  rows
}
