// Serves the more important zones first, on a night that doesn't fit.
//
// The zones are added a priority at a time, and never take a minute from those before them. Each
// step is planned just as if its zones were the whole job. So whatever a zone would get with the
// less important zones left out, it gets at least that with them in.

import parallel
import ./dispatch
import ./rules { Run, Window }
import ./search { Attempts }
import ./sharing
import ./site { Priority, Site }

// `nearest` is the timetable that `search.fit` found for the whole site.
pub fn serve_in_turn(
  site: Site,
  window: Window,
  attempts: Attempts,
  nearest: [List<Run>],
) -> List<List<Run>> {
  if search.gives(nearest, dispatch.goals(site, window)) { return copy nearest }

  // Each of the smaller jobs may take as long to fit as the whole one did, so they run side by
  // side.
  priorities = site.priorities()
  fits = parallel.map(priorities, priority => {
    if priority == priorities.last() {
      copy nearest
    } else {
      search.fit(site.down_to(priority), window, attempts).timetable
    }
  })

  var timetable = List<List<Run>>()
  for at, priority in priorities {
    job = site.down_to(priority)
    timetable = if search.gives(fits[at], dispatch.goals(job, window)) {
      fits[at]
    } else {
      served = with_empty_rows(job, priority, timetable)
      sharing.share_out(job, window, attempts, priority, served, fits[at])
    }
  }

  timetable
}

// Turns a timetable for the zones that are more important than `priority` into one for the whole
// site, whose other zones stay off.
fn with_empty_rows(site: Site, priority: Priority, timetable: [List<Run>]) -> List<List<Run>> {
  var rows = List<List<Run>>(), next = 0
  for zone in site.zones {
    if zone.priority < priority {
      rows.push(timetable[next])
      next += 1
    } else {
      rows.push([])
    }
  }

  rows
}
