// Makes room for the marked zone's opening run among zones that are more important than it.

import ./dispatch { Aim }
import ./rules { Run, Window }
import ./search
import ./site { Priority, Site }

// `served` has the runs of the zones that are more important than `priority`. If the marked zone is
// of that priority, this moves them out of the way of its opening run. Returns none if it finds no
// way to do that without costing one of them a minute.
pub fn make_room(
  site: Site,
  window: Window,
  priority: Priority,
  take served: List<List<Run>>,
) -> List<List<Run>>? {
  proved require served.size == site.zones.size and rules.is_countable(served)

  if not (site.first is some(marked) and site.zones[marked].priority == priority) { return served }

  (goals, floors) = (dispatch.goals(site, window), rules.minutes_by_zone(served))
  aims = List.filled_by(served.size, at => Aim { target: floors[at], kept: served[at] })
  timetable = dispatch.dispatch(site, window, goals, aims)
  if not search.gives(timetable, floors) { return none }
  List.filled_by(served.size, at => if site.zones[at].priority < priority {
    timetable[at]
  } else {
    []
  })
}
