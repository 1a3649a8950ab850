// Makes room for the marked zone's opening run among zones that are more important than it.

import random
import ./dispatch { Aim }
import ./rules { Run, Window }
import ./search { Attempts }
import ./sharing
import ./site { Priority, Site }

// Whether the marked zone has its whole opening run. That's true too if no zone that can run is
// marked.
pub fn opens(site: Site, window: Window, timetable: [List<Run>]) -> Bool {
  proved require timetable.size == site.zones.size
  claim result == rules.has_opening_run(site, window, timetable)

  marked = site.first else return true
  needs = site.zones[marked].needs
  end = min(min(needs.longest_run, needs.total), window)
  (timetable[marked].first() is some(run) and run.start == 0 and run.end == end)
    or dispatch.goals(site, window)[marked] == 0
}

// `served` has the runs of the zones that are more important than `priority`. If the marked zone is
// of that priority, this moves them out of the way of its opening run. Returns none if it finds no
// way to do that without costing one of them a minute.
pub fn make_room(
  site: Site,
  window: Window,
  attempts: Attempts,
  priority: Priority,
  take served: List<List<Run>>,
) -> List<List<Run>>? {
  proved require served.size == site.zones.size and rules.is_countable(served)
  claim never panics
  claim terminates
  claim if result is some(moved) {
    moved.size == site.zones.size and rules.is_countable(moved) and every at, zone in site.zones {
      if zone.priority < priority { rules.watered(moved[at]) >= rules.watered(served[at]) }
    }
  }

  claim if result is none {
    site.first is some(marked)
      and site.zones[marked].priority == priority
      and any runs in served { runs.size > 0 }
  }

  if not (site.first is some(marked) and site.zones[marked].priority == priority) { return served }

  // Keeping some of the runs suits crowded branches, and moving them all suits a crowded supply.
  var timetable = try (move_runs(site, window, attempts, served, keeps_some: true)
    else move_runs(site, window, attempts, served, keeps_some: false))
  for at, edit runs in timetable {
    if site.zones[at].priority >= priority { runs.clear() }
  }

  timetable
}

// Looks for a timetable that gives each zone as many minutes as `served` does. With `keeps_some`,
// the first attempt offers every zone the runs that it had, and later ones do so for zones drawn at
// random.
fn move_runs(
  site: Site,
  window: Window,
  attempts: Attempts,
  served: [List<Run>],
  keeps_some: Bool,
) -> List<List<Run>>? {
  proved require served.size == site.zones.size and rules.is_countable(served)
  claim never panics
  claim if result is some(moved) {
    rules.is_sound(site, window, moved)
      and every at, runs in served { rules.watered(moved[at]) >= rules.watered(runs) }
  } else {
    any runs in served { runs.size > 0 }
  }

  (goals, floors) = (dispatch.goals(site, window), rules.minutes_by_zone(served))
  var aims = floors.map(target => Aim { target }), rng = random.new(1)
  for attempt in 0..sharing.affordable(attempts, site, window) {
    invariant aims.size == site.zones.size
    invariant attempt == 0 or any runs in served { runs.size > 0 }

    if keeps_some {
      percent = if attempt == 0 { 100 } else { rng.below(100) }
      for at, edit aim in aims {
        aim.kept = if rng.below(100) < percent { served[at] } else { [] }
      }
    }

    timetable = dispatch.dispatch(site, window, goals, aims)
    if search.gives(timetable, floors) { return timetable }

    for at, minutes in rules.minutes_by_zone(timetable) {
      search.update_boost(edit aims[at], max(floors[at] - minutes, 0), edit rng)
    }
  }

  none
}
