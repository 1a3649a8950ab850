// Makes room for the marked zone's opening run among zones that are more important than it.

import random
import ./dispatch { Aim }
import ./rules { Run, Window }
import ./search { Attempts }
import ./sharing
import ./site { Site }
import ./steps { Step }

// Whether the marked zone has its whole opening run. That's true too if no zone that can run is
// marked.
pub fn opens(site: Site, window: Window, timetable: [List<Run>]) -> Bool {
  proved require timetable.size == site.zones.size
  claim result == rules.has_opening_run(site, window, timetable)

  marked = site.first else return true
  needs = site.zones[marked].needs
  end = min(min(needs.longest_run, needs.total), window)
  (timetable[marked].first() is some(run) and run.start == 0 and run.end == end)
    or dispatch.goals(site, window)[marked] == 0
}

// Adds the step's zones to those that are `served`, with the opening run. Returns none if there's
// no room for that run, which is only looked for at the step that adds the marked zone.
pub fn keep_mark(step: Step, served: [List<Run>]) -> List<List<Run>>? {
  proved require served.size == step.job.zones.size and rules.is_countable(served)
  claim never panics
  claim terminates
  claim if result is some(timetable) { rules.is_sound(step.job, step.window, timetable) }

  if step.fits() or opens(step.job, step.window, served) { return step.add_zones(served) }
  if step.job.zones[try step.job.first].priority < step.priority { return none }
  step.add_zones(try make_room(step, served))
}

// Moves the runs of the zones that are more important than the step's out of the way of the opening
// run. Returns none if it finds no way to do that without costing one of them a minute.
fn make_room(step: Step, served: [List<Run>]) -> List<List<Run>>? {
  proved require served.size == step.job.zones.size and rules.is_countable(served)
  claim never panics
  claim terminates
  claim if result is some(moved) {
    moved.size == served.size and rules.is_countable(moved) and every at, zone in step.job.zones {
      if zone.priority < step.priority { rules.watered(moved[at]) >= rules.watered(served[at]) }
    }
  } else {
    any runs in served { runs.size > 0 }
  }

  // Keeping some of the runs suits crowded branches, and moving them all suits a crowded supply.
  var timetable = try (move_runs(step.job, step.window, step.attempts, served, keeps_some: true)
    else move_runs(step.job, step.window, step.attempts, served, keeps_some: false))
  for at, edit runs in timetable {
    if step.job.zones[at].priority >= step.priority { runs.clear() }
  }

  timetable
}

// Looks for a timetable that gives each zone as many minutes as `served` does. With `keeps_some`,
// the first attempt offers every zone the runs that it had, and later ones do so for zones drawn at
// random.
fn move_runs(
  site: Site,
  window: Window,
  attempts: Attempts,
  served: [List<Run>],
  keeps_some: Bool,
) -> List<List<Run>>? {
  proved require served.size == site.zones.size and rules.is_countable(served)
  claim never panics
  claim if result is some(moved) {
    rules.is_sound(site, window, moved)
      and every at, runs in served { rules.watered(moved[at]) >= rules.watered(runs) }
  } else {
    any runs in served { runs.size > 0 }
  }

  (goals, floors) = (dispatch.goals(site, window), rules.minutes_by_zone(served))
  var aims = floors.map(target => Aim { target }), rng = random.new(1)
  for attempt in 0..sharing.affordable(attempts, site, window) {
    invariant aims.size == site.zones.size
    invariant attempt == 0 or any runs in served { runs.size > 0 }

    if keeps_some {
      percent = if attempt == 0 { 100 } else { rng.below(100) }
      for at, edit aim in aims {
        aim.kept = if rng.below(100) < percent { served[at] } else { [] }
      }
    }

    timetable = dispatch.dispatch(site, window, goals, aims)
    if search.gives(timetable, floors) { return timetable }

    for at, minutes in rules.minutes_by_zone(timetable) {
      search.update_boost(edit aims[at], max(floors[at] - minutes, 0), edit rng)
    }
  }

  none
}
