// Makes room for the marked zone's opening run among zones that are more important than it, or else
// sets the mark aside. The rules that are numbered here are those of NOTES.md.

import random
import ./dispatch { Aim }
import ./rules { Run, Window }
import ./search { Attempts }
import ./sharing
import ./site { Site }
import ./steps { Stage, Step }

// Adds the stage's zones to those that are `served`, none of which loses a minute. `baseline` is
// the plan for the same zones with no mark.
pub fn plan_with_mark(stage: Stage, served: [List<Run>], baseline: [List<Run>]) -> List<List<Run>> {
  proved require rules.is_sound(stage.without_mark.job, stage.without_mark.window, baseline)
  proved require served.size == stage.with_mark.job.zones.size and rules.is_countable(served)

  spec job = stage.with_mark.job
  spec window = stage.with_mark.window
  claim never panics
  claim terminates
  claim rules.is_sound_apart_from_mark(job, window, result)
  claim rules.has_opening_run(job, window, result) or job.outranks_first()
  claim if rules.is_complete(job, baseline)
      and (every at, zone in job.zones { rules.watered(served[at]) <= zone.needs.total }) {
    (every at, zone in job.zones {
      if job.is_above_mark(at) { rules.watered(result[at]) >= zone.needs.total }
    }) and (rules.is_complete(job, result) or rules.has_opening_run(job, window, result))
  }

  claim if rules.is_complete(job, baseline) and rules.has_opening_run(job, window, baseline) {
    rules.is_complete(job, result) and rules.has_opening_run(job, window, result)
  }

  step = stage.with_mark
  marked = step.job.first else return copy baseline
  if dispatch.goals(step.job, step.window)[marked] == 0 { return copy baseline }

  // The choices come best first. The first gives up nothing, the second some water of zones that
  // are no more important than the marked one, and the third the mark. The last is for when rules 8
  // and 11 clash.
  opened = add_with_opening_run(step, marked, served)
  water_everything(step, opened, baseline)
    else keep_mark(step, opened, served, baseline)
    else set_mark_aside(stage, served, baseline)
    else keep_only_served(stage, opened, served)
}

// Adds the step's zones with the opening run. Returns none if there's no room for that run, which
// is only looked for here at the step that adds the marked zone.
fn add_with_opening_run(step: Step, marked: Size, served: [List<Run>]) -> List<List<Run>>? {
  proved require step.job.first == marked
  proved require served.size == step.job.zones.size and rules.is_countable(served)
  claim never panics
  claim terminates
  claim if result is some(timetable) {
    rules.is_sound(step.job, step.window, timetable)
  } else {
    step.job.outranks_first()
  }

  priority = step.job.zones[marked].priority
  is_outranked = step.job.zones.any(zone => zone.priority < priority)
  if not is_outranked or step.meets_goals() or search.opens(step.job, step.window, served) {
    return step.add_zones(served)
  }

  if priority == step.priority { add_after_moving(step, served) } else { none }
}

// Returns a timetable that waters everything and has the opening run. If the one that was `opened`
// is short, the search with no mark (rule 11) or with no priorities (rule 9) may have been luckier.
fn water_everything(
  step: Step,
  opened: List<List<Run>>?,
  baseline: [List<Run>],
) -> List<List<Run>>? {
  proved require if opened is some(timetable) { rules.is_sound(step.job, step.window, timetable) }
  proved require rules.is_sound_apart_from_mark(step.job, step.window, baseline)

  if opened is some(timetable) and step.is_full(timetable) { return timetable }
  step.full_timetable(baseline)
}

// Returns a timetable with the opening run that costs no more important zone a minute (rule 11). If
// the one that was `opened` does cost them, room is looked for again, around all that they're owed.
fn keep_mark(
  step: Step,
  opened: List<List<Run>>?,
  served: [List<Run>],
  baseline: [List<Run>],
) -> List<List<Run>>? {
  proved require if opened is some(timetable) { rules.is_sound(step.job, step.window, timetable) }
  proved require served.size == step.job.zones.size and rules.is_countable(served)
  proved require baseline.size == step.job.zones.size and rules.is_countable(baseline)
  claim never panics
  claim terminates
  claim if result is some(kept) {
    rules.is_sound(step.job, step.window, kept) and spares(step.job, kept, baseline)
  } else {
    opened is none or step.job.outranks_first()
  }

  timetable = try opened
  if spares(step.job, timetable, baseline) { return timetable }
  moved = try add_after_moving(step, owed_runs(step.job, served, baseline))
  if spares(step.job, moved, baseline) { moved } else { none }
}

// Returns the baseline (rule 11), unless it takes back minutes that were `served` (rule 8). It then
// looks for another timetable with no mark, around all that the zones are owed.
fn set_mark_aside(stage: Stage, served: [List<Run>], baseline: [List<Run>]) -> List<List<Run>>? {
  proved require rules.is_sound(stage.without_mark.job, stage.without_mark.window, baseline)
  proved require served.size == baseline.size and rules.is_countable(served)
  claim never panics
  claim terminates
  claim if result is some(timetable) {
    rules.is_sound(stage.without_mark.job, stage.without_mark.window, timetable)
  }

  claim if every at, runs in baseline { rules.watered(runs) >= rules.watered(served[at]) } {
    result is some(timetable) and timetable == baseline
  }

  if search.gives(baseline, rules.minutes_by_zone(served)) { return copy baseline }
  add_after_moving(stage.without_mark, owed_runs(stage.with_mark.job, served, baseline))
}

// The night is short even with no mark, and no timetable was found that gives each zone all that
// it's owed. So the minutes that were `served` win over those of the baseline (rule 8).
fn keep_only_served(
  stage: Stage,
  opened: List<List<Run>>?,
  served: [List<Run>],
) -> List<List<Run>> {
  spec step = stage.with_mark
  proved require if opened is some(timetable) { rules.is_sound(step.job, step.window, timetable) }
  proved require served.size == step.job.zones.size and rules.is_countable(served)
  claim never panics
  claim terminates
  claim rules.is_sound_apart_from_mark(step.job, step.window, result)
  claim opened is none or rules.has_opening_run(step.job, step.window, result)

  if opened is some(timetable) { return timetable }
  timetable = stage.without_mark.add_zones(served)
  proof rules.stays_sound(stage.without_mark.job, step.job, step.window, timetable)
  timetable
}

// Each zone is owed what it was `served`. One that's more important than the marked zone is also
// owed what it gets in the `baseline`, which may be more. The runs needn't fit together.
fn owed_runs(site: Site, served: [List<Run>], baseline: [List<Run>]) -> List<List<Run>> {
  proved require served.size == site.zones.size and rules.is_countable(served)
  proved require baseline.size == site.zones.size and rules.is_countable(baseline)
  claim result.size == site.zones.size and rules.is_countable(result)

  List.filled_by(served.size, at => {
    gets_as_much = rules.minutes_watered(baseline[at]) >= rules.minutes_watered(served[at])
    if site.is_above_mark(at) and gets_as_much { baseline[at] } else { served[at] }
  })
}

// Whether each zone that's more important than the marked one gets as much as in the `baseline`.
fn spares(site: Site, timetable: [List<Run>], baseline: [List<Run>]) -> Bool {
  proved require timetable.size == site.zones.size and rules.is_countable(timetable)
  proved require baseline.size == site.zones.size and rules.is_countable(baseline)
  claim result == every at, runs in baseline {
    if site.is_above_mark(at) { rules.watered(timetable[at]) >= rules.watered(runs) }
  }

  claim result or site.outranks_first()

  for at, minutes in rules.minutes_by_zone(baseline) {
    if site.is_above_mark(at) and rules.minutes_watered(timetable[at]) < minutes { return false }
  }

  true
}

// Adds the step's zones around the runs that are `owed`, if there's room for all of those.
fn add_after_moving(step: Step, owed: [List<Run>]) -> List<List<Run>>? {
  proved require owed.size == step.job.zones.size and rules.is_countable(owed)
  claim never panics
  claim terminates
  claim if result is some(timetable) { rules.is_sound(step.job, step.window, timetable) }

  step.add_zones(try make_room(step, owed))
}

// Moves the runs that are `owed` out of the way of each other and of any opening run. Returns none
// if it finds no way to do that without losing a minute of them.
fn make_room(step: Step, owed: [List<Run>]) -> List<List<Run>>? {
  proved require owed.size == step.job.zones.size and rules.is_countable(owed)
  claim never panics
  claim terminates
  claim if result is some(moved) {
    moved.size == owed.size and rules.is_countable(moved) and every at, zone in step.job.zones {
      if zone.priority < step.priority { rules.watered(moved[at]) >= rules.watered(owed[at]) }
    }
  } else {
    any runs in owed { runs.size > 0 }
  }

  // Keeping some of the runs suits crowded branches, and moving them all suits a crowded supply.
  var timetable = try (move_runs(step.job, step.window, step.attempts, owed, keeps_some: true)
    else move_runs(step.job, step.window, step.attempts, owed, keeps_some: false))
  for at, edit runs in timetable {
    if step.job.zones[at].priority >= step.priority { runs.clear() }
  }

  timetable
}

// Looks for a timetable that gives each zone as many minutes as `served` does. With `keeps_some`,
// the first attempt offers every zone the runs that it had, and later ones do so for zones drawn at
// random.
fn move_runs(
  site: Site,
  window: Window,
  attempts: Attempts,
  served: [List<Run>],
  keeps_some: Bool,
) -> List<List<Run>>? {
  proved require served.size == site.zones.size and rules.is_countable(served)
  claim never panics
  claim if result is some(moved) {
    rules.is_sound(site, window, moved)
      and every at, runs in served { rules.watered(moved[at]) >= rules.watered(runs) }
  } else {
    any runs in served { runs.size > 0 }
  }

  (goals, floors) = (dispatch.goals(site, window), rules.minutes_by_zone(served))
  var aims = floors.map(target => Aim { target }), rng = random.new(1)
  for attempt in 0..sharing.affordable(attempts, site, window) {
    invariant aims.size == site.zones.size
    invariant attempt == 0 or any runs in served { runs.size > 0 }

    if keeps_some {
      percent = if attempt == 0 { 100 } else { rng.below(100) }
      for at, edit aim in aims {
        aim.kept = if rng.below(100) < percent { served[at] } else { [] }
      }
    }

    timetable = dispatch.dispatch(site, window, goals, aims)
    if search.gives(timetable, floors) { return timetable }

    for at, minutes in rules.minutes_by_zone(timetable) {
      search.update_boost(edit aims[at], max(floors[at] - minutes, 0), edit rng)
    }
  }

  none
}
