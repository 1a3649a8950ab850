// Serves the more important zones first, on a night that doesn't fit.
//
// The zones are added a priority at a time, and never take a minute from those before them. Each
// step is planned just as if its zones were the whole job. So whatever a zone would get with the
// less important zones left out, it gets at least that with them in. For that to stay true, any
// choice between timetables has to be made at every step, and not just for the whole job.

import parallel
import ./dispatch
import ./opening
import ./rules { Run, Window }
import ./search { Attempts, Fit }
import ./site { Priority, Site, Zone }
import ./steps { Stage, Step }

// `whole` is what `search.fit` found for the whole site.
pub fn serve(site: Site, window: Window, attempts: Attempts, whole: Fit) -> List<List<Run>> {
  proved require rules.is_sound(site, window, whole.timetable)
  claim never panics
  claim terminates
  claim rules.is_sound_apart_from_mark(site, window, result)
  claim rules.has_opening_run(site, window, result) or site.outranks_first()

  if search.gives(whole.timetable, dispatch.goals(site, window)) { return whole.timetable }

  // Each of the smaller jobs may take as long to fit as the whole one did, so they run side by
  // side.
  priorities = site.priorities()
  stages = parallel.filled_by(priorities.size, at => {
    stage_for(site, window, attempts, priorities[at], whole)
  })

  // `in_turn` is what serving the priorities in turn gives by itself, `baseline` is the plan for
  // the zones so far with no mark, and `timetable` is their plan with it.
  var in_turn = List<List<Run>>(), baseline = List<List<Run>>(), timetable = List<List<Run>>()
  for at, stage in stages {
    invariant in_turn.size == timetable.size and rules.is_countable(in_turn)
    invariant baseline.size == timetable.size and rules.is_countable(baseline)
    invariant if at == 0 {
      timetable.is_empty()
    } else {
      rules.is_sound_apart_from_mark(site.down_to(priorities[at - 1]), window, timetable)
        and (rules.has_opening_run(site.down_to(priorities[at - 1]), window, timetable)
          or site.outranks_first())
    }

    step = stage.without_mark
    prove identical(stage.with_mark.job, site.down_to(priorities[at]))
    prove step.window == window and step.priority == priorities[at]
    proof counts_served(site.zones, priorities, at)
    in_turn = step.add_zones(with_empty_rows(step, in_turn))
    baseline = mended(step, with_empty_rows(step, baseline), in_turn)
    timetable = opening.plan_with_mark(stage, with_empty_rows(step, timetable), baseline)
  }

  timetable
}

fn stage_for(
  site: Site,
  window: Window,
  attempts: Attempts,
  priority: Priority,
  whole: Fit,
) -> Stage {
  proved require rules.is_sound(site, window, whole.timetable)
  claim never panics
  claim terminates
  claim identical(result.with_mark.job, site.down_to(priority))
  claim result.with_mark.window == window and result.with_mark.priority == priority

  job = site.down_to(priority)
  is_last = site.zones.all(zone => zone.priority <= priority)
  fit = if is_last { whole } else { search.fit(job, window, attempts) }
  Stage.new(job, window, attempts, priority, fit)
}

// Returns `in_turn`, unless that spoils a night that fits without its priorities, or takes minutes
// from zones that were `served` by such a night at an earlier step.
fn mended(step: Step, served: [List<Run>], in_turn: [List<Run>]) -> List<List<Run>> {
  proved require served.size == step.job.zones.size and rules.is_countable(served)
  proved require rules.is_sound(step.job, step.window, in_turn)
  claim never panics
  claim terminates
  claim rules.is_sound(step.job, step.window, result)

  if step.full_timetable(in_turn) is some(full) { return full }
  if search.gives(in_turn, rules.minutes_by_zone(served)) { return copy in_turn }
  step.add_zones(served)
}

// The zones that come before one of the site's priorities are those down to the previous one.
proof fn counts_served(zones: [Zone], priorities: [Priority], at: Int) {
  require 0 <= at < priorities.size
  require every zone in zones { priorities.has(zone.priority) }
  require every later, each in priorities {
    every earlier in 0..later { priorities[earlier] < each }
  }

  claim zones
      .filter(zone => zone.priority <= priorities[at])
      .count(zone => zone.priority < priorities[at])
    == if at == 0 {
      0
    } else {
      zones.filter(zone => zone.priority <= priorities[at - 1]).size
    }
}

// Turns a timetable for the zones that are more important than the step's into one for its whole
// job, whose other zones stay off.
fn with_empty_rows(step: Step, timetable: [List<Run>]) -> List<List<Run>> {
  proved require timetable.size == step.job.zones.count(zone => zone.priority < step.priority)
  proved require rules.is_countable(timetable)
  claim result.size == step.job.zones.size and rules.is_countable(result)
  claim every at, runs in result {
    runs.is_empty() or step.job.zones[at].priority < step.priority
  }

  var rows = List<List<Run>>(), next = 0
  for at, zone in step.job.zones {
    invariant next == step.job.zones[..at].count(each => each.priority < step.priority)

    if zone.priority < step.priority {
      rows.push(timetable[next])
      next += 1
    } else {
      rows.push([])
    }
  }

  rows
}
