// Serves the more important zones first, on a night that doesn't fit.
//
// The zones are added a priority at a time, and never take a minute from those before them. Each
// step is planned just as if its zones were the whole job. So whatever a zone would get with the
// less important zones left out, it gets at least that with them in. For that to stay true, any
// choice between timetables has to be made at every step, and not just for the whole job.

import parallel
import ./dispatch
import ./opening
import ./rules { Run, Window }
import ./search { Attempts, Fit }
import ./site { Priority, Site, Zone }
import ./steps { Stage, Step }

part proofs/priorities

type Timetable = List<List<Run>>

// `whole` is what `search.fit` found for the whole site.
pub fn serve(site: Site, window: Window, attempts: Attempts, whole: Fit) -> Timetable {
  proved require rules.is_sound(site, window, whole.timetable)
  claim never panics
  claim terminates
  claim rules.is_sound_apart_from_mark(site, window, result)
  claim rules.has_opening_run(site, window, result) or site.outranks_first()

  if search.gives(whole.timetable, dispatch.goals(site, window)) { return whole.timetable }

  // Each pass goes through all the stages, and builds on the timetables of the pass before it.
  stages = stages_of(site, window, attempts, whole)
  in_turn = serve_in_turn(stages)
  baselines = serve_without_mark(stages, in_turn)
  serve_with_mark(stages, baselines)
}

// Returns a stage for each of the site's priorities, the most important first.
fn stages_of(site: Site, window: Window, attempts: Attempts, whole: Fit) -> List<Stage> {
  proved require rules.is_sound(site, window, whole.timetable) and site.zones.size > 0
  claim never panics
  claim terminates
  claim follow_each_other(result)
  claim result.last() is some(last)
    and identical(last.with_mark.job, site)
    and last.with_mark.window == window

  // Each of the smaller jobs may take as long to fit as the whole one did, so they run side by
  // side.
  priorities = site.priorities()
  stages = parallel.filled_by(priorities.size, at => {
    stage_for(site, window, attempts, priorities[at], whole)
  })

  prove every at, stage in stages {
    served_count(stage.with_mark)
      == if at == 0 { 0 } else { stages[at - 1].with_mark.job.zones.size }
  } by {
    counts_served(site.zones, priorities, at)
  }

  stages
}

fn stage_for(
  site: Site,
  window: Window,
  attempts: Attempts,
  priority: Priority,
  whole: Fit,
) -> Stage {
  proved require rules.is_sound(site, window, whole.timetable)
  claim never panics
  claim terminates
  claim identical(result.with_mark.job, site.down_to(priority))
  claim result.with_mark.window == window and result.with_mark.priority == priority

  job = site.down_to(priority)
  is_last = site.zones.all(zone => zone.priority <= priority)
  fit = if is_last { whole } else { search.fit(job, window, attempts) }
  Stage.new(job, window, attempts, priority, fit)
}

// Returns what each stage gives with no mark, if it does nothing but add its zones to those before.
fn serve_in_turn(stages: [Stage]) -> List<Timetable> {
  proved require follow_each_other(stages)
  claim never panics
  claim terminates
  claim result.size == stages.size and are_sound_without_mark(stages, result)

  var in_turn = List<Timetable>()
  for at, stage in stages {
    invariant in_turn.size == at and are_sound_without_mark(stages, in_turn)

    step = stage.without_mark
    in_turn.push(step.add_zones(served_runs(step, in_turn.last() else [])))
  }

  in_turn
}

// Returns each stage's baseline, which is the plan for its zones with no mark.
fn serve_without_mark(stages: [Stage], in_turn: [Timetable]) -> List<Timetable> {
  proved require follow_each_other(stages)
  proved require in_turn.size == stages.size and are_sound_without_mark(stages, in_turn)
  claim never panics
  claim terminates
  claim result.size == stages.size and are_sound_without_mark(stages, result)

  var baselines = List<Timetable>()
  for at, stage in stages {
    invariant baselines.size == at and are_sound_without_mark(stages, baselines)

    step = stage.without_mark
    baselines.push(
      plan_without_mark(step, served_runs(step, baselines.last() else []), in_turn[at])
    )
  }

  baselines
}

// Returns `in_turn`, unless that spoils a night that fits without its priorities, or takes minutes
// from zones that were `served` by such a night at an earlier step.
fn plan_without_mark(step: Step, served: [List<Run>], in_turn: [List<Run>]) -> Timetable {
  proved require served.size == step.job.zones.size and rules.is_countable(served)
  proved require rules.is_sound(step.job, step.window, in_turn)
  claim never panics
  claim terminates
  claim rules.is_sound(step.job, step.window, result)

  if step.full_timetable(in_turn) is some(full) { return full }
  if search.gives(in_turn, rules.minutes_by_zone(served)) { return copy in_turn }
  step.add_zones(served)
}

// Returns the plan for the last stage. If no zone is marked, that's its baseline.
fn serve_with_mark(stages: [Stage], baselines: [Timetable]) -> Timetable {
  proved require follow_each_other(stages)
  proved require baselines.size == stages.size and are_sound_without_mark(stages, baselines)
  claim never panics
  claim terminates
  claim if stages.last() is some(last) { is_plan_for(last.with_mark, result) }

  var timetable = Timetable()
  for at, stage in stages {
    invariant if at == 0 {
      timetable.is_empty()
    } else {
      is_plan_for(stages[at - 1].with_mark, timetable)
    }

    timetable =
      opening.plan_with_mark(stage, served_runs(stage.with_mark, timetable), baselines[at])
  }

  timetable
}

// Turns the timetable of the step before into one for this step's job, whose new zones stay off.
fn served_runs(step: Step, earlier: [List<Run>]) -> Timetable {
  proved require earlier.size == served_count(step) and rules.is_countable(earlier)
  claim result.size == step.job.zones.size and rules.is_countable(result)
  claim every at, runs in result {
    runs.is_empty() or step.job.zones[at].priority < step.priority
  }

  var rows = Timetable(), next = 0
  for at, zone in step.job.zones {
    invariant next == step.job.zones[..at].count(each => each.priority < step.priority)

    if zone.priority < step.priority {
      rows.push(earlier[next])
      next += 1
    } else {
      rows.push([])
    }
  }

  rows
}
