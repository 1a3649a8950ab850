// A step adds the zones of one priority to those that are more important. It knows nothing of the
// less important zones, so it's planned just as if they weren't in the job.

import ./dispatch
import ./rules { Run, Window }
import ./search { Attempts }
import ./sharing
import ./site { Priority, Site, default_priority }

part unranked

// `job` has the zones down to `priority`, and `nearest` is what `search.fit` found for it.
// `unranked` has any full timetable that was found for it with its priorities left out.
pub type Step {
  pub readonly job: Site,
  pub readonly window: Window,
  pub readonly attempts: Attempts,
  pub readonly priority: Priority,
  nearest: List<List<Run>>,
  unranked: List<List<Run>>?,
}
  claim rules.is_sound(@job, @window, @nearest)
  claim if @unranked is some(timetable) {
    rules.is_sound(@job, @window, timetable) and rules.is_complete(@job, timetable)
  }

fn Step.new(
  take job: Site,
  window: Window,
  attempts: Attempts,
  priority: Priority,
  fit: search.Fit,
) -> Step {
  proved require rules.is_sound(job, window, fit.timetable)
  claim never panics
  claim terminates
  claim identical(result.job, old job) and result.window == window and result.priority == priority

  unranked = fit_unranked(job, window, attempts, fit)
  Step { job, window, attempts, priority, nearest: fit.timetable, unranked }
}

// Whether `nearest` gives every zone all that it could get alone. That may be less than its total.
pub fn Step.meets_goals(self) -> Bool { search.gives(@nearest, dispatch.goals(@job, @window)) }

// `served` has the runs of the more important zones, and none of them gets fewer minutes in the
// result. If the job has a mark, those runs have to leave room for the opening run.
pub fn Step.add_zones(self, served: [List<Run>]) -> List<List<Run>> {
  proved require served.size == @job.zones.size and rules.is_countable(served)
  claim never panics
  claim terminates
  claim rules.is_sound(@job, @window, result)

  if @meets_goals() { return @nearest }
  sharing.share_out(@job, @window, @attempts, @priority, served, @nearest)
}

// The two steps that add one priority: that of the job as it was given, and that of the same job
// with no mark. They're the same until the marked zone is added.
pub type Stage { pub readonly with_mark: Step, pub readonly without_mark: Step }
  claim identical(@without_mark.job.pipes, @with_mark.job.pipes)
  claim identical(@without_mark.job.zones, @with_mark.job.zones) and @without_mark.job.first is none
  claim @without_mark.window == @with_mark.window and @without_mark.priority == @with_mark.priority

// `job` has the zones down to `priority`, and `fit` is what `search.fit` found for it.
pub fn Stage.new(
  take job: Site,
  window: Window,
  attempts: Attempts,
  priority: Priority,
  fit: search.Fit,
) -> Stage {
  proved require rules.is_sound(job, window, fit.timetable)
  claim never panics
  claim terminates
  claim identical(result.with_mark.job, old job)
  claim result.with_mark.window == window and result.with_mark.priority == priority

  if job.first is none {
    step = Step.new(job, window, attempts, priority, fit)
    return Stage { with_mark: step, without_mark: step }
  }

  unmarked = job.unmarked()
  unmarked_fit = search.fit(unmarked, window, attempts)
  without_mark = Step.new(unmarked, window, attempts, priority, unmarked_fit)
  unranked = reuse_unranked(job, without_mark) else fit_unranked(job, window, attempts, fit)
  with_mark = Step { job, window, attempts, priority, nearest: fit.timetable, unranked }
  Stage { with_mark, without_mark }
}
