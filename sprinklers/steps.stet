// A step adds the zones of one priority to those that are more important. It knows nothing of the
// less important zones, so it's planned just as if they weren't in the job.

import ./dispatch
import ./rules { Run, Window }
import ./search { Attempts }
import ./sharing
import ./site { Priority, Site }

// `job` has the zones down to `priority`, and `nearest` is what `search.fit` found for it.
pub type Step {
  pub readonly job: Site,
  pub readonly window: Window,
  pub readonly attempts: Attempts,
  pub readonly priority: Priority,
  pub readonly nearest: List<List<Run>>,
}
  claim rules.is_sound(@job, @window, @nearest)

pub fn Step.new(
  take job: Site,
  window: Window,
  attempts: Attempts,
  priority: Priority,
  fit: search.Fit,
) -> Step {
  proved require rules.is_sound(job, window, fit.timetable)
  claim identical(result.job, old job) and result.window == window and result.priority == priority

  Step { job, window, attempts, priority, nearest: fit.timetable }
}

pub fn Step.unmarked(self) -> Step {
  claim result.is_unmarked(self)

  if @job.first is none { return self }
  job = @job.unmarked()
  Step.new(job, @window, @attempts, @priority, search.fit(job, @window, @attempts))
}

pub spec fn Step.is_unmarked(self, marked: Step) -> Bool {
  @job.pipes == marked.job.pipes
    and @job.zones == marked.job.zones
    and @job.first is none
    and @window == marked.window
}

// Whether `nearest` gives every zone all that it could get alone.
pub fn Step.fits(self) -> Bool { search.gives(@nearest, dispatch.goals(@job, @window)) }

// `served` has the runs of the more important zones, and none of them gets fewer minutes in the
// result. If the job has a mark, those runs have to leave room for the opening run.
pub fn Step.add_zones(self, served: [List<Run>]) -> List<List<Run>> {
  proved require served.size == @job.zones.size and rules.is_countable(served)
  claim never panics
  claim terminates
  claim rules.is_sound(@job, @window, result)

  if @fits() { return @nearest }
  sharing.share_out(@job, @window, @attempts, @priority, served, @nearest)
}
