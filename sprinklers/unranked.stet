// Keeps priorities from spoiling a night that fits without them. The attempts at sharing may happen
// to water everything, and they depend on the priorities. So each step also looks for the full
// timetable that its job would get with none, and falls back on that if its own isn't full.
part of steps

// Whether every zone gets its total, and any marked zone its opening run.
pub fn Step.is_full(self, timetable: [List<Run>]) -> Bool {
  proved require timetable.size == @job.zones.size and rules.is_countable(timetable)
  claim result
    == (rules.is_complete(@job, timetable) and rules.has_opening_run(@job, @window, timetable))

  search.waters_all(@job, timetable) and search.opens(@job, @window, timetable)
}

// Returns `preferred` if it's full, and otherwise any full timetable that was found with the
// priorities left out. Every plan for a step has to ask this before it settles for less.
pub fn Step.full_timetable(self, preferred: [List<Run>]) -> List<List<Run>>? {
  proved require rules.is_sound_apart_from_mark(@job, @window, preferred)
  claim if result is some(full) {
    rules.is_sound(@job, @window, full) and rules.is_complete(@job, full)
  } else {
    not (rules.is_complete(@job, preferred) and rules.has_opening_run(@job, @window, preferred))
  }

  if @is_full(preferred) { copy preferred } else { @unranked }
}

// Makes just the attempts at sharing that the job would get with no priorities.
fn fit_unranked(
  job: Site,
  window: Window,
  attempts: Attempts,
  fit: search.Fit,
) -> List<List<Run>>? {
  proved require rules.is_sound(job, window, fit.timetable)
  claim never panics
  claim terminates
  claim if result is some(timetable) {
    rules.is_sound(job, window, timetable) and rules.is_complete(job, timetable)
  }

  is_undecided = fit.reasons.is_empty() and not search.waters_all(job, fit.timetable)
  if not is_undecided or job.priorities().size == 1 { return none }

  no_runs = List.filled(job.zones.size, List<Run>())
  unranked = job.unranked()
  proof rules.stays_sound(job, unranked, window, fit.timetable)
  timetable =
    sharing.share_out(unranked, window, attempts, default_priority, no_runs, fit.timetable)
  proof rules.stays_sound(unranked, job, window, timetable)
  if search.waters_all(job, timetable) { timetable } else { none }
}

// A marked job with no priorities could also get the timetable that it has with neither, if the
// marked zone happens to open that one. `job` is the marked job, and `without_mark` is its step.
fn reuse_unranked(job: Site, without_mark: Step) -> List<List<Run>>? {
  proved require identical(job.pipes, without_mark.job.pipes)
  proved require identical(job.zones, without_mark.job.zones)
  claim if result is some(timetable) {
    rules.is_sound(job, without_mark.window, timetable) and rules.is_complete(job, timetable)
  }

  timetable = try without_mark.unranked
  proof rules.stays_sound(without_mark.job, job, without_mark.window, timetable)
  if search.opens(job, without_mark.window, timetable) { timetable } else { none }
}
