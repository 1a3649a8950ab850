// Why a zone can't get more than its pipes, its longest run and its pauses allow.
part of reasons

// A zone that overloads a pipe by itself has no runs in a safe timetable.
proof fn never_runs(site: Site, window: Int, timetable: [List<Run>], zone: Int, pipe: Int) {
  require is_safe(site, window, timetable), 0 <= zone < site.zones.size, 0 <= pipe
  require feeds(site.pipes, pipe, site.zones[zone].pipe)
  require site.zones[zone].needs.flow > site.pipes[pipe].limit
  claim timetable[zone].size == 0

  if timetable[zone].first() is some(run) {
    prove rules.is_running(timetable[zone], run.start)
    prove rules.respects_pipes(site, timetable, run.start)
    prove range_list(0, site.zones.size)[zone] == zone
    prove rules.draw(site, timetable, pipe, run.start, zone)
      <= rules.load(site, timetable, pipe, run.start)
  }
}

// `Watering.most_in`, a cycle at a time, which suits induction.
spec fn capacity(needs: Watering, minutes: Int) -> Int {
  claim result >= 0
  decreases minutes

  if minutes <= 0 { return 0 }
  min(minutes, needs.longest_run) + capacity(needs, minutes - needs.longest_run - needs.pause())
}

proof fn capacity_is_most_in(needs: Watering, minutes: Int) {
  require 0 <= minutes <= 1_000_000
  claim capacity(needs, minutes) == needs.most_in(minutes)
  decreases minutes

  spec cycle = needs.longest_run + needs.pause()
  if minutes >= cycle {
    capacity_is_most_in(needs, minutes - cycle)
    prove minutes / cycle == (minutes - cycle) / cycle + 1
    prove minutes % cycle == (minutes - cycle) % cycle
  }
}

// A stretch of time with room for one more pause and run has at least that run's worth more in it.
proof fn capacity_grows(needs: Watering, shorter: Int, longer: Int, run: Int) {
  require 0 <= run <= needs.longest_run,
    run <= max(longer, 0),
    shorter + needs.pause() + run <= longer
  claim capacity(needs, shorter) + run <= capacity(needs, longer)
  decreases shorter

  spec cycle = needs.longest_run + needs.pause()
  if shorter > 0 {
    capacity_grows(needs, shorter - cycle, longer - cycle, max(0, min(run, longer - cycle)))
  }
}

spec fn watered_from(runs: [Run], minute: Int) -> Int {
  runs.sum(run => max(0, run.end - max(run.start, minute)))
}

// The runs are no longer than the zone allows, have their pauses, and are over by `end`.
spec fn is_spaced(needs: Watering, runs: [Run], end: Int) -> Bool {
  decreases runs.size

  last = runs.last() else return true
  last.end <= end
    and last.end - last.start <= needs.longest_run
    and is_spaced(needs, runs[..runs.size - 1], last.start - needs.pause())
}

proof fn safe_runs_are_spaced(needs: Watering, runs: [Run], end: Int) {
  require every run in runs { run.end - run.start <= needs.longest_run }
  require every at in 1..runs.size { rules.has_soaked(needs, runs[at - 1], runs[at]) }
  require if runs.last() is some(last) { last.end <= end }
  claim is_spaced(needs, runs, end)
  decreases runs.size

  if runs.last() is some(last) {
    safe_runs_are_spaced(needs, runs[..runs.size - 1], last.start - needs.pause())
  }
}

proof fn spaced_runs_fit_capacity(needs: Watering, runs: [Run], end: Int, minute: Int) {
  require is_spaced(needs, runs, end)
  claim watered_from(runs, minute) <= capacity(needs, end - minute)
  decreases runs.size

  if runs.last() is some(last) {
    spec earlier = runs[..runs.size - 1]
    spec share = max(0, last.end - max(last.start, minute))
    spaced_runs_fit_capacity(needs, earlier, last.start - needs.pause(), minute)
    prove watered_from(runs, minute) == watered_from(earlier, minute) + share
    if share > 0 {
      capacity_grows(needs, last.start - needs.pause() - minute, end - minute, share)
    }
  }
}

// However a zone's runs are placed, it gets no more than `most_in` in the rest of the night.
proof fn rest_is_limited(needs: Watering, window: Int, runs: [Run], minute: Int) {
  require respects_zone(needs, window, runs), 0 <= minute <= window <= 1_000_000
  claim watered_from(runs, minute) <= needs.most_in(window - minute)
  claim watered_from(runs, 0) == watered(runs)

  safe_runs_are_spaced(needs, runs, window)
  spaced_runs_fit_capacity(needs, runs, window, minute)
  capacity_is_most_in(needs, window - minute)
}

// A zone that's free to run for another minute hasn't yet had the most that the night allows.
pub proof fn idle_zone_could_get_more(needs: Watering, window: Window, runs: [Run], minute: Int) {
  require 0 <= minute < window,
    respects_zone(needs, minute, runs),
    rules.is_idle(needs, runs, minute)
  claim watered(runs) < needs.most_in(window)

  capacity_is_most_in(needs, window)
  rest_is_limited(needs, minute, runs, 0)
  if runs.last() is some(last) {
    safe_runs_are_spaced(needs, runs, last.end)
    if last.end == minute {
      spaced_runs_fit_capacity(needs, runs[..runs.size - 1], last.start - needs.pause(), 0)
      capacity_grows(needs, last.start - needs.pause(), window, last.end - last.start + 1)
    } else {
      spaced_runs_fit_capacity(needs, runs, last.end, 0)
      capacity_grows(needs, last.end, window, 1)
    }
  }
}
