// Tries the night several times, and favors the zones that the earlier tries left short.

import random
import ./diagnosis
import ./dispatch { Aim }
import ./reasons { Reason }
import ./rules { NightMinutes, Run, Window }
import ./site { Site }

pub type Attempts = Int where it >= 1

// These are in minutes, and were tuned on tightly packed nights like those in search.tests.
const boost_when_short = 20
const jitter = 20

// The nearest that the planner came to watering everything. `reasons` haven't been checked yet.
pub data Fit { timetable: List<List<Run>>, reasons: List<Reason> }

// Tries to water every zone in full. Priorities play no part in this, so they can't change the
// timetable of a night that it fits. If it falls short, sharing may still fit the night, and that
// timetable does depend on them.
pub fn fit(site: Site, window: Window, attempts: Attempts) -> Fit {
  claim never panics
  claim terminates
  claim rules.is_sound(site, window, result.timetable)

  // On a long mainline, looking for reasons takes far longer than an attempt does.
  first_attempt = best_timetable(site, window, attempts: 1)
  if waters_all(site, first_attempt) { return Fit { timetable: first_attempt, reasons: [] } }

  found = diagnosis.find_reasons(site, window)
  timetable = if is_overcrowded(found) {
    first_attempt
  } else {
    best_timetable(site, window, attempts)
  }

  Fit { timetable, reasons: found }
}

// With a pipe that's known to be overcrowded, no attempt can end the search. A zone that's
// impossible by itself only aims for what it could get alone, so an attempt may still meet every
// goal.
fn is_overcrowded(found: [Reason]) -> Bool {
  found.any(reason => reason is :too_much_water(_) | :too_many_turns(_, _))
}

pub fn waters_all(site: Site, timetable: [List<Run>]) -> Bool {
  proved require rules.is_countable(timetable) and timetable.size == site.zones.size
  claim result == rules.is_complete(site, timetable)

  gives(timetable, site.zones.map(zone => zone.needs.total))
}

// Whether the marked zone has its whole opening run. That's true too if no zone that can run is
// marked.
pub fn opens(site: Site, window: Window, timetable: [List<Run>]) -> Bool {
  proved require timetable.size == site.zones.size
  claim result == rules.has_opening_run(site, window, timetable)

  marked = site.first else return true
  end = site.zones[marked].needs.opening_minutes(window)
  (timetable[marked].first() is some(run) and run.start == 0 and run.end == end)
    or dispatch.goals(site, window)[marked] == 0
}

// Whether each zone gets at least that many minutes.
pub fn gives(timetable: [List<Run>], minutes: [Int]) -> Bool {
  proved require rules.is_countable(timetable) and minutes.size == timetable.size
  claim result == every at, runs in timetable { rules.watered(runs) >= minutes[at] }

  for at, runs in timetable {
    if rules.minutes_watered(runs) < minutes[at] { return false }
  }

  true
}

// Returns the timetable that misses the fewest minutes.
fn best_timetable(site: Site, window: Window, attempts: Attempts) -> List<List<Run>> {
  claim never panics
  claim terminates
  claim rules.is_sound(site, window, result)

  goals = dispatch.goals(site, window)
  var aims = goals.map(target => Aim { target }), rng = random.new(1)
  var best = List<List<Run>>(), fewest_missing = Int.max_value()
  for attempt in 0..attempts {
    invariant aims.size == site.zones.size
    invariant if attempt == 0 {
      fewest_missing == Int.max_value()
    } else {
      rules.is_sound(site, window, best)
    }

    timetable = dispatch.dispatch(site, window, goals, aims)
    missing = List.filled_by(goals.size, at => goals[at] - rules.minutes_watered(timetable[at]))
    prove every minutes in missing { 0 <= minutes <= window }
    if missing.sum() < fewest_missing { (best, fewest_missing) = (timetable, missing.sum()) }
    if fewest_missing == 0 { break }

    for at, minutes in missing { update_boost(edit aims[at], minutes, edit rng) }
  }

  best
}

// Old boosts fade, and the jitter keeps the search from going round the same few orders.
pub fn update_boost(edit aim: Aim, missing: NightMinutes, edit rng: random.Rng) {
  aim.boost = aim.boost * 9 / 10 + rng.below(jitter)
  if missing > 0 { aim.boost += missing + boost_when_short }
}
