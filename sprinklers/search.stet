// Tries the night several times, and favors the zones that the earlier tries left short.

import random
import ./dispatch
import ./rules { Run, Window }
import ./site { Site }

pub type Attempts = Int where it >= 1

// These are in minutes, and were tuned on tightly packed nights like those in search.tests.
const boost_when_short = 20
const jitter = 20

// Returns the timetable that misses the fewest minutes.
pub fn best_timetable(site: Site, window: Window, attempts: Attempts) -> List<List<Run>> {
  claim never panics
  claim terminates
  claim rules.is_safe(site, window, result)
  claim rules.withholds_nothing(site, window, result)

  goals = dispatch.goals(site, window)
  var boosts = List.filled(site.zones.size, 0), rng = random.new(1)
  var best = List<List<Run>>(), fewest_missing = Int.max_value()
  for attempt in 0..attempts {
    invariant dispatch.are_boosts(site, boosts)
    invariant if attempt == 0 {
      fewest_missing == Int.max_value()
    } else {
      rules.is_safe(site, window, best) and rules.withholds_nothing(site, window, best)
    }

    timetable = dispatch.dispatch(site, window, goals, boosts)
    missing = List.filled_by(goals.size, at => goals[at] - rules.minutes_watered(timetable[at]))
    prove every minutes in missing { 0 <= minutes <= window }
    if missing.sum() < fewest_missing { (best, fewest_missing) = (timetable, missing.sum()) }
    if fewest_missing == 0 { break }

    // Old boosts fade, and the jitter keeps the search from going round the same few orders.
    for at, minutes in missing {
      invariant dispatch.are_boosts(site, boosts)

      boosts[at] = boosts[at] * 9 / 10 + rng.below(jitter)
      if minutes > 0 { boosts[at] += minutes + boost_when_short }
    }
  }

  best
}
