// What's fair. A zone's share is the minutes that it gets, divided by its goal, which is the most
// that it could get with the site to itself.

import ./rules { NightMinutes }
import ./site { Priority, Site }

// The share of a zone that gets its goal. This is fine enough that no two different fractions of a
// day's minutes are rounded to the same number.
pub const whole = 1 << 22

pub fn share(minutes: NightMinutes, goal: NightMinutes) -> Int {
  proved require goal > 0

  minutes * whole / goal
}

// Lists the shares, by priority and then with the smallest first. Of two timetables for a site, the
// fairer has the greater list. A zone that could get nothing has no share.
pub fn standing(
  site: Site,
  goals: [NightMinutes],
  minutes: [NightMinutes],
) -> List<(Priority, Int)> {
  proved require goals.size == site.zones.size and minutes.size == site.zones.size

  var shares = List<(Priority, Int)>()
  for at, zone in site.zones {
    if goals[at] > 0 { shares.push((zone.priority, share(minutes[at], goals[at]))) }
  }

  shares.sort()
  shares
}
