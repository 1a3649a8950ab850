// Looks for reasons that a job is impossible. It may miss one, but can't give a false one, since
// `plan` tests each with `reasons.holds`.

import ./reasons { Crowd, Reason }
import ./rules { Window }
import ./site { Site, Zone }

// Returns the reasons about single zones, and then at most one about each pipe.
pub fn find_reasons(site: Site, window: Window) -> List<Reason> {
  var found = List<Reason>(), zones_below = List.filled(site.pipes.size, List<Size>())
  for at, zone in site.zones {
    if zone.needs.total == 0 { continue }
    own_reasons = zone_reasons(site, window, at)
    found.extend(own_reasons)

    // A zone that's impossible by itself would make every pipe above it look too small as well.
    if own_reasons.is_empty() {
      for pipe in site.route(zone) { zones_below[pipe].push(at) }
    }
  }

  for pipe, zones in zones_below {
    if pipe_reason(site, window, pipe, zones) is some(reason) { found.push(reason) }
  }

  found
}

fn zone_reasons(site: Site, window: Window, at: Size) -> List<Reason> {
  zone = site.zones[at]
  pipe = narrowest_pipe(site, zone)
  var found = List<Reason>()
  if zone.needs.flow > site.pipes[pipe].limit { found.push(:pipe_too_small(at, pipe)) }
  if zone.needs.span_of(zone.needs.total) > window { found.push(:night_too_short(at)) }
  found
}

fn narrowest_pipe(site: Site, zone: Zone) -> Size {
  site.route(zone).min_by(pipe => site.pipes[pipe].limit) else panic("a route has a pipe")
}

// Tries the latest deadlines first, since a reason about the whole night is the easiest to follow.
fn pipe_reason(site: Site, window: Window, pipe: Size, zones: [Size]) -> Reason? {
  limit = site.pipes[pipe].limit
  var crowd = Crowd { pipe, zones: copy zones, deadline: window }
  for deadline in reverse 1..=window {
    crowd.deadline = deadline
    crowd.zones.retain(at => reasons.minutes_due(site.zones[at].needs, window, deadline) > 0)
    if crowd.zones.sum(at => site.zones[at].needs.flow.units) <= limit.units { break }
    if crowd.water_due(site, window) > limit.units * deadline { return :too_much_water(crowd) }
  }

  none
}
