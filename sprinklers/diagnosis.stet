// Looks for reasons that a job is impossible. It may miss one, but can't give a false one, since
// `plan` tests each with `reasons.holds`.

import ./reasons { Reason }
import ./rules { Window }
import ./site { Site, Zone }

pub fn find_reasons(site: Site, window: Window) -> List<Reason> {
  var found = List<Reason>()
  for at, zone in site.zones {
    if zone.needs.total == 0 { continue }
    pipe = narrowest_pipe(site, zone)
    if zone.needs.flow > site.pipes[pipe].limit { found.push(:pipe_too_small(at, pipe)) }
    if zone.needs.span_of(zone.needs.total) > window { found.push(:night_too_short(at)) }
  }

  found
}

fn narrowest_pipe(site: Site, zone: Zone) -> Size {
  site.route(zone).min_by(pipe => site.pipes[pipe].limit) else panic("a route has a pipe")
}
