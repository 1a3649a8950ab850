// Looks for reasons that a job is impossible. It may miss one, but can't give a false one, since
// `plan` tests each with `reasons.holds`.

import ./reasons { Crowd, Reason }
import ./rules { NightMinutes, Window }
import ./site { FlowUnits, Site, Zone }

// Returns the reasons about single zones, and then at most one about each pipe.
pub fn find_reasons(site: Site, window: Window) -> List<Reason> {
  claim never panics
  claim terminates

  var found = List<Reason>(), zones_below = List.filled(site.pipes.size, List<Size>())
  for at, zone in site.zones {
    invariant zones_below.size == site.pipes.size
    invariant every pipe, zones in zones_below { fit_alone(site, window, pipe, zones) }

    if zone.needs.total == 0 { continue }
    own_reasons = zone_reasons(site, window, at)
    found.extend(own_reasons)

    // A zone that's impossible by itself would make every pipe above it look too small as well.
    if own_reasons.is_empty() {
      for pipe in site.route(zone) {
        invariant zones_below.size == site.pipes.size
        invariant every each, zones in zones_below { fit_alone(site, window, each, zones) }

        zones_below[pipe].push(at)
      }
    }
  }

  for pipe, zones in zones_below {
    if pipe_reason(site, window, pipe, zones) is some(reason) { found.push(reason) }
  }

  found
}

// None of the zones needs more flow than the pipe has, or more minutes than the window has.
spec fn fit_alone(site: Site, window: Window, pipe: Int, zones: [Size]) -> Bool {
  0 <= pipe < site.pipes.size and every at in zones {
    site.zones.get(at) is some(zone)
      and zone.needs.flow <= site.pipes[pipe].limit
      and zone.needs.total <= window
  }
}

fn zone_reasons(site: Site, window: Window, at: Size) -> List<Reason> {
  proved require at < site.zones.size

  zone = site.zones[at]
  pipe = narrowest_pipe(site, zone)
  var found = List<Reason>()
  if zone.needs.flow > site.pipes[pipe].limit { found.push(:pipe_too_small(at, pipe)) }
  if zone.needs.span_of(zone.needs.total) > window { found.push(:night_too_short(at)) }
  found
}

fn narrowest_pipe(site: Site, zone: Zone) -> Size {
  proved require zone.pipe < site.pipes.size

  site.route(zone).min_by(pipe => site.pipes[pipe].limit) else panic("a route has a pipe")
}

// Tries the latest deadlines first, since a reason about the whole night is the easiest to follow.
fn pipe_reason(site: Site, window: Window, pipe: Size, zones: [Size]) -> Reason? {
  proved require fit_alone(site, window, pipe, zones)

  limit = site.pipes[pipe].limit.units
  var demands = zones.map(zone => Demand { zone, flow: site.zones[zone].needs.flow.units })
  demands.sort_by(demand => -demand.flow)
  for deadline in reverse 1..=window {
    invariant every demand in demands {
      demand.zone < site.zones.size
        and demand.flow <= limit
        and site.zones[demand.zone].needs.total <= window
    }

    for edit demand in demands {
      demand.minutes = reasons.minutes_due(site.zones[demand.zone].needs, window, deadline)
    }

    demands.retain(demand => demand.minutes > 0)
    if demands.sum(demand => i128(demand.flow)) <= limit { break }
    if demands.sum(demand => i128(demand.flow) * demand.minutes) > limit * deadline {
      return :too_much_water(crowd_of(pipe, demands, deadline))
    }

    if worst_queue(demands, limit) is some(queue) and queue.minutes > deadline {
      return :too_many_turns(crowd_of(pipe, demands[..queue.size], deadline), queue.at_once)
    }
  }

  none
}

// The minutes that a zone has to get by some deadline, and its flow in thousandths.
type Demand { zone: Size, flow: FlowUnits, minutes: NightMinutes = 0 }

// The first `size` demands fit only `at_once` at a time, and so take at least `minutes`.
type Queue { size: Size, at_once: Size, minutes: Int }

// The demands have the largest flow first, and each fits the pipe by itself. A small zone can make
// the bound weaker by fitting beside the others, so this tries leaving out each number of them.
fn worst_queue(demands: [Demand], limit: FlowUnits) -> Queue? {
  proved require every demand in demands { demand.flow <= limit }
  claim if result is some(queue) { queue.size <= demands.size }

  var worst: Queue? = none, total_minutes = 0
  var first_fitting = 0, fitting_flow = 0
  for at, demand in demands {
    invariant 0 <= total_minutes <= at * rules.longest_window
    invariant 0 <= first_fitting <= at and fitting_flow <= limit
    invariant fitting_flow == demands[first_fitting..at].sum(each => each.flow)

    total_minutes += demand.minutes

    // The most that fit at once are the smallest so far, which are those from `first_fitting` on.
    fitting_flow += demand.flow
    while fitting_flow > limit {
      invariant 0 <= first_fitting <= at
      invariant fitting_flow == demands[first_fitting..at + 1].sum(each => each.flow)

      fitting_flow -= demands[first_fitting].flow
      first_fitting += 1
    }

    at_once = at + 1 - first_fitting
    minutes = total_minutes.ceil_div(at_once)
    if first_fitting > 0 and minutes > (worst?.minutes else 0) {
      worst = Queue { size: at + 1, at_once, minutes }
    }
  }

  worst
}

fn crowd_of(pipe: Size, demands: [Demand], deadline: Window) -> Crowd {
  Crowd { pipe, zones: demands.map(demand => demand.zone).sorted(), deadline }
}
