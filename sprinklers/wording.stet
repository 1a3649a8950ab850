// Puts a reason into words, with the numbers that a groundskeeper needs to check it.

import ./reasons { Crowd, Reason }
import ./rules { Window }
import ./site { Flow, Site }

// The site and the window have to be those that the reason was found for.
pub fn explain(site: Site, window: Window, reason: Reason) -> Text {
  match reason {
    :pipe_too_small(at, pipe) => {
      zone = site.zones[at]
      "Zone \"{zone.name}\" draws {flow_text(zone.needs.flow)}, but {pipe_text(site, pipe)}."
    }
    :night_too_short(at) => {
      (name, needs) = (site.zones[at].name, site.zones[at].needs)
      pauses = needs.pauses_for(needs.total)
      var text = "Zone \"{name}\" needs {needs.total} min of water"
      if pauses > 0 {
        text.add(" and {pauses.with_noun("pause", "pauses")} of {needs.pause()} min")
        text.add(", {needs.span_of(needs.total)} min in all")
      }

      "{text}, but the window is {window} min."
    }
    :too_much_water(crowd) => {
      minutes = crowd.water_due(site, window).ceil_div(site.pipes[crowd.pipe].limit.units)
      "{crowd_text(site, window, crowd)} As {pipe_text(site, crowd.pipe)}, "
        + "that much water takes at least {minutes} min."
    }
    :too_many_turns(crowd, at_once) => {
      minutes = crowd.time_due(site, window).ceil_div(at_once)
      "{crowd_text(site, window, crowd)} As {pipe_text(site, crowd.pipe)}, "
        + "only {at_once} of them can run at a time, which takes at least {minutes} min."
    }
  }
}

fn crowd_text(site: Site, window: Window, crowd: Crowd) -> Text {
  shares = crowd.zones.map(at => {
    zone = site.zones[at]
    minutes = reasons.minutes_due(zone.needs, window, crowd.deadline)
    "\"{zone.name}\" needs {minutes} min at {flow_text(zone.needs.flow)}"
  })

  when = if crowd.deadline == window {
    "In the window of {window} min"
  } else {
    "In the first {crowd.deadline} min, to leave time for later runs and pauses"
  }

  "{when}, {shares.join(", ")}."
}

fn pipe_text(site: Site, pipe: Size) -> Text {
  "pipe \"{site.pipes[pipe].name}\" carries at most {flow_text(site.pipes[pipe].limit)}"
}

fn flow_text(flow: Flow) -> Text { flow.text().without_trailing_zeros() }
