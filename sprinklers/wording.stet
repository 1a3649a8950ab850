// Puts a reason into words, with the numbers that a groundskeeper needs to check it.

import ./reasons { Crowd, Reason }
import ./rules { Window }
import ./site { Flow, Site, Zone }

// `details` has a line for each of the zones that crowd a pipe.
pub data Explanation { summary: Text, details: List<Text> = [] }

// The site and the window have to be those that the reason was found for.
pub fn explain(site: Site, window: Window, reason: Reason) -> Explanation {
  match reason {
    :pipe_too_small(at, pipe) => {
      zone = site.zones[at]
      flow = flow_text(zone.needs.flow)
      Explanation {
        summary: "Zone \"{zone.name}\" draws {flow}, but pipe {pipe_text(site, pipe)}.",
      }
    }
    :night_too_short(at) => Explanation { summary: span_text(site.zones[at], window) }
    :too_much_water(crowd) => {
      minutes = crowd.water_due(site, window).ceil_div(site.pipes[crowd.pipe].limit.units)
      explain_crowd(site, window, crowd, "this much water takes at least {minutes} min")
    }
    :too_many_turns(crowd, at_once) => {
      minutes = crowd.time_due(site, window).ceil_div(at_once)
      turns = "these zones run at most {at_once} at a time and take at least {minutes} min"
      explain_crowd(site, window, crowd, turns)
    }
  }
}

fn span_text(zone: Zone, window: Window) -> Text {
  needs = zone.needs
  pauses = needs.pauses_for(needs.total)
  var text = "Zone \"{zone.name}\" needs {needs.total} min of water"
  if pauses > 0 {
    text.add(" and {pauses.with_noun("pause", "pauses")} of {needs.pause()} min")
    text.add(", {needs.span_of(needs.total)} min in all")
  }

  "{text}, but the window is {window} min."
}

fn explain_crowd(site: Site, window: Window, crowd: Crowd, consequence: Str) -> Explanation {
  time_allowed = if crowd.deadline == window {
    "the window is {window} min"
  } else {
    "only the first {crowd.deadline} min will do, to leave time for later runs and pauses"
  }

  details = crowd.zones.map(at => {
    zone = site.zones[at]
    minutes = reasons.minutes_due(zone.needs, window, crowd.deadline)
    "\"{zone.name}\": {minutes} min at {flow_text(zone.needs.flow)}"
  })

  summary = "Pipe {pipe_text(site, crowd.pipe)}, so {consequence}, but {time_allowed}."
  Explanation { summary, details }
}

fn pipe_text(site: Site, pipe: Size) -> Text {
  "\"{site.pipes[pipe].name}\" carries at most {flow_text(site.pipes[pipe].limit)}"
}

fn flow_text(flow: Flow) -> Text { flow.text().without_trailing_zeros() }
