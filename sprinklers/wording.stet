// Puts a reason into words, with the numbers that a groundskeeper needs to check it.

import ./reasons { Reason }
import ./rules { Window }
import ./site { Flow, Site }

// The site and the window have to be those that the reason was found for.
pub fn explain(site: Site, window: Window, reason: Reason) -> Text {
  match reason {
    :pipe_too_small(at, pipe) => {
      zone = site.zones[at]
      "Zone \"{zone.name}\" draws {flow_text(zone.needs.flow)}, but {pipe_text(site, pipe)}."
    }
    :night_too_short(at) => {
      (name, needs) = (site.zones[at].name, site.zones[at].needs)
      pauses = needs.pauses_for(needs.total)
      var text = "Zone \"{name}\" needs {needs.total} min of water"
      if pauses > 0 {
        text.add(" and {pauses.with_noun("pause", "pauses")} of {needs.pause()} min")
        text.add(", {needs.span_of(needs.total)} min in all")
      }

      "{text}, but the window is {window} min."
    }
  }
}

fn pipe_text(site: Site, pipe: Size) -> Text {
  "pipe \"{site.pipes[pipe].name}\" carries at most {flow_text(site.pipes[pipe].limit)}"
}

fn flow_text(flow: Flow) -> Text { flow.text().without_trailing_zeros() }
