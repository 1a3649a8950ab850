// Puts a reason into words, with the numbers that a groundskeeper needs to check it.

import ./reasons { Crowd, Reason }
import ./rules { Window }
import ./site { Flow, Site, Zone }

// `details` has a line for each of the zones that crowd a pipe.
pub data Explanation { summary: Text, details: List<Text> = [] }

pub data FalseReason {}

pub FalseReason is Shown {
  fn text(self) -> Text { "the reason doesn't hold for this site and window" }
}

pub fn explain(site: Site, window: Window, reason: Reason) -> Explanation fails FalseReason {
  claim succeeds == reasons.holds(site, window, reason)
  claim if succeeds { reasons.is_impossible(site, window) }

  if not reasons.holds(site, window, reason) { fail FalseReason {} }
  match reason {
    :pipe_too_small(at, pipe) => {
      zone = site.zones[at]
      flow = flow_text(zone.needs.flow)
      Explanation {
        summary: "Zone \"{zone.name}\" draws {flow}, but pipe {pipe_text(site, pipe)}.",
      }
    }
    :night_too_short(at) => Explanation { summary: span_text(site.zones[at], window) }
    :too_much_water(crowd) => {
      explain_crowd(site, window, crowd, water_text(site, window, crowd))
    }
    :too_many_turns(crowd, at_once) => {
      explain_crowd(site, window, crowd, turns_text(site, window, crowd, at_once))
    }
  }
}

fn span_text(zone: Zone, window: Window) -> Text {
  needs = zone.needs
  pauses = needs.pauses_for(needs.total)
  var text = "Zone \"{zone.name}\" needs {needs.total} min of water"
  if pauses > 0 {
    text.add(" and {pauses.with_noun("pause", "pauses")} of {needs.pause()} min")
    text.add(", {needs.span_of(needs.total)} min in all")
  }

  "{text}, but the window is {window} min."
}

fn water_text(site: Site, window: Window, crowd: Crowd) -> Text {
  proved require crowd.is_within(site, window)

  limit = site.pipes[crowd.pipe].limit.units
  if limit == 0 { return none_can_run }
  minutes = minutes_needed(crowd.water_due(site, window), limit)
  "this much water takes at least {minutes} min, but {deadline_text(window, crowd.deadline)}"
}

fn turns_text(site: Site, window: Window, crowd: Crowd, at_once: Size) -> Text {
  proved require crowd.is_within(site, window)

  if at_once == 0 { return none_can_run }
  minutes = minutes_needed(crowd.time_due(site, window), at_once)
  "these zones run at most {at_once} at a time and take at least {minutes} min, "
    + "but {deadline_text(window, crowd.deadline)}"
}

// Returns the fewest whole minutes that are enough for the amount.
fn minutes_needed(amount: i128, per_minute: Int) -> i128 {
  require amount > 0, per_minute > 0
  claim (result - 1) * per_minute < amount <= result * per_minute

  (amount - 1) / per_minute + 1
}

// `plan` blames such zones one by one, but a caller's own reason may put them in a crowd.
const none_can_run = "none of these zones can run"

fn deadline_text(window: Window, deadline: Window) -> Text {
  if deadline == window { return "the window is {window} min" }
  "only the first {deadline} min will do, to leave time for later runs and pauses"
}

fn explain_crowd(site: Site, window: Window, crowd: Crowd, consequence: Str) -> Explanation {
  details = crowd.zones.map(at => {
    zone = site.zones[at]
    minutes = reasons.minutes_due(zone.needs, window, crowd.deadline)
    "\"{zone.name}\": {minutes} min at {flow_text(zone.needs.flow)}"
  })

  Explanation { summary: "Pipe {pipe_text(site, crowd.pipe)}, so {consequence}.", details }
}

fn pipe_text(site: Site, pipe: Size) -> Text {
  "\"{site.pipes[pipe].name}\" carries at most {flow_text(site.pipes[pipe].limit)}"
}

fn flow_text(flow: Flow) -> Text { flow.text().without_trailing_zeros() }
