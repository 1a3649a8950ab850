// Goes through the night a minute at a time, and gives the water to the zones that can least afford
// to wait. Nothing here is trusted: `plan` checks the timetable before it returns it.

import ./rules { Run, Window }
import ./site { Site, Watering, Zone }

type Progress { left: Int, runs: List<Run> = [] }

// The order in which zones are offered water. A run is only cut short for a zone that has run out
// of time, since every cut costs a soak pause.
type Urgency = must_continue | must_start | running | waiting

type Request { zone: Size, urgency: Urgency, slack: Int }

pub fn dispatch(site: Site, window: Window) -> List<List<Run>> {
  var progress = site.zones.map(zone => Progress { left: goal(zone.needs, window) })
  for minute in 0..window {
    var requests = List<Request>()
    for at, zone in site.zones {
      urgency = progress[at].urgency(zone.needs, minute, window) else continue
      slack = window - minute - zone.needs.span_of(progress[at].left)
      requests.push(Request { zone: at, urgency, slack })
    }

    requests.sort_by(request => (Int(request.urgency), request.slack))
    var spare = site.pipes.map(pipe => pipe.limit.units)
    for request in requests {
      if take_flow(site, site.zones[request.zone], edit spare) {
        progress[request.zone].water(minute)
      }
    }
  }

  progress.map(zone => zone.runs)
}

// A zone that can't finish even by itself aims for as much as it could get.
fn goal(needs: Watering, window: Window) -> Int { min(needs.total, needs.most_in(window)) }

// Returns none if the zone is finished, is soaking, or has reached the end of its longest run.
fn Progress.urgency(self, needs: Watering, minute: Int, window: Window) -> Urgency? {
  if @left == 0 { return none }
  slack = window - minute - needs.span_of(@left)
  if @runs.last() is some(run) {
    if run.end == minute and run.end - run.start < needs.longest_run {
      return if slack < needs.pause() { :must_continue } else { :running }
    }

    if minute - run.end < needs.pause() { return none }
  }

  if slack <= 0 { :must_start } else { :waiting }
}

fn Progress.water(edit self, minute: Int) {
  @left -= 1
  if edit @runs.last() is some(run) and run.end == minute {
    run.end += 1
  } else {
    @runs.push(Run { start: minute, end: minute + 1 })
  }
}

// Takes the zone's flow from every pipe up to the supply, or from none if one of them is too full.
fn take_flow(site: Site, zone: Zone, edit spare: List<Int>) -> Bool {
  flow = zone.needs.flow.units
  var next: Size? = zone.pipe
  while next is some(pipe) {
    if spare[pipe] < flow { return false }
    next = site.pipes[pipe].parent
  }

  next = zone.pipe
  while next is some(pipe) {
    spare[pipe] -= flow
    next = site.pipes[pipe].parent
  }

  true
}
