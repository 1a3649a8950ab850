// Goes through the night a minute at a time, and gives the water to the zones that can least afford
// to wait. Nothing here is trusted: `plan` checks the timetable before it returns it.

import ./rules { Run, Window }
import ./site { Site, Watering, Zone }

type Progress { left: Int, runs: List<Run> = [] }

// The order in which zones are offered water. A run is only cut short for a zone that has run out
// of time, since every cut costs a soak pause.
type Urgency = must_continue | must_start | running | waiting

type Request { zone: Size, urgency: Urgency, slack: Int }

// Returns the minutes that each zone could get if it had the site to itself, up to its total.
pub fn goals(site: Site, window: Window) -> List<Int> {
  spare = empty_pipes(site)
  site.zones.map(zone => {
    if has_room(site, zone, spare) { min(zone.needs.total, zone.needs.most_in(window)) } else { 0 }
  })
}

// A zone with a boost is treated as if it had that many fewer minutes to spare.
pub fn dispatch(site: Site, window: Window, goals: [Int], boosts: [Int]) -> List<List<Run>> {
  var progress = goals.map(left => Progress { left })
  for minute in 0..window {
    var requests = List<Request>()
    for at, zone in site.zones {
      urgency = progress[at].urgency(zone.needs, minute, window) else continue
      slack = window - minute - zone.needs.span_of(progress[at].left)
      requests.push(Request { zone: at, urgency, slack: slack - boosts[at] })
    }

    requests.sort_by(request => (Int(request.urgency), request.slack))
    var spare = empty_pipes(site)
    for request in requests {
      zone = site.zones[request.zone]
      if has_room(site, zone, spare) {
        take_flow(site, zone, edit spare)
        progress[request.zone].water(minute)
      }
    }
  }

  progress.map(zone => zone.runs)
}

// Returns none if the zone is finished, is soaking, or has reached the end of its longest run.
fn Progress.urgency(self, needs: Watering, minute: Int, window: Window) -> Urgency? {
  if @left == 0 { return none }
  slack = window - minute - needs.span_of(@left)
  if @runs.last() is some(run) {
    if run.end == minute and run.end - run.start < needs.longest_run {
      return if slack < needs.pause() { :must_continue } else { :running }
    }

    if minute - run.end < needs.pause() { return none }
  }

  if slack <= 0 { :must_start } else { :waiting }
}

fn Progress.water(edit self, minute: Int) {
  @left -= 1
  if edit @runs.last() is some(run) and run.end == minute {
    run.end += 1
  } else {
    @runs.push(Run { start: minute, end: minute + 1 })
  }
}

// Returns the flow that each pipe has to spare when nothing is running, in thousandths.
fn empty_pipes(site: Site) -> List<Int> { site.pipes.map(pipe => pipe.limit.units) }

fn has_room(site: Site, zone: Zone, spare: [Int]) -> Bool {
  var next: Size? = zone.pipe
  while next is some(pipe) {
    if spare[pipe] < zone.needs.flow.units { return false }
    next = site.pipes[pipe].parent
  }

  true
}

fn take_flow(site: Site, zone: Zone, edit spare: List<Int>) {
  var next: Size? = zone.pipe
  while next is some(pipe) {
    spare[pipe] -= zone.needs.flow.units
    next = site.pipes[pipe].parent
  }
}
