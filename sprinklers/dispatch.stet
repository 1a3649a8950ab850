// Goes through the night a minute at a time, and gives the water to the zones that can least afford
// to wait. The marked zone's opening run comes before them all. The proofs don't otherwise depend
// on the order in which zones are offered water, so that's free to tune.

import ./layout as layouts { Layout }
import ./reasons
import ./rules {
  NightMinutes, Run, Window, feeds, is_running, is_safe, is_too_large, respects_zone, watered,
  withholds_nothing,
}
import ./site { Site, Watering, Zone }

part proofs/dispatch

type Progress { left: Int, runs: List<Run> = [] }

// How a zone is favored in one attempt. Once it has had its `target`, it only gets water that's
// left over. With a boost, it's treated as if it had that many fewer minutes to spare. In the
// minutes of its `kept` runs, it's offered water before anything but the opening run.
pub data Aim { target: NightMinutes, boost: Boost = 0, kept: List<Run> = [] }

// Boosts fade fast enough never to pass this.
pub type Boost = Int where 0 <= it <= 15_000

// The order in which zones are offered water. A run is only cut short for a zone that has run out
// of time, since every cut costs a soak pause.
type Urgency = kept | must_continue | must_start | running | waiting | past_target

type Readiness = may_continue | may_start

// Water that's left over only needs a rough order of shares.
const share_steps = 256

type Request { zone: Size, place: Int }

// Returns the minutes that each zone could get if it had the site to itself, up to its total.
pub fn goals(site: Site, window: Window) -> List<NightMinutes> {
  claim are_goals(site, window, result)

  layout = Layout.new(site)
  spare = layout.empty_pipes(site)
  site.zones.map(zone => {
    if layout.has_room(site, zone, spare) {
      min(zone.needs.total, zone.needs.most_in(window))
    } else {
      0
    }
  })
}

pub spec fn are_goals(site: Site, window: Window, goals: [NightMinutes]) -> Bool {
  goals.size == site.zones.size
    and every at, zone in site.zones { goals[at] == goal_of(site, window, zone) }
}

pub spec fn goal_of(site: Site, window: Window, zone: Zone) -> Int {
  claim 0 <= result <= min(zone.needs.total, window)

  if is_too_large(site, zone) { 0 } else { min(zone.needs.total, zone.needs.most_in(window)) }
}

pub fn dispatch(site: Site, window: Window, goals: [NightMinutes], aims: [Aim]) -> List<List<Run>> {
  proved require are_goals(site, window, goals) and aims.size == site.zones.size
  claim never panics
  claim rules.is_sound(site, window, result)
  claim every at, runs in result { watered(runs) <= goals[at] }

  layout = Layout.new(site)
  var progress = goals.map(left => Progress { left })
  for minute in 0..window {
    invariant is_on_course(site, minute, goals, progress)
    invariant withholds_nothing(site, minute, timetable_of(progress))
    invariant rules.has_opening_run(site, minute, timetable_of(progress))

    spec before = progress
    is_on = grant(site, layout, requests_at(site, window, minute, goals, progress, aims))
    water_zones(edit progress, is_on, minute)
    proof stays_on_course(site, minute, goals, before, progress, is_on)
    proof extends_opening_run(site, window, minute, goals, before, progress, is_on)
    proof still_withholds_nothing(site, window, minute, goals, before, progress, is_on)
  }

  progress.map(zone => zone.runs)
}

// Returns a request from each zone that may run in this minute, with the most urgent first.
fn requests_at(
  site: Site,
  window: Window,
  minute: Int,
  goals: [NightMinutes],
  progress: [Progress],
  aims: [Aim],
) -> List<Request> {
  proved require progress.size == site.zones.size and aims.size == site.zones.size
  proved require goals.size == site.zones.size and 0 <= minute < window
  proved require every at, zone in progress { 0 <= zone.left <= goals[at] }
  proved require if site.first is some(marked) and is_opening(site, progress, marked, minute) {
    minute < site.zones[marked].needs.total
  }

  claim are_distinct(site, result)
  claim every at, zone in site.zones {
    if progress[at].may_run(zone.needs, minute) {
      any request in result { request.zone == at }
    }
  }

  claim every request in result {
    progress[request.zone].may_run(site.zones[request.zone].needs, minute)
  }

  claim if site.first is some(marked) and is_opening(site, progress, marked, minute) {
    result.size > 0 and result[0].zone == marked
  }

  var requests = List<Request>()
  requests.reserve(site.zones.size)
  for at, zone in site.zones {
    invariant every request in requests { request.zone < at }

    readiness = progress[at].readiness(zone.needs, minute) else continue
    had = goals[at] - progress[at].left
    place = aims[at].place_in_line(zone, readiness, had, goals[at], minute, window)
    requests.push(Request { zone: at, place })
  }

  requests.sort_by_int(request => request.place)
  if site.first is some(marked) and minute < site.zones[marked].needs.opening_minutes(window) {
    move_to_front(edit requests, marked)
  }

  requests
}

fn move_to_front(edit requests: List<Request>, zone: Size) {
  turn = requests.find_where(request => request.zone == zone) else return
  moved = requests.remove(turn)
  requests.insert(0, moved)
}

// Returns a zone's place in line, once it has `had` some minutes. Of zones that are equally urgent,
// those with the least time to spare go first. Past their targets it's the most important, then
// those that are running, and then those with the smallest shares.
fn Aim.place_in_line(
  self,
  zone: Zone,
  readiness: Readiness,
  had: NightMinutes,
  goal: NightMinutes,
  minute: NightMinutes,
  window: Window,
) -> Int {
  proved require had < goal

  if @keeps(minute) { return Urgency.kept.place(0) }
  if had >= @target {
    // Each priority has two turns. Its running zones get the first, since a cut costs a soak pause.
    turn = zone.priority * 2 + if readiness is :may_continue { 0 } else { 1 }
    return Urgency.past_target.place(turn * share_steps + had * share_steps / goal)
  }

  slack = window - minute - zone.needs.span_of(@target - had)
  urgency: Urgency = match readiness {
    :may_continue => if slack < zone.needs.pause() { :must_continue } else { :running }
    :may_start => if slack <= 0 { :must_start } else { :waiting }
  }

  urgency.place(slack - @boost)
}

// One small number is much quicker to sort than a pair. No two ranks are as much as 2^15 apart,
// since a target always fits the window.
fn Urgency.place(self, rank: Int) -> Int { (Int(self) << 15) + rank }

fn Aim.keeps(self, minute: Int) -> Bool {
  @kept.get(@kept.partition_point(run => run.end <= minute)) is some(run) and run.start <= minute
}

// Grants each request in turn if its pipes still have room, and returns which zones are on.
fn grant(site: Site, layout: Layout, requests: [Request]) -> List<Bool> {
  proved require layout.describes(site) and are_distinct(site, requests)
  claim result.size == site.zones.size
  claim every at, pipe in site.pipes { flow_through(site, result, at) <= pipe.limit.units }
  claim every at, is_on in result {
    if is_on {
      any request in requests { request.zone == at }
    }
  }

  claim every request in requests { is_settled(site, result, request.zone) }
  claim if requests.size > 0 {
    result[requests[0].zone] or is_too_large(site, site.zones[requests[0].zone])
  }

  var is_on = List.filled(site.zones.size, false), spare = layout.empty_pipes(site)
  for turn, request in requests {
    invariant is_on.size == site.zones.size and is_spare(site, layout, is_on, spare)
    invariant every earlier in 0..turn { is_settled(site, is_on, requests[earlier].zone) }
    invariant every later in turn..requests.size { not is_on[requests[later].zone] }
    invariant if turn == 0 {
      every at, pipe in site.pipes { layout.spare_in(spare, at) == pipe.limit.units }
    } else {
      is_on[requests[0].zone] or is_too_large(site, site.zones[requests[0].zone])
    }

    zone = site.zones[request.zone]
    if layout.has_room(site, zone, spare) {
      proof turning_on_adds_flow(site, is_on, request.zone)
      layout.take_flow(site, zone, edit spare)
      is_on[request.zone] = true
    }
  }

  is_on
}

fn water_zones(edit progress: List<Progress>, is_on: [Bool], minute: Int) {
  proved require is_on.size == progress.size
  claim all_follow(old progress, progress, is_on, minute)

  for at in 0..progress.size {
    if is_on[at] { progress[at].water(minute) }
  }
}

// Returns none if the zone is finished, is soaking, or has reached the end of its longest run.
fn Progress.readiness(self, needs: Watering, minute: Int) -> Readiness? {
  claim (result is not none) == @may_run(needs, minute)

  if @left == 0 { return none }
  if @runs.last() is some(run) {
    if run.end == minute and run.end - run.start < needs.longest_run { return :may_continue }
    if minute - run.end < needs.pause() { return none }
  }

  :may_start
}

fn Progress.water(edit self, minute: Int) {
  claim @follows(old self, minute)

  @left -= 1
  if edit @runs.last() is some(run) and run.end == minute {
    run.end += 1
  } else {
    @runs.push(Run { start: minute, end: minute + 1 })
  }
}
