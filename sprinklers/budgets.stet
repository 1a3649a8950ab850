// Works out fair targets for the zones, from a budget of water for each pipe. A budget starts as
// all that the pipe could carry in the night. Runs never pack that well, so each attempt at the
// targets corrects it.

import random
import ./reasons
import ./rules { NightMinutes, Run, Window }
import ./shares
import ./site { FlowUnits, Site, Watering }

// The minutes that a zone is to get. If it's settled, they aren't trimmed to fit a budget. Nor
// are those of its `opening` run.
pub data Portion {
  flow: FlowUnits,
  goal: NightMinutes,
  minutes: NightMinutes,
  is_settled: Bool,
  opening: NightMinutes = 0,
}

// `zones` are all those that the pipe feeds.
pub type Budget { zones: List<Size>, limit: FlowUnits, water: Water }

// In thousandths of a flow, times minutes.
type Water = Int where 0 <= it <= 1_000_000_000 * rules.longest_window

// There are more levels than a night has minutes, so the next level gives a zone at most one more.
const levels = 2048

type Level = Int where 0 <= it <= levels

pub spec fn describe(budgets: [Budget], site: Site) -> Bool {
  every pipe, budget in budgets { budget.is_for(site, pipe) }
}

spec fn Budget.is_for(self, site: Site, pipe: Size) -> Bool {
  reasons.share_pipe(site, pipe, @zones) and @limit == site.pipes[pipe].limit.units
}

pub spec fn Budget.is_within(self, size: Int) -> Bool {
  every at in @zones { at < size }
}

// Returns a budget for each of the site's pipes.
pub fn full_budgets(site: Site, window: Window) -> List<Budget> {
  claim describe(result, site)

  var budgets = site.pipes.map(pipe => {
    Budget { zones: [], limit: pipe.limit.units, water: pipe.limit.units * window }
  })

  for at, zone in site.zones {
    invariant budgets.size == site.pipes.size and describe(budgets, site)
    invariant every budget in budgets { budget.is_within(at) }

    route = site.route(zone)
    for step, pipe in route {
      invariant budgets.size == site.pipes.size and describe(budgets, site)
      invariant every budget in budgets { budget.is_within(at + 1) }
      invariant every later in step..route.size { budgets[route[later]].is_within(at) }

      budgets[pipe].zones.push(at)
    }
  }

  budgets
}

// Trims the largest shares until each pipe is within its budget. A branch comes before the pipe
// that feeds it, so that the water which it can't carry is left for the other branches.
pub fn trimmed(budgets: [Budget], portions: [Portion]) -> List<Portion> {
  proved require every budget in budgets { budget.is_within(portions.size) }
  claim result.size == portions.size

  var targets = copy portions
  for budget in reverse budgets {
    if budget.water_at(targets, levels) > budget.water { budget.trim(edit targets) }
  }

  targets
}

// A zone with this share could have one more minute, which would bring it to `minutes`.
type Raise { zone: Size, minutes: NightMinutes, share: Int, goal: NightMinutes, flow: FlowUnits }

fn Budget.trim(self, edit portions: List<Portion>) {
  proved require @is_within(portions.size)
  claim portions.size == old portions.size

  var level: Level = 0, too_high: Level = levels
  while too_high - level > 1 {
    middle = (level + too_high) / 2
    if @water_at(portions, middle) <= @water { level = middle } else { too_high = middle }
  }

  var left_over = @water - @water_at(portions, level), next_in_line = List<Raise>()
  for at in @zones {
    edit portion = portions[at]
    (minutes, raised) = (portion.minutes_at(level), portion.minutes_at(too_high))
    if raised > minutes {
      share = shares.share(minutes, portion.goal)
      next_in_line.push(Raise {
        zone: at,
        minutes: raised,
        share,
        goal: portion.goal,
        flow: portion.flow,
      })
    }

    portion.minutes = minutes
  }

  // Of equal shares, the one with the smallest goal gains the most from another minute.
  next_in_line.sort_by(raise => (raise.share, raise.goal, raise.flow))
  for raise in next_in_line {
    if raise.flow > left_over { continue }
    left_over -= raise.flow
    portions[raise.zone].minutes = raise.minutes
  }
}

fn Budget.water_at(self, portions: [Portion], level: Level) -> i128 {
  proved require @is_within(portions.size)
  claim 0 <= result <= @zones.size * 1_000_000_000 * rules.longest_window

  @zones.sum(at => i128(portions[at].flow * portions[at].minutes_at(level)))
}

// Returns the zone's minutes if its share stopped growing once it reached the level.
fn Portion.minutes_at(self, level: Level) -> NightMinutes {
  if @is_settled {
    @minutes
  } else {
    min(@minutes, max(@opening, (@goal * level).ceil_div(levels)))
  }
}

// Learns from an attempt at the targets, which gave this timetable. A pipe that held zones up loses
// the water that they missed. Any other gains a little, in case more would fit.
pub fn correct(
  edit budgets: List<Budget>,
  site: Site,
  window: Window,
  targets: [Portion],
  timetable: [List<Run>],
  edit rng: random.Rng,
) {
  proved require describe(budgets, site) and targets.size == site.zones.size
  proved require rules.is_sound(site, window, timetable)
  claim describe(budgets, site)

  minutes = rules.minutes_by_zone(timetable)
  held_up_by = bottlenecks(budgets, site, window, targets, timetable, minutes)
  for pipe, edit budget in budgets {
    water = if budget.zones.any(at => held_up_by[at] == pipe) {
      budget.zones.sum(at => {
        met = if held_up_by[at] == pipe { minutes[at] } else { targets[at].minutes }
        i128(targets[at].flow * met)
      })
    } else {
      carried = budget.water_for(site, minutes)
      max(i128(budget.water + rng.between(0, budget.limit)), (carried + budget.water) / 2)
    }

    budget.set_water(water, window)
  }
}

// Makes each budget at least enough for these minutes, which some timetable is known to give.
pub fn allow_for(edit budgets: List<Budget>, site: Site, window: Window, minutes: [NightMinutes]) {
  proved require describe(budgets, site) and minutes.size == site.zones.size
  claim describe(budgets, site)

  for edit budget in budgets {
    budget.set_water(max(i128(budget.water), budget.water_for(site, minutes)), window)
  }
}

fn Budget.water_for(self, site: Site, minutes: [NightMinutes]) -> i128 {
  proved require @is_within(site.zones.size) and minutes.size == site.zones.size
  claim 0 <= result <= @zones.size * 1_000_000_000 * rules.longest_window

  @zones.sum(at => i128(site.zones[at].needs.flow.units * minutes[at]))
}

// No budget is more than the pipe could carry if it were full all night.
fn Budget.set_water(edit self, water: i128, window: Window) {
  proved require water >= 0

  @water = Int(min(water, @limit * window))
}

// For each zone that missed its target, returns the pipe that was most often too full to let it on.
fn bottlenecks(
  budgets: [Budget],
  site: Site,
  window: Window,
  targets: [Portion],
  timetable: [List<Run>],
  minutes: [NightMinutes],
) -> List<Size?> {
  proved require describe(budgets, site) and rules.is_safe(site, window, timetable)
  proved require targets.size == site.zones.size and minutes.size == site.zones.size
  claim never panics
  claim result.size == site.zones.size

  var pipes = List<Size?>.filled(targets.size, none)
  var most_often = List.filled(targets.size, 0)
  for pipe, budget in budgets {
    invariant pipes.size == site.zones.size and most_often.size == site.zones.size

    prove budget.is_within(site.zones.size)
    behind = budget.zones.filter(at => minutes[at] < targets[at].minutes)
    if behind.is_empty() { continue }
    spare = spare_flow(site, window, timetable, pipe, budget.zones)
    for at in behind {
      invariant pipes.size == site.zones.size and most_often.size == site.zones.size

      prove rules.respects_zone(site.zones[at].needs, window, timetable[at])
      while_off = minutes_blocked(spare, targets[at].flow, timetable[at])
      if while_off > most_often[at] { (pipes[at], most_often[at]) = (pipe, while_off) }
    }
  }

  pipes
}

// Counts the minutes outside the runs in which less than the flow was to spare.
fn minutes_blocked(spare: [i32], flow: FlowUnits, runs: [Run]) -> Int {
  proved require spare.size <= rules.longest_window and every run in runs { run.end <= spare.size }
  claim never panics

  too_full = spare.count(room => room < i32(flow))
  too_full - runs.sum(run => spare[run.start..run.end].count(room => room < i32(flow)))
}

// Returns the flow that the pipe had to spare in each minute.
fn spare_flow(
  site: Site,
  window: Window,
  timetable: [List<Run>],
  pipe: Size,
  zones: [Size],
) -> List<i32> {
  proved require rules.is_safe(site, window, timetable) and reasons.share_pipe(site, pipe, zones)
  claim never panics
  claim result.size == window

  limit = site.pipes[pipe].limit.units
  var spare = List.filled(window, i32(limit))
  for done, at in zones {
    invariant spare.size == window and every minute, room in spare {
      room == limit - reasons.drawn_by(site, timetable, zones[..done], minute)
    }

    proof reasons.drawn_fits_pipe(site, window, timetable, pipe, zones[..done + 1])
    take_runs(edit spare, site.zones[at].needs, timetable[at])
  }

  spare
}

fn take_runs(edit spare: List<i32>, needs: Watering, runs: [Run]) {
  proved require rules.respects_zone(needs, spare.size, runs)
  proved require every minute, room in spare {
    if rules.is_running(runs, minute) { room >= needs.flow.units }
  }

  claim never panics
  claim spare.size == old spare.size and every minute, room in spare {
    room == (old spare)[minute] - if rules.is_running(runs, minute) { needs.flow.units } else { 0 }
  }

  flow = i32(needs.flow.units)
  for done, run in runs {
    invariant every earlier in 0..done { runs[earlier].end <= runs[done - 1].end }
    invariant spare.size == old spare.size and every minute, room in spare {
      room == (old spare)[minute] - if rules.is_running(runs[..done], minute) { flow } else { 0 }
    }

    for edit room in spare[run.start..run.end] { room -= flow }
  }
}
