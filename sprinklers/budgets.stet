// Works out fair targets for the zones, from a budget of water for each pipe. A budget starts as
// all that the pipe could carry in the night. Runs never pack that well, so each attempt at the
// targets corrects it.

import random
import ./rules { NightMinutes, Run, Window }
import ./shares
import ./site { FlowUnits, Site }

// The minutes that a zone is to get. If it's settled, they aren't trimmed to fit a budget.
pub data Portion { flow: FlowUnits, goal: NightMinutes, minutes: NightMinutes, is_settled: Bool }

// `zones` are all those that the pipe feeds.
pub type Budget { zones: List<Size>, limit: FlowUnits, water: Water }

// In thousandths of a flow, times minutes.
type Water = Int where 0 <= it <= 1_000_000_000 * rules.longest_window

// There are more levels than a night has minutes, so the next level gives a zone at most one more.
const levels = 2048

type Level = Int where 0 <= it <= levels

// Returns a budget for each of the site's pipes.
pub fn full_budgets(site: Site, window: Window) -> List<Budget> {
  var budgets = site.pipes.map(pipe => {
    Budget { zones: [], limit: pipe.limit.units, water: pipe.limit.units * window }
  })

  for at, zone in site.zones {
    for pipe in site.route(zone) { budgets[pipe].zones.push(at) }
  }

  budgets
}

// Trims the largest shares until each pipe is within its budget. A branch comes before the pipe
// that feeds it, so that the water which it can't carry is left for the other branches.
pub fn trimmed(budgets: [Budget], portions: [Portion]) -> List<Portion> {
  var targets = copy portions
  for budget in reverse budgets {
    if budget.water_at(targets, levels) > budget.water { budget.trim(edit targets) }
  }

  targets
}

fn Budget.trim(self, edit portions: List<Portion>) {
  var level: Level = 0, too_high: Level = levels
  while too_high - level > 1 {
    middle = (level + too_high) / 2
    if @water_at(portions, middle) <= @water { level = middle } else { too_high = middle }
  }

  var left_over = @water - @water_at(portions, level), next_in_line = List<Size>()
  for at in @zones {
    edit portion = portions[at]
    if portion.minutes_at(too_high) > portion.minutes_at(level) { next_in_line.push(at) }
    portion.minutes = portion.minutes_at(level)
  }

  // Of equal shares, the one with the smallest goal gains the most from another minute.
  next_in_line.sort_by(at => {
    portion = portions[at]
    (shares.share(portion.minutes, portion.goal), portion.goal, portion.flow)
  })

  for at in next_in_line {
    if portions[at].flow > left_over { continue }
    left_over -= portions[at].flow
    portions[at].minutes += 1
  }
}

fn Budget.water_at(self, portions: [Portion], level: Level) -> i128 {
  @zones.sum(at => i128(portions[at].flow * portions[at].minutes_at(level)))
}

// Returns the zone's minutes if its share stopped growing once it reached the level.
fn Portion.minutes_at(self, level: Level) -> NightMinutes {
  if @is_settled { @minutes } else { min(@minutes, (@goal * level).ceil_div(levels)) }
}

// Learns from an attempt at the targets, which gave this timetable. A pipe
// that held zones up loses the water that they missed. Any other gains a little, in case more would
// fit.
pub fn correct(
  edit budgets: List<Budget>,
  window: Window,
  targets: [Portion],
  timetable: [List<Run>],
  edit rng: random.Rng,
) {
  minutes = rules.minutes_by_zone(timetable)
  held_up_by = bottlenecks(budgets, window, targets, timetable, minutes)
  for pipe, edit budget in budgets {
    water = if budget.zones.any(at => held_up_by[at] == pipe) {
      budget.zones.sum(at => {
        i128(
          targets[at].flow * if held_up_by[at] == pipe { minutes[at] } else { targets[at].minutes }
        )
      })
    } else {
      carried = budget.water_for(targets, minutes)
      max(i128(budget.water + rng.between(0, budget.limit)), (carried + budget.water) / 2)
    }

    budget.set_water(water, window)
  }
}

// Makes each budget at least enough for these minutes, which some timetable is known to give.
pub fn allow_for(
  edit budgets: List<Budget>,
  window: Window,
  portions: [Portion],
  minutes: [NightMinutes],
) {
  for edit budget in budgets {
    budget.set_water(max(i128(budget.water), budget.water_for(portions, minutes)), window)
  }
}

fn Budget.water_for(self, portions: [Portion], minutes: [NightMinutes]) -> i128 {
  @zones.sum(at => i128(portions[at].flow * minutes[at]))
}

// No budget is more than the pipe could carry if it were full all night.
fn Budget.set_water(edit self, water: i128, window: Window) {
  @water = Int(min(water, @limit * window))
}

// For each zone that missed its target, returns the pipe that was most often too full to let it on.
fn bottlenecks(
  budgets: [Budget],
  window: Window,
  targets: [Portion],
  timetable: [List<Run>],
  minutes: [NightMinutes],
) -> List<Size?> {
  var pipes = List<Size?>.filled(targets.size, none), most_often = List.filled(targets.size, 0)
  for pipe, budget in budgets {
    behind = budget.zones.filter(at => minutes[at] < targets[at].minutes)
    if behind.is_empty() { continue }
    spare = budget.spare_flow(window, targets, timetable)
    for at in behind {
      flow = i32(targets[at].flow)
      while_on = timetable[at].sum(run => spare[run.start..run.end].count(room => room < flow))
      while_off = spare.count(room => room < flow) - while_on
      if while_off > most_often[at] { (pipes[at], most_often[at]) = (pipe, while_off) }
    }
  }

  pipes
}

// Returns the flow that the pipe had to spare in each minute.
fn Budget.spare_flow(
  self,
  window: Window,
  portions: [Portion],
  timetable: [List<Run>],
) -> List<i32> {
  var spare = List.filled(window, i32(@limit))
  for at in @zones {
    flow = i32(portions[at].flow)
    for run in timetable[at] {
      for edit room in spare[run.start..run.end] { room -= flow }
    }
  }

  spare
}
