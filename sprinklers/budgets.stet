// Works out fair targets for the zones, from a budget of water for each pipe. A budget starts as
// all that the pipe could carry in the night. Runs never pack that well, so each attempt at the
// targets corrects it.

import ./rules { NightMinutes, Window }
import ./shares
import ./site { FlowUnits, Site }

// The minutes that a zone is to get. If it's settled, they aren't trimmed to fit a budget.
pub data Portion { flow: FlowUnits, goal: NightMinutes, minutes: NightMinutes, is_settled: Bool }

// `zones` are all those that the pipe feeds.
pub type Budget { zones: List<Size>, limit: FlowUnits, water: Water }

// In thousandths of a flow, times minutes.
type Water = Int where 0 <= it <= 1_000_000_000 * rules.longest_window

// There are more levels than a night has minutes, so the next level gives a zone at most one more.
const levels = 2048

type Level = Int where 0 <= it <= levels

// Returns a budget for each of the site's pipes.
pub fn full_budgets(site: Site, window: Window) -> List<Budget> {
  var budgets = site.pipes.map(pipe => {
    Budget { zones: [], limit: pipe.limit.units, water: pipe.limit.units * window }
  })

  for at, zone in site.zones {
    for pipe in site.route(zone) { budgets[pipe].zones.push(at) }
  }

  budgets
}

// Trims the largest shares until each pipe is within its budget. A branch comes before the pipe
// that feeds it, so that the water which it can't carry is left for the other branches.
pub fn trimmed(budgets: [Budget], take portions: List<Portion>) -> List<Portion> {
  var result = portions
  for budget in reverse budgets {
    if budget.water_at(result, levels) > budget.water { budget.trim(edit result) }
  }

  result
}

fn Budget.trim(self, edit portions: List<Portion>) {
  var level: Level = 0, too_high: Level = levels
  while too_high - level > 1 {
    middle = (level + too_high) / 2
    if @water_at(portions, middle) <= @water { level = middle } else { too_high = middle }
  }

  var left_over = @water - @water_at(portions, level), next_in_line = List<Size>()
  for at in @zones {
    edit portion = portions[at]
    if portion.minutes_at(too_high) > portion.minutes_at(level) { next_in_line.push(at) }
    portion.minutes = portion.minutes_at(level)
  }

  // Of equal shares, the one with the smallest goal gains the most from another minute.
  next_in_line.sort_by(at => {
    portion = portions[at]
    (shares.share(portion.minutes, portion.goal), portion.goal, portion.flow)
  })

  for at in next_in_line {
    if portions[at].flow > left_over { continue }
    left_over -= portions[at].flow
    portions[at].minutes += 1
  }
}

fn Budget.water_at(self, portions: [Portion], level: Level) -> i128 {
  @zones.sum(at => i128(portions[at].flow * portions[at].minutes_at(level)))
}

// Returns the zone's minutes if its share stopped growing once it reached the level.
fn Portion.minutes_at(self, level: Level) -> NightMinutes {
  if @is_settled { @minutes } else { min(@minutes, (@goal * level).ceil_div(levels)) }
}
