// Adds the least important zones to a night, and shares their shortfall as fairly as it can. It
// tries fair targets for them again and again, and keeps the fairest timetable.

import random
import ./budgets { Portion }
import ./dispatch { Aim }
import ./rules { NightMinutes, Run, Window, minutes_by_zone }
import ./search { Attempts }
import ./shares
import ./site { Priority, Site }

// The attempts in a row that may find nothing fairer before the smallest shares are settled.
const patience = 20

// The largest job that gets all of its attempts, in zones times minutes: 400 zones in 500 minutes.
const largest_ordinary_job = 400 * 500

// However large a job is, it gets at least one in this many of its attempts.
const largest_cut = 10

// The zones of this priority are being added. `floors` has the minutes that the others already get.
type Round {
  site: Site,
  window: Window,
  priority: Priority,
  goals: List<NightMinutes>,
  floors: List<NightMinutes>,
}
  claim dispatch.are_goals(@site, @window, @goals) and @floors.size == @site.zones.size

type Outcome {
  timetable: List<List<Run>>,
  minutes: List<NightMinutes>,
  standing: List<(Priority, Int)>,
}

spec fn Round.allows(self, outcome: Outcome) -> Bool {
  rules.is_sound(@site, @window, outcome.timetable) and outcome.minutes.size == @site.zones.size
}

spec fn Round.meets_floors(self, outcome: Outcome) -> Bool {
  outcome.timetable.size == @floors.size
    and every at, runs in outcome.timetable { rules.watered(runs) >= @floors[at] }
}

// `served` has the runs of the zones that are more important than `priority`, and none of them gets
// fewer minutes in the result. `nearest` is a timetable for the whole site that's worth comparing.
pub fn share_out(
  site: Site,
  window: Window,
  attempts: Attempts,
  priority: Priority,
  served: [List<Run>],
  nearest: [List<Run>],
) -> List<List<Run>> {
  proved require served.size == site.zones.size and rules.is_countable(served)
  proved require rules.is_sound(site, window, nearest)
  claim never panics
  claim terminates
  claim rules.is_sound(site, window, result)

  goals = dispatch.goals(site, window)
  round = Round { site, window, priority, goals, floors: minutes_by_zone(served) }

  // The served zones get just the runs that they had. They're offered those minutes first, and in
  // any other minute when one of them could run, the rest leave it no room, or it would have run.
  var around_served = List<Aim>()
  for at, kept in served { around_served.push(Aim { target: goals[at], kept }) }
  var best = round.attempt(around_served)
  _ = round.keep_if_fairer(edit best, round.outcome_of(copy nearest))

  // Moving the served zones' runs can make more room, but they may no longer all fit. So that gets
  // just half of the attempts.
  in_all = affordable(attempts, site, window)
  moving = if served.all(runs => runs.is_empty()) { 0 } else { in_all / 2 }
  round.improve(edit best, around_served, in_all - moving)
  round.improve(edit best, goals.map(target => Aim { target }), moving)
  best.timetable
}

// An attempt's time grows with the zones times the window. So a job of twice the ordinary size gets
// half the attempts, and takes about as long.
pub fn affordable(attempts: Attempts, site: Site, window: Window) -> Attempts {
  times_too_large = site.zones.size.ceil_div(largest_ordinary_job / window)
  attempts.ceil_div(times_too_large.clamp(1, largest_cut))
}

// Raises the smallest shares until that stops working. It then settles those, and goes on to the
// next smallest, whose zones may still be able to trade water among themselves.
fn Round.improve(self, edit best: Outcome, first_aims: [Aim], attempts: Int) {
  proved require @allows(best) and first_aims.size == @site.zones.size
  claim never panics
  claim @allows(best)
  claim if @meets_floors(old best) { @meets_floors(best) }

  var aims = copy first_aims, rng = random.new(1), fruitless = 0
  var portions = @portions(), pipe_budgets = budgets.full_budgets(@site, @window)
  enough = portions.map(portion => portion.minutes)
  for _ in 0..attempts {
    invariant @allows(best) and budgets.describe(pipe_budgets, @site) and fruitless < patience
    invariant if @meets_floors(old best) { @meets_floors(best) }
    invariant aims.size == @site.zones.size and portions.size == @site.zones.size

    if search.gives(best.timetable, enough) { return }

    targets = budgets.trimmed(pipe_budgets, portions)
    for at, edit aim in aims { aim.target = targets[at].minutes }
    outcome = @attempt(aims)
    for at, edit aim in aims {
      search.update_boost(edit aim, max(aim.target - outcome.minutes[at], 0), edit rng)
    }

    budgets.correct(edit pipe_budgets, @site, @window, targets, outcome.timetable, edit rng)
    fruitless = if @keep_if_fairer(edit best, outcome) { 0 } else { fruitless + 1 }
    if fruitless < patience { continue }

    fruitless = 0
    if settle_smallest(edit portions, best.minutes) {
      budgets.allow_for(edit pipe_budgets, @site, @window, best.minutes)
    } else {
      (portions, pipe_budgets) = (@portions(), budgets.full_budgets(@site, @window))
    }
  }
}

// Settles the short zones with the smallest share at the minutes that they get. Returns false if
// all the short zones were settled already.
fn settle_smallest(edit portions: List<Portion>, minutes: [NightMinutes]) -> Bool {
  proved require minutes.size == portions.size
  claim portions.size == old portions.size

  open_shares = List.filled_by(portions.size, at => {
    is_open = not portions[at].is_settled and minutes[at] < portions[at].goal
    if is_open { shares.share(minutes[at], portions[at].goal) } else { shares.whole }
  })

  smallest = open_shares.min() else return false
  if smallest == shares.whole { return false }
  for at, edit portion in portions {
    if open_shares[at] == smallest {
      portion = Portion { ..portion, minutes: minutes[at], is_settled: true }
    }
  }

  true
}

// The zones that are being added start at their goals, and the others are settled at their floors.
fn Round.portions(self) -> List<Portion> {
  List.filled_by(@site.zones.size, at => {
    is_settled = @site.zones[at].priority < @priority
    goes_first = @site.first == at and @goals[at] > 0
    Portion {
      flow: @site.zones[at].needs.flow.units,
      goal: @goals[at],
      minutes: if is_settled { @floors[at] } else { @goals[at] },
      is_settled,
      opening: if goes_first { @site.zones[at].needs.opening_minutes(@window) } else { 0 },
    }
  })
}

fn Round.attempt(self, aims: [Aim]) -> Outcome {
  proved require aims.size == @site.zones.size
  claim @allows(result)

  @outcome_of(dispatch.dispatch(@site, @window, @goals, aims))
}

fn Round.outcome_of(self, take timetable: List<List<Run>>) -> Outcome {
  proved require rules.is_sound(@site, @window, timetable)
  claim @allows(result)

  minutes = minutes_by_zone(timetable)
  Outcome { timetable, standing: shares.standing(@site, @goals, minutes), minutes }
}

// Returns whether the outcome was kept.
fn Round.keep_if_fairer(self, edit best: Outcome, take outcome: Outcome) -> Bool {
  proved require @allows(best) and @allows(outcome)
  claim @allows(best)
  claim if @meets_floors(old best) { @meets_floors(best) }

  is_fairer = outcome.standing > best.standing and search.gives(outcome.timetable, @floors)
  if is_fairer { best = outcome }
  is_fairer
}
