// Compares the planner with a search of every timetable, on sites that are small enough for that.
// The search is written from the spec, and calls none of the planner's code.

import random
import ./samples { needs, with_first, with_priorities }
import ./sprinklers { Flow, Priority, Run, Site, plan }

// `running` and `resting` count the minutes that the zone has been on, or still has to stay off.
data Valve { left: Int, running: Int = 0, resting: Int = 0 }

fn can_be_watered(site: Site, window: Int) -> Bool {
  endings(site, window).any(state => state.all(valve => valve.left == 0))
}

// Returns every state that the zones could be in at the end of the night.
fn endings(site: Site, window: Int) -> Set<List<Valve>> {
  choices = List
    .filled_by(1 << site.zones.size, bits => {
      List.filled_by(site.zones.size, zone => ((bits >> zone) & 1) == 1)
    })
    .filter(open => not overloads(site, open))

  var states = Set.of([site.zones.map(zone => Valve { left: zone.needs.total })])
  for minute in 0..window {
    var next = Set<List<Valve>>()
    for state in states {
      for open in choices {
        if site.first is some(at) and minute < opening_minutes(site, at, window) and not open[at] {
          continue
        }

        if after_a_minute(site, state, open) is some(valves) { next.add(valves) }
      }
    }

    states = next
  }

  states
}

fn opening_minutes(site: Site, at: Size, window: Int) -> Int {
  min(min(site.zones[at].needs.longest_run, site.zones[at].needs.total), window)
}

fn overloads(site: Site, open: [Bool]) -> Bool {
  var loads = site.pipes.map(_ => 0)
  for at, zone in site.zones {
    if open[at] { loads[zone.pipe] += zone.needs.flow.units }
  }

  for at, pipe in reverse site.pipes {
    if loads[at] > pipe.limit.units { return true }
    if pipe.parent is some(parent) { loads[parent] += loads[at] }
  }

  false
}

fn after_a_minute(site: Site, state: [Valve], open: [Bool]) -> List<Valve>? {
  var valves = List<Valve>()
  for at, valve in state {
    zone = site.zones[at].needs
    if open[at] {
      if valve.left == 0 or valve.resting > 0 or valve.running == zone.longest_run { return none }
      valves.push(Valve { left: valve.left - 1, running: valve.running + 1 })
    } else {
      resting = if valve.running > 0 { zone.soak } else { valve.resting }
      valves.push(Valve { left: valve.left, resting: max(resting - 1, 0) })
    }
  }

  valves
}

fn tiny_site(seed: Int) -> Site {
  var rng = random.new(seed), site = Site.new("main", 10)
  site.add_pipe("north", from: "main", limit: Flow(rng.between(6, 10)))
  for at in 0..rng.between(2, 4) {
    watering = needs(Flow(rng.between(2, 7)), rng.between(1, 5), rng.between(1, 4), rng.below(4))
    site.add_zone("zone {at}", if rng.below(2) == 0 { "main" } else { "north" }, watering)
  }

  site
}

test "the verdict agrees with a search of every timetable, and is seldom undecided" {
  set_time_limit(120s)

  var complete = 0, impossible = 0, missed_timetable = 0, missed_reason = 0
  for seed in 0..600 {
    (site, window) = (tiny_site(seed), 6 + seed % 7)
    is_possible = can_be_watered(site, window)
    match plan(site, window).verdict {
      :complete => {
        expect is_possible
        complete += 1
      }
      :impossible(_) => {
        expect not is_possible
        impossible += 1
      }
      :undecided => if is_possible { missed_timetable += 1 } else { missed_reason += 1 }
    }
  }

  // The planner isn't exact. These are today's counts, which a change shouldn't make worse.
  expect complete >= 379 and missed_timetable <= 2
  expect impossible >= 208 and missed_reason <= 11
}

// Lists the shares of the most important zones first, and of those the smallest first.
fn ranked_shares(site: Site, minutes: [Int], alone: [Int]) -> List<F64> {
  var shares = List<(Priority, F64)>()
  for at, zone in site.zones {
    if alone[at] > 0 {
      shares.push((zone.priority, F64(minutes[at]) / F64(alone[at])))
    }
  }

  shares.sorted_by(share => share).map(((_, share)) => share)
}

// Returns the position of the first share that's smaller in the plan than in the fairest timetable.
fn first_unfair_share(site: Site, window: Int) -> Int? {
  outcomes = endings(site, window).map(state => {
    List.filled_by(state.size, at => site.zones[at].needs.total - state[at].left)
  })

  alone = List.filled_by(site.zones.size, at => outcomes.map(minutes => minutes[at]).max() else 0)
  planned = plan(site, window).timetable.map(runs => runs.sum(run => run.end - run.start))
  shares = ranked_shares(site, planned, alone)
  var first: Int? = none
  for minutes in outcomes {
    rival = ranked_shares(site, minutes, alone)
    at = List.filled_by(shares.size, at => at).first_where(at => rival[at] != shares[at])
      else continue
    if rival[at] > shares[at] { first = min(first else at, at) }
  }

  first
}

test "a short night is usually shared as fairly as any timetable could share it" {
  set_time_limit(120s)

  var short = 0, fairest = 0, smallest_is_best = 0
  for seed in 0..400 {
    priorities: List<Priority> = if seed % 2 == 0 { [5] } else { [2, 1, 2, 3] }
    (site, window) = (with_priorities(tiny_site(seed), priorities), 4 + seed % 5)
    if can_be_watered(site, window) { continue }
    unfair = first_unfair_share(site, window)
    short += 1
    if unfair is none { fairest += 1 }
    if unfair != 0 { smallest_is_best += 1 }
  }

  // These are today's counts too.
  expect short == 269 and fairest >= 262 and smallest_is_best >= 267
}

test "on these tiny sites, the planner finds room for the opening run whenever there is any" {
  set_time_limit(120s)

  var opened = 0, clashes = 0, missed = 0
  for seed in 0..400 {
    (unmarked, window) = (with_priorities(tiny_site(seed), [3, 1, 2, 2]), 4 + seed % 6)
    floors =
      plan(unmarked.down_to(2), window).timetable.map(runs => runs.sum(run => run.end - run.start))
    site = with_first(unmarked, 0)
    has_room = endings(site, window).any(state => {
      List
        .filled_by(
          floors.size,
          at => site.zones[at + 1].needs.total - state[at + 1].left - floors[at],
        )
        .all(gain => gain >= 0)
    })

    if plan(site, window).timetable[0].first()
        == Run { start: 0, end: opening_minutes(site, 0, window) } {
      expect has_room
      opened += 1
    } else if has_room {
      missed += 1
    } else {
      clashes += 1
    }
  }

  expect missed == 0 and opened == 313 and clashes == 87
}
