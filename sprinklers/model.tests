// Compares the planner with a search of every timetable, on sites that are small enough for that.
// The search is written from the spec, and calls none of the planner's code.

import random
import ./samples { needs }
import ./sprinklers { Flow, Site, plan }

// `running` and `resting` count the minutes that the zone has been on, or still has to stay off.
data Valve { left: Int, running: Int = 0, resting: Int = 0 }

fn can_be_watered(site: Site, window: Int) -> Bool {
  choices = List
    .filled_by(1 << site.zones.size, bits => {
      List.filled_by(site.zones.size, zone => ((bits >> zone) & 1) == 1)
    })
    .filter(open => not overloads(site, open))

  var states = Set.of([site.zones.map(zone => Valve { left: zone.needs.total })])
  for _ in 0..window {
    var next = Set<List<Valve>>()
    for state in states {
      for open in choices {
        if after_a_minute(site, state, open) is some(valves) { next.add(valves) }
      }
    }

    states = next
  }

  states.any(state => state.all(valve => valve.left == 0))
}

fn overloads(site: Site, open: [Bool]) -> Bool {
  var loads = site.pipes.map(_ => 0)
  for at, zone in site.zones {
    if open[at] { loads[zone.pipe] += zone.needs.flow.units }
  }

  for at, pipe in reverse site.pipes {
    if loads[at] > pipe.limit.units { return true }
    if pipe.parent is some(parent) { loads[parent] += loads[at] }
  }

  false
}

fn after_a_minute(site: Site, state: [Valve], open: [Bool]) -> List<Valve>? {
  var valves = List<Valve>()
  for at, valve in state {
    zone = site.zones[at].needs
    if open[at] {
      if valve.left == 0 or valve.resting > 0 or valve.running == zone.longest_run { return none }
      valves.push(Valve { left: valve.left - 1, running: valve.running + 1 })
    } else {
      resting = if valve.running > 0 { zone.soak } else { valve.resting }
      valves.push(Valve { left: valve.left, resting: max(resting - 1, 0) })
    }
  }

  valves
}

fn tiny_site(seed: Int) -> Site {
  var rng = random.new(seed), site = Site.new("main", 10)
  site.add_pipe("north", from: "main", limit: Flow(rng.between(6, 10)))
  for at in 0..rng.between(2, 4) {
    watering = needs(Flow(rng.between(2, 7)), rng.between(1, 5), rng.between(1, 4), rng.below(4))
    site.add_zone("zone {at}", if rng.below(2) == 0 { "main" } else { "north" }, watering)
  }

  site
}

test "the verdict agrees with a search of every timetable, and is seldom undecided" {
  set_time_limit(120s)

  var complete = 0, impossible = 0, missed_timetable = 0, missed_reason = 0
  for seed in 0..600 {
    (site, window) = (tiny_site(seed), 6 + seed % 7)
    is_possible = can_be_watered(site, window)
    match plan(site, window).verdict {
      :complete => {
        expect is_possible
        complete += 1
      }
      :impossible(_) => {
        expect not is_possible
        impossible += 1
      }
      :undecided => if is_possible { missed_timetable += 1 } else { missed_reason += 1 }
    }
  }

  // The planner isn't exact. These are today's counts, which a change shouldn't make worse.
  expect complete >= 379 and missed_timetable <= 2
  expect impossible >= 208 and missed_reason <= 11
}
