// Sites for the tests to share, and ways to read their plans.

import random
import ./diagnosis
import ./sprinklers { Attempts, Plan, plan }
import ./rules { NightMinutes, Window }
import ./site { Flow, Minutes, Priority, Site, Watering }

// Returns the minutes that each zone gets.
pub fn minutes(night: Plan) -> List<NightMinutes> { rules.minutes_by_zone(night.timetable) }

// Returns each zone's runs, as in "0-10 30-40".
pub fn times(night: Plan) -> List<Text> {
  night.timetable.map(runs => runs.map(run => "{run.start}-{run.end}").join(" "))
}

pub fn needs(flow: Flow, total: Minutes, longest_run: Minutes, soak: Minutes) -> Watering {
  Watering { flow, total, longest_run, soak }
}

// The zones are named by their positions, as in "zone 0".
pub fn on_one_pipe(limit: Flow, zones: [Watering]) -> Site {
  var site = Site.new("main", limit)
  for at, zone in zones { site.add_zone("zone {at}", pipe: "main", needs: zone) }
  site
}

// Returns the site with its zones' priorities replaced by these, which are repeated as needed.
pub fn with_priorities(site: Site, priorities: [Priority]) -> Site {
  var ranked = pipes_of(site)
  for at, zone in site.zones {
    priority = priorities[at % priorities.size]
    ranked.add_zone(zone.name, site.pipes[zone.pipe].name, zone.needs, priority)
  }

  ranked
}

// Returns the site with the zone at this position marked to go first.
pub fn with_first(take site: Site, at: Size) -> Site {
  site.mark_first(site.zones[at].name)
  site
}

// Returns the site without its zones.
pub fn pipes_of(site: Site) -> Site {
  var bare = Site.new(site.pipes[0].name, site.pipes[0].limit)
  for pipe in site.pipes {
    if pipe.parent is some(parent) {
      bare.add_pipe(pipe.name, site.pipes[parent].name, pipe.limit)
    }
  }

  bare
}

// Each hole has a green, a tee, three fairways and a rough. They don't all fit in 8 hours.
pub fn golf_course() -> Site {
  (green, tee) = (needs(60, 18, 6, 30), needs(30, 20, 8, 25))
  (fairway, rough) = (needs(80, 30, 12, 30), needs(55, 30, 15, 30))
  var site = Site.new("pump", 330)
  for hole in 1..=18 {
    site.add_pipe("hole {hole}", from: "pump", limit: 150)
    for at, watering in [green, tee, fairway, fairway, fairway, rough] {
      site.add_zone("zone {hole}.{at}", "hole {hole}", watering)
    }
  }

  site
}

type SmallFlow = Int where 1 <= it <= 12
type SmallMinutes = Int where 0 <= it <= 12
data SketchedPipe { parent: u8, limit: SmallFlow }

data SketchedZone {
  pipe: u8,
  flow: SmallFlow,
  total: u8,
  run: SmallFlow,
  soak: SmallMinutes,
  priority: Priority,
}

// A generated site, whose numbers are small enough that the zones get in each other's way.
pub data Sketch { supply: SmallFlow, pipes: List<SketchedPipe>, zones: List<SketchedZone> }

pub fn Sketch.site(self) -> Site {
  var site = Site.new("pipe 0", Flow(@supply * 2))
  for at, pipe in @pipes {
    site.add_pipe("pipe {at + 1}", "pipe {Int(pipe.parent) % (at + 1)}", Flow(pipe.limit))
  }

  for at, zone in @zones {
    watering = needs(Flow(zone.flow), zone.total % 40, zone.run, zone.soak)
    site.add_zone("zone {at}", "pipe {Int(zone.pipe) % site.pipes.size}", watering, zone.priority)
  }

  site
}

// A window that's short enough for a Sketch's zones to be left short.
pub type ShortWindow = Int where 1 <= it <= 90

// A generated site with any numbers that a caller could give.
pub data FreeSketch { supply: Flow, pipes: List<(u8, Flow)>, zones: List<(u8, Watering, Priority)> }

pub fn FreeSketch.site(self) -> Site {
  var site = Site.new("pipe 0", @supply)
  for at, (parent, limit) in @pipes {
    site.add_pipe("pipe {at + 1}", "pipe {Int(parent) % (at + 1)}", limit)
  }

  for at, (pipe, watering, priority) in @zones {
    site.add_zone("zone {at}", "pipe {Int(pipe) % site.pipes.size}", watering, priority)
  }

  site
}

// Returns a night of any length, with flows of any size and a few closed pipes. Unlike those of a
// FreeSketch, its numbers are in proportion to each other, so its zones compete for the pipes.
pub fn contested_night(seed: Int) -> (Site, Window) {
  var rng = random.new(seed)
  window = [rng.between(1, 30), rng.between(1, 1440), 1440][rng.below(3)]
  supply = rng.between(3, 10.pow(rng.between(1, 9)))
  var site = Site.new("pipe 0", Flow.units(supply))
  for at in 0..rng.below(7) {
    limit = if rng.below(10) == 0 { 0 } else { rng.between(supply / 3, supply) }
    site.add_pipe("pipe {at + 1}", "pipe {rng.between(at / 2, at)}", Flow.units(limit))
  }

  has_long_soaks = rng.below(4) == 0
  largest_flow = max(supply / rng.between(1, 4), 1)
  for at in 0..rng.between(2, 14) {
    flow = Flow.units(rng.between(largest_flow * 2 / 3 + 1, largest_flow))
    watering = if has_long_soaks {
      long_soaks(edit rng, flow, window)
    } else {
      heavy_watering(edit rng, flow, window)
    }

    site.add_zone("zone {at}", "pipe {rng.below(site.pipes.size)}", watering)
  }

  (site, window)
}

fn heavy_watering(edit rng: random.Rng, flow: Flow, window: Window) -> Watering {
  total = rng.between(0, window * 2 / 3 + 1)
  run = rng.between(1, total / rng.between(1, 8) + 1)
  needs(flow, total, run, rng.between(0, if rng.below(4) == 0 { 1 } else { run * 2 }))
}

// The pauses fill the night, so the first run has to come near its start.
fn long_soaks(edit rng: random.Rng, flow: Flow, window: Window) -> Watering {
  (run, pauses) = (rng.between(1, window / 20 + 1), rng.between(1, 3))
  total = run * (pauses + 1)
  needs(flow, total, run, max(window - total - rng.below(run), 0) / pauses)
}

// Returns a site that's known to fit the window, with little to spare. It packs runs into the night
// until no more go in, and each zone then asks for just the minutes that it got.
pub fn packed_site(seed: Int, zone_count: Size, supply: Int, window: Size) -> Site {
  var rng = random.new(seed), site = Site.new("pipe 0", Flow(supply))
  for at in 1..=zone_count / 4 {
    limit = rng.between(30, max(supply * 2 / 3, 40))
    site.add_pipe("pipe {at}", "pipe {rng.below((at + 2) / 3)}", Flow(limit))
  }

  var spare = site.pipes.map(pipe => List.filled(window, pipe.limit.units))
  for at in 0..zone_count {
    pipe = rng.below(site.pipes.size)
    flow = Flow(rng.between(8, 30))
    (run, soak) = (rng.between(4, 20), rng.between(10, 60))
    route = route_of(site, pipe)
    var start = if rng.below(2) == 0 { 0 } else { rng.below(window / 2) }, total = 0
    most = run * rng.between(2, 20)
    while total < most and start + run <= window {
      if route.all(each => spare[each][start..start + run].all(left => left >= flow.units)) {
        for each in route {
          for minute in start..start + run { spare[each][minute] -= flow.units }
        }

        total += run
        start += run + soak
      } else {
        start += 1
      }
    }

    site.add_zone("zone {at}", "pipe {pipe}", needs(flow, total, run, soak))
  }

  site
}

// Returns a few zones that get in each other's way, in up to four priorities.
pub fn small_park(seed: Int) -> Site {
  var rng = random.new(seed), site = Site.new("main", 12)
  site.add_pipe("side", from: "main", limit: 10)
  for at in 0..rng.between(4, 8) {
    watering = needs(Flow(rng.between(2, 10)), rng.between(2, 12), rng.between(1, 8), rng.below(9))
    pipe = if rng.below(2) == 0 { "main" } else { "side" }
    site.add_zone("zone {at}", pipe, watering, rng.between(1, 4))
  }

  site
}

// Returns the shortest window in which the planner waters everything. It's often lucky to, so a
// search for a slightly different job may fail there.
pub fn tightest_window(site: Site, attempts: Attempts) -> Window {
  var window = 1
  while diagnosis.find_reasons(site, window).size > 0 { window += 1 }
  while plan(site, window, attempts).verdict is not :complete { window += 1 }
  window
}

pub fn route_of(site: Site, pipe: Size) -> List<Size> {
  var route: List<Size> = [pipe]
  while site.pipes[route[route.size - 1]].parent is some(parent) { route.push(parent) }
  route
}
