import ./dispatch
import ./samples { Sketch, needs, on_one_pipe, route_of }

fn whole_portions(site: Site, window: Window) -> List<Portion> {
  goals = dispatch.goals(site, window)
  List.filled_by(goals.size, at => {
    flow = site.zones[at].needs.flow.units
    Portion { flow, goal: goals[at], minutes: goals[at], is_settled: false }
  })
}

fn targets(site: Site, window: Window, portions: [Portion]) -> List<NightMinutes> {
  trimmed(full_budgets(site, window), portions).map(portion => portion.minutes)
}

fn in_turns(totals: [NightMinutes]) -> Site {
  on_one_pipe(10, totals.map(total => needs(10, total, 1440, 0)))
}

test "zones that overfill a pipe are trimmed to the same share" {
  site = in_turns([600, 60, 60, 0])
  expect targets(site, 480, whole_portions(site, 480)) == [384, 48, 48, 0]
}

test "minutes that don't divide evenly go where they raise a share the most" {
  site = in_turns([10, 10, 2, 10])
  expect targets(site, 17, whole_portions(site, 17)) == [5, 5, 2, 5]
  expect targets(site, 2, whole_portions(site, 2)) == [1, 1, 0, 0]
}

test "a settled zone isn't trimmed, even if that leaves the others nothing" {
  site = in_turns([30, 30, 30])
  var portions = whole_portions(site, 30)
  portions[0].is_settled = true
  expect targets(site, 30, portions) == [30, 0, 0]
  portions[0].minutes = 20
  expect targets(site, 30, portions) == [20, 5, 5]
}

test "the water that a narrow branch can't carry is left for the others" {
  var site = Site.new("main", 20)
  site.add_pipe("north", from: "main", limit: 10)
  for at in 0..3 { site.add_zone("north {at}", "north", needs(10, 60, 60, 0)) }
  for at in 0..2 { site.add_zone("main {at}", "main", needs(10, 60, 60, 0)) }
  expect targets(site, 60, whole_portions(site, 60)) == [20, 20, 20, 30, 30]
}

test "the targets keep every pipe within its budget" (sketch: Sketch, window: Window) {
  site = sketch.site()
  var water = site.pipes.map(pipe => pipe.limit.units * window)
  for at, minutes in targets(site, window, whole_portions(site, window)) {
    zone = site.zones[at]
    for pipe in route_of(site, zone.pipe) { water[pipe] -= zone.needs.flow.units * minutes }
  }

  expect water.all(left => left >= 0)
}

test "a zone that misses its target is held up by the pipe that's full while it waits" {
  // The lawn fills its own pipe for longer than the pitch keeps it off the supply.
  var site = on_one_pipe(10, [needs(6, 10, 10, 0)])
  site.add_pipe("lateral", from: "main", limit: 6)
  site.add_zone("lawn", "lateral", needs(6, 30, 30, 0))
  timetable: List<List<Run>> = [[Run { start: 0, end: 10 }], [Run { start: 10, end: 30 }]]
  var budgets = full_budgets(site, 30), rng = random.new(1)
  portions = whole_portions(site, 30)
  expect bottlenecks(budgets, site, 30, portions, timetable, [10, 20]) == [none, 0]

  correct(edit budgets, site, 30, portions, timetable, edit rng)
  expect trimmed(budgets, portions).map(portion => portion.minutes) == [8, 22]
}
