import random
import ./samples { golf_course, minutes, needs, on_one_pipe, with_first, with_priorities }
import ./sprinklers { Flow, plan }

test "zones of one priority share what the more important ones leave" {
  zones = [10, 60, 20, 20].map(total => needs(10, total, total, 60))
  expect minutes(plan(with_priorities(on_one_pipe(10, zones), [6, 5, 5, 4]), 60)) == [0, 30, 10, 20]
}

test "a share is of what the zone could get alone, so asking for too much gains nothing" {
  greedy = each(480, 600, 1_000_000)
  lawn = needs(10, 60, 60, 0)
  zones = [needs(10, greedy, 600, 0), lawn, needs(11, 30, 30, 0), lawn, needs(10, 0, 10, 0)]
  expect minutes(plan(on_one_pipe(10, zones), 480)) == [384, 48, 0, 48, 0]
}

test "each crowded branch has a share of its own" {
  var site = Site.new("main", 20)
  for (pipe, totals) in [("north", [60, 30]), ("south", [40, 40])] {
    site.add_pipe(pipe, from: "main", limit: 10)
    for at, total in totals {
      site.add_zone("{pipe} {at}", pipe, needs(10, total, total, 60))
    }
  }

  expect minutes(plan(site, 60)) == [40, 20, 30, 30]
}

test "zones that take turns share the time, though the pipe is never full" {
  zones = [30, 70, 70].map(flow => needs(Flow(flow), 30, 30, 60))
  expect minutes(plan(with_priorities(on_one_pipe(100, zones), [9, 1, 1]), 30)) == [30, 15, 15]
}

test "a more important zone's runs are moved, if that leaves more for the zones that are short" {
  // The green would start first if it were alone, and the tee would then lose a whole run.
  (green, tee) = (needs(10, 10, 10, 10), needs(10, 30, 10, 10))
  site = with_priorities(on_one_pipe(10, [green, tee, needs(10, 1, 1, 0)]), [1, 2, 2])
  expect minutes(plan(site, 30)) == [10, 19, 1]
}

test "small zones share the gap that large ones leave, at a larger share" {
  (large, small) = (needs(9, 60, 60, 60), needs(1, 40, 40, 60))
  expect minutes(plan(on_one_pipe(10, [large, large, small, small]), 60)) == [30, 30, 30, 30]
}

test "the others share what the opening run leaves, from the first attempt" {
  zones = [60, 120, 180, 200].map(total => needs(10, total, total, 500))
  expect minutes(plan(with_first(on_one_pipe(10, zones), 3), 260, attempts: each(1, 200)))
    == [10, 20, 30, 200]
}

test "a marked zone's later runs are shared as usual" {
  zones = [needs(10, 40, 40, 0), needs(10, 40, 10, 1)]
  expect minutes(plan(with_first(on_one_pipe(10, zones), 1), 60)) == [30, 30]
}

// Returns the fairest minutes for zones that run one at a time, by giving out a minute at a time.
fn dealt_out(totals: [Int], window: Int) -> List<Int> {
  var dealt = totals.map(_ => 0)
  for _ in 0..window {
    short = List.filled_by(totals.size, at => at).filter(at => dealt[at] < totals[at])
    poorest = short.min_by(at => (F64(dealt[at]) / F64(totals[at]), totals[at])) else break
    dealt[poorest] += 1
  }

  dealt
}

test "a dozen branches, whose zones take turns, are all shared exactly" {
  set_time_limit(120s)

  var rng = random.new(each(0..10)), site = Site.new("main", 120), fairest = List<NightMinutes>()
  for branch in 0..12 {
    site.add_pipe("pipe {branch}", from: "main", limit: 10)
    totals = List.filled_by(rng.between(2, 5), _ => rng.between(10, 120))
    for at, total in totals {
      watering = needs(Flow(rng.between(6, 10)), total, total, 500)
      site.add_zone("zone {branch}.{at}", "pipe {branch}", watering)
    }

    for dealt in dealt_out(totals, 120) { fairest.push(dealt) }
  }

  goals = dispatch.goals(site, 120)
  expect shares.standing(site, goals, minutes(plan(site, 120)))
    == shares.standing(site, goals, fairest)
}

// Returns the fewest minutes that any green, tee, fairway and rough gets.
fn least_by_kind(site: Site) -> List<Int> {
  timetable = plan(site, 480).timetable
  expect rules.check(site, 480, timetable) and timetable.sum(runs => runs.size) <= 350

  var least = [480, 480, 480, 480]
  for at, watered in minutes_by_zone(timetable) {
    kind = [0, 1, 2, 2, 2, 3][at % 6]
    least[kind] = min(least[kind], watered)
  }

  copy least[..]
}

test "on the course, greens and tees get their totals, and every fairway at least 27 minutes" {
  set_time_limit(120s)

  least = least_by_kind(with_priorities(golf_course(), [1, 2, 3, 3, 3, 4]))
  expect least[0] == 18 and least[1] == 20 and least[2] >= 27
}

test "on the course with no priorities, every zone gets at least three quarters of its total" {
  set_time_limit(120s)

  least = least_by_kind(golf_course())
  for kind, total in [18, 20, 30, 30] { expect least[kind] * 4 >= total * 3 }
}

test "a large site gets fewer attempts at sharing" {
  sites =
    [0, 400, 401, 2000, 20_000].map(size => on_one_pipe(1, List.filled(size, needs(1, 1, 1, 0))))
  expect sites.map(site => affordable(200, site, 500)) == [200, 200, 100, 40, 20]
  expect sites.all(site => affordable(1, site, 500) == 1)
}
