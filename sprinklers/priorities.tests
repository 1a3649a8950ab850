import ./samples {
  ShortWindow, Sketch, contested_night, minutes, needs, on_one_pipe, packed_site, pipes_of,
  small_park, tightest_window, with_first, with_priorities,
}
import ./sprinklers { plan }

test "a more important zone is served first, even if that waters fewer minutes in all" {
  site = on_one_pipe(10, [needs(5, 30, 30, 0), needs(5, 30, 30, 0), needs(10, 30, 30, 0)])
  expect minutes(plan(with_priorities(site, [2, 2, 1]), 30)) == [0, 0, 30]
  expect minutes(plan(with_priorities(site, [1, 1, 2]), 30)) == [30, 30, 0]
}

test "a less important zone gets the water that the others can't use" {
  site = on_one_pipe(10, [needs(10, 30, 30, 0), needs(10, 30, 10, 10)])
  expect minutes(plan(with_priorities(site, [9, 1]), 30)) == [10, 20]
}

test "a more important zone may run later, to make room for another" {
  site = on_one_pipe(10, [needs(10, 30, 30, 0), needs(10, 10, 10, 10), needs(10, 20, 10, 10)])
  expect minutes(plan(with_priorities(site, [3, 1, 2]), 30)) == [0, 10, 20]
}

// Plans the job again with each number of priorities left out, as a caller would.
fn expect_no_zone_loses(site: Site, window: Window, attempts: Attempts) {
  with_all = minutes(plan(site, window, attempts))
  for last in Set.of(site.zones.map(zone => zone.priority)) {
    var smaller = pipes_of(site), positions = List<Size>()
    for at, zone in site.zones {
      if zone.priority > last { continue }
      smaller.add_zone(zone.name, site.pipes[zone.pipe].name, zone.needs, zone.priority)
      if site.first == at { smaller.mark_first(zone.name) }
      positions.push(at)
    }

    for at, without in minutes(plan(smaller, window, attempts)) {
      expect with_all[positions[at]] >= without
    }
  }
}

type FewAttempts = Int where 1 <= it <= 50

test "no zone loses a minute to less important ones" (
  sketch: Sketch,
  window: ShortWindow,
  attempts: FewAttempts,
) {
  expect_no_zone_loses(sketch.site(), window, attempts)
}

test "no zone loses a minute to less important ones, on a night of any length" (seed: Int) {
  (site, window) = contested_night(seed)
  expect_no_zone_loses(with_priorities(site, [2, 3, 1, 2]), window, attempts: 4)
}

test "no zone loses a minute to less important ones, whichever zone is marked" (
  sketch: Sketch,
  window: ShortWindow,
  attempts: FewAttempts,
  marked: u8,
) {
  site = sketch.site()
  if site.zones.is_empty() { return }
  expect_no_zone_loses(with_first(site, Int(marked) % site.zones.size), window, attempts)
}

test "no zone loses a minute to an opening run, on a night of any length" (seed: Int) {
  (site, window) = contested_night(seed)
  expect_no_zone_loses(with_first(with_priorities(site, [2, 1, 3, 2]), 0), window, attempts: 4)
}

test "zones that only just fit by themselves lose nothing to one that asks for the whole night" {
  set_time_limit(120s)

  var site = with_priorities(packed_site(each(0..10), 12, 50, 240), [1, 2, 2])
  site.add_zone("field", "pipe 0", needs(8, 240, 240, 0), priority: 3)
  expect_no_zone_loses(site, 240, attempts: each(1, 200))
}

test "a marked night that only just fits loses nothing to a zone that asks for all of it" {
  set_time_limit(120s)

  attempts = each(1, 2, 10)
  for seed in 0..300 {
    for park in [small_park(seed), with_priorities(small_park(seed), [2, 1, 1, 1, 1, 1, 1, 1])] {
      // The pot needs almost nothing, but gives the planner another try at the other zones.
      var site = with_first(park, 0)
      site.add_zone("pot", "main", needs(1, 1, 1, 0), priority: 8)
      window = tightest_window(site, attempts)
      site.add_zone("field", "main", needs(12, window, window, 0), priority: 9)
      expect_no_zone_loses(site, window, attempts)
    }
  }
}

test "a night that only just fits with no priorities fits with them, with or without a mark" {
  set_time_limit(120s)

  (attempts, is_marked) = (each(2, 10, 40), each(false, true))
  for seed in 0..300 {
    var site = small_park(seed), unranked = with_priorities(site, [5])
    if is_marked {
      (site, unranked) = (with_first(site, 0), with_first(unranked, 0))
    }

    window = tightest_window(unranked, attempts)
    expect plan(site, window, attempts).verdict == :complete

    site.add_zone("field", "main", needs(12, window, window, 0), priority: 9)
    expect_no_zone_loses(site, window, attempts)
  }
}
