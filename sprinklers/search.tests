import ./reasons { Crowd }
import ./samples { Sketch, needs, on_one_pipe, packed_site }

fn missing_minutes(site: Site, window: Window, attempts: Attempts) -> Int {
  timetable = best_timetable(site, window, attempts)
  expect rules.check(site, window, timetable)
  site.zones.sum(zone => zone.needs.total) - timetable.sum(runs => rules.minutes_watered(runs))
}

test "a later attempt fits a night that the first doesn't" {
  // The first attempt starts the two longest zones, and then has no room to pair up the others.
  site = on_one_pipe(10, [
    needs(4, 10, 10, 60),
    needs(4, 10, 10, 60),
    needs(6, 9, 9, 60),
    needs(6, 9, 9, 60),
  ])
  expect missing_minutes(site, 20, 1) > 0
  expect missing_minutes(site, 20, 200) == 0
}

test "nearly all tightly packed nights are fitted" {
  set_time_limit(120s)

  var fitted = 0
  for seed in 0..40 {
    if missing_minutes(packed_site(seed, 16, 50, 420), 420, 200) == 0 { fitted += 1 }
  }

  expect fitted >= 38
}

test "more attempts never miss more minutes" (sketch: Sketch) {
  expect missing_minutes(sketch.site(), 40, 5) <= missing_minutes(sketch.site(), 40, 1)
}

test "a worse attempt never replaces a better one" {
  site = packed_site(each(0..3), 16, 50, 420)
  missing = List.filled_by(12, at => missing_minutes(site, 360, attempts: at + 1))
  expect missing.reversed().is_sorted()
}

test "the best attempt is kept, even if none fits" {
  // The north pipe's zones fit only in a later attempt, and the south's are always 2 minutes short.
  var site = Site.new("main", 20)
  for pipe in ["north", "south"] { site.add_pipe(pipe, from: "main", limit: 10) }
  for at in 0..2 {
    site.add_zone("small {at}", "north", needs(4, 10, 10, 60))
    site.add_zone("large {at}", "north", needs(6, 9, 9, 60))
    site.add_zone("crowded {at}", "south", needs(10, 11, 11, 0))
  }

  expect missing_minutes(site, 20, 1) > 2
  expect missing_minutes(site, 20, 200) == 2
}

test "only an overcrowded pipe cuts the search short" {
  crowd = Crowd { pipe: 0, zones: [0, 1], deadline: 10 }
  expect not is_overcrowded([:night_too_short(0), :pipe_too_small(1, 0)])
  expect is_overcrowded([:too_much_water(crowd)])
  expect is_overcrowded([:too_many_turns(crowd, 1)])
}
