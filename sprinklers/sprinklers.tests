import ./diagnosis
import ./samples {
  FreeSketch, ShortWindow, Sketch, contested_night, needs, on_one_pipe, packed_site, times,
  with_priorities,
}

test "a zone waters in its longest runs, with a soak between them" {
  night = plan(on_one_pipe(10, [needs(10, 25, 10, 20)]), 65)
  expect times(night) == ["0-10 30-40 60-65"] and night.shortfalls == []
}

test "a zone is left short before its soak is shortened or its runs are stretched" {
  night = plan(on_one_pipe(10, [needs(10, 25, 10, 20)]), 64)
  expect times(night) == ["0-10 30-40 60-64"]
  expect night.shortfalls == [Shortfall { zone: "zone 0", missing_minutes: 1 }]
}

test "the most important zones left short are listed first, and otherwise in the site's order" {
  site = on_one_pipe(10, List.filled(5, needs(1, 20, 20, 0)))
  expect plan(with_priorities(site, [9, 2, 5, 2, 1]), 10).shortfalls.map(short => short.zone)
    == ["zone 4", "zone 1", "zone 3", "zone 2", "zone 0"]
}

test "zones overlap where the pipes allow, and otherwise use each other's pauses" {
  zones = [needs(0.1, 20, 10, 10), needs(0.2, 20, 10, 10)]
  expect times(plan(on_one_pipe(0.3, zones), 60)) == ["0-10 20-30", "0-10 20-30"]
  expect times(plan(on_one_pipe(0.299, zones), 60)) == ["0-10 20-30", "10-20 30-40"]
}

test "zones on different branches take turns if a pipe above them is too small" {
  var site = Site.new("main", 100)
  site.add_pipe("north", from: "main", limit: 15)
  for name in ["left", "right"] {
    site.add_pipe(name, from: "north", limit: 50)
    site.add_zone(name, pipe: name, needs: needs(10, 5, 5, 0))
  }

  site.add_zone("verge", pipe: "main", needs: needs(90, 5, 5, 0))
  expect times(plan(site, 10)) == ["0-5", "5-10", "0-5"]
}

test "a run is cut short for a zone that can't wait" {
  night = plan(on_one_pipe(10, [needs(10, 20, 20, 0), needs(10, 2, 1, 15)]), 22)
  expect night.shortfalls == []
}

test "a zone that needs nothing gets nothing, and a site may have no zones" {
  expect times(plan(on_one_pipe(1, [needs(10, 0, 10, 10)]), 60)) == [""]
  expect plan(on_one_pipe(1, []), 1).shortfalls == []
}

test "the largest numbers don't overflow" {
  most = 1_000_000
  zones = [needs(1_000_000, most, most, most), needs(1_000_000, most, 1, most)]
  night = plan(on_one_pipe(1_000_000, zones), 1440)
  expect night.shortfalls.sum(short => short.missing_minutes) == 2 * most - 1440
}

test "every site gets a safe timetable, and reasons that can be put into words" (
  sketch: Sketch,
  window: ShortWindow,
) {
  expect_sound_plan(sketch.site(), window, default_attempts)
}

test "a site may have any numbers at all" (sketch: FreeSketch, window: Window) {
  expect_sound_plan(sketch.site(), window, attempts: 3)
}

test "zones may compete at any scale, for up to a whole day" (seed: Int) {
  (site, window) = contested_night(seed)
  expect_sound_plan(site, window, attempts: 3)
  expect_sound_plan(with_priorities(site, [2, 3, 1]), window, attempts: 3)
}

fn expect_sound_plan(site: Site, window: Window, attempts: Attempts) {
  night = plan(site, window, attempts)
  expect rules.check(site, window, night.timetable)
  expect verdict_lines(site, window, night.verdict).all(line => not line.is_empty())
  if night.verdict is :complete { expect diagnosis.find_reasons(site, window) == [] }
}

// Returns a zone and a minute at which it could safely be given more water, if there is one.
fn withheld_minute(site: Site, window: Window, timetable: [List<Run>]) -> (Int, Int)? {
  var trial = copy timetable
  for at, runs in timetable {
    for minute in 0..window {
      trial[at] = with_minute(runs, minute)
      if rules.check(site, window, trial) { return (at, minute) }
    }

    trial[at] = runs
  }

  none
}

// Adds a minute to the runs, and joins any that then touch.
fn with_minute(runs: [Run], minute: Int) -> List<Run> {
  var joined = List<Run>()
  for run in (runs + [Run { start: minute, end: minute + 1 }]).sorted_by(run => run.start) {
    if edit joined.last() is some(last) and last.end == run.start {
      last.end = run.end
    } else {
      joined.push(run)
    }
  }

  joined
}

test "a minute that's withheld is noticed" {
  site = on_one_pipe(10, [needs(10, 25, 10, 20)])
  expect withheld_minute(site, 31, [[]]) == (0, 0)
  expect withheld_minute(site, 31, [[Run { start: 0, end: 9 }]]) == (0, 9)
  expect withheld_minute(site, 31, [[Run { start: 0, end: 10 }]]) == (0, 30)
  expect withheld_minute(site, 30, [[Run { start: 0, end: 10 }]]) is none
}

test "no zone could safely be given one more minute" (sketch: Sketch, window: ShortWindow) {
  site = sketch.site()
  expect withheld_minute(site, window, plan(site, window).timetable) is none
}

test "no minute is withheld on a long night that can't fit" {
  set_time_limit(120s)

  var short_nights = 0
  for seed in 0..12 {
    (site, window) = contested_night(seed)
    night = plan(site, window, attempts: 3)
    expect withheld_minute(site, window, night.timetable) is none
    if night.shortfalls.size > 0 { short_nights += 1 }
  }

  expect short_nights >= 8
}

fn why_impossible(site: Site, window: Window) -> List<Text> {
  verdict_lines(site, window, plan(site, window).verdict)
}

fn verdict_lines(site: Site, window: Window, verdict: Verdict) -> List<Text> {
  :impossible(found) = verdict else return []
  var lines = List<Text>()
  for reason in found {
    explanation = explain(site, window, reason)
    lines.push(explanation.summary)
    lines.extend(explanation.details)
  }

  lines
}

test "a zone that overloads a pipe by itself is impossible, and the others are still watered" {
  var site = Site.new("main", 12.5)
  site.add_pipe("north", from: "main", limit: 15)
  site.add_zone("lawn", pipe: "north", needs: needs(20, 5, 5, 0))
  site.add_zone("roses", pipe: "north", needs: needs(12.5, 5, 5, 0))
  site.add_zone("resting", pipe: "north", needs: needs(20, 0, 5, 0))
  expect times(plan(site, 60)) == ["", "0-5", ""]
  expect why_impossible(site, 60) == [`Zone "lawn" draws 20, but pipe "main" carries at most 12.5.`]
}

test "a closed pipe cuts off the zones below it, and no others" {
  var site = Site.new("main", 10)
  site.add_pipe("north", from: "main", limit: 0)
  site.add_pipe("beds", from: "north", limit: 10)
  site.add_zone("pots", pipe: "beds", needs: needs(0.001, 5, 5, 0))
  site.add_zone("verge", pipe: "main", needs: needs(10, 1440, 1440, 0))
  expect times(plan(site, 1440)) == ["", "0-1440"]
  expect why_impossible(site, 1440)
    == [`Zone "pots" draws 0.001, but pipe "north" carries at most 0.`]
}

test "a zone whose runs and pauses outlast the window is impossible" {
  site = on_one_pipe(10, [needs(10, 25, 10, 20)])
  expect plan(site, 65).verdict == :complete
  expect why_impossible(site, 64) == [
    `Zone "zone 0" needs 25 min of water and 2 pauses of 20 min, 65 min in all, but the window is 64 min.`,
  ]
  expect why_impossible(on_one_pipe(10, [needs(10, 25, 25, 20)]), 24)
    == [`Zone "zone 0" needs 25 min of water, but the window is 24 min.`]
}

test "a job that the planner fails to fit isn't called impossible" {
  (small, large) = (needs(4, 10, 10, 60), needs(6, 9, 9, 60))
  site = on_one_pipe(10, [small, small, large, large])
  expect plan(site, 20, attempts: 1).verdict == :undecided
  expect plan(site, 20).verdict == :complete
}

test "more water than a pipe can carry in the window is impossible" {
  site = on_one_pipe(10, [needs(5, 30, 30, 0), needs(5, 30, 30, 0), needs(2.5, 4, 4, 0)])
  expect why_impossible(site, 30) == [
    `Pipe "main" carries at most 10, so this much water takes at least 31 min, `
      + "but the window is 30 min.",
    `"zone 0": 30 min at 5`,
    `"zone 1": 30 min at 5`,
    `"zone 2": 4 min at 2.5`,
  ]
}

test "zones whose pauses make them all start early can be impossible with the pipe mostly idle" {
  site = on_one_pipe(10, [needs(10, 20, 10, 60), needs(10, 20, 10, 60), needs(1, 5, 5, 0)])
  expect plan(site, 90).verdict == :complete
  expect why_impossible(site, 89) == [
    `Pipe "main" carries at most 10, so this much water takes at least 20 min, `
      + "but only the first 19 min will do, to leave time for later runs and pauses.",
    `"zone 0": 10 min at 10`,
    `"zone 1": 10 min at 10`,
  ]
}

test "zones that have to take turns can be impossible with water to spare" {
  site = on_one_pipe(10, [needs(6, 20, 20, 0), needs(1, 5, 5, 0), needs(5, 11, 11, 0)])
  expect plan(site, 31).verdict == :complete
  expect why_impossible(site, 30) == [
    `Pipe "main" carries at most 10, so these zones run at most 1 at a time `
      + "and take at least 31 min, but the window is 30 min.",
    `"zone 0": 20 min at 6`,
    `"zone 2": 11 min at 5`,
  ]
}

test "a zone that's impossible by itself isn't held against its pipes" {
  fitting = needs(10, 30, 30, 0)
  expect plan(on_one_pipe(10, [fitting, needs(10, 31, 31, 0)]), 30).verdict
    == :impossible([:night_too_short(1)])
  expect plan(on_one_pipe(10, [fitting, needs(11, 30, 30, 0)]), 30).verdict
    == :impossible([:pipe_too_small(1, 0)])
}

// Returns a checksum of the timetables of those nights that are fully watered, and their number.
fn fully_watered(sites: [Site], window: Window, attempts: Attempts) -> (Int, Int) {
  var checksum = 0, count = 0
  for site in sites {
    night = plan(site, window, attempts)
    if night.verdict is not :complete { continue }
    for byte in times(night).join(",").bytes { checksum = (checksum * 257 + byte) % 1_000_000_007 }
    count += 1
  }

  (checksum, count)
}

// The figures were recorded before zones had priorities. Most of these nights take several
// attempts.
test "a night that was fully watered keeps its timetable, whatever its priorities" {
  set_time_limit(120s)

  priorities: List<Priority> = each([5], [9, 1], [3, 1, 4, 1, 5, 9, 2, 6])
  sites = List.filled_by(30, seed => with_priorities(packed_site(seed, 12, 50, 240), priorities))
  expect fully_watered(sites, 240, default_attempts) == (753772341, 28)
}
