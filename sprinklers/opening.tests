import ./samples {
  ShortWindow, Sketch, contested_night, golf_course, minutes, needs, on_one_pipe, route_of,
  small_park, tightest_window, times, with_first, with_priorities,
}
import ./sprinklers { Plan, Priority, Reason, plan }

test "the opening run lasts for the longest run, the total or the window, whichever is least" {
  for (total, window, expected) in [(12, 20, "0-10"), (7, 20, "0-7"), (12, 4, "0-4"), (0, 20, "")] {
    site = on_one_pipe(10, [needs(10, 60, 60, 0), needs(10, total, 10, 60)])
    expect times(plan(with_first(site, 1), window))[1] == expected
  }
}

test "the opening run counts toward the total, and the full soak pause follows it" {
  expect times(plan(with_first(on_one_pipe(10, [needs(10, 15, 10, 20)]), 0), 90)) == ["0-10 30-35"]
  expect times(plan(with_first(on_one_pipe(10, [needs(10, 15, 10, 0)]), 0), 90)) == ["0-10 11-16"]
}

test "a marked zone that overloads a pipe by itself stays off" {
  site = on_one_pipe(10, [needs(10, 10, 10, 0), needs(10.001, 10, 10, 0)])
  expect times(plan(with_first(site, 1), 30)) == ["0-10", ""]
}

// These fit in 30 minutes only if the first zone has the first minute.
fn green_and_beds(priorities: [Priority]) -> Site {
  with_priorities(on_one_pipe(10, [needs(10, 20, 10, 10), needs(10, 10, 10, 10)]), priorities)
}

test "a night that only the mark keeps from fitting isn't called impossible" {
  site = with_first(green_and_beds([5, each(1, 5)]), 1)
  expect times(plan(site, 30)) == ["10-20", "0-10"] and plan(site, 30).verdict == :undecided
}

test "the mark is set aside if it would cost a more important zone a minute" {
  site = with_first(green_and_beds([1, 9]), 1)
  expect times(plan(site, 30)) == ["0-10 20-30", "10-20"] and plan(site, 30).verdict == :complete
  expect times(plan(site, 39)) == ["0-10 20-30", "10-20"]
  expect times(plan(site, 40)) == ["10-20 30-40", "0-10"]
}

test "on a short night, a more important zone waits for the opening run if it can afford to" {
  zones = [needs(10, 20, 20, 30), needs(10, 30, 30, 0), needs(10, 10, 10, 30)]
  site = with_priorities(on_one_pipe(10, zones), [1, each(8, 9), 8])
  expect times(plan(with_first(site, 2), 30)) == ["10-30", "", "0-10"]
}

test "on the course, a rough goes first though the fairways are short, and they lose nothing" {
  set_time_limit(120s)

  course = with_priorities(golf_course(), [1, 2, 3, 3, 3, 4])
  rough = each(5, 107)
  timetable = plan(with_first(course, rough), 480).timetable
  expect timetable[rough].first() == Run { start: 0, end: 15 }
  for at, minutes in rules.minutes_by_zone(plan(course.down_to(3), 480).timetable) {
    expect rules.minutes_watered(timetable[at / 5 * 6 + at % 5]) >= minutes
  }
}

fn reasons_of(night: Plan) -> List<Reason> {
  if night.verdict is :impossible(found) { found } else { [] }
}

fn expect_mark_works(site: Site, window: Window, marked: Size) {
  (night, unmarked) = (plan(with_first(site, marked), window, 4), plan(site, window, 4))
  expect rules.check(site, window, night.timetable)
  expect reasons_of(night) == reasons_of(unmarked)

  zone = site.zones[marked]
  end = min(min(zone.needs.longest_run, zone.needs.total), window)
  if end == 0 or route_of(site, zone.pipe).any(at => site.pipes[at].limit < zone.needs.flow) {
    expect night == unmarked
  } else if night.timetable[marked].first() != Run { start: 0, end } {
    expect site.zones.any(other => other.priority < zone.priority)
    expect night.mark_set_aside == zone.name
    expect night == Plan { ..unmarked, mark_set_aside: zone.name }
      or would_break_priorities(with_first(site, marked), window, 4, unmarked)
  } else {
    expect night.mark_set_aside is none
  }
}

test "a marked zone that can run opens the night or is set aside, and the reasons stay the same" (
  sketch: Sketch,
  window: ShortWindow,
  marked: u8,
) {
  site = sketch.site()
  if site.zones.size > 0 {
    expect_mark_works(site, window, Int(marked) % site.zones.size)
  }
}

test "a zone may be marked at any scale, for up to a whole day" (seed: Int, marked: u8) {
  (site, window) = contested_night(seed)
  expect_mark_works(with_priorities(site, [2, 1, 3]), window, Int(marked) % site.zones.size)
}

// Whether the unmarked plan gives some zone less than the marked job does without its last
// priority.
fn would_break_priorities(site: Site, window: Window, attempts: Attempts, unmarked: Plan) -> Bool {
  last = site.priorities().last() else return false
  var minutes = List<Int>()
  for at, runs in unmarked.timetable {
    if site.zones[at].priority < last { minutes.push(rules.minutes_watered(runs)) }
  }

  for at, runs in plan(site.down_to(last - 1), window, attempts).timetable {
    if minutes[at] < rules.minutes_watered(runs) { return true }
  }

  false
}

fn expect_no_mark_costs_more_important_zones(site: Site, window: Window, attempts: Attempts) {
  unmarked = plan(site, window, attempts)
  owed = rules.minutes_by_zone(unmarked.timetable)
  for marked, zone in site.zones {
    night = plan(with_first(site, marked), window, attempts)
    if unmarked.verdict is :complete and night.mark_set_aside is not none {
      expect night.verdict == :complete
    }

    for at, minutes in rules.minutes_by_zone(night.timetable) {
      if site.zones[at].priority >= zone.priority { continue }
      expect minutes >= owed[at]
        or would_break_priorities(with_first(site, marked), window, attempts, unmarked)
    }
  }
}

test "no mark costs a more important zone a minute, on a night that only just fits" {
  set_time_limit(120s)

  attempts = each(1, 2, 10)
  for seed in 0..800 {
    site = small_park(seed)
    expect_no_mark_costs_more_important_zones(site, tightest_window(site, attempts), attempts)
  }
}

test "on a short night, a mark costs a more important zone nothing unless the two rules clash" {
  set_time_limit(120s)

  attempts = each(1, 2, 10)
  for seed in 0..200 {
    site = small_park(seed)
    window = tightest_window(site, attempts) - 1 - seed % 4
    expect_no_mark_costs_more_important_zones(site, window, attempts)
  }
}

test "a fully watered night stays so if any zone that already opens it is marked" {
  set_time_limit(120s)

  attempts = each(2, 10)
  var tried = 0
  for seed in 0..400 {
    site = small_park(seed)
    window = tightest_window(site, attempts)
    for at, runs in plan(site, window, attempts).timetable {
      watering = site.zones[at].needs
      if runs.first() != Run { start: 0, end: min(watering.longest_run, watering.total) } {
        continue
      }

      night = plan(with_first(site, at), window, attempts)
      expect night.verdict == :complete and night.timetable[at].first() == runs.first()
      tried += 1
    }
  }

  expect tried >= 400
}

// On each of these nights, the zone at `gainer` gets more in the whole job with no mark than it was
// served before the marked zone's priority was added. The first search for room only spares what it
// was served, so without a second the mark would be set aside. Such nights are too rare for the
// tests above to draw, and these were found by trying many more seeds.
data LateGain { seed: Int, marked: Size, gainer: Size, window: Window, attempts: Attempts }

test "room is looked for again if a more important zone gets more with no mark" {
  LateGain { seed, marked, gainer, window, attempts } = each(
    LateGain { seed: 1280, marked: 4, gainer: 6, window: 38, attempts: 2 },
    LateGain { seed: 2368, marked: 4, gainer: 6, window: 36, attempts: 5 },
    LateGain { seed: 3039, marked: 2, gainer: 1, window: 16, attempts: 5 },
  )
  site = small_park(seed)
  more_important = site.down_to(site.zones[marked].priority - 1)
  at = more_important.zones.find(site.zones[gainer]) else panic("the gainer is more important")
  served = minutes(plan(more_important, window, attempts))[at]
  expect minutes(plan(site, window, attempts))[gainer] > served

  expect plan(with_first(site, marked), window, attempts).mark_set_aside is none
  expect_no_mark_costs_more_important_zones(site, window, attempts)
}

test "if the two rules clash, no zone loses a minute to a less important one" {
  zones = [
    needs(10, 10, 2, 0),
    needs(5, 6, 5, 4),
    needs(9, 14, 1, 6),
    needs(4, 5, 1, 8),
    needs(10, 14, 7, 6),
  ]
  site = with_first(with_priorities(on_one_pipe(12, zones), [1, 1, 1, 2, 3]), 3)
  expect minutes(plan(site.down_to(2), 15, 4)) == [8, 5, 2, 2]
  expect minutes(plan(site.unmarked(), 15, 4)) == [7, 6, 2, 2, 0]
  expect minutes(plan(site, 15, 4)) == [8, 5, 2, 2, 0]
}

test "a mark is set aside for a new timetable, if that keeps both rules" {
  zones = [
    needs(5, 9, 7, 6),
    needs(3, 10, 7, 1),
    needs(3, 3, 1, 5),
    needs(7, 13, 8, 2),
    needs(4, 11, 4, 8),
    needs(10, 7, 4, 8),
  ]
  site = with_first(with_priorities(on_one_pipe(12, zones), [1, 1, 1, 1, 2, 3]), 4)
  expect minutes(plan(site.down_to(2), 16, 10)) == [8, 9, 3, 11, 5]
  expect minutes(plan(site.unmarked(), 16, 10)) == [8, 10, 3, 11, 4, 0]

  night = plan(site, 16, 10)
  expect minutes(night) == [8, 10, 3, 11, 5, 0] and night.mark_set_aside == "zone 4"
}
