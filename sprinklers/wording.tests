import ./diagnosis
import ./samples { contested_night, needs, on_one_pipe, route_of }
import ./site { Thousandths, Watering }

test "a reason that doesn't hold isn't put into words" {
  site = on_one_pipe(10, [needs(10, 30, 10, 30)])
  crowd = Crowd { pipe: 0, zones: [0], deadline: 90 }
  expect explain(site, 89, :night_too_short(0)) succeeds
  expect explain(site, 90, :night_too_short(0)) fails FalseReason {}
  expect explain(site, 1440, :night_too_short(0)) fails FalseReason {}
  expect explain(site, 90, :pipe_too_small(0, 0)) fails FalseReason {}
  expect explain(site, 90, :too_much_water(crowd)) fails FalseReason {}
  expect explain(site, 90, :too_many_turns(crowd, 0)) fails FalseReason {}
}

test "a reason about a zone, a pipe or a minute that isn't there is refused" {
  site = on_one_pipe(10, [needs(20, 30, 30, 0)])
  crowd = each(
    Crowd { pipe: 1, zones: [0], deadline: 30 },
    Crowd { pipe: 0, zones: [0, 1], deadline: 30 },
    Crowd { pipe: 0, zones: [0], deadline: 31 },
  )
  expect explain(site, 30, :too_much_water(crowd)) fails FalseReason {}
  expect explain(site, 30, :too_many_turns(crowd, 0)) fails FalseReason {}
  expect explain(site, 30, :night_too_short(1)) fails FalseReason {}
  expect explain(site, 30, :pipe_too_small(1, 0)) fails FalseReason {}
  expect explain(site, 30, :pipe_too_small(0, 1)) fails FalseReason {}
}

test "zones on a closed pipe can't run, however long the night" {
  site = on_one_pipe(0, [needs(2.5, 30, 10, 0), needs(1, 0, 10, 0)])
  crowd = Crowd { pipe: 0, zones: [0], deadline: 60 }
  expected = Explanation {
    summary: `Pipe "main" carries at most 0, so none of these zones can run.`,
    details: [`"zone 0": 30 min at 2.5`],
  }

  expect explain(site, 60, :too_much_water(crowd)) == expected
  expect explain(site, 60, :too_many_turns(crowd, 0)) == expected
  expect explain(site, 60, :too_much_water(Crowd { ..crowd, zones: [1] })) fails FalseReason {}
}

test "the water of a great many of the largest zones doesn't overflow" {
  site = on_one_pipe(0.001, List.filled(10_000, needs(1_000_000, 1_000_000, 1, 0)))
  crowd = Crowd { pipe: 0, zones: List.filled_by(10_000, at => at), deadline: 60 }
  expect explain(site, 60, :too_much_water(crowd)).summary
    == `Pipe "main" carries at most 0.001, so this much water takes at least `
      + "10000000000000000000 min, but the window is 60 min."
}

test "the time that the water takes is rounded up, however little is left over" {
  site = on_one_pipe(10, [needs(10, 30, 30, 0), needs(0.001, 1, 1, 0)])
  crowd = Crowd { pipe: 0, zones: [0, 1], deadline: 30 }
  expect explain(site, 30, :too_much_water(crowd)).summary
    == `Pipe "main" carries at most 10, so this much water takes at least 31 min, `
      + "but the window is 30 min."
}

test "the time that the turns take is shared among those that fit at once, and rounded up" {
  (last_total, minutes) = each((1, 11), (2, 11), (3, 11), (4, 12))
  site = on_one_pipe(11, [10, 10, 10, last_total].map(total => needs(3, total, 10, 0)))
  crowd = Crowd { pipe: 0, zones: [0, 1, 2, 3], deadline: 10 }
  expect explain(site, 10, :too_many_turns(crowd, 3)).summary
    == `Pipe "main" carries at most 11, so these zones run at most 3 at a time `
      + "and take at least {minutes} min, but the window is 10 min."
}

test "every name and figure in an explanation agrees with a slow count" {
  var found = List<Reason>(), early_deadlines = 0
  for seed in 0..400 {
    (site, window) = contested_night(seed)
    for reason in diagnosis.find_reasons(site, window) {
      explanation = explain(site, window, reason)
      lines = [explanation.summary] + explanation.details
      expect lines.map(line => read_facts(line)) == expected_facts(site, window, reason)
      found.push(reason)
      if explanation.summary.contains("only the first") { early_deadlines += 1 }
    }
  }

  // The nights have to go on reaching each kind of explanation.
  expect found.count(reason => reason is :pipe_too_small(_, _)) >= 20
  expect found.count(reason => reason is :night_too_short(_)) >= 20
  expect found.count(reason => reason is :too_much_water(_)) >= 20
  expect found.count(reason => reason is :too_many_turns(_, at_once) and at_once > 1) >= 5
  expect early_deadlines >= 5
}

// What a line says without its words: the names in quotes, and the numbers outside them.
data Facts { names: List<Text> = [], figures: List<Thousandths> = [] }

fn read_facts(line: Str) -> Facts {
  var facts = Facts {}
  for at, piece in line.split('"').list() {
    if at % 2 == 1 {
      facts.names.push(piece)
    } else {
      facts.figures += piece.words()
        .filter_map(word => { Thousandths.read(word.trim_suffix(",").trim_suffix(".")) })
    }
  }

  facts
}

// This shares no arithmetic with the library.
fn expected_facts(site: Site, window: Window, reason: Reason) -> List<Facts> {
  match reason {
    :pipe_too_small(zone_at, pipe_at) => {
      (zone, pipe) = (site.zones[zone_at], site.pipes[pipe_at])
      expect route_of(site, zone.pipe).has(pipe_at) and zone.needs.flow > pipe.limit
      [Facts { names: [zone.name, pipe.name], figures: [zone.needs.flow, pipe.limit] }]
    }
    :night_too_short(at) => [span_facts(site.zones[at], window)]
    :too_much_water(crowd) => crowd_facts(site, window, crowd, takes_turns: false)
    :too_many_turns(crowd, _) => crowd_facts(site, window, crowd, takes_turns: true)
  }
}

fn span_facts(zone: Zone, window: Window) -> Facts {
  (total, pause) = (zone.needs.total, max(zone.needs.soak, 1))
  pauses = steps_to_cover(total, zone.needs.longest_run) - 1
  span = total + pauses * pause
  expect span > window
  figures: List<Int> = if pauses == 0 {
    [total, window]
  } else {
    [total, pauses, pause, span, window]
  }

  Facts { names: [zone.name], figures: figures.map(figure => Thousandths(figure)) }
}

fn crowd_facts(site: Site, window: Window, crowd: Crowd, takes_turns: Bool) -> List<Facts> {
  pipe = site.pipes[crowd.pipe]
  var details = List<Facts>(), flows = List<Int>(), water = 0, time = 0
  for at in crowd.zones {
    zone = site.zones[at]
    due = left_after(zone.needs, window - crowd.deadline)
    expect route_of(site, zone.pipe).has(crowd.pipe) and due > 0
    details.push(Facts { names: [zone.name], figures: [Thousandths(due), zone.needs.flow] })
    flows.push(zone.needs.flow.units)
    water += due * zone.needs.flow.units
    time += due
  }

  flows.sort()
  while flows.sum() > pipe.limit.units { _ = flows.pop() }
  minutes = if takes_turns {
    steps_to_cover(time, flows.size)
  } else {
    steps_to_cover(water, pipe.limit.units)
  }

  expect minutes > crowd.deadline
  var summary = Facts { names: [pipe.name], figures: [pipe.limit] }
  if takes_turns { summary.figures.push(Thousandths(flows.size)) }
  summary.figures += [Thousandths(minutes), Thousandths(crowd.deadline)]
  [summary] + details
}

// Returns the minutes that a zone still needs after it has had the site to itself for a while.
fn left_after(watering: Watering, minutes: Int) -> Int {
  var left: Int = watering.total, clock = 0
  while clock < minutes {
    left -= min(left, min(watering.longest_run, minutes - clock))
    clock += watering.longest_run + max(watering.soak, 1)
  }

  left
}

fn steps_to_cover(amount: Int, step: Int) -> Int {
  var steps = 0
  while steps * step < amount { steps += 1 }
  steps
}
