// The rules' own words are tried here on timetables that are right or wrong by a single minute.

// Two zones can't share the north pipe, and all three can't share the supply.
fn garden() -> Site {
  var site = Site.new("main", 20)
  site.add_pipe("north", from: "main", limit: 15)
  site.add_pipe("beds", from: "north", limit: 100)
  needs = Watering { flow: 10, total: 15, longest_run: 10, soak: 20 }
  site.add_zone("roses", pipe: "beds", needs: needs)
  site.add_zone("lawn", pipe: "north", needs: Watering { ..needs, flow: 5.001, soak: 0 })
  site.add_zone("verge", pipe: "main", needs: needs)
  site.add_zone("pots", pipe: "main", needs: Watering { ..needs, flow: 0.001 })
  site
}

fn accepts(
  roses: [(Minutes, Minutes)] = [],
  lawn: [(Minutes, Minutes)] = [],
  verge: [(Minutes, Minutes)] = [],
  pots: [(Minutes, Minutes)] = [],
) -> Bool {
  timetable = [roses, lawn, verge, pots].map(runs => runs.map(((start, end)) => Run { start, end }))
  check(garden(), 60, timetable)
}

test "a pipe may be filled, but not overloaded, however far upstream it is" {
  expect accepts(roses: [(0, 10)], verge: [(0, 10)])
  expect not accepts(roses: [(0, 10)], verge: [(0, 10)], pots: [(9, 10)])
  expect accepts(roses: [(0, 10)], lawn: [(10, 20)])
  expect not accepts(roses: [(0, 10)], lawn: [(9, 19)])
}

test "a pause may not be shortened, even after a short run" {
  expect accepts(roses: [(0, 1), (21, 30)])
  expect not accepts(roses: [(0, 1), (20, 30)])
  expect not accepts(roses: [(40, 45), (0, 5)])
}

test "a run may not be stretched, even by another that touches it" {
  expect not accepts(roses: [(0, 11)])
  expect accepts(lawn: [(0, 10), (11, 16)])
  expect not accepts(lawn: [(0, 10), (10, 15)])
}

test "a zone may be left short, but not overwatered" {
  expect accepts()
  expect accepts(roses: [(0, 10), (30, 35)])
  expect not accepts(roses: [(0, 10), (30, 36)])
}

test "runs stay inside the window" {
  expect accepts(roses: [(50, 60)])
  expect not accepts(roses: [(51, 61)])
}

test "a timetable has a row for every zone" { expect not check(garden(), 60, []) }
