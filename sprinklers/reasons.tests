// Each reason here is false by a small margin, or about the wrong zones, and has to be refused.

import ./samples { needs, on_one_pipe }

test "a zone that just fits its pipe and the window is no reason" {
  site = on_one_pipe(10, [needs(10, 25, 10, 20)])
  expect not holds(site, 65, :pipe_too_small(0, 0))
  expect not holds(site, 65, :night_too_short(0))
  expect holds(site, 64, :night_too_short(0))
}

test "a zone isn't counted twice, or against a pipe that it doesn't use" {
  var site = on_one_pipe(10, [needs(10, 20, 20, 0)])
  site.add_pipe("north", from: "main", limit: 1)
  expect not holds(site, 20, :pipe_too_small(0, 1))
  expect not holds(site, 20, :too_much_water(Crowd { pipe: 1, zones: [0], deadline: 20 }))
  expect not holds(site, 20, :too_much_water(Crowd { pipe: 0, zones: [0, 0], deadline: 20 }))
}

test "zones that fit two at a time aren't said to fit one at a time" {
  site = on_one_pipe(10, [needs(9, 10, 10, 0), needs(4, 10, 10, 0), needs(6, 10, 10, 0)])
  crowd = Crowd { pipe: 0, zones: [0, 1, 2], deadline: 20 }
  expect not holds(site, 20, :too_many_turns(crowd, 1))
  expect not holds(site, 20, :too_many_turns(crowd, 2))
  expect holds(site, 14, :too_many_turns(Crowd { ..crowd, deadline: 14 }, 2))
}
