const needs = Watering { flow: 12.5, total: 30, longest_run: 10, soak: 20 }

test "pipes branch from the supply, and zones sit at their ends" {
  var site = Site.new("main", 100)
  site.add_pipe("north", from: "main", limit: 60)
  site.add_pipe("beds", from: "north", limit: 20)
  site.add_zone("roses", pipe: "beds", needs: needs)
  expect site.pipes.map(pipe => pipe.parent) == [none, 0, 1]
  expect site.zones == [Zone { name: "roses", pipe: 2, needs }]
}

test "a zone's priority is 5 unless another is given" {
  var site = Site.new("main", 100)
  site.add_zone("roses", pipe: "main", needs: needs)
  site.add_zone("green", pipe: "main", needs: needs, priority: 1)
  expect site.zones.map(zone => zone.priority) == [5, 1]
}

test "a name that's unknown or already taken is refused" {
  var site = Site.new("main", 100)
  site.add_zone("roses", pipe: "main", needs: needs)
  expect site.add_pipe("loop", from: "loop", limit: 1) fails :unknown_pipe("loop")
  expect site.add_pipe("main", from: "main", limit: 1) fails :duplicate_pipe("main")
  expect site.add_zone("lawn", pipe: "east", needs: needs) fails :unknown_pipe("east")
  expect site.add_zone("roses", pipe: "main", needs: needs) fails :duplicate_zone("roses")
}

test "one zone may be marked to go first, and a second is refused" {
  var site = Site.new("main", 100)
  for name in ["roses", "lawn"] { site.add_zone(name, pipe: "main", needs: needs) }
  expect site.mark_first("beds") fails :unknown_zone("beds")
  expect site.first is none

  site.mark_first("lawn")
  site.mark_first("lawn")
  expect site.mark_first("roses") fails :second_mark("lawn", "roses")
  expect site.first == 1
}

test "the mark stays with its zone when less important ones are left out" {
  var site = Site.new("main", 100)
  for priority in [3, 1, 2] { site.add_zone("zone {priority}", "main", needs, priority) }
  site.mark_first("zone 2")
  expect [3, 2, 1].map(priority => site.down_to(priority).first) == [2, 1, none]
}

test "an opening run lasts for the longest run, the total or the window, whichever is least" {
  expect [9, 10, 11].map(window => needs.opening_minutes(window)) == [9, 10, 10]
  expect Watering { ..needs, total: 7 }.opening_minutes(11) == 7
}

test "a zone that needs no soak still pauses for a minute" {
  expect needs.pause() == 20
  expect Watering { ..needs, soak: 0 }.pause() == 1
}

test "the last run needs no pause after it" {
  expect [0, 1, 10, 11, 30].map(minutes => needs.span_of(minutes)) == [0, 1, 10, 31, 70]
  expect [0, 9, 30, 31, 70].map(minutes => needs.most_in(minutes)) == [0, 9, 10, 11, 30]
}
