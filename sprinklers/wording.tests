import ./samples { needs, on_one_pipe }

test "a reason that doesn't hold isn't put into words" {
  site = on_one_pipe(10, [needs(10, 30, 10, 30)])
  crowd = Crowd { pipe: 0, zones: [0], deadline: 90 }
  expect explain(site, 89, :night_too_short(0)) succeeds
  expect explain(site, 90, :night_too_short(0)) fails FalseReason {}
  expect explain(site, 1440, :night_too_short(0)) fails FalseReason {}
  expect explain(site, 90, :pipe_too_small(0, 0)) fails FalseReason {}
  expect explain(site, 90, :too_much_water(crowd)) fails FalseReason {}
  expect explain(site, 90, :too_many_turns(crowd, 0)) fails FalseReason {}
}

test "a reason about a zone, a pipe or a minute that isn't there is refused" {
  site = on_one_pipe(10, [needs(20, 30, 30, 0)])
  crowd = each(
    Crowd { pipe: 1, zones: [0], deadline: 30 },
    Crowd { pipe: 0, zones: [0, 1], deadline: 30 },
    Crowd { pipe: 0, zones: [0], deadline: 31 },
  )
  expect explain(site, 30, :too_much_water(crowd)) fails FalseReason {}
  expect explain(site, 30, :too_many_turns(crowd, 0)) fails FalseReason {}
  expect explain(site, 30, :night_too_short(1)) fails FalseReason {}
  expect explain(site, 30, :pipe_too_small(1, 0)) fails FalseReason {}
  expect explain(site, 30, :pipe_too_small(0, 1)) fails FalseReason {}
}

test "zones on a closed pipe can't run, however long the night" {
  site = on_one_pipe(0, [needs(2.5, 30, 10, 0), needs(1, 0, 10, 0)])
  crowd = Crowd { pipe: 0, zones: [0], deadline: 60 }
  expected = Explanation {
    summary: `Pipe "main" carries at most 0, so none of these zones can run.`,
    details: [`"zone 0": 30 min at 2.5`],
  }

  expect explain(site, 60, :too_much_water(crowd)) == expected
  expect explain(site, 60, :too_many_turns(crowd, 0)) == expected
  expect explain(site, 60, :too_much_water(Crowd { ..crowd, zones: [1] })) fails FalseReason {}
}

test "the water of a great many of the largest zones doesn't overflow" {
  site = on_one_pipe(0.001, List.filled(10_000, needs(1_000_000, 1_000_000, 1, 0)))
  crowd = Crowd { pipe: 0, zones: List.filled_by(10_000, at => at), deadline: 60 }
  expect explain(site, 60, :too_much_water(crowd)).summary
    == `Pipe "main" carries at most 0.001, so this much water takes at least `
      + "10000000000000000000 min, but the window is 60 min."
}
