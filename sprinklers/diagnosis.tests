import ./samples { needs, on_one_pipe }

test "a pipe is found to be overcrowded, however much water is asked of it" {
  set_time_limit(120s)

  // One zone stands in for each of them, since a site of this size would take gigabytes.
  site = on_one_pipe(1_000_000, [needs(1_000_000, 1440, 1440, 0)])
  reason = pipe_reason(site, 1440, 0, List.filled(6_500_000, Size(0)))
  expect reason is some(:too_much_water(crowd)) and crowd.deadline == 1440
}
