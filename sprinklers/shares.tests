import ./samples { needs, on_one_pipe, with_priorities }

fn is_fairer(priorities: [Priority], minutes: [NightMinutes], than: [NightMinutes]) -> Bool {
  site = with_priorities(on_one_pipe(1, List.filled(4, needs(1, 100, 100, 0))), priorities)
  goals: List<NightMinutes> = [100, 10, 10, 0]
  standing(site, goals, minutes) > standing(site, goals, than)
}

test "the smallest share counts first, and then the next smallest" {
  expect is_fairer([5], [51, 6, 6, 0], than: [100, 5, 10, 0])
  expect is_fairer([5], [61, 5, 7, 0], than: [50, 6, 10, 0])
  expect not is_fairer([5], [60, 5, 7, 0], than: [50, 7, 6, 0])
}

test "a minute for a more important zone outweighs any number for the others" {
  expect is_fairer([1, 2, 2, 2], [100, 0, 0, 0], than: [99, 10, 10, 0])
}
