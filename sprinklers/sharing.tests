import ./samples { needs, on_one_pipe, with_priorities }
import ./sprinklers { plan }

fn minutes(site: Site, window: Window, attempts: Attempts = 200) -> List<NightMinutes> {
  minutes_by_zone(plan(site, window, attempts).timetable)
}

test "zones of one priority share what the more important ones leave" {
  zones = [10, 60, 20, 20].map(total => needs(10, total, total, 60))
  expect minutes(with_priorities(on_one_pipe(10, zones), [6, 5, 5, 4]), 60) == [0, 30, 10, 20]
}

test "a share is of what the zone could get alone, so asking for too much gains nothing" {
  greedy = each(480, 600, 1_000_000)
  lawn = needs(10, 60, 60, 0)
  zones = [needs(10, greedy, 600, 0), lawn, needs(11, 30, 30, 0), lawn, needs(10, 0, 10, 0)]
  expect minutes(on_one_pipe(10, zones), 480) == [384, 48, 0, 48, 0]
}

test "each crowded branch has a share of its own" {
  var site = Site.new("main", 20)
  for (pipe, totals) in [("north", [60, 30]), ("south", [40, 40])] {
    site.add_pipe(pipe, from: "main", limit: 10)
    for at, total in totals {
      site.add_zone("{pipe} {at}", pipe, needs(10, total, total, 60))
    }
  }

  expect minutes(site, 60) == [40, 20, 30, 30]
}

test "a large site gets fewer attempts at sharing" {
  sites =
    [0, 400, 401, 2000, 20_000].map(size => on_one_pipe(1, List.filled(size, needs(1, 1, 1, 0))))
  expect sites.map(site => affordable(200, site)) == [200, 200, 100, 40, 20]
  expect sites.all(site => affordable(1, site) == 1)
}
