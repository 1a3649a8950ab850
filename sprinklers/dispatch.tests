import random
import ./samples { Sketch, contested_night }

// The served zones are planned with any aims at all, and the others then push as hard as they can.
fn expect_runs_are_kept(site: Site, window: Window, seed: Int) {
  var rng = random.new(seed)
  first = site.down_to(5)
  first_aims =
    goals(first, window).map(goal => Aim { target: rng.between(0, goal), boost: rng.below(99) })
  var served = dispatch(first, window, goals(first, window), first_aims).reversed()

  var aims = List<Aim>()
  for at, target in goals(site, window) {
    if site.zones[at].priority <= 5 {
      aims.push(Aim { target, kept: served.pop() else panic("each served zone has a row") })
    } else {
      aims.push(Aim { target, boost: 15_000 })
    }
  }

  for at, runs in dispatch(site, window, goals(site, window), aims) {
    if site.zones[at].priority <= 5 { expect runs == aims[at].kept }
  }
}

test "zones that were planned by themselves keep their runs when others are added" (
  sketch: Sketch,
  window: Window,
  seed: Int,
) {
  expect_runs_are_kept(sketch.site(), window, seed)
}

test "runs are kept at any scale, for up to a whole day" (seed: Int) {
  (site, window) = contested_night(seed)
  expect_runs_are_kept(samples.with_priorities(site, [9, 1, 1]), window, seed)
}
