// Plans a small night through the library.
import sprinklers { Site, Watering }

fn main() {
  var site = Site.new("main", limit: 100)
  site.add_pipe("north", from: "main", limit: 60)
  site.add_zone("green", "north", Watering { flow: 45, total: 30, longest_run: 10, soak: 30 })
  site.add_zone("roses", "north", Watering { flow: 22.5, total: 60, longest_run: 30, soak: 20 })

  window = 100  // minutes
  plan = sprinklers.plan(site, window)
  for at, zone in site.zones {
    for run in plan.timetable[at] {
      Console.print("{zone.name}: minute {run.start} to {run.end}")
    }
  }

  for short in plan.shortfalls {
    Console.print("{short.zone} is {short.missing_minutes} min short")
  }

  match plan.verdict {
    :complete => Console.print("Everything fits.")
    :undecided => Console.print("It didn't fit, but it may be possible.")
    :impossible(reasons) => for reason in reasons {
      Console.print(sprinklers.explain(site, window, reason).summary)
    }
  }
}
