// Writes a plan out for a groundskeeper to read.

import sprinklers { Plan }
import unicode
import ./job { Job }

pub fn report(job: Job, plan: Plan) -> Text {
  var lines = List<Text>()
  match plan.verdict {
    :complete => lines.push("Every zone is fully watered.")
    :undecided => {
      lines.extend(shortfall_lines(plan))
      lines.push("No timetable was found that fits everything, but one may exist.")
    }
    :impossible(reasons) => {
      lines.extend(shortfall_lines(plan))
      lines.push("No timetable can fit everything:")
      for reason in reasons {
        explanation = sprinklers.explain(job.site, job.window, reason) catch _ {
          panic("a plan's reasons hold for the job that was planned")
        }

        lines.push("  {explanation.summary}")
        for detail in explanation.details { lines.push("    {detail}") }
      }
    }
  }

  "{timetable(job, plan)}\n{printable(lines)}{mark_notice(plan)}"
}

// Lists what each zone asked for and gets, in the same order as the zones left short.
pub fn summary(job: Job, plan: Plan) -> Text {
  var zones = List.filled_by(job.site.zones.size, at => (job.site.zones[at], plan.timetable[at]))
  zones.sort_by(((zone, _)) => zone.priority)
  var rows: List<List<Text>> = [["Priority", "Asked", "Gets", "Zone"]]
  for (zone, runs) in zones {
    minutes = runs.sum(run => run.end - run.start)
    rows.push(["{zone.priority}", "{zone.needs.total}", "{minutes}", zone.name])
  }

  unicode.format_table(rows, [:right, :right, :right]) + mark_notice(plan)
}

fn mark_notice(plan: Plan) -> Text {
  name = plan.mark_set_aside else return ""
  printable(["", "The mark on \"{name}\" was set aside for more important zones."])
}

// Names come from the file, and mustn't be able to add lines or to control the terminal. A table
// of one column makes them safe in just the way that the timetable does, so that they match.
fn printable(lines: [Text]) -> Text { unicode.format_table(lines.map(line => [line]), []) }

// Lists the runs by their starts. Those that start together keep the order of the file.
fn timetable(job: Job, plan: Plan) -> Text {
  var runs = List<(sprinklers.Run, Size)>()
  for zone, zone_runs in plan.timetable {
    for run in zone_runs { runs.push((run, zone)) }
  }

  runs.sort_by(((run, _)) => run.start)
  var rows: List<List<Text>> = [["On", "Off", "Min", "Zone"]]
  for (run, zone) in runs {
    minutes = run.end - run.start
    rows.push([
      job.clock_time(run.start),
      job.clock_time(run.end),
      "{minutes}",
      job.site.zones[zone].name,
    ])
  }

  unicode.format_table(rows, [:left, :left, :right])
}

fn shortfall_lines(plan: Plan) -> List<Text> {
  var lines: List<Text> = ["Left short:"]
  for short in plan.shortfalls {
    lines.push("  \"{short.zone}\" by {short.missing_minutes} min")
  }

  lines.push("")
  lines
}
