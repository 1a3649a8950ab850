// Why each stage can take over the timetable of the one before it.
part of priorities

// The number of zones that are more important than those that the step adds.
spec fn served_count(step: Step) -> Int {
  step.job.zones.count(zone => zone.priority < step.priority)
}

// Each stage adds its zones to just as many as the one before it has.
spec fn follow_each_other(stages: [Stage]) -> Bool {
  every at, stage in stages {
    served_count(stage.with_mark)
      == if at == 0 { 0 } else { stages[at - 1].with_mark.job.zones.size }
  }
}

// The timetables are for the first few stages, one for each.
spec fn are_sound_without_mark(stages: [Stage], timetables: [Timetable]) -> Bool {
  timetables.size <= stages.size and every at, timetable in timetables {
    rules.is_sound(stages[at].without_mark.job, stages[at].without_mark.window, timetable)
  }
}

spec fn is_plan_for(step: Step, timetable: [List<Run>]) -> Bool {
  rules.is_sound_apart_from_mark(step.job, step.window, timetable)
    and (rules.has_opening_run(step.job, step.window, timetable) or step.job.outranks_first())
}

// The zones that come before one of the site's priorities are those down to the previous one.
proof fn counts_served(zones: [Zone], priorities: [Priority], at: Int) {
  require 0 <= at < priorities.size
  require every zone in zones { priorities.has(zone.priority) }
  require every later, each in priorities {
    every earlier in 0..later { priorities[earlier] < each }
  }

  claim zones
      .filter(zone => zone.priority <= priorities[at])
      .count(zone => zone.priority < priorities[at])
    == if at == 0 {
      0
    } else {
      zones.filter(zone => zone.priority <= priorities[at - 1]).size
    }
}
