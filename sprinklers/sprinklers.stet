// Fits sprinkler runs into a night, within the soak pauses and the flow limit of every pipe.

pub module

import ./priorities
import ./reasons
import ./rules
import ./search
import ./site as sites
import ./wording

pub type Thousandths = sites.Thousandths
pub type Flow = sites.Flow
pub type Minutes = sites.Minutes
pub type Priority = sites.Priority
pub type Watering = sites.Watering
pub type Pipe = sites.Pipe
pub type Zone = sites.Zone
pub type Site = sites.Site
pub type SiteError = sites.SiteError
pub type MarkError = sites.MarkError
pub type Run = rules.Run
pub type Window = rules.Window
pub type Reason = reasons.Reason
pub type Crowd = reasons.Crowd
pub type Explanation = wording.Explanation
pub type FalseReason = wording.FalseReason
pub type Attempts = search.Attempts

pub const default_attempts = 200
pub const default_priority = sites.default_priority

// `timetable` has each zone's runs, earliest first, in the order of the site's zones. It's safe to
// run even if some zones are left short. `shortfalls` has the most important zones first, and is
// otherwise in the site's order. `mark_set_aside` has the marked zone's name, if that zone can run
// but lacks its whole opening run.
pub data Plan {
  timetable: List<List<Run>>,
  shortfalls: List<Shortfall>,
  verdict: Verdict,
  mark_set_aside: Text? = none,
}

pub type Verdict =
  | complete                  // Every zone gets its total.
  | impossible(List<Reason>)  // No timetable could do that. Each reason is enough by itself.
  | undecided                 // Some zones are short, but a timetable that fits may exist.

pub data Shortfall { zone: Text, missing_minutes: Int, priority: Priority = default_priority }

// Plans a night that lasts `window` minutes. It tries up to `attempts` timetables, and stops at the
// first that fits. If none does, it serves the zones in order of priority, and those of one
// priority share their shortfall. The same arguments always give the same plan.
//
// `attempts` limits each search, and not the whole plan. On a short night each priority has a
// search to water everything so far, and one to share it out. It may have more, with the mark or
// the priorities left out, and to make room for the opening run.
//
// A zone that's marked to go first opens the night with as long a run as it may have, unless it
// overloads a pipe by itself, or the planner can't fit that run without costing a more important
// zone a minute. The plan then says that the mark was set aside.
//
// The reasons are checked before they're returned. A failed check would be a bug in the planner,
// and is a panic.
pub fn plan(site: Site, window: Window, attempts: Attempts = default_attempts) -> Plan {
  claim never panics except [confirmed_reasons]
  claim terminates
  claim rules.is_safe(site, window, result.timetable)
  claim rules.withholds_nothing(site, window, result.timetable)
  claim rules.has_opening_run(site, window, result.timetable) or site.outranks_first()
  claim (result.mark_set_aside is none) == rules.has_opening_run(site, window, result.timetable)
  claim if result.mark_set_aside is some(name) {
    site.first is some(marked) and site.zones[marked].name == name
  }

  claim lists_shortfalls(site, result.timetable, result.shortfalls)
  claim adds_up(site, result.timetable, result.shortfalls)
  claim is_by_priority(result.shortfalls)
  claim (result.verdict is :complete) == rules.is_complete(site, result.timetable)
  claim if result.verdict is :impossible(found) {
    reasons.is_impossible(site, window)
      and found.size > 0
      and every reason in found { reasons.holds(site, window, reason) }
  }

  fit = search.fit(site, window, attempts)
  if find_shortfalls(site, fit.timetable).is_empty() {
    return Plan { timetable: fit.timetable, shortfalls: [], verdict: :complete }
  }

  found = confirmed_reasons(site, window, fit.reasons)
  timetable = priorities.serve(site, window, attempts, fit)
  shortfalls = find_shortfalls(site, timetable)
  verdict: Verdict = if shortfalls.is_empty() {
    :complete
  } else if found.is_empty() {
    :undecided
  } else {
    :impossible(found)
  }

  mark_set_aside = if search.opens(site, window, timetable) {
    none
  } else {
    site.first.map(marked => site.zones[marked].name)
  }

  Plan { timetable, shortfalls, verdict, mark_set_aside }
}

fn confirmed_reasons(site: Site, window: Window, take found: List<Reason>) -> List<Reason> {
  claim every reason in result { reasons.holds(site, window, reason) }
  claim if result.size > 0 { reasons.is_impossible(site, window) }

  for at, reason in found {
    invariant if at > 0 { reasons.is_impossible(site, window) }

    if not reasons.holds(site, window, reason) { panic("the planner gave a false reason") }
  }

  found
}

// Puts a reason into words. It fails if the reason doesn't hold for this site and window, as may
// happen if either has changed since they were planned.
pub fn explain(site: Site, window: Window, reason: Reason) -> Explanation fails FalseReason {
  claim never panics
  claim succeeds == reasons.holds(site, window, reason)
  claim if succeeds { reasons.is_impossible(site, window) }

  wording.explain(site, window, reason)
}

// Every zone that's short is listed once, and no other. A site's zones all have different names.
pub spec fn lists_shortfalls(site: Site, timetable: [List<Run>], shortfalls: [Shortfall]) -> Bool {
  timetable.size == site.zones.size
    and (every at, zone in site.zones {
      if rules.watered(timetable[at]) < zone.needs.total {
        any shortfall in shortfalls { describes(shortfall, zone, timetable[at]) }
      }
    })
    and (every shortfall in shortfalls {
      any at, zone in site.zones { describes(shortfall, zone, timetable[at]) }
    })
    and (every at, shortfall in shortfalls {
      every earlier in 0..at { shortfalls[earlier].zone != shortfall.zone }
    })
}

pub spec fn describes(shortfall: Shortfall, zone: Zone, runs: [Run]) -> Bool {
  shortfall.zone == zone.name
    and shortfall.priority == zone.priority
    and shortfall.missing_minutes > 0
    and shortfall.missing_minutes == zone.needs.total - rules.watered(runs)
}

// Each minute that was asked for is either watered or reported as missing, and only once.
pub spec fn adds_up(site: Site, timetable: [List<Run>], shortfalls: [Shortfall]) -> Bool {
  timetable.sum(runs => rules.watered(runs)) + shortfalls.sum(short => short.missing_minutes)
    == site.zones.sum(zone => zone.needs.total)
}

pub spec fn is_by_priority(shortfalls: [Shortfall]) -> Bool {
  every at in 1..shortfalls.size { shortfalls[at - 1].priority <= shortfalls[at].priority }
}

fn find_shortfalls(site: Site, timetable: [List<Run>]) -> List<Shortfall> {
  require timetable.size == site.zones.size
  proved require every at, zone in site.zones {
    rules.respects_zone(zone.needs, rules.longest_window, timetable[at])
  }

  claim never panics
  claim lists_shortfalls(site, timetable, result)
  claim adds_up(site, timetable, result)
  claim is_by_priority(result)

  var shortfalls = List<Shortfall>()
  for at, zone in site.zones {
    invariant timetable[..at].sum(runs => rules.watered(runs))
        + shortfalls.sum(short => short.missing_minutes)
      == site.zones[..at].sum(each => each.needs.total)

    missing_minutes = zone.needs.total - rules.minutes_watered(timetable[at])
    if missing_minutes > 0 {
      shortfalls.push(Shortfall { zone: zone.name, missing_minutes, priority: zone.priority })
    }
  }

  shortfalls.sort_by(short => short.priority)
  shortfalls
}
