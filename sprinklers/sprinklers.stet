// Fits sprinkler runs into a night, within the soak pauses and the flow limit of every pipe.

pub module

import ./rules
import ./search
import ./site as sites

pub type Thousandths = sites.Thousandths
pub type Flow = sites.Flow
pub type Minutes = sites.Minutes
pub type Watering = sites.Watering
pub type Pipe = sites.Pipe
pub type Zone = sites.Zone
pub type Site = sites.Site
pub type SiteError = sites.SiteError
pub type Run = rules.Run
pub type Window = rules.Window
pub type Attempts = search.Attempts

pub const default_attempts = 200

// `timetable` has each zone's runs, earliest first, in the order of the site's zones. It's safe to
// run even if some zones are left short.
pub data Plan { timetable: List<List<Run>>, shortfalls: List<Shortfall> }

pub data Shortfall { zone: Text, missing_minutes: Int }

// Plans a night that lasts `window` minutes. It tries up to `attempts` timetables, and stops at the
// first that fits. The same arguments always give the same plan.
pub fn plan(site: Site, window: Window, attempts: Attempts = default_attempts) -> Plan {
  claim rules.is_safe(site, window, result.timetable)
  claim lists_shortfalls(site, result.timetable, result.shortfalls)

  timetable = search.best_timetable(site, window, attempts)
  if not rules.check(site, window, timetable) { panic("the planner made an unsafe timetable") }
  Plan { timetable, shortfalls: find_shortfalls(site, timetable) }
}

// Every zone that's short is listed, and no other.
pub spec fn lists_shortfalls(site: Site, timetable: [List<Run>], shortfalls: [Shortfall]) -> Bool {
  timetable.size == site.zones.size
    and (every at, zone in site.zones {
      if rules.watered(timetable[at]) < zone.needs.total {
        any shortfall in shortfalls { describes(shortfall, zone, timetable[at]) }
      }
    })
    and (every shortfall in shortfalls {
      any at, zone in site.zones { describes(shortfall, zone, timetable[at]) }
    })
}

pub spec fn describes(shortfall: Shortfall, zone: Zone, runs: [Run]) -> Bool {
  shortfall.zone == zone.name
    and shortfall.missing_minutes > 0
    and shortfall.missing_minutes == zone.needs.total - rules.watered(runs)
}

fn find_shortfalls(site: Site, timetable: [List<Run>]) -> List<Shortfall> {
  require timetable.size == site.zones.size
  claim lists_shortfalls(site, timetable, result)

  var shortfalls = List<Shortfall>()
  for at, zone in site.zones {
    missing_minutes = zone.needs.total - rules.minutes_watered(timetable[at])
    if missing_minutes > 0 {
      shortfalls.push(Shortfall { zone: zone.name, missing_minutes })
    }
  }

  shortfalls
}
