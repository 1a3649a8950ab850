// The pipes and zones of a site. A pipe can only branch from one that's already there, so the
// pipes always form a tree with one supply.

import ./rules

pub type Thousandths = Decimal(3)

// A flow may be in any unit, as long as the whole site uses the same one. It's exact, so zones that
// just fill a pipe never overload it by a rounding error.
pub type Flow = Thousandths where 0 <= it <= 1_000_000

// A flow in thousandths.
pub type FlowUnits = Int where 0 <= it <= 1_000_000_000

pub type Minutes = Int where 0 <= it <= 1_000_000

// 1 is the most important, and is served first when not everything fits.
pub type Priority = Int where 1 <= it <= 9

pub const default_priority = 5

// What a zone needs in one night.
pub data Watering { flow: Flow, total: Minutes, longest_run: Minutes, soak: Minutes }
  where flow > 0, "the flow must be above 0",
    longest_run > 0, "the longest run must be at least a minute"

// Returns how long the zone has to stay off between runs. That's a minute even if it needs no soak,
// since two runs that touched would be one stretched run.
pub fn Watering.pause(self) -> Minutes { max(@soak, 1) }

// Returns the most minutes that the zone could run in a stretch of time, with the pipes to itself.
pub fn Watering.most_in(self, minutes: Minutes) -> Int {
  cycle = @longest_run + @pause()
  minutes / cycle * @longest_run + min(minutes % cycle, @longest_run)
}

// Returns the fewest pauses that the zone needs in order to run for this many minutes.
pub fn Watering.pauses_for(self, minutes: Minutes) -> Int { max(minutes - 1, 0) / @longest_run }

// Returns the least time in which the zone could run for this many minutes.
pub fn Watering.span_of(self, minutes: Minutes) -> Int { minutes + @pauses_for(minutes) * @pause() }

// Returns how long the zone's opening run lasts, if it's marked to go first and can run.
internal fn Watering.opening_minutes(self, window: Minutes) -> Minutes {
  min(min(@longest_run, @total), window)
}

// `parent` is a position in the site's pipes, and is none for the supply.
pub data Pipe { name: Text, limit: Flow, parent: Size? }

// `pipe` is a position in the site's pipes.
pub data Zone { name: Text, pipe: Size, needs: Watering, priority: Priority = default_priority }

// `first` is the position of the zone that's marked to come on when the window opens.
pub type Site {
  pub readonly pipes: List<Pipe>,
  pub readonly zones: List<Zone>,
  pub readonly first: Size?,
  pipe_positions: Map<Text, Size>,
  zone_names: Set<Text>,
}
  claim every at, pipe in @pipes {
    if pipe.parent is some(parent) { parent < at } else { at == 0 }
  }
  claim every zone in @zones { zone.pipe < @pipes.size }
  claim if @first is some(at) { at < @zones.size }
  // A name means just one pipe, or just one zone.
  claim every at, pipe in @pipes {
    every earlier in 0..at { @pipes[earlier].name != pipe.name }
  }
  claim every at, zone in @zones {
    every earlier in 0..at { @zones[earlier].name != zone.name }
  }
  // The indexes have the names in the lists, and no others.
  claim every name, at in @pipe_positions { at < @pipes.size and @pipes[at].name == name }
  claim every pipe in @pipes { @pipe_positions.has(pipe.name) }
  claim every name in @zone_names {
    any zone in @zones { zone.name == name }
  }
  claim every zone in @zones { @zone_names.has(zone.name) }

spec fn Site.has_pipe(self, name: Str) -> Bool {
  any pipe in @pipes { pipe.name == name }
}

spec fn Site.has_zone(self, name: Str) -> Bool {
  any zone in @zones { zone.name == name }
}

// Some zone is more important than the marked one, so the mark may have to be set aside.
pub spec fn Site.outranks_first(self) -> Bool {
  @first is some(marked) and any zone in @zones { zone.priority < @zones[marked].priority }
}

// Whether the zone at this position is more important than the marked one.
internal fn Site.is_above_mark(self, at: Size) -> Bool {
  require at < @zones.size

  @first is some(marked) and @zones[at].priority < @zones[marked].priority
}

pub type SiteError = unknown_pipe(Text) | duplicate_pipe(Text) | duplicate_zone(Text)

pub SiteError is Shown {
  fn text(self) -> Text {
    match self {
      :unknown_pipe(name) => "there's no pipe named \"{name}\""
      :duplicate_pipe(name) => "two pipes are named \"{name}\""
      :duplicate_zone(name) => "two zones are named \"{name}\""
    }
  }
}

pub type MarkError = unknown_zone(Text) | second_mark(marked: Text, refused: Text)

pub MarkError is Shown {
  fn text(self) -> Text {
    match self {
      :unknown_zone(name) => "there's no zone named \"{name}\""
      :second_mark(marked, refused) =>
        "zones \"{marked}\" and \"{refused}\" are both marked \"first\", but only one may be"
    }
  }
}

// Starts a site with the pipe that all of its water comes through.
pub fn Site.new(supply: Str, limit: Flow) -> Site {
  claim result.pipes == [Pipe { name: supply, limit, parent: none }] and result.zones.is_empty()
  claim result.first is none

  var pipe_positions = Map<Text, Size>()
  pipe_positions[supply] = 0
  Site {
    pipes: [Pipe { name: supply, limit, parent: none }],
    zones: [],
    first: none,
    pipe_positions,
    zone_names: Set(),
  }
}

// Adds a pipe that branches from the one named `from`.
pub fn Site.add_pipe(edit self, name: Str, from: Str, limit: Flow) fails SiteError {
  claim succeeds == ((old self).has_pipe(from) and not (old self).has_pipe(name))
  claim if fails { identical(self, old self) }
  claim if succeeds {
    @pipes.last() is some(added)
      and @pipes == old @pipes + [added]
      and @zones == old @zones
      and @first == old @first
      and added.name == name
      and added.limit == limit
      and added.parent is some(parent)
      and @pipes[parent].name == from
  }

  if @pipe_positions.has(name) { fail :duplicate_pipe(name) }
  parent = @pipe_positions.get(from) else fail :unknown_pipe(from)
  @pipes.push(Pipe { name, limit, parent })
  @pipe_positions[name] = @pipes.size - 1
}

// Adds a zone at the end of the pipe named `pipe`.
pub fn Site.add_zone(
  edit self,
  name: Str,
  pipe: Str,
  needs: Watering,
  priority: Priority = default_priority,
) fails SiteError {
  claim succeeds == ((old self).has_pipe(pipe) and not (old self).has_zone(name))
  claim if fails { identical(self, old self) }
  claim if succeeds {
    @zones.last() is some(added)
      and @zones == old @zones + [added]
      and @pipes == old @pipes
      and @first == old @first
      and added.name == name
      and added.needs == needs
      and added.priority == priority
      and @pipes[added.pipe].name == pipe
  }

  if @zone_names.has(name) { fail :duplicate_zone(name) }
  position = @pipe_positions.get(pipe) else fail :unknown_pipe(pipe)
  @zones.push(Zone { name, pipe: position, needs, priority })
  @zone_names.add(name)
}

// Marks the zone that's to come on when the window opens. Only one zone may be marked.
pub fn Site.mark_first(edit self, name: Str) fails MarkError {
  claim succeeds
    == (@has_zone(name) and if (old @first) is some(marked) { @zones[marked].name == name })
  claim if fails { identical(self, old self) }
  claim @pipes == old @pipes and @zones == old @zones
  claim if succeeds { @first is some(marked) and @zones[marked].name == name }

  at = @zones.find_where(zone => zone.name == name) else fail :unknown_zone(name)
  if @first is some(marked) and marked != at { fail :second_mark(@zones[marked].name, name) }
  @first = at
}

// Returns the site as it would be if no zone had been marked.
pub fn Site.unmarked(self) -> Site { Site { ..self, first: none } }

// Returns the site as it would be if no zone had been given a priority.
internal fn Site.unranked(self) -> Site {
  Site { ..self, zones: @zones.map(zone => Zone { ..zone, priority: default_priority }) }
}

// Returns the site as it would be without the zones that are less important than this.
pub fn Site.down_to(self, priority: Priority) -> Site {
  claim result.pipes == @pipes and result.zones == @zones.filter(zone => zone.priority <= priority)
  claim if every zone in @zones { zone.priority <= priority } { identical(result, self) }
  claim if result.first is some(at) {
    @first is some(marked) and result.zones[at] == @zones[marked]
  }

  if @zones.all(zone => zone.priority <= priority) { return self }
  zones = @zones.filter(zone => zone.priority <= priority)
  first = if @first is some(at) {
    zones.find_where(zone => zone.name == @zones[at].name)
  } else {
    none
  }

  Site { ..self, zones, first, zone_names: Set.of(zones.map(zone => zone.name)) }
}

// Returns the priorities that the zones have, the most important first.
pub fn Site.priorities(self) -> List<Priority> {
  claim every zone in @zones { result.has(zone.priority) }
  claim every at, priority in result {
    every earlier in 0..at { result[earlier] < priority }
  }

  var found = List<Priority>()
  for priority in 1..10 {
    if @zones.any(zone => zone.priority == priority) { found.push(priority) }
  }

  found
}

// Returns the positions of the pipes that a zone's water comes through, ending with the supply.
pub fn Site.route(self, zone: Zone) -> List<Size> {
  require zone.pipe < @pipes.size
  claim result.size > 0 and every pipe in result { pipe < @pipes.size }
  claim every pipe in result { rules.feeds(@pipes, pipe, zone.pipe) }
  claim every at, pipe in result {
    every earlier in 0..at { result[earlier] > pipe }
  }

  var route: List<Size> = [zone.pipe]
  while @pipes[route[route.size - 1]].parent is some(parent) {
    decreases route[route.size - 1]
    invariant every pipe in 0..=route[route.size - 1] {
      rules.feeds(@pipes, pipe, zone.pipe) == rules.feeds(@pipes, pipe, route[route.size - 1])
    }

    route.push(parent)
  }

  route
}
