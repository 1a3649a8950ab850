// Keeps track of the flow that each pipe has to spare. Each pipe has a slot in a list, and the
// pipes along a mainline have slots side by side. So even a long route is just a few stretches of
// the list, which the processor can test or change several slots at a time.

import ./rules { feeds }
import ./site { Site, Zone }

part proofs/layout

// `pipes` has the pipe that's in each slot, and `stretches` has the stretch that ends at each pipe.
pub type Layout { pipes: List<Size>, stretches: List<Stretch> }

// Water comes from the pipe `above`, or is the supply's own if that's none. It then goes through
// the pipes in the slots from `first` to `last`.
type Stretch { first: Size, last: Size, above: Size? }

pub fn Layout.new(site: Site) -> Layout {
  claim result.describes(site)

  pipes = in_slot_order(site)
  var slots = List.filled(pipes.size, Size(0))
  for slot, pipe in pipes {
    invariant slots.size == pipes.size
    invariant every earlier in 0..slot { slots[pipes[earlier]] == earlier }

    slots[pipe] = slot
  }

  prove are_inverses(pipes, slots)
  var stretches = List<Stretch>()
  for at, pipe in site.pipes {
    invariant stretches.size == at
    invariant every earlier, stretch in stretches { stretch.ends_at(site, slots, earlier) }

    if pipe.parent is some(parent) and slots[parent] + 1 == slots[at] {
      stretches.push(Stretch { ..stretches[parent], last: slots[at] })
    } else {
      stretches.push(Stretch { first: slots[at], last: slots[at], above: pipe.parent })
    }
  }

  Layout { pipes, stretches }
}

// Puts each pipe just before its longest branch. The order only affects the speed.
fn in_slot_order(site: Site) -> List<Size> {
  claim result.size == site.pipes.size
  claim every pipe in 0..site.pipes.size { result.has(pipe) }
  claim every slot, pipe in result {
    pipe < result.size and every earlier in 0..slot { result[earlier] != pipe }
  }

  // For each pipe, the length of the longest line of pipes below it, and the last pipe of that
  // line.
  var lengths = List.filled(site.pipes.size, 0)
  var far_ends = List.filled_by(site.pipes.size, at => at)
  for at, pipe in reverse site.pipes {
    invariant lengths.size == site.pipes.size and far_ends.size == site.pipes.size
    invariant every length in lengths { length <= site.pipes.size - at }

    if pipe.parent is some(parent) and lengths[at] >= lengths[parent] {
      lengths[parent] = lengths[at] + 1
      far_ends[parent] = far_ends[at]
    }
  }

  // The pipes that lead to the same far end make up one line.
  var by_line = List.filled_by(site.pipes.size, at => (far_ends[at], Size(at)))
  by_line.sort()
  by_line.map(((_, pipe)) => pipe)
}

// Returns the flow that each slot has to spare when nothing is running, in thousandths. These are
// 32 bits wide so that more of them can be handled at a time.
pub fn Layout.empty_pipes(self, site: Site) -> List<i32> {
  proved require @describes(site)
  claim result.size == site.pipes.size
  claim every at, pipe in site.pipes { @spare_in(result, at) == pipe.limit.units }

  @pipes.map(pipe => i32(site.pipes[pipe].limit.units))
}

pub fn Layout.has_room(self, site: Site, zone: Zone, spare: [i32]) -> Bool {
  proved require @describes(site) and zone.pipe < site.pipes.size and spare.size == site.pipes.size
  claim result == @fits(site, zone, spare)

  flow = i32(zone.needs.flow.units)
  var next: Size? = zone.pipe
  while next is some(pipe) {
    decreases (next else -1) + 1
    invariant is_on_route(site, zone.pipe, next)
    invariant every at in 0..site.pipes.size {
      if is_passed(site, zone.pipe, next, at) { @spare_in(spare, at) >= flow }
    }

    stretch = @stretches[pipe]
    proof holds_feeding_pipes(site, self, zone, spare, pipe)
    if spare[stretch.first..=stretch.last].any(room => room < flow) { return false }
    next = stretch.above
  }

  true
}

pub fn Layout.take_flow(self, site: Site, zone: Zone, edit spare: List<i32>) {
  proved require @describes(site) and zone.pipe < site.pipes.size and spare.size == site.pipes.size
  proved require @fits(site, zone, spare)
  claim never panics
  claim spare.size == site.pipes.size
  claim every at in 0..site.pipes.size {
    @spare_in(spare, at)
      == @spare_in(old spare, at)
        - if feeds(site.pipes, at, zone.pipe) { zone.needs.flow.units } else { 0 }
  }

  flow = i32(zone.needs.flow.units)
  var next: Size? = zone.pipe
  while next is some(pipe) {
    decreases (next else -1) + 1
    invariant is_on_route(site, zone.pipe, next) and spare.size == site.pipes.size
    invariant every at in 0..site.pipes.size {
      @spare_in(spare, at)
        == @spare_in(old spare, at) - if is_passed(site, zone.pipe, next, at) { flow } else { 0 }
    }

    stretch = @stretches[pipe]
    prove every slot in stretch.first..=stretch.last { spare[slot] >= flow } by {
      prove @spare_in(spare, @pipes[slot]) == spare[slot]
    }

    for edit room in spare[stretch.first..=stretch.last] { room -= flow }
    next = stretch.above
  }
}
