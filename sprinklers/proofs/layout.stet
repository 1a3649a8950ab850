// Why the stretches from a pipe back to the supply hold just the pipes that feed it, once each.
part of layout

pub spec fn Layout.describes(self, site: Site) -> Bool {
  @pipes.size == site.pipes.size
    and are_inverses(@pipes, @slots())
    and every at, stretch in @stretches { stretch.ends_at(site, @slots(), at) }
}

spec fn Layout.slots(self) -> [Size] { @stretches.map(stretch => stretch.last) }

// Each slot has one pipe, and each pipe has one slot.
spec fn are_inverses(pipes: [Size], slots: [Size]) -> Bool {
  pipes.size == slots.size
    and (every slot, pipe in pipes { pipe < slots.size and slots[pipe] == slot })
    and (every pipe, slot in slots { slot < pipes.size and pipes[slot] == pipe })
}

// The stretch holds the pipes that a walk from `pipe` to the supply passes before `above`.
spec fn Stretch.ends_at(self, site: Site, slots: [Size], pipe: Int) -> Bool {
  0 <= pipe < slots.size
    and @first <= @last
    and @last == slots[pipe]
    and (if @above is some(above) { above < pipe })
    and is_on_route(site, pipe, @above)
    and every at, slot in slots {
      (@first <= slot <= @last) == is_passed(site, pipe, @above, at)
    }
}

// A walk from the pipe `from` to the supply visits `next` next, or is over if that's none.
spec fn is_on_route(site: Site, from: Int, next: Size?) -> Bool {
  pipe = next else return true
  pipe < site.pipes.size
    and every at in 0..=pipe { feeds(site.pipes, at, from) == feeds(site.pipes, at, pipe) }
}

// That walk has already been through the pipe.
spec fn is_passed(site: Site, from: Int, next: Size?, pipe: Int) -> Bool {
  feeds(site.pipes, pipe, from) and if next is some(at) { pipe > at }
}

pub spec fn Layout.spare_in(self, spare: [i32], pipe: Int) -> Int {
  stretch = @stretches.get(pipe) else return 0
  spare.get(stretch.last) else 0
}

// Each pipe that feeds the zone has its flow to spare.
pub spec fn Layout.fits(self, site: Site, zone: Zone, spare: [i32]) -> Bool {
  every at in 0..site.pipes.size {
    if feeds(site.pipes, at, zone.pipe) { @spare_in(spare, at) >= zone.needs.flow.units }
  }
}

// If a zone fits, it fits each slot of each stretch on its route.
proof fn holds_feeding_pipes(site: Site, layout: Layout, zone: Zone, spare: [i32], pipe: Size) {
  require layout.describes(site), spare.size == site.pipes.size, is_on_route(site, zone.pipe, pipe)

  spec stretch = layout.stretches[pipe]
  claim if layout.fits(site, zone, spare) {
    every slot in stretch.first..=stretch.last { spare[slot] >= zone.needs.flow.units }
  }

  prove every slot in stretch.first..=stretch.last {
    feeds(site.pipes, layout.pipes[slot], zone.pipe)
      and layout.spare_in(spare, layout.pipes[slot]) == spare[slot]
  } by {
    prove layout.slots()[layout.pipes[slot]] == slot
  }
}
