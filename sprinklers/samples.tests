// Sites for the tests to share.

import ./site { Flow, Minutes, Site, Watering }

pub fn needs(flow: Flow, total: Minutes, longest_run: Minutes, soak: Minutes) -> Watering {
  Watering { flow, total, longest_run, soak }
}

// The zones are named by their positions, as in "zone 0".
pub fn on_one_pipe(limit: Flow, zones: [Watering]) -> Site {
  var site = Site.new("main", limit)
  for at, zone in zones { site.add_zone("zone {at}", pipe: "main", needs: zone) }
  site
}

type SmallFlow = Int where 1 <= it <= 12
type SmallMinutes = Int where 0 <= it <= 12
data SketchedPipe { parent: u8, limit: SmallFlow }
data SketchedZone { pipe: u8, flow: SmallFlow, total: u8, run: SmallFlow, soak: SmallMinutes }

// A generated site, whose numbers are small enough that the zones get in each other's way.
pub data Sketch { supply: SmallFlow, pipes: List<SketchedPipe>, zones: List<SketchedZone> }

pub fn Sketch.site(self) -> Site {
  var site = Site.new("pipe 0", Flow(@supply * 2))
  for at, pipe in @pipes {
    site.add_pipe("pipe {at + 1}", "pipe {Int(pipe.parent) % (at + 1)}", Flow(pipe.limit))
  }

  for at, zone in @zones {
    watering = needs(Flow(zone.flow), zone.total % 40, zone.run, zone.soak)
    site.add_zone("zone {at}", "pipe {Int(zone.pipe) % site.pipes.size}", watering)
  }

  site
}
