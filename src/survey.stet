// Sorts the sight lines from one viewpoint, or to one summit, into visible, hidden and unknown.
import ./atlas { Atlas }
import ./panorama { Bearing }
import ./sight { EyeHeight, Line, Verdict }

// In kilometers, up to the far side of the Earth.
pub type Kilometers = Decimal(3)
pub type Range = Kilometers where 0.001 <= it <= 20_000

pub data Settings { eye_height: EyeHeight = 1.7, range: Range = 100 }

// `viewpoint` and `summit` are positions in the atlas's lists. The bearing is from the viewpoint.
pub data Sight { viewpoint: Size, summit: Size, distance: F64, bearing: Bearing, verdict: Verdict }

pub data Survey { visible: List<Sight>, hidden: List<Sight>, unknown: List<Sight> }

// Lists the summits that are in range of a viewpoint, from left to right.
pub fn from_viewpoint(atlas: Atlas, viewpoint: Size, settings: Settings) -> Survey {
  require viewpoint < atlas.viewpoints.size

  var sights = List<Sight>()
  for summit in 0..atlas.summits.size {
    if is_in_range(atlas, viewpoint, summit, settings.range) {
      sights.push(look(atlas, viewpoint, summit, settings.eye_height))
    }
  }

  edge = panorama.left_edge(sights.filter_map(seen => seen.place_on_horizon()))
  sights.sort_by(seen => (panorama.from_left(seen.bearing, edge), seen.distance))
  by_verdict(sights)
}

fn by_verdict(sights: [Sight]) -> Survey {
  Survey {
    visible: sights.filter(seen => seen.verdict is :visible),
    hidden: sights.filter(seen => seen.verdict is :hidden(_)),
    unknown: sights.filter(seen => seen.verdict is :unknown(_)),
  }
}

// A summit that's underfoot has no direction, so it has no say in where the panorama begins.
fn Sight.place_on_horizon(self) -> Bearing? {
  if @verdict is :visible and @distance > 0.0 { @bearing } else { none }
}

fn is_in_range(atlas: Atlas, viewpoint: Size, summit: Size, range: Range) -> Bool {
  (from, to) = (atlas.viewpoints[viewpoint].position, atlas.summits[summit].position)
  (east, north, limit) = (i128(to.x - from.x), i128(to.y - from.y), i128(range.units * 1000))
  east * east + north * north <= limit * limit
}

fn look(atlas: Atlas, viewpoint: Size, summit: Size, eye_height: EyeHeight) -> Sight {
  (from, to) = (atlas.viewpoints[viewpoint], atlas.summits[summit])
  line = Line.new(atlas.grid, from, to, eye_height)
  Sight {
    viewpoint,
    summit,
    distance: line.length,
    bearing: panorama.bearing(from.position, to.position),
    verdict: line.verdict(atlas.grid),
  }
}
