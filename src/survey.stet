// Sorts the sight lines from one viewpoint, or to one summit, into visible, hidden and unknown.
import ./atlas { Atlas }
import ./directions { Arc, Bearing }
import ./gaps
import ./sight { EyeHeight, Line, Near, Verdict }
import ./units

// In kilometers, up to the far side of the Earth.
pub type Kilometers = Decimal(3)
pub type Range = Kilometers where 0.001 <= it <= 20_000, "has to be from 0.001 to 20000 km"

pub const usual_eye_height: EyeHeight = 1.7
pub const usual_range: Range = 100

pub data Settings {
  eye_height: EyeHeight = usual_eye_height,
  range: Range = usual_range,
  near: Near = 0.0,
}

// `viewpoint` and `summit` are positions in the atlas's lists. The bearing is from the viewpoint.
pub data Sight { viewpoint: Size, summit: Size, distance: F64, bearing: Bearing, verdict: Verdict }

pub data Survey { visible: List<Sight>, hidden: List<Sight>, unknown: List<Sight> }

spec fn Survey.everything(self) -> [Sight] { @visible + @hidden + @unknown }

// How many times this viewpoint and summit appear, in all three lists together.
spec fn Survey.times_listed(self, viewpoint: Int, summit: Int) -> Int {
  times_in(@visible, viewpoint, summit)
    + times_in(@hidden, viewpoint, summit)
    + times_in(@unknown, viewpoint, summit)
}

spec fn times_in(sights: [Sight], viewpoint: Int, summit: Int) -> Int {
  sights.count(seen => seen.viewpoint == viewpoint and seen.summit == summit)
}

spec fn is_no_farther(atlas: Atlas, viewpoint: Int, summit: Int, range: Range) -> Bool {
  east = atlas.summits[summit].position.x - atlas.viewpoints[viewpoint].position.x
  north = atlas.summits[summit].position.y - atlas.viewpoints[viewpoint].position.y
  east * east + north * north <= range.units * range.units * 1_000_000
}

spec fn has_ground_all_the_way(atlas: Atlas, seen: Sight) -> Bool {
  seen.viewpoint < atlas.viewpoints.size
    and seen.summit < atlas.summits.size
    and gaps.is_covered(
      atlas.grid,
      atlas.grid.spot(atlas.viewpoints[seen.viewpoint].position),
      atlas.grid.spot(atlas.summits[seen.summit].position),
    )
}

// Whether a row has the verdict, the bearing and the distance of the line between its own two
// places, at this eye height and near distance.
spec fn is_true_to_its_line(atlas: Atlas, settings: Settings, seen: Sight) -> Bool {
  viewpoint = atlas.viewpoints.get(seen.viewpoint) else return false
  summit = atlas.summits.get(seen.summit) else return false
  line = Line.new(atlas.grid, viewpoint, summit, settings.eye_height, settings.near)
  identical(seen.verdict, line.verdict(atlas.grid))
    and seen.bearing == directions.bearing(viewpoint.position, summit.position)
    and identical(seen.distance, units.distance(viewpoint.position, summit.position))
}

spec fn Survey.is_split_by_verdict(self) -> Bool {
  @visible.all(seen => seen.verdict is :visible(_))
    and @hidden.all(seen => seen.verdict is :hidden(_))
    and @unknown.all(seen => seen.verdict is :unknown(_))
}

// The square of a row's length on the map, from its two places.
spec fn span(atlas: Atlas, seen: Sight) -> Int {
  viewpoint = atlas.viewpoints.get(seen.viewpoint) else return 0
  summit = atlas.summits.get(seen.summit) else return 0
  east = summit.position.x - viewpoint.position.x
  north = summit.position.y - viewpoint.position.y
  east * east + north * north
}

spec fn is_nearest_first(atlas: Atlas, sights: [Sight]) -> Bool {
  every j in 0..sights.size {
    every i in 0..j { span(atlas, sights[i]) <= span(atlas, sights[j]) }
  }
}

spec fn turn_from(edge: Bearing, seen: Sight) -> Int {
  if seen.bearing >= edge { seen.bearing - edge } else { seen.bearing - edge + 360_000_000 }
}

// Summits in one direction come nearest first.
spec fn is_clockwise_from(edge: Bearing, atlas: Atlas, sights: [Sight]) -> Bool {
  every j in 0..sights.size {
    every i in 0..j {
      (first, second) = (turn_from(edge, sights[i]), turn_from(edge, sights[j]))
      first < second or (first == second and span(atlas, sights[i]) <= span(atlas, sights[j]))
    }
  }
}

spec fn Survey.is_clockwise_from(self, edge: Bearing, atlas: Atlas) -> Bool {
  is_clockwise_from(edge, atlas, @visible)
    and is_clockwise_from(edge, atlas, @hidden)
    and is_clockwise_from(edge, atlas, @unknown)
}

spec fn is_clear_of_peaks(direction: Bearing, margin: Int, sights: [Sight]) -> Bool {
  every seen in sights {
    if seen.verdict is :visible(_) and seen.distance > 0.0 {
      directions.apart(direction, seen.bearing) >= margin
    }
  }
}

// Whether no direction is farther from its nearest visible peak.
spec fn is_emptiest(edge: Bearing, sights: [Sight]) -> Bool {
  every direction: Bearing {
    every margin: Int {
      if is_clear_of_peaks(direction, margin, sights) { is_clear_of_peaks(edge, margin, sights) }
    }
  }
}

spec fn Survey.is_nearest_first(self, atlas: Atlas) -> Bool {
  is_nearest_first(atlas, @visible)
    and is_nearest_first(atlas, @hidden)
    and is_nearest_first(atlas, @unknown)
}

// Lists the summits that are in range of a viewpoint, from left to right.
pub fn from_viewpoint(atlas: Atlas, viewpoint: Size, settings: Settings) -> Survey {
  require viewpoint < atlas.viewpoints.size

  claim every summit in 0..atlas.summits.size {
    result.times_listed(viewpoint, summit)
      == if is_no_farther(atlas, viewpoint, summit, settings.range) { 1 } else { 0 }
  }

  claim every seen in result.everything() {
    seen.viewpoint == viewpoint and seen.summit < atlas.summits.size
  }

  claim every seen in result.everything() { is_true_to_its_line(atlas, settings, seen) }
  claim result.is_split_by_verdict()
  claim every seen in result.visible { has_ground_all_the_way(atlas, seen) }
  claim any edge: Bearing {
    result.is_clockwise_from(edge, atlas) and is_emptiest(edge, result.visible)
  }

  var sights = List<Sight>()
  for summit in 0..atlas.summits.size {
    invariant every other in 0..atlas.summits.size {
      times_in(sights, viewpoint, other)
        == if other < summit and is_no_farther(atlas, viewpoint, other, settings.range) {
          1
        } else {
          0
        }
    }

    invariant every seen in sights { seen.viewpoint == viewpoint and seen.summit < summit }
    invariant every seen in sights { is_true_to_its_line(atlas, settings, seen) }
    invariant every seen in sights {
      if seen.verdict is :visible(_) { has_ground_all_the_way(atlas, seen) }
    }

    if is_in_range(atlas, viewpoint, summit, settings.range) {
      sights.push(look(atlas, viewpoint, summit, settings))
    }
  }

  edge = left_edge(sights)
  spec unsorted = sights
  sort_clockwise(edit sights, edge, atlas)

  survey = by_verdict(sights)
  proof same_peaks_same_edge(edge, unsorted, survey.visible)
  survey
}

// Lists the viewpoints that have a summit in range, nearest first. Each line is still judged from
// the viewpoint's end.
pub fn to_summit(atlas: Atlas, summit: Size, settings: Settings) -> Survey {
  require summit < atlas.summits.size

  claim every viewpoint in 0..atlas.viewpoints.size {
    result.times_listed(viewpoint, summit)
      == if is_no_farther(atlas, viewpoint, summit, settings.range) { 1 } else { 0 }
  }

  claim every seen in result.everything() {
    seen.summit == summit and seen.viewpoint < atlas.viewpoints.size
  }

  claim every seen in result.everything() { is_true_to_its_line(atlas, settings, seen) }
  claim result.is_split_by_verdict()
  claim every seen in result.visible { has_ground_all_the_way(atlas, seen) }
  claim result.is_nearest_first(atlas)

  var sights = List<Sight>()
  for viewpoint in 0..atlas.viewpoints.size {
    invariant every other in 0..atlas.viewpoints.size {
      times_in(sights, other, summit)
        == if other < viewpoint and is_no_farther(atlas, other, summit, settings.range) {
          1
        } else {
          0
        }
    }

    invariant every seen in sights { seen.summit == summit and seen.viewpoint < viewpoint }
    invariant every seen in sights { is_true_to_its_line(atlas, settings, seen) }
    invariant every seen in sights {
      if seen.verdict is :visible(_) { has_ground_all_the_way(atlas, seen) }
    }

    if is_in_range(atlas, viewpoint, summit, settings.range) {
      sights.push(look(atlas, viewpoint, summit, settings))
    }
  }

  sort_nearest_first(edit sights, atlas)
  by_verdict(sights)
}

// A line is in the same list, with the same facts, whichever end it's asked from.
pub proof fn ends_agree(atlas: Atlas, viewpoint: Size, summit: Size, settings: Settings) {
  require viewpoint < atlas.viewpoints.size, summit < atlas.summits.size

  claim if from_viewpoint(atlas, viewpoint, settings) returns outward
      and to_summit(atlas, summit, settings) returns inward {
    outward.times_listed(viewpoint, summit) == inward.times_listed(viewpoint, summit)
      and every there in outward.everything() {
        every back in inward.everything() {
          if there.summit == summit and back.viewpoint == viewpoint { identical(there, back) }
        }
      }
  }
}

// A peak that's only visible with a near distance is marked. Both ends get their rows from `look`.
pub proof fn uncovered_peaks_are_marked(
  atlas: Atlas,
  viewpoint: Size,
  summit: Size,
  settings: Settings,
) {
  require viewpoint < atlas.viewpoints.size, summit < atlas.summits.size

  claim if look(atlas, viewpoint, summit, settings) returns seen
      and look(atlas, viewpoint, summit, Settings { ..settings, near: 0.0 }) returns plain {
    if seen.verdict is :visible(_) and plain.verdict is not :visible(_) { seen.is_starred() }
  }

  line = Line.new(
    atlas.grid,
    atlas.viewpoints[viewpoint],
    atlas.summits[summit],
    settings.eye_height,
    settings.near,
  )
  sight.near_only_uncovers(line, atlas.grid)
}

// The whole circle, beginning where a viewpoint's lists do.
pub fn Survey.whole_circle(self) -> Arc {
  claim is_emptiest(result.left, @visible) and result.width == 360_000_000

  edge = left_edge(@visible)
  Arc.between(edge, edge)
}

// Whether a row is in a panorama with this frame. One that's "here" has no direction.
pub spec fn is_framed(seen: Sight, frame: Arc) -> Bool {
  seen.distance > 0.0 and turn_from(frame.left, seen) <= frame.width
}

// Returns a viewpoint's visible peaks that are in a frame, from its left edge.
pub fn Survey.peaks_in(self, frame: Arc, atlas: Atlas) -> List<Sight> {
  claim is_permutation(result, @visible.filter(seen => is_framed(seen, frame)))
  claim is_clockwise_from(frame.left, atlas, result)

  var peaks = @visible.filter(seen => seen.distance > 0.0 and frame.has(seen.bearing))
  sort_clockwise(edit peaks, frame.left, atlas)
  peaks
}

fn left_edge(sights: [Sight]) -> Bearing {
  claim is_emptiest(result, sights)

  directions.left_edge(sights.filter_map(seen => seen.place_on_horizon()))
}

// The edge is chosen before the lists are sorted and split, which leaves the visible peaks the
// same.
proof fn same_peaks_same_edge(edge: Bearing, sights: [Sight], visible: [Sight]) {
  require is_permutation(visible, sights.filter(seen => seen.verdict is :visible(_)))

  claim if is_emptiest(edge, sights) { is_emptiest(edge, visible) }

  prove every direction: Bearing {
    every margin: Int {
      is_clear_of_peaks(direction, margin, sights) == is_clear_of_peaks(direction, margin, visible)
    }
  }
}

fn sort_clockwise(edit sights: List<Sight>, edge: Bearing, atlas: Atlas) {
  claim is_permutation(sights, old sights) and is_clockwise_from(edge, atlas, sights)

  sights.sort_by(seen => (directions.from_left(seen.bearing, edge), seen.squared_distance(atlas)))
}

fn sort_nearest_first(edit sights: List<Sight>, atlas: Atlas) {
  claim is_permutation(sights, old sights) and is_nearest_first(atlas, sights)

  sights.sort_by(seen => seen.squared_distance(atlas))
}

fn by_verdict(sights: [Sight]) -> Survey {
  claim every viewpoint: Size {
    every summit: Size {
      result.times_listed(viewpoint, summit) == times_in(sights, viewpoint, summit)
    }
  }

  claim every seen in result.everything() { sights.any(given => identical(given, seen)) }
  claim result.is_split_by_verdict()
  claim every atlas: Atlas {
    if is_nearest_first(atlas, sights) { result.is_nearest_first(atlas) }
  }

  claim every atlas: Atlas {
    every edge: Bearing {
      if is_clockwise_from(edge, atlas, sights) { result.is_clockwise_from(edge, atlas) }
    }
  }

  Survey {
    visible: sights.filter(seen => seen.verdict is :visible(_)),
    hidden: sights.filter(seen => seen.verdict is :hidden(_)),
    unknown: sights.filter(seen => seen.verdict is :unknown(_)),
  }
}

pub fn Sight.line(self, atlas: Atlas, settings: Settings) -> Line {
  // A profile is drawn from the line that was judged.
  claim if is_true_to_its_line(atlas, settings, self) {
    identical(result.verdict(atlas.grid), @verdict)
  }

  Line.new(
    atlas.grid,
    atlas.viewpoints[@viewpoint],
    atlas.summits[@summit],
    settings.eye_height,
    settings.near,
  )
}

// Whether its row ends with `*`.
pub fn Sight.is_starred(self) -> Bool {
  @verdict is :visible(rises) and (rises.near_ground is not none or rises.own_slope is not none)
}

fn Sight.squared_distance(self, atlas: Atlas) -> i128 {
  claim result == span(atlas, self)

  units.squared_distance(atlas.viewpoints[@viewpoint].position, atlas.summits[@summit].position)
}

// A summit that's underfoot has no direction, so it has no say in where the panorama begins.
fn Sight.place_on_horizon(self) -> Bearing? {
  if @verdict is :visible(_) and @distance > 0.0 { @bearing } else { none }
}

fn is_in_range(atlas: Atlas, viewpoint: Size, summit: Size, range: Range) -> Bool {
  require viewpoint < atlas.viewpoints.size, summit < atlas.summits.size

  claim result == is_no_farther(atlas, viewpoint, summit, range)

  (from, to) = (atlas.viewpoints[viewpoint].position, atlas.summits[summit].position)
  limit = i128(range.units * 1000)
  units.squared_distance(from, to) <= limit * limit
}

fn look(atlas: Atlas, viewpoint: Size, summit: Size, settings: Settings) -> Sight {
  claim result.viewpoint == viewpoint and result.summit == summit
  claim is_true_to_its_line(atlas, settings, result)
  claim if result.verdict is :visible(_) { has_ground_all_the_way(atlas, result) }

  (from, to) = (atlas.viewpoints[viewpoint], atlas.summits[summit])
  line = Line.new(atlas.grid, from, to, settings.eye_height, settings.near)
  Sight {
    viewpoint,
    summit,
    distance: line.length,
    bearing: directions.bearing(from.position, to.position),
    verdict: line.verdict(atlas.grid),
  }
}
