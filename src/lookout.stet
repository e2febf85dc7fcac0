// How high the ground appears from a viewpoint, in one direction. It has the same ground, eye and
// curve as a sight line. Distances and heights are in meters, and angles in degrees.
import ./directions { Bearing }
import ./earth
import ./grid { Grid, Spot, crossings, inside_edge }
import ./places { Viewpoint }
import ./survey { Settings }

// An eye over known ground. `eye` is its height above the sea. It sees from `near` to `range`.
pub data Lookout { spot: Spot, eye: F64, near: F64, range: F64 }

// In meters. The angle of ground that's any nearer would be mostly rounding error.
const negligible_distance = 1e-6

// The distances that divide the ground into layers, out past the longest range.
pub const depths: List<F64> = [1e1, 1e2, 1e3, 1e4, 1e5, 1e6, 1e7].flat_map(
  power => [1.0, 1.5, 2.0, 3.0, 5.0, 7.0].map(factor => factor * power)
)

// The greatest angle of any known ground within each of the depths, up to the one in which the
// grid or the range ends. It's none if there's no such ground but the spot underfoot.
pub data Layers { angles: List<F64?> } where not angles.is_empty()

// The angle of the highest ground at any depth, which is where the skyline is.
pub fn Layers.top_angle(self) -> F64? { @angles[@angles.size - 1] }

// Raises each layer to another direction's, where that's higher. Past the end of the ground, a
// direction's layers are all as high as its last.
pub fn Layers.include(edit self, other: Layers) {
  @angles.grow_to(max(@angles.size, other.angles.size), @top_angle())
  for layer, edit angle in @angles {
    angle = higher(angle, other.angles[min(layer, other.angles.size - 1)])
  }
}

// Returns none if the viewpoint's ground isn't known.
pub fn Lookout.new(grid: Grid, viewpoint: Viewpoint, settings: Settings) -> Lookout? {
  spot = grid.spot(viewpoint.position)
  Lookout {
    spot,
    eye: (try grid.ground(spot.in_cells())) + settings.eye_height,
    near: if settings.near < negligible_distance { 0.0 } else { settings.near },
    range: F64(settings.range.units),
  }
}

// `start` is in cells, and `pace` in cells for each meter, east and north.
data Ray { start: (F64, F64), pace: (F64, F64), eye: F64 }

// `rise` is how far the ground stands above the eye's level, if it's known.
data Stop { distance: F64, rise: F64? }

pub fn Lookout.layers(self, grid: Grid, direction: Bearing) -> Layers {
  (east, north) = directions.heading(direction)
  pace = (east / grid.cell_size, north / grid.cell_size)
  ray = Ray { start: @spot.in_cells(), pace, eye: @eye }

  var steepest: F64? = none, previous = ray.stop(grid, 0.0), angles = List<F64?>()
  for distance in ray.folds(grid, @near, @range) {
    if distance == previous.distance { continue }
    if distance > depths[angles.size] {
      angles.push(steepest.map(slope => slope.atan().to_degrees()))
    }

    next = ray.stop(grid, distance)
    if distance >= @near and next.rise is some(rise) {
      steepest = higher(steepest, rise / distance)
    }

    if previous.distance >= @near and ray.slope_of_brow(grid, previous, next) is some(slope) {
      steepest = higher(steepest, slope)
    }

    previous = next
  }

  angles.push(steepest.map(slope => slope.atan().to_degrees()))
  Layers { angles }
}

// Of two slopes or angles. Any ground is higher than none.
fn higher(one: F64?, other: F64?) -> F64? {
  if one is some(first) and other is some(second) { max(first, second) } else { one else other }
}

fn Ray.point(self, distance: F64) -> (F64, F64) {
  (@start.0 + @pace.0 * distance, @start.1 + @pace.1 * distance)
}

fn Ray.stop(self, grid: Grid, distance: F64) -> Stop {
  Stop {
    distance,
    rise: grid.ground(@point(distance)).map(ground => ground - earth.drop(distance) - @eye),
  }
}

// Returns the distances at which the ground can fold, or the near ground, a layer or the ray ends,
// in order.
fn Ray.folds(self, grid: Grid, near: F64, range: F64) -> List<F64> {
  length =
    min(range, min(exit(@start.0, @pace.0, grid.columns), exit(@start.1, @pace.1, grid.rows)))
  (x, y) = @point(length)
  centers = crossings(@start.0, x, grid.columns) + crossings(@start.1, y, grid.rows)
  var folds = centers.map(along => along * length) + depths.filter(depth => depth < length)
  if 0.0 < near < length { folds.push(near) }
  folds.push(length)
  folds.sort_by(distance => distance)
  folds
}

// Returns the distance at which a ray leaves `count` columns, or rows.
fn exit(start: F64, pace: F64, count: Size) -> F64 {
  if pace == 0.0 { return F64.infinity() }
  edge = if pace > 0.0 { F64(count) - inside_edge } else { inside_edge }
  max((edge - start) / pace, 0.0)
}

// Between two folds, the ground's rise is a parabola. If a line from the eye grazes its brow there,
// this returns that line's slope.
fn Ray.slope_of_brow(self, grid: Grid, before: Stop, after: Stop) -> F64? {
  (first, last, span) = (try before.rise, try after.rise, after.distance - before.distance)
  middle = try @stop(grid, before.distance + span / 2.0).rise
  bend = (2.0 * (first + last) - 4.0 * middle) / (span * span)
  slope = (last - first) / span - bend * span
  squared = before.distance * before.distance + (first - slope * before.distance) / bend
  if not (bend < 0.0 and before.distance.powi(2) <= squared < after.distance.powi(2)) {
    return none
  }

  // An eye that's on the ground looks along it.
  if squared == 0.0 { return slope }
  ahead = squared.sqrt() - before.distance
  (first + (slope + bend * ahead) * ahead) / squared.sqrt()
}
