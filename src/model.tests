// A slow model of a sight line, which shares nothing with the code. It puts the ground on a true
// sphere, and walks the line in small steps.
import random
import ./atlas { Atlas }
import ./directions { Arc }
import ./fixtures { at, atlas_of, missing }
import ./grid { Grid }
import ./places { Summit, Viewpoint }
import ./sight { Line }
import ./survey { Range }
import ./units { Position }

const radius = 6_371_000.0

// A map with one line on it. The ends are in cells, east and north of the map's corner.
pub data Scene {
  columns: Int,
  rows: Int,
  cell_size: F64,
  corner: (F64, F64) = (0.0, 0.0),
  // Row by row from the south.
  heights: List<F64>,
  from: (F64, F64),
  to: (F64, F64),
  eye_height: F64,
  listed: F64?,
  // In meters. The line and the skyline go only by ground that's at least this far away.
  near: F64 = 0.0,
}

// The scene as the program would have loaded it.
pub fn Scene.grid(self) -> Grid {
  from_north = @heights.chunks(@columns).list().reversed().flat_map(row => row.map(h => F32(h)))
  Grid.new(@columns, @rows, @cell_size, at(@corner.0, @corner.1), from_north)
}

pub fn Scene.atlas(self) -> Atlas { atlas_of(@grid(), [@summit()], [@viewpoint()]) }

pub fn Scene.line(self, grid: Grid) -> Line {
  Line.new(grid, @viewpoint(), @summit(), @eye_height, @near)
}

fn Scene.viewpoint(self) -> Viewpoint { Viewpoint { name: "Bench", position: @position(@from) } }

pub fn Scene.summit(self) -> Summit {
  Summit { name: "Tor", position: @position(@to), height: @listed }
}

fn Scene.position(self, point: (F64, F64)) -> Position {
  at(@corner.0 + point.0 * @cell_size, @corner.1 + point.1 * @cell_size)
}

pub fn Scene.length(self) -> F64 {
  (from, to) = (@position(@from), @position(@to))
  F64(to.x - from.x).hypot(F64(to.y - from.y)) / 1000.0
}

// The point that's this share of the way from the viewpoint to the summit.
pub fn Scene.point(self, share: F64) -> (F64, F64) {
  (@from.0 + (@to.0 - @from.0) * share, @from.1 + (@to.1 - @from.1) * share)
}

pub fn Scene.has(self, point: (F64, F64)) -> Bool {
  0.0 <= point.0 < F64(@columns) and 0.0 <= point.1 < F64(@rows)
}

pub fn Scene.cell_height(self, point: (F64, F64)) -> F64? {
  if not @has(point) { return none }
  height = @heights[whole(point.1) * @columns + whole(point.0)]
  if height.is_nan() { none } else { height }
}

// The mean of the heights whose centers are less than a cell away, with the nearer counting more.
pub fn Scene.ground(self, point: (F64, F64)) -> F64? {
  if not @has(point) { return none }
  var total = 0.0, total_weight = 0.0
  for row in max(whole(point.1) - 1, 0)..min(whole(point.1) + 2, @rows) {
    for column in max(whole(point.0) - 1, 0)..min(whole(point.0) + 2, @columns) {
      (across, up) = ((point.0 - F64(column) - 0.5).abs(), (point.1 - F64(row) - 0.5).abs())
      if max(across, up) >= 1.0 - 1e-12 { continue }
      height = @heights[row * @columns + column]
      if height.is_nan() { return none }
      total += height * (1.0 - across) * (1.0 - up)
      total_weight += (1.0 - across) * (1.0 - up)
    }
  }

  total / total_weight
}

pub fn Scene.eye(self) -> F64? { (try @ground(@from)) + @eye_height }

pub fn Scene.top(self) -> F64? {
  [@listed, @cell_height(@to), @ground(@to)].filter_map(height => height).max_by(height => height)
}

// How high a straight line from `eye` to `top` is above the sea, this share of the way along.
pub fn Scene.chord(self, eye: F64, top: F64, share: F64) -> F64 {
  (near, far, angle) = (radius + eye, radius + top, @length() / radius)
  near * far * angle.sin() / (near * (angle * share).sin() + far * (angle * (1.0 - share)).sin())
    - radius
}

// How far the parabola that stands for the Earth's curve may be from a sphere, in meters. These are
// the next terms of the series: for ends at different heights, for a line that's above the sea, and
// for a wide arc.
pub fn curve_error(length: F64, eye: F64, top: F64) -> F64 {
  bulge = length * length / (8.0 * radius)
  0.001 + ((top - eye).powi(2) / 4.0 + bulge * (max(eye.abs(), top.abs()) + bulge)) / radius
}

// The places where a walk of so many steps looks at the ground, in order.
pub fn Scene.shares(self, steps: Size) -> List<F64> {
  // Between two gaps, the only known ground may be on a row of centers, which has no width.
  centers = List.filled_by(@columns, i => (F64(i) + 0.5 - @from.0) / (@to.0 - @from.0))
    + List.filled_by(@rows, i => (F64(i) + 0.5 - @from.1) / (@to.1 - @from.1))
  marks = centers.filter(share => 0.0 <= share <= 1.0).sorted_by(share => share)

  // And between two of those, the line may just clip the corner of a gap.
  var shares = List.filled_by(steps + 1, step => F64(step) / F64(steps)) + marks
  for i in 1..marks.size { shares.push((marks[i - 1] + marks[i]) / 2.0) }
  shares.sorted_by(share => share)
}

// Returns how far known ground that counts rises above the line at most, and whether any ground at
// all is missing.
pub fn Scene.walk(self, eye: F64, top: F64, steps: Size) -> (F64, Bool) {
  length = @length()
  var highest = -F64.infinity(), has_gap = false
  for share in @shares(steps) + @near_share(length) {
    ground = @ground(@point(share)) else {
      has_gap = true
      continue
    }

    if (1.0 - share) * length < @cell_size or share < @near / length { continue }
    highest = max(highest, ground - @chord(eye, top, share))
  }

  (highest, has_gap)
}

// The places just short of each of the map's edges, which may be before or past the line's ends.
fn Scene.edge_shares(self) -> List<F64> {
  [0.0, F64(@columns)].map(x => (x - @from.0) / (@to.0 - @from.0) * (1.0 - 1e-9))
    + [0.0, F64(@rows)].map(y => (y - @from.1) / (@to.1 - @from.1) * (1.0 - 1e-9))
}

// The place where the near distance ends, if a line of this length has one.
fn Scene.near_share(self, length: F64) -> List<F64> {
  if 0.0 < @near <= length { [@near / length] } else { [] }
}

// How far ground rises above a visible line at most, including the summit's own slope.
pub fn Scene.highest_rise(self, eye: F64, top: F64) -> F64 {
  @shares(4000)
      .filter_map(share => (try @ground(@point(share))) - @chord(eye, top, share))
      .max_by(rise => rise)
    else panic("a visible line has ground")
}

// The lowest top whose line clears all known ground. It goes by slopes from the eye, so it's as
// strict beside an eye that's on the ground as it is far away. It takes the curve for a parabola.
pub fn Scene.lowest_clear_top(self, eye: F64) -> F64 {
  drop = @length().powi(2) / (2.0 * radius)
  (@shares(600) + @edge_shares() + List.filled_by(20, i => 0.5.powi(i)))
      .filter(share => 0.0 < share <= 1.0)
      .filter_map(share => {
        eye + ((try @ground(@point(share))) - eye) / share + drop * (1.0 - share)
      })
      .max_by(top => top)
    else eye
}

// The same scene, with its line running so many meters in a direction, in millionths of a degree.
fn Scene.toward(self, direction: Int, length: F64) -> Scene {
  angle = (F64(direction) / 1e6).to_radians()
  (east, north) = ((angle.sin() * 1e14).round() / 1e14, (angle.cos() * 1e14).round() / 1e14)
  cells = length / @cell_size
  Scene { ..self, to: (@from.0 + east * cells, @from.1 + north * cells) }
}

// The greatest angle of any known ground that counts in a direction, in degrees, if there's any
// but the spot underfoot. Like a sight line's angle, it takes the Earth's curve for a parabola.
pub fn Scene.top_angle(self, direction: Int, range: F64) -> F64? {
  eye = @eye() else panic("the viewpoint's ground is known")
  length = min(range, F64(@columns + @rows) * @cell_size)
  ray = @toward(direction, length)

  // Angles change quickly near the eye, and the ground may be highest just where the map ends.
  var angles = List<F64>()
  for share in ray.shares(2000)
      + ray.edge_shares()
      + @near_share(length)
      + List.filled_by(3000, i => 0.994.powi(i)) {
    if not (0.0 < share <= 1.0) or share < @near / length { continue }
    ground = ray.ground(ray.point(share)) else continue
    distance = share * length
    rise = ground - distance * distance / (2.0 * radius) - eye
    angles.push(rise.atan2(distance).to_degrees())
  }

  angles.max_by(angle => angle)
}

// Whether a direction passes within half a cell of a missing one, within the range.
pub fn Scene.passes_a_gap(self, direction: Int, range: F64) -> Bool {
  to = @toward(direction, range).to
  for i, height in @heights {
    if not height.is_nan() { continue }
    (enter_column, leave_column) = while_near(@from.0, to.0, F64(i % @columns) + 0.5)
    (enter_row, leave_row) = while_near(@from.1, to.1, F64(i / @columns) + 0.5)
    (enter, leave) =
      (max(max(enter_column, enter_row), 0.0), min(min(leave_column, leave_row), 1.0))
    if leave > enter * (1.0 + 1e-12) { return true }
  }

  false
}

// The shares of a line between which it's less than a cell from a center, along one axis.
fn while_near(from: F64, to: F64, center: F64) -> (F64, F64) {
  if from == to {
    return (0.0, if (from - center).abs() < 1.0 { 1.0 } else { 0.0 })
  }

  (one, other) = ((center - 1.0 - from) / (to - from), (center + 1.0 - from) / (to - from))
  (min(one, other), max(one, other))
}

// Whether a point is within a cell's diagonal of the center of a missing cell.
pub fn Scene.is_near_gap(self, point: (F64, F64)) -> Bool {
  for i, height in @heights {
    (x, y) = (F64(i % @columns) + 0.5, F64(i / @columns) + 0.5)
    if height.is_nan() and (point.0 - x).hypot(point.1 - y) < 1.415 { return true }
  }

  false
}

fn whole(cells: F64) -> Int { cells.floor().to_int() else panic("it's on the map") }

// A map of any shape, anywhere, that's from 2 m to 300 km long. Either end may be off it.
pub fn random_scene(edit rng: random.Rng) -> Scene {
  (columns, rows) = pick(edit rng, [(9, 9), (60, 4), (4, 60), (30, 1), (1, 30), (3, 3)])
  (width, depth) = (rng.between(1, columns), rng.between(1, rows))
  base = pick(edit rng, [-400, 0, 1500, 4000])
  relief = pick(edit rng, [1, 40, 600])
  hole_percent = pick(edit rng, [0, 0, 2, 8])
  scene = Scene {
    columns: width,
    rows: depth,
    cell_size: pick(edit rng, [2.0, 30.0, 92.6, 1024.0, 5000.0]),
    corner: (F64(rng.between(-900_000, 900_000)) / 4.0, F64(rng.between(-9_000_000, 9_000_000))),
    heights: List.filled_by(width * depth, _ => {
      if rng.below(100) < hole_percent { missing } else { F64(base + rng.below(relief)) }
    }),
    from: random_point(edit rng, width, depth, if rng.chance(0.1) { 2 } else { 0 }),
    to: random_point(edit rng, width, depth, if rng.chance(0.3) { 4 } else { 0 }),
    eye_height: pick(edit rng, [0.0, 1.7, 12.0, 300.0]),
    listed: none,
  }

  if rng.chance(0.3) { return scene }

  // It may be in a pit, or high enough to be seen over the horizon.
  highest = 3.0 * F64(relief) + scene.length() * scene.length() / radius
  Scene { ..scene, listed: min(F64(base - relief / 2) + rng.float() * highest, 9000.0) }
}

// A scene with a near distance, which often ends on the line, or a whole number of cells away.
pub fn random_near_scene(edit rng: random.Rng) -> Scene {
  scene = random_scene(edit rng)
  cells = F64(rng.between(1, 4)) * scene.cell_size
  near = pick(edit rng, [cells, rng.float() * scene.length(), rng.float() * 1000.0])
  Scene { ..scene, near: min(near, 1000.0) }
}

// A scene at any height on Earth, with the eye on the ground. Either end is often on the grid's
// very edge, and the ground is often flat.
pub fn random_low_scene(edit rng: random.Rng) -> Scene {
  scene = random_near_scene(edit rng)
  lowest = scene.heights.filter(height => not height.is_nan()).min_by(height => height) else 0.0
  (base, relief) = (pick(edit rng, [-11_000.0, -400.25, 0.0, 8000.0]), F64(rng.below(2)))
  ends = [scene.from, scene.to].map(((x, y)) => {
    pick(edit rng, [(x, y), (0.0, y), (x, 0.0), (0.0, y.floor() + 0.5), (x.floor() + 0.5, 0.0)])
  })

  Scene {
    ..scene,
    heights: scene.heights.map(height => base + (height - lowest) * relief),
    from: ends[0],
    to: ends[1],
    eye_height: 0.0,
    near: pick(edit rng, [0.0, scene.near]),
  }
}

// It's up to `margin` cells off the map, and on one of the 1,024 steps that a cell is divided into.
// Centers and borders are common, so that lines run exactly along rows and through corners.
pub fn random_point(edit rng: random.Rng, columns: Int, rows: Int, margin: Int) -> (F64, F64) {
  point = [columns, rows].map(count => {
    step = rng.below(1024)
    F64(rng.between(-margin, count + margin - 1))
      + F64(pick(edit rng, [0, 512, 512, step, step, step])) / 1024.0
  })

  (point[0], point[1])
}

// Directions along the rows, the columns and the diagonals are common.
pub fn random_direction(edit rng: random.Rng) -> Int {
  if rng.chance(0.4) { rng.below(8) * 45_000_000 } else { rng.below(360_000_000) }
}

// It's from a millionth of a degree to 40° wide.
pub fn random_narrow_frame(edit rng: random.Rng) -> Arc {
  width = rng.between(1, pick(edit rng, [100, 500_000, 2_000_000, 40_000_000]))
  Arc { left: (random_direction(edit rng) - rng.below(width)).floor_mod(360_000_000), width }
}

// It often ends on the map.
pub fn random_range(edit rng: random.Rng, scene: Scene) -> Range {
  across = whole(scene.cell_size * F64(max(scene.columns, scene.rows)))
  Range.units(if rng.chance(0.3) { 20_000_000 } else { rng.between(1, across) })
}

fn pick<T: Copy>(edit rng: random.Rng, choices: [T]) -> T { choices[rng.below(choices.size)] }
