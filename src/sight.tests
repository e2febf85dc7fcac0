import random
import ./fixtures { at, grid_by, missing, strip }
import ./model { Scene }
import ./units { Position }

fn line(
  grid: Grid,
  from: Position,
  to: Position,
  eye: EyeHeight,
  listed: F64? = none,
  near: Near = 0.0,
) -> Line {
  summit = Summit { name: "Tor", position: to, height: listed }
  Line.new(grid, Viewpoint { name: "Bench", position: from }, summit, eye, near)
}

// Looks from the middle of the first cell of a row of 10 m cells to the middle of the last.
fn look_along(
  heights: [F64],
  eye: EyeHeight = 2.0,
  listed: F64? = none,
  near: Near = 0.0,
) -> Verdict {
  grid = strip(10.0, heights)
  line(grid, at(5.0, 5.0), at(F64(heights.size) * 10.0 - 5.0, 5.0), eye, listed, near).verdict(grid)
}

test "a ridge hides a summit until the eye is high enough" {
  heights = [0.0, 0.0, 30.0, 0.0, 50.0]
  expect look_along(heights) is :hidden(ridge)
    and ridge.along == 0.5
    and ridge.ground == 30.0
    and ridge.rise.is_near(4.0, 0.001)
  expect look_along(heights, eye: 9.9) is :hidden(_)
  expect look_along(heights, eye: 10.1) is :visible(_)
}

test "the ridge that's reported is the one that stands highest above the line" {
  expect look_along([0.0, 5.0, 0.0, 9.0, 0.0, 0.0]) is :hidden(ridge) and ridge.ground == 9.0
}

// An eye at 2 m has its horizon at 5.05 km, and a top at 100 m has one at 35.70 km.
test "a summit sinks below the sea's horizon at 40.75 km" {
  grid = grid_by(50, 1, 1000.0, (_, _) => 0.0)
  expect line(grid, at(500.0, 500.0), at(41_200.0, 500.0), 2.0, 100.0).verdict(grid) is :visible(_)
  expect line(grid, at(500.0, 500.0), at(41_300.0, 500.0), 2.0, 100.0).verdict(grid) is :hidden(_)
}

test "a summit at the eye's height appears below the level, by half the arc between them" {
  grid = grid_by(112, 1, 1000.0, (_, _) => 0.0)
  one_degree = line(grid, at(500.0, 500.0), at(111_695.0, 500.0), 2.0, 2.0)
  expect one_degree.angle() is some(angle) and angle.is_near(-0.5, 0.001)
}

test "a thin diagonal ridge can't be seen through" {
  grid = grid_by(6, 6, 10.0, (column, row) => if column == row { 20.0 } else { 0.0 })
  expect line(grid, at(5.0, 55.0), at(55.0, 5.0), 2.0, 2.0).verdict(grid) is :hidden(ridge)
    and ridge.ground.is_near(10.0, 0.001)
}

test "the summit's height is the higher of the list's and the grid's" {
  heights = [0.0, 0.0, 30.0, 0.0, 50.0]
  expect look_along(heights, listed: 59.0) is :visible(_)
  expect look_along(heights, eye: 11.0, listed: 1.0) is :visible(_)
}

test "a summit that's listed a little behind its top isn't hidden by itself" {
  grid = strip(10.0, [0.0, 0.0, 0.0, 50.0, 0.0])
  expect line(grid, at(5.0, 5.0), at(39.0, 5.0), 2.0).verdict(grid) is :visible(_)
  expect line(grid, at(5.0, 5.0), at(46.0, 5.0), 2.0).verdict(grid) is :hidden(_)
}

test "a summit that's listed a little short of its top is seen up an open slope" {
  // The top is at 615 m, and the cell before it ends at 600 m.
  grid = grid_by(22, 1, 30.0, (column, _) => F64(300 - 15 * (column - 20).abs()))
  (x, listed) = (each(585.0, 599.0, 601.0), each(none, some(280.0)))
  expect line(grid, at(15.0, 15.0), at(x, 15.0), 1.7, listed).verdict(grid) is :visible(_)
}

test "a summit can be seen from its own top" {
  expect look_along([70.0], eye: each(0.0, 2.0)) is :visible(_)
}

test "a missing height makes a clear line unknown" {
  expect look_along([0.0, missing, 0.0, 0.0, 50.0]) == :unknown(:on_the_way(0.25))
  expect look_along([missing, 0.0, 50.0]) == :unknown(:at_viewpoint)
  expect look_along([0.0, 0.0, missing], listed: each(none, some(50.0))) == :unknown(:at_summit)
}

test "known ground hides a summit whatever is missing, if both ends' heights are known" {
  expect look_along([0.0, missing, 90.0, 0.0, 50.0]) is :hidden(_)
  expect look_along([0.0, 90.0, 0.0, missing], listed: 50.0) is :hidden(_)
  expect look_along([0.0, 90.0, 0.0, missing]) == :unknown(:at_summit)
}

test "the last half cell of the grid can hide a summit that's beyond it" {
  grid = grid_by(5, 5, 10.0, (column, row) => match (column, row) {
    (2, 2) => 100.0
    else => 50.0
  })

  (x, y) = each((75.0, 25.0), (-25.0, 25.0), (25.0, 75.0), (25.0, -25.0))
  expect line(grid, at(25.0, 25.0), at(x, y), 2.0, -8.0).verdict(grid) is :hidden(ridge)
    and ridge.along.is_near(0.5, 0.001)
    and ridge.rise.is_near(3.0, 0.001)
}

test "a summit far off the grid is unknown, without a walk all the way there" {
  grid = strip(0.01, [0.0, 0.0])
  far = line(grid, at(0.005, 0.005), at(99_000_000.0, 99_000_000.0), 10_000.0, 9000.0)
  expect far.verdict(grid) == :unknown(:at_summit) and far.samples(grid).size < 10
}

// Cells are 1,024 m, so that whole meters are exact spots.
const model_cells = 8
const model_cell_size = 1024.0
const model_steps = 4000

// Half are on a cell's center, where lines run exactly along rows and through corners.
fn random_meters(edit rng: random.Rng) -> F64 {
  F64(rng.below(model_cells) * 1024 + if rng.below(2) == 0 { 512 } else { 1 + rng.below(1023) })
}

test "verdicts agree with a slow walk over a sphere" {
  set_time_limit(120s)
  hole_percent = each(0, 8)
  var rng = random.new(1), seen = Map<Text, Int>()
  for _ in 0..2000 {
    heights = List.filled_by(model_cells * model_cells, _ => {
      if rng.below(100) < hole_percent { missing } else { F64(rng.below(40)) }
    })

    from = (random_meters(edit rng) / model_cell_size, random_meters(edit rng) / model_cell_size)
    to = (random_meters(edit rng) / model_cell_size, random_meters(edit rng) / model_cell_size)
    (eye_height, top) = (F64(rng.below(20)), F64(40 + rng.below(20)))
    scene = Scene {
      columns: model_cells,
      rows: model_cells,
      cell_size: model_cell_size,
      heights,
      from,
      to,
      eye_height,
      listed: top,
    }

    grid = scene.grid()
    verdict = scene.line(grid).verdict(grid)
    eye = scene.eye() else {
      expect verdict == :unknown(:at_viewpoint)
      continue
    }

    // One of the model's steps can pass over 15 cm of ground.
    (rise, has_gap) = scene.walk(eye, top, model_steps)
    match verdict {
      :visible(_) => {
        expect rise < 0.001 and not has_gap
        seen.increment("visible")
      }
      :hidden(ridge) => {
        expect rise - 0.001 < ridge.rise < rise + 0.15
        seen.increment("hidden")
      }
      :unknown(_) => expect hole_percent > 0 and rise < 0.001
    }
  }

  expect seen.size == 2 and seen.all((_, count) => count > 150)
}

// Checks all that a verdict says against the model, and returns it.
fn checked_verdict(scene: Scene) -> Verdict {
  grid = scene.grid()
  verdict = scene.line(grid).verdict(grid)
  (some(eye), some(top)) = (scene.eye(), scene.top()) else {
    expect verdict == :unknown(if scene.eye() is none { :at_viewpoint } else { :at_summit })
    return verdict
  }

  (rise, has_gap) = scene.walk(eye, top, 600)
  error = model.curve_error(scene.length(), eye, top)
  match verdict {
    :visible(_) => expect rise < error and not has_gap
    :hidden(ridge) => {
      // The ridge is really there, it's in the way, and no ground is more so.
      expect scene.ground(scene.point(ridge.along)) is some(ground)
        and (ground - ridge.ground).abs() < 0.001
      expect (ridge.ground - scene.chord(eye, top, ridge.along) - ridge.rise).abs() < error
      expect (1.0 - ridge.along) * scene.length() > scene.cell_size - 0.001
      expect ridge.along * scene.length() > scene.near - 0.001
      expect ridge.rise > 0.0 and ridge.rise > rise - error
    }
    :unknown(doubt) => {
      expect rise < error and has_gap
      expect match doubt {
        :at_viewpoint => false
        :at_summit => scene.cell_height(scene.to) is none
        :on_the_way(along) => scene.is_near_gap(scene.point(along))
      }
    }
  }

  verdict
}

test "verdicts agree with the slow walk on any map" (seed: u64) {
  var rng = random.new(seed)
  _ = checked_verdict(model.random_scene(edit rng))
}

test "verdicts agree with the slow walk for every kind of summit, and over long lines" {
  set_time_limit(120s)
  var rng = random.new(3), seen = Map<(Text, Text), Int>()
  for _ in 0..20_000 {
    scene = model.random_scene(edit rng)
    outcome = match checked_verdict(scene) {
      :visible(_) => "visible"
      :hidden(_) => "hidden"
      :unknown(_) => "unknown"
    }

    cell = scene.cell_height(scene.to)
    kinds = [
      ("height from the grid", scene.listed is none and cell is not none),
      ("listed below the grid", scene.listed is some(top) and top < (cell else top)),
      ("off the grid", not scene.has(scene.to)),
      ("lower than the eye", scene.top() is some(top) and top < (scene.eye() else top)),
      ("lifted 100 m by the curve", scene.length() > 71_400.0),
    ]

    for (kind, applies) in kinds {
      if applies { seen.increment((kind, outcome)) }
    }
  }

  // Each kind is met with each verdict, but a summit that's off the grid is never visible.
  expect not seen.has(("off the grid", "visible"))
  expect seen.size == 14 and seen.all((_, count) => count >= 20)
}

test "no height that's put in a gap changes a visible or a hidden verdict" {
  var rng = random.new(2)
  for _ in 0..5000 {
    heights = List.filled_by(model_cells * model_cells, _ => {
      if rng.below(100) < 8 { missing } else { F64(rng.below(40)) }
    })

    from = at(random_meters(edit rng), random_meters(edit rng))
    to = at(random_meters(edit rng), random_meters(edit rng))
    verdicts = [missing, -5000.0, 5000.0].map(filling => {
      grid = grid_by(model_cells, model_cells, model_cell_size, (x, y) => {
        height = heights[y * model_cells + x]
        if height.is_nan() { filling } else { height }
      })

      // The summit keeps its listed height, even if its own cell was filled.
      Line { ..line(grid, from, to, 2.0), top: 45.0 }.verdict(grid)
    })

    if verdicts[0] is :visible(_) { expect verdicts.all(verdict => verdict is :visible(_)) }
    if verdicts[0] is :hidden(_) { expect verdicts.all(verdict => verdict is :hidden(_)) }
  }
}

test "a ridge counts from just the near distance on" {
  heights = [0.0, 0.0, 30.0, 0.0, 0.0, 2.0]
  expect look_along(heights, near: each(0.0, 12.0, 20.0)) is :hidden(whole)
    and whole.rise.is_near(28.0, 0.001)
  expect look_along(heights, near: 25.0) is :hidden(foot)
    and foot.along == 0.5
    and foot.ground == 15.0
  expect look_along(heights, near: 29.4) is :visible(rises)
    and rises.near_ground is some(rise)
    and rise.is_near(28.0, 0.001)
    and rises.own_slope is none
}

test "ground that's just the near distance away and just a cell from the summit counts" {
  cells = each(3..=100)
  heights = List.filled_by(cells, i => if i == cells - 2 { 30.0 } else { 0.0 })
  near = F64(cells - 2) * 10.0
  expect look_along(heights, near: near) is :hidden(_)
  expect look_along(heights, near: near + 0.001) is :visible(_)
}

test "ground within a cell of the summit is its own slope, however near it is" {
  grid = strip(10.0, [0.0, 0.0, 0.0, 50.0, 0.0])
  behind_its_top = line(grid, at(5.0, 5.0), at(41.0, 5.0), 2.0, near: 1000.0)
  expect behind_its_top.verdict(grid) is :visible(rises)
    and rises.near_ground is some(near)
    and rises.own_slope is some(own)
    and near.is_near(15.0, 0.05)
    and own.is_near(33.0, 0.05)

  beside_it = line(grid, at(31.0, 5.0), at(39.0, 5.0), 2.0)
  expect Line { ..beside_it, near: 1000.0 }.verdict(grid) == beside_it.verdict(grid)
  expect look_along([70.0], eye: each(0.0, 2.0), near: 40.0) == :visible(Rises {})
}

test "missing heights keep a line from being visible, however near they are" {
  expect look_along([0.0, missing, 0.0, 0.0, 50.0], near: 30.0) == :unknown(:on_the_way(0.25))
  expect look_along([0.0, missing, 90.0, 0.0, 50.0], near: 30.0) == :unknown(:on_the_way(0.25))
  expect look_along([missing, 0.0, 50.0], near: 1000.0) == :unknown(:at_viewpoint)
}

test "verdicts agree with the slow walk from any near distance" {
  set_time_limit(120s)
  var rng = random.new(6), uncovered = 0, cut_off = 0
  for _ in 0..20_000 {
    scene = model.random_near_scene(edit rng)
    match checked_verdict(scene) {
      :visible(rises) => if rises.near_ground is not none { uncovered += 1 }
      :hidden(ridge) => if (ridge.along * scene.length()).is_near(scene.near, 0.001) {
        cut_off += 1
      }
      :unknown(_) => {}
    }
  }

  expect uncovered > 200 and cut_off > 100
}

test "a larger near distance never loses a visible peak, and gives the rise that hid one it gains" {
  set_time_limit(120s)
  var rng = random.new(7), gained = 0
  for _ in 0..10_000 {
    scene = model.random_near_scene(edit rng)
    grid = scene.grid()
    without = Scene { ..scene, near: 0.0 }.line(grid).verdict(grid)
    nears = [1e-13, 1e-9, 1000.0].list() + List.filled_by(9, i => scene.near * (F64(i) / 8.0))
    var last_visible: Verdict? = if without is :visible(_) { without } else { none }
    for near in nears.sorted_by(meters => meters) {
      verdict = Scene { ..scene, near }.line(grid).verdict(grid)
      expect last_visible is none or last_visible == verdict
      :visible(rises) = verdict else continue
      expect rises.near_ground == if without is :hidden(ridge) { some(ridge.rise) } else { none }
      last_visible = verdict
    }

    if without is :hidden(_) and last_visible is not none { gained += 1 }
  }

  expect gained > 500
}

test "a line that clears the ground is never hidden or marked, from any spot and at any height" {
  set_time_limit(120s)
  var rng = random.new(18), clear = 0, unknown = 0
  for _ in 0..20_000 {
    low = model.random_low_scene(edit rng)
    eye = low.eye() else continue
    scene = Scene { ..low, listed: low.lowest_clear_top(eye) + 0.5 }
    if not (scene.listed is some(top) and units.is_height_on_earth(top)) { continue }
    grid = scene.grid()
    verdict = scene.line(grid).verdict(grid)
    expect verdict == :visible(Rises {}) or verdict is :unknown(_)
    if verdict is :visible(_) { clear += 1 } else { unknown += 1 }
  }

  expect clear > 5000 and unknown > 1000
}

test "a summit that's a cell away isn't hidden by the ground underfoot, however its distance rounds" {
  var rng = random.new(19)
  for _ in 0..20_000 {
    fifth = F64(rng.between(2, 200_000)) / 1000.0
    (east, north) = [(3.0 * fifth, 4.0 * fifth), (5.0 * fifth, 0.001)][rng.below(2)]
    (base, tilt) = (F64(rng.between(-10_000, 8000)), F64(rng.between(-50, 50)))
    cell_size = (5000.0 * fifth).round() / 1000.0
    grid = grid_by(4, 4, cell_size, (column, row) => base + tilt * F64(column + row))
    (x, y) = (cell_size * (1.0 + rng.float() / 2.0), cell_size * (1.0 + rng.float() / 2.0))
    from = at(x, y)
    offset = at(east, north)
    to = Position { x: from.x + offset.x, y: from.y + offset.y }
    top = (grid.ground(grid.spot(to).in_cells()) else panic("it's on the grid")) + 0.5
    expect line(grid, from, to, 0.0, top).verdict(grid) == :visible(Rises {})
  }
}

test "ground that does stand above a line hides its summit, however little that is" {
  // The Earth's curve lifts the middle of this line by under 2 nanometers.
  grid = strip(0.1, [each(-11_000.0, -400.0, 0.0, 9000.0); 4])
  expect line(grid, at(each(0.0, 0.05), 0.05), at(0.35, 0.05), 0.0).verdict(grid) is :hidden(_)
}
