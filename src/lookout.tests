import random
import ./fixtures { hollow, moor, strip, viewpoint_at }
import ./model
import ./survey { Range }

fn layers_from(grid: Grid, x: F64, y: F64, degrees: Int, settings: Settings) -> Layers {
  lookout =
    Lookout.new(grid, viewpoint_at("Bench", x, y), settings) else panic("its ground is known")
  lookout.layers(grid, degrees * directions.per_degree)
}

// Whether two angles are within 0.01°, or neither has any ground.
fn is_about(angle: F64?, expected: F64?) -> Bool {
  match (angle, expected) {
    (some(one), some(other)) => (one - other).abs() < 0.01
    else => angle == expected
  }
}

test "the skyline is the greatest angle of any known ground in range" {
  (degrees, meters, angle) = each(
    (0, 100_000, 16.66),
    (90, 100_000, 8.47),
    (135, 100_000, -0.04),
    (180, 100_000, 5.67),
    (270, 100_000, 7.08),
    (0, 3000, 8.47),
    (0, 1500, 5.64),
  )
  layers =
    layers_from(moor().grid, 4500.0, 4500.0, degrees, Settings { range: Range.units(meters) })
  expect is_about(layers.top_angle(), angle)
}

test "a near ridge is in a nearer layer than the one behind it" {
  angles = layers_from(moor().grid, 4500.0, 4500.0, 0, Settings {}).angles
  within = [1000.0, 2000.0, 3000.0, 5000.0].map(depth => angles[depths.count(less => less < depth)])
  expect within.filter_map(angle => angle?.to_fixed(2)) == ["-0.10", "8.47", "8.47", "16.66"]
}

test "a viewpoint in a missing cell has no lookout" {
  expect Lookout.new(moor().grid, moor().viewpoints[1], Settings {}) is none
}

test "from the grid's edge, there's ground along it, and no skyline beyond it" {
  grid = strip(1000.0, [100.0, 0.0])
  expect layers_from(grid, 1500.0, 0.0, 180, Settings {}).top_angle() is none
  expect layers_from(grid, 1500.0, 0.0, 270, Settings {}).top_angle()?.to_fixed(2) == "5.61"
}

test "an eye that's on the ground looks along it" {
  // To the north-east, the ground sets off at 1 in 14.14, and then rounds over.
  grid = fixtures.grid_by(2, 2, 1000.0, (column, row) => if column == row { 0.0 } else { 50.0 })
  layers = layers_from(grid, 500.0, 500.0, 45, Settings { eye_height: 0.0 })
  expect layers.top_angle()?.to_fixed(3) == "4.045"
}

test "the skyline goes only by ground that's at least the near distance away" {
  (near, degrees, angle) = each(
    (0.0, 0, 20.96),
    (120.0, 0, 14.17),
    (150.0, 0, 11.12),
    (150.0, 90, 12.82),
    (150.0, 270, 5.52),
  )
  layers = layers_from(hollow().grid, 550.0, 550.0, degrees, Settings { near })
  expect is_about(layers.top_angle(), angle)
  expect layers_from(hollow().grid, 550.0, 550.0, 0, Settings { near: 1000.0 }).top_angle() is none
}

test "no layer has ground that's too near, and ground at just the near distance counts" {
  angles = layers_from(hollow().grid, 550.0, 550.0, 0, Settings { near: 150.0 }).angles
  expect angles[..depths.count(depth => depth < 150.0)].all(angle => angle is none)
  expect angles[depths.count(depth => depth < 150.0)]?.to_fixed(2) == "6.96"

  tops = [Range.units(150), Range.units(149)].map(range => {
    layers_from(hollow().grid, 550.0, 550.0, 0, Settings { range, near: 150.0 }).top_angle()
  })

  expect tops[0]?.to_fixed(2) == "6.96" and tops[1] is none
}

test "a brow that's just short of the near distance doesn't count" {
  lookout = Lookout.new(hollow().grid, hollow().viewpoints[0], Settings { near: 290.0 })
    else panic("Bench's ground is known")

  // That brow is at +0.48°.
  expect lookout.layers(hollow().grid, 70_200_000).top_angle()?.to_fixed(2) == "-0.16"
}

test "a tiny near distance doesn't make a skyline out of rounding" {
  grid = fixtures.grid_by(3, 3, 30.0, (column, row) => F64(4000 - 7 * column - 3 * row))
  (near, degrees) = (each(1e-300, 1e-13, 1e-11, 1e-6), each(10, 45, 100))
  angles = [0.0, near].map(meters => {
    layers_from(grid, 40.0, 50.0, degrees, Settings { eye_height: 0.0, near: meters }).top_angle()
  })

  expect angles[0] is not none and is_about(angles[0], angles[1])
}

test "the skyline is the slow model's, on any map" {
  set_time_limit(120s)
  has_near = each(false, true)
  var rng = random.new(11), compared = 0, blank = 0
  for _ in 0..1500 {
    scene = if has_near { model.random_near_scene(edit rng) } else { model.random_scene(edit rng) }
    direction = model.random_direction(edit rng)
    range = model.random_range(edit rng, scene)
    (grid, viewpoint) = (scene.grid(), scene.atlas().viewpoints[0])
    settings = Settings { eye_height: scene.eye_height, range, near: scene.near }
    found = Lookout.new(grid, viewpoint, settings)
    expect (found is none) == (scene.eye() is none)
    lookout = found else continue
    expected = scene.top_angle(direction, F64(range.units))
    expect is_about(lookout.layers(grid, direction).top_angle(), expected)
    compared += 1
    if expected is none { blank += 1 }
  }

  expect compared > 1000 and blank > 50
}
