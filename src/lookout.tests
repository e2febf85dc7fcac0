import random
import ./fixtures { at, moor, strip }
import ./model
import ./survey { Range }

fn layers_from(grid: Grid, x: F64, y: F64, degrees: Int, settings: Settings) -> Layers {
  lookout = Lookout.new(grid, Viewpoint { name: "Bench", position: at(x, y) }, settings)
    else panic("its ground is known")
  lookout.layers(grid, degrees * panorama.per_degree)
}

test "the skyline is the greatest angle of any known ground in range" {
  (degrees, meters, angle) = each(
    (0, 100_000, 16.66),
    (90, 100_000, 8.47),
    (135, 100_000, -0.04),
    (180, 100_000, 5.67),
    (270, 100_000, 7.08),
    (0, 3000, 8.47),
    (0, 1500, 5.64),
  )
  layers =
    layers_from(moor().grid, 4500.0, 4500.0, degrees, Settings { range: Range.units(meters) })
  expect (layers.skyline() - angle).abs() < 0.01
}

test "a near ridge is in a nearer layer than the one behind it" {
  angles = layers_from(moor().grid, 4500.0, 4500.0, 0, Settings {}).angles
  within = [1000.0, 2000.0, 3000.0, 5000.0].map(depth => angles[depths.count(less => less < depth)])
  expect within.map(angle => angle.to_fixed(2)) == ["-0.10", "8.47", "8.47", "16.66"]
}

test "a viewpoint in a missing cell has no lookout" {
  expect Lookout.new(moor().grid, moor().viewpoints[1], Settings {}) is none
}

test "from the grid's edge, there's ground along it, and only the ground underfoot beyond it" {
  grid = strip(1000.0, [100.0, 0.0])
  expect layers_from(grid, 1500.0, 0.0, 180, Settings {}).skyline() == -90.0
  expect layers_from(grid, 1500.0, 0.0, 270, Settings {}).skyline().to_fixed(2) == "5.61"
}

test "an eye that's on the ground looks along it" {
  // To the north-east, the ground sets off at 1 in 14.14, and then rounds over.
  grid = fixtures.grid_by(2, 2, 1000.0, (column, row) => if column == row { 0.0 } else { 50.0 })
  layers = layers_from(grid, 500.0, 500.0, 45, Settings { eye_height: 0.0 })
  expect layers.skyline().to_fixed(3) == "4.045"
}

test "the skyline is the slow model's, on any map" {
  set_time_limit(120s)
  var rng = random.new(11), compared = 0
  for _ in 0..1500 {
    scene = model.random_scene(edit rng)
    direction = model.random_direction(edit rng)
    range = model.random_range(edit rng, scene)
    (grid, viewpoint) = (scene.grid(), scene.atlas().viewpoints[0])
    found = Lookout.new(grid, viewpoint, Settings { eye_height: scene.eye_height, range })
    expect (found is none) == (scene.eye() is none)
    lookout = found else continue
    expected = scene.skyline(direction, F64(range.units))
    expect (lookout.layers(grid, direction).skyline() - expected).abs() < 0.01
    compared += 1
  }

  expect compared > 1000
}
