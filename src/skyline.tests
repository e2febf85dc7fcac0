import random
import ./fixtures { arc, grid_by, missing, moor, viewpoint_at }
import ./model
import ./places { Viewpoint }
import ./survey { Settings }

const tenth = 100_000

fn traced(grid: Grid, viewpoint: Viewpoint, frame: Arc, bearings: [Bearing] = []) -> Skyline {
  lookout = Lookout.new(grid, viewpoint, Settings {}) else panic("its ground is known")
  Skyline.trace(grid, lookout, frame, tenth, bearings)
}

// The bearings at which its doubtful stretches begin, in tenths of a degree.
fn Skyline.doubtful_tenths(self) -> List<Int> {
  List
    .filled_by(@is_doubtful.size, i => i)
    .filter(i => @is_doubtful[i])
    .map(i => @frame.bearing_at(@turns[i]) / tenth)
}

test "a skyline has a point at each edge, each step and each bearing that's asked for" {
  skyline = traced(moor().grid, moor().viewpoints[0], arc("359.85 0.12"), [0, 70_000, 200_000])
  expect skyline.turns == [0, 50_000, 150_000, 220_000, 250_000, 270_000]
  expect skyline.layers[2].top_angle()?.to_fixed(2) == "16.66"
}

test "the same stretches are doubtful wherever the whole circle begins" {
  frame = arc(each("0 0", "243.5 243.5", "270 270", "296.6 296.6"))
  expect traced(moor().grid, moor().viewpoints[0], frame).doubtful_tenths().sorted()
    == List.filled_by(532, i => 2434 + i)
}

test "a gap that lies between two points of the skyline makes that stretch doubtful" {
  // It's 0.04° wide, around 90.04°.
  grid =
    grid_by(3000, 5, 10.0, (column, row) => if (column, row) == (2900, 1) { missing } else { 0.0 })
  skyline = traced(grid, viewpoint_at("Bench", 5.0, 35.0), arc("89 91"))
  expect skyline.doubtful_tenths() == [900]
}

test "no certain stretch has a direction that the slow model says passes a gap" {
  set_time_limit(120s)
  var rng = random.new(13), doubtful = 0
  for _ in 0..600 {
    scene = model.random_scene(edit rng)
    range = model.random_range(edit rng, scene)
    lookout =
      Lookout.new(scene.grid(), scene.atlas().viewpoints[0], Settings { range }) else continue
    frame = Arc.between(model.random_direction(edit rng), model.random_direction(edit rng))
    skyline = Skyline.trace(scene.grid(), lookout, frame, 100 * tenth)
    for i, is_doubtful in skyline.is_doubtful {
      (from, to) = (skyline.turns[i], skyline.turns[i + 1])
      for turn in [from, rng.between(from, to), to] {
        if not scene.passes_a_gap(frame.bearing_at(turn), F64(range.units)) { continue }
        expect is_doubtful
        doubtful += 1
      }
    }
  }

  expect doubtful > 1000
}

test "missing heights make the skyline doubtful, however near they are" {
  atlas = fixtures.valley()
  doubtful = [0.0, 1000.0].map(near => {
    fixtures.panorama_of(atlas, "0 0", Settings { near }).skyline.doubtful_tenths()
  })

  expect doubtful[0].has(2700) and doubtful[1] == doubtful[0]
}
