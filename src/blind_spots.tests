import random
import ./fixtures { moor }
import ./model
import ./survey { Range, Settings }

fn is_doubtful(arcs: [Arc], direction: Int) -> Bool {
  arcs.any(arc => 0 < (direction - arc.left).floor_mod(full_circle) < arc.width)
}

fn from_bench(range: Range) -> List<Arc> {
  atlas = moor()
  lookout = Lookout.new(atlas.grid, atlas.viewpoints[0], Settings { range })
    else panic("Bench's ground is known")
  find(atlas.grid, lookout)
}

test "a direction is doubtful if it passes within half a cell of a missing one" {
  arcs = from_bench(100)
  expect [244, 270, 296].all(degrees => is_doubtful(arcs, degrees * per_degree))
  expect not [243, 297, 0, 90, 135, 180].any(degrees => is_doubtful(arcs, degrees * per_degree))
}

test "only the part of a gap that's in range counts" {
  expect from_bench(1.5).is_empty() and from_bench(2).is_empty()

  // The gap's near side is 2 km away, and a range of 2.1 km cuts it 17.75° to each side.
  expect from_bench(2.1).map(arc => (arc.left / 10_000, arc.right() / 10_000)) == [(25224, 28775)]
}

test "the doubtful directions are the slow model's, on any map" {
  set_time_limit(120s)
  var rng = random.new(12), doubtful = 0, certain = 0
  for _ in 0..3000 {
    scene = model.random_scene(edit rng)
    range = model.random_range(edit rng, scene)
    lookout =
      Lookout.new(scene.grid(), scene.atlas().viewpoints[0], Settings { range }) else continue
    arcs = find(scene.grid(), lookout)

    // Where an arc ends, a millionth of a degree makes the difference.
    edges = arcs.flat_map(arc => [arc.left, arc.left + 2, arc.right() - 2, arc.right()].list())
    for direction in edges + List.filled_by(20, _ => model.random_direction(edit rng)) {
      expected = scene.passes_a_gap(direction, F64(range.units))
      expect is_doubtful(arcs, direction) == expected
      if expected { doubtful += 1 } else { certain += 1 }
    }
  }

  expect doubtful > 5000 and certain > 5000
}
