import random
import ./fixtures { at, atlas_of, grid_by, missing, summit_at, valley }
import ./places { Summit, Viewpoint }

// The names in the visible, hidden and unknown lists.
fn peaks(atlas: Atlas, viewpoint: Size, settings: Settings = Settings {}) -> List<Text> {
  found = from_viewpoint(atlas, viewpoint, settings)
  [found.visible, found.hidden, found.unknown].map(
    list => list.map(seen => atlas.summits[seen.summit].name).join(", ")
  )
}

test "a view to the north is listed from left to right, and not from 0 degrees" {
  // Far Pike is due south, which is just where this panorama begins.
  expect peaks(valley(), 0) == ["Left Horn, Right Horn", "Shy Tor", "Far Pike, Misty Fell"]
}

test "a higher eye sees over the wall" {
  expect peaks(valley(), 0, Settings { eye_height: 200.0 })[0] == "Left Horn, Right Horn, Shy Tor"
}

test "a summit at exactly the range is in it" {
  expect peaks(valley(), 0, Settings { range: 0.9 }) == ["", "Shy Tor", "Misty Fell"]
  expect peaks(valley(), 0, Settings { range: 0.899 }) == ["", "", ""]
}

test "from off the grid, every summit in range is unknown" {
  expect peaks(valley(), 2) == ["", "", "Misty Fell, Left Horn, Right Horn, Shy Tor, Far Pike"]
}

test "summits in one direction come nearest first, and twins are both listed" {
  var atlas = valley()
  places = [("Far", 1950.0), ("Twin", 1550.0), ("Twin", 1550.0)]
  atlas.summits = places.map(((name, y)) => summit_at(name, 1050.0, y, 500.0))
  expect peaks(atlas, 0)[0] == "Twin, Twin, Far"
}

test "a summit that's underfoot is sorted as if due north, and doesn't move the cut" {
  var atlas = valley()
  places = [
    ("W", 750.0, 1120.0),
    ("S", 1050.0, 750.0),
    ("E", 1350.0, 1150.0),
    ("Here", 1050.0, 1050.0),
  ]
  atlas.summits = places.map(((name, x, y)) => summit_at(name, x, y, 500.0))

  // A peak to the north would split the widest stretch, and the list would begin with S.
  expect peaks(atlas, 0)[0] == "Here, E, S, W"
}

test "a summit's viewpoints are listed nearest first" {
  found = to_summit(valley(), 0, Settings {})
  expect found.visible.map(seen => seen.viewpoint) == [0, 1]
  expect found.hidden.is_empty() and found.unknown.map(seen => seen.viewpoint) == [2]
  expect to_summit(valley(), 1, Settings { eye_height: 200.0 }).visible.map(seen => seen.viewpoint)
    == [1, 0]
}

fn random_atlas(seed: u64) -> Atlas {
  var rng = random.new(seed)
  grid =
    grid_by(12, 12, 100.0, (_, _) => if rng.below(50) == 0 { missing } else { F64(rng.below(30)) })
  positions =
    List.filled_by(16, _ => at(F64(rng.below(27) * 50 - 50), F64(rng.below(27) * 50 - 50)))
  atlas_of(
    grid,
    positions[..10].map(position => Summit { name: "Tor", position, height: 60.0 }),
    positions[9..].map(position => Viewpoint { name: "Bench", position }),
  )
}

// Each sight in some surveys, with the number of the list that it's in.
fn all_listed(surveys: [Survey]) -> List<(Int, Sight)> {
  var listed = List<(Int, Sight)>()
  for found in surveys {
    for number, list in [found.visible, found.hidden, found.unknown] {
      for seen in list { listed.push((number, seen)) }
    }
  }

  listed.sorted_by(((_, seen)) => (seen.viewpoint, seen.summit))
}

test "the answers are the same from either end" (seed: u64, eye_height: u8, near: u8) {
  atlas = random_atlas(seed)
  settings = Settings { eye_height: F64(eye_height), range: 1, near: F64(near) }
  outward =
    List.filled_by(atlas.viewpoints.size, viewpoint => from_viewpoint(atlas, viewpoint, settings))
  inward = List.filled_by(atlas.summits.size, summit => to_summit(atlas, summit, settings))
  expect not all_listed(outward).is_empty() and all_listed(outward) == all_listed(inward)
}

fn names_in(frame: Arc) -> List<Text> {
  atlas = fixtures.moor()
  from_viewpoint(atlas, 0, Settings {})
    .peaks_in(frame, atlas)
    .map(seen => copy atlas.summits[seen.summit].name)
}

test "the whole circle begins where the lists do, and leaves out the summit that's here" {
  frame = from_viewpoint(fixtures.moor(), 0, Settings {}).whole_circle()
  expect frame.left / 1000 == 103_282
  expect names_in(frame) == ["Nub", fixtures.cow, "Knoll", "Horn", "Pike"]
}

test "a frame has the peaks on both of its edges, once each, and nearest first" {
  expect names_in(fixtures.arc("315 0")) == [fixtures.cow, "Knoll", "Horn"]
  expect names_in(fixtures.arc(each("0 315", "0 360")))
    == ["Knoll", "Horn", "Pike", "Nub", fixtures.cow]
  expect names_in(fixtures.arc(each("60 120", "26.6 90"))).is_empty()
}
