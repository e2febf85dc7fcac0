import ./fixtures { at, valley }
import ./places { Summit }

// The names in the visible, hidden and unknown lists.
fn peaks(atlas: Atlas, viewpoint: Size, settings: Settings = Settings {}) -> List<Text> {
  found = from_viewpoint(atlas, viewpoint, settings)
  [found.visible, found.hidden, found.unknown].map(
    list => list.map(seen => atlas.summits[seen.summit].name).join(", ")
  )
}

test "a view to the north is listed from left to right, and not from 0 degrees" {
  // Far Pike is due south, which is just where this panorama begins.
  expect peaks(valley(), 0) == ["Left Horn, Right Horn", "Shy Tor", "Far Pike, Misty Fell"]
}

test "a higher eye sees over the wall" {
  expect peaks(valley(), 0, Settings { eye_height: 200.0 })[0] == "Left Horn, Right Horn, Shy Tor"
}

test "a summit at exactly the range is in it" {
  expect peaks(valley(), 0, Settings { range: 0.9 }) == ["", "Shy Tor", "Misty Fell"]
  expect peaks(valley(), 0, Settings { range: 0.899 }) == ["", "", ""]
}

test "from off the grid, every summit in range is unknown" {
  expect peaks(valley(), 2) == ["", "", "Misty Fell, Left Horn, Right Horn, Shy Tor, Far Pike"]
}

test "summits in one direction come nearest first, and twins are both listed" {
  var atlas = valley()
  atlas.summits = [("Far", 1950.0), ("Twin", 1550.0), ("Twin", 1550.0)].map(((name, y)) => Summit {
    name,
    position: at(1050.0, y),
    height: 500.0,
  })

  expect peaks(atlas, 0)[0] == "Twin, Twin, Far"
}
