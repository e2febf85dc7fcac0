// The list of places to choose from, and a chosen place's three lists.
import extra/term_ui as ui
import ../atlas { Atlas }
import ../fixtures { hillside, summit_at, valley }
import ../places
import ../screens {
  canvas_after, down, enter, escape, hollow_after, profile_in_hollow, right, screen_after,
}

test "the viewpoints are listed with the ground under them" {
  expect screen_after([])
    .contains("Bench 1050 1050 100 m Cairn 1750 1050 100 m Car park -500 50 off the grid")
}

test "a viewpoint in a missing cell has no height, which isn't the same as 0 m" {
  expect screen_after([], fixtures.moor()).contains("Bench 4500 4500 0 m Bog 1500 4500 no data")
}

test "with no viewpoints, there's nothing to choose" {
  expect screen_after([enter], Atlas { ..valley(), viewpoints: [] }).contains("Choose a viewpoint")
}

test "Esc goes back to the viewpoint that was chosen" {
  expect ui.highlighted_text(canvas_after([down, enter, escape])).contains("Cairn")
}

test "choosing a viewpoint lists its visible peaks from left to right" {
  screen = screen_after([enter])
  expect screen.contains("Peaks from Bench") and screen.contains("Visible 2 Hidden 1 Unknown 2")
  expect screen.contains(
    "Left Horn 347.5° NNW 0.92 km 400 m +17.93° Right Horn 12.5° NNE 0.92 km 420 m +19.04°"
  )
}

test "choosing a summit lists its viewpoints" {
  turn = each("t", right)
  expect screen_after([turn]).contains("Far Pike 1050 -9000 off the grid")
  screen = screen_after([turn, down, enter])
  expect screen.contains("Viewpoints for Shy Tor")
    and screen.contains("Visible 1 Hidden 1 Unknown 1")
  expect screen.contains("Cairn 90.0° E 0.20 km 100 m")
}

test "the hidden and unknown lists say why" {
  expect screen_after([enter, right]).contains("Shy Tor 90.0° E 0.90 km 350 m ground at 0.40 km")
  expect screen_after([enter, right, right]).contains(
    "Far Pike 180.0° S 10.05 km ? no data at summit "
      + "Misty Fell 270.0° W 0.90 km 250 m no data at 0.40 km"
  )
}

test "an empty list says so, and still leads to the others" {
  expect screen_after([down, down, enter]).contains("Nothing in range is visible.")
  expect screen_after([down, down, enter, right, right]).contains("no data at viewpoint")
}

test "with no near distance, the ground beside the viewpoint hides three peaks" {
  screen = hollow_after(0.0, [])
  expect screen.contains("Pike 270.0° W 0.50 km 50 m +5.52° Tor 0.0° N 0.10 km 40 m +20.96° ╰")
  expect screen.contains("Visible 2 Hidden 3 Unknown 0") and not screen.contains("near")
  (name, ground, rise) = each(("Nub", 40, "19.1"), ("Horn", 40, "18.6"), ("Shy", 60, "42.6"))
  expect profile_in_hollow(0.0, name)
    .contains("Hidden. Ground at 0.10 km, {ground} m high, stands {rise} m above the line.")
}

test "what's left of a ridge past the near distance still hides a peak" {
  screen = hollow_after(120.0, [right])
  expect screen.contains("Visible 2 Hidden 3 Unknown 0") and screen.count("ground at 0.12 km") == 3
  expect profile_in_hollow(120.0, "Horn")
    .contains("Hidden. Ground at 0.12 km, 32 m high, stands 6.7 m above the line.")
}

test "a summit that's underfoot has no direction, and keeps its listed height in the list" {
  atlas = Atlas { ..valley(), summits: [summit_at("Tor", 1050.0, 1050.0, 90.0)] }

  expect screen_after([enter], atlas).contains("Tor here 0.00 km 90 m")
  expect screen_after([enter, enter], atlas).contains("0.00 km · eye at 102 m · top at 100 m")
}

test "a viewpoint's height is the ground at its spot, and not its cell's" {
  atlas = hillside([("Knoll", 4100.0, none)])
  expect screen_after([], atlas).contains("Bend 2900 500 120 m")
  expect screen_after([right, enter, right], atlas).contains("Bend 90.0° E 1.20 km 120 m")
}

test "a summit with no listed height is shown at the top that its line uses" {
  atlas = hillside([("Knoll", 4100.0, none), ("Brow", 3100.0, none)])

  // Knoll's cell is 100 m high. Brow's is 300 m, and the ground under both is 180 m.
  expect screen_after([right], atlas).contains("Knoll 4100 500 180 m Brow 3100 500 300 m")
  expect screen_after([enter, right], atlas).contains("Knoll 90.0° E 3.60 km 180 m")
  expect screen_after([enter, right, enter], atlas).contains("top at 180 m")
  expect screen_after([enter, enter], atlas).contains("top at 300 m")
}

test "a summit that's off the grid and listed at -9999 is unknown, and has no height" {
  summits = places.read_summits("name,x,y,height\nFar Pike,1050,-9000,-9999\n").summits
  screen = screen_after([enter, right, right], Atlas { ..valley(), summits })
  expect screen.contains("Visible 0 Hidden 0 Unknown 1")
  expect screen.contains("Far Pike 180.0° S 10.05 km ? no data at summit")
}
