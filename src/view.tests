import ./fixtures {
  atlas_of, hillside, hollow, missing, moor, strip, summit_at, valley, viewpoint_at,
}
import ./places { Summit, Viewpoint }
import ./screens {
  down, enter, escape, frame_after, hollow_after, left, mark_note, profile_in_hollow, render, right,
  screen_after, up,
}

test "the viewpoints are listed with the ground under them" {
  expect screen_after([])
    .contains("Bench 1050 1050 100 m Cairn 1750 1050 100 m Car park -500 50 off the grid")
}

test "choosing a viewpoint lists its visible peaks from left to right" {
  screen = screen_after([enter])
  expect screen.contains("Peaks from Bench") and screen.contains("Visible 2 Hidden 1 Unknown 2")
  expect screen.contains(
    "Left Horn 347.5° NNW 0.92 km 400 m +17.93° Right Horn 12.5° NNE 0.92 km 420 m +19.04°"
  )
}

test "the hidden and unknown lists say why" {
  expect screen_after([enter, right]).contains("Shy Tor 90.0° E 0.90 km 350 m ground at 0.40 km")
  expect screen_after([enter, right, right]).contains(
    "Far Pike 180.0° S 10.05 km ? no data at summit "
      + "Misty Fell 270.0° W 0.90 km 250 m no data at 0.40 km"
  )
}

test "an empty list says so, and still leads to the others" {
  expect screen_after([down, down, enter]).contains("Nothing in range is visible.")
  expect screen_after([down, down, enter, right, right]).contains("no data at viewpoint")
}

test "Esc goes back to the viewpoint that was chosen" {
  expect ui.highlighted_text(frame_after([down, enter, escape])).contains("Cairn")
}

test "with no viewpoints, there's nothing to choose" {
  expect screen_after([enter], Atlas { ..valley(), viewpoints: [] }).contains("Choose a viewpoint")
}

test "choosing a summit lists its viewpoints" {
  turn = each("t", right)
  expect screen_after([turn]).contains("Far Pike 1050 -9000 off the grid")
  screen = screen_after([turn, down, enter])
  expect screen.contains("Viewpoints for Shy Tor")
    and screen.contains("Visible 1 Hidden 1 Unknown 1")
  expect screen.contains("Cairn 90.0° E 0.20 km 100 m")
}

test "t turns the selected line around, and back again" {
  turned = [enter, right, "t"]
  expect screen_after(turned).contains("Viewpoints for Shy Tor")
  expect screen_after(turned).contains("Bench 90.0° E 0.90 km 100 m ground at 0.40 km")
  expect screen_after([enter, down, "t", "t"]) == screen_after([enter, down])
  expect ui.highlighted_text(frame_after([enter, down, "t", "t"])).contains("Right Horn")
}

test "a new eye height moves peaks between the lists" {
  screen = screen_after([enter, "e200", enter])
  expect screen.contains("eye 200 m") and screen.contains("Visible 3 Hidden 0 Unknown 2")
  expect screen_after([enter, right, "e200", enter]).contains("Nothing in range is hidden.")
}

test "a summit that's underfoot has no direction, and keeps its listed height in the list" {
  atlas = Atlas { ..valley(), summits: [summit_at("Tor", 1050.0, 1050.0, 90.0)] }

  expect screen_after([enter], atlas).contains("Tor here 0.00 km 90 m")
  expect screen_after([enter, enter], atlas).contains("0.00 km · eye at 102 m · top at 100 m")
}

test "a viewpoint's height is the ground at its spot, and not its cell's" {
  atlas = hillside([("Knoll", 4100.0, none)])
  expect screen_after([], atlas).contains("Bend 2900 500 120 m")
  expect screen_after([right, enter, right], atlas).contains("Bend 90.0° E 1.20 km 120 m")
}

test "a summit with no listed height is shown at the top that its line uses" {
  atlas = hillside([("Knoll", 4100.0, none), ("Brow", 3100.0, none)])

  // Knoll's cell is 100 m high. Brow's is 300 m, and the ground under both is 180 m.
  expect screen_after([right], atlas).contains("Knoll 4100 500 180 m Brow 3100 500 300 m")
  expect screen_after([enter, right], atlas).contains("Knoll 90.0° E 3.60 km 180 m")
  expect screen_after([enter, right, enter], atlas).contains("top at 180 m")
  expect screen_after([enter, enter], atlas).contains("top at 300 m")
}

test "a summit that's off the grid and listed at -9999 is unknown, and has no height" {
  summits = places.read_summits("name,x,y,height\nFar Pike,1050,-9000,-9999\n").summits
  screen = screen_after([enter, right, right], Atlas { ..valley(), summits })
  expect screen.contains("Visible 0 Hidden 0 Unknown 1")
  expect screen.contains("Far Pike 180.0° S 10.05 km ? no data at summit")
}

test "an empty list has no line to turn around" {
  expect screen_after([down, down, enter, "t"]) == screen_after([down, down, enter])
}

test "a setting that's refused or canceled changes nothing" {
  typed = each("e-1", "eq", "e", "e10001", "r0", "r0.0001", "r1e99")
  expect screen_after([enter, typed, enter]).contains("Type a number from")
  expect screen_after([enter, typed, enter, escape]) == screen_after([enter])
}

fn selection_after(keys: [Str]) -> Text { ui.highlighted_text(frame_after(keys)) }

test "/ finds a place by part of its name, in any case, and then the next" {
  expect selection_after(["t/MÖN", enter]).contains("Mönch")
  expect selection_after(["t/horn", enter]).contains("Left Horn")
  expect selection_after(["t/horn", enter, "/", enter]).contains("Right Horn")
  expect screen_after(["/horn", enter]).contains("No name has that.")
}

test "/ looks through all three lists" {
  expect screen_after([enter, "/misty", enter, enter]).contains("Misty Fell (2 of 2 unknown)")
  expect screen_after([enter, right, right, "/shy", enter, enter])
    .contains("Shy Tor (1 of 1 hidden)")
  expect screen_after([down, down, enter, "/", enter, enter])
    .contains("Misty Fell (1 of 5 unknown)")
}

const wandering_keys: List<Text> = [
  up,
  down,
  "\x1b[D",
  right,
  enter,
  enter,
  escape,
  "\t",
  "t",
  "\x1b[F",
  "e300\r",
  "e0\r",
  "r0.9\r",
  "r999\r",
  "/or\r",
  "/",
]

test "no keys, at any size, leave lists on the screen that are out of date" (
  choices: List<u8>,
  columns: u8,
  rows: u8,
) {
  var app = App.new(valley(), Settings {})
  var session = ui.Session.new((Int(columns) / 2, Int(rows) / 6))
  for choice in choices.first_items(40) {
    session.send_keys(wandering_keys[choice % wandering_keys.size])
    _ = render(edit session, edit app)
    results = app.results else continue
    expect results.survey.value == match app.side {
      :viewpoints => survey.from_viewpoint(valley(), app.place, app.settings)
      :summits => survey.to_summit(valley(), app.place, app.settings)
    }

    expect results.selected() is not none or not results.is_open
  }
}

test "with no near distance, the ground beside the viewpoint hides three peaks" {
  screen = hollow_after(0.0, [])
  expect screen.contains("Pike 270.0° W 0.50 km 50 m +5.52° Tor 0.0° N 0.10 km 40 m +20.96° ╰")
  expect screen.contains("Visible 2 Hidden 3 Unknown 0") and not screen.contains("near")
  (name, ground, rise) = each(("Nub", 40, "19.1"), ("Horn", 40, "18.6"), ("Shy", 60, "42.6"))
  expect profile_in_hollow(0.0, name)
    .contains("Hidden. Ground at 0.10 km, {ground} m high, stands {rise} m above the line.")
}

test "what's left of a ridge past the near distance still hides a peak" {
  screen = hollow_after(120.0, [right])
  expect screen.contains("Visible 2 Hidden 3 Unknown 0") and screen.count("ground at 0.12 km") == 3
  expect profile_in_hollow(120.0, "Horn")
    .contains("Hidden. Ground at 0.12 km, 32 m high, stands 6.7 m above the line.")
}

test "the near distance stays when the eye height changes" {
  screen = hollow_after(150.0, ["e30", enter])
  expect screen.contains("eye 30 m · range 100 km · near 150 m")
  expect screen.contains("Nub 180.0° S 0.46 km 90 m +7.43° * Pike")
  expect screen.contains("Horn 0.0° N 0.50 km 100 m +7.97° ╰")
  expect hollow_after(150.0, ["e30", enter, enter])
    .contains("Visible, but the summit's own slope stands 17.8 m above the line.")
  expect hollow_after(150.0, ["e30", enter, right, enter])
    .contains("Hidden. Ground at 0.30 km, 70 m high, stands 10.0 m above the line.")
}
