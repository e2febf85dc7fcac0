import random
import ./fixtures {
  atlas_of, hillside, hollow, missing, moor, strip, summit_at, valley, viewpoint_at,
}
import ./model
import ./places { Summit, Viewpoint }
import ./screens {
  down, enter, escape, frame_after, left, mark_note, render, right, screen_after, up,
}

test "the viewpoints are listed with the ground under them" {
  expect screen_after([])
    .contains("Bench 1050 1050 100 m Cairn 1750 1050 100 m Car park -500 50 off the grid")
}

test "choosing a viewpoint lists its visible peaks from left to right" {
  screen = screen_after([enter])
  expect screen.contains("Peaks from Bench") and screen.contains("Visible 2 Hidden 1 Unknown 2")
  expect screen.contains(
    "Left Horn 347.5° NNW 0.92 km 400 m +17.93° Right Horn 12.5° NNE 0.92 km 420 m +19.04°"
  )
}

test "the hidden and unknown lists say why" {
  expect screen_after([enter, right]).contains("Shy Tor 90.0° E 0.90 km 350 m ground at 0.40 km")
  expect screen_after([enter, right, right]).contains(
    "Far Pike 180.0° S 10.05 km ? no data at summit "
      + "Misty Fell 270.0° W 0.90 km 250 m no data at 0.40 km"
  )
}

test "an empty list says so, and still leads to the others" {
  expect screen_after([down, down, enter]).contains("Nothing in range is visible.")
  expect screen_after([down, down, enter, right, right]).contains("no data at viewpoint")
}

test "Esc goes back to the viewpoint that was chosen" {
  expect ui.highlighted_text(frame_after([down, enter, escape])).contains("Cairn")
}

test "with no viewpoints, there's nothing to choose" {
  expect screen_after([enter], Atlas { ..valley(), viewpoints: [] }).contains("Choose a viewpoint")
}

test "opening a hidden peak draws the ridge that hides it" {
  screen = screen_after([enter, right, enter])
  expect screen.contains("Bench → Shy Tor (1 of 1 hidden)")
  expect screen.contains("Hidden. Ground at 0.40 km, 300 m high, stands 88.0 m above the line.")
  expect screen.count("▼") == 2  // One is in the legend.
}

test "a profile says so if the line runs through the summit's own slope" {
  atlas = atlas_of(
    strip(1000.0, [0.0, 500.0, 0.0]),
    [summit_at("Tor", 2000.0, 500.0)],
    [viewpoint_at("Bench", 1000.0, 500.0)],
  )

  expect screen_after([enter, enter], atlas)
    .contains("Visible, but the summit's own slope stands 249.2 m above the line.")
}

fn nub_and_tor() -> Atlas { hillside([("Nub", 4100.0, 260.0), ("Tor", 4500.0, 500.0)]) }

test "a peak is marked if its own slope stands above the line, and the numbers still line up" {
  lines = frame_after([enter], nub_and_tor()).text().lines().map(line => copy line)
  expect lines[4..7] == [
    "│Name                                    Bearing  Distance   Height    Angle   │",
    "│Nub                                   90.0° E     3.60 km    260 m   +4.09° * │",
    "│Tor                                   90.0° E     4.00 km    500 m   +7.08°   │",
  ]
  expect screen_after([enter], nub_and_tor()).contains(mark_note)
  expect screen_after([enter, enter], nub_and_tor())
    .contains("Visible, but the summit's own slope stands 83.2 m above the line.")
}

test "a summit's viewpoints are marked too, but not one that it's hidden from" {
  visible = screen_after([enter, "t"], nub_and_tor())
  expect visible.contains("Bench 90.0° E 3.60 km 0 m +4.09° *") and visible.contains(mark_note)
  hidden = screen_after([enter, "t", right], nub_and_tor())
  expect hidden.contains("Bend 90.0° E 1.20 km") and not hidden.contains("*")
}

test "the mark and its note follow the eye height" {
  high = screen_after([enter, "e1000", enter], nub_and_tor())
  expect high.contains("Nub 90.0° E 3.60 km 260 m -11.63°") and not high.contains("*")
  low = screen_after([enter, "e1000", enter, "e1.7", enter], nub_and_tor())
  expect low.contains("Nub 90.0° E 3.60 km 260 m +4.09° * Tor") and low.contains(mark_note)
}

test "opening an unknown peak shows where the heights are missing" {
  screen = screen_after([enter, right, right, down, enter])
  expect screen.contains("Unknown. The line crosses missing heights near 0.40 km.")
  expect screen.contains("░░░░")
}

test "the arrows step through a list's profiles, and Esc closes on the last one shown" {
  expect screen_after([enter, enter, up]).contains("Bench → Left Horn (1 of 2 visible)")
  expect screen_after([enter, enter, down, down]).contains("Bench → Right Horn (2 of 2 visible)")
  expect ui.highlighted_text(frame_after([enter, enter, down, escape])).contains("Right Horn")
}

test "an empty list has nothing to open" {
  expect screen_after([down, down, enter, enter]).contains("Nothing in range is visible.")
}

test "choosing a summit lists its viewpoints" {
  turn = each("t", right)
  expect screen_after([turn]).contains("Far Pike 1050 -9000 off the grid")
  screen = screen_after([turn, down, enter])
  expect screen.contains("Viewpoints for Shy Tor")
    and screen.contains("Visible 1 Hidden 1 Unknown 1")
  expect screen.contains("Cairn 90.0° E 0.20 km 100 m")
}

test "t turns the selected line around, and back again" {
  turned = [enter, right, "t"]
  expect screen_after(turned).contains("Viewpoints for Shy Tor")
  expect screen_after(turned).contains("Bench 90.0° E 0.90 km 100 m ground at 0.40 km")
  expect screen_after([enter, down, "t", "t"]) == screen_after([enter, down])
  expect ui.highlighted_text(frame_after([enter, down, "t", "t"])).contains("Right Horn")
}

test "a new eye height moves peaks between the lists" {
  screen = screen_after([enter, "e200", enter])
  expect screen.contains("eye 200 m") and screen.contains("Visible 3 Hidden 0 Unknown 2")
  expect screen_after([enter, right, "e200", enter]).contains("Nothing in range is hidden.")
}

test "an open profile follows its peak, until that's out of range" {
  expect screen_after([enter, right, enter, "e200", enter]).contains("Shy Tor (3 of 3 visible)")
  expect screen_after([enter, right, enter, "r0.5", enter]).contains("Nothing in range is hidden.")
}

test "the angles and the profile are worked out from the chosen eye height" {
  expect screen_after([enter, "e200", enter]).contains("Shy Tor 90.0° E 0.90 km 350 m +3.18°")
  screen = screen_after([enter, right, enter, "e200", enter])
  expect screen.contains("Visible. The line clears the ground all the way.")
  expect screen.contains("0.90 km · 90.0° E · angle +3.18° · eye at 300 m · top at 350 m")
  expect screen.count("▼") == 1 and screen.count("░") == 1  // Those are in the legend.
}

test "a summit that's underfoot has no direction, and keeps its listed height in the list" {
  atlas = Atlas { ..valley(), summits: [summit_at("Tor", 1050.0, 1050.0, 90.0)] }

  expect screen_after([enter], atlas).contains("Tor here 0.00 km 90 m")
  expect screen_after([enter, enter], atlas).contains("0.00 km · eye at 102 m · top at 100 m")
}

test "a viewpoint's height is the ground at its spot, and not its cell's" {
  atlas = hillside([("Knoll", 4100.0, none)])
  expect screen_after([], atlas).contains("Bend 2900 500 120 m")
  expect screen_after([right, enter, right], atlas).contains("Bend 90.0° E 1.20 km 120 m")
}

test "a summit with no listed height is shown at the top that its line uses" {
  atlas = hillside([("Knoll", 4100.0, none), ("Brow", 3100.0, none)])

  // Knoll's cell is 100 m high. Brow's is 300 m, and the ground under both is 180 m.
  expect screen_after([right], atlas).contains("Knoll 4100 500 180 m Brow 3100 500 300 m")
  expect screen_after([enter, right], atlas).contains("Knoll 90.0° E 3.60 km 180 m")
  expect screen_after([enter, right, enter], atlas).contains("top at 180 m")
  expect screen_after([enter, enter], atlas).contains("top at 300 m")
}

test "a summit that's off the grid and listed at -9999 is unknown, and has no height" {
  summits = places.read_summits("name,x,y,height\nFar Pike,1050,-9000,-9999\n").summits
  screen = screen_after([enter, right, right], Atlas { ..valley(), summits })
  expect screen.contains("Visible 0 Hidden 0 Unknown 1")
  expect screen.contains("Far Pike 180.0° S 10.05 km ? no data at summit")
}

test "a profile says which end has no height" {
  expect screen_after([enter, right, right, enter])
    .contains("no height for the ground at the summit.")
  expect screen_after([down, down, enter, right, right, enter])
    .contains("no height for the ground at the viewpoint.")
}

test "an empty list has no line to turn around" {
  expect screen_after([down, down, enter, "t"]) == screen_after([down, down, enter])
}

test "a setting that's refused or canceled changes nothing" {
  typed = each("e-1", "eq", "e", "e10001", "r0", "r0.0001", "r1e99")
  expect screen_after([enter, typed, enter]).contains("Type a number from")
  expect screen_after([enter, typed, enter, escape]) == screen_after([enter])
}

fn selection_after(keys: [Str]) -> Text { ui.highlighted_text(frame_after(keys)) }

test "/ finds a place by part of its name, in any case, and then the next" {
  expect selection_after(["t/MÖN", enter]).contains("Mönch")
  expect selection_after(["t/horn", enter]).contains("Left Horn")
  expect selection_after(["t/horn", enter, "/", enter]).contains("Right Horn")
  expect screen_after(["/horn", enter]).contains("No name has that.")
}

test "/ looks through all three lists" {
  expect screen_after([enter, "/misty", enter, enter]).contains("Misty Fell (2 of 2 unknown)")
  expect screen_after([enter, right, right, "/shy", enter, enter])
    .contains("Shy Tor (1 of 1 hidden)")
  expect screen_after([down, down, enter, "/", enter, enter])
    .contains("Misty Fell (1 of 5 unknown)")
}

const wandering_keys: List<Text> = [
  up,
  down,
  "\x1b[D",
  right,
  enter,
  enter,
  escape,
  "\t",
  "t",
  "\x1b[F",
  "e300\r",
  "e0\r",
  "r0.9\r",
  "r999\r",
  "/or\r",
  "/",
]

test "no keys, at any size, leave lists on the screen that are out of date" (
  choices: List<u8>,
  columns: u8,
  rows: u8,
) {
  var app = App.new(valley(), Settings {})
  var session = ui.Session.new((Int(columns) / 2, Int(rows) / 6))
  for choice in choices.first_items(40) {
    session.send_keys(wandering_keys[choice % wandering_keys.size])
    _ = render(edit session, edit app)
    results = app.results else continue
    expect results.survey.value == match app.side {
      :viewpoints => survey.from_viewpoint(valley(), app.place, app.settings)
      :summits => survey.to_summit(valley(), app.place, app.settings)
    }

    expect results.selected() is not none or not results.is_open
  }
}

fn is_marked(row: Str) -> Bool { row.contains(" *") }

// Asks about a scene's one line from this side. Returns the list that has it, and its profile if
// it's visible.
fn ask_from(side: Side, scene: model.Scene) -> (Text, Text?) {
  settings = Settings { eye_height: scene.eye_height, range: 1000, near: scene.near }
  var app = App { ..App.new(scene.atlas(), settings), side }, session = ui.Session.new((80, 12))
  session.send_keys("\r/\r")  // An empty search goes to whichever list has the line.
  list = render(edit session, edit app).text()
  if app.results?.group != :visible { return (list, none) }
  expect list.contains("Visible 1")
  session.send_keys(enter)
  (list, render(edit session, edit app).text())
}

test "from either end, a row is marked as its profile says, and unmarked only if it's all clear" {
  set_time_limit(120s)
  side = each(Side.all)
  var rng = random.new(5), marked = 0, unmarked = 0
  for _ in 0..2000 {
    scene = model.random_scene(edit rng)
    if scene.length() == 0.0 { continue }
    (list, if_visible) = ask_from(side, scene)
    opened = if_visible else {
      expect not list.contains("*")
      continue
    }

    has_mark = opened.contains("own slope stands")
    expect list.lines().any(row => is_marked(row)) == has_mark
    expect list.contains(mark_note) == has_mark
    if has_mark {
      marked += 1
    } else {
      (some(eye), some(top)) = (scene.eye(), scene.top()) else panic("a visible line has both ends")
      expect scene.highest_rise(eye, top) < model.curve_error(scene.length(), eye, top) + 0.001
      unmarked += 1
    }
  }

  expect marked > 20 and unmarked > 100
}

test "no keys, at any size, part a row from its mark or a mark from its note" (
  choices: List<u8>,
  columns: u8,
  rows: u8,
) {
  // Nub is marked at the usual eye height, and is in the middle of a list that has to scroll.
  summits = List.filled_by(21, i => if i == 10 {
    ("Nub", 4100.0, some(260.0))
  } else {
    ("Tor", 3600.0 + 50.0 * F64(i), some(900.0))
  })

  var app = App.new(hillside(summits), Settings {})
  var session = ui.Session.new((50 + columns % 50, 5 + rows % 25))
  keys: List<Str> = [up, down, right, "\x1b[F", "\x1b[H", "t", "e", "e-1\r", escape, enter]
  for key in ["\r/Nub\r"[..]] + choices.first_items(20).map(choice => keys[choice % keys.size]) {
    session.send_keys(key)
    screen = render(edit session, edit app).text()
    for row in screen.lines() {
      is_nub_from_bench = row.starts_with("│Nub") and row.contains("3.60 km")
      if is_nub_from_bench { expect is_marked(row) }
      if is_marked(row) { expect screen.contains(mark_note) }
    }
  }
}

fn hollow_after(near: sight.Near, keys: [Str]) -> Text {
  screen_after([enter[..]] + keys, hollow(), Settings { near })
}

fn profile_in_hollow(near: sight.Near, name: Str) -> Text {
  hollow_after(near, ["/", name, enter, enter])
}

const both_reasons = "* Near ground or the summit's own slope stands above the line."

test "with no near distance, the ground beside the viewpoint hides three peaks" {
  screen = hollow_after(0.0, [])
  expect screen.contains("Pike 270.0° W 0.50 km 50 m +5.52° Tor 0.0° N 0.10 km 40 m +20.96° ╰")
  expect screen.contains("Visible 2 Hidden 3 Unknown 0") and not screen.contains("near")
  (name, ground, rise) = each(("Nub", 40, "19.1"), ("Horn", 40, "18.6"), ("Shy", 60, "42.6"))
  expect profile_in_hollow(0.0, name)
    .contains("Hidden. Ground at 0.10 km, {ground} m high, stands {rise} m above the line.")
}

test "what's left of a ridge past the near distance still hides a peak" {
  screen = hollow_after(120.0, [right])
  expect screen.contains("Visible 2 Hidden 3 Unknown 0") and screen.count("ground at 0.12 km") == 3
  expect profile_in_hollow(120.0, "Horn")
    .contains("Hidden. Ground at 0.12 km, 32 m high, stands 6.7 m above the line.")
}

test "the peaks that a near distance uncovers are marked, from either end" {
  screen = hollow_after(150.0, [])
  expect screen.contains("eye 1.7 m · range 100 km · near 150 m") and screen.contains(both_reasons)
  expect screen.contains(
    "Angle Nub 180.0° S 0.46 km 90 m +10.86° * Pike 270.0° W 0.50 km 50 m +5.52° "
      + "Tor 0.0° N 0.10 km 40 m +20.96° Horn 0.0° N 0.50 km 100 m +11.12° * ╰"
  )

  turned = hollow_after(150.0, ["/Horn", enter, "t"])
  expect turned.contains("Viewpoints for Horn") and turned.contains("Visible 1 Hidden 0")
  expect turned.contains("Bench 0.0° N 0.50 km 0 m +11.12° *") and turned.contains(both_reasons)
}

test "a profile says how far near ground stands above the line, and the own slope if it does too" {
  expect profile_in_hollow(150.0, "Horn")
    .contains("Visible, but near ground stands 18.6 m above the line. 0.50 km")
  expect profile_in_hollow(150.0, "Nub").contains(
    "Visible, but near ground stands 19.1 m above the line, "
      + "and the summit's own slope stands 21.5 m above the line."
  )
  expect profile_in_hollow(150.0, "Shy")
    .contains("Hidden. Ground at 0.30 km, 70 m high, stands 21.3 m above the line.")
}

test "a profile draws near ground just as it did, but for the arrow" {
  keys: List<Str> = [enter, "/Horn", enter, enter]
  pictures = [0.0, 150.0].map(near => {
    frame_after(keys, hollow(), settings: Settings { near }).text().lines()[4..21].join("\n")
  })

  expect pictures[0].contains("▼") and pictures[0].replace("▼", " ") == pictures[1]
}

test "the near distance stays when the eye height changes" {
  screen = hollow_after(150.0, ["e30", enter])
  expect screen.contains("eye 30 m · range 100 km · near 150 m")
  expect screen.contains("Nub 180.0° S 0.46 km 90 m +7.43° * Pike")
  expect screen.contains("Horn 0.0° N 0.50 km 100 m +7.97° ╰")
  expect hollow_after(150.0, ["e30", enter, enter])
    .contains("Visible, but the summit's own slope stands 17.8 m above the line.")
  expect hollow_after(150.0, ["e30", enter, right, enter])
    .contains("Hidden. Ground at 0.30 km, 70 m high, stands 10.0 m above the line.")
}

test "a near distance past every ridge uncovers every peak, and lists those that are nearer" {
  near = each(350.0, 1000.0)
  lines = frame_after([enter], hollow(), settings: Settings { near }).text()
  expect lines.contains("Visible 5")
  marked = lines.lines().filter(row => is_marked(row)).map(row => row.cut(' ').0)
  expect marked.sorted() == ["│Horn", "│Nub", "│Shy"]
  expect profile_in_hollow(near, "Shy").contains("near ground stands 42.6 m above the line.")
}

test "from either end, a peak is marked if the model has it hidden with no near distance" {
  set_time_limit(120s)
  side = each(Side.all)
  var rng = random.new(8), uncovered = 0
  for _ in 0..2000 {
    scene = model.random_near_scene(edit rng)
    if scene.length() == 0.0 { continue }
    (list, some(opened)) = ask_from(side, scene) else continue
    (some(eye), some(top)) = (scene.eye(), scene.top()) else panic("a visible line has both ends")
    (rise, _) = model.Scene { ..scene, near: 0.0 }.walk(eye, top, 600)
    if rise < model.curve_error(scene.length(), eye, top) { continue }
    expect list.lines().any(row => is_marked(row)) and list.contains(both_reasons)
    expect opened.contains("but near ground stands")
    uncovered += 1
  }

  expect uncovered > 50
}

test "from the grid's edge, flat ground below sea level neither hides nor marks a summit" {
  atlas = atlas_of(
    fixtures.grid_by(3, 4, 100.0, (_, _) => -400.0),
    [summit_at("Tower", 100.0, 300.0, -365.0)],
    [viewpoint_at("Shore", 50.0, 0.0)],
  )

  settings = Settings { eye_height: 0.0, near: each(0.0, 50.0) }
  expect screen_after([enter], atlas, settings)
    .contains("Angle Tower 9.5° N 0.30 km -365 m +6.56° ╰")
  expect screen_after([right, enter], atlas, settings)
    .contains("Angle Shore 9.5° N 0.30 km -400 m +6.56° ╰")
}
