// The keys that several screens share: turning around, finding a name and changing a setting.
import extra/term_ui as ui
import ../app { App }
import ../fixtures { valley }
import ../screens {
  canvas_after, down, enter, escape, hollow_after, render, right, screen_after, up,
}
import ../survey { Settings }

test "t turns the selected line around, and back again" {
  turned = [enter, right, "t"]
  expect screen_after(turned).contains("Viewpoints for Shy Tor")
  expect screen_after(turned).contains("Bench 90.0° E 0.90 km 100 m ground at 0.40 km")
  expect screen_after([enter, down, "t", "t"]) == screen_after([enter, down])
  expect ui.highlighted_text(canvas_after([enter, down, "t", "t"])).contains("Right Horn")
}

test "an empty list has no line to turn around" {
  expect screen_after([down, down, enter, "t"]) == screen_after([down, down, enter])
}

fn selection_after(keys: [Str]) -> Text { ui.highlighted_text(canvas_after(keys)) }

test "/ finds a place by part of its name, in any case, and then the next" {
  expect selection_after(["t/MÖN", enter]).contains("Mönch")
  expect selection_after(["t/horn", enter]).contains("Left Horn")
  expect selection_after(["t/horn", enter, "/", enter]).contains("Right Horn")
  expect screen_after(["/horn", enter]).contains("No name has that.")
}

test "/ looks through all three lists" {
  expect screen_after([enter, "/misty", enter, enter]).contains("Misty Fell (2 of 2 unknown)")
  expect screen_after([enter, right, right, "/shy", enter, enter])
    .contains("Shy Tor (1 of 1 hidden)")
  expect screen_after([down, down, enter, "/", enter, enter])
    .contains("Misty Fell (1 of 5 unknown)")
}

test "a new eye height moves peaks between the lists" {
  screen = screen_after([enter, "e200", enter])
  expect screen.contains("eye 200 m") and screen.contains("Visible 3 Hidden 0 Unknown 2")
  expect screen_after([enter, right, "e200", enter]).contains("Nothing in range is hidden.")
}

test "the near distance stays when the eye height changes" {
  screen = hollow_after(150.0, ["e30", enter])
  expect screen.contains("eye 30 m · range 100 km · near 150 m")
  expect screen.contains("Nub 180.0° S 0.46 km 90 m +7.43° * Pike")
  expect screen.contains("Horn 0.0° N 0.50 km 100 m +7.97° ╰")
  expect hollow_after(150.0, ["e30", enter, enter])
    .contains("Visible, but the summit's own slope stands 17.8 m above the line.")
  expect hollow_after(150.0, ["e30", enter, right, enter])
    .contains("Hidden. Ground at 0.30 km, 70 m high, stands 10.0 m above the line.")
}

test "a setting that's refused or canceled changes nothing" {
  typed = each("e-1", "eq", "e", "e10001", "r0", "r0.0001", "r1e99")
  expect screen_after([enter, typed, enter]).contains("Type a number from")
  expect screen_after([enter, typed, enter, escape]) == screen_after([enter])
}

const wandering_keys: List<Text> = [
  up,
  down,
  "\x1b[D",
  right,
  enter,
  enter,
  escape,
  "\t",
  "t",
  "\x1b[F",
  "e300\r",
  "e0\r",
  "r0.9\r",
  "r999\r",
  "/or\r",
  "/",
]

test "no keys, at any size, leave lists on the screen that are out of date" (
  choices: List<u8>,
  columns: u8,
  rows: u8,
) {
  var app = App.new(valley(), Settings {})
  var session = ui.Session.new((Int(columns) / 2, Int(rows) / 6))
  for choice in choices.first_items(40) {
    session.send_keys(wandering_keys[choice % wandering_keys.size])
    _ = render(edit session, edit app)
    results = app.results else continue
    expect results.survey.value == match app.side {
      :viewpoints => survey.from_viewpoint(valley(), app.place, app.settings)
      :summits => survey.to_summit(valley(), app.place, app.settings)
    }

    expect results.selected() is not none or not results.is_open
  }
}
