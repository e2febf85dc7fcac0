// The `*` that ends a visible row, and the note that explains it.
import random
import extra/term_ui as ui
import ../app { App, Side }
import ../atlas { Atlas }
import ../fixtures { atlas_of, hillside, hollow, summit_at, viewpoint_at }
import ../model
import ../screens {
  canvas_after, down, enter, escape, hollow_after, mark_note, profile_in_hollow, render, right,
  screen_after, up,
}
import ../survey { Settings }

const both_reasons = "* Near ground or the summit's own slope stands above the line."

fn nub_and_tor() -> Atlas { hillside([("Nub", 4100.0, 260.0), ("Tor", 4500.0, 500.0)]) }

fn is_marked(row: Str) -> Bool { row.contains(" *") }

test "a peak is marked if its own slope stands above the line, and the numbers still line up" {
  lines = canvas_after([enter], nub_and_tor()).text().lines().map(line => copy line)
  expect lines[4..7] == [
    "│Name                                    Bearing  Distance   Height    Angle   │",
    "│Nub                                   90.0° E     3.60 km    260 m   +4.09° * │",
    "│Tor                                   90.0° E     4.00 km    500 m   +7.08°   │",
  ]
  expect screen_after([enter], nub_and_tor()).contains(mark_note)
  expect screen_after([enter, enter], nub_and_tor())
    .contains("Visible, but the summit's own slope stands 83.2 m above the line.")
}

test "a summit's viewpoints are marked too, but not one that it's hidden from" {
  visible = screen_after([enter, "t"], nub_and_tor())
  expect visible.contains("Bench 90.0° E 3.60 km 0 m +4.09° *") and visible.contains(mark_note)
  hidden = screen_after([enter, "t", right], nub_and_tor())
  expect hidden.contains("Bend 90.0° E 1.20 km") and not hidden.contains("*")
}

test "the mark and its note follow the eye height" {
  high = screen_after([enter, "e1000", enter], nub_and_tor())
  expect high.contains("Nub 90.0° E 3.60 km 260 m -11.63°") and not high.contains("*")
  low = screen_after([enter, "e1000", enter, "e1.7", enter], nub_and_tor())
  expect low.contains("Nub 90.0° E 3.60 km 260 m +4.09° * Tor") and low.contains(mark_note)
}

test "the peaks that a near distance uncovers are marked, from either end" {
  screen = hollow_after(150.0, [])
  expect screen.contains("eye 1.7 m · range 100 km · near 150 m") and screen.contains(both_reasons)
  expect screen.contains(
    "Angle Nub 180.0° S 0.46 km 90 m +10.86° * Pike 270.0° W 0.50 km 50 m +5.52° "
      + "Tor 0.0° N 0.10 km 40 m +20.96° Horn 0.0° N 0.50 km 100 m +11.12° * ╰"
  )

  turned = hollow_after(150.0, ["/Horn", enter, "t"])
  expect turned.contains("Viewpoints for Horn") and turned.contains("Visible 1 Hidden 0")
  expect turned.contains("Bench 0.0° N 0.50 km 0 m +11.12° *") and turned.contains(both_reasons)
}

test "a near distance past every ridge uncovers every peak, and lists those that are nearer" {
  near = each(350.0, 1000.0)
  lines = canvas_after([enter], hollow(), settings: Settings { near }).text()
  expect lines.contains("Visible 5")
  marked = lines.lines().filter(row => is_marked(row)).map(row => row.cut(' ').0)
  expect marked.sorted() == ["│Horn", "│Nub", "│Shy"]
  expect profile_in_hollow(near, "Shy").contains("near ground stands 42.6 m above the line.")
}

test "from the grid's edge, flat ground below sea level neither hides nor marks a summit" {
  atlas = atlas_of(
    fixtures.grid_by(3, 4, 100.0, (_, _) => -400.0),
    [summit_at("Tower", 100.0, 300.0, -365.0)],
    [viewpoint_at("Shore", 50.0, 0.0)],
  )

  settings = Settings { eye_height: 0.0, near: each(0.0, 50.0) }
  expect screen_after([enter], atlas, settings)
    .contains("Angle Tower 9.5° N 0.30 km -365 m +6.56° ╰")
  expect screen_after([right, enter], atlas, settings)
    .contains("Angle Shore 9.5° N 0.30 km -400 m +6.56° ╰")
}

// Asks about a scene's one line from this side. Returns the list that has it, and its profile if
// it's visible.
fn ask_from(side: Side, scene: model.Scene) -> (Text, Text?) {
  settings = Settings { eye_height: scene.eye_height, range: 1000, near: scene.near }
  var app = App { ..App.new(scene.atlas(), settings), side }, session = ui.Session.new((80, 12))
  session.send_keys("\r/\r")  // An empty search goes to whichever list has the line.
  list = render(edit session, edit app).text()
  if app.results?.group != :visible { return (list, none) }
  expect list.contains("Visible 1")
  session.send_keys(enter)
  (list, render(edit session, edit app).text())
}

test "from either end, a row is marked as its profile says, and unmarked only if it's all clear" {
  set_time_limit(120s)
  side = each(Side.all)
  var rng = random.new(5), marked = 0, unmarked = 0
  for _ in 0..2000 {
    scene = model.random_scene(edit rng)
    if scene.length() == 0.0 { continue }
    (list, if_visible) = ask_from(side, scene)
    opened = if_visible else {
      expect not list.contains("*")
      continue
    }

    has_mark = opened.contains("own slope stands")
    expect list.lines().any(row => is_marked(row)) == has_mark
    expect list.contains(mark_note) == has_mark
    if has_mark {
      marked += 1
    } else {
      (some(eye), some(top)) = (scene.eye(), scene.top()) else panic("a visible line has both ends")
      expect scene.highest_rise(eye, top) < model.curve_error(scene.length(), eye, top) + 0.001
      unmarked += 1
    }
  }

  expect marked > 20 and unmarked > 100
}

test "from either end, a peak is marked if the model has it hidden with no near distance" {
  set_time_limit(120s)
  side = each(Side.all)
  var rng = random.new(8), uncovered = 0
  for _ in 0..2000 {
    scene = model.random_near_scene(edit rng)
    if scene.length() == 0.0 { continue }
    (list, some(opened)) = ask_from(side, scene) else continue
    (some(eye), some(top)) = (scene.eye(), scene.top()) else panic("a visible line has both ends")
    (rise, _) = model.Scene { ..scene, near: 0.0 }.walk(eye, top, 600)
    if rise < model.curve_error(scene.length(), eye, top) { continue }
    expect list.lines().any(row => is_marked(row)) and list.contains(both_reasons)
    expect opened.contains("but near ground stands")
    uncovered += 1
  }

  expect uncovered > 50
}

test "no keys, at any size, part a row from its mark or a mark from its note" (
  choices: List<u8>,
  columns: u8,
  rows: u8,
) {
  // Nub is marked at the usual eye height, and is in the middle of a list that has to scroll.
  summits = List.filled_by(21, i => if i == 10 {
    ("Nub", 4100.0, some(260.0))
  } else {
    ("Tor", 3600.0 + 50.0 * F64(i), some(900.0))
  })

  var app = App.new(hillside(summits), Settings {})
  var session = ui.Session.new((50 + columns % 50, 5 + rows % 25))
  keys: List<Str> = [up, down, right, "\x1b[F", "\x1b[H", "t", "e", "e-1\r", escape, enter]
  for key in ["\r/Nub\r"[..]] + choices.first_items(20).map(choice => keys[choice % keys.size]) {
    session.send_keys(key)
    screen = render(edit session, edit app).text()
    for row in screen.lines() {
      is_nub_from_bench = row.starts_with("│Nub") and row.contains("3.60 km")
      if is_nub_from_bench { expect is_marked(row) }
      if is_marked(row) { expect screen.contains(mark_note) }
    }
  }
}
