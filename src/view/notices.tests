// The first screen's two notices about summits' heights.
import random
import system { FakeDisk, FakeEnv }
import ../atlas { Atlas }
import ../fixtures { hillside, missing, strip }
import ../main { load_with_summits }
import ../model
import ../places { Summit }
import ../screens { canvas_after, enter, escape, right, screen_after }
import ../survey { Settings }

with Env = FakeEnv { arguments: ["ground.asc", "summits.csv", "viewpoints.csv"] },
  Fs, Disk, FileInfo, FileControl = FakeDisk.new()

const height_notice = "Summit heights come from the grid: the list has no column called height."

test "summits with no height column are judged by the grid, and both tabs say so" {
  atlas =
    load_with_summits(each("name,x,y,Height (m)\nTor,4500,500,500\n", "name,x,y\nTor,4500,500\n"))
  expect screen_after([enter, right], atlas).contains("Tor 90.0° E 4.00 km 100 m ground at 3.00 km")
  expect screen_after([], atlas).contains(height_notice)
  expect screen_after([right], atlas).contains(height_notice)
}

test "a height column brings no notice" {
  atlas = load_with_summits("name,x,y,{each("height", "Ele")}\nTor,4500,500,500\n")
  expect not screen_after([each("", right)], atlas).contains("Summit heights")
  expect screen_after([enter], atlas).contains("Tor 90.0° E 4.00 km 500 m +7.08° ╰")
}

test "a height column that's blank brings no notice" {
  atlas = load_with_summits("name,x,y,height\nTor,4500,500,\n")
  expect not screen_after([each("", right)], atlas).contains("Summit heights")
  expect screen_after([enter], atlas).contains("Visible 0 Hidden 1 Unknown 0")
}

// Whether the heading is read is found out from what its column does to a summit's height.
test "I'm told just when a column's heights aren't used, however many summits there are" (
  count: u8,
  extra_columns: u8,
  extra_rows: u8,
) {
  heading = each("height", " ELEVATION ", "\"Ele\"", "Height (m)", "heights", "z", "Höhe", "")
  separator = each(",", ";")
  header = "{["name", heading, "x", "y"].join(separator)}\n"
  row = "{["Tor", "777", "4500", "500"].join(separator)}\n"
  is_used = screen_after([right], load_with_summits(header + row)).contains("Tor 4500 500 777 m")

  atlas = load_with_summits(header + row.repeat(count % 40))
  size = (80 + extra_columns % 40, 4 + extra_rows % 40)
  tabs: List<List<Str>> = [[], [right], [enter, escape], [right, "\x1b[F"]]
  for keys in tabs {
    expect canvas_after(keys, atlas, size).text().contains(height_notice) == not is_used
  }
}

// The row of the first screen that asks me to check some heights, which both tabs have to agree on.
fn heights_notice(atlas: Atlas) -> Text? {
  notices = ["", right].map(key => {
    canvas_after([key], atlas)
      .text()
      .lines()
      .first_where(row => row.starts_with("Check"))
      .map(row => copy row)
  })

  expect notices[0] == notices[1]
  notices[0]
}

test "heights in feet bring a notice, and are still used as they're listed" {
  map = fixtures.example()
  expect heights_notice(map) is none

  summits = map.summits.filter(summit => summit.name != "Border Peak").map(summit => {
    Summit { ..summit, height: summit.height.map(meters => (meters / 0.3048).round()) }
  })

  in_feet = Atlas { ..map, summits }
  expect heights_notice(in_feet)
    == "Check 12 listed heights, over 300 m from the grid's. Worst: Great Horn"
  expect List.filled_by(7, i => survey.from_viewpoint(in_feet, i, Settings {}).visible.size).sum()
    == 88
}

test "a listed height is counted if it's over 300 m above or below known ground" {
  atlas = Atlas {
    ..hillside([
      ("Ash", 1500.0, 700.0),
      ("Birch", 2000.0, 900.0),
      ("Cedar", 2000.0, 901.0),
      ("Damson", 1500.0, 2.629),
      ("Elm", 3500.0, 5000.0),
      ("Fir", 9000.0, 5000.0),
      ("Gean", 1500.0, none),
    ]),
    grid: strip(1000.0, [0.0, 400.0, 800.0, missing, 0.0]),
  }

  notices = ["", "Damson", "Damson Cedar"].map(left_out => {
    summits = atlas.summits.filter(summit => not left_out.contains(summit.name))
    heights_notice(Atlas { ..atlas, summits })
  })

  expect notices[0] == "Check 2 listed heights, over 300 m from the grid's. Worst: Damson"
  expect notices[1] == "Check 1 listed height, over 300 m from the grid's. Worst: Cedar"
  expect notices[2] is none
}

test "on any map, I'm told how many listed heights are far from the ground, and the first worst" {
  set_time_limit(120s)
  var rng = random.new(17), noticed = 0
  for _ in 0..1000 {
    // A grid can't keep a height such as 400.3 exactly.
    whole = model.random_scene(edit rng)
    scene = model.Scene { ..whole, heights: whole.heights.map(height => height + 0.3) }

    // Each summit's error is in millimeters.
    var summits = List<Summit>(), wrong = List<(Text, Int)>()
    for i in 0..rng.below(8) {
      to = model.random_point(edit rng, scene.columns, scene.rows, 1)
      error = [0, 299_999, 300_000, 300_001, 450_000, 2_000_000][rng.below(6)]
      height = (scene.ground(to) else 0.0) + F64(if rng.chance(0.5) { error } else { -error }) / 1e3
      listed: F64? = if rng.chance(0.1) { none } else { height }
      summits.push(Summit { ..model.Scene { ..scene, to, listed }.summit(), name: "P{i}" })
      if error > 300_000 and listed is not none and scene.ground(to) is not none {
        wrong.push(("P{i}", error))
      }
    }

    notice = heights_notice(Atlas { ..scene.atlas(), summits })
    expect (notice is none) == wrong.is_empty()
    (worst, _) = wrong.first_where(one => wrong.all(other => other.1 <= one.1)) else continue
    expect notice is some(words)
      and words.starts_with("Check {wrong.size} listed height")
      and words.ends_with("Worst: {worst}")
    noticed += 1
  }

  expect 300 < noticed < 700
}

test "at 80 columns, only the name in the notice is cut short" {
  atlas = hillside(List.filled(1200, ("Tor\n".repeat(30)[..], 500.0, some(301.0))))
  expect heights_notice(atlas)
    == "Check 1,200 listed heights, over 300 m from the grid's. Worst: Tor?Tor?Tor?Tor?…"
}
