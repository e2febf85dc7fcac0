// What has to be whole on a screen of 80 columns.
import random
import extra/tui
import ../atlas { Atlas }
import ../fixtures { atlas_of, hillside, hollow, missing, strip, summit_at, viewpoint_at }
import ../screens { canvas_after, enter, right, screen_after }
import ../survey { Settings }

test "all the keys' help fits in 80 columns" { expect screen_after([enter]).ends_with("q quit") }

test "the longest settings fit beside the title at 80 columns" {
  settings = Settings { eye_height: 9999.999, range: 19_999.999, near: 999.999 }
  expect screen_after([], hollow(), settings)
    .starts_with("Peaks Seen From Here eye 9999.999 m · range 19999.999 km · near 999.999 m ╭")
}

test "settings that are too long for one row take two" {
  tiny = 1.2345678901234567e-6
  settings = Settings { eye_height: tiny, range: 19_999.999, near: tiny }
  screen = screen_after([], hollow(), settings)
  expect screen.contains("eye {tiny} m · range 19999.999 km near {tiny} m ╭")
}

test "a distance of 1,000 km or more keeps its unit" {
  atlas = hillside([("Far", 1_200_500.0, 160.0), ("Farther", 12_000_500.0, 160.0)])
  screen = screen_after(["r20000", enter, enter, right], atlas)
  expect screen.contains("Visible 0 Hidden 2 Unknown 0")
  expect screen.contains("Far 90.0° E 1200.00 km 160 m")
  expect screen.contains("Farther 90.0° E 12000.00 km 160 m")
}

test "at 80 columns or more, a list shows any distance whole, in the Why column too" {
  (kilometers, shown, half) = each(
    (0.02, "0.02", "0.01"),
    (999.98, "999.98", "499.99"),
    (999.996, "1000.00", "500.00"),
    (9999.996, "10000.00", "5000.00"),
    (20_000.0, "20000.00", "10000.00"),
  )
  (middle, why) = each((9000.0, "ground"), (missing, "no data"))
  cell = kilometers * 500.0
  atlas = atlas_of(
    strip(cell, [0.0, middle, 0.0]),
    [summit_at("Tor".repeat(50), cell * 2.5, 1.0)],
    [viewpoint_at("Bench".repeat(30), cell * 0.5, 1.0)],
  )

  keys = ["r20000", enter, each("", "t"), enter, "/", enter]
  expect canvas_after(keys, atlas, (each(80, 81, 200), 24)).text().lines().any(row => {
    row.contains(" {shown} km ") and row.contains(" {why} at {half} km ")
  })
}

test "a list of short lines leaves as much room for names at any range" {
  name = "Piz Twenty-Five Letters I"
  keys = [each("r100", "r20000"), enter, enter, right]
  expect screen_after(keys, hillside([(name, 4500.0, none)])).contains("{name} 90.0° E 4.00 km")
}

test "at 80 columns, a list has a height of -10,500 m whole" {
  deep = summit_at("Deep", 416_100.0, 5_164_500.0, -10_500.0)
  expect screen_after([enter], Atlas { ..fixtures.example(), summits: [deep] })
    .contains("Deep 322.6° NW 8.56 km -10,500 m ")
}

test "the Height column is wider just while one of the three lists goes down to -10,000 m" {
  // Deep is hidden from Bench, which is 4 km from it. Bend is 1.6 km from it.
  atlas = hillside([("Tor", 2500.0, 900.0), ("Deep", 4500.0, -10_500.0)])
  (keys, is_wide) = each(
    ("\r", true),
    ("\rr3\r", false),
    ("\rr3\rr100\r", true),
    ("\r\rr3\r\x1b", false),
    ("\rt", false),
    ("\rtt", true),
    ("r3\r\rt/Bend\rt", true),
  )

  headings = if is_wide { "Distance    Height" } else { "Distance   Height" }
  expect canvas_after([keys], atlas).text().contains(headings)
}

test "a long name leaves room for its star and its facts" {
  name = "Nub".repeat(40)
  expect screen_after([enter, "p"], hillside([(name, 4100.0, 260.0)]))
    .contains("… * · 90.0° E · 3.60 km · 260 m · +4.09°")
}

test "at 80 columns, the panorama's legend has its last distance whole" {
  settings = Settings { range: 16.093, near: each(0.0, 12.5) }
  screen = canvas_after(["/Horn Saddle", enter, enter, "p"], fixtures.example(), settings: settings)
  legend =
    screen.text().lines().first_where(row => row.contains("█ to ")) else panic("it has a legend")
  expect legend.contains("? doubtful (no data)") and legend.contains("░ to 16.093 km ")
  expect legend.count(" to ") == 4 and legend.count(" km ") == 4
}

// Each number in a row that has its unit after it, such as "-10,500 m".
fn quantities(row: Str) -> List<Text> {
  words = row.replace("│", " ").words().map(word => word.trim_chars(ascii_set("(),.")).text())
  List
    .filled_by(max(words.size - 1, 0), i => i)
    .filter(i => words[i + 1] is "m" | "km" and words[i].replace(",", "").to_float() is not none)
    .map(i => "{words[i]} {words[i + 1]}")
}

// A picture's scales and its shades depend on its width, so they're checked by themselves. This
// returns the distances and heights in the rest of the screen.
fn checked_quantities(screen: tui.Frame) -> List<Text> {
  rows = screen.text().lines().map(row => copy row)
  foot = rows.find_where(row => row.contains("└")) else return rows.flat_map(row => quantities(row))
  axis = rows[foot].cut_text("└").0.char_count()
  var found = List<Text>()
  for i, row in rows {
    if row.contains("█ to ") {
      expect quantities(row).size == row.count(" to ")
    } else if row.contains("┤") {
      expect row.char_list()[axis] == '┤'
      expect row.contains("° ┤") or quantities(row.cut_text("┤").0).size == 1
    } else if foot - 12 <= i < foot {
      // The plot has 12 rows at least, and no label of its scale runs into it.
      expect row.char_list()[axis] == '│'
    } else if i != foot + 1 {
      found.extend(quantities(row))
    }
  }

  found
}

test "on every screen, 80 columns show each distance and height as whole as 200 do" {
  set_time_limit(120s)
  heights = [-11_000.0, -9999.5, -9999.0, 0.0, 9000.0]
  lengths = [0.0, 1.7, 12.5, 999.999, 1.2345678901234567e-6]
  var rng = random.new(23), compared = 0
  for _ in 0..150 {
    cell = [2.0, 7000.0, 400_000.0, 3_000_000.0, 7_000_000.0][rng.below(5)]
    (base, listed) = (heights[rng.below(5)], heights[rng.below(5)])
    atlas = atlas_of(
      fixtures.grid_by(3, 3, cell, (_, _) => {
        if rng.chance(0.1) { missing } else if rng.chance(0.2) { listed } else { base }
      }),
      [
        summit_at(
          "Tor".repeat(50),
          cell * 3.0 * rng.float(),
          cell * 3.0 * rng.float(),
          if rng.chance(0.3) { none } else { listed },
        ),
      ],
      [viewpoint_at("Bench".repeat(30), cell * 2.5, cell * 0.5)],
    )

    settings = Settings {
      eye_height: lengths[rng.below(5)],
      range: if rng.chance(0.2) { 16.093 } else { 19_999.999 },
      near: lengths[rng.below(5)],
    }

    for keys in ["", right, "\r/\r", "\r/\r\r", "\r/\rt", "\rp"] {
      found = [80, 200].map(columns => {
        checked_quantities(canvas_after([keys], atlas, (columns, 24), settings))
      })

      expect found[0] == found[1]
      compared += found[0].size
    }
  }

  expect compared > 3000
}
