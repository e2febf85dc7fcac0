import random
import extra/term_ui as ui
import ./app { App }
import ./fixtures { hollow, moor, panorama_of }
import ./screens { enter, render }
import ./survey { Settings }

const headings = "name,bearing,angle,distance_km,height_m,note\n"

test "a table has the frame's peaks, or only its headings" {
  expect contents("a.csv", moor().grid, panorama_of(moor(), "60 120")) == headings
  expect contents("a.csv", moor().grid, panorama_of(moor(), "60 120", Settings {
    eye_height: 1000.0,
  })) == "{headings}Shy,90.0,-8.55,4.00,400,\n"
}

test "a note has each reason for its peak's star" {
  expect peak_table(panorama_of(hollow(), "90 90", Settings { near: 150.0 })) == """
    name,bearing,angle,distance_km,height_m,note
    Nub,180.0,10.86,0.46,90,near ground; own slope
    Pike,270.0,5.52,0.50,50,
    Tor,0.0,20.96,0.10,40,
    Horn,0.0,11.12,0.50,100,near ground

    """

  higher = peak_table(panorama_of(hollow(), "90 90", Settings { eye_height: 30.0, near: 150.0 }))
  expect csv.rows(higher, ',')[1..].map(row => "{row[0]}:{row[5]}")
    == ["Nub:own slope", "Pike:", "Tor:", "Horn:"]
}

test "any name is read back as it's listed" (name: Text) {
  atlas = fixtures.hillside([("a{name}z", 4500.0, 1500.0)])
  expect csv.rows(peak_table(panorama_of(atlas, "0 0")), ',')[1]
    == ["a{name}z", "90.0", "20.52", "4.00", "1500", ""]
}

// The visible list's rows as the screen has them, without units, plus signs or commas.
fn rows_on_screen(edit app: App) -> List<List<Text>> {
  var session = ui.Session.new((100, 100)), rows = List<List<Text>>()
  session.send_keys(enter)
  for line in render(edit session, edit app).text().lines() {
    if not line.starts_with("│P") or line.contains("here") { continue }
    words = line
      .replace("│", "")
      .replace("°", "")
      .replace("+", "")
      .replace(",", "")
      .words()
      .map(word => copy word)
    rows.push([
      words[0],
      words[1],
      words[7],
      words[3],
      words[5],
      if words.has("*") { "own slope" } else { "" },
    ])
  }

  rows
}

test "a table of the whole circle is the visible list, but for a summit that's here" {
  set_time_limit(120s)
  var rng = random.new(15), compared = 0
  for _ in 0..60 {
    var app = App.new(fixtures.crowded_moor(edit rng, rng.below(90)), Settings {})
    rows = rows_on_screen(edit app)
    app.open_panorama()
    panorama = app.results?.in_panorama?.panorama else panic("Bench's ground is known")
    expect csv.rows(peak_table(panorama.value), ',')[1..] == rows
    compared += rows.size
  }

  expect compared > 1000
}
