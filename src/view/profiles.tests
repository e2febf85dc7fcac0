// A profile's screen: what it says and draws, and moving between profiles.
import extra/term_ui as ui
import ../fixtures { atlas_of, hollow, strip, summit_at, viewpoint_at }
import ../profile_chart
import ../screens { canvas_after, down, enter, escape, profile_in_hollow, right, screen_after, up }
import ../survey { Settings }

test "opening a hidden peak draws the ridge that hides it" {
  screen = screen_after([enter, right, enter])
  expect screen.contains("Bench → Shy Tor (1 of 1 hidden)")
  expect screen.contains("Hidden. Ground at 0.40 km, 300 m high, stands 88.0 m above the line.")
  expect screen.count("▼") == 2  // One is in the legend.
}

test "ground that's under 10 cm above the line stands just above it" {
  (bump, amount) = each((1.75, "just"), (1.9, "0.2 m"))
  atlas = atlas_of(
    strip(10.0, [0.0, 0.0, bump, 0.0, 0.0]),
    [summit_at("Post", 45.0, 5.0, 1.7)],
    [viewpoint_at("Bench", 5.0, 5.0)],
  )

  expect screen_after([enter, right, enter], atlas)
    .contains("Hidden. Ground at 0.02 km, 2 m high, stands {amount} above the line.")
}

test "opening an unknown peak shows where the heights are missing" {
  screen = screen_after([enter, right, right, down, enter])
  expect screen.contains("Unknown. The line crosses missing heights near 0.40 km.")
  expect screen.contains("░░░░")
}

test "a profile says which end has no height" {
  expect screen_after([enter, right, right, enter])
    .contains("no height for the ground at the summit.")
  expect screen_after([down, down, enter, right, right, enter])
    .contains("no height for the ground at the viewpoint.")
}

test "a profile says so if the line runs through the summit's own slope" {
  atlas = atlas_of(
    strip(1000.0, [0.0, 500.0, 0.0]),
    [summit_at("Tor", 2000.0, 500.0)],
    [viewpoint_at("Bench", 1000.0, 500.0)],
  )

  expect screen_after([enter, enter], atlas)
    .contains("Visible, but the summit's own slope stands 249.2 m above the line.")
}

test "a profile says how far near ground stands above the line, and the own slope if it does too" {
  expect profile_in_hollow(150.0, "Horn")
    .contains("Visible, but near ground stands 18.6 m above the line. 0.50 km")
  expect profile_in_hollow(150.0, "Nub").contains(
    "Visible, but near ground stands 19.1 m above the line, "
      + "and the summit's own slope stands 21.5 m above the line."
  )
  expect profile_in_hollow(150.0, "Shy")
    .contains("Hidden. Ground at 0.30 km, 70 m high, stands 21.3 m above the line.")
}

test "a profile draws near ground just as it did, but for the arrow" {
  keys: List<Str> = [enter, "/Horn", enter, enter]
  pictures = [0.0, 150.0].map(near => {
    canvas_after(keys, hollow(), settings: Settings { near }).text().lines()[4..21].join("\n")
  })

  expect pictures[0].contains("▼") and pictures[0].replace("▼", " ") == pictures[1]
}

test "near ground isn't red in a profile, though it is if it hides the peak" {
  (near, is_hidden) = each((150.0, false), (0.0, true))
  screen = canvas_after([enter, "/Horn", enter, enter], hollow(), settings: Settings { near })
  expect screen.text().contains(if is_hidden { "hidden)" } else { "visible)" })

  red = screen.runs().flatten().filter(run => run.style == profile_chart.ridge_style)
  expect red.any(run => run.text.chars.any(shape => shape is '▁'..='█')) == is_hidden
}

test "the angles and the profile are worked out from the chosen eye height" {
  expect screen_after([enter, "e200", enter]).contains("Shy Tor 90.0° E 0.90 km 350 m +3.18°")
  screen = screen_after([enter, right, enter, "e200", enter])
  expect screen.contains("Visible. The line clears the ground all the way.")
  expect screen.contains("0.90 km · 90.0° E · angle +3.18° · eye at 300 m · top at 350 m")
  expect screen.count("▼") == 1 and screen.count("░") == 1  // Those are in the legend.
}

test "an empty list has nothing to open" {
  expect screen_after([down, down, enter, enter]).contains("Nothing in range is visible.")
}

test "the arrows step through a list's profiles, and Esc closes on the last one shown" {
  expect screen_after([enter, enter, up]).contains("Bench → Left Horn (1 of 2 visible)")
  expect screen_after([enter, enter, down, down]).contains("Bench → Right Horn (2 of 2 visible)")
  expect ui.highlighted_text(canvas_after([enter, enter, down, escape])).contains("Right Horn")
}

test "an open profile follows its peak, until that's out of range" {
  expect screen_after([enter, right, enter, "e200", enter]).contains("Shy Tor (3 of 3 visible)")
  expect screen_after([enter, right, enter, "r0.5", enter]).contains("Nothing in range is hidden.")
}
