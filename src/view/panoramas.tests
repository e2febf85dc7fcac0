// The panorama's screen: opening it, its peaks, its frame and its blanks.
import extra/term_ui as ui
import ../app { App }
import ../atlas { Atlas }
import ../fixtures { moor, summit_at }
import ../screens {
  canvas_after, down, enter, escape, left, mark_note, render, right, screen_after, up,
}
import ../survey { Settings }

fn panorama_after(keys: [Str]) -> Text { screen_after([enter[..], "p"] + keys, moor()) }

const bench_peaks = [
  "Nub * · 180.0° S · 3.60 km · 260 m · +4.09°",
  "Cow & Calf, West · 315.0° NW · 4.24 km · 600 m · +8.01°",
  "Knoll · 0.0° N · 2.00 km · 280 m · +8.47°",
  "Horn · 0.0° N · 4.00 km · 1,200 m · +16.66°",
  "Pike · 26.6° NNE · 4.47 km · 500 m · +6.34°",
]

test "p opens a viewpoint's panorama, and Esc goes back to its lists" {
  expect screen_after([enter], moor()).contains("p panorama")
  screen = screen_after([enter, "p"], moor())
  expect screen.contains("Panorama from Bench") and screen.contains("The whole circle from 103.3°")
  expect screen_after([enter, down, "p", escape], moor()) == screen_after([enter, down], moor())
}

test "p does nothing in a summit's lists" {
  lists = screen_after([right, enter], moor())
  expect lists.contains("Viewpoints for Horn") and not lists.contains("panorama")
  expect screen_after([right, enter, "p"], moor()) == lists
}

test "a viewpoint whose ground isn't known has nothing to draw" {
  expect screen_after([down, enter, "p"], moor())
    .contains("╮ The grid has no height for the ground at the viewpoint. ╰")
}

test "the panorama opens on the list's selected peak, or else on the leftmost" {
  expect screen_after([enter, "/horn", enter, "p"], moor()).contains(bench_peaks[3])
  expect screen_after([enter, each("/cairn", "/shy"), enter, "p"], moor()).contains(bench_peaks[0])
}

test "the arrows go through the panorama's peaks from left to right, and stop at the ends" {
  steps = each(0..7)
  screen = panorama_after([right.repeat(steps)])
  expect screen.contains(bench_peaks[min(steps, 4)]) and screen.contains(mark_note)
  expect screen.count("▲") == 4 and screen.count("◆") == 1
  expect screen.contains("5 of 5 named")
  expect not ["Shy", "Veil", "Cairn"].any(name => screen.contains(name))
  expect panorama_after([right.repeat(9), left.repeat(steps)])
    .contains(bench_peaks[max(4 - steps, 0)])
}

test "peaks of one height are named from the left, after the selected one" {
  summits = List.filled_by(30, i => {
    summit_at("T{i.zero_pad(2)} {"m".repeat(56)}", 4100.0 + 20.0 * F64(i), 8500.0, 1300.0)
  })

  screen = screen_after([enter, "p"], Atlas { ..moor(), summits })
  expect screen.contains("2 of 30 named")
  expect summits.filter(summit => screen.contains(summit.name)) == summits[..2]
  expect ui.highlighted_text(canvas_after([enter, "p"], Atlas { ..moor(), summits }))
    .contains("T00")
}

test "a panorama that has no room to be drawn still has its selected peak's row" {
  (rows, has_room) = each((13, false), (14, true))
  screen = canvas_after([enter, "p"], moor(), (80, rows)).text()
  expect screen.contains("No room to draw") != has_room and screen.contains("◆") == has_room
  expect screen.lines().any(row => row.starts_with("│ Nub * · 180.0° S"))
}

test "the panorama follows the range, and has a legend for any doubt" {
  expect screen_after([enter, "p"], moor()).contains("? doubtful (no data)")
  near = screen_after([enter, "p", "r1.5", enter], moor())
  expect near.contains("Panorama from Bench") and not near.contains("?")
}

test "the peaks follow the range, and the selected one stays selected while it can" {
  only_knoll = panorama_after(["r3", enter])
  expect only_knoll.contains(bench_peaks[2]) and not only_knoll.contains("▲")
  expect not only_knoll.contains("*")
  expect panorama_after(["r3", enter, "r100", enter]).contains(bench_peaks[2])
  expect panorama_after(["r1.5", enter]).contains("No peak in this frame is visible.")
  expect panorama_after(["r1.5", enter, enter, right]) == panorama_after(["r1.5", enter])
}

test "Enter opens the selected peak's profile, and Esc returns to the panorama" {
  expect panorama_after([right.repeat(4), enter]).contains("Bench → Pike")
  expect panorama_after([right.repeat(4), enter, escape]) == panorama_after([right.repeat(4)])
}

test "a profile that's opened from the panorama steps through its peaks, and not to one that's here" {
  expect panorama_after([right, enter, down]).contains("Bench → Knoll")
  expect panorama_after([right, enter, down, escape]).contains(bench_peaks[2])
  expect panorama_after([enter, "/horn", enter, escape]).contains(bench_peaks[3])
  expect panorama_after([enter, "/horn", enter, down]).contains("Bench → Pike")
  expect panorama_after([right, enter, "/shy", enter, escape]).contains(bench_peaks[1])
}

test "f chooses a frame, whose peaks run from its left edge" {
  (typed, caption, order) = each(
    ("315 0", "From 315° to 0°", [1, 2, 3].list()),
    ("0 315", "From 0° to 315°", [2, 3, 4, 0, 1].list()),
    ("0 360", "The whole circle from 0.0°", [2, 3, 4, 0, 1].list()),
    ("300 42.5", "From 300° to 42.5°", [1, 2, 3, 4].list()),
  )
  for steps in 0..=order.size {
    screen = panorama_after(["f", typed, enter, left.repeat(5), right.repeat(steps)])
    expect screen.contains(caption)
      and screen.contains(bench_peaks[order[min(steps, order.size - 1)]])
  }
}

test "a frame never changes the lists, and lasts until I leave the viewpoint" {
  framed = panorama_after(["f0 360", enter])
  expect panorama_after(["f0 360", enter, escape]) == screen_after([enter], moor())
  expect panorama_after(["f0 360", enter, escape, "p"]) == framed
  expect panorama_after(["f0 360", enter, escape, "r50", enter, "r100", enter, "p"]) == framed
  expect panorama_after(["f0 360", enter, escape, escape, enter, "p"]) == panorama_after([])
  expect panorama_after(["f0 360", enter, escape, "tt", "p"]) == panorama_after([])
}

test "a blank answer brings back the whole circle, which begins where the lists do" {
  expect panorama_after(["f0 315", enter, "f", each("", "  "), enter]) == panorama_after([])
  expect panorama_after(["f0 315", enter, "f", enter, "r3", enter]).contains("circle from 180.0°")
}

test "a frame that's refused leaves the frame as it was" {
  keys: List<Str> = ["f315 0", enter, "f", each("90", "10 361", "-5 20", "N E"), enter]
  expect panorama_after(keys).contains("Type two bearings, each from 0 to 360.")
  expect panorama_after(keys + [escape]) == panorama_after(["f315 0", enter])
}

test "a frame with no peaks has a skyline, and stays when the eye height changes" {
  empty = panorama_after(["f60 120", enter])
  expect empty.contains("No peak in this frame is visible.") and empty.contains("▓▓▓")
  expect panorama_after(["f60 120", enter, enter]) == empty
  high = panorama_after(["f60 120", enter, "e1000", enter])
  expect high.contains("From 60° to 120°")
    and high.contains("Shy · 90.0° E · 4.00 km · 400 m · -8.55°")
}

test "a frame can be as narrow as a millionth of a degree" {
  expect panorama_after(["f359.999999 0", enter, right]).contains(bench_peaks[3])
}

const blank_note = "Blank: no known ground"

test "a panorama says so if its frame has a direction with no ground, and keeps its peaks" {
  (atlas, settings) = (fixtures.near_the_edge(500.0), Settings { near: 1000.0 })
  friar = screen_after([enter, "/Friar", enter, "p"], atlas, settings)
  expect friar.contains(blank_note) and friar.contains("2,318 m · +7.18°")
  horn = screen_after([enter, "/Great", enter, "pf0 90", enter], atlas, settings)
  expect not horn.contains("Blank")
  expect horn.contains("Great Horn * · ") and horn.contains("2,629 m · +8.90°")

  edge = screen_after([enter, "p"], fixtures.near_the_edge(0.0))
  expect [blank_note, "3 of 3 named", "Grey Friar", "Great Horn", "Cloudcap"].all(
    words => edge.contains(words)
  )
}

test "a panorama with no ground at all still opens" {
  whole = screen_after([enter, "p"], fixtures.islet(), Settings { near: 1000.0 })
  expect whole.contains(blank_note) and whole.contains("Tor · 90.0° E · 0.20 km · 50 m · +13.58°")
  empty = screen_after([enter, "pf0 10", enter], fixtures.islet(), Settings { near: 1000.0 })
  expect empty.contains(blank_note) and empty.contains("No peak in this frame is visible.")
  expect not ["?", "█", "▲", "◆"].any(mark => empty.contains(mark))
}

const panorama_keys: List<Text> = [
  left,
  right,
  right,
  up,
  down,
  enter,
  enter,
  escape,
  "p",
  "p",
  "t",
  "e1000\r",
  "e0\r",
  "r3\r",
  "r0.001\r",
  "r999\r",
  "f315 0\r",
  "f170 170\r",
  "f\r",
  "f",
  "/y\r",
  "sa.csv\r",
  "s",
]

test "no keys, at any size, leave a panorama whose peaks aren't the visible list's in its frame" (
  choices: List<u8>,
  columns: u8,
  rows: u8,
) {
  set_time_limit(120s)
  var app = App.new(moor(), Settings {})
  var session = ui.Session.new((Int(columns) / 2, Int(rows) / 6))
  for key in ["\rp"[..]]
      + choices.first_items(20).map(choice => panorama_keys[choice % panorama_keys.size][..]) {
    session.send_keys(key, uses_alt: false)
    _ = render(edit session, edit app)
    results = app.results else continue
    selection = results.in_panorama else continue
    expect app.side is :viewpoints and (selection.panorama is none) == (app.place == 1)
    panorama = selection.panorama else continue
    visible = survey.from_viewpoint(moor(), app.place, app.settings).visible
    frame = results.frame else results.survey.whole_circle()
    expected = visible.filter(
      seen => seen.distance > 0.0
        and (seen.bearing - frame.left).floor_mod(360_000_000) <= frame.width
    )
    expect panorama.frame == frame and panorama.settings == app.settings
    expect panorama.peaks.map(peak => peak.seen) == expected.sorted_by(
      seen => ((seen.bearing - frame.left).floor_mod(360_000_000), seen.distance)
    )
    expect selection.selected() is not none or expected.is_empty()
  }
}
