import random
import extra/term_ui as ui
import ./atlas { Atlas }
import ./fixtures { atlas_of, grid_by, hollow, missing, moor, viewpoint_at }
import ./model
import ./sight
import ./survey { Settings }

fn picture(
  atlas: Atlas,
  frame: Str,
  size: (Int, Int) = (79, 20),
  selected: Size = 0,
  settings: Settings = Settings {},
) -> Frame {
  var canvas = Frame.new(size)
  draw(edit canvas, fixtures.panorama_of(atlas, frame, settings), selected)
  canvas
}

fn bare_moor() -> Atlas { Atlas { ..moor(), summits: [] } }

// One column of the plot, from its top down to its scale.
fn column_text(canvas: Frame, column: Int) -> Text {
  var text = ""
  for line in canvas.text().lines()[top_margin..canvas.rows - bottom_margin + 1] {
    text.push_char(line.char_list().get(left_margin + column) else ' ')
  }

  text
}

test "a near ridge has a darker shade than the far one behind it" {
  canvas = picture(bare_moor(), "325 35")
  north = column_text(canvas, 35).trim()
  expect north.starts_with("░") and north.contains("▒") and not north.contains("▒░")
  expect canvas.text().lines().last() == "█ to 0.5 km  ▓ to 1.5 km  ▒ to 3 km  ░ to 5 km"
}

test "the scales have round bearings and angles" {
  text = picture(bare_moor(), "325 35").text()
  expect text.lines()[18].words().list() == ["330°", "340°", "350°", "0°", "10°", "20°", "30°"]
  expect ["0° ┤", "+5° ┤", "+15° ┤"].all(label => text.contains(label))
}

test "a column is doubtful just if one of its directions is" {
  // Each column is one degree.
  canvas = picture(bare_moor(), "235 305")
  for column in 0..70 {
    expect column_text(canvas, column).count("?") == if 243 <= 235 + column <= 296 { 2 } else { 0 }
  }
}

test "a gap that's far narrower than a column is shown, at any width" {
  grid =
    grid_by(900, 5, 10.0, (column, row) => if (column, row) == (890, 1) { missing } else { 0.0 })
  atlas = atlas_of(grid, [], [viewpoint_at("Bench", 5.0, 35.0)])
  columns = each(8, 70, 191, 5000)
  canvas = picture(atlas, "0 0", (left_margin + columns, 10))
  expect column_text(canvas, 9013 * columns / 36_000).count("?") == 2
}

test "each peak is marked at its bearing and its angle, and the selected one differently" {
  // Each column is one degree, and Horn is selected.
  canvas = picture(moor(), "325 35", selected: 1)
  expect canvas.text().count("▲") == 2 and canvas.text().count("◆") == 1
  (north, pike) = (column_text(canvas, 35).char_list(), column_text(canvas, 61).char_list())
  (some(horn), some(knoll)) = (north.find('◆'), north.find('▲')) else panic("both are due north")
  labels = canvas.text().lines()[top_margin..]
  (some(fifteen), some(ten), some(five)) = (
    labels.find_where(line => line.contains("+15° ┤")),
    labels.find_where(line => line.contains("+10° ┤")),
    labels.find_where(line => line.contains("+5° ┤")),
  ) else panic("the scale has them")
  expect horn < fifteen
    and ten < knoll < five
    and pike.find('▲') is some(row)
    and knoll < row <= five
}

fn char_at(lines: [List<Char>], column: Int, row: Int) -> Char {
  lines.get(row)?.get(column) else ' '
}

// Follows a name to the marks that a reader could take for its own. Each is a column and a row of
// the screen.
fn marks_of(lines: [List<Char>], first: Int, end: Int, row: Int) -> List<(Int, Int)> {
  var found = List<(Int, Int)>()
  if char_at(lines, first - 1, row) == '─' { found.push((first - 2, row)) }
  if char_at(lines, end, row) == '─' { found.push((end + 1, row)) }
  for column in first..end {
    var below = row + 1
    while char_at(lines, column, below) == '│' { below += 1 }
    if below > row + 1 { found.push((column, below)) }
  }

  if char_at(lines, first - 2, row) != ':' { return found }
  key = char_at(lines, first - 3, row)
  for at_row in top_margin..lines.size - bottom_margin {
    var is_in_a_name = false
    for column, shown in lines[at_row] {
      if shown == 'P' { is_in_a_name = true }
      is_key = char_at(lines, column + 1, at_row) == ':'
      if shown == key and not is_in_a_name and not is_key { found.push((column, at_row)) }
      if shown == 'Z' { is_in_a_name = false }
    }
  }

  found
}

test "every name is whole and leads to its own mark, and the selected and highest are named" {
  set_time_limit(120s)
  var rng = random.new(14), all_named = 0, some_named = 0
  for _ in 0..300 {
    panorama = fixtures.panorama_of(
      fixtures.crowded_moor(edit rng, rng.below(90)),
      fixtures.random_frame(edit rng),
    )
    if panorama.peaks.is_empty() { continue }
    (columns, rows, selected) =
      (rng.between(25, 110), rng.between(4, 20), rng.below(panorama.peaks.size))
    var canvas = Frame.new((left_margin + columns, top_margin + rows + bottom_margin))
    draw(edit canvas, panorama, selected)
    text = canvas.text()
    lines = text.lines().map(line => line.char_list())
    plot = fit(panorama, slice_up(panorama.skyline, columns), rows)

    var named = List<Peak>(), unnamed = List<Peak>(), marks = Set<(Int, Int)>()
    for i, peak in panorama.peaks {
      turn = (peak.seen.bearing - panorama.frame.left).floor_mod(360_000_000)
      mark = (
        left_margin + min(turn * columns / panorama.frame.width, columns - 1),
        top_margin + rows - 1 - plot.row_of(peak.angle),
      )
      marks.add(mark)
      expect char_at(lines, mark.0, mark.1) is '▲' | '◆' | 'a'..='z' | 'A'..='Z'
      if i == selected { expect char_at(lines, mark.0, mark.1) == '◆' }
      row = text.lines().find_where(line => line.contains(peak.name)) else {
        expect i != selected
        unnamed.push(peak)
        continue
      }

      name = "{peak.name}{if peak.seen.verdict != :visible(sight.Rises {}) { " *" } else { "" }}"
      (before, some(after)) = text.lines()[row].cut_text(name) else panic("it keeps its star")
      expect text.count(peak.name) == 1 and not after.starts_with(" *")
      expect marks_of(lines, before.char_count(), before.char_count() + name.size, row) == [mark]
      if i != selected { named.push(peak) }
    }

    expect text.count("▲") <= marks.size - 1
    expect text.contains(" {named.size + 1} of {panorama.peaks.size} named")
    expect named.all(peak => unnamed.all(other => other.height <= peak.height))
    if unnamed.is_empty() { all_named += 1 } else { some_named += 1 }
  }

  expect all_named > 50 and some_named > 30
}

test "the selected peak's name stands out, and is cut short only if it's wider than the picture" {
  (name, shown) = each(("Nub", "Nub *"), ("山".repeat(50), "{"山".repeat(32)}… *"))
  canvas = picture(fixtures.hillside([(name, 4100.0, 260.0)]), "0 0")
  expect ui.highlighted_text(canvas).lines() == [shown[..], "◆"]
}

test "a peak that's nearer than the near distance is marked above the skyline" {
  canvas = picture(hollow(), "325 35", settings: Settings { near: 150.0 })
  north = column_text(canvas, 35).char_list()
  (some(tor), some(horn)) = (north.find('◆'), north.find('▲')) else panic("both are due north")
  expect tor + 2 < horn and not north[..horn].any(shown => shades.any(shade => shade == "{shown}"))
  expect canvas.text().contains("Horn *") and not canvas.text().contains("Tor *")
}

test "no shade ends short of the near distance, even where the grid does" {
  near = each(120.0, 150.0, 600.0, 1000.0)
  canvas = picture(hollow(), "0 0", settings: Settings { near })
  legend = canvas.text().lines().last() else panic("it has a legend")
  limits = legend.words().filter_map(word => word.to_float())

  // The hollow's corners are 778 m away, so past that it has no ground to shade.
  expect limits.is_empty() == (near > 778.0)
  expect limits.all(kilometers => kilometers >= near / 1000.0)
}

fn has_ground(canvas: Frame, column: Int) -> Bool {
  shades.any(shade => column_text(canvas, column).contains(shade))
}

// With this size, the whole circle has 5° to a column.
const circle_size = (left_margin + 72, 18)

test "past the grid's edge there's no ground, and the scale goes by the rest" {
  (inside, near, from, to) = each((500.0, 1000.0, 210, 330), (0.0, 0.0, 185, 355))
  atlas = Atlas { ..fixtures.near_the_edge(inside), summits: [] }
  canvas = picture(atlas, "0 0", circle_size, settings: Settings { near })
  for column in 0..72 {
    expect has_ground(canvas, column) != (from <= 5 * column < to)
  }

  scale = canvas.text().lines().filter_map(line => line.cut_text("° ┤").0.trim().to_float())
  expect scale.size > 1 and scale.all(degrees => degrees >= -30.0)
}

test "a doubtful direction with no ground has its ? on the scale alone" {
  canvas = picture(fixtures.islet(), "0 0", circle_size, settings: Settings { near: 1000.0 })
  for column in 0..72 {
    expect not has_ground(canvas, column)
    expect column_text(canvas, column).count("?") == if 225 <= 5 * column < 315 { 1 } else { 0 }
  }
}

test "on any map, a column has ground just if the model has some in its directions" {
  set_time_limit(120s)
  var rng = random.new(22), blank = 0, drawn = 0
  for _ in 0..100 {
    scene = model.random_near_scene(edit rng)
    (atlas, range) = (Atlas { ..scene.atlas(), summits: [] }, model.random_range(edit rng, scene))
    if scene.eye() is none { continue }
    size = (left_margin + 12, rng.between(8, 24))
    canvas = picture(atlas, "0 0", size, settings: Settings { range, near: scene.near })
    for column in 0..12 {
      // Each column has 300 tenths of a degree, and the last has north again. A ? may hide one
      // cell.
      tenths = List.filled_by(301, i => (300 * column + (i + 150) % 301) * 100_000)
      if has_ground(canvas, column) {
        expect tenths.any(direction => scene.top_angle(direction, F64(range.units)) is not none)
        drawn += 1
      } else if column_text(canvas, column).count("?") < 2 {
        expect scene.top_angle(tenths[rng.below(150)], F64(range.units)) is none
        blank += 1
      }
    }
  }

  expect blank > 100 and drawn > 100
}

test "the longest legend is whole in the 76 columns that a screen of 80 leaves" {
  var canvas = Frame.new((76, 1))
  draw_legend(edit canvas, [15.0, 1e7, 1.5e7, 19_999_999.0], true)
  expect ["? doubtful", "to 0.015 km", "to 10000 km", "to 15000 km", "to 19999.999 km"].all(
    words => canvas.text().contains(words)
  )
}
