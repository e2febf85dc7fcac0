import ./fixtures { at, grid_by, missing, moor }
import ./atlas { Atlas }
import ./places { Viewpoint }

fn picture(atlas: Atlas, bearings: Str, size: (Int, Int) = (79, 20), selected: Size = 0) -> Frame {
  var frame = Frame.new(size)
  draw(edit frame, fixtures.vista_of(atlas, bearings), selected)
  frame
}

fn bare_moor() -> Atlas { Atlas { ..moor(), summits: [] } }

// One column of the plot, from its top down to its scale.
fn column_text(frame: Frame, column: Int) -> Text {
  var text = ""
  for line in frame.text().lines()[top_margin..frame.rows - bottom_margin + 1] {
    text.push_char(line.char_list().get(left_margin + column) else ' ')
  }

  text
}

test "a near ridge has a darker shade than the far one behind it" {
  frame = picture(bare_moor(), "325 35")
  north = column_text(frame, 35).trim()
  expect north.starts_with("░") and north.contains("▒") and not north.contains("▒░")
  expect frame.text().lines().last() == "█ to 0.5 km  ▓ to 1.5 km  ▒ to 3 km  ░ to 5 km"
}

test "the scales have round bearings and angles" {
  text = picture(bare_moor(), "325 35").text()
  expect text.lines()[18].words().list() == ["330°", "340°", "350°", "0°", "10°", "20°", "30°"]
  expect ["0° ┤", "+5° ┤", "+15° ┤"].all(label => text.contains(label))
}

test "a column is doubtful just if one of its directions is" {
  // Each column is one degree.
  frame = picture(bare_moor(), "235 305")
  for column in 0..70 {
    expect column_text(frame, column).count("?") == if 243 <= 235 + column <= 296 { 2 } else { 0 }
  }
}

test "a gap that's far narrower than a column is shown, at any width" {
  atlas = Atlas {
    grid: grid_by(900, 5, 10.0, (column, row) => if (column, row) == (890, 1) {
      missing
    } else {
      0.0
    }),
    summits: [],
    viewpoints: [Viewpoint { name: "Bench", position: at(5.0, 35.0) }],
    has_height_column: true,
  }

  columns = each(8, 70, 191, 5000)
  frame = picture(atlas, "0 0", (left_margin + columns, 10))
  expect column_text(frame, 9013 * columns / 36_000).count("?") == 2
}

test "each peak is marked at its bearing and its angle, and the selected one differently" {
  // Each column is one degree, and Horn is selected.
  frame = picture(moor(), "325 35", selected: 1)
  expect frame.text().count("▲") == 2 and frame.text().count("◆") == 1
  (north, pike) = (column_text(frame, 35).char_list(), column_text(frame, 61).char_list())
  (some(horn), some(knoll)) = (north.find('◆'), north.find('▲')) else panic("both are due north")
  labels = frame.text().lines()[top_margin..]
  (some(fifteen), some(ten), some(five)) = (
    labels.find_where(line => line.contains("+15° ┤")),
    labels.find_where(line => line.contains("+10° ┤")),
    labels.find_where(line => line.contains("+5° ┤")),
  ) else panic("the scale has them")
  expect horn < fifteen
    and ten < knoll < five
    and pike.find('▲') is some(row)
    and knoll < row <= five
}
