import ./fixtures { at, grid_by, missing, strip }
import ./places { Summit, Viewpoint }

// Draws the line from the middle of a strip's first cell to the middle of its last.
fn picture(grid: Grid, size: (Int, Int) = (41, 11), listed: F64? = none) -> Frame {
  half = grid.cell_size / 2.0
  far = at(F64(grid.columns) * grid.cell_size - half, half)
  summit = Summit { name: "Tor", position: far, height: listed }
  line = Line.new(grid, Viewpoint { name: "Bench", position: at(half, half) }, summit, 2.0)
  var frame = Frame.new(size)
  draw(edit frame, grid, line, line.verdict(grid))
  frame
}

fn text_in(frame: Frame, style: Style) -> Text {
  frame.runs().flat_map(row => row.filter(run => run.style == style).map(run => run.text)).join("")
}

test "a ridge is drawn with the line running through it" {
  expect picture(strip(500.0, [100.0, 100.0, 500.0, 100.0, 400.0])).text().lines() == [
    "                         ▼",
    "         │              ▃▇",
    "   400 m ┤             ▄██▄            ▲",
    "         │            ▄████▄      ⣀⡠⠤⠒⠊⠉",
    "         │           ▄██████▄⣀⠤⠔⠒⠉   ▂██",
    "         │          ▄██⣀⡠⠤⠒⠊⠉▄      ▄███",
    "   200 m ┤        ⣀▅⠔⠒⠉███████▅   ▁▇████",
    "         │  ⣀⡠⠤⠒⠊⠉▅████████████▅ ▃██████",
    "         │●▅▅▅▅▅▅▅██████████████▅███████",
    "         └┬──────────────┬─────────────┬",
    "        0 km           1 km          2 km",
  ]
}

test "a clear line has no ridge and no gap" {
  frame = picture(strip(500.0, [100.0, 50.0, 150.0, 100.0, 400.0]))
  expect text_in(frame, ridge_style).is_empty() and text_in(frame, gap_style).is_empty()
}

test "one cell in 2,000 shows, whether it's a ridge or a gap" {
  place = each(3, 777, 1995)
  ridge = picture(grid_by(2000, 1, 1.0, (column, _) => if column == place { 90.0 } else { 0.0 }))
  expect text_in(ridge, ridge_style).contains("▼") and text_in(ridge, ridge_style).contains("█")
  gap = picture(grid_by(2000, 1, 1.0, (column, _) => if column == place { missing } else { 0.0 }))
  expect text_in(gap, gap_style).contains("░")
}

test "a level sea is drawn as a hump" {
  frame = picture(grid_by(101, 1, 1000.0, (_, _) => 0.0), listed: 10.0)
  expect frame.text().lines()[0].find_bytes("▼") is some(column) and 24 <= column <= 25
}

test "any ground can be drawn at any size" (
  heights: List<i8?>,
  columns: u8,
  rows: u8,
  is_listed: Bool,
) {
  grid =
    strip(30.0, (heights + [0]).map(height => height.map(known => F64(known) * 70.0) else missing))
  _ = picture(grid, (Int(columns), Int(rows)), if is_listed { 9000.0 } else { none })
}

expect ticks(92.0, 508.0, 4) == [200.0, 400.0]
expect ticks(0.0, 0.004, 7) == [0.0]
