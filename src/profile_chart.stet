// Draws the ground under a line of sight, from the viewpoint at the left to the summit at the
// right.
import extra/tui { Frame, Style }
import ./charts { Tick, axis_style, ground_color, ground_style }
import ./grid { Grid }
import ./sight { Line, Sample, Verdict }
import ./wording

pub const ridge_style = Style { color: :red }
pub const gap_style = Style { color: :yellow, dim: true }
pub const line_style = Style { color: :cyan, bold: true }

// The room around the plot: heights at the left, a ridge's mark above, and distances below.
const least_left_margin = 10
const top_margin = 1
const bottom_margin = 2
const least_columns = 8

const eighths = ["▁", "▂", "▃", "▄", "▅", "▆", "▇", "█"]

// The bits of a braille character's dots, for its left and right sides, from the bottom up.
const braille_dots = [[0x40, 0x04, 0x02, 0x01], [0x80, 0x20, 0x10, 0x08]]

// One column of the plot. `ground` includes the Earth's curve.
data Slice { ground: F64? = none, is_in_the_way: Bool = false, has_gap: Bool = false }

// The plot's left margin and its size in cells, and the heights at its bottom and its top.
data Plot { left: Int, columns: Int, rows: Int, low: F64, high: F64 }

pub fn draw(edit canvas: Frame, grid: Grid, line: Line, verdict: Verdict) {
  draw_from(least_left_margin, edit canvas, grid, line, verdict)
}

fn draw_from(left: Int, edit canvas: Frame, grid: Grid, line: Line, verdict: Verdict) {
  (columns, rows) = (canvas.columns - left - 1, canvas.rows - top_margin - bottom_margin)
  if columns < least_columns or rows < 2 { return canvas.put(0, 0, "No room to draw", axis_style) }

  slices = slice_up(grid, line, verdict, columns)
  plot = fit(slices, line, left, columns, rows)

  // The heights on the scale depend on the columns, so a wider margin means starting again.
  is_cramped = plot.marked_heights().any(height => height_label(height).char_count() > left)
  if is_cramped and columns > least_columns {
    return draw_from(left + 1, edit canvas, grid, line, verdict)
  }

  plot.draw_heights(edit canvas)
  ticks = plot.distance_ticks(line.length)
  charts.draw_bottom_scale(edit canvas, left, top_margin + rows, columns, ticks)
  for column, slice in slices {
    plot.draw_ground(edit canvas, line, column, slice)
    plot.draw_line(edit canvas, line, column, slice)
  }

  if line.eye is some(eye) { plot.put(edit canvas, 0, plot.row_of(eye), "●", line_style) }
  if line.top is some(top) {
    plot.put(edit canvas, columns - 1, plot.row_of(top), "▲", line_style)
  }

  if verdict is :hidden(ridge) {
    column = column_of(ridge.along, columns)
    plot.draw_arrow(edit canvas, line, column, slices[column])
  }
}

fn column_of(along: F64, columns: Int) -> Int {
  (along * F64(columns)).to_int_clamped(0, columns - 1)
}

// A column shows the ground at its middle. A crest, a gap or ground that's in the way takes over
// its column, so that it's seen however narrow it is.
fn slice_up(grid: Grid, line: Line, verdict: Verdict, columns: Int) -> List<Slice> {
  require columns > 0

  claim result.size == columns

  // Ground is only marked as in the way if the summit is hidden, and then its ridge is.
  claim if result.any(slice => slice.is_in_the_way) { line.verdict(grid) is :hidden(_) }
  claim if line.verdict(grid) is :hidden(ridge) {
    slice = result[column_of(ridge.along, columns)]
    slice.is_in_the_way and slice.ground is not none
  }

  claim if verdict is :unknown(:on_the_way(along)) { result[column_of(along, columns)].has_gap }

  var slices = List.filled(columns, Slice {})
  for column, edit slice in slices {
    slice.include(line, line.sample(grid, (F64(column) + 0.5) / F64(columns)))
  }

  samples = line.samples(grid)
  for i, sample in samples {
    if line.ridge_at(sample) is not none or sample.ground is none or is_crest(samples, i) {
      slices[column_of(sample.along, columns)].include(line, sample)
    }
  }

  // Near ground is drawn like any other, but isn't marked.
  ridges = line.ridges(grid, samples)
  for i, ridge in ridges {
    invariant every done in ridges[..i] {
      slice = slices[column_of(done.along, columns)]
      slice.is_in_the_way and slice.ground is not none
    }

    edit slice = slices[column_of(ridge.along, columns)]
    slice.include(line, Sample { along: ridge.along, ground: ridge.ground })
    slice.is_in_the_way = true
  }

  if verdict is :unknown(:on_the_way(along)) { slices[column_of(along, columns)].has_gap = true }
  slices
}

fn is_crest(samples: [Sample], i: Size) -> Bool {
  ground = samples[i].ground else return false
  [i - 1, i + 1].all(beside => not (samples.get(beside)?.ground is some(other) and other > ground))
}

fn Slice.include(edit self, line: Line, sample: Sample) {
  if sample.ground is some(ground) {
    lifted = ground + line.bulge(sample.along)
    @ground = max(lifted, @ground else lifted)
  } else {
    @has_gap = true
  }
}

// Leaves some ground under the lowest point, and doesn't blow a few meters up into mountains.
fn fit(slices: [Slice], line: Line, left: Int, columns: Int, rows: Int) -> Plot {
  heights = slices.filter_map(slice => slice.ground) + [line.eye, line.top].filter_map(end => end)
  lowest = heights.min_by(height => height) else 0.0
  span = max((heights.max_by(height => height) else lowest) - lowest, 10.0)
  Plot { left, columns, rows, low: lowest - 0.08 * span, high: lowest + 1.02 * span }
}

// How many rows above the bottom of the plot a height is.
fn Plot.level(self, height: F64) -> F64 { (height - @low) / (@high - @low) * F64(@rows) }

fn Plot.row_of(self, height: F64) -> Int { @level(height).to_int_clamped(0, @rows - 1) }

// Rows count up from the bottom of the plot.
fn Plot.put(self, edit canvas: Frame, column: Int, row: Int, text: Str, style: Style) {
  canvas.put(@left + column, top_margin + @rows - 1 - row, text, style)
}

fn Plot.line_row(self, line: Line, column: Int) -> Int? {
  @row_of(try line.height((F64(column) + 0.5) / F64(@columns)))
}

fn Plot.draw_ground(self, edit canvas: Frame, line: Line, column: Int, slice: Slice) {
  // It reaches into the margin, since ground in the same column may cover all the rest.
  if slice.has_gap {
    for row in 0..@rows + top_margin { @put(edit canvas, column, row, "░", gap_style) }
  }

  ground = slice.ground else return
  surface = (@level(ground) * 8.0).to_int_clamped(0, @rows * 8 - 1)
  line_row = @line_row(line, column) else @rows
  for row in 0..=surface / 8 {
    is_surface = row == surface / 8
    style = if slice.is_in_the_way and (is_surface or row > line_row) {
      ridge_style
    } else {
      ground_style
    }

    @put(edit canvas, column, row, eighths[if is_surface { surface % 8 } else { 7 }], style)
  }
}

// The line is dotted, with two dots to a column. It gives way to the ground's surface.
fn Plot.draw_line(self, edit canvas: Frame, line: Line, column: Int, slice: Slice) {
  row = @line_row(line, column) else return
  surface_row = slice.ground.map(ground => @row_of(ground)) else -1
  if row == surface_row { return }

  var dots = 0
  for side, bits in braille_dots {
    height = line.height((F64(column) + 0.25 + 0.5 * F64(side)) / F64(@columns)) else return
    dots += bits[((@level(height) - F64(row)) * 4.0).to_int_clamped(0, 3)]
  }

  character = Char.of(u32(0x2800 + dots)) else panic("it's in the braille block")
  style = if row < surface_row { Style { color: ground_color, reverse: true } } else { line_style }
  @put(edit canvas, column, row, "{character}", style)
}

// The arrow stands on the ridge's column, or on an end of the line if that's in its place.
fn Plot.draw_arrow(self, edit canvas: Frame, line: Line, column: Int, slice: Slice) {
  above = @row_of(slice.ground else panic("a ridge is known ground")) + 1
  end = if column == 0 { line.eye } else if column == @columns - 1 { line.top } else { none }
  is_taken = end is some(height) and @row_of(height) == above
  @put(edit canvas, column, if is_taken { above + 1 } else { above }, "▼", ridge_style)
}

fn Plot.marked_heights(self) -> List<F64> {
  charts.round_numbers(@low, @high, min(max(@rows / 2, 2), 8))
}

fn height_label(height: F64) -> Text { "{wording.height(height)} ┤" }

fn Plot.draw_heights(self, edit canvas: Frame) {
  for row in 0..@rows { @put(edit canvas, -1, row, "│", axis_style) }
  for height in @marked_heights() {
    @put(edit canvas, -@left, @row_of(height), height_label(height).pad_start(@left), axis_style)
  }
}

fn Plot.distance_ticks(self, length: F64) -> List<Tick> {
  if length == 0.0 { return [] }
  charts.round_numbers(0.0, length, max(@columns / 9, 1)).map(distance => {
    label = "{distance / 1000.0} km"
    Tick { column: column_of(distance / length, @columns), lead: label.size / 2, label }
  })
}
