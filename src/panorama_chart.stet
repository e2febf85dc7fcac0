// Draws a panorama on the screen, with bearings across and angles up. The `canvas` is the
// terminal's picture, and the `frame` is the stretch of the horizon that it shows.
import extra/tui { Frame, Run, Style }
import ./charts { Tick, axis_style, ground_style }
import ./directions { Arc, Turn, per_degree }
import ./grid { Cell }
import ./lookout { Layers, depths }
import ./name_layout { Layout, Place }
import ./panorama { Panorama, Peak }
import ./skyline { Skyline }
import ./wording

// The room around the plot: angles at the left, a caption above, and bearings and a legend below.
const left_margin = 9
const top_margin = 1
const bottom_margin = 3

// From the nearest ground to the farthest. They can be told apart without color.
const shades = ["█", "▓", "▒", "░"]
const doubt_mark = "?"
const doubt_style = Style { color: :yellow, bold: true }
const peak_style = Style { color: :cyan, bold: true }
const selected_mark = "◆"
const selected_style = Style { bold: true, reverse: true }

// One column of the plot, with the ground in all of its directions.
data Slice { layers: Layers = Layers { angles: [none] }, is_doubtful: Bool = false }

// The plot's size in cells, and the angles at its bottom and its top.
data Plot { frame: Arc, columns: Int, rows: Int, low: F64, high: F64 }

// `selected` is a position among the peaks, if there are any.
pub fn draw(edit canvas: Frame, panorama: Panorama, selected: Size) {
  (columns, rows) = (canvas.columns - left_margin, canvas.rows - top_margin - bottom_margin)
  if columns < 8 or rows < 4 { return canvas.put(0, 0, "No room to draw", axis_style) }

  slices = slice_up(panorama.skyline, columns)
  plot = fit(panorama, slices, rows)
  canvas.put(0, 0, wording.frame(panorama.frame), axis_style)
  plot.draw_angles(edit canvas)
  ticks = plot.bearing_ticks()
  charts.draw_bottom_scale(edit canvas, left_margin, top_margin + rows, columns, ticks)
  plot.draw_ground(edit canvas, slices, panorama.lookout.range)
  if not panorama.peaks.is_empty() { plot.draw_peaks(edit canvas, panorama, selected, slices) }
}

// The peak's name, cut short if need be, but never without its `*`.
pub fn name_within(peak: Peak, columns: Int) -> Text {
  tui.truncate(peak.name, max(columns - peak.star().size, 1)) + peak.star()
}

// The right edge is in the last column.
fn column_of(turn: Turn, frame: Arc, columns: Int) -> Int {
  min(turn * columns / frame.width, columns - 1)
}

fn slice_up(skyline: Skyline, columns: Int) -> List<Slice> {
  var slices = doubtful_columns(skyline, columns).map(is_doubtful => Slice { is_doubtful })
  for i, turn in skyline.turns {
    // A column that has no point of its own takes the one before.
    first = column_of(turn, skyline.frame, columns)
    end = column_of(skyline.turns.get(i + 1) else turn, skyline.frame, columns)
    for column in first..max(end, first + 1) { slices[column].layers.include(skyline.layers[i]) }
  }

  slices
}

// Whether some of a stretch of the skyline is in one of so many equal parts of its frame.
spec fn is_in_column(skyline: Skyline, stretch: Int, column: Int, columns: Int) -> Bool {
  skyline.turns.get(stretch) is some(from)
    and skyline.turns.get(stretch + 1) is some(to)
    and from * columns < (column + 1) * skyline.frame.width
    and column * skyline.frame.width < to * columns
}

// A column is doubtful if any part of a doubtful stretch is in it.
fn doubtful_columns(skyline: Skyline, columns: Int) -> List<Bool> {
  claim result.size == columns
  claim every column in 0..columns {
    every i in 0..skyline.is_doubtful.size {
      if skyline.is_doubtful[i] and is_in_column(skyline, i, column, columns) { result[column] }
    }
  }

  var found = List.filled(columns, false)
  for i, is_doubtful in skyline.is_doubtful {
    if not is_doubtful { continue }
    first = column_of(skyline.turns[i], skyline.frame, columns)
    end = (skyline.turns[i + 1] * columns).ceil_div(skyline.frame.width)
    found[first..end].fill(true)
  }

  found
}

// Reaches down to the level at least, to show the ridges in front of a high skyline, and doesn't
// blow a plain up into mountains. With two rows of sky, the selected peak can always be named.
fn fit(panorama: Panorama, slices: [Slice], rows: Int) -> Plot {
  (lowest, highest) = panorama.span_with(slices.map(slice => slice.layers.top_angle()))
  low = min(lowest - max(0.1 * (highest - lowest), 0.5), 0.0)
  sky_rows = if panorama.peaks.is_empty() { 1 } else { max(rows / 4, 2) }
  high = low + (highest - low) * F64(rows) / (F64(rows - sky_rows) - 0.5)
  Plot { frame: panorama.frame, columns: slices.size, rows, low, high }
}

// Rows count up from the bottom of the plot.
fn Plot.row_of(self, angle: F64) -> Int {
  ((angle - @low) / (@high - @low) * F64(@rows)).to_int_clamped(0, @rows - 1)
}

fn Plot.put(self, edit canvas: Frame, column: Int, row: Int, text: Str, style: Style) {
  canvas.put(left_margin + column, top_margin + @rows - 1 - row, text, style)
}

fn Plot.rows_of_ground(self, slice: Slice) -> Int {
  @row_of(slice.layers.top_angle() else return 0) + 1
}

// Returns the layer that's seen in the middle of each of a column's cells, from the bottom up.
fn Plot.layers_seen(self, slice: Slice) -> List<Size> {
  top = slice.layers.top_angle() else return []
  List.filled_by(@rows_of_ground(slice), row => {
    middle = min(@low + (F64(row) + 0.5) / F64(@rows) * (@high - @low), top)
    slice.layers.angles.find_where(layer => layer is some(angle) and angle >= middle)
      else panic("the last layer has the top angle")
  })
}

// Returns the last layer that each shade has. Neighbors that cover the fewest cells share a shade,
// so a view in a valley has as many shades as one from a summit.
fn share_shades(cells: [Size]) -> List<Size> {
  var groups = List.filled_by(depths.size, layer => (layer, cells.count(seen => seen == layer)))
  groups.retain(((_, count)) => count > 0)
  while groups.size > shades.size {
    pairs = List.filled_by(groups.size - 1, i => groups[i].1 + groups[i + 1].1)
    nearer = pairs.find_min_by(count => count) else panic("there are several groups")
    groups[nearer + 1].1 = pairs[nearer]
    _ = groups.remove(nearer)
  }

  groups.map(((last, _)) => last)
}

fn Plot.draw_ground(self, edit canvas: Frame, slices: [Slice], range: F64) {
  seen = slices.map(slice => @layers_seen(slice))
  last_layers = share_shades(seen.flatten())
  for column, slice in slices {
    for row, layer in seen[column] {
      @put(edit canvas, column, row, shades[last_layers.count(last => last < layer)], ground_style)
    }

    // It's on the scale too, where nothing can cover it.
    if slice.is_doubtful {
      if slice.layers.top_angle() is some(top) {
        @put(edit canvas, column, @row_of(top), doubt_mark, doubt_style)
      }

      @put(edit canvas, column, -1, doubt_mark, doubt_style)
    }
  }

  limits = last_layers.map(layer => min(depths[layer], range))
  draw_legend(edit canvas, limits, slices.any(slice => slice.is_doubtful))
}

// What a legend says of `?`, and the gap between its entries, from the roomiest to the tightest.
const legend_forms: List<(Text, Text)> = [
  ("doubtful (no data)", "  "),
  ("doubtful (no data)", " "),
  ("doubtful", " "),
]

// `limits` has the distance at which each shade ends. The words give way to those distances.
fn draw_legend(edit canvas: Frame, limits: [F64], has_doubts: Bool) {
  var runs = List<Run>()
  for (doubt, gap) in legend_forms {
    runs.clear()
    if has_doubts {
      runs.push(Run { text: doubt_mark, style: doubt_style })
      runs.push(Run { text: " {doubt}{gap}", style: axis_style })
    }

    for shade, limit in limits {
      runs.push(Run { text: shades[shade], style: ground_style })
      runs.push(Run { text: " to {limit / 1000.0} km{gap}", style: axis_style })
    }

    if runs.sum(run => run.text.char_count()) - gap.size <= canvas.columns { break }
  }

  canvas.put_row(0, canvas.rows - 1, runs)
}

fn Plot.draw_peaks(self, edit canvas: Frame, panorama: Panorama, selected: Size, slices: [Slice]) {
  marks = panorama.peaks.map(peak => Cell {
    column: column_of(panorama.turn_to(peak), @frame, @columns),
    row: @row_of(peak.angle),
  })

  for mark in marks { @put(edit canvas, mark.column, mark.row, "▲", peak_style) }

  // It stops at the first name that has no room, so that no peak is named before a higher one.
  var layout = Layout.new(slices.map(slice => @rows_of_ground(slice)), @rows, marks)
  var named = 0
  for peak in [selected] + panorama.highest_first.filter(other => other != selected) {
    name = name_within(panorama.peaks[peak], @columns - name_layout.key_width)
    place = layout.place(marks[peak], max(tui.display_width(name), 1)) else break
    @draw_name(
      edit canvas,
      name,
      place,
      is_selected: peak == selected,
      shares_selected_mark: marks[peak] == marks[selected],
    )
    named += 1
  }

  @put(edit canvas, marks[selected].column, marks[selected].row, selected_mark, selected_style)
  count = " {named} of {marks.size} named"
  canvas.put(canvas.columns - count.size, 0, count, axis_style)
}

fn Plot.draw_name(
  self,
  edit canvas: Frame,
  name: Str,
  place: Place,
  is_selected: Bool,
  shares_selected_mark: Bool,
) {
  Place { mark, start, tie } = place
  var column = start.column
  match tie {
    :from_below => for row in mark.row + 1..start.row {
      @put(edit canvas, mark.column, row, "│", peak_style)
    }
    :from_side => @put(
      edit canvas,
      mark.column + (start.column - mark.column).sign(),
      mark.row,
      "─",
      peak_style,
    )
    :by_key(letter) => {
      key = if shares_selected_mark { "{selected_mark}" } else { "{letter}" }
      @put(edit canvas, mark.column, mark.row, key, peak_style)
      @put(edit canvas, column, start.row, "{key}:", peak_style)
      column += name_layout.key_width
    }
  }

  @put(edit canvas, column, start.row, name, if is_selected { selected_style } else { Style {} })
}

fn Plot.draw_angles(self, edit canvas: Frame) {
  for row in 0..@rows { @put(edit canvas, -1, row, "│", axis_style) }
  (low, high) = (max(@low, -90.0) * 100.0, min(@high, 90.0) * 100.0)
  for hundredths in charts.round_numbers(low, high, max(@rows / 2, 3)) {
    label = "{if hundredths > 0.0 { "+" } else { "" }}{hundredths / 100.0}° ┤"
    @put(
      edit canvas,
      -left_margin,
      @row_of(hundredths / 100.0),
      label.pad_start(left_margin),
      axis_style,
    )
  }
}

// Round numbers, in millionths of a degree, that all go into the whole circle.
const bearing_steps: List<Int> = [1, 10, 100, 1000, 10_000, 100_000, per_degree].flat_map(
  power => [1, 2, 5].map(factor => factor * power)
) + [10, 15, 30, 45, 90, 180, 360].map(degrees => degrees * per_degree)

fn Plot.bearing_ticks(self) -> List<Tick> {
  step = bearing_steps.first_where(size => size * @columns >= 7 * @frame.width)
    else panic("a plot is 8 columns wide at least")

  var ticks = List<Tick>()
  for turn in (-@frame.left).floor_mod(step)..=@frame.width by step {
    label = wording.degrees(@frame.bearing_at(turn))
    column = column_of(turn, @frame, @columns)
    ticks.push(Tick { column, lead: (label.char_count() - 1) / 2, label })
  }

  ticks
}
