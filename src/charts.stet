// What the profile and the panorama share on the screen: their styles and their scales.
import extra/tui { Color, Frame, Style }

pub const ground_color: Color = :green
pub const ground_style = Style { color: ground_color }
pub const axis_style = Style { dim: true }

// Returns round whole numbers from `low` to `high`, with no more than `steps` between them.
pub fn round_numbers(low: F64, high: F64, steps: Int) -> List<F64> {
  least = max((high - low) / F64(steps), 1.0)
  power = 10.0.pow(least.log10().floor()).round()
  step = [power, 2.0 * power, 5.0 * power].first_where(size => size >= least) else (10.0 * power)
  first = (low / step).ceil()
  List.filled_by(steps + 1, i => (first + F64(i)) * step).filter(number => number <= high)
}

// A tick under one of a plot's columns. Its label begins `lead` columns to the left of it.
pub data Tick { column: Int, lead: Int, label: Text }

// Draws the axis under a plot on the canvas's `row`, and its labels on the next. The plot begins at
// the canvas's column `left`, and the ticks are in order.
pub fn draw_bottom_scale(edit canvas: Frame, left: Int, row: Int, columns: Int, ticks: [Tick]) {
  canvas.put(left - 1, row, "└{"─".repeat(columns)}", axis_style)
  var first_free = 0
  for tick in ticks {
    canvas.put(left + tick.column, row, "┬", axis_style)

    // A label is moved left to fit, and is left out if it would run into the one before.
    width = tick.label.char_count()
    start = min(left + tick.column - tick.lead, canvas.columns - width)
    if start < first_free { continue }
    canvas.put(start, row + 1, tick.label, axis_style)
    first_free = start + width + 1
  }
}

expect round_numbers(92.0, 508.0, 4) == [200.0, 400.0]
expect round_numbers(0.0, 0.004, 7) == [0.0]
