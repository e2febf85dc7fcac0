// Small maps for the tests.
import ./grid { CellSize, Extent, Grid }
import ./units { Position }

pub const missing = F64.nan()

// A position in meters.
pub fn at(x: F64, y: F64) -> Position {
  Position {
    x: units.coordinate(x) else panic("x is in range"),
    y: units.coordinate(y) else panic("y is in range"),
  }
}

// A grid whose south-west corner is at (0, 0). `height` is given a column and a row.
pub fn grid_by(
  columns: Extent,
  rows: Extent,
  cell_size: CellSize,
  height: fn(Int, Int) -> F64,
) -> Grid {
  heights = List.filled_by(columns * rows, i => F32(height(i % columns, rows - 1 - i / columns)))
  Grid.new(columns, rows, cell_size, at(0.0, 0.0), heights)
}

// A grid of one row.
pub fn strip(cell_size: CellSize, heights: [F64]) -> Grid {
  grid_by(heights.size, 1, cell_size, (column, _) => heights[column])
}
