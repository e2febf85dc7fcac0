// A grid of ground heights, and the surface that they describe.
import ./units { Position }

pub type Extent = Int where 1 <= it <= Size.largest()

// In meters. No survey of the ground is finer than a centimeter.
pub type CellSize = F64 where 0.01 <= it <= units.max_coordinate_meters

// Columns count from the west and rows from the south. A cell may be outside the grid.
pub data Cell { column: Int, row: Int }

pub const steps_per_cell = 1024

// A point on or off the grid, in steps from its south-west corner. Steps are whole numbers, so
// that there's no doubt about which cells a line touches.
pub data Spot { x: Int, y: Int }

pub type Grid {
  pub readonly columns: Extent,
  pub readonly rows: Extent,
  pub readonly cell_size: CellSize,
  south_west: Position,
  // Row by row from the north, as the files have them. A missing height is NaN.
  heights: List<F32>,
} where heights.size == columns * rows

pub fn Grid.new(
  columns: Extent,
  rows: Extent,
  cell_size: CellSize,
  south_west: Position,
  take heights: List<F32>,
) -> Grid {
  require heights.size == columns * rows

  Grid { columns, rows, cell_size, south_west, heights }
}

pub fn Grid.contains(self, cell: Cell) -> Bool {
  0 <= cell.column < @columns and 0 <= cell.row < @rows
}

// Returns none if the cell's height is missing, or the cell is outside the grid.
pub fn Grid.height(self, cell: Cell) -> F64? {
  if not @contains(cell) { return none }
  height = @stored(cell.column, cell.row)
  if height.is_nan() { none } else { height }
}

fn Grid.stored(self, column: Int, row: Int) -> F64 {
  F64(@heights[(@rows - 1 - row) * @columns + column])
}

pub fn Grid.is_missing(self, cell: Cell) -> Bool { @contains(cell) and @height(cell) is none }

pub fn Grid.spot(self, position: Position) -> Spot {
  Spot { x: @steps(position.x - @south_west.x), y: @steps(position.y - @south_west.y) }
}

fn Grid.steps(self, millimeters: Int) -> Int {
  (units.meters(millimeters) / @cell_size * F64(steps_per_cell)).round().to_int()
    else panic("the ranges of coordinates and cell sizes keep this within an Int")
}

// A spot on the border between two cells is in the one to its east or north.
pub fn Spot.cell(self) -> Cell {
  Cell { column: @x.floor_div(steps_per_cell), row: @y.floor_div(steps_per_cell) }
}

// The spot's distance from the grid's south-west corner, east and north, in cells.
pub fn Spot.in_cells(self) -> (F64, F64) {
  (F64(@x) / F64(steps_per_cell), F64(@y) / F64(steps_per_cell))
}

// Rounding can put a point a hair to the wrong side of a row of centers, which mustn't make it
// depend on a missing height there.
const negligible_weight = 1e-9

// Returns the height of the ground at a point that's measured in cells. It's none if the point is
// off the grid, or depends on a missing height.
//
// Each height stands at its cell's center, and the ground is bilinear between four centers. So a
// height shapes the ground for half a cell beyond its own. Past the last center, it's level.
pub fn Grid.ground(self, point: (F64, F64)) -> F64? {
  (x, y) = point
  if not (0.0 <= x < F64(@columns) and 0.0 <= y < F64(@rows)) { return none }
  (west, east_share) = center_before(x.clamp(0.5, F64(@columns) - 0.5))
  (south, north_share) = center_before(y.clamp(0.5, F64(@rows) - 0.5))

  // From the last center, the next one has no share, so that one stands in for it.
  (east, north) = (min(west + 1, @columns - 1), min(south + 1, @rows - 1))
  height = blend(
    blend(@stored(west, south), @stored(east, south), east_share),
    blend(@stored(west, north), @stored(east, north), east_share),
    north_share,
  )

  if height.is_nan() { none } else { height }
}

// Returns the height that's a share of the way from one to the other, or NaN if it's missing. Going
// by their difference keeps flat ground exactly flat, however high or low it is.
fn blend(from: F64, to: F64, share: F64) -> F64 {
  if to.is_nan() and share <= negligible_weight { return from }
  if from.is_nan() and 1.0 - share <= negligible_weight { return to }
  from + (to - from) * share
}

// Returns the last cell whose center isn't past `at`, and how far `at` is toward the next center.
fn center_before(at: F64) -> (Int, F64) {
  cell = (at - 0.5).floor()
  (cell.to_int() else panic("the point is on the grid"), at - 0.5 - cell)
}

// Returns where a line crosses the centers of `count` columns, or rows, in order. Its ends are in
// cells, and each crossing is a share of the way between them.
pub fn crossings(from: F64, to: F64, count: Size) -> List<F64> {
  // Clamping leaves out the part of the line that's off the grid.
  first = (min(from, to) + 0.5).floor().to_int_clamped(0, count)
  end = (max(from, to) - 0.5).ceil().to_int_clamped(0, count)
  var found = List<F64>()
  for band in first..end { found.push((F64(band) + 0.5 - from) / (to - from)) }
  if to < from { found.reverse() }
  found
}

// In cells. The edge itself may be off the grid, or be rounded off it.
pub const inside_edge = 1e-8
