// Decides whether a straight line crosses missing heights. It works in whole numbers and doesn't
// sample the line, so it can't step over the corner of a cell.
import ./grid { Cell, Grid, Spot, steps_per_cell }

// Whether the point that's `part / whole` of the way from `from` to `to`, along one axis, is in
// this column or row. Its borders count.
spec fn is_within(from: Int, to: Int, part: Int, whole: Int, band: Int) -> Bool {
  point = from * whole + (to - from) * part
  0 <= part <= whole
    and whole > 0
    and band * steps_per_cell * whole <= point <= (band + 1) * steps_per_cell * whole
}

spec fn is_on_line(from: Spot, to: Spot, part: Int, whole: Int, cell: Cell) -> Bool {
  is_within(from.x, to.x, part, whole, cell.column)
    and is_within(from.y, to.y, part, whole, cell.row)
}

// Whether every point of the line is over cells that have heights.
pub spec fn is_covered(grid: Grid, from: Spot, to: Spot) -> Bool {
  every cell: Cell {
    every part: Int {
      every whole: Int {
        if is_on_line(from, to, part, whole, cell) { grid.height(cell) is not none }
      }
    }
  }
}

// Returns a cell that the line touches and that has no height, if there is one. Touching a corner
// counts, so that a line can't slip through a diagonal row of such cells.
pub fn find_gap(grid: Grid, from: Spot, to: Spot) -> Cell? {
  claim if result is none { is_covered(grid, from, to) }
  claim if result is some(cell) { grid.height(cell) is none }

  // Once both ends are on the grid, its size bounds the walk and the products in it.
  if grid.height(from.cell()) is none { return from.cell() }
  if grid.height(to.cell()) is none { return to.cell() }

  (first_column, last_column) = bands(from.x, to.x, Stretch { enter: 0, leave: 1, whole: 1 })
  for column in first_column..last_column + 1 {
    invariant every done in first_column..column { is_column_covered(grid, from, to, done) }

    if gap_in_column(grid, from, to, column) is some(cell) { return cell }
  }

  prove every cell: Cell {
    every part: Int {
      every whole: Int {
        if is_on_line(from, to, part, whole, cell) { grid.height(cell) is not none }
      }
    }
  } by {
    prove if is_on_line(from, to, part, whole, cell) { first_column <= cell.column <= last_column }
    prove if is_on_line(from, to, part, whole, cell) {
      is_column_covered(grid, from, to, cell.column)
    }
  }

  none
}

spec fn is_column_covered(grid: Grid, from: Spot, to: Spot, column: Int) -> Bool {
  every cell: Cell {
    every part: Int {
      every whole: Int {
        if cell.column == column and is_on_line(from, to, part, whole, cell) {
          grid.height(cell) is not none
        }
      }
    }
  }
}

fn gap_in_column(grid: Grid, from: Spot, to: Spot, column: Int) -> Cell? {
  claim if result is none { is_column_covered(grid, from, to, column) }
  claim if result is some(cell) { grid.height(cell) is none }

  (first_row, last_row) = bands(from.y, to.y, stretch_in(from.x, to.x, column))
  for row in first_row..last_row + 1 {
    invariant every cell: Cell {
      if cell.column == column and first_row <= cell.row < row { grid.height(cell) is not none }
    }

    if grid.height(Cell { column, row }) is none { return Cell { column, row } }
  }

  none
}

// The part of a line from `enter / whole` to `leave / whole` of the way along it.
data Stretch { enter: Int, leave: Int, whole: Int } where whole > 0

spec fn Stretch.holds(self, part: Int, whole: Int) -> Bool {
  @enter * whole <= part * @whole <= @leave * whole
}

// Returns the part of the line that's in a column which it touches.
fn stretch_in(from: Int, to: Int, column: Int) -> Stretch {
  claim every part: Int {
    every whole: Int {
      if is_within(from, to, part, whole, column) { result.holds(part, whole) }
    }
  }

  west = column * steps_per_cell
  east = west + steps_per_cell
  if from == to { return Stretch { enter: 0, leave: 1, whole: 1 } }
  (enter, leave) = if from < to { (west - from, east - from) } else { (from - east, from - west) }
  length = (to - from).abs()
  Stretch { enter: max(enter, 0), leave: min(leave, length), whole: length }
}

// Returns the first and last of the columns, or the rows, that a stretch of the line touches.
fn bands(from: Int, to: Int, stretch: Stretch) -> (Int, Int) {
  claim every band: Int {
    every part: Int {
      every whole: Int {
        if is_within(from, to, part, whole, band) and stretch.holds(part, whole) {
          result.0 <= band <= result.1
        }
      }
    }
  }

  start = from * stretch.whole + (to - from) * stretch.enter
  end = from * stretch.whole + (to - from) * stretch.leave
  width = steps_per_cell * stretch.whole
  (min(start, end).ceil_div(width) - 1, max(start, end).floor_div(width))
}
