// Decides whether a straight line crosses missing heights. It works in whole numbers and doesn't
// sample the line, so it can't step over the corner of a cell.
part proofs/gaps

import ./grid { Cell, Grid, Spot, steps_per_cell }

// A cell's height shapes the ground this far beyond its borders.
pub const reach = steps_per_cell / 2

// Whether the point that's `part / whole` of the way from `from` to `to`, along one axis, is in
// this column or row, or less than half a cell from it.
spec fn is_within(from: Int, to: Int, part: Int, whole: Int, band: Int) -> Bool {
  point = from * whole + (to - from) * part
  0 <= part <= whole
    and whole > 0
    and (band * steps_per_cell - reach) * whole
      < point
      < ((band + 1) * steps_per_cell + reach) * whole
}

spec fn is_near_line(from: Spot, to: Spot, part: Int, whole: Int, cell: Cell) -> Bool {
  is_within(from.x, to.x, part, whole, cell.column)
    and is_within(from.y, to.y, part, whole, cell.row)
}

spec fn is_passed(from: Spot, to: Spot, cell: Cell) -> Bool {
  any part: Int {
    any whole: Int { is_near_line(from, to, part, whole, cell) }
  }
}

// Whether the line stays on the grid, and every cell that any point of it is in or beside has a
// height.
pub spec fn is_covered(grid: Grid, from: Spot, to: Spot) -> Bool {
  grid.contains(from.cell()) and grid.contains(to.cell()) and every cell: Cell {
    every part: Int {
      every whole: Int {
        if is_near_line(from, to, part, whole, cell) { not grid.is_missing(cell) }
      }
    }
  }
}

// Returns a cell that has no height and that the ground under the line depends on, if there is one.
pub fn find_gap(grid: Grid, from: Spot, to: Spot) -> Cell? {
  claim (result is none) == is_covered(grid, from, to)
  claim if result is some(cell) { grid.height(cell) is none }
  claim if result is some(cell) {
    cell == from.cell() or cell == to.cell() or is_passed(from, to, cell)
  }

  // Once both ends are on the grid, its size bounds the walk and the products in it.
  if not grid.contains(from.cell()) { return from.cell() }
  if not grid.contains(to.cell()) { return to.cell() }

  (first_column, last_column) = bands(from.x, to.x, Stretch { enter: 0, leave: 1, whole: 1 })
  for column in first_column..last_column + 1 {
    invariant every done in first_column..column { is_column_covered(grid, from, to, done) }

    if gap_in_column(grid, from, to, column) is some(cell) { return cell }
  }

  prove every cell: Cell {
    every part: Int {
      every whole: Int {
        if is_near_line(from, to, part, whole, cell) { not grid.is_missing(cell) }
      }
    }
  } by {
    prove if is_near_line(from, to, part, whole, cell) {
      is_column_covered(grid, from, to, cell.column)
    }
  }

  none
}

spec fn is_column_covered(grid: Grid, from: Spot, to: Spot, column: Int) -> Bool {
  every cell: Cell {
    every part: Int {
      every whole: Int {
        if cell.column == column and is_near_line(from, to, part, whole, cell) {
          not grid.is_missing(cell)
        }
      }
    }
  }
}

fn gap_in_column(grid: Grid, from: Spot, to: Spot, column: Int) -> Cell? {
  proved require is_on_a_grid(from) and is_on_a_grid(to) and spans(from.x, to.x, column)

  claim if result is none { is_column_covered(grid, from, to, column) }
  claim if result is some(cell) { grid.height(cell) is none }
  claim if result is some(cell) { grid.is_missing(cell) and is_passed(from, to, cell) }

  stretch = stretch_in(from.x, to.x, column)
  (first_row, last_row) = bands(from.y, to.y, stretch)
  for row in first_row..last_row + 1 {
    invariant every cell: Cell {
      if cell.column == column and first_row <= cell.row < row { not grid.is_missing(cell) }
    }

    cell = Cell { column, row }
    if grid.is_missing(cell) {
      proof line_passes(from, to, cell, stretch)
      return cell
    }
  }

  none
}

// The part of a line from `enter / whole` to `leave / whole` of the way along it.
data Stretch { enter: Int, leave: Int, whole: Int } where whole > 0

spec fn Stretch.holds(self, part: Int, whole: Int) -> Bool {
  @enter * whole <= part * @whole <= @leave * whole
}

// Returns the part of the line that's within a column's reach, given that some of it is.
fn stretch_in(from: Int, to: Int, column: Int) -> Stretch {
  claim every part: Int {
    every whole: Int {
      if is_within(from, to, part, whole, column) { result.holds(part, whole) }
    }
  }

  claim if spans(from, to, column) { result.is_inside(from, to, column) }

  west = column * steps_per_cell - reach
  east = (column + 1) * steps_per_cell + reach
  if from == to { return Stretch { enter: 0, leave: 1, whole: 1 } }
  (enter, leave) = if from < to { (west - from, east - from) } else { (from - east, from - west) }
  length = (to - from).abs()
  Stretch { enter: max(enter, 0), leave: min(leave, length), whole: length }
}

// Returns the first and last of the columns, or the rows, whose reach a stretch of the line enters.
fn bands(from: Int, to: Int, stretch: Stretch) -> (Int, Int) {
  claim every band: Int {
    every part: Int {
      every whole: Int {
        if is_within(from, to, part, whole, band) and stretch.holds(part, whole) {
          result.0 <= band <= result.1
        }
      }
    }
  }

  claim every band in result.0..result.1 + 1 { stretch.meets(from, to, band) }

  start = from * stretch.whole + (to - from) * stretch.enter
  end = from * stretch.whole + (to - from) * stretch.leave
  width = steps_per_cell * stretch.whole
  margin = reach * stretch.whole
  ((min(start, end) - margin).floor_div(width), (max(start, end) + margin).ceil_div(width) - 1)
}
