// Finds the directions that pass within half a cell of a missing one. It goes by the cells, and
// doesn't sample the directions, so it can't step over a gap that's narrow or far away.
import ./directions { Arc, full_circle, per_degree }
import ./gaps
import ./grid { Cell, Grid, steps_per_cell }
import ./lookout { Lookout }

// The ground that some missing cells shape, in steps from the viewpoint. It leaves out its borders.
data Patch { west: F64, east: F64, south: F64, north: F64 }

// Each arc leaves out its two edges. They come in any order, and may overlap.
pub fn find(grid: Grid, lookout: Lookout) -> List<Arc> {
  range = lookout.range * F64(steps_per_cell) / grid.cell_size
  (first_column, end_column) = bands_in_range(lookout.spot.x, range, grid.columns)
  (first_row, end_row) = bands_in_range(lookout.spot.y, range, grid.rows)
  var arcs = List<Arc>()
  for row in first_row..end_row {
    // A run of missing cells is one patch, which keeps a missing sea from taking long.
    var start = first_column
    for column in first_column..=end_column {
      if column < end_column and grid.is_missing(Cell { column, row }) { continue }
      if start < column {
        (west, east) = reach_of(start, column, lookout.spot.x)
        (south, north) = reach_of(row, row + 1, lookout.spot.y)
        if (Patch { west, east, south, north }).arc(range) is some(arc) { arcs.push(arc) }
      }

      start = column + 1
    }
  }

  arcs
}

// Returns the first of `count` columns, or rows, that could reach into range, and the end of them.
fn bands_in_range(from: Int, range: F64, count: Size) -> (Int, Int) {
  (middle, cells) = (F64(from) / F64(steps_per_cell), range / F64(steps_per_cell) + 2.0)
  ((middle - cells).to_int_clamped(0, count), (middle + cells).to_int_clamped(0, count))
}

fn reach_of(first: Int, end: Int, from: Int) -> (F64, F64) {
  (F64(first * steps_per_cell - gaps.reach - from), F64(end * steps_per_cell + gaps.reach - from))
}

// In millionths of a degree. An arc is rounded outward, but not for an error as small as this.
const negligible_turn = 1e-4

// Returns the directions of the part of the patch that's in range. The viewpoint's ground is known,
// so it's never inside a patch, and they span half of the circle at most.
fn Patch.arc(self, range: F64) -> Arc? {
  nearest = (0.0.clamp(@west, @east), 0.0.clamp(@south, @north))
  if nearest.0.hypot(nearest.1) >= range { return none }

  // The outermost directions are to a corner, or to where the range cuts a side. If the patch is
  // barely in range, rounding may leave only its nearest point.
  (x, y) = ((@west + @east) / 2.0, (@south + @north) / 2.0)
  var least = F64.infinity(), most = -F64.infinity()
  for (east, north) in @corners(range) + [nearest] {
    if east == 0.0 and north == 0.0 { continue }
    turn = (east * y - north * x).atan2(east * x + north * y)
    (least, most) = (min(least, turn), max(most, turn))
  }

  left = (millionths(x.atan2(y) + least) + negligible_turn).floor().to_int()
    else panic("a patch that's in range has a corner")
  right = (millionths(x.atan2(y) + most) - negligible_turn).ceil().to_int()
    else panic("a patch that's in range has a corner")
  Arc { left: left.floor_mod(full_circle), width: max(right - left, 1) }
}

fn millionths(radians: F64) -> F64 { radians.to_degrees() * F64(per_degree) }

// Returns the ends of as much of each side as is in range.
fn Patch.corners(self, range: F64) -> List<(F64, F64)> {
  var corners = List<(F64, F64)>()
  for x in [@west, @east] {
    if cut(x, @south, @north, range) is some((low, high)) { corners.extend([(x, low), (x, high)]) }
  }

  for y in [@south, @north] {
    if cut(y, @west, @east, range) is some((low, high)) { corners.extend([(low, y), (high, y)]) }
  }

  corners
}

// Cuts a side that passes `offset` from the viewpoint down to what's in range.
fn cut(offset: F64, low: F64, high: F64, range: F64) -> (F64, F64)? {
  if offset.abs() > range { return none }
  half = ((range - offset) * (range + offset)).sqrt()
  if low > half or high < -half { none } else { (max(low, -half), min(high, half)) }
}
