import ./fixtures { grid_by, missing }

fn grid_without(holes: [Cell]) -> Grid {
  grid_by(4, 4, 10.0, (column, row) => if holes.has(Cell { column, row }) { missing } else { 0.0 })
}

// A cell reaches over a square that's twice as wide. A line misses the inside of that only if it's
// wholly to one side of it, or no two corners are on opposite sides of the line.
fn enters_reach(from: Spot, to: Spot, cell: Cell) -> Bool {
  (west, south) = (cell.column * 1024 - 512, cell.row * 1024 - 512)
  (east, north) = (west + 2048, south + 2048)
  if max(from.x, to.x) <= west or min(from.x, to.x) >= east { return false }
  if max(from.y, to.y) <= south or min(from.y, to.y) >= north { return false }
  sides = [(west, south), (west, north), (east, south), (east, north)].map(
    ((x, y)) => (to.x - from.x) * (y - from.y) - (to.y - from.y) * (x - from.x)
  )
  from == to or (sides.any(side => side > 0) and sides.any(side => side < 0))
}

test "a gap is found exactly when the line comes within half a cell of it" {
  hole = each(Cell { column: 1, row: 2 }, Cell { column: 0, row: 0 }, Cell { column: 3, row: 1 })
  grid = grid_without([hole])
  offsets = [0, 511, 512, 513, 1024, 1536, 1700, 2048, 2559, 2560, 3584, 4095]
  spots = offsets.flat_map(x => offsets.map(y => Spot { x, y }))
  for from in spots {
    for to in spots {
      expect find_gap(grid, from, to)
        == if enters_reach(from, to, hole) { some(hole) } else { none }
    }
  }
}

test "a line can't slip between two missing cells that meet at a corner" {
  grid = grid_without([Cell { column: 1, row: 2 }, Cell { column: 2, row: 1 }])
  expect find_gap(grid, Spot { x: 512, y: 512 }, Spot { x: 3584, y: 3584 }) is not none
}

test "all that's off the grid is a gap" {
  inside = Spot { x: 512, y: 512 }
  outside = Spot { x: each(-1, 4096, 1 << 50), y: 700 }
  expect find_gap(grid_without([]), inside, outside) is not none
  expect find_gap(grid_without([]), outside, inside) is not none
}
