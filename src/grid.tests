import ./fixtures { at, grid_by, missing, strip }

test "the first heights are the northern row" {
  grid = Grid.new(2, 2, 10.0, at(0.0, 0.0), [1.0, 2.0, 3.0, 4.0])
  expect grid.height(Cell { column: 1, row: 1 }) == 2.0
  expect grid.height(Cell { column: 0, row: 0 }) == 3.0
  expect grid.height(Cell { column: each(-1, 2), row: 0 }) is none
  expect grid.height(Cell { column: 0, row: each(-1, 2) }) is none
}

test "a position is measured from the south-west corner" {
  grid = Grid.new(1, 1, 10.0, at(500.0, 700.0), [0.0])
  expect grid.spot(at(505.0, 697.5)) == Spot { x: 512, y: -256 }
  expect grid.spot(at(505.0, 697.5)).cell() == Cell { column: 0, row: -1 }
}

test "any position has a spot" (corner: Position, position: Position) {
  _ = Grid.new(1, 1, 0.01, corner, [0.0]).spot(position)
}

test "the ground slopes evenly between centers, and is level beyond the last one" {
  grid = grid_by(2, 2, 10.0, (column, row) => F64(100 * column + 10 * row))
  expect grid.ground((0.5, 1.5)) == 10.0
  expect grid.ground((0.75, 1.0)) == 30.0
  expect grid.ground((1.75, 1.75)) == 110.0
  expect grid.ground((-0.1, 1.0)) is none and grid.ground((1.0, 2.0)) is none
}

test "the ground is unknown as soon as it slopes toward a missing height" {
  grid = strip(10.0, [80.0, missing])
  expect grid.ground((each(0.25, 0.5, 0.5 + 1e-15), 0.5)) is some(height)
    and height.is_near(80.0, 1e-9)
  expect grid.ground((each(0.501, 1.01), 0.5)) is none
}

test "ground between equal heights is exactly that high" (x: u16, y: u16) {
  (height, hair) = (each(-11_000.0, -400.0, 8848.5), each(0.0, 1e-10, 1e-8, 0.1))
  point = (F64(x % 4) / 2.0 + hair, F64(y) / 32_768.0)
  expect grid_by(2, 2, 10.0, (_, _) => height).ground(point) == height
}
