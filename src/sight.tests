import ./fixtures { at, grid_by, missing, strip }
import ./units { Position }

fn line(grid: Grid, from: Position, to: Position, eye: EyeHeight, listed: F64? = none) -> Line {
  summit = Summit { name: "Tor", position: to, height: listed }
  Line.new(grid, Viewpoint { name: "Bench", position: from }, summit, eye)
}

// Looks from the middle of the first cell of a row of 10 m cells to the middle of the last.
fn look_along(heights: [F64], eye: EyeHeight = 2.0, listed: F64? = none) -> Verdict {
  grid = strip(10.0, heights)
  line(grid, at(5.0, 5.0), at(F64(heights.size) * 10.0 - 5.0, 5.0), eye, listed).verdict(grid)
}

test "a ridge hides a summit until the eye is high enough" {
  heights = [0.0, 0.0, 30.0, 0.0, 50.0]
  expect look_along(heights) is :hidden(ridge)
    and ridge.along == 0.5
    and ridge.ground == 30.0
    and ridge.rise.is_near(4.0, 0.001)
  expect look_along(heights, eye: 9.9) is :hidden(_)
  expect look_along(heights, eye: 10.1) is :visible
}

test "the ridge that's reported is the one that stands highest above the line" {
  expect look_along([0.0, 5.0, 0.0, 9.0, 0.0, 0.0]) is :hidden(ridge) and ridge.ground == 9.0
}

// An eye at 2 m has its horizon at 5.05 km, and a top at 100 m has one at 35.70 km.
test "a summit sinks below the sea's horizon at 40.75 km" {
  grid = grid_by(50, 1, 1000.0, (_, _) => 0.0)
  expect line(grid, at(500.0, 500.0), at(41_200.0, 500.0), 2.0, 100.0).verdict(grid) is :visible
  expect line(grid, at(500.0, 500.0), at(41_300.0, 500.0), 2.0, 100.0).verdict(grid) is :hidden(_)
}

test "a thin diagonal ridge can't be seen through" {
  grid = grid_by(6, 6, 10.0, (column, row) => if column == row { 20.0 } else { 0.0 })
  expect line(grid, at(5.0, 55.0), at(55.0, 5.0), 2.0, 2.0).verdict(grid) is :hidden(ridge)
    and ridge.ground.is_near(10.0, 0.001)
}

test "the summit's height is the higher of the list's and the grid's" {
  heights = [0.0, 0.0, 30.0, 0.0, 50.0]
  expect look_along(heights, listed: 59.0) is :visible
  expect look_along(heights, eye: 11.0, listed: 1.0) is :visible
}

test "a summit that's listed a little behind its top isn't hidden by itself" {
  grid = strip(10.0, [0.0, 0.0, 0.0, 50.0, 0.0])
  expect line(grid, at(5.0, 5.0), at(39.0, 5.0), 2.0).verdict(grid) is :visible
  expect line(grid, at(5.0, 5.0), at(46.0, 5.0), 2.0).verdict(grid) is :hidden(_)
}

test "a summit can be seen from its own top" {
  expect look_along([70.0], eye: each(0.0, 2.0)) is :visible
}

test "a missing height makes a clear line unknown" {
  expect look_along([0.0, missing, 0.0, 0.0, 50.0]) == :unknown(:on_the_way(0.25))
  expect look_along([missing, 0.0, 50.0]) == :unknown(:at_viewpoint)
  expect look_along([0.0, 0.0, missing], listed: each(none, some(50.0))) == :unknown(:at_summit)
}

test "known ground hides a summit whatever is missing, if both ends' heights are known" {
  expect look_along([0.0, missing, 90.0, 0.0, 50.0]) is :hidden(_)
  expect look_along([0.0, 90.0, 0.0, missing], listed: 50.0) is :hidden(_)
  expect look_along([0.0, 90.0, 0.0, missing]) == :unknown(:at_summit)
}

test "a summit far off the grid is unknown, without a walk all the way there" {
  grid = strip(0.01, [0.0, 0.0])
  far = line(grid, at(0.005, 0.005), at(99_000_000.0, 99_000_000.0), 10_000.0, 9000.0)
  expect far.verdict(grid) == :unknown(:at_summit) and far.samples(grid).size < 10
}
