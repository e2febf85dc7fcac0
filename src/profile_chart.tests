import random
import ./fixtures { grid_by, missing, strip, summit_at, viewpoint_at }
import ./model { Scene }

// Draws the line from the middle of a strip's first cell to the middle of its last.
fn picture(grid: Grid, size: (Int, Int) = (41, 11), listed: F64? = none) -> Frame {
  half = grid.cell_size / 2.0
  summit = summit_at("Tor", F64(grid.columns) * grid.cell_size - half, half, listed)
  line = Line.new(grid, viewpoint_at("Bench", half, half), summit, 2.0, near: 0.0)
  var canvas = Frame.new(size)
  draw(edit canvas, grid, line, line.verdict(grid))
  canvas
}

fn text_in(canvas: Frame, style: Style) -> Text {
  canvas.runs().flat_map(row => row.filter(run => run.style == style).map(run => run.text)).join("")
}

test "a ridge is drawn with the line running through it" {
  expect picture(strip(500.0, [100.0, 100.0, 500.0, 100.0, 400.0])).text().lines() == [
    "                         ▼",
    "         │              ▃▇",
    "   400 m ┤             ▄██▄            ▲",
    "         │            ▄████▄      ⣀⡠⠤⠒⠊⠉",
    "         │           ▄██████▄⣀⠤⠔⠒⠉   ▂██",
    "         │          ▄██⣀⡠⠤⠒⠊⠉▄      ▄███",
    "   200 m ┤        ⣀▅⠔⠒⠉███████▅   ▁▇████",
    "         │  ⣀⡠⠤⠒⠊⠉▅████████████▅ ▃██████",
    "         │●▅▅▅▅▅▅▅██████████████▅███████",
    "         └┬──────────────┬─────────────┬",
    "        0 km           1 km          2 km",
  ]
}

test "a clear line has no ridge and no gap" {
  canvas = picture(strip(500.0, [100.0, 50.0, 150.0, 100.0, 400.0]))
  expect text_in(canvas, ridge_style).is_empty() and text_in(canvas, gap_style).is_empty()
}

test "one cell in 2,000 shows, whether it's a ridge or a gap" {
  place = each(3, 777, 1995)
  ridge = picture(grid_by(2000, 1, 1.0, (column, _) => if column == place { 90.0 } else { 0.0 }))
  expect text_in(ridge, ridge_style).contains("▼") and text_in(ridge, ridge_style).contains("█")
  gap = picture(grid_by(2000, 1, 1.0, (column, _) => if column == place { missing } else { 0.0 }))
  expect text_in(gap, gap_style).contains("░")
}

test "a gap shows even if it shares a column with the highest ground" {
  slope = grid_by(2000, 1, 1.0, (column, _) => if column == 1995 { missing } else { F64(column) })
  expect text_in(picture(slope), gap_style).contains("░")
}

test "a level sea is drawn as a hump" {
  canvas = picture(grid_by(101, 1, 1000.0, (_, _) => 0.0), listed: 10.0)
  expect canvas.text().lines()[0].find_bytes("▼") is some(column) and 24 <= column <= 25
}

test "any ground can be drawn at any size" (
  heights: List<i8?>,
  columns: u8,
  rows: u8,
  is_listed: Bool,
) {
  grid =
    strip(30.0, (heights + [0]).map(height => height.map(known => F64(known) * 70.0) else missing))
  _ = picture(grid, (Int(columns), Int(rows)), if is_listed { 9000.0 } else { none })
}

test "each distance under a profile is whole, and apart from the next" {
  (columns, step) = (each(19, 40, 76, 77, 100), each(1.0, 10.0, 1000.0, 10_000.0, 100_000.0))
  for steps in 1..=200 {
    axis =
      picture(strip(F64(steps) * step, [0.0, 0.0]), (columns, 5)).text().lines()[4].words().list()
    expect axis.size >= 2
    for label in axis.chunks(2) {
      expect label is [number, "km"] and number.to_float() is not none
    }
  }
}

// One character of a picture. The plot's columns count from its left, and rows from its bottom.
data Mark { column: Int, row: Int, shape: Char, style: Style }

// A picture as its reader sees it. `scale` has the row and the height of each label at the left.
data Reading { columns: Int, marks: List<Mark>, scale: List<(Int, F64)> }

fn read_picture(canvas: Frame) -> Reading {
  var marks = List<Mark>(), scale = List<(Int, F64)>()
  for from_top, runs in canvas.runs()[..canvas.rows - 2] {
    row = canvas.rows - 3 - from_top
    var column = -10
    for run in runs {
      for shape in run.text.chars {
        if column >= 0 and shape != ' ' {
          marks.push(Mark { column, row, shape, style: run.style })
        }

        column += 1
      }
    }

    (label, some(_)) = runs.map(run => run.text).join("").cut_text(" m ┤") else continue
    scale.push((row, label.trim().replace(",", "").to_float() else panic("it's a height")))
  }

  Reading { columns: canvas.columns - 11, marks, scale }
}

fn Reading.all_of(self, shape: Char) -> List<Mark> { @marks.filter(mark => mark.shape == shape) }

// The top of a column's ground, unless an end of the line is drawn over it.
fn Reading.surface(self, column: Int) -> Mark? {
  marks = @marks.filter(mark => mark.column == column)
  top = try marks.filter(mark => mark.shape is '▁'..='█').max_by(mark => mark.row)
  if marks.any(mark => mark.shape is '●' | '▲' and mark.row >= top.row) { none } else { top }
}

// Whether the labels allow this row to hold a height from `low` to `high`.
fn Reading.can_hold(self, row: Int, low: F64, high: F64) -> Bool {
  @scale.all(((labeled, height)) => {
    (row <= labeled or high >= height) and (row >= labeled or low <= height)
  })
}

fn Reading.is_in(self, column: Int, along: F64) -> Bool {
  F64(column) <= along * F64(@columns) <= F64(column + 1)
}

// The model's ground, lifted by the height of the sea above a straight line between its ends.
fn lifted_ground(scene: Scene, share: F64) -> F64? {
  ground = try scene.ground(scene.point(share))
  if scene.length() == 0.0 { ground } else { ground - scene.chord(0.0, 0.0, share) }
}

fn check_verdict_is_drawn(scene: Scene, verdict: Verdict, seen: Reading) {
  has_red = seen.marks.any(mark => mark.style == ridge_style)
  gaps = seen.all_of('░').map(mark => mark.column)
  match verdict {
    :visible(_) => expect not has_red and gaps.is_empty()
    :hidden(ridge) => {
      expect seen.all_of('▼').size == 1
      expect seen.marks.all(mark => {
        mark.style != ridge_style
          or F64(mark.column + 1) / F64(seen.columns) * scene.length() > scene.near - 0.001
      })

      arrow = seen.all_of('▼')[0]
      expect seen.is_in(arrow.column, ridge.along)
      top = seen.surface(arrow.column) else return
      expect top.style == ridge_style and top.row == arrow.row - 1
      height = lifted_ground(scene, ridge.along) else panic("a ridge is known ground")
      expect seen.can_hold(top.row, height - 1.0, F64.infinity())
    }
    :unknown(doubt) => {
      along = match doubt {
        :at_viewpoint => 0.0
        :at_summit => 1.0
        :on_the_way(share) => share
      }

      expect not has_red and gaps.any(column => seen.is_in(column, along))
    }
  }
}

// Ground that's known isn't shaded, except beside the gap that the verdict names.
fn check_only_gaps_are_shaded(scene: Scene, verdict: Verdict, seen: Reading) {
  var gaps =
    scene.shares(seen.columns * 16).filter(share => scene.ground(scene.point(share)) is none)
  if verdict is :unknown(:on_the_way(along)) { gaps.push(along) }
  for column in Set.of(seen.all_of('░').map(mark => mark.column)) {
    expect gaps.any(share => seen.is_in(column, share))
  }
}

fn check_end_is_drawn(seen: Reading, shape: Char, column: Int, height: F64?) {
  marks = seen.all_of(shape)
  expect marks.size == if height is none { 0 } else { 1 }
  known = height else return
  expect marks[0].column == column and seen.can_hold(marks[0].row, known - 0.001, known + 0.001)
}

// A column is at least as high as the ground at its middle, and no higher than all that it spans.
fn check_ground_is_drawn(scene: Scene, seen: Reading) {
  shares = scene.shares(seen.columns * 16)
  for column in 0..seen.columns {
    middle = lifted_ground(scene, (F64(column) + 0.5) / F64(seen.columns)) else {
      // A ridge and its arrow may fill the column.
      expect seen.marks.any(mark => mark.column == column and mark.shape is '░' | '▼')
      continue
    }

    top = seen.surface(column) else {
      expect column == 0 or column == seen.columns - 1
      continue
    }

    spanned = shares.filter(share => seen.is_in(column, share))
    highest = spanned.filter_map(share => lifted_ground(scene, share)).max_by(height => height)
    expect seen.can_hold(top.row, middle - 1.0, (highest else middle) + 1.0)
  }
}

fn checked_picture(scene: Scene, size: (Int, Int)) -> Verdict {
  grid = scene.grid()
  line = scene.line(grid)
  verdict = line.verdict(grid)
  var canvas = Frame.new(size)
  draw(edit canvas, grid, line, verdict)
  seen = read_picture(canvas)
  check_verdict_is_drawn(scene, verdict, seen)
  check_only_gaps_are_shaded(scene, verdict, seen)
  check_end_is_drawn(seen, '●', 0, scene.eye())
  check_end_is_drawn(seen, '▲', seen.columns - 1, scene.top())
  check_ground_is_drawn(scene, seen)
  verdict
}

test "a profile shows its verdict, its two ends and the model's ground" {
  set_time_limit(120s)
  var rng = random.new(1), verdicts = List<Verdict>()
  for _ in 0..4000 {
    size = (rng.between(19, 80), rng.between(5, 24))
    verdicts.push(checked_picture(model.random_scene(edit rng), size))
  }

  expect verdicts.count(verdict => verdict is :visible(_)) > 500
  expect verdicts.count(verdict => verdict is :hidden(_)) > 500
  expect verdicts.count(verdict => verdict is :unknown(:on_the_way(_))) > 50
}

test "a profile draws all of its ground at any near distance, and doesn't mark what's nearer" {
  set_time_limit(120s)
  var rng = random.new(2), uncovered = 0
  for _ in 0..2000 {
    size = (rng.between(19, 80), rng.between(5, 24))
    verdict = checked_picture(model.random_near_scene(edit rng), size)
    if verdict is :visible(rises) and rises.near_ground is not none { uncovered += 1 }
  }

  expect uncovered > 50
}

test "the arrow isn't buried in higher ground, and doesn't cover an end of the line" {
  (bumps, top) = each(
    ([(1510, 800.0), (1740, 880.0)], 1000.0),
    ([(1760, 940.0), (1761, 940.0)], 1000.0),
    ([(0, -200.0), (200, -60.0)], -1000.0),
  )
  var heights = List.filled(2000, min(top, 0.0))
  for (column, height) in bumps { heights[column] = height }
  scene = Scene {
    columns: 2000,
    rows: 1,
    cell_size: 2.0,
    heights,
    from: (0.5, 0.5),
    to: (1999.5, 0.5),
    eye_height: 100.0 - top / 10.0,
    listed: top,
  }

  expect checked_picture(scene, (19, 24)) is :hidden(_)
}
