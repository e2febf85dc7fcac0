import ./fixtures { at }
import ./grid { Spot }

const header = "ncols 2\nnrows 2\nxllcorner 100\nyllcorner 200\ncellsize 10\n"

fn parse(text: Str) -> Grid {
  var parser = Parser.new()
  for line in text.lines() { parser.add_line(line) }
  parser.finish()
}

fn refusal(text: Str) -> Text {
  _ = parse(text) catch e { return e.message }
  "accepted"
}

// In the file's order.
fn heights(grid: Grid) -> List<F64?> {
  [(0, 1), (1, 1), (0, 0), (1, 0)].map(((column, row)) => grid.height(Cell { column, row }))
}

test "heights run from the north-west, however the lines are broken" {
  grid = parse(header + each("1 2.5\n-3 4e2\n", "\n 1\t2.5 -3\r\n400", "1 2.5 -3 400\n\n"))
  expect heights(grid) == [1.0, 2.5, -3.0, 400.0]
  expect grid.spot(at(110.0, 200.0)) == Spot { x: 1024, y: 0 }
}

test "the header may give the first cell's center, in any case and order" {
  grid = parse("CELLSIZE 10\nNROWS 1\nNCOLS 1\nXLLCENTER 105\nYllCenter 205\n7\n")
  expect grid.spot(at(100.0, 200.0)) == Spot { x: 0, y: 0 }
}

test "every usual mark for a missing height is understood" {
  (declared, used) = each(
    ("", "-9999"),
    ("", "NaN"),
    ("NODATA_value 0\n", "0.0"),
    ("NODATA_value nan\n", "-nan"),
    ("NODATA_value -32768\n", "-32768"),
    ("NODATA_value -32768\n", "-9999"),
    ("NODATA_value -3.4028235e+38\n", "-3.40282346638528859812e+38"),
    ("NODATA_value -1.7976931348623157e+308\n", "-1.7976931348623157e+308"),
  )
  expect heights(parse("{header}{declared}{used} 2\n3 {used}\n")) == [none, 2.0, 3.0, none]
}

test "a mark that the header doesn't declare isn't taken for a pit" {
  expect refusal(header + "1 2\n-32768 4\n")
    == `line 7: "-32768" isn't a height on Earth, in meters, and isn't the NODATA_value`
}

test "damaged heights are refused" {
  expect refusal(header + "1 2\n3\n") == "expected 2 by 2 heights, but found 3"
  expect refusal(header + "1 2\n3 4 5\n") == "expected 2 by 2 heights, but found 5"
  expect refusal(header + "1 2\n3 4,5\n") == `line 7: "4,5" isn't a number`
  expect refusal(header + "1 2\nncols 4\n") == `line 7: "ncols" isn't a number`
}

type Side = Int where 1 <= it <= 6
type Meters = Int where -11_000 <= it <= 9000

fn file_of(columns: Int, rows: Int, words: [Text]) -> Text {
  "ncols {columns}\nnrows {rows}\nxllcorner -700\nyllcorner 5000\ncellsize 30\n"
    + words.chunks(columns).map(row => row.join(" ")).join("\n")
}

test "a grid of any shape is read back, but not with a height too few or too many" (
  columns: Side,
  rows: Side,
  heights: [Meters?; 37],
) {
  words = heights[..].map(height => "{height else -9999}")
  count = columns * rows
  grid = parse(file_of(columns, rows, words[..count]))
  for i, height in heights[..count] {
    center = at(-685.0 + 30.0 * F64(i % columns), 4985.0 + 30.0 * F64(rows - i / columns))
    expect grid.height(grid.spot(center).cell())
      == if height is some(known) and known != -9999 { some(F64(known)) } else { none }
  }

  for found in [count - 1, count + 1] {
    expect refusal(file_of(columns, rows, words[..found]))
      == "expected {columns} by {rows} heights, but found {found}"
  }
}

test "heights run from -11,000 to 9,000 m" {
  expect heights(parse(header + "-11000 9000 0 0")) == [-11_000.0, 9000.0, 0.0, 0.0]
  word = each("-11000.01", "9000.01", "inf", "-inf")
  expect refusal(header + "1 2 3 {word}").starts_with("line 6: \"{word}\" isn't a height on Earth")
}

test "a damaged header is refused" {
  (good, bad, message) = each(
    ("ncols 2\n", "", "the header has no ncols"),
    ("ncols 2", "ncols 0", "ncols has to be a count of 1 or more"),
    ("nrows 2", "nrows 2.5", "nrows has to be a count of 1 or more"),
    ("nrows 2", "nrows two", `line 2: "two" isn't a number`),
    ("nrows 2", "ncols 2", "line 2: ncols is given twice"),
    ("nrows 2", "rows 2", `line 2: "rows" isn't part of a grid's header`),
    ("ncols 2", "name,x,y", "line 1: expected the header of an Esri ASCII grid, such as ncols 300"),
    ("cellsize 10", "cellsize -10", "cellsize is out of range"),
    ("cellsize 10", "cellsize nan", "cellsize is out of range"),
    ("cellsize 10", "dx 10", "line 5: the cells have to be square, with one cellsize"),
    ("cellsize 10", "cellsize 10\nxllcenter 5", "the header has both xllcorner and xllcenter"),
    ("xllcorner 100", "xllcorner 1e20", "the grid's corner is out of range"),
  )
  expect refusal(header.replace(good, bad) + "1 2\n3 4\n") == message
}

test "a header can't claim memory that the file doesn't fill" {
  expect refusal(header.replace(" 2\n", " 10000000000\n") + "1")
    == "expected 10000000000 by 10000000000 heights, but found 1"
}

test "a grid in degrees is refused" {
  expect refusal("ncols 1\nnrows 1\nxllcorner -121.5\nyllcorner 46\ncellsize 0.000277\n900\n")
    == "the grid seems to be in degrees. Reproject it to meters, as in UTM"
}
