// Reads an Esri ASCII grid (.asc): a few lines such as `ncols 300`, and then the heights, row by
// row from the north.
import ./grid { Cell, CellSize, Extent, Grid }
import ./units { Coordinate, Position, usual_no_data }

pub data BadGrid { message: Text }

type Key = ncols | nrows | xllcorner | yllcorner | xllcenter | yllcenter | cellsize | nodata_value

// Takes a file a line at a time, so that a large one's text is never all in memory.
pub type Parser { line_number: Size = 0, header: Map<Key, F64> = Map(), heights: List<F32> = [] }
  claim every height in @heights { height.is_nan() or -11_000.0 <= height <= 9000.0 }

pub fn Parser.new() -> Parser { Parser {} }

pub fn Parser.add_line(edit self, line: [u8]) {
  @line_number += 1
  first = line.words().first() else return
  if @heights.is_empty() and number(first) is none { return @add_header_line(line) }

  no_data = @header.get(:nodata_value) else usual_no_data
  for word in line.words() {
    value = number(word) else fail @bad_line("{quoted(word)} isn't a number")
    if is_missing(value, no_data) {
      @heights.push(F32.nan())
    } else if units.is_height_on_earth(value) {
      @heights.push(F32(value))
    } else {
      fail @bad_line(
        "{quoted(word)} isn't a height on Earth, in meters, and isn't the NODATA_value"
      )
    }
  }
}

fn Parser.add_header_line(edit self, line: [u8]) {
  [name, word] = line.words().list()
    else fail @bad_line("expected the header of an Esri ASCII grid, such as ncols 300")
  key_name = name.utf8_lossy().lower_ascii()
  if key_name is "dx" | "dy" {
    fail @bad_line("the cells have to be square, with one cellsize")
  }

  key = Key.from_name(key_name) else fail @bad_line("{quoted(name)} isn't part of a grid's header")
  if @header.has(key) { fail @bad_line("{key.name} is given twice") }
  @header[key] = number(word) else fail @bad_line("{quoted(word)} isn't a number")
}

pub fn Parser.finish(take self) -> Grid {
  // A grid that's accepted has the header's shape, and no impossible height.
  claim if succeeds {
    (old @header).get(:ncols) == F64(result.columns)
      and (old @header).get(:nrows) == F64(result.rows)
      and (old @heights).size == result.columns * result.rows
  }

  claim if succeeds {
    every cell: Cell {
      if result.height(cell) is some(height) { -11_000.0 <= height <= 9000.0 }
    }
  }

  columns = @extent(:ncols)
  rows = @extent(:nrows)
  size = @required(:cellsize)
  west = @edge(:xllcorner, :xllcenter, size)
  south = @edge(:yllcorner, :yllcenter, size)
  if looks_like_degrees(size, west, south) {
    fail BadGrid { message: "the grid seems to be in degrees. Reproject it to meters, as in UTM" }
  }

  cell_size = CellSize.of(size) else fail BadGrid { message: "cellsize is out of range" }
  if columns.checked_mul(rows) != @heights.size {
    fail BadGrid { message: "expected {columns} by {rows} heights, but found {@heights.size}" }
  }

  Grid.new(columns, rows, cell_size, Position { x: west, y: south }, take @heights)
}

fn Parser.required(self, key: Key) -> F64 {
  @header.get(key) else fail BadGrid { message: "the header has no {key.name}" }
}

fn Parser.extent(self, key: Key) -> Extent {
  value = @required(key)
  if value.to_int() is some(count) and F64(count) == value and Extent.of(count) is some(extent) {
    return extent
  }

  fail BadGrid { message: "{key.name} has to be a count of 1 or more" }
}

// The header gives either the corner of the south-west cell or its center.
fn Parser.edge(self, corner: Key, center: Key, cell_size: F64) -> Coordinate {
  if @header.has(corner) and @header.has(center) {
    fail BadGrid { message: "the header has both {corner.name} and {center.name}" }
  }

  edge = if @header.get(center) is some(middle) {
    middle - cell_size / 2.0
  } else {
    @required(corner)
  }

  units.coordinate(edge) else fail BadGrid { message: "the grid's corner is out of range" }
}

fn Parser.bad_line(self, problem: Str) -> BadGrid {
  BadGrid { message: "line {@line_number}: {problem}" }
}

// The format doesn't say what its units are, and degrees that were taken for meters would give
// wrong answers that look right.
fn looks_like_degrees(cell_size: F64, west: Coordinate, south: Coordinate) -> Bool {
  0.0 < cell_size < 0.1 and units.meters(west).abs() <= 361.0 and units.meters(south).abs() <= 91.0
}

// The usual mark counts even if the header names another, since files that were merged can have
// both. A header and its cells may print the same 32-bit float with different numbers of digits.
fn is_missing(value: F64, no_data: F64) -> Bool {
  value.is_nan() or value == usual_no_data or F32(value) == F32(no_data)
}

fn number(word: [u8]) -> F64? { word.to_float() else word.to_inf_or_nan() }

fn quoted(word: [u8]) -> Text { "\"{word.first_items(40).utf8_lossy()}\"" }
