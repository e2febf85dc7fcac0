// Reads the lists of summits and viewpoints, which are CSV files.
import csv
import unicode
import ./units { Position }

pub data Viewpoint { name: Text, position: Position }

// `height` is in meters, and is none if the list leaves it to the grid.
pub data Summit { name: Text, position: Position, height: F64? = none }

pub data SummitList { summits: List<Summit>, has_height_column: Bool }

pub data BadList { message: Text }

data PlaceRow { name: Text, x: F64, y: F64 }
PlaceRow is csv.Csv

data HeightRow { height: F64? }
HeightRow is csv.Csv

const place_columns = ["name", "x", "y"]
const row_options = csv.RecordOptions { allow_missing: ["height"], trim_cells: true }

pub fn read_viewpoints(text: Str) -> List<Viewpoint> {
  (viewpoints, _) = read_rows(text, [], reader => {
    (name, position) = read_place(reader)
    Viewpoint { name, position }
  })

  viewpoints
}

pub fn read_summits(text: Str) -> SummitList {
  (summits, columns) = read_rows(text, ["height"], reader => {
    (name, position) = read_place(reader)
    Summit { name, position, height: read_height(reader) }
  })

  SummitList { summits, has_height_column: columns.has("height") }
}

// Returns the rows, and the names that the columns were read by.
fn read_rows<T: Owned>(
  text: Str,
  optional_columns: [Str],
  read_row: fn(csv.Reader) -> T fails BadList | csv.RecordError,
) -> (List<T>, List<Text>) {
  {
    separator = csv.guess_separator(text)
    var header = csv.reader(text, separator)
    _ = header.next()
    renamed = rename_headings(text, separator, header, place_columns + optional_columns)
    var reader = csv.named_reader(renamed, separator)
    for column in place_columns {
      if not reader.names.any(name => name == column) {
        fail BadList { message: "the first line has no column called {column}" }
      }
    }

    var rows = List<T>()
    while reader.next() {
      row = read_row(reader) catch csv.RecordError(problem) { fail bad_cell(problem, header.row) }
      rows.push(row)
    }

    (rows, reader.names)
  } catch e {
    match e {
      BadList(problem) => fail problem
      csv.ParseError(problem) => fail BadList { message: "{problem}" }
    }
  }
}

// A reader refuses any two columns with one name, so those that aren't `wanted` are numbered. They
// keep their words, since a line break in one counts toward the line numbers.
fn rename_headings(text: Str, separator: csv.Separator, header: csv.Reader, wanted: [Str]) -> Text {
  var changes = List<csv.Change>()
  for column, heading in header.row {
    name = column_name(heading)
    renamed = if wanted.has(name) { name } else { "{column} {heading}" }
    changes.push(:set(header.row_number, column, renamed))
  }

  csv.with_changes(text, csv.Writer.for_programs(separator), changes) catch csv.MissingRow(_) {
    panic("the header was just read")
  }
}

fn column_name(heading: Str) -> Text {
  name = heading.trim().lower_ascii()
  match name {
    "easting" => "x"
    "northing" => "y"
    "elevation" | "ele" => "height"
    else => name
  }
}

fn read_place(reader: csv.Reader) -> (Text, Position) {
  row = reader.decode<PlaceRow>(row_options)
  name = unicode.trim(row.name)
  if name.is_empty() { fail bad_row(reader, "the name is blank") }
  x = units.coordinate(row.x) else fail bad_row(reader, "x is too large to be in meters")
  y = units.coordinate(row.y) else fail bad_row(reader, "y is too large to be in meters")
  (name, Position { x, y })
}

fn read_height(reader: csv.Reader) -> F64? {
  height = try reader.decode<HeightRow>(row_options).height
  if height == units.usual_no_data { return none }
  if not units.is_height_on_earth(height) {
    fail bad_row(reader, "{height} m isn't a height on Earth")
  }

  height
}

fn bad_row(reader: csv.Reader, problem: Str) -> BadList {
  BadList { message: "line {reader.line}: {problem}" }
}

// The library's advice about a number such as 1.500 between semicolons is meant for a programmer.
// Only its words tell that problem from the others.
fn bad_cell(problem: csv.RecordError, headings: [Text]) -> BadList {
  if not "{problem.message}".contains("thousands") { return BadList { message: "{problem}" } }

  name = problem.column
  heading = headings.first_where(written => column_name(written) == name)
    else panic("a column that's read has a heading")
  column = if heading.trim() == name { name } else { "{name} (headed {heading.trim()})" }
  BadList {
    message: "line {problem.line}: {column} has a point that could mark thousands. "
      + "If it's a decimal point, put commas between the columns",
  }
}
