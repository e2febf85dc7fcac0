import ./ascii_grid
import ./grid { Cell }

fn refusal(text: Str) -> Text {
  _ = read_summits(text) catch e { return e.message }
  "accepted"
}

test "a summit's height is optional" {
  expect read_summits("name,x,y,height\n\"Tor, Great\",1.5,-2,900.5\nKnoll,3,4,\n").summits == [
    Summit { name: "Tor, Great", position: Position { x: 1500, y: -2000 }, height: 900.5 },
    Summit { name: "Knoll", position: Position { x: 3000, y: 4000 } },
  ]
  expect read_summits("name,x,y\nKnoll,3,4\n").summits[0].height is none
}

test "a spreadsheet's headings, separator and extra columns are understood" {
  text = "\u{feff}ID;Northing; Easting ;NAME;Ele\r\n7;4;3; Mönch ;4110\r\n"
  expect read_summits(text).summits
    == [Summit { name: "Mönch", position: Position { x: 3000, y: 4000 }, height: 4110.0 }]
}

test "a viewpoint's height column is ignored" {
  expect read_viewpoints("name,x,y,height\nBench,1,2,high\n")
    == [Viewpoint { name: "Bench", position: Position { x: 1000, y: 2000 } }]
}

test "a viewpoint may have both an elevation and a height, as a tower does" {
  expect read_viewpoints("name,x,y,ele,height\nTower,1,2,870,25\n")
    == [Viewpoint { name: "Tower", position: Position { x: 1000, y: 2000 } }]
}

// Puts each extra column into a list's heading and rows, at a position that it chooses.
fn with_columns(rows: [[Str]], extras: [(u8, u8)], headings: [Str]) -> Text {
  var table_rows = rows.map(row => copy row)
  for (position, heading) in extras {
    for i, edit row in table_rows {
      row.insert(
        position % (row.size + 1),
        if i == 0 { headings[heading % headings.size] } else { "7" },
      )
    }
  }

  table_rows.map(row => row.join(",")).join("\n")
}

test "columns that aren't read make no difference" (extras: List<(u8, u8)>) {
  others: List<Str> = ["note", " Note", "", "1", "\"two\nlines\""]
  summits = with_columns([["name", "x", "y", "ele"], ["Tor", "1", "2", "3"]], extras, others)
  expect read_summits(summits) == read_summits("name,x,y,ele\nTor,1,2,3")
  viewpoints =
    with_columns([["name", "x", "y"], ["Bench", "1", "2"]], extras, others + ["ele", "height"])
  expect read_viewpoints(viewpoints) == read_viewpoints("name,x,y\nBench,1,2")

  // A mistake is still reported on its own line.
  damaged = with_columns([["name", "x", "y"], [" ", "1", "2"]], extras, others)
  expect refusal(damaged) == "line {damaged.lines().size}: the name is blank"
}

test "a list may be empty, but needs its headings" {
  expect read_summits("name,x,y\n").summits.is_empty()
  expect refusal("") == "the first line has no column called name"
  expect refusal("name,lat,lon\nTor,46,8\n") == "the first line has no column called x"
}

test "a bad row is refused with its line" {
  expect refusal("name,x,y\nTor,1,2\n ,1,2\n") == "line 3: the name is blank"
  expect refusal("name,x,y\nTor,1e9,2\n") == "line 2: x is too large to be in meters"
  expect refusal("name,x,y\nTor,1,-1e9\n") == "line 2: y is too large to be in meters"
  expect refusal("name,x,y,height\nTor,1,2,14505\n") == "line 2: 14505 m isn't a height on Earth"
  row = each("Tor,east,2,3", "Tor,1,,3", "Tor,1", "\"Tor,1,2,3", "Tor,nan,2,3", "Tor,1,2,nan")
  expect refusal("name,x,y,height\n{row}\n").contains("line 2")
}

test "a row is never read from the wrong columns" {
  expect refusal("name,x,y,height\n{each("Tor,1,2,1,234", "Tor,1,2")}\n")
    == "a row has a different number of cells than the header, on line 2"
  expect refusal("name,x,y,height,{each("easting", "ele")}\nTor,1,2,3,4\n")
    == "two columns have the same name, on line 1"
}

// The height that a grid of one cell reads from this word. It's none if the grid is refused.
fn height_in_a_grid(word: Str) -> F64? {
  var parser = ascii_grid.Parser.new()
  {
    for line in ["ncols 1", "nrows 1", "xllcorner 0", "yllcorner 0", "cellsize 1", word] {
      parser.add_line(line)
    }

    parser.finish().height(Cell { column: 0, row: 0 })
  } catch _ {
    none
  }
}

fn height_in_a_list(word: Str) -> F64? {
  read_summits("name,x,y,height\nTor,1,2,{word}\n").summits[0].height catch _ { none }
}

test "a number is a height in a list just when it's one in a grid" {
  ending = each("", ".0", ".5", "e0")
  for meters in -11_100..=9100 {
    word = "{meters}{ending}"
    expect height_in_a_list(word) == height_in_a_grid(word)
  }
}

// All the words that a refusal may have, apart from numbers and the file's own headings. Before
// adding one, ask whether it means anything to someone who only knows her file.
const plain_words = """
  a after an and any be between blank but by called cell cell's cells closed closing column columns
  commas contains could cr crlf decimal different double doubled earth empty end first followed has
  have headed header height if in infinity inside is isn't it it's large lf line m mark meters must
  name nan no number of on or point put quote quoted quotes row same text than that the there's
  thousands to too two unquoted whole x y
  """

test "whatever is wrong with a list, its refusal is in plain words" {
  separator = each(",", ";", "\t", "|")
  damage = each(
    "",
    "east",
    "914.400",
    "-1.500",
    "914,4",
    "1.234,5",
    "1.234.567",
    "1e999",
    "1e9",
    "nan",
    "inf",
    "\"",
    "1\"",
    "\"1\"2",
    "1\r2",
    "1\n2",
    "1;2",
    "x",
    "height",
  )
  var cells: List<List<Str>> = [["name", "x", "y", "height", "note"], ["Tor", "1", "2", "3", "4"]]
  cells[each(0..2)][each(0..5)] = damage
  message = refusal(cells.map(row => row.join(separator)).join("\n"))
  if message == "accepted" { return }
  for word in message.lower_ascii().words().map(word => word.trim_chars(ascii_set(".,:()"))) {
    expect plain_words.words().has(word) or word.to_float() is not none
  }
}

test "a point that could mark thousands is named by its line and column, and commas mend it" {
  (column, heading, called) = each(
    (1, "x", "x"),
    (2, "Northing", "y (headed Northing)"),
    (3, "height", "height"),
    (3, " Ele ", "height (headed Ele)"),
  )
  (number, good_rows) = (each("914.400", "1.000", " -12.345"), each(0, 2))
  var header: List<Str> = ["name", "x", "y", "height"], row: List<Str> = ["Tor", "1", "2", "3"]
  (header[column], row[column]) = (heading, number)
  text = "{header.join(";")}\n{"Knoll;1.5;2.25;1234.567\n".repeat(good_rows)}{row.join(";")}\n"
  expect refusal(text)
    == "line {good_rows + 2}: {called} has a point that could mark thousands. "
      + "If it's a decimal point, put commas between the columns"
  expect refusal(text.replace(";", ",")) == "accepted"
}
