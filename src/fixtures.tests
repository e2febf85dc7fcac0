// Small maps for the tests.
import random
import ./ascii_grid
import ./atlas { Atlas }
import ./directions { Arc }
import ./grid { CellSize, Extent, Grid }
import ./panorama { Panorama }
import ./places { Summit, Viewpoint }
import ./survey { Settings }
import ./units { Position }

pub const missing = F64.nan()

// A position in meters.
pub fn at(x: F64, y: F64) -> Position {
  Position {
    x: units.coordinate(x) else panic("x is in range"),
    y: units.coordinate(y) else panic("y is in range"),
  }
}

// A grid whose south-west corner is at (0, 0). `height` is given a column and a row.
pub fn grid_by(
  columns: Extent,
  rows: Extent,
  cell_size: CellSize,
  height: fn(Int, Int) -> F64,
) -> Grid {
  heights = List.filled_by(columns * rows, i => F32(height(i % columns, rows - 1 - i / columns)))
  Grid.new(columns, rows, cell_size, at(0.0, 0.0), heights)
}

// A grid of one row.
pub fn strip(cell_size: CellSize, heights: [F64]) -> Grid {
  grid_by(heights.size, 1, cell_size, (column, _) => heights[column])
}

pub fn summit_at(name: Str, x: F64, y: F64, height: F64? = none) -> Summit {
  Summit { name, position: at(x, y), height }
}

pub fn viewpoint_at(name: Str, x: F64, y: F64) -> Viewpoint {
  Viewpoint { name, position: at(x, y) }
}

// A map whose summits' file has a height column.
pub fn atlas_of(grid: Grid, summits: [Summit], viewpoints: [Viewpoint]) -> Atlas {
  Atlas { grid, summits, viewpoints, has_height_column: true }
}

// A plain at 100 m that's 2.1 km square. Bench is in the middle, with a wall to its east and a
// hole in the grid to its west. Cairn is beyond the wall.
pub fn valley() -> Atlas {
  atlas_of(
    grid_by(21, 21, 100.0, (column, row) => match (column, row) {
      (14, 8..=12) => 300.0
      (6, 10) => missing
      else => 100.0
    }),
    [
      summit_at("Right Horn", 1250.0, 1950.0, 420.0),
      summit_at("Shy Tor", 1950.0, 1050.0, 350.0),
      summit_at("Left Horn", 850.0, 1950.0, 400.0),
      summit_at("Misty Fell", 150.0, 1050.0, 250.0),
      summit_at("Far Pike", 1050.0, -9000.0),
      summit_at("Mönch", 1050.0, 500_000.0, 4110.0),
    ],
    [
      viewpoint_at("Bench", 1050.0, 1050.0),
      viewpoint_at("Cairn", 1750.0, 1050.0),
      viewpoint_at("Car park", -500.0, 50.0),
    ],
  )
}

// A row of five 1,000 m cells, with a 300 m hill in the fourth. Each summit has a name, an x and a
// listed height.
pub fn hillside(summits: [(Str, F64, F64?)]) -> Atlas {
  atlas_of(
    strip(1000.0, [0.0, 0.0, 0.0, 300.0, 100.0]),
    summits.map(((name, x, height)) => summit_at(name, x, 500.0, height)),
    [viewpoint_at("Bench", 500.0, 500.0), viewpoint_at("Bend", 2900.0, 500.0)],
  )
}

// Nine by nine cells of 1,000 m. Bench is in the middle, and Bog is in the one missing cell.
pub fn moor() -> Atlas {
  atlas_of(
    grid_by(9, 9, 1000.0, (column, row) => match (column, row) {
      (4, 8) => 1200.0
      (1, 7) => 600.0
      (6, 8) | (0, 4) => 500.0
      (8, 4) => 400.0
      (4, 6) | (6, 4) | (4, 1) => 300.0
      (1, 4) => missing
      else => 0.0
    }),
    [
      summit_at("Horn", 4500.0, 8500.0, 1200.0),
      summit_at("Knoll", 4500.0, 6500.0, 280.0),
      summit_at("Pike", 6500.0, 8500.0),
      summit_at("Shy", 8500.0, 4500.0, 400.0),
      summit_at("Nub", 4500.0, 900.0, 260.0),
      summit_at("Veil", 500.0, 4500.0, 500.0),
      summit_at(cow, 1500.0, 7500.0, 600.0),
      summit_at("Cairn", 4500.0, 4500.0, 2.0),
    ],
    [viewpoint_at("Bench", 4500.0, 4500.0), viewpoint_at("Bog", 1500.0, 4500.0)],
  )
}

// Eleven by eleven cells of 100 m. Bench is in the middle, with rises to its north, east and south.
pub fn hollow() -> Atlas {
  atlas_of(
    grid_by(11, 11, 100.0, (column, row) => match (column, row) {
      (5, 10) | (5, 1) => 100.0
      (10, 5) => 80.0
      (8, 5) => 70.0
      (6, 5) => 60.0
      (0, 5) => 50.0
      (5, 6) | (5, 4) => 40.0
      else => 0.0
    }),
    [
      summit_at("Horn", 550.0, 1050.0, 100.0),
      summit_at("Tor", 550.0, 650.0, 40.0),
      summit_at("Shy", 1050.0, 550.0, 80.0),
      summit_at("Nub", 550.0, 90.0, 90.0),
      summit_at("Pike", 50.0, 550.0, 50.0),
    ],
    [viewpoint_at("Bench", 550.0, 550.0)],
  )
}

const example_ground: [u8] = embed "../example/ground.asc"
const example_summits: [u8] = embed "../example/summits.csv"
const example_viewpoints: [u8] = embed "../example/viewpoints.csv"

// The map in example/.
pub fn example() -> Atlas {
  var parser = ascii_grid.Parser.new()
  for line in example_ground.utf8_lossy().lines() { parser.add_line(line) }
  atlas_of(
    parser.finish(),
    places.read_summits(example_summits.utf8_lossy()).summits,
    places.read_viewpoints(example_viewpoints.utf8_lossy()),
  )
}

// The example's map, from a viewpoint that's so many meters inside its west edge.
pub fn near_the_edge(meters: F64) -> Atlas {
  Atlas { ..example(), viewpoints: [viewpoint_at("Stile", 410_000.0 + meters, 5_157_700.0)] }
}

// A row of five 100 m cells, with a gap to the west of Bench and Tor to its east.
pub fn islet() -> Atlas {
  atlas_of(
    strip(100.0, [missing, 0.0, 0.0, 0.0, 50.0]),
    [summit_at("Tor", 450.0, 50.0, 50.0)],
    [viewpoint_at("Bench", 250.0, 50.0)],
  )
}

pub const cow = "Cow & Calf, West"

pub fn arc(text: Str) -> Arc { Arc.read(text) else panic("it's two bearings") }

// The first viewpoint's panorama.
pub fn panorama_of(atlas: Atlas, frame: Str, settings: Settings = Settings {}) -> Panorama {
  Panorama.new(atlas, 0, settings, survey.from_viewpoint(atlas, 0, settings), arc(frame))
    else panic("its ground is known")
}

// The moor with other summits, which often share a direction, a place or a height. Their names are
// such as "P7mmZ", so that none is a part of another.
pub fn crowded_moor(edit rng: random.Rng, count: Size) -> Atlas {
  spacing = if rng.chance(0.5) { 500 } else { 1 }
  summits = List.filled_by(
    count,
    i => summit_at(
      "P{i}{"m".repeat(rng.below(12))}Z",
      F64(rng.below(9000 / spacing) * spacing),
      F64(rng.below(9000 / spacing) * spacing),
      if rng.chance(0.2) { none } else { F64(rng.below(15) * 100) },
    ),
  )

  Atlas { ..moor(), summits }
}

pub fn random_frame(edit rng: random.Rng) -> Text {
  (left, width) = (rng.below(24) * 15, if rng.chance(0.3) { 0 } else { rng.below(24) * 15 })
  "{left} {(left + width) % 360}"
}
