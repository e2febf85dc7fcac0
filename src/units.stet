// The quantities that the files hold, and their ranges.

// No map of the Earth has a coordinate beyond 100,000 km.
pub const max_coordinate_meters = 100_000_000.0

// Positions are whole millimeters, so that the edge of the range is exact.
pub type Coordinate = Int where -100_000_000_000 <= it <= 100_000_000_000

// A place on the map. x grows to the east, and y to the north.
pub data Position { x: Coordinate, y: Coordinate }

pub fn coordinate(meters: F64) -> Coordinate? {
  Coordinate.of(try (meters * 1000.0).round().to_int())
}

pub fn meters(millimeters: Int) -> F64 { F64(millimeters) / 1000.0 }

// From the deepest trench to the highest mountain. A number outside this is most likely a mark for
// missing data, and taking it for a pit would let sight lines through.
pub fn is_height_on_earth(height: F64) -> Bool { -11_000.0 <= height <= 9000.0 }

// What GIS tools write for a height that they don't have, in a grid or in a list.
pub const usual_no_data = -9999.0

// In meters, on the map.
pub fn distance(from: Position, to: Position) -> F64 {
  meters(to.x - from.x).hypot(meters(to.y - from.y))
}

// In square millimeters. It's exact, so it can say which of two places is nearer, or that they tie.
pub fn squared_distance(from: Position, to: Position) -> i128 {
  (east, north) = (i128(to.x - from.x), i128(to.y - from.y))
  east * east + north * north
}

expect coordinate(-12.3456) == -12_346
expect coordinate(max_coordinate_meters) == 100_000_000_000
expect coordinate(max_coordinate_meters + 1.0) is none
expect coordinate(F64.nan()) is none
expect is_height_on_earth(8849.0) and not is_height_on_earth(-32_768.0)
