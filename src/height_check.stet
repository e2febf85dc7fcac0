// Finds listed heights that are far from the grid's, as they are if one of the two is in feet.
import ./atlas { Atlas }
import ./grid { Grid }
import ./places { Summit }

pub const limit_meters = 300

// `worst` is a position among the summits. If several tie, it's the first.
pub data Suspects { count: Size, worst: Size }

// Returns none if no summit's height is off by more than the limit.
pub fn suspects(atlas: Atlas) -> Suspects? {
  errors = atlas.summits.map(summit => millimeters_off(atlas.grid, summit))
  count = errors.count(error => error is some(known) and known > limit_meters * 1000)
  if count == 0 { return none }
  Suspects { count, worst: errors.find_max_by(error => error else 0) else panic("there are some") }
}

// Returns none unless the height is listed and the ground is known. It's in whole millimeters, so
// that how the grid rounds a height such as 400.3 can't pass the limit or break a tie.
fn millimeters_off(grid: Grid, summit: Summit) -> Int? {
  meters = (try summit.height) - (try grid.ground(grid.spot(summit.position).in_cells()))
  (meters.abs() * 1000.0).round().to_int() else panic("a height is finite")
}
