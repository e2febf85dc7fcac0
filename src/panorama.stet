// Directions, and their order from left to right.
import ./units { Position }

// Millionths of a degree, clockwise from the grid's north.
pub const per_degree = 1_000_000
const full_circle = 360 * per_degree
pub type Bearing = Int where 0 <= it < full_circle

pub fn bearing(from: Position, to: Position) -> Bearing {
  degrees = F64(to.x - from.x).atan2(F64(to.y - from.y)).to_degrees()
  turn = (degrees * F64(per_degree)).round().to_int() else panic("an angle is finite")
  turn.floor_mod(full_circle)
}

// How far one has to turn to the right from `edge` to face `direction`.
pub fn from_left(direction: Bearing, edge: Bearing) -> Bearing {
  (direction - edge).floor_mod(full_circle)
}

// Returns where to cut the circle of the horizon, to unroll it: in the middle of the widest stretch
// that has no peak. If the one through north ties with another, it's that one.
pub fn left_edge(peaks: [Bearing]) -> Bearing {
  in_order = peaks.sorted()
  last = in_order.last() else return 0
  var previous = Int(last) - full_circle, widest = 0, middle = 0
  for peak in in_order {
    if peak - previous > widest {
      widest = peak - previous
      middle = previous + widest / 2
    }

    previous = peak
  }

  middle.floor_mod(full_circle)
}
