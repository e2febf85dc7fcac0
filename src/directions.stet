// Directions, and their order from left to right.
import ./units { Position }

// Millionths of a degree, clockwise from the grid's north.
pub const per_degree = 1_000_000
pub const full_circle = 360 * per_degree
pub type Bearing = Int where 0 <= it < full_circle

pub fn bearing(from: Position, to: Position) -> Bearing {
  degrees = F64(to.x - from.x).atan2(F64(to.y - from.y)).to_degrees()
  turn = (degrees * F64(per_degree)).round().to_int() else panic("an angle is finite")
  turn.floor_mod(full_circle)
}

// How far east and north a step of 1 in this direction goes. It's exact along a row or a column.
pub fn heading(direction: Bearing) -> (F64, F64) {
  angle = (F64(direction) / F64(per_degree)).to_radians()
  (east, north) = (angle.sin(), angle.cos())
  if direction % (90 * per_degree) == 0 { (east.round(), north.round()) } else { (east, north) }
}

// How far one has to turn to the right from `edge` to face `direction`.
pub fn from_left(direction: Bearing, edge: Bearing) -> Bearing {
  (direction - edge).floor_mod(full_circle)
}

// An angle that's measured to the right, from an arc's left edge.
pub type Turn = Int where 0 <= it <= full_circle

// A stretch of the horizon, which runs clockwise from `left`.
pub data Arc { left: Bearing, width: Turn } where width > 0

// The same direction twice is the whole circle.
pub fn Arc.between(left: Bearing, right: Bearing) -> Arc {
  claim result.left == left and result.right() == right

  Arc { left, width: if left == right { full_circle } else { from_left(right, left) } }
}

// Reads a left and a right bearing in degrees, such as "300 42.5".
pub fn Arc.read(text: Str) -> Arc? {
  [left, right] = text.words().list() else return none
  Arc.between(try read_bearing(left), try read_bearing(right))
}

fn read_bearing(text: Str) -> Bearing? {
  degrees = try text.to_float()
  if not (0.0 <= degrees <= 360.0) { return none }
  (try (degrees * F64(per_degree)).round().to_int()) % full_circle
}

pub fn Arc.bearing_at(self, turn: Turn) -> Bearing { (@left + turn) % full_circle }

pub fn Arc.right(self) -> Bearing { @bearing_at(@width) }

// An arc includes both of its edges.
pub fn Arc.has(self, direction: Bearing) -> Bool {
  claim result
    == if @left < @right() {
      @left <= direction <= @right()
    } else {
      direction >= @left or direction <= @right()
    }

  from_left(direction, @left) <= @width
}

// The angle between two directions, the short way around.
pub spec fn apart(one: Bearing, other: Bearing) -> Int {
  min((one - other).abs(), 360_000_000 - (one - other).abs())
}

pub spec fn is_clear(direction: Bearing, margin: Int, peaks: [Bearing]) -> Bool {
  every peak in peaks { apart(direction, peak) >= margin }
}

// Returns where to cut the circle of the horizon, to unroll it: in the middle of the widest stretch
// that has no peak. If the one through north ties with another, it's that one.
pub fn left_edge(peaks: [Bearing]) -> Bearing {
  // No direction is farther from its nearest peak.
  claim every direction: Bearing {
    every margin: Int {
      if is_clear(direction, margin, peaks) { is_clear(result, margin, peaks) }
    }
  }

  claim if peaks.is_empty() { result == 0 }

  in_order = peaks.sorted()
  last = in_order.last() else return 0
  var previous = Int(last) - full_circle, widest = 0, middle = 0
  for i, peak in in_order {
    invariant previous == if i == 0 { last - full_circle } else { in_order[i - 1] }
    invariant 0 <= widest <= full_circle
    invariant widest == 0 or last - full_circle + widest / 2 <= middle <= previous - widest / 2
    invariant widest == 0 or every other in in_order {
      (middle - other).abs() >= widest / 2 and (middle + full_circle - other).abs() >= widest / 2
    }

    invariant every direction in last - full_circle + 1..previous + 1 {
      direction - (last - full_circle) <= widest / 2
        or any other in in_order { (direction - other).abs() <= widest / 2 }
    }

    if peak - previous > widest {
      widest = peak - previous
      middle = previous + widest / 2
    }

    previous = peak
  }

  middle.floor_mod(full_circle)
}
