// The skyline across a frame, and which stretches of it are doubtful.
import ./blind_spots
import ./directions { Arc, Bearing, Turn, full_circle }
import ./grid { Grid }
import ./lookout { Layers, Lookout }

pub type Skyline {
  pub readonly frame: Arc,
  // Its points, from the frame's left edge to its right, and the ground at each.
  pub readonly turns: List<Turn>,
  pub readonly layers: List<Layers>,
  // Whether any direction from each point to the next is doubtful.
  pub readonly is_doubtful: List<Bool>,
}

// In millionths of a degree.
pub type Step = Int where 1 <= it <= full_circle

// Whether a blind spot has this direction. It leaves out its edges.
spec fn conceals(spot: Arc, direction: Bearing) -> Bool {
  spot.left < direction < spot.left + spot.width or direction + 360_000_000 < spot.left + spot.width
}

// Whether some of a blind spot is between two turns from a frame's left edge.
spec fn overlaps(spot: Arc, frame: Arc, from: Int, to: Int) -> Bool {
  start = if spot.left >= frame.left {
    spot.left - frame.left
  } else {
    spot.left - frame.left + 360_000_000
  }

  (start < to and from < start + spot.width) or from < start + spot.width - 360_000_000
}

// It has a point at each edge of the frame, at each multiple of `step` and at each of `bearings`.
pub fn Skyline.trace(
  grid: Grid,
  lookout: Lookout,
  frame: Arc,
  step: Step,
  bearings: [Bearing] = [],
) -> Skyline {
  claim result.frame == frame and result.is_doubtful.size == result.turns.size - 1

  // A stretch is doubtful just if some of a blind spot is in it.
  claim every i in 0..result.is_doubtful.size {
    result.is_doubtful[i] == any spot in blind_spots.find(grid, lookout) {
      overlaps(spot, frame, result.turns[i], result.turns[i + 1])
    }
  }

  // No direction in a certain stretch, even at its ends, is in a blind spot.
  claim every i in 0..result.is_doubtful.size {
    every turn in result.turns[i]..result.turns[i + 1] + 1 {
      every spot in blind_spots.find(grid, lookout) {
        if conceals(spot, (frame.left + turn) % 360_000_000) { result.is_doubtful[i] }
      }
    }
  }

  turns = turns_across(frame, step, bearings)
  layers = turns.map(turn => lookout.layers(grid, frame.bearing_at(turn)))
  is_doubtful = doubts(frame, turns, blind_spots.find(grid, lookout))
  Skyline { frame, turns, layers, is_doubtful }
}

// The directions of the points that have no ground.
pub fn Skyline.blanks(self) -> List<Bearing> {
  var blanks = List<Bearing>()
  for i, layers in @layers {
    if layers.top_angle() is none { blanks.push(@frame.bearing_at(@turns[i])) }
  }

  blanks
}

fn turns_across(frame: Arc, step: Step, bearings: [Bearing]) -> List<Turn> {
  claim is_rising(result)

  var turns: List<Turn> = [0, frame.width]
  for turn in (-frame.left).floor_mod(step)..frame.width by step { turns.push(turn) }
  for bearing in bearings {
    if frame.has(bearing) { turns.push(directions.from_left(bearing, frame.left)) }
  }

  turns.sort()
  turns.dedup()
  turns
}

spec fn is_rising(turns: [Turn]) -> Bool {
  turns.size > 0 and every j in 0..turns.size {
    every i in 0..j { turns[i] < turns[j] }
  }
}

// Says for each stretch between two turns whether a blind spot has any of it.
fn doubts(frame: Arc, turns: [Turn], spots: [Arc]) -> List<Bool> {
  proved require is_rising(turns)

  claim result.size == turns.size - 1
  claim every i in 0..result.size {
    result[i] == any spot in spots { overlaps(spot, frame, turns[i], turns[i + 1]) }
  }

  var is_doubtful = List.filled(turns.size - 1, false)
  for spot in spots {
    start = directions.from_left(spot.left, frame.left)
    mark(edit is_doubtful, turns, start, start + spot.width)

    // It may run on past the frame's left edge.
    mark(edit is_doubtful, turns, start - full_circle, start + spot.width - full_circle)
  }

  is_doubtful
}

fn mark(edit is_doubtful: [Bool], turns: [Turn], start: Int, end: Int) {
  proved require is_rising(turns) and is_doubtful.size == turns.size - 1

  claim every i in 0..is_doubtful.size {
    is_doubtful[i] == ((old is_doubtful)[i] or (start < turns[i + 1] and turns[i] < end))
  }

  first = turns[1..].partition_point(turn => turn <= start)
  for stretch in first..is_doubtful.size {
    if turns[stretch] >= end { break }
    is_doubtful[stretch] = true
  }
}
