// The skyline across a frame, and which stretches of it are doubtful.
import ./blind_spots
import ./grid { Grid }
import ./lookout { Layers, Lookout }
import ./panorama { Arc, Bearing, Turn, full_circle }

pub type Skyline {
  pub readonly frame: Arc,
  // Its points, from the frame's left edge to its right, and the ground at each.
  pub readonly turns: List<Turn>,
  pub readonly layers: List<Layers>,
  // Whether any direction from each point to the next is doubtful.
  pub readonly is_doubtful: List<Bool>,
}

// In millionths of a degree.
pub type Step = Int where 1 <= it <= full_circle

// It has a point at each edge of the frame, at each multiple of `step` and at each of `bearings`.
pub fn Skyline.trace(
  grid: Grid,
  lookout: Lookout,
  frame: Arc,
  step: Step,
  bearings: [Bearing] = [],
) -> Skyline {
  var turns: List<Turn> = [0, frame.width]
  for turn in (-frame.left).floor_mod(step)..frame.width by step { turns.push(turn) }
  for bearing in bearings {
    if frame.has(bearing) { turns.push(panorama.from_left(bearing, frame.left)) }
  }

  turns.sort()
  turns.dedup()
  layers = turns.map(turn => lookout.layers(grid, frame.bearing_at(turn)))
  is_doubtful = doubts(frame, turns, blind_spots.find(grid, lookout))
  Skyline { frame, turns, layers, is_doubtful }
}

// Says for each stretch between two turns whether a blind spot has any of it.
fn doubts(frame: Arc, turns: [Turn], spots: [Arc]) -> List<Bool> {
  var is_doubtful = List.filled(turns.size - 1, false)
  for spot in spots {
    start = panorama.from_left(spot.left, frame.left)
    mark(edit is_doubtful, turns, start, start + spot.width)

    // It may run on past the frame's left edge.
    mark(edit is_doubtful, turns, start - full_circle, start + spot.width - full_circle)
  }

  is_doubtful
}

fn mark(edit is_doubtful: [Bool], turns: [Turn], start: Int, end: Int) {
  first = turns[1..].partition_point(turn => turn <= start)
  for stretch in first..is_doubtful.size {
    if turns[stretch] >= end { break }
    is_doubtful[stretch] = true
  }
}
