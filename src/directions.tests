import ./fixtures { at }

fn edge_in_degrees(peaks: [Int]) -> Int {
  left_edge(peaks.map(peak => Bearing(peak * per_degree))) / per_degree
}

test "bearings run clockwise from north" {
  (x, y, degrees) =
    each((0.0, 9.0, 0), (9.0, 9.0, 45), (9.0, 0.0, 90), (0.0, -9.0, 180), (-9.0, 0.0, 270))
  expect bearing(at(1.0, 2.0), at(1.0 + x, 2.0 + y)) == degrees * per_degree
}

test "walking along a bearing leads to the place" (from: Position, to: Position) {
  (east, north) = (F64(to.x - from.x), F64(to.y - from.y))
  (angle, length) = ((F64(bearing(from, to)) / 1e6).to_radians(), east.hypot(north))

  // Half a millionth of a degree is 0.87e-8 of the way walked.
  expect (length * angle.sin() - east).hypot(length * angle.cos() - north) <= 0.9e-8 * length
}

test "places in one direction have one bearing" (east: i16, north: i16, times: u16) {
  near = Position { x: east, y: north }
  far = Position { x: Int(east) * (Int(times) + 1), y: Int(north) * (Int(times) + 1) }
  expect bearing(at(0.0, 0.0), near) == bearing(at(0.0, 0.0), far)
}

test "the horizon is cut where it's emptiest" {
  expect edge_in_degrees([10, 350, 0]) == 180
  expect edge_in_degrees([200, 100, 150]) == 330
  expect edge_in_degrees([90, 90]) == 270
  expect edge_in_degrees([90, 270]) == 0
  expect edge_in_degrees([]) == 0
}

test "peaks that fit in one glance are in order from its left" (left: Bearing, turns: List<u8>) {
  edge = left_edge(turns.map(turn => Bearing((left + Int(turn) * 700_000) % full_circle)))
  places = turns.sorted().map(turn => from_left((left + Int(turn) * 700_000) % full_circle, edge))
  expect places.is_sorted()
}

test "a frame runs clockwise, and the same direction twice is the whole circle" {
  (typed, left, width) = each(
    ("300 42.5", 300_000_000, 102_500_000),
    (" 10   20 ", 10_000_000, 10_000_000),
    ("315 360", 315_000_000, 45_000_000),
    ("90 90.0", 90_000_000, 360_000_000),
    ("0 360", 0, 360_000_000),
    ("360 0", 0, 360_000_000),
  )
  expect Arc.read(typed) == Arc { left, width }
}

test "a frame is two bearings from 0 to 360, and nothing else" {
  typed = each("90", "10 361", "-5 20", "N E", "1 2 3", "10,20", "nan 5", "5 inf", "0 360.0000001")
  expect Arc.read(typed) is none
}
