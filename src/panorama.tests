import ./fixtures { at }

fn edge_in_degrees(peaks: [Int]) -> Int {
  left_edge(peaks.map(peak => Bearing(peak * per_degree))) / per_degree
}

test "bearings run clockwise from north" {
  (x, y, degrees) =
    each((0.0, 9.0, 0), (9.0, 9.0, 45), (9.0, 0.0, 90), (0.0, -9.0, 180), (-9.0, 0.0, 270))
  expect bearing(at(1.0, 2.0), at(1.0 + x, 2.0 + y)) == degrees * per_degree
}

test "the horizon is cut where it's emptiest" {
  expect edge_in_degrees([10, 350, 0]) == 180
  expect edge_in_degrees([200, 100, 150]) == 330
  expect edge_in_degrees([90, 90]) == 270
  expect edge_in_degrees([90, 270]) == 0
  expect edge_in_degrees([]) == 0
}

test "peaks that fit in one glance are in order from its left" (left: Bearing, turns: List<u8>) {
  edge = left_edge(turns.map(turn => Bearing((left + Int(turn) * 700_000) % full_circle)))
  places = turns.sorted().map(turn => from_left((left + Int(turn) * 700_000) % full_circle, edge))
  expect places.is_sorted()
}
