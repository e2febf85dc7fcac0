// Shows that a gap that's found is really under the line, by naming a point of the line that's
// within the cell's reach.
part of gaps

// No list is long enough for a grid to be wider than this, so that point's fraction fits in Ints.
spec fn is_on_a_grid(spot: Spot) -> Bool { 0 <= spot.x < 1 << 58 and 0 <= spot.y < 1 << 58 }

spec fn reach_start(band: Int) -> Int { band * steps_per_cell - reach }
spec fn reach_end(band: Int) -> Int { (band + 1) * steps_per_cell + reach }

// Whether some of the line is within a band's reach.
spec fn spans(from: Int, to: Int, band: Int) -> Bool {
  min(from, to) < reach_end(band) and max(from, to) > reach_start(band)
}

// Whether some of this stretch is.
spec fn Stretch.meets(self, from: Int, to: Int, band: Int) -> Bool {
  start = from * @whole + (to - from) * @enter
  end = from * @whole + (to - from) * @leave
  min(start, end) < reach_end(band) * @whole and max(start, end) > reach_start(band) * @whole
}

// Whether all of this stretch is, but for its two ends.
spec fn Stretch.is_inside(self, from: Int, to: Int, band: Int) -> Bool {
  start = from * @whole + (to - from) * @enter
  end = from * @whole + (to - from) * @leave
  0 <= @enter < @leave <= @whole <= max((to - from).abs(), 1)
    and spans(from, to, band)
    and reach_start(band) * @whole <= min(start, end)
    and max(start, end) <= reach_end(band) * @whole
}

spec data Fraction { part: Int, whole: Int }

spec fn Fraction.is_before(self, other: Fraction) -> Bool {
  @part * other.whole < other.part * @whole
}

spec fn Stretch.start(self) -> Fraction { Fraction { part: @enter, whole: @whole } }
spec fn Stretch.end(self) -> Fraction { Fraction { part: @leave, whole: @whole } }

// Returns a fraction that's after both starts and before both ends. Adding two fractions' parts,
// and their wholes, gives one that's between them.
spec fn inside_both(starts: (Fraction, Fraction), ends: (Fraction, Fraction)) -> Fraction {
  start = if starts.0.is_before(starts.1) { starts.1 } else { starts.0 }
  end = if ends.0.is_before(ends.1) { ends.0 } else { ends.1 }
  Fraction { part: start.part + end.part, whole: start.whole + end.whole }
}

proof fn is_inside_both(starts: (Fraction, Fraction), ends: (Fraction, Fraction)) {
  require starts.0.whole > 0, starts.1.whole > 0, ends.0.whole > 0, ends.1.whole > 0
  require starts.0.is_before(ends.0), starts.0.is_before(ends.1)
  require starts.1.is_before(ends.0), starts.1.is_before(ends.1)

  spec point = inside_both(starts, ends)
  claim starts.0.is_before(point) and starts.1.is_before(point)
  claim point.is_before(ends.0) and point.is_before(ends.1)
}

proof fn inner_point_is_within(from: Int, to: Int, band: Int, stretch: Stretch, point: Fraction) {
  require stretch.is_inside(from, to, band), point.whole > 0
  require stretch.start().is_before(point), point.is_before(stretch.end())

  claim is_within(from, to, point.part, point.whole, band)
}

// `stretch` is the part of the line that's within reach of the cell's column.
proof fn line_passes(from: Spot, to: Spot, cell: Cell, stretch: Stretch) {
  require is_on_a_grid(from), is_on_a_grid(to)
  require stretch.is_inside(from.x, to.x, cell.column), stretch.meets(from.y, to.y, cell.row)

  claim is_passed(from, to, cell)

  if from.y == to.y {
    middle = Fraction { part: stretch.enter + stretch.leave, whole: 2 * stretch.whole }

    // The middle of the stretch is within the column's reach.
    inner_point_is_within(from.x, to.x, cell.column, stretch, middle)

    // A line that runs along the row is within its reach everywhere.
    prove is_near_line(from, to, middle.part, middle.whole, cell)
  } else {
    whole = (to.y - from.y).abs()
    enter = if from.y < to.y {
      reach_start(cell.row) - from.y
    } else {
      from.y - reach_end(cell.row)
    }

    starts = (stretch.start(), Fraction { part: enter, whole })
    ends = (stretch.end(), Fraction { part: enter + steps_per_cell + 2 * reach, whole })
    is_inside_both(starts, ends)
    point = inside_both(starts, ends)
    inner_point_is_within(from.x, to.x, cell.column, stretch, point)
    prove is_near_line(from, to, point.part, point.whole, cell)
  }
}
