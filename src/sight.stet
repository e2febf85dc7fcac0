// The line of sight from one viewpoint to one summit, and whether the summit can be seen.
//
// The line is straight, and the Earth's curve lifts the ground between its ends. A place on it is
// given as `along`, which runs from 0 at the viewpoint to 1 at the summit. Heights are in meters.
import ./earth
import ./gaps
import ./grid { Cell, Grid, Spot, crossings, inside_edge }
import ./places { Summit, Viewpoint }
import ./units

// In meters above the ground. It may be a tower's or an aircraft's.
pub type EyeHeight = F64 where 0.0 <= it <= 10_000.0, "has to be from 0 to 10000 m"

// The near distance, in meters from the viewpoint, on the map.
pub type Near = F64 where 0.0 <= it <= 1000.0, "has to be from 0 to 1000 m"

pub data Line {
  from: Spot,
  to: Spot,
  length: F64,
  // The heights of the two ends, if they're known.
  eye: F64?,
  top: F64?,
  // Ground that's nearer than this to the viewpoint can't hide the summit.
  near: Near,
  // Past this place the ground is the summit's own, and can't hide it. A listed position is seldom
  // just where the grid is highest, so without this many summits would hide behind themselves.
  own_slope_start: F64,
}

pub data Sample { along: F64, ground: F64? }

// `rise` is how far the ground stands above the line.
pub data Ridge { along: F64, ground: F64, rise: F64 }

// Where a height is missing.
pub type Doubt = at_viewpoint | at_summit | on_the_way(along: F64)

// How far the ground that can't hide a summit stands above its line at most, if it does.
pub data Rises { near_ground: F64? = none, own_slope: F64? = none }

pub type Verdict = visible(Rises) | hidden(Ridge) | unknown(Doubt)

pub fn Line.new(
  grid: Grid,
  viewpoint: Viewpoint,
  summit: Summit,
  eye_height: EyeHeight,
  near: Near,
) -> Line {
  claim identical(result.near, near)
  claim result.from == grid.spot(viewpoint.position) and result.to == grid.spot(summit.position)
  claim match grid.ground(result.from.in_cells()) {
    some(ground) => identical(result.eye, some(ground + eye_height))
    none => result.eye is none
  }

  claim (result.top is none) == (summit.height is none and grid.height(result.to.cell()) is none)

  // The line doesn't end underground.
  claim if grid.height(result.to.cell()) is not none
      and grid.ground(result.to.in_cells()) is some(ground) {
    result.top is some(top) and not (top < ground)
  }

  from = grid.spot(viewpoint.position)
  length = units.distance(viewpoint.position, summit.position)
  Line {
    from,
    to: grid.spot(summit.position),
    length,
    eye: grid.ground(from.in_cells()).map(ground => ground + eye_height),
    top: top_of(grid, summit),
    near,
    own_slope_start: start_of_own_slope(length, grid.cell_size),
  }
}

// A line that's only a hair longer than a cell is all own slope. So close to an eye that's on the
// ground, rounding would decide whether the ground is in the way.
fn start_of_own_slope(length: F64, cell_size: F64) -> F64 {
  if length > cell_size * (1.0 + 1e-10) { 1.0 - cell_size / length } else { 0.0 }
}

// A grid tends to blunt a sharp peak, and a height that's below the grid's would bury it, so this
// takes the highest that's known. Beside a higher cell, the ground is above the summit's own cell.
pub fn top_of(grid: Grid, summit: Summit) -> F64? {
  spot = grid.spot(summit.position)
  cell = grid.height(spot.cell()) else return summit.height
  ground = max(cell, grid.ground(spot.in_cells()) else cell)
  max(ground, summit.height else ground)
}

// A summit's label has its listed height, even if the grid's is higher.
pub fn shown_height(grid: Grid, summit: Summit) -> F64? { summit.height else top_of(grid, summit) }

pub spec fn Line.lacks_a_height(self, grid: Grid) -> Bool {
  @eye is none or @top is none or not gaps.is_covered(grid, @from, @to)
}

// Whether the grid has this ground at this place, and the line is below it there.
pub spec fn Line.runs_under(self, grid: Grid, ridge: Ridge) -> Bool {
  identical(@sample(grid, ridge.along).ground, some(ridge.ground))
    and ridge.along <= @own_slope_start
    and @height(ridge.along) is some(height)
    and ridge.ground + @bulge(ridge.along) - height > 0.0
}

// Whether a place on the line is too near the viewpoint to hide the summit.
pub spec fn Line.is_too_near(self, along: F64) -> Bool { @near > 0.0 and along < @along_at(@near) }

// Whether the line is judged by this sample. The ground at just the near distance is one more,
// which only matters if some other is in the way.
pub spec fn Line.is_judged_by(self, grid: Grid, sample: Sample) -> Bool {
  (@samples(grid).any(other => identical(other, sample)) and not @is_too_near(sample.along))
    or (@near > 0.0 and @is_blocked(grid) and identical(sample, @sample(grid, @along_at(@near))))
}

// Whether any ground but the summit's own slope is in the way, however near it is.
pub spec fn Line.is_blocked(self, grid: Grid) -> Bool {
  @samples(grid).any(sample => @ridge_at(sample) is not none)
}

pub fn Line.verdict(self, grid: Grid) -> Verdict {
  claim if result is :visible(_) { gaps.is_covered(grid, @from, @to) }
  claim (result is :hidden(_)) == any sample: Sample {
    @is_judged_by(grid, sample) and @ridge_at(sample) is not none
  }

  claim (result is :unknown(_)) == (not (result is :hidden(_)) and @lacks_a_height(grid))

  // There's known ground to show for a hidden summit, and no sample stands higher above the line.
  claim if result is :hidden(ridge) { @runs_under(grid, ridge) and not @is_too_near(ridge.along) }

  claim if result is :hidden(ridge) {
    any sample: Sample {
      @is_judged_by(grid, sample) and identical(@ridge_at(sample), some(ridge))
    }
  }

  claim if result is :hidden(ridge) {
    every sample: Sample {
      if @is_judged_by(grid, sample) and @ridge_at(sample) is some(other) {
        other.rise <= ridge.rise
      }
    }
  }

  // A visible line with no rise is under none of its samples, by more than a micrometer. If it has
  // one, that's the most that any sample of that kind of ground stands above it.
  claim if result is :visible(rises) {
    every sample in @samples(grid) {
      if sample.ground is some(ground) and @height(sample.along) is some(height) {
        above = ground + @bulge(sample.along) - height
        not (sample.along <= @own_slope_start and above > (rises.near_ground else 0.0))
          and not (not (sample.along < @own_slope_start) and above > (rises.own_slope else 1e-6))
      }
    }
  }

  claim if result is :visible(rises) and rises.near_ground is some(rise) {
    rise > 0.0 and any sample in @samples(grid) {
      @stands_above(sample, rise)
        and sample.along <= @own_slope_start
        and @is_too_near(sample.along)
    }
  }

  claim if result is :visible(rises) and rises.own_slope is some(rise) {
    rise > 0.0 and any sample in @samples(grid) {
      @stands_above(sample, rise) and not (sample.along < @own_slope_start)
    }
  }

  if @eye is none { return :unknown(:at_viewpoint) }
  if @top is none { return :unknown(:at_summit) }

  // Known ground in the way settles it, whatever is missing elsewhere.
  samples = @samples(grid)
  if @ridges(grid, samples).max_by(ridge => ridge.rise) is some(ridge) { return :hidden(ridge) }

  // A line that crosses missing heights is never visible, however near they are.
  gap = gaps.find_gap(grid, @from, @to) else return :visible(@rises(samples))
  :unknown(if gap == @to.cell() { :at_summit } else { :on_the_way(@nearest_to(gap)) })
}

// A line that's visible with no near distance is visible with any. One that's only visible with it
// would be hidden, by a ridge whose rise it gives.
pub proof fn near_only_uncovers(line: Line, grid: Grid) {
  claim if (Line { ..line, near: 0.0 }).verdict(grid) returns plain
      and line.verdict(grid) returns verdict {
    match (plain, verdict) {
      (:visible(_), :visible(rises)) => rises.near_ground is none
      (:hidden(ridge), :visible(rises)) => rises.near_ground == ridge.rise
      (:visible(_), _) | (_, :visible(_)) => false
      else => true
    }
  }
}

spec fn Line.stands_above(self, sample: Sample, rise: F64) -> Bool {
  sample.ground is some(ground)
    and @height(sample.along) is some(height)
    and identical(rise, ground + @bulge(sample.along) - height)
}

// Returns the ground that hides the summit, given the line's samples.
pub fn Line.ridges(self, grid: Grid, samples: [Sample]) -> List<Ridge> {
  spec edge = @ridge_at(@sample(grid, @along_at(@near)))
  spec has_edge = @near > 0.0 and samples.any(sample => @ridge_at(sample) is not none)
  claim every ridge in result {
    (has_edge and identical(edge, some(ridge))) or any sample in samples {
      identical(@ridge_at(sample), some(ridge)) and not @is_too_near(sample.along)
    }
  }

  claim every sample in samples {
    if @ridge_at(sample) is some(ridge) and not @is_too_near(sample.along) {
      any found in result { identical(found, ridge) }
    }
  }

  claim if has_edge and edge is some(ridge) {
    any found in result { identical(found, ridge) }
  }

  // A line that's clear isn't sampled again, so that rounding can't hide its summit.
  var ridges = samples.filter_map(sample => @ridge_at(sample))
  if @near == 0.0 or ridges.is_empty() { return ridges }

  // What's left of a ridge may be highest just where it's cut off.
  start = @along_at(@near)
  ridges.retain(ridge => not (ridge.along < start))
  if @ridge_at(@sample(grid, start)) is some(ridge) { ridges.push(ridge) }
  ridges
}

// It's worked out as `own_slope_start` is, so that the two are equal a cell from the summit. A
// distance that the line doesn't reach is at its end.
fn Line.along_at(self, distance: F64) -> F64 {
  if @length > distance { 1.0 - (@length - distance) / @length } else { 1.0 }
}

// Returns the ground at this sample if it's in the way, however near it is. Ground that only grazes
// the line isn't.
pub fn Line.ridge_at(self, sample: Sample) -> Ridge? {
  claim if sample.ground is some(ground) and @height(sample.along) is some(height) {
    above = ground + @bulge(sample.along) - height
    match result {
      some(ridge) => above > 0.0 and identical(ridge.rise, above)
      none => not (above > 0.0 and sample.along <= @own_slope_start)
    }
  } else {
    result is none
  }

  rise = try @rise(sample)
  if rise > 0.0 and sample.along <= @own_slope_start {
    Ridge { along: sample.along, ground: try sample.ground, rise }
  } else {
    none
  }
}

// In meters. Rounding can put a line that ends on the ground a hair below it.
const negligible_rise = 1e-6

// On a line that isn't hidden, any ground that's in the way is near ground. The place where the
// summit's own slope begins is part of that slope too.
fn Line.rises(self, samples: [Sample]) -> Rises {
  Rises {
    near_ground: samples.filter_map(sample => @ridge_at(sample)?.rise).max_by(rise => rise),
    own_slope: samples
      .filter(sample => not (sample.along < @own_slope_start))
      .filter_map(sample => @rise(sample))
      .filter(rise => rise > negligible_rise)
      .max_by(rise => rise),
  }
}

fn Line.rise(self, sample: Sample) -> F64? {
  (try sample.ground) + @bulge(sample.along) - (try @height(sample.along))
}

// How far the Earth's curve lifts the ground here, compared with the two ends.
pub fn Line.bulge(self, along: F64) -> F64 { earth.bulge(@length, along) }

pub fn Line.height(self, along: F64) -> F64? { between(try @eye, try @top, along) }

// How far above the level the summit appears, in degrees. It's none for one that's underfoot.
pub fn Line.angle(self) -> F64? {
  if @length == 0.0 { return none }
  ((try @top) - earth.drop(@length) - (try @eye)).atan2(@length).to_degrees()
}

pub fn Line.sample(self, grid: Grid, along: F64) -> Sample {
  ((from_x, from_y), (to_x, to_y)) = (@from.in_cells(), @to.in_cells())
  Sample {
    along,
    ground: grid.ground((between(from_x, to_x, along), between(from_y, to_y, along))),
  }
}

// Returns the ground at every place where it could come highest against the line, in order.
//
// The ground can only fold where the line crosses a row or a column of cell centers. Between two
// of those crossings it's a parabola, which may have a crest of its own. It ends at the grid's
// edge.
pub fn Line.samples(self, grid: Grid) -> List<Sample> {
  claim every sample in result { identical(sample, @sample(grid, sample.along)) }

  ((from_x, from_y), (to_x, to_y)) = (@from.in_cells(), @to.in_cells())
  var stops = crossings(from_x, to_x, grid.columns) + crossings(from_y, to_y, grid.rows)
  stops.extend(edges(from_x, to_x, grid.columns) + edges(from_y, to_y, grid.rows))
  stops.extend([@own_slope_start, 1.0])
  stops.sort_by(along => along)

  var previous = @sample(grid, 0.0)
  var samples: List<Sample> = [previous]
  for along in stops {
    if along == previous.along { continue }
    next = @sample(grid, along)
    if @crest(grid, previous, next) is some(crest) { samples.push(@sample(grid, crest)) }
    samples.push(next)
    previous = next
  }

  samples
}

// Fits a parabola to the ground's rise between two samples, and returns its top if that's between
// them.
fn Line.crest(self, grid: Grid, before: Sample, after: Sample) -> F64? {
  (first, last) = (try @rise(before), try @rise(after))
  middle = try @rise(@sample(grid, between(before.along, after.along, 0.5)))
  hump = 4.0 * middle - 2.0 * (first + last)
  if (last - first).abs() >= hump { return none }
  between(before.along, after.along, 0.5 + (last - first) / (2.0 * hump))
}

// Returns where a line crosses the two outer edges of `count` columns, or rows. One that starts at
// 0 is already on the grid, and mustn't be judged by ground that's a hair from the eye.
fn edges(from: F64, to: F64, count: Size) -> List<F64> {
  [if from == 0.0 { 0.0 } else { inside_edge }, F64(count) - inside_edge]
    .filter(edge => min(from, to) < edge < max(from, to))
    .map(edge => (edge - from) / (to - from))
}

// Returns the place on the line that's nearest to a cell's center.
fn Line.nearest_to(self, cell: Cell) -> F64 {
  if @from == @to { return 0.0 }
  ((from_x, from_y), (to_x, to_y)) = (@from.in_cells(), @to.in_cells())
  (east, north) = (to_x - from_x, to_y - from_y)
  ahead = (F64(cell.column) + 0.5 - from_x) * east + (F64(cell.row) + 0.5 - from_y) * north
  (ahead / (east * east + north * north)).clamp(0.0, 1.0)
}

fn between(from: F64, to: F64, share: F64) -> F64 { from + (to - from) * share }
