// A panorama as an SVG drawing. Lengths are in the drawing's units, and y grows downward.
import markup
import unicode
import ./directions { Arc, per_degree }
import ./grid { Grid }
import ./panorama { Panorama, Peak }
import ./skyline { Skyline }
import ./wording

const units_per_degree = 20

// Every length is rounded to a whole number of these.
const parts_per_unit = 1000

const margin = 60.0
const title_size = 18.0
const text_size = 12.0
const line_height = 18.0

// The room between the labels and the top of the plot, in which their lines fan out.
const fan_height = 40.0

// From one upright label to the next, in millionths of a degree. It's 16 units.
const label_pitch = 16 * per_degree / units_per_degree

// A doubtful run that's narrower than this may show too little orange, and gets a tick.
const narrow_width = 20.0
const tick_length = 12.0

const numbering_step = 5 * per_degree

// A line with no width has that of the group that it's in.
data Pen { color: Str, width: F64? = none }

const thin_pen = Pen { color: "gray", width: 0.5 }
const ground_color: Str = "black"
const doubt_color: Str = "darkorange"
const doubt_pen = Pen { color: doubt_color }

data Heading { title: Text, notes: List<Text> }

// Where the peaks' labels stand, as turns from the frame's left edge, and how tall they may be.
// They may hang over each of the frame's edges by the turn `overhang`.
data Labels { places: List<Int>, overhang: Int, height: F64 }

// Where the plot's left edge and its top are on the page, and the whole degrees that it spans.
data Plot { left: F64, top: F64, highest: Int, lowest: Int }

// From the top down, it has the heading, the labels and the plot.
data Page { heading: Heading, labels: Labels, plot: Plot, width: F64, height: F64 }

// A point of the skyline, on the page. It has no `y` if its direction has no ground.
data Top { x: F64, y: F64? }

// What lies between two neighboring points of the skyline.
data Stretch { from: Top, to: Top, is_doubtful: Bool }

// The points of as many stretches in a row as are drawn alike. With no ground, it has just its two
// ends, on the plot's foot.
data Run { points: List<(F64, F64)>, has_ground: Bool, is_doubtful: Bool }

pub fn svg(grid: Grid, panorama: Panorama) -> Text {
  skyline = trace_for_drawing(grid, panorama)
  page = Page.new(panorama, skyline)
  `<?xml version="1.0" encoding="UTF-8"?>` + "\n" + page.draw(panorama, skyline).xml()
}

// A drawing's skyline has steps of 0.1°, and a point at each peak. A narrow frame on the screen has
// finer steps, so it also has a point at each blank that those found.
fn trace_for_drawing(grid: Grid, panorama: Panorama) -> Skyline {
  bearings = panorama.peaks.map(peak => peak.seen.bearing) + panorama.skyline.blanks()
  Skyline.trace(grid, panorama.lookout, panorama.frame, per_degree / 10, bearings)
}

fn Page.new(panorama: Panorama, skyline: Skyline) -> Page {
  heading = Heading.new(panorama, skyline)
  labels = Labels.new(panorama)
  (lowest, highest) = panorama.span_with(skyline.layers.map(layers => layers.top_angle()))
  plot = Plot {
    left: (margin + across(labels.overhang)).ceil(),
    top: margin + heading.height() + labels.height + fan_height,
    highest: whole_degrees(highest) + 1,
    lowest: whole_degrees(lowest) - 1,
  }

  right = max(plot.x(panorama.frame.width + labels.overhang), margin + heading.width())
  Page { heading, labels, plot, width: (right + margin).ceil(), height: plot.foot() + margin }
}

// The skyline comes last, so that no peak's mark covers its orange.
fn Page.draw(self, panorama: Panorama, skyline: Skyline) -> Html {
  """
    <svg xmlns="http://www.w3.org/2000/svg" width="{@width}" height="{@height}" viewBox="0 0 {@width} {@height}" font-family="sans-serif" font-size="{text_size}">
    <g id="heading">
    {@heading.draw()}</g>
    <g id="angles" font-size="10" text-anchor="end">
    {@plot.draw_angles()}</g>
    <g id="bearings" font-size="10" text-anchor="middle">
    {@plot.draw_bearings(panorama.frame)}</g>
    <g id="peaks">
    {@plot.draw_peaks(panorama, @labels)}</g>
    <g id="skyline" fill="none" stroke="{ground_color}" stroke-width="1.5" stroke-linejoin="round">
    {@plot.draw_skyline(skyline)}</g>
    </svg>

    """
}

fn Heading.new(panorama: Panorama, skyline: Skyline) -> Heading {
  facts = [wording.frame(panorama.frame)].list() + wording.settings(panorama.settings)
  var notes: List<Text> = [wording.in_a_row(facts)]
  if panorama.has_stars() { notes.push(wording.star_note(panorama.settings)) }
  if skyline.is_doubtful.has(true) {
    notes.push("Where there's orange it's doubtful, because heights are missing in that direction.")
  }

  if not skyline.blanks().is_empty() { notes.push(wording.blank_note) }
  Heading { title: "Panorama from {panorama.viewpoint_name}", notes }
}

fn Heading.width(self) -> F64 {
  max(longest([@title], title_size), longest(@notes, text_size))
}

fn Heading.height(self) -> F64 { F64(@notes.size + 1) * line_height }

fn Heading.draw(self) -> List<Html> {
  var lines: List<Html> = [
    "<text x=\"{margin}\" y=\"{margin}\" font-size=\"{title_size}\">{@title}</text>\n",
  ]

  for i, note in @notes {
    lines.push("<text x=\"{margin}\" y=\"{margin + F64(i + 1) * line_height}\">{note}</text>\n")
  }

  lines
}

// If the labels don't fit over the frame, they hang over both of its edges.
fn Labels.new(panorama: Panorama) -> Labels {
  (peaks, width) = (panorama.peaks, panorama.frame.width)
  overhang = max(((peaks.size - 1) * label_pitch - width).ceil_div(2), label_pitch)
  Labels {
    places: spread(peaks.map(peak => Int(panorama.turn_to(peak))), -overhang, width + overhang),
    overhang,
    height: longest(peaks.map(peak => label(peak)), text_size),
  }
}

fn label(peak: Peak) -> Text { "{peak.name}{peak.star()} · {wording.height(peak.height)}" }

// The drawing program chooses the font, so this allows for one in which every letter is a wide W.
fn longest(texts: [Text], size: F64) -> F64 {
  columns = texts.map(text => max(unicode.display_width(text), text.char_count())).max() else 0
  (1.1 * size * F64(columns)).ceil()
}

fn whole_degrees(angle: F64) -> Int { angle.round().to_int() else panic("an angle is finite") }

spec fn are_apart(places: [Int], first: Int, last: Int) -> Bool {
  every j in 0..places.size {
    first <= places[j] <= last and (j == 0 or places[j] - places[j - 1] >= 800_000)
  }
}

// Moves labels apart, keeping their order. A crowd of them is centered over its peaks, since each
// place is halfway between where pushing to the right and pushing to the left would put it.
fn spread(wanted: [Int], first: Int, last: Int) -> List<Int> {
  proved require (wanted.size - 1) * label_pitch <= last - first

  claim result.size == wanted.size and are_apart(result, first, last)

  rightward = push_right(wanted, first, last)
  mirrored = push_right(wanted.reversed().map(place => -place), -last, -first)
  List.filled_by(wanted.size, i => (rightward[i] - mirrored[wanted.size - 1 - i]).floor_div(2))
}

// Each label leaves room for those that follow it.
fn push_right(wanted: [Int], first: Int, last: Int) -> List<Int> {
  proved require (wanted.size - 1) * label_pitch <= last - first

  claim result.size == wanted.size and are_apart(result, first, last)

  var places = List<Int>(), free = first
  for i, place in wanted {
    chosen = min(max(place, free), last - (wanted.size - 1 - i) * label_pitch)
    places.push(chosen)
    free = chosen + label_pitch
  }

  places
}

// How wide a turn is. It's rounded as a whole number, so that equal steps stay equal.
fn across(turn: Int) -> F64 {
  parts = (turn * units_per_degree * parts_per_unit + per_degree / 2).floor_div(per_degree)
  F64(parts) / F64(parts_per_unit)
}

fn rounded(length: F64) -> F64 { (length * F64(parts_per_unit)).round() / F64(parts_per_unit) }

fn Plot.x(self, turn: Int) -> F64 { rounded(@left + across(turn)) }

fn Plot.y(self, angle: F64) -> F64 {
  rounded(@top + (F64(@highest) - angle) * F64(units_per_degree))
}

fn Plot.foot(self) -> F64 { @y(F64(@lowest)) }

fn line(from: (F64, F64), to: (F64, F64), pen: Pen = thin_pen) -> Html {
  (x1, y1, x2, y2) = (rounded(from.0), rounded(from.1), rounded(to.0), rounded(to.1))
  "<line x1=\"{x1}\" y1=\"{y1}\" x2=\"{x2}\" y2=\"{y2}\" stroke=\"{pen.color}\" stroke-width=\"{pen.width}\"/>\n"
}

fn Plot.draw_angles(self) -> List<Html> {
  // It stands clear of the line to a peak on the frame's left edge.
  x = @left - 8.0
  var parts: List<Html> = [line((x, @top), (x, @foot()))]
  for angle in @lowest..=@highest {
    (y, sign) = (@y(F64(angle)), if angle > 0 { "+" } else { "" })
    parts.push(line((x - 4.0, y), (x, y)))
    parts.push("<text x=\"{x - 7.0}\" y=\"{y + 3.5}\">{sign}{angle}°</text>\n")
  }

  parts
}

// Edges that fall between the numbers get a row of their own, so the narrowest frame has a scale.
fn Plot.draw_bearings(self, frame: Arc) -> List<Html> {
  y = @foot()
  var parts: List<Html> = [line((@left, y), (@x(frame.width), y))]
  for turn in (-frame.left).floor_mod(per_degree)..=frame.width by per_degree {
    (x, bearing) = (@x(turn), frame.bearing_at(turn))
    is_numbered = bearing % numbering_step == 0
    parts.push(line((x, y), (x, y + if is_numbered { 8.0 } else { 4.0 })))
    if is_numbered {
      parts.push("<text x=\"{x}\" y=\"{y + 20.0}\">{wording.degrees(bearing)}</text>\n")
    }
  }

  for (turn, anchor) in [(0, "end"), (frame.width, "start")] {
    if frame.bearing_at(turn) % numbering_step == 0 { continue }
    edge = wording.degrees(frame.bearing_at(turn))
    parts.push("<text x=\"{@x(turn)}\" y=\"{y + 34.0}\" text-anchor=\"{anchor}\">{edge}</text>\n")
  }

  parts
}

fn Plot.draw_skyline(self, skyline: Skyline) -> List<Html> {
  tops = List.filled_by(skyline.turns.size, i => Top {
    x: @x(skyline.turns[i]),
    y: skyline.layers[i].top_angle().map(angle => @y(angle)),
  })

  stretches = List.filled_by(tops.size - 1, i => Stretch {
    from: tops[i],
    to: tops[i + 1],
    is_doubtful: skyline.is_doubtful[i],
  })

  runs = stretches
    .chunks_by(stretch => (stretch.has_ground(), stretch.is_doubtful))
    .map(alike => Run.new(alike, @foot()))
  runs.filter_map(run => run.draw()) + dots(tops, stretches) + runs.filter_map(run => run.tick())
}

fn Top.point(self) -> (F64, F64)? { (@x, try @y) }

fn Stretch.has_ground(self) -> Bool { @from.y is not none and @to.y is not none }

fn Run.new(alike: [Stretch], foot: F64) -> Run {
  (first, last) = (alike[0], alike[alike.size - 1])
  points: List<(F64, F64)> = if first.has_ground() {
    (alike.map(stretch => stretch.from) + [last.to]).filter_map(top => top.point())
  } else {
    [(first.from.x, foot), (last.to.x, foot)]
  }

  Run { points, has_ground: first.has_ground(), is_doubtful: first.is_doubtful }
}

// Where there's no ground the line breaks, and any doubt is marked along the plot's foot. Dashes
// begin with a gap, or a short doubtful run would be one dash and look certain.
fn Run.draw(self) -> Html? {
  listed = @points.map(((x, y)) => "{x},{y}").join(" ")
  drawn: Html = match (@has_ground, @is_doubtful) {
    (true, false) => "<polyline points=\"{listed}\"/>\n"
    (true, true) => "<polyline points=\"{listed}\" stroke=\"{doubt_color}\" stroke-dasharray=\"4 3\" stroke-dashoffset=\"4\"/>\n"
    (false, true) => line(@points[0], @points[1], doubt_pen)
    (false, false) => return none
  }

  drawn
}

// It stands upright across the middle of a run that's doubtful and narrow.
fn Run.tick(self) -> Html? {
  if not @is_doubtful or @points[@points.size - 1].0 - @points[0].0 >= narrow_width { return none }
  (before, after) = (@points[(@points.size - 1) / 2], @points[@points.size / 2])
  (x, y) = ((before.0 + after.0) / 2.0, (before.1 + after.1) / 2.0)
  line((x, y - tick_length / 2.0), (x, y + tick_length / 2.0), doubt_pen)
}

// Ground with a blank on each side is in no line, so it's a dot.
fn dots(tops: [Top], stretches: [Stretch]) -> List<Html> {
  var drawn = List<Html>()
  for i, top in tops {
    (x, y) = top.point() else continue
    beside = [i - 1, i].filter_map(other => stretches.get(other))
    if beside.any(stretch => stretch.has_ground()) { continue }
    color = if beside.any(stretch => stretch.is_doubtful) { doubt_color } else { ground_color }
    at = "{x},{y}"
    drawn.push("<polyline points=\"{at} {at}\" stroke=\"{color}\" stroke-linecap=\"round\"/>\n")
  }

  drawn
}

fn Plot.draw_peaks(self, panorama: Panorama, labels: Labels) -> List<Html> {
  List.filled_by(labels.places.size, i => @draw_peak(panorama, panorama.peaks[i], labels.places[i]))
}

// The label reads upward from the end of its line. `place` is its turn from the frame's left edge.
fn Plot.draw_peak(self, panorama: Panorama, peak: Peak, place: Int) -> Html {
  mark = (@x(panorama.turn_to(peak)), @y(peak.angle))
  end = (@x(place), @top - fan_height)
  (x, y) = (rounded(end.0 + text_size / 3.0), end.1 - 3.0)
  """
    <g>
    <circle cx="{mark.0}" cy="{mark.1}" r="2.5"/>
    {line(mark, end)}<text x="{x}" y="{y}" transform="rotate(-90 {x} {y})" xml:space="preserve">{label(peak)}</text>
    </g>

    """
}
